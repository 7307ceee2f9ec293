// How loads may change. The two rules in shared.stet guard them too.
part of state

// For a crew's report and a scaler's measurements.
fn keep_load_entry_rules(before: State, after: State, edit tx: Tx) {
  kept_load_permits = tx.keeps_rule(
    "a load is on an issued ticket, and on that ticket's permit",
    after.loads.all_new_values(
      before.loads,
      load => (load.ticket, load.permit),
      ((number, permit)) => after.tickets.get(number)?.permit == permit,
    ),
  )
  proved require kept_load_permits

  kept_hauls = tx.keeps_rule(
    "a load is never removed, and only its ticket's crew reports it, once",
    after.loads.all_changes(before.loads, (_, old_load, new_load) => {
      load = new_load else return false
      load.haul == old_load?.haul
        or (old_load?.haul is none
          and tx.role == Role.crew.code
          and after.tickets.get(load.ticket)?.crew == tx.user_id)
    }),
  )
  proved require kept_hauls

  kept_measurements = tx.keeps_rule(
    "only a scaler adds a measurement, and none is rewritten",
    after.loads.all_changes(before.loads, (_, old_load, new_load) => {
      (earlier, later) = (old_load?.measurements else [], new_load?.measurements else [])
      later == earlier
        or (tx.role == Role.scaler.code and later.first_items(earlier.size) == earlier)
    }),
  )
  proved require kept_measurements

  kept_arrivals = tx.keeps_rule(
    "a load goes last in the order when it's first measured, and keeps its place",
    after.last_arrival >= before.last_arrival
      and after.loads.all_changes(before.loads, (_, old_load, new_load) => {
        load = new_load else return true
        was_measured = (old_load?.measurements.size else 0) > 0
        if was_measured or load.measurements.is_empty() { return load.arrival == old_load?.arrival }

        load.arrival is some(arrival) and before.last_arrival < arrival <= after.last_arrival
      }),
  )
  proved require kept_arrivals

  // The rules about roles don't cover a load with neither, which would still use up its ticket.
  kept_origins = tx.keeps_rule(
    "a new load has been reported or measured",
    after.loads.all_changes(before.loads, (_, old_load, new_load) => {
      load = new_load else return true
      old_load is not none or load.haul is not none or not load.measurements.is_empty()
    }),
  )
  proved require kept_origins
}

// For moves and cancellations.
fn keep_load_decision_rules(before: State, after: State, edit tx: Tx) {
  is_forester = tx.role == Role.forester.code
  kept_decisions = tx.keeps_rule(
    "only a forester cancels a load, and a move or a cancellation stays on its record",
    after.loads.all_changes(before.loads, (_, old_load, new_load) => {
      load = new_load else return false
      was = old_load else return load.moves.is_empty() and load.canceled is none
      if was.canceled is not none { return load == was }
      if load.canceled is not none and not is_forester { return false }
      if load.moves == was.moves { return load.ticket == was.ticket }
      load.moves.first_items(was.moves.size) == was.moves
    }),
  )
  proved require kept_decisions

  kept_last_crews = tx.keeps_rule(
    "a load that's canceled records the crew that has its ticket",
    after.loads.all_changes(before.loads, (_, _, new_load) => {
      load = new_load else return true
      load.canceled is none or load.last_crew == after.tickets.get(load.ticket)?.crew
    }),
  )
  proved require kept_last_crews

  kept_movers = tx.keeps_rule(
    "a forester moves a load, or a scaler does if it's unreported and only scalers have moved it",
    after.loads.all_changes(before.loads, (_, old_load, new_load) => {
      (was, load) = (old_load else return true, new_load else return true)
      if is_forester or load.moves == was.moves { return true }
      tx.role == Role.scaler.code
        and was.haul is none
        and was.moves.all(made => before.users.get(made.decided.by)?.role == :scaler)
    }),
  )
  proved require kept_movers

  kept_moves = tx.keeps_rule(
    "a move is recorded as one step, from the load's old ticket to its new one",
    after.loads.all_changes(before.loads, (_, old_load, new_load) => {
      (was, load) = (old_load else return true, new_load else return true)
      load.moves == was.moves
        or (load.moves.size == was.moves.size + 1
          and load.moves.last()?.from == was.ticket
          and load.moves.last()?.to == load.ticket
          and load.ticket != was.ticket)
    }),
  )
  proved require kept_moves
}

// For all that's added to a load's record.
fn keep_load_history_rules(before: State, after: State, edit tx: Tx) {
  // Older rows may have more moves, so this can't be part of a load's type.
  kept_history_size = tx.keeps_rule(
    "a load gains no move or measurement after its hundredth",
    after.loads.all_new_values(before.loads, load => load.moves.size, size => size <= 100)
      and after.loads.all_new_values(
        before.loads,
        load => load.measurements.size,
        size => size <= 100,
      ),
  )
  proved require kept_history_size

  own = Stamp { by: tx.user_id, at: tx.now }
  kept_load_stamps = tx.keeps_rule(
    "a load's new stamp has the caller's name and the time",
    after.loads.all_changes(before.loads, (_, was, new_load) => {
      load = new_load else return true
      added = load.measurements.size - (was?.measurements.size else 0)
      is_kept_or(own, was?.haul?.reported, load.haul?.reported)
        and is_kept_or(own, was?.canceled?.decided, load.canceled?.decided)
        and (load.moves.size == (was?.moves.size else 0) or load.moves.last()?.decided == own)
        and (added == 0 or (added == 1 and load.measurements.last()?.measured == own))
    }),
  )
  proved require kept_load_stamps
}
