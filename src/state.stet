// The stored data, and the rules that every change to it follows.
import error
import server/saved_state { Tx }
import server/store
import ./advances { Advance }
import ./ledger
import ./loads { Load }
import ./overruns
import ./permits { Permit }
import ./rates { RateHistory }
import ./settlement
import ./subtotals { Subtotals }
import ./tickets { Ticket }
import ./users { Role, Stamp, User, admin_code }
import ./values { CubicMeters, Reason }

pub type Totals = store.Table<(Text, Text), CubicMeters>  // by permit and species

pub type State {
  pub users: store.Table<Text, User, store.InMemory, UserIndexes> = store.Table(),  // by name
  pub permits: store.Table<Text, Permit> = store.Table(),                           // by id
  pub loads: store.Table<Text, Load, store.InMemory, LoadIndexes> = store.Table(),  // by id
  pub used: Totals = store.Table(),
  pub subtotals: Subtotals = store.Table(),
  pub last_arrival: Int = 0,
  // by number
  pub tickets: store.Table<Int, Ticket, store.InMemory, TicketIndexes> = store.Table(),
  pub rates: store.Table<(Text, Text), RateHistory> = store.Table(),  // by permit and crew
  // by permit, crew and id
  pub advances: store.Table<(Text, Text, Text), Advance, store.InMemory, AdvanceIndexes> =
    store.Table(),
}

pub State is store.Tables

pub const database = saved_state.Database<State>.new()

pub data UserIndexes { token_hash: store.Index<Text> }

UserIndexes is store.Indexes<Text, User> {
  fn add_keys(edit self, _name: Text, user: User) {
    if user.token_hash is some(hash) { @token_hash.add_unique(hash) }
  }
}

pub data TicketIndexes {
  permit: store.Index<Text>,
  crew: store.Index<Text>,
  holder: store.Index<(Text, Text)>,  // by permit, and each crew that has had it
}

TicketIndexes is store.Indexes<Int, Ticket> {
  fn add_keys(edit self, _number: Int, ticket: Ticket) {
    claim every id: Text {
      @permit.has(id) == ((old @permit).has(id) or id == ticket.permit)
    }

    claim every name: Text {
      @crew.has(name) == ((old @crew).has(name) or name == ticket.crew)
    }

    claim every id: Text, name: Text {
      @holder.has((id, name))
        == ((old @holder).has((id, name))
          or (id == ticket.permit and tickets.has_had(ticket, name)))
    }

    @permit.add(ticket.permit)
    @crew.add(ticket.crew)
    for at, handover in ticket.handovers {
      invariant every id: Text, name: Text {
        @holder.has((id, name))
          == ((old @holder).has((id, name))
            or (id == ticket.permit and any done in ticket.handovers[..at] { done.from == name }))
      }

      @holder.add((ticket.permit, handover.from))
    }

    @holder.add((ticket.permit, ticket.crew))
  }
}

// A canceled load is only in `permit` and `canceled`.
pub data LoadIndexes {
  ticket: store.Index<Int>,
  permit: store.Index<Text>,
  arrival: store.Index<(Text, Int)>,  // within its permit
  unreported: store.Index<Text>,      // by permit
  canceled: store.Index<Text>,        // by permit
}

LoadIndexes is store.Indexes<Text, Load> {
  fn add_keys(edit self, _id: Text, load: Load) {
    @permit.add(load.permit)
    if load.canceled is not none {
      @canceled.add(load.permit)
      return
    }

    @ticket.add(load.ticket)
    if load.haul is none and not load.measurements.is_empty() { @unreported.add(load.permit) }
    if load.arrival is some(arrival) { @arrival.add((load.permit, arrival)) }
  }
}

pub data AdvanceIndexes { uncanceled: store.Index<Text> }  // by permit

AdvanceIndexes is store.Indexes<(Text, Text, Text), Advance> {
  fn add_keys(edit self, key: (Text, Text, Text), advance: Advance) {
    if advance.canceled is none { @uncanceled.add(key.0) }
  }
}

pub State is saved_state.Stored {
  // A token may be revoked after its request has signed in.
  fn check_caller(self, user: saved_state.AppUser, _now: Moment) {
    hash = user.key_hash else return
    if @users.get(user.id)?.token_hash != hash { fail error.new(401, code: "token_revoked") }
  }

  fn rules(before: State, after: State, edit tx: Tx) {
    // A new table won't compile until it's listed here.
    State {
      users: _,
      permits: _,
      tickets: _,
      loads: _,
      used: _,
      subtotals: _,
      last_arrival: _,
      rates: _,
      advances: _,
    } = after

    kept_users = tx.keeps_rule(
      "only the administrator changes users, and a user keeps their name and role",
      after.users.all_changes(before.users, (_, old_user, new_user) => {
        tx.role == admin_code and (old_user is none or old_user?.role == new_user?.role)
      }),
    )
    proved require kept_users

    is_forester = tx.role == Role.forester.code
    kept_permits = tx.keeps_rule(
      "only a forester sets up or settles a permit, and its terms never change",
      after.permits.all_changes(before.permits, (_, old_permit, new_permit) => {
        permit = new_permit else return false
        is_forester and (old_permit is none or old_permit == Permit { ..permit, settled: none })
      }),
    )
    proved require kept_permits

    kept_tickets = tx.keeps_rule(
      "only a forester issues or voids a number, and each only once",
      after.tickets.all_changes(before.tickets, (_, old_ticket, new_ticket) => {
        ticket = new_ticket else return false
        was = old_ticket else return is_forester
        is_forester
          and was == Ticket { ..ticket, voided: none, crew: was.crew, handovers: was.handovers }
      }),
    )
    proved require kept_tickets

    kept_handovers = tx.keeps_rule(
      "a ticket changes crew only by a recorded handover, while it's unused, and 10 times at most",
      after.tickets.all_changes(before.tickets, (number, old_ticket, new_ticket) => {
        ticket = new_ticket else return true
        was = old_ticket else return ticket.handovers.is_empty()
        (earlier, later) = (was.handovers, ticket.handovers)
        if ticket.crew == was.crew { return later == earlier }
        later.size == earlier.size + 1
          and later.size <= 10
          and later.first_items(earlier.size) == earlier
          and later.last()?.from == was.crew
          and later.last()?.to == ticket.crew
          and ticket.voided is none
          and before.loads.count_by(it => it.ticket, number) == 0
      }),
    )
    proved require kept_handovers

    kept_load_permits = tx.keeps_rule(
      "a load is on an issued ticket, and on that ticket's permit",
      after.loads.all_new_values(
        before.loads,
        load => (load.ticket, load.permit),
        ((number, permit)) => after.tickets.get(number)?.permit == permit,
      ),
    )
    proved require kept_load_permits

    kept_hauls = tx.keeps_rule(
      "a load is never removed, and only its ticket's crew reports it, once",
      after.loads.all_changes(before.loads, (_, old_load, new_load) => {
        load = new_load else return false
        load.haul == old_load?.haul
          or (old_load?.haul is none
            and tx.role == Role.crew.code
            and after.tickets.get(load.ticket)?.crew == tx.user_id)
      }),
    )
    proved require kept_hauls

    kept_measurements = tx.keeps_rule(
      "only a scaler adds a measurement, and none is rewritten",
      after.loads.all_changes(before.loads, (_, old_load, new_load) => {
        (earlier, later) = (old_load?.measurements else [], new_load?.measurements else [])
        later == earlier
          or (tx.role == Role.scaler.code and later.first_items(earlier.size) == earlier)
      }),
    )
    proved require kept_measurements

    kept_arrivals = tx.keeps_rule(
      "a load goes last in the order when it's first measured, and keeps its place",
      after.last_arrival >= before.last_arrival
        and after.loads.all_changes(before.loads, (_, old_load, new_load) => {
          load = new_load else return true
          was_measured = (old_load?.measurements.size else 0) > 0
          if was_measured or load.measurements.is_empty() {
            return load.arrival == old_load?.arrival
          }

          load.arrival is some(arrival) and before.last_arrival < arrival <= after.last_arrival
        }),
    )
    proved require kept_arrivals

    // The rules about roles don't cover a load with neither, which would still use up its ticket.
    kept_origins = tx.keeps_rule(
      "a new load has been reported or measured",
      after.loads.all_changes(before.loads, (_, old_load, new_load) => {
        load = new_load else return true
        old_load is not none or load.haul is not none or not load.measurements.is_empty()
      }),
    )
    proved require kept_origins

    kept_decisions = tx.keeps_rule(
      "only a forester cancels a load, and a move or a cancellation stays on its record",
      after.loads.all_changes(before.loads, (_, old_load, new_load) => {
        load = new_load else return false
        was = old_load else return load.moves.is_empty() and load.canceled is none
        if was.canceled is not none { return load == was }
        if load.canceled is not none and not is_forester { return false }
        if load.moves == was.moves { return load.ticket == was.ticket }
        load.moves.first_items(was.moves.size) == was.moves
      }),
    )
    proved require kept_decisions

    kept_last_crews = tx.keeps_rule(
      "a load that's canceled records the crew that has its ticket",
      after.loads.all_changes(before.loads, (_, _, new_load) => {
        load = new_load else return true
        load.canceled is none or load.last_crew == after.tickets.get(load.ticket)?.crew
      }),
    )
    proved require kept_last_crews

    kept_movers = tx.keeps_rule(
      "a forester moves a load, or a scaler does if it's unreported and only scalers have moved it",
      after.loads.all_changes(before.loads, (_, old_load, new_load) => {
        (was, load) = (old_load else return true, new_load else return true)
        if is_forester or load.moves == was.moves { return true }
        tx.role == Role.scaler.code
          and was.haul is none
          and was.moves.all(made => before.users.get(made.decided.by)?.role == :scaler)
      }),
    )
    proved require kept_movers

    kept_moves = tx.keeps_rule(
      "a move is recorded as one step, from the load's old ticket to its new one",
      after.loads.all_changes(before.loads, (_, old_load, new_load) => {
        (was, load) = (old_load else return true, new_load else return true)
        load.moves == was.moves
          or (load.moves.size == was.moves.size + 1
            and load.moves.last()?.from == was.ticket
            and load.moves.last()?.to == load.ticket
            and load.ticket != was.ticket)
      }),
    )
    proved require kept_moves

    // Older rows may have more moves, so this can't be part of a load's type.
    kept_history_size = tx.keeps_rule(
      "a load gains no move or measurement after its hundredth",
      after.loads.all_new_values(before.loads, load => load.moves.size, size => size <= 100)
        and after.loads.all_new_values(
          before.loads,
          load => load.measurements.size,
          size => size <= 100,
        ),
    )
    proved require kept_history_size

    kept_rates = tx.keeps_rule(
      "only a forester adds a revision of a crew's rates, and none is rewritten",
      after.rates.all_changes(before.rates, (_, old_history, new_history) => {
        (earlier, later) = (old_history?.revisions else [], new_history?.revisions else [])
        old_history == new_history
          or (is_forester
            and later.size == earlier.size + 1
            and later.first_items(earlier.size) == earlier)
      }),
    )
    proved require kept_rates

    kept_advances = tx.keeps_rule(
      "only a forester records or cancels an advance, and each only once",
      after.advances.all_changes(before.advances, (_, old_advance, new_advance) => {
        advance = new_advance else return false
        is_forester
          and (old_advance is none or old_advance == Advance { ..advance, canceled: none })
      }),
    )
    proved require kept_advances

    kept_reasons = tx.keeps_rule(
      "a new void, move or cancellation has a reason that can be read",
      after.tickets.all_new_values(before.tickets, ticket => ticket.voided?.reason, is_explained)
        and after.loads.all_new_values(
          before.loads,
          load => load.moves.last()?.reason,
          is_explained,
        )
        and after.loads.all_new_values(before.loads, load => load.canceled?.reason, is_explained)
        and after.advances.all_new_values(
          before.advances,
          advance => advance.canceled?.reason,
          is_explained,
        ),
    )
    proved require kept_reasons

    kept_closed = tx.keeps_rule(
      "nothing changes on a settled permit",
      after.tickets.all_changes(
        before.tickets,
        (_, _, ticket) => not after.is_settled(ticket?.permit),
      )
        and after.loads.all_changes(before.loads, (_, old_load, new_load) => {
          not after.is_settled(old_load?.permit) and not after.is_settled(new_load?.permit)
        })
        and after.used.all_changes(before.used, ((permit, _), _, _) => not after.is_settled(permit))
        and after.rates.all_changes(
          before.rates,
          ((permit, _), _, _) => not after.is_settled(permit),
        )
        and after.advances.all_changes(
          before.advances,
          ((permit, _, _), _, _) => not after.is_settled(permit),
        ),
    )
    proved require kept_closed

    kept_account_size = tx.keeps_rule(
      "an account keeps no empty total, and once it's full gains only its permit's species",
      after.used.all_changes(before.used, ((permit, species), old_total, new_total) => {
        total = new_total else return true
        is_gained = (old_total else 0) <= 0 and total > 0
        total != 0
          and (not is_gained
            or before.used.count_under(permit) < ledger.full_account_size
            or before.permits.get(permit)?.allowed.has(species) == true)
      }),
    )
    proved require kept_account_size

    own = Stamp { by: tx.user_id, at: tx.now }
    kept_permit_stamps = tx.keeps_rule(
      "a permit's new stamp has the caller's name and the time",
      after.permits.all_changes(before.permits, (_, was, permit) => {
        is_kept_or(own, was?.opened, permit?.opened)
          and is_kept_or(own, was?.settled, permit?.settled)
      }),
    )
    proved require kept_permit_stamps

    kept_ticket_stamps = tx.keeps_rule(
      "a ticket's new stamp has the caller's name and the time",
      after.tickets.all_changes(before.tickets, (_, was, ticket) => {
        is_kept_or(own, was?.issued, ticket?.issued)
          and is_kept_or(own, was?.voided?.decided, ticket?.voided?.decided)
          and (ticket?.handovers.size == (was?.handovers.size else 0)
            or ticket?.handovers.last()?.decided == own)
      }),
    )
    proved require kept_ticket_stamps

    kept_load_stamps = tx.keeps_rule(
      "a load's new stamp has the caller's name and the time",
      after.loads.all_changes(before.loads, (_, was, new_load) => {
        load = new_load else return true
        added = load.measurements.size - (was?.measurements.size else 0)
        is_kept_or(own, was?.haul?.reported, load.haul?.reported)
          and is_kept_or(own, was?.canceled?.decided, load.canceled?.decided)
          and (load.moves.size == (was?.moves.size else 0) or load.moves.last()?.decided == own)
          and (added == 0 or (added == 1 and load.measurements.last()?.measured == own))
      }),
    )
    proved require kept_load_stamps

    kept_rate_stamps = tx.keeps_rule(
      "a revision's new stamp has the caller's name and the time",
      after.rates.all_changes(before.rates, (_, was, history) => {
        history?.revisions.size == was?.revisions.size or history?.revisions.last()?.set == own
      }),
    )
    proved require kept_rate_stamps

    kept_advance_stamps = tx.keeps_rule(
      "an advance's new stamp has the caller's name and the time",
      after.advances.all_changes(before.advances, (_, was, advance) => {
        is_kept_or(own, was?.paid, advance?.paid)
          and is_kept_or(own, was?.canceled?.decided, advance?.canceled?.decided)
      }),
    )
    proved require kept_advance_stamps

    // These are about every row, so they're proved and never run.
    if not tx.skips_proof {
      proved require if ledger.is_balanced(before) { ledger.is_balanced(after) }
      proved require if overruns.is_in_order(before) { overruns.is_in_order(after) }
      proved require if subtotals.are_right(before) { subtotals.are_right(after) }
      proved require every id: Text {
        if after.is_settled(id) and not before.is_settled(id) {
          settlement.is_accounted_for(before, id)
            and if overruns.is_in_order(before) { settlement.is_priced(before, id) }
        }
      }
    }
  }
}

pub fn State.is_settled(self, permit: Str?) -> Bool {
  permit is some(id) and @permits.get(id)?.settled is not none
}

fn is_explained(reason: Reason?) -> Bool { values.is_readable(reason else return true) }

fn is_kept_or(own: Stamp, earlier: Stamp?, later: Stamp?) -> Bool {
  later == earlier or later == own
}
