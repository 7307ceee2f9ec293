// Truckloads. A load is known by its id and not by its ticket, since two loads may carry one
// number. An entry under an id that's already here is about that same load.
import error
import json { Json }
import server/saved_state { Tx }
import ./ledger
import ./permits
import ./resends { Outcome }
import ./state { State }
import ./tickets { Number }
import ./users { Decision, Role, Stamp }
import ./values { CubicMeters, Id, Name, ReadableReason, Reason, Species, max_species }

// A ticket should have one load. This only limits what a faulty client can store.
const max_loads_per_ticket = 100

pub type Truck = Text
  where not it.is_blank() and it.char_count() <= 64, "must be 1 to 64 characters"

// The crew's report that a load has left the forest.
pub data Haul is Json { truck: Truck, reported: Stamp }

pub type Volume = CubicMeters where 0 <= it <= 10_000

pub type Volumes = Map<Species, Volume>
  where 1 <= it.size <= max_species, "must list 1 to 50 species"

pub data Measurement is Json { volumes: Volumes, measured: Stamp }

pub data Move is Json { from: Number, to: Number, reason: Reason, decided: Stamp }

pub data Load {
  ticket: Number,
  permit: Id,  // the ticket's
  haul: Haul? = none,
  measurements: List<Measurement> = [],  // the first, and then each correction
  arrival: Int? = none,  // its place among all loads, by when they were first measured
  moves: List<Move> = [],
  canceled: Decision? = none,
  last_crew: Name? = none,  // the one that had its ticket when it was canceled
}

// The volumes that count against the permit.
pub fn Load.volumes(self) -> Volumes? {
  if @canceled is none { @measurements.last()?.volumes } else { none }
}

// A move doesn't change the number on the load's paper, so later entries may still give that.
pub fn Load.has_carried(self, number: Number) -> Bool {
  @ticket == number or @moves.any(move => move.from == number)
}

// A load belongs to the crew that has its ticket. A canceled one stays behind if that ticket is
// handed over.
fn crew_of(state: State, load: Load) -> Name? {
  claim result == owner(state, load)

  ticket = try state.tickets.get(load.ticket)
  if load.canceled is none { return ticket.crew }

  // Older rows have no `last_crew`, and were canceled before any ticket had changed hands.
  load.last_crew else ticket.handovers.first()?.from else ticket.crew
}

// Its crews are the one that it belongs to and, after a move, the one that reported it.
pub fn is_work_of(state: State, load: Load, crew: Str) -> Bool {
  crew_of(state, load) == crew or load.haul?.reported.by == crew
}

pub fn check_changeable(state: State, load: Load) {
  permits.check_open(state, load.permit)
  if load.canceled is not none {
    fail error.conflict("That load has been canceled.", code: "load_canceled")
  }
}

pub fn unknown_ticket() -> error.Error {
  error.new(422, "That ticket number isn't known.", code: "unknown_ticket")
}

// This may be about a load that the crew can't look up, so it says the same of every load.
fn id_taken() -> error.Error {
  error.conflict(
    "That id is in use. Ask a forester before giving this truck another.",
    code: "id_taken",
  )
}

// Returns the load that has this id, whatever number it's on, or else a new one on `number`. That
// ticket may already be in use. The truck is real either way, so it's recorded, and the ticket
// shows as a duplicate.
pub fn find_or_start(state: State, id: Id, number: Number) -> Load {
  if state.loads.get(id) is some(load) { return load }
  ticket = state.tickets.get(number) else fail unknown_ticket()
  if state.loads.count_by(it => it.ticket, number) >= max_loads_per_ticket {
    fail error.conflict("That ticket is on too many loads.", code: "too_many_loads")
  }

  Load { ticket: number, permit: ticket.permit }
}

fn has_reported(state: State, crew: Str, id: Str, number: Number, truck: Str) -> Bool {
  load = state.loads.get(id) else return false
  load.haul?.reported.by == crew and load.haul?.truck == truck and load.has_carried(number)
}

pub fn report(edit state: State, tx: Tx, id: Id, number: Number, truck: Truck) -> Outcome {
  claim succeeds
    == (tx.role == Role.crew.code and is_valid_report(old state, tx.user_id, id, number, truck))
  claim if succeeds {
    as_found(old state, id, number) is some(found)
      and state.loads.row(id) is some(saved)
      and saved.haul?.truck == truck
      and identical(saved, Load { ..found, haul: saved.haul })
      and (result == :saved) == (found.haul is none)
  }

  // A refusal that blamed the id would have the crew report its own truck under a new one.
  claim (fails error.Error { status: 409, code: "wrong_ticket", .. })
    == (tx.role == Role.crew.code
      and (old state).tickets.row(number)?.crew == tx.user_id
      and (old state).loads.row(id) is some(stored)
      and (owner(old state, stored) == tx.user_id or stored.haul?.reported.by == tx.user_id)
      and as_found(old state, id, number) is none)

  claim changes_only(state, old state, id)
  claim if (old state).tickets.row(number)?.crew != tx.user_id { identical(state, old state) }

  reported = users.act_as(tx, :crew)
  ticket = state.tickets.get(number) else fail unknown_ticket()
  if ticket.crew != tx.user_id {
    // The number may have been handed over since the report was first sent.
    had_ticket = ticket.handovers.any(handover => handover.from == tx.user_id)
    if had_ticket and has_reported(state, tx.user_id, id, number, truck) { return :resent }
    fail unknown_ticket()
  }

  var load = find_or_start(state, id, number)
  if not is_work_of(state, load, tx.user_id) { fail id_taken() }
  if not load.has_carried(number) {
    fail error.conflict(
      "That load is on ticket {load.ticket}. If this is the same truck, it needs a move, not a new id.",
      code: "wrong_ticket",
    )
  }

  if load.haul is some(haul) {
    if haul.truck != truck { fail id_taken() }
    return :resent
  }

  check_changeable(state, load)
  load.haul = Haul { truck, reported }
  ledger.save_load(edit state, id, load)
  :saved
}

// The record stays, but its volumes go back on the permit and it no longer uses its ticket.
pub fn cancel(edit state: State, tx: Tx, id: Id, reason: ReadableReason) {
  claim succeeds == (tx.role == Role.forester.code and can_cancel(old state, id))
  claim if succeeds {
    state.loads.row(id)?.canceled?.reason
      == ((old state).loads.row(id)?.canceled?.reason else reason)
  }

  claim changes_only(state, old state, id)

  decided = users.act_as(tx, :forester)
  var load = error.found(state.loads.get(id))
  if load.canceled is not none { return }
  permits.check_open(state, load.permit)
  load.canceled = Decision { reason, decided }
  load.last_crew = state.tickets.get(load.ticket)?.crew
  ledger.save_load(edit state, id, load)
}

// ## What the claims say

// The load that an entry is about. A stored one has to be on that number, or to have been moved off
// it. A new one needs an issued number that's on fewer than 100 loads.
pub spec fn as_found(state: State, id: Str, number: Number) -> Load? {
  if state.loads.row(id) is some(load) {
    has_number = load.ticket == number or any made in load.moves { made.from == number }
    return if has_number { load } else { none }
  }

  ticket = try state.tickets.row(number)
  if state.loads.rows_with(it => it.ticket, number).size() >= 100 { return none }
  Load { ticket: number, permit: ticket.permit }
}

pub spec fn owner(state: State, load: Load) -> Name? {
  ticket = try state.tickets.row(load.ticket)
  if load.canceled is none { return ticket.crew }
  if load.last_crew is some(crew) { return crew }
  if ticket.handovers.size > 0 { ticket.handovers[0].from } else { ticket.crew }
}

pub spec fn can_change(state: State, load: Load) -> Bool {
  load.canceled is none and permits.is_open(state, load.permit)
}

// Leaves out the totals, subtotals and `last_arrival`, which `State.rules` ties to the loads.
pub spec fn changes_only(after: State, before: State, id: Str) -> Bool {
  identical(after, State {
    ..before,
    loads: after.loads,
    used: after.used,
    subtotals: after.subtotals,
    last_arrival: after.last_arrival,
  })
    and every other: Text {
      other == id or identical(after.loads.row(other), before.loads.row(other))
    }
}

spec fn is_valid_report(state: State, crew: Str, id: Str, number: Number, truck: Str) -> Bool {
  ticket = state.tickets.row(number) else return false
  load = as_found(state, id, number) else return false
  if ticket.crew != crew {
    return load.haul is some(sent)
      and sent.reported.by == crew
      and sent.truck == truck
      and any handover in ticket.handovers { handover.from == crew }
  }

  is_owner = owner(state, load) == crew
  haul = load.haul else return is_owner and can_change(state, load)
  haul.truck == truck and (is_owner or haul.reported.by == crew)
}

spec fn can_cancel(state: State, id: Str) -> Bool {
  state.loads.row(id) is some(load)
    and (load.canceled is not none or permits.is_open(state, load.permit))
}
