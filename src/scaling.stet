// A scaler's entries. Each names its revision of the load: 1 for the first measurement, and the
// next number for a correction. So a late resend of an old entry can't undo a correction.
import error
import json { Json }
import server/saved_state { Tx }
import ./ledger
import ./loads { Load, Measurement, Volumes }
import ./resends { Outcome, Revision, max_revisions }
import ./state { State }
import ./tickets { Number }
import ./users { Role }
import ./values { Id }

pub data Entry is Json { ticket: Number, revision: Revision = 1, volumes: Volumes }

type Verdict = next | resend | conflict

fn judge(load: Load, entry: Entry) -> Verdict {
  claim (result == :next) == (entry.revision == load.measurements.size + 1)
  claim (result == :resend) == (load.measurements.get(entry.revision - 1)?.volumes == entry.volumes)

  if entry.revision > load.measurements.size + 1 { return :conflict }
  earlier = load.measurements.get(entry.revision - 1) else return :next
  if earlier.volumes == entry.volumes { :resend } else { :conflict }
}

// The crew needn't have reported the load, since there may be no signal in the forest.
pub fn measure(edit state: State, tx: Tx, id: Id, entry: Entry) -> Outcome {
  // The volumes that are saved are the ones that were sent, and a resend changes nothing.
  claim if succeeds {
    state.loads.row(id) is some(saved)
      and saved.measurements.get(entry.revision - 1)?.volumes == entry.volumes
  }

  claim if (old state).loads.row(id) is some(earlier)
      and entry.revision <= earlier.measurements.size {
    identical(state, old state)
  }

  claim succeeds == (tx.role == Role.scaler.code and is_valid(old state, id, entry))

  // No crew is paid for wood that came in under another crew's number.
  claim if succeeds and result == :saved {
    state.loads.row(id) is some(saved)
      and loads.owner(state, saved) == state.tickets.row(entry.ticket)?.crew
  }

  // A refusal that blamed the id would have the scaler enter the same truck under a new one.
  claim (fails error.Error { status: 409, code: "wrong_ticket", .. })
    == (tx.role == Role.scaler.code and has_wrong_ticket(old state, id, entry))

  // A new load is on the ticket that was sent. One that was here only gains the measurement.
  claim if succeeds and state.loads.row(id) is some(saved) {
    loads.as_found(old state, id, entry.ticket) is some(found)
      and identical(saved, Load {
        ..found,
        measurements: saved.measurements,
        arrival: saved.arrival,
      })
      and saved.measurements.size == max(found.measurements.size, entry.revision)
      and (result == :saved) == (entry.revision > found.measurements.size)
  }

  claim loads.changes_only(state, old state, id)

  measured = users.act_as(tx, :scaler)
  var load = loads.find_or_start(state, id, entry.ticket)
  if not load.has_carried(entry.ticket) {
    fail error.conflict(
      "That load is on ticket {load.ticket}. If this is the same truck, the load has to be moved. A new id is only for another truck.",
      code: "wrong_ticket",
    )
  }

  match judge(load, entry) {
    :resend => :resent
    :conflict if load.measurements.size >= max_revisions => fail error.conflict(
      "All 100 revisions of this load are used. If this is another truck, give it another id.",
      code: "wrong_revision",
    )
    :conflict => fail error.conflict(
      "The next revision of this load is {load.measurements.size + 1}. If this is another truck, give it another id.",
      code: "wrong_revision",
    )
    :next => {
      loads.check_changeable(state, load)
      ledger.check_room(state, load.permit, entry.volumes)
      check_same_crew(state, load, entry.ticket)
      if load.measurements.is_empty() {
        state.last_arrival += 1
        load.arrival = state.last_arrival
      }

      load.measurements.push(Measurement { volumes: entry.volumes, measured })
      ledger.save_load(edit state, id, load)
      :saved
    }
  }
}

// An entry on an old number that's another crew's may be that crew's own truck, with the same id.
fn check_same_crew(state: State, load: Load, number: Number) {
  if state.tickets.get(number)?.crew != state.tickets.get(load.ticket)?.crew {
    fail error.conflict(
      "That load is on ticket {load.ticket}. If this is the same truck, give that number. A new id is only for another truck.",
      code: "wrong_ticket",
    )
  }
}

// ## What the claims say

// An entry repeats one of its load's revisions, or is the next and gives a number of its crew's.
spec fn is_valid(state: State, id: Str, entry: Entry) -> Bool {
  load = loads.as_found(state, id, entry.ticket) else return false
  if load.measurements.get(entry.revision - 1) is some(earlier) {
    return earlier.volumes == entry.volumes
  }

  can_be_next(state, load, entry) and has_crews_number(state, load, entry)
}

spec fn has_wrong_ticket(state: State, id: Str, entry: Entry) -> Bool {
  load = loads.as_found(state, id, entry.ticket) else return state.loads.row(id) is not none
  can_be_next(state, load, entry) and not has_crews_number(state, load, entry)
}

spec fn has_crews_number(state: State, load: Load, entry: Entry) -> Bool {
  state.tickets.row(entry.ticket)?.crew == loads.owner(state, load)
}

// It's the next revision of a load that can still change, on an account with room for its species.
spec fn can_be_next(state: State, load: Load, entry: Entry) -> Bool {
  entry.revision == load.measurements.size + 1
    and loads.can_change(state, load)
    and ledger.has_room(state, load.permit, entry.volumes)
}
