// Numbered tickets. Numbers are unique across permits, so a number alone tells a mill the permit.
import error
import server/saved_state { Tx }
import ./state { State }
import ./users { Stamp }
import ./values { Id, Name }

pub type Number = Int where 1 <= it <= 999_999_999_999

// Other writers wait while a range is saved, or while a permit's tickets are checked.
const max_range_size = 10_000
const max_tickets_per_permit = 100_000

pub data Ticket { permit: Id, crew: Name, issued: Stamp }

pub type Status = unused | in_transit | measured | duplicated

pub fn status(state: State, number: Int) -> Status {
  match state.loads.count_by(it => it.ticket, number) {
    0 => :unused
    1 if state.loads.count_by(it => it.measured_ticket, number) == 1 => :measured
    1 => :in_transit
    else => :duplicated
  }
}

fn check_range(first: Number, last: Number) {
  if not (first <= last < first + max_range_size) {
    fail error.bad_request("first to last must cover 1 to 10,000 numbers.", code: "bad_range")
  }
}

// Issues the numbers from `first` to `last`, inclusive.
pub fn issue(edit state: State, tx: Tx, permit: Id, crew: Name, first: Number, last: Number) {
  issued = users.act_as(tx, :forester)
  check_range(first, last)
  _ = error.found(state.permits.get(permit))
  if state.users.get(crew)?.role != :crew {
    fail error.new(422, "No crew has that name.", code: "unknown_crew")
  }

  if state.tickets.count_by(it => it.permit, permit) + last - first + 1 > max_tickets_per_permit {
    fail error.conflict("A permit can have 100,000 tickets at most.", code: "too_many_tickets")
  }

  for number in first..last + 1 {
    if state.tickets.has(number) {
      fail error.conflict("Ticket {number} has already been issued.", code: "already_issued")
    }

    state.tickets.insert(number, Ticket { permit, crew, issued })
  }
}
