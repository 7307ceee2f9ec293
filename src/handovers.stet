// Handing unused tickets to another crew, as when one crew leaves and the next takes its book.
import error
import json { Json }
import server/saved_state { Tx }
import ./loads
import ./permits
import ./state { State }
import ./tickets { Number, Ticket }
import ./users { Role, Stamp }
import ./values { Id, Name }

const max_handovers = 10

pub data Handover is Json { from: Name, to: Name, decided: Stamp }

// Hands over all of the numbers from `first` to `last`, or none.
pub fn hand_over(
  edit state: State,
  tx: Tx,
  permit: Id,
  from: Name,
  to: Name,
  first: Number,
  last: Number,
) {
  claim succeeds
    == (tx.role == Role.forester.code
      and first <= last < first + 10_000
      and permits.is_open(old state, permit)
      and are_two_crews(old state, from, to)
      and every number in first..last + 1 { can_hand_over(old state, permit, from, number) })
  claim if succeeds {
    every number: Int {
      if first <= number <= last {
        is_handed(state.tickets.row(number), (old state).tickets.row(number), from, to)
      } else {
        state.tickets.row(number) == (old state).tickets.row(number)
      }
    }
  }

  claim identical(state, State { ..old state, tickets: state.tickets })

  // No crew gains or loses a load, even a canceled one.
  claim every id: Text {
    if state.loads.row(id) is some(load) {
      loads.owner(state, load) == loads.owner(old state, load)
    }
  }

  // Nor does a crew lose its account on a permit, though it may be left with no ticket there.
  claim if succeeds {
    every id: Text, crew: Text {
      if tickets.has_held(old state, id, crew) { tickets.has_held(state, id, crew) }
    }
  }

  handover = Handover { from, to, decided: users.act_as(tx, :forester) }
  tickets.check_range(first, last)
  if from == to {
    fail error.bad_request("from and to must be different crews.", code: "same_crew")
  }

  permits.check_open(state, permit)
  users.check_crew(state, from)
  users.check_crew(state, to)
  for number in first..last + 1 {
    var ticket = ticket_to_hand_over(state, permit, from, number)
    ticket.crew = to
    ticket.handovers.push(handover)
    state.tickets.put(number, ticket)
  }
}

fn ticket_to_hand_over(state: State, permit: Str, from: Str, number: Int) -> Ticket {
  ticket = tickets.on_permit(state, permit, number)
  if ticket.crew != from {
    fail error.conflict("Ticket {number} is another crew's.", code: "wrong_crew")
  }

  if tickets.status(state, number, ticket) != :unused {
    fail error.conflict("Ticket {number} is void or on a load.", code: "ticket_in_use")
  }

  if ticket.handovers.size >= max_handovers {
    fail error.conflict("Ticket {number} has changed hands 10 times.", code: "too_many_handovers")
  }

  ticket
}

// ## What the claims say

spec fn are_two_crews(state: State, from: Str, to: Str) -> Bool {
  from != to and state.users.row(from)?.role == Role.crew and state.users.row(to)?.role == Role.crew
}

spec fn can_hand_over(state: State, permit: Str, from: Str, number: Int) -> Bool {
  state.tickets.row(number) is some(ticket)
    and ticket.permit == permit
    and ticket.crew == from
    and ticket.voided is none
    and not tickets.is_on_a_load(state, number)
    and ticket.handovers.size < 10
}

// The ticket has its new crew and one more handover, and is otherwise as it was.
spec fn is_handed(after: Ticket?, before: Ticket?, from: Str, to: Str) -> Bool {
  ticket = after else return false
  was = before else return false
  added = ticket.handovers.last() else return false
  ticket.crew == to
    and added.from == from
    and added.to == to
    and ticket.handovers == was.handovers + [added]
    and was == Ticket { ..ticket, crew: was.crew, handovers: was.handovers }
}
