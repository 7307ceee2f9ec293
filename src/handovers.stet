// Handing unused tickets to another crew, as when one crew leaves and the next takes its book.
import error
import json { Json }
import server/saved_state { Tx }
import ./permits
import ./state { State }
import ./tickets { Number, Ticket }
import ./users { Stamp }
import ./values { Id, Name }

const max_handovers = 10

pub data Handover is Json { from: Name, to: Name, decided: Stamp }

// Hands over all of the numbers from `first` to `last`, or none.
pub fn hand_over(
  edit state: State,
  tx: Tx,
  permit: Id,
  from: Name,
  to: Name,
  first: Number,
  last: Number,
) {
  handover = Handover { from, to, decided: users.act_as(tx, :forester) }
  tickets.check_range(first, last)
  if from == to {
    fail error.bad_request("from and to must be different crews.", code: "same_crew")
  }

  permits.check_open(state, permit)
  users.check_crew(state, from)
  users.check_crew(state, to)
  for number in first..last + 1 {
    var ticket = ticket_to_hand_over(state, permit, from, number)
    ticket.crew = to
    ticket.handovers.push(handover)
    state.tickets.put(number, ticket)
  }
}

fn ticket_to_hand_over(state: State, permit: Str, from: Str, number: Int) -> Ticket {
  ticket = state.tickets.get(number) else fail tickets.not_on_permit(number)
  if ticket.permit != permit { fail tickets.not_on_permit(number) }
  if ticket.crew != from {
    fail error.conflict("Ticket {number} is another crew's.", code: "wrong_crew")
  }

  if tickets.status(state, number, ticket) != :unused {
    fail error.conflict("Ticket {number} is void or on a load.", code: "ticket_in_use")
  }

  if ticket.handovers.size >= max_handovers {
    fail error.conflict("Ticket {number} has changed hands 10 times.", code: "too_many_handovers")
  }

  ticket
}
