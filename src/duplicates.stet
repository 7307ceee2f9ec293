// How a forester resolves a number that's on two loads. If both trucks are real, one is moved to
// a spare ticket. If one truck was entered under two ids, one record is canceled. The same steps
// mend a load that's on a mistyped or voided number.
import error
import server/saved_state { Tx }
import ./ledger
import ./loads { Move }
import ./permits
import ./state { State }
import ./tickets { Number }
import ./users { Decision }
import ./values { Id, ReadableReason }

// If the spare ticket is on another permit, the load's volumes go with it. `source` is the ticket
// that the forester saw it on, so that a late resend can't undo a later move.
pub fn move(
  edit state: State,
  tx: Tx,
  id: Id,
  source: Number,
  spare: Number,
  reason: ReadableReason,
) {
  decided = users.act_as(tx, :forester)
  var load = error.found(state.loads.get(id))
  if load.moves.last() is some(last) and last.from == source and last.to == spare { return }
  loads.check_changeable(state, load)
  if load.ticket != source {
    fail error.conflict("That load is on ticket {load.ticket}.", code: "wrong_ticket")
  }

  ticket = state.tickets.get(spare) else fail loads.unknown_ticket()
  permits.check_open(state, ticket.permit)
  if tickets.status(state, spare, ticket) != :unused {
    fail error.conflict("Ticket {spare} is void or on a load.", code: "ticket_in_use")
  }

  load.ticket = spare
  load.permit = ticket.permit
  load.moves.push(Move { from: source, to: spare, reason, decided })
  ledger.save_load(edit state, id, load)
}

// The record stays, but its volumes go back on the permit and it no longer uses its ticket.
pub fn cancel(edit state: State, tx: Tx, id: Id, reason: ReadableReason) {
  decided = users.act_as(tx, :forester)
  var load = error.found(state.loads.get(id))
  if load.canceled is not none { return }
  permits.check_open(state, load.permit)
  load.canceled = Decision { reason, decided }
  ledger.save_load(edit state, id, load)
}
