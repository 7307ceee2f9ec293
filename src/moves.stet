// Moving a load to a spare ticket, because its number was mistyped, is void or is on another truck
// too. A forester may make any move, and a scaler some of them.
import error
import server/saved_state { Tx }
import ./ledger
import ./loads { Load, Move }
import ./permits
import ./state { State }
import ./tickets { Number }
import ./users { Role }
import ./values { Id, ReadableReason }

// Each write to a load saves all of its moves again.
const max_moves = 100

// If the spare ticket is on another permit, the load's volumes go with it. `source` is the ticket
// that the caller saw it on. The load may have come back to that ticket since, so a resend is
// known by its two numbers and its reason.
pub fn move(
  edit state: State,
  tx: Tx,
  id: Id,
  source: Number,
  spare: Number,
  reason: ReadableReason,
) {
  // A request that's acknowledged is on the load's record, and one that's there changes nothing.
  claim if succeeds { is_on_record(state, id, source, spare, reason) }
  claim if is_on_record(old state, id, source, spare, reason) { identical(state, old state) }

  claim if not is_on_record(old state, id, source, spare, reason) {
    succeeds == (may_move(old state, tx.role, id) and can_move(old state, id, source, spare))
  }

  // A scaler's resend is never forbidden, whatever has happened to the load since.
  claim if tx.role == Role.scaler.code and (old state).loads.row(id) is not none {
    (fails error.Error { status: 403, .. })
      == not (may_move(old state, tx.role, id)
        or is_on_record(old state, id, source, spare, reason))
  }

  claim loads.changes_only(state, old state, id)

  is_scaler = tx.role == Role.scaler.code
  decided = users.act_as(tx, if is_scaler { :scaler } else { :forester })
  var load = error.found(state.loads.get(id))
  asked = Move { from: source, to: spare, reason, decided }
  if load.moves.last() is some(last) and repeats(asked, last) { return }
  is_resend = load.moves.any(earlier => repeats(asked, earlier))
  if is_scaler and not is_resend and not is_left_to_scalers(state, load) {
    fail error.forbidden(
      "A crew has reported that load, or a forester has moved it. Ask a forester to move it.",
      code: "wrong_role",
    )
  }

  loads.check_changeable(state, load)
  if load.ticket != source {
    fail error.conflict("That load is on ticket {load.ticket}.", code: "wrong_ticket")
  }

  if is_resend {
    fail error.conflict(
      "That move was made, and the load has been moved back. To make it again, give another reason.",
      code: "already_moved",
    )
  }

  ticket = state.tickets.get(spare) else fail loads.unknown_ticket()
  permits.check_open(state, ticket.permit)
  if tickets.status(state, spare, ticket) != :unused {
    fail error.conflict("Ticket {spare} is void or on a load.", code: "ticket_in_use")
  }

  if load.volumes() is some(volumes) { ledger.check_room(state, ticket.permit, volumes) }
  if load.moves.size >= max_moves {
    fail error.conflict("A load can be moved 100 times at most.", code: "too_many_moves")
  }

  load.ticket = spare
  load.permit = ticket.permit
  load.moves.push(asked)
  ledger.save_load(edit state, id, load)
}

// A move's stamp tells its maker's role, since a user is never removed or given another.
fn is_left_to_scalers(state: State, load: Load) -> Bool {
  load.haul is none and load.moves.all(made => state.users.get(made.decided.by)?.role == :scaler)
}

fn repeats(asked: Move, earlier: Move) -> Bool {
  asked == Move { ..earlier, decided: asked.decided }
}

// ## What the claims say

spec fn is_on_record(state: State, id: Str, source: Int, spare: Int, reason: Str) -> Bool {
  state.loads.row(id) is some(load) and any made in load.moves {
    made.from == source and made.to == spare and made.reason == reason
  }
}

spec fn may_move(state: State, role: Int, id: Str) -> Bool {
  if role != Role.scaler.code { return role == Role.forester.code }
  state.loads.row(id) is some(load)
    and load.haul is none
    and every made in load.moves { state.users.row(made.decided.by)?.role == Role.scaler }
}

spec fn can_move(state: State, id: Str, source: Number, spare: Number) -> Bool {
  load = state.loads.row(id) else return false
  ticket = state.tickets.row(spare) else return false
  load.ticket == source
    and load.moves.size < 100
    and loads.can_change(state, load)
    and permits.is_open(state, ticket.permit)
    and ticket.voided is none
    and not tickets.is_on_a_load(state, spare)
    and if load.measurements.last() is some(latest) {
      ledger.has_room(state, ticket.permit, latest.volumes)
    }
}
