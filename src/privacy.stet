// Proves what a crew can't learn of another crew's load. Nothing calls this code. It leaves out
// overrun flags and load ids, which do show something (README.md).
import error
import server/saved_state { Tx }
import ./access { Worker }
import ./ledger
import ./loads { Load, Truck }
import ./resends { Outcome }
import ./state { State }
import ./tickets { Number }
import ./users { Role }
import ./values { Id }

type Answer<T> = given(T) | refused(error.Error)

fn answer<T>(ask: fn() -> T fails error.Error) -> Answer<T> {
  :given(ask() catch refusal { return :refused(refusal) })
}

// This doesn't call `is_work_of`, or a mistake there would change the rule along with the code.
fn is_foreign(state: State, load: Load, crew: Str) -> Bool {
  if load.haul?.reported.by == crew { return false }
  ticket = state.tickets.get(load.ticket) else return true
  if load.canceled is none { return ticket.crew != crew }
  (load.last_crew else ticket.handovers.first()?.from else ticket.crew) != crew
}

// Adds or replaces a load, unless it is or was this crew's.
fn with_secret(state: State, crew: Str, id: Str, secret: Load) -> State? {
  if not is_foreign(state, secret, crew) { return none }
  if state.loads.get(id) is some(earlier) and not is_foreign(state, earlier, crew) { return none }
  var other = copy state
  ledger.save_load(edit other, id, secret)
  other
}

// A crew gets the same load, or the same refusal, even if it asks for the secret one.
pub fn hides_from_load_lookups(
  state: State,
  id: Str,
  secret: Load,
  crew: Worker,
  asked: Str,
) -> ProofOnly<Bool> fails nothing {
  claim result

  if crew.caller.role != Role.crew.code { return proof_only(true) }
  other = with_secret(state, crew.caller.id, id, secret) else return proof_only(true)
  before = answer(() => access.load_for(crew.caller, state, asked))
  after = answer(() => access.load_for(crew.caller, other, asked))
  proof_only(identical(before, after))
}

// A ticket that a crew may see has the same status, and lists the same loads.
pub fn hides_from_ticket_lookups(
  state: State,
  id: Str,
  secret: Load,
  crew: Worker,
  asked: Number,
) -> ProofOnly<Bool> fails nothing {
  claim result

  if crew.caller.role != Role.crew.code { return proof_only(true) }
  other = with_secret(state, crew.caller.id, id, secret) else return proof_only(true)
  before = answer(() => crew.ticket(state, asked))
  after = answer(() => crew.ticket(other, asked))
  :given(ticket) = before else return proof_only(identical(before, after))

  has_same_status = tickets.status(state, asked, ticket) == tickets.status(other, asked, ticket)
  (ids, other_ids) = (tickets.load_ids(state, asked), tickets.load_ids(other, asked))
  proof_only(
    identical(before, after)
      and has_same_status
      and every load_id: Text { ids.has(load_id) == other_ids.has(load_id) }
  )
}

// A report shows whether its id is in use. Its answer is otherwise the same.
pub fn hides_from_reports(
  state: State,
  id: Str,
  secret: Load,
  tx: Tx,
  asked: Id,
  number: Number,
  truck: Truck,
) -> ProofOnly<Bool> fails nothing {
  claim result

  if asked == id and not state.loads.has(id) { return proof_only(true) }
  other = with_secret(state, tx.user_id, id, secret) else return proof_only(true)
  before = answer(() => report(copy state, tx, asked, number, truck))
  after = answer(() => report(copy other, tx, asked, number, truck))
  proof_only(identical(before, after))
}

fn report(take state: State, tx: Tx, id: Id, number: Number, truck: Truck) -> (Outcome, Load?) {
  // allow(lost-edit): only the answer is compared
  outcome = loads.report(edit state, tx, id, number, truck)
  (outcome, state.loads.get(id))
}
