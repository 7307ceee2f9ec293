// Closing a permit's account.
import error
import json { Json }
import server/saved_state { Tx }
import ./state { State }
import ./tickets
import ./users

// The tickets that stop a permit from being settled, in order.
pub data Blockers is Json {
  unaccounted: List<Int> = [],
  duplicated: List<Int> = [],
  voided_but_used: List<Int> = [],
}

pub fn Blockers.is_empty(self) -> Bool {
  @unaccounted.is_empty() and @duplicated.is_empty() and @voided_but_used.is_empty()
}

pub fn find_blockers(state: State, permit: Str) -> Blockers {
  var blockers = Blockers {}
  for number in state.tickets.all_with_key(it => it.permit, permit).keys() {
    ticket = state.tickets.get(number) else panic("the index has only stored tickets")
    match tickets.status(state, number, ticket) {
      :unused | :in_transit => blockers.unaccounted.push(number)
      :duplicated => blockers.duplicated.push(number)
      :voided_but_used => blockers.voided_but_used.push(number)
      :measured | :voided => {}
    }
  }

  blockers
}

pub type Outcome = settled | refused(Blockers)

// Asking again for a permit that's settled changes nothing.
pub fn settle(edit state: State, tx: Tx, id: Str) -> Outcome {
  stamp = users.act_as(tx, :forester)
  var permit = error.found(state.permits.get(id))
  if permit.settled is not none { return :settled }
  blockers = find_blockers(state, id)
  if not blockers.is_empty() { return :refused(blockers) }
  permit.settled = stamp
  state.permits.put(id, permit)
  :settled
}
