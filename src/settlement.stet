// Closing a permit's account.
import error
import json { Json }
import server/saved_state { Tx }
import ./overruns
import ./permits
import ./state { State }
import ./tickets { is_measured, is_on_a_load, is_on_two_loads }
import ./unpriced { Unpriced }
import ./users { Role }

// The tickets that stop a permit from being settled, in order.
pub data Blockers is Json {
  unaccounted: List<Int> = [],
  duplicated: List<Int> = [],
  voided_but_used: List<Int> = [],
}

pub fn Blockers.is_empty(self) -> Bool {
  @unaccounted.is_empty() and @duplicated.is_empty() and @voided_but_used.is_empty()
}

pub fn find_blockers(state: State, permit: Str) -> Blockers {
  claim names_blockers(result, state, permit)

  var blockers = Blockers {}
  numbers = state.tickets.all_with_key(it => it.permit, permit).keys()
  for at, number in numbers {
    invariant every other: Int {
      names_rightly(blockers, state, other, numbers[..at].has(other))
    }

    ticket = state.tickets.get(number) else panic("the index has only stored tickets")
    match tickets.status(state, number, ticket) {
      :unused | :in_transit => blockers.unaccounted.push(number)
      :duplicated => blockers.duplicated.push(number)
      :voided_but_used => blockers.voided_but_used.push(number)
      :measured | :voided => {}
    }
  }

  blockers
}

// A permit that has neither rates nor an uncanceled advance is paid by hand.
fn needs_prices(state: State, permit: Str) -> Bool {
  claim result == uses_pay(state, permit)

  state.rates.count_under(permit) > 0 or state.advances.count_by(it => it.uncanceled, permit) > 0
}

pub type Outcome = settled | refused(Blockers) | rates_missing(Unpriced)

// Asking again for a permit that's settled changes nothing.
pub fn settle(edit state: State, tx: Tx, id: Str) -> Outcome {
  claim succeeds == (tx.role == Role.forester.code and (old state).permits.row(id) is not none)
  claim if succeeds and (old state).permits.row(id)?.settled is none {
    (result is not :refused(_)) == is_accounted_for(old state, id)
  }

  claim if succeeds and result is :rates_missing(named) {
    uses_pay(old state, id)
      and named.size > 0
      and if overruns.is_in_order(old state) { unpriced.names_all(named, old state, id) }
  }

  claim if succeeds
      and result == :settled
      and permits.is_open(old state, id)
      and overruns.is_in_order(old state) {
    is_priced(old state, id)
  }

  claim if succeeds {
    (result == :settled) == (state.permits.row(id)?.settled is not none)
  }

  claim if succeeds and result is :refused(named) { names_blockers(named, old state, id) }

  stamp = users.act_as(tx, :forester)
  var permit = error.found(state.permits.get(id))
  if permit.settled is not none { return :settled }
  blockers = find_blockers(state, id)
  if not blockers.is_empty() { return :refused(blockers) }
  if needs_prices(state, id) {
    missing = unpriced.find(state, id)
    if not missing.is_empty() { return :rates_missing(missing) }
  }

  permit.settled = stamp
  state.permits.put(id, permit)
  :settled
}

// ## What the claims say

// Each of the permit's numbers is either voided and on no load, or measured and on just one.
pub spec fn is_accounted_for(state: State, permit: Str) -> Bool {
  every number: Int {
    if state.tickets.row(number) is some(ticket) and ticket.permit == permit {
      if ticket.voided is none {
        is_measured(state, number) and not is_on_two_loads(state, number)
      } else {
        not is_on_a_load(state, number)
      }
    }
  }
}

// The permit has some crew's rates, or an advance that isn't canceled.
spec fn uses_pay(state: State, permit: Str) -> Bool {
  (any crew: Text { state.rates.row((permit, crew)) is not none }) or any crew: Text, id: Text {
    state.advances.row((permit, crew, id)) is some(advance) and advance.canceled is none
  }
}

pub spec fn is_priced(state: State, permit: Str) -> Bool {
  if uses_pay(state, permit) {
    every crew: Text, species: Text { not unpriced.is_unpriced(state, permit, crew, species) }
  }
}

// Each list has exactly the permit's numbers that have its fault.
spec fn names_blockers(named: Blockers, state: State, permit: Str) -> Bool {
  every number: Int {
    names_rightly(named, state, number, state.tickets.row(number)?.permit == permit)
  }
}

spec fn names_rightly(named: Blockers, state: State, number: Int, is_listed: Bool) -> Bool {
  is_voided = state.tickets.row(number)?.voided is not none
  is_single = is_listed and not is_on_two_loads(state, number)
  named.duplicated.has(number) == (is_listed and is_on_two_loads(state, number))
    and named.unaccounted.has(number)
      == (is_single and not is_voided and not is_measured(state, number))
    and named.voided_but_used.has(number)
      == (is_single and is_voided and is_on_a_load(state, number))
}
