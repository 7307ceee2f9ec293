// Money that a crew has been paid on a permit before its settlement.
import error
import server/saved_state { Tx }
import ./permits
import ./resends { Outcome }
import ./state { State }
import ./tickets
import ./users { Decision, Role, Stamp }
import ./values { Id, Money, Name, ReadableReason }

const max_advances = 1_000

pub type Amount = Money where 0.01 <= it <= 1_000_000_000

pub data Advance {
  amount: Amount,
  paid: Stamp,
  place: Int,  // how many the crew already had on the permit, since stamps may tie or go back
  canceled: Decision? = none,
}

// With their ids, oldest first.
pub fn of_crew(state: State, permit: Str, crew: Str) -> List<(Text, Advance)> {
  var found = state.advances.all().under((permit, crew)).map(row => (row.key().2, row.value()))
  found.sort_by(((_, advance)) => advance.place)
  found
}

// What comes off the crew's pay.
pub fn total(state: State, permit: Str, crew: Str) -> Money {
  claim result.units == advanced_cents(state, permit, crew)

  var sum: Money = 0
  spec var unread = state.advances.contents()
  for row in state.advances.all().under((permit, crew)) {
    invariant sum.units + cents_in(unread, permit, crew) == advanced_cents(state, permit, crew)
    invariant every key: (Text, Text, Text) {
      if key.0 == permit and key.1 == crew {
        identical(unread.get(key), _rest.rows_left().get(key))
      }
    }

    spec unread = unread.without(row.key())
    advance = row.value()
    if advance.canceled is none { sum += advance.amount }
  }

  sum
}

pub fn record(
  edit state: State,
  tx: Tx,
  permit: Id,
  crew: Name,
  id: Id,
  amount: Amount,
) -> (Outcome, Advance) {
  claim succeeds
    == (tx.role == Role.forester.code and can_record(old state, permit, crew, id, amount))
  claim if (old state).advances.row((permit, crew, id)) is not none { identical(state, old state) }
  claim if succeeds and (old state).advances.row((permit, crew, id)) is none {
    state.advances.row((permit, crew, id)) is some(added)
      and added.amount == amount
      and added.canceled is none
  }

  claim changes_only(state, old state, permit, crew, id)

  paid = users.act_as(tx, :forester)
  if state.advances.get((permit, crew, id)) is some(saved) {
    if saved.amount != amount {
      fail error.conflict("An advance of another amount has that id.", code: "id_taken")
    }

    return (:resent, saved)
  }

  tickets.check_has_held(state, permit, crew)
  permits.check_open(state, permit)
  place = state.advances.count_under((permit, crew))
  if place >= max_advances {
    fail error.conflict(
      "A crew can have 1,000 advances on a permit at most.",
      code: "too_many_advances",
    )
  }

  advance = Advance { amount, paid, place }
  state.advances.insert((permit, crew, id), advance)
  (:saved, advance)
}

// The record stays, but no longer comes off the crew's pay. One that's already canceled keeps its
// first reason.
pub fn cancel(
  edit state: State,
  tx: Tx,
  permit: Id,
  crew: Name,
  id: Id,
  reason: ReadableReason,
) -> Advance {
  spec earlier = (old state).advances.row((permit, crew, id))
  claim succeeds
    == (tx.role == Role.forester.code
      and earlier is not none
      and (earlier?.canceled is not none or permits.is_open(old state, permit)))
  claim if succeeds {
    state.advances.row((permit, crew, id))?.canceled?.reason
      == (earlier?.canceled?.reason else reason)
  }

  claim changes_only(state, old state, permit, crew, id)

  decided = users.act_as(tx, :forester)
  var advance = error.found(state.advances.get((permit, crew, id)))
  if advance.canceled is not none { return advance }
  permits.check_open(state, permit)
  advance.canceled = Decision { reason, decided }
  state.advances.put((permit, crew, id), advance)
  advance
}

// ## What the claims say

// Each of the crew's advances on the permit counts once, unless it's canceled.
pub spec fn advanced_cents(state: State, permit: Str, crew: Str) -> Int {
  cents_in(state.advances.contents(), permit, crew)
}

spec fn cents_in(rows: SpecMap<(Text, Text, Text), Advance>, permit: Str, crew: Str) -> Int {
  rows.entry_list().sum(row => {
    counts = row.key.0 == permit and row.key.1 == crew and row.value.canceled is none
    if counts { row.value.amount.units } else { 0 }
  })
}

spec fn can_record(state: State, permit: Str, crew: Str, id: Str, amount: Amount) -> Bool {
  if state.advances.row((permit, crew, id)) is some(saved) { return saved.amount == amount }
  if not tickets.has_held(state, permit, crew) { return false }
  permits.is_open(state, permit) and state.advances.count_under((permit, crew)) < 1_000
}

spec fn changes_only(after: State, before: State, permit: Str, crew: Str, id: Str) -> Bool {
  identical(after, State { ..before, advances: after.advances })
    and after.advances.differs_only_at(before.advances, (permit, crew, id))
}
