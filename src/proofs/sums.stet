// For proofs only. These relate a total over the loads that a walk visits to one over all loads.
import ../loads { Load }
import ../state { State }

pub spec fn total(rows: SpecMap<Text, Load>, amount: fn(Text, Load) -> Int) -> Int {
  rows.entry_list().sum(entry => amount(entry.key, entry.value))
}

// What one id adds to that total.
pub spec fn term(rows: SpecMap<Text, Load>, id: Text, amount: fn(Text, Load) -> Int) -> Int {
  if rows.get(id) is some(load) { amount(id, load) } else { 0 }
}

pub proof fn total_without(rows: SpecMap<Text, Load>, id: Text, amount: fn(Text, Load) -> Int) {
  claim total(rows.without(id), amount) == total(rows, amount) - term(rows, id, amount)
}

pub proof fn same_terms_same_total(
  rows: SpecMap<Text, Load>,
  others: SpecMap<Text, Load>,
  amount: fn(Text, Load) -> Int,
) {
  require every id: Text { term(rows, id, amount) == term(others, id, amount) }
  claim total(rows, amount) == total(others, amount)
  decreases rows.size() + others.size()

  if (rows.keys().first() else others.keys().first()) is some(id) {
    total_without(rows, id, amount)
    total_without(others, id, amount)
    same_terms_same_total(rows.without(id), others.without(id), amount)
  }
}

pub proof fn sum_is_total(state: State, amount: pure fn(Load) -> Int) {
  claim state.loads.sum(amount) == total(state.loads.contents(), (_, load) => amount(load))
}

proof fn same_amounts_same_total(
  rows: SpecMap<Text, Load>,
  one: pure fn(Load) -> Int,
  other: pure fn(Load) -> Int,
) {
  require every id: Text {
    if rows.get(id) is some(load) { one(load) == other(load) }
  }

  claim total(rows, (_, load) => one(load)) == total(rows, (_, load) => other(load))
  decreases rows.size()

  if rows.keys().first() is some(id) {
    total_without(rows, id, (_, load) => one(load))
    total_without(rows, id, (_, load) => other(load))
    same_amounts_same_total(rows.without(id), one, other)
  }
}

pub proof fn same_amounts_same_sum(
  state: State,
  one: pure fn(Load) -> Int,
  other: pure fn(Load) -> Int,
) {
  require every id: Text {
    if state.loads.row(id) is some(load) { one(load) == other(load) }
  }

  claim state.loads.sum(one) == state.loads.sum(other)

  sum_is_total(state, one)
  sum_is_total(state, other)
  same_amounts_same_total(state.loads.contents(), one, other)
}

// Two amounts agree on every load, except perhaps the one that has this id.
pub proof fn differ_at_one(
  state: State,
  id: Text,
  one: pure fn(Load) -> Int,
  other: pure fn(Load) -> Int,
) {
  require every key: Text {
    if key != id and state.loads.row(key) is some(load) { one(load) == other(load) }
  }

  claim state.loads.sum(other) - state.loads.sum(one)
    == if state.loads.row(id) is some(load) { other(load) - one(load) } else { 0 }

  sum_is_total(state, one)
  sum_is_total(state, other)
  total_without(state.loads.contents(), id, (_, load) => one(load))
  total_without(state.loads.contents(), id, (_, load) => other(load))
  same_amounts_same_total(state.loads.contents().without(id), one, other)
}
