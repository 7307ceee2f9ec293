import ./samples { broken_rule, crew, forester, put_permit, scaler, with_tickets }

test "only a forester sets up or settles a permit, and its terms never change" {
  var before = State {}
  put_permit(edit before, "A", 100)
  rule = "only a forester sets up or settles a permit, and its terms never change"
  expect broken_rule(before, "fay", forester, state => put_permit(edit state, "B", 100)) == ""
  expect broken_rule(before, "cal", crew, state => put_permit(edit state, "B", 100)) == rule
  expect broken_rule(before, "fay", forester, state => put_permit(edit state, "A", 200)) == rule
  expect broken_rule(before, "fay", forester, state => state.permits.remove("A")) == rule
}

test "an account keeps no empty total, and once it's full gains only its permit's species" {
  rule = "an account keeps no empty total, and once it's full gains only its permit's species"
  var before = with_tickets()
  for i in 1..1_000 { before.used.put(("A", "s{i}"), 1) }
  expect broken_rule(before, "sam", scaler, state => state.used.put(("A", "s1"), 0)) == rule
  expect broken_rule(before, "sam", scaler, state => state.used.put(("A", "oak"), 1)) == ""

  before.used.put(("A", "oak"), 1)
  expect broken_rule(before, "sam", scaler, state => state.used.put(("A", "elm"), 1)) == rule
  for key in [("A", "oak"), ("A", "pine"), ("B", "elm")] {
    expect broken_rule(before, "sam", scaler, state => state.used.put(key, 2)) == ""
  }
}
