import ./samples { broken_rule, crew, forester, put_advance, put_rates, with_tickets }

test "only a forester adds a revision of a crew's rates, and none is rewritten" {
  rule = "only a forester adds a revision of a crew's rates, and none is rewritten"
  var before = with_tickets()
  put_rates(edit before, [18])
  expect broken_rule(before, "fay", forester, state => put_rates(edit state, [18, 19])) == ""
  expect broken_rule(before, "cal", crew, state => put_rates(edit state, [18, 19])) == rule
  expect broken_rule(before, "fay", forester, state => put_rates(edit state, [19])) == rule
  expect broken_rule(before, "fay", forester, state => put_rates(edit state, [19, 19])) == rule
  expect broken_rule(before, "fay", forester, state => state.rates.remove(("A", "cal"))) == rule
}

test "only a forester records or cancels an advance, and each only once" {
  rule = "only a forester records or cancels an advance, and each only once"
  var before = with_tickets()
  expect broken_rule(before, "cal", crew, state => put_advance(edit state, 5)) == rule

  put_advance(edit before, 5)
  expect broken_rule(before, "fay", forester, state => put_advance(edit state, 5, "why")) == ""
  expect broken_rule(before, "cal", crew, state => put_advance(edit state, 5, "why")) == rule
  expect broken_rule(before, "fay", forester, state => put_advance(edit state, 6)) == rule
  expect broken_rule(before, "fay", forester, state => state.advances.remove(("A", "cal", "CH-1")))
    == rule

  put_advance(edit before, 5, "why")
  expect broken_rule(before, "fay", forester, state => put_advance(edit state, 5)) == rule
  expect broken_rule(before, "fay", forester, state => put_advance(edit state, 5, "other")) == rule
}
