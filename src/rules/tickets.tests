import ./samples {
  Pass, broken_rule, crew, forester, hand_to_dee, hauled, put_handed, put_ticket, put_void,
  with_tickets,
}

const handover_rule =
  "a ticket changes crew only by a recorded handover, while it's unused, and 10 times at most"

test "only a forester issues or voids a number, and each only once" {
  before = with_tickets()
  rule = "only a forester issues or voids a number, and each only once"
  expect broken_rule(before, "fay", forester, state => put_ticket(edit state, 3, "A", "cal")) == ""
  expect broken_rule(before, "cal", crew, state => put_ticket(edit state, 3, "A", "cal")) == rule
  expect broken_rule(before, "fay", forester, state => put_ticket(edit state, 1, "B", "cal"))
    == rule
  expect broken_rule(before, "fay", forester, state => put_ticket(edit state, 1, "A", "dee"))
    == handover_rule
  expect broken_rule(before, "fay", forester, state => state.tickets.remove(1)) == rule
}

test "a void is final" {
  var before = with_tickets()
  put_void(edit before, 1, "torn")
  rule = "only a forester issues or voids a number, and each only once"
  expect broken_rule(before, "fay", forester, state => put_void(edit state, 2, "lost")) == ""
  expect broken_rule(before, "cal", crew, state => put_void(edit state, 2, "lost")) == rule
  expect broken_rule(before, "fay", forester, state => put_void(edit state, 1, "lost")) == rule
  expect broken_rule(before, "fay", forester, state => put_ticket(edit state, 1, "A", "cal"))
    == rule
}

test "a handover is recorded as one step, from the ticket's old crew to its new one" {
  var before = with_tickets()
  hand_to_dee(edit before)
  cases: List<(values.Name, List<Pass>, Bool)> = [
    ("eve", [("cal", "dee"), ("dee", "eve")], true),
    ("eve", [("cal", "dee")], false),
    ("eve", [("cal", "dee"), ("cal", "eve")], false),
    ("eve", [("cal", "dee"), ("dee", "cal")], false),
    ("eve", [("ann", "dee"), ("dee", "eve")], false),
    ("eve", [("cal", "dee"), ("dee", "eve"), ("dee", "eve")], false),
    ("dee", [("cal", "dee"), ("dee", "dee")], false),
    ("dee", [], false),
  ]
  for (holder, passes, is_allowed) in cases {
    expect broken_rule(before, "fay", forester, state => put_handed(edit state, holder, passes))
      == if is_allowed { "" } else { handover_rule }
  }

  handed = before.tickets.get(2) else panic("it was issued")
  expect broken_rule(before, "fay", forester, state => state.tickets.put(3, handed))
    == handover_rule
}

test "only a forester hands a ticket over, and only while it's unused" {
  var before = with_tickets()
  expect broken_rule(before, "dee", crew, state => hand_to_dee(edit state))
    == "only a forester issues or voids a number, and each only once"
  expect broken_rule(before, "fay", forester, state => {
    put_void(edit state, 2, "torn")
    hand_to_dee(edit state)
  }) == handover_rule

  before.loads.put("L1", Load { ..hauled("T-1"), ticket: 2 })
  expect broken_rule(before, "fay", forester, state => hand_to_dee(edit state)) == handover_rule
}

test "a ticket gains no handover after its tenth" {
  size = each(9, 10)
  var before = with_tickets(), passes = List<Pass>.filled(size, ("dee", "cal"))
  put_handed(edit before, "cal", passes)
  passes.push(("cal", "dee"))
  expect broken_rule(before, "fay", forester, state => put_handed(edit state, "dee", passes))
    == if size < 10 { "" } else { handover_rule }
}
