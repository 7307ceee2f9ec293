import ../loads { Move }
import ./samples {
  as_canceled, broken_rule, crew, forester, hand_to_dee, hauled, mark_settled, put_advance,
  put_measured, put_moved, put_permit, put_rates, put_ticket, put_void, scaler, stamp, with_tickets,
}

type Act =
  | open
  | settle
  | issue
  | void
  | hand_over
  | report
  | measure
  | correct
  | move
  | cancel
  | set_rates
  | advance
  | cancel_advance

// Each act has the stamp of Fay, Cal or Sam, at the epoch.
fn act(edit state: State, which: Act) {
  match which {
    :open => put_permit(edit state, "C", 100)
    :settle => mark_settled(edit state, "B")
    :issue => put_ticket(edit state, 3, "A", "cal")
    :void => put_void(edit state, 2, "torn")
    :hand_over => hand_to_dee(edit state)
    :report => state.loads.put("L2", hauled("T-2"))
    :measure => put_measured(edit state, [30])
    :correct => put_measured(edit state, [30, 31])
    :move => put_moved(edit state, 2, [(1, 2)])
    :set_rates => put_rates(edit state, [18])
    :advance => put_advance(edit state, 5)
    :cancel_advance => put_advance(edit state, 5, "why")
    :cancel => state.loads.put("L1", as_canceled(hauled("T-1")))
  }
}

test "a new void, move or cancellation has a reason that can be read" {
  rule = "a new void, move or cancellation has a reason that can be read"
  reason: values.Reason = "\u{200b}"
  load = hauled("T-1")
  moved = Load { ..load, ticket: 2, moves: [Move { from: 1, to: 2, reason, decided: stamp() }] }
  canceled = as_canceled(load, reason)

  var before = with_tickets()
  before.loads.put("L1", load)
  expect broken_rule(before, "fay", forester, state => put_void(edit state, 2, reason)) == rule
  expect broken_rule(before, "fay", forester, state => put_advance(edit state, 5, reason)) == rule
  for later in [moved, canceled] {
    expect broken_rule(before, "fay", forester, state => state.loads.put("L1", later)) == rule
  }

  // A load whose reason is older than this rule can still be changed.
  before.loads.put("L1", moved)
  later = as_canceled(moved)
  expect broken_rule(before, "fay", forester, state => state.loads.put("L1", later)) == ""
}

test "nothing changes on a settled permit" {
  var before = with_tickets()
  before.loads.put("L1", hauled("T-1"))
  put_ticket(edit before, 10, "B", "cal")
  mark_settled(edit before, "A")
  rule = "nothing changes on a settled permit"
  move = Move { from: 1, to: 10, reason: "why", decided: stamp() }
  moved = Load { ..hauled("T-1"), ticket: 10, permit: "B", moves: [move] }
  expect broken_rule(before, "fay", forester, state => state.loads.put("L1", moved)) == rule
  expect broken_rule(before, "cal", crew, state => state.loads.put("L2", hauled("T-2"))) == rule
  expect broken_rule(before, "fay", forester, state => put_ticket(edit state, 3, "A", "cal"))
    == rule
  expect broken_rule(before, "sam", scaler, state => state.used.put(("A", "pine"), 1)) == rule
  expect broken_rule(before, "fay", forester, state => put_rates(edit state, [18])) == rule
  expect broken_rule(before, "fay", forester, state => put_advance(edit state, 5)) == rule

  // Nor can it be opened again.
  expect broken_rule(before, "fay", forester, state => put_permit(edit state, "A", 100)) != ""
}

test "a new stamp has the caller's name and the time of the change" {
  which = each(Act.all)
  (row, name, role) = match which {
    :open | :settle => ("a permit", "fay", forester)
    :issue | :void | :hand_over => ("a ticket", "fay", forester)
    :report => ("a load", "cal", crew)
    :measure | :correct => ("a load", "sam", scaler)
    :move | :cancel => ("a load", "fay", forester)
    :set_rates => ("a revision", "fay", forester)
    :advance | :cancel_advance => ("an advance", "fay", forester)
  }

  rule = "{row}'s new stamp has the caller's name and the time"
  var before = with_tickets()
  if which == :correct { act(edit before, :measure) }
  if which == :cancel_advance { act(edit before, :advance) }
  if which is :move | :cancel { before.loads.put("L1", hauled("T-1")) }
  expect broken_rule(before, name, role, state => act(edit state, which)) == ""
  expect broken_rule(before, name, role, state => act(edit state, which), delay: 1s) == rule

  // So that only the stamp is wrong in their report.
  if which == :report { put_ticket(edit before, 1, "A", "other") }
  expect broken_rule(before, "other", role, state => act(edit state, which)) == rule
}
