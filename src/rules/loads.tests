import ../loads { Move }
import ../tickets { Number }
import ./samples {
  as_canceled, broken_rule, crew, forester, hauled, put_handed, put_measured, put_moved, put_user,
  scaler, stamp, with_tickets,
}

// Saves a load with L1's measurements, at this place in the order.
fn put_arrived(edit state: State, id: Str, arrival: Int?, last_arrival: Int) {
  measurements = state.loads.get("L1")?.measurements else []
  state.loads.put(id, Load { ticket: 1, permit: "A", measurements, arrival })
  state.last_arrival = last_arrival
}

fn add_report(edit state: State) {
  _ = state.loads.update("L1", load => { load.haul = hauled("T-1").haul })
}

// Moves L1 to whichever of tickets 1 and 2 it isn't on.
fn move_as(edit state: State, name: Str) {
  _ = state.loads.update("L1", load => {
    to: Number = 3 - load.ticket
    load.moves.push(Move { from: load.ticket, to, reason: "why", decided: stamp(name) })
    load.ticket = to
  })
}

test "a load is on an issued ticket, and on that ticket's permit" {
  before = with_tickets()
  rule = "a load is on an issued ticket, and on that ticket's permit"
  for load in [Load { ..hauled("T-1"), ticket: 9 }, Load { ..hauled("T-1"), permit: "B" }] {
    expect broken_rule(before, "cal", crew, state => state.loads.put("L1", load)) == rule
  }
}

test "a load is never removed, and only its ticket's crew reports it, once" {
  var before = with_tickets()
  before.loads.put("L1", hauled("T-1"))
  rule = "a load is never removed, and only its ticket's crew reports it, once"
  expect broken_rule(before, "cal", crew, state => state.loads.put("L2", hauled("T-2"))) == ""
  expect broken_rule(before, "dee", crew, state => state.loads.put("L2", hauled("T-2"))) == rule
  expect broken_rule(before, "cal", crew, state => state.loads.put("L1", hauled("T-2"))) == rule
  expect broken_rule(before, "fay", forester, state => state.loads.remove("L1")) == rule
}

test "only a scaler adds a measurement, and none is rewritten" {
  var before = with_tickets()
  put_measured(edit before, [30])
  rule = "only a scaler adds a measurement, and none is rewritten"
  expect broken_rule(before, "sam", scaler, state => put_measured(edit state, [30, 31])) == ""
  expect broken_rule(before, "fay", forester, state => put_measured(edit state, [30, 31])) == rule
  expect broken_rule(before, "sam", scaler, state => put_measured(edit state, [31])) == rule
  expect broken_rule(before, "sam", scaler, state => put_measured(edit state, [])) == rule
}

test "a load goes last in the order when it's first measured, and keeps its place" {
  rule = "a load goes last in the order when it's first measured, and keeps its place"
  var before = with_tickets()
  expect broken_rule(before, "sam", scaler, state => put_arrived(edit state, "unmeasured", 1, 1))
    == rule

  put_measured(edit before, [30])
  expect broken_rule(before, "sam", scaler, state => put_arrived(edit state, "L2", 2, 2)) == ""
  expect broken_rule(before, "sam", scaler, state => put_arrived(edit state, "L2", none, 2)) == rule
  expect broken_rule(before, "sam", scaler, state => put_arrived(edit state, "L2", 1, 2)) == rule
  expect broken_rule(before, "sam", scaler, state => put_arrived(edit state, "L2", 2, 1)) == rule
  expect broken_rule(before, "sam", scaler, state => put_arrived(edit state, "L1", 2, 2)) == rule
  expect broken_rule(before, "sam", scaler, state => { state.last_arrival = 0 }) == rule
}

test "a new load has been reported or measured" {
  before = with_tickets()
  bare = Load { ticket: 1, permit: "A" }
  role = each(crew, scaler, forester, admin_code)
  expect broken_rule(before, "dee", role, state => state.loads.put("L1", bare))
    == "a new load has been reported or measured"
}

test "only a forester cancels a load, and a move or a cancellation stays on its record" {
  rule = "only a forester cancels a load, and a move or a cancellation stays on its record"
  load = hauled("T-1")
  moved = Load {
    ..load,
    ticket: 2,
    moves: [Move { from: 1, to: 2, reason: "why", decided: stamp() }],
  }

  canceled = as_canceled(load)

  var before = with_tickets()
  before.loads.put("L1", load)
  for later in [canceled, as_canceled(moved)] {
    expect broken_rule(before, "fay", forester, state => state.loads.put("L1", later)) == ""
    expect broken_rule(before, "sam", scaler, state => state.loads.put("L1", later)) == rule
  }

  unexplained = Load { ..load, ticket: 2 }
  expect broken_rule(before, "fay", forester, state => state.loads.put("L1", unexplained)) == rule
  for earlier in [moved, canceled] {
    before.loads.put("L1", earlier)
    expect broken_rule(before, "fay", forester, state => state.loads.put("L1", load)) == rule
  }
}

test "a load that's canceled records the crew that has its ticket" {
  var before = with_tickets()
  before.loads.put("L1", hauled("T-1"))
  wrong_crews: List<values.Name?> = [none, "dee"]
  for last_crew in wrong_crews {
    later = Load { ..as_canceled(hauled("T-1")), last_crew }
    expect broken_rule(before, "fay", forester, state => state.loads.put("L1", later))
      == "a load that's canceled records the crew that has its ticket"
  }
}

test "a load that was canceled with no record of its crew stays with its ticket's first crew" {
  var state = with_tickets()
  older = Load { ..as_canceled(Load { ticket: 2, permit: "A" }), last_crew: none }
  expect loads.is_work_of(state, older, "cal")
  put_handed(edit state, "eve", [("cal", "dee"), ("dee", "eve")])
  for name in ["cal", "dee", "eve"] {
    expect loads.is_work_of(state, older, name) == (name == "cal")
  }
}

test "a forester moves a load, or a scaler does if it's unreported and only scalers have moved it" {
  rule =
    "a forester moves a load, or a scaler does if it's unreported and only scalers have moved it"
  var before = with_tickets()
  put_user(edit before, "fay", :forester)
  put_user(edit before, "sue", :scaler)
  put_measured(edit before, [30])
  move_as(edit before, "sue")
  expect broken_rule(before, "sam", scaler, state => move_as(edit state, "sam")) == ""
  expect broken_rule(before, "cal", crew, state => move_as(edit state, "cal")) == rule
  expect broken_rule(before, "admin", admin_code, state => move_as(edit state, "admin")) == rule

  if each(true, false) {
    add_report(edit before)
  } else {
    for name in ["fay", "sue"] { move_as(edit before, name) }
  }

  expect broken_rule(before, "sam", scaler, state => move_as(edit state, "sam")) == rule
  expect broken_rule(before, "fay", forester, state => move_as(edit state, "fay")) == ""
}

test "a move is recorded as one step, from the load's old ticket to its new one" {
  rule = "a move is recorded as one step, from the load's old ticket to its new one"
  var before = with_tickets()
  before.loads.put("L1", hauled("T-1"))
  expect broken_rule(before, "fay", forester, state => put_moved(edit state, 2, [(1, 2)])) == ""

  false_records: List<(Number, List<(Number, Number)>)> = [
    (2, [(7, 2)]),
    (2, [(1, 7)]),
    (1, [(1, 2)]),
    (1, [(1, 1)]),
    (2, [(7, 8), (1, 2)]),
  ]
  for (ticket, steps) in false_records {
    expect broken_rule(before, "fay", forester, state => put_moved(edit state, ticket, steps))
      == rule
  }
}

test "a load gains no move or measurement after its hundredth" {
  size = each(99, 100, 150)
  rule = if size < 100 { "" } else { "a load gains no move or measurement after its hundredth" }
  var before = with_tickets()
  put_measured(edit before, List<loads.Volume>.filled(size, 30))
  corrected = List<loads.Volume>.filled(size + 1, 30)
  expect broken_rule(before, "sam", scaler, state => put_measured(edit state, corrected)) == rule

  for _ in 0..size { move_as(edit before, "fay") }
  expect broken_rule(before, "fay", forester, state => move_as(edit state, "fay")) == rule

  // A load whose moves are older than this rule can still be changed.
  expect broken_rule(before, "cal", crew, state => add_report(edit state)) == ""
}
