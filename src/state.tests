// These tests break each rule in `State.rules` on purpose. The routes never do, so nothing else
// would notice if a rule were weakened or removed.
import ./handovers { Handover }
import ./loads { Haul, Measurement, Move }
import ./rates { Price, Rates, Terms }
import ./tickets { Number }
import ./users { Decision, Stamp }
import ./values

// Returns the name of the rule that refuses this edit, or "" if none does.
fn broken_rule(
  before: State,
  name: Str,
  role_code: Int,
  make_edit: fn(edit State),
  delay: Duration = 0s,
) -> Text {
  var after = copy before, tx = saved_state.fake_tx(name, Moment.epoch() + delay, role_code)
  make_edit(edit after)
  saved_state.run_rules(before, after, edit tx)
  tx.broken_rule?.text() else ""
}

fn put_user(edit state: State, name: Str, role: Role) {
  state.users.put(name, User { role, token_hash: none })
}

test "only the administrator changes users, and a user keeps their name and role" {
  var before = State {}
  put_user(edit before, "ann", :crew)
  rule = "only the administrator changes users, and a user keeps their name and role"
  expect broken_rule(before, "admin", admin_code, state => put_user(edit state, "bo", :crew)) == ""
  expect broken_rule(before, "fay", Role.forester.code, state => put_user(edit state, "bo", :crew))
    == rule
  expect broken_rule(before, "admin", admin_code, state => put_user(edit state, "ann", :scaler))
    == rule
  expect broken_rule(before, "admin", admin_code, state => state.users.remove("ann")) == rule
}

const forester = Role.forester.code
const crew = Role.crew.code

fn stamp(name: Str = "fay") -> Stamp { Stamp { by: name, at: Moment.epoch() } }

fn put_permit(edit state: State, id: Str, pine: permits.Allowance) {
  state.permits.put(id, Permit { allowed: Map.of_pairs([("pine", pine)]), opened: stamp() })
}

test "only a forester sets up or settles a permit, and its terms never change" {
  var before = State {}
  put_permit(edit before, "A", 100)
  rule = "only a forester sets up or settles a permit, and its terms never change"
  expect broken_rule(before, "fay", forester, state => put_permit(edit state, "B", 100)) == ""
  expect broken_rule(before, "cal", crew, state => put_permit(edit state, "B", 100)) == rule
  expect broken_rule(before, "fay", forester, state => put_permit(edit state, "A", 200)) == rule
  expect broken_rule(before, "fay", forester, state => state.permits.remove("A")) == rule
}

fn put_ticket(edit state: State, number: Int, permit: values.Id, crew_name: values.Name) {
  state.tickets.put(number, Ticket { permit, crew: crew_name, issued: stamp() })
}

// Permits A and B, where Cal's crew has tickets 1 and 2 on A.
fn with_tickets() -> State {
  var state = State {}
  for id in ["A", "B"] { put_permit(edit state, id, 100) }
  for number in 1..=2 { put_ticket(edit state, number, "A", "cal") }
  state
}

test "only a forester issues or voids a number, and each only once" {
  before = with_tickets()
  rule = "only a forester issues or voids a number, and each only once"
  expect broken_rule(before, "fay", forester, state => put_ticket(edit state, 3, "A", "cal")) == ""
  expect broken_rule(before, "cal", crew, state => put_ticket(edit state, 3, "A", "cal")) == rule
  expect broken_rule(before, "fay", forester, state => put_ticket(edit state, 1, "B", "cal"))
    == rule
  expect broken_rule(before, "fay", forester, state => put_ticket(edit state, 1, "A", "dee"))
    == handover_rule
  expect broken_rule(before, "fay", forester, state => state.tickets.remove(1)) == rule
}

fn put_void(edit state: State, number: Int, reason: values.Reason) {
  _ = state.tickets.update(number, ticket => {
    ticket.voided = Decision { reason, decided: stamp() }
  })
}

test "a void is final" {
  var before = with_tickets()
  put_void(edit before, 1, "torn")
  rule = "only a forester issues or voids a number, and each only once"
  expect broken_rule(before, "fay", forester, state => put_void(edit state, 2, "lost")) == ""
  expect broken_rule(before, "cal", crew, state => put_void(edit state, 2, "lost")) == rule
  expect broken_rule(before, "fay", forester, state => put_void(edit state, 1, "lost")) == rule
  expect broken_rule(before, "fay", forester, state => put_ticket(edit state, 1, "A", "cal"))
    == rule
}

fn hauled(truck: loads.Truck) -> Load {
  Load { ticket: 1, permit: "A", haul: Haul { truck, reported: stamp("cal") } }
}

const handover_rule =
  "a ticket changes crew only by a recorded handover, while it's unused, and 10 times at most"

type Pass = (values.Name, values.Name)

// Gives ticket 2 this crew, and a handover for each pair of names.
fn put_handed(edit state: State, holder: values.Name, passes: [Pass]) {
  _ = state.tickets.update(2, ticket => {
    ticket.crew = holder
    ticket.handovers = passes.map(((from, to)) => Handover { from, to, decided: stamp() })
  })
}

fn hand_to_dee(edit state: State) { put_handed(edit state, "dee", [("cal", "dee")]) }

test "a handover is recorded as one step, from the ticket's old crew to its new one" {
  var before = with_tickets()
  hand_to_dee(edit before)
  cases: List<(values.Name, List<Pass>, Bool)> = [
    ("eve", [("cal", "dee"), ("dee", "eve")], true),
    ("eve", [("cal", "dee")], false),
    ("eve", [("cal", "dee"), ("cal", "eve")], false),
    ("eve", [("cal", "dee"), ("dee", "cal")], false),
    ("eve", [("ann", "dee"), ("dee", "eve")], false),
    ("eve", [("cal", "dee"), ("dee", "eve"), ("dee", "eve")], false),
    ("dee", [("cal", "dee"), ("dee", "dee")], false),
    ("dee", [], false),
  ]
  for (holder, passes, is_allowed) in cases {
    expect broken_rule(before, "fay", forester, state => put_handed(edit state, holder, passes))
      == if is_allowed { "" } else { handover_rule }
  }

  handed = before.tickets.get(2) else panic("it was issued")
  expect broken_rule(before, "fay", forester, state => state.tickets.put(3, handed))
    == handover_rule
}

test "only a forester hands a ticket over, and only while it's unused" {
  var before = with_tickets()
  expect broken_rule(before, "dee", crew, state => hand_to_dee(edit state))
    == "only a forester issues or voids a number, and each only once"
  expect broken_rule(before, "fay", forester, state => {
    put_void(edit state, 2, "torn")
    hand_to_dee(edit state)
  }) == handover_rule

  before.loads.put("L1", Load { ..hauled("T-1"), ticket: 2 })
  expect broken_rule(before, "fay", forester, state => hand_to_dee(edit state)) == handover_rule
}

test "a ticket gains no handover after its tenth" {
  size = each(9, 10)
  var before = with_tickets(), passes = List<Pass>.filled(size, ("dee", "cal"))
  put_handed(edit before, "cal", passes)
  passes.push(("cal", "dee"))
  expect broken_rule(before, "fay", forester, state => put_handed(edit state, "dee", passes))
    == if size < 10 { "" } else { handover_rule }
}

test "a load is on an issued ticket, and on that ticket's permit" {
  before = with_tickets()
  rule = "a load is on an issued ticket, and on that ticket's permit"
  for load in [Load { ..hauled("T-1"), ticket: 9 }, Load { ..hauled("T-1"), permit: "B" }] {
    expect broken_rule(before, "cal", crew, state => state.loads.put("L1", load)) == rule
  }
}

test "a load is never removed, and only its ticket's crew reports it, once" {
  var before = with_tickets()
  before.loads.put("L1", hauled("T-1"))
  rule = "a load is never removed, and only its ticket's crew reports it, once"
  expect broken_rule(before, "cal", crew, state => state.loads.put("L2", hauled("T-2"))) == ""
  expect broken_rule(before, "dee", crew, state => state.loads.put("L2", hauled("T-2"))) == rule
  expect broken_rule(before, "cal", crew, state => state.loads.put("L1", hauled("T-2"))) == rule
  expect broken_rule(before, "fay", forester, state => state.loads.remove("L1")) == rule
}

const scaler = Role.scaler.code

fn put_measured(edit state: State, pine: [loads.Volume]) {
  measurements = pine.map(volume => Measurement {
    volumes: Map.of_pairs([("pine", volume)]),
    measured: stamp("sam"),
  })

  state.loads.put("L1", Load { ticket: 1, permit: "A", measurements, arrival: 1 })
  state.last_arrival = 1
}

test "only a scaler adds a measurement, and none is rewritten" {
  var before = with_tickets()
  put_measured(edit before, [30])
  rule = "only a scaler adds a measurement, and none is rewritten"
  expect broken_rule(before, "sam", scaler, state => put_measured(edit state, [30, 31])) == ""
  expect broken_rule(before, "fay", forester, state => put_measured(edit state, [30, 31])) == rule
  expect broken_rule(before, "sam", scaler, state => put_measured(edit state, [31])) == rule
  expect broken_rule(before, "sam", scaler, state => put_measured(edit state, [])) == rule
}

// Saves a load with L1's measurements, at this place in the order.
fn put_arrived(edit state: State, id: Str, arrival: Int?, last_arrival: Int) {
  measurements = state.loads.get("L1")?.measurements else []
  state.loads.put(id, Load { ticket: 1, permit: "A", measurements, arrival })
  state.last_arrival = last_arrival
}

test "a load goes last in the order when it's first measured, and keeps its place" {
  rule = "a load goes last in the order when it's first measured, and keeps its place"
  var before = with_tickets()
  expect broken_rule(before, "sam", scaler, state => put_arrived(edit state, "unmeasured", 1, 1))
    == rule

  put_measured(edit before, [30])
  expect broken_rule(before, "sam", scaler, state => put_arrived(edit state, "L2", 2, 2)) == ""
  expect broken_rule(before, "sam", scaler, state => put_arrived(edit state, "L2", none, 2)) == rule
  expect broken_rule(before, "sam", scaler, state => put_arrived(edit state, "L2", 1, 2)) == rule
  expect broken_rule(before, "sam", scaler, state => put_arrived(edit state, "L2", 2, 1)) == rule
  expect broken_rule(before, "sam", scaler, state => put_arrived(edit state, "L1", 2, 2)) == rule
  expect broken_rule(before, "sam", scaler, state => { state.last_arrival = 0 }) == rule
}

test "a new load has been reported or measured" {
  before = with_tickets()
  bare = Load { ticket: 1, permit: "A" }
  role = each(crew, scaler, forester, admin_code)
  expect broken_rule(before, "dee", role, state => state.loads.put("L1", bare))
    == "a new load has been reported or measured"
}

fn as_canceled(load: Load, reason: values.Reason = "why") -> Load {
  Load { ..load, canceled: Decision { reason, decided: stamp() }, last_crew: "cal" }
}

test "a load that's canceled records the crew that has its ticket" {
  var before = with_tickets()
  before.loads.put("L1", hauled("T-1"))
  wrong_crews: List<values.Name?> = [none, "dee"]
  for last_crew in wrong_crews {
    later = Load { ..as_canceled(hauled("T-1")), last_crew }
    expect broken_rule(before, "fay", forester, state => state.loads.put("L1", later))
      == "a load that's canceled records the crew that has its ticket"
  }
}

test "only a forester cancels a load, and a move or a cancellation stays on its record" {
  rule = "only a forester cancels a load, and a move or a cancellation stays on its record"
  load = hauled("T-1")
  moved = Load {
    ..load,
    ticket: 2,
    moves: [Move { from: 1, to: 2, reason: "why", decided: stamp() }],
  }

  canceled = as_canceled(load)

  var before = with_tickets()
  before.loads.put("L1", load)
  for later in [canceled, as_canceled(moved)] {
    expect broken_rule(before, "fay", forester, state => state.loads.put("L1", later)) == ""
    expect broken_rule(before, "sam", scaler, state => state.loads.put("L1", later)) == rule
  }

  unexplained = Load { ..load, ticket: 2 }
  expect broken_rule(before, "fay", forester, state => state.loads.put("L1", unexplained)) == rule
  for earlier in [moved, canceled] {
    before.loads.put("L1", earlier)
    expect broken_rule(before, "fay", forester, state => state.loads.put("L1", load)) == rule
  }
}

test "a load that was canceled with no record of its crew stays with its ticket's first crew" {
  var state = with_tickets()
  older = Load { ..as_canceled(Load { ticket: 2, permit: "A" }), last_crew: none }
  expect loads.is_work_of(state, older, "cal")
  put_handed(edit state, "eve", [("cal", "dee"), ("dee", "eve")])
  for name in ["cal", "dee", "eve"] {
    expect loads.is_work_of(state, older, name) == (name == "cal")
  }
}

fn add_report(edit state: State) {
  _ = state.loads.update("L1", load => { load.haul = hauled("T-1").haul })
}

// Moves L1 to whichever of tickets 1 and 2 it isn't on.
fn move_as(edit state: State, name: Str) {
  _ = state.loads.update("L1", load => {
    to: Number = 3 - load.ticket
    load.moves.push(Move { from: load.ticket, to, reason: "why", decided: stamp(name) })
    load.ticket = to
  })
}

test "a forester moves a load, or a scaler does if it's unreported and only scalers have moved it" {
  rule =
    "a forester moves a load, or a scaler does if it's unreported and only scalers have moved it"
  var before = with_tickets()
  put_user(edit before, "fay", :forester)
  put_user(edit before, "sue", :scaler)
  put_measured(edit before, [30])
  move_as(edit before, "sue")
  expect broken_rule(before, "sam", scaler, state => move_as(edit state, "sam")) == ""
  expect broken_rule(before, "cal", crew, state => move_as(edit state, "cal")) == rule
  expect broken_rule(before, "admin", admin_code, state => move_as(edit state, "admin")) == rule

  if each(true, false) {
    add_report(edit before)
  } else {
    for name in ["fay", "sue"] { move_as(edit before, name) }
  }

  expect broken_rule(before, "sam", scaler, state => move_as(edit state, "sam")) == rule
  expect broken_rule(before, "fay", forester, state => move_as(edit state, "fay")) == ""
}

fn put_moved(edit state: State, ticket: Number, steps: [(Number, Number)]) {
  moves = steps.map(((from, to)) => Move { from, to, reason: "why", decided: stamp() })
  state.loads.put("L1", Load { ..hauled("T-1"), ticket, moves })
}

test "a move is recorded as one step, from the load's old ticket to its new one" {
  rule = "a move is recorded as one step, from the load's old ticket to its new one"
  var before = with_tickets()
  before.loads.put("L1", hauled("T-1"))
  expect broken_rule(before, "fay", forester, state => put_moved(edit state, 2, [(1, 2)])) == ""

  false_records: List<(Number, List<(Number, Number)>)> = [
    (2, [(7, 2)]),
    (2, [(1, 7)]),
    (1, [(1, 2)]),
    (1, [(1, 1)]),
    (2, [(7, 8), (1, 2)]),
  ]
  for (ticket, steps) in false_records {
    expect broken_rule(before, "fay", forester, state => put_moved(edit state, ticket, steps))
      == rule
  }
}

test "a load gains no move or measurement after its hundredth" {
  size = each(99, 100, 150)
  rule = if size < 100 { "" } else { "a load gains no move or measurement after its hundredth" }
  var before = with_tickets()
  put_measured(edit before, List<loads.Volume>.filled(size, 30))
  corrected = List<loads.Volume>.filled(size + 1, 30)
  expect broken_rule(before, "sam", scaler, state => put_measured(edit state, corrected)) == rule

  for _ in 0..size { move_as(edit before, "fay") }
  expect broken_rule(before, "fay", forester, state => move_as(edit state, "fay")) == rule

  // A load whose moves are older than this rule can still be changed.
  expect broken_rule(before, "cal", crew, state => add_report(edit state)) == ""
}

// Gives Cal's crew a revision on permit A for each of these prices.
fn put_rates(edit state: State, pine: [Price]) {
  revisions = pine.map(price => Rates {
    terms: Terms { rates: Map.of_pairs([("pine", price)]), other_rate: none, overrun_percent: 100 },
    set: stamp(),
  })

  state.rates.put(("A", "cal"), RateHistory { revisions })
}

test "only a forester adds a revision of a crew's rates, and none is rewritten" {
  rule = "only a forester adds a revision of a crew's rates, and none is rewritten"
  var before = with_tickets()
  put_rates(edit before, [18])
  expect broken_rule(before, "fay", forester, state => put_rates(edit state, [18, 19])) == ""
  expect broken_rule(before, "cal", crew, state => put_rates(edit state, [18, 19])) == rule
  expect broken_rule(before, "fay", forester, state => put_rates(edit state, [19])) == rule
  expect broken_rule(before, "fay", forester, state => put_rates(edit state, [19, 19])) == rule
  expect broken_rule(before, "fay", forester, state => state.rates.remove(("A", "cal"))) == rule
}

// Gives Cal's crew an advance on permit A, which is canceled if there's a reason.
fn put_advance(edit state: State, amount: advances.Amount, reason: values.Reason? = none) {
  canceled = reason.map(given => Decision { reason: given, decided: stamp() })
  state.advances.put(("A", "cal", "CH-1"), Advance { amount, paid: stamp(), place: 0, canceled })
}

test "only a forester records or cancels an advance, and each only once" {
  rule = "only a forester records or cancels an advance, and each only once"
  var before = with_tickets()
  expect broken_rule(before, "cal", crew, state => put_advance(edit state, 5)) == rule

  put_advance(edit before, 5)
  expect broken_rule(before, "fay", forester, state => put_advance(edit state, 5, "why")) == ""
  expect broken_rule(before, "cal", crew, state => put_advance(edit state, 5, "why")) == rule
  expect broken_rule(before, "fay", forester, state => put_advance(edit state, 6)) == rule
  expect broken_rule(before, "fay", forester, state => state.advances.remove(("A", "cal", "CH-1")))
    == rule

  put_advance(edit before, 5, "why")
  expect broken_rule(before, "fay", forester, state => put_advance(edit state, 5)) == rule
  expect broken_rule(before, "fay", forester, state => put_advance(edit state, 5, "other")) == rule
}

test "a new void, move or cancellation has a reason that can be read" {
  rule = "a new void, move or cancellation has a reason that can be read"
  reason: values.Reason = "\u{200b}"
  load = hauled("T-1")
  moved = Load { ..load, ticket: 2, moves: [Move { from: 1, to: 2, reason, decided: stamp() }] }
  canceled = as_canceled(load, reason)

  var before = with_tickets()
  before.loads.put("L1", load)
  expect broken_rule(before, "fay", forester, state => put_void(edit state, 2, reason)) == rule
  expect broken_rule(before, "fay", forester, state => put_advance(edit state, 5, reason)) == rule
  for later in [moved, canceled] {
    expect broken_rule(before, "fay", forester, state => state.loads.put("L1", later)) == rule
  }

  // A load whose reason is older than this rule can still be changed.
  before.loads.put("L1", moved)
  later = as_canceled(moved)
  expect broken_rule(before, "fay", forester, state => state.loads.put("L1", later)) == ""
}

fn mark_settled(edit state: State, id: Str) {
  _ = state.permits.update(id, permit => { permit.settled = stamp() })
}

test "nothing changes on a settled permit" {
  var before = with_tickets()
  before.loads.put("L1", hauled("T-1"))
  put_ticket(edit before, 10, "B", "cal")
  mark_settled(edit before, "A")
  rule = "nothing changes on a settled permit"
  move = Move { from: 1, to: 10, reason: "why", decided: stamp() }
  moved = Load { ..hauled("T-1"), ticket: 10, permit: "B", moves: [move] }
  expect broken_rule(before, "fay", forester, state => state.loads.put("L1", moved)) == rule
  expect broken_rule(before, "cal", crew, state => state.loads.put("L2", hauled("T-2"))) == rule
  expect broken_rule(before, "fay", forester, state => put_ticket(edit state, 3, "A", "cal"))
    == rule
  expect broken_rule(before, "sam", scaler, state => state.used.put(("A", "pine"), 1)) == rule
  expect broken_rule(before, "fay", forester, state => put_rates(edit state, [18])) == rule
  expect broken_rule(before, "fay", forester, state => put_advance(edit state, 5)) == rule

  // Nor can it be opened again.
  expect broken_rule(before, "fay", forester, state => put_permit(edit state, "A", 100)) != ""
}

test "an account keeps no empty total, and once it's full gains only its permit's species" {
  rule = "an account keeps no empty total, and once it's full gains only its permit's species"
  var before = with_tickets()
  for i in 1..1_000 { before.used.put(("A", "s{i}"), 1) }
  expect broken_rule(before, "sam", scaler, state => state.used.put(("A", "s1"), 0)) == rule
  expect broken_rule(before, "sam", scaler, state => state.used.put(("A", "oak"), 1)) == ""

  before.used.put(("A", "oak"), 1)
  expect broken_rule(before, "sam", scaler, state => state.used.put(("A", "elm"), 1)) == rule
  for key in [("A", "oak"), ("A", "pine"), ("B", "elm")] {
    expect broken_rule(before, "sam", scaler, state => state.used.put(key, 2)) == ""
  }
}

type Act =
  | open
  | settle
  | issue
  | void
  | hand_over
  | report
  | measure
  | correct
  | move
  | cancel
  | set_rates
  | advance
  | cancel_advance

// Each act has the stamp of Fay, Cal or Sam, at the epoch.
fn act(edit state: State, which: Act) {
  match which {
    :open => put_permit(edit state, "C", 100)
    :settle => mark_settled(edit state, "B")
    :issue => put_ticket(edit state, 3, "A", "cal")
    :void => put_void(edit state, 2, "torn")
    :hand_over => hand_to_dee(edit state)
    :report => state.loads.put("L2", hauled("T-2"))
    :measure => put_measured(edit state, [30])
    :correct => put_measured(edit state, [30, 31])
    :move => put_moved(edit state, 2, [(1, 2)])
    :set_rates => put_rates(edit state, [18])
    :advance => put_advance(edit state, 5)
    :cancel_advance => put_advance(edit state, 5, "why")
    :cancel => state.loads.put("L1", as_canceled(hauled("T-1")))
  }
}

test "a new stamp has the caller's name and the time of the change" {
  which = each(Act.all)
  (row, name, role) = match which {
    :open | :settle => ("a permit", "fay", forester)
    :issue | :void | :hand_over => ("a ticket", "fay", forester)
    :report => ("a load", "cal", crew)
    :measure | :correct => ("a load", "sam", scaler)
    :move | :cancel => ("a load", "fay", forester)
    :set_rates => ("a revision", "fay", forester)
    :advance | :cancel_advance => ("an advance", "fay", forester)
  }

  rule = "{row}'s new stamp has the caller's name and the time"
  var before = with_tickets()
  if which == :correct { act(edit before, :measure) }
  if which == :cancel_advance { act(edit before, :advance) }
  if which is :move | :cancel { before.loads.put("L1", hauled("T-1")) }
  expect broken_rule(before, name, role, state => act(edit state, which)) == ""
  expect broken_rule(before, name, role, state => act(edit state, which), delay: 1s) == rule

  // So that only the stamp is wrong in their report.
  if which == :report { put_ticket(edit before, 1, "A", "other") }
  expect broken_rule(before, "other", role, state => act(edit state, which)) == rule
}
