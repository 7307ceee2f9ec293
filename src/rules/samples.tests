// Rows and edits for the tests in this folder, which break each rule on purpose. The routes never
// do, so nothing else would notice if a rule were weakened or removed.
import server/saved_state
import ../advances { Advance }
import ../handovers { Handover }
import ../loads { Haul, Load, Measurement, Move }
import ../permits { Permit }
import ../rates { Price, RateHistory, Rates, Terms }
import ../state { State }
import ../tickets { Number, Ticket }
import ../users { Decision, Role, Stamp, User }
import ../values

pub const forester = Role.forester.code
pub const crew = Role.crew.code
pub const scaler = Role.scaler.code

// Returns the name of the rule that refuses this edit, or "" if none does.
pub fn broken_rule(
  before: State,
  name: Str,
  role_code: Int,
  make_edit: fn(edit State),
  delay: Duration = 0s,
) -> Text {
  var after = copy before, tx = saved_state.fake_tx(name, Moment.epoch() + delay, role_code)
  make_edit(edit after)
  saved_state.run_rules(before, after, edit tx)
  tx.broken_rule?.text() else ""
}

pub fn stamp(name: Str = "fay") -> Stamp { Stamp { by: name, at: Moment.epoch() } }

pub fn put_user(edit state: State, name: Str, role: Role) {
  state.users.put(name, User { role, token_hash: none })
}

pub fn put_permit(edit state: State, id: Str, pine: permits.Allowance) {
  state.permits.put(id, Permit { allowed: Map.of_pairs([("pine", pine)]), opened: stamp() })
}

pub fn mark_settled(edit state: State, id: Str) {
  _ = state.permits.update(id, permit => { permit.settled = stamp() })
}

pub fn put_ticket(edit state: State, number: Int, permit: values.Id, crew_name: values.Name) {
  state.tickets.put(number, Ticket { permit, crew: crew_name, issued: stamp() })
}

// Permits A and B, where Cal's crew has tickets 1 and 2 on A.
pub fn with_tickets() -> State {
  var state = State {}
  for id in ["A", "B"] { put_permit(edit state, id, 100) }
  for number in 1..=2 { put_ticket(edit state, number, "A", "cal") }
  state
}

pub fn put_void(edit state: State, number: Int, reason: values.Reason) {
  _ = state.tickets.update(number, ticket => {
    ticket.voided = Decision { reason, decided: stamp() }
  })
}

pub type Pass = (values.Name, values.Name)

// Gives ticket 2 this crew, and a handover for each pair of names.
pub fn put_handed(edit state: State, holder: values.Name, passes: [Pass]) {
  _ = state.tickets.update(2, ticket => {
    ticket.crew = holder
    ticket.handovers = passes.map(((from, to)) => Handover { from, to, decided: stamp() })
  })
}

pub fn hand_to_dee(edit state: State) { put_handed(edit state, "dee", [("cal", "dee")]) }

pub fn hauled(truck: loads.Truck) -> Load {
  Load { ticket: 1, permit: "A", haul: Haul { truck, reported: stamp("cal") } }
}

pub fn as_canceled(load: Load, reason: values.Reason = "why") -> Load {
  Load { ..load, canceled: Decision { reason, decided: stamp() }, last_crew: "cal" }
}

pub fn put_measured(edit state: State, pine: [loads.Volume]) {
  measurements = pine.map(volume => Measurement {
    volumes: Map.of_pairs([("pine", volume)]),
    measured: stamp("sam"),
  })

  state.loads.put("L1", Load { ticket: 1, permit: "A", measurements, arrival: 1 })
  state.last_arrival = 1
}

pub fn put_moved(edit state: State, ticket: Number, steps: [(Number, Number)]) {
  moves = steps.map(((from, to)) => Move { from, to, reason: "why", decided: stamp() })
  state.loads.put("L1", Load { ..hauled("T-1"), ticket, moves })
}

// Gives Cal's crew a revision on permit A for each of these prices.
pub fn put_rates(edit state: State, pine: [Price]) {
  revisions = pine.map(price => Rates {
    terms: Terms { rates: Map.of_pairs([("pine", price)]), other_rate: none, overrun_percent: 100 },
    set: stamp(),
  })

  state.rates.put(("A", "cal"), RateHistory { revisions })
}

// Gives Cal's crew an advance on permit A, which is canceled if there's a reason.
pub fn put_advance(edit state: State, amount: advances.Amount, reason: values.Reason? = none) {
  canceled = reason.map(given => Decision { reason: given, decided: stamp() })
  state.advances.put(("A", "cal", "CH-1"), Advance { amount, paid: stamp(), place: 0, canceled })
}
