import ./loads { Measurement, Volumes }
import ./permits
import ./users { Stamp }

const load_count = 1_000

fn save(edit state: State, permit: Int, arrival: Int) {
  stamp = Stamp { by: "sam", at: Moment.epoch() }
  allowed: permits.Allowances = Map.of_pairs([("pine", 10)])
  state.permits.put("P{permit}", Permit { allowed, opened: stamp })
  volumes: Volumes = Map.of_pairs([("pine", 7)])
  measurements = [Measurement { volumes, measured: stamp }]
  load = Load { ticket: 1, permit: "P{permit}", measurements, arrival }
  ledger.save_load(edit state, "L{arrival}", load)
}

fn taken_in_turn(permit_count: Int) -> State {
  var state = State {}
  for arrival in 1..=load_count {
    state.last_arrival = arrival
    save(edit state, arrival % permit_count, arrival)
  }

  state
}

// A search reads a run's loads, so a crowded one would slow a list down.
fn has_a_crowded_run(state: State) -> Bool {
  state.loads.all().values().any(load => {
    load.arrival is some(place) and is_crowded(state, load.permit, place)
  })
}

test "subtotals are few and runs are short, however permits take turns" {
  state = taken_in_turn(each(1, 2, 7, 64, 400))
  expect state.subtotals.size() <= load_count / 64
  expect not has_a_crowded_run(state)
}

test "a batch is split when older loads are moved into it" {
  var state = taken_in_turn(4)
  for arrival in 1..=load_count { save(edit state, 0, arrival) }
  expect not has_a_crowded_run(state)
  for row in state.subtotals.all().under("P0") {
    subtotal = row.value()
    expect subtotal.volumes == [CubicMeters(7 * (row.key().1 - max(subtotal.start, 1)))]
  }
}
