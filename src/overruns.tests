import server/scenarios { kill, set_disk_fault, start }
import ./loads { Measurement, Volumes }
import ./permits { Permit }
import ./scenes { cancel_load, haul, scale, set_up, used, with_server }
import ./tickets { Ticket }
import ./users { Decision, Stamp }

with scenarios

test "a load is flagged with the part that doesn't fit, and is deducted in full" {
  with_server(() => {
    team = set_up()
    sam = team.scaler
    expect scale(sam, "C", 1, `{"pine":60,"fir":50}`).json_at("overrun") == `{}`
    expect scale(sam, "B", 2, `{"pine":40.001,"fir":0}`).json_at("overrun") == `{"pine":0.001}`
    expect scale(sam, "A", 3, `{"pine":7,"oak":2}`).json_at("overrun")
      == `{"pine":7.000,"oak":2.000}`

    expect used(team, "A", "pine") == "107.001"
    expect team.forester.get("/permits/A").json_at("species.oak")
      == `{"allowed":0.000,"used":2.000,"remaining":-2.000}`
    expect team.forester.get("/loads/C").json_at("overrun") == `{}`
    expect team.forester.get("/loads/B").json_at("overrun") == `{"pine":0.001}`
  })
}

test "correcting a load clears the flags that it caused" {
  with_server(() => {
    team = set_up()
    expect scale(team.scaler, "L1", 1, `{"pine":400}`).json_at("overrun.pine") == "300.000"
    expect scale(team.scaler, "L2", 2, `{"pine":30}`).json_at("overrun.pine") == "30.000"
    expect scale(team.scaler, "L1", 1, `{"pine":40}`, revision: 2).json_at("overrun") == `{}`
    expect team.forester.get("/loads/L2").json_at("overrun") == `{}`
  })
}

test "a corrected load keeps its place in the order" {
  with_server(() => {
    team = set_up()
    expect scale(team.scaler, "L1", 1, `{"pine":60}`).status() == 201
    expect scale(team.scaler, "L2", 2, `{"pine":40}`).status() == 201
    expect scale(team.scaler, "L1", 1, `{"pine":65}`, revision: 2).json_at("overrun") == `{}`
    expect team.forester.get("/loads/L2").json_at("overrun") == `{"pine":5.000}`
  })
}

test "a forester lists a permit's loads, or just those that overrun it" {
  with_server(() => {
    team = set_up()
    expect scale(team.scaler, "L1", 1, `{"pine":90}`).status() == 201
    expect scale(team.scaler, "L2", 2, `{"pine":30}`).status() == 201
    expect haul(team.crew, "L3", 3).status() == 201

    expect team.forester.get("/permits/A/loads").int_at("items.size") == 3
    expect team.forester.get("/permits/B/loads").int_at("items.size") == 0
    expect team.forester.get("/permits/missing/loads").status() == 404
    flagged = team.forester.get("/permits/A/loads?only_overruns=true")
    expect flagged.json_at("items") == "[{team.forester.get("/loads/L2").body}]"
  })
}

test "a load's flags are the same alone, on any page, and in the list of overruns" {
  with_server(() => {
    team = set_up()
    fay = team.forester

    // They arrive out of the order of their ids, and each species runs out at a different load.
    for (id, volumes) in [
      ("D", `{"pine":100,"fir":10}`),
      ("B", `{"fir":45}`),
      ("F", `{"pine":500}`),
      ("E", `{"pine":0}`),
      ("A", `{"pine":7,"oak":1}`),
      ("C", `{"pine":2,"fir":3}`),
    ] {
      expect scale(team.scaler, id, 1, volumes).status() == 201
    }

    expect cancel_load(fay, "F").status() == 200
    var cursor = ""
    for (id, overrun) in [
      ("A", `{"pine":7.000,"oak":1.000}`),
      ("B", `{"fir":5.000}`),
      ("C", `{"pine":2.000,"fir":3.000}`),
      ("D", `{}`),
      ("E", `{}`),
      ("F", `{}`),
    ] {
      alone = fay.get("/loads/{id}")
      page = fay.get("/permits/A/loads?limit=1&from={cursor}")
      expect alone.json_at("overrun") == overrun and page.json_at("items") == "[{alone.body}]"
      if id != "F" { cursor = page.text_at("next") }
    }

    flagged = ["A", "B", "C"].map(id => fay.get("/loads/{id}").body)
    expect fay.get("/permits/A/loads?only_overruns=true").json_at("items")
      == "[{flagged.join(",")}]"
  })
}

test "flags are the same after a restart, even on a full disk" {
  with_server(() => {
    team = set_up()
    for number in 1..=3 {
      expect scale(team.scaler, "L{number}", number, `{"pine":60}`).status() == 201
    }

    // These are enough for two subtotals, and the fir runs out among them.
    for number in 100..230 {
      expect scale(team.scaler, "M{number}", number % 3 + 1, `{"fir":0.7}`).status() == 201
    }

    before = team.forester.get("/permits/A/loads?limit=200")
    expect before.json_at("items.74.overrun") == `{"fir":0.400}`
    expect before.json_at("items.1.overrun") == `{"pine":20.000}`
    kill()
    if each(false, true) { set_disk_fault(:full) }
    start([])
    expect team.forester.get("/permits/A/loads?limit=200").body == before.body
  })
}

test "whatever fails, the flags follow a correction just if it was saved" {
  with_server(() => {
    team = set_up()
    for number in 1..=3 {
      expect scale(team.scaler, "L{number}", number, `{"pine":60}`).status() == 201
    }

    _ = simulate(() => scale(team.scaler, "L1", 1, `{"pine":10}`, revision: 2))
    page = team.forester.get("/permits/A/loads")
    expect [0, 1, 2].map(at => page.json_at("items.{at}.overrun")).join(" ")
      == if page.int_at("items.0.revision") == 2 {
        `{} {} {"pine":30.000}`
      } else {
        `{} {"pine":20.000} {"pine":60.000}`
      }
  })
}

// Some of these are next to each other, and some are far apart.
const places: List<Int> = [1, 2, 63, 64, 65, 127, 128, 191, 640, 670, 703, 704]

type Place = Int where 0 <= it < 12
type Few = Int where 0 <= it <= 4

// A load that's saved at a place replaces the one that was there. Its run is then split, if it has
// two batches of that size.
data Saving { place: Place, pine: Few, fir: Few, oak: Few, fate: Fate, batch_size: BatchSize }
type BatchSize = Int where 1 <= it <= 3
type Fate = kept | moved | canceled

fn Saving.load(self, stamp: Stamp) -> Load {
  volumes: Volumes = Map.of_pairs([
    ("pine", CubicMeters(@pine)),
    ("fir", CubicMeters(@fir)),
    ("oak", CubicMeters(@oak)),
  ])

  Load {
    ticket: 1 + @place % 2,
    permit: if @fate == :moved { "B" } else { "A" },
    measurements: [Measurement { volumes, measured: stamp }],
    arrival: places[@place],
    canceled: if @fate == :canceled { Decision { reason: "why", decided: stamp } } else { none },
  }
}

test "loads are flagged as they use up an allowance, whichever batches they're in" (
  pine: Few,
  fir: Few,
  savings: List<Saving>,
  is_restarted: Bool,
  rebuilt: Few,
) {
  stamp = Stamp { by: "sam", at: Moment.epoch() }
  allowed: permits.Allowances =
    Map.of_pairs([("pine", CubicMeters(3 * pine)), ("fir", CubicMeters(fir))])
  var state = State { last_arrival: places[places.size - 1] }
  for id in ["A", "B"] { state.permits.put(id, Permit { allowed, opened: stamp }) }
  crews: List<values.Name> = ["cal", "dee"]
  for at, crew in crews {
    state.tickets.put(at + 1, Ticket { permit: "A", crew, issued: stamp })
  }

  for saving in savings {
    load = saving.load(stamp)
    ledger.save_load(edit state, "L{saving.place}", load)
    subtotals.split(edit state, load.permit, places[saving.place], saving.batch_size)
  }

  // A start may run out of room after any number of subtotals.
  if is_restarted {
    state.subtotals.clear()
    for _ in 0..rebuilt {
      subtotals.split(edit state, "A", state.last_arrival, size: 2)
    }
  }

  var left = Map<(Text, Text), CubicMeters>(), sums = Map<Text, Overrun>()
  for place in 0..places.size {
    load = state.loads.get("L{place}") else continue
    var expected = Overrun()
    if load.volumes() is some(volumes) {
      for species, volume in volumes {
        edit room = left.get_or_insert((load.permit, species), allowed.get(species) else 0)
        if volume > room { expected[species] = volume - room }
        room -= min(volume, room)
      }
    }

    expect of_load(state, "L{place}", load) == expected
    expect flags(cutoffs(state, load.permit), load) == expected
    if load.permit != "A" { continue }
    for species, part in expected {
      sums.get_or_insert(crews[place % 2], Overrun()).get_or_insert(species, 0) += part
    }
  }

  charged = by_crew(state, "A")
  for crew in crews {
    expect (charged.get(crew) else Overrun()) == (sums.get(crew) else Overrun())
  }
}
