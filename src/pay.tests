import tasks
import server/scenarios { TestClient, kill, start }
import ./scenes {
  Team, add_dee, add_user, cancel_advance, cancel_load, figures, flagged_range, haul, issue_block,
  listed_flags, move_load, pay_advance, pay_slip, refusal, scale, set_rates, set_up, set_up_overrun,
  settle_permit, void_range, with_server,
}

with scenarios

test "an amount is rounded once, to the cent, halves up" {
  expect amount_for(2.5, 0, 10.01, 100) == 25.03
  expect amount_for(0.499, 0, 0.01, 100) == 0
  expect amount_for(1.5, 1, 0.01, 50) == 0.01       // Rounding each part would give 0.02.
  expect amount_for(0.001, 0.001, 100_000, 1) == 1  // Rounding the volume would give 0.
}

test "the most of a species that a permit can hold has an amount at the highest price" {
  expect amount_for(100_000_000_000, 0, 100_000, 100) == 10_000_000_000_000_000
}

test "a slip is empty until there's wood, rates or an advance" {
  with_server(() => {
    team = set_up()
    expect haul(team.crew, "L1", 1).status() == 201
    expect scale(team.scaler, "L2", 2, `{"pine":0}`).status() == 201
    expect pay_slip(team.crew, "A", "cal").body
      == `{"lines":{},"earned":0.00,"advanced":0.00,"due":0.00,"revisions":[],"advances":[],"final":false}`
  })
}

// Cal's crew delivers L1 and L3, and Dee's L2. The pine runs out in L3, and its oak isn't allowed.
fn deliver(team: Team) -> TestClient {
  dee = add_dee(team, "A", 4, 5)
  expect scale(team.scaler, "L1", 1, `{"pine":40.125,"fir":10}`).status() == 201
  expect scale(team.scaler, "L2", 4, `{"pine":50}`).status() == 201
  expect scale(team.scaler, "L3", 2, `{"pine":20,"oak":2.5}`).status() == 201
  dee
}

const cals_rates = `{"rates":{"pine":18.50,"fir":21},"overrun_percent":50}`

test "a slip prices the species that have a rate, and takes advances off that" {
  with_server(() => {
    team = set_up()
    (fay, _) = (team.forester, deliver(team))
    bare = pay_slip(team.crew, "A", "cal")
    expect bare.status() == 200
    expect bare.json_at("lines.pine")
      == `{"volume":60.125,"overrun":10.125,"rate":null,"amount":null}`
    expect bare.json_at("lines.fir")
      == `{"volume":10.000,"overrun":0.000,"rate":null,"amount":null}`
    expect bare.json_at("lines.oak") == `{"volume":2.500,"overrun":2.500,"rate":null,"amount":null}`
    expect figures(bare) == "0.00 - 0.00 = 0.00" and bare.json_at("final") == "false"

    expect set_rates(fay, "A", "cal", cals_rates).status() == 201
    priced = pay_slip(team.crew, "A", "cal")
    expect priced.json_at("lines.pine.amount") == "1018.66"
    expect priced.json_at("lines.fir.amount") == "210.00"
    expect priced.json_at("lines.oak.amount") == "null" and priced.json_at("earned") == "1228.66"

    for (crew, id, amount) in [
      ("cal", "CH-1", "1000"),
      ("dee", "CH-1", "950"),
      ("cal", "CH-2", "500"),
    ] {
      expect pay_advance(fay, "A", crew, id, amount).status() == 201
    }

    expect pay_slip(team.crew, "A", "cal").json_at("due") == "-271.34"
    expect cancel_advance(fay, "A", "cal", "CH-2").status() == 200
    expect pay_advance(fay, "A", "cal", "CH-2", "500").status() == 200
    expect figures(pay_slip(team.crew, "A", "cal")) == "1228.66 - 1000.00 = 228.66"
  })
}

// Cal's crew gets its rates, each crew an advance, and L3 is moved to Dee's crew, which has no
// rates.
fn pay_and_move(team: Team) {
  fay = team.forester
  expect set_rates(fay, "A", "cal", cals_rates).status() == 201
  expect pay_advance(fay, "A", "cal", "CH-1", "1000").status() == 201
  expect pay_advance(fay, "A", "dee", "CH-1", "950").status() == 201
  expect refusal(settle_permit(fay, "A")) == "409 tickets_outstanding"
  expect move_load(fay, "L3", 2, 5).status() == 200 and void_range(fay, "A", 2, 3).status() == 204
}

test "wood that's moved to a crew with no rates is unpriced" {
  with_server(() => {
    team = set_up()
    (fay, _) = (team.forester, deliver(team))
    pay_and_move(team)
    shown = pay_slip(team.crew, "A", "cal")
    expect not shown.contains("oak") and figures(shown) == "952.31 - 1000.00 = -47.69"

    refused = settle_permit(fay, "A")
    expect refusal(refused) == "409 rates_missing"
    expect refused.json_at("unpriced") == `{"dee":["oak","pine"]}`
    expect fay.get("/permits/A/statement").json_at("pay.unpriced") == `{"dee":["oak","pine"]}`
  })
}

test "pay follows new rates and another crew's correction, and is final once it's settled" {
  with_server(() => {
    team = set_up()
    (fay, dee) = (team.forester, deliver(team))
    pay_and_move(team)
    first = `{"rates":{"pine":17},"other_rate":10.01}`
    expect set_rates(fay, "A", "dee", first).status() == 201
    in_full = pay_slip(dee, "A", "dee")
    expect in_full.json_at("lines.pine.amount") == "1190.00"
    expect in_full.json_at("lines.oak.amount") == "25.03"

    second = `{"rates":{"pine":17},"other_rate":10.01,"overrun_percent":0,"revision":2}`
    expect set_rates(fay, "A", "dee", second).status() == 201
    reduced = pay_slip(dee, "A", "dee")
    expect reduced.json_at("lines.pine.amount") == "1017.88"
    expect reduced.json_at("lines.oak.amount") == "0.00"
    expect refusal(set_rates(fay, "A", "dee", first)) == "409 wrong_revision"
    expect pay_slip(dee, "A", "dee").body == reduced.body

    expect scale(team.scaler, "L1", 1, `{"pine":30,"fir":10}`, revision: 2).status() == 201
    expect pay_slip(dee, "A", "dee").json_at("lines.pine")
      == `{"volume":70.000,"overrun":0.000,"rate":17.00,"amount":1190.00}`

    expect settle_permit(fay, "A").status() == 200
    report = fay.get("/permits/A/statement")
    expect figures(report, "pay.crews.cal.") == "765.00 - 1000.00 = -235.00"
    expect figures(report, "pay.crews.dee.") == "1190.00 - 950.00 = 240.00"
    expect figures(report, "pay.") == "1955.00 - 1950.00 = 5.00"
    expect report.json_at("pay.unpriced") == `{}`

    kill()
    start([])
    for (name, crew) in [("cal", team.crew), ("dee", dee)] {
      shown = pay_slip(crew, "A", name)
      expect figures(shown) == figures(report, "pay.crews.{name}.")
      expect shown.json_at("final") == "true"
    }
  })
}

test "the latest revision alone prices all of a crew's wood, and zero is a price" {
  with_server(() => {
    team = set_up()
    first = set_rates(
      team.forester,
      "A",
      "cal",
      `{"rates":{"fir":0},"other_rate":3,"overrun_percent":10}`,
    )
    expect scale(team.scaler, "L1", 1, `{"pine":110,"fir":5}`).status() == 201
    earlier = pay_slip(team.crew, "A", "cal")
    expect earlier.json_at("lines.pine")
      == `{"volume":110.000,"overrun":10.000,"rate":3.00,"amount":303.00}`
    expect earlier.json_at("lines.fir")
      == `{"volume":5.000,"overrun":0.000,"rate":0.00,"amount":0.00}`

    second = set_rates(team.forester, "A", "cal", `{"rates":{"pine":2},"revision":2}`)
    later = pay_slip(team.crew, "A", "cal")
    expect later.json_at("lines.fir")
      == `{"volume":5.000,"overrun":0.000,"rate":null,"amount":null}`
    expect figures(later) == "220.00 - 0.00 = 220.00"
    expect later.json_at("revisions") == "[{first.body},{second.body}]"
  })
}

test "pay follows a load that's moved or canceled, and the overruns of those after it" {
  with_server(() => {
    team = set_up()
    (fay, dee) = (team.forester, add_user("dee", "crew"))
    expect issue_block(fay, "A", "dee", 4, 4).status() == 201
    expect issue_block(fay, "B", "cal", 5, 5).status() == 201
    for (permit, crew, price) in [("A", "cal", 1), ("A", "dee", 2), ("B", "cal", 3)] {
      terms = "\{\"rates\":\{\"pine\":{price}},\"overrun_percent\":0}"
      expect set_rates(fay, permit, crew, terms).status() == 201
    }

    for (id, ticket) in [("L1", 1), ("L2", 4), ("L3", 2)] {
      expect scale(team.scaler, id, ticket, `{"pine":70}`).status() == 201
    }

    expect pay_slip(team.crew, "A", "cal").json_at("earned") == "70.00"
    expect pay_slip(dee, "A", "dee").json_at("earned") == "60.00"

    expect move_load(fay, "L1", 1, 5).status() == 200
    expect pay_slip(team.crew, "B", "cal").json_at("earned") == "210.00"
    expect pay_slip(team.crew, "A", "cal").json_at("earned") == "30.00"
    expect pay_slip(dee, "A", "dee").json_at("earned") == "140.00"

    expect cancel_load(fay, "L2").status() == 200
    expect pay_slip(team.crew, "A", "cal").json_at("earned") == "70.00"
    expect pay_slip(dee, "A", "dee").json_at("lines") == `{}`
  })
}

// A crew's overrun of pine on permit A, and what it's due there.
fn overrun_and_due(team: Team, crew: Str) -> Text {
  slip = pay_slip(team.forester, "A", crew)
  expect figures(team.forester.get("/permits/A/statement"), "pay.crews.{crew}.") == figures(slip)
  "{slip.json_at("lines.pine.overrun")} {slip.json_at("due")}"
}

test "a crew's overrun is the sum of its loads' flags, wherever the allowance runs out" {
  with_server(() => {
    (team, _) = set_up_overrun()
    (fay, whole) = (team.forester, `{"pine":1.000}`)
    expect listed_flags(fay, "A", "only_overruns=true")
      == (flagged_range(65, 65, `{"pine":0.500}`) + flagged_range(66, 200, whole)).sorted()
    expect overrun_and_due(team, "cal") == "35.500 1645.00"
    expect overrun_and_due(team, "dee") == "100.000 1000.00"

    expect scale(team.scaler, "L1", 1, `{"pine":1.5}`, revision: 2).status() == 201
    expect listed_flags(fay, "A", "only_overruns=true") == flagged_range(65, 200, whole)
    expect overrun_and_due(team, "cal") == "36.000 1650.00"

    for number in 2..=65 { expect cancel_load(fay, "L{number}").status() == 200 }
    if each(false, true) {
      kill()
      start([])
    }

    expect listed_flags(fay, "A", "only_overruns=true") == flagged_range(129, 200, whole)
    expect overrun_and_due(team, "cal") == "0.000 730.00"
    expect overrun_and_due(team, "dee") == "72.000 1280.00"

    // L66 keeps its place in the order, which is before M1's.
    expect scale(team.scaler, "M1", 204, `{"pine":1}`).json_at("overrun") == `{}`
    expect move_load(fay, "L66", 66, 205).json_at("overrun") == `{}`
    expect fay.get("/loads/M1").json_at("overrun") == whole
    expect listed_flags(fay, "A", "only_overruns=true") == flagged_range(130, 200, whole)
    expect overrun_and_due(team, "cal") == "0.000 710.00"
    expect overrun_and_due(team, "dee") == "71.000 1290.00"
  })
}

test "a slip lists its own advances oldest first, and takes off those that aren't canceled" {
  with_server(() => {
    team = set_up()
    fay = team.forester
    expect issue_block(fay, "B", "cal", 5, 5).status() == 201
    expect pay_advance(fay, "B", "cal", "z", "1000").status() == 201
    first = pay_advance(fay, "A", "cal", "z", "1")
    expect pay_advance(fay, "A", "cal", "a", "10").status() == 201
    third = pay_advance(fay, "A", "cal", "m", "100")
    second = cancel_advance(fay, "A", "cal", "a")

    shown = pay_slip(team.crew, "A", "cal")
    expect shown.json_at("advances") == "[{first.body},{second.body},{third.body}]"
    expect figures(shown) == "0.00 - 101.00 = -101.00"
  })
}

test "whatever fails, an acknowledged advance is kept and a retry doesn't take it off twice" {
  with_server(() => {
    fay = set_up().forester
    replies = simulate(() => tasks.map_index(2, i => pay_advance(fay, "A", "cal", "CH-{i}", "30")))
    for i, reply in replies {
      retry = pay_advance(fay, "A", "cal", "CH-{i}", "30")
      if reply.end is :status(201) { expect retry.status() == 200 }
    }

    expect figures(pay_slip(fay, "A", "cal")) == "0.00 - 60.00 = -60.00"
  })
}

test "a statement has the pay of each crew with a counted load, rates or any advance" {
  with_server(() => {
    team = set_up()
    fay = team.forester
    for at, crew in ["priced", "advanced", "stopped", "empty", "idle"] {
      _ = add_user(crew, "crew")
      expect issue_block(fay, "A", crew, 10 + at, 10 + at).status() == 201
    }

    expect scale(team.scaler, "L1", 1, `{"pine":30,"yew":1,"ash":1,"elm":0}`).status() == 201
    expect scale(team.scaler, "L2", 13, `{"pine":0}`).status() == 201
    expect scale(team.scaler, "L3", 14, `{"pine":5}`).status() == 201
    expect cancel_load(fay, "L3").status() == 200
    for crew in ["cal", "priced"] {
      expect set_rates(fay, "A", crew, `{"rates":{"pine":2}}`).status() == 201
    }

    for crew in ["cal", "advanced", "stopped"] {
      expect pay_advance(fay, "A", crew, "CH-1", "7").status() == 201
    }

    expect cancel_advance(fay, "A", "stopped", "CH-1").status() == 200

    report = fay.get("/permits/A/statement")
    expect report.json_at("pay.crews.cal") == `{"earned":60.00,"advanced":7.00,"due":53.00}`
    expect figures(report, "pay.crews.advanced.") == "0.00 - 7.00 = -7.00"
    for crew in ["priced", "stopped", "empty"] {
      expect figures(report, "pay.crews.{crew}.") == "0.00 - 0.00 = 0.00"
    }

    expect not report.contains("idle")
    expect figures(report, "pay.") == "60.00 - 14.00 = 46.00"
    expect report.json_at("pay.unpriced") == `{"cal":["ash","yew"]}`
    expect fay.get("/permits/B/statement").json_at("pay")
      == `{"crews":{},"earned":0.00,"advanced":0.00,"due":0.00,"unpriced":{}}`
  })
}
