// Follows two crews' pay through to settlement. Each step starts where the last ended.
import server/scenarios { TestClient, kill, start }
import ./scenes {
  Team, add_user, admin, cancel_advance, figures, issue_block, move_load, pay_advance, pay_slip,
  refusal, scale, set_rates, settle_permit, void_range, with_server,
}

const cals_rates = `{"rates":{"pine":18.50,"fir":21},"overrun_percent":50}`

test "each crew is due what its wood earns, less its advances" with scenarios {
  with_server(() => {
    fay = add_user("fay", "forester")
    team = Team { forester: fay, crew: add_user("cal", "crew"), scaler: add_user("sam", "scaler") }
    dee = add_user("dee", "crew")
    expect fay.post("/permits", `{"id":"A","allowed":{"pine":100,"fir":20}}`).status() == 201
    expect fay.post("/permits", `{"id":"B","allowed":{"pine":50}}`).status() == 201
    expect issue_block(fay, "A", "cal", 101, 104).status() == 201
    expect issue_block(fay, "A", "dee", 201, 202).status() == 201
    expect issue_block(fay, "B", "cal", 301, 301).status() == 201

    deliver_unpriced_wood(team)
    price_cals_wood(team)
    pay_advances(team)
    turn_others_away(team, dee)
    move_a_load_to_a_crew_with_no_rates(team)
    price_dees_wood(team, dee)
    settle_and_restart(team, dee)
    settle_without_rates(team)
  })
}

fn deliver_unpriced_wood(team: Team) {
  expect scale(team.scaler, "L1", 101, `{"pine":40.125,"fir":10}`).status() == 201
  expect scale(team.scaler, "L2", 201, `{"pine":50}`).status() == 201
  expect scale(team.scaler, "L3", 102, `{"pine":20,"oak":2.5}`).status() == 201

  slip = pay_slip(team.crew, "A", "cal")
  expect slip.status() == 200
  expect slip.json_at("lines.pine")
    == `{"volume":60.125,"overrun":10.125,"rate":null,"amount":null}`
  expect slip.json_at("lines.fir") == `{"volume":10.000,"overrun":0.000,"rate":null,"amount":null}`
  expect slip.json_at("lines.oak") == `{"volume":2.500,"overrun":2.500,"rate":null,"amount":null}`
  expect figures(slip) == "0.00 - 0.00 = 0.00" and slip.json_at("final") == "false"
}

fn price_cals_wood(team: Team) {
  fay = team.forester
  saved = set_rates(fay, "A", "cal", cals_rates)
  expect saved.status() == 201
  expect saved.int_at("revision") == 1 and saved.json_at("other_rate") == "null"
  expect set_rates(fay, "A", "cal", cals_rates).status() == 200

  for other in [
    `{"rates":{"pine":19,"fir":21},"overrun_percent":50,"revision":1}`,
    `{"rates":{"pine":19,"fir":21},"overrun_percent":50,"revision":3}`,
  ] {
    expect refusal(set_rates(fay, "A", "cal", other)) == "409 wrong_revision"
  }

  too_fine = `{"rates":{"pine":18.505,"fir":21},"overrun_percent":50,"revision":2}`
  expect set_rates(fay, "A", "cal", too_fine).status() == 400

  slip = pay_slip(team.crew, "A", "cal")
  expect slip.json_at("lines.pine.amount") == "1018.66"
  expect slip.json_at("lines.fir.amount") == "210.00"
  expect slip.json_at("lines.oak.amount") == "null" and slip.json_at("earned") == "1228.66"
}

fn pay_advances(team: Team) {
  fay = team.forester
  expect pay_advance(fay, "A", "cal", "CH-1", "1000").status() == 201
  expect pay_advance(fay, "A", "cal", "CH-1", "1000").status() == 200
  expect refusal(pay_advance(fay, "A", "cal", "CH-1", "900")) == "409 id_taken"
  expect pay_advance(fay, "A", "dee", "CH-1", "950").status() == 201
  expect pay_advance(fay, "A", "cal", "CH-2", "500").status() == 201
  expect pay_slip(team.crew, "A", "cal").json_at("due") == "-271.34"

  expect cancel_advance(fay, "A", "cal", "CH-2").status() == 200
  resent = pay_advance(fay, "A", "cal", "CH-2", "500")
  expect resent.status() == 200 and resent.text_at("canceled.reason") == "Check stopped"

  slip = pay_slip(team.crew, "A", "cal")
  expect slip.int_at("advances.size") == 2
  expect slip.text_at("advances.0.id") == "CH-1" and slip.text_at("advances.1.id") == "CH-2"
  expect figures(slip) == "1228.66 - 1000.00 = 228.66"
}

fn turn_others_away(team: Team, dee: TestClient) {
  (foreign, missing) = (pay_slip(dee, "A", "cal"), pay_slip(dee, "B", "dee"))
  expect foreign.status() == 404 and missing.status() == 404 and foreign.body == missing.body
  expect set_rates(team.forester, "B", "dee", cals_rates).status() == 404

  for reply in [
    pay_slip(team.scaler, "A", "cal"),
    pay_slip(admin(), "A", "cal"),
    set_rates(team.crew, "A", "cal", cals_rates),
    pay_advance(team.crew, "A", "cal", "CH-3", "1"),
    cancel_advance(team.crew, "A", "cal", "CH-1"),
    team.crew.get("/permits/A/statement"),
  ] {
    expect refusal(reply) == "403 wrong_role"
  }
}

fn move_a_load_to_a_crew_with_no_rates(team: Team) {
  fay = team.forester
  expect refusal(settle_permit(fay, "A")) == "409 tickets_outstanding"
  expect move_load(fay, "L3", 102, 202).status() == 200
  expect void_range(fay, "A", 102, 104).status() == 204

  slip = pay_slip(team.crew, "A", "cal")
  expect not slip.contains("oak") and figures(slip) == "952.31 - 1000.00 = -47.69"

  refused = settle_permit(fay, "A")
  expect refusal(refused) == "409 rates_missing"
  expect refused.json_at("unpriced") == `{"dee":["oak","pine"]}`
  expect fay.get("/permits/A/statement").json_at("pay.unpriced") == `{"dee":["oak","pine"]}`
}

fn price_dees_wood(team: Team, dee: TestClient) {
  fay = team.forester
  first = `{"rates":{"pine":17},"other_rate":10.01}`
  expect set_rates(fay, "A", "dee", first).status() == 201
  in_full = pay_slip(dee, "A", "dee")
  expect in_full.json_at("lines.pine.amount") == "1190.00"
  expect in_full.json_at("lines.oak.amount") == "25.03"

  second = `{"rates":{"pine":17},"other_rate":10.01,"overrun_percent":0,"revision":2}`
  expect set_rates(fay, "A", "dee", second).status() == 201
  reduced = pay_slip(dee, "A", "dee")
  expect reduced.json_at("lines.pine.amount") == "1017.88"
  expect reduced.json_at("lines.oak.amount") == "0.00"
  expect refusal(set_rates(fay, "A", "dee", first)) == "409 wrong_revision"
  expect pay_slip(dee, "A", "dee").body == reduced.body

  expect scale(team.scaler, "L1", 101, `{"pine":30,"fir":10}`, revision: 2).status() == 201
  expect pay_slip(dee, "A", "dee").json_at("lines.pine")
    == `{"volume":70.000,"overrun":0.000,"rate":17.00,"amount":1190.00}`
}

fn settle_and_restart(team: Team, dee: TestClient) {
  fay = team.forester
  expect settle_permit(fay, "A").status() == 200
  statement = fay.get("/permits/A/statement")
  expect figures(statement, "pay.crews.cal.") == "765.00 - 1000.00 = -235.00"
  expect figures(statement, "pay.crews.dee.") == "1190.00 - 950.00 = 240.00"
  expect figures(statement, "pay.") == "1955.00 - 1950.00 = 5.00"
  expect statement.json_at("pay.unpriced") == `{}`

  for reply in [
    set_rates(fay, "A", "cal", `{"rates":{"pine":19},"revision":2}`),
    pay_advance(fay, "A", "cal", "CH-3", "1"),
    cancel_advance(fay, "A", "cal", "CH-1"),
  ] {
    expect refusal(reply) == "409 permit_settled"
  }

  expect set_rates(fay, "A", "cal", cals_rates).status() == 200
  expect pay_advance(fay, "A", "cal", "CH-1", "1000").status() == 200
  expect cancel_advance(fay, "A", "cal", "CH-2").status() == 200

  kill()
  start([])
  for (name, crew) in [("cal", team.crew), ("dee", dee)] {
    slip = pay_slip(crew, "A", name)
    expect figures(slip) == figures(statement, "pay.crews.{name}.")
    expect slip.json_at("final") == "true"
  }
}

fn settle_without_rates(team: Team) {
  fay = team.forester
  expect scale(team.scaler, "L4", 301, `{"pine":12}`).status() == 201
  expect pay_advance(fay, "B", "cal", "CH-1", "100").status() == 201
  refused = settle_permit(fay, "B")
  expect refusal(refused) == "409 rates_missing"
  expect refused.json_at("unpriced") == `{"cal":["pine"]}`

  expect cancel_advance(fay, "B", "cal", "CH-1").status() == 200
  expect settle_permit(fay, "B").status() == 200
  statement = fay.get("/permits/B/statement")
  for under in ["pay.crews.cal.", "pay."] {
    expect figures(statement, under) == "0.00 - 0.00 = 0.00"
  }

  expect statement.json_at("pay.unpriced") == `{"cal":["pine"]}`
}
