// Follows a ticket book from one crew to the next. Each step starts where the last ended.
import server/scenarios { TestClient, kill, start }
import ./scenes {
  Team, add_user, admin, haul, issue_block, pay_slip, refusal, scale, send_handover, set_rates,
  settle_permit, void_range, with_server,
}

test "the next crew carries on with a ticket book, and is paid for its own wood" with scenarios {
  with_server(() => {
    fay = add_user("fay", "forester")
    team = Team { forester: fay, crew: add_user("cal", "crew"), scaler: add_user("sam", "scaler") }
    dee = add_user("dee", "crew")
    expect fay.post("/permits", `{"id":"A","allowed":{"pine":500}}`).status() == 201
    expect fay.post("/permits", `{"id":"B","allowed":{"pine":50}}`).status() == 201
    expect issue_block(fay, "A", "cal", 101, 110).status() == 201
    expect issue_block(fay, "B", "cal", 201, 201).status() == 201

    hand_over_the_rest(team, dee)
    haul_for_the_new_crew(team, dee)
    refuse_numbers(fay)
    refuse_requests(team, dee)
    pass_a_ticket_to_and_fro(fay)
    settle_and_restart(team)
  })
}

fn own_numbers(crew: TestClient) -> List<Int> {
  page = crew.get("/tickets")
  List.filled_by(page.int_at("items.size"), at => page.int_at("items.{at}.number"))
}

fn expect_held(fay: TestClient, number: Int, crew: Str, handovers: Int) {
  ticket = fay.get("/tickets/{number}")
  expect ticket.text_at("crew") == crew and ticket.int_at("handovers.size") == handovers
}

fn hand_over_the_rest(team: Team, dee: TestClient) {
  (fay, cal) = (team.forester, team.crew)
  expect haul(cal, "L1", 101).status() == 201 and haul(cal, "L2", 102).status() == 201
  expect scale(team.scaler, "L1", 101, `{"pine":40}`).status() == 201
  expect void_range(fay, "A", 110, 110).status() == 204
  issued = fay.get("/tickets/105").json_at("issued")
  expect send_handover(fay, "A", "cal", "dee", 105, 109).status() == 204

  expect_held(fay, 105, "dee", handovers: 1)
  ticket = fay.get("/tickets/105")
  expect ticket.text_at("permit") == "A" and ticket.text_at("status") == "unused"
  expect ticket.json_at("issued") == issued
  expect ticket.text_at("handovers.0.from") == "cal" and ticket.text_at("handovers.0.to") == "dee"
  expect ticket.text_at("handovers.0.decided.by") == "fay"

  kept = fay.get("/tickets/104")
  expect kept.text_at("crew") == "cal" and kept.json_at("handovers") == "[]"
  expect own_numbers(dee) == [105, 106, 107, 108, 109]
  expect own_numbers(cal) == [101, 102, 103, 104, 110, 201]
}

fn haul_for_the_new_crew(team: Team, dee: TestClient) {
  (fay, cal) = (team.forester, team.crew)
  expect cal.get("/tickets/105").status() == 404
  expect refusal(haul(cal, "L3", 105)) == "422 unknown_ticket"
  expect haul(dee, "L3", 105).status() == 201
  expect scale(team.scaler, "L3", 105, `{"pine":30}`).status() == 201

  expect set_rates(fay, "A", "cal", `{"rates":{"pine":18.50}}`).status() == 201
  expect set_rates(fay, "A", "dee", `{"rates":{"pine":20}}`).status() == 201
  expect pay_slip(cal, "A", "cal").json_at("due") == "740.00"
  expect pay_slip(dee, "A", "dee").json_at("due") == "600.00"
}

fn refuse_numbers(fay: TestClient) {
  for (first, last, expected, named) in [
    (105, 109, "409 wrong_crew", 105),
    (103, 105, "409 wrong_crew", 105),
    (102, 105, "409 ticket_in_use", 102),
    (101, 101, "409 ticket_in_use", 101),
    (110, 110, "409 ticket_in_use", 110),
    (111, 111, "422 unknown_ticket", 111),
    (201, 201, "422 unknown_ticket", 201),
  ] {
    reply = send_handover(fay, "A", "cal", "dee", first, last)
    expect refusal(reply) == expected and reply.text_at("message").contains("Ticket {named} ")
  }

  for number in [103, 104] { expect_held(fay, number, "cal", handovers: 0) }
}

fn refuse_requests(team: Team, dee: TestClient) {
  fay = team.forester
  expect refusal(send_handover(fay, "A", "cal", "sam", 103, 103)) == "422 unknown_crew"
  expect send_handover(fay, "A", "cal", "cal", 103, 103).status() == 400
  expect send_handover(fay, "A", "cal", "dee", 104, 103).status() == 400
  for sender in [team.crew, dee, team.scaler, admin()] {
    expect refusal(send_handover(sender, "A", "cal", "dee", 103, 103)) == "403 wrong_role"
  }

  expect refusal(issue_block(fay, "A", "cal", 106, 106)) == "409 already_issued"
}

fn pass_a_ticket_to_and_fro(fay: TestClient) {
  expect send_handover(fay, "A", "dee", "cal", 109, 109).status() == 204
  for _ in 0..4 {
    expect send_handover(fay, "A", "cal", "dee", 109, 109).status() == 204
    expect send_handover(fay, "A", "dee", "cal", 109, 109).status() == 204
  }

  expect_held(fay, 109, "cal", handovers: 10)
  expect refusal(send_handover(fay, "A", "cal", "dee", 109, 109)) == "409 too_many_handovers"
}

fn settle_and_restart(team: Team) {
  fay = team.forester
  expect scale(team.scaler, "L2", 102, `{"pine":10}`).status() == 201
  refused = settle_permit(fay, "A")
  expect refusal(refused) == "409 tickets_outstanding"
  expect refused.json_at("tickets.unaccounted") == "[103,104,106,107,108,109]"
  expect void_range(fay, "A", 103, 104).status() == 204
  expect void_range(fay, "A", 106, 109).status() == 204
  expect settle_permit(fay, "A").status() == 200

  statement = fay.get("/permits/A/statement")
  expect statement.json_at("crews.cal") == `{"loads":2,"volumes":{"pine":50.000}}`
  expect statement.json_at("crews.dee") == `{"loads":1,"volumes":{"pine":30.000}}`
  expect statement.json_at("pay.crews.cal.due") == "925.00"
  expect statement.json_at("pay.crews.dee.due") == "600.00"
  expect refusal(send_handover(fay, "A", "dee", "cal", 106, 106)) == "409 permit_settled"

  kill()
  start([])
  expect_held(fay, 105, "dee", handovers: 1)
  expect_held(fay, 109, "cal", handovers: 10)
}
