import tasks
import server/scenarios { Reply, TestClient, kill, start }
import ./scenes {
  Team, add_dee, add_user, admin, cancel_advance, cancel_load, figures, haul, issue_block,
  move_load, pay_advance, pay_slip, refusal, scale, send_handover, set_rates, set_up, settle_permit,
  ticket_status, void_range, with_server,
}

with scenarios

fn crew_on(team: Team, number: Int) -> Text {
  team.forester.get("/tickets/{number}").text_at("crew")
}

fn to_dee(team: Team, first: Int, last: Int) -> Reply {
  send_handover(team.forester, "A", "cal", "dee", first, last)
}

fn expect_held(team: Team, number: Int, crew: Str, handover_count: Int) {
  ticket = team.forester.get("/tickets/{number}")
  expect ticket.text_at("crew") == crew and ticket.int_at("handovers.size") == handover_count
}

fn own_numbers(crew: TestClient) -> List<Int> {
  page = crew.get("/tickets")
  List.filled_by(page.int_at("items.size"), at => page.int_at("items.{at}.number"))
}

// Cal's crew has 1 to 10 on permit A, and 20 on B. 1 is measured, 2 is on the road and 10 is void.
// Returns Dee's crew, which has none.
fn use_part_of_a_book(team: Team) -> TestClient {
  (fay, cal) = (team.forester, team.crew)
  expect issue_block(fay, "A", "cal", 4, 10).status() == 201
  expect issue_block(fay, "B", "cal", 20, 20).status() == 201
  expect haul(cal, "L1", 1).status() == 201 and haul(cal, "L2", 2).status() == 201
  expect scale(team.scaler, "L1", 1, `{"pine":40}`).status() == 201
  expect void_range(fay, "A", 10, 10).status() == 204
  add_user("dee", "crew")
}

test "a handover changes the crew of just its range, and is on each ticket's record" {
  with_server(() => {
    team = set_up()
    (fay, dee) = (team.forester, use_part_of_a_book(team))
    issued = fay.get("/tickets/5").json_at("issued")
    expect to_dee(team, 5, 9).status() == 204

    expect_held(team, 5, "dee", handover_count: 1)
    ticket = fay.get("/tickets/5")
    expect ticket.text_at("permit") == "A" and ticket.text_at("status") == "unused"
    expect ticket.json_at("issued") == issued
    expect ticket.text_at("handovers.0.from") == "cal" and ticket.text_at("handovers.0.to") == "dee"
    expect ticket.text_at("handovers.0.decided.by") == "fay"

    expect_held(team, 4, "cal", handover_count: 0)
    expect own_numbers(dee) == [5, 6, 7, 8, 9] and own_numbers(team.crew) == [1, 2, 3, 4, 10, 20]
    expect refusal(issue_block(fay, "A", "cal", 6, 6)) == "409 already_issued"
  })
}

test "only the new crew hauls on a ticket that's handed over, and each is paid for its own wood" {
  with_server(() => {
    team = set_up()
    (fay, cal, dee) = (team.forester, team.crew, use_part_of_a_book(team))
    expect to_dee(team, 5, 9).status() == 204
    expect cal.get("/tickets/5").status() == 404
    expect refusal(haul(cal, "L3", 5)) == "422 unknown_ticket"
    expect haul(dee, "L3", 5).status() == 201
    expect scale(team.scaler, "L3", 5, `{"pine":30}`).status() == 201

    expect set_rates(fay, "A", "cal", `{"rates":{"pine":18.50}}`).status() == 201
    expect set_rates(fay, "A", "dee", `{"rates":{"pine":20}}`).status() == 201
    expect pay_slip(cal, "A", "cal").json_at("due") == "740.00"
    expect pay_slip(dee, "A", "dee").json_at("due") == "600.00"

    expect scale(team.scaler, "L2", 2, `{"pine":10}`).status() == 201
    refused = settle_permit(fay, "A")
    expect refusal(refused) == "409 tickets_outstanding"
    expect refused.json_at("tickets.unaccounted") == "[3,4,6,7,8,9]"
    expect void_range(fay, "A", 3, 4).status() == 204 and void_range(fay, "A", 6, 9).status() == 204
    expect settle_permit(fay, "A").status() == 200

    report = fay.get("/permits/A/statement")
    expect report.json_at("crews.cal") == `{"loads":2,"volumes":{"pine":50.000}}`
    expect report.json_at("crews.dee") == `{"loads":1,"volumes":{"pine":30.000}}`
    expect report.json_at("pay.crews.cal.due") == "925.00"
    expect report.json_at("pay.crews.dee.due") == "600.00"
    expect refusal(send_handover(fay, "A", "dee", "cal", 6, 6)) == "409 permit_settled"
  })
}

test "a ticket changes hands 10 times at most, and its record outlasts a restart" {
  with_server(() => {
    (team, _) = (set_up(), add_user("dee", "crew"))
    expect to_dee(team, 1, 1).status() == 204
    for _ in 0..5 {
      expect to_dee(team, 2, 2).status() == 204
      expect send_handover(team.forester, "A", "dee", "cal", 2, 2).status() == 204
    }

    if each(false, true) {
      kill()
      start([])
    }

    expect refusal(to_dee(team, 2, 2)) == "409 too_many_handovers"
    expect_held(team, 1, "dee", handover_count: 1)
    expect_held(team, 2, "cal", handover_count: 10)
  })
}

test "a crew that has been shut out can hand over, and each list shows the record" {
  with_server(() => {
    (team, dee) = (set_up(), add_user("dee", "crew"))
    expect admin().delete("/users/cal/token").status() == 200
    expect to_dee(team, 1, 2).status() == 204

    shown = dee.get("/tickets/1")
    expect shown.text_at("crew") == "dee" and shown.text_at("handovers.0.from") == "cal"
    expect dee.get("/tickets").json_at("items.0") == shown.body
    expect team.forester.get("/permits/A/tickets").json_at("items.0") == shown.body
    expect crew_on(team, 3) == "cal"
  })
}

test "a handover is refused for its body, then its permit, then its crews, then its numbers" {
  with_server(() => {
    fay = set_up().forester
    _ = add_user("dee", "crew")
    expect settle_permit(fay, "B").status() == 200
    expect send_handover(fay, "missing", "sam", "dee", 0, 1).status() == 400
    expect refusal(send_handover(fay, "missing", "sam", "dee", 1, 10_001)) == "400 bad_range"
    expect refusal(send_handover(fay, "A", "cal", "dee", 2, 1)) == "400 bad_range"
    expect refusal(send_handover(fay, "missing", "sam", "sam", 9, 9)) == "400 same_crew"
    expect send_handover(fay, "missing", "sam", "dee", 9, 9).status() == 404
    expect refusal(send_handover(fay, "B", "sam", "dee", 9, 9)) == "409 permit_settled"
    expect refusal(send_handover(fay, "A", "sam", "dee", 9, 9)) == "422 unknown_crew"
    for to in ["sam", "nobody"] {
      expect refusal(send_handover(fay, "A", "cal", to, 9, 9)) == "422 unknown_crew"
    }

    expect refusal(send_handover(fay, "A", "cal", "dee", 1, 10_000)) == "422 unknown_ticket"
  })
}

test "a refusal names the lowest number that can't be handed over, and none of the range is" {
  with_server(() => {
    team = set_up()
    _ = use_part_of_a_book(team)
    expect to_dee(team, 5, 9).status() == 204
    for (first, last, expected, named) in [
      (5, 9, "409 wrong_crew", 5),
      (3, 5, "409 wrong_crew", 5),
      (2, 5, "409 ticket_in_use", 2),
      (1, 1, "409 ticket_in_use", 1),
      (10, 10, "409 ticket_in_use", 10),
      (11, 11, "422 unknown_ticket", 11),
      (20, 20, "422 unknown_ticket", 20),
    ] {
      reply = to_dee(team, first, last)
      expect refusal(reply) == expected and reply.text_at("message").contains("Ticket {named} ")
    }

    for number in [3, 4] { expect_held(team, number, "cal", handover_count: 0) }
  })
}

test "a number with several faults gets the first that applies" {
  with_server(() => {
    team = set_up()
    (fay, _) = (team.forester, add_user("dee", "crew"))
    for _ in 0..5 {
      expect to_dee(team, 2, 2).status() == 204
      expect send_handover(fay, "A", "dee", "cal", 2, 2).status() == 204
    }

    worn = to_dee(team, 1, 4)
    expect refusal(worn) == "409 too_many_handovers" and worn.contains("Ticket 2 ")
    expect crew_on(team, 1) == "cal"

    expect void_range(fay, "A", 2, 2).status() == 204
    expect refusal(to_dee(team, 2, 2)) == "409 ticket_in_use"
    expect refusal(send_handover(fay, "A", "dee", "cal", 2, 2)) == "409 wrong_crew"
    expect refusal(send_handover(fay, "B", "dee", "cal", 2, 2)) == "422 unknown_ticket"
  })
}

test "a handover or a void that runs onto another permit names that number, and saves nothing" {
  with_server(() => {
    team = set_up()
    (fay, _) = (team.forester, add_dee(team, "A", 201, 202))
    expect issue_block(fay, "B", "dee", 203, 205).status() == 201
    for reply in [void_range(fay, "A", 201, 203), send_handover(fay, "A", "dee", "cal", 201, 203)] {
      expect refusal(reply) == "422 unknown_ticket"
      expect reply.text_at("message") == "Ticket 203 wasn't issued on this permit."
    }

    for number in 201..=203 {
      expect ticket_status(team, number) == "unused" and crew_on(team, number) == "dee"
    }
  })
}

test "of a report and two handovers sent at once, only one gets the ticket" {
  with_server(() => {
    team = set_up()
    _ = (add_user("dee", "crew"), add_user("eve", "crew"))
    statuses = simulate(only: [], () => tasks.map_index(3, i => match i {
      0 => haul(team.crew, "L1", 2).status()
      1 => to_dee(team, 1, 2).status()
      else => send_handover(team.forester, "A", "cal", "eve", 2, 3).status()
    }))

    crews = [1, 2, 3].map(number => crew_on(team, number)).join(" ")
    match crew_on(team, 2) {
      "cal" => expect statuses == [201, 409, 409] and crews == "cal cal cal"
      "dee" => expect statuses == [422, 204, 409] and crews == "dee dee cal"
      else => expect statuses == [422, 409, 204] and crews == "cal eve eve"
    }
  })
}

test "a crew can resend its report on a number that it has handed over, and send no other" {
  with_server(() => {
    team = set_up()
    (fay, cal, _) = (team.forester, team.crew, add_user("dee", "crew"))
    expect haul(cal, "L1", 1).status() == 201
    expect scale(team.scaler, "unreported", 1, `{"pine":10}`).status() == 201
    expect move_load(fay, "unreported", 1, 3).status() == 200
    freed = if each(true, false) { cancel_load(fay, "L1") } else { move_load(fay, "L1", 1, 2) }
    expect to_dee(team, 1, 1).status() == 204

    resent = haul(cal, "L1", 1)
    expect resent.status() == 200 and resent.body == freed.body
    expect refusal(cal.put("/loads/L1", `{"ticket":1,"truck":"T-2"}`)) == "422 unknown_ticket"
    for id in ["unreported", "new"] { expect refusal(haul(cal, id, 1)) == "422 unknown_ticket" }
  })
}

test "a crew that hands over its last ticket keeps its advances, and its slip" {
  with_server(() => {
    team = set_up()
    (fay, dee) = (team.forester, add_user("dee", "crew"))
    for id in ["CH-1", "CH-2"] {
      expect pay_advance(fay, "A", "cal", id, "70").status() == 201
    }

    expect to_dee(team, 1, 3).status() == 204

    expect pay_advance(fay, "A", "cal", "CH-1", "70").status() == 200
    expect refusal(pay_advance(fay, "A", "cal", "CH-1", "5")) == "409 id_taken"
    expect pay_advance(fay, "A", "cal", "new", "5").status() == 201
    expect cancel_advance(fay, "A", "cal", "CH-2").status() == 200

    owed = "0.00 - 75.00 = -75.00"
    expect figures(fay.get("/permits/A/statement"), "pay.crews.cal.") == owed
    for reader in [fay, team.crew] { expect figures(pay_slip(reader, "A", "cal")) == owed }
    expect figures(pay_slip(dee, "A", "dee")) == "0.00 - 0.00 = 0.00"
    expect pay_slip(dee, "A", "cal").status() == 404
  })
}

test "a crew with no ticket left takes new rates, and has a slip even with none" {
  with_server(() => {
    team = set_up()
    (fay, dee, _) = (team.forester, add_user("dee", "crew"), add_user("eve", "crew"))
    expect set_rates(fay, "A", "cal", `{"rates":{"pine":18}}`).status() == 201
    expect to_dee(team, 1, 3).status() == 204
    expect send_handover(fay, "A", "dee", "eve", 1, 3).status() == 204

    expect set_rates(fay, "A", "cal", `{"rates":{"pine":18}}`).status() == 200
    expect set_rates(fay, "A", "cal", `{"revision":2,"rates":{"pine":19}}`).status() == 201
    expect pay_slip(team.crew, "A", "cal").int_at("revisions.size") == 2
    expect figures(pay_slip(dee, "A", "dee")) == "0.00 - 0.00 = 0.00"
    expect pay_slip(dee, "B", "dee").status() == 404
  })
}

test "an advance to a crew that has left can be mended, until the permit is settled" {
  with_server(() => {
    team = set_up()
    (fay, cal, _) = (team.forester, team.crew, add_user("dee", "crew"))
    expect pay_advance(fay, "A", "cal", "CH-1", "2000").status() == 201
    expect to_dee(team, 1, 3).status() == 204
    expect cancel_advance(fay, "A", "cal", "CH-1").status() == 200
    expect pay_advance(fay, "A", "cal", "CH-2", "200").status() == 201
    expect set_rates(fay, "A", "cal", `{"rates":{"pine":20}}`).status() == 201
    expect pay_slip(cal, "A", "cal").json_at("due") == "-200.00"
    expect fay.get("/permits/A/statement").json_at("pay.crews.cal.due") == "-200.00"

    expect void_range(fay, "A", 1, 3).status() == 204 and settle_permit(fay, "A").status() == 200
    expect refusal(pay_advance(fay, "A", "cal", "CH-3", "1")) == "409 permit_settled"

    kill()
    start([])
    slip = pay_slip(cal, "A", "cal")
    expect slip.json_at("final") == "true" and slip.json_at("due") == "-200.00"
  })
}

test "a crew that a ticket has passed through has an account on just that permit" {
  with_server(() => {
    team = set_up()
    (fay, dee, eve) = (team.forester, add_user("dee", "crew"), add_user("eve", "crew"))
    expect to_dee(team, 1, 3).status() == 204
    expect send_handover(fay, "A", "dee", "eve", 1, 3).status() == 204
    for slip in [pay_slip(team.crew, "A", "cal"), pay_slip(dee, "A", "dee")] {
      expect slip.status() == 200 and slip.json_at("due") == "0.00"
    }

    expect fay.get("/permits/A/statement").json_at("pay.crews") == `{}`
    expect pay_advance(fay, "A", "dee", "CH-1", "300").status() == 201
    expect fay.get("/permits/A/statement").json_at("pay.crews")
      == `{"dee":{"earned":0.00,"advanced":300.00,"due":-300.00}}`

    for reader in [fay, eve] { expect pay_slip(reader, "B", "eve").status() == 404 }
    expect set_rates(fay, "B", "eve", `{"rates":{"pine":20}}`).status() == 404
    expect pay_advance(fay, "B", "eve", "CH-2", "1").status() == 404
  })
}
