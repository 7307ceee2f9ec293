import tasks
import server/scenarios
import ../scenes {
  add_dee, haul, issue_block, refusal, scale, set_up, ticket_status, used, void_range, with_server,
}

with scenarios

test "a block that overlaps another is refused whole, even on another permit" {
  with_server(() => {
    fay = set_up().forester
    expect issue_block(fay, "A", "cal", 10, 12).status() == 201

    overlap = issue_block(fay, "B", "cal", 8, 10)
    expect refusal(overlap) == "409 already_issued" and overlap.contains("Ticket 10 ")
    expect fay.get("/tickets/8").status() == 404
    expect fay.get("/tickets/12").text_at("permit") == "A"
    expect issue_block(fay, "B", "cal", 13, 13).status() == 201
  })
}

test "a block needs a permit, a crew and a sensible range" {
  with_server(() => {
    fay = set_up().forester
    expect issue_block(fay, "missing", "cal", 10, 12).status() == 404
    expect refusal(issue_block(fay, "A", "nobody", 10, 12)) == "422 unknown_crew"
    expect refusal(issue_block(fay, "A", "sam", 10, 12)) == "422 unknown_crew"
    expect refusal(issue_block(fay, "A", "cal", 12, 11)) == "400 bad_range"
    expect refusal(issue_block(fay, "A", "cal", 10, 10_010)) == "400 bad_range"
    expect issue_block(fay, "A", "cal", 0, 0).status() == 400
    expect issue_block(fay, "A", "cal", 999_999_999_999, 999_999_999_999).status() == 201
  })
}

test "of two overlapping blocks sent at once, only one is issued" {
  with_server(() => {
    fay = set_up().forester
    statuses = simulate(
      only: [],
      () => tasks.map_index(2, i => issue_block(fay, "A", "cal", 10 + i, 11 + i).status()),
    )
    expect statuses.sorted() == [201, 409]
    expect fay.get("/permits/A/tickets").int_at("items.size") == 5
  })
}

test "a crew sees only its own tickets" {
  with_server(() => {
    team = set_up()
    dee = add_dee(team, "A", 10, 10)

    expect dee.get("/tickets").int_at("items.size") == 1
    expect dee.get("/tickets/10").text_at("crew") == "dee"
    expect dee.get("/tickets/1").body == dee.get("/tickets/99").body
    expect dee.get("/tickets/1").status() == 404
    expect team.scaler.get("/tickets/1").text_at("crew") == "cal"
  })
}

test "a void needs a reason, and keeps its first one" {
  with_server(() => {
    team = set_up()
    fay = team.forester
    expect fay.post("/permits/A/voids", `{"first":1,"last":1}`).status() == 400
    for blank in ["", " \n", "\u{a0}\u{3000}"] {
      expect void_range(fay, "A", 1, 1, blank).status() == 400
    }

    expect void_range(fay, "A", 1, 1, "torn").status() == 204
    expect void_range(fay, "A", 1, 2, "left over").status() == 204
    expect fay.get("/tickets/1").text_at("voided.reason") == "torn"
    expect ticket_status(team, 2) == "voided" and ticket_status(team, 3) == "unused"
  })
}

test "a range isn't voided if one of its numbers is on a load or isn't the permit's" {
  with_server(() => {
    team = set_up()
    expect refusal(void_range(team.forester, "A", 1, 4)) == "422 unknown_ticket"
    expect refusal(void_range(team.forester, "B", 1, 3)) == "422 unknown_ticket"
    expect haul(team.crew, "L1", 3).status() == 201
    expect refusal(void_range(team.forester, "A", 1, 3)) == "409 ticket_in_use"
    expect ticket_status(team, 1) == "unused"
  })
}

test "a load that turns up on a voided ticket still comes off the permit" {
  with_server(() => {
    team = set_up()
    expect void_range(team.forester, "A", 1, 1, "lost").status() == 204
    expect scale(team.scaler, "L1", 1, `{"pine":30}`).status() == 201
    expect ticket_status(team, 1) == "voided_but_used" and used(team, "A", "pine") == "30.000"
  })
}
