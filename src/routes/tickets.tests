import tasks
import server/scenarios
import ../scenes { add_user, issue_block, refusal, set_up, with_server }

with scenarios

test "a block that overlaps another is refused whole, even on another permit" {
  with_server(() => {
    fay = set_up().forester
    expect issue_block(fay, "A", "cal", 10, 12).status() == 201

    overlap = issue_block(fay, "B", "cal", 8, 10)
    expect refusal(overlap) == "409 already_issued" and overlap.contains("Ticket 10 ")
    expect fay.get("/tickets/8").status() == 404
    expect fay.get("/tickets/12").text_at("permit") == "A"
    expect issue_block(fay, "B", "cal", 13, 13).status() == 201
  })
}

test "a block needs a permit, a crew and a sensible range" {
  with_server(() => {
    fay = set_up().forester
    expect issue_block(fay, "missing", "cal", 10, 12).status() == 404
    expect refusal(issue_block(fay, "A", "nobody", 10, 12)) == "422 unknown_crew"
    expect refusal(issue_block(fay, "A", "sam", 10, 12)) == "422 unknown_crew"
    expect refusal(issue_block(fay, "A", "cal", 12, 11)) == "400 bad_range"
    expect refusal(issue_block(fay, "A", "cal", 10, 10_010)) == "400 bad_range"
    expect issue_block(fay, "A", "cal", 0, 0).status() == 400
    expect issue_block(fay, "A", "cal", 999_999_999_999, 999_999_999_999).status() == 201
  })
}

test "of two overlapping blocks sent at once, only one is issued" {
  with_server(() => {
    fay = set_up().forester
    statuses = simulate(
      only: [],
      () => tasks.map_index(2, i => issue_block(fay, "A", "cal", 10 + i, 11 + i).status()),
    )
    expect statuses.sorted() == [201, 409]
    expect fay.get("/permits/A/tickets").int_at("items.size") == 5
  })
}

test "a crew sees only its own tickets" {
  with_server(() => {
    team = set_up()
    dee = add_user("dee", "crew")
    expect issue_block(team.forester, "A", "dee", 10, 10).status() == 201

    expect dee.get("/tickets").int_at("items.size") == 1
    expect dee.get("/tickets/10").text_at("crew") == "dee"
    expect dee.get("/tickets/1").body == dee.get("/tickets/99").body
    expect dee.get("/tickets/1").status() == 404
    expect team.scaler.get("/tickets/1").text_at("crew") == "cal"
  })
}
