// Follows two permits through a scaler's mistyped numbers. Each step starts where the last ended.
import server/scenarios { TestClient }
import ./scenes {
  Team, add_user, admin, cancel_load, haul, issue_block, listed_loads, move_load, refusal, scale,
  settle_permit, ticket_status, used, void_range, with_server,
}

test "each truck is paid for once, though its number was mistyped" with scenarios {
  with_server(() => {
    fay = add_user("fay", "forester")
    team = Team { forester: fay, crew: add_user("cal", "crew"), scaler: add_user("sam", "scaler") }
    dee = add_user("dee", "crew")
    expect fay.post("/permits", `{"id":"A","allowed":{"pine":100}}`).status() == 201
    expect fay.post("/permits", `{"id":"B","allowed":{"pine":20}}`).status() == 201
    expect issue_block(fay, "A", "cal", 101, 103).status() == 201
    expect issue_block(fay, "B", "dee", 201, 202).status() == 201

    mistype_a_number(team, dee)
    move_to_the_right_number(team)
    report_the_moved_load(team)
    overrule_a_scalers_move(team)
    settle_without_a_canceled_load(team)
    use_up_a_loads_moves(team)
    turn_other_roles_away(team)
  })
}

fn mistype_a_number(team: Team, dee: TestClient) {
  expect scale(team.scaler, "D-77", 103, `{"pine":30}`).status() == 201
  for revision in 1..=2 {
    reply = scale(team.scaler, "D-77", 101, `{"pine":30}`, revision)
    expect refusal(reply) == "409 wrong_ticket"
    expect reply.text_at("message")
      == "That load is on ticket 103. If this is the same truck, the load has to be moved. A new id is only for another truck."
  }

  taken = haul(dee, "D-77", 201)
  expect refusal(taken) == "409 id_taken"
  expect taken.text_at("message")
    == "That id is in use. Ask a forester before giving this truck another."
  expect used(team, "A", "pine") == "30.000"
}

fn move_to_the_right_number(team: Team) {
  moved = move_load(team.scaler, "D-77", 103, 101, "Mistyped")
  expect moved.status() == 200 and moved.text_at("moves.0.decided.by") == "sam"
  expect ticket_status(team, 103) == "unused" and ticket_status(team, 101) == "measured"

  resent = scale(team.scaler, "D-77", 103, `{"pine":30}`)
  expect resent.status() == 200 and resent.int_at("ticket") == 101
  expect used(team, "A", "pine") == "30.000"
}

fn report_the_moved_load(team: Team) {
  expect unreported_and_canceled(team, "A") == (1, 0)
  expect listed_loads(team.forester, "A", "only_unreported=true") == ["D-77"]
  expect haul(team.crew, "D-77", 101).status() == 201
  expect unreported_and_canceled(team, "A") == (0, 0)
  expect listed_loads(team.forester, "A", "only_unreported=true").is_empty()

  resent = move_load(team.scaler, "D-77", 103, 101, "Mistyped")
  expect resent.status() == 200 and resent.int_at("moves.size") == 1
  refused = move_load(team.scaler, "D-77", 101, 102)
  expect refusal(refused) == "403 wrong_role" and refused.contains("Ask a forester")
}

fn overrule_a_scalers_move(team: Team) {
  sam = team.scaler
  expect scale(sam, "D-78", 102, `{"pine":25}`).status() == 201
  expect refusal(move_load(sam, "D-78", 102, 101)) == "409 ticket_in_use"
  moved = move_load(sam, "D-78", 102, 201)
  expect moved.status() == 200 and moved.json_at("overrun") == `{"pine":5.000}`
  expect used(team, "A", "pine") == "30.000" and used(team, "B", "pine") == "25.000"

  expect move_load(team.forester, "D-78", 201, 102).status() == 200
  expect refusal(move_load(sam, "D-78", 102, 201)) == "409 already_moved"
  expect refusal(move_load(sam, "D-78", 102, 103)) == "403 wrong_role"
  expect used(team, "A", "pine") == "55.000" and used(team, "B", "pine") == "0.000"
}

fn settle_without_a_canceled_load(team: Team) {
  fay = team.forester
  expect refusal(cancel_load(team.scaler, "D-78")) == "403 wrong_role"
  expect cancel_load(fay, "D-78").status() == 200
  expect void_range(fay, "A", 102, 103).status() == 204
  expect settle_permit(fay, "A").status() == 200

  expect fay.get("/permits/A/statement").json_at("crews")
    == `{"cal":{"loads":1,"volumes":{"pine":30.000}}}`
  expect unreported_and_canceled(team, "A") == (0, 1)
  expect listed_loads(fay, "A", "only_canceled=true") == ["D-78"]
  expect listed_loads(fay, "A", "only_canceled=true&only_unreported=true").is_empty()
}

fn use_up_a_loads_moves(team: Team) {
  (fay, sam) = (team.forester, team.scaler)
  expect scale(sam, "D-79", 201, `{"pine":1}`).status() == 201
  for i in 0..100 {
    expect move_load(sam, "D-79", 201 + i % 2, 202 - i % 2, "Move {i + 1}").status() == 200
  }

  for mover in [sam, fay] {
    expect refusal(move_load(mover, "D-79", 201, 202, "Move 101")) == "409 too_many_moves"
  }

  expect move_load(sam, "D-79", 202, 201, "Move 100").status() == 200
  expect scale(sam, "D-79", 201, `{"pine":2}`, revision: 2).status() == 201
  expect void_range(fay, "B", 202, 202).status() == 204
  expect settle_permit(fay, "B").status() == 200

  expect fay.get("/permits/B/statement").json_at("crews")
    == `{"dee":{"loads":1,"volumes":{"pine":2.000}}}`
  expect unreported_and_canceled(team, "B") == (1, 0)
}

fn turn_other_roles_away(team: Team) {
  expect refusal(admin().get("/loads/D-77")) == "403 wrong_role"
  for caller in [admin(), team.crew] {
    expect refusal(move_load(caller, "D-77", 101, 102)) == "403 wrong_role"
  }
}

fn unreported_and_canceled(team: Team, permit: Str) -> (Int, Int) {
  statement = team.forester.get("/permits/{permit}/statement")
  (statement.int_at("unreported_loads"), statement.int_at("canceled_loads"))
}
