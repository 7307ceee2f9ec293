import tasks
import server/scenarios
import ./scenes {
  add_dee, add_user, admin, cancel_load, haul, issue_block, move_load, refusal, scale, set_up,
  settle_permit, ticket_status, unreported_and_canceled, used, void_range, with_server,
}

with scenarios

test "two real loads on one number both count, and one is moved to a spare" {
  with_server(() => {
    team = set_up()
    for id in ["L1", "L2"] {
      expect scale(team.scaler, id, 1, `{"pine":30}`).status() == 201
    }

    expect ticket_status(team, 1) == "duplicated" and used(team, "A", "pine") == "60.000"

    for _ in 0..2 {
      expect move_load(team.forester, "L2", 1, 2).int_at("moves.size") == 1
    }

    expect ticket_status(team, 1) == "measured" and ticket_status(team, 2) == "measured"

    // The paper still has the old number, so entries that give it reach the same load.
    expect scale(team.scaler, "L2", 1, `{"pine":30}`).status() == 200
    expect scale(team.scaler, "L2", 1, `{"pine":31}`, revision: 2).int_at("ticket") == 2
    expect haul(team.crew, "L2", 1).int_at("ticket") == 2
    expect used(team, "A", "pine") == "61.000"
  })
}

test "a load moves only from its own ticket, and only to an unused one" {
  with_server(() => {
    team = set_up()
    fay = team.forester
    expect haul(team.crew, "L1", 1).status() == 201 and haul(team.crew, "L2", 2).status() == 201
    expect void_range(fay, "A", 3, 3).status() == 204

    for spare in 1..=3 {
      expect refusal(move_load(fay, "L1", 1, spare)) == "409 ticket_in_use"
    }

    expect refusal(move_load(fay, "L1", 1, 99)) == "422 unknown_ticket"
    expect move_load(fay, "missing", 1, 2).status() == 404

    expect issue_block(fay, "A", "cal", 4, 5).status() == 201
    expect move_load(fay, "L1", 1, 4).status() == 200 and move_load(fay, "L1", 4, 5).status() == 200
    expect refusal(move_load(fay, "L1", 1, 4)) == "409 wrong_ticket"
  })
}

test "a late resend doesn't undo a move back, but a new reason repeats the move" {
  with_server(() => {
    team = set_up()
    fay = team.forester
    expect issue_block(fay, "A", "cal", 4, 4).status() == 201
    expect haul(team.crew, "L1", 4).status() == 201
    expect move_load(fay, "L1", 4, 3).status() == 200

    // If this were acknowledged, there would be no record to know its resend by.
    expect refusal(move_load(fay, "L1", 4, 3, "a duplicate")) == "409 wrong_ticket"

    expect move_load(fay, "L1", 3, 4).status() == 200
    expect refusal(move_load(fay, "L1", 4, 3)) == "409 already_moved"
    expect fay.get("/loads/L1").int_at("ticket") == 4

    again = move_load(fay, "L1", 4, 3, "right the first time")
    expect again.int_at("ticket") == 3 and again.int_at("moves.size") == 3
  })
}

test "a load on a mistyped number takes its volumes to the right permit and crew" {
  with_server(() => {
    team = set_up()
    dee = add_dee(team, "B", 10, 10)
    expect scale(team.scaler, "L1", 1, `{"pine":30}`).status() == 201
    expect move_load(team.forester, "L1", 1, 10).text_at("permit") == "B"

    expect used(team, "A", "pine") == "0.000" and used(team, "B", "pine") == "30.000"
    expect ticket_status(team, 1) == "unused"
    expect team.crew.get("/loads/L1").status() == 404
    expect refusal(haul(team.crew, "L1", 1)) == "409 id_taken"
    expect haul(dee, "L1", 10).status() == 201
  })
}

test "a crew can still see and resend its report once the load is on another crew's ticket" {
  with_server(() => {
    team = set_up()
    _ = add_dee(team, "A", 10, 10)
    expect haul(team.crew, "L1", 1).status() == 201
    expect move_load(team.forester, "L1", 1, 10).status() == 200
    expect haul(team.crew, "L1", 1).status() == 200 and team.crew.get("/loads/L1").status() == 200
  })
}

test "a scaler may move a load off a mistyped number, until a crew reports it" {
  with_server(() => {
    team = set_up()
    sam = team.scaler
    expect scale(sam, "L1", 3, `{"pine":30}`).status() == 201
    moved = move_load(sam, "L1", 3, 1)
    expect moved.status() == 200 and moved.text_at("moves.0.decided.by") == "sam"
    expect ticket_status(team, 3) == "unused" and ticket_status(team, 1) == "measured"

    entered_again = scale(sam, "L1", 3, `{"pine":30}`)
    expect entered_again.status() == 200 and entered_again.int_at("ticket") == 1
    expect used(team, "A", "pine") == "30.000"

    expect haul(team.crew, "L1", 1).status() == 201
    resent = move_load(sam, "L1", 3, 1)
    expect resent.status() == 200 and resent.int_at("moves.size") == 1
    refused = move_load(sam, "L1", 1, 2)
    expect refusal(refused) == "403 wrong_role" and refused.contains("Ask a forester")
  })
}

test "a scaler can't move a load again once a forester has moved it back" {
  with_server(() => {
    team = set_up()
    (sam, _) = (team.scaler, add_dee(team, "B", 10, 10))
    expect scale(sam, "L1", 1, `{"pine":30}`).status() == 201
    expect scale(sam, "L2", 2, `{"pine":105}`).status() == 201
    expect refusal(move_load(sam, "L2", 2, 1)) == "409 ticket_in_use"
    moved = move_load(sam, "L2", 2, 10)
    expect moved.status() == 200 and moved.json_at("overrun") == `{"pine":5.000}`
    expect used(team, "A", "pine") == "30.000" and used(team, "B", "pine") == "105.000"

    expect move_load(team.forester, "L2", 10, 2).status() == 200
    expect refusal(move_load(sam, "L2", 2, 10)) == "409 already_moved"
    expect refusal(move_load(sam, "L2", 2, 3)) == "403 wrong_role"
    expect used(team, "A", "pine") == "135.000" and used(team, "B", "pine") == "0.000"
  })
}

test "a scaler may move a load that another scaler entered and moved" {
  with_server(() => {
    team = set_up()
    expect scale(team.scaler, "L1", 1, `{"pine":30}`).status() == 201
    expect move_load(team.scaler, "L1", 1, 2).status() == 200
    expect admin().delete("/users/sam/token").status() == 200

    sue = add_user("sue", "scaler")
    expect move_load(sue, "L1", 2, 3).text_at("moves.1.decided.by") == "sue"
    expect move_load(sue, "missing", 1, 2).status() == 404
  })
}

test "when a scaler's move races a crew's report, only the first is saved" {
  with_server(() => {
    team = set_up()
    _ = add_dee(team, "B", 10, 10)
    expect scale(team.scaler, "L1", 1, `{"pine":30}`).status() == 201
    statuses = simulate(only: [], () => tasks.map_index(2, i => {
      reply = if i == 0 { move_load(team.scaler, "L1", 1, 10) } else { haul(team.crew, "L1", 1) }
      reply.status()
    }))

    expect statuses == [200, 409] or statuses == [403, 201]
    (charged, spared) = if statuses[0] == 200 { ("B", "A") } else { ("A", "B") }
    expect used(team, charged, "pine") == "30.000" and used(team, spared, "pine") == "0.000"
  })
}

test "whatever fails, a move that a scaler and a forester both send is made once" {
  with_server(() => {
    team = set_up()
    movers = [team.scaler, team.forester]
    expect issue_block(team.forester, "B", "cal", 10, 10).status() == 201
    expect scale(team.scaler, "L1", 1, `{"pine":30}`).status() == 201
    _ = simulate(() => tasks.map_index(2, i => move_load(movers[i], "L1", 1, 10)))

    for mover in movers {
      expect move_load(mover, "L1", 1, 10).int_at("moves.size") == 1
    }

    expect used(team, "A", "pine") == "0.000" and used(team, "B", "pine") == "30.000"
  })
}

test "nobody moves a load after its hundredth move, but it can be corrected and settled" {
  with_server(() => {
    team = set_up()
    (fay, sam) = (team.forester, team.scaler)
    expect scale(sam, "L1", 1, `{"pine":1}`).status() == 201
    for i in 0..100 {
      expect move_load(sam, "L1", 1 + i % 2, 2 - i % 2, "move {i}").status() == 200
    }

    for mover in [sam, fay] {
      expect refusal(move_load(mover, "L1", 1, 2)) == "409 too_many_moves"
    }

    expect move_load(sam, "L1", 2, 1, "move 99").status() == 200
    expect scale(sam, "L1", 1, `{"pine":2}`, revision: 2).status() == 201
    expect void_range(fay, "A", 2, 3).status() == 204 and settle_permit(fay, "A").status() == 200

    expect fay.get("/permits/A/statement").json_at("crews")
      == `{"cal":{"loads":1,"volumes":{"pine":2.000}}}`
    expect unreported_and_canceled(team, "A") == (1, 0)
  })
}

test "a load with 100 moves keeps its other refusals, and can still be reported and canceled" {
  with_server(() => {
    team = set_up()
    fay = team.forester
    expect scale(team.scaler, "L1", 1, `{"pine":30}`).status() == 201
    for i in 0..100 {
      mover = if i < 50 { team.scaler } else { fay }
      expect move_load(mover, "L1", 1 + i % 2, 2 - i % 2, "move {i}").status() == 200
    }

    expect refusal(move_load(fay, "L1", 1, 2)) == "409 too_many_moves"
    expect refusal(move_load(team.scaler, "L1", 1, 2)) == "403 wrong_role"
    expect refusal(move_load(fay, "L1", 2, 3)) == "409 wrong_ticket"
    expect refusal(move_load(fay, "L1", 1, 2, "move 0")) == "409 already_moved"
    expect refusal(move_load(fay, "L1", 1, 1)) == "409 ticket_in_use"
    expect refusal(move_load(fay, "L1", 1, 99)) == "422 unknown_ticket"

    expect haul(team.crew, "L1", 1).status() == 201
    expect cancel_load(fay, "L1").status() == 200 and used(team, "A", "pine") == "0.000"
  })
}
