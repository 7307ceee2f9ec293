import tasks
import server/scenarios
import ./scenes {
  add_dee, add_user, cancel_load, expect_refusal, haul, issue_block, move_load, refusal, scale,
  send_handover, set_up, ticket_status, used, with_server,
}

with scenarios

test "a load comes off the permit once, however often it's resent" {
  with_server(() => {
    team = set_up()
    expect haul(team.crew, "L1", 1).status() == 201
    expect scale(team.scaler, "L1", 1, `{"pine":30.25,"fir":5}`).status() == 201
    expect scale(team.scaler, "L1", 1, `{"fir":5.0,"pine":30.250}`).status() == 200
    expect scale(add_user("sue", "scaler"), "L1", 1, `{"pine":30.25,"fir":5}`).status() == 200

    expect team.forester.get("/permits/A").json_at("species.pine")
      == `{"allowed":100.000,"used":30.250,"remaining":69.750}`
    expect used(team, "A", "fir") == "5.000" and used(team, "B", "pine") == "0.000"
    expect ticket_status(team, 1) == "measured"
  })
}

test "a correction replaces the volumes, and a late resend doesn't undo it" {
  with_server(() => {
    team = set_up()
    expect scale(team.scaler, "L1", 1, `{"pine":30,"fri":5}`).status() == 201
    expect scale(team.scaler, "L1", 1, `{"pine":28,"fir":5}`, revision: 2).status() == 201

    late = scale(team.scaler, "L1", 1, `{"pine":30,"fri":5}`)
    expect late.status() == 200 and late.int_at("revision") == 2
    expect late.json_at("measurements.0.volumes.pine") == "30.000"
    expect used(team, "A", "pine") == "28.000" and used(team, "A", "fir") == "5.000"
    expect not team.forester.get("/permits/A").contains("fri")
  })
}

test "an entry that's neither a resend nor the next revision is refused" {
  with_server(() => {
    team = set_up()
    sam = team.scaler
    expect refusal(scale(sam, "L1", 1, `{"pine":30}`, revision: 2)) == "409 wrong_revision"
    expect scale(sam, "L1", 1, `{"pine":30}`).status() == 201
    expect refusal(scale(sam, "L1", 1, `{"pine":31}`)) == "409 wrong_revision"
    expect refusal(scale(sam, "L1", 1, `{"pine":31}`, revision: 3)) == "409 wrong_revision"
    expect refusal(scale(sam, "L1", 2, `{"pine":30}`)) == "409 wrong_ticket"
    expect refusal(scale(sam, "L2", 99, `{"pine":30}`)) == "422 unknown_ticket"
    for volumes in [`{}`, `{"pine":-1}`, `{"pine":10000.001}`, `{"pine":1,"pine":1}`] {
      expect scale(sam, "L2", 2, volumes).status() == 400
    }

    for revision in [0, 101] {
      expect scale(sam, "L1", 1, `{"pine":31}`, revision).status() == 400
    }

    expect used(team, "A", "pine") == "30.000"
  })
}

test "a refusal names a load's next revision, until all 100 are used" {
  with_server(() => {
    team = set_up()
    (sam, forty, other) = (team.scaler, `{"pine":40}`, `{"pine":41}`)
    for revision in 1..=99 { expect scale(sam, "L1", 1, forty, revision).status() == 201 }
    refused = scale(sam, "L1", 1, other, revision: 99)
    expect refusal(refused) == "409 wrong_revision"
    expect refused.text_at("message")
      == "The next revision of this load is 100. If this is another truck, give it another id."

    for status in [201, 200] {
      expect scale(sam, "L1", 1, forty, revision: 100).status() == status
    }

    for revision in [100, 1] {
      reply = scale(sam, "L1", 1, other, revision)
      expect refusal(reply) == "409 wrong_revision"
      expect reply.text_at("message")
        == "All 100 revisions of this load are used. If this is another truck, give it another id."
    }

    expect scale(sam, "L1", 1, other, revision: 101).status() == 400
    expect used(team, "A", "pine") == "40.000"
  })
}

test "a scaler who mistyped a number is told to move the load, and not to enter it again" {
  with_server(() => {
    team = set_up()
    expect scale(team.scaler, "L1", 3, `{"pine":30}`).status() == 201
    for revision in 1..=2 {
      reply = scale(team.scaler, "L1", 1, `{"pine":30}`, revision)
      expect refusal(reply) == "409 wrong_ticket"
      expect reply.text_at("message")
        == "That load is on ticket 3. If this is the same truck, the load has to be moved. A new id is only for another truck."
    }

    expect used(team, "A", "pine") == "30.000"
  })
}

test "an entry with a number that its load has never been on is told where the load is now" {
  with_server(() => {
    team = set_up()
    expect haul(team.crew, "L1", 1).status() == 201
    expect move_load(team.forester, "L1", 1, 2).status() == 200
    if each(false, true) { expect cancel_load(team.forester, "L1").status() == 200 }

    before = team.forester.get("/loads/L1").body
    for number in [3, 99] {
      reply = scale(team.scaler, "L1", number, `{"pine":30}`)
      expect refusal(reply) == "409 wrong_ticket" and reply.contains("is on ticket 2.")
    }

    expect team.forester.get("/loads/L1").body == before and used(team, "A", "pine") == "0.000"
  })
}

test "a load that's been moved to another crew is corrected only on its new number" {
  with_server(() => {
    team = set_up()
    (sam, _) = (team.scaler, add_dee(team, "A", 10, 10))
    expect scale(sam, "L1", 1, `{"pine":5}`).status() == 201
    expect move_load(team.forester, "L1", 1, 10).status() == 200
    expect_refusal(scale(sam, "L1", 1, `{"pine":6}`, revision: 2), "409 wrong_ticket", 10)
    expect scale(sam, "L1", 10, `{"pine":6}`, revision: 2).status() == 201
  })
}

test "once a load's old number is handed over, only a resend may give it" {
  with_server(() => {
    (team, _) = (set_up(), add_user("dee", "crew"))
    (fay, sam, cal) = (team.forester, team.scaler, team.crew)
    expect haul(cal, "L1", 1).status() == 201 and move_load(fay, "L1", 1, 2).status() == 200
    expect scale(sam, "L1", 1, `{"pine":40}`).status() == 201
    expect send_handover(fay, "A", "cal", "dee", 1, 1).status() == 204
    expect scale(sam, "L1", 1, `{"pine":40}`).status() == 200
    expect_refusal(scale(sam, "L1", 1, `{"pine":30}`, revision: 2), "409 wrong_ticket", 2)
    expect scale(sam, "L1", 2, `{"pine":30}`, revision: 2).status() == 201

    expect issue_block(fay, "A", "cal", 4, 4).status() == 201
    expect haul(cal, "L2", 3).status() == 201 and move_load(fay, "L2", 3, 4).status() == 200
    expect send_handover(fay, "A", "cal", "dee", 3, 3).status() == 204
    refused = scale(sam, "L2", 3, `{"pine":40}`)
    expect_refusal(refused, "409 wrong_ticket", 4)
    expect refused.text_at("message").contains("If this is the same truck, give that number.")
    expect fay.get("/loads/L2").json_at("measurements") == "[]"
    expect used(team, "A", "pine") == "30.000"
  })
}

test "an entry on another crew's number gets any other refusal first" {
  with_server(() => {
    (team, _) = (set_up(), add_user("dee", "crew"))
    expect scale(team.scaler, "L1", 1, `{"pine":30}`).status() == 201
    expect move_load(team.forester, "L1", 1, 2).status() == 200
    expect send_handover(team.forester, "A", "cal", "dee", 1, 1).status() == 204

    expect refusal(scale(team.scaler, "L1", 1, `{"pine":31}`)) == "409 wrong_revision"
    expect cancel_load(team.forester, "L1").status() == 200
    expect refusal(scale(team.scaler, "L1", 1, `{"pine":31}`, revision: 2)) == "409 load_canceled"
  })
}

test "an entry on an old number that races its handover is either saved or refused" {
  with_server(() => {
    (team, _) = (set_up(), add_user("dee", "crew"))
    expect haul(team.crew, "L1", 1).status() == 201
    expect move_load(team.forester, "L1", 1, 2).status() == 200
    statuses = simulate(only: [], () => tasks.map_index(2, i => match i {
      0 => scale(team.scaler, "L1", 1, `{"pine":30}`).status()
      else => send_handover(team.forester, "A", "cal", "dee", 1, 1).status()
    }))

    expect statuses == if used(team, "A", "pine") == "0.000" { [409, 204] } else { [201, 204] }
  })
}

test "a crew may report a load after it's been measured" {
  with_server(() => {
    team = set_up()
    expect scale(team.scaler, "L1", 1, `{"pine":30}`).status() == 201
    expect haul(team.crew, "L1", 1).status() == 201
    expect ticket_status(team, 1) == "measured" and used(team, "A", "pine") == "30.000"
  })
}

test "of two corrections sent at once, one is saved and the other is refused" {
  with_server(() => {
    team = set_up()
    scalers = [team.scaler, add_user("sue", "scaler")]
    expect scale(team.scaler, "L1", 1, `{"pine":30}`).status() == 201
    statuses = simulate(only: [], () => tasks.map_index(2, i => {
      scale(scalers[i], "L1", 1, "\{\"pine\":{40 + i}}", revision: 2).status()
    }))

    expect statuses.sorted() == [201, 409]
    expect used(team, "A", "pine") == if statuses[0] == 201 { "40.000" } else { "41.000" }
  })
}

test "whatever fails, an acknowledged load is kept and a retry doesn't deduct it twice" {
  with_server(() => {
    team = set_up()
    replies =
      simulate(() => tasks.map_index(2, i => scale(team.scaler, "L{i}", i + 1, `{"pine":30}`)))

    for i, reply in replies {
      retry = scale(team.scaler, "L{i}", i + 1, `{"pine":30}`)
      if reply.end is :status(201) { expect retry.status() == 200 }
    }

    expect used(team, "A", "pine") == "60.000"
  })
}
