// What one crew's replies can and can't show of another's work. README.md lists the same limits.
import server/scenarios { Reply, TestClient }
import server/two_worlds
import ./scenes {
  Team, add_dee, add_user, cancel_advance, cancel_load, haul, issue_block, move_load, pay_advance,
  pay_slip, set_rates, refusal, scale, send_handover, set_up, settle_permit, void_range,
  with_server,
}

with scenarios

// Everything that can happen to Cal's tickets and loads, on permit A.
fn work_for_cal(team: Team, volumes: Str) -> Reply {
  expect issue_block(team.forester, "A", "cal", 4, 5).status() == 201
  expect void_range(team.forester, "A", 3, 3).status() == 204
  for id in ["C1", "C2", "C3"] { expect scale(team.scaler, id, 1, volumes).status() == 201 }
  expect move_load(team.forester, "C2", 1, 2).status() == 200
  expect cancel_load(team.forester, "C3").status() == 200
  haul(team.crew, "C1", 1)
}

// When `two_worlds` makes up its own requests for either of these, it outgrows the test runner's
// limit on a message. So each scene sends them itself, by `try_advances`.
const record_route = "PUT /permits/:id/crews/:crew/advances/:advance"
const cancel_route = "POST /permits/:id/crews/:crew/advances/:advance/cancel"

fn try_advances(outsider: TestClient) {
  for crew in ["cal", "dee"] {
    for id in ["CH-1", "CH-2", "new"] {
      _ = (pay_advance(outsider, "A", crew, id, "5"), cancel_advance(outsider, "A", crew, id))
    }
  }
}

test "a crew can't tell that another has worked, unless they share a permit that's overrun" {
  set_time_limit(120s)
  (permit, volumes) = each(("A", `{"pine":10}`), ("B", `{"pine":90}`))
  two_worlds.run(
    with_server,
    worlds => {
      team = set_up()
      dee = add_dee(team, permit, 10, 11)
      _ = worlds.secretly(owner: team.crew, outsiders: [dee], () => work_for_cal(team, volumes))

      expect haul(dee, "D1", 10).status() == 201
      expect scale(team.scaler, "D1", 10, `{"pine":30}`).status() == 201
      for id in ["C1", "D1", "new"] {
        for number in 1..=6 { _ = haul(dee, id, number) }
      }

      _ = (haul(dee, "D1", 10), haul(dee, "D1", 11), haul(dee, "D2", 10))
      try_advances(dee)
      worlds.also_get(["/tickets?limit=1", "/tickets/4", "/loads/C1", "/loads/C2", "/loads/C3"])
    },
    // The next test shows why for a report. Other reports are compared above.
    except: ["PUT /loads/:id", record_route, cancel_route],
  )
}

test "a report shows that another crew's load id is in use, and nothing about that load" {
  with_server(() => {
    team = set_up()
    dee = add_dee(team, "A", 10, 11)
    expect work_for_cal(team, `{"pine":10}`).status() == 201
    expect issue_block(team.forester, "B", "cal", 20, 20).status() == 201
    expect scale(team.scaler, "settled", 20, `{"pine":10}`).status() == 201
    expect settle_permit(team.forester, "B").status() == 200
    expect scale(team.scaler, "mistyped", 10, `{"pine":10}`).status() == 201
    expect move_load(team.forester, "mistyped", 10, 4).status() == 200

    for id in ["C1", "C2", "C3", "settled", "mistyped"] {
      reply = haul(dee, id, 10)
      expect reply.status() == 409
      expect reply.body
        == `{"error":"id_taken","message":"That id is in use. Ask a forester before giving this truck another."}`
    }
  })
}

test "a crew's own overrun shows how much came off the permit before its load" {
  with_server(() => {
    team = set_up()
    dee = add_dee(team, "A", 10, 11)
    expect scale(team.scaler, "C1", 1, `{"pine":90}`).status() == 201
    expect scale(team.scaler, "D1", 10, `{"pine":30}`).status() == 201
    expect dee.get("/loads/D1").json_at("overrun.pine") == "20.000"
    expect scale(team.scaler, "C1", 1, `{"pine":83}`, revision: 2).status() == 201
    expect dee.get("/loads/D1").json_at("overrun.pine") == "13.000"
  })
}

test "an overrun doesn't show whose loads made up that total, or how many" {
  set_time_limit(120s)
  two_worlds.run(
    with_server,
    worlds => {
      team = set_up()
      dee = add_dee(team, "A", 10, 11)
      _ = add_user("eve", "crew")
      expect issue_block(team.forester, "A", "eve", 20, 20).status() == 201
      _ = worlds.secretly_either(
        owner: team.crew,
        outsiders: [dee],
        () => scale(team.scaler, "C1", 1, `{"pine":90}`),
        () => {
          expect scale(team.scaler, "E1", 20, `{"pine":50}`).status() == 201
          scale(team.scaler, "C1", 1, `{"pine":40,"oak":5}`)
        },
      )
      expect scale(team.scaler, "D1", 10, `{"pine":30}`).status() == 201
      expect haul(dee, "D1", 10).json_at("overrun") == `{"pine":20.000}`
      try_advances(dee)
    },
    except: ["PUT /loads/:id", record_route, cancel_route],
  )
}

test "a load that's moved to another crew is seen whole by that crew and by its reporter" {
  with_server(() => {
    team = set_up()
    dee = add_dee(team, "B", 10, 11)
    expect haul(team.crew, "L1", 1).status() == 201
    expect move_load(team.forester, "L1", 1, 10).status() == 200
    whole = scale(team.scaler, "L1", 10, `{"pine":130}`).body
    expect dee.get("/loads/L1").body == whole and team.crew.get("/loads/L1").body == whole
    expect dee.get("/tickets/1").status() == 404 and team.crew.get("/tickets/10").status() == 404
  })
}

test "a canceled load stays with its crew when its ticket is handed over" {
  with_server(() => {
    team = set_up()
    crews = [("cal", team.crew), ("dee", add_user("dee", "crew")), ("eve", add_user("eve", "crew"))]
    for (from, to) in [("cal", "dee"), ("dee", "eve"), ("eve", "dee")] {
      expect scale(team.scaler, from, 1, `{"pine":10}`).status() == 201
      expect cancel_load(team.forester, from).status() == 200
      expect send_handover(team.forester, "A", from, to, 1, 1).status() == 204
      expect cancel_load(team.forester, from).status() == 200
    }

    for (name, crew) in crews {
      for (id, _) in crews {
        expect crew.get("/loads/{id}").status() == if id == name { 200 } else { 404 }
      }
    }
  })
}

test "a crew that's handed a ticket can't tell what was once hauled on it" {
  set_time_limit(120s)
  two_worlds.run(
    with_server,
    worlds => {
      team = set_up()
      (fay, dee) = (team.forester, add_dee(team, "A", 10, 11))
      _ = worlds.secretly(owner: team.crew, outsiders: [dee], () => leave_ticket_1_unused(team))
      expect send_handover(fay, "A", "cal", "dee", 1, 1).status() == 204
      expect haul(dee, "D1", 1).status() == 201
      try_advances(dee)
      worlds.also_get(["/tickets/1", "/loads/C1", "/loads/C2"])
    },
    except: ["PUT /loads/:id", record_route, cancel_route],
  )
}

test "a crew that's handed a ticket can't get its earlier loads by repeating their reports" {
  with_server(() => {
    (team, dee) = (set_up(), add_user("dee", "crew"))
    expect leave_ticket_1_unused(team).status() == 200
    expect send_handover(team.forester, "A", "cal", "dee", 1, 1).status() == 204
    for id in ["C1", "C2"] { expect refusal(haul(dee, id, 1)) == "409 id_taken" }
  })
}

fn leave_ticket_1_unused(team: Team) -> Reply {
  for id in ["C1", "C2"] {
    expect haul(team.crew, id, 1).status() == 201
    expect scale(team.scaler, id, 1, `{"pine":10}`).status() == 201
  }

  expect move_load(team.forester, "C1", 1, 2).status() == 200
  cancel_load(team.forester, "C2")
}

test "only a crew that has had a ticket on a permit can learn that it's been settled" {
  with_server(() => {
    team = set_up()
    dee = add_dee(team, "B", 10, 11)
    expect void_range(team.forester, "B", 10, 11).status() == 204
    expect settle_permit(team.forester, "B").status() == 200
    expect refusal(haul(dee, "L1", 10)) == "409 permit_settled"
    expect refusal(haul(team.crew, "L1", 10)) == "422 unknown_ticket"
  })
}

test "neither another crew nor a scaler can tell that a crew has rates or advances" {
  set_time_limit(120s)
  two_worlds.run(
    with_server,
    worlds => {
      team = set_up()
      (fay, dee) = (team.forester, add_dee(team, "A", 10, 11))
      expect scale(team.scaler, "C1", 1, `{"pine":90}`).status() == 201
      _ = worlds.secretly(owner: team.crew, outsiders: [dee, team.scaler], () => {
        expect set_rates(fay, "A", "cal", `{"rates":{"pine":18},"other_rate":9}`).status() == 201
        for id in ["CH-1", "CH-2"] {
          expect pay_advance(fay, "A", "cal", id, "70").status() == 201
        }

        cancel_advance(fay, "A", "cal", "CH-2")
      })

      expect scale(team.scaler, "D1", 10, `{"pine":30,"oak":1}`).status() == 201
      expect set_rates(fay, "A", "dee", `{"rates":{"pine":17}}`).status() == 201
      expect pay_advance(fay, "A", "dee", "CH-1", "5").status() == 201
      expect haul(dee, "D1", 10).status() == 201
      expect move_load(team.scaler, "C1", 1, 11).status() == 200
      for outsider in [dee, team.scaler] {
        try_advances(outsider)
        for crew in ["cal", "dee"] { _ = pay_slip(outsider, "A", crew) }
      }
    },
    except: [record_route, cancel_route],
  )
}

test "another crew's slip gets the same 404 as one that doesn't exist" {
  with_server(() => {
    team = set_up()
    dee = add_dee(team, "A", 10, 11)
    missing = pay_slip(team.forester, "B", "cal")
    expect missing.status() == 404
    for (permit, crew) in [("A", "cal"), ("A", "nobody"), ("B", "dee"), ("missing", "dee")] {
      reply = pay_slip(dee, permit, crew)
      expect reply.status() == 404 and reply.body == missing.body
    }
  })
}
