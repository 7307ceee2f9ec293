// Tests that cover every route at once.
import server/access_test { Customer }
import server/request_search
import server/scenarios { anonymous }
import ./scenes {
  add_user, admin, cancel_advance, cancel_load, haul, issue_block, move_load, pay_advance, refusal,
  scale, send_handover, set_rates, set_up, settle_permit, void_range, with_server,
}

with scenarios

const roles_by_route: List<(Text, Text, Text)> = [
  ("GET", "/users", "admin"),
  ("POST", "/users", "admin"),
  ("POST", "/users/nobody/token", "admin"),
  ("DELETE", "/users/nobody/token", "admin"),
  ("GET", "/permits", "forester"),
  ("POST", "/permits", "forester"),
  ("GET", "/permits/A", "forester"),
  ("GET", "/permits/A/statement", "forester"),
  ("GET", "/permits/A/tickets", "forester"),
  ("GET", "/permits/A/loads", "forester"),
  ("POST", "/permits/A/blocks", "forester"),
  ("POST", "/permits/A/voids", "forester"),
  ("POST", "/permits/A/handovers", "forester"),
  ("POST", "/permits/A/settle", "forester"),
  ("PUT", "/permits/A/crews/cal/rates", "forester"),
  ("PUT", "/permits/A/crews/cal/advances/CH-1", "forester"),
  ("POST", "/permits/A/crews/cal/advances/CH-1/cancel", "forester"),
  ("GET", "/permits/A/crews/cal/pay", "forester crew"),
  ("GET", "/tickets", "crew"),
  ("GET", "/tickets/1", "forester crew scaler"),
  ("GET", "/loads/L1", "forester crew scaler"),
  ("PUT", "/loads/L1", "crew"),
  ("PUT", "/loads/L1/scale", "scaler"),
  ("POST", "/loads/L1/move", "forester scaler"),
  ("POST", "/loads/L1/cancel", "forester"),
]

test "each route is open to just its roles" {
  with_server(() => {
    team = set_up()
    clients = [
      ("admin", admin()),
      ("forester", team.forester),
      ("crew", team.crew),
      ("scaler", team.scaler),
    ]
    for (method, path, roles) in roles_by_route {
      expect anonymous().call(method, path, "").status() == 401
      for (role, client) in clients {
        reply = client.call(method, path, "")
        if roles.contains(role) {
          expect reply.status() is not (401 | 403)
        } else {
          expect refusal(reply) == "403 wrong_role"
        }
      }
    }
  })
}

// A crew, with a permit that passes through every state. Foresters and scalers serve every crew.
fn set_up_crew(name: Str) -> Customer {
  crew = add_user(name, "crew")
  (forester, scaler) =
    (add_user("{name}-forester", "forester"), add_user("{name}-scaler", "scaler"))
  first = if name == access_test.names[0] { 1_000_001 } else { 2_000_001 }

  for id in [name, "{name}-settled"] {
    expect forester.post("/permits", `{"id":"` + id + `","allowed":{"pine":40}}`).status() == 201
  }

  expect settle_permit(forester, "{name}-settled").status() == 200
  expect issue_block(forester, name, name, first, first + 5).status() == 201
  expect void_range(forester, name, first + 3, first + 3).status() == 204
  for load in ["{name}-1", "{name}-2", "{name}-3"] {
    expect haul(crew, load, first).status() == 201
    expect scale(scaler, load, first, `{"pine":30,"fir":1}`).status() == 201
  }

  expect move_load(forester, "{name}-2", first, first + 1).status() == 200
  expect move_load(forester, "{name}-2", first + 1, first + 2).status() == 200
  expect move_load(forester, "{name}-2", first + 2, first + 1).status() == 200
  expect cancel_load(forester, "{name}-3").status() == 200
  expect scale(scaler, "{name}-4", first, `{"pine":30}`).status() == 201
  expect move_load(scaler, "{name}-4", first, first + 4).status() == 200
  relief = "{name}-relief"
  _ = add_user(relief, "crew")
  expect send_handover(forester, name, name, relief, first + 5, first + 5).status() == 204
  expect send_handover(forester, name, relief, name, first + 5, first + 5).status() == 204
  for rates in [
    `{"revision":1,"rates":{"pine":18.5}}`,
    `{"revision":2,"rates":{"pine":19,"fir":21},"other_rate":10,"overrun_percent":50}`,
  ] {
    expect set_rates(forester, name, name, rates).status() == 201
  }

  for id in ["{name}-kept", "{name}-stopped"] {
    expect pay_advance(forester, name, name, id, "100").status() == 201
  }

  expect cancel_advance(forester, name, name, "{name}-stopped").status() == 200
  Customer {
    people: [crew],
    staff: [forester, scaler, admin()],
    staff_only: [
      "/users/*",
      "/permits/* except /permits/:id/crews/:crew/pay",
      "/loads/:id/scale",
      "/loads/:id/move",
      "/loads/:id/cancel",
    ],
  }
}

test "each route keeps crews apart" {
  set_time_limit(5m)
  access_test.run(with_server, set_up_crew)
}

test "no sequence of requests breaks a rule or gets a 500" (seed: request_search.Seed) {
  request_search.run(with_server, seed, set_up_crew)
}
