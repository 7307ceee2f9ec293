import server/scenarios
import ./scenes {
  add_dee, cancel_load, haul, issue_block, listed_loads, move_load, scale, set_up,
  unreported_and_canceled, with_server,
}

with scenarios

test "a statement has each crew's measured loads, as last corrected" {
  with_server(() => {
    team = set_up()
    _ = add_dee(team, "A", 4, 5)
    for (id, ticket) in [("L1", 1), ("L2", 2), ("L4", 4), ("L5", 5)] {
      expect scale(team.scaler, id, ticket, `{"pine":10}`).status() == 201
    }

    expect scale(team.scaler, "L2", 2, `{"pine":8,"fir":2.5}`, revision: 2).status() == 201
    expect haul(team.crew, "L3", 3).status() == 201
    expect cancel_load(team.forester, "L5").status() == 200

    report = team.forester.get("/permits/A/statement")
    expect report.json_at("permit") == team.forester.get("/permits/A").body
    expect report.json_at("crews.cal") == `{"loads":2,"volumes":{"pine":18.000,"fir":2.500}}`
    expect report.json_at("crews.dee") == `{"loads":1,"volumes":{"pine":10.000}}`
    expect team.forester.get("/permits/missing/statement").status() == 404
  })
}

test "a statement leaves out a species that a crew has delivered none of" {
  with_server(() => {
    team = set_up()
    expect scale(team.scaler, "L1", 1, `{"pine":10,"fir":0,"oak":0}`).status() == 201
    expect scale(team.scaler, "L2", 2, `{"pine":0,"elm":0}`).status() == 201
    expect team.forester.get("/permits/A/statement").json_at("crews.cal")
      == `{"loads":2,"volumes":{"pine":10.000}}`
  })
}

test "a statement counts the unreported and the canceled loads, and filters list them" {
  with_server(() => {
    team = set_up()
    fay = team.forester
    expect issue_block(fay, "B", "cal", 10, 10).status() == 201
    for id in ["B1", "B2"] {
      expect scale(team.scaler, id, 10, `{"pine":60}`).status() == 201
    }

    // U stands for unreported, R for reported and C for canceled. R2 and C3 aren't measured.
    for id in ["U1", "U2", "U3", "R1", "C1", "C2", "C4"] {
      expect scale(team.scaler, id, 1, `{"pine":60}`).status() == 201
    }

    for id in ["R1", "R2", "C2", "C3"] { expect haul(team.crew, id, 1).status() == 201 }
    for id in ["B2", "C1", "C2", "C3", "C4"] { expect cancel_load(fay, id).status() == 200 }

    report = fay.get("/permits/A/statement")
    expect report.int_at("unreported_loads") == 3 and report.int_at("canceled_loads") == 4
    expect report.json_at("crews.cal") == `{"loads":4,"volumes":{"pine":240.000}}`

    expect listed_loads(fay, "A", "only_unreported=true") == ["U1", "U2", "U3"]
    expect listed_loads(fay, "A", "only_canceled=true") == ["C1", "C2", "C3", "C4"]
    expect listed_loads(fay, "A", "only_unreported=true&only_overruns=true") == ["U2", "U3"]
    expect listed_loads(fay, "A", "only_canceled=true&only_overruns=true").is_empty()
    expect listed_loads(fay, "A", "only_canceled=true&only_unreported=true").is_empty()
    expect listed_loads(fay, "A", "only_canceled=false&only_unreported=false").size == 9
    expect fay.get("/permits/A/loads?only_unreported=true").json_at("items.1")
      == fay.get("/loads/U2").body
  })
}

test "a load that has been moved is unreported until its crew reports it" {
  with_server(() => {
    team = set_up()
    expect scale(team.scaler, "L1", 3, `{"pine":30}`).status() == 201
    expect move_load(team.scaler, "L1", 3, 1).status() == 200
    expect unreported_and_canceled(team, "A") == (1, 0)
    expect listed_loads(team.forester, "A", "only_unreported=true") == ["L1"]

    expect haul(team.crew, "L1", 1).status() == 201
    expect unreported_and_canceled(team, "A") == (0, 0)
    expect listed_loads(team.forester, "A", "only_unreported=true").is_empty()
  })
}
