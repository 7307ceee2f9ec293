import server/scenarios
import ./scenes { add_user, cancel_load, haul, issue_block, scale, set_up, with_server }

with scenarios

test "a statement has each crew's measured loads, as last corrected" {
  with_server(() => {
    team = set_up()
    _ = add_user("dee", "crew")
    expect issue_block(team.forester, "A", "dee", 4, 5).status() == 201
    for (id, ticket) in [("L1", 1), ("L2", 2), ("L4", 4), ("L5", 5)] {
      expect scale(team.scaler, id, ticket, `{"pine":10}`).status() == 201
    }

    expect scale(team.scaler, "L2", 2, `{"pine":8,"fir":2.5}`, revision: 2).status() == 201
    expect haul(team.crew, "L3", 3).status() == 201
    expect cancel_load(team.forester, "L5").status() == 200

    report = team.forester.get("/permits/A/statement")
    expect report.json_at("permit") == team.forester.get("/permits/A").body
    expect report.json_at("crews.cal") == `{"loads":2,"volumes":{"pine":18.000,"fir":2.500}}`
    expect report.json_at("crews.dee") == `{"loads":1,"volumes":{"pine":10.000}}`
    expect team.forester.get("/permits/missing/statement").status() == 404
  })
}

test "a statement leaves out a species that a crew has delivered none of" {
  with_server(() => {
    team = set_up()
    expect scale(team.scaler, "L1", 1, `{"pine":10,"fir":0,"oak":0}`).status() == 201
    expect scale(team.scaler, "L2", 2, `{"pine":0,"elm":0}`).status() == 201
    expect team.forester.get("/permits/A/statement").json_at("crews.cal")
      == `{"loads":2,"volumes":{"pine":10.000}}`
  })
}
