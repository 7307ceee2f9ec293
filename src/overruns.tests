import server/scenarios
import ./scenes { cancel_load, haul, scale, set_up, used, with_server }

with scenarios

test "a load is flagged with the part that doesn't fit, and is deducted in full" {
  with_server(() => {
    team = set_up()
    sam = team.scaler
    expect scale(sam, "C", 1, `{"pine":60,"fir":50}`).json_at("overrun") == `{}`
    expect scale(sam, "B", 2, `{"pine":40.001,"fir":0}`).json_at("overrun") == `{"pine":0.001}`
    expect scale(sam, "A", 3, `{"pine":7,"oak":2}`).json_at("overrun")
      == `{"pine":7.000,"oak":2.000}`

    expect used(team, "A", "pine") == "107.001"
    expect team.forester.get("/permits/A").json_at("species.oak")
      == `{"allowed":0.000,"used":2.000,"remaining":-2.000}`
    expect team.forester.get("/loads/C").json_at("overrun") == `{}`
    expect team.forester.get("/loads/B").json_at("overrun") == `{"pine":0.001}`
  })
}

test "correcting a load clears the flags that it caused" {
  with_server(() => {
    team = set_up()
    expect scale(team.scaler, "L1", 1, `{"pine":400}`).json_at("overrun.pine") == "300.000"
    expect scale(team.scaler, "L2", 2, `{"pine":30}`).json_at("overrun.pine") == "30.000"
    expect scale(team.scaler, "L1", 1, `{"pine":40}`, revision: 2).json_at("overrun") == `{}`
    expect team.forester.get("/loads/L2").json_at("overrun") == `{}`
  })
}

test "a corrected load keeps its place in the order" {
  with_server(() => {
    team = set_up()
    expect scale(team.scaler, "L1", 1, `{"pine":60}`).status() == 201
    expect scale(team.scaler, "L2", 2, `{"pine":40}`).status() == 201
    expect scale(team.scaler, "L1", 1, `{"pine":65}`, revision: 2).json_at("overrun") == `{}`
    expect team.forester.get("/loads/L2").json_at("overrun") == `{"pine":5.000}`
  })
}

test "a forester lists a permit's loads, or just those that overrun it" {
  with_server(() => {
    team = set_up()
    expect scale(team.scaler, "L1", 1, `{"pine":90}`).status() == 201
    expect scale(team.scaler, "L2", 2, `{"pine":30}`).status() == 201
    expect haul(team.crew, "L3", 3).status() == 201

    expect team.forester.get("/permits/A/loads").int_at("items.size") == 3
    expect team.forester.get("/permits/B/loads").int_at("items.size") == 0
    expect team.forester.get("/permits/missing/loads").status() == 404
    flagged = team.forester.get("/permits/A/loads?only_overruns=true")
    expect flagged.json_at("items") == "[{team.forester.get("/loads/L2").body}]"
  })
}

test "a load's flags are the same alone, on any page, and in the list of overruns" {
  with_server(() => {
    team = set_up()
    fay = team.forester

    // They arrive out of the order of their ids, and each species runs out at a different load.
    for (id, volumes) in [
      ("D", `{"pine":100,"fir":10}`),
      ("B", `{"fir":45}`),
      ("F", `{"pine":500}`),
      ("E", `{"pine":0}`),
      ("A", `{"pine":7,"oak":1}`),
      ("C", `{"pine":2,"fir":3}`),
    ] {
      expect scale(team.scaler, id, 1, volumes).status() == 201
    }

    expect cancel_load(fay, "F").status() == 200
    var cursor = ""
    for (id, overrun) in [
      ("A", `{"pine":7.000,"oak":1.000}`),
      ("B", `{"fir":5.000}`),
      ("C", `{"pine":2.000,"fir":3.000}`),
      ("D", `{}`),
      ("E", `{}`),
      ("F", `{}`),
    ] {
      alone = fay.get("/loads/{id}")
      page = fay.get("/permits/A/loads?limit=1&from={cursor}")
      expect alone.json_at("overrun") == overrun and page.json_at("items") == "[{alone.body}]"
      if id != "F" { cursor = page.text_at("next") }
    }

    flagged = ["A", "B", "C"].map(id => fay.get("/loads/{id}").body)
    expect fay.get("/permits/A/loads?only_overruns=true").json_at("items")
      == "[{flagged.join(",")}]"
  })
}
