import server/scenarios
import ../scenes { add_user, refusal, with_server }

with scenarios

test "a forester sets up a permit, and its id is used once" {
  with_server(() => {
    fay = add_user("fay", "forester")
    expect fay.post("/permits", `{"id":"CP-1","allowed":{"pine":100.5,"fir":20}}`).status() == 201
    expect refusal(fay.post("/permits", `{"id":"CP-1","allowed":{"pine":1}}`)) == "409 id_taken"

    permit = fay.get("/permits/CP-1")
    expect permit.json_at("species.pine.allowed") == "100.500"
    expect permit.text_at("opened.by") == "fay"
    expect fay.get("/permits").json_at("items.0") == permit.body
    expect fay.get("/permits/CP-2").status() == 404
  })
}

test "a permit's allowances are checked" {
  with_server(() => {
    fay = add_user("fay", "forester")
    for allowed in [
      `{}`,
      `{"pine":-1}`,
      `{"pine":0.0001}`,
      `{"pine":1000000001}`,
      `{"Pine":1}`,
      `{"":1}`,
      `{"pine":1,"pine":2}`,
    ] {
      expect fay.post("/permits", `{"id":"CP-1","allowed":` + allowed + "}").status() == 400
    }
  })
}
