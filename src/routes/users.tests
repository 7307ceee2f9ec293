import server/scenarios { anonymous, kill, start }
import ../scenes { add_user, admin, refusal, with_server }

with scenarios

test "only the administrator adds users" {
  with_server(() => {
    body = `{"name":"bo","role":"scaler"}`
    expect anonymous().post("/users", body).status() == 401
    expect anonymous().with_header("authorization", "Bearer a-guess").post("/users", body).status()
      == 401
    expect refusal(add_user("ann", "forester").post("/users", body)) == "403 wrong_role"
    expect admin().post("/users", body).status() == 201
  })
}

test "a name is used once, even after a crash" {
  with_server(() => {
    _ = add_user("ann", "forester")
    kill()
    start([])
    expect refusal(admin().post("/users", `{"name":"ann","role":"crew"}`)) == "409 name_taken"
  })
}

test "no user can have the administrator's name or role" {
  with_server(() => {
    expect admin().post("/users", `{"name":"ADMIN_TOKEN","role":"crew"}`).status() == 400
    expect admin().post("/users", `{"name":"ann","role":"admin"}`).status() == 400
  })
}

test "a token stops working once it's replaced or revoked" {
  with_server(() => {
    ann = add_user("ann", "forester")
    renewed = ann.with_login(admin().post("/users/ann/token", ""), token_at: "token")
    expect ann.get("/users").status() == 401
    expect renewed.get("/users").status() == 403  // She's known, but isn't the administrator.

    expect admin().delete("/users/ann/token").status() == 200
    expect renewed.get("/users").status() == 401
    expect admin().delete("/users/nobody/token").status() == 404
  })
}

test "users are listed in pages, without their tokens" {
  with_server(() => {
    _ = add_user("bo", "crew")
    _ = add_user("ann", "forester")
    first = admin().get("/users?limit=1")
    expect first.json_at("items") == `[{"name":"ann","role":"forester","has_token":true}]`
    second = admin().get("/users?limit=1&from={first.text_at("next")}")
    expect second.body == `{"items":[{"name":"bo","role":"crew","has_token":true}],"next":null}`
  })
}
