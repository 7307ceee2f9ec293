import server/scenarios { anonymous, kill, start }
import ../scenes { add_user, admin, refusal, with_server }

with scenarios

test "only the administrator adds users" {
  with_server(() => {
    body = `{"name":"bo","role":"scaler"}`
    expect anonymous().post("/users", body).status() == 401
    expect anonymous().with_header("authorization", "Bearer a-guess").post("/users", body).status()
      == 401
    expect refusal(add_user("ann", "forester").post("/users", body)) == "403 wrong_role"
    expect admin().post("/users", body).status() == 201
  })
}

test "a name is used once, even after a crash" {
  with_server(() => {
    _ = add_user("ann", "forester")
    kill()
    start([])
    expect refusal(admin().post("/users", `{"name":"ann","role":"crew"}`)) == "409 name_taken"
  })
}

test "no user can have the administrator's name or role" {
  with_server(() => {
    expect admin().post("/users", `{"name":"ADMIN_TOKEN","role":"crew"}`).status() == 400
    expect admin().post("/users", `{"name":"ann","role":"admin"}`).status() == 400
  })
}
