// Steps that the scenes share. They run the real server on a simulated network, disk and clock.
import server/scenarios { Reply, TestClient, as_user }
import ./main as server

const admin_token = "the-administrators-token"

pub fn with_server(scene: fn()) {
  scenarios.run(server.main, settings: ["ADMIN_TOKEN={admin_token}"], scene)
}

pub fn admin() -> TestClient {
  as_user("admin").with_header("authorization", "Bearer {admin_token}")
}

pub fn add_user(name: Str, role: Str) -> TestClient {
  reply = admin().post("/users", `{"name":"` + name + `","role":"` + role + `"}`)
  as_user(name).with_login(reply, token_at: "token")
}

// A refusal's status and code, as in "409 name_taken".
pub fn refusal(reply: Reply) -> Text { "{reply.status()} {reply.text_at("error")}" }
