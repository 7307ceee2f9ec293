// Steps that the scenes share. They run the real server on a simulated network, disk and clock.
import json
import server/scenarios { Reply, TestClient, as_user }
import ./main as server

const admin_token = "the-administrators-token"

pub fn with_server(scene: fn()) {
  scenarios.run(server.main, settings: ["ADMIN_TOKEN={admin_token}"], scene)
}

pub fn admin() -> TestClient {
  as_user("admin").with_header("authorization", "Bearer {admin_token}")
}

pub fn add_user(name: Str, role: Str) -> TestClient {
  reply = admin().post("/users", `{"name":"` + name + `","role":"` + role + `"}`)
  as_user(name).with_login(reply, token_at: "token")
}

// A refusal's status and code, as in "409 name_taken".
pub fn refusal(reply: Reply) -> Text { "{reply.status()} {reply.text_at("error")}" }

pub fn issue_block(forester: TestClient, permit: Str, crew: Str, first: Int, last: Int) -> Reply {
  block = json.object().put("crew", crew).put("first", first).put("last", last)
  forester.post("/permits/{permit}/blocks", block.finish())
}

pub data Team { forester: TestClient, crew: TestClient, scaler: TestClient }

// Permits A and B each allow 100 of pine and 50 of fir. Cal's crew has tickets 1 to 3 on A.
pub fn set_up() -> Team {
  team = Team {
    forester: add_user("fay", "forester"),
    crew: add_user("cal", "crew"),
    scaler: add_user("sam", "scaler"),
  }

  for id in ["A", "B"] {
    permit = `{"id":"` + id + `","allowed":{"pine":100,"fir":50}}`
    expect team.forester.post("/permits", permit).status() == 201
  }

  expect issue_block(team.forester, "A", "cal", 1, 3).status() == 201
  team
}

pub fn haul(crew: TestClient, load: Str, ticket: Int) -> Reply {
  crew.put("/loads/{load}", json.object().put("ticket", ticket).put("truck", "T-1").finish())
}

pub fn ticket_status(team: Team, number: Int) -> Text {
  team.forester.get("/tickets/{number}").text_at("status")
}

pub fn scale(scaler: TestClient, load: Str, ticket: Int, volumes: Str, revision: Int = 1) -> Reply {
  entry = "\{\"ticket\":{ticket},\"revision\":{revision},\"volumes\":{volumes}}"
  scaler.put("/loads/{load}/scale", entry)
}

pub fn used(team: Team, permit: Str, species: Str) -> Text {
  team.forester.get("/permits/{permit}").json_at("species.{species}.used")
}

pub fn void_range(
  forester: TestClient,
  permit: Str,
  first: Int,
  last: Int,
  reason: Str = "unused",
) -> Reply {
  voiding = json.object().put("first", first).put("last", last).put("reason", reason)
  forester.post("/permits/{permit}/voids", voiding.finish())
}

pub fn send_handover(
  forester: TestClient,
  permit: Str,
  from: Str,
  to: Str,
  first: Int,
  last: Int,
) -> Reply {
  handing = json.object().put("from", from).put("to", to).put("first", first).put("last", last)
  forester.post("/permits/{permit}/handovers", handing.finish())
}

pub fn move_load(
  mover: TestClient,
  load: Str,
  source: Int,
  spare: Int,
  reason: Str = "wrong number",
) -> Reply {
  moving = json.object().put("from", source).put("to", spare).put("reason", reason)
  mover.post("/loads/{load}/move", moving.finish())
}

pub fn cancel_load(forester: TestClient, load: Str) -> Reply {
  forester.post("/loads/{load}/cancel", `{"reason":"entered twice"}`)
}

pub fn settle_permit(forester: TestClient, permit: Str) -> Reply {
  forester.post("/permits/{permit}/settle", "")
}

// The ids of a permit's loads that pass a query's filters, read two to a page.
pub fn listed_loads(forester: TestClient, permit: Str, filters: Str) -> List<Text> {
  var ids = List<Text>(), cursor = ""
  loop {
    page = json.parse(forester.get("/permits/{permit}/loads?limit=2&from={cursor}&" + filters).body)
    for item in page.at("items").items() { ids.push(item.at("id").text()) }
    cursor = page.at("next").opt_text() else return ids
  }
}

pub fn set_rates(forester: TestClient, permit: Str, crew: Str, body: Str) -> Reply {
  forester.put("/permits/{permit}/crews/{crew}/rates", body)
}

pub fn pay_advance(forester: TestClient, permit: Str, crew: Str, id: Str, amount: Str) -> Reply {
  forester.put("/permits/{permit}/crews/{crew}/advances/{id}", "\{\"amount\":{amount}}")
}

pub fn cancel_advance(
  forester: TestClient,
  permit: Str,
  crew: Str,
  id: Str,
  reason: Str = "Check stopped",
) -> Reply {
  canceling = json.object().put("reason", reason)
  forester.post("/permits/{permit}/crews/{crew}/advances/{id}/cancel", canceling.finish())
}

pub fn pay_slip(reader: TestClient, permit: Str, crew: Str) -> Reply {
  reader.get("/permits/{permit}/crews/{crew}/pay")
}

// What's earned, advanced and due, as in "30.00 - 10.00 = 20.00". `under` starts their paths.
pub fn figures(reply: Reply, under: Str = "") -> Text {
  (earned, advanced) = (reply.json_at("{under}earned"), reply.json_at("{under}advanced"))
  "{earned} - {advanced} = {reply.json_at("{under}due")}"
}
