// Steps that the scenes share. They run the real server on a simulated network, disk and clock.
import json
import server/scenarios { Reply, TestClient, as_user }
import ./main as server

const admin_token = "the-administrators-token"

pub fn with_server(scene: fn()) {
  scenarios.run(server.main, settings: ["ADMIN_TOKEN={admin_token}"], scene)
}

pub fn admin() -> TestClient {
  as_user("admin").with_header("authorization", "Bearer {admin_token}")
}

pub fn add_user(name: Str, role: Str) -> TestClient {
  reply = admin().post("/users", `{"name":"` + name + `","role":"` + role + `"}`)
  as_user(name).with_login(reply, token_at: "token")
}

// A refusal's status and code, as in "409 name_taken".
pub fn refusal(reply: Reply) -> Text { "{reply.status()} {reply.text_at("error")}" }

// `naming` is the ticket or the revision that ends one of the message's sentences.
pub fn expect_refusal(reply: Reply, expected: Str, naming: Int) {
  expect refusal(reply) == expected and reply.text_at("message").contains(" {naming}.")
}

pub fn issue_block(forester: TestClient, permit: Str, crew: Str, first: Int, last: Int) -> Reply {
  block = json.object().put("crew", crew).put("first", first).put("last", last)
  forester.post("/permits/{permit}/blocks", block.finish())
}

pub data Team { forester: TestClient, crew: TestClient, scaler: TestClient }

fn add_team(a_allows: Str, b_allows: Str) -> Team {
  team = Team {
    forester: add_user("fay", "forester"),
    crew: add_user("cal", "crew"),
    scaler: add_user("sam", "scaler"),
  }

  for (id, allowed) in [("A", a_allows), ("B", b_allows)] {
    permit = "\{\"id\":\"{id}\",\"allowed\":{allowed}}"
    expect team.forester.post("/permits", permit).status() == 201
  }

  team
}

// Permits A and B each allow 100 of pine and 50 of fir. Cal's crew has tickets 1 to 3 on A.
pub fn set_up() -> Team {
  allowed = `{"pine":100,"fir":50}`
  team = add_team(allowed, allowed)
  expect issue_block(team.forester, "A", "cal", 1, 3).status() == 201
  team
}

// Adds Dee's crew, with these tickets.
pub fn add_dee(team: Team, permit: Str, first: Int, last: Int) -> TestClient {
  dee = add_user("dee", "crew")
  expect issue_block(team.forester, permit, "dee", first, last).status() == 201
  dee
}

// Permit A allows 64.5 of pine, which runs out just after its first subtotal. Cal's crew has its
// tickets 1 to 100 and Dee's 101 to 202, and L1 to L200 each have 1 of pine, on that number. Both
// crews earn 20, and half of that for an overrun. B allows 1, and Dee's crew has 203 to 205 on it.
pub fn set_up_overrun() -> (Team, TestClient) {
  team = add_team(`{"pine":64.5}`, `{"pine":1}`)
  (fay, dee) = (team.forester, add_dee(team, "A", 101, 202))
  expect issue_block(fay, "A", "cal", 1, 100).status() == 201
  expect issue_block(fay, "B", "dee", 203, 205).status() == 201
  for crew in ["cal", "dee"] {
    expect set_rates(fay, "A", crew, `{"rates":{"pine":20},"overrun_percent":50}`).status() == 201
  }

  for number in 1..=200 {
    expect scale(team.scaler, "L{number}", number, `{"pine":1}`).status() == 201
  }

  (team, dee)
}

pub fn haul(crew: TestClient, load: Str, ticket: Int) -> Reply {
  crew.put("/loads/{load}", json.object().put("ticket", ticket).put("truck", "T-1").finish())
}

pub fn ticket_status(team: Team, number: Int) -> Text {
  team.forester.get("/tickets/{number}").text_at("status")
}

pub fn scale(scaler: TestClient, load: Str, ticket: Int, volumes: Str, revision: Int = 1) -> Reply {
  entry = "\{\"ticket\":{ticket},\"revision\":{revision},\"volumes\":{volumes}}"
  scaler.put("/loads/{load}/scale", entry)
}

pub fn used(team: Team, permit: Str, species: Str) -> Text {
  team.forester.get("/permits/{permit}").json_at("species.{species}.used")
}

pub fn void_range(
  forester: TestClient,
  permit: Str,
  first: Int,
  last: Int,
  reason: Str = "unused",
) -> Reply {
  voiding = json.object().put("first", first).put("last", last).put("reason", reason)
  forester.post("/permits/{permit}/voids", voiding.finish())
}

pub fn send_handover(
  forester: TestClient,
  permit: Str,
  from: Str,
  to: Str,
  first: Int,
  last: Int,
) -> Reply {
  handing = json.object().put("from", from).put("to", to).put("first", first).put("last", last)
  forester.post("/permits/{permit}/handovers", handing.finish())
}

pub fn move_load(
  mover: TestClient,
  load: Str,
  source: Int,
  spare: Int,
  reason: Str = "wrong number",
) -> Reply {
  moving = json.object().put("from", source).put("to", spare).put("reason", reason)
  mover.post("/loads/{load}/move", moving.finish())
}

pub fn cancel_load(forester: TestClient, load: Str) -> Reply {
  forester.post("/loads/{load}/cancel", `{"reason":"entered twice"}`)
}

pub fn settle_permit(forester: TestClient, permit: Str) -> Reply {
  forester.post("/permits/{permit}/settle", "")
}

// The id of each of a permit's loads that a query lists, with its flags as JSON.
pub fn listed_flags(forester: TestClient, permit: Str, query: Str) -> List<(Text, Text)> {
  var found = List<(Text, Text)>(), cursor = ""
  loop {
    page = forester.get("/permits/{permit}/loads?from={cursor}&" + query)
    for at in 0..page.int_at("items.size") {
      found.push((page.text_at("items.{at}.id"), page.json_at("items.{at}.overrun")))
    }

    cursor = json.parse(page.body).at("next").opt_text() else return found
  }
}

// The ids of a permit's loads that pass a query's filters, read two to a page.
pub fn listed_loads(forester: TestClient, permit: Str, filters: Str) -> List<Text> {
  listed_flags(forester, permit, "limit=2&" + filters).map(((id, _)) => copy id)
}

// What `listed_flags` gives for the loads from L`first` to L`last`, if they all have these flags.
pub fn flagged_range(first: Int, last: Int, flags: Str) -> List<(Text, Text)> {
  List.filled_by(last - first + 1, at => ("L{first + at}", copy flags)).sorted()
}

// A statement's two counts.
pub fn unreported_and_canceled(team: Team, permit: Str) -> (Int, Int) {
  statement = team.forester.get("/permits/{permit}/statement")
  (statement.int_at("unreported_loads"), statement.int_at("canceled_loads"))
}

pub fn set_rates(forester: TestClient, permit: Str, crew: Str, body: Str) -> Reply {
  forester.put("/permits/{permit}/crews/{crew}/rates", body)
}

pub fn pay_advance(forester: TestClient, permit: Str, crew: Str, id: Str, amount: Str) -> Reply {
  forester.put("/permits/{permit}/crews/{crew}/advances/{id}", "\{\"amount\":{amount}}")
}

pub fn cancel_advance(
  forester: TestClient,
  permit: Str,
  crew: Str,
  id: Str,
  reason: Str = "Check stopped",
) -> Reply {
  canceling = json.object().put("reason", reason)
  forester.post("/permits/{permit}/crews/{crew}/advances/{id}/cancel", canceling.finish())
}

pub fn pay_slip(reader: TestClient, permit: Str, crew: Str) -> Reply {
  reader.get("/permits/{permit}/crews/{crew}/pay")
}

// What's earned, advanced and due, as in "30.00 - 10.00 = 20.00". `under` starts their paths.
pub fn figures(reply: Reply, under: Str = "") -> Text {
  (earned, advanced) = (reply.json_at("{under}earned"), reply.json_at("{under}advanced"))
  "{earned} - {advanced} = {reply.json_at("{under}due")}"
}
