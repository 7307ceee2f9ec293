// Takes the built server through the largest permit that its limits allow, and checks that the
// account outlasts a kill. Tests of behavior, races and failures are the .tests files in src/.
import exec
import json
import tasks
import web
import ./built_server { add_user, call, every_species, start }

const block_size = 10_000
const ticket_count = 100_000
const load_count = 90_000  // The last block is voided.
const senders = 100

type Money = Decimal(2)

fn scale(scaler: web.Client, ticket: Int, revision: Int, volumes: Map<Text, Int>) -> json.Doc {
  entry = json.object().put("ticket", ticket).put("revision", revision).put("volumes", volumes)
  call(scaler, "PUT", "/loads/L{ticket}/scale", entry.finish(), 201)
}

// Gives the crew the most advances and revisions that it can have. One advance isn't canceled.
fn arrange_pay(forester: web.Client) {
  canceling = json.object().put("reason", "🌲".repeat(500)).finish()
  for i in 0..1_000 {
    _ = call(forester, "PUT", "/permits/A/crews/crew/advances/{i}", `{"amount":1000000000}`, 201)
    if i > 0 {
      _ = call(forester, "POST", "/permits/A/crews/crew/advances/{i}/cancel", canceling, 200)
    }
  }

  refused = call(forester, "POST", "/permits/A/settle", "", 409)
  if refused.at("unpriced").at("crew").decode<List<Text>>().size != 50 {
    panic("the refusal doesn't name every species")
  }

  // With no `other_rate`, settling has to look at every species of every load.
  for revision in 1..=100 {
    rates = json.object()
      .put("revision", revision)
      .put("rates", every_species(1_000 * revision))
      .put("overrun_percent", 50)
    _ = call(forester, "PUT", "/permits/A/crews/crew/rates", rates.finish(), 201)
  }
}

fn check_pay(figures: json.Node) {
  overrun = 1_000 + 30 * (load_count - 1)
  due = 50 * (1_000 * 100_000 + overrun * 50_000) - 1_000_000_000
  if figures.at("due").decode<Money>() != Money(due) { panic("the crew isn't due {due}") }
}

fn main() {
  var server = start()
  (forester, scaler, crew) = (add_user("forester"), add_user("scaler"), add_user("crew"))
  permit = json.object().put("id", "A").put("allowed", every_species(1_000)).finish()
  _ = call(forester, "POST", "/permits", permit, 201)

  for first in 1..=ticket_count + 1 by block_size {
    block =
      json.object().put("crew", "crew").put("first", first).put("last", first + block_size - 1)
    _ = call(
      forester,
      "POST",
      "/permits/A/blocks",
      block.finish(),
      if first > ticket_count { 409 } else { 201 },
    )
  }

  refused = call(forester, "POST", "/permits/A/settle", "", 409)
  if refused.at("tickets").at("unaccounted").decode<List<Int>>().size != ticket_count {
    panic("the refusal doesn't name every ticket")
  }

  voiding = json.object()
    .put("first", load_count + 1)
    .put("last", ticket_count)
    .put("reason", "🌲".repeat(500))
  _ = call(forester, "POST", "/permits/A/voids", voiding.finish(), 204)

  // The first load gets the largest record that a load can have.
  for revision in 1..100 { _ = scale(scaler, 1, revision, every_species(10_000)) }
  for i in 0..=100 {
    reason = "🌲".repeat(497) + i.zero_pad(3)
    moving = json.object().put("from", 1 + i % 2).put("to", 2 - i % 2).put("reason", reason)
    _ = call(scaler, "POST", "/loads/L1/move", moving.finish(), if i < 100 { 200 } else { 409 })
  }

  // Nearly all of these overrun the permit, which is the most work for the flags.
  _ = tasks.map_index(senders, sender => {
    volumes = every_species(30)
    for ticket in 2 + sender..=load_count by senders { _ = scale(scaler, ticket, 1, volumes) }
  })

  _ = scale(scaler, 1, 100, every_species(2_000))
  arrange_pay(forester)
  _ = call(forester, "POST", "/permits/A/settle", "", 200)

  _ = exec.stop(server, :kill, 0s)
  server = start()
  _ = call(forester, "GET", "/permits/A/loads?only_overruns=true&limit=1000", "", 200)
  _ = call(forester, "GET", "/permits/A/loads?only_unreported=true&limit=1000", "", 200)
  _ = call(forester, "GET", "/permits/A/loads?only_unreported=true&only_canceled=true", "", 200)
  _ = call(forester, "GET", "/permits/A/tickets?limit=1000", "", 200)
  statement = call(forester, "GET", "/permits/A/statement", "", 200)
  used = statement.at("permit").at("species").at("pine").at("used").float()
  if used != F64(2_000 + 30 * (load_count - 1)) { panic("the permit has used {used} of pine") }
  if statement.at("crews").at("crew").at("loads").int() != load_count { panic("a load is lost") }
  if statement.at("unreported_loads").int() != load_count {
    panic("a load isn't counted as unreported")
  }

  if statement.at("permit").at("settled").at("by").text() != "forester" {
    panic("it isn't settled")
  }

  check_pay(statement.at("pay"))
  check_pay(call(crew, "GET", "/permits/A/crews/crew/pay", "", 200).root())

  if exec.stop(server, :term, 10s) is not :exited(0) { panic("the server didn't stop cleanly") }
}
