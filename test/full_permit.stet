// Takes the built server through the largest permit that its limits allow, and checks that the
// account outlasts a kill. Tests of behavior, races and failures are the .tests files in src/.
import json
import tasks
import web
import ./built_server { call, kill, start, stop }
import ./mill { block_size, every_species, open_mill }

const ticket_count = 100_000
const load_count = 90_000  // The last block is voided.
const senders = 100

type Money = Decimal(2)

// Gives the crew the most advances and revisions that it can have. One advance isn't canceled.
fn arrange_pay(forester: web.Client) {
  canceling = json.object().put("reason", "🌲".repeat(500)).finish()
  for i in 0..1_000 {
    _ = call(forester, "PUT", "/permits/A/crews/cal/advances/{i}", `{"amount":1000000000}`, 201)
    if i > 0 {
      _ = call(forester, "POST", "/permits/A/crews/cal/advances/{i}/cancel", canceling, 200)
    }
  }

  refused = call(forester, "POST", "/permits/A/settle", "", 409)
  if refused.at("unpriced").at("cal").decode<List<Text>>().size != 50 {
    panic("the refusal doesn't name every species")
  }

  // With no `other_rate`, settling has to look at every species of every load.
  for revision in 1..=100 {
    rates = json.object()
      .put("revision", revision)
      .put("rates", every_species(1_000 * revision))
      .put("overrun_percent", 50)
    _ = call(forester, "PUT", "/permits/A/crews/cal/rates", rates.finish(), 201)
  }
}

fn check_pay(figures: json.Node) {
  overrun = 1_000 + 30 * (load_count - 1)
  due = 50 * (1_000 * 100_000 + overrun * 50_000) - 1_000_000_000
  if figures.at("due").decode<Money>() != Money(due) { panic("the crew isn't due {due}") }
}

fn main() {
  var server = start()
  mill = open_mill()
  forester = mill.forester
  mill.open_permit("A", every_species(1_000), 1, ticket_count)
  mill.issue("A", "cal", ticket_count + 1, ticket_count + block_size, status: 409)

  refused = call(forester, "POST", "/permits/A/settle", "", 409)
  if refused.at("tickets").at("unaccounted").decode<List<Int>>().size != ticket_count {
    panic("the refusal doesn't name every ticket")
  }

  mill.void("A", load_count + 1, ticket_count)

  // The first load gets the largest record that a load can have.
  for revision in 1..100 { mill.scale("L1", 1, every_species(10_000), revision) }
  for i in 0..=100 {
    reason = "🌲".repeat(497) + i.zero_pad(3)
    moving = json.object().put("from", 1 + i % 2).put("to", 2 - i % 2).put("reason", reason)
    _ = call(
      mill.scaler,
      "POST",
      "/loads/L1/move",
      moving.finish(),
      if i < 100 { 200 } else { 409 },
    )
  }

  // Nearly all of these overrun the permit, which is the most work for the flags.
  _ = tasks.map_index(senders, sender => {
    volumes = every_species(30)
    for ticket in 2 + sender..=load_count by senders { mill.scale("L{ticket}", ticket, volumes) }
  })

  mill.scale("L1", 1, every_species(2_000), revision: 100)
  arrange_pay(forester)
  _ = call(forester, "POST", "/permits/A/settle", "", 200)

  kill(server)
  server = start()
  _ = call(forester, "GET", "/permits/A/loads?only_overruns=true&limit=1000", "", 200)
  _ = call(forester, "GET", "/permits/A/loads?only_unreported=true&limit=1000", "", 200)
  _ = call(forester, "GET", "/permits/A/loads?only_unreported=true&only_canceled=true", "", 200)
  _ = call(forester, "GET", "/permits/A/tickets?limit=1000", "", 200)
  statement = mill.statement("A")
  used = statement.at("permit").at("species").at("pine").at("used").float()
  if used != F64(2_000 + 30 * (load_count - 1)) { panic("the permit has used {used} of pine") }
  if statement.at("crews").at("cal").at("loads").int() != load_count { panic("a load is lost") }
  if statement.at("unreported_loads").int() != load_count {
    panic("a load isn't counted as unreported")
  }

  if statement.at("permit").at("settled").at("by").text() != "fay" { panic("it isn't settled") }

  check_pay(statement.at("pay"))
  check_pay(call(mill.crew, "GET", "/permits/A/crews/cal/pay", "", 200).root())
  stop(server)
}
