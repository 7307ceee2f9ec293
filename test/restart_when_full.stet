// Fills the built server as far as any request can, and starts it again with the same limit.
import web
import ./built_server { admin, call, kill, send, start_with, stop }
import ./busy_mill { Mill, limited_to, open_mill }

// A full server still saves a revocation's idempotency key, until its reserve is gone too.
fn use_up_the_reserve(round: Int) {
  var sent = 0
  loop {
    keyed = web.Client { ..admin(), headers: [("idempotency-key", "{round}-{sent}")] }
    status = send(keyed, "DELETE", "/users/cal/token", "").status
    if status == 507 { return }
    if status != 200 { panic("a revocation got {status}") }
    sent += 1
  }
}

fn figures(mill: Mill) -> List<List<u8>> {
  paths: List<Url> = ["/permits/P0/statement", "/permits/P0/crews/cal/pay", "/permits/P0/loads"]
  paths.map(path => {
    reply = send(mill.forester, "GET", path, "")
    if reply.status != 200 { panic("a read got {reply.status}") }
    reply.body
  })
}

fn restart_full(permits: Int) {
  limits = limited_to("64M", "{permits}-permits")
  var server = start_with(limits)
  var mill = open_mill(permits, species: 50)
  rates = `{"rates":{"s0":20},"overrun_percent":50}`
  _ = call(mill.forester, "PUT", "/permits/P0/crews/cal/rates", rates, 201)
  mill.fill()
  before = figures(mill)

  // A start frees a little memory, so each round saves some more.
  for round in 0..4 {
    if round % 2 == 0 { kill(server) } else { stop(server) }
    server = start_with(limits)
    if figures(mill) != before { panic("a restart changed a figure") }
    _ = call(admin(), "DELETE", "/users/sam/token", "", 200)
    use_up_the_reserve(round)
  }

  kill(server)
}

fn main() {
  for permits in [8, 400] { restart_full(permits) }
}
