// Restarts the built server with the memory limit that it had, once it has used up even the reserve
// that a full server keeps for revoking tokens. No figure may change.
import web
import ./built_server { admin, call, kill, limited_to, send, start_with, stop }
import ./mill { Mill, open_mill }
import ./traffic { open_permits }

// A full server still saves a revocation's idempotency key, until its reserve is gone too.
fn use_up_the_reserve(round: Int) {
  var sent = 0
  loop {
    keyed = web.Client { ..admin(), headers: [("idempotency-key", "{round}-{sent}")] }
    status = send(keyed, "DELETE", "/users/cal/token", "").status
    if status == 507 { return }
    if status != 200 { panic("a revocation got {status}") }
    sent += 1
  }
}

fn figures(mill: Mill) -> List<List<u8>> {
  paths: List<Url> = ["/permits/P0/statement", "/permits/P0/crews/cal/pay", "/permits/P0/loads"]
  paths.map(path => mill.read(path))
}

fn restart_full(permits: Int) {
  limits = limited_to("64M", "{permits}-permits")
  var server = start_with(limits)
  mill = open_mill()
  var traffic = open_permits(mill, permits, species: 50)
  rates = `{"rates":{"s0":20},"overrun_percent":50}`
  _ = call(mill.forester, "PUT", "/permits/P0/crews/cal/rates", rates, 201)
  traffic.fill()
  before = figures(mill)

  // A start frees a little memory, so each round saves some more.
  for round in 0..4 {
    if round % 2 == 0 { kill(server) } else { stop(server) }
    server = start_with(limits)
    if figures(mill) != before { panic("a restart changed a figure") }
    _ = call(admin(), "DELETE", "/users/sam/token", "", 200)
    use_up_the_reserve(round)
  }

  kill(server)
}

fn main() {
  for permits in [8, 400] { restart_full(permits) }
}
