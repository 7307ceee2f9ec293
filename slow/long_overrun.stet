// Corrects, reports, moves and cancels the first load on a permit that 400,000 later ones have
// overrun. Each reply has that load's flags, so it counts back through every subtotal. It needs a
// few minutes and about 4 GB. After `stet build`, run this from the project's top:
//
//     DATA=$(mktemp -d) PROGRAM=tmp/main URL=http://127.0.0.1:8080 stet run slow/long_overrun.stet
import json
import tasks
import ../test/built_server { call, start, stop }
import ../test/mill { every_species, open_mill }

const ticket_count = 4_000
const loads_per_ticket = 100

fn main() {
  server = start()
  mill = open_mill()
  forester = mill.forester
  mill.open_permit("A", every_species(1_000), 1, ticket_count + 2)

  volumes = every_species(30)
  mill.scale("first", 1, volumes)
  _ = tasks.map_index(loads_per_ticket, sender => {
    for ticket in 3..ticket_count + 3 { mill.scale("L{ticket}-{sender}", ticket, volumes) }
  })

  corrected = mill.try_scale("first", 1, every_species(1_200), revision: 2)
  if corrected.status != 201 { panic("the correction got {corrected.status}") }
  if json.parse(corrected.body).at("overrun").at("pine").float() != 200.0 {
    panic("the flag is wrong")
  }

  for status in [201, 200] {
    _ = call(mill.crew, "PUT", "/loads/first", `{"ticket":1,"truck":"T-1"}`, status)
  }

  _ = call(forester, "POST", "/loads/first/move", `{"from":1,"to":2,"reason":"mistyped"}`, 200)
  _ = call(forester, "POST", "/loads/first/cancel", `{"reason":"entered twice"}`, 200)
  stop(server, time_limit: 60s)
}
