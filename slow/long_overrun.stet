// Changes the first load on a permit that 400,000 later ones have overrun, where finding its flags
// takes longer than a change to the store may. It needs a few minutes and about 4 GB. After
// `stet build`, run this from the project's top:
//
//     DATA=$(mktemp -d) PROGRAM=tmp/main URL=http://127.0.0.1:8080 stet run slow/long_overrun.stet
import exec
import json
import tasks
import ../test/built_server { add_user, call, every_species, start }

const ticket_count = 4_000
const loads_per_ticket = 100

fn entry(ticket: Int, revision: Int, volume: Int) -> Text {
  json.object()
    .put("ticket", ticket)
    .put("revision", revision)
    .put("volumes", every_species(volume))
    .finish()
}

fn main() {
  server = start()
  (forester, scaler, crew) = (add_user("forester"), add_user("scaler"), add_user("crew"))
  permit = json.object().put("id", "A").put("allowed", every_species(1_000)).finish()
  _ = call(forester, "POST", "/permits", permit, 201)
  block = json.object().put("crew", "crew").put("first", 1).put("last", ticket_count + 2)
  _ = call(forester, "POST", "/permits/A/blocks", block.finish(), 201)

  _ = call(scaler, "PUT", "/loads/first/scale", entry(1, 1, 30), 201)
  _ = tasks.map_index(loads_per_ticket, sender => {
    for ticket in 3..ticket_count + 3 {
      _ = call(scaler, "PUT", "/loads/L{ticket}-{sender}/scale", entry(ticket, 1, 30), 201)
    }
  })

  corrected = call(scaler, "PUT", "/loads/first/scale", entry(1, 2, 1_200), 201)
  if corrected.at("overrun").at("pine").float() != 200.0 { panic("the flag is wrong") }
  for status in [201, 200] {
    _ = call(crew, "PUT", "/loads/first", `{"ticket":1,"truck":"T-1"}`, status)
  }

  _ = call(forester, "POST", "/loads/first/move", `{"from":1,"to":2,"reason":"mistyped"}`, 200)
  _ = call(forester, "POST", "/loads/first/cancel", `{"reason":"entered twice"}`, 200)
  if exec.stop(server, :term, 60s) is not :exited(0) { panic("the server didn't stop cleanly") }
}
