// Has the built server hand over the largest range as often as it may, between crews with the
// longest names, and then void those tickets with the longest reason.
import exec
import json
import ./built_server { add_named_user, call, start }

const range_size = 10_000

fn main() {
  var server = start()
  forester = add_named_user("f".repeat(64), "forester")
  names = ["c".repeat(64), "d".repeat(64)]
  crews = names.map(name => add_named_user(name, "crew"))
  _ = call(forester, "POST", "/permits", `{"id":"A","allowed":{"pine":100}}`, 201)
  block = json.object().put("crew", names[0]).put("first", 1).put("last", range_size)
  _ = call(forester, "POST", "/permits/A/blocks", block.finish(), 201)

  for turn in 0..=10 {
    handing = json.object()
      .put("from", names[turn % 2])
      .put("to", names[1 - turn % 2])
      .put("first", 1)
      .put("last", range_size)
    status = if turn < 10 { 204 } else { 409 }
    _ = call(forester, "POST", "/permits/A/handovers", handing.finish(), status)
  }

  voiding = json.object().put("first", 1).put("last", range_size).put("reason", "🌲".repeat(500))
  _ = call(forester, "POST", "/permits/A/voids", voiding.finish(), 204)
  _ = call(forester, "POST", "/permits/A/settle", "", 200)

  _ = exec.stop(server, :kill, 0s)
  server = start()
  _ = call(forester, "GET", "/permits/A/tickets?limit=1000", "", 200)
  _ = call(crews[0], "GET", "/tickets?limit=1000", "", 200)
  last = call(crews[0], "GET", "/tickets/{range_size}", "", 200)
  if last.at("handovers").decode<List<json.RawJson>>().size != 10 { panic("a handover is lost") }

  if exec.stop(server, :term, 10s) is not :exited(0) { panic("the server didn't stop cleanly") }
}
