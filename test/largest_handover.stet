// Has the built server hand over the largest range as often as it may, between crews with the
// longest names, and then void those tickets with the longest reason.
import json
import ./built_server { add_user, call, kill, start, stop }
import ./mill { open_mill }

const range_size = 10_000

fn main() {
  var server = start()
  names = ["c".repeat(64), "d".repeat(64)]
  mill = open_mill(forester_name: "f".repeat(64), crew_name: names[0])
  forester = mill.forester
  _ = add_user(names[1], "crew")
  mill.open_permit("A", Map.of_pairs([("pine", 100)]), 1, range_size)

  for turn in 0..=10 {
    handing = json.object()
      .put("from", names[turn % 2])
      .put("to", names[1 - turn % 2])
      .put("first", 1)
      .put("last", range_size)
    status = if turn < 10 { 204 } else { 409 }
    _ = call(forester, "POST", "/permits/A/handovers", handing.finish(), status)
  }

  mill.void("A", 1, range_size)
  _ = call(forester, "POST", "/permits/A/settle", "", 200)

  kill(server)
  server = start()
  _ = call(forester, "GET", "/permits/A/tickets?limit=1000", "", 200)
  _ = call(mill.crew, "GET", "/tickets?limit=1000", "", 200)
  last = call(mill.crew, "GET", "/tickets/{range_size}", "", 200)
  if last.at("handovers").decode<List<json.RawJson>>().size != 10 { panic("a handover is lost") }
  stop(server)
}
