// Has an earlier version fill its memory, and opens that data with a third more. Build that version
// in a folder of its own. After `stet build`, run this from the project's top:
//
//     DATA=$(mktemp -d) EARLIER=… PROGRAM=tmp/main URL=http://127.0.0.1:8080 \
//       stet run slow/older_data.stet
import settings
import ../test/built_server { kill, start_program, start_with, stop }
import ../test/busy_mill { limited_to, open_mill }

fn main() {
  earlier = settings.program("EARLIER") else panic("EARLIER isn't set")
  folder = settings.text("DATA") else panic("DATA isn't set")
  var server = start_program(earlier, limited_to("128M", folder))
  var mill = open_mill(permits: 400, species: 50)
  mill.fill()
  (statement, loads) = (mill.statement(0), mill.list(only_overruns: false))
  kill(server)

  server = start_with(limited_to("171M", folder))
  mill.check_none_is_lost()
  if mill.list(only_overruns: false) != loads { panic("the list has changed") }

  // The first versions' statements had fewer parts.
  now = mill.statement(0)
  for part in statement.root().entries() {
    if now.at(part.name).json() != part.value.json() { panic("the statement has changed") }
  }

  stop(server)
}
