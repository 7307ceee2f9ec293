// Has an earlier version fill its memory, and opens that data with a third more. Build that version
// in a folder of its own. After `stet build`, run this from the project's top:
//
//     DATA=$(mktemp -d) EARLIER=… PROGRAM=tmp/main URL=http://127.0.0.1:8080 \
//       stet run slow/older_data.stet
import settings
import ../test/built_server { kill, limited_to, start_program, start_with, stop }
import ../test/mill { open_mill }
import ../test/traffic { open_permits }

fn main() {
  earlier = settings.program("EARLIER") else panic("EARLIER isn't set")
  folder = settings.text("DATA") else panic("DATA isn't set")
  var server = start_program(earlier, limited_to("128M", folder))
  mill = open_mill()
  var traffic = open_permits(mill, permits: 400, species: 50)
  traffic.fill()
  (statement, loads) = (mill.statement("P0"), mill.list("P0", only_overruns: false))
  kill(server)

  server = start_with(limited_to("171M", folder))
  traffic.check_none_is_lost()
  if mill.list("P0", only_overruns: false) != loads { panic("the list has changed") }

  // The first versions' statements had fewer parts.
  now = mill.statement("P0")
  for part in statement.root().entries() {
    if now.at(part.name).json() != part.value.json() { panic("the statement has changed") }
  }

  stop(server)
}
