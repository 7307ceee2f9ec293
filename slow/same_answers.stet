// Has an earlier version with the same routes save two overrun permits, and checks that this one
// gives the same bytes for them. Build that version in a folder of its own. After `stet build`, run
// this from the project's top:
//
//     DATA=$(mktemp -d) EARLIER=… PROGRAM=tmp/main URL=http://127.0.0.1:8080 \
//       stet run slow/same_answers.stet
import settings
import ../test/built_server { add_user, call, kill, start, start_program, stop }
import ../test/mill { Mill, Volume, Volumes, open_mill }

fn pine(volume: Volume) -> Volumes { Map.of_pairs([("pine", volume)]) }

fn work(mill: Mill) {
  (fay, dee) = (mill.forester, add_user("dee", "crew"))
  mill.open_permit("A", pine(64.5), 1, 100)
  mill.issue("A", "dee", 101, 202)
  _ = call(fay, "POST", "/permits", `{"id":"B","allowed":{"pine":1}}`, 201)
  mill.issue("B", "dee", 203, 205)
  for crew in ["cal", "dee"] {
    _ = call(
      fay,
      "PUT",
      "/permits/A/crews/{crew}/rates",
      `{"rates":{"pine":20},"overrun_percent":50}`,
      201,
    )
  }

  for number in 1..=200 { mill.scale("L{number}", number, pine(1)) }
  mill.scale("L1", 1, pine(1.5), revision: 2)
  for number in 2..=65 {
    _ = call(fay, "POST", "/loads/L{number}/cancel", `{"reason":"twice"}`, 200)
  }

  _ = call(mill.crew, "PUT", "/loads/L100", `{"ticket":100,"truck":"T-1"}`, 201)
  _ = call(dee, "PUT", "/loads/L200", `{"ticket":200,"truck":"T-2"}`, 201)
  mill.scale("M1", 204, pine(1))
  _ = call(fay, "POST", "/loads/L66/move", `{"from":66,"to":205,"reason":"mistyped"}`, 200)
  _ = call(fay, "PUT", "/permits/A/crews/cal/advances/CH-1", `{"amount":100}`, 201)
}

fn answers(mill: Mill) -> List<List<u8>> {
  var paths: List<Url> = ["/permits/A/crews/cal/pay"]
  for permit in ["A", "B"] {
    paths.push("/permits/{permit}/crews/dee/pay")
    paths.push("/permits/{permit}/statement")
    for list in ["loads", "tickets"] { paths.push("/permits/{permit}/{list}?limit=1000") }
  }

  paths.map(path => mill.read(path))
}

fn main() {
  var server = start_program(settings.program("EARLIER") else panic("EARLIER isn't set"), [])
  mill = open_mill()
  work(mill)
  before = answers(mill)
  kill(server)

  server = start()
  if answers(mill) != before { panic("an answer has changed") }
  stop(server)
}
