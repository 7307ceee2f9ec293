// Restarts the built server with the memory limit that it had, when it's busy and when loads have
// filled it, and then with too little for subtotals. No load may be lost, and no flag may change.
import ./built_server { admin, call, kill, limited_to, start_with, stop }
import ./mill { Mill, open_mill }
import ./traffic { open_permits }

fn check_first_permit(mill: Mill) {
  statement = mill.statement("P0")
  balance = statement.at("permit").at("species").at("s0")
  if statement.at("crews").at("cal").at("loads").int() != 250
      or balance.at("used").float() != 1_750.0
      or balance.at("remaining").float() != -1_740.0 {
    panic("the statement is wrong")
  }

  flagged = mill.list("P0", only_overruns: true)
  if flagged.size != 249
      or flagged.count(load => load.overrun == Map.of_pairs([("s0", 4)])) != 1
      or flagged.count(load => load.overrun == Map.of_pairs([("s0", 7)])) != 248 {
    panic("the flags are wrong")
  }
}

fn restart_busy_and_then_full() {
  limits = limited_to("128M", "fifty-species")
  var server = start_with(limits)
  mill = open_mill()
  var traffic = open_permits(mill, permits: 400, species: 50)
  traffic.enter_up_to(100_000)
  kill(server)

  server = start_with(limits)
  check_first_permit(mill)
  traffic.fill()
  kill(server)

  server = start_with(limits)
  traffic.check_none_is_lost()
  _ = call(admin(), "DELETE", "/users/cal/token", "", 200)
  stop(server)

  server = start_with(limits)
  _ = call(mill.crew, "GET", "/tickets", "", 401)
  before = mill.list("P0", only_overruns: false)
  stop(server)

  // This has room for the data, and is too full to take a subtotal.
  server = start_with(limited_to("112M", "fifty-species"))
  if mill.list("P0", only_overruns: false) != before { panic("the flags need subtotals") }
  stop(server)
}

fn restart_full_of_five_species() {
  limits = limited_to("64M", "five-species")
  var server = start_with(limits)
  mill = open_mill()
  var traffic = open_permits(mill, permits: 400, species: 5)
  traffic.fill()
  before = mill.list("P0", only_overruns: false)
  kill(server)

  server = start_with(limits)
  if mill.list("P0", only_overruns: false) != before { panic("the list has changed") }
  stop(server)
}

fn main() {
  restart_busy_and_then_full()
  restart_full_of_five_species()
}
