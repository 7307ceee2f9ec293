// Starts the built server again on its own data, with the memory limit that it had.
import ./built_server { admin, call, kill, start_with, stop }
import ./busy_mill { Mill, limited_to, open_mill }

fn check_first_permit(mill: Mill) {
  statement = mill.statement(0)
  balance = statement.at("permit").at("species").at("s0")
  if mill.loads_on(0) != 250
      or balance.at("used").float() != 1_750.0
      or balance.at("remaining").float() != -1_740.0 {
    panic("the statement is wrong")
  }

  flagged = mill.list(only_overruns: true)
  if flagged.size != 249
      or flagged.count(load => load.overrun == Map.of_pairs([("s0", 4)])) != 1
      or flagged.count(load => load.overrun == Map.of_pairs([("s0", 7)])) != 248 {
    panic("the flags are wrong")
  }
}

fn restart_busy_and_then_full() {
  limits = limited_to("128M", "fifty-species")
  var server = start_with(limits)
  var mill = open_mill(permits: 400, species: 50)
  mill.enter_up_to(100_000)
  kill(server)

  server = start_with(limits)
  check_first_permit(mill)
  mill.fill()
  kill(server)

  server = start_with(limits)
  mill.check_none_is_lost()
  _ = call(admin(), "DELETE", "/users/cal/token", "", 200)
  stop(server)

  server = start_with(limits)
  _ = call(mill.crew, "GET", "/tickets", "", 401)
  before = mill.list(only_overruns: false)
  stop(server)

  // This has room for the data, and is too full to take a subtotal.
  server = start_with(limited_to("112M", "fifty-species"))
  if mill.list(only_overruns: false) != before { panic("the flags need subtotals") }
  stop(server)
}

fn restart_full_of_five_species() {
  limits = limited_to("64M", "five-species")
  var server = start_with(limits)
  var mill = open_mill(permits: 400, species: 5)
  mill.fill()
  before = mill.list(only_overruns: false)
  kill(server)

  server = start_with(limits)
  if mill.list(only_overruns: false) != before { panic("the list has changed") }
  stop(server)
}

fn main() {
  restart_busy_and_then_full()
  restart_full_of_five_species()
}
