// Compares the server with a plain model, over generated steps. The model keeps only a list of
// loads and works everything out afresh, with no totals or indexes, and none of the server's code.
import json
import server/scenarios { Reply, TestClient, kill, start }
import ./scenes {
  Team, add_user, cancel_advance, cancel_load, figures, haul, issue_block, listed_loads, move_load,
  pay_advance, pay_slip, refusal, scale, send_handover, set_rates, set_up, settle_permit,
  void_range, with_server,
}

// The ranges are small so that steps often meet. Cal's crew starts with tickets 1 to 3 on permit A
// and 4 on B, and Dee's with 5 on A.
type TicketNumber = Int where 1 <= it <= 5
type RangeSize = Int where 1 <= it <= 3
type LoadNumber = Int where 1 <= it <= 4
type Twenties = Int where 0 <= it <= 3
type Dollars = Int where 0 <= it <= 3
type Percent = Int where 0 <= it <= 100
type CheckNumber = Int where 1 <= it <= 2

type Crew = cal | dee
type Mover = fay | sam
type Why = mistyped | duplicate

data Scaled { pine: Twenties, fir: Twenties }
data Priced { pine: Dollars, other: Dollars?, percent: Percent }

// A step with no ticket uses the one that its load is on, or else the load's own number. A step
// with no crew uses the one that has the ticket. A step about pay is for its ticket's permit, and a
// handover is from its crew to the other.
type Step =
  | report(LoadNumber, TicketNumber?, Crew?)
  | measure(LoadNumber, TicketNumber?, Scaled)
  | resend(LoadNumber)
  | move(LoadNumber, TicketNumber, Why, Mover)
  | cancel(LoadNumber)
  | void(TicketNumber)
  | hand_over(TicketNumber, Crew?, RangeSize)
  | price(TicketNumber, Crew?, Priced)
  | resend_prices(TicketNumber, Crew?)
  | advance(TicketNumber, Crew?, CheckNumber, Dollars)
  | stop(TicketNumber, Crew?, CheckNumber)
  | settle(TicketNumber)
  | restart

data Truckload {
  id: Int,
  tickets: List<Int>,  // every one that it's been on, with the present one last
  crew: Crew,          // the one that had that ticket when the load was put on it
  moves: List<(Int, Int, Why)> = [],
  is_moved_by_fay: Bool = false,
  reporter: Crew? = none,
  entries: List<Scaled> = [],
  is_canceled: Bool = false,
}

data Check { dollars: Int, is_stopped: Bool = false }
data Account { prices: List<Priced> = [], checks: Map<Int, Check> = Map() }

fn Account.advanced(self) -> Int {
  @checks.values().sum(paid => if paid.is_stopped { 0 } else { paid.dollars })
}

// `measured` has the loads' ids, in the order of their first measurements.
data Model {
  loads: Map<Int, Truckload> = Map(),
  measured: List<Int> = [],
  voided: Set<Int> = Set(),
  earlier_crews: Map<Int, List<Crew>> = Map(),  // by ticket, oldest first
  settled: Set<Text> = Set(),
  accounts: Map<(Text, Crew), Account> = Map(),  // by permit and crew
}

fn permit_of(ticket: Int) -> Text {
  if ticket == 4 { "B" } else { "A" }
}

fn Truckload.ticket(self) -> Int { @tickets[@tickets.size - 1] }

fn Crew.other(self) -> Crew {
  if self == :cal { :dee } else { :cal }
}

fn Model.givers(self, ticket: Int) -> List<Crew> { @earlier_crews.get(ticket) else [] }

fn Model.crew_of(self, ticket: Int) -> Crew {
  if @givers(ticket).last() is some(giver) { return giver.other() }
  if ticket == 5 { :dee } else { :cal }
}

fn Model.has_had_ticket_on(self, permit: Str, crew: Crew) -> Bool {
  [1, 2, 3, 4, 5].any(ticket => {
    permit_of(ticket) == permit and (@crew_of(ticket) == crew or @givers(ticket).has(crew))
  })
}

fn Truckload.is_seen_by(self, crew: Crew) -> Bool { @crew == crew or @reporter == crew }

fn Model.on(self, ticket: Int) -> List<Truckload> {
  @loads.values().filter(load => load.ticket() == ticket and not load.is_canceled)
}

fn Model.is_open(self, ticket: Int) -> Bool { not @settled.has(permit_of(ticket)) }

fn Model.may_change(self, load: Truckload) -> Bool {
  @is_open(load.ticket()) and not load.is_canceled
}

fn Model.load(self, id: Int, ticket: Int?) -> Truckload {
  @loads.get(id) else Truckload { id, tickets: [ticket else id], crew: @crew_of(ticket else id) }
}

fn Model.account(self, permit: Str, crew: Crew) -> Account {
  @accounts.get((permit, crew)) else Account {}
}

fn Model.status_of_new_pay(self, permit: Str, crew: Crew) -> Int {
  if not @has_had_ticket_on(permit, crew) { 404 } else if @settled.has(permit) { 409 } else { 201 }
}

fn send_entry(team: Team, id: Int, ticket: Int, scaled: Scaled, revision: Int) -> Reply {
  volumes = json.object().put("pine", 20 * scaled.pine).put("fir", 20 * scaled.fir).finish()
  scale(team.scaler, "L{id}", ticket, volumes, revision)
}

fn send_prices(team: Team, permit: Str, crew: Crew, priced: Priced, revision: Int) -> Reply {
  terms = json
    .object()
    .object("rates", json.object().put("pine", priced.pine))
    .put("other_rate", priced.other)
    .put("overrun_percent", priced.percent)
    .put("revision", revision)
  set_rates(team.forester, permit, crew.name, terms.finish())
}

// Each step sends its request, checks the answer, and changes the model if it should be saved.
fn Model.take_step(edit self, team: Team, crews: [TestClient], step: Step) {
  match step {
    :report(id, given, sender) => @report(crews, id, given, sender)
    :measure(id, given, scaled) => @measure(team, id, given, scaled)
    :resend(id) => @resend(team, id)
    :move(id, spare, why, mover) => @move(team, id, spare, why, mover)
    :cancel(id) => @cancel(team, id)
    :void(ticket) => @void(team, ticket)
    :hand_over(first, giver, size) => {
      @hand_over(team, giver else @crew_of(first), first, first + size - 1)
    }
    :price(ticket, payee, priced) => @price(team, ticket, payee, priced)
    :resend_prices(ticket, payee) => @resend_prices(team, ticket, payee)
    :advance(ticket, payee, id, dollars) => @advance(team, ticket, payee, id, dollars)
    :stop(ticket, payee, id) => @stop(team, ticket, payee, id)
    :settle(ticket) => @settle(team, permit_of(ticket))
    :restart => {
      kill()
      start([])
    }
  }
}

fn Model.report(edit self, crews: [TestClient], id: Int, given: Int?, sender: Crew?) {
  var load = @load(id, given)
  ticket = given else load.ticket()
  crew = sender else @crew_of(ticket)
  has_ticket = crew == @crew_of(ticket)
  is_theirs = has_ticket and load.tickets.has(ticket) and load.is_seen_by(crew)
  is_new = is_theirs and load.reporter is none and @may_change(load)
  is_resend = (is_theirs and load.reporter is not none)
    or (@givers(ticket).has(crew) and load.tickets.has(ticket) and load.reporter == crew)
  reply = haul(crews[Int(crew)], "L{id}", ticket)
  expect reply.status()
    == if is_new { 201 } else if is_resend { 200 } else if has_ticket { 409 } else { 422 }
  if has_ticket and not load.is_seen_by(crew) {
    expect refusal(reply) == "409 id_taken" and not reply.body.contains("{load.ticket()}")
  } else if has_ticket and not load.tickets.has(ticket) {
    expect refusal(reply) == "409 wrong_ticket" and reply.contains("ticket {load.ticket()}.")
  }

  load.reporter = crew
  if is_new { @loads[id] = load }
}

fn Model.measure(edit self, team: Team, id: Int, given: Int?, scaled: Scaled) {
  var load = @load(id, given)
  ticket = given else load.ticket()
  is_allowed = load.tickets.has(ticket) and @may_change(load) and @crew_of(ticket) == load.crew
  load.entries.push(scaled)
  status = send_entry(team, id, ticket, scaled, load.entries.size).status()
  if load.entries.size > 100 {
    expect status == 400
    return
  }

  expect status == if is_allowed { 201 } else { 409 }
  if is_allowed {
    @loads[id] = load
    @measured.push_unique(id)
  }
}

fn Model.resend(self, team: Team, id: Int) {
  load = @load(id, none)
  for at, scaled in load.entries {
    expect send_entry(team, id, load.tickets[0], scaled, at + 1).status() == 200
  }

  for at, (source, spare, why) in load.moves {
    reply = move_load(team.forester, "L{id}", source, spare, why.name)
    expect reply.status() == if at == load.moves.size - 1 { 200 } else { 409 }
    expect move_load(team.scaler, "L{id}", source, spare, why.name).body == reply.body
  }
}

fn Model.move(edit self, team: Team, id: Int, spare: Int, why: Why, mover: Mover) {
  var load = @loads.get(id) else return
  made = (load.ticket(), spare, why)
  is_spare = @is_open(spare) and @on(spare).is_empty() and not @voided.has(spare)
  needs_fay = load.reporter is not none or load.is_moved_by_fay
  is_new = not load.moves.has(made)
  is_forbidden = is_new and mover == :sam and needs_fay
  is_allowed =
    is_new and not is_forbidden and @may_change(load) and is_spare and load.moves.size < 100
  client = if mover == :fay { team.forester } else { team.scaler }
  expect move_load(client, "L{id}", load.ticket(), spare, why.name).status()
    == if is_allowed { 200 } else if is_forbidden { 403 } else { 409 }
  if mover == :fay { load.is_moved_by_fay = true }
  load.tickets.push(spare)
  load.crew = @crew_of(spare)
  load.moves.push(made)
  if is_allowed { @loads[id] = load }
}

fn Model.cancel(edit self, team: Team, id: Int) {
  load = @loads.get(id) else return
  is_allowed = load.is_canceled or @is_open(load.ticket())
  expect cancel_load(team.forester, "L{id}").status() == if is_allowed { 200 } else { 409 }
  if is_allowed { @loads[id] = Truckload { ..load, is_canceled: true } }
}

fn Model.void(edit self, team: Team, ticket: Int) {
  is_allowed = @voided.has(ticket) or @on(ticket).is_empty()
  expect void_range(team.forester, permit_of(ticket), ticket, ticket).status()
    == if is_allowed { 204 } else { 409 }
  if is_allowed { @voided.add(ticket) }
}

fn Model.price(edit self, team: Team, ticket: Int, payee: Crew?, priced: Priced) {
  (permit, crew) = (permit_of(ticket), payee else @crew_of(ticket))
  var account = @account(permit, crew)
  account.prices.push(priced)
  status = if account.prices.size > 100 { 400 } else { @status_of_new_pay(permit, crew) }
  expect send_prices(team, permit, crew, priced, account.prices.size).status() == status
  if status == 201 { @accounts[(permit, crew)] = account }
}

fn Model.resend_prices(self, team: Team, ticket: Int, payee: Crew?) {
  (permit, crew) = (permit_of(ticket), payee else @crew_of(ticket))
  prices = @account(permit, crew).prices
  for at, priced in prices {
    reply = send_prices(team, permit, crew, priced, at + 1)
    expect reply.status() == if at == prices.size - 1 { 200 } else { 409 }
  }
}

fn Model.advance(edit self, team: Team, ticket: Int, payee: Crew?, id: Int, dollars: Int) {
  (permit, crew) = (permit_of(ticket), payee else @crew_of(ticket))
  var account = @account(permit, crew)
  status = if dollars == 0 {
    400
  } else if account.checks.get(id) is some(paid) {
    if paid.dollars == dollars { 200 } else { 409 }
  } else {
    @status_of_new_pay(permit, crew)
  }

  expect pay_advance(team.forester, permit, crew.name, "{id}", "{dollars}").status() == status
  account.checks[id] = Check { dollars }
  if status == 201 { @accounts[(permit, crew)] = account }
}

fn Model.stop(edit self, team: Team, ticket: Int, payee: Crew?, id: Int) {
  (permit, crew) = (permit_of(ticket), payee else @crew_of(ticket))
  var account = @account(permit, crew)
  paid = account.checks.get(id) else return
  is_allowed = paid.is_stopped or @is_open(ticket)
  expect cancel_advance(team.forester, permit, crew.name, "{id}").status()
    == if is_allowed { 200 } else { 409 }
  account.checks[id] = Check { ..paid, is_stopped: true }
  if is_allowed { @accounts[(permit, crew)] = account }
}

fn Model.obstacle(self, permit: Str, from: Crew, ticket: Int) -> Text? {
  if ticket > 5 or permit_of(ticket) != permit { return "422 unknown_ticket" }
  if @crew_of(ticket) != from { return "409 wrong_crew" }
  if @voided.has(ticket) or not @on(ticket).is_empty() { return "409 ticket_in_use" }
  if @givers(ticket).size == 10 { return "409 too_many_handovers" }
  none
}

fn Model.hand_over(edit self, team: Team, from: Crew, first: Int, last: Int) {
  permit = permit_of(first)
  reply = send_handover(team.forester, permit, from.name, from.other().name, first, last)
  if @settled.has(permit) {
    expect refusal(reply) == "409 permit_settled"
    return
  }

  for ticket in first..=last {
    expected = @obstacle(permit, from, ticket) else continue
    expect refusal(reply) == expected and reply.contains("Ticket {ticket} ")
    return
  }

  expect reply.status() == 204
  for ticket in first..=last { @earlier_crews.get_or_insert(ticket, []).push(from) }
}

fn Model.settle(edit self, team: Team, permit: Str) {
  var unaccounted = List<Int>(), duplicated = List<Int>(), voided_but_used = List<Int>()
  for ticket in 1..=5 {
    if permit_of(ticket) != permit { continue }
    loads = @on(ticket)
    if loads.size >= 2 {
      duplicated.push(ticket)
    } else if @voided.has(ticket) {
      if loads.size == 1 { voided_but_used.push(ticket) }
    } else if loads.all(load => load.entries.is_empty()) {
      unaccounted.push(ticket)
    }
  }

  reply = settle_permit(team.forester, permit)
  if (unaccounted + duplicated + voided_but_used).is_empty() {
    accounts = Crew.all.map(crew => @account(permit, crew))
    uses_pay = accounts.any(account => not account.prices.is_empty() or account.advanced() > 0)
    if uses_pay and not @unpriced(permit).is_empty() {
      expect refusal(reply) == "409 rates_missing"
      expect json.decode<Map<Text, List<Text>>>(reply.json_at("unpriced")) == @unpriced(permit)
      return
    }

    expect reply.status() == 200
    @settled.add(permit)
  } else {
    expect reply.status() == 409
    expect reply.json_at("tickets.unaccounted") == json.encode(unaccounted)
    expect reply.json_at("tickets.duplicated") == json.encode(duplicated)
    expect reply.json_at("tickets.voided_but_used") == json.encode(voided_but_used)
  }
}

fn Model.check_account(self, team: Team, permit: Str) {
  statement = team.forester.get("/permits/{permit}/statement")
  for (species, allowed) in [("pine", 100), ("fir", 50)] {
    var total = 0, credited = Map<Text, List<Int>>()
    for id in @measured {
      load = @load(id, none)
      if load.is_canceled or permit_of(load.ticket()) != permit { continue }
      latest = load.entries[load.entries.size - 1]
      volume = 20 * if species == "pine" { latest.pine } else { latest.fir }
      over = max(total + volume - allowed, 0) - max(total - allowed, 0)
      total += volume
      credited.get_or_insert(load.crew.name, []).push(volume)

      shown = team.forester.get("/loads/L{id}")
      if over == 0 {
        expect not shown.json_at("overrun").contains(species)
      } else {
        expect shown.json_at("overrun.{species}") == "{over}.000"
      }
    }

    expect statement.json_at("permit.species.{species}.remaining") == "{allowed - total}.000"
    expect json.parse(statement.body).at("crews").decode<Map<Text, json.RawJson>>().size
      == credited.size
    for crew, volumes in credited {
      expect statement.int_at("crews.{crew}.loads") == volumes.size
      if volumes.sum() == 0 {
        expect not statement.json_at("crews.{crew}.volumes").contains(species)
      } else {
        expect statement.json_at("crews.{crew}.volumes.{species}") == "{volumes.sum()}.000"
      }
    }
  }
}

fn Model.check_counts(self, team: Team, permit: Str) {
  var unreported = List<Text>(), canceled = List<Text>()
  for id, load in @loads {
    if permit_of(load.ticket()) != permit { continue }
    if load.is_canceled {
      canceled.push("L{id}")
    } else if load.reporter is none and not load.entries.is_empty() {
      unreported.push("L{id}")
    }
  }

  statement = team.forester.get("/permits/{permit}/statement")
  for (kind, ids) in [("unreported", unreported), ("canceled", canceled)] {
    expect statement.int_at("{kind}_loads") == ids.size
    expect listed_loads(team.forester, permit, "only_{kind}=true") == ids.sorted()
  }
}

data Earning { volume: Int, overrun: Int, cents: Int? }

fn Model.earning(self, permit: Str, crew: Crew, species: Str) -> Earning {
  var left = if species == "pine" { 100 } else { 50 }, volume = 0, overrun = 0
  for id in @measured {
    load = @load(id, none)
    if load.is_canceled or permit_of(load.ticket()) != permit { continue }
    latest = load.entries[load.entries.size - 1]
    own = 20 * if species == "pine" { latest.pine } else { latest.fir }
    fitted = min(own, left)
    left -= fitted
    if load.crew == crew {
      volume += own
      overrun += own - fitted
    }
  }

  priced = @account(permit, crew).prices.last() else return Earning { volume, overrun, cents: none }
  rate = if species == "pine" { some(priced.pine) } else { priced.other }
  cents = rate.map(dollars => dollars * (100 * (volume - overrun) + priced.percent * overrun))
  Earning { volume, overrun, cents }
}

fn Model.unpriced(self, permit: Str) -> Map<Text, List<Text>> {
  var found = Map<Text, List<Text>>()
  for crew in Crew.all {
    for species in ["fir", "pine"] {
      earning = @earning(permit, crew, species)
      if earning.volume > 0 and earning.cents is none {
        found.get_or_insert(crew.name, []).push(species)
      }
    }
  }

  found
}

fn in_dollars(cents: Int) -> Text { (F64(cents) / 100.0).to_fixed(2) }

fn as_figures(earned: Int, advanced: Int) -> Text {
  "{in_dollars(earned)} - {in_dollars(advanced)} = {in_dollars(earned - advanced)}"
}

fn Model.check_pay(self, team: Team, crews: [TestClient], permit: Str) {
  statement = team.forester.get("/permits/{permit}/statement")
  var all_earned = 0, all_advanced = 0
  for crew in Crew.all {
    slip = pay_slip(crews[Int(crew)], permit, crew.name)
    if not @has_had_ticket_on(permit, crew) {
      expect slip.status() == 404 and not statement.json_at("pay.crews").contains(crew.name)
      continue
    }

    var earned = 0
    for species in ["pine", "fir"] {
      earning = @earning(permit, crew, species)
      expect slip.json_at("lines").contains(species) == (earning.volume > 0)
      if earning.volume == 0 { continue }
      expect slip.json_at("lines.{species}.volume") == "{earning.volume}.000"
      expect slip.json_at("lines.{species}.overrun") == "{earning.overrun}.000"
      expect slip.json_at("lines.{species}.amount") == (earning.cents.map(in_dollars) else "null")
      earned += earning.cents else 0
    }

    advanced = 100 * @account(permit, crew).advanced()
    expect figures(slip) == as_figures(earned, advanced)
    expect slip.json_at("final") == "{@settled.has(permit)}"
    if @accounts.has((permit, crew)) or statement.json_at("crews").contains(crew.name) {
      expect figures(statement, "pay.crews.{crew.name}.") == figures(slip)
    } else {
      expect not statement.json_at("pay.crews").contains(crew.name)
    }

    all_earned += earned
    all_advanced += advanced
  }

  expect figures(statement, "pay.") == as_figures(all_earned, all_advanced)
  expect json.decode<Map<Text, List<Text>>>(statement.json_at("pay.unpriced")) == @unpriced(permit)
}

fn Model.check_sight(self, crews: [TestClient]) {
  for id, load in @loads {
    for crew in Crew.all {
      expect crews[Int(crew)].get("/loads/L{id}").status()
        == if load.is_seen_by(crew) { 200 } else { 404 }
    }
  }
}

fn Model.check_books(self, crews: [TestClient]) {
  for crew in Crew.all {
    book = crews[Int(crew)].get("/tickets")
    held = [1, 2, 3, 4, 5].filter(ticket => @crew_of(ticket) == crew)
    expect book.int_at("items.size") == held.size
    for at, ticket in held {
      expect book.int_at("items.{at}.number") == ticket
      expect book.text_at("items.{at}.permit") == permit_of(ticket)
      expect book.int_at("items.{at}.handovers.size") == @givers(ticket).size
      for turn, giver in @givers(ticket) {
        expect book.text_at("items.{at}.handovers.{turn}.from") == giver.name
        expect book.text_at("items.{at}.handovers.{turn}.to") == giver.other().name
      }
    }
  }
}

fn compare(steps: [Step]) {
  with_server(() => {
    team = set_up()
    crews = [team.crew, add_user("dee", "crew")]
    expect issue_block(team.forester, "B", "cal", 4, 4).status() == 201
    expect issue_block(team.forester, "A", "dee", 5, 5).status() == 201
    var model = Model {}
    for step in steps {
      model.take_step(team, crews, step)
      for permit in ["A", "B"] {
        model.check_account(team, permit)
        model.check_counts(team, permit)
        model.check_pay(team, crews, permit)
      }

      model.check_sight(crews)
      model.check_books(crews)
    }

    for permit in ["A", "B"] { model.settle(team, permit) }
  })
}

test "the server agrees with a plain model" (steps: List<Step>) with scenarios {
  set_time_limit(120s)
  compare(steps)
}

// Generated steps seldom get this far.
test "they agree as a load moves between crews and permits, and both are settled" with scenarios {
  heavy = Scaled { pine: 3, fir: 2 }
  compare([
    :report(1, none, none),
    :measure(1, none, heavy),
    :measure(2, none, heavy),
    :move(1, 4, :mistyped, :fay),
    :move(1, 1, :mistyped, :fay),
    :resend(1),
    :move(1, 5, :mistyped, :fay),
    :report(1, none, none),
    :measure(1, 1, Scaled { pine: 3, fir: 3 }),
    :void(1),
    :void(3),
    :void(4),
    :settle(1),
    :settle(4),
    :restart,
    :resend(1),
    :cancel(2),
  ])
}

test "they agree on a scaler's moves and resends, whatever happens to the load next"
    with scenarios {
  next = each(
    Step.report(1, none, none),
    Step.move(1, 1, :duplicate, :fay),
    Step.cancel(1),
    Step.settle(4),
  )
  compare([
    :measure(1, none, Scaled { pine: 3, fir: 3 }),
    :move(1, 5, :mistyped, :sam),
    :move(1, 4, :mistyped, :sam),
    next,
    :restart,
    :resend(1),
    :move(1, 2, :mistyped, :sam),
    :move(1, 2, :mistyped, :fay),
    :resend(1),
  ])
}

test "they agree on pay as an overrun passes between crews, before and after settlement"
    with scenarios {
  heavy = Scaled { pine: 3, fir: 2 }
  pine_only = Priced { pine: 3, other: none, percent: 33 }
  compare([
    :advance(5, none, 1, 2),
    :advance(1, none, 1, 3),
    :measure(1, none, heavy),
    :measure(2, none, heavy),
    :measure(3, none, heavy),
    :price(1, none, Priced { pine: 2, other: 1, percent: 7 }),
    :price(5, none, Priced { ..pine_only, pine: 1 }),
    :price(5, none, pine_only),
    :resend_prices(5, none),
    :move(2, 5, :mistyped, :sam),
    :cancel(1),
    :void(1),
    :void(2),
    :settle(1),
    :stop(5, none, 1),
    :measure(2, none, Scaled { pine: 3, fir: 0 }),
    :settle(1),
    :restart,
    :price(1, none, pine_only),
    :resend_prices(5, none),
    :advance(1, none, 2, 1),
    :stop(1, none, 1),
    :stop(5, none, 1),
  ])
}

test "they agree as tickets that loads have left are handed over, with their crew's last"
    with scenarios {
  heavy = Scaled { pine: 3, fir: 2 }
  priced = Priced { pine: 2, other: 1, percent: 50 }
  compare([
    :advance(4, none, 1, 3),
    :report(1, none, none),
    :measure(1, none, heavy),
    :measure(4, none, heavy),
    :hand_over(1, none, 3),
    :move(1, 3, :mistyped, :fay),
    :cancel(4),
    :hand_over(1, none, 2),
    :hand_over(4, none, 1),
    :report(1, 1, :cal),
    :report(1, 1, :dee),
    :report(4, none, :dee),
    :measure(2, none, heavy),
    :move(1, 1, :mistyped, :fay),
    :price(4, :cal, priced),
    :price(4, :dee, priced),
    :advance(4, :cal, 1, 3),
    :advance(4, :cal, 2, 3),
    :void(4),
    :settle(4),
    :restart,
    :hand_over(4, none, 1),
  ])
}

test "they agree on a report by either crew on any number, wherever its load has been"
    with scenarios {
  first = each(Step.report(1, none, none), Step.measure(1, none, Scaled { pine: 1, fir: 0 }))
  next = each(Step.move(1, 2, :mistyped, :fay), Step.move(1, 5, :mistyped, :fay), Step.cancel(1))
  tickets: List<TicketNumber> = [5, 4, 3, 2, 1]
  compare([first, next] + tickets.map(ticket => Step.report(1, ticket, none)))
}

test "they agree on an entry that gives an old number, whichever crew has it by then"
    with scenarios {
  spare: TicketNumber = each(2, 4, 5)
  light = Scaled { pine: 1, fir: 0 }
  compare([
    :report(1, none, none),
    :move(1, spare, :mistyped, :fay),
    :measure(1, 1, light),
    :hand_over(1, none, 1),
    :measure(1, 1, light),
    :measure(1, none, light),
    :resend(1),
  ])
}

test "they agree that a ticket changes hands 10 times at most" with scenarios {
  compare(List.filled(11, Step.hand_over(2, none, 2)))
}

test "they agree that a load has 100 revisions at most" with scenarios {
  set_time_limit(120s)
  compare(List.filled(101, Step.measure(1, none, Scaled { pine: 0, fir: 0 })))
}
