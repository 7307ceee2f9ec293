// Compares the server with a plain model, over generated steps. The model keeps only a list of
// loads and works everything out afresh, with no totals or indexes, and none of the server's code.
import json
import server/scenarios { Reply, kill, start }
import ./scenes {
  Team, cancel_load, haul, issue_block, move_load, scale, set_up, settle_permit, void_range,
  with_server,
}

// The ranges are small so that steps often meet. Tickets 1 to 3 are on permit A, and 4 is on B.
type TicketNumber = Int where 1 <= it <= 4
type LoadNumber = Int where 1 <= it <= 4
type Twenties = Int where 0 <= it <= 3

data Scaled { pine: Twenties, fir: Twenties }

// A step with no ticket uses the one that its load is on, or else the load's own number.
type Step =
  | report(LoadNumber, TicketNumber?)
  | measure(LoadNumber, TicketNumber?, Scaled)
  | resend(LoadNumber)
  | move(LoadNumber, TicketNumber)
  | cancel(LoadNumber)
  | void(TicketNumber)
  | settle(TicketNumber)
  | restart

data Truckload {
  id: Int,
  tickets: List<Int>,  // every one that it's been on, with the present one last
  is_reported: Bool = false,
  entries: List<Scaled> = [],
  is_canceled: Bool = false,
}

// `measured` has the loads' ids, in the order of their first measurements.
data Model {
  loads: Map<Int, Truckload> = Map(),
  measured: List<Int> = [],
  voided: Set<Int> = Set(),
  settled: Set<Text> = Set(),
}

fn permit_of(ticket: Int) -> Text {
  if ticket == 4 { "B" } else { "A" }
}

fn Truckload.ticket(self) -> Int { @tickets[@tickets.size - 1] }

fn Model.on(self, ticket: Int) -> List<Truckload> {
  @loads.values().filter(load => load.ticket() == ticket and not load.is_canceled)
}

fn Model.is_open(self, ticket: Int) -> Bool { not @settled.has(permit_of(ticket)) }

fn Model.may_change(self, load: Truckload) -> Bool {
  @is_open(load.ticket()) and not load.is_canceled
}

fn Model.load(self, id: Int, ticket: Int?) -> Truckload {
  @loads.get(id) else Truckload { id, tickets: [ticket else id] }
}

fn send_entry(team: Team, id: Int, ticket: Int, scaled: Scaled, revision: Int) -> Reply {
  volumes = json.object().put("pine", 20 * scaled.pine).put("fir", 20 * scaled.fir).finish()
  scale(team.scaler, "L{id}", ticket, volumes, revision)
}

fn Model.take_step(edit self, team: Team, step: Step) {
  match step {
    :report(id, given) => {
      var load = @load(id, given)
      ticket = given else load.ticket()
      is_new = load.tickets.has(ticket) and not load.is_reported and @may_change(load)
      is_resend = load.tickets.has(ticket) and load.is_reported
      expect haul(team.crew, "L{id}", ticket).status()
        == if is_new { 201 } else if is_resend { 200 } else { 409 }
      load.is_reported = true
      if is_new { @loads[id] = load }
    }
    :measure(id, given, scaled) => {
      var load = @load(id, given)
      ticket = given else load.ticket()
      is_allowed = load.tickets.has(ticket) and @may_change(load)
      load.entries.push(scaled)
      expect send_entry(team, id, ticket, scaled, load.entries.size).status()
        == if is_allowed { 201 } else { 409 }
      if is_allowed {
        @loads[id] = load
        @measured.push_unique(id)
      }
    }
    :resend(id) => {
      load = @load(id, none)
      for at, scaled in load.entries {
        expect send_entry(team, id, load.tickets[0], scaled, at + 1).status() == 200
      }
    }
    :move(id, spare) => {
      var load = @loads.get(id) else return
      is_allowed =
        @may_change(load) and @is_open(spare) and @on(spare).is_empty() and not @voided.has(spare)
      expect move_load(team.forester, "L{id}", load.ticket(), spare).status()
        == if is_allowed { 200 } else { 409 }
      load.tickets.push(spare)
      if is_allowed { @loads[id] = load }
    }
    :cancel(id) => {
      load = @loads.get(id) else return
      is_allowed = load.is_canceled or @is_open(load.ticket())
      expect cancel_load(team.forester, "L{id}").status() == if is_allowed { 200 } else { 409 }
      if is_allowed { @loads[id] = Truckload { ..load, is_canceled: true } }
    }
    :void(ticket) => {
      is_allowed = @voided.has(ticket) or @on(ticket).is_empty()
      expect void_range(team.forester, permit_of(ticket), ticket, ticket).status()
        == if is_allowed { 204 } else { 409 }
      if is_allowed { @voided.add(ticket) }
    }
    :settle(ticket) => @settle(team, permit_of(ticket))
    :restart => {
      kill()
      start([])
    }
  }
}

fn Model.settle(edit self, team: Team, permit: Str) {
  var unaccounted = List<Int>(), duplicated = List<Int>(), voided_but_used = List<Int>()
  for ticket in 1..=4 {
    if permit_of(ticket) != permit { continue }
    loads = @on(ticket)
    if loads.size >= 2 {
      duplicated.push(ticket)
    } else if @voided.has(ticket) {
      if loads.size == 1 { voided_but_used.push(ticket) }
    } else if loads.all(load => load.entries.is_empty()) {
      unaccounted.push(ticket)
    }
  }

  reply = settle_permit(team.forester, permit)
  if (unaccounted + duplicated + voided_but_used).is_empty() {
    expect reply.status() == 200
    @settled.add(permit)
  } else {
    expect reply.status() == 409
    expect reply.json_at("tickets.unaccounted") == json.encode(unaccounted)
    expect reply.json_at("tickets.duplicated") == json.encode(duplicated)
    expect reply.json_at("tickets.voided_but_used") == json.encode(voided_but_used)
  }
}

fn Model.check_account(self, team: Team, permit: Str) {
  statement = team.forester.get("/permits/{permit}/statement")
  for (species, allowed) in [("pine", 100), ("fir", 50)] {
    var total = 0, count = 0
    for id in @measured {
      load = @load(id, none)
      if load.is_canceled or permit_of(load.ticket()) != permit { continue }
      latest = load.entries[load.entries.size - 1]
      volume = 20 * if species == "pine" { latest.pine } else { latest.fir }
      over = max(total + volume - allowed, 0) - max(total - allowed, 0)
      total += volume
      count += 1

      shown = team.forester.get("/loads/L{id}")
      if over == 0 {
        expect not shown.json_at("overrun").contains(species)
      } else {
        expect shown.json_at("overrun.{species}") == "{over}.000"
      }
    }

    expect statement.json_at("permit.species.{species}.remaining") == "{allowed - total}.000"
    if count > 0 {
      expect statement.int_at("crews.cal.loads") == count
      expect statement.json_at("crews.cal.volumes.{species}") == "{total}.000"
    }
  }
}

test "the server agrees with a plain model" (steps: List<Step>) with scenarios {
  set_time_limit(120s)
  with_server(() => {
    team = set_up()
    expect issue_block(team.forester, "B", "cal", 4, 4).status() == 201
    var model = Model {}
    for step in steps {
      model.take_step(team, step)
      for permit in ["A", "B"] { model.check_account(team, permit) }
    }

    for permit in ["A", "B"] { model.settle(team, permit) }
  })
}
