// Compares the server with a plain model, over generated steps. The model keeps only a list of
// loads and works everything out afresh, with no totals or indexes, and none of the server's code.
import json
import server/scenarios { Reply, TestClient, kill, start }
import ./scenes {
  Team, add_user, cancel_load, haul, issue_block, listed_loads, move_load, scale, set_up,
  settle_permit, void_range, with_server,
}

// The ranges are small so that steps often meet. Cal's crew has tickets 1 to 3 on permit A and 4
// on B, and Dee's has 5 on A.
type TicketNumber = Int where 1 <= it <= 5
type LoadNumber = Int where 1 <= it <= 4
type Twenties = Int where 0 <= it <= 3

type Crew = cal | dee
type Mover = fay | sam
type Why = mistyped | duplicate

data Scaled { pine: Twenties, fir: Twenties }

// A step with no ticket uses the one that its load is on, or else the load's own number. A
// report with no crew comes from the one that has the ticket.
type Step =
  | report(LoadNumber, TicketNumber?, Crew?)
  | measure(LoadNumber, TicketNumber?, Scaled)
  | resend(LoadNumber)
  | move(LoadNumber, TicketNumber, Why, Mover)
  | cancel(LoadNumber)
  | void(TicketNumber)
  | settle(TicketNumber)
  | restart

data Truckload {
  id: Int,
  tickets: List<Int>,  // every one that it's been on, with the present one last
  moves: List<(Int, Int, Why)> = [],
  is_moved_by_fay: Bool = false,
  reporter: Crew? = none,
  entries: List<Scaled> = [],
  is_canceled: Bool = false,
}

// `measured` has the loads' ids, in the order of their first measurements.
data Model {
  loads: Map<Int, Truckload> = Map(),
  measured: List<Int> = [],
  voided: Set<Int> = Set(),
  settled: Set<Text> = Set(),
}

fn permit_of(ticket: Int) -> Text {
  if ticket == 4 { "B" } else { "A" }
}

fn Truckload.ticket(self) -> Int { @tickets[@tickets.size - 1] }

fn crew_of(ticket: Int) -> Crew {
  if ticket == 5 { :dee } else { :cal }
}

fn Truckload.is_seen_by(self, crew: Crew) -> Bool {
  crew_of(@ticket()) == crew or @reporter == crew
}

fn Model.on(self, ticket: Int) -> List<Truckload> {
  @loads.values().filter(load => load.ticket() == ticket and not load.is_canceled)
}

fn Model.is_open(self, ticket: Int) -> Bool { not @settled.has(permit_of(ticket)) }

fn Model.may_change(self, load: Truckload) -> Bool {
  @is_open(load.ticket()) and not load.is_canceled
}

fn Model.load(self, id: Int, ticket: Int?) -> Truckload {
  @loads.get(id) else Truckload { id, tickets: [ticket else id] }
}

fn send_entry(team: Team, id: Int, ticket: Int, scaled: Scaled, revision: Int) -> Reply {
  volumes = json.object().put("pine", 20 * scaled.pine).put("fir", 20 * scaled.fir).finish()
  scale(team.scaler, "L{id}", ticket, volumes, revision)
}

fn Model.take_step(edit self, team: Team, crews: [TestClient], step: Step) {
  match step {
    :report(id, given, sender) => {
      var load = @load(id, given)
      ticket = given else load.ticket()
      crew = sender else crew_of(ticket)
      has_ticket = crew == crew_of(ticket)
      is_theirs = has_ticket and load.tickets.has(ticket) and load.is_seen_by(crew)
      is_new = is_theirs and load.reporter is none and @may_change(load)
      is_resend = is_theirs and load.reporter is not none
      expect haul(crews[Int(crew)], "L{id}", ticket).status()
        == if is_new { 201 } else if is_resend { 200 } else if has_ticket { 409 } else { 422 }
      load.reporter = crew
      if is_new { @loads[id] = load }
    }
    :measure(id, given, scaled) => {
      var load = @load(id, given)
      ticket = given else load.ticket()
      is_allowed = load.tickets.has(ticket) and @may_change(load)
      load.entries.push(scaled)
      status = send_entry(team, id, ticket, scaled, load.entries.size).status()
      if load.entries.size > 100 {
        expect status == 400
        return
      }

      expect status == if is_allowed { 201 } else { 409 }
      if is_allowed {
        @loads[id] = load
        @measured.push_unique(id)
      }
    }
    :resend(id) => {
      load = @load(id, none)
      for at, scaled in load.entries {
        expect send_entry(team, id, load.tickets[0], scaled, at + 1).status() == 200
      }

      for at, (source, spare, why) in load.moves {
        reply = move_load(team.forester, "L{id}", source, spare, why.name)
        expect reply.status() == if at == load.moves.size - 1 { 200 } else { 409 }
        expect move_load(team.scaler, "L{id}", source, spare, why.name).body == reply.body
      }
    }
    :move(id, spare, why, mover) => {
      var load = @loads.get(id) else return
      made = (load.ticket(), Int(spare), why)
      is_spare = @is_open(spare) and @on(spare).is_empty() and not @voided.has(spare)
      needs_fay = load.reporter is not none or load.is_moved_by_fay
      is_new = not load.moves.has(made)
      is_forbidden = is_new and mover == :sam and needs_fay
      is_allowed =
        is_new and not is_forbidden and @may_change(load) and is_spare and load.moves.size < 100
      client = if mover == :fay { team.forester } else { team.scaler }
      expect move_load(client, "L{id}", load.ticket(), spare, why.name).status()
        == if is_allowed { 200 } else if is_forbidden { 403 } else { 409 }
      if mover == :fay { load.is_moved_by_fay = true }
      load.tickets.push(spare)
      load.moves.push(made)
      if is_allowed { @loads[id] = load }
    }
    :cancel(id) => {
      load = @loads.get(id) else return
      is_allowed = load.is_canceled or @is_open(load.ticket())
      expect cancel_load(team.forester, "L{id}").status() == if is_allowed { 200 } else { 409 }
      if is_allowed { @loads[id] = Truckload { ..load, is_canceled: true } }
    }
    :void(ticket) => {
      is_allowed = @voided.has(ticket) or @on(ticket).is_empty()
      expect void_range(team.forester, permit_of(ticket), ticket, ticket).status()
        == if is_allowed { 204 } else { 409 }
      if is_allowed { @voided.add(ticket) }
    }
    :settle(ticket) => @settle(team, permit_of(ticket))
    :restart => {
      kill()
      start([])
    }
  }
}

fn Model.settle(edit self, team: Team, permit: Str) {
  var unaccounted = List<Int>(), duplicated = List<Int>(), voided_but_used = List<Int>()
  for ticket in 1..=5 {
    if permit_of(ticket) != permit { continue }
    loads = @on(ticket)
    if loads.size >= 2 {
      duplicated.push(ticket)
    } else if @voided.has(ticket) {
      if loads.size == 1 { voided_but_used.push(ticket) }
    } else if loads.all(load => load.entries.is_empty()) {
      unaccounted.push(ticket)
    }
  }

  reply = settle_permit(team.forester, permit)
  if (unaccounted + duplicated + voided_but_used).is_empty() {
    expect reply.status() == 200
    @settled.add(permit)
  } else {
    expect reply.status() == 409
    expect reply.json_at("tickets.unaccounted") == json.encode(unaccounted)
    expect reply.json_at("tickets.duplicated") == json.encode(duplicated)
    expect reply.json_at("tickets.voided_but_used") == json.encode(voided_but_used)
  }
}

fn Model.check_account(self, team: Team, permit: Str) {
  statement = team.forester.get("/permits/{permit}/statement")
  for (species, allowed) in [("pine", 100), ("fir", 50)] {
    var total = 0, credited = Map<Text, List<Int>>()
    for id in @measured {
      load = @load(id, none)
      if load.is_canceled or permit_of(load.ticket()) != permit { continue }
      latest = load.entries[load.entries.size - 1]
      volume = 20 * if species == "pine" { latest.pine } else { latest.fir }
      over = max(total + volume - allowed, 0) - max(total - allowed, 0)
      total += volume
      credited.get_or_insert(crew_of(load.ticket()).name, []).push(volume)

      shown = team.forester.get("/loads/L{id}")
      if over == 0 {
        expect not shown.json_at("overrun").contains(species)
      } else {
        expect shown.json_at("overrun.{species}") == "{over}.000"
      }
    }

    expect statement.json_at("permit.species.{species}.remaining") == "{allowed - total}.000"
    expect json.parse(statement.body).at("crews").decode<Map<Text, json.RawJson>>().size
      == credited.size
    for crew, volumes in credited {
      expect statement.int_at("crews.{crew}.loads") == volumes.size
      if volumes.sum() == 0 {
        expect not statement.json_at("crews.{crew}.volumes").contains(species)
      } else {
        expect statement.json_at("crews.{crew}.volumes.{species}") == "{volumes.sum()}.000"
      }
    }
  }
}

fn Model.check_counts(self, team: Team, permit: Str) {
  var unreported = List<Text>(), canceled = List<Text>()
  for id, load in @loads {
    if permit_of(load.ticket()) != permit { continue }
    if load.is_canceled {
      canceled.push("L{id}")
    } else if load.reporter is none and not load.entries.is_empty() {
      unreported.push("L{id}")
    }
  }

  statement = team.forester.get("/permits/{permit}/statement")
  for (kind, ids) in [("unreported", unreported), ("canceled", canceled)] {
    expect statement.int_at("{kind}_loads") == ids.size
    expect listed_loads(team.forester, permit, "only_{kind}=true") == ids.sorted()
  }
}

fn Model.check_sight(self, crews: [TestClient]) {
  for id, load in @loads {
    for crew in Crew.all {
      expect crews[Int(crew)].get("/loads/L{id}").status()
        == if load.is_seen_by(crew) { 200 } else { 404 }
    }
  }
}

fn compare(steps: [Step]) {
  with_server(() => {
    team = set_up()
    crews = [team.crew, add_user("dee", "crew")]
    expect issue_block(team.forester, "B", "cal", 4, 4).status() == 201
    expect issue_block(team.forester, "A", "dee", 5, 5).status() == 201
    var model = Model {}
    for step in steps {
      model.take_step(team, crews, step)
      for permit in ["A", "B"] {
        model.check_account(team, permit)
        model.check_counts(team, permit)
      }

      model.check_sight(crews)
    }

    for permit in ["A", "B"] { model.settle(team, permit) }
  })
}

test "the server agrees with a plain model" (steps: List<Step>) with scenarios {
  set_time_limit(120s)
  compare(steps)
}

// Generated steps seldom get this far.
test "they agree as a load moves between crews and permits, and both are settled" with scenarios {
  heavy = Scaled { pine: 3, fir: 2 }
  compare([
    :report(1, none, none),
    :measure(1, none, heavy),
    :measure(2, none, heavy),
    :move(1, 4, :mistyped, :fay),
    :move(1, 1, :mistyped, :fay),
    :resend(1),
    :move(1, 5, :mistyped, :fay),
    :report(1, none, none),
    :measure(1, 1, Scaled { pine: 3, fir: 3 }),
    :void(1),
    :void(3),
    :void(4),
    :settle(1),
    :settle(4),
    :restart,
    :resend(1),
    :cancel(2),
  ])
}

test "they agree on a scaler's moves and resends, whatever happens to the load next"
    with scenarios {
  next = each(
    Step.report(1, none, none),
    Step.move(1, 1, :duplicate, :fay),
    Step.cancel(1),
    Step.settle(4),
  )
  compare([
    :measure(1, none, Scaled { pine: 3, fir: 3 }),
    :move(1, 5, :mistyped, :sam),
    :move(1, 4, :mistyped, :sam),
    next,
    :restart,
    :resend(1),
    :move(1, 2, :mistyped, :sam),
    :move(1, 2, :mistyped, :fay),
    :resend(1),
  ])
}

test "they agree that a load has 100 revisions at most" with scenarios {
  set_time_limit(120s)
  compare(List.filled(101, Step.measure(1, none, Scaled { pine: 0, fir: 0 })))
}
