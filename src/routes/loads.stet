// Recording loads, and looking them up.
import error
import json { Json }
import server/http { Request, Response }
import server/verbs { Verbs }
import ../access { Crew, Forester, Scaler, Worker }
import ../duplicates
import ../loads { Haul, Load, Measurement, Move, Outcome, Truck }
import ../overruns { Overrun }
import ../scaling { Entry }
import ../state { database, State }
import ../tickets { Number }
import ../users { Decision }
import ../values { Id, ReadableReason }
import ./pages { Page, Wanted }

pub fn add_routes(edit router: http.Router<Text>) {
  router.read("GET /permits/:id/loads", list)
  router.read("GET /loads/:id", show)
  router.write("PUT /loads/:id", report)
  router.write("PUT /loads/:id/scale", measure)
  router.write("POST /loads/:id/move", move)
  router.write("POST /loads/:id/cancel", cancel)
}

data LoadView {
  id: Text,
  ticket: Int,
  permit: Text,
  haul: Haul?,
  revision: Int,
  measurements: List<Measurement>,
  overrun: Overrun,
  moves: List<Move>,
  canceled: Decision?,
}

LoadView is Json { writes_null = true }

fn view(id: Str, load: Load, take overrun: Overrun) -> LoadView {
  LoadView {
    id,
    ticket: load.ticket,
    permit: load.permit,
    haul: load.haul,
    revision: load.measurements.size,
    measurements: load.measurements,
    overrun,
    moves: load.moves,
    canceled: load.canceled,
  }
}

fn saved_view(state: State, id: Str) -> LoadView {
  load = state.loads.get(id) else panic("the change has saved or found this load")
  view(id, load, overruns.of_load(state, id, load))
}

fn reply(state: State, id: Str, outcome: Outcome) -> Response {
  http.json_of(if outcome == :saved { 201 } else { 200 }, saved_view(state, id))
}

data Filter is http.Query { only_overruns: Bool = false }

fn list(_: Forester, request: Request, id: Id, wanted: Wanted, filter: Filter) -> Page<LoadView> {
  database.read(request, state => {
    _ = error.found(state.permits.get(id))
    flagged = if filter.only_overruns { some(overruns.flagged_loads(state, id)) } else { none }
    rows = state.loads.all_with_key(it => it.permit, id)
    var page = pages.of(rows.page(wanted.from, wanted.limit, (load_id, load) => {
      if flagged is some(ids) and not ids.has(load_id) { return none }
      view(load_id, load, Overrun())
    }))

    found = overruns.of_loads(state, id, Set.of(page.items.map(item => item.id)))
    for edit item in page.items { item.overrun = found.get(item.id) else Overrun() }
    page
  })
}

fn show(worker: Worker, request: Request, id: Id) -> LoadView {
  database.read(request, state => {
    load = worker.load(state, id)
    view(id, load, overruns.of_load(state, id, load))
  })
}

data Report is Json { ticket: Number, truck: Truck }

fn report(crew: Crew, request: Request, id: Id, sent: Report) -> Response {
  database.write(request, crew.caller, (state, tx) => {
    outcome = loads.report(edit state, tx, id, sent.ticket, sent.truck)
    reply(state, id, outcome)
  })
}

fn measure(scaler: Scaler, request: Request, id: Id, entry: Entry) -> Response {
  database.write(request, scaler.caller, (state, tx) => {
    outcome = scaling.measure(edit state, tx, id, entry)
    reply(state, id, outcome)
  })
}

data Moving is Json { from: Number, to: Number, reason: ReadableReason }

fn move(forester: Forester, request: Request, id: Id, moving: Moving) -> Response {
  database.write(request, forester.caller, (state, tx) => {
    duplicates.move(edit state, tx, id, moving.from, moving.to, moving.reason)
    http.json_of(200, saved_view(state, id))
  })
}

data Canceling is Json { reason: ReadableReason }

fn cancel(forester: Forester, request: Request, id: Id, canceling: Canceling) -> Response {
  database.write(request, forester.caller, (state, tx) => {
    duplicates.cancel(edit state, tx, id, canceling.reason)
    http.json_of(200, saved_view(state, id))
  })
}
