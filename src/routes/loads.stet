// Recording loads, and looking them up.
import error
import json { Json }
import server/http { Request, Response, SignedIn }
import server/verbs { Verbs }
import ../access { Crew, Forester, Mover, Scaler, Worker }
import ../loads { Haul, Load, Measurement, Move, Truck }
import ../moves
import ../overruns { Overrun }
import ../resends { Outcome }
import ../scaling { Entry }
import ../state { database }
import ../statement
import ../tickets { Number }
import ../users { Decision }
import ../values { Id, ReadableReason }
import ./bodies { Canceling }
import ./pages { Page, Wanted }

pub fn add_routes(edit router: http.Router<Text>) {
  router.read("GET /permits/:id/loads", list)
  router.read("GET /loads/:id", show)
  router.write("PUT /loads/:id", report)
  router.write("PUT /loads/:id/scale", measure)
  router.write("POST /loads/:id/move", move)
  router.write("POST /loads/:id/cancel", cancel)
}

data LoadView {
  id: Text,
  ticket: Int,
  permit: Text,
  haul: Haul?,
  revision: Int,
  measurements: List<Measurement>,
  overrun: Overrun,
  moves: List<Move>,
  canceled: Decision?,
}

LoadView is Json { writes_null = true }

fn view(id: Str, load: Load, take overrun: Overrun) -> LoadView {
  LoadView {
    id,
    ticket: load.ticket,
    permit: load.permit,
    haul: load.haul,
    revision: load.measurements.size,
    measurements: load.measurements,
    overrun,
    moves: load.moves,
    canceled: load.canceled,
  }
}

fn read_view(caller: SignedIn<Text>, request: Request, id: Id) -> LoadView {
  database.read(request, state => {
    load = access.load_for(caller, state, id)
    view(id, load, overruns.of_load(state, id, load))
  })
}

fn status_of(outcome: Outcome) -> Response { http.empty(outcome.status) }

// A write's reply gets its load afterward, since the flags can take too long to find in a change.
fn with_load(take written: Response, caller: SignedIn<Text>, request: Request, id: Id) -> Response {
  if written.status >= 400 { return written }
  reply = http.json_of(written.status, read_view(caller, request, id))
  if written.is_repeat { reply.as_repeat() } else { reply }
}

data Filter is http.Query {
  only_overruns: Bool = false,
  only_unreported: Bool = false,
  only_canceled: Bool = false,
}

fn list(_: Forester, request: Request, id: Id, wanted: Wanted, filter: Filter) -> Page<LoadView> {
  database.read(request, state => {
    _ = error.found(state.permits.get(id))
    rows = match (filter.only_unreported, filter.only_canceled) {
      (false, false) => state.loads.all_with_key(it => it.permit, id)
      (true, false) => statement.unreported_loads(state, id)
      (false, true) => statement.canceled_loads(state, id)
      (true, true) => return Page { items: [], next: none }  // A canceled load isn't unreported.
    }

    // A page ends early once its items are large. Flags don't count toward that, so they're kept
    // aside until it has ended.
    cutoffs = overruns.cutoffs(state, id)
    var flags = List<Overrun>()
    var page = pages.of(rows.page(wanted.from, wanted.limit, (load_id, load) => {
      overrun = overruns.flags(cutoffs, load)
      if filter.only_overruns and overrun.is_empty() { return none }
      flags.push(overrun)
      view(load_id, load, Overrun())
    }))

    for at, edit item in page.items { swap(edit item.overrun, edit flags[at]) }
    page
  })
}

fn show(worker: Worker, request: Request, id: Id) -> LoadView {
  read_view(worker.caller, request, id)
}

data Report is Json { ticket: Number, truck: Truck }

fn report(crew: Crew, request: Request, id: Id, sent: Report) -> Response {
  written = database.write(request, crew.caller, (state, tx) => {
    status_of(loads.report(edit state, tx, id, sent.ticket, sent.truck))
  })

  with_load(written, crew.caller, request, id)
}

fn measure(scaler: Scaler, request: Request, id: Id, entry: Entry) -> Response {
  written = database.write(request, scaler.caller, (state, tx) => {
    status_of(scaling.measure(edit state, tx, id, entry))
  })

  with_load(written, scaler.caller, request, id)
}

data Moving is Json { from: Number, to: Number, reason: ReadableReason }

fn move(mover: Mover, request: Request, id: Id, moving: Moving) -> Response {
  written = database.write(request, mover.caller, (state, tx) => {
    moves.move(edit state, tx, id, moving.from, moving.to, moving.reason)
    http.empty(200)
  })

  with_load(written, mover.caller, request, id)
}

fn cancel(forester: Forester, request: Request, id: Id, canceling: Canceling) -> Response {
  written = database.write(request, forester.caller, (state, tx) => {
    loads.cancel(edit state, tx, id, canceling.reason)
    http.empty(200)
  })

  with_load(written, forester.caller, request, id)
}
