// Recording loads, and looking them up.
import json { Json }
import server/http { Request, Response }
import server/verbs { Verbs }
import ../access { Crew, Scaler, Worker }
import ../loads { Haul, Load, Measurement, Outcome, Truck }
import ../scaling { Entry }
import ../state { database, State }
import ../tickets { Number }
import ../values { Id }

pub fn add_routes(edit router: http.Router<Text>) {
  router.read("GET /loads/:id", show)
  router.write("PUT /loads/:id", report)
  router.write("PUT /loads/:id/scale", measure)
}

data LoadView {
  id: Text,
  ticket: Int,
  permit: Text,
  haul: Haul?,
  revision: Int,
  measurements: List<Measurement>,
}

LoadView is Json { writes_null = true }

fn view(id: Str, load: Load) -> LoadView {
  LoadView {
    id,
    ticket: load.ticket,
    permit: load.permit,
    haul: load.haul,
    revision: load.measurements.size,
    measurements: load.measurements,
  }
}

fn saved_view(state: State, id: Str) -> LoadView {
  view(id, state.loads.get(id) else panic("the change has saved or found this load"))
}

fn reply(state: State, id: Str, outcome: Outcome) -> Response {
  http.json_of(if outcome == :saved { 201 } else { 200 }, saved_view(state, id))
}

fn show(worker: Worker, request: Request, id: Id) -> LoadView {
  database.read(request, state => view(id, worker.load(state, id)))
}

data Report is Json { ticket: Number, truck: Truck }

fn report(crew: Crew, request: Request, id: Id, sent: Report) -> Response {
  database.write(request, crew.caller, (state, tx) => {
    outcome = loads.report(edit state, tx, id, sent.ticket, sent.truck)
    reply(state, id, outcome)
  })
}

fn measure(scaler: Scaler, request: Request, id: Id, entry: Entry) -> Response {
  database.write(request, scaler.caller, (state, tx) => {
    outcome = scaling.measure(edit state, tx, id, entry)
    reply(state, id, outcome)
  })
}
