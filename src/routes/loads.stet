// Recording loads, and looking them up.
import json { Json }
import server/http { Request, Response }
import server/verbs { Verbs }
import ../access { Crew, Worker }
import ../loads { Haul, Load, Outcome, Truck }
import ../state { database, State }
import ../tickets { Number }
import ../values { Id }

pub fn add_routes(edit router: http.Router<Text>) {
  router.read("GET /loads/:id", show)
  router.write("PUT /loads/:id", report)
}

data LoadView { id: Text, ticket: Int, permit: Text, haul: Haul? }
LoadView is Json { writes_null = true }

fn view(id: Str, load: Load) -> LoadView {
  LoadView { id, ticket: load.ticket, permit: load.permit, haul: load.haul }
}

fn saved_view(state: State, id: Str) -> LoadView {
  view(id, state.loads.get(id) else panic("the change has saved or found this load"))
}

fn reply(state: State, id: Str, outcome: Outcome) -> Response {
  http.json_of(if outcome == :saved { 201 } else { 200 }, saved_view(state, id))
}

fn show(worker: Worker, request: Request, id: Id) -> LoadView {
  database.read(request, state => view(id, worker.load(state, id)))
}

data Report is Json { ticket: Number, truck: Truck }

fn report(crew: Crew, request: Request, id: Id, sent: Report) -> Response {
  database.write(request, crew.caller, (state, tx) => {
    outcome = loads.report(edit state, tx, id, sent.ticket, sent.truck)
    reply(state, id, outcome)
  })
}
