// Setting up permits, and reading their accounts.
import error
import json { Json }
import server/http { Request, Response }
import server/verbs { Verbs }
import ../access { Forester }
import ../ledger { Balance }
import ../permits { Allowances }
import ../state { database, State }
import ../users { Stamp }
import ../values { Id }
import ./pages { Page, Wanted }

pub fn add_routes(edit router: http.Router<Text>) {
  router.read("GET /permits", list)
  router.write("POST /permits", open)
  router.read("GET /permits/:id", show)
}

data PermitView is Json { id: Text, species: Map<Text, Balance>, opened: Stamp }

fn view(state: State, id: Str) -> PermitView {
  permit = error.found(state.permits.get(id))
  PermitView { id, species: ledger.balances(state, id, permit), opened: permit.opened }
}

fn list(_: Forester, request: Request, wanted: Wanted) -> Page<PermitView> {
  database.read(request, state => {
    pages.of(state.permits.all().page(wanted.from, wanted.limit, (id, _) => view(state, id)))
  })
}

data NewPermit is Json { id: Id, allowed: Allowances }

fn open(forester: Forester, request: Request, new: NewPermit) -> Response {
  database.write(request, forester.caller, (state, tx) => {
    permits.open(edit state, tx, new.id, new.allowed)
    http.json_of(201, view(state, new.id))
  })
}

fn show(_: Forester, request: Request, id: Id) -> PermitView {
  database.read(request, state => view(state, id))
}
