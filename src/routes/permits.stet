// Setting up permits, reading their accounts and settling them.
import error
import json { Json }
import server/http { Request, Response }
import server/verbs { Verbs }
import ../access { Forester }
import ../ledger { Balance }
import ../pay { Payroll }
import ../permits { Allowances }
import ../settlement { Blockers }
import ../state { database, State }
import ../statement { Delivered }
import ../unpriced { Unpriced }
import ../users { Stamp }
import ../values { Id }
import ./limits { room_for_pay }
import ./pages { Page, Wanted }

pub fn add_routes(edit router: http.Router<Text>) {
  router.read("GET /permits", list)
  router.write("POST /permits", open)
  router.read("GET /permits/:id", show)
  router.with(room_for_pay(), group => group.read("GET /permits/:id/statement", show_statement))

  // Checking the largest permit's tickets and prices takes over half of the second that a change
  // usually gets, so a slower machine could never settle it.
  router.with(
    http.Options { ..room_for_pay(), cpu: 5s },
    group => group.write("POST /permits/:id/settle", settle),
  )
}

data PermitView { id: Text, species: Map<Text, Balance>, opened: Stamp, settled: Stamp? }
PermitView is Json { writes_null = true }

fn view(state: State, id: Str) -> PermitView {
  permit = error.found(state.permits.get(id))
  PermitView {
    id,
    species: ledger.balances(state, id, permit),
    opened: permit.opened,
    settled: permit.settled,
  }
}

fn list(_: Forester, request: Request, wanted: Wanted) -> Page<PermitView> {
  database.read(request, state => {
    pages.of(state.permits.all().page(wanted.from, wanted.limit, (id, _) => view(state, id)))
  })
}

data NewPermit is Json { id: Id, allowed: Allowances }

fn open(forester: Forester, request: Request, new: NewPermit) -> Response {
  database.write(request, forester.caller, (state, tx) => {
    permits.open(edit state, tx, new.id, new.allowed)
    http.json_of(201, view(state, new.id))
  })
}

fn show(_: Forester, request: Request, id: Id) -> PermitView {
  database.read(request, state => view(state, id))
}

data Statement is Json {
  permit: PermitView,
  crews: Map<Text, Delivered>,
  unreported_loads: Int,
  canceled_loads: Int,
  pay: Payroll,
}

// The JSON is written inside the read, since a large statement's takes too long for a handler.
fn show_statement(_: Forester, request: Request, id: Id) -> Response {
  database.read(request, state => {
    permit = view(state, id)
    wood = pay.wood_on(state, id)
    payroll = pay.payroll(state, id, wood)
    http.json_of(200, Statement {
      permit,
      crews: wood.delivered,
      unreported_loads: statement.unreported_loads(state, id).count(),
      canceled_loads: statement.canceled_loads(state, id).count(),
      pay: payroll,
    })
  })
}

// These have the fields of any other error, and what stands in the way.
data Refusal is Json { error: Text, message: Text, tickets: Blockers }
data RatesMissing is Json { error: Text, message: Text, unpriced: Unpriced }

fn settle(forester: Forester, request: Request, id: Id) -> Response {
  database.write(
    request,
    forester.caller,
    (state, tx) => match settlement.settle(edit state, tx, id) {
      :settled => http.json_of(200, view(state, id))
      :refused(tickets) => {
        message = "Each number has to be voided, or measured on one load."
        http.json(409, json.encode(Refusal { error: "tickets_outstanding", message, tickets }))
      }
      :rates_missing(missing) => {
        message = "Each crew needs a rate for all of its wood."
        http.json(409, json.encode(RatesMissing {
          error: "rates_missing",
          message,
          unpriced: missing,
        }))
      }
    },
  )
}
