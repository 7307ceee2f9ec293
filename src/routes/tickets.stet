// Issuing tickets, handing them over, and looking them up.
import error
import json { Json }
import server/http { Request, Response }
import server/verbs { Verbs }
import ../access { Crew, Forester, Worker }
import ../handovers { Handover }
import ../state { database, State }
import ../tickets { Number, Status, Ticket }
import ../users { Decision, Stamp }
import ../values { Id, Name, ReadableReason }
import ./pages { Page, Wanted }

pub fn add_routes(edit router: http.Router<Text>) {
  router.write("POST /permits/:id/blocks", issue)
  router.read("GET /permits/:id/tickets", list_for_permit)
  router.read("GET /tickets", list_for_crew)
  router.read("GET /tickets/:number", show)

  // Saving 10,000 tickets with 10 handovers each takes half of the second that a change usually
  // gets, so a slower machine would refuse the largest range.
  router.with(http.Options { cpu: 5s }, group => {
    group.write("POST /permits/:id/voids", void)
    group.write("POST /permits/:id/handovers", hand_over)
  })
}

data Block is Json { crew: Name, first: Number, last: Number }

fn issue(forester: Forester, request: Request, id: Id, block: Block) -> Response {
  database.write(request, forester.caller, (state, tx) => {
    tickets.issue(edit state, tx, id, block.crew, block.first, block.last)
    http.json_of(201, block)
  })
}

data Voiding is Json { first: Number, last: Number, reason: ReadableReason }

fn void(forester: Forester, request: Request, id: Id, voiding: Voiding) -> Response {
  database.write(request, forester.caller, (state, tx) => {
    tickets.void(edit state, tx, id, voiding.first, voiding.last, voiding.reason)
    http.empty(204)
  })
}

data Handing is Json { from: Name, to: Name, first: Number, last: Number }

fn hand_over(forester: Forester, request: Request, id: Id, sent: Handing) -> Response {
  database.write(request, forester.caller, (state, tx) => {
    handovers.hand_over(edit state, tx, id, sent.from, sent.to, sent.first, sent.last)
    http.empty(204)
  })
}

data TicketView {
  number: Int,
  permit: Text,
  crew: Text,
  issued: Stamp,
  status: Status,
  voided: Decision?,
  loads: List<Text>,
  handovers: List<Handover>,
}

TicketView is Json { writes_null = true }

fn view(state: State, number: Int, ticket: Ticket) -> TicketView {
  TicketView {
    number,
    permit: ticket.permit,
    crew: ticket.crew,
    issued: ticket.issued,
    status: tickets.status(state, number, ticket),
    voided: ticket.voided,
    loads: tickets.load_ids(state, number),
    handovers: ticket.handovers,
  }
}

fn list_for_permit(_: Forester, request: Request, id: Id, wanted: Wanted) -> Page<TicketView> {
  database.read(request, state => {
    _ = error.found(state.permits.get(id))
    rows = state.tickets.all_with_key(it => it.permit, id)
    pages.of(rows.page(wanted.from, wanted.limit, (number, ticket) => view(state, number, ticket)))
  })
}

fn list_for_crew(crew: Crew, request: Request, wanted: Wanted) -> Page<TicketView> {
  database.read(request, state => {
    rows = state.tickets.all_with_key(it => it.crew, crew.caller.id)
    pages.of(rows.page(wanted.from, wanted.limit, (number, ticket) => view(state, number, ticket)))
  })
}

fn show(worker: Worker, request: Request, number: Number) -> TicketView {
  database.read(request, state => view(state, number, worker.ticket(state, number)))
}
