// A crew's pay on a permit.
import format
import json { Json }
import server/http { Request, Response }
import server/verbs { Verbs }
import ../access { Forester, PayReader }
import ../advances { Advance, Amount }
import ../pay { Figures, Line }
import ../rates { Percent, Price, Prices, Rates, Terms }
import ../resends { Revision }
import ../state { database }
import ../users { Decision, Stamp }
import ../values { Id, Money, Name }
import ./bodies { Canceling }
import ./limits { room_for_pay }

pub fn add_routes(edit router: http.Router<Text>) {
  router.write("PUT /permits/:id/crews/:crew/rates", set_rates)
  router.write("PUT /permits/:id/crews/:crew/advances/:advance", record_advance)
  router.write("POST /permits/:id/crews/:crew/advances/:advance/cancel", cancel_advance)
  router.with(room_for_pay(), group => group.read("GET /permits/:id/crews/:crew/pay", show_slip))
}

data RatesView {
  revision: Int,
  rates: Prices,
  other_rate: Price?,
  overrun_percent: Int,
  set: Stamp,
}

RatesView is Json { writes_null = true }

fn rates_view(revision: Int, saved: Rates) -> RatesView {
  RatesView {
    revision,
    rates: saved.terms.rates,
    other_rate: saved.terms.other_rate,
    overrun_percent: saved.terms.overrun_percent,
    set: saved.set,
  }
}

data NewRates is Json {
  rates: Prices,
  other_rate: Price? = none,
  overrun_percent: Percent = 100,
  revision: Revision = 1,
}

fn set_rates(forester: Forester, request: Request, id: Id, crew: Name, new: NewRates) -> Response {
  terms = Terms {
    rates: new.rates,
    other_rate: new.other_rate,
    overrun_percent: new.overrun_percent,
  }

  database.write(request, forester.caller, (state, tx) => {
    (outcome, saved) = rates.set(edit state, tx, id, crew, new.revision, terms)
    http.json_of(outcome.status, rates_view(new.revision, saved))
  })
}

data AdvanceView { id: Text, amount: Money, paid: Stamp, canceled: Decision? }
AdvanceView is Json { writes_null = true }

fn advance_view(id: Str, saved: Advance) -> AdvanceView {
  AdvanceView { id, amount: saved.amount, paid: saved.paid, canceled: saved.canceled }
}

data NewAdvance is Json { amount: Amount }

fn record_advance(
  forester: Forester,
  request: Request,
  id: Id,
  crew: Name,
  advance: Id,
  new: NewAdvance,
) -> Response {
  database.write(request, forester.caller, (state, tx) => {
    (outcome, saved) = advances.record(edit state, tx, id, crew, advance, new.amount)
    http.json_of(outcome.status, advance_view(advance, saved))
  })
}

fn cancel_advance(
  forester: Forester,
  request: Request,
  id: Id,
  crew: Name,
  advance: Id,
  canceling: Canceling,
) -> Response {
  database.write(request, forester.caller, (state, tx) => {
    saved = advances.cancel(edit state, tx, id, crew, advance, canceling.reason)
    http.json_of(200, advance_view(advance, saved))
  })
}

data SlipView is Json {
  lines: Map<Text, Line>,
  figures: format.Flat<Figures>,
  revisions: List<RatesView>,
  advances: List<AdvanceView>,
  final: Bool,
}

fn show_slip(reader: PayReader, request: Request, id: Id, crew: Name) -> SlipView {
  database.read(request, state => {
    reader.check_sees_pay(state, id, crew)
    slip = pay.slip(state, id, crew)
    revisions = state.rates.get((id, crew))?.revisions else []
    SlipView {
      lines: slip.lines,
      figures: format.Flat(slip.figures),
      revisions: List.filled_by(revisions.size, at => rates_view(at + 1, revisions[at])),
      advances: advances.of_crew(state, id, crew).map(((name, saved)) => advance_view(name, saved)),
      final: state.is_settled(id),
    }
  })
}
