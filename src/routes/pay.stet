// A crew's pay on a permit.
import json { Json }
import server/http { Request, Response }
import server/verbs { Verbs }
import ../access { Forester }
import ../rates { Percent, Price, Prices, Rates, Terms }
import ../scaling { Revision }
import ../state { database }
import ../users { Stamp }
import ../values { Id, Name }

pub fn add_routes(edit router: http.Router<Text>) {
  router.write("PUT /permits/:id/crews/:crew/rates", set_rates)
}

data RatesView {
  revision: Int,
  rates: Prices,
  other_rate: Price?,
  overrun_percent: Int,
  set: Stamp,
}

RatesView is Json { writes_null = true }

fn rates_view(revision: Int, saved: Rates) -> RatesView {
  RatesView {
    revision,
    rates: saved.terms.rates,
    other_rate: saved.terms.other_rate,
    overrun_percent: saved.terms.overrun_percent,
    set: saved.set,
  }
}

data NewRates is Json {
  rates: Prices,
  other_rate: Price? = none,
  overrun_percent: Percent = 100,
  revision: Revision = 1,
}

fn set_rates(forester: Forester, request: Request, id: Id, crew: Name, new: NewRates) -> Response {
  terms = Terms {
    rates: new.rates,
    other_rate: new.other_rate,
    overrun_percent: new.overrun_percent,
  }

  database.write(request, forester.caller, (state, tx) => {
    (outcome, saved) = rates.set(edit state, tx, id, crew, new.revision, terms)
    http.json_of(outcome.status, rates_view(new.revision, saved))
  })
}
