// What a crew's wood earns on a permit. Rates name their revision, as a scaler's entries do, so a
// late resend of old ones can't undo a change.
import error
import json { Json }
import server/saved_state { Tx }
import ./loads { Outcome }
import ./permits
import ./scaling { Revision }
import ./state { State }
import ./tickets
import ./users { Stamp }
import ./values { Id, Money, Name, Species, max_species }

// For a cubic meter.
pub type Price = Money where 0 <= it <= 100_000

pub type Prices = Map<Species, Price> where 1 <= it.size <= max_species, "must list 1 to 50 species"

pub type Percent = Int where 0 <= it <= 100

pub data Terms { rates: Prices, other_rate: Price?, overrun_percent: Percent }

pub fn Terms.price_of(self, species: Str) -> Price? { @rates.get(species) else @other_rate }

pub data Rates { terms: Terms, set: Stamp }

pub data RateHistory { revisions: List<Rates> = [] }

pub fn latest(state: State, permit: Str, crew: Str) -> Terms? {
  try state.rates.read((permit, crew), history => history.revisions.last()?.terms)
}

pub fn set(
  edit state: State,
  tx: Tx,
  permit: Id,
  crew: Name,
  revision: Revision,
  terms: Terms,
) -> (Outcome, Rates) {
  stamp = users.act_as(tx, :forester)
  tickets.check_holder(state, permit, crew)
  var history = state.rates.get((permit, crew)) else RateHistory {}
  if history.revisions.get(revision - 1) is some(saved) and saved.terms == terms {
    return (:resent, saved)
  }

  next = history.revisions.size + 1
  if revision != next {
    fail error.conflict("The next revision of these rates is {next}.", code: "wrong_revision")
  }

  permits.check_open(state, permit)
  rates = Rates { terms, set: stamp }
  history.revisions.push(rates)
  state.rates.put((permit, crew), history)
  (:saved, rates)
}
