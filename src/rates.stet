// What a crew's wood earns on a permit. Rates name their revision, as a scaler's entries do, so a
// late resend of old ones can't undo a change. It's refused, since they're no longer in force.
import error
import json { Json }
import server/saved_state { Tx }
import ./permits
import ./resends { Outcome, Revision, max_revisions }
import ./state { State }
import ./tickets
import ./users { Role, Stamp }
import ./values { Id, Money, Name, Species, max_species }

// For a cubic meter.
pub type Price = Money where 0 <= it <= 100_000

pub type Prices = Map<Species, Price> where 1 <= it.size <= max_species, "must list 1 to 50 species"

pub type Percent = Int where 0 <= it <= 100

pub data Terms { rates: Prices, other_rate: Price?, overrun_percent: Percent }

pub fn Terms.price_of(self, species: Str) -> Price? { @rates.get(species) else @other_rate }

pub data Rates { terms: Terms, set: Stamp }

pub data RateHistory { revisions: List<Rates> = [] }

pub fn latest(state: State, permit: Str, crew: Str) -> Terms? {
  claim identical(result, terms_in_force(state, permit, crew))

  try state.rates.read((permit, crew), history => history.revisions.last()?.terms)
}

pub fn set(
  edit state: State,
  tx: Tx,
  permit: Id,
  crew: Name,
  revision: Revision,
  terms: Terms,
) -> (Outcome, Rates) {
  spec earlier = revisions_of(old state, permit, crew)
  spec is_resend = revision == earlier.size and earlier.last()?.terms == terms
  claim succeeds
    == (tx.role == Role.forester.code
      and (is_resend
        or (tickets.has_held(old state, permit, crew)
          and revision == earlier.size + 1
          and permits.is_open(old state, permit))))
  claim if is_resend { identical(state, old state) }
  claim if succeeds and not is_resend {
    identical(terms_in_force(state, permit, crew), some(terms))
  }

  claim if tx.role == Role.forester.code
      and tickets.has_held(old state, permit, crew)
      and revision < earlier.size {
    fails error.Error { status: 409, code: "wrong_revision", .. }
  }

  // A forester who is told that rates were accepted can rely on the crew being paid at them.
  claim if succeeds {
    terms_in_force(state, permit, crew) == terms and result.1.terms == terms
  }

  claim identical(state, State { ..old state, rates: state.rates })
  claim state.rates.differs_only_at((old state).rates, (permit, crew))

  stamp = users.act_as(tx, :forester)
  var history = state.rates.get((permit, crew)) else RateHistory {}
  count = history.revisions.size
  if revision == count and history.revisions.last() is some(saved) and saved.terms == terms {
    return (:resent, saved)
  }

  tickets.check_has_held(state, permit, crew)
  if count >= max_revisions {
    fail error.conflict("All 100 revisions of these rates are used.", code: "wrong_revision")
  }

  if revision != count + 1 {
    fail error.conflict("The next revision of these rates is {count + 1}.", code: "wrong_revision")
  }

  permits.check_open(state, permit)
  rates = Rates { terms, set: stamp }
  history.revisions.push(rates)
  state.rates.put((permit, crew), history)
  (:saved, rates)
}

// ## What the claims say

spec fn revisions_of(state: State, permit: Str, crew: Str) -> List<Rates> {
  state.rates.row((permit, crew))?.revisions else []
}

pub spec fn terms_in_force(state: State, permit: Str, crew: Str) -> Terms? {
  state.rates.row((permit, crew))?.revisions.last()?.terms
}

// For a cubic meter, in cents.
pub spec fn price_under(terms: Terms?, species: Str) -> Int? {
  given = try terms
  if given.rates.has(species) { given.rates.get(species)?.units } else { given.other_rate?.units }
}
