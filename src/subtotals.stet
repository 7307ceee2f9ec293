// What each batch of a permit's loads has taken, where a batch is a run of places in the order of
// arrival. With these, finding where an allowance ran out takes one batch's loads and not all of
// them. They aren't saved, so `rebuild` has to run at each start.
import server/store
import ./ledger { owed_liters }
import ./loads { Load }
import ./permits { Permit }
import ./proofs/sums { total }
import ./state { State }
import ./values { CubicMeters, Species }

// On the largest permit, a search then spends about as long on subtotals as on one batch's loads.
pub const batch_size = 64

// A volume for each species that the permit lists, in its order. When many permits take turns,
// each load may have a batch to itself, so this leaves out the names.
pub type Subtotal = List<CubicMeters>

pub type Subtotals = store.Table<(Text, Int), Subtotal, store.Unsaved>  // by permit and batch

pub type Permits = store.Table<Text, Permit>

pub fn batch_of(arrival: Int) -> Int { arrival.floor_div(batch_size) }

pub fn listed_species(terms: Permits, id: Str) -> List<Species> {
  claim terms.row(id)?.allowed.keys() == result

  terms.read(id, permit => permit.allowed.keys()) else panic("a permit is never removed")
}

// Adds a load to its batch, or with a `sign` of -1 takes it out.
pub fn add(edit subtotals: Subtotals, terms: Permits, load: Load, sign: Int) {
  require sign == 1 or sign == -1
  claim if fit(old subtotals, terms) { fit(subtotals, terms) }
  claim has_batch(subtotals, load) and every permit: Text, batch: Int {
    if (old subtotals).row((permit, batch)) is not none {
      subtotals.row((permit, batch)) is not none
    }
  }

  claim every permit: Text, batch: Int, at: Int {
    if species_at(terms, permit, at) is some(species) {
      liters(subtotals, permit, batch, at)
        == liters(old subtotals, permit, batch, at) + sign * share(load, permit, batch, species)
    }
  }

  (arrival, volumes) = (load.arrival else return, load.volumes() else return)
  key = (load.permit, batch_of(arrival))
  listed = listed_species(terms, load.permit)
  earlier = subtotals.get(key) else []
  subtotals.put(key, List.filled_by(listed.size, at => {
    (earlier.get(at) else 0) + (volumes.get(listed[at]) else 0) * sign
  }))
}

pub fn rebuild(edit state: State) {
  claim are_right(state)
  claim identical(state, State { ..old state, subtotals: state.subtotals })

  state.subtotals.clear()
  spec var unread = state.loads.contents()
  for row in state.loads.all() {
    invariant fit(state.subtotals, state.permits)
    invariant every id: Text { identical(unread.get(id), _rest.rows_left().get(id)) }
    invariant every id: Text {
      if state.loads.row(id) is some(load) and not unread.has(id) {
        has_batch(state.subtotals, load)
      }
    }

    invariant every permit: Text, batch: Int, at: Int {
      if species_at(state.permits, permit, at) is some(species) {
        liters(state.subtotals, permit, batch, at)
            + total(unread, (_, load) => share(load, permit, batch, species))
          == total(state.loads.contents(), (_, load) => share(load, permit, batch, species))
      }
    }

    spec unread = unread.without(row.key())
    row.read(load => add(edit state.subtotals, state.permits, load, 1))
  }
}

// ## What the claims say

pub spec fn species_at(terms: Permits, permit: Str, at: Int) -> Species? {
  terms.row(permit)?.allowed.keys().get(at)
}

pub spec fn liters(subtotals: Subtotals, permit: Str, batch: Int, at: Int) -> Int {
  subtotals.row((permit, batch))?.get(at)?.units else 0
}

pub spec fn share(load: Load, permit: Str, batch: Int, species: Str) -> Int {
  if load.arrival is some(arrival) and batch * 64 <= arrival < batch * 64 + 64 {
    owed_liters(load, permit, species)
  } else {
    0
  }
}

pub spec fn batch_liters(state: State, permit: Str, batch: Int, species: Str) -> Int {
  state.loads.sum(load => share(load, permit, batch, species))
}

spec fn has_batch(subtotals: Subtotals, load: Load) -> Bool {
  if load.arrival is some(arrival) and load.volumes() is not none {
    subtotals.row((load.permit, batch_of(arrival))) is not none
  }
}

spec fn fit(subtotals: Subtotals, terms: Permits) -> Bool {
  every permit: Text, batch: Int {
    if subtotals.row((permit, batch)) is some(subtotal) {
      terms.row(permit)?.allowed.keys().size == subtotal.size
    }
  }
}

// Each load that counts is in a batch, and each subtotal is the sum of its batch's loads.
pub spec fn are_right(state: State) -> Bool {
  fit(state.subtotals, state.permits)
    and (every id: Text {
      if state.loads.row(id) is some(load) { has_batch(state.subtotals, load) }
    })
    and every permit: Text, batch: Int, at: Int {
      if state.subtotals.row((permit, batch)) is not none
          and species_at(state.permits, permit, at) is some(species) {
        liters(state.subtotals, permit, batch, at) == batch_liters(state, permit, batch, species)
      }
    }
}

// A start finds no subtotals, and may have no room for any. Flags have to be right all the same.
pub proof fn none_are_needed(state: State) {
  claim are_right(State { ..state, subtotals: store.Table() })
}

// A batch that has no row has no loads, so it's right too.
pub proof fn all_add_up(state: State) {
  claim if are_right(state) {
    every permit: Text, batch: Int, at: Int {
      if species_at(state.permits, permit, at) is some(species) {
        liters(state.subtotals, permit, batch, at) == batch_liters(state, permit, batch, species)
      }
    }
  }

  prove every permit: Text, batch: Int, species: Text {
    if are_right(state) and state.subtotals.row((permit, batch)) is none {
      batch_liters(state, permit, batch, species) == 0
    }
  } by {
    sums.same_amounts_same_sum(state, load => share(load, permit, batch, species), _ => 0)
    sums.sum_is_total(state, _ => 0)
  }
}
