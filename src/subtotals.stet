// What each batch of a permit's loads has taken, where a batch is a run of them in the order of
// arrival. With these, finding where an allowance ran out takes one batch's loads and not all of
// them. They only save time, since a search reads any load that's in no batch, such as the latest.
import server/store
import ./ledger { owed_liters }
import ./loads { Load }
import ./permits { Permit }
import ./proofs/sums { total }
import ./state { State }
import ./values { CubicMeters, Species }

// On the largest permit, a search then spends about as long on subtotals as on loads.
const batch_size = 64

// Of the loads that arrived from `start` up to the batch's end. It has a volume for each species
// that the permit lists, in its order.
pub data Subtotal { start: Int, volumes: List<CubicMeters> }

pub type Subtotals = store.Table<(Text, Int), Subtotal, store.Unsaved>  // by permit and batch's end

pub type Permits = store.Table<Text, Permit>

pub fn listed_species(terms: Permits, id: Str) -> List<Species> {
  claim terms.row(id)?.allowed.keys() == result

  terms.read(id, permit => permit.allowed.keys()) else panic("a permit is never removed")
}

// The end of the permit's first batch that ends after this place.
fn next_end(subtotals: Subtotals, permit: Str, place: Int) -> Int? {
  claim if result is some(end) { place < end and subtotals.row((permit, end)) is not none }
  claim every other: Int {
    if place < other and subtotals.row((permit, other)) is not none {
      result is some(end) and end <= other
    }
  }

  for row in subtotals.all().under(permit).after((permit, place)) { return row.key().1 }
  none
}

// The end of the permit's last batch, or 0.
fn last_end(subtotals: Subtotals, permit: Str) -> Int {
  claim every other: Int {
    if subtotals.row((permit, other)) is not none { other <= result }
  }

  for row in subtotals.all().under(permit).reversed() { return row.key().1 }
  0
}

// Adds a load to its batch if it has one, or with a `sign` of -1 takes it out.
pub fn add(edit subtotals: Subtotals, terms: Permits, load: Load, sign: Int) {
  require sign == 1 or sign == -1
  claim if fit(old subtotals, terms) { fit(subtotals, terms) }
  claim every permit: Text, end: Int {
    subtotals.row((permit, end))?.start == (old subtotals).row((permit, end))?.start
  }

  claim every permit: Text, end: Int, at: Int {
    if fit(old subtotals, terms)
        and subtotals.row((permit, end))?.start is some(start)
        and species_at(terms, permit, at) is some(species) {
      liters(subtotals, permit, end, at)
        == liters(old subtotals, permit, end, at) + sign * share(load, permit, species, start, end)
    }
  }

  (arrival, volumes) = (load.arrival else return, load.volumes() else return)
  key = (load.permit, next_end(subtotals, load.permit, arrival) else return)
  earlier = subtotals.get(key) else panic("a batch has a subtotal")
  if arrival < earlier.start { return }
  listed = listed_species(terms, load.permit)
  subtotals.put(key, Subtotal {
    start: earlier.start,
    volumes: List.filled_by(listed.size, at => {
      earlier.volumes[at] + (volumes.get(listed[at]) else 0) * sign
    }),
  })
}

// Adds up each of these species, over the permit's loads that arrived from `start` up to `end`.
pub fn add_up(
  state: State,
  permit: Str,
  listed: [Text],
  start: Int,
  end: Int,
) -> List<CubicMeters> {
  claim result.size == listed.size
  claim every at in 0..listed.size {
    result[at].units == liters_between(state, permit, listed[at], start, end)
  }

  var taken = List.filled(listed.size, CubicMeters(0)), next = start
  spec var unread = state.loads.contents()
  for row in state.loads.all_by(it => it.arrival).from((permit, start)).before((permit, end)) {
    invariant taken.size == listed.size and start <= next
    invariant every id: Text {
      if unread.has(id) {
        identical(unread.get(id), state.loads.row(id))
      } else if state.loads.row(id) is some(load) {
        load.arrival is some(arrival) and arrival < next
      }
    }

    invariant every id: Text {
      if unread.get(id) is some(load) and is_between(load, permit, start, end) {
        _rest.rows_left().get(id) is not none
      }
    }

    invariant every at in 0..listed.size {
      taken[at].units + total(unread, (_, load) => share(load, permit, listed[at], start, end))
        == total(state.loads.contents(), (_, load) => share(load, permit, listed[at], start, end))
    }

    spec unread = unread.without(row.key())
    row.read(load => {
      next = checked_arrival(load, permit, next, end) + 1
      add_volumes(edit taken, listed, load)
    })
  }

  taken
}

// For a walk by the index of arrivals. A proof doesn't know its order, or that it gives a load only
// once.
pub fn checked_arrival(load: Load, permit: Str, start: Int, end: Int) -> Int {
  arrival = load.arrival else panic("the index has only measured loads")
  if load.permit != permit or load.canceled is not none or not (start <= arrival < end) {
    panic("the index has a permit's loads in the order of arrival")
  }

  arrival
}

fn add_volumes(edit taken: List<CubicMeters>, listed: [Text], load: Load) {
  require taken.size == listed.size
  claim taken.size == listed.size
  claim every at in 0..listed.size {
    taken[at].units
      == (old taken)[at].units + (load.measurements.last()?.volumes.get(listed[at])?.units else 0)
  }

  latest = load.measurements.last() else return
  for at, species in listed { taken[at] += latest.volumes.get(species) else 0 }
}

// The start and end of the batch that has this place, or else of the loads after the last batch.
fn run_at(state: State, permit: Str, place: Int) -> (Int, Int) {
  end = next_end(state.subtotals, permit, place)
    else return (last_end(state.subtotals, permit), state.last_arrival + 1)
  start = state.subtotals.read((permit, end), subtotal => subtotal.start)
    else panic("a batch has a subtotal")
  (start, end)
}

// Whether the run at this place has loads enough for a new batch. Counting them doesn't read them.
pub fn is_crowded(state: State, permit: Str, place: Int, size: Size = batch_size) -> Bool {
  (start, end) = run_at(state, permit, place)
  count = state.loads.all_by(it => it.arrival).from((permit, start)).before((permit, end)).count()

  // A batch grows only when older loads are moved in, and then both of its parts should be full.
  if state.subtotals.has((permit, end)) { count >= 2 * size } else { count > size }
}

// If the run at this place is crowded, its first loads become a batch of their own. So a permit has
// at most one subtotal for each `size` loads that it has taken, however they're spread out.
pub fn split(edit state: State, permit: Str, place: Int, size: Size = batch_size) {
  claim if are_right(old state) { are_right(state) }
  claim identical(state, State { ..old state, subtotals: state.subtotals })

  if not is_crowded(state, permit, place, size) { return }
  (start, end) = run_at(state, permit, place)
  var middle = start
  for row in state.loads.all_by(it => it.arrival).from((permit, start)).limit(size) {
    middle = row.walk_key().1 + 1
  }

  if not (start < middle < end) { panic("a crowded run has more loads than a batch") }
  listed = listed_species(state.permits, permit)
  if state.subtotals.has((permit, end)) {
    rest = Subtotal { start: middle, volumes: add_up(state, permit, listed, middle, end) }
    state.subtotals.put((permit, end), rest)
  }

  first = Subtotal { start, volumes: add_up(state, permit, listed, start, middle) }
  state.subtotals.put((permit, middle), first)
}

// ## What the claims say

pub spec fn species_at(terms: Permits, permit: Str, at: Int) -> Species? {
  terms.row(permit)?.allowed.keys().get(at)
}

pub spec fn liters(subtotals: Subtotals, permit: Str, end: Int, at: Int) -> Int {
  subtotals.row((permit, end))?.volumes.get(at)?.units else 0
}

pub spec fn is_between(load: Load, permit: Str, start: Int, end: Int) -> Bool {
  load.permit == permit
    and load.canceled is none
    and load.arrival is some(arrival)
    and start <= arrival < end
}

pub spec fn share(load: Load, permit: Str, species: Str, start: Int, end: Int) -> Int {
  if load.arrival is some(arrival) and start <= arrival < end {
    owed_liters(load, permit, species)
  } else {
    0
  }
}

pub spec fn liters_between(state: State, permit: Str, species: Str, start: Int, end: Int) -> Int {
  state.loads.sum(load => share(load, permit, species, start, end))
}

// Each subtotal has its permit's species, and no two of a permit's batches overlap.
spec fn fit(subtotals: Subtotals, terms: Permits) -> Bool {
  (every permit: Text, end: Int {
    if subtotals.row((permit, end)) is some(subtotal) {
      subtotal.start < end and terms.row(permit)?.allowed.keys().size == subtotal.volumes.size
    }
  })
    and every permit: Text, end: Int, later: Int {
      if end < later
          and subtotals.row((permit, end)) is not none
          and subtotals.row((permit, later)) is some(subtotal) {
        end <= subtotal.start
      }
    }
}

// Each subtotal is the sum of its batch's loads.
pub spec fn are_right(state: State) -> Bool {
  fit(state.subtotals, state.permits) and every permit: Text, end: Int, at: Int {
    if state.subtotals.row((permit, end))?.start is some(start)
        and species_at(state.permits, permit, at) is some(species) {
      liters(state.subtotals, permit, end, at) == liters_between(state, permit, species, start, end)
    }
  }
}

// A start finds no subtotals, and may have no room for any. Flags have to be right all the same.
pub proof fn none_are_needed(state: State) {
  claim are_right(State { ..state, subtotals: store.Table() })
}
