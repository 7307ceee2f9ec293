// Finds where each of a permit's allowances ran out. The excess belongs to the last loads, so this
// counts back from them, and passes a whole batch by its subtotal if nothing ran out in it.
part of overruns

// Where a species' allowance ran out. The load that arrived there is over by `part`, and each later
// one by all that it has.
pub data Cutoff { arrival: Int, part: CubicMeters }

const before_every_load = Cutoff { arrival: 0, part: 0 }

// For each species that a permit is over on.
pub type Cutoffs = Map<Text, Cutoff>

// For one species' cutoff. They go back together, so that a load is read once for all of them.
data Search {
  at: Int,               // its species' position in a subtotal
  excess: CubicMeters,   // of the loads that it hasn't passed
  arrival: Int? = none,  // of the load that it stopped at
}

// By species. One that the permit doesn't list needs none, since all of it is an overrun.
type Searches = Map<Text, Search>

// These only hold for the loads that arrived at `since` or later, so a new load's flags need no
// other load.
pub fn cutoffs(state: State, permit: Str, since: Int = 0) -> Cutoffs {
  claim if is_sound(state) { are_cutoffs(result, state, permit, since) }

  excesses = excess_of(state, permit)
  var searches = start_searches(state, permit, excesses)
  count_back(edit searches, state, permit, since)
  var found = Cutoffs()
  for species, _ in excesses {
    invariant every other: Text {
      found.has(other) == (excesses.has(other) and not _rest.has(other))
    }

    invariant every other: Text {
      if is_sound(state) and found.get(other) is some(cutoff) {
        is_cutoff(cutoff, state, permit, other, since)
      }
    }

    proof starts_at_nothing(state, permit, species, 0)
    proof only_grows(state, permit, species, 0, max(1, since))
    found[species] = if searches.get(species) is some(ended) and ended.arrival is some(arrival) {
      proof only_grows(state, permit, species, arrival + 1, since)
      Cutoff { arrival, part: ended.excess }
    } else {
      before_every_load
    }
  }

  found
}

fn start_searches(state: State, permit: Str, excesses: Overrun) -> Searches {
  proved require every species: Text {
    liters(excesses, species) == excess_liters(state, permit, species)
  }

  claim every species: Text {
    result.has(species) == (is_listed(state, permit, species) and liters(excesses, species) > 0)
  }

  claim if is_sound(state) { are_at(result, state, permit, state.last_arrival + 1) }

  var searches = Searches()
  listed: List<Text> = subtotals.listed_species(state.permits, permit)
  for at, species in listed {
    invariant every other: Text {
      searches.has(other) == (listed[..at].has(other) and liters(excesses, other) > 0)
    }

    proof ends_at_used(state, permit, species, state.last_arrival + 1)
    if excesses.get(species) is some(excess) and excess > 0 {
      searches[species] = Search { at, excess }
    }
  }

  searches
}

// Takes the searches from the last load back to `since`, or until each has stopped.
fn count_back(edit searches: Searches, state: State, permit: Str, since: Int) {
  spec was_right = is_sound(state) and are_at(old searches, state, permit, state.last_arrival + 1)
  claim have_same_species(searches, old searches)
  claim if was_right { have_reached(searches, state, permit, since) }

  var end = state.last_arrival + 1
  var batches =
    state.subtotals.all().under(permit).after((permit, since)).through((permit, end)).reversed()
  while end > since and not have_stopped(searches) {
    invariant have_same_species(searches, old searches)
    invariant if was_right { are_at(searches, state, permit, end) }
    invariant every key: (Text, Int) {
      if batches.rows_left().get(key) is some(subtotal) {
        key.0 == permit and identical(state.subtotals.row(key), some(subtotal))
      }
    }

    // Any loads between here and the next batch have no subtotal.
    next = batches.next()
    start = next?.key().1 else since
    if start > end { panic("a permit's batches don't overlap") }
    pass_loads(edit searches, state, permit, start, end)
    end = start
    if next is some(row) {
      prove identical(state.subtotals.row((permit, end)), some(row.value()))
      row.read(subtotal => {
        pass_batch(edit searches, state, permit, subtotal, end)
        end = subtotal.start
      })
    }
  }

  proof reach_later_places(searches, state, permit, end, since)
}

fn have_stopped(searches: Searches) -> Bool {
  claim result == every species: Text {
    if searches.get(species) is some(one) { one.arrival is not none }
  }

  searches.all((_, one) => one.arrival is not none)
}

// Only the searches that end in this batch read its loads.
fn pass_batch(edit searches: Searches, state: State, permit: Str, subtotal: Subtotal, end: Int) {
  spec was_right = is_sound(state)
    and are_at(old searches, state, permit, end)
    and identical(state.subtotals.row((permit, end)), some(subtotal))
  claim have_same_species(searches, old searches)
  claim if was_right { are_at(searches, state, permit, subtotal.start) }

  var inside = ending_in(searches, subtotal)
  pass_loads(edit inside, state, permit, subtotal.start, end)
  subtract_batch(edit searches, subtotal, inside)
  proof passes_a_batch(state, permit, subtotal.start, end)
}

fn ending_in(searches: Searches, subtotal: Subtotal) -> Searches {
  claim every species: Text {
    result.get(species)
      == if searches.get(species) is some(one) and runs_out(one, subtotal) {
        some(one)
      } else {
        none
      }
  }

  var inside = Searches()
  for species, one in searches {
    if one.arrival is none and subtotal.volumes[one.at] >= one.excess { inside[species] = one }
  }

  inside
}

// `inside` has the searches that ended in this batch. The others go past it.
fn subtract_batch(edit searches: Searches, subtotal: Subtotal, inside: Searches) {
  claim have_same_species(searches, old searches)
  claim every species: Text {
    if (old searches).get(species) is some(was) {
      searches.get(species) is some(one) and is_past_batch(one, was, subtotal, inside.get(species))
    }
  }

  for species, edit one in searches {
    if inside.get(species) is some(ended) {
      one = ended
    } else if one.arrival is none {
      one.excess -= subtotal.volumes[one.at]
    }
  }
}

// Goes back through the loads that arrived from `start` up to `end`.
fn pass_loads(edit searches: Searches, state: State, permit: Str, start: Int, end: Int) {
  spec was_right = is_sound(state) and are_at(old searches, state, permit, end) and start <= end
  claim have_same_species(searches, old searches)
  claim if was_right { are_at(searches, state, permit, start) }

  if start == end or have_stopped(searches) { return }
  var place = end
  rows = state.loads.all_by(it => it.arrival).from((permit, start)).before((permit, end))
  for row in rows.reversed() {
    invariant have_same_species(searches, old searches) and (start <= end) == (start <= place)
    invariant are_stored(_rest.rows_left(), state)
    invariant has_all_between(_rest.rows_left(), state, permit, start, place)
    invariant if was_right and are_before(_rest.rows_left(), place) {
      are_at(searches, state, permit, place)
    }

    row.read(load => {
      arrival = subtotals.checked_arrival(load, permit, start, place)
      proof passes_next_load(state, permit, row.key(), load, place)
      pass_load(edit searches, load)
      place = arrival
    })
  }

  proof passes_last_load(state, permit, start, place)
}

// A search stops at the load that has all of its remaining excess.
fn pass_load(edit searches: Searches, load: Load) {
  claim have_same_species(searches, old searches)
  claim every species: Text {
    if (old searches).get(species) is some(was) {
      searches.get(species) is some(one) and is_past_load(one, was, load, species)
    }
  }

  latest = load.measurements.last() else panic("the index has only measured loads")
  for species, edit one in searches {
    if one.arrival is not none { continue }
    volume = latest.volumes.get(species) else 0
    if volume >= one.excess { one.arrival = load.arrival } else { one.excess -= volume }
  }
}
