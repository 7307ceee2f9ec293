// The steps of the proofs about cutoffs and flags.
part of overruns

proof fn only_grows(state: State, permit: Str, species: Str, low: Int, high: Int) {
  claim if low <= high {
    taken_before(state, permit, species, low) <= taken_before(state, permit, species, high)
  }

  sums.sum_is_total(state, load => liters_before(load, permit, species, low))
}

proof fn starts_at_nothing(state: State, permit: Str, species: Str, place: Int) {
  claim if is_in_order(state) and place <= 1 { taken_before(state, permit, species, place) == 0 }

  sums.sum_is_total(state, load => liters_before(load, permit, species, place))
}

proof fn ends_at_used(state: State, permit: Str, species: Str, place: Int) {
  claim if ledger.is_balanced(state) and is_in_order(state) and place > state.last_arrival {
    taken_before(state, permit, species, place) == ledger.used_liters(state, permit, species)
  }

  if is_in_order(state) and place > state.last_arrival {
    sums.same_amounts_same_sum(
      state,
      load => liters_before(load, permit, species, place),
      load => owed_liters(load, permit, species),
    )
  }
}

// No load that counts on the permit arrived from `low` up to `high`.
proof fn passes_a_gap(state: State, permit: Str, species: Str, low: Int, high: Int) {
  claim if low <= high and is_gap(state, permit, low, high) {
    taken_before(state, permit, species, low) == taken_before(state, permit, species, high)
  }

  if low <= high and is_gap(state, permit, low, high) {
    sums.same_amounts_same_sum(
      state,
      load => liters_before(load, permit, species, low),
      load => liters_before(load, permit, species, high),
    )
  }
}

spec fn is_gap(state: State, permit: Str, low: Int, high: Int) -> Bool {
  every id: Text {
    if state.loads.row(id) is some(load) and load.permit == permit and load.volumes() is not none {
      not (load.arrival is some(arrival) and low <= arrival < high)
    }
  }
}

proof fn passes_a_load(state: State, permit: Str, species: Str, id: Text) {
  claim if is_in_order(state)
      and state.loads.row(id) is some(load)
      and load.arrival is some(arrival) {
    taken_before(state, permit, species, arrival + 1)
      == taken_before(state, permit, species, arrival) + owed_liters(load, permit, species)
  }

  if is_in_order(state) and state.loads.row(id)?.arrival is some(arrival) {
    sums.differ_at_one(
      state,
      id,
      load => liters_before(load, permit, species, arrival),
      load => liters_before(load, permit, species, arrival + 1),
    )
  }
}

proof fn passes_a_run(state: State, permit: Str, species: Str, start: Int, end: Int) {
  claim if start <= end {
    taken_before(state, permit, species, end)
      == taken_before(state, permit, species, start)
        + subtotals.liters_between(state, permit, species, start, end)
  }

  sums.sum_is_total(state, load => liters_before(load, permit, species, start))
  sums.sum_is_total(state, load => liters_before(load, permit, species, end))
  sums.sum_is_total(state, load => subtotals.share(load, permit, species, start, end))
}

// The cutoff splits the loads from `since` on into those that fit and those that don't.
spec fn is_cutoff(cutoff: Cutoff, state: State, permit: Str, species: Str, since: Int) -> Bool {
  allowed = allowed_liters(state, permit, species)
  taken_before(state, permit, species, cutoff.arrival) <= allowed
    and allowed <= taken_before(state, permit, species, max(cutoff.arrival + 1, since))
    and (cutoff.arrival == 0
      or (cutoff.part.units > 0
        and cutoff.part.units
          == taken_before(state, permit, species, cutoff.arrival + 1) - allowed))
}

spec fn are_cutoffs(found: Cutoffs, state: State, permit: Str, since: Int) -> Bool {
  every species: Text {
    if found.get(species) is some(cutoff) {
      is_cutoff(cutoff, state, permit, species, since)
    } else {
      excess_liters(state, permit, species) == 0
    }
  }
}

spec fn liters_under(found: Cutoffs, load: Load, species: Str) -> Int {
  cutoff = found.get(species) else return 0
  arrival = load.arrival else return 0
  own = owed_liters(load, load.permit, species)
  if own == 0 or arrival < cutoff.arrival { return 0 }
  if arrival == cutoff.arrival { cutoff.part.units } else { own }
}

proof fn cutoffs_give_overruns(found: Cutoffs, state: State, id: Text, load: Load, since: Int) {
  claim if is_sound(state)
      and identical(state.loads.row(id), some(load))
      and are_cutoffs(found, state, load.permit, since)
      and since <= (load.arrival else since) {
    every species: Text {
      liters_under(found, load, species) == overrun_liters(state, load, species)
    }
  }

  if is_sound(state)
      and identical(state.loads.row(id), some(load))
      and are_cutoffs(found, state, load.permit, since)
      and load.arrival is some(arrival)
      and since <= arrival {
    prove every species: Text {
      liters_under(found, load, species) == overrun_liters(state, load, species)
    } by {
      passes_a_load(state, load.permit, species, id)
      ends_at_used(state, load.permit, species, state.last_arrival + 1)
      only_grows(state, load.permit, species, arrival + 1, state.last_arrival + 1)
      only_grows(state, load.permit, species, arrival + 1, found.get(species)?.arrival else 0)
      only_grows(
        state,
        load.permit,
        species,
        max((found.get(species)?.arrival else 0) + 1, since),
        arrival,
      )
    }
  }
}

spec fn flag_before(flag: pure fn(Load) -> Int, load: Load, place: Int) -> Int {
  if load.arrival is some(arrival) and arrival < place { flag(load) } else { 0 }
}

proof fn add_up_before(
  state: State,
  permit: Str,
  species: Str,
  flag: pure fn(Load) -> Int,
  end: Int,
) {
  require is_in_order(state), gives_overruns(flag, state, permit, species), end >= 1
  claim state.loads.sum(load => flag_before(flag, load, end))
    == max(excess_before(state, permit, species, end), 0)
  decreases end

  if end == 1 {
    starts_at_nothing(state, permit, species, 1)
    sums.same_amounts_same_sum(state, load => flag_before(flag, load, end), _ => 0)
    sums.sum_is_total(state, _ => 0)
  } else {
    place = end - 1
    add_up_before(state, permit, species, flag, place)
    rows = state.loads.contents()
    id = rows.keys().first_where(key => rows.get(key)?.arrival == place) else ""
    prove every key: Text {
      if state.loads.row(key)?.arrival == place { key == id }
    }

    sums.differ_at_one(
      state,
      id,
      load => flag_before(flag, load, place),
      load => flag_before(flag, load, end),
    )
    if state.loads.row(id)?.arrival == place {
      passes_a_load(state, permit, species, id)
    } else {
      passes_a_gap(state, permit, species, place, end)
    }
  }
}

// ## The search for cutoffs

spec fn is_listed(state: State, permit: Str, species: Str) -> Bool {
  state.permits.row(permit)?.allowed.has(species) == true
}

spec fn have_same_species(after: Searches, before: Searches) -> Bool {
  every species: Text { after.has(species) == before.has(species) }
}

// The allowance ran out at the load that arrived here, which is over by this much.
spec fn ran_out_at(state: State, permit: Str, species: Str, arrival: Int, part: Int) -> Bool {
  excess_before(state, permit, species, arrival) <= 0
    and 0 < part == excess_before(state, permit, species, arrival + 1)
}

// Each search has either stopped at the right load, or passed all of those from `place` on.
spec fn are_at(searches: Searches, state: State, permit: Str, place: Int) -> Bool {
  every species: Text {
    if searches.get(species) is some(one) {
      subtotals.species_at(state.permits, permit, one.at) is some(name)
        and name == species
        and if one.arrival is some(arrival) {
          ran_out_at(state, permit, species, arrival, one.excess.units)
        } else {
          0 < one.excess.units == excess_before(state, permit, species, place)
        }
    }
  }
}

// Each search has either stopped at the right load, or its allowance ran out before `since`.
spec fn have_reached(searches: Searches, state: State, permit: Str, since: Int) -> Bool {
  every species: Text {
    if searches.get(species) is some(one) {
      if one.arrival is some(arrival) {
        ran_out_at(state, permit, species, arrival, one.excess.units)
      } else {
        excess_before(state, permit, species, max(1, since)) > 0
      }
    }
  }
}

proof fn reach_later_places(searches: Searches, state: State, permit: Str, end: Int, since: Int) {
  claim if are_at(searches, state, permit, end) and end <= since {
    have_reached(searches, state, permit, since)
  }

  prove every species: Text {
    if end <= since {
      taken_before(state, permit, species, end)
        <= taken_before(state, permit, species, max(1, since))
    }
  } by {
    only_grows(state, permit, species, end, max(1, since))
  }
}

spec fn batched_liters(subtotal: Subtotal, at: Int) -> Int {
  subtotal.volumes.get(at)?.units else 0
}

spec fn runs_out(one: Search, subtotal: Subtotal) -> Bool {
  one.arrival is none and batched_liters(subtotal, one.at) >= one.excess.units
}

spec fn is_past_batch(one: Search, was: Search, subtotal: Subtotal, ended: Search?) -> Bool {
  if ended is not none { return ended == one }
  if was.arrival is not none { return one == was }
  one.at == was.at
    and one.arrival is none
    and one.excess.units == was.excess.units - batched_liters(subtotal, was.at)
}

proof fn passes_a_batch(state: State, permit: Str, start: Int, end: Int) {
  claim every species: Text {
    if start <= end {
      taken_before(state, permit, species, end)
        == taken_before(state, permit, species, start)
          + subtotals.liters_between(state, permit, species, start, end)
    }
  } by {
    passes_a_run(state, permit, species, start, end)
  }
}

spec fn is_past_load(one: Search, was: Search, load: Load, species: Str) -> Bool {
  if was.arrival is not none { return one == was }
  volume = load.measurements.last()?.volumes.get(species)?.units else 0
  if volume >= was.excess.units { return one == Search { ..was, arrival: load.arrival } }
  one.at == was.at and one.arrival is none and one.excess.units == was.excess.units - volume
}

spec fn are_stored(rows: SpecMap<Text, Load>, state: State) -> Bool {
  every id: Text {
    if rows.get(id) is some(load) { identical(state.loads.row(id), some(load)) }
  }
}

spec fn has_all_between(
  rows: SpecMap<Text, Load>,
  state: State,
  permit: Str,
  start: Int,
  end: Int,
) -> Bool {
  every id: Text {
    if state.loads.row(id) is some(load) and subtotals.is_between(load, permit, start, end) {
      rows.get(id) is not none
    }
  }
}

// If a walk has skipped a load, this is false, and the walk panics once it gets to it.
spec fn are_before(rows: SpecMap<Text, Load>, place: Int) -> Bool {
  every id: Text {
    if rows.get(id)?.arrival is some(arrival) { arrival < place }
  }
}

proof fn passes_next_load(state: State, permit: Str, id: Text, load: Load, place: Int) {
  require identical(state.loads.row(id), some(load))

  spec arrival = load.arrival else place
  claim every species: Text {
    if is_in_order(state) and arrival < place and is_gap(state, permit, arrival + 1, place) {
      taken_before(state, permit, species, place)
        == taken_before(state, permit, species, arrival + 1)
        == taken_before(state, permit, species, arrival) + owed_liters(load, permit, species)
    }
  } by {
    passes_a_gap(state, permit, species, arrival + 1, place)
    passes_a_load(state, permit, species, id)
  }
}

proof fn passes_last_load(state: State, permit: Str, start: Int, place: Int) {
  claim every species: Text {
    if start <= place and is_gap(state, permit, start, place) {
      taken_before(state, permit, species, start) == taken_before(state, permit, species, place)
    }
  } by {
    passes_a_gap(state, permit, species, start, place)
  }
}

// ## Adding up each crew's flags

// The crews' flags are within the part of the excess that came with the loads from `place` on.
spec fn has_flags_from(crews: Map<Text, Overrun>, state: State, permit: Str, place: Int) -> Bool {
  every species: Text {
    flagged_liters(crews, species) + max(excess_before(state, permit, species, place), 0)
      <= excess_liters(state, permit, species)
  }
}

proof fn starts_with_no_flags(crews: Map<Text, Overrun>, state: State, permit: Str) {
  require crews.size == 0
  claim if is_sound(state) { has_flags_from(crews, state, permit, state.last_arrival + 1) }

  end = state.last_arrival + 1
  prove every species: Text {
    if is_sound(state) {
      taken_before(state, permit, species, end) == ledger.used_liters(state, permit, species)
    }
  } by {
    ends_at_used(state, permit, species, end)
  }
}

// A load's flag is no more than the excess has grown by, from its place up to a later one.
proof fn flag_is_new_excess(found: Cutoffs, state: State, id: Text, load: Load, end: Int) {
  require identical(state.loads.row(id), some(load)), load.arrival is some(place) and place < end
  claim if is_sound(state) and are_cutoffs(found, state, load.permit, 0) {
    every species: Text {
      0
        <= liters_under(found, load, species)
        <= max(excess_before(state, load.permit, species, end), 0)
          - max(excess_before(state, load.permit, species, load.arrival else 0), 0)
    }
  }

  arrival = load.arrival else 0
  cutoffs_give_overruns(found, state, id, load, 0)
  prove every species: Text {
    if is_sound(state) {
      overrun_liters(state, load, species)
        <= max(excess_before(state, load.permit, species, end), 0)
          - max(excess_before(state, load.permit, species, arrival), 0)
    }
  } by {
    passes_a_load(state, load.permit, species, id)
    only_grows(state, load.permit, species, arrival + 1, end)
  }
}
