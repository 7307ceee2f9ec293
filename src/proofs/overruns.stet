// The steps of the proofs about cutoffs and flags.
part of overruns

proof fn only_grows(state: State, permit: Str, species: Str, low: Int, high: Int) {
  claim if low <= high {
    taken_before(state, permit, species, low) <= taken_before(state, permit, species, high)
  }

  sums.sum_is_total(state, load => liters_before(load, permit, species, low))
}

proof fn starts_at_nothing(state: State, permit: Str, species: Str, place: Int) {
  claim if is_in_order(state) and place <= 1 { taken_before(state, permit, species, place) == 0 }

  sums.sum_is_total(state, load => liters_before(load, permit, species, place))
}

proof fn ends_at_used(state: State, permit: Str, species: Str, place: Int) {
  claim if ledger.is_balanced(state) and is_in_order(state) and place > state.last_arrival {
    taken_before(state, permit, species, place) == ledger.used_liters(state, permit, species)
  }

  if is_in_order(state) and place > state.last_arrival {
    sums.same_amounts_same_sum(
      state,
      load => liters_before(load, permit, species, place),
      load => owed_liters(load, permit, species),
    )
  }
}

// No load that counts on the permit arrived from `low` up to `high`.
proof fn passes_a_gap(state: State, permit: Str, species: Str, low: Int, high: Int) {
  claim if low <= high and is_gap(state, permit, low, high) {
    taken_before(state, permit, species, low) == taken_before(state, permit, species, high)
  }

  if low <= high and is_gap(state, permit, low, high) {
    sums.same_amounts_same_sum(
      state,
      load => liters_before(load, permit, species, low),
      load => liters_before(load, permit, species, high),
    )
  }
}

spec fn is_gap(state: State, permit: Str, low: Int, high: Int) -> Bool {
  every id: Text {
    if state.loads.row(id) is some(load) and load.permit == permit and load.volumes() is not none {
      not (load.arrival is some(arrival) and low <= arrival < high)
    }
  }
}

proof fn passes_a_load(state: State, permit: Str, species: Str, id: Text) {
  claim if is_in_order(state)
      and state.loads.row(id) is some(load)
      and load.arrival is some(arrival) {
    taken_before(state, permit, species, arrival + 1)
      == taken_before(state, permit, species, arrival) + owed_liters(load, permit, species)
  }

  if is_in_order(state) and state.loads.row(id)?.arrival is some(arrival) {
    sums.differ_at_one(
      state,
      id,
      load => liters_before(load, permit, species, arrival),
      load => liters_before(load, permit, species, arrival + 1),
    )
  }
}

proof fn passes_a_run(state: State, permit: Str, species: Str, start: Int, end: Int) {
  claim if start <= end {
    taken_before(state, permit, species, end)
      == taken_before(state, permit, species, start)
        + subtotals.liters_between(state, permit, species, start, end)
  }

  sums.sum_is_total(state, load => liters_before(load, permit, species, start))
  sums.sum_is_total(state, load => liters_before(load, permit, species, end))
  sums.sum_is_total(state, load => subtotals.share(load, permit, species, start, end))
}

// The cutoff splits the loads from `since` on into those that fit and those that don't.
spec fn is_cutoff(cutoff: Cutoff, state: State, permit: Str, species: Str, since: Int) -> Bool {
  allowed = allowed_liters(state, permit, species)
  taken_before(state, permit, species, cutoff.arrival) <= allowed
    and allowed <= taken_before(state, permit, species, max(cutoff.arrival + 1, since))
    and (cutoff.arrival == 0
      or (cutoff.part.units > 0
        and cutoff.part.units
          == taken_before(state, permit, species, cutoff.arrival + 1) - allowed))
}

spec fn are_cutoffs(found: Cutoffs, state: State, permit: Str, since: Int) -> Bool {
  every species: Text {
    if found.get(species) is some(cutoff) {
      is_cutoff(cutoff, state, permit, species, since)
    } else {
      excess_liters(state, permit, species) == 0
    }
  }
}

spec fn liters_under(found: Cutoffs, load: Load, species: Str) -> Int {
  cutoff = found.get(species) else return 0
  arrival = load.arrival else return 0
  own = owed_liters(load, load.permit, species)
  if own == 0 or arrival < cutoff.arrival { return 0 }
  if arrival == cutoff.arrival { cutoff.part.units } else { own }
}

proof fn cutoffs_give_overruns(found: Cutoffs, state: State, id: Text, load: Load, since: Int) {
  claim if is_sound(state)
      and identical(state.loads.row(id), some(load))
      and are_cutoffs(found, state, load.permit, since)
      and since <= (load.arrival else since) {
    every species: Text {
      liters_under(found, load, species) == overrun_liters(state, load, species)
    }
  }

  if is_sound(state)
      and identical(state.loads.row(id), some(load))
      and are_cutoffs(found, state, load.permit, since)
      and load.arrival is some(arrival)
      and since <= arrival {
    prove every species: Text {
      liters_under(found, load, species) == overrun_liters(state, load, species)
    } by {
      passes_a_load(state, load.permit, species, id)
      ends_at_used(state, load.permit, species, state.last_arrival + 1)
      only_grows(state, load.permit, species, arrival + 1, state.last_arrival + 1)
      only_grows(state, load.permit, species, arrival + 1, found.get(species)?.arrival else 0)
      only_grows(
        state,
        load.permit,
        species,
        max((found.get(species)?.arrival else 0) + 1, since),
        arrival,
      )
    }
  }
}

spec fn flag_before(flag: pure fn(Load) -> Int, load: Load, place: Int) -> Int {
  if load.arrival is some(arrival) and arrival < place { flag(load) } else { 0 }
}

proof fn add_up_before(
  state: State,
  permit: Str,
  species: Str,
  flag: pure fn(Load) -> Int,
  end: Int,
) {
  require is_in_order(state), gives_overruns(flag, state, permit, species), end >= 1
  claim state.loads.sum(load => flag_before(flag, load, end))
    == max(excess_before(state, permit, species, end), 0)
  decreases end

  if end == 1 {
    starts_at_nothing(state, permit, species, 1)
    sums.same_amounts_same_sum(state, load => flag_before(flag, load, end), _ => 0)
    sums.sum_is_total(state, _ => 0)
  } else {
    place = end - 1
    add_up_before(state, permit, species, flag, place)
    rows = state.loads.contents()
    id = rows.keys().first_where(key => rows.get(key)?.arrival == place) else ""
    prove every key: Text {
      if state.loads.row(key)?.arrival == place { key == id }
    }

    sums.differ_at_one(
      state,
      id,
      load => flag_before(flag, load, place),
      load => flag_before(flag, load, end),
    )
    if state.loads.row(id)?.arrival == place {
      passes_a_load(state, permit, species, id)
    } else {
      passes_a_gap(state, permit, species, place, end)
    }
  }
}
