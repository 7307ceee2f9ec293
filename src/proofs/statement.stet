// The steps of the proof of `by_crew`.
part of statement

// What's been credited, with what the loads that are left will add, makes up the whole.
spec fn has_all_but(
  crews: Map<Text, Delivered>,
  left: SpecMap<Text, Load>,
  state: State,
  permit: Str,
) -> Bool {
  stored = state.loads.contents()
  (every crew: Text {
    (crews.get(crew)?.loads else 0) + total(left, (_, load) => count_for(state, permit, crew, load))
      == total(stored, (_, load) => count_for(state, permit, crew, load))
  })
    and (every crew: Text, species: Text {
      shown_liters(crews, crew, species)
          + total(left, (_, load) => liters_for(state, permit, crew, species, load))
        == total(stored, (_, load) => liters_for(state, permit, crew, species, load))
    })
    and every species: Text {
      all_liters(crews, species) + total(left, (_, load) => owed_liters(load, permit, species))
        == total(stored, (_, load) => owed_liters(load, permit, species))
    }
}

proof fn starts_even(
  crews: Map<Text, Delivered>,
  left: SpecMap<Text, Load>,
  state: State,
  permit: Str,
) {
  require crews.size == 0
  require every id: Text {
    identical(
      left.get(id),
      if state.loads.row(id)?.permit == permit { state.loads.row(id) } else { none },
    )
  }

  claim has_all_but(crews, left, state, permit)

  stored = state.loads.contents()
  prove every crew: Text {
    total(left, (_, load) => count_for(state, permit, crew, load))
      == total(stored, (_, load) => count_for(state, permit, crew, load))
  } by {
    sums.same_terms_same_total(left, stored, (_, load) => count_for(state, permit, crew, load))
  }

  prove every crew: Text, species: Text {
    total(left, (_, load) => liters_for(state, permit, crew, species, load))
      == total(stored, (_, load) => liters_for(state, permit, crew, species, load))
  } by {
    sums.same_terms_same_total(
      left,
      stored,
      (_, load) => liters_for(state, permit, crew, species, load),
    )
  }

  prove every species: Text {
    total(left, (_, load) => owed_liters(load, permit, species))
      == total(stored, (_, load) => owed_liters(load, permit, species))
  } by {
    sums.same_terms_same_total(left, stored, (_, load) => owed_liters(load, permit, species))
  }
}

proof fn is_within_used(state: State, permit: Str, id: Text, load: Load) {
  require identical(state.loads.row(id), some(load))
  claim if ledger.is_balanced(state) {
    every species: Text {
      owed_liters(load, permit, species) <= ledger.used_liters(state, permit, species)
    }
  }

  prove every species: Text {
    owed_liters(load, permit, species)
      <= state.loads.sum(other => owed_liters(other, permit, species))
  } by {
    sums.sum_is_total(state, other => owed_liters(other, permit, species))
  }
}

proof fn ends_even(
  crews: Map<Text, Delivered>,
  left: SpecMap<Text, Load>,
  state: State,
  permit: Str,
) {
  require left.entry_list().size == 0, has_all_but(crews, left, state, permit)
  claim credits_each_load(crews, state, permit)
  claim if ledger.is_balanced(state) { adds_up(crews, state, permit) }

  prove every crew: Text {
    (crews.get(crew)?.loads else 0) == state.loads.sum(load => count_for(state, permit, crew, load))
  } by {
    sums.sum_is_total(state, load => count_for(state, permit, crew, load))
  }

  prove every crew: Text, species: Text {
    shown_liters(crews, crew, species)
      == state.loads.sum(load => liters_for(state, permit, crew, species, load))
  } by {
    sums.sum_is_total(state, load => liters_for(state, permit, crew, species, load))
  }

  prove every species: Text {
    all_liters(crews, species) == state.loads.sum(load => owed_liters(load, permit, species))
  } by {
    sums.sum_is_total(state, load => owed_liters(load, permit, species))
  }
}
