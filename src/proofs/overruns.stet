// The steps of the proof of `of_loads`.
part of overruns

spec fn is_walked(load: Load, permit: Str, since: Int) -> Bool {
  load.permit == permit
    and load.canceled is none
    and load.arrival is some(arrival)
    and arrival >= since
}

// The flags so far and the excess that's left make up the permit's, or less if loads were skipped.
spec fn is_split(
  overruns: Map<Text, Overrun>,
  excess: Overrun,
  state: State,
  permit: Str,
  is_whole: Bool,
) -> Bool {
  every species: Text {
    flagged_liters(overruns, species) + liters(excess, species)
        <= excess_liters(state, permit, species)
      and (not is_whole
        or flagged_liters(overruns, species) + liters(excess, species)
          == excess_liters(state, permit, species))
  }
}

// The loads that haven't been read are large enough to account for the excess that's left.
spec fn covers(unread: SpecMap<Text, Load>, excess: Overrun, permit: Str) -> Bool {
  every species: Text {
    liters(excess, species)
      <= max(total(unread, (_, load) => owed_liters(load, permit, species)), 0)
  }
}

proof fn all_loads_cover(excess: Overrun, state: State, permit: Str) {
  require every species: Text {
    liters(excess, species) == excess_liters(state, permit, species)
  }

  claim if ledger.is_balanced(state) { covers(state.loads.contents(), excess, permit) }

  prove every species: Text {
    state.loads.sum(load => owed_liters(load, permit, species))
      == total(state.loads.contents(), (_, load) => owed_liters(load, permit, species))
  } by {
    sums.sum_is_total(state, load => owed_liters(load, permit, species))
  }
}

proof fn still_covers(
  unread: SpecMap<Text, Load>,
  id: Text,
  load: Load,
  before: Overrun,
  after: Overrun,
  permit: Str,
) {
  require unread.get(id) is none or identical(unread.get(id), some(load))
  require every species: Text {
    liters(after, species) == max(liters(before, species) - owed_liters(load, permit, species), 0)
  }

  claim if covers(unread, before, permit) { covers(unread.without(id), after, permit) }

  prove every species: Text {
    total(unread.without(id), (_, other) => owed_liters(other, permit, species))
      >= total(unread, (_, other) => owed_liters(other, permit, species))
        - owed_liters(load, permit, species)
  } by {
    sums.total_without(unread, id, (_, other) => owed_liters(other, permit, species))
  }
}

proof fn none_is_left(unread: SpecMap<Text, Load>, excess: Overrun, state: State, permit: Str) {
  require is_in_order(state), is_positive(excess), covers(unread, excess, permit)
  require every id: Text {
    if unread.get(id) is some(load) {
      identical(state.loads.row(id), some(load)) and not is_walked(load, permit, 0)
    }
  }

  claim every species: Text { liters(excess, species) == 0 }

  prove every species: Text {
    total(unread, (_, load) => owed_liters(load, permit, species)) == 0
  }
}
