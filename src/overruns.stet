// Flags the loads that overrun a permit. Loads use up each allowance in the order that they were
// first measured, and whatever doesn't fit is a load's overrun. Flags aren't stored, so correcting
// one load also corrects the flags of those after it.
part proofs/overruns

import ./ledger { owed_liters }
import ./loads { Load, Volumes }
import ./proofs/sums { total }
import ./state { State }
import ./values { CubicMeters }

// By species. It's empty for a load that fits.
pub type Overrun = Map<Text, CubicMeters>

// How far a permit's loads are over its allowances, all together.
fn excess_of(state: State, id: Str) -> Overrun {
  claim is_positive(result)
  claim every species: Text { liters(result, species) == excess_liters(state, id, species) }

  permit = state.permits.get(id) else panic("a permit is never removed")
  balances = ledger.balances(state, id, permit)
  var excess = Overrun()
  for species, balance in balances {
    invariant every other: Text {
      liters(excess, other) == if _rest.has(other) { 0 } else { excess_liters(state, id, other) }
    }

    if balance.remaining < 0 { excess[species] = -balance.remaining }
  }

  excess
}

// The part of the excess that a load accounts for, once the later loads' parts have come off.
fn share_of(excess: Overrun, volumes: Volumes) -> Overrun {
  proved require is_positive(excess)
  claim every species: Text {
    liters(result, species) == share_liters(excess, volumes, species)
  }

  var share = Overrun()
  for species, volume in volumes {
    invariant every other: Text {
      liters(share, other)
        == if _rest.has(other) { 0 } else { share_liters(excess, volumes, other) }
    }

    if volume > 0 and excess.get(species) is some(left) { share[species] = min(volume, left) }
  }

  share
}

// Takes that part off, and returns whether there was any. Most of the loads in a walk aren't shown,
// so this doesn't build their shares.
fn remove_share(edit excess: Overrun, volumes: Volumes) -> Bool {
  proved require is_positive(excess)
  claim is_positive(excess)
  claim every species: Text {
    liters(excess, species)
      == liters(old excess, species) - share_liters(old excess, volumes, species)
  }

  var has_share = false
  for species, volume in volumes {
    invariant is_positive(excess)
    invariant every other: Text {
      liters(excess, other)
        == liters(old excess, other)
          - if _rest.has(other) { 0 } else { share_liters(old excess, volumes, other) }
    }

    edit left = excess.get(species) else continue
    if volume > 0 { has_share = true }
    left -= volume
    if left <= 0 { _ = excess.swap_remove(species) }
  }

  has_share
}

fn counted_volumes(load: Load) -> Volumes {
  claim identical(some(result), load.volumes())

  load.volumes() else panic("only a load that counts is in the index of arrivals")
}

pub fn of_load(state: State, id: Str, load: Load) -> Overrun {
  arrival = load.arrival else return Overrun()
  of_loads(state, load.permit, Set.of([copy id]), arrival).get(id) else Overrun()
}

// Returns the overruns of some of a permit's loads, by id. Those that fit are left out, and so are
// those that arrived before `since`.
pub fn of_loads(state: State, permit: Str, ids: Set<Text>, since: Int = 0) -> Map<Text, Overrun> {
  claim are_within_loads(result, state, permit)
  claim every species: Text {
    flagged_liters(result, species) <= excess_liters(state, permit, species)
  }

  claim if ledger.is_balanced(state)
      and is_in_order(state)
      and asks_for_all(state, permit, ids, since) {
    every species: Text {
      flagged_liters(result, species) == excess_liters(state, permit, species)
    }
  }

  var overruns = Map<Text, Overrun>(), excess = excess_of(state, permit)
  spec is_whole =
    ledger.is_balanced(state) and is_in_order(state) and asks_for_all(state, permit, ids, since)
  spec var unread = state.loads.contents()
  proof all_loads_cover(excess, state, permit)

  // The excess belongs to the last loads, so going backward usually reads few or none.
  for row in state.loads.all_by(it => it.arrival).under(permit).from((permit, since)).reversed() {
    invariant is_positive(excess)
    invariant are_within_loads(overruns, state, permit)
    invariant is_split(overruns, excess, state, permit, is_whole)
    invariant if is_whole { covers(unread, excess, permit) }
    invariant every id: Text {
      unread.get(id) is none or identical(unread.get(id), state.loads.row(id))
    }

    invariant every id: Text {
      if state.loads.row(id) is some(load) and is_walked(load, permit, since) and unread.has(id) {
        _rest.rows_left().get(id) is not none
      }
    }

    if excess.is_empty() { return overruns }
    id = row.key()
    spec load = row.value()
    volumes = row.read(counted_volumes)
    prove identical(state.loads.row(id), some(load)) and load.permit == permit
    prove every species: Text {
      (volumes.get(species)?.units else 0) == owed_liters(load, permit, species)
    }

    if ids.has(id) {
      if overruns.has(id) { panic("a load is in this index once") }
      share = share_of(excess, volumes)
      if not share.is_empty() { overruns[id] = share }
    }

    spec earlier = excess
    _ = remove_share(edit excess, volumes)
    proof still_covers(unread, id, load, earlier, excess, permit)
    spec unread = unread.without(id)
  }

  prove if is_whole {
    every species: Text { liters(excess, species) == 0 }
  } by {
    none_is_left(unread, excess, state, permit)
  }

  overruns
}

pub fn flagged_loads(state: State, permit: Str) -> Set<Text> {
  var ids = Set<Text>(), excess = excess_of(state, permit)
  for row in state.loads.all_by(it => it.arrival).under(permit).reversed() {
    if excess.is_empty() { break }
    if remove_share(edit excess, row.read(counted_volumes)) { ids.add(row.key()) }
  }

  ids
}

// Adds up the flags of the loads that are on each crew's tickets.
pub fn by_crew(state: State, permit: Str) -> Map<Text, Overrun> {
  // Between them, the crews never lose pay on more wood than the permit is over by.
  claim every species: Text {
    flagged_liters(result, species) <= excess_liters(state, permit, species)
  }

  var crews = Map<Text, Overrun>(), excess = excess_of(state, permit)
  for row in state.loads.all_by(it => it.arrival).under(permit).reversed() {
    invariant is_split(crews, excess, state, permit, true)

    if excess.is_empty() { return crews }
    (number, volumes) = row.read(stored => (stored.ticket, counted_volumes(stored)))
    ticket = state.tickets.get(number) else panic("a load is on an issued ticket")
    add_share(edit crews.get_or_insert(ticket.crew, Overrun()), excess, volumes)
    _ = remove_share(edit excess, volumes)
  }

  crews
}

fn add_share(edit sum: Overrun, excess: Overrun, volumes: Volumes) {
  proved require is_positive(excess)
  claim every species: Text {
    liters(sum, species) == liters(old sum, species) + share_liters(excess, volumes, species)
  }

  for species, volume in volumes {
    invariant every other: Text {
      liters(sum, other)
        == liters(old sum, other)
          + if _rest.has(other) { 0 } else { share_liters(excess, volumes, other) }
    }

    if excess.get(species) is some(left) { sum.get_or_insert(species, 0) += min(volume, left) }
  }
}

// ## What the claims say

spec fn liters(overrun: Overrun, species: Str) -> Int { overrun.get(species)?.units else 0 }

spec fn is_positive(overrun: Overrun) -> Bool {
  every species: Text {
    if overrun.get(species) is some(volume) { volume.units > 0 }
  }
}

spec fn share_liters(excess: Overrun, volumes: Volumes, species: Str) -> Int {
  min(liters(excess, species), volumes.get(species)?.units else 0)
}

spec fn excess_liters(state: State, permit: Str, species: Str) -> Int {
  allowed = state.permits.row(permit)?.allowed.get(species)?.units else 0
  max(ledger.used_liters(state, permit, species) - allowed, 0)
}

spec fn flagged_liters(overruns: Map<Text, Overrun>, species: Str) -> Int {
  overruns.entry_list().sum(entry => liters(entry.value, species))
}

// No load is blamed for more than it took off the permit.
spec fn are_within_loads(overruns: Map<Text, Overrun>, state: State, permit: Str) -> Bool {
  every id: Text, species: Text {
    if overruns.get(id) is some(overrun) {
      state.loads.row(id) is some(load)
        and 0 <= liters(overrun, species) <= owed_liters(load, permit, species)
    }
  }
}

spec fn asks_for_all(state: State, permit: Str, ids: Set<Text>, since: Int) -> Bool {
  since == 0 and every id: Text {
    if state.loads.row(id)?.permit == permit { ids.has(id) }
  }
}

// Each load that's been measured has a place of its own in the order, and no other load has one.
pub spec fn is_in_order(state: State) -> Bool {
  state.last_arrival >= 0 and has_places(state) and has_no_ties(state)
}

spec fn has_places(state: State) -> Bool {
  every id: Text {
    if state.loads.row(id) is some(load) {
      if load.arrival is some(arrival) {
        load.measurements.size > 0 and 1 <= arrival <= state.last_arrival
      } else {
        load.measurements.size == 0
      }
    }
  }
}

spec fn has_no_ties(state: State) -> Bool {
  every one: Text, other: Text {
    if one != other and state.loads.row(one)?.arrival is some(arrival) {
      state.loads.row(other)?.arrival != arrival
    }
  }
}

pub proof fn a_new_store_is_in_order() { claim is_in_order(State {}) }
