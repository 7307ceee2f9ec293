// Flags the loads that overrun a permit. Loads use up each allowance in the order that they were
// first measured, and whatever doesn't fit is a load's overrun. Flags aren't stored, so correcting
// one load also corrects the flags of those after it.
import ./ledger
import ./loads { Load }
import ./state { State }
import ./values { CubicMeters }

// By species. It's empty for a load that fits.
pub type Overrun = Map<Text, CubicMeters>

// Calls `flag` with the load's id, the species and the volume of each overrun on a permit, leaving
// out the loads that arrived before `since`. There may be millions, so they aren't collected.
fn walk(state: State, id: Str, since: Int, flag: fn(Str, Str, CubicMeters)) {
  permit = state.permits.get(id) else panic("a permit is never removed")
  var excess = Map<Text, CubicMeters>()
  for species, balance in ledger.balances(state, id, permit) {
    if balance.remaining < 0 { excess[species] = -balance.remaining }
  }

  // The excess belongs to the last loads, so going backward usually reads few or none.
  for row in state.loads.all_by(it => it.arrival).under(id).from((id, since)).reversed() {
    if excess.is_empty() { break }
    load_id = row.key()
    volumes = row.value().volumes() else panic("only a load that counts is in this index")
    for species, volume in volumes {
      edit left = excess.get(species) else continue
      if volume > 0 { flag(load_id, species, min(volume, left)) }
      left -= volume
      if left <= 0 { _ = excess.swap_remove(species) }
    }
  }
}

pub fn of_load(state: State, id: Str, load: Load) -> Overrun {
  var overrun = Overrun()
  if load.arrival is some(arrival) {
    walk(state, load.permit, arrival, (load_id, species, volume) => {
      if load_id == id { overrun[species] = volume }
    })
  }

  overrun
}

// Returns the overruns of some of a permit's loads, by id. Those that fit are left out.
pub fn of_loads(state: State, permit: Str, ids: Set<Text>) -> Map<Text, Overrun> {
  var overruns = Map<Text, Overrun>()
  walk(state, permit, 0, (id, species, volume) => {
    if ids.has(id) { overruns.get_or_insert(id, Overrun()).put(species, volume) }
  })

  overruns
}

pub fn flagged_loads(state: State, permit: Str) -> Set<Text> {
  var ids = Set<Text>()
  walk(state, permit, 0, (id, _, _) => { _ = ids.add(id) })
  ids
}

// ## What the claims say

// Each load that's been measured has a place of its own in the order, and no other load has one.
pub spec fn is_in_order(state: State) -> Bool {
  state.last_arrival >= 0 and has_places(state) and has_no_ties(state)
}

spec fn has_places(state: State) -> Bool {
  every id: Text {
    if state.loads.row(id) is some(load) {
      if load.arrival is some(arrival) {
        load.measurements.size > 0 and 1 <= arrival <= state.last_arrival
      } else {
        load.measurements.size == 0
      }
    }
  }
}

spec fn has_no_ties(state: State) -> Bool {
  every one: Text, other: Text {
    if one != other and state.loads.row(one)?.arrival is some(arrival) {
      state.loads.row(other)?.arrival != arrival
    }
  }
}

pub proof fn a_new_store_is_in_order() { claim is_in_order(State {}) }
