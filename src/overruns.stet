// Flags the loads that overrun a permit. Loads use up each allowance in the order that they were
// first measured, and whatever doesn't fit is a load's overrun. Flags aren't stored, so correcting
// one load also corrects the flags of those after it.
part cutoffs, proofs/overruns

import ./ledger { owed_liters }
import ./loads { Load }
import ./proofs/sums
import ./state { State }
import ./subtotals { Subtotal }
import ./tickets
import ./values { CubicMeters }

// By species. It's empty for a load that fits.
pub type Overrun = Map<Text, CubicMeters>

// How far a permit's loads are over its allowances, all together.
fn excess_of(state: State, id: Str) -> Overrun {
  claim is_positive(result)
  claim every species: Text { liters(result, species) == excess_liters(state, id, species) }

  permit = state.permits.get(id) else panic("a permit is never removed")
  balances = ledger.balances(state, id, permit)
  var excess = Overrun()
  for species, balance in balances {
    invariant every other: Text {
      liters(excess, other) == if _rest.has(other) { 0 } else { excess_liters(state, id, other) }
    }

    if balance.remaining < 0 { excess[species] = -balance.remaining }
  }

  excess
}

pub fn flags(found: Cutoffs, load: Load) -> Overrun {
  claim every species: Text {
    liters(result, species) == liters_under(found, load, species)
  }

  var overrun = Overrun()
  _ = add_flags(edit overrun, found, load)
  overrun
}

// Returns how much it added, of all species together.
fn add_flags(edit sum: Overrun, found: Cutoffs, load: Load) -> CubicMeters {
  claim every species: Text {
    liters(sum, species) == liters(old sum, species) + liters_under(found, load, species)
  }

  (arrival, latest) = (load.arrival else return 0, load.measurements.last() else return 0)
  if load.canceled is not none { return 0 }
  var added: CubicMeters = 0
  for species, volume in latest.volumes {
    invariant every other: Text {
      liters(sum, other)
        == liters(old sum, other)
          + if _rest.has(other) { 0 } else { liters_under(found, load, other) }
    }

    if volume > 0 and found.get(species) is some(cutoff) and arrival >= cutoff.arrival {
      part = if arrival == cutoff.arrival { cutoff.part } else { volume }
      sum.get_or_insert(species, 0) += part
      added += part
    }
  }

  added
}

pub fn of_load(state: State, id: Str, load: Load) -> Overrun {
  claim if is_sound(state) and identical(state.loads.row(id), some(load)) {
    every species: Text {
      liters(result, species) == overrun_liters(state, load, species)
    }
  }

  arrival = load.arrival else return Overrun()
  found = cutoffs(state, load.permit, since: arrival)
  proof cutoffs_give_overruns(found, state, id, load, arrival)
  flags(found, load)
}

// Adds up the flags of the loads that are on each crew's tickets. The flagged loads are the latest
// ones, so this starts there, and stops once it has found all of the permit's excess.
pub fn by_crew(state: State, permit: Str) -> Map<Text, Overrun> {
  // Between them, the crews never lose pay on more wood than the permit is over by.
  claim if is_sound(state) {
    every species: Text {
      flagged_liters(result, species) <= excess_liters(state, permit, species)
    }
  }

  found = cutoffs(state, permit)
  var crews = Map<Text, Overrun>(), end = state.last_arrival + 1
  var unfound = excess_of(state, permit).values().sum()
  proof starts_with_no_flags(crews, state, permit)
  for row in state.loads.all_by(it => it.arrival).under(permit).reversed() {
    invariant if is_sound(state) { has_flags_from(crews, state, permit, end) }
    invariant are_stored(_rest.rows_left(), state)

    if unfound == 0 { break }
    row.read(load => {
      arrival = subtotals.checked_arrival(load, permit, 0, end)
      proof flag_is_new_excess(found, state, row.key(), load, end)
      end = arrival
      unfound -= add_to_crew(edit crews, tickets.crew_on(state, load.ticket), found, load)
    })
  }

  crews
}

fn add_to_crew(
  edit crews: Map<Text, Overrun>,
  crew: Str,
  found: Cutoffs,
  load: Load,
) -> CubicMeters {
  claim every species: Text {
    flagged_liters(crews, species)
      == flagged_liters(old crews, species) + liters_under(found, load, species)
  }

  add_flags(edit crews.get_or_insert(crew, Overrun()), found, load)
}

// ## What the claims say

spec fn liters(overrun: Overrun, species: Str) -> Int { overrun.get(species)?.units else 0 }

spec fn is_positive(overrun: Overrun) -> Bool {
  every species: Text {
    if overrun.get(species) is some(volume) { volume.units > 0 }
  }
}

spec fn excess_liters(state: State, permit: Str, species: Str) -> Int {
  max(ledger.used_liters(state, permit, species) - allowed_liters(state, permit, species), 0)
}

spec fn allowed_liters(state: State, permit: Str, species: Str) -> Int {
  state.permits.row(permit)?.allowed.get(species)?.units else 0
}

spec fn liters_before(load: Load, permit: Str, species: Str, place: Int) -> Int {
  if load.arrival is some(arrival) and arrival < place {
    owed_liters(load, permit, species)
  } else {
    0
  }
}

// What the loads that arrived before this place have taken off the permit.
spec fn taken_before(state: State, permit: Str, species: Str, place: Int) -> Int {
  state.loads.sum(load => liters_before(load, permit, species, place))
}

spec fn excess_before(state: State, permit: Str, species: Str, place: Int) -> Int {
  taken_before(state, permit, species, place) - allowed_liters(state, permit, species)
}

// The part of a load that doesn't fit in what the earlier ones left of the allowance.
spec fn overrun_liters(state: State, load: Load, species: Str) -> Int {
  arrival = load.arrival else return 0
  room = max(-excess_before(state, load.permit, species, arrival), 0)
  max(owed_liters(load, load.permit, species) - room, 0)
}

// `flag` gives each of the permit's loads its overrun of this species, and any other load 0.
spec fn gives_overruns(
  flag: pure fn(Load) -> Int,
  state: State,
  permit: Str,
  species: Str,
) -> Bool {
  every id: Text {
    if state.loads.row(id) is some(load) {
      flag(load) == if load.permit == permit { overrun_liters(state, load, species) } else { 0 }
    }
  }
}

// Every change keeps these true.
spec fn is_sound(state: State) -> Bool {
  ledger.is_balanced(state) and is_in_order(state) and subtotals.are_right(state)
}

// A page's cutoffs flag a load with just what doesn't fit, as `of_load` does. Nothing calls this.
pub fn flags_are_overruns(state: State, id: Text) -> ProofOnly<Bool> {
  claim if is_sound(state) { result }

  load = state.loads.get(id) else return proof_only(true)
  found = cutoffs(state, load.permit)
  listed = flags(found, load)
  proof cutoffs_give_overruns(found, state, id, load, 0)
  proof_only(
    every species: Text {
      liters(listed, species) == overrun_liters(state, load, species)
    }
  )
}

// No load is blamed for more than it took off the permit.
pub proof fn overruns_are_within_loads(state: State, load: Load, species: Str) {
  claim 0 <= overrun_liters(state, load, species) <= owed_liters(load, load.permit, species)
}

// Between them, a permit's loads are blamed for exactly the amount that it's over by.
pub proof fn overruns_add_up(state: State, permit: Str, species: Str, flag: pure fn(Load) -> Int) {
  require is_sound(state), gives_overruns(flag, state, permit, species)
  claim state.loads.sum(flag) == excess_liters(state, permit, species)

  end = state.last_arrival + 1
  add_up_before(state, permit, species, flag, end)
  ends_at_used(state, permit, species, end)
  sums.same_amounts_same_sum(state, load => flag_before(flag, load, end), flag)
}

spec fn flagged_liters(overruns: Map<Text, Overrun>, species: Str) -> Int {
  overruns.entry_list().sum(entry => liters(entry.value, species))
}

// Each load that's been measured has a place of its own in the order, and no other load has one.
pub spec fn is_in_order(state: State) -> Bool {
  state.last_arrival >= 0 and has_places(state) and has_no_ties(state)
}

spec fn has_places(state: State) -> Bool {
  every id: Text {
    if state.loads.row(id) is some(load) {
      if load.arrival is some(arrival) {
        load.measurements.size > 0 and 1 <= arrival <= state.last_arrival
      } else {
        load.measurements.size == 0
      }
    }
  }
}

spec fn has_no_ties(state: State) -> Bool {
  every one: Text, other: Text {
    if one != other and state.loads.row(one)?.arrival is some(arrival) {
      state.loads.row(other)?.arrival != arrival
    }
  }
}

pub proof fn a_new_store_is_in_order() { claim is_in_order(State {}) }
