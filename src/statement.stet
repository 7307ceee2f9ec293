// What each crew has delivered on a permit, which is what its pay is worked out from, and the
// loads that whoever pays should look into.
part proofs/statement

import json { Json }
import server/store
import ./ledger { owed_liters }
import ./loads { Load, Volumes }
import ./state { State }
import ./proofs/sums { total }
import ./tickets
import ./values { CubicMeters }

pub data Delivered is Json { loads: Int = 0, volumes: Map<Text, CubicMeters> = Map() }

fn Delivered.credit(edit self, volumes: Volumes) {
  claim @loads == old @loads + 1
  claim every species: Text {
    @liters(species) == (old self).liters(species) + (volumes.get(species)?.units else 0)
  }

  claim every species: Text {
    @volumes.has(species)
      == ((old self).volumes.has(species) or (volumes.get(species)?.units else 0) > 0)
  }

  @loads += 1
  for species, volume in volumes {
    invariant every other: Text {
      @liters(other)
        == (old self).liters(other)
          + if _rest.has(other) { 0 } else { volumes.get(other)?.units else 0 }
    }

    invariant every other: Text {
      @volumes.has(other)
        == ((old self).volumes.has(other)
          or (not _rest.has(other) and (volumes.get(other)?.units else 0) > 0))
    }

    if volume > 0 { @volumes.get_or_insert(species, 0) += volume }
  }
}

// A load is credited to the crew whose ticket it's on.
pub fn by_crew(state: State, permit: Str) -> Map<Text, Delivered> {
  claim credits_each_load(result, state, permit)
  claim if ledger.is_balanced(state) { adds_up(result, state, permit) }
  claim if ledger.is_balanced(state) { names_only_used_species(result, state, permit) }

  var crews = Map<Text, Delivered>()
  rows = state.loads.all_with_key(it => it.permit, permit)
  spec var left = rows.rows_left()
  proof starts_even(crews, left, state, permit)
  for row in rows {
    invariant every id: Text { identical(left.get(id), _rest.rows_left().get(id)) }
    invariant has_all_but(crews, left, state, permit)
    invariant if ledger.is_balanced(state) { names_only_used_species(crews, state, permit) }

    id = row.key()
    spec left = left.without(id)
    row.read(load => {
      prove identical(state.loads.row(id), some(load)) and load.permit == permit
      latest = load.measurements.last() else return
      if load.canceled is not none { return }
      prove every species: Text {
        (latest.volumes.get(species)?.units else 0) == owed_liters(load, permit, species)
      }

      crew = tickets.crew_on(state, load.ticket)
      proof is_within_used(state, permit, id, load)
      credit_crew(edit crews, crew, latest.volumes)
    })
  }

  proof ends_even(crews, left, state, permit)
  crews
}

fn credit_crew(edit crews: Map<Text, Delivered>, crew: Str, volumes: Volumes) {
  claim every other: Text {
    other == crew or identical(crews.get(other), (old crews).get(other))
  }

  claim crews.get(crew)?.loads == ((old crews).get(crew)?.loads else 0) + 1
  claim every species: Text {
    added = volumes.get(species)?.units else 0
    shown_liters(crews, crew, species) == shown_liters(old crews, crew, species) + added
      and all_liters(crews, species) == all_liters(old crews, species) + added
      and (crews.get(crew)?.volumes.has(species) == true)
        == ((old crews).get(crew)?.volumes.has(species) == true or added > 0)
  }

  crews.get_or_insert(crew, Delivered {}).credit(volumes)
}

pub type LoadWalk = store.Iter<Text, Load, store.InMemory, store.ByIndex<Text>>

// A statement counts this walk and a filter lists it, so the two agree.
pub fn unreported_loads(state: State, permit: Str) -> LoadWalk {
  claim every id: Text {
    result.rows_left().has(id)
      == (state.loads.row(id) is some(load)
        and load.permit == permit
        and load.measurements.size > 0
        and load.canceled is none
        and load.haul is none)
  }

  state.loads.all_with_key(it => it.unreported, permit)
}

pub fn canceled_loads(state: State, permit: Str) -> LoadWalk {
  claim every id: Text {
    result.rows_left().has(id)
      == (state.loads.row(id) is some(load) and load.permit == permit and load.canceled is not none)
  }

  state.loads.all_with_key(it => it.canceled, permit)
}

// ## What the claims say

spec fn credits_each_load(crews: Map<Text, Delivered>, state: State, permit: Str) -> Bool {
  every crew: Text {
    (crews.get(crew)?.loads else 0) == state.loads.sum(load => count_for(state, permit, crew, load))
      and every species: Text {
        shown_liters(crews, crew, species)
          == state.loads.sum(load => liters_for(state, permit, crew, species, load))
      }
  }
}

// No wood is paid for twice, and none that came off the permit goes unpaid.
spec fn adds_up(crews: Map<Text, Delivered>, state: State, permit: Str) -> Bool {
  every species: Text {
    all_liters(crews, species) == ledger.used_liters(state, permit, species)
  }
}

// So the limit on an account's species also limits each crew's lines.
spec fn names_only_used_species(crews: Map<Text, Delivered>, state: State, permit: Str) -> Bool {
  every crew: Text, species: Text {
    if crews.get(crew)?.volumes.has(species) == true {
      ledger.used_liters(state, permit, species) > 0
    }
  }
}

// 1 if the load counts on this permit and is on one of this crew's tickets, and otherwise 0.
spec fn count_for(state: State, permit: Str, crew: Str, load: Load) -> Int {
  counts = load.permit == permit and load.canceled is none and load.measurements.size > 0
  if counts and state.tickets.row(load.ticket)?.crew == crew { 1 } else { 0 }
}

spec fn liters_for(state: State, permit: Str, crew: Str, species: Str, load: Load) -> Int {
  if state.tickets.row(load.ticket)?.crew == crew { owed_liters(load, permit, species) } else { 0 }
}

spec fn Delivered.liters(self, species: Str) -> Int { @volumes.get(species)?.units else 0 }

spec fn shown_liters(crews: Map<Text, Delivered>, crew: Str, species: Str) -> Int {
  if crews.get(crew) is some(delivered) { delivered.liters(species) } else { 0 }
}

spec fn all_liters(crews: Map<Text, Delivered>, species: Str) -> Int {
  crews.entry_list().sum(entry => entry.value.liters(species))
}
