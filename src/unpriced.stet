// Finds the wood that its crew's latest rates give no price.
import ./ledger { owed_liters }
import ./loads { Load }
import ./overruns
import ./rates { Terms, price_under, terms_in_force }
import ./state { State }
import ./tickets

// Each crew's species, sorted. Crews with none are left out.
pub type Unpriced = Map<Text, List<Text>>

// Settling calls this while other writers wait, so it copies no volumes and adds none up.
pub fn find(state: State, permit: Str) -> Unpriced {
  claim if overruns.is_in_order(state) { names_all(result, state, permit) }

  var found = Unpriced()
  ids_by_crew = counted_loads(state, permit)
  for crew, ids in ids_by_crew {
    invariant has_no_empty(found)
    invariant every other: Text { not (found.has(other) and _rest.has(other)) }
    invariant if overruns.is_in_order(state) {
      every other: Text, name: Text {
        lists(found, other, name)
          == (not _rest.has(other) and is_unpriced(state, permit, other, name))
      }
    }

    species = species_of(state, ids, rates.latest(state, permit, crew))
    prove if overruns.is_in_order(state) {
      every name: Text { species.has(name) == is_unpriced(state, permit, crew, name) }
    }

    if not species.is_empty() { found[crew] = species }
  }

  found
}

// Their ids, by crew.
fn counted_loads(state: State, permit: Str) -> Map<Text, List<Text>> {
  claim every crew: Text, id: Text {
    lists(result, crew, id) == is_counted(state, permit, crew, id)
  }

  var ids_by_crew = Map<Text, List<Text>>()
  for row in state.loads.all_by(it => it.arrival).under(permit) {
    invariant every other: Text, id: Text {
      if lists(ids_by_crew, other, id) { is_counted(state, permit, other, id) }
    }

    invariant every other: Text, id: Text {
      if is_counted(state, permit, other, id) {
        lists(ids_by_crew, other, id) or _rest.rows_left().get(id) is not none
      }
    }

    crew = tickets.crew_on(state, row.read(load => load.ticket))
    ids_by_crew.get_or_insert(crew, []).push(row.key())
  }

  ids_by_crew
}

fn species_of(state: State, ids: [Text], terms: Terms?) -> List<Text> {
  claim every species: Text {
    result.has(species)
      == (price_under(terms, species) is none
        and any id in ids { carries(state.loads.row(id), species) })
  }

  if terms?.other_rate is not none { return [] }
  var delivered = Set<Text>()
  for at, id in ids {
    invariant every species: Text {
      delivered.has(species) == any done in ids[..at] { carries(state.loads.row(done), species) }
    }

    _ = state.loads.read(id, load => add_species(edit delivered, load))
  }

  delivered.keys().filter(species => terms?.price_of(species) is none).sorted()
}

fn add_species(edit delivered: Set<Text>, load: Load) {
  claim every species: Text {
    delivered.has(species) == ((old delivered).has(species) or carries(load, species))
  }

  latest = load.measurements.last() else return
  for species, volume in latest.volumes {
    invariant every other: Text {
      delivered.has(other)
        == ((old delivered).has(other) or (not _rest.has(other) and carries(load, other)))
    }

    if volume > 0 { delivered.add(species) }
  }
}

// ## What the claims say

pub spec fn is_unpriced(state: State, permit: Str, crew: Str, species: Str) -> Bool {
  price_under(terms_in_force(state, permit, crew), species) is none and any id: Text {
    state.loads.row(id) is some(load)
      and state.tickets.row(load.ticket)?.crew == crew
      and owed_liters(load, permit, species) > 0
  }
}

pub spec fn names_all(named: Unpriced, state: State, permit: Str) -> Bool {
  has_no_empty(named) and every crew: Text, species: Text {
    lists(named, crew, species) == is_unpriced(state, permit, crew, species)
  }
}

spec fn has_no_empty(named: Unpriced) -> Bool {
  every crew: Text { named.get(crew)?.size != 0 }
}

spec fn lists(by_crew: Map<Text, List<Text>>, crew: Str, item: Text) -> Bool {
  by_crew.get(crew) is some(items) and items.has(item)
}

spec fn is_counted(state: State, permit: Str, crew: Str, id: Str) -> Bool {
  state.loads.row(id) is some(load)
    and load.permit == permit
    and load.canceled is none
    and load.arrival is not none
    and state.tickets.row(load.ticket)?.crew == crew
}

spec fn carries(load: Load?, species: Str) -> Bool {
  (load?.measurements.last()?.volumes.get(species)?.units else 0) > 0
}
