// Finds the wood that its crew's latest rates give no price.
import ./loads { Load }
import ./rates { Terms }
import ./state { State }

// Each crew's species, sorted. Crews with none are left out.
pub type Unpriced = Map<Text, List<Text>>

// Settling calls this while other writers wait, so it copies no volumes and adds none up.
pub fn find(state: State, permit: Str) -> Unpriced {
  var ids_by_crew = Map<Text, List<Text>>()
  for row in state.loads.all_by(it => it.arrival).under(permit) {
    crew = state.tickets.read(row.read(load => load.ticket), ticket => ticket.crew)
      else panic("a load is on an issued ticket")
    ids_by_crew.get_or_insert(crew, []).push(row.key())
  }

  var found = Unpriced()
  for crew, ids in ids_by_crew {
    species = species_of(state, ids, rates.latest(state, permit, crew))
    if not species.is_empty() { found[crew] = species }
  }

  found
}

fn species_of(state: State, ids: [Text], terms: Terms?) -> List<Text> {
  if terms?.other_rate is not none { return [] }
  var delivered = Set<Text>()
  for id in ids {
    _ = state.loads.read(id, load => add_species(edit delivered, load))
  }

  delivered.keys().filter(species => terms?.price_of(species) is none).sorted()
}

fn add_species(edit delivered: Set<Text>, load: Load) {
  latest = load.measurements.last() else return
  for species, volume in latest.volumes {
    if volume > 0 { delivered.add(species) }
  }
}
