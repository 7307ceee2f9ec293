// What each crew has delivered on a permit, which is what its pay is worked out from.
import json { Json }
import ./state { State }
import ./values { CubicMeters }

pub data Delivered is Json { loads: Int = 0, volumes: Map<Text, CubicMeters> = Map() }

// A load is credited to the crew whose ticket it's on.
pub fn by_crew(state: State, permit: Str) -> Map<Text, Delivered> {
  var crews = Map<Text, Delivered>()
  for row in state.loads.all_with_key(it => it.permit, permit) {
    load = row.value()
    volumes = load.volumes() else continue
    ticket = state.tickets.get(load.ticket) else panic("a load is on an issued ticket")
    edit delivered = crews.get_or_insert(ticket.crew, Delivered {})
    delivered.loads += 1
    for species, volume in volumes { delivered.volumes.get_or_insert(species, 0) += volume }
  }

  crews
}
