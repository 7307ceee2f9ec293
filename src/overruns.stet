// Flags the loads that overrun a permit. Loads use up each allowance in the order that they were
// first measured, and whatever doesn't fit is a load's overrun. Flags aren't stored, so correcting
// one load also corrects the flags of those after it.
import ./ledger
import ./loads { Load }
import ./state { State }
import ./values { CubicMeters }

// By species. It's empty for a load that fits.
pub type Overrun = Map<Text, CubicMeters>

// Returns a permit's overruns by load id, leaving out the loads that arrived before `since`.
pub fn of_permit(state: State, id: Str, since: Int = 0) -> Map<Text, Overrun> {
  permit = state.permits.get(id) else panic("a permit is never removed")
  var excess = Overrun(), overruns = Map<Text, Overrun>()
  for species, balance in ledger.balances(state, id, permit) {
    if balance.remaining < 0 { excess[species] = -balance.remaining }
  }

  // The excess belongs to the last loads, so going backward usually reads few or none.
  for row in state.loads.all_by(it => it.arrival).under(id).from((id, since)).reversed() {
    if excess.is_empty() { break }
    volumes = row.value().volumes() else panic("only a load that counts is in this index")
    for species, volume in volumes {
      left = excess.get(species) else continue
      if volume > 0 {
        overruns.get_or_insert(row.key(), Overrun()).put(species, min(volume, left))
      }

      if volume < left { excess[species] = left - volume } else { _ = excess.swap_remove(species) }
    }
  }

  overruns
}

pub fn of_load(state: State, id: Str, load: Load) -> Overrun {
  arrival = load.arrival else return Overrun()
  of_permit(state, load.permit, since: arrival).get(id) else Overrun()
}
