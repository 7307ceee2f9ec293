// What has come off each permit. The totals are stored so that a load needn't add up all the
// others, and `save_load` is what keeps them equal to that sum.
import error
import json { Json }
import ./loads { Load, Volumes }
import ./permits { Permit }
import ./state { State, Totals }
import ./subtotals
import ./values { CubicMeters }

// Entries may name any species, and a reply about a permit or a load reads all of its totals.
pub const full_account_size = 1_000

// The volume of a species that a permit's loads have taken.
pub fn used(state: State, permit: Str, species: Str) -> CubicMeters {
  claim result.units == used_liters(state, permit, species)

  state.used.get((permit, species)) else 0
}

pub data Balance is Json { allowed: CubicMeters, used: CubicMeters, remaining: CubicMeters }

// Has each species that the permit lists, and then any other that its loads have taken.
pub fn balances(state: State, id: Str, permit: Permit) -> Map<Text, Balance> {
  claim every species: Text {
    result.has(species) == (permit.allowed.has(species) or used_liters(state, id, species) > 0)
  }

  claim are_right(result, state, id, permit)

  var by_species = Map<Text, Balance>()
  for species, allowed in permit.allowed {
    invariant are_right(by_species, state, id, permit)
    invariant every other: Text {
      by_species.has(other) == (permit.allowed.has(other) and not _rest.has(other))
    }

    by_species[species] = balance(allowed, used(state, id, species))
  }

  for row in state.used.all().under(id) {
    invariant are_right(by_species, state, id, permit)
    invariant every other: Text {
      by_species.has(other)
        == (permit.allowed.has(other)
          or (used_liters(state, id, other) > 0 and _rest.rows_left().get((id, other)) is none))
    }

    ((_, species), total) = (row.key(), row.value())
    if total > 0 and not by_species.has(species) { by_species[species] = balance(0, total) }
  }

  by_species
}

fn balance(allowed: CubicMeters, total: CubicMeters) -> Balance {
  Balance { allowed, used: total, remaining: allowed - total }
}

// A permit's own species always fit, so a faulty client can't shut out the loads that it expects.
pub fn check_room(state: State, permit: Str, volumes: Volumes) {
  claim succeeds == has_room(state, permit, volumes)

  if state.used.count_under(permit) < full_account_size { return }
  terms = state.permits.get(permit) else panic("a load is on a stored permit")
  for species, volume in volumes {
    if volume > 0 and used(state, permit, species) <= 0 and not terms.allowed.has(species) {
      fail error.conflict(
        "That permit's loads have 1,000 species, so it can't take another that it doesn't list.",
        code: "too_many_species",
      )
    }
  }
}

// Saves a load, after giving back whatever its earlier version took.
pub fn save_load(edit state: State, id: Str, take load: Load) {
  claim if subtotals.are_right(old state) { subtotals.are_right(state) }

  if state.loads.get(id) is some(earlier) and earlier.volumes() is some(volumes) {
    add_volumes(edit state.used, earlier.permit, volumes, -1)
    subtotals.add(edit state.subtotals, state.permits, earlier, -1)
  }

  if load.volumes() is some(volumes) {
    add_volumes(edit state.used, load.permit, volumes, 1)
    subtotals.add(edit state.subtotals, state.permits, load, 1)
  }

  (permit, arrival) = (copy load.permit, load.arrival)
  state.loads.put(id, load)
  if arrival is some(place) { subtotals.split(edit state, permit, place) }
}

fn add_volumes(edit totals: Totals, permit: Str, volumes: Volumes, sign: Int) {
  require sign == 1 or sign == -1
  claim every id: Text, species: Text {
    liters(totals, id, species)
      == liters(old totals, id, species)
        + if id == permit and volumes.get(species) is some(volume) {
          sign * volume.units
        } else {
          0
        }
  }

  claim adds_no_empty(totals, old totals)

  for species, volume in volumes {
    invariant adds_no_empty(totals, old totals)
    invariant every id: Text, other: Text {
      liters(totals, id, other)
        == liters(old totals, id, other)
          + if id == permit and not _rest.has(other) and volumes.get(other) is some(done) {
            sign * done.units
          } else {
            0
          }
    }

    total = (totals.get((permit, species)) else 0) + volume * sign
    if total == 0 { totals.remove((permit, species)) } else { totals.put((permit, species), total) }
  }
}

// ## What the claims say
// They count in liters, which are a volume's thousandths.

spec fn liters(totals: Totals, permit: Str, species: Str) -> Int {
  totals.row((permit, species))?.units else 0
}

pub spec fn used_liters(state: State, permit: Str, species: Str) -> Int {
  liters(state.used, permit, species)
}

spec fn adds_no_empty(after: Totals, before: Totals) -> Bool {
  every permit: Text, species: Text {
    if after.row((permit, species))?.units == 0 { before.row((permit, species))?.units == 0 }
  }
}

// The account has under 1,000 species, or these volumes bring it none that its permit doesn't list.
pub spec fn has_room(state: State, permit: Str, volumes: Volumes) -> Bool {
  state.used.count_under(permit) < 1_000 or every species: Text {
    (volumes.get(species)?.units else 0) == 0
      or used_liters(state, permit, species) > 0
      or state.permits.row(permit)?.allowed.has(species) == true
  }
}

spec fn are_right(shown: Map<Text, Balance>, state: State, id: Str, permit: Permit) -> Bool {
  every species: Text {
    if shown.get(species) is some(line) {
      line.allowed.units == (permit.allowed.get(species)?.units else 0)
        and line.used.units == used_liters(state, id, species)
        and line.remaining.units == line.allowed.units - line.used.units
    }
  }
}

// Unless it's canceled, a load owes its own permit what its latest measurement says.
pub spec fn owed_liters(load: Load, permit: Str, species: Str) -> Int {
  if load.permit != permit or load.canceled is not none { return 0 }
  latest = load.measurements.last() else return 0
  latest.volumes.get(species)?.units else 0
}

// Each load has come off its permit exactly once.
pub spec fn is_balanced(state: State) -> Bool {
  every permit: Text, species: Text {
    used_liters(state, permit, species)
      == state.loads.sum(load => owed_liters(load, permit, species))
  }
}

pub proof fn a_new_store_is_balanced() { claim is_balanced(State {}) }
