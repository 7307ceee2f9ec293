// Cutting permits.
import error
import server/saved_state { Tx }
import ./state { State }
import ./users { Stamp }
import ./values { CubicMeters, Id, Species, max_species }

pub type Allowance = CubicMeters where 0 <= it <= 1_000_000_000

pub type Allowances = Map<Species, Allowance>
  where 1 <= it.size <= max_species, "must list 1 to 50 species"

pub data Permit { allowed: Allowances, opened: Stamp, settled: Stamp? = none }

pub fn open(edit state: State, tx: Tx, id: Id, allowed: Allowances) {
  opened = users.act_as(tx, :forester)
  if state.permits.has(id) {
    fail error.conflict("A permit has that id.", code: "id_taken")
  }

  state.permits.insert(id, Permit { allowed, opened })
}

pub fn check_open(state: State, id: Str) {
  if error.found(state.permits.get(id)).settled is not none {
    fail error.conflict("That permit has been settled.", code: "permit_settled")
  }
}

// ## What the claims say

pub spec fn is_open(state: State, id: Str) -> Bool {
  state.permits.row(id) is some(permit) and permit.settled is none
}
