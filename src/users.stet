// The people who sign in. The administrator isn't one of them, and is known by a setting,
// whose name in capitals no user can share.
import error
import json { Json }
import server/saved_state { Tx }
import ./state { State }
import ./values { Name, Reason }

// `code` stands for the role in the server library. It isn't a rank: no role includes another.
pub table Role | code: Int {
  crew         | 1
  scaler       | 2
  forester     | 3
}

pub const admin_code = 4

// A user with no token has been shut out. The row stays, since records name them.
pub data User { role: Role, token_hash: Text? }

// Who did something, and when.
pub data Stamp is Json { by: Text, at: Moment }

// A forester's ruling on a ticket or a load.
pub data Decision is Json { reason: Reason, decided: Stamp }

// Routes have already refused other roles. Testing again inside the change is what lets the rules
// about roles be proved.
pub fn act_as(tx: Tx, role: Role) -> Stamp {
  if tx.role != role.code { fail error.forbidden(code: "wrong_role") }
  Stamp { by: tx.user_id, at: tx.now }
}

pub fn check_crew(state: State, name: Str) {
  if state.users.get(name)?.role != :crew {
    fail error.new(422, "No crew has that name.", code: "unknown_crew")
  }
}

fn check_admin(tx: Tx) {
  if tx.role != admin_code { fail error.forbidden(code: "wrong_role") }
}

pub fn add(edit state: State, tx: Tx, name: Name, role: Role, token_hash: Str) -> User {
  check_admin(tx)
  if state.users.has(name) {
    fail error.conflict("A user has that name.", code: "name_taken")
  }

  user = User { role, token_hash }
  state.users.insert(name, user)
  user
}

pub fn set_token(edit state: State, tx: Tx, name: Str, take token_hash: Text?) -> User {
  check_admin(tx)
  var user = error.found(state.users.get(name))
  user.token_hash = token_hash
  state.users.put(name, user)
  user
}
