// The people who sign in. The administrator isn't one of them, and is known by a setting.
import error
import server/saved_state { Tx }
import ./state { State }

// `code` stands for the role in the server library. It isn't a rank: no role includes another.
pub table Role | code: Int {
  crew         | 1
  scaler       | 2
  forester     | 3
}

pub const admin_code = 4

// The administrator's id is in capitals, so no user can share it.
pub type UserName = Text where is_lower_case_name(it), "must be 1 to 64 of a-z, 0-9, - and _"

pub fn is_lower_case_name(text: Str) -> Bool {
  1 <= text.size <= 64 and text.bytes.all(byte => byte is 'a'..='z' | '0'..='9' | '-' | '_')
}

// A user with no token has been shut out. The row stays, since records name them.
pub data User { role: Role, token_hash: Text? }

fn check_admin(tx: Tx) {
  if tx.role != admin_code { fail error.forbidden(code: "wrong_role") }
}

pub fn add(edit state: State, tx: Tx, name: UserName, role: Role, token_hash: Str) -> User {
  check_admin(tx)
  if state.users.has(name) {
    fail error.conflict("A user has that name.", code: "name_taken")
  }

  user = User { role, token_hash }
  state.users.insert(name, user)
  user
}

pub fn set_token(edit state: State, tx: Tx, name: Str, take token_hash: Text?) -> User {
  check_admin(tx)
  var user = error.found(state.users.get(name))
  user.token_hash = token_hash
  state.users.put(name, user)
  user
}
