// The administrator's routes, which hand out tokens.
import codec
import json { Json }
import server/auth
import server/http { Request, Response }
import server/verbs { Verbs }
import ../access { Admin }
import ../state { database }
import ../users { Role, User }
import ../values { Name }
import ./pages { Page, Wanted }

pub fn add_routes(edit router: http.Router<Text>) {
  router.read("GET /users", list)
  router.write("POST /users", add)
  router.write("POST /users/:name/token", replace_token)
  router.write("DELETE /users/:name/token", revoke_token)
}

data NewUser is Json { name: Name, role: Role }
data UserView is Json { name: Text, role: Role, has_token: Bool }

fn view(name: Str, user: User) -> UserView {
  UserView { name, role: user.role, has_token: user.token_hash is not none }
}

fn list(_: Admin, request: Request, wanted: Wanted) -> Page<UserView> {
  database.read(request, state => {
    pages.of(state.users.all().page(wanted.from, wanted.limit, (name, user) => view(name, user)))
  })
}

fn add(admin: Admin, request: Request, new: NewUser) -> Response {
  token = auth.new_token()
  database.write(request, admin.caller, (state, tx) => {
    user = users.add(edit state, tx, new.name, new.role, codec.hex(token.hash))
    http.json_of(201, view(new.name, user)).with_token("token", token)
  })
}

fn replace_token(admin: Admin, request: Request, name: Str) -> Response {
  token = auth.new_token()
  database.write(request, admin.caller, (state, tx) => {
    user = users.set_token(edit state, tx, name, codec.hex(token.hash))
    http.json_of(201, view(name, user)).with_token("token", token)
  })
}

fn revoke_token(admin: Admin, request: Request, name: Str) -> Response {
  database.write(request, admin.caller, (state, tx) => {
    tx.allow_when_full()
    http.json_of(200, view(name, users.set_token(edit state, tx, name, none)))
  })
}
