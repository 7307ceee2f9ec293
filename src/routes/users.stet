// The administrator's routes, which hand out tokens.
import codec
import json { Json }
import server/auth
import server/http { Request, Response }
import server/verbs { Verbs }
import ../access { Admin }
import ../state { database }
import ../users { Role, UserName }

pub fn add_routes(edit router: http.Router<Text>) { router.write("POST /users", add) }

data NewUser is Json { name: UserName, role: Role }
data UserView is Json { name: Text, role: Role, has_token: Bool }

fn add(admin: Admin, request: Request, new: NewUser) -> Response {
  token = auth.new_token()
  database.write(request, admin.caller, (state, tx) => {
    users.add(edit state, tx, new.name, new.role, codec.hex(token.hash))
    view = UserView { name: new.name, role: new.role, has_token: true }
    http.json_of(201, view).with_token("token", token)
  })
}
