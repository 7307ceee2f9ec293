// Who is calling. A handler takes one of these types first, and so runs only for that role.
import codec
import error
import keys { Key }
import server/auth
import server/http { SignedIn }
import server/verbs { NoDatabase }
import ./loads { Load }
import ./state { database, State }
import ./tickets { Ticket }
import ./users { Role, admin_code }

pub fn sign_in(admin_token: Key, request: http.SignInRequest) -> auth.SignIn<Text> {
  admin = auth.verify_key("ADMIN_TOKEN", request.bearer(), admin_token) catch e {
    return auth.key_unavailable(e)
  }

  if admin is not none { return auth.by_proof(admin, admin_code) }

  auth.by_hash(request.bearer(), hash => {
    (name, user) =
      database.state().users.find(it => it.token_hash, codec.hex(hash)) else return :unknown
    :found(name, user.role.code)
  })
}

fn check_role(caller: SignedIn<Text>, allowed_codes: [Int]) {
  if not allowed_codes.has(caller.role) {
    fail error.forbidden("Your role doesn't allow that.", code: "wrong_role")
  }
}

pub check Admin { pub caller: SignedIn<Text> }

pub Admin is verbs.Caller<Text> {
  checks = ["admin"]
  fn admit(take by: SignedIn<Text>, _given: (), edit _tx: NoDatabase) -> Admin {
    check_role(by, [admin_code])
    Admin { caller: by }
  }
}

pub check Forester { pub caller: SignedIn<Text> }

pub Forester is verbs.Caller<Text> {
  checks = ["forester"]
  fn admit(take by: SignedIn<Text>, _given: (), edit _tx: NoDatabase) -> Forester {
    check_role(by, [Role.forester.code])
    Forester { caller: by }
  }
}

pub check Crew { pub caller: SignedIn<Text> }

pub Crew is verbs.Caller<Text> {
  checks = ["crew"]
  fn admit(take by: SignedIn<Text>, _given: (), edit _tx: NoDatabase) -> Crew {
    check_role(by, [Role.crew.code])
    Crew { caller: by }
  }
}

pub check Scaler { pub caller: SignedIn<Text> }

pub Scaler is verbs.Caller<Text> {
  checks = ["scaler"]
  fn admit(take by: SignedIn<Text>, _given: (), edit _tx: NoDatabase) -> Scaler {
    check_role(by, [Role.scaler.code])
    Scaler { caller: by }
  }
}

// A forester or a scaler. Which loads a scaler may move is decided inside the change.
pub check Mover { pub caller: SignedIn<Text> }

pub Mover is verbs.Caller<Text> {
  checks = ["mover"]
  fn admit(take by: SignedIn<Text>, _given: (), edit _tx: NoDatabase) -> Mover {
    check_role(by, [Role.scaler.code, Role.forester.code])
    Mover { caller: by }
  }
}

// A forester or a crew. `check_sees_pay` decides whose pay they may read.
pub check PayReader { pub caller: SignedIn<Text> }

pub PayReader is verbs.Caller<Text> {
  checks = ["pay_reader"]
  fn admit(take by: SignedIn<Text>, _given: (), edit _tx: NoDatabase) -> PayReader {
    check_role(by, [Role.crew.code, Role.forester.code])
    PayReader { caller: by }
  }
}

// Anyone but the administrator.
pub check Worker { pub caller: SignedIn<Text> }

pub Worker is verbs.Caller<Text> {
  checks = ["worker"]
  fn admit(take by: SignedIn<Text>, _given: (), edit _tx: NoDatabase) -> Worker {
    check_worker(by)
    Worker { caller: by }
  }
}

fn check_worker(caller: SignedIn<Text>) {
  check_role(caller, [Role.crew.code, Role.scaler.code, Role.forester.code])
}

fn sees_every_crew(caller: SignedIn<Text>) -> Bool { caller.role != Role.crew.code }

// Another crew's ticket or load gets 404, as if it didn't exist.
pub fn Worker.ticket(self, state: State, number: Int) -> Ticket {
  claim succeeds
    == (state.tickets.row(number) is some(stored)
      and (@caller.role != Role.crew.code or stored.crew == @caller.id))

  ticket = error.found(state.tickets.get(number))
  if not (sees_every_crew(@caller) or ticket.crew == @caller.id) { fail error.not_found() }
  ticket
}

// Routes with several types of caller use this, so it tests the role itself.
pub fn load_for(caller: SignedIn<Text>, state: State, id: Str) -> Load {
  claim succeeds
    == (state.loads.row(id) is some(stored)
      and if caller.role == Role.crew.code {
        loads.owner(state, stored) == caller.id or stored.haul?.reported.by == caller.id
      } else {
        caller.role == Role.scaler.code or caller.role == Role.forester.code
      })

  check_worker(caller)
  load = error.found(state.loads.get(id))
  if not (sees_every_crew(caller) or loads.is_work_of(state, load, caller.id)) {
    fail error.not_found()
  }

  load
}

// Another crew's pay gets 404, as if that crew had never had a ticket on the permit.
pub fn PayReader.check_sees_pay(self, state: State, permit: Str, crew: Str) {
  claim succeeds
    == (tickets.has_held(state, permit, crew)
      and if @caller.role == Role.crew.code {
        @caller.id == crew
      } else {
        @caller.role == Role.forester.code
      })

  is_own = @caller.role == Role.crew.code and @caller.id == crew
  if not (is_own or @caller.role == Role.forester.code) { fail error.not_found() }
  tickets.check_has_held(state, permit, crew)
}
