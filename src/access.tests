import server/scenarios
import server/verbs { Verbs }
import ./scenes { admin, refusal }

// A careless route, which takes any caller who's signed in.
fn show_ticket_of_load(caller: SignedIn<Text>, id: Str) -> http.Response {
  var stored = State {}
  stored.loads.put("L1", Load { ticket: 1, permit: "A" })
  http.text(200, "{load_for(caller, stored, id).ticket}")
}

fn add_routes(edit router: http.Router<Text>) { router.read("GET /loads/:id", show_ticket_of_load) }

fn serve_the_administrator() -> u8 {
  http.serve(
    "127.0.0.1",
    8090,
    http.Config {},
    request => auth.by_hash(request.bearer(), _ => :found("ADMIN_TOKEN", admin_code)),
    http.coded_errors,
    add_routes,
  ) catch _ {
    panic("the server didn't start")
  }

  0
}

test "the administrator can't look up a load, even by a route that lets them in" with scenarios {
  scenarios.run(serve_the_administrator, () => {
    for id in ["L1", "missing"] {
      expect refusal(admin().get("/loads/{id}")) == "403 wrong_role"
    }
  })
}
