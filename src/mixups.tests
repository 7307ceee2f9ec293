// Follows mistakes that could pay a crew the wrong amount. Each step starts where the last ended.
import server/scenarios { Reply, TestClient }
import ./scenes {
  add_user, haul, issue_block, pay_slip, refusal, scale, set_rates, with_server, move_load,
}

data People { fay: TestClient, fox: TestClient, sam: TestClient, cal: TestClient, dee: TestClient }

test "a mistake in rates, numbers or advances is refused or can be mended" with scenarios {
  with_server(() => {
    people = open_permits()
    mend_mistyped_rates(people)
    mend_a_mistyped_number(people)
    report_other_loads_ids(people)
  })
}

fn open_permits() -> People {
  people = People {
    fay: add_user("fay", "forester"),
    fox: add_user("fox", "forester"),
    sam: add_user("sam", "scaler"),
    cal: add_user("cal", "crew"),
    dee: add_user("dee", "crew"),
  }

  for (id, first, last) in [("A", 101, 104), ("B", 201, 202), ("C", 301, 301), ("D", 401, 404)] {
    permit = `{"id":"` + id + `","allowed":{"pine":500}}`
    expect people.fay.post("/permits", permit).status() == 201
    expect issue_block(people.fay, id, "cal", first, last).status() == 201
  }

  expect issue_block(people.fay, "A", "dee", 105, 106).status() == 201
  people
}

fn expect_refusal(reply: Reply, expected: Str, naming: Int) {
  expect refusal(reply) == expected and reply.text_at("message").contains(" {naming}.")
}

fn mend_mistyped_rates(people: People) {
  People { fay, fox, sam, cal, .. } = people
  expect haul(cal, "L1", 101).status() == 201
  expect scale(sam, "L1", 101, `{"pine":40}`).status() == 201
  for status in [201, 200] {
    expect set_rates(fay, "A", "cal", `{"rates":{"pine":20}}`).status() == status
  }

  mistyped = `{"revision":2,"rates":{"pine":200}}`
  expect set_rates(fay, "A", "cal", mistyped).status() == 201
  expect_refusal(set_rates(fox, "A", "cal", `{"rates":{"pine":20}}`), "409 wrong_revision", 3)
  expect pay_slip(cal, "A", "cal").json_at("due") == "8000.00"

  for status in [201, 200] {
    expect set_rates(fox, "A", "cal", `{"revision":3,"rates":{"pine":20}}`).status() == status
  }

  for earlier in [`{"revision":1,"rates":{"pine":20}}`, mistyped] {
    expect_refusal(set_rates(fox, "A", "cal", earlier), "409 wrong_revision", 4)
  }

  slip = pay_slip(cal, "A", "cal")
  expect slip.json_at("due") == "800.00" and slip.int_at("revisions.size") == 3
}

fn mend_a_mistyped_number(people: People) {
  People { sam, cal, .. } = people
  expect scale(sam, "L2", 103, `{"pine":10}`).status() == 201
  refused = haul(cal, "L2", 102)
  expect_refusal(refused, "409 wrong_ticket", 103)
  expect refused.text_at("message").contains("If this is the same truck, it needs a move")
  expect cal.get("/tickets/102").text_at("status") == "unused"

  expect move_load(sam, "L2", 103, 102).status() == 200
  expect haul(cal, "L2", 102).status() == 201
  expect pay_slip(cal, "A", "cal").json_at("due") == "1000.00"
}

fn report_other_loads_ids(people: People) {
  People { fay, sam, cal, .. } = people
  expect scale(sam, "L3", 105, `{"pine":5}`).status() == 201
  taken = haul(cal, "L3", 104)
  expect refusal(taken) == "409 id_taken"
  expect taken.text_at("message")
    == "That id is in use. Ask a forester before giving this truck another."
  expect cal.put("/loads/L1", `{"ticket":101,"truck":"T-2"}`).body == taken.body
  expect refusal(haul(cal, "L3", 105)) == "422 unknown_ticket"

  expect scale(sam, "L4", 104, `{"pine":5}`).status() == 201
  expect move_load(fay, "L4", 104, 106).status() == 200
  expect haul(cal, "L4", 104).body == taken.body
}
