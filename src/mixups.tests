// Follows mistakes that could pay a crew the wrong amount. Each step starts where the last ended.
import server/scenarios { Reply, TestClient, kill, start }
import ./scenes {
  add_user, cancel_advance, haul, issue_block, move_load, pay_advance, pay_slip, refusal, scale,
  send_handover, set_rates, settle_permit, void_range, with_server,
}

data People { fay: TestClient, fox: TestClient, sam: TestClient, cal: TestClient, dee: TestClient }

test "a mistake in rates, numbers or advances is refused or can be mended" with scenarios {
  with_server(() => {
    people = open_permits()
    mend_mistyped_rates(people)
    mend_a_mistyped_number(people)
    report_other_loads_ids(people)
    correct_a_load_that_changed_crew(people)
    pay_a_crew_that_has_left(people)
    pass_a_ticket_through_a_crew(people)
    enter_loads_on_their_old_numbers(people)
  })
}

fn open_permits() -> People {
  people = People {
    fay: add_user("fay", "forester"),
    fox: add_user("fox", "forester"),
    sam: add_user("sam", "scaler"),
    cal: add_user("cal", "crew"),
    dee: add_user("dee", "crew"),
  }

  for (id, first, last) in [("A", 101, 104), ("B", 201, 202), ("C", 301, 301), ("D", 401, 404)] {
    permit = `{"id":"` + id + `","allowed":{"pine":500}}`
    expect people.fay.post("/permits", permit).status() == 201
    expect issue_block(people.fay, id, "cal", first, last).status() == 201
  }

  expect issue_block(people.fay, "A", "dee", 105, 106).status() == 201
  people
}

fn expect_refusal(reply: Reply, expected: Str, naming: Int) {
  expect refusal(reply) == expected and reply.text_at("message").contains(" {naming}.")
}

fn mend_mistyped_rates(people: People) {
  People { fay, fox, sam, cal, .. } = people
  expect haul(cal, "L1", 101).status() == 201
  expect scale(sam, "L1", 101, `{"pine":40}`).status() == 201
  for status in [201, 200] {
    expect set_rates(fay, "A", "cal", `{"rates":{"pine":20}}`).status() == status
  }

  mistyped = `{"revision":2,"rates":{"pine":200}}`
  expect set_rates(fay, "A", "cal", mistyped).status() == 201
  expect_refusal(set_rates(fox, "A", "cal", `{"rates":{"pine":20}}`), "409 wrong_revision", 3)
  expect pay_slip(cal, "A", "cal").json_at("due") == "8000.00"

  for status in [201, 200] {
    expect set_rates(fox, "A", "cal", `{"revision":3,"rates":{"pine":20}}`).status() == status
  }

  for earlier in [`{"revision":1,"rates":{"pine":20}}`, mistyped] {
    expect_refusal(set_rates(fox, "A", "cal", earlier), "409 wrong_revision", 4)
  }

  slip = pay_slip(cal, "A", "cal")
  expect slip.json_at("due") == "800.00" and slip.int_at("revisions.size") == 3
}

fn mend_a_mistyped_number(people: People) {
  People { sam, cal, .. } = people
  expect scale(sam, "L2", 103, `{"pine":10}`).status() == 201
  refused = haul(cal, "L2", 102)
  expect_refusal(refused, "409 wrong_ticket", 103)
  expect refused.text_at("message").contains("If this is the same truck, it needs a move")
  expect cal.get("/tickets/102").text_at("status") == "unused"

  expect move_load(sam, "L2", 103, 102).status() == 200
  expect haul(cal, "L2", 102).status() == 201
  expect pay_slip(cal, "A", "cal").json_at("due") == "1000.00"
}

fn report_other_loads_ids(people: People) {
  People { fay, sam, cal, .. } = people
  expect scale(sam, "L3", 105, `{"pine":5}`).status() == 201
  taken = haul(cal, "L3", 104)
  expect refusal(taken) == "409 id_taken"
  expect taken.text_at("message")
    == "That id is in use. Ask a forester before giving this truck another."
  expect cal.put("/loads/L1", `{"ticket":101,"truck":"T-2"}`).body == taken.body
  expect refusal(haul(cal, "L3", 105)) == "422 unknown_ticket"

  expect scale(sam, "L4", 104, `{"pine":5}`).status() == 201
  expect move_load(fay, "L4", 104, 106).status() == 200
  expect haul(cal, "L4", 104).body == taken.body
}

fn correct_a_load_that_changed_crew(people: People) {
  expect_refusal(scale(people.sam, "L4", 104, `{"pine":6}`, revision: 2), "409 wrong_ticket", 106)
  expect scale(people.sam, "L4", 106, `{"pine":6}`, revision: 2).status() == 201
}

fn pay_a_crew_that_has_left(people: People) {
  People { fay, cal, .. } = people
  expect pay_advance(fay, "B", "cal", "CH-1", "2000").status() == 201
  expect send_handover(fay, "B", "cal", "dee", 201, 202).status() == 204
  expect cancel_advance(fay, "B", "cal", "CH-1").status() == 200
  expect pay_advance(fay, "B", "cal", "CH-2", "200").status() == 201
  expect set_rates(fay, "B", "cal", `{"rates":{"pine":20}}`).status() == 201
  expect pay_slip(cal, "B", "cal").json_at("due") == "-200.00"
  expect fay.get("/permits/B/statement").json_at("pay.crews.cal.due") == "-200.00"

  expect void_range(fay, "B", 201, 202).status() == 204
  expect settle_permit(fay, "B").status() == 200
  expect refusal(pay_advance(fay, "B", "cal", "CH-9", "1")) == "409 permit_settled"

  kill()
  start([])
  slip = pay_slip(cal, "B", "cal")
  expect slip.json_at("final") == "true" and slip.json_at("due") == "-200.00"
}

fn pass_a_ticket_through_a_crew(people: People) {
  People { fay, cal, dee, .. } = people
  eve = add_user("eve", "crew")
  expect send_handover(fay, "C", "cal", "dee", 301, 301).status() == 204
  expect send_handover(fay, "C", "dee", "eve", 301, 301).status() == 204
  for slip in [pay_slip(cal, "C", "cal"), pay_slip(dee, "C", "dee")] {
    expect slip.status() == 200 and slip.json_at("due") == "0.00"
  }

  expect fay.get("/permits/C/statement").json_at("pay.crews") == `{}`
  expect pay_advance(fay, "C", "dee", "CH-3", "300").status() == 201
  expect fay.get("/permits/C/statement").json_at("pay.crews")
    == `{"dee":{"earned":0.00,"advanced":300.00,"due":-300.00}}`

  for reader in [fay, eve] { expect pay_slip(reader, "D", "eve").status() == 404 }
  expect set_rates(fay, "D", "eve", `{"rates":{"pine":20}}`).status() == 404
  expect pay_advance(fay, "D", "eve", "CH-4", "1").status() == 404
}

fn enter_loads_on_their_old_numbers(people: People) {
  People { fay, sam, cal, .. } = people
  expect haul(cal, "L7", 401).status() == 201 and move_load(fay, "L7", 401, 402).status() == 200
  expect scale(sam, "L7", 401, `{"pine":40}`).status() == 201
  expect send_handover(fay, "D", "cal", "dee", 401, 401).status() == 204
  expect scale(sam, "L7", 401, `{"pine":40}`).status() == 200
  expect_refusal(scale(sam, "L7", 401, `{"pine":30}`, revision: 2), "409 wrong_ticket", 402)
  expect scale(sam, "L7", 402, `{"pine":30}`, revision: 2).status() == 201

  expect haul(cal, "L8", 403).status() == 201 and move_load(fay, "L8", 403, 404).status() == 200
  expect send_handover(fay, "D", "cal", "dee", 403, 403).status() == 204
  refused = scale(sam, "L8", 403, `{"pine":40}`)
  expect_refusal(refused, "409 wrong_ticket", 404)
  expect refused.text_at("message").contains("If this is the same truck, give that number.")
  expect fay.get("/loads/L8").json_at("measurements") == "[]"
  expect fay.get("/permits/D").json_at("species.pine.used") == "30.000"
}

// Sends revision 1 with new values each time, and then whichever revision the refusal names.
fn follow_refusals(send: fn(Int, Int) -> Reply) {
  expect send(1, 1).status() == 201
  for saved in 1..=100 {
    refused = send(1, saved + 1)
    expect refusal(refused) == "409 wrong_revision"
    sentence = refused.text_at("message").cut('.').0
    if sentence.starts_with("All 100 ") {
      expect saved == 100
    } else {
      named = sentence.cut_last(' ').1?.to_int() else panic("the refusal names no revision")
      expect send(named, saved + 1).status() == 201
    }
  }
}

test "a revision that a refusal names is accepted, however many there are" with scenarios {
  with_server(() => {
    People { fay, sam, .. } = open_permits()
    if each(false, true) {
      follow_refusals((revision, pine) => scale(sam, "L1", 101, "\{\"pine\":{pine}}", revision))
    } else {
      follow_refusals((revision, pine) => {
        set_rates(fay, "A", "cal", "\{\"revision\":{revision},\"rates\":\{\"pine\":{pine}}}")
      })
    }
  })
}
