import server/scenarios
import ../scenes {
  add_dee, add_user, cancel_load, expect_refusal, flagged_range, haul, issue_block, listed_flags,
  move_load, pay_slip, refusal, scale, set_rates, set_up, set_up_overrun, ticket_status, used,
  with_server,
}

with scenarios

test "a resent report is one load, and a second load makes its ticket a duplicate" {
  with_server(() => {
    team = set_up()
    expect ticket_status(team, 1) == "unused"

    first = haul(team.crew, "L1", 1)
    again = haul(team.crew, "L1", 1)
    expect first.status() == 201 and again.status() == 200 and again.body == first.body
    expect ticket_status(team, 1) == "in_transit"

    expect haul(team.crew, "L2", 1).status() == 201
    expect ticket_status(team, 1) == "duplicated"
    expect team.scaler.get("/tickets/1").json_at("loads") == `["L1","L2"]`
  })
}

test "a garbled cursor gives the first page" {
  with_server(() => {
    team = set_up()
    for number in 1..=2 { expect haul(team.crew, "L{number}", number).status() == 201 }
    first = team.forester.get("/permits/A/loads?limit=1")
    garbled = team.forester.get("/permits/A/loads?limit=1&from=garbled")
    expect garbled.status() == 200 and garbled.body == first.body
  })
}

test "a load has to pass every filter that's given, and is listed with its flags" {
  with_server(() => {
    (team, dee) = set_up_overrun()
    fay = team.forester
    expect scale(team.scaler, "L1", 1, `{"pine":1.5}`, revision: 2).status() == 201
    for number in 2..=65 { expect cancel_load(fay, "L{number}").status() == 200 }
    expect haul(team.crew, "L100", 100).status() == 201 and haul(dee, "L200", 200).status() == 201

    expect listed_flags(fay, "A", "limit=7&only_overruns=true&only_unreported=true")
      == flagged_range(129, 199, `{"pine":1.000}`)
    expect listed_flags(fay, "A", "limit=7&only_canceled=true") == flagged_range(2, 65, `{}`)
    for other in ["only_overruns", "only_unreported"] {
      query = "limit=7&only_canceled=true&{other}=true"
      expect fay.get("/permits/A/loads?" + query).body == `{"items":[],"next":null}`
      expect fay.get("/permits/missing/loads?" + query).status() == 404
    }

    report = fay.get("/permits/A/statement")
    expect report.int_at("unreported_loads") == 134 and report.int_at("canceled_loads") == 64
  })
}

test "a page of large loads ends early, at the same load whether or not they're flagged" {
  with_server(() => {
    team = set_up()
    var sizes = List<Int>()
    expect issue_block(team.forester, "B", "cal", 4, 6).status() == 201

    // Neither permit lists these species, so B's loads are flagged for all 50.
    for (permit, first, volume) in [("A", 1, 0), ("B", 4, 1)] {
      volumes = Map.of(List.filled_by(50, i => i), i => ("{i}".pad_start(64, 'x'), volume))
      for i in 0..200 {
        expect scale(team.scaler, "{permit}{i}", first + i % 3, json.encode(volumes)).status()
          == 201
      }

      sizes.push(team.forester.get("/permits/{permit}/loads?limit=1000").int_at("items.size"))
    }

    expect sizes[0] < 200 and sizes[1] == sizes[0]
  })
}

test "a load's id can't be used for another load" {
  with_server(() => {
    cal = set_up().crew
    expect haul(cal, "L1", 1).status() == 201
    expect refusal(haul(cal, "L1", 2)) == "409 wrong_ticket"
    expect refusal(cal.put("/loads/L1", `{"ticket":1,"truck":"another"}`)) == "409 id_taken"
  })
}

test "a crew whose load a scaler put on another number is told that it needs a move" {
  with_server(() => {
    team = set_up()
    cal = team.crew
    expect set_rates(team.forester, "A", "cal", `{"rates":{"pine":20}}`).status() == 201
    expect scale(team.scaler, "L1", 3, `{"pine":10}`).status() == 201
    refused = haul(cal, "L1", 2)
    expect_refusal(refused, "409 wrong_ticket", 3)
    expect refused.text_at("message").contains("If this is the same truck, it needs a move")
    expect cal.get("/tickets/2").text_at("status") == "unused"

    expect move_load(team.scaler, "L1", 3, 2).status() == 200
    expect haul(cal, "L1", 2).status() == 201
    expect pay_slip(cal, "A", "cal").json_at("due") == "200.00"
  })
}

test "another truck's id gets the same refusal, whichever crew has that load" {
  with_server(() => {
    team = set_up()
    (cal, _) = (team.crew, add_dee(team, "A", 10, 11))
    expect scale(team.scaler, "dees", 10, `{"pine":5}`).status() == 201
    taken = haul(cal, "dees", 2)
    expect refusal(taken) == "409 id_taken"
    expect taken.text_at("message")
      == "That id is in use. Ask a forester before giving this truck another."
    expect refusal(haul(cal, "dees", 10)) == "422 unknown_ticket"

    expect haul(cal, "own", 1).status() == 201
    expect cal.put("/loads/own", `{"ticket":1,"truck":"T-2"}`).body == taken.body

    expect scale(team.scaler, "moved", 2, `{"pine":5}`).status() == 201
    expect move_load(team.forester, "moved", 2, 11).status() == 200
    expect haul(cal, "moved", 2).body == taken.body
  })
}

test "a crew uses only its own tickets, and sees only its own loads" {
  with_server(() => {
    team = set_up()
    dee = add_dee(team, "A", 10, 10)
    expect haul(team.crew, "L1", 1).status() == 201

    expect refusal(haul(dee, "L2", 2)) == "422 unknown_ticket"
    expect refusal(haul(dee, "L2", 99)) == "422 unknown_ticket"
    expect refusal(haul(dee, "L1", 1)) == "422 unknown_ticket"
    expect refusal(haul(dee, "L1", 10)) == "409 id_taken"
    expect dee.get("/loads/L1").status() == 404
    expect team.crew.get("/loads/L1").text_at("haul.reported.by") == "cal"
  })
}

test "a ticket can be on 100 loads at most" {
  with_server(() => {
    cal = set_up().crew
    for i in 0..100 { expect haul(cal, "L{i}", 1).status() == 201 }
    expect refusal(haul(cal, "L100", 1)) == "409 too_many_loads"
    expect haul(cal, "L99", 1).status() == 200
  })
}

test "a load that was entered under two ids is canceled once, and a resend doesn't revive it" {
  with_server(() => {
    team = set_up()
    for id in ["L1", "L2"] {
      expect scale(team.scaler, id, 1, `{"pine":60}`).status() == 201
    }

    for _ in 0..2 { expect cancel_load(team.forester, "L1").status() == 200 }

    expect scale(team.scaler, "L1", 1, `{"pine":60}`).text_at("canceled.decided.by") == "fay"
    expect refusal(scale(team.scaler, "L1", 1, `{"pine":6}`, revision: 2)) == "409 load_canceled"
    expect refusal(haul(team.crew, "L1", 1)) == "409 load_canceled"
    expect refusal(move_load(team.forester, "L1", 1, 2)) == "409 load_canceled"
    expect ticket_status(team, 1) == "measured" and used(team, "A", "pine") == "60.000"
    expect team.forester.get("/loads/L2").json_at("overrun") == `{}`
  })
}

test "a repeat under an idempotency key gets its first status, and the load as it is now" {
  with_server(() => {
    team = set_up()
    cal = team.crew.with_header("idempotency-key", "k1")
    expect haul(cal, "L1", 1).status() == 201
    expect scale(team.scaler, "L1", 1, `{"pine":130}`).status() == 201

    again = haul(cal, "L1", 1)
    expect again.status() == 201 and again.body == team.crew.get("/loads/L1").body
    expect again.header("x-already-done") == "1"
    expect refusal(haul(cal, "L2", 2)) == "409 key_reused"
  })
}

test "a repeat under an idempotency key doesn't show a load that the crew has since lost" {
  with_server(() => {
    team = set_up()
    dee = add_user("dee", "crew").with_header("idempotency-key", "k1")
    expect issue_block(team.forester, "A", "dee", 10, 10).status() == 201
    expect haul(team.crew, "L1", 1).status() == 201
    expect move_load(team.forester, "L1", 1, 10).status() == 200
    expect haul(dee, "L1", 10).status() == 200

    expect move_load(team.forester, "L1", 10, 2).status() == 200
    expect haul(dee, "L1", 10).status() == 404
  })
}
