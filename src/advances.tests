import tasks
import server/scenarios { wait }
import ./scenes {
  add_user, cancel_advance, issue_block, pay_advance, refusal, set_up, settle_permit, void_range,
  with_server,
}

with scenarios

test "an advance's id stands for one amount, for that crew and permit" {
  with_server(() => {
    fay = set_up().forester
    first = pay_advance(fay, "A", "cal", "CH-1", "1000")
    expect first.status() == 201
    expect first.body.starts_with(`{"id":"CH-1","amount":1000.00,"paid":{"by":"fay",`)
    expect first.json_at("canceled") == "null"
    wait(1h)

    resent = pay_advance(add_user("flo", "forester"), "A", "cal", "CH-1", "1000.00")
    expect resent.status() == 200 and resent.body == first.body
    expect refusal(pay_advance(fay, "A", "cal", "CH-1", "1000.01")) == "409 id_taken"

    _ = add_user("dee", "crew")
    for (permit, crew, number) in [("A", "dee", 4), ("B", "cal", 5)] {
      expect pay_advance(fay, permit, crew, "CH-1", "5").status() == 404
      expect issue_block(fay, permit, crew, number, number).status() == 201
      expect pay_advance(fay, permit, crew, "CH-1", "5").status() == 201
    }
  })
}

test "an advance is from a cent to a billion, in whole cents" {
  with_server(() => {
    fay = set_up().forester
    for amount in ["0", "-1", "0.011", "1000000000.01", "null"] {
      expect pay_advance(fay, "A", "cal", "CH-1", amount).status() == 400
    }

    expect pay_advance(fay, "A", "cal", "least", "0.01").status() == 201
    expect pay_advance(fay, "A", "cal", "most", "1000000000").status() == 201
  })
}

test "a cancellation needs a reason, keeps its first one, and outlasts a resend" {
  with_server(() => {
    fay = set_up().forester
    expect cancel_advance(fay, "A", "cal", "CH-1").status() == 404
    expect pay_advance(fay, "A", "cal", "CH-1", "5").status() == 201
    expect cancel_advance(fay, "B", "cal", "CH-1").status() == 404
    expect cancel_advance(fay, "A", "cal", "CH-1", "\u{200b}").status() == 400

    canceled = cancel_advance(fay, "A", "cal", "CH-1", "Bounced")
    expect canceled.status() == 200 and canceled.text_at("canceled.reason") == "Bounced"
    expect canceled.text_at("canceled.decided.by") == "fay"
    wait(1h)

    for reply in [
      cancel_advance(fay, "A", "cal", "CH-1"),
      pay_advance(fay, "A", "cal", "CH-1", "5"),
    ] {
      expect reply.status() == 200 and reply.body == canceled.body
    }

    expect refusal(pay_advance(fay, "A", "cal", "CH-1", "6")) == "409 id_taken"
  })
}

test "a crew has 1,000 advances on a permit at most, counting canceled ones" {
  set_time_limit(120s)
  with_server(() => {
    fay = set_up().forester
    for i in 0..1_000 {
      expect pay_advance(fay, "A", "cal", "CH-{i}", "5").status() == 201
    }

    expect cancel_advance(fay, "A", "cal", "CH-0").status() == 200
    expect refusal(pay_advance(fay, "A", "cal", "more", "5")) == "409 too_many_advances"
    expect pay_advance(fay, "A", "cal", "CH-999", "5").status() == 200

    _ = add_user("ca", "crew")
    expect issue_block(fay, "A", "ca", 4, 4).status() == 201
    expect pay_advance(fay, "A", "ca", "more", "5").status() == 201
  })
}

test "a settled permit takes no new advance or cancellation, though a resend is still acknowledged" {
  with_server(() => {
    fay = set_up().forester
    expect void_range(fay, "A", 1, 3).status() == 204
    for id in ["kept", "stopped"] { expect pay_advance(fay, "A", "cal", id, "5").status() == 201 }
    expect cancel_advance(fay, "A", "cal", "stopped").status() == 200
    expect settle_permit(fay, "A").status() == 200

    expect refusal(pay_advance(fay, "A", "cal", "new", "5")) == "409 permit_settled"
    expect refusal(cancel_advance(fay, "A", "cal", "kept")) == "409 permit_settled"
    expect refusal(pay_advance(fay, "A", "cal", "kept", "6")) == "409 id_taken"
    expect pay_advance(fay, "A", "cal", "kept", "5").status() == 200
    expect cancel_advance(fay, "A", "cal", "stopped").status() == 200
  })
}

test "of two amounts sent at once under one id, one is saved and the other is refused" {
  with_server(() => {
    foresters = [set_up().forester, add_user("flo", "forester")]
    statuses = simulate(only: [], () => tasks.map_index(2, i => {
      pay_advance(foresters[i], "A", "cal", "CH-1", "{i + 1}").status()
    }))

    expect statuses.sorted() == [201, 409]
    expect cancel_advance(foresters[0], "A", "cal", "CH-1").json_at("amount")
      == if statuses[0] == 201 { "1.00" } else { "2.00" }
  })
}
