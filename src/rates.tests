import tasks
import server/scenarios { wait }
import ./scenes {
  add_user, expect_refusal, pay_slip, refusal, scale, set_rates, set_up, settle_permit, void_range,
  with_server,
}

with scenarios

test "rates take their next revision or a resend of the latest, and nothing else" {
  with_server(() => {
    fay = set_up().forester
    second = `{"revision":2,"rates":{"oak":0},"other_rate":100000,"overrun_percent":0}`
    expect refusal(set_rates(fay, "A", "cal", second)) == "409 wrong_revision"

    first = set_rates(fay, "A", "cal", `{"rates":{"pine":18.5,"fir":21}}`)
    expect first.status() == 201
    expect first.body.starts_with(
      `{"revision":1,"rates":{"pine":18.50,"fir":21.00},"other_rate":null,"overrun_percent":100,"set":{"by":"fay",`
    )
    wait(1h)

    same =
      `{"revision":1,"rates":{"fir":21.0,"pine":18.50},"other_rate":null,"overrun_percent":100}`
    resent = set_rates(add_user("flo", "forester"), "A", "cal", same)
    expect resent.status() == 200 and resent.body == first.body

    for other in [
      `{"rates":{"pine":18.5}}`,
      `{"rates":{"pine":18.5,"fir":21},"other_rate":0}`,
      `{"rates":{"pine":18.5,"fir":21},"overrun_percent":99}`,
    ] {
      expect refusal(set_rates(fay, "A", "cal", other)) == "409 wrong_revision"
    }

    expect set_rates(fay, "A", "cal", second).status() == 201
    for other in [
      same,
      `{"rates":{"pine":18.5,"fir":21},"revision":2}`,
      `{"rates":{"pine":18.5,"fir":21},"revision":4}`,
    ] {
      expect refusal(set_rates(fay, "A", "cal", other)) == "409 wrong_revision"
    }
  })
}

fn pine_at_20(revision: Int) -> Text { `{"rates":{"pine":20},"revision":` + "{revision}}" }

test "a forester who mends mistyped rates is refused until they give the next revision" {
  with_server(() => {
    team = set_up()
    (fay, flo) = (team.forester, add_user("flo", "forester"))
    expect scale(team.scaler, "L1", 1, `{"pine":40}`).status() == 201
    unnumbered = `{"rates":{"pine":20}}`
    for status in [201, 200] {
      expect set_rates(fay, "A", "cal", unnumbered).status() == status
    }

    mistyped = `{"revision":2,"rates":{"pine":200}}`
    expect set_rates(fay, "A", "cal", mistyped).status() == 201
    expect_refusal(set_rates(flo, "A", "cal", unnumbered), "409 wrong_revision", 3)
    expect pay_slip(team.crew, "A", "cal").json_at("due") == "8000.00"

    for status in [201, 200] {
      expect set_rates(flo, "A", "cal", pine_at_20(3)).status() == status
    }

    for earlier in [pine_at_20(1), mistyped] {
      expect_refusal(set_rates(flo, "A", "cal", earlier), "409 wrong_revision", 4)
    }

    slip = pay_slip(team.crew, "A", "cal")
    expect slip.json_at("due") == "800.00" and slip.int_at("revisions.size") == 3
  })
}

test "a refusal names the next revision, until all 100 are used" {
  with_server(() => {
    fay = set_up().forester
    for revision in 1..=99 {
      expect set_rates(fay, "A", "cal", pine_at_20(revision)).status() == 201
    }

    expect set_rates(fay, "A", "cal", pine_at_20(1)).text_at("message")
      == "The next revision of these rates is 100."
    for status in [201, 200] {
      expect set_rates(fay, "A", "cal", pine_at_20(100)).status() == status
    }

    for other in [pine_at_20(1), pine_at_20(99), `{"rates":{"pine":21},"revision":100}`] {
      reply = set_rates(fay, "A", "cal", other)
      expect refusal(reply) == "409 wrong_revision"
      expect reply.text_at("message") == "All 100 revisions of these rates are used."
    }
  })
}

test "a repeat under an idempotency key gets its first reply, even after a later revision" {
  with_server(() => {
    fay = set_up().forester
    keyed = fay.with_header("idempotency-key", "k1")
    first = set_rates(keyed, "A", "cal", pine_at_20(1))
    expect set_rates(fay, "A", "cal", `{"rates":{"pine":21},"revision":2}`).status() == 201

    again = set_rates(keyed, "A", "cal", pine_at_20(1))
    expect again.status() == 201 and again.body == first.body
  })
}

test "rates that are out of range or finer than a cent are refused" {
  with_server(() => {
    fay = set_up().forester
    too_many = json.encode(Map.of(List.filled_by(51, i => i), i => ("s{i}", 1)))
    for prices in [
      `{}`,
      `{"pine":-0.01}`,
      `{"pine":100000.01}`,
      `{"pine":1.005}`,
      `{"Pine":1}`,
      `{"pine":null}`,
      too_many,
    ] {
      expect set_rates(fay, "A", "cal", "\{\"rates\":{prices}}").status() == 400
    }

    for field in [
      `"other_rate":-1`,
      `"other_rate":100000.01`,
      `"other_rate":0.001`,
      `"overrun_percent":-1`,
      `"overrun_percent":101`,
      `"overrun_percent":50.5`,
      `"revision":0`,
      `"revision":101`,
    ] {
      expect set_rates(fay, "A", "cal", `{"rates":{"pine":1},` + field + "}").status() == 400
    }
  })
}

test "rates are only for a crew that has had a ticket on the permit" {
  with_server(() => {
    fay = set_up().forester
    for (permit, crew) in [("B", "cal"), ("missing", "cal"), ("A", "sam"), ("A", "ca")] {
      expect set_rates(fay, permit, crew, `{"rates":{"pine":1}}`).status() == 404
    }
  })
}

test "a settled permit takes no new rates, though a resend is still acknowledged" {
  with_server(() => {
    fay = set_up().forester
    expect void_range(fay, "A", 1, 3).status() == 204
    expect set_rates(fay, "A", "cal", `{"rates":{"pine":1}}`).status() == 201
    expect settle_permit(fay, "A").status() == 200

    expect set_rates(fay, "A", "cal", `{"rates":{"pine":1}}`).status() == 200
    expect refusal(set_rates(fay, "A", "cal", `{"rates":{"pine":2}}`)) == "409 wrong_revision"
    expect refusal(set_rates(fay, "A", "cal", `{"rates":{"pine":2},"revision":2}`))
      == "409 permit_settled"
  })
}

test "of two sets of rates sent at once, one is saved and the other is refused" {
  with_server(() => {
    foresters = [set_up().forester, add_user("flo", "forester")]
    bodies = [`{"rates":{"pine":1}}`, `{"rates":{"pine":2}}`]
    statuses = simulate(only: [], () => tasks.map_index(2, i => {
      set_rates(foresters[i], "A", "cal", bodies[i]).status()
    }))

    expect statuses.sorted() == [201, 409]
    for i, status in statuses {
      expect set_rates(foresters[i], "A", "cal", bodies[i]).status()
        == if status == 201 { 200 } else { 409 }
    }
  })
}
