import tasks
import server/scenarios { wait }
import ./ledger
import ./loads { Load, Measurement, Volume }
import ./overruns
import ./permits { Permit }
import ./scenes {
  add_dee, cancel_advance, cancel_load, figures, haul, issue_block, listed_loads, move_load,
  pay_advance, pay_slip, refusal, scale, set_rates, set_up, settle_permit, unreported_and_canceled,
  used, void_range, with_server,
}

import ./statement
import ./tickets { Ticket }
import ./users { Stamp }
import ./values { Species }

with scenarios

test "a refusal names each ticket, and the permit settles once they're all resolved" {
  with_server(() => {
    team = set_up()
    fay = team.forester
    expect issue_block(fay, "A", "cal", 4, 6).status() == 201
    expect issue_block(fay, "B", "cal", 7, 7).status() == 201
    expect void_range(fay, "A", 5, 6).status() == 204
    expect haul(team.crew, "on-the-road", 2).status() == 201
    for (id, ticket) in [("good", 3), ("twin-1", 4), ("twin-2", 4), ("stray", 5)] {
      expect scale(team.scaler, id, ticket, `{"pine":30}`).status() == 201
    }

    refused = settle_permit(fay, "A")
    expect refusal(refused) == "409 tickets_outstanding"
    expect refused.json_at("tickets")
      == `{"unaccounted":[1,2],"duplicated":[4],"voided_but_used":[5]}`
    expect fay.get("/permits/A").json_at("settled") == "null"

    expect move_load(fay, "stray", 5, 1).status() == 200
    expect cancel_load(fay, "twin-2").status() == 200
    expect settle_permit(fay, "A").json_at("tickets.unaccounted") == "[2]"

    // An overrun doesn't stand in the way.
    expect scale(team.scaler, "on-the-road", 2, `{"pine":30}`).status() == 201
    settled = settle_permit(fay, "A")
    expect settled.status() == 200 and settled.json_at("species.pine.remaining") == "-20.000"
    expect settled.text_at("settled.by") == "fay"
    expect settle_permit(fay, "missing").status() == 404
  })
}

test "a permit settles without a canceled load, once that load's ticket is voided" {
  with_server(() => {
    team = set_up()
    fay = team.forester
    expect scale(team.scaler, "L1", 1, `{"pine":30}`).status() == 201
    expect scale(team.scaler, "L2", 2, `{"pine":25}`).status() == 201
    expect haul(team.crew, "L1", 1).status() == 201 and cancel_load(fay, "L2").status() == 200
    expect void_range(fay, "A", 2, 3).status() == 204 and settle_permit(fay, "A").status() == 200

    expect fay.get("/permits/A/statement").json_at("crews")
      == `{"cal":{"loads":1,"volumes":{"pine":30.000}}}`
    expect unreported_and_canceled(team, "A") == (0, 1)
    expect listed_loads(fay, "A", "only_canceled=true") == ["L2"]
    expect listed_loads(fay, "A", "only_canceled=true&only_unreported=true").is_empty()
  })
}

test "nothing changes a settled permit, though a resend is still acknowledged" {
  with_server(() => {
    team = set_up()
    fay = team.forester
    expect scale(team.scaler, "L1", 1, `{"pine":30}`).status() == 201
    expect void_range(fay, "A", 2, 3).status() == 204
    expect issue_block(fay, "B", "cal", 10, 10).status() == 201
    expect haul(team.crew, "on-B", 10).status() == 201
    settled = settle_permit(fay, "A")
    wait(1h)

    for reply in [
      issue_block(fay, "A", "cal", 4, 4),
      haul(team.crew, "L1", 1),
      haul(team.crew, "L2", 2),
      scale(team.scaler, "L1", 1, `{"pine":31}`, revision: 2),
      scale(team.scaler, "L2", 1, `{"pine":30}`),
      move_load(fay, "L1", 1, 10),
      move_load(fay, "on-B", 10, 2),
      cancel_load(fay, "L1"),
    ] {
      expect refusal(reply) == "409 permit_settled"
    }

    expect scale(team.scaler, "L1", 1, `{"pine":30}`).status() == 200
    expect void_range(fay, "A", 2, 3).status() == 204
    expect settle_permit(fay, "A").body == settled.body
  })
}

test "a load that races a settlement is either refused or stops it" {
  with_server(() => {
    team = set_up()
    expect scale(team.scaler, "L1", 1, `{"pine":30}`).status() == 201
    expect void_range(team.forester, "A", 2, 3).status() == 204
    statuses = simulate(only: [], () => tasks.map_index(2, i => {
      reply = if i == 0 {
        settle_permit(team.forester, "A")
      } else {
        scale(team.scaler, "L2", 1, `{"pine":5}`)
      }

      reply.status()
    }))

    expect statuses == [200, 409] or statuses == [409, 201]
    expect used(team, "A", "pine") == if statuses[0] == 200 { "30.000" } else { "35.000" }
  })
}

test "any crew's rates or uncanceled advance on a permit mean that all of its wood needs a price" {
  has_rates = each(true, false)
  with_server(() => {
    team = set_up()
    fay = team.forester
    _ = add_dee(team, "A", 4, 4)
    expect issue_block(fay, "B", "dee", 5, 5).status() == 201
    expect scale(team.scaler, "L1", 1, `{"pine":30,"fir":1,"oak":0}`).status() == 201
    expect scale(team.scaler, "on-B", 5, `{"elm":30}`).status() == 201
    expect pay_advance(fay, "A", "dee", "CH-1", "5").status() == 201
    if has_rates {
      expect cancel_advance(fay, "A", "dee", "CH-1").status() == 200
      expect set_rates(fay, "A", "dee", `{"rates":{"pine":1},"other_rate":1}`).status() == 201
    }

    expect settle_permit(fay, "B").status() == 200
    expect refusal(settle_permit(fay, "A")) == "409 tickets_outstanding"
    expect void_range(fay, "A", 2, 4).status() == 204
    refused = settle_permit(fay, "A")
    expect refusal(refused) == "409 rates_missing"
    expect refused.json_at("unpriced") == `{"cal":["fir","pine"]}`
    expect fay.get("/permits/A/statement").json_at("pay.unpriced") == refused.json_at("unpriced")

    expect set_rates(fay, "A", "cal", `{"rates":{"pine":1,"fir":0}}`).status() == 201
    expect settle_permit(fay, "A").status() == 200
  })
}

test "a permit with no rates and only a canceled advance settles with nothing due" {
  with_server(() => {
    team = set_up()
    fay = team.forester
    expect scale(team.scaler, "L1", 1, `{"pine":12}`).status() == 201
    expect void_range(fay, "A", 2, 3).status() == 204
    expect pay_advance(fay, "A", "cal", "CH-1", "100").status() == 201
    refused = settle_permit(fay, "A")
    expect refusal(refused) == "409 rates_missing"
    expect refused.json_at("unpriced") == `{"cal":["pine"]}`

    expect cancel_advance(fay, "A", "cal", "CH-1").status() == 200
    expect settle_permit(fay, "A").status() == 200
    report = fay.get("/permits/A/statement")
    for under in ["pay.crews.cal.", "pay."] {
      expect figures(report, under) == "0.00 - 0.00 = 0.00"
    }

    expect report.json_at("pay.unpriced") == `{"cal":["pine"]}`
  })
}

test "a change that leaves wood unpriced and races a settlement is either refused or stops it" {
  is_correction = each(true, false)
  with_server(() => {
    team = set_up()
    fay = team.forester
    expect scale(team.scaler, "L1", 1, `{"pine":30}`).status() == 201
    expect set_rates(fay, "A", "cal", `{"rates":{"pine":1}}`).status() == 201
    expect void_range(fay, "A", 2, 3).status() == 204
    statuses = simulate(only: [], () => tasks.map_index(2, i => {
      reply = if i == 0 {
        settle_permit(fay, "A")
      } else if is_correction {
        scale(team.scaler, "L1", 1, `{"oak":30}`, revision: 2)
      } else {
        set_rates(fay, "A", "cal", `{"rates":{"oak":1},"revision":2}`)
      }

      reply.status()
    }))

    expect statuses == [200, 409] or statuses == [409, 201]
    slip = pay_slip(team.crew, "A", "cal")
    expect (slip.json_at("final"), slip.json_at("earned"))
      == if statuses[0] == 200 { ("true", "30.00") } else { ("false", "0.00") }
  })
}

// Copying each load would take a full permit past the time that a request may have.
test "a walk over a permit's loads doesn't copy their histories" {
  stamp = Stamp { by: "sam", at: Moment.epoch() }
  var volumes = Map<Species, Volume>()
  for i in 0..50 { volumes["{i}".pad_start(64, 'x')] = 1 }
  measurements = List.filled(100, Measurement { volumes, measured: stamp })

  // One species runs out partway through the load, so finding its cutoff has to read it.
  var state = State { last_arrival: 1 }
  allowed: permits.Allowances = Map.of_pairs([("0".pad_start(64, 'x'), 0.5)])
  state.permits.put("A", Permit { allowed, opened: stamp })
  state.tickets.put(1, Ticket { permit: "A", crew: "cal", issued: stamp })
  load = Load { ticket: 1, permit: "A", measurements, arrival: 1 }
  ledger.save_load(edit state, "L1", load)

  // The load's names alone take 320 KB.
  limits = tasks.Limits { memory: 64 << 10 }
  expect tasks.isolated(limits: limits, () => find_blockers(state, "A")).is_empty()
  expect tasks.isolated(limits: limits, () => statement.by_crew(state, "A")).has("cal")
  expect tasks.isolated(limits: limits, () => overruns.of_load(state, "L1", load)).size == 50
  expect tasks.isolated(limits: limits, () => overruns.by_crew(state, "A")).has("cal")
  expect tasks.isolated(limits: limits, () => unpriced.find(state, "A")).has("cal")
  expect tasks.isolated(limits: limits, () => overruns.cutoffs(state, "A")).size == 50
}
