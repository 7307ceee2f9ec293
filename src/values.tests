import json
import server/scenarios
import ./scenes {
  cancel_advance, haul, pay_advance, pay_slip, set_up, ticket_status, void_range, with_server,
}

test is_readable {
  "torn"                     => true
  "7"                        => true
  "紛失"                     => true
  "🌲"                       => true
  "\u{200b}lost\u{200b}"     => true
  ""                         => false
  " \u{a0}\u{3000}"          => false
  "\u{200b}\u{2060}\u{feff}" => false  // zero-width characters
  "\u{ad}\u{202e}\u{e0041}"  => false  // a soft hyphen, a direction mark and a tag
  "\u{0}\u{1b}\u{7f}"        => false  // control characters
  "\u{301}\u{fe0f}"          => false  // marks with nothing to go on
  "\u{115f}\u{3164}\u{ffa0}" => false  // Hangul fillers, which count as letters
  "\u{2800}"                 => false  // a Braille cell with no dots
}

test "an invisible reason can't void a ticket, move a load or cancel anything" with scenarios {
  with_server(() => {
    team = set_up()
    fay = team.forester
    expect haul(team.crew, "L1", 1).status() == 201
    for status in [201, 200] {
      expect pay_advance(fay, "A", "cal", "CH-1", "100").status() == status
    }

    for reason in ["\u{200b}", "\u{200b} \u{200b}", "\u{3164}"] {
      moving = json.object().put("from", 1).put("to", 2).put("reason", reason).finish()
      canceling = json.object().put("reason", reason).finish()
      expect void_range(fay, "A", 2, 2, reason).status() == 400
      expect fay.post("/loads/L1/move", moving).status() == 400
      expect fay.post("/loads/L1/cancel", canceling).status() == 400
      expect cancel_advance(fay, "A", "cal", "CH-1", reason).status() == 400
    }

    expect ticket_status(team, 1) == "in_transit" and ticket_status(team, 2) == "unused"
    expect pay_slip(fay, "A", "cal").json_at("due") == "-100.00"
  })
}
