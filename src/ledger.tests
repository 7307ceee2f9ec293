import json
import server/scenarios
import ./scenes {
  Team, cancel_load, haul, issue_block, move_load, refusal, scale, set_up, with_server,
}

with scenarios

// Gives permit A 1,000 species that it doesn't list, in loads J0 to J19 on ticket 1.
fn crowd(team: Team) {
  for load in 0..20 {
    volumes = Map.of(List.filled_by(50, i => i), i => ("s{50 * load + i}", 1))
    expect scale(team.scaler, "J{load}", 1, json.encode(volumes)).status() == 201
  }
}

test "an account with 1,000 species gains no other, by an entry, a correction or a move" {
  with_server(() => {
    team = set_up()
    expect issue_block(team.forester, "B", "cal", 10, 10).status() == 201
    expect scale(team.scaler, "on-B", 10, `{"oak":1}`).status() == 201
    crowd(team)

    expect refusal(scale(team.scaler, "L1", 2, `{"pine":5,"oak":1}`)) == "409 too_many_species"
    expect refusal(scale(team.scaler, "J0", 1, `{"oak":1}`, revision: 2)) == "409 too_many_species"
    expect refusal(move_load(team.forester, "on-B", 10, 2)) == "409 too_many_species"
    expect scenes.used(team, "A", "pine") == "0.000" and scenes.used(team, "B", "oak") == "1.000"
  })
}

test "a crowded account still takes the species that its permit lists, and those that it has" {
  with_server(() => {
    team = set_up()
    crowd(team)
    expect scale(team.scaler, "L1", 2, `{"pine":5,"s7":1,"oak":0}`).status() == 201
    expect scale(team.scaler, "J0", 1, `{"s0":2,"fir":1}`, revision: 2).status() == 201
    expect move_load(team.forester, "J1", 1, 3).status() == 200
    expect haul(team.crew, "J2", 1).status() == 201
    expect scenes.used(team, "A", "pine") == "5.000" and scenes.used(team, "A", "s7") == "1.000"
  })
}

test "correcting or canceling a load frees the room that its species took" {
  with_server(() => {
    team = set_up()
    crowd(team)
    expect refusal(scale(team.scaler, "L1", 2, `{"oak":1}`)) == "409 too_many_species"
    if each(true, false) {
      expect cancel_load(team.forester, "J0").status() == 200
    } else {
      expect scale(team.scaler, "J0", 1, `{"pine":1}`, revision: 2).status() == 201
    }

    expect scale(team.scaler, "L1", 2, `{"oak":1}`).status() == 201
  })
}
