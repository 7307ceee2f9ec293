import server/scenarios { Reply }
import ./scenes { refusal, scale, set_rates, set_up, with_server }

// Sends revision 1 with new values each time, and then whichever revision the refusal names.
fn follow_refusals(send: fn(Int, Int) -> Reply) {
  expect send(1, 1).status() == 201
  for saved in 1..=100 {
    refused = send(1, saved + 1)
    expect refusal(refused) == "409 wrong_revision"
    sentence = refused.text_at("message").cut('.').0
    if sentence.starts_with("All 100 ") {
      expect saved == 100
    } else {
      named = sentence.cut_last(' ').1?.to_int() else panic("the refusal names no revision")
      expect send(named, saved + 1).status() == 201
    }
  }
}

test "a revision that a refusal names is accepted, however many there are" with scenarios {
  with_server(() => {
    team = set_up()
    if each(false, true) {
      follow_refusals(
        (revision, pine) => scale(team.scaler, "L1", 1, "\{\"pine\":{pine}}", revision)
      )
    } else {
      follow_refusals((revision, pine) => {
        set_rates(
          team.forester,
          "A",
          "cal",
          "\{\"revision\":{revision},\"rates\":\{\"pine\":{pine}}}",
        )
      })
    }
  })
}
