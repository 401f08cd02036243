// Entering and correcting projects.
import server/scenarios
import /src/main { with_server }
import ./helpers { open_round, refusal, sign_up }

test "the organizer enters and corrects projects, and attendees see them" with scenarios {
  with_server(() => {
    round = open_round(sign_up("org"))
    (ama, _) = (round.admit("ama"), round.admit("kofi", 0))
    expect round.enter("Solar", ["Ama", "ama"]).body
      == `{"number":1,"name":"Solar","team":["ama"],"status":"active"}`
    expect round.enter("Trotro", ["ama"]).int_at("number") == 2
    expect round.correct(2, "Trotro map", ["kofi", "ama"]).status() == 200
    expect round.correct(3, "Ghost", ["ama"]).status() == 404

    listed = round.projects(ama)
    expect listed.int_at("projects.size") == 2
    expect listed.json_at("projects.1")
      == `{"number":2,"name":"Trotro map","team":["kofi","ama"],"status":"active"}`
  })
}

test "a team is made of attendees, who can't change it themselves" with scenarios {
  with_server(() => {
    round = open_round(sign_up("org"))
    as_ama = round.acting_as(round.admit("ama"))
    _ = sign_up("stranger")
    expect round.enter("Solar", []).status() == 400
    expect refusal(round.enter("Solar", ["ama", "stranger"])) == "400 not_an_attendee"
    expect refusal(round.enter("Solar", ["ama", "nobody"])) == "400 not_an_attendee"
    expect round.enter("Solar", ["ama"]).int_at("number") == 1
    expect refusal(as_ama.enter("Mine", ["org"])) == "403 not_organizer"
    expect refusal(as_ama.correct(1, "Solar", ["org"])) == "403 not_organizer"
  })
}

test "a round has at most 200 projects" with scenarios {
  with_server(() => {
    round = open_round(sign_up("org"))
    for number in 1..=200 {
      expect round.enter("Solar", ["org"]).int_at("number") == number
    }

    expect refusal(round.enter("Solar", ["org"])) == "409 round_full"
    expect round.withdraw(1).status() == 200
    expect refusal(round.enter("Solar", ["org"])) == "409 round_full"
  })
}
