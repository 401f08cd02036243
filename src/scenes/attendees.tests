// Admitting people to a round, issuing their tokens and taking those back.
import server/scenarios
import /src/main { with_server }
import ./helpers { open_round, refusal, sign_up }
import ./samples { round_with_projects }

test "the organizer issues tokens by name, and can top them up" with scenarios {
  with_server(() => {
    round = open_round(sign_up("org"))
    _ = round.admit("ama", 10)
    for _ in 0..2 {
      expect round.issue("AMA", 15).body == `{"name":"ama","tokens":15}`
    }

    expect refusal(round.issue("ama", 14)) == "409 already_issued"
    expect round.issue("nobody", 10).status() == 404
    expect round.issue("ama", each(-1, 1001)).status() == 400
    expect round.organizer.get("{round.path}/attendees").json_at("attendees")
      == `[{"name":"ama","tokens":15},{"name":"org","tokens":0}]`
  })
}

test "an attendee can't issue tokens, or list who has them" with scenarios {
  with_server(() => {
    round = open_round(sign_up("org"))
    ama = round.admit("ama", 10)
    expect refusal(round.acting_as(ama).issue("ama", 99)) == "403 not_organizer"
    expect refusal(ama.get("{round.path}/attendees")) == "403 not_organizer"
  })
}

test "taking back someone's tokens takes their pledges too" with scenarios {
  with_server(() => {
    round = round_with_projects()
    ama = round.admit("ama", 1000)
    _ = round.pledge(ama, [(1, 900)])
    expect refusal(round.acting_as(ama).take_back("org")) == "403 not_organizer"
    expect round.take_back("ama").status() == 204
    expect round.issue("ama", 100).status() == 200
    expect round.ballot(ama).body == `{"issued":100,"left":100,"pledges":[],"suspended":[]}`
  })
}
