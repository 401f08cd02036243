// What a project's breakdown shows, and to whom.
import json
import server/scenarios { kill, start }
import /src/main { with_server }
import ./helpers { open_round, refusal, sign_up }
import ./samples { Trial, trial_with_one_team, Weekend, weekend }

test "a team sees how its pledges became its award" with scenarios {
  with_server(() => {
    Weekend { round, ama, kofi, esi } = weekend()
    _ = round.close_and_count()
    expect round.breakdown(ama, 1).body
      == `{"project":1,"name":"Solar","backers":3,"tokens":19,`
        + `"match_before_discount":15,"overlap_discount":4,"match":11,`
        + `"all_matches":13,"grant":0,"share_of_pot":105000,"redistributed":-5000,"award":100000}`

    trotro = round.breakdown(kofi, 2)
    expect trotro.int_at("share_of_pot") == 20_000 and trotro.int_at("redistributed") == 5000

    clinic = round.breakdown(esi, 3)
    expect clinic.int_at("backers") == 1 and clinic.json_at("tokens") == "null"
  })
}

test "a breakdown shows what the cap moved, with a grant or without" with scenarios {
  with_server(() => {
    (grant, steps) = each(
      (some(50_000), `"grant":50000,"share_of_pot":320000,"redistributed":-70000`),
      (none, `"grant":0,"share_of_pot":400000,"redistributed":-100000`),
    )
    round = open_round(sign_up("org"), pot: 500_000, cap: 300_000, grant: grant)
    (ama, esi, yaw) = (round.admit("ama"), round.admit("esi"), round.admit("yaw"))
    _ = (round.enter("Solar lamp", ["ama"]), round.enter("Trotro map", ["esi"]))
    _ = (round.pledge(ama, [(2, 4)]), round.pledge(esi, [(1, 36)]))
    _ = round.pledge(yaw, [(1, 16), (2, 9)])
    _ = round.close_and_count()
    expect round.breakdown(ama, 1).body
      == `{"project":1,"name":"Solar lamp","backers":2,"tokens":52,`
        + `"match_before_discount":24,"overlap_discount":0,"match":24,`
        + `"all_matches":30,`
        + steps
        + `,"award":300000}`
  })
}

test "matches are saved exactly, and rounded up only as they're shown" with scenarios {
  with_server(() => {
    round = open_round(sign_up("org"))
    (ama, esi, yaw) = (round.admit("ama"), round.admit("esi"), round.admit("yaw"))
    for _ in 0..4 { _ = round.enter("Solar", ["ama"]) }
    _ = round.pledge(esi, [(1, 1), (2, 1), (3, 3), (4, 5)])
    _ = round.pledge(yaw, [(1, 2), (2, 1), (3, 3)])
    _ = round.close_and_count()

    // Rounds that closed before matches were shown rounded have rows just like this one.
    saved = json.parse(scenarios.stored_rows("outcomes")[0].value)
    earned = saved.at("lines").items().map(line => line.at("support").at("earned").int())
    expect earned == [471_404, 333_333, 1_000_000, 0]

    kill()
    start([])
    columns = ["backers", "tokens", "match_before_discount", "overlap_discount", "match", "award"]
    for i, row in ["2 3 2 1 1 261", "2 2 1 0 1 185", "2 6 3 2 1 554", "1 null 0 0 0 0"] {
      shown = round.breakdown(ama, i + 1)
      expect columns.map(column => shown.json_at(column)).join(" ") == row
      expect shown.json_at("all_matches") == "2" and shown.json_at("redistributed") == "0"
    }
  })
}

test "a breakdown is for its team and the organizer, after closing" with scenarios {
  with_server(() => {
    Weekend { round, ama, kofi, .. } = weekend()
    expect refusal(round.breakdown(ama, 1)) == "409 round_open"
    _ = round.close_and_count()
    expect refusal(round.breakdown(kofi, 1)) == "403 not_on_team"
    expect round.breakdown(round.organizer, 1).body == round.breakdown(ama, 1).body
    expect round.breakdown(round.organizer, 4).status() == 404
  })
}

test "an organizer who has pledged sees only their own teams' breakdowns" with scenarios {
  with_server(() => {
    round = weekend().round
    _ = (round.issue("org", 1), round.enter("Library", ["org"]))
    expect round.pledge(round.organizer, [(1, 1)]).status() == 200
    _ = round.close_and_count()
    for number in 1..=3 {
      expect refusal(round.breakdown(round.organizer, number)) == "403 has_pledged"
    }

    expect round.breakdown(round.organizer, 4).status() == 200
  })
}

test "a breakdown's 403 comes before its 409, and ends when the organizer's pledges do"
    with scenarios {
  with_server(() => {
    Trial { round, ama, esi, .. } = trial_with_one_team()
    kofi = round.organizer
    _ = (round.correct(1, "Solar", ["ama"]), round.issue("kofi", 5))
    expect round.pledge(kofi, [(1, 5)]).status() == 200
    expect refusal(round.breakdown(esi, 1)) == "403 not_on_team"
    expect refusal(round.breakdown(kofi, 1)) == "403 has_pledged"
    expect refusal(round.breakdown(ama, 1)) == "409 round_open"

    expect round.pledge(kofi, []).status() == 200
    expect refusal(round.breakdown(kofi, 1)) == "409 round_open"
    _ = round.close_and_count()
    shown = round.breakdown(kofi, 1)
    expect ["backers", "tokens", "award"].map(name => shown.int_at(name)) == [2, 13, 158]
  })
}

test "an organizer whose pledges are all suspended has still pledged" with scenarios {
  with_server(() => {
    round = weekend().round
    _ = (round.issue("org", 1), round.pledge(round.organizer, [(3, 1)]), round.withdraw(3))
    _ = round.close_and_count()
    expect refusal(round.breakdown(round.organizer, 1)) == "403 has_pledged"
  })
}
