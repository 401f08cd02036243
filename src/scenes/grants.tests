// The starter grant that each project with a match gets.
import server/scenarios { kill, start }
import /src/main { with_server }
import ./helpers { awards_in, post_round, refusal }
import ./samples { Trial, trial_with_one_team }

test "a round's grant is shown with its cap, outlasts a crash, and is paid first" with scenarios {
  with_server(() => {
    Trial { round, esi, .. } = trial_with_one_team(grant: 100)
    expect post_round(round.organizer, 1000, 700, grant: 100).int_at("grant") == 100

    kill()
    start([])
    expect esi.get(round.path).int_at("grant") == 100
    expect esi.get("/rounds").int_at("rounds.0.grant") == 100
    expect round.close().int_at("grant") == 100

    results = round.results()
    expect results.int_at("grant") == 100 and results.int_at("unspent") == 0
    expect awards_in(results) == [211, 321, 468]
    expect round.breakdown(round.organizer, 1).body
      == `{"project":1,"name":"Solar","backers":2,"tokens":13,`
        + `"match_before_discount":6,"overlap_discount":3,"match":3,`
        + `"all_matches":19,"grant":100,"share_of_pot":111,"redistributed":0,"award":211}`
  })
}

test "the grant counts toward the cap" with scenarios {
  with_server(() => {
    round = trial_with_one_team(cap: 400, grant: 100).round
    expect round.close_and_count() == [(1, 233), (2, 367), (3, 400)]
    expect round.payout(1) == [100, 111, 22, 233] and round.payout(3) == [100, 368, -68, 400]
  })
}

test "a grant that equals the cap leaves the rest unspent" with scenarios {
  with_server(() => {
    round = trial_with_one_team(cap: 300, grant: 300).round
    expect round.close_and_count() == [(1, 300), (2, 300), (3, 300)]
    expect round.results().int_at("unspent") == 100 and round.payout(3) == [300, 53, -53, 300]
  })
}

test "a lone backer earns no grant" with scenarios {
  with_server(() => {
    Trial { round, ama, .. } = trial_with_one_team(cap: 1000, grant: 100)
    expect round.pledge(ama, []).status() == 200
    expect round.close_and_count() == [(1, 285), (2, 0), (3, 715)]
    expect round.payout(2) == [0, 0, 0, 0]
  })
}

test "with no match, no grant is paid" with scenarios {
  with_server(() => {
    Trial { round, ama, yaw, .. } = trial_with_one_team(cap: 1000, grant: 100)
    for backer in [ama, yaw] { expect round.pledge(backer, []).status() == 200 }
    expect round.close_and_count() == [(1, 0), (2, 0), (3, 0)]
    expect round.results().int_at("unspent") == 1000
  })
}

test "a project and its duplicate get one grant between them" with scenarios {
  with_server(() => {
    round = trial_with_one_team(cap: 1000, grant: 100).round
    expect round.merge(3, into: 1).status() == 200
    expect round.close_and_count() == [(1, 754), (2, 246)]
    expect round.payout(1) == [100, 654, 0, 754]
  })
}

test "a withdrawn project gets no grant" with scenarios {
  with_server(() => {
    round = trial_with_one_team(cap: 1000, grant: 100).round
    expect round.withdraw(1).status() == 200
    expect round.close_and_count() == [(2, 285), (3, 715)]
  })
}

test "a round whose pot can't cover its grants closes, and its breakdowns show the cut"
    with scenarios {
  with_server(() => {
    (cap, grant) = each((700, 400), (5000, 5000))
    round = trial_with_one_team(cap, grant).round
    expect round.close_and_count() == [(1, 333), (2, 333), (3, 334)]
    expect round.results().int_at("grant") == grant and round.results().int_at("unspent") == 0
    expect round.payout(1) == [333, 0, 0, 333] and round.payout(3) == [333, 1, 0, 334]
  })
}

test "a grant is a whole sum from 0 up to the cap" with scenarios {
  with_server(() => {
    kofi = trial_with_one_team().round.organizer
    before = kofi.get("/rounds").body
    for bad in ["-1", "701", "1.5", `"100"`, "null", "true", "99999999999999999999"] {
      terms = `{"name":"Accra","pot":1000,"cap":700,"grant":` + bad + "}"
      expect refusal(kofi.post("/rounds", terms)) == "400 bad_request"
    }

    expect kofi.get("/rounds").body == before
  })
}

test "a grant of 0, or none, leaves the awards as they were" with scenarios {
  with_server(() => {
    Trial { round, esi, .. } = trial_with_one_team(grant: each(some(0), none))
    expect esi.get(round.path).int_at("grant") == 0
    expect round.close_and_count() == [(1, 158), (2, 316), (3, 526)]
    expect round.results().int_at("grant") == 0
  })
}
