// Withdrawing, merging and reinstating projects.
import tasks
import server/scenarios { kill, start }
import /src/main { with_server }
import ./helpers { awards_in, check_ballot, Hackathon, refusal, sign_up, statuses_in }
import ./samples { check_withdrawing_clinic, Trial, trial_with_duplicate, trial_with_one_team }

// ## Withdrawing

test "a withdrawn project stays listed, and is left out of the count" with scenarios {
  with_server(() => {
    Trial { round, esi, .. } = trial_with_one_team()
    check_withdrawing_clinic(round, esi)
  })
}

test "with no active project, the whole pot is unspent" with scenarios {
  with_server(() => {
    round = trial_with_duplicate().round
    _ = (round.withdraw(1), round.withdraw(2))
    expect round.close_and_count().is_empty() and round.results().int_at("unspent") == 1000
  })
}

// ## Merging

test "a project and its duplicate are counted as one, with both teams" with scenarios {
  with_server(() => {
    Trial { round, ama, esi, kojo, .. } = trial_with_duplicate()
    expect round.projects(esi).json_at("projects.0.team") == `["ama"]`
    pledges = [(1, 9), (2, 4), (3, 16)]
    check_ballot(round.pledge(esi, pledges), left: 71, pledges: pledges)

    expect round.close_and_count() == [(1, 700), (2, 300)]
    for member in [ama, kojo] {
      expect round.breakdown(member, 1).body
        == `{"project":1,"name":"Solar","backers":2,"tokens":29,`
          + `"match_before_discount":10,"overlap_discount":5,"match":5,`
          + `"all_matches":6,"grant":0,"share_of_pot":833,"redistributed":-133,"award":700}`
    }

    expect refusal(round.breakdown(esi, 1)) == "403 not_on_team"
    expect refusal(round.breakdown(kojo, 3)) == "409 not_active"
  })
}

test "a tie for an odd unit goes by a project's own number, and not by its duplicate's"
    with scenarios {
  with_server(() => {
    Trial { round, esi, yaw, .. } = Trial.open(["kofi", "kofi", "kofi"], pot: 1001)
    _ = (round.pledge(esi, [(1, 4), (2, 4)]), round.pledge(yaw, [(3, 9), (2, 9)]))
    expect round.merge(1, into: 3).status() == 200
    expect round.close_and_count() == [(2, 501), (3, 500)]
  })
}

test "someone who backs both a project and its duplicate is still a lone backer" with scenarios {
  with_server(() => {
    Trial { round, ama, yaw, .. } = trial_with_duplicate()
    _ = round.pledge(yaw, [(2, 1)])
    expect round.close_and_count() == [(1, 0), (2, 700)]
    expect round.results().int_at("unspent") == 300
    solar = round.breakdown(ama, 1)
    expect ["backers", "tokens", "match", "award"].map(name => solar.json_at(name))
      == ["1", "null", "0", "0"]
  })
}

// ## Reinstating

test "a reinstated project counts as it did, even after a crash" with scenarios {
  with_server(() => {
    Trial { round, yaw, .. } = trial_with_one_team()
    expect round.withdraw(3).status() == 200
    expect refusal(round.breakdown(yaw, 3)) == "409 not_active"
    expect refusal(round.pledge(yaw, [(1, 90), (3, 16)])) == "409 project_withdrawn"

    kill()
    start([])
    expect statuses_in(round.projects(yaw)) == ["active", "active", "withdrawn"]
    for _ in 0..2 {
      reply = round.reinstate(3)
      expect reply.status() == 200
      expect reply.body == `{"number":3,"name":"Clinic","team":["kofi"],"status":"active"}`
    }

    check_ballot(round.ballot(yaw), left: 75, pledges: [(1, 9), (3, 16)])
    expect round.close_and_count() == [(1, 158), (2, 316), (3, 526)]
  })
}

test "a withdrawn project's duplicate can be reinstated, and is then a project of its own"
    with scenarios {
  with_server(() => {
    Trial { round, kojo, .. } = trial_with_duplicate()
    _ = (round.withdraw(1), round.reinstate(3), round.reinstate(1))
    expect round.close_and_count() == [(1, 339), (2, 16), (3, 645)]
    expect refusal(round.breakdown(kojo, 1)) == "403 not_on_team"
  })
}

// ## Any change of status

test "correcting a project leaves its status as it is" with scenarios {
  with_server(() => {
    round = trial_with_one_team().round
    _ = round.withdraw(1, "Late")
    expect round.correct(1, "Lamp", ["ama"]).body
      == `{"number":1,"name":"Lamp","team":["ama"],"status":"withdrawn","reason":"Late"}`
    _ = round.merge(2, into: 3)
    expect round.correct(2, "Map", ["esi"]).body
      == `{"number":2,"name":"Map","team":["esi"],"status":"merged","into":3}`
  })
}

// Returns the refusal from each route that sets a status.
fn Hackathon.refusals_for(self, number: Int) -> List<Text> {
  [@withdraw(number), @merge(number, into: 1), @reinstate(number)].map(refusal)
}

test "a change of status gets the first refusal that applies, and saves nothing" with scenarios {
  with_server(() => {
    Trial { round, ama, .. } = trial_with_duplicate()
    expect round.merge(9, into: 9).status() == 404
    expect round.refusals_for(9).all(found => found == "404 not_found")
    for (number, into) in [(2, 9), (3, 9), (2, 0), (2, 201)] {
      expect refusal(round.merge(number, into)) == "400 unknown_project"
    }

    expect refusal(round.merge(3, into: 3)) == "400 same_project"
    for reply in [round.merge(1, into: 3), round.merge(3, into: 2), round.withdraw(3)] {
      expect refusal(reply) == "409 not_active"
    }

    expect refusal(round.merge(1, into: 2)) == "409 has_duplicates"
    for reason in ["", " ", "ɛ".repeat(101)] { expect round.withdraw(2, reason).status() == 400 }

    as_ama = round.acting_as(ama)
    expect as_ama.refusals_for(3).all(found => found == "403 not_organizer")
    as_stranger = round.acting_as(sign_up("stranger"))
    expect as_stranger.refusals_for(3).all(found => found == "404 not_found")

    expect round.close_and_count() == [(1, 700), (2, 300)]
    expect round.refusals_for(3).all(found => found == "409 round_closed")
    expect awards_in(round.results()) == [700, 300]
  })
}

test "merges at the same time can't form a chain or a loop" with scenarios {
  with_server(() => {
    round = trial_with_one_team().round
    statuses = simulate(
      only: [],
      () => tasks.map_index(3, i => round.merge(i + 1, into: (i + 1) % 3 + 1).status()),
    )
    expect statuses.sorted() == [200, 409, 409]
    expect round.close_and_count().size == 2
  })
}

test "a withdrawal that races with closing is either counted or refused" with scenarios {
  with_server(() => {
    round = trial_with_one_team().round
    statuses = simulate(only: [], () => tasks.map_index(2, i => {
      if i == 0 { round.withdraw(3).status() } else { round.close().status() }
    }))

    expect (statuses[0], awards_in(round.results())) is (200, [500, 500]) | (409, [158, 316, 526])
  })
}
