// Pledges to a withdrawn project, and when they're kept or discarded.
import tasks
import server/scenarios { start }
import /src/main { with_server }
import ./helpers { check_ballot, refusal, statuses_in }
import ./samples { Trial, trial_with_duplicate, trial_with_one_team }

test "withdrawing a project suspends its duplicates' pledges too" with scenarios {
  with_server(() => {
    Trial { round, esi, yaw, .. } = trial_with_duplicate()
    _ = round.withdraw(1)
    expect statuses_in(round.projects(esi)) == ["withdrawn", "active", "merged"]
    check_ballot(round.ballot(esi), left: 96, pledges: [(2, 4)], suspended: [(1, 9), (3, 16)])
    expect refusal(round.pledge(yaw, [(3, 4)])) == "409 project_withdrawn"
    expect round.close_and_count() == [(2, 700)] and round.results().int_at("unspent") == 300
  })
}

test "a fault anywhere in a list of pledges comes before a withdrawn project" with scenarios {
  with_server(() => {
    Trial { round, esi, .. } = trial_with_one_team()
    _ = round.withdraw(3)
    expect refusal(round.pledge(esi, [(3, 1), (9, 1)])) == "400 unknown_project"
    expect refusal(round.pledge(esi, [(3, 1), (3, 1)])) == "400 repeated_project"
  })
}

// ## Kept

test "sending the same pledges again keeps a suspended one, even across a restart" with scenarios {
  with_server(() => {
    Trial { round, esi, .. } = trial_with_one_team()
    expect round.withdraw(3).status() == 200
    expect round.pledge(esi, [(1, 4), (2, 9)]).body
      == `{"issued":100,"left":87,"pledges":[{"project":1,"tokens":4},{"project":2,"tokens":9}],`
        + `"suspended":[{"project":3,"tokens":25}]}`

    start([])
    expect round.reinstate(3).status() == 200
    check_ballot(round.ballot(esi), left: 62, pledges: [(1, 4), (2, 9), (3, 25)])
    expect round.close_and_count() == [(1, 158), (2, 316), (3, 526)]
  })
}

test "a suspended pledge is kept if it just fits beside the new ones" with scenarios {
  with_server(() => {
    Trial { round, esi, .. } = trial_with_one_team()
    (_, sent) = (round.withdraw(3), [(1, 66), (2, 9)])
    check_ballot(round.pledge(esi, sent), left: 25, pledges: sent, suspended: [(3, 25)])
    _ = round.reinstate(3)
    check_ballot(round.ballot(esi), left: 0, pledges: [(1, 66), (2, 9), (3, 25)])
    expect round.close_and_count() == [(1, 432), (2, 213), (3, 355)]
  })
}

test "a suspended pledge is kept if a top-up has made room for it" with scenarios {
  with_server(() => {
    Trial { round, esi, .. } = trial_with_one_team()
    _ = (round.withdraw(3), round.issue("esi", 101))
    sent = [(1, 67), (2, 9)]
    check_ballot(round.pledge(esi, sent), left: 25, pledges: sent, suspended: [(3, 25)])
    _ = round.reinstate(3)
    check_ballot(round.ballot(esi), left: 0, pledges: [(1, 67), (2, 9), (3, 25)])
    expect round.close_and_count() == [(1, 434), (2, 212), (3, 354)]
  })
}

test "kept pledges come after the new ones, in their earlier order" with scenarios {
  with_server(() => {
    Trial { round, esi, .. } = trial_with_one_team()
    _ = (round.withdraw(1), round.withdraw(3))
    check_ballot(round.pledge(esi, [(2, 71)]), left: 29, pledges: [(2, 71)], suspended: [
      (1, 4),
      (3, 25),
    ])
    _ = (round.reinstate(1), round.reinstate(3))
    check_ballot(round.ballot(esi), left: 0, pledges: [(2, 71), (1, 4), (3, 25)])
    expect round.close_and_count() == [(1, 100), (2, 565), (3, 335)]
  })
}

test "kept pledges aren't sorted by number, and come back one at a time" with scenarios {
  with_server(() => {
    Trial { round, esi, .. } = trial_with_one_team()
    _ = (round.pledge(esi, [(3, 25), (2, 9), (1, 4)]), round.withdraw(1), round.withdraw(3))
    sent = [(2, 9)]
    check_ballot(round.pledge(esi, sent), left: 91, pledges: sent, suspended: [(3, 25), (1, 4)])
    _ = round.reinstate(1)
    expect round.ballot(esi).body
      == `{"issued":100,"left":87,"pledges":[{"project":2,"tokens":9},{"project":1,"tokens":4}],`
        + `"suspended":[{"project":3,"tokens":25}]}`
    expect round.close_and_count() == [(1, 500), (2, 500)]
  })
}

test "a pledge to a withdrawn project's duplicate is kept too" with scenarios {
  with_server(() => {
    Trial { round, esi, .. } = trial_with_one_team()
    _ = (round.merge(3, into: 1), round.withdraw(1))
    check_ballot(round.pledge(esi, [(2, 71)]), left: 29, pledges: [(2, 71)], suspended: [
      (1, 4),
      (3, 25),
    ])
    _ = round.reinstate(1)
    expect round.close_and_count() == [(1, 615), (2, 385)]
  })
}

// ## Discarded

test "a suspended pledge is discarded if the new ones need one of its tokens" with scenarios {
  with_server(() => {
    Trial { round, esi, .. } = trial_with_one_team()
    (_, sent) = (round.withdraw(3), [(1, 67), (2, 9)])
    check_ballot(round.pledge(esi, sent), left: 24, pledges: sent)
    _ = round.reinstate(3)
    expect round.close_and_count() == [(1, 700), (2, 300), (3, 0)]
  })
}

test "suspended pledges are discarded together, though one of them would fit" with scenarios {
  with_server(() => {
    Trial { round, esi, .. } = trial_with_one_team()
    _ = (round.withdraw(1), round.withdraw(3))
    check_ballot(round.pledge(esi, [(2, 72)]), left: 28, pledges: [(2, 72)])
    _ = (round.reinstate(1), round.reinstate(3))
    expect round.close_and_count() == [(1, 0), (2, 700), (3, 0)]
    expect round.results().int_at("unspent") == 300
  })
}

test "a refusal leaves suspended pledges alone, and an empty list discards them" with scenarios {
  with_server(() => {
    Trial { round, esi, .. } = trial_with_one_team()
    _ = round.withdraw(3)
    expect refusal(round.pledge(esi, [(1, 101)])) == "409 not_enough_tokens"
    expect refusal(round.pledge(esi, [(1, 4), (2, 9), (3, 25)])) == "409 project_withdrawn"
    check_ballot(round.ballot(esi), left: 87, pledges: [(1, 4), (2, 9)], suspended: [(3, 25)])
    check_ballot(round.pledge(esi, []), left: 100, pledges: [])
    _ = round.reinstate(3)
    expect round.close_and_count() == [(1, 0), (2, 0), (3, 0)]
    expect round.results().int_at("unspent") == 1000
  })
}

test "suspended pledges whose tokens are spent again don't come back on reinstating"
    with scenarios {
  with_server(() => {
    Trial { round, esi, yaw, .. } = trial_with_one_team()
    _ = round.withdraw(3)
    check_ballot(round.pledge(yaw, [(1, 100)]), left: 0, pledges: [(1, 100)])
    _ = round.reinstate(3)
    check_ballot(round.ballot(yaw), left: 0, pledges: [(1, 100)])
    check_ballot(round.ballot(esi), left: 62, pledges: [(1, 4), (2, 9), (3, 25)])
    expect round.close_and_count() == [(1, 700), (2, 300), (3, 0)]
  })
}

test "taking back someone's tokens takes their suspended pledges too" with scenarios {
  with_server(() => {
    Trial { round, esi, .. } = trial_with_one_team()
    _ = (round.withdraw(3), round.take_back("esi"))
    check_ballot(round.ballot(esi), left: 0, pledges: [])
    _ = round.reinstate(3)
    check_ballot(round.ballot(esi), left: 0, pledges: [])
  })
}

test "pledging as a project is reinstated can't spend a token twice" with scenarios {
  with_server(() => {
    Trial { round, yaw, .. } = trial_with_one_team()
    _ = round.withdraw(3)
    statuses = simulate(only: [], () => tasks.map_index(2, i => {
      if i == 0 { round.pledge(yaw, [(1, 100)]).status() } else { round.reinstate(3).status() }
    }))

    expect statuses == [200, 200]
    check_ballot(round.ballot(yaw), left: 0, pledges: [(1, 100)])
  })
}
