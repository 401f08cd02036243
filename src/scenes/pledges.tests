// Making pledges, and reading them back.
import tasks
import server/scenarios { kill, start }
import /src/main { with_server }
import ./helpers { refusal, sign_up }
import ./samples { round_with_projects }

test "an attendee makes, replaces and discards pledges, which outlast a crash" with scenarios {
  with_server(() => {
    round = round_with_projects()
    ama = round.admit("ama", 10)
    expect round.ballot(ama).body == `{"issued":10,"left":10,"pledges":[],"suspended":[]}`
    expect round.pledge(ama, [(1, 4), (2, 6)]).int_at("left") == 0
    expect round.pledge(ama, [(2, 9)]).status() == 200

    kill()
    start([])
    expect round.ballot(ama).body
      == `{"issued":10,"left":1,"pledges":[{"project":2,"tokens":9}],"suspended":[]}`
    expect round.pledge(ama, []).int_at("left") == 10
  })
}

test "pledges that are refused leave the earlier ones as they were" with scenarios {
  with_server(() => {
    round = round_with_projects()
    ama = round.admit("ama", 10)
    saved = round.pledge(ama, [(1, 3)])
    expect refusal(round.pledge(ama, [(1, 5), (2, 6)])) == "409 not_enough_tokens"
    expect refusal(round.pledge(ama, [(1, 1), (1, 1)])) == "400 repeated_project"
    expect refusal(round.pledge(ama, [(1, 1), (3, 1)])) == "400 unknown_project"
    for bad in [-5, 0, 1001] {
      expect round.pledge(ama, [(1, 10), (2, bad)]).status() == 400
    }

    expect round.pledge(sign_up("stranger"), [(1, 1)]).status() == 404
    expect round.ballot(ama).body == saved.body
  })
}

test "requests at the same time can't spend a token twice" with scenarios {
  with_server(() => {
    round = round_with_projects()
    ama = round.admit("ama", 10)
    _ = simulate(only: [], () => tasks.map_index(3, i => match i {
      0 => round.take_back("ama").status()
      project => round.pledge(ama, [(project, 10)]).status()
    }))

    expect round.ballot(ama).body == `{"issued":0,"left":0,"pledges":[],"suspended":[]}`
  })
}
