// A closed round's awards, and which pledges and teams they go by.
import tasks
import server/scenarios { kill, start }
import /src/main { with_server }
import ./helpers { awards_in, open_round, refusal, sign_up }
import ./samples { round_with_projects, Weekend, weekend }

test "closing shares the pot, and every attendee sees the awards" with scenarios {
  with_server(() => {
    Weekend { round, ama, .. } = weekend()
    expect refusal(round.results_now(round.organizer)) == "409 round_open"
    expect round.close().text_at("status") == "counting"

    results = round.results()
    expect awards_in(results) == [100_000, 25_000, 0] and results.int_at("unspent") == 0
    expect results.json_at("awards.1") == `{"project":2,"name":"Trotro","award":25000}`

    kill()
    start([])
    expect round.results_now(ama).body == results.body
    expect round.results_now(sign_up("stranger")).status() == 404
  })
}

test "the count goes by the teams and the tokens as they are at closing" with scenarios {
  with_server(() => {
    round = weekend().round
    expect round.correct(2, "Trotro", ["kofi", "esi"]).status() == 200
    expect round.take_back("ama").status() == 204
    expect round.correct(3, "Clinic", ["yaw"]).status() == 200
    _ = round.close()
    results = round.results()
    expect awards_in(results) == [100_000, 0, 0] and results.int_at("unspent") == 25_000
  })
}

test "a round's count leaves out its attendees' pledges in another round" with scenarios {
  with_server(() => {
    Weekend { round, ama, kofi, .. } = weekend()
    other = open_round(round.organizer)
    _ = (other.issue("ama", 9), other.issue("kofi", 9), other.enter("Solar", ["org"]))
    expect other.pledge(kofi, [(1, 9)]).status() == 200 and other.ballot(ama).int_at("left") == 9
    _ = other.close()
    expect awards_in(other.results()) == [0]
  })
}

test "a pledge that races with closing is either counted or refused" with scenarios {
  with_server(() => {
    round = round_with_projects()
    (ama, kofi) = (round.admit("ama"), round.admit("kofi"))
    _ = round.pledge(ama, [(1, 4)])
    statuses = simulate(only: [], () => tasks.map_index(3, i => {
      if i == 0 { round.pledge(kofi, [(1, 4)]).status() } else { round.close().status() }
    }))

    expect statuses[1..].sorted() == [202, 409]
    expect (statuses[0], awards_in(round.results())[0]) is (200, 1000) | (409, 0)
  })
}
