// Requests that are sent again under an `idempotency-key`, and the limit on those keys.
import server/scenarios { kill, start, wait }
import /src/main { with_server }
import ./helpers {
  check_ballot, log_in, open_round, post_join, post_round, refusal, sign_up, statuses_in,
  with_idempotency_key,
}
import ./samples { Trial, trial_with_one_team }

test "a round is opened once for each idempotency key, even across a crash" with scenarios {
  with_server(() => {
    org = with_idempotency_key(sign_up("org"), "k")
    first = post_round(org, 1000, 600)
    expect first.status() == 201 and first.int_at("pot") == 1000 and first.int_at("cap") == 600

    kill()
    start([])
    expect post_round(org, 1000, 600).body == first.body
  })
}

test "a repeated change of status gets its first reply, and undoes no later one" with scenarios {
  with_server(() => {
    round = trial_with_one_team().round
    (first, second, third) = (
      round.acting_as(with_idempotency_key(round.organizer, "a")),
      round.acting_as(with_idempotency_key(round.organizer, "b")),
      round.acting_as(with_idempotency_key(round.organizer, "c")),
    )
    replies = [first.withdraw(1).body, second.merge(2, into: 3).body, third.reinstate(3).body]
    _ = (round.reinstate(1), round.reinstate(2), round.withdraw(3))
    expect [first.withdraw(1).body, second.merge(2, into: 3).body, third.reinstate(3).body]
      == replies
    expect statuses_in(round.projects(round.organizer)) == ["active", "active", "withdrawn"]
  })
}

test "a key is tied to the first request that's saved under it, even after closing" with scenarios {
  with_server(() => {
    Trial { round, esi, .. } = trial_with_one_team()
    keyed = with_idempotency_key(esi, "k")
    expect refusal(round.pledge(keyed, [(1, 101)])) == "409 not_enough_tokens"
    saved = round.pledge(keyed, [(1, 16)])
    check_ballot(saved, left: 84, pledges: [(1, 16)])
    expect refusal(round.pledge(keyed, [(1, 25)])) == "409 key_reused"

    expect round.close_and_count() == [(1, 700), (2, 0), (3, 0)]
    expect round.results().int_at("unspent") == 300
    repeated = round.pledge(keyed, [(1, 16)])
    expect repeated.status() == 200 and repeated.body == saved.body
    expect refusal(round.pledge(esi, [(1, 16)])) == "409 round_closed"
  })
}

test "a member saves changes under at most 5,000 keys in 24 hours, across all rounds"
    with scenarios {
  set_time_limit(5m)
  with_server(() => {
    Trial { round, esi, yaw, .. } = trial_with_one_team()
    other = open_round(round.organizer)
    expect other.issue("esi", 1).status() == 200

    three = [(1, 4), (2, 9), (3, 25)]
    first = round.pledge(with_idempotency_key(esi, "k0"), three)
    expect first.status() == 200
    for i in 1..5000 {
      expect round.pledge(with_idempotency_key(esi, "k{i}"), three).status() == 200
    }

    expect refusal(round.pledge(with_idempotency_key(esi, "new"), [(1, 1)])) == "429 too_many"
    check_ballot(round.ballot(esi), left: 62, pledges: three)

    expect round.pledge(with_idempotency_key(esi, "k0"), three).body == first.body
    expect round.pledge(esi, three).status() == 200
    expect round.pledge(with_idempotency_key(yaw, "new"), [(1, 9), (3, 16)]).status() == 200
    expect post_join("abena").status() == 200
    expect round.close_and_count() == [(1, 158), (2, 316), (3, 526)]

    // Only time brings her keys back, and not a restart, a new session or another round or route.
    start([])
    wait(23h)
    again = with_idempotency_key(log_in("esi"), "new")
    for reply in [other.pledge(again, []), post_round(again, 1, 1)] {
      expect refusal(reply) == "429 too_many"
    }

    wait(1h)
    expect other.pledge(again, []).status() == 200
  })
}
