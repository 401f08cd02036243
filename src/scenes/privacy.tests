// What the replies give away of other people's pledges, and what they don't.
import server/scenarios { anonymous, Reply, TestClient }
import server/two_worlds
import /src/main { with_server }
import ./helpers { awards_in, open_round, sign_up }
import ./samples { round_with_projects, Weekend, weekend }

// ## Before the count

// This runs in two worlds, and fails if any route sends an outsider something different in them.
test "nobody else can tell what Ama pledged, or whether she did" with scenarios {
  two_worlds.run(with_server, worlds => {
    round = round_with_projects()
    (ama, kofi) = (round.admit("ama", 10), round.admit("kofi", 10))
    _ = worlds.secretly(
      owner: ama,
      outsiders: [round.organizer, kofi, anonymous()],
      () => round.pledge(ama, [(1, 7)]),
    )

    _ = (round.issue("ama", 6), round.pledge(kofi, [(1, 2)]))
    round.change_statuses_and_back()
  })
}

// The test above never takes back Ama's own tokens. Here her pledge in a second round is what lets
// her tell the worlds apart afterward.
test "taking back Ama's tokens doesn't show whether she pledged" with scenarios {
  set_time_limit(5m)
  two_worlds.run(with_server, worlds => {
    round = round_with_projects()
    (ama, other) = (round.admit("ama", 10), open_round(round.organizer))
    _ = (other.issue("ama", 10), other.enter("Solar", ["org"]))
    _ = worlds.secretly(owner: ama, outsiders: [round.organizer], () => {
      expect other.pledge(ama, [(1, 7)]).status() == 200
      round.pledge(ama, [(1, 7)])
    })

    round.change_statuses_and_back()
    _ = (round.correct(1, "Solar", ["ama"]), round.take_back("ama"), round.issue("ama", 6))
  })
}

// ## After the count

test "an organizer who backs a project can't tell what its other backer pledged" with scenarios {
  set_time_limit(5m)
  two_worlds.run(with_server, worlds => {
    round = open_round(sign_up("org"))
    (ama, _) = (round.admit("ama"), round.admit("kofi"))
    _ = (round.issue("org", 1), round.enter("Solar", ["kofi"]), round.enter("Trotro", ["kofi"]))
    expect round.pledge(round.organizer, [(1, 1)]).status() == 200
    _ = worlds.secretly_either(
      owner: ama,
      outsiders: [round.organizer],
      () => round.pledge(ama, [(1, 37)]),
      () => round.pledge(ama, [(1, 5)]),
    )

    _ = (round.correct(1, "Solar lamp", ["kofi"]), round.take_back("kofi"))
    round.change_statuses_and_back()
    _ = round.close_and_count()
    worlds.also_get([1, 2].map(number => "{round.path}/projects/{number}/breakdown"))
  })
}

test "after closing, nobody can tell what a lone backer or a team's own member pledged"
    with scenarios {
  set_time_limit(5m)
  two_worlds.run(with_server, worlds => {
    Weekend { round, ama, kofi, esi } = weekend()
    _ = worlds.secretly_either(
      owner: ama,
      outsiders: [round.organizer, kofi, esi],
      () => round.pledge(ama, [(1, 30), (3, 70)]),
      () => round.pledge(ama, [(3, 5)]),
    )

    for outsider in [round.organizer, kofi, esi] {
      attempt = round.acting_as(outsider)
      _ = (attempt.correct(1, "Solar lamp", ["ama"]), attempt.take_back("org"))
      attempt.change_statuses_and_back()
    }

    _ = round.close_and_count()
    worlds.also_get([1, 2, 3].map(number => "{round.path}/projects/{number}/breakdown"))
  })
}

// ## What can be worked out from the figures

// Every way to make up `total` from `count` pledges of `least` or more, each in ascending order.
fn ways_to_pledge(total: Int, count: Int, least: Int = 1) -> List<List<Int>> {
  if count == 1 { return [[total]] }
  var ways = List<List<Int>>()
  for first in least..=total / count {
    for rest in ways_to_pledge(total - first, count - 1, first) { ways.push([first] + rest) }
  }

  ways
}

// In millionths of a token.
fn match_before_discount(amounts: [Int]) -> Int {
  var total = 0
  for i, a in amounts {
    for b in amounts[..i] { total += (a * b * 1_000_000_000_000).isqrt() }
  }

  total
}

// The amounts that a team can't rule out by its breakdown's backers, tokens and match.
fn ways_that_fit(shown: Reply) -> List<List<Int>> {
  ways = ways_to_pledge(shown.int_at("tokens"), shown.int_at("backers"))
  whole_tokens = shown.int_at("match_before_discount")
  ways.filter(way => match_before_discount(way).ceil_div(1_000_000) == whole_tokens)
}

// Closes a round whose only project gets these pledges, and returns what Ama, its team, is shown.
fn breakdown_of_pledges(ama: TestClient, guests: [TestClient], amounts: [Int]) -> Reply {
  round = open_round(ama)
  _ = round.enter("Solar", ["ama"])
  for i, guest in guests {
    _ = round.issue(guest.name, 100)
    expect round.pledge(guest, [(1, amounts[i])]).status() == 200
  }

  _ = round.close_and_count()
  round.breakdown(ama, 1)
}

test "different pledges with nearly the same match get the same breakdown" with scenarios {
  with_server(() => {
    (ama, guests) = (sign_up("ama"), List.filled_by(6, i => sign_up("guest{i}")))
    shown = breakdown_of_pledges(ama, guests, [2, 3, 7, 10, 11, 19])
    expect breakdown_of_pledges(ama, guests, [5, 5, 5, 5, 8, 24]).body == shown.body
    expect shown.body
      == `{"project":1,"name":"Solar","backers":6,"tokens":52,`
        + `"match_before_discount":113,"overlap_discount":0,"match":113,`
        + `"all_matches":113,"grant":0,"share_of_pot":1000,"redistributed":0,"award":1000}`

    fitting = ways_that_fit(shown)
    expect fitting.has([2, 3, 7, 10, 11, 19]) and fitting.size == 205
  })
}

// README.md gives this limit. Ama uses only her team's breakdown, the awards and her own pledge.
test "a team member can work out the one other pledge to a project that they back" with scenarios {
  with_server(() => {
    round = open_round(sign_up("org"), pot: 500_000, cap: 500_000)
    (ama, esi, yaw) = (round.admit("ama"), round.admit("esi"), round.admit("yaw"))
    _ = (round.enter("Solar", ["ama"]), round.enter("Trotro", ["esi"]))
    _ = (round.pledge(ama, [(2, 1)]), round.pledge(esi, [(1, 36)]))
    _ = round.pledge(yaw, [(1, 16), (2, 37)])
    _ = round.close()

    trotro_award = awards_in(round.results())[1]
    var possible = List<Int>()
    for way in ways_that_fit(round.breakdown(ama, 1)) {
      for other in 1..=100 {
        (solar, trotro) = (match_before_discount(way), match_before_discount([1, other]))
        if (500_000 * trotro / (solar + trotro) - trotro_award).abs() <= 1 { possible.push(other) }
      }
    }

    expect possible == [37]
  })
}
