// Ama is on the first project's team, Kofi is on the second's, and both are on the third's.
const entrants: List<Entrant> = [
  Entrant { number: 1, team: ["ama"] },
  Entrant { number: 2, team: ["kofi"] },
  Entrant { number: 3, team: ["ama", "kofi"] },
]

// `tokens` has the pledge to each of the three projects, or 0 for none.
fn vote(backer: Str, tokens: [Tokens; 3]) -> Vote {
  var ballot = Ballot {}
  for at, pledged in tokens {
    if pledged > 0 { ballot.pledges[at + 1] = pledged }
  }

  Vote { backer, ballot }
}

fn awarded(outcome: Outcome) -> List<Int> { outcome.lines.map(line => line.award) }

test "a round is counted from its pledges to its awards" {
  votes = [vote("esi", [9, 4, 0]), vote("yaw", [9, 4, 0]), vote("kofi", [1, 50, 0])]
  outcome = count(1250, 1000, 0, entrants, votes)

  // Esi and Yaw share two projects, so they earn the first 9 / 2. Each earns it 3 more with Kofi.
  support = Support { backers: 3, tokens: 19, before_discount: 15_000_000, earned: 10_500_000 }
  expect outcome.lines[0] == Line { project: 1, support, before_cap: 1050, award: 1000 }
  expect awarded(outcome) == [1000, 250, 0] and outcome.unspent == 0
}

// The three projects earn 3, 6 and 10.
fn count_trial(pot: Int, cap: Int, grant: Int) -> Outcome {
  votes = [vote("esi", [4, 9, 25]), vote("yaw", [9, 0, 16]), vote("ama", [0, 4, 0])]
  count(pot, cap, grant, entrants, votes)
}

test "each match gets the grant first, which counts toward the cap" {
  expect awarded(count_trial(pot: 1000, cap: 700, grant: 100)) == [211, 321, 468]
  expect awarded(count_trial(pot: 1000, cap: 400, grant: 100)) == [233, 367, 400]
  expect awarded(count_trial(pot: 1000, cap: 300, grant: 300)) == [300, 300, 300]
  expect awarded(count_trial(pot: 900, cap: 700, grant: 300)) == [300, 300, 300]
}

test "grants never overdraw the pot, and what's left after a cut goes by the matches" {
  expect awarded(count_trial(pot: 1000, cap: 700, grant: 400)) == [333, 333, 334]
  expect awarded(count_trial(pot: 1000, cap: 5000, grant: 5000)) == [333, 333, 334]
  expect awarded(count_trial(pot: 2, cap: 2, grant: 1)) == [0, 1, 1]

  // It's the grant that was paid that counts toward the cap.
  expect awarded(count_trial(pot: 1000, cap: 334, grant: 334)) == [333, 333, 334]
}

test "whatever the grant, a larger match never gets less, and no match gets nothing" (
  pot: u8,
  cap: u8,
  ballots: [[Tokens; 3]; 3],
) {
  votes = List.filled_by(ballots.size, i => vote("guest {i}", ballots[i]))
  for grant in 0..=Int(cap) + 1 {
    lines = count(Int(pot) + 1, Int(cap) + 1, grant, entrants, votes).lines
    for line in lines {
      if line.support.earned == 0 { expect line.paid_grant == 0 and line.award == 0 }
      for other in lines {
        if line.support.earned > other.support.earned { expect line.award >= other.award }
      }
    }
  }
}

test "a team and one friend earn nothing" {
  votes = [vote("ama", [500, 0, 500]), vote("kofi", [0, 0, 1000]), vote("esi", [500, 0, 500])]
  outcome = count(100, 100, each(0, 10, 100), entrants, votes)
  expect awarded(outcome) == [0, 0, 0] and outcome.unspent == 100
}

test "a round with no pledges, or no projects, leaves the pot unspent" {
  expect count(100, 50, each(0, 50), entrants, []).unspent == 100
  expect count(100, 50, each(0, 50), [], [vote("esi", [0, 0, 0])]).unspent == 100
}

test "pledges to one's own team change nothing in the outcome" (
  ama: [Tokens; 3],
  kofi: [Tokens; 3],
  others: [[Tokens; 3]],
) {
  rest = List.filled_by(others.size, i => vote("guest {i}", others[i]))
  with_own = rest + [vote("ama", ama), vote("kofi", kofi)]
  without_own = rest + [vote("ama", [0, ama[1], 0]), vote("kofi", [kofi[0], 0, 0])]
  expect count(10_000, 6000, 0, entrants, with_own) == count(10_000, 6000, 0, entrants, without_own)
}

test "the outcome doesn't show which guest cast which ballot" (ballots: [[Tokens; 3]]) {
  cast = List.filled_by(ballots.size, i => vote("guest {i}", ballots[i]))
  passed_on = List.filled_by(ballots.size, i => vote("guest {i}", ballots[(i + 1) % ballots.size]))
  expect count(10_000, 6000, 0, entrants, cast) == count(10_000, 6000, 0, entrants, passed_on)
}

test "how much a lone backer pledged shows only in their project's tokens" (
  pledged: units.PositiveTokens,
  esi: [Tokens; 2],
  others: [[Tokens; 2]],
) {
  rest = List.filled_by(others.size, i => vote("guest {i}", [0, others[i][0], others[i][1]]))
  outcome = count(10_000, 6000, 0, entrants, rest + [vote("esi", [pledged, esi[0], esi[1]])])
  var expected =
    copy count(10_000, 6000, 0, entrants, rest + [vote("esi", [1, esi[0], esi[1]])]).lines
  expected[0].support.tokens = pledged
  expect outcome.lines == expected
}

test "the largest match that a project can earn is counted without overflow" {
  votes = List.filled_by(1000, i => vote("guest {i}", [1000, 0, 0]))
  outcome =
    count(units.max_money, units.max_money - 1, each(0, units.max_money - 1), entrants, votes)
  expect outcome.lines[0].support.earned == 499_500 * 1_000_000_000
  expect awarded(outcome) == [units.max_money - 1, 0, 0] and outcome.unspent == 1
}
