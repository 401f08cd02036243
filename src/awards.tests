test "a grant is paid in full if the pot covers one for each match" {
  expect paid_grant(1000, 100, [3, 6, 10]) == 100
  expect paid_grant(1000, 500, [3, 0, 10]) == 500
  expect paid_grant(1000, 500, [0, 0, 0]) == 500
  expect paid_grant(1000, 500, []) == 500
}

test "grants that the pot can't cover are cut equally" {
  expect paid_grant(1000, 334, [3, 6, 10]) == 333
  expect paid_grant(1000, 5000, [0, 1]) == 1000
  expect paid_grant(2, 1, [3, 6, 10]) == 0
}

test "matches are scaled up or down to the pot" {
  expect share_pot(1000, 1000, [1, 3]) == [250, 750]
  expect share_pot(100, 100, [7_000_000, 0, 3_000_000]) == [70, 0, 30]
}

test "odd units go to the largest remainders, and then to the earliest project" {
  expect share_pot(10, 10, [1, 2, 4]) == [1, 3, 6]
  expect share_pot(100, 100, [5, 5, 5]) == [34, 33, 33]
  expect share_pot(1, 1, [0, 5, 5]) == [0, 1, 0]
}

test "what is over the cap is shared by the others, in proportion" {
  expect share_pot(1000, 400, [1, 2, 16, 1]) == [150, 300, 400, 150]
}

test "sharing the excess can put another project over the cap" {
  expect scale(1000, [1, 3, 6]) == [100, 300, 600]
  expect share_pot(1000, 400, [1, 3, 6]) == [200, 400, 400]
}

test "money that no project can take is left unspent" {
  expect share_pot(1000, 300, [1, 0, 6]) == [300, 0, 300]
  expect share_pot(1000, 300, [0, 0]) == [0, 0]
  expect share_pot(1000, 300, []).is_empty()
}

test "grants may leave nothing to share, or no room under the cap" {
  expect share_pot(0, 300, [1, 0, 6]) == [0, 0, 0]
  expect share_pot(each(0, 100), 0, [1, 0, 6]) == [0, 0, 0]
}

test "the largest pot is shared exactly" {
  (pot, large) = (1_000_000_000_000, 499_500_000_000_000)
  expect share_pot(pot, pot, [large, large, 1]) == [pot / 2, pot / 2, 0]
  expect share_pot(pot, pot / 2 - 1, [large, large, 1]) == [pot / 2 - 1, pot / 2 - 1, 2]
}

// Follows the spec's words in floats: scale to the pot, and then keep passing on what's over the
// cap.
fn plain_awards(pot: F64, cap: F64, matches: [F64]) -> List<F64> {
  var awards = List.filled(matches.size, 0.0), to_share = pot
  for _ in 0..=matches.size {
    var weight = 0.0
    for i, earned in matches {
      if awards[i] < cap { weight += earned }
    }

    if weight == 0.0 { break }
    var excess = 0.0
    for i, earned in matches {
      if awards[i] >= cap { continue }
      raised = awards[i] + to_share * earned / weight
      excess += max(raised - cap, 0.0)
      awards[i] = min(raised, cap)
    }

    to_share = excess
  }

  awards
}

type SmallMoney = Int where 1 <= it <= 100_000

test "each award is within a unit of a plain model's" (
  pot: SmallMoney,
  cap: SmallMoney,
  drawn: [u16],
) {
  matches: List<Match> = drawn.map(earned => Int(earned))
  expected = plain_awards(F64(pot), F64(cap), drawn.map(earned => F64(earned)))
  for i, award in share_pot(pot, cap, matches) { expect (F64(award) - expected[i]).abs() < 1.0 }
}

test "a larger match never gets a smaller award" (pot: SmallMoney, cap: SmallMoney, drawn: [u8]) {
  matches: List<Match> = drawn.map(earned => Int(earned))
  awards = share_pot(pot, cap, matches)
  for i in 0..matches.size {
    for j in 0..matches.size {
      if matches[i] > matches[j] { expect awards[i] >= awards[j] }
    }
  }
}

type WholeUnits = Decimal(0)

// Small matches often tie, and `factor` takes them up to the largest that a round can have.
test "scaling agrees with the library's largest remainder method" (pot: Money, drawn: [u8]) {
  factor = each(1, 2_000_000_000_000)
  matches: List<Match> = drawn.map(earned => Int(earned) * factor)
  shares = WholeUnits.units(pot).split_by_weights(matches) else return
  expect scale(pot, matches) == shares.map(share => share.units)
}
