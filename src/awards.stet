// Turns the projects' matches into money.
part proofs/awards

import ./units { Match, Money }

// Returns the grant that each project with a match gets. If the pot can't cover them all in full,
// it's the most that the pot can give each of them.
pub fn paid_grant(pot: Money, grant: Money, matches: [Match]) -> Money {
  claim result == expected_paid_grant(pot, grant, matches)
  claim result <= grant and result * matches.count(earned => earned > 0) <= pot

  // A grant is never cut by more than it has to be.
  claim result == grant or (result + 1) * matches.count(earned => earned > 0) > pot

  matched = matches.count(earned => earned > 0)
  if matched == 0 { grant } else { min(grant, pot / matched) }
}

// Scales the matches so that they add up to the pot. Each share is rounded down, and the units that
// are left go to the shares that lost the most, or to the earlier of two that lost the same.
pub fn scale(pot: Money, matches: [Match]) -> List<Int> {
  spec total = matches.sum()
  claim result.size == matches.size
  claim result.sum() == if total > 0 { pot } else { 0 }
  claim every i in 0..matches.size {
    result[i] >= 0 and if matches[i] == 0 { result[i] == 0 }
  }

  // Each share is less than one unit from the exact one.
  claim if total > 0 {
    every i in 0..matches.size {
      (result[i] - 1) * total < pot * matches[i] < (result[i] + 1) * total
    }
  }

  claim is_scaled(pot, matches, result)

  // `Decimal.split_by_weights` does this too, but it makes no claim about the odd units.
  whole = matches.sum()
  if whole == 0 { return List.filled(matches.size, 0) }
  rounded_down = matches.map(earned => Int(i128(pot) * earned / whole))
  lost = matches.map(earned => Int(i128(pot) * earned % whole))

  prove rounded_down.sum() * whole + lost.sum() == pot * whole by {
    parts_add_up(pot, whole, matches, rounded_down, lost)
  }

  odd_units = pick_largest(lost, pot - rounded_down.sum(), proof_only(whole))
  shares = List.filled_by(matches.size, i => rounded_down[i] + odd_units[i])
  prove every i in 0..matches.size {
    (shares[i] * total > pot * matches[i]) == (odd_units[i] == 1)
  }

  shares
}

// Returns 1 for each of the `count` largest remainders, and 0 for the others. They're fractions of
// `whole` that add up to `count`.
fn pick_largest(remainders: [Int], count: Int, whole: ProofOnly<Int>) -> List<Int> {
  proved require whole > 0 and every remainder in remainders { 0 <= remainder < whole }
  proved require remainders.sum() == count * whole
  claim result.size == remainders.size and result.sum() == count
  claim every i in 0..remainders.size { result[i] == 0 or (result[i] == 1 and remainders[i] > 0) }
  claim every i in 0..remainders.size {
    every j in 0..remainders.size {
      if result[i] > result[j] { is_ahead(remainders[i], i, remainders[j], j) }
    }
  }

  var picked = List.filled(remainders.size, 0), waiting = copy remainders
  for done in 0..count {
    invariant picked.sum() == done and waiting.sum() >= (count - done) * whole
    invariant every i in 0..remainders.size {
      (picked[i] == 0 and waiting[i] == remainders[i])
        or (picked[i] == 1 and waiting[i] == 0 and remainders[i] > 0)
    }

    // Each one that has been picked is ahead of all that haven't.
    invariant every i in 0..remainders.size {
      every j in 0..remainders.size {
        if picked[i] > picked[j] { is_ahead(remainders[i], i, remainders[j], j) }
      }
    }

    next =
      waiting.find_max_by(remainder => remainder) else panic("an odd unit comes from a remainder")
    picked[next] = 1
    waiting[next] = 0
  }

  picked
}

// Finds a project whose exact share of `pot` would be more than the cap.
fn find_over_cap(pot: Money, cap: Money, matches: [Match]) -> Int? {
  claim if result is some(i) {
    0 <= i < matches.size and pot * matches[i] > cap * matches.sum()
  } else {
    every i in 0..matches.size { pot * matches[i] <= cap * matches.sum() }
  }

  total = matches.sum()
  matches.find_where(earned => i128(pot) * earned > i128(cap) * total)
}

// Shares a pot by the matches. A project whose share is over the cap gets the cap, and the rest of
// the pot is shared again among the others, which may put another one over.
pub fn share_pot(pot: Money, cap: Money, matches: [Match]) -> List<Int> {
  claim result.size == matches.size
  claim is_shared(pot, cap, matches, result)
  claim result.sum() <= pot
  claim every award in result { 0 <= award <= cap }
  claim every i in 0..matches.size {
    if matches[i] == 0 { result[i] == 0 }
  }

  // No money is held back while a project that earned a match has room for it.
  claim result.sum() == pot or every i in 0..matches.size { matches[i] == 0 or result[i] == cap }

  // A project below the cap gets as much for its match as any other does, give or take a unit each.
  claim every i in 0..matches.size {
    every j in 0..matches.size {
      if result[j] < cap { (result[i] - 1) * matches[j] <= (result[j] + 1) * matches[i] }
    }
  }

  // Grants may have taken all of the pot, or all of the cap.
  if pot == 0 or cap == 0 { return List.filled(matches.size, 0) }

  var awards = List.filled(matches.size, 0), uncapped = copy matches, rest: Money = pot
  while find_over_cap(rest, cap, uncapped) is some(over) {
    invariant awards.sum() + rest == pot and rest > 0
    invariant every i in 0..matches.size {
      (awards[i] == 0 and uncapped[i] == matches[i])
        or (awards[i] == cap and uncapped[i] == 0 and matches[i] > 0)
    }

    // Capping a project only raises the others' shares, so one that was capped earlier would still
    // be over the cap at the rate that they now get.
    invariant every i in 0..matches.size {
      if awards[i] == cap { rest * matches[i] > cap * uncapped.sum() }
    }

    awards[over] = cap
    uncapped[over] = 0
    rest -= cap
  }

  prove every i in 0..matches.size {
    (awards[i] == cap) == is_capped(pot, cap, matches, matches[i])
  } by {
    caps_the_right_ones(pot, cap, matches, awards, uncapped, i)
  }

  proof sum_of_caps(cap, awards)
  prove awards.count(award => award == cap)
    == matches.count(earned => is_capped(pot, cap, matches, earned))
  prove rest == pot - cap * matches.count(earned => is_capped(pot, cap, matches, earned))
  prove uncapped
    == matches.map(earned => if is_capped(pot, cap, matches, earned) { 0 } else { earned })

  shares = scale(rest, uncapped)
  spec capped = awards
  for i, share in shares {
    invariant every k in 0..matches.size {
      awards[k] == capped[k] + if k < i { shares[k] } else { 0 }
    }

    awards[i] += share
  }

  prove shares == range_list(0, matches.size)
    .map(i => if is_capped(pot, cap, matches, matches[i]) { 0 } else { awards[i] })
  spec total = uncapped.sum()
  prove every i in 0..matches.size {
    every j in 0..matches.size {
      if awards[j] < cap and matches[j] > 0 {
        (awards[i] - 1) * matches[j] <= (awards[j] + 1) * matches[i]
      }
    }
  } by {
    prove total >= uncapped[j] > 0
    prove (awards[i] - 1) * total <= rest * matches[i]
    prove rest * matches[j] <= (awards[j] + 1) * total
    same_rate(rest, total, awards[i] - 1, matches[i], awards[j] + 1, matches[j])
  }

  awards
}

// ## For the claims above

pub spec fn expected_paid_grant(pot: Int, grant: Int, matches: [Int]) -> Int {
  takers = matches.count(earned => earned > 0)
  if takers > 0 and grant * takers > pot { pot / takers } else { grant }
}

// An odd unit goes to the share that lost more in rounding, or in a tie to the earlier one.
spec fn is_ahead(lost: Int, position: Int, other_lost: Int, other_position: Int) -> Bool {
  lost > other_lost or (lost == other_lost and position < other_position)
}

// The shares use up the pot, if there's any match. Each is less than one unit from the exact one,
// and is rounded up only if each share that's ahead of it for an odd unit is too.
pub spec fn is_scaled(pot: Int, matches: [Int], shares: [Int]) -> Bool {
  opaque
  total = matches.sum()
  if shares.size != matches.size { return false }
  if total <= 0 {
    return every share in shares { share == 0 }
  }

  shares.sum() == pot
    and every i in 0..matches.size {
      (shares[i] - 1) * total < pot * matches[i] < (shares[i] + 1) * total
    }
    and every i in 0..matches.size {
      every j in 0..matches.size {
        if shares[i] * total > pot * matches[i] and shares[j] * total <= pot * matches[j] {
          is_ahead(pot * matches[i] % total, i, pot * matches[j] % total, j)
        }
      }
    }
}

// Whether the cap holds back a project that earned this much. It does if some of the pot would be
// left after paying every project, up to the cap, at the rate that brings this one just to it.
spec fn is_capped(pot: Int, cap: Int, matches: [Int], earned: Int) -> Bool {
  opaque
  cap * matches.sum(other => min(other, earned)) < pot * earned
}

// Each project that the cap holds back gets the cap, and the rest of the pot is scaled to the
// others.
pub spec fn is_shared(pot: Int, cap: Int, matches: [Int], awards: [Int]) -> Bool {
  opaque
  if awards.size != matches.size { return false }
  rest = pot - cap * matches.count(earned => is_capped(pot, cap, matches, earned))
  others = matches.map(earned => if is_capped(pot, cap, matches, earned) { 0 } else { earned })
  shares = range_list(0, matches.size)
    .map(i => if is_capped(pot, cap, matches, matches[i]) { 0 } else { awards[i] })
  is_scaled(rest, others, shares) and every i in 0..matches.size {
    if is_capped(pot, cap, matches, matches[i]) { awards[i] == cap }
  }
}
