// Turns the projects' matches into money.
import ./units { Match, Money, PositiveMoney }

type WholeUnits = Decimal(0)

// Scales the matches so that they add up to the pot. Each share is rounded down, and the units that
// are left go to the shares that lost the most, or to the earlier of two that lost the same.
pub fn scale(pot: Money, matches: [Match]) -> List<Int> {
  spec total = matches.sum()
  claim result.size == matches.size
  claim result.sum() == if total > 0 { pot } else { 0 }
  claim every i in 0..matches.size {
    result[i] >= 0 and if matches[i] == 0 { result[i] == 0 }
  }

  // Each share is less than one unit from the exact one.
  claim if total > 0 {
    every i in 0..matches.size {
      (result[i] - 1) * total < pot * matches[i] < (result[i] + 1) * total
    }
  }

  // There are no shares if every match is 0.
  shares = WholeUnits.units(pot).split_by_weights(matches) else return List.filled(matches.size, 0)
  shares.map(share => share.units)
}

// Finds a project whose exact share of `pot` would be more than the cap.
fn find_over_cap(pot: Money, cap: Money, matches: [Match]) -> Int? {
  claim if result is some(i) {
    0 <= i < matches.size and pot * matches[i] > cap * matches.sum()
  } else {
    every i in 0..matches.size { pot * matches[i] <= cap * matches.sum() }
  }

  total = matches.sum()
  matches.find_where(earned => i128(pot) * earned > i128(cap) * total)
}

// Returns each project's award. A project whose share is over the cap gets the cap, and the rest of
// the pot is shared again among the others, which may put another one over.
pub fn share_pot(pot: PositiveMoney, cap: PositiveMoney, matches: [Match]) -> List<Int> {
  claim result.size == matches.size
  claim result.sum() <= pot
  claim every award in result { 0 <= award <= cap }
  claim every i in 0..matches.size {
    if matches[i] == 0 { result[i] == 0 }
  }

  // No money is held back while a project that earned a match has room for it.
  claim result.sum() == pot or every i in 0..matches.size { matches[i] == 0 or result[i] == cap }

  // A project below the cap gets as much for its match as any other does, give or take a unit each.
  claim every i in 0..matches.size {
    every j in 0..matches.size {
      if result[j] < cap { (result[i] - 1) * matches[j] <= (result[j] + 1) * matches[i] }
    }
  }

  var awards = List.filled(matches.size, 0), uncapped = copy matches, left: Money = pot
  while find_over_cap(left, cap, uncapped) is some(over) {
    invariant awards.sum() + left == pot
    invariant every i in 0..matches.size {
      (awards[i] == 0 and uncapped[i] == matches[i])
        or (awards[i] == cap and uncapped[i] == 0 and matches[i] > 0)
    }

    // Capping a project only raises the others' shares, so one that was capped earlier would still
    // be over the cap at the rate that they now get.
    invariant every i in 0..matches.size {
      if awards[i] == cap { left * matches[i] >= cap * uncapped.sum() }
    }

    awards[over] = cap
    uncapped[over] = 0
    left -= cap
  }

  shares = scale(left, uncapped)
  spec capped = awards
  for i, share in shares {
    invariant every k in 0..matches.size {
      awards[k] == capped[k] + if k < i { shares[k] } else { 0 }
    }

    awards[i] += share
  }

  awards
}
