// The arithmetic behind the claims in awards.stet.
part of awards

proof fn parts_add_up(pot: Int, whole: Int, matches: [Match], rounded_down: [Int], lost: [Int]) {
  require rounded_down.size == matches.size and lost.size == matches.size
  require every i in 0..matches.size { rounded_down[i] * whole + lost[i] == pot * matches[i] }
  claim rounded_down.sum() * whole + lost.sum() == pot * matches.sum()

  if not matches.is_empty() {
    parts_add_up(pot, whole, matches[1..], rounded_down[1..], lost[1..])
  }
}

// When no share is over the cap any more, the loop has capped just the projects that it should
// have.
proof fn caps_the_right_ones(
  pot: Int,
  cap: Int,
  matches: [Match],
  awards: [Int],
  uncapped: [Match],
  i: Int,
) {
  spec rest = pot - awards.sum()
  spec total = uncapped.sum()

  require cap > 0 and rest > 0 and 0 <= i < matches.size
  require awards.size == matches.size and uncapped.size == matches.size
  require every k in 0..matches.size {
    (awards[k] == 0 and uncapped[k] == matches[k] and rest * matches[k] <= cap * total)
      or (awards[k] == cap and uncapped[k] == 0 and rest * matches[k] > cap * total)
  }

  claim (awards[i] == cap) == is_capped(pot, cap, matches, matches[i])

  earned = matches[i]
  if awards[i] == cap {
    paid_at_most(cap, earned, matches, awards, uncapped)
  } else if earned > 0 {
    paid_at_least(cap, earned, rest, total, matches, awards, uncapped)
  }
}

proof fn paid_at_most(cap: Int, earned: Int, matches: [Match], awards: [Int], uncapped: [Match]) {
  require cap > 0 and awards.size == matches.size and uncapped.size == matches.size
  require every k in 0..matches.size {
    (awards[k] == 0 and uncapped[k] == matches[k]) or (awards[k] == cap and uncapped[k] == 0)
  }

  claim cap * matches.sum(other => min(other, earned))
    <= earned * awards.sum() + cap * uncapped.sum()

  if not matches.is_empty() {
    paid_at_most(cap, earned, matches[1..], awards[1..], uncapped[1..])
  }
}

proof fn paid_at_least(
  cap: Int,
  earned: Int,
  rest: Int,
  total: Int,
  matches: [Match],
  awards: [Int],
  uncapped: [Match],
) {
  require cap > 0 and earned > 0 and rest > 0 and rest * earned <= cap * total
  require awards.size == matches.size and uncapped.size == matches.size
  require every k in 0..matches.size {
    (awards[k] == 0 and uncapped[k] == matches[k] and rest * matches[k] <= cap * total)
      or (awards[k] == cap and uncapped[k] == 0 and rest * matches[k] > cap * total)
  }

  claim total * cap * matches.sum(other => min(other, earned))
    >= total * earned * awards.sum() + rest * earned * uncapped.sum()

  if not matches.is_empty() {
    paid_at_least(cap, earned, rest, total, matches[1..], awards[1..], uncapped[1..])
    prove total * cap * min(matches[0], earned)
      >= total * earned * awards[0] + rest * earned * uncapped[0]
  }
}

proof fn sum_of_caps(cap: Int, awards: [Int]) {
  require every award in awards { award == 0 or award == cap }
  claim awards.sum() == cap * awards.count(award => award == cap)

  if not awards.is_empty() { sum_of_caps(cap, awards[1..]) }
}

proof fn same_rate(pot: Int, total: Int, low: Int, low_match: Match, high: Int, high_match: Match) {
  require total > 0 and low * total <= pot * low_match and pot * high_match <= high * total
  claim low * high_match <= high * low_match
}
