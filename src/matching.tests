fn matches(backers: [TokensByProject]) -> List<Int> {
  weigh(backers[0].size, backers).map(support => support.earned)
}

test "a pair earns the product of the square roots of their pledges" {
  expect matches([[4], [9]]) == [6_000_000]
  expect matches([[2], [2]]) == [2_000_000]
  expect matches([[1], [2]]) == [1_414_213]
  expect matches([[1], [4], [9]]) == [2_000_000 + 3_000_000 + 6_000_000]
  expect matches([[1000], [1000]]) == [1_000_000_000]
}

test "a lone backer earns nothing, however much they pledge" {
  expect matches([[1000, 0, 0], [0, 1000, 0]]) == [0, 0, 0]
  expect weigh(1, []) == [Support { backers: 0, tokens: 0, before_discount: 0, earned: 0 }]
}

test "many small pledges earn more than the same tokens from a few" {
  expect matches([[4, 0], [4, 0], [4, 0], [4, 0], [0, 8], [0, 8]]) == [24_000_000, 8_000_000]
}

test "a pair who back three projects together earn each a third" {
  support = weigh(4, [[9, 9, 9, 0], [9, 9, 9, 0], [0, 0, 9, 9], [0, 0, 0, 9]])
  expect support[0]
    == Support { backers: 2, tokens: 18, before_discount: 9_000_000, earned: 3_000_000 }

  // The third backer shares only this project with each of them, so those two pairs count in full.
  expect support[2].before_discount == 27_000_000 and support[2].earned == 21_000_000
  expect support[3].earned == 9_000_000
}

fn as_pledges(drawn: [[Tokens; 4]]) -> List<TokensByProject> { drawn.map(row => copy row[..]) }

test "the order of the backers makes no difference" (drawn: [[Tokens; 4]]) {
  backers = as_pledges(drawn)
  expect weigh(4, backers) == weigh(4, backers.reversed())
}

test "one more backer never lowers a match" (drawn: [[Tokens; 4]], extra: [Tokens; 4]) {
  before = weigh(4, as_pledges(drawn))
  after = weigh(4, as_pledges(drawn) + as_pledges([extra]))
  for project in 0..4 { expect after[project].earned >= before[project].earned }
}

test "each match agrees with the formula in floats" (drawn: [[Tokens; 4]]) {
  for project, support in weigh(4, as_pledges(drawn)) {
    var expected = 0.0
    for i, a in drawn {
      for b in drawn[i + 1..] {
        in_common = [0, 1, 2, 3].count(other => a[other] * b[other] > 0)
        if in_common > 0 {
          expected += F64(a[project]).sqrt() * F64(b[project]).sqrt() / F64(in_common)
        }
      }
    }

    // Each pair loses less than a millionth to rounding.
    pairs = support.backers * (support.backers - 1) / 2
    expect (expected * 1e6 - F64(support.earned)).abs() <= F64(pairs)
  }
}
