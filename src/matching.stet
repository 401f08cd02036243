// Quadratic funding, with a discount for pairs of backers who back the same projects.
//
// Two backers who pledge a and b tokens to a project earn it √a × √b, divided by the number of
// projects that both of them back. That's rounded down to a millionth of a token, in integers, so
// that it's the same on every machine and in any order.
import ./units { Match, Tokens }

pub const million = 1_000_000

// One backer's pledge to each project, by its position. It's 0 for a project that they don't back.
pub type TokensByProject = List<Tokens>

// What a project was pledged, and what that earned it.
pub data Support { backers: Int, tokens: Int, before_discount: Match, earned: Match }

// √a × √b, in millionths.
fn root_product(a: Tokens, b: Tokens) -> Match {
  claim result * result <= a * b * million * million < (result + 1) * (result + 1)

  (a * b * million * million).isqrt()
}

fn count_shared(a: [Tokens], b: [Tokens]) -> Int {
  require a.size == b.size
  claim result == shared_projects(a, b)

  var count = 0
  for project, tokens in a {
    if tokens > 0 and b[project] > 0 { count += 1 }
  }

  count
}

// `shared[j][i]` is how many projects backers i and j both back, where i < j.
fn support_for(project: Int, backers: [TokensByProject], shared: [List<Int>]) -> Support {
  require every pledges in backers { 0 <= project < pledges.size }
  proved require shared.size == backers.size
  proved require every j in 0..backers.size {
    shared[j].size == j
      and every i in 0..j { shared[j][i] == shared_projects(backers[i], backers[j]) }
  }

  claim is_support_for(project, backers, result)
  claim result.earned <= result.before_discount
  claim if result.backers < 2 { result.earned == 0 }

  pledged = backers.map(pledges => pledges[project])
  var before_discount: Match = 0, earned: Match = 0
  for j, later in pledged {
    invariant earned == range_list(0, j).sum(k => earned_with_first(k, k, project, backers))
    invariant before_discount
      == range_list(0, j).sum(k => in_full_with_first(k, k, project, backers))
    invariant earned <= before_discount
    invariant if pledged[..j].count(tokens => tokens > 0) < 2 { earned == 0 }

    if later == 0 { continue }
    spec so_far = earned
    spec in_full_so_far = before_discount
    for i, earlier in pledged[..j] {
      invariant earned == so_far + earned_with_first(i, j, project, backers)
      invariant before_discount == in_full_so_far + in_full_with_first(i, j, project, backers)
      invariant earned <= before_discount
      invariant if pledged[..j].count(tokens => tokens > 0) == 0 { earned == 0 }

      if earlier == 0 { continue }
      in_full = root_product(earlier, later)
      before_discount += in_full
      earned += in_full / shared[j][i]
    }
  }

  Support {
    backers: pledged.count(tokens => tokens > 0),
    tokens: pledged.sum(),
    before_discount,
    earned,
  }
}

// Returns each project's support.
pub fn weigh(project_count: Size, backers: [TokensByProject]) -> List<Support> {
  require every pledges in backers { pledges.size == project_count }
  claim result.size == project_count
  claim every project in 0..project_count { is_support_for(project, backers, result[project]) }

  claim every support in result { support.earned <= support.before_discount }
  claim every support in result {
    if support.backers < 2 { support.earned == 0 }
  }

  shared =
    List.filled_by(backers.size, j => List.filled_by(j, i => count_shared(backers[i], backers[j])))
  List.filled_by(project_count, project => support_for(project, backers, shared))
}

// ## The formula, for the claims above

spec fn backs(pledges: [Tokens], project: Int) -> Bool {
  0 <= project < pledges.size and pledges[project] > 0
}

spec fn shared_projects(a: [Tokens], b: [Tokens]) -> Int {
  range_list(0, a.size).count(project => backs(a, project) and backs(b, project))
}

spec fn earned_by_pair(project: Int, a: [Tokens], b: [Tokens]) -> Int {
  if not (backs(a, project) and backs(b, project)) { return 0 }
  root_product(a[project], b[project]) / max(shared_projects(a, b), 1)
}

// What backer `j` earns a project with each of the first `count` backers.
spec fn earned_with_first(count: Int, j: Int, project: Int, backers: [TokensByProject]) -> Int {
  range_list(0, count)
    .sum(i => earned_by_pair(project, backers.get(i) else [], backers.get(j) else []))
}

// A project's match is what every pair of backers earns it, with each pair taken once.
spec fn match_for(project: Int, backers: [TokensByProject]) -> Int {
  range_list(0, backers.size).sum(j => earned_with_first(j, j, project, backers))
}

spec fn in_full_by_pair(project: Int, a: [Tokens], b: [Tokens]) -> Int {
  if backs(a, project) and backs(b, project) { root_product(a[project], b[project]) } else { 0 }
}

spec fn in_full_with_first(count: Int, j: Int, project: Int, backers: [TokensByProject]) -> Int {
  range_list(0, count)
    .sum(i => in_full_by_pair(project, backers.get(i) else [], backers.get(j) else []))
}

// What its match would be if no pair were discounted.
spec fn match_in_full(project: Int, backers: [TokensByProject]) -> Int {
  range_list(0, backers.size).sum(j => in_full_with_first(j, j, project, backers))
}

pub spec fn is_support_for(project: Int, backers: [TokensByProject], support: Support) -> Bool {
  support.backers == backers.count(pledges => backs(pledges, project))
    and support.tokens == backers.sum(pledges => pledges.get(project) else 0)
    and support.before_discount == match_in_full(project, backers)
    and support.earned == match_for(project, backers)
}
