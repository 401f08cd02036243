// Counts a round: from its ballots and teams to each project's award.
import server/store
import ./awards
import ./ballots { Ballot }
import ./matching { TokensByProject, Support }
import ./units { Money, PositiveMoney, Tokens }

// A project and its duplicates, which are counted as one. `team` has the ids of all their teams.
pub data Entrant { number: Int, team: List<Text>, duplicates: List<Int> = [] }

// A ballot, with the id of the attendee who cast it.
pub data Vote { backer: Text, ballot: Ballot }

// How one project did. `paid_grant` is less than the round's grant if the pot couldn't cover that,
// and is 0 with no match. `before_cap` is what it would have got on top of that, with no cap.
pub data Line { project: Int, support: Support, paid_grant: Money = 0, before_cap: Int, award: Int }
pub Line is store.Row { paid_grant as "grant" }

// Only this module can make an Outcome, and these claims are tested again when one is loaded.
pub type Outcome {
  pub readonly pot: PositiveMoney,
  pub readonly cap: PositiveMoney,
  pub readonly grant: Money = 0,  // As the organizer set it.
  pub readonly lines: List<Line>,
  pub readonly unspent: Int,
}
  claim @unspent >= 0 and @lines.sum(line => line.award) + @unspent == @pot
  claim every line in @lines { 0 <= line.award <= @cap }
  claim every line in @lines {
    if line.support.backers < 2 { line.award == 0 }
  }
  // No project has two lines.
  // allow(slow-guard): a round has at most 200 projects
  claim every j in 0..@lines.size {
    every i in 0..j { @lines[i].project != @lines[j].project }
  }

pub Outcome is store.Row
pub Outcome is Equal

// The tokens of a ballot that count toward a project's match. They fit in `Tokens` because the
// whole ballot does.
fn counted_tokens(vote: Vote, entrant: Entrant) -> Tokens {
  claim if entrant.team.has(vote.backer) { result == 0 }
  claim (result > 0) == backs_from_outside(vote, entrant)
  claim result == outside_pledge(vote, entrant)

  if entrant.team.has(vote.backer) { return 0 }
  vote.ballot.tokens_for(entrant.number)
    + entrant.duplicates.sum(number => vote.ballot.tokens_for(number))
}

fn counted_pledges(entrants: [Entrant], votes: [Vote]) -> List<TokensByProject> {
  claim result.size == votes.size
  claim every v in 0..votes.size {
    result[v].size == entrants.size
      and every e in 0..entrants.size { result[v][e] == counted_tokens(votes[v], entrants[e]) }
  }

  votes.map(vote => entrants.map(entrant => counted_tokens(vote, entrant)))
}

// Returns a line for each entrant, in the same order.
pub fn count(
  pot: PositiveMoney,
  cap: PositiveMoney,
  grant: Money,
  entrants: [Entrant],
  votes: [Vote],
) -> Outcome {
  require grant <= cap

  // A repeated vote would make a pair with itself, and a repeated entrant would be paid twice.
  proved require has_no_repeated_backer(votes)
  proved require is_in_order(entrants)
  claim result.pot == pot and result.cap == cap and result.grant == grant
  claim result.lines.size == entrants.size
  claim every e in 0..entrants.size {
    result.lines[e].project == entrants[e].number
      and matching.is_support_for(e, counted_pledges(entrants, votes), result.lines[e].support)
  }

  claim pays_grants_and_shares_the_rest(result)
  claim is_in_proportion(result.lines, cap)

  // A project that earned no match gets nothing, whatever the grant.
  claim every line in result.lines {
    if line.support.earned == 0 { line.award == 0 }
  }

  // A team can't get a match or money by its own pledges, even with one friend's help.
  claim every e in 0..entrants.size {
    if result.lines[e].support.earned > 0 or result.lines[e].award > 0 {
      has_two_outside_backers(entrants[e], votes)
    }
  } by {
    two_votes_are_two_people(entrants[e], votes)
  }

  // No money is held back while a project that earned a match has room for it.
  claim result.unspent == 0
    or every line in result.lines { line.support.earned == 0 or line.award == cap }

  supports = matching.weigh(entrants.size, counted_pledges(entrants, votes))
  prove every e in 0..entrants.size {
    supports[e].backers == votes.count(vote => backs_from_outside(vote, entrants[e]))
  }

  matches = supports.map(support => support.earned)
  paid_grant = awards.paid_grant(pot, grant, matches)
  grants = matches.map(earned => if earned > 0 { paid_grant } else { 0 })
  rest = pot - grants.sum()
  before_cap = awards.scale(rest, matches)
  shares = awards.share_pot(rest, cap - paid_grant, matches)
  lines = List.filled_by(entrants.size, e => Line {
    project: entrants[e].number,
    support: supports[e],
    paid_grant: grants[e],
    before_cap: before_cap[e],
    award: grants[e] + shares[e],
  })

  prove matches_in(lines) == matches
  prove lines.map(line => line.before_cap) == before_cap
  prove lines.map(line => line.award - line.paid_grant) == shares
  Outcome { pot, cap, grant, lines, unspent: rest - shares.sum() }
}

// The outcome depends on the pledges from outside each team, and not on who made them, or on what
// anyone pledged to their own team.
pub proof fn only_outside_pledges_matter(
  pot: PositiveMoney,
  cap: PositiveMoney,
  grant: Money,
  entrants: [Entrant],
  a: [Vote],
  b: [Vote],
) {
  require grant <= cap
  require is_in_order(entrants) and has_no_repeated_backer(a) and has_no_repeated_backer(b)
  require a.size == b.size
  require every v in 0..a.size {
    every entrant in entrants {
      outside_pledge(a[v], entrant) == outside_pledge(b[v], entrant)
    }
  }

  claim if count(pot, cap, grant, entrants, a) returns first
      and count(pot, cap, grant, entrants, b) returns second {
    first == second
  } by {
    prove counted_pledges(entrants, a) == counted_pledges(entrants, b)
  }
}

// Projects with duplicates get just the figures that they would if each had been entered once, by
// any number, and each person had pledged it their total.
pub proof fn merging_is_entering_once(
  pot: PositiveMoney,
  cap: PositiveMoney,
  grant: Money,
  merged: [Entrant],
  split: [Vote],
  once: [Entrant],
  added_up: [Vote],
) {
  require grant <= cap
  require is_in_order(merged) and has_no_repeated_backer(split)
  require is_in_order(once) and has_no_repeated_backer(added_up)
  require once.size == merged.size and added_up.size == split.size
  require every e, entrant in once {
    entrant.team == merged[e].team and entrant.duplicates.is_empty()
  }

  require every v, vote in added_up {
    vote.backer == split[v].backer and every e, entrant in once {
      (vote.ballot.pledges.get(entrant.number) else 0) == whole_pledge(split[v], merged[e])
    }
  }

  claim if count(pot, cap, grant, merged, split) returns first
      and count(pot, cap, grant, once, added_up) returns second {
    first.unspent == second.unspent and every e, line in first.lines {
      second.lines[e] == Line { ..line, project: once[e].number }
    }
  } by {
    prove every v in 0..split.size {
      every e in 0..merged.size {
        outside_pledge(split[v], merged[e]) == outside_pledge(added_up[v], once[e])
      }
    }

    prove counted_pledges(merged, split) == counted_pledges(once, added_up)
  }
}

// ## For the claims above

spec fn whole_pledge(vote: Vote, entrant: Entrant) -> Int {
  claim if entrant.duplicates.is_empty() {
    result == (vote.ballot.pledges.get(entrant.number) else 0)
  }

  ([entrant.number] + entrant.duplicates).sum(number => vote.ballot.pledges.get(number) else 0)
}

spec fn outside_pledge(vote: Vote, entrant: Entrant) -> Int {
  claim result == if entrant.team.has(vote.backer) { 0 } else { whole_pledge(vote, entrant) }

  if backs_from_outside(vote, entrant) { whole_pledge(vote, entrant) } else { 0 }
}

spec fn matches_in(lines: [Line]) -> [Int] { lines.map(line => Int(line.support.earned)) }

// Each match is paid the same grant. The rest of the pot is shared within the rest of the cap.
spec fn pays_grants_and_shares_the_rest(outcome: Outcome) -> Bool {
  (lines, matches) = (outcome.lines, matches_in(outcome.lines))
  paid_grant = awards.expected_paid_grant(outcome.pot, outcome.grant, matches)
  rest = outcome.pot - lines.sum(line => line.paid_grant)
  shares = lines.map(line => line.award - line.paid_grant)
  awards.is_scaled(rest, matches, lines.map(line => line.before_cap))
    and awards.is_shared(rest, outcome.cap - paid_grant, matches, shares)
    and every line in lines {
      line.paid_grant == (if line.support.earned > 0 { paid_grant } else { 0 })
        and line.award >= line.paid_grant
    }
}

// Beyond its grant, a project below the cap gets as much for its match as any other does, give or
// take a unit each.
spec fn is_in_proportion(lines: [Line], cap: Int) -> Bool {
  every a in lines {
    every b in lines {
      if b.award < cap {
        (a.award - a.paid_grant - 1) * b.support.earned
          <= (b.award - b.paid_grant + 1) * a.support.earned
      }
    }
  }
}

pub spec fn backs_from_outside(vote: Vote, entrant: Entrant) -> Bool {
  (vote.ballot.pledges.has(entrant.number)
      or any number in entrant.duplicates { vote.ballot.pledges.has(number) })
    and every member in entrant.team { member != vote.backer }
}

pub spec fn has_no_repeated_backer(votes: [Vote]) -> Bool {
  every j in 0..votes.size {
    every i in 0..j { votes[i].backer != votes[j].backer }
  }
}

pub spec fn is_in_order(entrants: [Entrant]) -> Bool {
  every j in 0..entrants.size {
    every i in 0..j { entrants[i].number < entrants[j].number }
  }
}

pub spec fn has_two_outside_backers(entrant: Entrant, votes: [Vote]) -> Bool {
  any one in votes {
    any other in votes {
      one.backer != other.backer
        and backs_from_outside(one, entrant)
        and backs_from_outside(other, entrant)
    }
  }
}

proof fn two_votes_are_two_people(entrant: Entrant, votes: [Vote]) {
  require has_no_repeated_backer(votes)
  claim if votes.count(vote => backs_from_outside(vote, entrant)) >= 2 {
    has_two_outside_backers(entrant, votes)
  }
}
