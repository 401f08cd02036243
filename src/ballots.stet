// One attendee's pledges in one round.
import ./units { PositiveTokens, Tokens }

// The tokens for each project, by its number. There's one pledge to a project, so nobody can make a
// pair with themselves.
pub data Ballot { pledges: Map<Int, PositiveTokens> = Map() }

pub fn Ballot.spent(self) -> Int { @pledges.values().sum() }

pub fn Ballot.tokens_for(self, project: Int) -> Tokens { @pledges.get(project) else 0 }
