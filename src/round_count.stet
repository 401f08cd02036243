// Gathers a closed round's projects and ballots from the saved rows, and has tally.stet count them.
import server/private_rows
import ./access { saved_ballot }
import ./state { is_active, State, status_in }
import ./tally { Entrant, Outcome, Vote }
import ./teams

fn active_numbers(state: State, round_id: Str) -> List<Int> {
  claim every j in 0..result.size {
    every i in 0..j { result[i] < result[j] }
  }

  claim every number in result { is_active(state, round_id, number) }
  claim every number: Int {
    if is_active(state, round_id, number) { result.has(number) }
  }

  rows = state.projects.all().under(round_id).to_list()
  numbers = rows.map((((_, number), _)) => number)
  prove every j in 0..numbers.size {
    every i in 0..j { numbers[i] < numbers[j] }
  }

  prove every number: Int {
    if is_active(state, round_id, number) { numbers.has(number) }
  }

  numbers.filter(number => status_in(state.projects, round_id, number) is some(:active))
}

// Returns each of a round's active projects once, in the order that they were entered.
fn entrants_in(state: State, round_id: Str) -> List<Entrant> {
  claim tally.is_in_order(result)
  claim every entrant in result {
    is_active(state, round_id, entrant.number)
      and teams.is_whole_team(state, round_id, entrant.team, entrant.number)
      and teams.are_all_duplicates(state, round_id, entrant.duplicates, entrant.number)
  }

  claim every number: Int {
    if is_active(state, round_id, number) {
      any entrant in result { entrant.number == number }
    }
  }

  active_numbers(state, round_id).map(number => Entrant {
    number,
    team: teams.whole_team(state, round_id, number),
    duplicates: teams.duplicates_of(state, round_id, number),
  })
}

// Returns each of a round's ballots once.
fn votes_in(state: State, round_id: Str) -> List<Vote> {
  claim tally.has_no_repeated_backer(result)
  claim every vote in result {
    saved_ballot(state, round_id, vote.backer) is some(ballot) and identical(ballot, vote.ballot)
  }

  claim every backer: Text {
    if state.ballots.row((round_id, backer)) is not none {
      any vote in result { vote.backer == backer }
    }
  }

  rows = state.ballots.all().under(round_id).to_list()
  rows.map((((_, backer), stored)) => {
    ballot =
      stored.read(private_rows.read_as(backer)) else panic("a ballot is saved under its owner's id")
    Vote { backer, ballot }
  })
}

// The one place that opens everyone's ballots. It does so only for a closed round, and only its
// totals come out.
pub fn count_sealed(state: State, round_id: Str) -> Outcome {
  claim state.rounds.row(round_id) is some(round)
    and result == tally.count(
      round.pot,
      round.cap,
      round.grant,
      entrants_in(state, round_id),
      votes_in(state, round_id),
    )

  // A project that's withdrawn or merged is never paid.
  claim every line in result.lines { is_active(state, round_id, line.project) }

  // It takes two different people from outside a project's team to get it any money.
  claim every line in result.lines {
    if line.award > 0 {
      any one: Text {
        any other: Text {
          one != other
            and backs_from_outside(state, round_id, one, line.project)
            and backs_from_outside(state, round_id, other, line.project)
        }
      }
    }
  }

  round = state.rounds.get(round_id) else panic("a round is never removed")
  if not round.is_closed { panic("only a closed round is counted") }

  (entrants, votes) = (entrants_in(state, round_id), votes_in(state, round_id))
  outcome = tally.count(round.pot, round.cap, round.grant, entrants, votes)
  prove every entrant in entrants {
    every vote in votes {
      if tally.backs_from_outside(vote, entrant) {
        backs_from_outside(state, round_id, vote.backer, entrant.number)
      }
    }
  }

  outcome
}

// ## For claims

pub spec fn backs_from_outside(state: State, round_id: Str, member_id: Str, number: Int) -> Bool {
  saved_ballot(state, round_id, member_id) is some(ballot)
    and not teams.is_on_team(state, round_id, member_id, number)
    and (ballot.pledges.has(number) or any other: Int {
      teams.is_duplicate(state, round_id, other, number) and ballot.pledges.has(other)
    })
}
