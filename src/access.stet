// Who may do what. Handlers reach a round only through these functions, and don't test the caller
// themselves.
import error
import settings
import server/http
import server/private_rows { Reader }
import server/saved_state { Tx }
import server/verbs
import ./ballots { Ballot }
import ./organizer_key { OrganizerKey }
import ./state { Round, State, status_in }
import ./tally { Entrant, Outcome, Vote }
import ./units { Tokens }

// A member who may open a round. As a route's caller, they're checked before its body is read, and
// before a repeat is given its stored reply.
pub check Opener { pub readonly caller: http.SignedIn<Text> }

data Presented { request: http.Request }

pub Opener is verbs.Caller<Text> {
  checks = ["organizer key"]
  fn admit(take by: http.SignedIn<Text>, given: Presented, edit _tx: verbs.NoDatabase) -> Opener {
    claim succeeds == (OrganizerKey.admits returned true)

    // A header that's sent twice can't be read, and counts as no key.
    sent = given.request.header_bytes("organizer-key") catch _ { none }
    if not settings.Given<OrganizerKey>.get().admits(sent else []) {
      fail error.forbidden(
        "Opening a round takes the operator's key.",
        code: "organizer_key_needed",
      )
    }

    Opener { caller: by }
  }
}

// Someone who is in a round. Their `reader` opens their own ballot, and nobody else's.
pub check Viewer {
  pub readonly round_id: Text,
  pub readonly round: Round,
  pub readonly tokens: Tokens,
  reader: Reader,
}

// To anyone who isn't in it, a round doesn't exist.
fn admit(state: State, take reader: Reader, round_id: Str) -> Viewer {
  round = error.found(state.rounds.get(round_id))
  attendee = error.found(state.attendees.get((round_id, reader.owner)))
  Viewer { round_id, round, tokens: attendee.tokens, reader }
}

pub fn viewer_for(state: State, caller: http.SignedIn<Text>, round_id: Str) -> Viewer {
  claim if succeeds { result.reader.owner == caller.id }

  admit(state, private_rows.read_as(caller.id), round_id)
}

// Every change to a round begins with this, so none is made once it has closed.
pub fn writer_for(state: State, tx: Tx, round_id: Str) -> Viewer {
  claim if succeeds { result.reader.owner == tx.user_id }

  viewer = admit(state, private_rows.read_as(tx.user_id), round_id)
  if viewer.round.is_closed {
    fail error.conflict("The round has closed.", code: "round_closed")
  }

  viewer
}

pub fn Viewer.check_is_organizer(self) {
  if @reader.owner != @round.organizer {
    fail error.forbidden("Only the round's organizer can do that.", code: "not_organizer")
  }
}

pub fn Viewer.check_sees_breakdown(self, state: State, number: Int) {
  if whole_team(state, @round_id, number).has(@reader.owner) { return }
  if @reader.owner != @round.organizer {
    fail error.forbidden("A breakdown is for the project's team.", code: "not_on_team")
  }

  // They could take their own pledge out of the totals, and be left with someone else's. That goes
  // for a project that they don't back too, as its breakdown has the sum of all the matches.
  if not @own_ballot(state).pledges.is_empty() {
    fail error.forbidden(
      "An organizer who has pledged sees only their own teams' breakdowns.",
      code: "has_pledged",
    )
  }
}

pub fn Viewer.own_ballot(self, state: State) -> Ballot {
  stored = state.ballots.get((@round_id, @reader.owner)) else return Ballot {}
  stored.read(@reader) else panic("a ballot is saved under its owner's id")
}

fn duplicates_of(state: State, round_id: Str, number: Int) -> List<Int> {
  claim are_all_duplicates(state, round_id, result, number)

  keys = state.projects.all_with_key(it => it.merged_into, (round_id, number)).keys()
  prove every key in keys {
    key.0 == round_id and is_duplicate(state, round_id, key.1, number)
  }

  keys.map(key => key.1)
}

// Returns the people on a project's team, and on its duplicates'.
fn whole_team(state: State, round_id: Str, number: Int) -> List<Text> {
  claim is_whole_team(state, round_id, result, number)

  duplicates = duplicates_of(state, round_id, number)
  var team = listed_team(state, round_id, number)
  for at, other in duplicates {
    invariant every member_id: Text {
      team.has(member_id)
        == (is_listed(state, round_id, member_id, number)
          or any i in 0..at { is_listed(state, round_id, member_id, duplicates[i]) })
    }

    team.append(listed_team(state, round_id, other))
  }

  team
}

fn listed_team(state: State, round_id: Str, number: Int) -> List<Text> {
  state.projects.get((round_id, number))?.team else panic("a project is never removed")
}

fn active_numbers(state: State, round_id: Str) -> List<Int> {
  claim every j in 0..result.size {
    every i in 0..j { result[i] < result[j] }
  }

  claim every number in result { is_active(state, round_id, number) }
  claim every number: Int {
    if is_active(state, round_id, number) { result.has(number) }
  }

  rows = state.projects.all().under(round_id).to_list()
  numbers = rows.map((((_, number), _)) => number)
  prove every j in 0..numbers.size {
    every i in 0..j { numbers[i] < numbers[j] }
  }

  prove every number: Int {
    if is_active(state, round_id, number) { numbers.has(number) }
  }

  numbers.filter(number => status_in(state.projects, round_id, number) is some(:active))
}

// Returns each of a round's active projects once, in the order that they were entered.
fn entrants_in(state: State, round_id: Str) -> List<Entrant> {
  claim tally.is_in_order(result)
  claim every entrant in result {
    is_active(state, round_id, entrant.number)
      and is_whole_team(state, round_id, entrant.team, entrant.number)
      and are_all_duplicates(state, round_id, entrant.duplicates, entrant.number)
  }

  claim every number: Int {
    if is_active(state, round_id, number) {
      any entrant in result { entrant.number == number }
    }
  }

  active_numbers(state, round_id).map(number => Entrant {
    number,
    team: whole_team(state, round_id, number),
    duplicates: duplicates_of(state, round_id, number),
  })
}

// Returns each of a round's ballots once.
fn votes_in(state: State, round_id: Str) -> List<Vote> {
  claim tally.has_no_repeated_backer(result)
  claim every vote in result {
    saved_ballot(state, round_id, vote.backer) is some(ballot) and identical(ballot, vote.ballot)
  }

  claim every backer: Text {
    if state.ballots.row((round_id, backer)) is not none {
      any vote in result { vote.backer == backer }
    }
  }

  rows = state.ballots.all().under(round_id).to_list()
  rows.map((((_, backer), stored)) => {
    ballot =
      stored.read(private_rows.read_as(backer)) else panic("a ballot is saved under its owner's id")
    Vote { backer, ballot }
  })
}

// The one place that opens everyone's ballots. It does so only for a closed round, and only its
// totals come out.
pub fn count_sealed(state: State, round_id: Str) -> Outcome {
  claim state.rounds.row(round_id) is some(round)
    and result == tally.count(
      round.pot,
      round.cap,
      round.grant,
      entrants_in(state, round_id),
      votes_in(state, round_id),
    )

  // A project that's withdrawn or merged is never paid.
  claim every line in result.lines { is_active(state, round_id, line.project) }

  // It takes two different people from outside a project's team to get it any money.
  claim every line in result.lines {
    if line.award > 0 {
      any one: Text {
        any other: Text {
          one != other
            and backs_from_outside(state, round_id, one, line.project)
            and backs_from_outside(state, round_id, other, line.project)
        }
      }
    }
  }

  round = state.rounds.get(round_id) else panic("a round is never removed")
  if not round.is_closed { panic("only a closed round is counted") }

  (entrants, votes) = (entrants_in(state, round_id), votes_in(state, round_id))
  outcome = tally.count(round.pot, round.cap, round.grant, entrants, votes)
  prove every entrant in entrants {
    every vote in votes {
      if tally.backs_from_outside(vote, entrant) {
        backs_from_outside(state, round_id, vote.backer, entrant.number)
      }
    }
  }

  outcome
}

// ## For claims

pub spec fn saved_ballot(state: State, round_id: Str, member_id: Str) -> Ballot? {
  stored = try state.ballots.row((round_id, member_id))
  stored.read(private_rows.read_as(member_id))
}

spec fn is_active(state: State, round_id: Str, number: Int) -> Bool {
  state.projects.row((round_id, number))?.status is some(:active)
}

spec fn is_duplicate(state: State, round_id: Str, other: Int, number: Int) -> Bool {
  state.projects.row((round_id, other))?.status is some(:merged(into)) and into == number
}

spec fn is_listed(state: State, round_id: Str, member_id: Str, number: Int) -> Bool {
  state.projects.row((round_id, number)) is some(project) and project.team.has(member_id)
}

spec fn is_on_team(state: State, round_id: Str, member_id: Str, number: Int) -> Bool {
  is_listed(state, round_id, member_id, number) or any other: Int {
    is_duplicate(state, round_id, other, number) and is_listed(state, round_id, member_id, other)
  }
}

spec fn is_whole_team(state: State, round_id: Str, team: [Text], number: Int) -> Bool {
  every member_id: Text {
    team.has(member_id) == is_on_team(state, round_id, member_id, number)
  }
}

// The list has each of the project's duplicates once, and nothing else.
spec fn are_all_duplicates(state: State, round_id: Str, listed: [Int], number: Int) -> Bool {
  (every other: Int {
    listed.has(other) == is_duplicate(state, round_id, other, number)
  })
    and every j in 0..listed.size {
      every i in 0..j { listed[i] != listed[j] }
    }
}

pub spec fn backs_from_outside(state: State, round_id: Str, member_id: Str, number: Int) -> Bool {
  saved_ballot(state, round_id, member_id) is some(ballot)
    and not is_on_team(state, round_id, member_id, number)
    and (ballot.pledges.has(number) or any other: Int {
      is_duplicate(state, round_id, other, number) and ballot.pledges.has(other)
    })
}

pub spec fn may_see_results(state: State, round_id: Str, member_id: Str) -> Bool {
  state.rounds.row(round_id)?.is_closed == true
    and state.outcomes.row(round_id) is not none
    and state.attendees.row((round_id, member_id)) is not none
}

pub spec fn may_see_breakdown(state: State, round_id: Str, member_id: Str, number: Int) -> Bool {
  is_organizer = state.rounds.row(round_id) is some(round) and round.organizer == member_id
  has_pledged = saved_ballot(state, round_id, member_id) is some(ballot) and ballot.pledges.size > 0
  may_see_results(state, round_id, member_id)
    and is_active(state, round_id, number)
    and (is_on_team(state, round_id, member_id, number) or (is_organizer and not has_pledged))
}
