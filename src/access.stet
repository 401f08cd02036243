// Who may do what. Handlers reach a round only through these functions, and don't test the caller
// themselves.
import error
import settings
import server/http
import server/private_rows { Reader }
import server/saved_state { Tx }
import server/verbs
import ./ballots { Ballot }
import ./organizer_key { OrganizerKey }
import ./state { is_active, Round, State }
import ./teams
import ./units { Tokens }

// A member who may open a round. As a route's caller, they're checked before its body is read, and
// before a repeat is given its stored reply.
pub check Opener { pub readonly caller: http.SignedIn<Text> }

data Presented { request: http.Request }

pub Opener is verbs.Caller<Text> {
  checks = ["organizer key"]
  fn admit(take by: http.SignedIn<Text>, given: Presented, edit _tx: verbs.NoDatabase) -> Opener {
    claim succeeds == (OrganizerKey.admits returned true)

    // A header that's sent twice can't be read, and counts as no key.
    sent = given.request.header_bytes("organizer-key") catch _ { none }
    if not settings.Given<OrganizerKey>.get().admits(sent else []) {
      fail error.forbidden(
        "Opening a round takes the operator's key.",
        code: "organizer_key_needed",
      )
    }

    Opener { caller: by }
  }
}

// Someone who is in a round. Their `reader` opens their own ballot, and nobody else's.
pub check Viewer {
  pub readonly round_id: Text,
  pub readonly round: Round,
  pub readonly tokens: Tokens,
  reader: Reader,
}

// To anyone who isn't in it, a round doesn't exist.
fn admit(state: State, take reader: Reader, round_id: Str) -> Viewer {
  round = error.found(state.rounds.get(round_id))
  attendee = error.found(state.attendees.get((round_id, reader.owner)))
  Viewer { round_id, round, tokens: attendee.tokens, reader }
}

pub fn viewer_for(state: State, caller: http.SignedIn<Text>, round_id: Str) -> Viewer {
  claim if succeeds { result.reader.owner == caller.id }

  admit(state, private_rows.read_as(caller.id), round_id)
}

// Every change to a round begins with this, so none is made once it has closed.
pub fn writer_for(state: State, tx: Tx, round_id: Str) -> Viewer {
  claim if succeeds { result.reader.owner == tx.user_id }

  viewer = admit(state, private_rows.read_as(tx.user_id), round_id)
  if viewer.round.is_closed {
    fail error.conflict("The round has closed.", code: "round_closed")
  }

  viewer
}

pub fn Viewer.check_is_organizer(self) {
  if @reader.owner != @round.organizer {
    fail error.forbidden("Only the round's organizer can do that.", code: "not_organizer")
  }
}

pub fn Viewer.check_sees_breakdown(self, state: State, number: Int) {
  if teams.whole_team(state, @round_id, number).has(@reader.owner) { return }
  if @reader.owner != @round.organizer {
    fail error.forbidden("A breakdown is for the project's team.", code: "not_on_team")
  }

  // They could take their own pledge out of the totals, and be left with someone else's. That goes
  // for a project that they don't back too, as its breakdown has the sum of all the matches.
  if not @own_ballot(state).pledges.is_empty() {
    fail error.forbidden(
      "An organizer who has pledged sees only their own teams' breakdowns.",
      code: "has_pledged",
    )
  }
}

pub fn Viewer.own_ballot(self, state: State) -> Ballot {
  stored = state.ballots.get((@round_id, @reader.owner)) else return Ballot {}
  stored.read(@reader) else panic("a ballot is saved under its owner's id")
}

// ## For claims

pub spec fn saved_ballot(state: State, round_id: Str, member_id: Str) -> Ballot? {
  stored = try state.ballots.row((round_id, member_id))
  stored.read(private_rows.read_as(member_id))
}

pub spec fn may_see_results(state: State, round_id: Str, member_id: Str) -> Bool {
  state.rounds.row(round_id)?.is_closed == true
    and state.outcomes.row(round_id) is not none
    and state.attendees.row((round_id, member_id)) is not none
}

pub spec fn may_see_breakdown(state: State, round_id: Str, member_id: Str, number: Int) -> Bool {
  is_organizer = state.rounds.row(round_id) is some(round) and round.organizer == member_id
  has_pledged = saved_ballot(state, round_id, member_id) is some(ballot) and ballot.pledges.size > 0
  may_see_results(state, round_id, member_id)
    and is_active(state, round_id, number)
    and (teams.is_on_team(state, round_id, member_id, number) or (is_organizer and not has_pledged))
}
