// The routes by which an attendee makes their pledges, and reads them back.
import error
import json { Json }
import server/http { Request, Response, SignedIn }
import server/private_rows { Private }
import server/saved_state { Tx }
import server/verbs { Verbs }
import ./access
import ./ballots { Ballot }
import ./state { database, Projects, State, status_in }
import ./units { PositiveTokens, Tokens }

pub fn add_routes(edit router: http.Router<Text>) {
  router.read("GET /rounds/:round_id/pledges", show)
  router.write("PUT /rounds/:round_id/pledges", replace_pledges)
}

pub data Pledge is Json { project: Int, tokens: PositiveTokens }

pub data BallotView is Json {
  issued: Tokens,
  left: Int,
  pledges: List<Pledge>,
  suspended: List<Pledge>,
}

fn suspends_pledges(projects: Projects, round_id: Str, number: Int) -> Bool {
  claim result == is_suspended(projects, round_id, number)

  match status_in(projects, round_id, number) {
    some(:withdrawn(_)) => true
    some(:merged(into)) => status_in(projects, round_id, into) is some(:withdrawn(_))
    some(:active) | none => false
  }
}

fn pledges_in(ballot: Ballot) -> List<Pledge> {
  claim result == listed(ballot)

  ballot.pledges.map((project, tokens) => Pledge { project, tokens })
}

// This isn't given the whole State, so that privacy.stet can tell that it reads no other ballot.
fn view(projects: Projects, round_id: Str, issued: Tokens, ballot: Ballot) -> BallotView {
  claim shows(result, projects, round_id, ballot)
  claim result.issued == issued and result.left == issued - total(result.pledges)

  var pledges = List<Pledge>(), suspended = List<Pledge>()
  for pledge in pledges_in(ballot) {
    if suspends_pledges(projects, round_id, pledge.project) {
      suspended.push(pledge)
    } else {
      pledges.push(pledge)
    }
  }

  BallotView { issued, left: issued - pledges.sum(pledge => pledge.tokens), pledges, suspended }
}

pub fn pledges_for(state: State, caller: SignedIn<Text>, round_id: Str) -> BallotView {
  claim if succeeds {
    shows(
      result,
      state.projects,
      round_id,
      access.saved_ballot(state, round_id, caller.id) else Ballot {},
    )
      and state.attendees.row((round_id, caller.id))?.tokens == result.issued
      and result.left == result.issued - total(result.pledges)
  }

  viewer = access.viewer_for(state, caller, round_id)
  view(state.projects, round_id, viewer.tokens, viewer.own_ballot(state))
}

fn show(caller: SignedIn<Text>, request: Request, round_id: Str) -> BallotView {
  database.read(request, state => pledges_for(state, caller, round_id))
}

fn ballot_of(state: State, round_id: Str, pledges: [Pledge]) -> Ballot {
  claim succeeds == are_for_different_projects(state, round_id, pledges)
  claim if succeeds {
    listed(result) == pledges and result.spent() == total(pledges)
  }

  var ballot = Ballot {}
  for at, Pledge { project, tokens } in pledges {
    invariant listed(ballot) == pledges[..at]
      and are_for_different_projects(state, round_id, pledges[..at])

    if not state.projects.has((round_id, project)) {
      fail error.bad_request("There's no project {project}.", code: "unknown_project")
    }

    if ballot.pledges.has(project) {
      fail error.bad_request("Project {project} is listed twice.", code: "repeated_project")
    }

    ballot.pledges[project] = tokens
  }

  ballot
}

fn check_none_suspended(projects: Projects, round_id: Str, pledges: [Pledge]) {
  claim succeeds == every pledge in pledges { not is_suspended(projects, round_id, pledge.project) }

  for Pledge { project, .. } in pledges {
    if suspends_pledges(projects, round_id, project) {
      fail error.conflict(
        "Project {project} is withdrawn, or is merged into one that is.",
        code: "project_withdrawn",
      )
    }
  }
}

// Returns those of the earlier pledges that stay beside the ones that were sent. They're the
// suspended ones if they all fit, so that reinstating never spends a token twice.
fn pledges_to_keep(
  projects: Projects,
  round_id: Str,
  issued: Tokens,
  earlier: Ballot,
  sent: [Pledge],
) -> List<Pledge> {
  claim result == kept_beside(sent, suspended_in(earlier, projects, round_id), issued)
  claim has_no_repeated_project(result)
  claim every pledge in result { is_suspended(projects, round_id, pledge.project) }

  suspended =
    pledges_in(earlier).filter(pledge => suspends_pledges(projects, round_id, pledge.project))
  needed = sent.sum(pledge => pledge.tokens) + suspended.sum(pledge => pledge.tokens)
  if sent.size > 0 and needed <= issued { suspended } else { [] }
}

fn add_pledges(edit ballot: Ballot, more: [Pledge]) {
  proved require has_no_repeated_project(more)
  proved require every pledge in more { not ballot.pledges.has(pledge.project) }
  claim listed(ballot) == listed(old ballot) + more
  claim ballot.spent() == (old ballot).spent() + total(more)
  claim every pledge in more { ballot.pledges.get(pledge.project) == pledge.tokens }

  for Pledge { project, tokens } in more { ballot.pledges[project] = tokens }
}

// The new pledges take the place of the caller's earlier ones, apart from any that are kept. An
// empty list discards them all.
pub fn save_pledges(edit state: State, tx: Tx, round_id: Str, pledges: [Pledge]) -> BallotView {
  claim succeeds == may_pledge(old state, round_id, tx.user_id, pledges)

  spec earlier = access.saved_ballot(old state, round_id, tx.user_id) else Ballot {}
  spec suspended = suspended_in(earlier, (old state).projects, round_id)
  claim if succeeds {
    access.saved_ballot(state, round_id, tx.user_id) is some(saved)
      and listed(saved) == pledges + result.suspended
      and saved.spent() <= result.issued
      and state.attendees.row((round_id, tx.user_id))?.tokens == result.issued
      and result.left == result.issued - total(pledges)
      and result.pledges == pledges
      and result.suspended == kept_beside(pledges, suspended, result.issued)
  }

  // I lose a suspended pledge only if I send none, or need the tokens.
  claim if succeeds and access.saved_ballot(state, round_id, tx.user_id) is some(saved) {
    every pledge in suspended {
      saved.pledges.get(pledge.project) == pledge.tokens
        or pledges.is_empty()
        or result.left < total(suspended)
    }
  }

  // Nothing else changes.
  claim identical(state, State { ..old state, ballots: state.ballots })
  claim if succeeds {
    state.ballots.differs_only_at(old state.ballots, (round_id, tx.user_id))
  }

  claim if fails { identical(state, old state) }

  viewer = access.writer_for(state, tx, round_id)
  var ballot = ballot_of(state, round_id, pledges)
  check_none_suspended(state.projects, round_id, pledges)
  if ballot.spent() > viewer.tokens {
    fail error.conflict(
      "That's {ballot.spent()} tokens, and you were issued {viewer.tokens}.",
      code: "not_enough_tokens",
    )
  }

  kept = pledges_to_keep(state.projects, round_id, viewer.tokens, viewer.own_ballot(state), pledges)
  add_pledges(edit ballot, kept)
  state.ballots.put((round_id, tx.user_id), Private(tx.user_id, ballot))
  proof splits_into_sent_and_kept(state.projects, round_id, pledges, kept)
  view(state.projects, round_id, viewer.tokens, ballot)
}

data NewPledges is Json { pledges: List<Pledge> }

fn replace_pledges(
  caller: SignedIn<Text>,
  request: Request,
  round_id: Str,
  new: NewPledges,
) -> Response {
  database.write(request, caller, (state, tx) => {
    http.json_of(200, save_pledges(edit state, tx, round_id, new.pledges))
  })
}

// ## For the claims above

spec fn total(pledges: [Pledge]) -> Int { pledges.sum(pledge => pledge.tokens) }

spec fn listed(ballot: Ballot) -> [Pledge] {
  ballot.pledges.entry_list().map(entry => Pledge { project: entry.key, tokens: entry.value })
}

spec fn has_no_repeated_project(pledges: [Pledge]) -> Bool {
  every j in 0..pledges.size {
    every i in 0..j { pledges[i].project != pledges[j].project }
  }
}

spec fn is_withdrawn(projects: Projects, round_id: Str, number: Int) -> Bool {
  projects.row((round_id, number))?.status is some(:withdrawn(_))
}

spec fn is_suspended(projects: Projects, round_id: Str, number: Int) -> Bool {
  is_withdrawn(projects, round_id, number)
    or (projects.row((round_id, number))?.status is some(:merged(into))
      and is_withdrawn(projects, round_id, into))
}

spec fn suspended_in(ballot: Ballot, projects: Projects, round_id: Str) -> [Pledge] {
  listed(ballot).filter(pledge => is_suspended(projects, round_id, pledge.project))
}

spec fn kept_beside(sent: [Pledge], suspended: [Pledge], issued: Int) -> [Pledge] {
  if sent.size > 0 and total(sent) + total(suspended) <= issued { suspended } else { [] }
}

// Each of the ballot's pledges is in just one of the two lists, and both keep its order.
spec fn shows(shown: BallotView, projects: Projects, round_id: Str, ballot: Ballot) -> Bool {
  shown.suspended == suspended_in(ballot, projects, round_id)
    and shown.pledges
      == listed(ballot).filter(pledge => not is_suspended(projects, round_id, pledge.project))
}

spec fn are_for_different_projects(state: State, round_id: Str, pledges: [Pledge]) -> Bool {
  has_no_repeated_project(pledges)
    and every pledge in pledges { state.projects.row((round_id, pledge.project)) is not none }
}

spec fn may_pledge(state: State, round_id: Str, member_id: Str, pledges: [Pledge]) -> Bool {
  state.rounds.row(round_id)?.is_closed == false
    and state.attendees.row((round_id, member_id)) is some(attendee)
    and total(pledges) <= attendee.tokens
    and are_for_different_projects(state, round_id, pledges)
    and every pledge in pledges { not is_suspended(state.projects, round_id, pledge.project) }
}

// `save_pledges` saves the sent pledges and the kept ones as one ballot. This shows that its reply
// splits that into the same two lists again.
proof fn splits_into_sent_and_kept(
  projects: Projects,
  round_id: Str,
  sent: [Pledge],
  kept: [Pledge],
) {
  require every pledge in sent { not is_suspended(projects, round_id, pledge.project) }
  require every pledge in kept { is_suspended(projects, round_id, pledge.project) }
  claim (sent + kept).filter(pledge => not is_suspended(projects, round_id, pledge.project)) == sent
  claim (sent + kept).filter(pledge => is_suspended(projects, round_id, pledge.project)) == kept
}
