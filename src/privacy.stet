// Proves how much the replies can tell someone of other people's pledges. Nothing calls this code.
//
// A ballot reaches other people only through its round's outcome, and of that, each of them is told
// no more than `looks_the_same` lists.
import error
import server/http { Response, SignedIn }
import server/private_rows { Private }
import server/saved_state { Tx }
import ./access
import ./attendees
import ./ballots { Ballot }
import ./pledges
import ./projects
import ./results
import ./rounds
import ./state { Seat, State, Title }
import ./tally { Line, Outcome }

// Every route that reads the State, with its inputs. Add a case for each new one.
pub type Read =
  | rounds(rounds.Wanted)
  | round(round_id: Text)
  | attendees(round_id: Text)
  | projects(round_id: Text)
  | pledges(round_id: Text)
  | results(round_id: Text)
  | breakdown(round_id: Text, number: Int)

// The same for the routes that change it.
pub type Write =
  | open(opener: access.Opener, round_id: Text, new: rounds.NewRound)
  | close(round_id: Text)
  | issue(round_id: Text, name: Text, issue: attendees.Issue)
  | take_back(round_id: Text, name: Text)
  | enter(round_id: Text, entry: projects.Entry)
  | correct(round_id: Text, number: Int, entry: projects.Entry)
  | withdraw(round_id: Text, number: Int, reason: Title)
  | merge(round_id: Text, number: Int, into: Int)
  | reinstate(round_id: Text, number: Int)
  | pledge(round_id: Text, listed: List<pledges.Pledge>)

// A refusal could give a pledge away too, so those are compared as well.
type Answer<T> = replied(T) | refused(error.Error)

fn answer_of<T>(reply: fn() -> T fails error.Error) -> Answer<T> {
  :replied(reply() catch refusal { return :refused(refusal) })
}

fn reply_to_read(state: State, caller: SignedIn<Text>, request: Read) -> Response {
  match request {
    :rounds(wanted) => http.json_of(200, rounds.rounds_for(state, caller, wanted))
    :round(round_id) => http.json_of(200, rounds.round_for(state, caller, round_id))
    :attendees(round_id) => http.json_of(200, attendees.attendees_for(state, caller, round_id))
    :projects(round_id) => http.json_of(200, projects.projects_for(state, caller, round_id))
    :pledges(round_id) => http.json_of(200, pledges.pledges_for(state, caller, round_id))
    :results(round_id) => http.json_of(200, results.results_for(state, caller, round_id))
    :breakdown(round_id, number) =>
      http.json_of(200, results.breakdown_for(state, caller, round_id, number))
  }
}

fn reply_to_write(edit state: State, tx: Tx, request: Write) -> Response {
  match request {
    :open(opener, round_id, new) => rounds.save_round(edit state, tx, opener, round_id, new)
    :close(round_id) => rounds.save_closing(edit state, tx, round_id)
    :issue(round_id, name, issue) => attendees.save_tokens(edit state, tx, round_id, name, issue)
    :take_back(round_id, name) => attendees.clear_tokens(edit state, tx, round_id, name)
    :enter(round_id, entry) => projects.save_entry(edit state, tx, round_id, entry)
    :correct(round_id, number, entry) =>
      projects.save_correction(edit state, tx, round_id, number, entry)
    :withdraw(round_id, number, reason) =>
      projects.save_withdrawal(edit state, tx, round_id, number, reason)
    :merge(round_id, number, into) => projects.save_merge(edit state, tx, round_id, number, into)
    :reinstate(round_id, number) => projects.save_reinstatement(edit state, tx, round_id, number)
    :pledge(round_id, listed) =>
      http.json_of(200, pledges.save_pledges(edit state, tx, round_id, listed))
  }
}

fn set_ballot(edit state: State, seat: Seat, ballot: Ballot?) {
  match ballot {
    some(pledged) => state.ballots.put(seat, Private(seat.1, pledged))
    none => state.ballots.remove(seat)
  }
}

// Adding, changing or removing someone else's ballot makes no difference to what the caller reads.
pub fn ballot_changes_no_read(
  edit state: State,
  caller: SignedIn<Text>,
  request: Read,
  seat: Seat,
  ballot: Ballot?,
) -> ProofOnly<Bool> fails nothing {
  claim result

  if seat.1 == caller.id { return proof_only(true) }
  before = answer_of(() => reply_to_read(state, caller, request))
  set_ballot(edit state, seat, ballot)
  after = answer_of(() => reply_to_read(state, caller, request))
  proof_only(identical(before, after))
}

// Nor does it to the answer to a write, or to what that saves, which a later reply might show.
pub fn ballot_changes_no_write(
  edit state: State,
  tx: Tx,
  request: Write,
  seat: Seat,
  ballot: Ballot?,
) -> ProofOnly<Bool> fails nothing {
  claim result

  if seat.1 == tx.user_id { return proof_only(true) }
  var other = copy state

  // allow(lost-edit): the copy is only there to be compared
  set_ballot(edit other, seat, ballot)
  answer = answer_of(() => reply_to_write(edit state, tx, request))
  other_answer = answer_of(() => reply_to_write(edit other, tx, request))
  proof_only(
    identical(answer, other_answer)
      and identical(state, State { ..other, ballots: state.ballots })
      and every key: Seat {
        key == seat or identical(state.ballots.row(key), other.ballots.row(key))
      },
  )
}

// Whether two outcomes of a round agree on all that this member may be told.
spec fn looks_the_same(
  state: State,
  round_id: Str,
  member_id: Str,
  a: Outcome,
  b: Outcome,
) -> Bool {
  if not access.may_see_results(state, round_id, member_id) { return true }
  a.pot == b.pot
    and a.cap == b.cap
    and a.grant == b.grant
    and a.unspent == b.unspent
    and a.lines.size == b.lines.size
    and every i, line in a.lines {
      line.project == b.lines[i].project
        and line.award == b.lines[i].award
        and if access.may_see_breakdown(state, round_id, member_id, line.project) {
          has_same_totals(line, b.lines[i]) and all_matches(a) == all_matches(b)
        }
    }
}

spec fn has_same_totals(a: Line, b: Line) -> Bool {
  a.support.backers == b.support.backers
    and (a.support.tokens == b.support.tokens or a.support.backers == 1)
    and rounded_up(a.support.before_discount) == rounded_up(b.support.before_discount)
    and rounded_up(a.support.earned) == rounded_up(b.support.earned)
    and a.paid_grant == b.paid_grant
    and a.before_cap == b.before_cap
}

spec fn all_matches(outcome: Outcome) -> Int {
  rounded_up(outcome.lines.sum(line => line.support.earned))
}

// A match in whole tokens. Its millionths would say what each backer pledged.
spec fn rounded_up(millionths: Int) -> Int { (millionths + 999_999) / 1_000_000 }

// Any other difference in a round's outcome makes none to the results that the caller is shown.
pub fn rest_of_outcome_changes_no_results(
  edit state: State,
  caller: SignedIn<Text>,
  asked_round_id: Str,
  round_id: Str,
  other: Outcome,
) -> ProofOnly<Bool> fails nothing {
  claim result

  outcome = state.outcomes.get(round_id) else return proof_only(true)
  spec is_hidden = looks_the_same(state, round_id, caller.id, outcome, other)
  before = answer_of(() => results.results_for(state, caller, asked_round_id))
  state.outcomes.put(round_id, other)
  after = answer_of(() => results.results_for(state, caller, asked_round_id))
  prove if is_hidden and before is :replied(a) and after is :replied(b) {
    a.awards.size == b.awards.size and every i in 0..a.awards.size { a.awards[i] == b.awards[i] }
  }

  proof_only(if is_hidden { identical(before, after) })
}

// Nor does it to a breakdown.
pub fn rest_of_outcome_changes_no_breakdown(
  edit state: State,
  caller: SignedIn<Text>,
  asked_round_id: Str,
  number: Int,
  round_id: Str,
  other: Outcome,
) -> ProofOnly<Bool> fails nothing {
  claim result

  outcome = state.outcomes.get(round_id) else return proof_only(true)
  spec is_hidden = looks_the_same(state, round_id, caller.id, outcome, other)
  prove if is_hidden and access.may_see_results(state, round_id, caller.id) {
    outcome.lines.find_where(line => line.project == number)
      == other.lines.find_where(line => line.project == number)
  }

  before = answer_of(() => results.breakdown_for(state, caller, asked_round_id, number))
  state.outcomes.put(round_id, other)
  after = answer_of(() => results.breakdown_for(state, caller, asked_round_id, number))
  proof_only(if is_hidden { identical(before, after) })
}

// The other reads don't depend on what's in an outcome at all.
pub fn outcome_changes_no_other_read(
  edit state: State,
  caller: SignedIn<Text>,
  request: Read,
  round_id: Str,
  other: Outcome,
) -> ProofOnly<Bool> fails nothing {
  claim result

  if request is :results(_) | :breakdown(_, _) or not state.outcomes.has(round_id) {
    return proof_only(true)
  }

  before = answer_of(() => reply_to_read(state, caller, request))
  state.outcomes.put(round_id, other)
  after = answer_of(() => reply_to_read(state, caller, request))
  proof_only(identical(before, after))
}

// Nor does a write.
pub fn outcome_changes_no_write(
  edit state: State,
  tx: Tx,
  request: Write,
  round_id: Str,
  outcome: Outcome,
) -> ProofOnly<Bool> fails nothing {
  claim result

  if not state.outcomes.has(round_id) { return proof_only(true) }
  var other = copy state

  // allow(lost-edit): the copy is only there to be compared
  other.outcomes.put(round_id, outcome)

  // A write's reply may say whether a round has been counted.
  prove every key: Text {
    (state.outcomes.row(key) is none) == (other.outcomes.row(key) is none)
  }

  answer = answer_of(() => reply_to_write(edit state, tx, request))
  other_answer = answer_of(() => reply_to_write(edit other, tx, request))
  proof_only(
    identical(answer, other_answer)
      and identical(state, State { ..other, outcomes: state.outcomes }),
  )
}
