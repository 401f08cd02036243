// Proves how much the replies can tell someone of other people's pledges. Nothing calls this code.
import error
import server/http { Response, SignedIn }
import server/private_rows { Private }
import server/saved_state { Tx }
import ./attendees
import ./ballots { Ballot }
import ./pledges
import ./projects
import ./results
import ./rounds
import ./state { Seat, State }

// Every route that reads the State, with its inputs. Add a case for each new one.
pub type Read =
  | rounds(rounds.Wanted)
  | round(round: Text)
  | attendees(round: Text)
  | projects(round: Text)
  | pledges(round: Text)
  | results(round: Text)
  | breakdown(round: Text, number: Int)

// The same for the routes that change it.
pub type Write =
  | open(id: Text, new: rounds.NewRound)
  | close(round: Text)
  | issue(round: Text, name: Text, issue: attendees.Issue)
  | take_back(round: Text, name: Text)
  | enter(round: Text, entry: projects.Entry)
  | correct(round: Text, number: Int, entry: projects.Entry)
  | pledge(round: Text, listed: List<pledges.Pledge>)

// A refusal could give a pledge away too, so those are compared as well.
type Answer = replied(Response) | refused(error.Error)

fn answer_read(state: State, caller: SignedIn<Text>, request: Read) -> Answer {
  :replied(reply_to_read(state, caller, request) catch refusal { return :refused(refusal) })
}

fn reply_to_read(state: State, caller: SignedIn<Text>, request: Read) -> Response {
  match request {
    :rounds(wanted) => http.json_of(200, rounds.rounds_for(state, caller, wanted))
    :round(round) => http.json_of(200, rounds.round_for(state, caller, round))
    :attendees(round) => http.json_of(200, attendees.attendees_for(state, caller, round))
    :projects(round) => http.json_of(200, projects.projects_for(state, caller, round))
    :pledges(round) => http.json_of(200, pledges.pledges_for(state, caller, round))
    :results(round) => http.json_of(200, results.results_for(state, caller, round))
    :breakdown(round, number) =>
      http.json_of(200, results.breakdown_for(state, caller, round, number))
  }
}

fn answer_write(edit state: State, tx: Tx, request: Write) -> Answer {
  :replied(reply_to_write(edit state, tx, request) catch refusal { return :refused(refusal) })
}

fn reply_to_write(edit state: State, tx: Tx, request: Write) -> Response {
  match request {
    :open(id, new) => rounds.save_round(edit state, tx, id, new)
    :close(round) => rounds.save_closing(edit state, tx, round)
    :issue(round, name, issue) => attendees.save_tokens(edit state, tx, round, name, issue)
    :take_back(round, name) => attendees.clear_tokens(edit state, tx, round, name)
    :enter(round, entry) => projects.save_entry(edit state, tx, round, entry)
    :correct(round, number, entry) => projects.save_correction(edit state, tx, round, number, entry)
    :pledge(round, listed) => http.json_of(200, pledges.save_pledges(edit state, tx, round, listed))
  }
}

fn set_ballot(edit state: State, seat: Seat, ballot: Ballot?) {
  match ballot {
    some(pledged) => state.ballots.put(seat, Private(seat.1, pledged))
    none => state.ballots.remove(seat)
  }
}

// Adding, changing or removing someone else's ballot makes no difference to what the caller reads.
pub fn ballot_changes_no_read(
  edit state: State,
  caller: SignedIn<Text>,
  request: Read,
  seat: Seat,
  ballot: Ballot?,
) -> ProofOnly<Bool> fails nothing {
  claim result

  if seat.1 == caller.id { return proof_only(true) }
  before = answer_read(state, caller, request)
  set_ballot(edit state, seat, ballot)
  after = answer_read(state, caller, request)
  proof_only(identical(before, after))
}

// Nor does it to the answer to a write, or to what that saves, which a later reply might show.
pub fn ballot_changes_no_write(
  edit state: State,
  tx: Tx,
  request: Write,
  seat: Seat,
  ballot: Ballot?,
) -> ProofOnly<Bool> fails nothing {
  claim result

  if seat.1 == tx.user_id { return proof_only(true) }
  var other = copy state

  // allow(lost-edit): the copy is only there to be compared
  set_ballot(edit other, seat, ballot)
  answer = answer_write(edit state, tx, request)
  other_answer = answer_write(edit other, tx, request)
  proof_only(
    identical(answer, other_answer)
      and identical(state, State { ..other, ballots: state.ballots })
      and every key: Seat {
        key == seat or identical(state.ballots.row(key), other.ballots.row(key))
      },
  )
}
