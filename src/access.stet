// Who may do what. Handlers reach a round only through these functions, and don't test the caller
// themselves.
import error
import server/http
import server/saved_state { Tx }
import ./state { Round, State }

// Someone who is in a round.
pub check Viewer { pub readonly round_id: Text, pub readonly round: Round, member_id: Text }

// To anyone who isn't in it, a round doesn't exist.
fn admit(state: State, member_id: Str, round_id: Str) -> Viewer {
  round = error.found(state.rounds.get(round_id))
  if not state.attendees.has((round_id, member_id)) { fail error.not_found() }
  Viewer { round_id, round, member_id }
}

pub fn viewer_for(state: State, caller: http.SignedIn<Text>, round_id: Str) -> Viewer {
  admit(state, caller.id, round_id)
}

// Use this inside a change, so that a proof of the rules knows who it's for.
pub fn writer_for(state: State, tx: Tx, round_id: Str) -> Viewer {
  admit(state, tx.user_id, round_id)
}

pub fn Viewer.check_is_organizer(self) {
  if @member_id != @round.organizer {
    fail error.forbidden("Only the round's organizer can do that.", code: "not_organizer")
  }
}
