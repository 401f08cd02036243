// The routes by which an organizer lets members into a round, and issues their tokens.
import error
import json { Json }
import server/http { Request, Response, SignedIn }
import server/saved_state { Tx }
import server/verbs { Verbs }
import ./access
import ./state { Attendee, database, State }
import ./units { Tokens }

// The time that it takes to close a round goes up with the square of this.
pub const max_attendees = 1_000

pub fn add_routes(edit router: http.Router<Text>) {
  router.read("GET /rounds/:round_id/attendees", list)
  router.write("PUT /rounds/:round_id/attendees/:name", issue_tokens)
  router.write("DELETE /rounds/:round_id/attendees/:name/tokens", take_back_tokens)
}

pub data AttendeeView is Json { name: Text, tokens: Tokens }
pub data AttendeeList is Json { attendees: List<AttendeeView> }

fn view(attendee: Attendee) -> AttendeeView {
  AttendeeView { name: attendee.name, tokens: attendee.tokens }
}

pub fn attendees_for(state: State, caller: SignedIn<Text>, round_id: Str) -> AttendeeList {
  access.viewer_for(state, caller, round_id).check_is_organizer()
  attendees = state.attendees.all().under(round_id).values().map(view)
  AttendeeList { attendees: attendees.sorted_by(attendee => attendee.name[..]) }
}

fn list(caller: SignedIn<Text>, request: Request, round_id: Str) -> AttendeeList {
  database.read(request, state => attendees_for(state, caller, round_id))
}

// `tokens` is the attendee's total, so a request that's sent twice doesn't issue them twice.
pub data Issue is Json { tokens: Tokens }

pub fn save_tokens(edit state: State, tx: Tx, round_id: Str, name: Str, issue: Issue) -> Response {
  access.writer_for(state, tx, round_id).check_is_organizer()
  member = tx.members.by_name(name) else fail error.not_found("Nobody has joined by that name.")
  match state.attendees.get((round_id, member.id)) {
    // If it depended on what they've pledged, trying lower numbers would unseal their total.
    some(attendee) => if issue.tokens < attendee.tokens {
      fail error.conflict("They already have more tokens than that.", code: "already_issued")
    }
    none => if state.attendees.count_under(round_id) >= max_attendees {
      fail error.conflict("A round has at most {max_attendees} attendees.", code: "round_full")
    }
  }

  attendee = Attendee { name: member.name, tokens: issue.tokens }
  state.attendees.put((round_id, member.id), attendee)
  http.json_of(200, view(attendee))
}

fn issue_tokens(
  caller: SignedIn<Text>,
  request: Request,
  round_id: Str,
  name: Str,
  issue: Issue,
) -> Response {
  database.write(request, caller, (state, tx) => save_tokens(edit state, tx, round_id, name, issue))
}

// Undoes a mistake in issuing. The attendee's pledges go too, whatever they were, so the organizer
// learns nothing of them.
pub fn clear_tokens(edit state: State, tx: Tx, round_id: Str, name: Str) -> Response {
  access.writer_for(state, tx, round_id).check_is_organizer()
  member = error.found(tx.members.by_name(name))
  attendee = error.found(state.attendees.get((round_id, member.id)))
  state.attendees.put((round_id, member.id), Attendee { ..attendee, tokens: 0 })
  state.ballots.remove((round_id, member.id))
  http.empty(204)
}

fn take_back_tokens(
  caller: SignedIn<Text>,
  request: Request,
  round_id: Str,
  name: Str,
) -> Response {
  database.write(request, caller, (state, tx) => clear_tokens(edit state, tx, round_id, name))
}
