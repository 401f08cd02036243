// The routes that open, show and close rounds.
import codec
import error
import json { Json }
import server/http { Created, Reply, Request, Response, SignedIn }
import server/saved_state { Tx }
import server/verbs { Verbs }
import ./access { Opener }
import ./counting
import ./state { Attendee, database, Round, State, Title }
import ./units { Money, PositiveMoney }

const max_rounds_per_organizer = 100

pub fn add_routes(edit router: http.Router<Text>) {
  router.write("POST /rounds", open)
  router.read("GET /rounds", list)
  router.read("GET /rounds/:round_id", show)
  router.write("POST /rounds/:round_id/close", close)
}

pub type Status = open | counting | closed

pub data RoundView is Json {
  id: Text,
  name: Text,
  organizer: Text,
  pot: Money,
  cap: Money,
  grant: Money,
  status: Status,
}

fn status_of(state: State, round_id: Str, round: Round) -> Status {
  if not round.is_closed {
    :open
  } else if state.outcomes.has(round_id) {
    :closed
  } else {
    :counting
  }
}

fn view(state: State, round_id: Str, round: Round) -> RoundView {
  organizer = state.attendee_name(round_id, round.organizer)
  status = status_of(state, round_id, round)
  RoundView {
    id: round_id,
    name: round.name,
    organizer,
    pot: round.pot,
    cap: round.cap,
    grant: round.grant,
    status,
  }
}

pub data NewRound is Json { name: Title, pot: PositiveMoney, cap: PositiveMoney, grant: Money = 0 }
  where grant <= cap, "the grant can't be more than the cap"

pub fn save_round(
  edit state: State,
  tx: Tx,
  _opener: Opener,
  round_id: Str,
  new: NewRound,
) -> Response {
  if state.rounds.count_by(it => it.organizer, tx.user_id) >= max_rounds_per_organizer {
    fail error.conflict(
      "A member can organize at most {max_rounds_per_organizer} rounds.",
      code: "too_many_rounds",
    )
  }

  round = Round {
    organizer: tx.user_id,
    name: new.name,
    pot: new.pot,
    cap: new.cap,
    grant: new.grant,
  }

  state.rounds.insert(round_id, round)
  organizer = tx.members.get(tx.user_id) else panic("a signed-in caller is a member")
  state.attendees.insert((round_id, tx.user_id), Attendee { name: organizer.name, tokens: 0 })
  Created(view(state, round_id, round)).respond()
}

fn open(opener: Opener, request: Request, new: NewRound) -> Response {
  // An id from `tx.new_id()` would tell how many changes other people have made.
  round_id = codec.hex(Random.bytes(16))
  database.write(
    request,
    opener.caller,
    (state, tx) => save_round(edit state, tx, opener, round_id, new),
  )
}

pub fn save_closing(edit state: State, tx: Tx, round_id: Str) -> Response {
  viewer = access.writer_for(state, tx, round_id)
  viewer.check_is_organizer()
  closed = Round { ..viewer.round, is_closed: true }
  state.rounds.put(round_id, closed)
  http.json_of(202, view(state, round_id, closed))
}

fn close(caller: SignedIn<Text>, request: Request, round_id: Str) -> Response {
  database.write(request, caller, (state, tx) => {
    reply = save_closing(edit state, tx, round_id)
    counting.schedule(edit tx, round_id)
    reply
  })
}

pub fn round_for(state: State, caller: SignedIn<Text>, round_id: Str) -> RoundView {
  view(state, round_id, access.viewer_for(state, caller, round_id).round)
}

fn show(caller: SignedIn<Text>, request: Request, round_id: Str) -> RoundView {
  database.read(request, state => round_for(state, caller, round_id))
}

pub type PageSize = Int where 1 <= it <= 200
pub data Wanted is http.Query { from: Text = "", limit: PageSize = 50 }

pub data RoundList { rounds: List<RoundView>, next: Text? }
RoundList is Json { writes_null = true }

// Lists the rounds that the caller is in.
pub fn rounds_for(state: State, caller: SignedIn<Text>, wanted: Wanted) -> RoundList {
  seats = state.attendees.all_with_key(it => it.member, caller.id)
  page = seats.page(wanted.from, wanted.limit, ((round_id, _), _) => round_id)

  // privacy.stet can follow the outcomes through a list's `map` that never fails, but not a `page`.
  rounds = page.items.map(round_id => round_for(state, caller, round_id) catch _ {
    panic("an attendee can see their round")
  })

  RoundList { rounds, next: page.next }
}

fn list(caller: SignedIn<Text>, request: Request, wanted: Wanted) -> RoundList {
  database.read(request, state => rounds_for(state, caller, wanted))
}
