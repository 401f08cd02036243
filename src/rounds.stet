// The routes that open and show rounds.
import codec
import error
import json { Json }
import server/http { Created, Reply, Request, Response, SignedIn }
import server/verbs { Verbs }
import ./state { database, Round, Title }
import ./units { Money, PositiveMoney }

const max_rounds_per_organizer = 100

pub fn add_routes(edit router: http.Router<Text>) { router.write("POST /rounds", open) }

data RoundView is Json { id: Text, name: Text, pot: Money, cap: Money }

fn view(id: Str, round: Round) -> RoundView {
  RoundView { id, name: round.name, pot: round.pot, cap: round.cap }
}

data NewRound is Json { name: Title, pot: PositiveMoney, cap: PositiveMoney }

fn open(caller: SignedIn<Text>, request: Request, new: NewRound) -> Response {
  // An id from `tx.new_id()` would tell how many changes other people have made.
  id = codec.hex(Random.bytes(16))
  database.write(request, caller, (state, tx) => {
    if state.rounds.count_by(it => it.organizer, tx.user_id) >= max_rounds_per_organizer {
      fail error.conflict(
        "A member can organize at most {max_rounds_per_organizer} rounds.",
        code: "too_many_rounds",
      )
    }

    round = Round { organizer: tx.user_id, name: new.name, pot: new.pot, cap: new.cap }
    state.rounds.insert(id, round)
    Created(view(id, round)).respond()
  })
}
