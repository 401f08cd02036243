// The routes by which an attendee makes their pledges, and reads them back.
import error
import json { Json }
import server/http { Request, Response, SignedIn }
import server/private_rows { Private }
import server/verbs { Verbs }
import ./access
import ./ballots { Ballot }
import ./state { database }
import ./units { PositiveTokens, Tokens }

pub fn add_routes(edit router: http.Router<Text>) {
  router.read("GET /rounds/:round/pledges", show)
  router.write("PUT /rounds/:round/pledges", replace_pledges)
}

data Pledge is Json { project: Int, tokens: PositiveTokens }
data BallotView is Json { issued: Tokens, left: Int, pledges: List<Pledge> }

fn view(issued: Tokens, ballot: Ballot) -> BallotView {
  pledges = ballot.pledges.map((project, tokens) => Pledge { project, tokens })
  BallotView { issued, left: issued - ballot.spent(), pledges }
}

fn show(caller: SignedIn<Text>, request: Request, round: Str) -> BallotView {
  database.read(request, state => {
    viewer = access.viewer_for(state, caller, round)
    view(viewer.tokens, viewer.own_ballot(state))
  })
}

data NewPledges is Json { pledges: List<Pledge> }

// The new pledges take the place of all the caller's earlier ones, so an empty list withdraws them.
fn replace_pledges(
  caller: SignedIn<Text>,
  request: Request,
  round: Str,
  new: NewPledges,
) -> Response {
  database.write(request, caller, (state, tx) => {
    viewer = access.writer_for(state, tx, round)
    var ballot = Ballot {}
    for Pledge { project, tokens } in new.pledges {
      if not state.projects.has((round, project)) {
        fail error.bad_request("There's no project {project}.", code: "unknown_project")
      }

      if ballot.pledges.has(project) {
        fail error.bad_request("Project {project} is listed twice.", code: "repeated_project")
      }

      ballot.pledges[project] = tokens
    }

    if ballot.spent() > viewer.tokens {
      fail error.conflict(
        "That's {ballot.spent()} tokens, and you were issued {viewer.tokens}.",
        code: "not_enough_tokens",
      )
    }

    state.ballots.put((round, tx.user_id), Private(tx.user_id, ballot))
    http.json_of(200, view(viewer.tokens, ballot))
  })
}
