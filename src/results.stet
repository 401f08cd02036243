// The routes that show how a round came out.
import error
import json { Json }
import server/http { Request, SignedIn }
import server/verbs { Verbs }
import ./access { Viewer }
import ./state { database, State }
import ./tally { Outcome }

pub fn add_routes(edit router: http.Router<Text>) {
  router.read("GET /rounds/:round/results", show_results)
}

fn outcome_for(state: State, viewer: Viewer) -> Outcome {
  if not viewer.round.is_closed {
    fail error.conflict("The pledges are sealed until the round closes.", code: "round_open")
  }

  state.outcomes.get(viewer.round_id)
    else fail error.conflict("The round is being counted. Try again in a moment.", code: "counting")
}

data Award is Json { project: Int, name: Text, award: Int }
data Results is Json { pot: Int, cap: Int, unspent: Int, awards: List<Award> }

fn results_of(state: State, round: Str, outcome: Outcome) -> Results {
  claim result.awards.sum(line => line.award) + result.unspent == result.pot
  claim every line in result.awards { line.award <= result.cap }

  awards = outcome.lines.map(line => {
    project = state.projects.get((round, line.project)) else panic("a project is never removed")
    Award { project: line.project, name: project.name, award: line.award }
  })

  Results { pot: outcome.pot, cap: outcome.cap, unspent: outcome.unspent, awards }
}

fn show_results(caller: SignedIn<Text>, request: Request, round: Str) -> Results {
  database.read(request, state => {
    results_of(state, round, outcome_for(state, access.viewer_for(state, caller, round)))
  })
}
