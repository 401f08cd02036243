// The routes that show how a round came out.
import error
import json { Json }
import server/http { Request, SignedIn }
import server/verbs { Verbs }
import ./access { Viewer }
import ./state { database, State }
import ./tally { Line, Outcome }

pub fn add_routes(edit router: http.Router<Text>) {
  router.read("GET /rounds/:round/results", show_results)
  router.read("GET /rounds/:round/projects/:number/breakdown", show_breakdown)
}

fn outcome_for(state: State, viewer: Viewer) -> Outcome {
  if not viewer.round.is_closed {
    fail error.conflict("The pledges are sealed until the round closes.", code: "round_open")
  }

  state.outcomes.get(viewer.round_id)
    else fail error.conflict("The round is being counted. Try again in a moment.", code: "counting")
}

data Award is Json { project: Int, name: Text, award: Int }
data Results is Json { pot: Int, cap: Int, unspent: Int, awards: List<Award> }

fn results_of(state: State, round: Str, outcome: Outcome) -> Results {
  claim result.pot == outcome.pot and result.cap == outcome.cap
  claim result.awards.size == outcome.lines.size
  claim every i, line in outcome.lines {
    result.awards[i].project == line.project and result.awards[i].award == line.award
  }

  claim result.awards.sum(line => line.award) + result.unspent == result.pot
  claim every line in result.awards { line.award <= result.cap }

  awards = outcome.lines.map(line => {
    project = state.projects.get((round, line.project)) else panic("a project is never removed")
    Award { project: line.project, name: project.name, award: line.award }
  })

  Results { pot: outcome.pot, cap: outcome.cap, unspent: outcome.unspent, awards }
}

fn show_results(caller: SignedIn<Text>, request: Request, round: Str) -> Results {
  database.read(request, state => {
    results_of(state, round, outcome_for(state, access.viewer_for(state, caller, round)))
  })
}

// A match, in tokens.
type MatchShown = Decimal(6)

// How a project's pledges became its award, step by step. It has nothing of the team's own pledges,
// since one member could subtract theirs and learn the other's.
data Breakdown {
  project: Int,
  name: Text,
  backers: Int,
  tokens: Int?,  // It's null for a lone backer, as it would be their pledge.
  match_before_discount: MatchShown,
  overlap_discount: MatchShown,
  earned: MatchShown,
  all_matches: MatchShown,
  share_of_pot: Int,
  redistributed: Int,  // It's negative for a project that the cap took money from.
  award: Int,
}

Breakdown is Json {
  writes_null = true
  earned as "match"
}

fn breakdown_of(outcome: Outcome, line: Line, name: Str) -> Breakdown {
  support = line.support
  Breakdown {
    project: line.project,
    name,
    backers: support.backers,
    tokens: if support.backers == 1 { none } else { support.tokens },
    match_before_discount: MatchShown.units(support.before_discount),
    overlap_discount: MatchShown.units(support.before_discount - support.earned),
    earned: MatchShown.units(support.earned),
    all_matches: MatchShown.units(outcome.lines.sum(other => other.support.earned)),
    share_of_pot: line.before_cap,
    redistributed: line.award - line.before_cap,
    award: line.award,
  }
}

fn show_breakdown(caller: SignedIn<Text>, request: Request, round: Str, number: Int) -> Breakdown {
  database.read(request, state => {
    viewer = access.viewer_for(state, caller, round)
    project = error.found(state.projects.get((round, number)))
    viewer.check_sees_breakdown(project)
    outcome = outcome_for(state, viewer)
    line = outcome.lines.first_where(line => line.project == number)
      else panic("every project is counted")
    breakdown_of(outcome, line, project.name)
  })
}
