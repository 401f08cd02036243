// The routes that show how a round came out.
import error
import json { Json }
import server/http { Request, SignedIn }
import server/verbs { Verbs }
import ./access { Viewer }
import ./matching
import ./projects
import ./round_count
import ./state { database, State }
import ./tally { Line, Outcome }
import ./units { Match }

pub fn add_routes(edit router: http.Router<Text>) {
  router.read("GET /rounds/:round_id/results", show_results)
  router.read("GET /rounds/:round_id/projects/:number/breakdown", show_breakdown)
}

fn outcome_for(state: State, viewer: Viewer) -> Outcome {
  if not viewer.round.is_closed {
    fail error.conflict("The pledges are sealed until the round closes.", code: "round_open")
  }

  state.outcomes.get(viewer.round_id) else fail error.conflict(
    "The round is being counted. Try again in a moment. If it lasts, the operator should restart the service with more memory.",
    code: "counting",
  )
}

pub data Award is Json { project: Int, name: Text, award: Int }
pub data Results is Json { pot: Int, cap: Int, grant: Int, unspent: Int, awards: List<Award> }

fn results_of(state: State, round_id: Str, outcome: Outcome) -> Results {
  claim result.pot == outcome.pot
    and result.cap == outcome.cap
    and result.grant == outcome.grant
    and result.unspent == outcome.unspent
  claim result.awards.size == outcome.lines.size
  claim every i, line in outcome.lines {
    result.awards[i].project == line.project
      and result.awards[i].award == line.award
      and state.projects.row((round_id, line.project))?.name == result.awards[i].name
  }

  claim result.awards.sum(line => line.award) + result.unspent == result.pot
  claim every line in result.awards { line.award <= result.cap }

  awards = outcome.lines.map(line => {
    project = state.projects.get((round_id, line.project)) else panic("a project is never removed")
    Award { project: line.project, name: project.name, award: line.award }
  })

  Results {
    pot: outcome.pot,
    cap: outcome.cap,
    grant: outcome.grant,
    unspent: outcome.unspent,
    awards,
  }
}

pub fn results_for(state: State, caller: SignedIn<Text>, round_id: Str) -> Results {
  claim succeeds == access.may_see_results(state, round_id, caller.id)
  claim if succeeds {
    state.outcomes.row(round_id) is some(outcome) and result == results_of(state, round_id, outcome)
  }

  results_of(state, round_id, outcome_for(state, access.viewer_for(state, caller, round_id)))
}

fn show_results(caller: SignedIn<Text>, request: Request, round_id: Str) -> Results {
  database.read(request, state => results_for(state, caller, round_id))
}

// A match is shown in whole tokens, since its millionths would say what each backer pledged. It's
// rounded up, so that 0 still means that none was earned.
fn in_whole_tokens(millionths: Match) -> Int { millionths.ceil_div(matching.million) }

// How a project's pledges became its award, step by step. It has nothing of the team's own pledges,
// since one member could subtract theirs and learn the other's.
pub data Breakdown {
  project: Int,
  name: Text,
  backers: Int,
  tokens: Int?,  // It's null for a lone backer, as it would be their pledge.
  match_before_discount: Int,
  overlap_discount: Int,
  earned: Int,
  all_matches: Int,
  grant: Int,
  share_of_pot: Int,   // This is of what the grants left, and before the cap.
  redistributed: Int,  // It's negative for a project that the cap took money from.
  award: Int,
}

Breakdown is Json {
  writes_null = true
  earned as "match"
}

fn breakdown_of(outcome: Outcome, line: Line, name: Str) -> Breakdown {
  claim shows(result, outcome, line)

  // A team that earned a match is never told that it earned none, or the other way round.
  claim (result.earned == 0) == (line.support.earned == 0)

  support = line.support
  before_discount = in_whole_tokens(support.before_discount)
  earned = in_whole_tokens(support.earned)
  Breakdown {
    project: line.project,
    name,
    backers: support.backers,
    tokens: if support.backers == 1 { none } else { support.tokens },
    match_before_discount: before_discount,
    overlap_discount: before_discount - earned,
    earned,
    all_matches: in_whole_tokens(outcome.lines.sum(other => other.support.earned)),
    grant: line.paid_grant,
    share_of_pot: line.before_cap,
    redistributed: line.award - line.paid_grant - line.before_cap,
    award: line.award,
  }
}

pub fn breakdown_for(
  state: State,
  caller: SignedIn<Text>,
  round_id: Str,
  number: Int,
) -> Breakdown {
  claim succeeds == access.may_see_breakdown(state, round_id, caller.id, number)

  // Nobody is shown the breakdown of a project that counted a pledge of theirs.
  claim if round_count.backs_from_outside(state, round_id, caller.id, number) { fails }
  claim if succeeds {
    result.project == number
      and state.outcomes.row(round_id) is some(outcome)
      and any line in outcome.lines { shows(result, outcome, line) }
  }

  // The results list this project, and only with the same award.
  claim if succeeds and results_for(state, caller, round_id) returns results {
    results.awards.any(listed => listed.project == number) and every listed in results.awards {
      if listed.project == number { listed.award == result.award }
    }
  }

  viewer = access.viewer_for(state, caller, round_id)
  project = error.found(state.projects.get((round_id, number)))
  projects.check_is_active(number, project)
  viewer.check_sees_breakdown(state, number)
  outcome = outcome_for(state, viewer)
  line = outcome.lines.first_where(line => line.project == number)
    else panic("every active project is counted")
  breakdown_of(outcome, line, project.name)
}

fn show_breakdown(
  caller: SignedIn<Text>,
  request: Request,
  round_id: Str,
  number: Int,
) -> Breakdown {
  database.read(request, state => breakdown_for(state, caller, round_id, number))
}

// The breakdown has the line's figures, with its matches rounded up, and its steps add up to the
// match and to the award.
spec fn shows(shown: Breakdown, outcome: Outcome, line: Line) -> Bool {
  shown.project == line.project
    and shown.backers == line.support.backers
    and (if shown.backers == 1 {
      shown.tokens is none
    } else {
      shown.tokens == line.support.tokens
    })
    and is_rounded_up(shown.match_before_discount, line.support.before_discount)
    and shown.match_before_discount - shown.overlap_discount == shown.earned
    and is_rounded_up(shown.earned, line.support.earned)
    and is_rounded_up(shown.all_matches, outcome.lines.sum(other => other.support.earned))
    and shown.grant == line.paid_grant
    and shown.share_of_pot == line.before_cap
    and shown.grant + shown.share_of_pot + shown.redistributed == shown.award
    and shown.award == line.award
}

spec fn is_rounded_up(tokens: Int, millionths: Int) -> Bool {
  (tokens - 1) * 1_000_000 < millionths <= tokens * 1_000_000
}
