// The routes that enter projects in a round, say who is on their teams, and set their statuses.
import error
import json { Json }
import server/http { Created, Reply, Request, Response, SignedIn }
import server/saved_state { Tx }
import server/verbs { Verbs }
import ./access
import ./state { database, Project, ProjectStatus, State, Title }
import ./units { max_projects, ProjectNumber }

pub fn add_routes(edit router: http.Router<Text>) {
  router.read("GET /rounds/:round_id/projects", list)
  router.write("POST /rounds/:round_id/projects", enter)
  router.write("PUT /rounds/:round_id/projects/:number", correct)
  router.write("POST /rounds/:round_id/projects/:number/withdraw", withdraw)
  router.write("POST /rounds/:round_id/projects/:number/merge", merge)
  router.write("POST /rounds/:round_id/projects/:number/reinstate", reinstate)
}

pub data ProjectView is Json {
  number: Int,
  name: Text,
  team: List<Text>,
  status: Text,
  reason: Text?,
  into: Int?,
}

pub data ProjectList is Json { projects: List<ProjectView> }

fn view(state: State, round_id: Str, number: Int, project: Project) -> ProjectView {
  team = project.team.map(member_id => state.attendee_name(round_id, member_id))
  ProjectView {
    number,
    name: project.name,
    team,
    status: match project.status {
      :active => "active"
      :withdrawn(_) => "withdrawn"
      :merged(_) => "merged"
    },
    reason: if project.status is :withdrawn(reason) { reason } else { none },
    into: if project.status is :merged(into) { into } else { none },
  }
}

pub fn projects_for(state: State, caller: SignedIn<Text>, round_id: Str) -> ProjectList {
  _ = access.viewer_for(state, caller, round_id)
  rows = state.projects.all().under(round_id).to_list()
  ProjectList {
    projects: rows.map((((_, number), project)) => view(state, round_id, number, project)),
  }
}

fn list(caller: SignedIn<Text>, request: Request, round_id: Str) -> ProjectList {
  database.read(request, state => projects_for(state, caller, round_id))
}

pub type TeamNames = List<Text> where 1 <= it.size <= 50, "must have 1 to 50 names"
pub data Entry is Json { name: Title, team: TeamNames }

fn project_of(state: State, tx: Tx, round_id: Str, entry: Entry) -> Project {
  var team = List<Text>()
  for name in entry.team {
    member = tx.members.by_name(name) else fail not_an_attendee()
    if not state.attendees.has((round_id, member.id)) { fail not_an_attendee() }
    team.push_unique(member.id)
  }

  Project { name: entry.name, team }
}

fn not_an_attendee() -> error.Error {
  error.bad_request("Everyone on a team has to be an attendee.", code: "not_an_attendee")
}

pub fn save_entry(edit state: State, tx: Tx, round_id: Str, entry: Entry) -> Response {
  access.writer_for(state, tx, round_id).check_is_organizer()
  project = project_of(state, tx, round_id, entry)
  number = ProjectNumber.of(state.projects.count_under(round_id) + 1)
    else fail error.conflict("A round has at most {max_projects} projects.", code: "round_full")
  state.projects.insert((round_id, number), project)
  Created(view(state, round_id, number, project)).respond()
}

fn enter(caller: SignedIn<Text>, request: Request, round_id: Str, entry: Entry) -> Response {
  database.write(request, caller, (state, tx) => save_entry(edit state, tx, round_id, entry))
}

pub fn save_correction(
  edit state: State,
  tx: Tx,
  round_id: Str,
  number: Int,
  entry: Entry,
) -> Response {
  access.writer_for(state, tx, round_id).check_is_organizer()
  earlier = error.found(state.projects.get((round_id, number)))
  project = Project { ..project_of(state, tx, round_id, entry), status: earlier.status }
  state.projects.put((round_id, number), project)
  http.json_of(200, view(state, round_id, number, project))
}

fn correct(
  caller: SignedIn<Text>,
  request: Request,
  round_id: Str,
  number: Int,
  entry: Entry,
) -> Response {
  database.write(
    request,
    caller,
    (state, tx) => save_correction(edit state, tx, round_id, number, entry),
  )
}

// Ballots and teams are left as they are, and are read by the statuses. So a change can be undone,
// and tells the organizer nothing of the pledges.
fn save_status(
  edit state: State,
  round_id: Str,
  number: Int,
  project: Project,
  status: ProjectStatus,
) -> Response {
  changed = Project { ..project, status }
  state.projects.put((round_id, number), changed)
  http.json_of(200, view(state, round_id, number, changed))
}

pub fn check_is_active(number: Int, project: Project) {
  if project.status is not :active {
    fail error.conflict("Project {number} isn't active.", code: "not_active")
  }
}

data Withdrawal is Json { reason: Title }

pub fn save_withdrawal(
  edit state: State,
  tx: Tx,
  round_id: Str,
  number: Int,
  reason: Title,
) -> Response {
  access.writer_for(state, tx, round_id).check_is_organizer()
  project = error.found(state.projects.get((round_id, number)))
  check_is_active(number, project)
  save_status(edit state, round_id, number, project, :withdrawn(reason))
}

fn withdraw(
  caller: SignedIn<Text>,
  request: Request,
  round_id: Str,
  number: Int,
  asked: Withdrawal,
) -> Response {
  database.write(
    request,
    caller,
    (state, tx) => save_withdrawal(edit state, tx, round_id, number, asked.reason),
  )
}

data Merge is Json { into: Int }

pub fn save_merge(edit state: State, tx: Tx, round_id: Str, number: Int, into: Int) -> Response {
  access.writer_for(state, tx, round_id).check_is_organizer()
  project = error.found(state.projects.get((round_id, number)))
  target = state.projects.get((round_id, into))
    else fail error.bad_request("There's no project {into}.", code: "unknown_project")
  if into == number {
    fail error.bad_request("A project can't be merged into itself.", code: "same_project")
  }

  check_is_active(number, project)
  check_is_active(into, target)
  if state.projects.count_by(it => it.merged_into, (round_id, number)) > 0 {
    fail error.conflict(
      "Project {number} has duplicates. Reinstate them first.",
      code: "has_duplicates",
    )
  }

  save_status(edit state, round_id, number, project, :merged(into))
}

fn merge(
  caller: SignedIn<Text>,
  request: Request,
  round_id: Str,
  number: Int,
  asked: Merge,
) -> Response {
  database.write(
    request,
    caller,
    (state, tx) => save_merge(edit state, tx, round_id, number, asked.into),
  )
}

pub fn save_reinstatement(edit state: State, tx: Tx, round_id: Str, number: Int) -> Response {
  access.writer_for(state, tx, round_id).check_is_organizer()
  project = error.found(state.projects.get((round_id, number)))
  save_status(edit state, round_id, number, project, :active)
}

fn reinstate(caller: SignedIn<Text>, request: Request, round_id: Str, number: Int) -> Response {
  database.write(
    request,
    caller,
    (state, tx) => save_reinstatement(edit state, tx, round_id, number),
  )
}

// ## For proofs, which nothing calls

// Withdrawing or merging a project can always be undone, and every row is then as it was.
pub fn reinstating_undoes(
  edit state: State,
  tx: Tx,
  round_id: Str,
  number: Int,
  status: ProjectStatus,
) -> ProofOnly<Bool> fails nothing {
  claim result

  _ = match status {
    :active => return proof_only(true)
    :withdrawn(reason) => save_withdrawal(edit state, tx, round_id, number, reason)
    :merged(into) => save_merge(edit state, tx, round_id, number, into)
  } catch _ {
    return proof_only(identical(state, old state))
  }

  _ = save_reinstatement(edit state, tx, round_id, number) catch _ { return proof_only(false) }
  proof_only(
    identical(state, State { ..old state, projects: state.projects })
      and every key: (Text, Int) { state.projects.row(key) == (old state).projects.row(key) },
  )
}
