// Runs the largest round that the limits allow through the built server, on real sockets and files:
// 1,000 attendees who each back all 200 projects. It counts such rounds across restarts on little
// memory, across a kill, with merged and withdrawn projects, and with grants.
//
// It starts in an empty folder, with the program's path in PROGRAM, a free port in PORT, and its
// address in URL.
import exec
import json { Json }
import settings
import tasks
import unix
import web

const attendee_count = 1000
const project_count = 200
const pot = 1_000_000_000_000
const cap = pot / 150

data Login is Json { name: Text, password: Text }
data Joined is Json { token: Text }
data NewRound is Json { name: Text, pot: Int, cap: Int, grant: Int }
data Round is Json { id: Text, status: Text }
data Entry is Json { name: Text, team: List<Text> }
data Pledge is Json { project: Int, tokens: Int }
data Pledges is Json { pledges: List<Pledge> }
data Withdrawal is Json { reason: Text }
data Project is Json { status: Text }
data Award is Json { award: Int }
data Results is Json { unspent: Int, awards: List<Award> }
data Breakdown is Json { backers: Int, grant: Int, award: Int }

fn Results.amounts(self) -> List<Int> { @awards.map(line => line.award) }

fn check(holds: Bool, what: Str) {
  if not holds { panic("expected that {what}") }
}

// ## The server

// Starts the server, and waits until it says that it's ready.
fn start(memory: Setting = "2G") -> exec.Child {
  program = settings.program("PROGRAM") else panic("PROGRAM isn't set")
  options = exec.Start {
    output: :pipe,
    error: :inherit,
    overrides: exec.any_environment(),
    settings: [exec.EnvVar { name: "STET_MEMORY", value: memory }],
  }

  :started(server) = exec.start(program, options) else panic("the server didn't start")
  if Exec.stream(server, :output)?.next() is none { panic("the server didn't start") }
  server
}

fn restart(edit server: exec.Child, memory: Setting) {
  _ = exec.stop(server, :term, 10s)
  server = start(memory)
}

// ## Setting up a round

fn name_of(attendee: Int) -> Text { "attendee-{attendee}" }

fn sign_up(url: Url, attendee: Int) -> web.Client {
  var api = web.Client { site: web.site(url) }
  login = Login { name: name_of(attendee), password: "a long password" }
  api.auth = web.bearer_from_secret(api.post_json<Joined>("/join", json.encode(login)).token, url)
  api
}

fn issue_tokens(organizer: web.Client, round_id: Str, attendee: Int) -> u16? {
  put = web.Request { method: "PUT", body: :json(`{"tokens":1000}`) }
  organizer.send("/rounds/{round_id}/attendees/{name_of(attendee)}", put).status()
}

// Opens a round in which all of `people` make the same pledges, and returns its id. The first of
// them organizes it.
fn set_up_round(
  people: [web.Client],
  terms: NewRound,
  entries: [Entry],
  pledges: [Pledge],
) -> Text {
  organizer = people[0]
  round_id = organizer.post_json<Round>("/rounds", json.encode(terms)).id
  statuses = tasks.map_index(people.size, 8, i => issue_tokens(organizer, round_id, i))
  check(statuses.all(status => status == 200), "there's room for everyone")
  for entry in entries {
    _ = organizer.post_json<Entry>("/rounds/{round_id}/projects", json.encode(entry))
  }

  ballot = json.encode(Pledges { pledges })
  _ = tasks.map_index(people.size, 8, i => {
    put = web.Request { method: "PUT", body: :json(ballot) }
    people[i].request("/rounds/{round_id}/pledges", put).status
  })

  round_id
}

// Sets up a round that's at every limit.
fn largest_round(people: [web.Client], grant: Int = 0) -> Text {
  entries = List.filled_by(project_count, project => Entry {
    name: "ɛ".repeat(100),
    team: List.filled_by(50, i => name_of((project * 5 + i) % attendee_count)),
  })

  pledges = List.filled_by(project_count, i => Pledge { project: i + 1, tokens: 1 + i % 9 })
  round_id = set_up_round(people, NewRound { name: "Accra", pot, cap, grant }, entries, pledges)

  organizer = people[0]
  check(issue_tokens(organizer, round_id, attendee_count) == 409, "there's no room for one more")
  for list in ["attendees", "projects", "pledges"] {
    _ = organizer.get("/rounds/{round_id}/{list}")
  }

  round_id
}

// Sets up a round with teams of one, in which each of `people` pledges 5 to every project.
fn evenly_backed_round(people: [web.Client], projects: Int) -> Text {
  terms = NewRound { name: "Accra", pot: 1_000_000, cap: 1_000_000, grant: 0 }
  entries = List.filled_by(projects, i => Entry { name: "Solar", team: [name_of(i)] })
  pledges = List.filled_by(projects, i => Pledge { project: i + 1, tokens: 5 })
  set_up_round(people, terms, entries, pledges)
}

// ## Counting it

fn close(organizer: web.Client, round_id: Str) {
  _ = organizer.post("/rounds/{round_id}/close", :empty)
}

fn wait_for_results(organizer: web.Client, round_id: Str) -> Results {
  began = Clock.monotonic()
  while status_of(organizer, round_id) != "closed" {
    check(Clock.monotonic() - began < 60s, "the round is counted within a minute")
    _ = Timer.sleep(50ms)
  }

  Console.print("counted in {Clock.monotonic() - began}")
  organizer.get_json<Results>("/rounds/{round_id}/results")
}

fn close_and_count(organizer: web.Client, round_id: Str) -> Results {
  close(organizer, round_id)
  wait_for_results(organizer, round_id)
}

fn status_of(organizer: web.Client, round_id: Str) -> Text {
  organizer.get_json<Round>("/rounds/{round_id}").status
}

fn first_breakdown(organizer: web.Client, round_id: Str) -> Breakdown {
  organizer.get_json<Breakdown>("/rounds/{round_id}/projects/1/breakdown")
}

// ## Scenarios

// Only the built server has a real limit on memory. This has to run while it has no other rounds.
fn check_short_of_memory(edit server: exec.Child, people: [web.Client]) {
  organizer = people[0]
  (large, small) = (evenly_backed_round(people, project_count), evenly_backed_round(people[..3], 2))
  restart(edit server, "36M")
  close(organizer, large)
  _ = Timer.sleep(4s)
  _ = close_and_count(organizer, small)
  check(status_of(organizer, large) == "counting", "36 MB is too little to count the largest round")

  // README.md says to allow 88 MB for one such round. Another restart should change nothing.
  limits: List<Setting> = ["88M", "2G"]
  for memory in limits {
    restart(edit server, memory)
    results = wait_for_results(organizer, large)
    is_even = results.amounts() == List.filled(project_count, 5000)
    check(is_even and results.unspent == 0, "it's shared evenly")
  }
}

// The server is killed as it counts, and has to finish after a restart.
fn check_kill_while_counting(edit server: exec.Child, people: [web.Client]) {
  (organizer, round_id) = (people[0], largest_round(people))
  close(organizer, round_id)
  _ = exec.stop(server, :kill, 0s)
  server = start()

  results = wait_for_results(organizer, round_id)
  awards = results.amounts()
  check(awards.size == project_count, "every project has an award")
  check(awards.sum() == pot and results.unspent == 0, "the whole pot is awarded")
  check(awards.max() == cap and awards[8] == cap, "the best supported projects are at the cap")
  check(0 < awards[0] < awards[1], "larger pledges earn more")
  check(
    first_breakdown(organizer, round_id) == Breakdown { backers: 950, grant: 0, award: awards[0] },
    "a team's own 50 are left out",
  )
}

// Merges the first half of the projects into one, and withdraws all but one of the rest.
fn check_statuses(people: [web.Client]) {
  (organizer, round_id) = (people[0], largest_round(people))
  withdrawal = json.encode(Withdrawal { reason: "ɛ".repeat(100) })
  for number in 2..=project_count {
    _ = if number <= project_count / 2 {
      organizer.post_json<Project>("/rounds/{round_id}/projects/{number}/merge", `{"into":1}`)
    } else {
      organizer.post_json<Project>("/rounds/{round_id}/projects/{number}/withdraw", withdrawal)
    }
  }

  _ = organizer.post("/rounds/{round_id}/projects/{project_count}/reinstate", :empty)
  for list in ["projects", "pledges"] { _ = organizer.get("/rounds/{round_id}/{list}") }

  awards = close_and_count(organizer, round_id).amounts()
  check(awards == [cap, cap], "each active project gets one cap")
  backers = first_breakdown(organizer, round_id).backers
  check(backers == attendee_count - 545, "the merged teams' 545 people are left out")
}

fn check_grants(people: [web.Client], grant: Int, paid_grant: Int) {
  (organizer, round_id) = (people[0], largest_round(people, grant))
  awards = close_and_count(organizer, round_id).amounts()
  check(awards.sum() == pot, "the grants and the shares use up the pot")
  check(awards.all(award => paid_grant <= award <= cap), "each award is from the grant to the cap")
  shown = first_breakdown(organizer, round_id).grant
  check(shown == paid_grant, "a breakdown has the grant that was paid")
}

fn main() {
  url = settings.url("URL") else panic("URL isn't set")
  var server = start()

  // One more member signs up than a round has room for.
  members = tasks.map_index(attendee_count + 1, 4, i => sign_up(url, i))
  people = members[..attendee_count]

  check_short_of_memory(edit server, people)
  check_kill_while_counting(edit server, people)
  check_statuses(people)
  check_grants(people, grant: cap / 4, paid_grant: cap / 4)
  check_grants(people, grant: cap, paid_grant: pot / project_count)

  // On Windows, :term is a kill.
  stopped = exec.stop(server, :term, 10s)
  check(stopped is :exited(0) or Process.system() is :windows, "the server stops cleanly")
}
