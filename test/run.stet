// Runs the largest round that the limits allow through the built server, on real sockets and files:
// 1,000 attendees who each back all 200 projects. It starts in an empty folder, with the program's
// path in PROGRAM, a free port in PORT, and its address in URL.
import exec
import json { Json }
import settings
import tasks
import unix
import web

const attendee_count = 1000
const project_count = 200
const pot = 1_000_000_000_000
const cap = pot / 150

data Login is Json { name: Text, password: Text }
data Joined is Json { token: Text }
data NewRound is Json { name: Text, pot: Int, cap: Int, grant: Int }
data Round is Json { id: Text, status: Text }
data Entry is Json { name: Text, team: List<Text> }
data Pledge is Json { project: Int, tokens: Int }
data Pledges is Json { pledges: List<Pledge> }
data Withdrawal is Json { reason: Text }
data Project is Json { status: Text }
data Award is Json { award: Int }
data Results is Json { unspent: Int, awards: List<Award> }
data Breakdown is Json { backers: Int, grant: Int, award: Int }

// Starts the server, and waits until it says that it's ready.
fn start(memory: Setting = "2G") -> exec.Child {
  program = settings.program("PROGRAM") else panic("PROGRAM isn't set")
  options = exec.Start {
    output: :pipe,
    error: :inherit,
    overrides: exec.any_environment(),
    settings: [exec.EnvVar { name: "STET_MEMORY", value: memory }],
  }

  :started(server) = exec.start(program, options) else panic("the server didn't start")
  if Exec.stream(server, :output)?.next() is none { panic("the server didn't start") }
  server
}

fn restart(edit server: exec.Child, memory: Setting) {
  _ = exec.stop(server, :term, 10s)
  server = start(memory)
}

fn name_of(attendee: Int) -> Text { "attendee-{attendee}" }

fn sign_up(url: Url, attendee: Int) -> web.Client {
  var api = web.Client { site: web.site(url) }
  login = Login { name: name_of(attendee), password: "a long password" }
  api.auth = web.bearer_from_secret(api.post_json<Joined>("/join", json.encode(login)).token, url)
  api
}

fn issue_tokens(organizer: web.Client, round: Str, attendee: Int) -> u16? {
  put = web.Request { method: "PUT", body: :json(`{"tokens":1000}`) }
  organizer.send("/rounds/{round}/attendees/{name_of(attendee)}", put).status()
}

fn send_pledges(people: [web.Client], round: Str, pledges: List<Pledge>) {
  ballot = json.encode(Pledges { pledges })
  _ = tasks.map_index(people.size, 8, i => {
    people[i].request("/rounds/{round}/pledges", web.Request {
      method: "PUT",
      body: :json(ballot),
    }).status
  })
}

fn check(holds: Bool, what: Str) {
  if not holds { panic("expected that {what}") }
}

// Fills a round to every limit, and returns its id. The first of `people` organizes it.
fn fill_round(people: [web.Client], grant: Int = 0) -> Text {
  organizer = people[0]
  terms = NewRound { name: "Accra", pot, cap, grant }
  round = organizer.post_json<Round>("/rounds", json.encode(terms)).id
  statuses = tasks.map_index(attendee_count, 8, i => issue_tokens(organizer, round, i))
  check(statuses.all(status => status == 200), "there's room for everyone")
  check(issue_tokens(organizer, round, attendee_count) == 409, "there's no room for one more")

  for project in 0..project_count {
    team = List.filled_by(50, i => name_of((project * 5 + i) % attendee_count))
    entry = Entry { name: "ɛ".repeat(100), team }
    _ = organizer.post_json<Entry>("/rounds/{round}/projects", json.encode(entry))
  }

  pledges = List.filled_by(project_count, i => Pledge { project: i + 1, tokens: 1 + i % 9 })
  send_pledges(people[..attendee_count], round, pledges)

  for list in ["attendees", "projects", "pledges"] { _ = organizer.get("/rounds/{round}/{list}") }
  round
}

fn wait_for_count(organizer: web.Client, round: Str) {
  began = Clock.monotonic()
  while organizer.get_json<Round>("/rounds/{round}").status != "closed" {
    check(Clock.monotonic() - began < 60s, "the round is counted within a minute")
    _ = Timer.sleep(50ms)
  }

  Console.print("counted in {Clock.monotonic() - began}")
}

// Merges the first half of a full round's projects into one, and withdraws all but one of the rest.
fn check_statuses(organizer: web.Client, round: Str) {
  withdrawal = json.encode(Withdrawal { reason: "ɛ".repeat(100) })
  for number in 2..=project_count {
    _ = if number <= project_count / 2 {
      organizer.post_json<Project>("/rounds/{round}/projects/{number}/merge", `{"into":1}`)
    } else {
      organizer.post_json<Project>("/rounds/{round}/projects/{number}/withdraw", withdrawal)
    }
  }

  _ = organizer.post("/rounds/{round}/projects/{project_count}/reinstate", :empty)
  for list in ["projects", "pledges"] { _ = organizer.get("/rounds/{round}/{list}") }
  _ = organizer.post("/rounds/{round}/close", :empty)
  wait_for_count(organizer, round)

  results = organizer.get_json<Results>("/rounds/{round}/results")
  check(results.awards.map(line => line.award) == [cap, cap], "each active project gets one cap")
  breakdown = organizer.get_json<Breakdown>("/rounds/{round}/projects/1/breakdown")
  check(breakdown.backers == attendee_count - 545, "the merged teams' 545 people are left out")
}

// Counts a full round with this grant, of which each project should be `paid` so much.
fn check_grants(people: [web.Client], grant: Int, paid: Int) {
  (organizer, round) = (people[0], fill_round(people, grant))
  _ = organizer.post("/rounds/{round}/close", :empty)
  wait_for_count(organizer, round)

  awards = organizer.get_json<Results>("/rounds/{round}/results").awards.map(line => line.award)
  check(awards.sum() == pot, "the grants and the shares use up the pot")
  check(awards.all(award => paid <= award <= cap), "each award is from the grant up to the cap")
  breakdown = organizer.get_json<Breakdown>("/rounds/{round}/projects/1/breakdown")
  check(breakdown.grant == paid, "a breakdown has the grant that was paid")
}

// Opens a round in which each of `people` pledges 5 to every project, and each team is one of them.
fn fill_evenly(people: [web.Client], projects: Int) -> Text {
  organizer = people[0]
  terms = NewRound { name: "Accra", pot: 1_000_000, cap: 1_000_000, grant: 0 }
  round = organizer.post_json<Round>("/rounds", json.encode(terms)).id
  _ = tasks.map_index(people.size, 8, i => issue_tokens(organizer, round, i))
  for project in 0..projects {
    entry = Entry { name: "Solar", team: [name_of(project)] }
    _ = organizer.post_json<Entry>("/rounds/{round}/projects", json.encode(entry))
  }

  send_pledges(people, round, List.filled_by(projects, i => Pledge { project: i + 1, tokens: 5 }))
  round
}

// Only the built server has a real limit on memory. This has to run while it has no other rounds.
fn check_short_of_memory(edit server: exec.Child, people: [web.Client]) {
  organizer = people[0]
  (large, small) = (fill_evenly(people, project_count), fill_evenly(people[..3], 2))
  restart(edit server, "36M")
  _ = organizer.post("/rounds/{large}/close", :empty)
  _ = Timer.sleep(4s)
  _ = organizer.post("/rounds/{small}/close", :empty)
  wait_for_count(organizer, small)
  status = organizer.get_json<Round>("/rounds/{large}").status
  check(status == "counting", "36 MB is too little to count the largest round")

  // README.md says to allow 88 MB for one such round. Another restart should change nothing.
  limits: List<Setting> = ["88M", "2G"]
  for memory in limits {
    restart(edit server, memory)
    wait_for_count(organizer, large)
    results = organizer.get_json<Results>("/rounds/{large}/results")
    awards = results.awards.map(line => line.award)
    check(awards == List.filled(project_count, 5000) and results.unspent == 0, "it's shared evenly")
  }
}

fn main() {
  url = settings.url("URL") else panic("URL isn't set")
  var server = start()
  people = tasks.map_index(attendee_count + 1, 4, i => sign_up(url, i))
  check_short_of_memory(edit server, people[..attendee_count])

  round = fill_round(people)
  organizer = people[0]

  // The server is killed as it counts, and has to finish after a restart.
  _ = organizer.post("/rounds/{round}/close", :empty)
  _ = exec.stop(server, :kill, 0s)
  server = start()
  wait_for_count(organizer, round)

  results = organizer.get_json<Results>("/rounds/{round}/results")
  awards = results.awards.map(line => line.award)
  check(awards.size == project_count, "every project has an award")
  check(awards.sum() == pot and results.unspent == 0, "the whole pot is awarded")
  check(awards.max() == cap and awards[8] == cap, "the best supported projects are at the cap")
  check(0 < awards[0] < awards[1], "larger pledges earn more")

  breakdown = organizer.get_json<Breakdown>("/rounds/{round}/projects/1/breakdown")
  check(
    breakdown == Breakdown { backers: 950, grant: 0, award: awards[0] },
    "a team's own 50 are left out",
  )

  check_statuses(organizer, fill_round(people))
  check_grants(people, grant: cap / 4, paid: cap / 4)
  check_grants(people, grant: cap, paid: pot / project_count)

  // On Windows, :term is a kill.
  stopped = exec.stop(server, :term, 10s)
  check(stopped is :exited(0) or Process.system() is :windows, "the server stops cleanly")
}
