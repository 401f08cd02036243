// The requests that the scenes send, and the ways that they read the replies.
import json
import server/scenarios { anonymous, as_user, becomes_true, Reply, TestClient }
import /src/model { Pledged }

// ## Members

pub fn post_join(name: Str) -> Reply {
  login = json.object().put("name", name).put("password", "{name} password")
  anonymous().post("/join", login.finish())
}

pub fn sign_up(name: Str) -> TestClient { as_user(name).with_login(post_join(name)) }

// `name` may be spelled differently from the one that they joined by.
pub fn post_login(name: Str, joined_as: Str) -> Reply {
  anonymous().post("/login", "name={name}&password={joined_as}+password", :form)
}

pub fn log_in(name: Str) -> TestClient { as_user(name).with_login(post_login(name, name)) }

// An empty key sends no header.
pub fn with_organizer_key(member: TestClient, key: Str) -> TestClient {
  member.with_header("organizer-key", key)
}

pub fn with_idempotency_key(member: TestClient, key: Str) -> TestClient {
  member.with_header("idempotency-key", key)
}

// ## Opening a round

data Terms is json.Json { name: Text, pot: Int, cap: Int, grant: Int? }

pub fn post_round(organizer: TestClient, pot: Int, cap: Int, grant: Int? = none) -> Reply {
  terms = Terms { name: "{organizer.name}'s round", pot, cap, grant }
  organizer.post("/rounds", json.encode(terms))
}

// A round that a test has opened. A method that's given no client sends its request as `actor`, who
// is the organizer unless `acting_as` chose someone else.
pub data Hackathon { organizer: TestClient, actor: TestClient, path: Text }

pub fn Hackathon.new(organizer: TestClient, round_id: Str) -> Hackathon {
  Hackathon { organizer, actor: organizer, path: "/rounds/{round_id}" }
}

pub fn Hackathon.acting_as(self, actor: TestClient) -> Hackathon { Hackathon { ..self, actor } }

pub fn open_round(
  organizer: TestClient,
  pot: Int = 1000,
  cap: Int = 1000,
  grant: Int? = none,
) -> Hackathon {
  Hackathon(organizer, post_round(organizer, pot, cap, grant).text_at("id"))
}

pub fn Hackathon.status(self) -> Text { @actor.get(@path).text_at("status") }

// ## Attendees

pub fn Hackathon.issue(self, name: Str, tokens: Int) -> Reply {
  @actor.put("{@path}/attendees/{name}", json.object().put("tokens", tokens).finish())
}

// Signs someone up, and lets them in.
pub fn Hackathon.admit(self, name: Str, tokens: Int = 100) -> TestClient {
  attendee = sign_up(name)
  expect @issue(name, tokens).status() == 200
  attendee
}

pub fn Hackathon.take_back(self, name: Str) -> Reply {
  @actor.delete("{@path}/attendees/{name}/tokens")
}

// ## Projects

pub fn Hackathon.enter(self, name: Str, team: List<Text>) -> Reply {
  @actor.post("{@path}/projects", json.object().put("name", name).put("team", team).finish())
}

pub fn Hackathon.correct(self, number: Int, name: Str, team: List<Text>) -> Reply {
  entry = json.object().put("name", name).put("team", team)
  @actor.put("{@path}/projects/{number}", entry.finish())
}

pub fn Hackathon.withdraw(self, number: Int, reason: Str = "Built before the weekend") -> Reply {
  @actor.post("{@path}/projects/{number}/withdraw", json.object().put("reason", reason).finish())
}

pub fn Hackathon.merge(self, number: Int, into: Int) -> Reply {
  @actor.post("{@path}/projects/{number}/merge", json.object().put("into", into).finish())
}

pub fn Hackathon.reinstate(self, number: Int) -> Reply {
  @actor.post("{@path}/projects/{number}/reinstate", "")
}

// Sends a request to each route that sets a status.
pub fn Hackathon.change_statuses_and_back(self) {
  _ = (@withdraw(1, "{@actor.name}'s reason"), @reinstate(1), @merge(1, 2), @reinstate(1))
}

pub fn Hackathon.projects(self, asker: TestClient) -> Reply { asker.get("{@path}/projects") }

pub fn statuses_in(listed: Reply) -> List<Text> {
  List.filled_by(listed.int_at("projects.size"), i => listed.text_at("projects.{i}.status"))
}

// ## Pledges

// Each pledge is a project's number and the tokens for it.
pub fn Hackathon.pledge(self, backer: TestClient, pledges: [(Int, Int)]) -> Reply {
  listed = pledges.map(((project, tokens)) => Pledged { project, tokens })
  backer.put("{@path}/pledges", json.object().put("pledges", listed).finish())
}

pub fn Hackathon.ballot(self, backer: TestClient) -> Reply { backer.get("{@path}/pledges") }

fn pledges_in(ballot: Reply, list: Str) -> List<(Int, Int)> {
  json.decode<List<Pledged>>(ballot.json_at(list)).map(pledge => (pledge.project, pledge.tokens))
}

pub fn check_ballot(shown: Reply, left: Int, pledges: [(Int, Int)], suspended: [(Int, Int)] = []) {
  expect shown.status() == 200 and shown.int_at("left") == left
  expect pledges_in(shown, "pledges") == pledges and pledges_in(shown, "suspended") == suspended
}

// ## Closing and results

pub fn Hackathon.close(self) -> Reply { @actor.post("{@path}/close", "") }

pub fn Hackathon.results_now(self, asker: TestClient) -> Reply { asker.get("{@path}/results") }

// Waits for the count, and returns the results.
pub fn Hackathon.results(self) -> Reply {
  expect becomes_true(15m, () => @status() == "closed")
  @results_now(@actor)
}

pub fn awards_in(results: Reply) -> List<Int> {
  List.filled_by(results.int_at("awards.size"), i => results.int_at("awards.{i}.award"))
}

// Closes the round, and returns each listed project's number and award.
pub fn Hackathon.close_and_count(self) -> List<(Int, Int)> {
  expect @close().status() == 202
  results = @results()
  awards = awards_in(results)
  List.filled_by(awards.size, i => (results.int_at("awards.{i}.project"), awards[i]))
}

pub fn Hackathon.breakdown(self, asker: TestClient, number: Int) -> Reply {
  asker.get("{@path}/projects/{number}/breakdown")
}

// Returns a breakdown's steps from the grant to the award.
pub fn Hackathon.payout(self, number: Int) -> List<Int> {
  shown = @breakdown(@actor, number)
  ["grant", "share_of_pot", "redistributed", "award"].map(name => shown.int_at(name))
}

// ## Refusals

// Returns a refusal's status and code, as in "409 round_closed".
pub fn refusal(reply: Reply) -> Text { "{reply.status()} {reply.text_at("error")}" }
