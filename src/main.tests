// These tests run the real server on a simulated network, disk and clock.
import runtime
import sim
import tasks
import server/access_test { Customer }
import server/jobs
import server/request_search
import server/scenarios { kill, start, TestClient, wait }
import ./model { Model, Person }
import ./scenes/helpers {
  awards_in, check_ballot, Hackathon, log_in, open_round, post_round, refusal, sign_up,
}
import ./scenes/samples { round_with_projects, Trial, trial_with_one_team, Weekend, weekend }

pub fn with_server(scenario: fn()) { scenarios.run(main, scenario) }

pub fn with_custom_server(
  autostart: Bool = true,
  settings: [Str] = [],
  files: [(Str, [u8])] = [],
  scenario: fn(),
) {
  scenarios.run(main, autostart: autostart, settings: settings, files: files, scenario)
}

// ## Results

test "closing shares the pot, and every attendee sees the awards" with scenarios {
  with_server(() => {
    Weekend { round, ama, .. } = weekend()
    expect refusal(round.results_now(round.organizer)) == "409 round_open"
    expect round.close().text_at("status") == "counting"

    results = round.results()
    expect awards_in(results) == [100_000, 25_000, 0] and results.int_at("unspent") == 0
    expect results.json_at("awards.1") == `{"project":2,"name":"Trotro","award":25000}`

    kill()
    start([])
    expect round.results_now(ama).body == results.body
    expect round.results_now(sign_up("stranger")).status() == 404
  })
}

test "the count goes by the teams and the tokens as they are at closing" with scenarios {
  with_server(() => {
    round = weekend().round
    expect round.correct(2, "Trotro", ["kofi", "esi"]).status() == 200
    expect round.take_back("ama").status() == 204
    expect round.correct(3, "Clinic", ["yaw"]).status() == 200
    _ = round.close()
    results = round.results()
    expect awards_in(results) == [100_000, 0, 0] and results.int_at("unspent") == 25_000
  })
}

test "a round's count leaves out its attendees' pledges in another round" with scenarios {
  with_server(() => {
    Weekend { round, ama, kofi, .. } = weekend()
    other = open_round(round.organizer)
    _ = (other.issue("ama", 9), other.issue("kofi", 9), other.enter("Solar", ["org"]))
    expect other.pledge(kofi, [(1, 9)]).status() == 200 and other.ballot(ama).int_at("left") == 9
    _ = other.close()
    expect awards_in(other.results()) == [0]
  })
}

test "a pledge that races with closing is either counted or refused" with scenarios {
  with_server(() => {
    round = round_with_projects()
    (ama, kofi) = (round.admit("ama"), round.admit("kofi"))
    _ = round.pledge(ama, [(1, 4)])
    statuses = simulate(only: [], () => tasks.map_index(3, i => {
      if i == 0 { round.pledge(kofi, [(1, 4)]).status() } else { round.close().status() }
    }))

    expect statuses[1..].sorted() == [202, 409]
    expect (statuses[0], awards_in(round.results())[0]) is (200, 1000) | (409, 0)
  })
}

// This runs many times, each with a crash, a power loss or a disk fault at a different point.
test "whatever fails, a round that has closed gets counted" with scenarios {
  with_server(() => {
    round = weekend().round
    reply = simulate(() => {
      closing = round.close()
      wait(5s)
      closing
    })

    if reply.end is not :status(202) { _ = round.close() }
    expect awards_in(round.results()) == [100_000, 25_000, 0]
  })
}

// ## Counting while memory is short

// A scene's process has no memory limit, so this server sets one on each count. That leaves room
// for a round from `open_small`, but not for one from `open_large`.
fn serve_short_of_memory(retries: jobs.Options) {
  options = jobs.Options { ..retries, limits: tasks.Limits { memory: 20_000 } }
  with saved_state.Store = database.open(),
      settings.Given = settings.give(organizer_key.from_settings()) {
    http.serve("127.0.0.1", scenarios.port, http.Config {}, sign_in, http.coded_errors, router => {
      accounts.add_routes(edit router)
      rounds.add_routes(edit router)
      results.add_routes(edit router)
      counting.add_worker(edit router, options)
    }, store: database.upkeep())
  }
}

// Earlier builds gave up on a count after 3 days, and forgot it after 30 more, as these do.
const earlier_retries = jobs.Options { give_up: :after(72h), keep_given_up_for: 720h }

type Server = roomy | short | short_and_giving_up

fn chosen_server() -> u8 {
  retries = match Server.from_name(Env.get("SERVER") else "") {
    some(:roomy) | none => return main()
    some(:short) => counting.retries
    some(:short_and_giving_up) => earlier_retries
  }

  serve_short_of_memory(retries) catch _ { return 1 }
  0
}

fn with_choice_of_server(scenario: fn()) {
  sim.allow_panics(1000)  // A count that runs out of memory is stopped as if it had panicked.
  scenarios.run(chosen_server, scenario)
}

fn restart_as(server: Server) { start(["SERVER={server.name}"]) }

fn sign_up_backers() -> List<TestClient> { List.filled_by(20, i => sign_up("backer{i}")) }

// Opens a round with a pot of 1,000,000, in which everyone pledges 5 to every project.
fn open_evenly_backed(organizer: TestClient, backers: [TestClient], projects: Int) -> Hackathon {
  round = open_round(organizer, 1_000_000, 1_000_000)
  for _ in 0..projects {
    expect round.enter("Solar", [organizer.name]).status() == 201
  }

  for backer in backers {
    expect round.issue(backer.name, 1000).status() == 200
    expect round.pledge(backer, List.filled_by(projects, i => (i + 1, 5))).status() == 200
  }

  round
}

fn open_large(organizer: TestClient, backers: [TestClient]) -> Hackathon {
  open_evenly_backed(organizer, backers, projects: 20)
}

fn open_small(organizer: TestClient, backers: [TestClient]) -> Hackathon {
  open_evenly_backed(organizer, backers[..2], projects: 2)
}

// A session lasts 30 days.
fn Hackathon.with_new_session(self) -> Hackathon { @acting_as(log_in(@actor.name)) }

fn Hackathon.check_is_shared_evenly(self, projects: Int) {
  results = @results_now(@actor)
  expect @status() == "closed" and results.int_at("unspent") == 0
  expect awards_in(results) == List.filled(projects, 1_000_000 / projects)
}

test "a count that has failed for four days is still tried, and is done after a restart"
    with scenarios {
  with_choice_of_server(() => {
    round = open_evenly_backed(sign_up("org"), sign_up_backers(), projects: 200)
    restart_as(:short)
    expect round.close().status() == 202
    wait(96h)

    since = scenarios.checkpoint()
    wait(1h)
    expect since.was_logged("it will be retried: it ran out of memory")
    expect round.status() == "counting" and refusal(round.close()) == "409 round_closed"
    for reply in [round.results_now(round.organizer), round.breakdown(round.organizer, 1)] {
      expect refusal(reply) == "409 counting"
      expect reply.text_at("message")
        == "The round is being counted. Try again in a moment. "
          + "If it lasts, the operator should restart the service with more memory."
    }

    for _ in 0..2 {
      restart_as(:roomy)
      wait(1m)
      round.check_is_shared_evenly(projects: 200)
    }
  })
}

test "a round that an earlier build gave up on is counted unasked" with scenarios {
  with_choice_of_server(() => {
    (org, backers) = (sign_up("org"), sign_up_backers())
    (counted, open, lost) =
      (open_small(org, backers), open_small(org, backers), open_large(org, backers))
    _ = counted.close()
    shown = [counted.results().body, counted.breakdown(org, 1).body]

    restart_as(:short_and_giving_up)
    since = scenarios.checkpoint()
    expect lost.close().status() == 202
    wait(24h * each(4, 40))
    expect since.was_logged("gave up on")

    restart_as(:roomy)
    wait(1m)
    expect scenarios.stored_rows("outcomes").size == 2

    lost.with_new_session().check_is_shared_evenly(projects: 20)
    again = counted.with_new_session()
    expect [again.results().body, again.breakdown(again.actor, 1).body] == shown
    expect open.with_new_session().status() == "open"
  })
}

// Each of two runs of the server closes rounds that it can't count, and is cut off after a while.
// That leaves counts that are untried, waiting, given up or forgotten, and one organizer has two.
test "whatever came before, a start with enough memory counts just the closed rounds, once"
    with scenarios {
  set_time_limit(5m)
  with_choice_of_server(() => {
    (org, kofi, backers) = (sign_up("org"), sign_up("kofi"), sign_up_backers())
    closed = [org, kofi, org].map(organizer => open_large(organizer, backers))
    open = open_small(org, backers)
    for closing in [closed[..2], closed[2..]] {
      (server, pause) = each(
        (Server.short, 0s),
        (Server.short, 96h),
        (Server.short_and_giving_up, 96h),
        (Server.short_and_giving_up, 960h),
      )
      restart_as(server)
      for round in closing { expect round.with_new_session().close().status() == 202 }
      wait(pause, jumps: 10)
      scenarios.power_loss()
    }

    since = scenarios.checkpoint()
    restart_as(:roomy)
    wait(1m)
    expect scenarios.stored_rows("outcomes").size == closed.size
    for round in closed {
      round.with_new_session().check_is_shared_evenly(projects: 20)
    }

    expect open.with_new_session().status() == "open"

    // A second count would fail to be saved, and its job would stay.
    expect not since.was_logged("failed") and scenarios.stored_rows("kit_jobs").is_empty()
  })
}

test "rounds that can't be counted yet hold up no other" with scenarios {
  set_time_limit(2m)
  with_choice_of_server(() => {
    (org, backers) = (sign_up("org"), sign_up_backers())
    (large, small) = (
      List.filled_by(10, _ => open_large(org, backers)),
      List.filled_by(3, _ => open_small(org, backers)),
    )
    restart_as(:short)
    for round in large { expect round.close().status() == 202 }
    for at, pause in [0s, 1m, 96h] {
      wait(pause, jumps: 10)
      expect small[at].close().status() == 202
      wait(1s)
      small[at].check_is_shared_evenly(projects: 2)
    }

    expect large.all(round => round.status() == "counting")
  })
}

test "a round that's found at a start on a full store is counted once there's room" with scenarios {
  with_choice_of_server(() => {
    round = open_large(sign_up("org"), sign_up_backers())
    restart_as(:short_and_giving_up)
    expect round.close().status() == 202
    wait(24h * each(4, 40), jumps: 10)
    again = round.with_new_session()

    runtime.simulate_memory_shortage(true)
    restart_as(:roomy)
    expect post_round(again.actor, 1, 1).status() == 507
    wait(96h, jumps: 10)
    expect again.status() == "counting"

    runtime.simulate_memory_shortage(false)
    wait(61s)
    again.check_is_shared_evenly(projects: 20)
  })
}

// ## Grants

test "a round's grant is shown with its cap, outlasts a crash, and is paid first" with scenarios {
  with_server(() => {
    Trial { round, esi, .. } = trial_with_one_team(grant: 100)
    expect post_round(round.organizer, 1000, 700, grant: 100).int_at("grant") == 100

    kill()
    start([])
    expect esi.get(round.path).int_at("grant") == 100
    expect esi.get("/rounds").int_at("rounds.0.grant") == 100
    expect round.close().int_at("grant") == 100

    results = round.results()
    expect results.int_at("grant") == 100 and results.int_at("unspent") == 0
    expect awards_in(results) == [211, 321, 468]
    expect round.breakdown(round.organizer, 1).body
      == `{"project":1,"name":"Solar","backers":2,"tokens":13,`
        + `"match_before_discount":6,"overlap_discount":3,"match":3,`
        + `"all_matches":19,"grant":100,"share_of_pot":111,"redistributed":0,"award":211}`
  })
}

test "the grant counts toward the cap" with scenarios {
  with_server(() => {
    round = trial_with_one_team(cap: 400, grant: 100).round
    expect round.close_and_count() == [(1, 233), (2, 367), (3, 400)]
    expect round.payout(1) == [100, 111, 22, 233] and round.payout(3) == [100, 368, -68, 400]
  })
}

test "a grant that equals the cap leaves the rest unspent" with scenarios {
  with_server(() => {
    round = trial_with_one_team(cap: 300, grant: 300).round
    expect round.close_and_count() == [(1, 300), (2, 300), (3, 300)]
    expect round.results().int_at("unspent") == 100 and round.payout(3) == [300, 53, -53, 300]
  })
}

test "a lone backer earns no grant" with scenarios {
  with_server(() => {
    Trial { round, ama, .. } = trial_with_one_team(cap: 1000, grant: 100)
    expect round.pledge(ama, []).status() == 200
    expect round.close_and_count() == [(1, 285), (2, 0), (3, 715)]
    expect round.payout(2) == [0, 0, 0, 0]
  })
}

test "with no match, no grant is paid" with scenarios {
  with_server(() => {
    Trial { round, ama, yaw, .. } = trial_with_one_team(cap: 1000, grant: 100)
    for backer in [ama, yaw] { expect round.pledge(backer, []).status() == 200 }
    expect round.close_and_count() == [(1, 0), (2, 0), (3, 0)]
    expect round.results().int_at("unspent") == 1000
  })
}

test "a project and its duplicate get one grant between them" with scenarios {
  with_server(() => {
    round = trial_with_one_team(cap: 1000, grant: 100).round
    expect round.merge(3, into: 1).status() == 200
    expect round.close_and_count() == [(1, 754), (2, 246)]
    expect round.payout(1) == [100, 654, 0, 754]
  })
}

test "a withdrawn project gets no grant" with scenarios {
  with_server(() => {
    round = trial_with_one_team(cap: 1000, grant: 100).round
    expect round.withdraw(1).status() == 200
    expect round.close_and_count() == [(2, 285), (3, 715)]
  })
}

test "a round whose pot can't cover its grants closes, and its breakdowns show the cut"
    with scenarios {
  with_server(() => {
    (cap, grant) = each((700, 400), (5000, 5000))
    round = trial_with_one_team(cap, grant).round
    expect round.close_and_count() == [(1, 333), (2, 333), (3, 334)]
    expect round.results().int_at("grant") == grant and round.results().int_at("unspent") == 0
    expect round.payout(1) == [333, 0, 0, 333] and round.payout(3) == [333, 1, 0, 334]
  })
}

test "a grant is a whole sum from 0 up to the cap" with scenarios {
  with_server(() => {
    kofi = trial_with_one_team().round.organizer
    before = kofi.get("/rounds").body
    for bad in ["-1", "701", "1.5", `"100"`, "null", "true", "99999999999999999999"] {
      terms = `{"name":"Accra","pot":1000,"cap":700,"grant":` + bad + "}"
      expect refusal(kofi.post("/rounds", terms)) == "400 bad_request"
    }

    expect kofi.get("/rounds").body == before
  })
}

test "a grant of 0, or none, leaves the awards as they were" with scenarios {
  with_server(() => {
    Trial { round, esi, .. } = trial_with_one_team(grant: each(some(0), none))
    expect esi.get(round.path).int_at("grant") == 0
    expect round.close_and_count() == [(1, 158), (2, 316), (3, 526)]
    expect round.results().int_at("grant") == 0
  })
}

// ## Against a plain model

// The numbers are small, so that matches tie and budgets are met exactly.
type FewTokens = Int where 0 <= it <= 4
type SmallPledge = Int where 1 <= it <= 8
type Budget = Int where 8 <= it <= 16
type EarlyProject = Int where 1 <= it <= 4
type SmallMoney = Int where 1 <= it <= 1000
type PercentOfCap = Int where 0 <= it <= 100
type FewPledges = List<(EarlyProject, SmallPledge)> where it.size <= 3

// How a round begins: the team of each of three projects, and what each person pledges to them.
data Opening {
  pot: SmallMoney,
  cap: SmallMoney,
  grant_percent: PercentOfCap?,
  teams: [Person; 3],
  pledges: [[FewTokens; 3]; 5],
}

type StatusChange =
  | withdraw(EarlyProject)
  | merge(EarlyProject, into: EarlyProject)
  | reinstate(EarlyProject)

type Action =
  | issue(Person, Budget)
  | take_back(Person)
  | enter(Person)
  | correct(EarlyProject, Person, Person)
  | change_status(StatusChange)
  | pledge(Person, FewPledges)
  | close

type WhichRound = Int where 0 <= it <= 1
type Actions = List<(WhichRound, Action)> where it.size <= 12

// A round on the server, and the same round in the model.
data Twin { round: Hackathon, model: Model, clients: List<TestClient> }

fn Twin.open(clients: [TestClient], opening: Opening) -> Twin {
  Opening { pot, cap, teams, pledges, .. } = opening
  grant = opening.grant_percent.map(percent => cap * percent / 100)
  round = open_round(clients[Int(Person.org)], pot, cap, grant)
  var twin = Twin { round, model: Model { pot, cap, grant: grant else 0 }, clients: copy clients }
  for person in Person.all { twin.act(:issue(person, 12)) }
  for member in teams { twin.act(:enter(member)) }
  for person in Person.all {
    var listed = List<(EarlyProject, SmallPledge)>()
    for at, tokens in pledges[Int(person)] {
      if tokens > 0 { listed.push((at + 1, tokens)) }
    }

    twin.act(:pledge(person, listed))
  }

  twin
}

fn Twin.act(edit self, action: Action) {
  (reply, status) = match action {
    :issue(person, tokens) => (@round.issue(person.name, tokens), @model.issue(person, tokens))
    :take_back(person) => (@round.take_back(person.name), @model.take_back(person))
    :enter(member) => (@round.enter("Solar", [member.name]), @model.enter([member]))
    :correct(project, a, b) =>
      (@round.correct(project, "Solar", [a.name, b.name]), @model.correct(project, [a, b]))
    :change_status(:withdraw(project)) => (@round.withdraw(project), @model.withdraw(project))
    :change_status(:merge(project, into)) =>
      (@round.merge(project, into), @model.merge(project, into))
    :change_status(:reinstate(project)) => (@round.reinstate(project), @model.reinstate(project))
    :pledge(person, drawn) => {
      listed: List<(Int, Int)> = drawn.map(((project, tokens)) => (Int(project), Int(tokens)))
      (@round.pledge(@clients[Int(person)], listed), @model.pledge(person, listed))
    }
    :close => (@round.close(), @model.close())
  }

  expect reply.status() == status
}

fn Twin.compare_ballots(self) {
  for person in Person.all {
    saved = @model.ballot(person).map(pledge => (pledge.project, pledge.tokens))
    pledges = saved.filter(pledge => not @model.is_suspended(pledge.0))
    suspended = saved.filter(pledge => @model.is_suspended(pledge.0))
    left = @model.issued[person] - pledges.sum(pledge => pledge.1)
    check_ballot(@round.ballot(@clients[Int(person)]), left, pledges, suspended)
  }
}

fn Twin.compare_after_closing(self) {
  (results, plain) = (@round.results(), @model.entered_once())
  expect awards_in(results) == plain.awards()
  expect results.int_at("unspent") == plain.pot - plain.awards().sum()
  active = @model.projects().filter(project => @model.is_active(project))
  for at, project in active { expect results.int_at("awards.{at}.project") == project }

  @compare_ballots()
  for person in Person.all {
    for project in @model.projects() {
      shown = @round.breakdown(@clients[Int(person)], project)
      match active.find(project) {
        some(at) if @model.sees_breakdown(person, project) => {
          expect shown.int_at("project") == project
          for (name, figure) in plain.breakdown(at + 1) { expect shown.json_at(name) == figure }
        }
        some(_) => { expect shown.status() == 403 }
        none => { expect refusal(shown) == "409 not_active" }
      }
    }
  }
}

test "two rounds of the same people come out as a plain model's do" (
  openings: [Opening; 2],
  actions: Actions,
) with scenarios {
  with_server(() => {
    clients = Person.all.map(person => sign_up(person.name))
    var twins = openings.map(opening => Twin.open(clients, opening))
    for (which, action) in actions { twins[which].act(action) }
    for edit twin in twins { twin.act(:close) }

    kill()
    start([])
    for twin in twins { twin.compare_after_closing() }
  })
}

test "a grant that leaves no room under the cap agrees with the model" with scenarios {
  with_server(() => {
    clients = Person.all.map(person => sign_up(person.name))
    var twin = Twin.open(clients, Opening {
      pot: 2,
      cap: 1,
      grant_percent: 100,
      teams: [:org, :org, :org],
      pledges: [[0, 0, 0], [0, 0, 0], [0, 0, 0], [0, 1, 0], [0, 1, 0]],
    })

    twin.act(:close)
    twin.compare_after_closing()
    expect awards_in(twin.round.results()) == [0, 1, 0]
  })
}

// Generated actions seldom give a project several duplicates, or withdraw one that has any.
test "every way to merge three projects and withdraw one agrees with the model" with scenarios {
  with_server(() => {
    clients = Person.all.map(person => sign_up(person.name))
    var twin = Twin.open(clients, Opening {
      pot: 1000,
      cap: 700,
      grant_percent: each(none, some(50)),  // The pot covers two such grants, but not three.
      teams: [:ama, :kofi, :esi],
      pledges: [[1, 0, 2], [4, 3, 1], [2, 4, 0], [3, 1, 4], [1, 2, 3]],
    })

    for project in 1..=3 {
      twin.act(:change_status(:merge(project, into: each(1, 2, 3))))
    }

    twin.act(:change_status(:withdraw(each(1, 2, 3, 4))))  // There's no project 4.
    twin.act(:close)
    twin.compare_after_closing()
  })
}

// Generated actions seldom have someone pledge while others of their pledges are suspended.
test "pledges that are sent while projects are withdrawn agree with the model" (
  opening: Opening,
  changes: [StatusChange; 2],
  amounts: [[SmallPledge; 2]; 5],
) with scenarios {
  with_server(() => {
    clients = Person.all.map(person => sign_up(person.name))
    var twin = Twin.open(clients, opening)
    for change in changes { twin.act(:change_status(change)) }
    twin.act(:change_status(:withdraw(1)))
    twin.act(:enter(:org))
    for person in Person.all {
      for tokens in amounts[Int(person)] { twin.act(:pledge(person, [(4, tokens)])) }
    }

    twin.compare_ballots()
    for project in 1..=3 { twin.act(:change_status(:reinstate(project))) }
    twin.act(:close)
    twin.compare_after_closing()
  })
}

// ## Every route

// Creates one customer, which here is an organizer's rounds and their people. The next two tests
// find each route by themselves. If one of them can't make a request work, send that route one
// here.
fn set_up_customer(name: Str) -> Customer {
  (organizer, spare) = (sign_up(name), log_in(name))
  attendee = sign_up("{name}-guest")
  for is_closed in [true, false] {
    round = open_round(organizer, 1000, 600, grant: 100)
    for _ in 0..2 { _ = round.enter("{name}'s project", [name]) }
    _ = round.correct(1, "{name}'s first project", [name])
    round.change_statuses_and_back()
    _ = round.take_back(name)
    for backer in [organizer, attendee] {
      _ = round.issue(backer.name, 5)
      _ = round.pledge(backer, [(1, 4), (2, 1)])
    }

    _ = round.withdraw(2, "{name}'s reason")
    if is_closed { _ = round.close_and_count() }
  }

  Customer {
    people: [organizer, attendee],
    leavers: [(spare, spare.new_request("POST", "/logout", ""))],
  }
}

test "each route keeps rounds apart" with scenarios {
  set_time_limit(5m)

  // Accounts belong to no round, so an organizer may let in any member.
  exceptions: List<access_test.Exception> = [
    :shared_input("PUT /rounds/:round/attendees/:name", "name"),
  ]
  access_test.run(with_server, set_up_customer, exceptions)
}

// This fails if a generated request breaks a rule in state.stet, causes a panic or gets a 500.
test "no sequence of requests breaks a rule" (seed: request_search.Seed) with scenarios {
  request_search.run(with_server, seed, set_up_customer)
}
