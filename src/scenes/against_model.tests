// Compares the whole server with the plain model in src/model.tests.
import server/scenarios { kill, start, TestClient }
import /src/main { with_server }
import /src/model { Model, Person }
import ./helpers { awards_in, check_ballot, Hackathon, open_round, refusal, sign_up }

// The numbers are small, so that matches tie and budgets are met exactly.
type FewTokens = Int where 0 <= it <= 4
type SmallPledge = Int where 1 <= it <= 8
type Budget = Int where 8 <= it <= 16
type EarlyProject = Int where 1 <= it <= 4
type SmallMoney = Int where 1 <= it <= 1000
type PercentOfCap = Int where 0 <= it <= 100
type FewPledges = List<(EarlyProject, SmallPledge)> where it.size <= 3

// How a round begins: the team of each of three projects, and what each person pledges to them.
data Opening {
  pot: SmallMoney,
  cap: SmallMoney,
  grant_percent: PercentOfCap?,
  teams: [Person; 3],
  pledges: [[FewTokens; 3]; 5],
}

type StatusChange =
  | withdraw(EarlyProject)
  | merge(EarlyProject, into: EarlyProject)
  | reinstate(EarlyProject)

type Action =
  | issue(Person, Budget)
  | take_back(Person)
  | enter(Person)
  | correct(EarlyProject, Person, Person)
  | change_status(StatusChange)
  | pledge(Person, FewPledges)
  | close

type WhichRound = Int where 0 <= it <= 1
type Actions = List<(WhichRound, Action)> where it.size <= 12

fn sign_up_everyone() -> List<TestClient> { Person.all.map(person => sign_up(person.name)) }

// A round on the server, and the same round in the model.
data Twin { round: Hackathon, model: Model, clients: List<TestClient> }

fn Twin.open(clients: [TestClient], opening: Opening) -> Twin {
  Opening { pot, cap, teams, pledges, .. } = opening
  grant = opening.grant_percent.map(percent => cap * percent / 100)
  round = open_round(clients[Int(Person.org)], pot, cap, grant)
  var twin = Twin { round, model: Model { pot, cap, grant: grant else 0 }, clients: copy clients }
  for person in Person.all { twin.act(:issue(person, 12)) }
  for member in teams { twin.act(:enter(member)) }
  for person in Person.all {
    var listed = List<(EarlyProject, SmallPledge)>()
    for at, tokens in pledges[Int(person)] {
      if tokens > 0 { listed.push((at + 1, tokens)) }
    }

    twin.act(:pledge(person, listed))
  }

  twin
}

fn Twin.act(edit self, action: Action) {
  (reply, status) = match action {
    :issue(person, tokens) => (@round.issue(person.name, tokens), @model.issue(person, tokens))
    :take_back(person) => (@round.take_back(person.name), @model.take_back(person))
    :enter(member) => (@round.enter("Solar", [member.name]), @model.enter([member]))
    :correct(project, a, b) =>
      (@round.correct(project, "Solar", [a.name, b.name]), @model.correct(project, [a, b]))
    :change_status(:withdraw(project)) => (@round.withdraw(project), @model.withdraw(project))
    :change_status(:merge(project, into)) =>
      (@round.merge(project, into), @model.merge(project, into))
    :change_status(:reinstate(project)) => (@round.reinstate(project), @model.reinstate(project))
    :pledge(person, drawn) => {
      listed: List<(Int, Int)> = drawn.map(((project, tokens)) => (Int(project), Int(tokens)))
      (@round.pledge(@clients[Int(person)], listed), @model.pledge(person, listed))
    }
    :close => (@round.close(), @model.close())
  }

  expect reply.status() == status
}

fn Twin.compare_ballots(self) {
  for person in Person.all {
    saved = @model.ballot(person).map(pledge => (pledge.project, pledge.tokens))
    pledges = saved.filter(pledge => not @model.is_suspended(pledge.0))
    suspended = saved.filter(pledge => @model.is_suspended(pledge.0))
    left = @model.issued[person] - pledges.sum(pledge => pledge.1)
    check_ballot(@round.ballot(@clients[Int(person)]), left, pledges, suspended)
  }
}

fn Twin.compare_after_closing(self) {
  (results, plain) = (@round.results(), @model.entered_once())
  expect awards_in(results) == plain.awards()
  expect results.int_at("unspent") == plain.pot - plain.awards().sum()
  active = @model.projects().filter(project => @model.is_active(project))
  for at, project in active { expect results.int_at("awards.{at}.project") == project }

  @compare_ballots()
  for person in Person.all {
    for project in @model.projects() {
      shown = @round.breakdown(@clients[Int(person)], project)
      match active.find(project) {
        some(at) if @model.sees_breakdown(person, project) => {
          expect shown.int_at("project") == project
          for (name, figure) in plain.breakdown(at + 1) { expect shown.json_at(name) == figure }
        }
        some(_) => { expect shown.status() == 403 }
        none => { expect refusal(shown) == "409 not_active" }
      }
    }
  }
}

test "two rounds of the same people come out as a plain model's do" (
  openings: [Opening; 2],
  actions: Actions,
) with scenarios {
  with_server(() => {
    clients = sign_up_everyone()
    var twins = openings.map(opening => Twin.open(clients, opening))
    for (which, action) in actions { twins[which].act(action) }
    for edit twin in twins { twin.act(:close) }

    kill()
    start([])
    for twin in twins { twin.compare_after_closing() }
  })
}

test "a grant that leaves no room under the cap agrees with the model" with scenarios {
  with_server(() => {
    clients = sign_up_everyone()
    var twin = Twin.open(clients, Opening {
      pot: 2,
      cap: 1,
      grant_percent: 100,
      teams: [:org, :org, :org],
      pledges: [[0, 0, 0], [0, 0, 0], [0, 0, 0], [0, 1, 0], [0, 1, 0]],
    })

    twin.act(:close)
    twin.compare_after_closing()
    expect awards_in(twin.round.results()) == [0, 1, 0]
  })
}

// Generated actions seldom give a project several duplicates, or withdraw one that has any.
test "every way to merge three projects and withdraw one agrees with the model" with scenarios {
  with_server(() => {
    clients = sign_up_everyone()
    var twin = Twin.open(clients, Opening {
      pot: 1000,
      cap: 700,
      grant_percent: each(none, some(50)),  // The pot covers two such grants, but not three.
      teams: [:ama, :kofi, :esi],
      pledges: [[1, 0, 2], [4, 3, 1], [2, 4, 0], [3, 1, 4], [1, 2, 3]],
    })

    for project in 1..=3 {
      twin.act(:change_status(:merge(project, into: each(1, 2, 3))))
    }

    twin.act(:change_status(:withdraw(each(1, 2, 3, 4))))  // There's no project 4.
    twin.act(:close)
    twin.compare_after_closing()
  })
}

// Generated actions seldom have someone pledge while others of their pledges are suspended.
test "pledges that are sent while projects are withdrawn agree with the model" (
  opening: Opening,
  changes: [StatusChange; 2],
  amounts: [[SmallPledge; 2]; 5],
) with scenarios {
  with_server(() => {
    clients = sign_up_everyone()
    var twin = Twin.open(clients, opening)
    for change in changes { twin.act(:change_status(change)) }
    twin.act(:change_status(:withdraw(1)))
    twin.act(:enter(:org))
    for person in Person.all {
      for tokens in amounts[Int(person)] { twin.act(:pledge(person, [(4, tokens)])) }
    }

    twin.compare_ballots()
    for project in 1..=3 { twin.act(:change_status(:reinstate(project))) }
    twin.act(:close)
    twin.compare_after_closing()
  })
}
