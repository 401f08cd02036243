// These tests break each rule in `State.rules` on purpose. The routes never do, so nothing else
// would notice if a rule were weakened or removed.

const accra = Round { organizer: "org", name: "Accra", pot: 100, cap: 60 }
const solar = Project { name: "Solar", team: ["ama"] }

fn open_round() -> State {
  var state = State {}
  state.rounds.put("r", accra)
  for name in ["org", "ama", "kofi"] { issue(edit state, name, 10) }
  state.projects.put(("r", 1), solar)
  pledge(edit state, "kofi", 6)
  state
}

fn close(edit state: State) { state.rounds.put("r", Round { ..accra, is_closed: true }) }

fn closed_round() -> State {
  var state = open_round()
  close(edit state)
  state
}

fn pledge(edit state: State, name: Str, tokens: Int) {
  var ballot = Ballot {}
  ballot.pledges[1] = tokens
  state.ballots.put(("r", name), Private(name, ballot))
}

fn issue(edit state: State, name: Str, tokens: Tokens) {
  state.attendees.put(("r", name), Attendee { name, tokens })
}

fn set_status(edit state: State, number: Int, status: ProjectStatus) {
  state.projects.put(("r", number), Project { ..solar, status })
}

// Returns whether the rules let `user_id` make this edit to `before`.
fn allows(before: State, user_id: Str, make_edit: fn(edit State)) -> Bool {
  var after = copy before, tx = saved_state.fake_tx(user_id, Moment.epoch())
  make_edit(edit after)
  saved_state.run_rules(before, after, edit tx)
  tx.broken_rule is none
}

test "a round's only change is that its organizer closes it" {
  before = open_round()
  expect allows(before, "org", state => state.rounds.put("new", accra))
  expect not allows(before, "ama", state => state.rounds.put("new", accra))
  expect not allows(before, "org", state => state.rounds.put("r", Round { ..accra, pot: 99 }))
  expect not allows(before, "org", state => state.rounds.put("r", Round { ..accra, cap: 61 }))
  expect not allows(before, "org", state => state.rounds.put("r", Round {
    ..accra,
    grant: 1,
    is_closed: each(false, true),
  }))

  expect not allows(before, "org", state => state.rounds.remove("r"))
  expect allows(before, "org", state => close(edit state))
  expect not allows(before, "ama", state => close(edit state))
  expect not allows(closed_round(), "org", state => state.rounds.put("r", accra))
}

test "only the organizer admits people, and they stay" {
  before = open_round()
  expect allows(before, "org", state => issue(edit state, "esi", 10))
  expect not allows(before, "esi", state => issue(edit state, "esi", 10))
  expect not allows(before, "ama", state => issue(edit state, "ama", 11))
  expect not allows(before, "org", state => state.attendees.remove(("r", "ama")))
}

test "only the organizer enters projects, and they stay" {
  before = open_round()
  without_ama = Project { ..solar, team: ["kofi"] }
  expect allows(before, "org", state => state.projects.put(("r", 1), without_ama))
  expect not allows(before, "ama", state => state.projects.put(("r", 1), without_ama))
  expect not allows(before, "ama", state => state.projects.put(("r", 2), solar))
  expect allows(before, "org", state => set_status(edit state, 1, :withdrawn("Late")))
  expect not allows(before, "ama", state => set_status(edit state, 1, :withdrawn("Late")))
  expect not allows(before, "org", state => state.projects.remove(("r", 1)))
}

test "a project with no duplicates is merged into an active one" {
  var before = open_round()
  set_status(edit before, 2, :merged(1))
  set_status(edit before, 3, :withdrawn("Late"))
  set_status(edit before, 4, :active)
  expect allows(before, "org", state => set_status(edit state, 4, :merged(1)))
  expect allows(before, "org", state => set_status(edit state, 1, :withdrawn("Late")))
  expect not allows(before, "org", state => set_status(edit state, 1, :merged(4)))
  for into in 2..=5 {
    expect not allows(before, "org", state => set_status(edit state, 4, :merged(into)))
  }
}

test "pledges are their owner's, and only go with their tokens" {
  before = open_round()
  expect allows(before, "kofi", state => pledge(edit state, "kofi", 5))
  expect not allows(before, each("ama", "org"), state => pledge(edit state, "kofi", 5))
  expect not allows(
    before,
    "ama",
    state => state.ballots.put(("r", "kofi"), Private("ama", Ballot {})),
  )
  expect not allows(before, "org", state => state.ballots.remove(("r", "kofi")))
  expect allows(before, "org", state => {
    state.ballots.remove(("r", "kofi"))
    issue(edit state, "kofi", 0)
  })
}

test "nobody pledges more than they were issued" {
  before = open_round()
  expect allows(before, "kofi", state => pledge(edit state, "kofi", 10))
  expect not allows(before, "kofi", state => pledge(edit state, "kofi", 11))
  expect not allows(before, "esi", state => pledge(edit state, "esi", 1))
  expect not allows(before, "org", state => issue(edit state, "kofi", 5))
}

test "a closed round's tokens, teams and pledges are final" {
  before = closed_round()
  expect not allows(before, "kofi", state => pledge(edit state, "kofi", 5))
  expect not allows(before, "org", state => issue(edit state, "kofi", 20))
  expect not allows(before, "org", state => state.projects.put(("r", 2), solar))
  expect not allows(before, "org", state => set_status(edit state, 1, :withdrawn("Late")))
}

fn vote(backer: Str, tokens: Int) -> tally.Vote {
  var ballot = Ballot {}
  ballot.pledges[1] = tokens
  tally.Vote { backer, ballot }
}

// Counts these votes for the round's one project.
fn count_solar(votes: [tally.Vote], pot: Int = 100, cap: Int = 60, grant: Int = 0) -> Outcome {
  tally.count(pot, cap, grant, [tally.Entrant { number: 1, team: solar.team }], votes)
}

fn allows_outcome(before: State, outcome: Outcome) -> Bool {
  allows(before, "", state => state.outcomes.put("r", outcome))
}

test "a round's pot is shared once, after it closes" {
  votes = [vote("kofi", 6), vote("org", 4)]
  outcome = count_solar(votes)
  var before = open_round()
  pledge(edit before, "org", 4)
  expect not allows_outcome(before, outcome)

  close(edit before)
  expect allows_outcome(before, outcome)
  expect not allows_outcome(before, count_solar(votes, pot: 99))
  expect not allows_outcome(before, count_solar(votes, cap: 61))
  expect not allows_outcome(before, count_solar(votes, grant: 1))

  // The recount has the same backers and tokens, so only this rule refuses it.
  before.outcomes.put("r", outcome)
  expect not allows_outcome(before, count_solar([vote("kofi", 5), vote("org", 5)]))
  expect not allows(before, "", state => state.outcomes.remove("r"))
}

test "an outcome has its round's projects, backers and tokens" {
  var before = closed_round()
  pledge(edit before, "ama", 9)
  before.projects.put(("r2", 2), solar)
  before.ballots.put(("r2", "esi"), Private("esi", vote("esi", 1).ballot))

  votes = [vote("ama", 9), vote("kofi", 6)]
  expect allows_outcome(before, count_solar(votes))
  expect not allows_outcome(before, count_solar([vote("ama", 9)]))
  expect not allows_outcome(before, count_solar([vote("kofi", 7)]))
  expect not allows_outcome(before, count_solar([vote("kofi", 3), vote("kofi again", 3)]))
  expect not allows_outcome(before, count_solar([vote("kofi", 6), vote("esi", 1)]))

  entrant = tally.Entrant { number: 1, team: solar.team }
  second = tally.Entrant { ..entrant, number: 2 }
  expect not allows_outcome(before, tally.count(100, 60, 0, [], votes))
  expect not allows_outcome(before, tally.count(100, 60, 0, [entrant, second], votes))
  expect not allows_outcome(
    before,
    tally.count(100, 60, 0, [tally.Entrant { number: 1, team: [] }], votes),
  )
}

test "an outcome has only active projects, each with its duplicates' pledges and teams" {
  var before = closed_round()
  before.projects.put(("r", 2), Project { ..solar, team: ["kofi"], status: :merged(1) })
  set_status(edit before, 3, :withdrawn("Late"))
  ballot = Ballot { pledges: Map.of_pairs([(1, 2), (2, 3), (3, 4)]) }
  before.ballots.put(("r", "org"), Private("org", ballot))

  votes = [vote("kofi", 6), tally.Vote { backer: "org", ballot }]
  merged = tally.Entrant { number: 1, team: ["ama", "kofi"], duplicates: [2] }
  expect allows_outcome(before, tally.count(100, 60, 0, [merged], votes))

  wrong: List<tally.Entrant> = each(
    [tally.Entrant { ..merged, team: ["ama"] }],
    [tally.Entrant { ..merged, duplicates: [] }],
    [merged, tally.Entrant { number: 3, team: solar.team }],
  )
  expect not allows_outcome(before, tally.count(100, 60, 0, wrong, votes))
}
