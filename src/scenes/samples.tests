// The rounds that scenes on several subjects start from.
import server/scenarios { TestClient }
import ./helpers { Hackathon, open_round, refusal, sign_up, statuses_in }

// Opens a round with two projects, whose team is its organizer.
pub fn round_with_projects() -> Hackathon {
  round = open_round(sign_up("org"))
  for name in ["Solar", "Trotro"] { expect round.enter(name, ["org"]).status() == 201 }
  round
}

// A round that's ready to close, and its attendees.
pub data Weekend { round: Hackathon, ama: TestClient, kofi: TestClient, esi: TestClient }

// Solar earns 10.5, as in tally.tests, and Trotro earns 2. Clinic has only one backer who isn't on
// its team.
pub fn weekend() -> Weekend {
  round = open_round(sign_up("org"), pot: 125_000, cap: 100_000)
  (ama, kofi, esi, yaw) =
    (round.admit("ama"), round.admit("kofi"), round.admit("esi"), round.admit("yaw"))
  _ = (
    round.enter("Solar", ["ama"]),
    round.enter("Trotro", ["kofi"]),
    round.enter("Clinic", ["esi", "yaw"]),
  )
  replies = [
    round.pledge(esi, [(1, 9), (2, 4), (3, 80)]),
    round.pledge(yaw, [(1, 9), (2, 4), (3, 80)]),
    round.pledge(kofi, [(1, 1), (2, 50)]),
    round.pledge(ama, [(1, 30), (3, 70)]),
  ]
  expect replies.all(reply => reply.status() == 200)
  Weekend { round, ama, kofi, esi }
}

// A round that Kofi organizes, with three projects.
pub data Trial {
  round: Hackathon,
  ama: TestClient,
  esi: TestClient,
  kojo: TestClient,
  yaw: TestClient,
}

pub fn Trial.open(teams: [Text; 3], pot: Int = 1000, cap: Int = 700, grant: Int? = none) -> Trial {
  round = open_round(sign_up("kofi"), pot, cap, grant)
  (ama, esi, kojo, yaw) =
    (round.admit("ama"), round.admit("esi"), round.admit("kojo"), round.admit("yaw"))
  for i, name in ["Solar", "Trotro", "Clinic"] {
    expect round.enter(name, [teams[i]]).status() == 201
  }

  Trial { round, ama, esi, kojo, yaw }
}

// The projects' matches are 3, 6 and 10.
pub fn trial_with_one_team(cap: Int = 700, grant: Int? = none) -> Trial {
  trial = Trial.open(["kofi", "kofi", "kofi"], cap: cap, grant: grant)
  expect trial.round.pledge(trial.esi, [(1, 4), (2, 9), (3, 25)]).status() == 200
  expect trial.round.pledge(trial.yaw, [(1, 9), (3, 16)]).status() == 200
  expect trial.round.pledge(trial.ama, [(2, 4)]).status() == 200
  trial
}

// Kojo's project, number 3, has been merged into Ama's, number 1.
pub fn trial_with_duplicate() -> Trial {
  trial = Trial.open(["ama", "kofi", "kojo"])
  expect trial.round.pledge(trial.esi, [(1, 9), (2, 4), (3, 16)]).status() == 200
  expect trial.round.pledge(trial.yaw, [(2, 1), (3, 4)]).status() == 200
  expect trial.round.pledge(trial.kojo, [(1, 49)]).status() == 200
  expect trial.round.pledge(trial.ama, [(3, 36)]).status() == 200

  reply = trial.round.merge(3, into: 1)
  expect reply.status() == 200
  expect reply.body == `{"number":3,"name":"Clinic","team":["kojo"],"status":"merged","into":1}`
  trial
}

// Withdraws project 3 from a round like `trial_with_one_team`, and closes it.
pub fn check_withdrawing_clinic(round: Hackathon, esi: TestClient) {
  reply = round.withdraw(3)
  expect reply.status() == 200
  expect reply.body
    == `{"number":3,"name":"Clinic","team":["kofi"],`
      + `"status":"withdrawn","reason":"Built before the weekend"}`
  expect round.projects(esi).json_at("projects.2") == reply.body
  expect statuses_in(round.projects(esi)) == ["active", "active", "withdrawn"]
  expect round.ballot(esi).body
    == `{"issued":100,"left":87,"pledges":[{"project":1,"tokens":4},{"project":2,"tokens":9}],`
      + `"suspended":[{"project":3,"tokens":25}]}`

  expect round.close_and_count() == [(1, 500), (2, 500)]
  solar = round.breakdown(round.organizer, 1)
  expect ["overlap_discount", "match", "all_matches"].map(name => solar.int_at(name)) == [0, 6, 12]
  for asker in [round.organizer, esi] {
    expect refusal(round.breakdown(asker, 3)) == "409 not_active"
  }
}
