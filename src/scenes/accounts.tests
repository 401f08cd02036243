// Signing up, and logging in and out.
import server/scenarios { as_user, kill, start }
import /src/main { with_server }
import ./helpers { check_ballot, Hackathon, open_round, post_join, post_login, refusal, sign_up }
import ./samples { Trial, trial_with_one_team }

test "an email address is refused as a name, and no account is made" with scenarios {
  with_server(() => {
    name = each("ama@example.com", "ama@home")
    expect post_join(name).status() == 400
    expect refusal(post_join(name)) == "400 bad_name"
    expect post_login(name, name).status() == 401
  })
}

test "a name's case is ignored, and logging out ends just that session, even across a crash"
    with scenarios {
  with_server(() => {
    Trial { round, esi, .. } = trial_with_one_team()
    expect refusal(post_join("ESI")) == "409 taken"
    second = as_user("esi").with_login(post_login("ESI", joined_as: "esi"))
    expect esi.post("/logout", "").status() == 204

    kill()
    start([])
    expect round.ballot(esi).status() == 401
    check_ballot(round.ballot(second), left: 62, pledges: [(1, 4), (2, 9), (3, 25)])
  })
}

// Joins by this name, and takes part in the round by it. Returns false if the name is refused.
fn Hackathon.try_name(self, name: Str) -> Bool {
  joined = post_join(name)
  if joined.status() == 400 { return false }

  in_path = name.percent_encode()
  expect @issue(in_path, 7).text_at("name") == name
  expect @ballot(as_user(name).with_login(joined)).int_at("issued") == 7
  expect @enter("Solar", [name]).text_at("team.0") == name
  expect @take_back(in_path).status() == 204
  true
}

test "whoever can join can take part, whichever ASCII character their name has" with scenarios {
  with_server(() => {
    round = open_round(sign_up("org"))
    for name in ["Nii-Ayi", "Ɛsi Kɔfi", "O'Neil", "@ama"] { expect round.try_name(name) }

    // The numbers keep the names apart, whatever their case.
    for mark in 32..127 { _ = round.try_name("ama{Char(u8(mark))}{mark}.gh") }
  })
}

test "whoever can join can take part, whatever their name begins and ends with" (
  first: Char,
  last: Char,
) with scenarios {
  with_server(() => { _ = open_round(sign_up("org")).try_name("{first}ama{last}") })
}
