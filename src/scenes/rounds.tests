// Opening, listing and closing rounds.
import server/scenarios { anonymous }
import /src/main { with_server }
import ./helpers { open_round, post_round, refusal, sign_up }
import ./samples { round_with_projects }

test "a round needs an organizer, a name, a pot and a cap" with scenarios {
  with_server(() => {
    org = sign_up("org")
    expect post_round(anonymous(), 1000, 600).status() == 401
    expect org.post("/rounds", `{"name":" ","pot":1,"cap":1}`).status() == 400
    for bad in [-1, 0, 1_000_000_000_001] {
      expect post_round(org, bad, 600).status() == 400
      expect post_round(org, 1000, bad).status() == 400
    }
  })
}

test "a member organizes at most 100 rounds" with scenarios {
  with_server(() => {
    org = sign_up("org")
    for _ in 0..100 { expect post_round(org, 1, 1).status() == 201 }
    expect refusal(post_round(org, 1, 1)) == "409 too_many_rounds"
    expect post_round(sign_up("ama"), 1, 1).status() == 201
  })
}

test "a member sees the rounds that they're in, and no others" with scenarios {
  with_server(() => {
    org = sign_up("org")
    (first, second) = (open_round(org), open_round(org))
    ama = first.admit("ama")
    expect ama.get(first.path).text_at("organizer") == "org"
    expect ama.get(second.path).body == ama.get("/rounds/unknown").body
    expect ama.get(second.path).status() == 404
    expect ama.get("/rounds").json_at("rounds") == "[{ama.get(first.path).body}]"

    page = org.get("/rounds?limit=1")
    last = org.get("/rounds?limit=1&from={page.text_at("next")}")
    expect last.text_at("rounds.0.id") != page.text_at("rounds.0.id")
    expect last.json_at("next") == "null"
  })
}

test "only the organizer closes a round, and then nothing in it changes" with scenarios {
  with_server(() => {
    round = round_with_projects()
    ama = round.admit("ama")
    saved = round.pledge(ama, [(1, 3)])
    expect refusal(round.acting_as(ama).close()) == "403 not_organizer"
    expect round.acting_as(ama).status() == "open"
    expect round.close().status() == 202

    late = [
      round.close(),
      round.pledge(ama, []),
      round.issue("ama", 200),
      round.take_back("ama"),
      round.enter("Late", ["ama"]),
      round.correct(1, "Solar", ["ama"]),
    ]
    for reply in late { expect refusal(reply) == "409 round_closed" }
    expect round.ballot(ama).body == saved.body
  })
}
