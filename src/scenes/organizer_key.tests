// The key that it takes to open a round, if the operator has set one.
import server/access_test { Customer }
import server/request_search
import server/scenarios { anonymous, Reply, start }
import /src/main { with_custom_server, with_server }
import ./helpers {
  awards_in, Hackathon, post_join, post_round, refusal, sign_up, with_idempotency_key,
  with_organizer_key,
}
import ./samples { round_with_projects }

const accra_key = "accra-2027-open-sesame"

fn with_keyed_server(scenario: fn()) {
  with_custom_server(settings: ["ORGANIZER_KEY={accra_key}"], scenario)
}

test "a member whose key is missing or wrong can't open a round" with scenarios {
  with_keyed_server(() => {
    kofi = sign_up("kofi")
    for key in ["", "accra-2027-open-sesam", "ACCRA-2027-OPEN-SESAME"] {
      reply = post_round(with_organizer_key(kofi, key), 1000, 600)
      expect reply.status() == 403 and reply.text_at("error") == "organizer_key_needed"
    }

    expect kofi.get("/rounds").json_at("rounds") == "[]"
    expect post_round(with_organizer_key(anonymous(), accra_key), 1000, 600).status() == 401
  })
}

test "no key will do that's longer, shorter or one character off" (other: Char) with scenarios {
  with_keyed_server(() => {
    kofi = sign_up("kofi")
    mark = if other is '!'..='~' or Int(other) > 127 { other } else { '?' }
    for at in 0..=accra_key.size {
      (head, tail) = (accra_key[..at], accra_key[at..])
      for key in [
        head,
        tail,
        "{head}{mark}{tail}",
        "{head}{mark}{tail.last_bytes(max(tail.size - 1, 0))}",
      ] {
        expect post_round(with_organizer_key(kofi, key), 1, 1).status()
          == if key == accra_key { 201 } else { 403 }
      }
    }
  })
}

test "the key is checked before the body, and before a repeat is answered" with scenarios {
  with_keyed_server(() => {
    kofi = with_idempotency_key(sign_up("kofi"), "k")
    expect refusal(kofi.post("/rounds", each("not JSON", `{"name":" "}`)))
      == "403 organizer_key_needed"

    first = post_round(with_organizer_key(kofi, accra_key), 1000, 600)
    expect first.status() == 201
    expect refusal(post_round(kofi, 1000, 600)) == "403 organizer_key_needed"
    expect post_round(with_organizer_key(kofi, accra_key), 1000, 600).body == first.body
  })
}

// A TestClient sends each header once, so this writes the request itself.
fn post_round_with_organizer_keys(token: Str, keys: [Text]) -> Reply {
  body = `{"name":"Accra","pot":1,"cap":1}`
  var head = "POST /rounds HTTP/1.1\r\nhost: 127.0.0.1\r\nauthorization: Bearer {token}\r\n"
  head += "content-type: application/json\r\ncontent-length: {body.size}\r\n"
  for key in keys { head += "organizer-key: {key}\r\n" }
  scenarios.write("raw", "{head}\r\n{body}", 2s)[0]
}

test "a key that's sent twice is a wrong one" with scenarios {
  with_keyed_server(() => {
    token = post_join("kofi").text_at("token")
    expect post_round_with_organizer_keys(token, [accra_key]).status() == 201
    expect refusal(post_round_with_organizer_keys(token, [accra_key, "another"]))
      == "403 organizer_key_needed"
    expect refusal(post_round_with_organizer_keys(token, ["another", accra_key]))
      == "403 organizer_key_needed"
  })
}

test "a round is run without the key, even after that changes, and no key is kept" with scenarios {
  with_custom_server(autostart: false, () => {
    (since, kumasi_key) = (scenarios.checkpoint(), "kumasi-2027-open-sesame")
    start(["ORGANIZER_KEY={accra_key}"])
    kofi = sign_up("kofi")
    keyed = with_idempotency_key(with_organizer_key(kofi, accra_key), "k")
    opened = post_round(keyed, 1000, 600)
    expect opened.status() == 201

    round = Hackathon(kofi, opened.text_at("id"))
    (esi, yaw) = (round.admit("esi"), round.admit("yaw"))
    expect round.enter("Solar", ["kofi"]).status() == 201
    for backer in [esi, yaw] { expect round.pledge(backer, [(1, 4)]).status() == 200 }
    unkeyed = post_round(esi, 1000, 600)
    expect refusal(unkeyed) == "403 organizer_key_needed"

    start(["ORGANIZER_KEY={kumasi_key}"])
    stale = post_round(with_organizer_key(kofi, accra_key), 1000, 600)
    expect refusal(stale) == "403 organizer_key_needed"
    expect round.close().status() == 202
    expect awards_in(round.results()) == [600]
    second = post_round(with_organizer_key(kofi, kumasi_key), 1000, 600)
    expect second.status() == 201

    scenarios.send_sigterm()
    expect scenarios.count_writes_containing("Solar") > 0 and since.was_logged("POST /rounds")
    for key in [accra_key, kumasi_key] {
      expect scenarios.count_writes_containing(key) == 0
      expect since.places_reached(key).is_empty() and not since.output().contains(key)
      expect not [opened, unkeyed, stale, second].any(reply => reply.contains(key))
    }
  })
}

test "with no key set, anyone opens a round, and still runs it once one is" with scenarios {
  with_server(() => {
    round = round_with_projects()
    token = post_join("kofi").text_at("token")
    for keys in [List<Text>(), [accra_key], ["ɛ ɔ"], ["one", "another"]] {
      expect post_round_with_organizer_keys(token, keys).status() == 201
    }

    start(["ORGANIZER_KEY={accra_key}"])
    expect refusal(post_round(round.organizer, 1, 1)) == "403 organizer_key_needed"
    expect round.issue("org", 5).status() == 200 and round.take_back("org").status() == 204
    expect round.correct(1, "Solar lamp", ["org"]).status() == 200
    expect round.close().status() == 202 and awards_in(round.results()) == [0, 0]
  })
}

test "a bad key stops the server before it opens its data" with scenarios {
  key: Text = each(
    "fifteen-letters",
    "a key with spaces in it",
    " sixteen-letters!",
    "sixteen-letters!\n",
    "sixteen\tletters!",
    "sixteen-letters\u{7f}",
    "sixteen-lettersɛ",
    "k".repeat(201),
  )
  with_custom_server(autostart: false, settings: ["ORGANIZER_KEY={key}"], () => {
    // A scene's own data folder is there from the start.
    ended = scenarios.run_command("DATA=fresh")
    printed = ended.stdout + ended.stderr
    expect ended.exit_code == 2 and printed.contains("ORGANIZER_KEY")
    expect not printed.contains(key.trim())
    expect not scenarios.main_host().edit_disk(disk => disk.is_folder("fresh"))
  })
}

test "a key has 16 to 200 of any visible ASCII characters" with scenarios {
  visible = List.filled_by(94, i => "{Char(u8(33 + i))}").join("")
  key: Text = each("sixteen-letters!", "k".repeat(200), visible)
  with_custom_server(settings: ["ORGANIZER_KEY={key}"], () => {
    kofi = sign_up("kofi")
    expect post_round(kofi, 1, 1).status() == 403
    expect post_round(with_organizer_key(kofi, key), 1, 1).status() == 201
  })
}

// ## Strangers, while a key is set

// What the store has a fixed number of, and what signing up and logging in add to it.
const tables_open_to_strangers: List<Text> = [
  "kit_store_id",
  "kit_files_tag",
  "kit_files_recount",
  "kit_last_id",
  "kit_people",
  "kit_member_sessions.by_key",
  "kit_member_sessions.by_user",
]

fn with_server_for_strangers(scenario: fn()) {
  with_keyed_server(() => {
    scenario()
    for row in scenarios.stored_rows() { expect tables_open_to_strangers.has(row.table) }
  })
}

fn set_up_strangers(name: Str) -> Customer {
  Customer {
    people: [
      sign_up(name),
      with_organizer_key(sign_up("{name}-guesser"), "open-sesame-if-you-please"),
    ],
  }
}

test "whatever strangers send, they store only accounts and sessions" (seed: request_search.Seed)
    with scenarios {
  // These are still searched. Listing them only says that they aren't meant to save anything here.
  never_save = [
    "POST /rounds",
    "POST /rounds/:round_id/close",
    "PUT /rounds/:round_id/attendees/:name",
    "DELETE /rounds/:round_id/attendees/:name/tokens",
    "POST /rounds/:round_id/projects",
    "PUT /rounds/:round_id/projects/:number",
    "POST /rounds/:round_id/projects/:number/withdraw",
    "POST /rounds/:round_id/projects/:number/merge",
    "POST /rounds/:round_id/projects/:number/reinstate",
    "PUT /rounds/:round_id/pledges",
  ]
  request_search.run(with_server_for_strangers, seed, set_up_strangers, except: never_save)
}
