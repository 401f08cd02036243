// Scenes that find each route by themselves. The search in organizer_key.tests does too, and has to
// list each route that saves to a round.
import server/access_test { Customer }
import server/request_search
import server/scenarios
import /src/main { with_server }
import ./helpers { log_in, open_round, sign_up }

// Creates one customer, which here is an organizer's rounds and their people. If one of the tests
// below can't make a request work, send that route one here.
fn set_up_customer(name: Str) -> Customer {
  (organizer, spare) = (sign_up(name), log_in(name))
  attendee = sign_up("{name}-guest")
  for is_closed in [true, false] {
    round = open_round(organizer, 1000, 600, grant: 100)
    for _ in 0..2 { _ = round.enter("{name}'s project", [name]) }
    _ = round.correct(1, "{name}'s first project", [name])
    round.change_statuses_and_back()
    _ = round.take_back(name)
    for backer in [organizer, attendee] {
      _ = round.issue(backer.name, 5)
      _ = round.pledge(backer, [(1, 4), (2, 1)])
    }

    _ = round.withdraw(2, "{name}'s reason")
    if is_closed { _ = round.close_and_count() }
  }

  Customer {
    people: [organizer, attendee],
    leavers: [(spare, spare.new_request("POST", "/logout", ""))],
  }
}

test "each route keeps rounds apart" with scenarios {
  set_time_limit(5m)

  // Accounts belong to no round, so an organizer may let in any member.
  exceptions: List<access_test.Exception> = [
    :shared_input("PUT /rounds/:round_id/attendees/:name", "name"),
  ]
  access_test.run(with_server, set_up_customer, exceptions)
}

// This fails if a generated request breaks a rule in state.stet, causes a panic or gets a 500.
test "no sequence of requests breaks a rule" (seed: request_search.Seed) with scenarios {
  request_search.run(with_server, seed, set_up_customer)
}
