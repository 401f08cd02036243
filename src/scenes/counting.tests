// A closed round gets counted, whatever fails.
import runtime
import server/scenarios { TestClient, wait }
import /src/main { restart_as, Server, with_choice_of_server, with_server }
import ./helpers { awards_in, Hackathon, log_in, open_round, post_round, refusal, sign_up }
import ./samples { weekend }

// This runs many times, each with a crash, a power loss or a disk fault at a different point.
test "whatever fails, a round that has closed gets counted" with scenarios {
  with_server(() => {
    round = weekend().round
    reply = simulate(() => {
      closing = round.close()
      wait(5s)
      closing
    })

    if reply.end is not :status(202) { _ = round.close() }
    expect awards_in(round.results()) == [100_000, 25_000, 0]
  })
}

// ## While memory is short

fn sign_up_backers() -> List<TestClient> { List.filled_by(20, i => sign_up("backer{i}")) }

// Opens a round with a pot of 1,000,000, in which everyone pledges 5 to every project.
fn open_evenly_backed(organizer: TestClient, backers: [TestClient], projects: Int) -> Hackathon {
  round = open_round(organizer, 1_000_000, 1_000_000)
  for _ in 0..projects {
    expect round.enter("Solar", [organizer.name]).status() == 201
  }

  for backer in backers {
    expect round.issue(backer.name, 1000).status() == 200
    expect round.pledge(backer, List.filled_by(projects, i => (i + 1, 5))).status() == 200
  }

  round
}

fn open_large(organizer: TestClient, backers: [TestClient]) -> Hackathon {
  open_evenly_backed(organizer, backers, projects: 20)
}

fn open_small(organizer: TestClient, backers: [TestClient]) -> Hackathon {
  open_evenly_backed(organizer, backers[..2], projects: 2)
}

// A session lasts 30 days.
fn Hackathon.with_new_session(self) -> Hackathon { @acting_as(log_in(@actor.name)) }

fn Hackathon.check_is_shared_evenly(self, projects: Int) {
  results = @results_now(@actor)
  expect @status() == "closed" and results.int_at("unspent") == 0
  expect awards_in(results) == List.filled(projects, 1_000_000 / projects)
}

test "a count that has failed for four days is still tried, and is done after a restart"
    with scenarios {
  with_choice_of_server(() => {
    round = open_evenly_backed(sign_up("org"), sign_up_backers(), projects: 200)
    restart_as(:short)
    expect round.close().status() == 202
    wait(96h)

    since = scenarios.checkpoint()
    wait(1h)
    expect since.was_logged("it will be retried: it ran out of memory")
    expect round.status() == "counting" and refusal(round.close()) == "409 round_closed"
    for reply in [round.results_now(round.organizer), round.breakdown(round.organizer, 1)] {
      expect refusal(reply) == "409 counting"
      expect reply.text_at("message")
        == "The round is being counted. Try again in a moment. "
          + "If it lasts, the operator should restart the service with more memory."
    }

    for _ in 0..2 {
      restart_as(:roomy)
      wait(1m)
      round.check_is_shared_evenly(projects: 200)
    }
  })
}

test "a round that an earlier build gave up on is counted unasked" with scenarios {
  with_choice_of_server(() => {
    (org, backers) = (sign_up("org"), sign_up_backers())
    (counted, open, lost) =
      (open_small(org, backers), open_small(org, backers), open_large(org, backers))
    _ = counted.close()
    shown = [counted.results().body, counted.breakdown(org, 1).body]

    restart_as(:short_and_giving_up)
    since = scenarios.checkpoint()
    expect lost.close().status() == 202
    wait(24h * each(4, 40))
    expect since.was_logged("gave up on")

    restart_as(:roomy)
    wait(1m)
    expect scenarios.stored_rows("outcomes").size == 2

    lost.with_new_session().check_is_shared_evenly(projects: 20)
    again = counted.with_new_session()
    expect [again.results().body, again.breakdown(again.actor, 1).body] == shown
    expect open.with_new_session().status() == "open"
  })
}

// Each of two runs of the server closes rounds that it can't count, and is cut off after a while.
// That leaves counts that are untried, waiting, given up or forgotten, and one organizer has two.
test "whatever came before, a start with enough memory counts just the closed rounds, once"
    with scenarios {
  set_time_limit(5m)
  with_choice_of_server(() => {
    (org, kofi, backers) = (sign_up("org"), sign_up("kofi"), sign_up_backers())
    closed = [org, kofi, org].map(organizer => open_large(organizer, backers))
    open = open_small(org, backers)
    for closing in [closed[..2], closed[2..]] {
      (server, pause) = each(
        (Server.short, 0s),
        (Server.short, 96h),
        (Server.short_and_giving_up, 96h),
        (Server.short_and_giving_up, 960h),
      )
      restart_as(server)
      for round in closing { expect round.with_new_session().close().status() == 202 }
      wait(pause, jumps: 10)
      scenarios.power_loss()
    }

    since = scenarios.checkpoint()
    restart_as(:roomy)
    wait(1m)
    expect scenarios.stored_rows("outcomes").size == closed.size
    for round in closed {
      round.with_new_session().check_is_shared_evenly(projects: 20)
    }

    expect open.with_new_session().status() == "open"

    // A second count would fail to be saved, and its job would stay.
    expect not since.was_logged("failed") and scenarios.stored_rows("kit_jobs").is_empty()
  })
}

test "rounds that can't be counted yet hold up no other" with scenarios {
  set_time_limit(2m)
  with_choice_of_server(() => {
    (org, backers) = (sign_up("org"), sign_up_backers())
    (large, small) = (
      List.filled_by(10, _ => open_large(org, backers)),
      List.filled_by(3, _ => open_small(org, backers)),
    )
    restart_as(:short)
    for round in large { expect round.close().status() == 202 }
    for at, pause in [0s, 1m, 96h] {
      wait(pause, jumps: 10)
      expect small[at].close().status() == 202
      wait(1s)
      small[at].check_is_shared_evenly(projects: 2)
    }

    expect large.all(round => round.status() == "counting")
  })
}

test "a round that's found at a start on a full store is counted once there's room" with scenarios {
  with_choice_of_server(() => {
    round = open_large(sign_up("org"), sign_up_backers())
    restart_as(:short_and_giving_up)
    expect round.close().status() == 202
    wait(24h * each(4, 40), jumps: 10)
    again = round.with_new_session()

    runtime.simulate_memory_shortage(true)
    restart_as(:roomy)
    expect post_round(again.actor, 1, 1).status() == 507
    wait(96h, jumps: 10)
    expect again.status() == "counting"

    runtime.simulate_memory_shortage(false)
    wait(61s)
    again.check_is_shared_evenly(projects: 20)
  })
}
