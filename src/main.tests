// The ways to start the real server on a simulated network, disk and clock. They're here because
// only this file can name `main`. The scenes that use them are in scenes/, a file for each subject.
import sim
import tasks
import server/jobs
import server/scenarios { start }

pub fn with_server(scenario: fn()) { scenarios.run(main, scenario) }

pub fn with_custom_server(
  autostart: Bool = true,
  settings: [Str] = [],
  files: [(Str, [u8])] = [],
  scenario: fn(),
) {
  scenarios.run(main, autostart: autostart, settings: settings, files: files, scenario)
}

// ## A server that is short of memory

// A scene's process has no memory limit, so this server sets one on each count. That leaves room
// for a round from `open_small`, but not for one from `open_large`, in scenes/counting.tests.
fn serve_short_of_memory(queue_options: jobs.Options) {
  options = jobs.Options { ..queue_options, limits: tasks.Limits { memory: 20_000 } }
  with saved_state.Store = database.open(),
      settings.Given = settings.give(organizer_key.from_settings()) {
    http.serve("127.0.0.1", scenarios.port, http.Config {}, sign_in, http.coded_errors, router => {
      accounts.add_routes(edit router)
      rounds.add_routes(edit router)
      results.add_routes(edit router)
      counting.add_worker(edit router, options)
    }, store: database.upkeep())
  }
}

// Earlier builds gave up on a count after 3 days, and forgot it after 30 more, as these do.
const earlier_queue_options = jobs.Options { give_up: :after(72h), keep_given_up_for: 720h }

pub type Server = roomy | short | short_and_giving_up

fn chosen_server() -> u8 {
  queue_options = match Server.from_name(Env.get("SERVER") else "") {
    some(:roomy) | none => return main()
    some(:short) => counting.queue_options
    some(:short_and_giving_up) => earlier_queue_options
  }

  serve_short_of_memory(queue_options) catch _ { return 1 }
  0
}

pub fn with_choice_of_server(scenario: fn()) {
  sim.allow_panics(1000)  // A count that runs out of memory is stopped as if it had panicked.
  scenarios.run(chosen_server, scenario)
}

pub fn restart_as(server: Server) { start(["SERVER={server.name}"]) }
