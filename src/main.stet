// A service that shares a sponsor's pot among a hackathon's projects, by sealed pledges.
//
// What must never happen, and what stops it:
// - A round's terms change, or anything in it does after closing. `State.rules` refuses that.
// - Someone other than the organizer issues tokens or changes a team. `State.rules` refuses that.
// - Someone else withdraws or merges a project, or merges form a chain. `State.rules` refuses that.
// - Someone pledges more than they were issued, or in another's name. `State.rules` refuses that.
// - Sending pledges loses suspended ones needlessly. `pledges.save_pledges` claims that it doesn't.
// - Someone reads another's pledges. The claim below and those in access.stet refuse that.
// - A reply depends on another's ballot, other than by the count. privacy.stet rules that out.
// - A reply tells more of a match than its whole tokens, rounded up. privacy.stet rules that out
//   too.
// - The awards don't add up, or one is over the cap. The claims on `tally.Outcome` refuse that.
// - Grants overdraw the pot, or go to a project with no match. `tally.count` claims that they
//   don't.
// - A team's own pledges, or a lone backer's, earn a match. `tally.count` claims that they don't.
// - A ballot is counted twice, or not at all. round_count.stet and `State.rules` rule that out.
// - A closed round is never counted. counting.stet never gives up, and looks for one at each start.
// - A withdrawn project or a duplicate is paid. `round_count.count_sealed` claims that it isn't.
// - A merged project fares unlike one entered once. `tally.merging_is_entering_once` refutes that.
// - Reinstating a project leaves a trace. `projects.reinstating_undoes` rules that out.
// - Someone joins by a name that no organizer can admit. `accounts.join` refuses that.
// - One member's idempotency keys fill the server. `main` limits how many the store keeps for each.
// - Someone opens a round without the operator's key. `rounds.save_round` takes an `access.Opener`.
// - That key is saved, logged or sent. Only organizer_key.stet may read it, as package.stet says.

import cores
import settings
import system
import server/auth
import server/config
import server/http
import server/members
import server/private_rows
import server/saved_state
import ./access
import ./accounts
import ./attendees
import ./counting
import ./organizer_key
import ./pledges
import ./privacy
import ./projects
import ./results
import ./round_count
import ./rounds
import ./state { database }
import ./tally

// A saved ballot can only be opened for its owner, to count a closed round, and by the rules, which
// send nothing.
claim never uses private_rows.read_as except [
  access.viewer_for,
  access.writer_for,
  round_count.count_sealed,
  state.State.rules,
]

// Every outcome is the count of a closed round's saved rows, and no route can ask for one.
claim never uses tally.count except [round_count.count_sealed]
claim never uses round_count.count_sealed except [counting.count]

fn add_routes(edit router: http.Router<Text>) {
  accounts.add_routes(edit router)
  rounds.add_routes(edit router)
  attendees.add_routes(edit router)
  projects.add_routes(edit router)
  pledges.add_routes(edit router)
  results.add_routes(edit router)
  counting.add_worker(edit router)
  router.health("/healthz", () => true)
}

fn sign_in(request: http.SignInRequest) -> auth.SignIn<Text> {
  members.identify_caller(request, database.members())
}

// HOSTS lists the names that the server answers to, and DATA is the folder for its data. If
// ORGANIZER_KEY is set, it takes that key to open a round.
fn main() {
  system.private_file_modes()  // so that this machine's other users can't read the pledges
  host = settings.host("HOST") else "127.0.0.1"
  port = settings.port("PORT") else 8080
  http_config = http.Config { max_body: 65_536 }

  // Check the settings first, since opening the data may upgrade it, and that can't be undone.
  http_config.validate(host)
  key = organizer_key.from_settings()

  // A whole hackathon may sign up from the venue's one address.
  sign_ups = members.Options { max_hourly_sign_ups_per_ip: 2 * attendees.max_attendees }

  // Each key's reply is kept in memory for 24 hours, where it takes room that sign-ups need.
  store_options = saved_state.Options { members: sign_ups, max_idempotency_keys_per_caller: 5_000 }
  with saved_state.Store = database.open(store_options), settings.Given = settings.give(key) {
    cores.each(config.core_count(port), _ => {
      http.serve(
        host,
        port,
        http_config,
        sign_in,
        http.coded_errors,
        add_routes,
        store: database.upkeep(),
      )
    })
  }
}
