// Counts each round once it has closed. That's a job, since a large round takes too long to hold up
// other changes for, and a job is run again until it succeeds, even if the server stops partway.
import cores
import error
import server/http
import server/jobs
import server/rules
import server/saved_state { Tx }
import ./round_count
import ./state { database, State }
import ./tally { Outcome }

// Each job holds a round's id, and its owner is the round's organizer.
data Counts {}
Counts is jobs.Queue { name = "counts" }

// A count that fails is retried for good, since nothing else can give a round its awards. Only a
// few run at once, so that the counts in a backlog don't take each other's memory.
pub const queue_options = jobs.Options { give_up: :not_ever, max_concurrent: 8 }

// Tests pass other `options`, to leave a count too little memory.
pub fn add_worker(edit router: http.Router<Text>, options: jobs.Options = queue_options) {
  // With `:exact`, a count that fails delays no other.
  router.background(() => Counts {}.run(database, :exact, count, save, options))
  router.background(reschedule_uncounted)
}

// Call this in the change that closes the round.
pub fn schedule(edit tx: Tx, round_id: Str) { Counts {}.add(edit tx, tx.user_id, round_id) }

fn awaits_count(state: State, round_id: Str) -> Bool {
  state.rounds.get(round_id)?.is_closed == true and not state.outcomes.has(round_id)
}

// A start may have brought more memory, so each round that awaits its count gets a new job, which
// is due at once. This goes by the rounds, since earlier builds gave up on jobs, and later forgot
// them.
fn reschedule_uncounted() {
  for organizer in organizers_waiting(database.state()) {
    database.change(rules.no_caller(), (state, tx) => {
      Counts {}.remove_for(edit tx, organizer)
      for round_id in state.rounds.all_with_key(it => it.organizer, organizer).keys() {
        if awaits_count(state, round_id) { Counts {}.add(edit tx, organizer, round_id) }
      }
    })
  }
}

fn organizers_waiting(state: State) -> Set<Text> {
  var organizers = Set<Text>()
  for row in state.rounds.all() {
    if awaits_count(state, row.key()) { organizers.add(row.value().organizer) }
  }

  organizers
}

fn count(job: jobs.Job<Text>) -> Outcome {
  claim before round_count.count_sealed(_, round_id) { round_id == job.value }

  state = database.state()
  cores.compute(() => round_count.count_sealed(state, job.value))
    else fail error.new(503, "the count was interrupted")
}

fn save(edit state: State, edit _tx: Tx, round_id: Text, outcome: Outcome) {
  // `State.rules` tests this too, but it also has to be proved that no change breaks that rule. The
  // count ran before this change began, and a proof can't follow the outcome from there to here.
  round = state.rounds.get(round_id) else panic("a round is never removed")
  if not round.is_closed
      or outcome.pot != round.pot
      or outcome.cap != round.cap
      or outcome.grant != round.grant {
    panic("the round has changed since it was counted")
  }

  state.outcomes.insert(round_id, outcome)
}
