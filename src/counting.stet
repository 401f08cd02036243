// Counts each round once it has closed. That's a job, since a large round takes too long to hold up
// other changes for, and a job is run again if the server stops partway.
import cores
import error
import server/http
import server/jobs
import server/saved_state { Tx }
import ./access
import ./state { database, State }
import ./tally { Outcome }

// Each job holds a round's id.
data Counts {}
Counts is jobs.Queue { name = "counts" }

pub const retries = jobs.Options {}

// Tests pass other `options`, to leave a count too little memory.
pub fn add_worker(edit router: http.Router<Text>, options: jobs.Options = retries) {
  router.background(() => Counts {}.run(database, :one_peer, count, save, options))
}

// Call this in the change that closes the round.
pub fn schedule(edit tx: Tx, round_id: Str) { Counts {}.add(edit tx, tx.user_id, round_id) }

fn count(job: jobs.Job<Text>) -> Outcome {
  claim before access.count_sealed(_, round_id) { round_id == job.value }

  state = database.state()
  cores.compute(() => access.count_sealed(state, job.value))
    else fail error.new(503, "the count was interrupted")
}

fn save(edit state: State, edit _tx: Tx, round_id: Text, outcome: Outcome) {
  round = state.rounds.get(round_id) else panic("a round is never removed")
  if not round.is_closed
      or outcome.pot != round.pot
      or outcome.cap != round.cap
      or outcome.grant != round.grant {
    panic("the round has changed since it was counted")
  }

  state.outcomes.insert(round_id, outcome)
}
