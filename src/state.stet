// The stored data, and the rules that every change to it has to follow.
import server/saved_state { Tx }
import server/store
import ./units { PositiveMoney }

pub type Title = Text
  where not it.is_blank() and it.char_count() <= 100, "must be 1 to 100 characters"

// One hackathon's pot. `organizer` is the id of the member who opened it.
pub data Round { organizer: Text, name: Title, pot: PositiveMoney, cap: PositiveMoney }

pub data RoundIndexes { organizer: store.Index<Text> }

pub RoundIndexes is store.Indexes<Text, Round> {
  fn add_keys(edit self, _id: Text, round: Round) { @organizer.add(round.organizer) }
}

pub type State {
  pub rounds: store.Table<Text, Round, store.InMemory, RoundIndexes> = store.Table(),
}

pub State is store.Tables

pub const database = saved_state.Database<State>.new()

pub State is saved_state.Stored {
  keeps_members = true

  // This runs after every change, whichever route made it. If a rule is broken, nothing is saved.
  fn rules(before: State, after: State, edit tx: Tx) {
    State { rounds } = after  // A new table won't compile until it's listed here.

    terms_are_fixed = rounds.all_changes(before.rounds, (_, was, now) => match (was, now) {
      (none, some(round)) => round.organizer == tx.user_id
      _ => false
    })

    kept_terms = tx.keeps_rule("a round keeps the terms that its organizer set", terms_are_fixed)
    proved require kept_terms
  }
}
