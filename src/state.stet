// The stored data, and the rules that every change to it has to follow.
import server/private_rows { Private }
import server/saved_state { Tx }
import server/store
import ./ballots { Ballot }
import ./tally { Line, Outcome }
import ./units { Money, PositiveMoney, Tokens }

pub type Title = Text
  where not it.is_blank() and it.char_count() <= 100, "must be 1 to 100 characters"

// One hackathon's pot. `organizer` is the id of the member who opened it.
pub data Round {
  organizer: Text,
  name: Title,
  pot: PositiveMoney,
  cap: PositiveMoney,
  grant: Money = 0,
  is_closed: Bool = false,
} where grant <= cap

pub data RoundIndexes { organizer: store.Index<Text> }

pub RoundIndexes is store.Indexes<Text, Round> {
  fn add_keys(edit self, _id: Text, round: Round) { @organizer.add(round.organizer) }
}

// Someone who is in a round, and the tokens that they've been issued. The organizer is one too.
pub data Attendee { name: Text, tokens: Tokens }

pub data AttendeeIndexes { member: store.Index<Text> }

pub AttendeeIndexes is store.Indexes<Seat, Attendee> {
  fn add_keys(edit self, seat: Seat, _attendee: Attendee) { @member.add(seat.1) }
}

// A round's id and a member's.
pub type Seat = (Text, Text)

// A project that's merged is called a duplicate of the one that it's merged into.
pub type ProjectStatus = active | withdrawn(reason: Title) | merged(into: Int)

// `team` has the ids of its members, who are all attendees.
pub data Project { name: Title, team: List<Text>, status: ProjectStatus = :active }

pub data ProjectIndexes { merged_into: store.Index<(Text, Int)> }

pub ProjectIndexes is store.Indexes<(Text, Int), Project> {
  fn add_keys(edit self, key: (Text, Int), project: Project) {
    if project.status is :merged(into) { @merged_into.add((key.0, into)) }
  }
}

// The key is a round's id and the project's number.
pub type Projects = store.Table<(Text, Int), Project, store.InMemory, ProjectIndexes>

pub type State {
  pub rounds: store.Table<Text, Round, store.InMemory, RoundIndexes> = store.Table(),
  pub attendees: store.Table<Seat, Attendee, store.InMemory, AttendeeIndexes> = store.Table(),
  pub projects: Projects = store.Table(),
  pub ballots: store.Table<Seat, Private<Ballot>> = store.Table(),
  pub outcomes: store.Table<Text, Outcome> = store.Table(),
}

pub State is store.Tables

pub const database = saved_state.Database<State>.new()

pub State is saved_state.Stored {
  keeps_members = true
  keeps_jobs = true

  // This runs after every change, whichever route made it. If a rule is broken, nothing is saved.
  fn rules(before: State, after: State, edit tx: Tx) {
    // A new table won't compile until it's listed here.
    State { rounds, attendees, projects, ballots, outcomes } = after

    terms_are_fixed = rounds.all_changes(before.rounds, (_, was, now) => match (was, now) {
      (none, some(round)) => round.organizer == tx.user_id
      (some(earlier), some(round)) => earlier.organizer == tx.user_id
        and round == Round { ..earlier, is_closed: true }
      (_, none) => false
    })

    kept_terms =
      tx.keeps_rule("a round's only change is that its organizer closes it", terms_are_fixed)
    proved require kept_terms

    organizer_issues = attendees.all_changes(before.attendees, ((round_id, _), _, now) => {
      now is not none and after.is_run_by(round_id, tx.user_id)
    })

    kept_issuer = tx.keeps_rule("only the organizer admits people, and they stay", organizer_issues)
    proved require kept_issuer

    organizer_enters = projects.all_changes(before.projects, ((round_id, _), _, now) => {
      now is not none and after.is_run_by(round_id, tx.user_id)
    })

    kept_entries =
      tx.keeps_rule("only the organizer enters projects, and they stay", organizer_enters)
    proved require kept_entries

    // The count and the pledges follow only one `into`, so merges mustn't form a chain.
    has_no_chain = projects.all_changes(before.projects, (key, was, now) => {
      if was?.status == now?.status { return true }
      some(:merged(into)) = now?.status else return true
      status_in(projects, key.0, into) is some(:active)
        and projects.count_by(it => it.merged_into, key) == 0
    })

    kept_merges =
      tx.keeps_rule("a project with no duplicates is merged into an active one", has_no_chain)
    proved require kept_merges

    own_pledges = ballots.all_changes(before.ballots, ((round_id, member_id), _, now) => match now {
      some(stored) => member_id == tx.user_id and stored.owner == tx.user_id
      none => after.issued((round_id, member_id)) == 0
    })

    kept_owner =
      tx.keeps_rule("pledges are their owner's, and only go with their tokens", own_pledges)
    proved require kept_owner

    // Overspending could come from either side: a larger ballot, or fewer tokens.
    reader = private_rows.read_as(tx.user_id)
    ballots_fit = ballots.all_changes(before.ballots, (seat, _, now) => match now {
      some(stored) => stored.read(reader) is some(ballot) and ballot.spent() <= after.issued(seat)
      none => true
    })

    tokens_cover = attendees.all_changes(before.attendees, (seat, _, _) => {
      after.issued(seat) >= before.issued(seat) or not ballots.has(seat)
    })

    kept_budget =
      tx.keeps_rule("nobody pledges more than they were issued", ballots_fit and tokens_cover)
    proved require kept_budget

    only_while_open = attendees.all_changes(
      before.attendees,
      ((round_id, _), _, _) => after.is_open(round_id),
    )
      and projects.all_changes(before.projects, ((round_id, _), _, _) => after.is_open(round_id))
      and ballots.all_changes(before.ballots, ((round_id, _), _, _) => after.is_open(round_id))

    kept_closed =
      tx.keeps_rule("a closed round's tokens, teams and pledges are final", only_while_open)
    proved require kept_closed

    counted_once = outcomes.all_changes(before.outcomes, (round_id, was, now) => {
      was is none
        and now is some(outcome)
        and rounds.get(round_id) is some(round)
        and round.is_closed
        and outcome.pot == round.pot
        and outcome.cap == round.cap
        and outcome.grant == round.grant
    })

    kept_outcome = tx.keeps_rule("a round's pot is shared once, after it closes", counted_once)
    proved require kept_outcome

    // The count runs between two changes, where a proof can't follow it, so this is only checked.
    counted_in_full = outcomes.all_changes(before.outcomes, (round_id, _, now) => match now {
      some(outcome) => outcome.lines.map(turnout_of) == after.turnouts(round_id)
      none => true
    })

    tx.guard_rule("an outcome has its round's projects, backers and tokens", counted_in_full)
  }
}

// How many people from outside its team back a project, and with how many tokens.
data Turnout { project: Int, backers: Int = 0, tokens: Int = 0 }

fn turnout_of(line: Line) -> Turnout {
  Turnout { project: line.project, backers: line.support.backers, tokens: line.support.tokens }
}

// This shares no code with the count, which it checks. It leaves out the matches, since going
// through every pair of backers again would hold up other changes.
fn State.turnouts(self, round_id: Str) -> List<Turnout> {
  var turnouts = Map<Int, Turnout>(), own_projects = Map<Text, Set<Int>>()
  var counted_as = Map<Int, Int>()
  for ((_, number), project) in @projects.all().under(round_id).to_list() {
    if project.status is :active { turnouts[number] = Turnout { project: number } }
    counted = if project.status is :merged(into) { into } else { number }
    counted_as[number] = counted
    for member_id in project.team { own_projects.get_or_insert(member_id, Set()).add(counted) }
  }

  for stored in @ballots.all().under(round_id).values() {
    ballot = stored.read(private_rows.read_as(stored.owner)) else panic("its owner can read it")
    own = own_projects.get(stored.owner) else Set()
    var backed = Set<Int>()
    for number, tokens in ballot.pledges {
      counted = counted_as[number]
      if not own.has(counted) and edit turnouts.get(counted) is some(turnout) {
        if backed.add(counted) { turnout.backers += 1 }
        turnout.tokens += tokens
      }
    }
  }

  turnouts.values()
}

fn State.issued(self, seat: Seat) -> Tokens { @attendees.get(seat)?.tokens else 0 }

fn State.is_open(self, round_id: Str) -> Bool {
  @rounds.get(round_id) is some(round) and not round.is_closed
}

fn State.is_run_by(self, round_id: Str, member_id: Str) -> Bool {
  @rounds.get(round_id) is some(round) and round.organizer == member_id
}

pub fn State.attendee_name(self, round_id: Str, member_id: Str) -> Text {
  attendee = @attendees.get((round_id, member_id)) else panic("an attendee is never removed")
  attendee.name
}

pub fn status_in(projects: Projects, round_id: Str, number: Int) -> ProjectStatus? {
  projects.read((round_id, number), project => project.status)
}

// ## For claims

pub spec fn is_active(state: State, round_id: Str, number: Int) -> Bool {
  state.projects.row((round_id, number))?.status is some(:active)
}
