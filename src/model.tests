// A slow, plain model of one round, from README.md and NOTES.md. It shares no code with the server.
import json { Json }

pub type Person = org | ama | kofi | esi | yaw

pub data Pledged is Json { project: Int, tokens: Int }

pub data Model {
  pot: Int,
  cap: Int,
  grant: Int,
  issued: Map<Person, Int> = Map(),
  teams: List<List<Person>> = [],
  withdrawn: Set<Int> = Set(),
  merged_into: Map<Int, Int> = Map(),
  pledges: Map<Person, List<Pledged>> = Map(),
  is_closed: Bool = false,
}

// ## Requests, each of which returns its status

pub fn Model.issue(edit self, person: Person, tokens: Int) -> Int {
  if @is_closed or tokens < (@issued.get(person) else 0) { return 409 }
  @issued[person] = tokens
  200
}

pub fn Model.take_back(edit self, person: Person) -> Int {
  if @is_closed { return 409 }
  @issued[person] = 0
  @pledges[person] = []
  204
}

pub fn Model.enter(edit self, team: [Person]) -> Int {
  if @is_closed { return 409 }
  @teams.push(copy team)
  201
}

pub fn Model.correct(edit self, project: Int, team: [Person]) -> Int {
  if @is_closed { return 409 }
  if project > @teams.size { return 404 }
  @teams[project - 1] = copy team
  200
}

pub fn Model.withdraw(edit self, project: Int) -> Int {
  if @is_closed { return 409 }
  if project > @teams.size { return 404 }
  if not @is_active(project) { return 409 }
  @withdrawn.add(project)
  200
}

pub fn Model.merge(edit self, project: Int, into: Int) -> Int {
  if @is_closed { return 409 }
  if project > @teams.size { return 404 }
  if into > @teams.size or into == project { return 400 }
  if not @is_active(project) or not @is_active(into) or @merged_into.values().has(project) {
    return 409
  }

  @merged_into[project] = into
  200
}

pub fn Model.reinstate(edit self, project: Int) -> Int {
  if @is_closed { return 409 }
  if project > @teams.size { return 404 }
  _ = (@withdrawn.swap_remove(project), @merged_into.swap_remove(project))
  200
}

pub fn Model.pledge(edit self, person: Person, pledges: [(Int, Int)]) -> Int {
  if @is_closed { return 409 }
  for (project, _) in pledges {
    if project > @teams.size or pledges.count(other => other.0 == project) > 1 { return 400 }
  }

  if pledges.any(pledge => @is_suspended(pledge.0)) { return 409 }
  spare = (@issued.get(person) else 0) - pledges.sum(pledge => pledge.1)
  if spare < 0 { return 409 }

  suspended = @ballot(person).filter(pledge => @is_suspended(pledge.project))
  @pledges[person] = pledges.map(((project, tokens)) => Pledged { project, tokens })
  if pledges.size > 0 and suspended.sum(pledge => pledge.tokens) <= spare {
    @pledges[person].append(suspended)
  }

  200
}

pub fn Model.close(edit self) -> Int {
  if @is_closed { return 409 }
  @is_closed = true
  202
}

// ## What people are shown

pub fn Model.projects(self) -> List<Int> { List.filled_by(@teams.size, i => i + 1) }

pub fn Model.ballot(self, person: Person) -> List<Pledged> { @pledges.get(person) else [] }

pub fn Model.is_active(self, project: Int) -> Bool {
  not @withdrawn.has(project) and not @merged_into.has(project)
}

fn Model.original_of(self, project: Int) -> Int { @merged_into.get(project) else project }

pub fn Model.is_suspended(self, project: Int) -> Bool { @withdrawn.has(@original_of(project)) }

fn Model.whole_team(self, project: Int) -> List<Person> {
  @projects().filter(other => @original_of(other) == project).flat_map(other => @teams[other - 1])
}

pub fn Model.sees_breakdown(self, person: Person, project: Int) -> Bool {
  @whole_team(project).has(person) or (person == :org and @ballot(:org).is_empty())
}

// The round as it would be if just its active projects had been entered, each once.
pub fn Model.entered_once(self) -> Model {
  active = @projects().filter(project => @is_active(project))
  var plain = Model {
    pot: @pot,
    cap: @cap,
    grant: @grant,
    teams: active.map(project => @whole_team(project)),
  }

  for person in Person.all {
    for at, project in active {
      tokens = @ballot(person)
        .filter(pledge => @original_of(pledge.project) == project)
        .sum(pledge => pledge.tokens)
      if tokens > 0 {
        plain.pledges.get_or_insert(person, []).push(Pledged { project: at + 1, tokens })
      }
    }
  }

  plain
}

// ## The count, which knows nothing of statuses, and so is for a round from `entered_once`

fn Model.counted(self, person: Person, project: Int) -> Int {
  if @teams[project - 1].has(person) { return 0 }
  @ballot(person).filter(pledge => pledge.project == project).sum(pledge => pledge.tokens)
}

// In millionths of a token.
fn Model.earned(self, project: Int, is_discounted: Bool = true) -> Int {
  backers = Person.all.filter(person => @counted(person, project) > 0)
  var total = 0
  for i, a in backers {
    for b in backers[i + 1..] {
      in_common = @projects().count(other => @counted(a, other) * @counted(b, other) > 0)
      root = (@counted(a, project) * @counted(b, project) * 1_000_000_000_000).isqrt()
      total += if is_discounted { root / in_common } else { root }
    }
  }

  total
}

fn Model.matches(self) -> List<Int> { @projects().map(project => @earned(project)) }

fn split(pot: Int, matches: [Int]) -> List<Int> {
  total = matches.sum()
  if total == 0 { return copy matches }
  var shares = matches.map(earned => pot * earned / total)
  queue = List.filled_by(matches.size, i => i).sorted_by(i => (-(pot * matches[i] % total), i))
  for i in queue.first_items(pot - shares.sum()) { shares[i] += 1 }
  shares
}

// Caps all the projects that are over at once, and shares the rest again.
fn split_under_cap(pot: Int, cap: Int, matches: [Int]) -> List<Int> {
  is_over = matches.map(earned => pot * earned > cap * matches.sum())
  if not is_over.has(true) { return split(pot, matches) }
  capped = is_over.map(over => if over { cap } else { 0 })
  others = List.filled_by(matches.size, i => if is_over[i] { 0 } else { matches[i] })
  shares = split_under_cap(pot - capped.sum(), cap, others)
  List.filled_by(matches.size, i => capped[i] + shares[i])
}

// Lowers the grant a unit at a time, until the pot covers one for each match.
fn Model.grants(self) -> List<Int> {
  var grants = @matches().map(earned => if earned == 0 { 0 } else { @grant })
  while grants.sum() > @pot { grants = grants.map(grant => max(grant - 1, 0)) }
  grants
}

fn Model.rest(self) -> Int { @pot - @grants().sum() }

pub fn Model.awards(self) -> List<Int> {
  grants = @grants()
  shares = split_under_cap(@rest(), @cap - (grants.max() else 0), @matches())
  List.filled_by(grants.size, i => grants[i] + shares[i])
}

// Any part of a token is shown as a whole one.
fn in_tokens(millionths: Int) -> Int {
  millionths / 1_000_000 + if millionths % 1_000_000 > 0 { 1 } else { 0 }
}

// Returns each figure's name and its JSON.
pub fn Model.breakdown(self, project: Int) -> List<(Text, Text)> {
  pledged = Person.all.map(person => @counted(person, project)).filter(tokens => tokens > 0)
  (in_full, earned) =
    (in_tokens(@earned(project, is_discounted: false)), in_tokens(@earned(project)))
  grant = @grants()[project - 1]
  (share, award) = (split(@rest(), @matches())[project - 1], @awards()[project - 1])
  [
    ("backers", "{pledged.size}"),
    ("tokens", if pledged.size == 1 { "null" } else { "{pledged.sum()}" }),
    ("match_before_discount", "{in_full}"),
    ("overlap_discount", "{in_full - earned}"),
    ("match", "{earned}"),
    ("all_matches", "{in_tokens(@matches().sum())}"),
    ("grant", "{grant}"),
    ("share_of_pot", "{share}"),
    ("redistributed", "{award - grant - share}"),
    ("award", "{award}"),
  ]
}
