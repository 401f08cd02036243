// A project's duplicates and its whole team, which the count and a breakdown's readers both go by.
import ./state { State }

pub fn duplicates_of(state: State, round_id: Str, number: Int) -> List<Int> {
  claim are_all_duplicates(state, round_id, result, number)

  keys = state.projects.all_with_key(it => it.merged_into, (round_id, number)).keys()
  prove every key in keys {
    key.0 == round_id and is_duplicate(state, round_id, key.1, number)
  }

  keys.map(key => key.1)
}

// Returns the people on a project's team, and on its duplicates'.
pub fn whole_team(state: State, round_id: Str, number: Int) -> List<Text> {
  claim is_whole_team(state, round_id, result, number)

  duplicates = duplicates_of(state, round_id, number)
  var team = listed_team(state, round_id, number)
  for at, other in duplicates {
    invariant every member_id: Text {
      team.has(member_id)
        == (is_listed(state, round_id, member_id, number)
          or any i in 0..at { is_listed(state, round_id, member_id, duplicates[i]) })
    }

    team.append(listed_team(state, round_id, other))
  }

  team
}

fn listed_team(state: State, round_id: Str, number: Int) -> List<Text> {
  state.projects.get((round_id, number))?.team else panic("a project is never removed")
}

// ## For claims

pub spec fn is_duplicate(state: State, round_id: Str, other: Int, number: Int) -> Bool {
  state.projects.row((round_id, other))?.status is some(:merged(into)) and into == number
}

spec fn is_listed(state: State, round_id: Str, member_id: Str, number: Int) -> Bool {
  state.projects.row((round_id, number)) is some(project) and project.team.has(member_id)
}

pub spec fn is_on_team(state: State, round_id: Str, member_id: Str, number: Int) -> Bool {
  is_listed(state, round_id, member_id, number) or any other: Int {
    is_duplicate(state, round_id, other, number) and is_listed(state, round_id, member_id, other)
  }
}

pub spec fn is_whole_team(state: State, round_id: Str, team: [Text], number: Int) -> Bool {
  every member_id: Text {
    team.has(member_id) == is_on_team(state, round_id, member_id, number)
  }
}

// The list has each of the project's duplicates once, and nothing else.
pub spec fn are_all_duplicates(state: State, round_id: Str, listed: [Int], number: Int) -> Bool {
  (every other: Int {
    listed.has(other) == is_duplicate(state, round_id, other, number)
  })
    and every j in 0..listed.size {
      every i in 0..j { listed[i] != listed[j] }
    }
}
