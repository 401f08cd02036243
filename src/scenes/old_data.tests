// Data that earlier builds saved still opens.
import server/scenarios
import /src/main { with_custom_server }
import ./helpers { awards_in, Hackathon, log_in, statuses_in }
import ./samples { check_withdrawing_clinic }

// What the last build without statuses saved in a scene, less the padding. It has two copies of
// `trial_with_one_team`, one of them closed.
const data_before_statuses = embed "before_statuses/"

// The same two rounds as in `data_before_statuses`, as the last build without grants saved them.
const data_before_grants = embed "before_grants/"

fn with_saved_data(saved: [(Str, [u8])], scenario: fn()) {
  paths = saved.map(file => "data/{file.0}")
  files = List.filled_by(paths.size, i => (paths[i][..], saved[i].1))
  with_custom_server(files: files, scenario)
}

test "projects that were saved before there were statuses are active" with scenarios {
  with_saved_data(data_before_statuses, () => {
    (kofi, esi) = (log_in("kofi"), log_in("esi"))
    closed = Hackathon(kofi, "b5faa4f04779c83cf46ed008dce87a11")
    open = Hackathon(kofi, "ff754fbf13190db823a71f2ec5f7b284")
    for round in [closed, open] {
      expect statuses_in(round.projects(esi)) == ["active", "active", "active"]
    }

    expect awards_in(closed.results()) == [158, 316, 526]
    expect closed.breakdown(kofi, 3).body
      == `{"project":3,"name":"Clinic","backers":2,"tokens":41,`
        + `"match_before_discount":20,"overlap_discount":10,"match":10,`
        + `"all_matches":19,"grant":0,"share_of_pot":526,"redistributed":0,"award":526}`
    check_withdrawing_clinic(open, esi)
  })
}

test "rounds that were saved before there were grants have a grant of 0" with scenarios {
  with_saved_data(data_before_grants, () => {
    kofi = log_in("kofi")
    closed = Hackathon(kofi, "ccec9313d2983ff55f18e10a3e7d5791")
    open = Hackathon(kofi, "d7e57dbf657ca59b933d6872461efdb2")
    expect open.close().status() == 202
    for round in [closed, open] {
      expect kofi.get(round.path).int_at("grant") == 0 and round.results().int_at("grant") == 0
      expect awards_in(round.results()) == [158, 316, 526]
      expect round.payout(3) == [0, 526, 0, 526]
    }
  })
}
