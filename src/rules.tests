// These tests break each rule on purpose. The routes never do, so nothing else would notice if one
// were weakened or removed.
import server/saved_state
import ./access { app_role }
import ./state { Account, Goal, Graph, Release, Terms, Tester }
import ./version { Version }

const polls = ReleaseId { graph: "g", feature: "polls" }

// Everyone but the loner is friends with everyone else. Ann and Bo are the first cluster of a
// release, Cy and Di are its second, and it has room for one more.
fn sample() -> State {
  var state = State {}
  state.graphs.put("g", Graph {})
  names: List<Text> = ["ann", "bo", "cy", "di", "ed", "flo", "aside", "outdated"]
  for name in names + ["loner"] {
    app_version = Version { major: if name == "outdated" { 1 } else { 2 } }
    state.accounts.put(("g", name), Account { app_version })
  }

  for name in names {
    state.friends.put(("g", name), names.filter(other => other != name))
  }

  terms = Terms { min_app_version: Version { major: 2 }, cluster_size: 2, seed: 0 }
  state.releases.put(polls, Release { terms, goal: Goal { target: 4, limit: 5 }, clusters_made: 2 })
  for at, name in names[..4] { add(edit state, name, 1 + at / 2) }
  state.comparison.put((polls, "aside"), 1)
  state.things.put((polls, "di", "poll"), ())
  state
}

fn add(edit state: State, account: Str, cluster: Int = 2) {
  state.testers.put((polls, account), Tester { cluster })
}

fn set_goal(edit state: State, target: Size, limit: Size) {
  expect state.releases.update(polls, release => { release.goal = Goal { target, limit } })
}

fn broken_by(make_edit: fn(edit State)) -> Text { broken_in(sample(), make_edit) }

// The first rule that an edit breaks, or "".
fn broken_in(before: State, make_edit: fn(edit State), role: Int = manager_role) -> Text {
  var after = copy before, tx = saved_state.fake_tx("mia", Moment.epoch(), role)
  make_edit(edit after)
  saved_state.run_rules(before, after, edit tx)
  if tx.broken_rule is some(broken) { "{broken.text()}" } else { "" }
}

expect broken_by(state => add(edit state, "ed")) == ""

test "an account is in a graph" {
  account = Account { app_version: Version { major: 1 } }
  expect broken_by(state => state.accounts.put(("h", "ann"), account)) == "an account is in a graph"
  expect broken_by(state => state.graphs.remove("g")) == "an account is in a graph"
}

test "widening never removes anyone" {
  expect broken_by(state => {
    set_goal(edit state, 6, 6)
    for name in ["cy", "di"] { state.testers.remove((polls, name)) }
  }) == "widening never removes anyone"
}

fn shrink_to_two(edit state: State, withdrawn: [Str]) {
  set_goal(edit state, 2, 5)
  for name in withdrawn { state.testers.remove((polls, name)) }
}

test "a tester keeps their cluster, and is only removed from an audience that's over its target" {
  rule = "widening never removes anyone"
  expect broken_by(state => add(edit state, "ann", 2)) == rule
  expect broken_by(state => for name in ["cy", "di"] { state.testers.remove((polls, name)) })
    == rule
}

test "the newest clusters go first, and whole" {
  rule = "the newest clusters go first, and whole"
  expect broken_by(state => shrink_to_two(edit state, ["cy", "di"])) == ""
  expect broken_by(state => shrink_to_two(edit state, ["ann", "bo"])) == rule
  expect broken_by(state => shrink_to_two(edit state, ["ann", "cy", "di"])) == rule
}

// Gives two friends a release of another feature.
fn release_events(edit state: State, accounts: [Str]) {
  events = ReleaseId { graph: "g", feature: "events" }
  state.releases.put(events, state.release(polls))
  for account in accounts { state.testers.put((events, account), Tester { cluster: 1 }) }
}

fn mark(edit state: State) {
  state.incompatible.put(("g", "polls", "events"), ())
  state.incompatible.put(("g", "events", "polls"), ())
}

test "nobody holds two incompatible features" {
  rule = "nobody holds two incompatible features"
  var marked = sample(), overlapping = sample()
  mark(edit marked)
  release_events(edit overlapping, ["di", "ed"])
  expect broken_in(marked, state => release_events(edit state, ["ed", "flo"])) == ""
  expect broken_in(marked, state => release_events(edit state, ["di", "ed"])) == rule
  expect broken_in(marked, state => release_events(edit state, ["di", "ed", "flo", "aside"]))
    == rule
  expect broken_in(overlapping, mark) == rule
  expect broken_in(marked, state => state.incompatible.remove(("g", "polls", "events"))) == rule
}

test "an audience never exceeds its limit" {
  rule = "an audience never exceeds its limit"
  expect broken_by(state => for name in ["ed", "flo"] { add(edit state, name) }) == rule
  expect broken_by(state => set_goal(edit state, 3, 3)) == rule
  expect broken_by(state => state.releases.remove(polls)) == rule
}

test "nobody in a comparison group gets in" {
  rule = "nobody in a comparison group gets in"
  expect broken_by(state => add(edit state, "aside")) == rule
  expect broken_by(state => state.comparison.put((polls, "ann"), 1)) == rule
  expect broken_by(state => state.comparison.remove((polls, "aside")))
    == "a comparison group is fixed"
}

test "a new tester has a new enough app, and a friend who won't lose the feature before them" {
  expect broken_by(state => add(edit state, "outdated")) == "a new tester's app is new enough"
  expect broken_by(state => add(edit state, "loner")) == "a new tester has a friend who's in"
  expect broken_by(state => add(edit state, "ed", 0)) == "a new tester has a friend who's in"
}

test "only a tester makes things" {
  expect broken_by(state => state.things.put((polls, "ann", "poll"), ())) == ""
  expect broken_by(state => state.things.put((polls, "ed", "poll"), ()))
    == "only a tester makes things"
}

const keeps_things = "a thing is deleted alone, or with its release"

test "losing the feature keeps what was made with it" {
  expect broken_by(state => {
    shrink_to_two(edit state, ["cy", "di"])
    state.things.remove((polls, "di", "poll"))
  }) == keeps_things
}

test "no change deletes a thing as a side effect, whether its maker is a tester or can only read it" {
  var saved = sample()
  key = (polls, each("ann", "flo"), "lunch")
  saved.things.put(key, ())
  expect broken_in(saved, state => state.things.remove(key)) == ""
  expect broken_in(saved, state => {
    state.things.remove(key)
    match each(0..5) {
      0 => state.things.remove((polls, "di", "poll"))
      1 => add(edit state, "ed")
      2 => set_goal(edit state, 6, 6)
      3 => mark(edit state)
      else => state.accounts.put(("g", "flo"), Account { app_version: Version { major: 3 } })
    }
  }) == keeps_things
}

test "things can go with a release that has no audience" {
  var saved = sample()
  _ = saved.testers.remove_range(:under(polls))
  saved.things.put((polls, "ann", "poll"), ())
  expect broken_in(saved, state => {
    state.releases.remove(polls)
    _ = state.things.remove_range(:under(polls))
  }) == ""
}

fn invite(edit state: State, account: Str) {
  state.testers.put((polls, account), Tester { cluster: 1, invited_by: "ann" })
}

fn unmark(edit state: State) {
  state.incompatible.remove(("g", "polls", "events"))
  state.incompatible.remove(("g", "events", "polls"))
}

test "a mark can't be dropped to let someone in, or along with another" {
  var saved = sample()
  mark(edit saved)
  release_events(edit saved, ["ed", "flo"])
  for key in [("g", "polls", "albums"), ("g", "albums", "polls")] {
    saved.incompatible.put(key, ())
  }

  expect broken_in(saved, unmark) == ""
  expect broken_in(saved, state => {
    unmark(edit state)
    match each(0..4) {
      0 => invite(edit state, "ed")
      1 => set_goal(edit state, 6, 6)
      2 => state.graphs.put("h", Graph {})
      else => _ = state.incompatible.remove_range(:under("g"))
    }
  }) == "a mark is dropped alone, or with its graph"
}

test "a limit can't be raised for an invitation, or along with another release's" {
  rule = "a release is resized alone, and keeps its terms"
  expect broken_by(state => {
    set_goal(edit state, 6, 6)
    for name in ["ed", "flo"] { add(edit state, name) }
  }) == ""

  expect broken_by(state => {
    set_goal(edit state, each(4, 6), 6)
    match each(0..3) {
      0 => for name in ["ed", "flo"] { invite(edit state, name) }
      1 => release_events(edit state, [])
      else => state.graphs.put("h", Graph {})
    }
  }) == rule

  expect broken_by(state => {
    _ = state.releases.update(polls, release => { release.terms.min_app_version.major = 1 })
    invite(edit state, "outdated")
  }) == rule
}

test "a volunteer is an account, keeps their place, and goes with their release" {
  rule = "a volunteer is an account, in a release's list"
  events = ReleaseId { graph: "g", feature: "events" }
  expect broken_in(sample(), state => state.volunteers.put((polls, "outdated"), 1), role: app_role)
    == ""
  expect broken_by(state => state.volunteers.put((polls, "nobody"), 1)) == rule
  expect broken_by(state => state.volunteers.put((events, "ed"), 1)) == rule

  var saved = sample()
  release_events(edit saved, [])
  saved.volunteers.put((events, "ed"), 2)
  expect broken_in(saved, state => state.releases.remove(events)) == rule
  expect broken_in(saved, state => state.volunteers.put((events, "ed"), 1))
    == "a volunteer keeps their place"
}

fn opt_out(edit state: State, account: Str) {
  state.opted_out.put(("g", account), ())
  state.testers.remove((polls, account))
}

test "whoever has opted out is in no audience, no list of volunteers and no new comparison group" {
  rule = "whoever has opted out takes no part"
  var saved = sample()
  opt_out(edit saved, "ed")
  saved.volunteers.put((polls, "flo"), 1)
  expect broken_in(saved, state => match each(0..5) {
    0 => invite(edit state, "ed")
    1 => state.volunteers.put((polls, "ed"), 2)
    2 => {
      release_events(edit state, [])
      state.comparison.put((ReleaseId { graph: "g", feature: "events" }, "ed"), 1)
    }
    3 => state.opted_out.put(("g", "ann"), ())
    else => state.opted_out.put(("g", "flo"), ())
  }) == rule
}

const opts_out_alone = "an opt-out starts or ends alone, or ends with its graph"

test "someone who opts out leaves alone, from any cluster" {
  expect broken_in(
    sample(),
    state => opt_out(edit state, each("ann", "di", "aside")),
    role: app_role,
  ) == ""
  expect broken_by(state => opt_out(edit state, "nobody")) == opts_out_alone
  expect broken_by(state => {
    opt_out(edit state, "cy")
    state.testers.remove((polls, "di"))
  }) == "widening never removes anyone"

  expect broken_by(state => {
    opt_out(edit state, "cy")
    match each(0..6) {
      0 => opt_out(edit state, "di")
      1 => invite(edit state, "ed")
      2 => set_goal(edit state, 3, 3)
      3 => state.volunteers.put((polls, "ed"), 1)
      4 => state.things.put((polls, "ann", "poll"), ())
      else => mark(edit state)
    }
  }) == opts_out_alone
}

test "an opt-out can't be ended to let someone in, or by a batch, and doesn't outlast its graph" {
  var saved = sample()
  opt_out(edit saved, "ed")
  expect broken_in(saved, state => state.opted_out.remove(("g", "ed")), role: app_role) == ""
  expect broken_in(saved, state => {
    state.opted_out.remove(("g", "ed"))
    match each(0..3) {
      0 => invite(edit state, "ed")
      1 => state.volunteers.put((polls, "ed"), 1)
      else => state.accounts.put(("g", "ed"), Account { app_version: Version { major: 3 } })
    }
  }) == opts_out_alone

  expect broken_in(saved, state => {
    state.graphs.remove("g")
    _ = state.accounts.remove_range(:under("g"))
  }) == opts_out_alone
}

test "an account is only removed if it was unused, and is then in no list of volunteers" {
  rule = "a removed account was unused, and is in no release"
  var saved = sample()
  saved.things.put((polls, "ed", "poll"), ())
  saved.volunteers.put((polls, "loner"), 1)
  expect broken_in(
    saved,
    state => state.accounts.remove(("g", each("ann", "aside", "ed", "loner"))),
  ) == rule

  expect broken_in(saved, state => {
    shrink_to_two(edit state, ["cy", "di"])
    state.accounts.remove(("g", "cy"))
  }) == rule

  expect broken_in(saved, state => {
    release_events(edit state, [])
    state.comparison.put((ReleaseId { graph: "g", feature: "events" }, "flo"), 1)
    state.accounts.remove(("g", "flo"))
  }) == rule

  expect needs_a_manager(saved, state => {
    state.volunteers.remove((polls, "loner"))
    state.accounts.remove(("g", "loner"))
  })
}

const managers_only = "only a manager does more than act for an account"

test "the app's servers can invite, but can't change a limit or a mark" {
  rule = managers_only
  var marked = sample()
  mark(edit marked)
  expect broken_in(marked, state => invite(edit state, "ed"), role: app_role) == ""
  expect broken_in(marked, state => set_goal(edit state, 4, 6), role: app_role) == rule
  expect broken_in(marked, unmark, role: app_role) == rule
}

fn needs_a_manager(before: State, make_edit: fn(edit State)) -> Bool {
  broken_in(before, make_edit) == ""
    and broken_in(before, make_edit, role: app_role) == managers_only
}

test "the app's servers can't withdraw a cluster, add someone uninvited or change a graph" {
  var over_target = sample()
  add(edit over_target, "ed")
  expect needs_a_manager(over_target, state => {
    for name in ["cy", "di", "ed"] { state.testers.remove((polls, name)) }
  })

  updated = Account { app_version: Version { major: 2 } }
  expect needs_a_manager(sample(), state => add(edit state, "ed"))
  expect needs_a_manager(sample(), state => state.accounts.put(("g", "outdated"), updated))
}
