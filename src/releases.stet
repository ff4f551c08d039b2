// What managers do to a release. If one of these functions fails, it may have edited the state, so
// the change has to be discarded.
import error
import ./admission { are_all_in_incompatible_trials }
import ./guarantees {
  comparison_groups_stay, everyone_stays, holds, friendships_go_both_ways, has_lasting_friend,
  is_newcomer, is_set_aside, is_valid, is_volunteer, newcomers_have_friends,
  newcomers_have_new_apps, newcomers_spoil_no_comparison, new_clusters_are_newest,
  newest_leave_first, nothing_is_orphaned, only_invitations_pass_targets, only_resizes,
  only_shrinking_removes, removes_only_excess, things_stay,
}
import ./planning { Cluster }
import ./state { ClusterMember, Goal, Name, Release, ReleaseId, State, Terms, Tester }
import ./volunteers
import ./withdrawal

const max_releases = 100  // in a graph

// Makes a release with its volunteers, sets its comparison group aside, and then lets its first
// testers in.
pub fn launch(
  edit state: State,
  id: ReleaseId,
  terms: Terms,
  comparison_size: Int?,
  target: Size,
  limit: Size?,
  first_volunteers: [Name],
) {
  // A group that the manager didn't choose never leaves them with nobody to test the feature.
  claim if succeeds and comparison_size is none and target >= 2 {
    state.testers.count_in(:under(id)) > 0
  }

  // Those who asked for the feature are listed, and none of them is set aside.
  claim if succeeds {
    every account in first_volunteers {
      is_volunteer(state, id, account)
        and (is_set_aside(old state, id, account) or not is_set_aside(state, id, account))
    }
  }

  create(edit state, id, terms)
  for at, account in first_volunteers {
    volunteers.add(edit state, id, account) catch e { fail error.with_field(e, "volunteers[{at}]") }
  }

  set_aside(edit state, id, comparison_size)
  widen(edit state, id, target, limit)

  // A first tester needs a friend, so a target below two has none whatever the group is.
  if comparison_size is none and target >= 2 and state.audience_size(id) == 0 {
    fail error.conflict(
      "The comparison group would leave no testers. Set comparison_size, to 0 if need be.",
      code: "no_testers",
    )
  }
}

// Makes a release that nobody has yet.
fn create(edit state: State, id: ReleaseId, terms: Terms) {
  claim if is_valid(old state) { is_valid(state) }
  claim if succeeds { state.releases.row(id) == Release { terms } }
  claim succeeds
    == ((old state).graphs.row(id.graph) is not none
      and (old state).releases.row(id) is none
      and (old state).releases.rows_with(it => it.graph, id.graph).size() < 100)

  _ = state.graph(id.graph)
  if state.releases.has(id) {
    fail error.conflict("That feature already has a release.", code: "name_taken")
  }

  if state.releases_in(id.graph).size >= max_releases {
    fail error.conflict("A graph can have at most {max_releases} releases.", code: "over_quota")
  }

  state.releases.insert(id, Release { terms })
}

// Chooses the comparison group, in the change that makes the release.
fn set_aside(edit state: State, id: ReleaseId, size: Int?) {
  claim if is_valid(old state) { is_valid(state) }
  claim comparison_groups_stay(old state, state)
  claim every account: Text {
    if is_volunteer(state, id, account) {
      is_set_aside(state, id, account) == is_set_aside(old state, id, account)
    }
  }

  group = planning.comparison_group(state, id, size)

  // The group can't be filled later, so a release only goes without one if its manager says so.
  if group.is_empty() and size != 0 {
    fail error.conflict(
      "No friends can be set aside. To go without, set comparison_size to 0.",
      code: "no_comparison_group",
    )
  }

  in_incompatible_trials = admission.all_in_incompatible_trials(state, id)
  for at, cluster in group {
    invariant if is_valid(old state) { is_valid(state) }

    for account in cluster {
      check_proposed(state, id, account, in_incompatible_trials)
      state.comparison.insert((id, account), at + 1)
    }
  }
}

// Adds clusters up to the target. Without a `limit`, that's raised only if the target passes it.
pub fn widen(edit state: State, id: ReleaseId, target: Size, limit: Size?) {
  claim if is_valid(old state) { is_valid(state) }
  claim everyone_stays(old state, state)
  claim only_resizes(old state, state, id)
  claim state.releases.row(id)?.terms == (old state).releases.row(id)?.terms
  claim only_invitations_pass_targets(old state, state)
  claim if is_valid(old state) { new_clusters_are_newest(old state, state) }
  claim newcomers_have_new_apps(old state, state)
  claim newcomers_spoil_no_comparison(old state, state)
  claim if succeeds and is_valid(old state) and friendships_go_both_ways(old state) {
    newcomers_have_friends(old state, state)
  }

  claim if succeeds and planning.widening(old state, id, target) returns plan {
    adds_clusters(old state, state, id, plan)
  }

  // Just when it's accepted, since refusing every widening would keep the claims above.
  claim succeeds
    == (goal_in(old state, id) is some(was)
      and target >= was.target
      and (limit is none or (limit is some(asked) and asked >= target and asked >= was.limit)))

  // The guarantees go by the saved limit, so it has to be the one that was asked for.
  claim if succeeds {
    goal_in(old state, id) is some(was)
      and goal_in(state, id) is some(now)
      and now.target == target
      and now.limit == (limit else max(was.limit, target))
  }

  var release = state.release(id)
  goal = goal_of(target, limit else max(release.goal.limit, target))
  if goal.target < release.goal.target or goal.limit < release.goal.limit {
    fail error.conflict("Widening can't lower the target or the limit.", code: "not_wider")
  }

  plan = planning.widening(state, id, target)
  newcomers = members_of(plan, release.clusters_made + 1)
  if newcomers.size > max(target - state.audience_size(id), 0) {
    panic("the plan passes the target")
  }

  release.goal = goal
  release.clusters_made += plan.size
  state.releases.put(id, release)
  add_testers(edit state, id, newcomers)

  prove adds_clusters(old state, state, id, plan)
  prove if is_valid(old state) and friendships_go_both_ways(old state) {
    every cluster in plan {
      every account in cluster { has_lasting_friend(state, id, account) }
    }
  }
}

spec fn clusters_made(state: State, id: ReleaseId) -> Int {
  state.releases.row(id)?.clusters_made else 0
}

// The accounts of a cluster share a number, which is what makes them leave together. The clusters
// take the next numbers in turn, and nobody else is added.
spec fn adds_clusters(before: State, after: State, id: ReleaseId, plan: [Cluster]) -> Bool {
  (every at, cluster in plan {
    every account in cluster {
      after.testers.row((id, account))?.cluster == clusters_made(before, id) + at + 1
    }
  })
    and every account: Text {
      if is_newcomer(before, after, id, account) {
        any cluster in plan { cluster.has(account) }
      }
    }
}

// Numbers a plan's clusters in turn, and lists their members. They're sorted by account, since the
// store takes many rows much faster in the order of their keys.
fn members_of(plan: [Cluster], first_number: Int) -> List<ClusterMember> {
  claim are_numbered(plan, first_number, result)

  var members = List<ClusterMember>()
  for at, cluster in plan {
    members.append(cluster.map(account => ClusterMember { account, cluster: first_number + at }))
  }

  members.sort()
  members
}

spec fn are_numbered(plan: [Cluster], first_number: Int, members: [ClusterMember]) -> Bool {
  (every at, cluster in plan {
    every account in cluster {
      members.has(ClusterMember { account, cluster: first_number + at })
    }
  })
    and every member in members {
      0 <= member.cluster - first_number < plan.size
        and plan[member.cluster - first_number].has(member.account)
    }
}

fn add_testers(edit state: State, id: ReleaseId, newcomers: [ClusterMember]) {
  proved require newcomers.is_empty()
    or (goal_in(state, id) is some(goal)
      and state.testers.count_in(:under(id)) + newcomers.size <= goal.target)
  proved require every newcomer in newcomers { newcomer.cluster <= clusters_made(state, id) }
  claim state.testers.count_in(:under(id))
    == (old state).testers.count_in(:under(id)) + newcomers.size
  claim if is_valid(old state) { is_valid(state) }
  claim everyone_stays(old state, state)
  claim newcomers_have_new_apps(old state, state)
  claim newcomers_spoil_no_comparison(old state, state)
  claim adds_just(old state, state, id, newcomers)

  in_incompatible_trials = admission.all_in_incompatible_trials(state, id)
  for done, ClusterMember { account, cluster } in newcomers {
    invariant state.testers.count_in(:under(id)) == (old state).testers.count_in(:under(id)) + done
    invariant newcomers_spoil_no_comparison(old state, state)
    invariant adds_just(old state, state, id, newcomers[..done])

    check_proposed(state, id, account, in_incompatible_trials)
    admission.admit(edit state, id, account, Tester { cluster })
  }
}

spec fn adds_just(before: State, after: State, id: ReleaseId, newcomers: [ClusterMember]) -> Bool {
  (every newcomer in newcomers {
    after.testers.row((id, newcomer.account)) == Tester { cluster: newcomer.cluster }
  })
    and every other: ReleaseId, account: Text {
      if is_newcomer(before, after, other, account) {
        other == id and any newcomer in newcomers { newcomer.account == account }
      }
    }
}

// planning.stet proves that a widening gives each account a friend and takes volunteers in turn,
// and that a comparison group has no volunteer. Its claims don't say that a planned account is
// eligible, or is planned only once, so that's checked here as each is added.
fn check_proposed(state: State, id: ReleaseId, account: Str, in_incompatible_trials: Set<Text>) {
  proved require are_all_in_incompatible_trials(state, id, in_incompatible_trials)

  if admission.refusal(state, id, account, in_incompatible_trials.has(account)) is some(refusal) {
    panic("the plan has an account that's refused: {refusal}")
  }
}

// Withdraws clusters until the audience is within `target`. That may be above the release's own
// target, which then stays. Without a `limit`, it's the limit too, so that invitations don't undo
// the shrink.
pub fn shrink(edit state: State, id: ReleaseId, target: Size, limit: Size?) {
  claim if is_valid(old state) { is_valid(state) }
  claim newest_leave_first(old state, state)
  claim only_shrinking_removes(old state, state)
  claim only_resizes(old state, state, id)
  claim identical(state.things, (old state).things)
  claim if succeeds { state.testers.count_in(:under(id)) <= target }
  claim removes_only_excess(old state, state, id, target)
  claim succeeds
    == (goal_in(old state, id) is some(was) and target <= (limit else target) <= was.limit)
  claim if succeeds {
    goal_in(old state, id) is some(was)
      and goal_in(state, id) is some(now)
      and now.target == min(target, was.target)
      and now.limit == (limit else target)
  }

  // However an audience came to be its size, a manager can ask for any smaller one.
  claim if is_valid(old state) and target < (old state).testers.count_in(:under(id)) {
    succeeds or limit is not none
  }

  // And asking never makes the release larger, now or later.
  claim every other: ReleaseId, account: Text { not is_newcomer(old state, state, other, account) }
  claim if goal_in(old state, id) is some(was) {
    goal_in(state, id) is some(now) and now.target <= was.target and now.limit <= was.limit
  }

  var release = state.release(id)
  wanted = goal_of(target, limit else target)
  if wanted.limit > release.goal.limit {
    fail error.conflict("Shrinking can't go above the release's limit.", code: "not_narrower")
  }

  release.goal = Goal { target: min(target, release.goal.target), limit: wanted.limit }
  state.releases.put(id, release)
  withdrawal.reduce_to(edit state, id, target)
}

spec fn goal_in(state: State, id: ReleaseId) -> Goal? { state.releases.row(id)?.goal }

fn goal_of(target: Size, limit: Size) -> Goal {
  if limit < target {
    fail error.with_field(error.bad_request("can't be below the target"), "limit")
  }

  Goal { target, limit }
}

// This ends the read-only access of anyone who made something, so a manager has to ask for that.
pub fn remove(edit state: State, id: ReleaseId, forget_things: Bool) {
  claim if is_valid(old state) { is_valid(state) }
  claim comparison_groups_stay(old state, state)
  claim if nothing_is_orphaned(old state) { nothing_is_orphaned(state) }
  claim things_stay(old state, state)
  claim if not forget_things { guarantees.no_thing_is_lost(old state, state) }
  claim succeeds
    == ((old state).releases.row(id) is not none
      and (old state).testers.count_in(:under(id)) == 0
      and (forget_things or (old state).things.count_in(:under(id)) == 0))

  _ = state.release(id)
  if state.audience_size(id) > 0 {
    fail error.conflict("Shrink the release to nobody first.", code: "in_use")
  }

  if state.things.count_under(id) > 0 and not forget_things {
    fail error.conflict("Some accounts still have read-only access.", code: "has_things")
  }

  state.releases.remove(id)
  _ = state.things.remove_range(:under(id))
  _ = state.comparison.remove_range(:under(id))
  _ = state.volunteers.remove_range(:under(id))
}
