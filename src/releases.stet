// What managers do to a release. If one of these functions fails, it may have edited the state, so
// the change has to be discarded.
import error
import ./admission
import ./planning
import ./state { Goal, Release, ReleaseId, State, Terms, Tester }

const max_releases = 100  // in a graph

// Makes a release that nobody has yet.
pub fn create(edit state: State, id: ReleaseId, terms: Terms) {
  _ = state.graph(id.graph)
  if state.releases.has(id) {
    fail error.conflict("That feature already has a release.", code: "name_taken")
  }

  if state.releases_in(id.graph).size >= max_releases {
    fail error.conflict("A graph can have at most {max_releases} releases.", code: "over_quota")
  }

  state.releases.insert(id, Release { terms })
}

// Chooses the comparison group, in the change that makes the release.
pub fn set_aside(edit state: State, id: ReleaseId, size: Int?) {
  group = planning.comparison_group(state, id, size)
  for at, cluster in group {
    for account in cluster { state.comparison.insert((id, account), at + 1) }
  }
}

// Adds clusters up to the target. Without a `limit`, that's raised only if the target passes it.
pub fn widen(edit state: State, id: ReleaseId, target: Size, limit: Size?) {
  var release = state.release(id)
  goal = goal_of(target, limit else max(release.goal.limit, target))
  if goal.target < release.goal.target or goal.limit < release.goal.limit {
    fail error.conflict("Widening can't lower the target or the limit.", code: "not_wider")
  }

  clusters = planning.widening(state, id, target)
  first_number = release.clusters_made + 1
  release.goal = goal
  release.clusters_made += clusters.size
  state.releases.put(id, release)
  for at, cluster in clusters {
    for account in cluster {
      admission.admit(edit state, id, account, Tester { cluster: first_number + at })
    }
  }
}

// Withdraws clusters until the audience is within the target. Without a `limit`, that becomes the
// target, so that invitations don't undo the shrink.
pub fn shrink(edit state: State, id: ReleaseId, target: Size, limit: Size?) {
  var release = state.release(id)
  goal = goal_of(target, limit else target)
  if goal.target > release.goal.target or goal.limit > release.goal.limit {
    fail error.conflict("Shrinking can't raise the target or the limit.", code: "not_narrower")
  }

  release.goal = goal
  state.releases.put(id, release)
  withdraw_newest(edit state, id, target)
}

fn withdraw_newest(edit state: State, id: ReleaseId, target: Size) {
  newest_first = state.testers.all().under(id).to_list().sorted_by(((_, tester)) => -tester.cluster)
  for at, (key, tester) in newest_first {
    starts_a_cluster = at == 0 or newest_first[at - 1].1.cluster != tester.cluster
    if starts_a_cluster and state.audience_size(id) <= target { return }
    state.testers.remove(key)
  }
}

fn goal_of(target: Size, limit: Size) -> Goal {
  if limit < target {
    fail error.with_field(error.bad_request("can't be below the target"), "limit")
  }

  Goal { target, limit }
}

// This ends the read-only access of anyone who made something, so a manager has to ask for that.
pub fn remove(edit state: State, id: ReleaseId, forget_things: Bool) {
  _ = state.release(id)
  if state.audience_size(id) > 0 {
    fail error.conflict("Shrink the release to nobody first.", code: "in_use")
  }

  if state.things.count_under(id) > 0 and not forget_things {
    fail error.conflict("Some accounts still have read-only access.", code: "has_things")
  }

  state.releases.remove(id)
  _ = state.things.remove_range(:under(id))
  _ = state.comparison.remove_range(:under(id))
}
