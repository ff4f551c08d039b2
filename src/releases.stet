// What managers do to a release. If one of these functions fails, it may have edited the state, so
// the change has to be discarded.
import error
import ./planning
import ./state { Release, ReleaseId, State, Terms }

const max_releases = 100  // in a graph

// Makes a release that nobody has yet.
pub fn create(edit state: State, id: ReleaseId, terms: Terms) {
  _ = state.graph(id.graph)
  if state.releases.has(id) {
    fail error.conflict("That feature already has a release.", code: "name_taken")
  }

  if state.releases_in(id.graph).size >= max_releases {
    fail error.conflict("A graph can have at most {max_releases} releases.", code: "over_quota")
  }

  state.releases.insert(id, Release { terms })
}

// Chooses the comparison group, in the change that makes the release.
pub fn set_aside(edit state: State, id: ReleaseId, size: Int?) {
  group = planning.comparison_group(state, id, size)
  for at, cluster in group {
    for account in cluster { state.comparison.insert((id, account), at + 1) }
  }
}

pub fn remove(edit state: State, id: ReleaseId) {
  _ = state.release(id)
  state.releases.remove(id)
  _ = state.comparison.remove_range(:under(id))
}
