// Removing one account from a graph.
import error
import ./graphs
import ./state { ReleaseId, State }

// Its friendships and its places in lists of volunteers go with it. Any opt-out stays.
pub fn remove(edit state: State, graph: Str, account: Str) {
  _ = state.graph(graph)
  _ = state.account(graph, account)

  ids = state.releases_in(graph)
  for id in ids { check_unused(state, id, account) }
  for id in ids { state.volunteers.remove((id, account)) }

  graphs.end_friendships_of(edit state, graph, account)
  state.accounts.remove((graph, account))
}

fn check_unused(state: State, id: ReleaseId, account: Str) {
  if state.testers.has((id, account)) {
    fail error.conflict("That account still holds a feature.", code: "in_use")
  }

  if state.things.count_under((id, account)) > 0 {
    fail error.conflict("That account still has a thing that it made.", code: "in_use")
  }

  // If it left the group, a batch could load it again, and it could then get the feature.
  if state.comparison.has((id, account)) {
    fail error.conflict("That account is in a release's comparison group.", code: "in_use")
  }
}
