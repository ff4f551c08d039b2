// An account can leave all early access in its graph, and come back.
import error
import ./state { State }

// Returns the features that the account has just lost, sorted. Nobody else loses one.
pub fn opt_out(edit state: State, graph: Str, account: Str) -> List<Text> {
  _ = state.graph(graph)
  _ = state.account(graph, account)

  var left = List<Text>()
  for id in state.releases_in(graph) {
    if state.testers.has((id, account)) { left.push(id.feature) }
    state.testers.remove((id, account))
    state.volunteers.remove((id, account))
  }

  state.opted_out.put((graph, account), ())
  left
}

// This gives back no feature, and no place in a list of volunteers.
pub fn opt_in(edit state: State, graph: Str, account: Str) {
  if not state.opted_out.has((graph, account)) {
    fail error.not_found("That account hasn't opted out.")
  }

  state.opted_out.remove((graph, account))
}
