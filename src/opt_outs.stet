// An account can leave all early access in its graph, and come back.
import error
import ./guarantees { has_opted_out, holds, is_account, is_valid, is_volunteer, only_opts_out }
import ./state { ReleaseId, State }

// Returns the features that the account has just lost, sorted. Nobody else loses one.
pub fn opt_out(edit state: State, graph: Str, account: Str) -> List<Text> {
  claim if is_valid(old state) { is_valid(state) }
  claim only_opts_out(old state, state, graph, account)

  // Anyone can opt out at any time, and is told just what they lost.
  claim succeeds == is_account(old state, graph, account)
  claim if succeeds { has_opted_out(state, graph, account) }
  claim if succeeds and is_valid(old state) {
    every feature: Text {
      result.has(feature) == holds(old state, ReleaseId { graph, feature }, account)
    }
  }

  _ = state.account(graph, account)

  // Someone who had already opted out is in no release.
  if state.opted_out.has((graph, account)) { return [] }

  var left = List<Text>()
  ids = state.releases_in(graph)
  for at, id in ids {
    invariant only_opts_out(old state, state, graph, account)
    invariant every other: ReleaseId {
      state.testers.count_in(:under(other)) <= (old state).testers.count_in(:under(other))
    }

    invariant every done in ids[..at] {
      not holds(state, done, account) and not is_volunteer(state, done, account)
    }

    invariant every feature: Text {
      other = ReleaseId { graph, feature }
      left.has(feature) == (holds(old state, other, account) and not holds(state, other, account))
    }

    if state.testers.has((id, account)) { left.push(id.feature) }
    state.testers.remove((id, account))
    state.volunteers.remove((id, account))
  }

  state.opted_out.put((graph, account), ())
  left
}

// This gives back no feature, and no place in a list of volunteers.
pub fn opt_in(edit state: State, graph: Str, account: Str) {
  claim if is_valid(old state) { is_valid(state) }
  claim succeeds
    == (is_account(old state, graph, account) and has_opted_out(old state, graph, account))
  claim if is_account(state, graph, account) { not has_opted_out(state, graph, account) }
  claim guarantees.opt_outs_stay(old state, state)

  // A removed account's opt-out is kept, but it's answered as any unknown account is.
  if not state.accounts.has((graph, account)) or not state.opted_out.has((graph, account)) {
    fail error.not_found("That account hasn't opted out.")
  }

  state.opted_out.remove((graph, account))
}
