// Removing one account from a graph.
import ./friend_lists
import ./guarantees {
  graphs_are_valid, is_account, is_in_use, is_used_by, is_valid, nothing_is_orphaned, only_removes,
}
import ./state { ReleaseId, State }

// Why an account can't be removed. `features` has each release that's in the way, sorted, and
// `reason` is about the first of them.
pub data InUse { reason: Literal, features: List<Text> }

// Its friendships and its places in lists of volunteers go with it. Any opt-out stays.
pub fn remove(edit state: State, graph: Str, account: Str) {
  claim if is_valid(old state) { is_valid(state) }
  claim if graphs_are_valid(old state) { graphs_are_valid(state) }
  claim if nothing_is_orphaned(old state) { nothing_is_orphaned(state) }
  claim if fails { identical(state, old state) }
  claim if succeeds { not is_account(state, graph, account) }
  claim if succeeds and is_valid(old state) and graphs_are_valid(old state) {
    only_removes(old state, state, graph, account)
  }

  // Just when it's accepted, since refusing every removal would keep the claims above.
  claim succeeds
    == ((old state).graphs.row(graph) is not none
      and is_account(old state, graph, account)
      and not is_in_use(old state, graph, account))

  claim if fails InUse(refusal) { are_in_the_way(old state, graph, account, refusal.features) }

  _ = state.graph(graph)
  _ = state.account(graph, account)
  check_unused(state, graph, account)

  leave_lists(edit state, graph, account)
  friend_lists.end_friendships_of(edit state, graph, account)
  state.accounts.remove((graph, account))
}

spec fn are_in_the_way(state: State, graph: Text, account: Text, features: [Text]) -> Bool {
  every feature: Text {
    id = ReleaseId { graph, feature }
    features.has(feature) == (state.releases.row(id) is not none and is_used_by(state, id, account))
  }
}

fn check_unused(state: State, graph: Str, account: Str) {
  claim fails == is_in_use(state, graph, account)
  claim if fails InUse(refusal) { are_in_the_way(state, graph, account, refusal.features) }

  var first_reason: Literal? = none, features = List<Text>()
  ids = state.releases_in(graph)
  for at, id in ids {
    invariant (first_reason is not none)
      == any done in ids[..at] { is_used_by(state, done, account) }
    invariant every feature: Text {
      other = ReleaseId { graph, feature }
      features.has(feature) == (ids[..at].has(other) and is_used_by(state, other, account))
    }

    reason = reason_to_keep(state, id, account) else continue
    first_reason = first_reason else reason
    features.push(id.feature)
  }

  if first_reason is some(reason) { fail InUse { reason, features } }
}

fn reason_to_keep(state: State, id: ReleaseId, account: Str) -> Literal? {
  claim (result is not none) == is_used_by(state, id, account)

  if state.testers.has((id, account)) { return "That account still holds a feature." }
  if state.things.count_under((id, account)) > 0 {
    return "That account still has a thing that it made."
  }

  // If it left the group, a batch could load it again, and it could then get the feature.
  if state.comparison.has((id, account)) {
    return "That account is in a release's comparison group."
  }

  none
}

fn leave_lists(edit state: State, graph: Str, account: Str) {
  claim every id: ReleaseId, other: Text {
    is_them = id.graph == graph and other == account and state.releases.row(id) is not none
    state.volunteers.row((id, other))
      == if is_them { none } else { (old state).volunteers.row((id, other)) }
  }

  ids = state.releases_in(graph)
  for at, done in ids {
    invariant every id: ReleaseId, other: Text {
      is_them = other == account and ids[..at].has(id)
      state.volunteers.row((id, other))
        == if is_them { none } else { (old state).volunteers.row((id, other)) }
    }

    state.volunteers.remove((done, account))
  }
}
