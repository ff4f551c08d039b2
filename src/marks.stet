// A mark says that two features are incompatible, whether or not they've been released yet.
import error
import ./guarantees { holds, is_valid }
import ./state { ReleaseId, State }
import ./graphs

const max_marks_of_a_feature = 20
const max_marks_in_a_graph = 1_000

// Refuses if someone holds both, since only a manager can say which release should shrink.
pub fn mark(edit state: State, graph: Str, one: Str, other: Str) {
  claim if is_valid(old state) { is_valid(state) }
  claim if succeeds { state.incompatible.row((graph, one, other)) is not none }
  claim succeeds == may_mark(old state, graph, one, other)

  _ = state.graph(graph)
  if one == other {
    fail error.bad_request("A feature can't be incompatible with itself.")
  }

  if state.incompatible.has((graph, one, other)) { return }

  (first, second) = (ReleaseId { graph, feature: one }, ReleaseId { graph, feature: other })
  holders = state.testers.all().under(first).keys()
  shared = holders.count(((_, account)) => state.testers.has((second, account)))
  if shared > 0 {
    spec at = holders.find_where(((_, account)) => holds(state, second, account)) else 0
    prove holds(state, second, holders[at].1)
    prove holds(state, first, holders[at].1)
    fail error.conflict(
      "Both features are held by {shared} of the accounts.",
      code: "held_together",
    )
  }

  prove every account: Text {
    if holds(state, first, account) { not holds(state, second, account) }
  }

  check_quotas(state, graph, [one, other])
  state.incompatible.put((graph, one, other), ())
  state.incompatible.put((graph, other, one), ())
}

// The quotas are written out, as NOTES.md gives them. A pair has two rows.
spec fn may_mark(state: State, graph: Text, one: Text, other: Text) -> Bool {
  is_held_together = any account: Text {
    holds(state, ReleaseId { graph, feature: one }, account)
      and holds(state, ReleaseId { graph, feature: other }, account)
  }

  has_room = state.incompatible.count_in(:under((graph, one))) < 20
    and state.incompatible.count_in(:under((graph, other))) < 20
    and state.incompatible.count_in(:under(graph)) < 2 * 1_000

  state.graphs.row(graph) is not none
    and one != other
    and (state.incompatible.row((graph, one, other)) is not none
      or (has_room and not is_held_together))
}

fn check_quotas(state: State, graph: Str, features: [Str]) {
  if features.any(
    feature => state.incompatible.count_under((graph, feature)) >= max_marks_of_a_feature
  ) {
    fail error.conflict(
      "A feature can clash with at most {max_marks_of_a_feature} others.",
      code: "over_quota",
    )
  }

  if state.incompatible.count_under(graph) >= 2 * max_marks_in_a_graph {
    fail error.conflict(
      "A graph can have at most {max_marks_in_a_graph} such pairs.",
      code: "over_quota",
    )
  }
}

pub fn unmark(edit state: State, graph: Str, one: Str, other: Str) {
  claim if is_valid(old state) { is_valid(state) }
  claim succeeds == ((old state).incompatible.row((graph, one, other)) is not none)
  claim state.incompatible.row((graph, one, other)) is none
  claim guarantees.marks_stay(old state, state)

  if not state.incompatible.has((graph, one, other)) {
    fail error.not_found("Those features aren't marked as incompatible.")
  }

  state.incompatible.remove((graph, one, other))
  state.incompatible.remove((graph, other, one))
}

test "a feature can be incompatible with 20 others, and a graph can have 1,000 pairs" {
  var saved = State {}
  graphs.create(edit saved, "g")
  for n in 0..20 { mark(edit saved, "g", "polls", "f{n}") }
  mark(edit saved, "g", "f0", "polls")
  expect mark(edit saved, "g", "extra", "polls") fails error.Error { status: 409, .. }

  for n in 20..1_000 { mark(edit saved, "g", "e{n}", "f{n}") }
  expect mark(edit saved, "g", "one", "more") fails error.Error { status: 409, .. }
}
