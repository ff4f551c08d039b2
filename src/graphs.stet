// Making and removing graphs of friends.
import error
import ./guarantees { friendships_in, graphs_are_valid, is_valid, nothing_is_orphaned }
import ./state { Graph, State }

const max_graphs = 100
pub const max_accounts = 100_000  // in a graph

pub fn create(edit state: State, name: Str) {
  claim if graphs_are_valid(old state) { graphs_are_valid(state) }

  if state.graphs.has(name) {
    fail error.conflict("That name is taken.", code: "name_taken")
  }

  if state.graphs.size() >= max_graphs {
    fail error.conflict("There can be at most {max_graphs} graphs.", code: "over_quota")
  }

  state.graphs.insert(name, Graph {})
}

// If the graph is loaded again, those who had opted out are back in, so a manager has to ask.
pub fn remove(edit state: State, name: Str, forget_opt_outs: Bool) {
  claim if is_valid(old state) { is_valid(state) }
  claim if nothing_is_orphaned(old state) { nothing_is_orphaned(state) }
  claim if graphs_are_valid(old state) { graphs_are_valid(state) }
  claim if not forget_opt_outs { guarantees.no_opt_out_is_lost(old state, state) }
  claim if fails { identical(state, old state) }
  claim if succeeds { state.graphs.row(name) is none }

  // Just when it's accepted, since refusing every removal would keep the claims above.
  claim succeeds
    == ((old state).graphs.row(name) is not none
      and (old state).releases.rows_with(it => it.graph, name).size() == 0
      and (forget_opt_outs or (old state).opted_out.count_in(:under(name)) == 0))

  _ = state.graph(name)
  if not state.releases_in(name).is_empty() {
    fail error.conflict("Remove the graph's releases first.", code: "in_use")
  }

  if state.opted_out.count_under(name) > 0 and not forget_opt_outs {
    fail error.conflict(
      "Some accounts have opted out. To remove the graph anyway, add ?forget_opt_outs=true.",
      code: "has_opt_outs",
    )
  }

  state.graphs.remove(name)
  _ = state.accounts.remove_range(:under(name))
  _ = state.friends.remove_range(:under(name))
  _ = state.incompatible.remove_range(:under(name))
  _ = state.opted_out.remove_range(:under(name))
  prove friendships_in(state, name) == 0
  prove every other: Text {
    if other != name {
      friendships_in(state, other) == friendships_in(old state, other)
    }
  } by {
    guarantees.same_lists_same_count(state, old state, other)
  }
}

test "there can be 100 graphs and no more" {
  var state = State {}
  for n in 0..100 { create(edit state, "g{n}") }
  expect create(edit state, "extra") fails error.Error { status: 409, .. }
}
