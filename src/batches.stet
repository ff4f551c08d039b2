// Checking a batch of accounts and friendships, and loading it into a graph.
import error
import json { Json }
import ./friend_lists { lists, Partners }
import ./graphs { max_accounts }
import ./guarantees { are_friends, graphs_are_valid, is_account }
import ./state { Account, Name, State }
import ./version { Version }

pub data NewAccount is Json { id: Name, app_version: Version }

// What to add to a graph or change in it. Loading the same batch again changes nothing.
pub data Batch is Json {
  accounts: List<NewAccount> = [],  // One that's already there gets the new version.
  friendships: List<(Name, Name)> = [],
  ended_friendships: List<(Name, Name)> = [],
}

// If this fails, part of the batch may have been loaded, so the change has to be discarded.
pub fn load(edit state: State, graph: Str, batch: Batch) {
  claim if succeeds and graphs_are_valid(old state) { graphs_are_valid(state) }
  claim if succeeds { has_friendships_of(old state, state, graph, batch) }

  _ = state.graph(graph)
  load_accounts(edit state, graph, batch.accounts)
  load_friendships(edit state, graph, batch)
}

// The batch's friendships are made and then its ended ones are ended, and no others change.
spec fn has_friendships_of(before: State, after: State, graph: Text, batch: Batch) -> Bool {
  every name: Text, one: Text, other: Text {
    is_made = name == graph and pairs_up(batch.friendships, one, other)
    is_ended = name == graph and pairs_up(batch.ended_friendships, one, other)
    are_friends(after, name, one, other)
      == ((are_friends(before, name, one, other) or is_made) and not is_ended)
  }
}

spec fn pairs_up(pairs: [(Name, Name)], one: Text, other: Text) -> Bool {
  opaque
  any pair in pairs {
    (pair.0 == one and pair.1 == other) or (pair.0 == other and pair.1 == one)
  }
}

fn load_accounts(edit state: State, graph: Str, accounts: [NewAccount]) {
  claim every name: Text, id: Text {
    if is_account(old state, name, id) { is_account(state, name, id) }
  }

  var seen = Set<Text>()
  for at, account in accounts {
    if seen.has(account.id) {
      fail error.with_field(error.bad_request("is listed twice"), "accounts[{at}].id")
    }

    seen.add(account.id)
    state.accounts.put((graph, account.id), Account { app_version: account.app_version })
  }

  if state.accounts.count_under(graph) > max_accounts {
    fail error.conflict("A graph can have at most {max_accounts} accounts.", code: "over_quota")
  }
}

fn load_friendships(edit state: State, graph: Str, batch: Batch) {
  claim if succeeds and graphs_are_valid(old state) { graphs_are_valid(state) }
  claim if succeeds { has_friendships_of(old state, state, graph, batch) }

  gained = partners_in(state, graph, batch.friendships, "friendships")
  lost = partners_in(state, graph, batch.ended_friendships, "ended_friendships")
  friend_lists.make_and_end(edit state, graph, gained, lost)
}

// Lists each pair under both of its accounts. `field` is where the pairs were in the request.
fn partners_in(state: State, graph: Str, pairs: [(Name, Name)], field: Str) -> Partners {
  claim if succeeds {
    every one: Text, other: Text { lists(result, one, other) == pairs_up(pairs, one, other) }
  }

  claim if succeeds {
    every pair in pairs {
      pair.0 != pair.1 and is_account(state, graph, pair.0) and is_account(state, graph, pair.1)
    }
  }

  var others = Map<Text, Set<Text>>()
  for at, (one, other) in pairs {
    invariant every id: Text {
      if others.has(id) { is_account(state, graph, id) }
    }

    invariant every a: Text, b: Text { lists(others, a, b) == pairs_up(pairs[..at], a, b) }
    invariant every pair in pairs[..at] {
      pair.0 != pair.1 and is_account(state, graph, pair.0) and is_account(state, graph, pair.1)
    }

    are_known = [one[..], other[..]].all(id => others.has(id) or state.accounts.has((graph, id)))
    if one == other or not are_known {
      problem = error.bad_request("must be two different accounts of the graph")
      fail error.with_field(problem, "{field}[{at}]")
    }

    others.get_or_insert(one, Set()).add(other)
    others.get_or_insert(other, Set()).add(one)
  }

  others
}
