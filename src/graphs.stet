// Making, loading and removing graphs of friends.
import error
import json { Json }
import ./guarantees { is_valid }
import ./state { Account, Graph, Name, State }
import ./version { Version }

const max_graphs = 100
pub const max_accounts = 100_000   // in a graph
const max_friendships = 1_000_000  // in a graph
const max_friends = 5_000          // of an account

pub data NewAccount is Json { id: Name, app_version: Version }

// What to add to a graph or change in it. Loading the same batch again changes nothing.
pub data Batch is Json {
  accounts: List<NewAccount> = [],  // One that's already there gets the new version.
  friendships: List<(Name, Name)> = [],
  ended_friendships: List<(Name, Name)> = [],
}

pub fn create(edit state: State, name: Str) {
  if state.graphs.has(name) {
    fail error.conflict("That name is taken.", code: "name_taken")
  }

  if state.graphs.size() >= max_graphs {
    fail error.conflict("There can be at most {max_graphs} graphs.", code: "over_quota")
  }

  state.graphs.insert(name, Graph {})
}

pub fn remove(edit state: State, name: Str) {
  claim if is_valid(old state) { is_valid(state) }

  _ = state.graph(name)
  if not state.releases_in(name).is_empty() {
    fail error.conflict("Remove the graph's releases first.", code: "in_use")
  }

  state.graphs.remove(name)
  _ = state.accounts.remove_range(:under(name))
  _ = state.friends.remove_range(:under(name))
  _ = state.incompatible.remove_range(:under(name))
}

// If this fails, part of the batch may have been loaded, so the change has to be discarded.
pub fn load(edit state: State, graph: Str, batch: Batch) {
  _ = state.graph(graph)
  load_accounts(edit state, graph, batch.accounts)
  load_friendships(edit state, graph, batch)
}

fn load_accounts(edit state: State, graph: Str, accounts: [NewAccount]) {
  var seen = Set<Text>()
  for at, account in accounts {
    if seen.has(account.id) {
      fail error.with_field(error.bad_request("is listed twice"), "accounts[{at}].id")
    }

    seen.add(account.id)
    state.accounts.put((graph, account.id), Account { app_version: account.app_version })
  }

  if state.accounts.count_under(graph) > max_accounts {
    fail error.conflict("A graph can have at most {max_accounts} accounts.", code: "over_quota")
  }
}

fn load_friendships(edit state: State, graph: Str, batch: Batch) {
  gained = by_account(state, graph, batch.friendships, "friendships")
  lost = by_account(state, graph, batch.ended_friendships, "ended_friendships")

  var ends_added = 0  // A friendship has two ends.
  for account in Set.of(gained.keys() + lost.keys()) {
    var friends = state.friends_of(graph, account)
    ends_added -= friends.size
    if gained.get(account) is some(more) { friends.extend(more.keys()) }
    if lost.get(account) is some(ended) { friends.retain(friend => not ended.has(friend)) }
    friends.sort()
    friends.dedup()
    if friends.size > max_friends {
      fail error.conflict("An account can have at most {max_friends} friends.", code: "over_quota")
    }

    ends_added += friends.size
    state.friends.put((graph, account), friends)
  }

  friendship_count = state.graph(graph).friendship_count + ends_added / 2
  if friendship_count > max_friendships {
    fail error.conflict(
      "A graph can have at most {max_friendships} friendships.",
      code: "over_quota",
    )
  }

  state.graphs.put(graph, Graph { friendship_count })
}

// Lists each pair under both of its accounts. `field` is where the pairs were in the request.
fn by_account(state: State, graph: Str, pairs: [(Name, Name)], field: Str) -> Map<Text, Set<Text>> {
  var others = Map<Text, Set<Text>>()
  for at, (one, other) in pairs {
    are_known = [one[..], other[..]].all(id => others.has(id) or state.accounts.has((graph, id)))
    if one == other or not are_known {
      problem = error.bad_request("must be two different accounts of the graph")
      fail error.with_field(problem, "{field}[{at}]")
    }

    others.get_or_insert(one, Set()).add(other)
    others.get_or_insert(other, Set()).add(one)
  }

  others
}
