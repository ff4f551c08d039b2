// Making, loading and removing graphs of friends.
import error
import json { Json }
import ./guarantees {
  are_friends, friendships_in, friends_are_listed_once, graphs_are_valid, is_account, is_valid,
  nothing_is_orphaned,
}
import ./state { Account, Graph, Name, State }
import ./version { Version }

const max_graphs = 100
pub const max_accounts = 100_000   // in a graph
const max_friendships = 1_000_000  // in a graph
const max_friends = 5_000          // of an account

pub data NewAccount is Json { id: Name, app_version: Version }

// What to add to a graph or change in it. Loading the same batch again changes nothing.
pub data Batch is Json {
  accounts: List<NewAccount> = [],  // One that's already there gets the new version.
  friendships: List<(Name, Name)> = [],
  ended_friendships: List<(Name, Name)> = [],
}

pub fn create(edit state: State, name: Str) {
  claim if graphs_are_valid(old state) { graphs_are_valid(state) }

  if state.graphs.has(name) {
    fail error.conflict("That name is taken.", code: "name_taken")
  }

  if state.graphs.size() >= max_graphs {
    fail error.conflict("There can be at most {max_graphs} graphs.", code: "over_quota")
  }

  state.graphs.insert(name, Graph {})
}

// If the graph is loaded again, those who had opted out are back in, so a manager has to ask.
pub fn remove(edit state: State, name: Str, forget_opt_outs: Bool) {
  claim if is_valid(old state) { is_valid(state) }
  claim if nothing_is_orphaned(old state) { nothing_is_orphaned(state) }
  claim if graphs_are_valid(old state) { graphs_are_valid(state) }
  claim if not forget_opt_outs { guarantees.no_opt_out_is_lost(old state, state) }
  claim if fails { identical(state, old state) }
  claim if succeeds { state.graphs.row(name) is none }

  // Just when it's accepted, since refusing every removal would keep the claims above.
  claim succeeds
    == ((old state).graphs.row(name) is not none
      and (old state).releases.rows_with(it => it.graph, name).size() == 0
      and (forget_opt_outs or (old state).opted_out.count_in(:under(name)) == 0))

  _ = state.graph(name)
  if not state.releases_in(name).is_empty() {
    fail error.conflict("Remove the graph's releases first.", code: "in_use")
  }

  if state.opted_out.count_under(name) > 0 and not forget_opt_outs {
    fail error.conflict(
      "Some accounts have opted out. To remove the graph anyway, add ?forget_opt_outs=true.",
      code: "has_opt_outs",
    )
  }

  state.graphs.remove(name)
  _ = state.accounts.remove_range(:under(name))
  _ = state.friends.remove_range(:under(name))
  _ = state.incompatible.remove_range(:under(name))
  _ = state.opted_out.remove_range(:under(name))
  prove friendships_in(state, name) == 0
  prove every other: Text {
    if other != name {
      friendships_in(state, other) == friendships_in(old state, other)
    }
  } by {
    guarantees.same_lists_same_count(state, old state, other)
  }
}

// If this fails, part of the batch may have been loaded, so the change has to be discarded.
pub fn load(edit state: State, graph: Str, batch: Batch) {
  claim if succeeds and graphs_are_valid(old state) { graphs_are_valid(state) }
  claim if succeeds { has_friendships_of(old state, state, graph, batch) }

  _ = state.graph(graph)
  load_accounts(edit state, graph, batch.accounts)
  load_friendships(edit state, graph, batch)
}

// The batch's friendships are made and then its ended ones are ended, and no others change.
spec fn has_friendships_of(before: State, after: State, graph: Text, batch: Batch) -> Bool {
  every name: Text, one: Text, other: Text {
    is_made = name == graph and pairs_up(batch.friendships, one, other)
    is_ended = name == graph and pairs_up(batch.ended_friendships, one, other)
    are_friends(after, name, one, other)
      == ((are_friends(before, name, one, other) or is_made) and not is_ended)
  }
}

spec fn pairs_up(pairs: [(Name, Name)], one: Text, other: Text) -> Bool {
  opaque
  any pair in pairs {
    (pair.0 == one and pair.1 == other) or (pair.0 == other and pair.1 == one)
  }
}

fn load_accounts(edit state: State, graph: Str, accounts: [NewAccount]) {
  claim every name: Text, id: Text {
    if is_account(old state, name, id) { is_account(state, name, id) }
  }

  var seen = Set<Text>()
  for at, account in accounts {
    if seen.has(account.id) {
      fail error.with_field(error.bad_request("is listed twice"), "accounts[{at}].id")
    }

    seen.add(account.id)
    state.accounts.put((graph, account.id), Account { app_version: account.app_version })
  }

  if state.accounts.count_under(graph) > max_accounts {
    fail error.conflict("A graph can have at most {max_accounts} accounts.", code: "over_quota")
  }
}

fn load_friendships(edit state: State, graph: Str, batch: Batch) {
  claim if succeeds and graphs_are_valid(old state) { graphs_are_valid(state) }
  claim if succeeds { has_friendships_of(old state, state, graph, batch) }

  gained = partners_in(state, graph, batch.friendships, "friendships")
  lost = partners_in(state, graph, batch.ended_friendships, "ended_friendships")

  var added = 0
  touched = Set.of(gained.keys() + lost.keys()).keys()
  prove touched.all_distinct(it => it)
  prove every one: Text, other: Text {
    if lists(gained, one, other) or lists(lost, one, other) { touched.has(one) }
  }

  for at, account in touched {
    invariant every name: Text {
      friendships_in(state, name)
        == friendships_in(old state, name) + if name == graph { added } else { 0 }
    }

    invariant if friends_are_listed_once(old state) { friends_are_listed_once(state) }
    invariant every name: Text, one: Text, other: Text {
      was = are_friends(old state, name, one, other)
      are_friends(state, name, one, other)
        == if name == graph and touched[..at].has(one) {
          (was or lists(gained, one, other)) and not lists(lost, one, other)
        } else {
          was
        }
    }

    var friends = state.friends_of(graph, account)
    added -= counted_in_list(account, friends)
    update_list(edit friends, account, gained, lost)
    if friends.size > max_friends {
      fail error.conflict("An account can have at most {max_friends} friends.", code: "over_quota")
    }

    added += counted_in_list(account, friends)
    put_friends(edit state, graph, account, friends)
  }

  // Both ends of each friendship were treated alike, so friendships still go both ways.
  prove every name: Text, one: Text, other: Text {
    are_friends(state, name, one, other)
      == ((are_friends(old state, name, one, other)
          or (name == graph and lists(gained, one, other)))
        and not (name == graph and lists(lost, one, other)))
  }

  prove every one: Text, other: Text {
    lists(gained, one, other) == lists(gained, other, one)
      and lists(lost, one, other) == lists(lost, other, one)
  }

  prove every one: Text, other: Text {
    if lists(gained, one, other) { one != other and is_account(state, graph, other) }
  }

  friendship_count = state.graph(graph).friendship_count + added
  if friendship_count > max_friendships {
    fail error.conflict(
      "A graph can have at most {max_friendships} friendships.",
      code: "over_quota",
    )
  }

  state.graphs.put(graph, Graph { friendship_count })
}

// Takes an account out of its friends' lists, and removes its own.
pub fn end_friendships_of(edit state: State, graph: Str, account: Str) {
  claim succeeds == ((old state).graphs.row(graph) is not none)
  claim state.graphs.differs_only_at((old state).graphs, graph)
  claim if succeeds { state.graphs.row(graph) is not none }
  claim if graphs_are_valid(old state) { graphs_are_valid(state) }
  claim if succeeds and graphs_are_valid(old state) {
    guarantees.ends_friendships_of(old state, state, graph, account)
  }

  friends = state.friends_of(graph, account)
  friendship_count = state.graph(graph).friendship_count - friends.size
  for at, friend in friends {
    invariant if friends_are_listed_once(old state) { friends_are_listed_once(state) }
    invariant every name: Text, one: Text, other: Text {
      is_ended = name == graph and other == account and friends[..at].has(one)
      are_friends(state, name, one, other)
        == (are_friends(old state, name, one, other) and not is_ended)
    }

    invariant if graphs_are_valid(old state) {
      state.friends.row((graph, account)) == (old state).friends.row((graph, account))
    }

    invariant if graphs_are_valid(old state) {
      every name: Text {
        friendships_in(state, name)
          == friendships_in(old state, name)
            - if name == graph { friends[..at].count(other => other < account) } else { 0 }
      }
    }

    prove if graphs_are_valid(old state) { not friends[..at].has(friend) }
    prove if graphs_are_valid(old state) { are_friends(state, graph, friend, account) }
    take_off_list(edit state, graph, friend, account)
  }

  // Each friendship was counted either in the friend's list or in the account's own.
  prove if graphs_are_valid(old state) {
    friends.count(other => other < account) + friends.count(other => other > account)
      == friends.size
  }

  remove_list(edit state, graph, account)
  state.graphs.put(graph, Graph { friendship_count })
}

fn take_off_list(edit state: State, graph: Str, owner: Str, account: Str) {
  claim state.friends.differs_only_at((old state).friends, (graph, owner))
  claim if friends_are_listed_once(old state) { friends_are_listed_once(state) }
  claim every other: Text {
    are_friends(state, graph, owner, other)
      == (are_friends(old state, graph, owner, other) and other != account)
  }

  claim if friends_are_listed_once(old state) and are_friends(old state, graph, owner, account) {
    every name: Text {
      friendships_in(state, name)
        == friendships_in(old state, name) - if name == graph and owner < account { 1 } else { 0 }
    }
  }

  friends = state.friends_of(graph, owner)
  proof count_without(friends, owner, account)
  put_friends(edit state, graph, owner, friends.filter(other => other != account))
}

proof fn count_without(friends: [Text], owner: Text, account: Text) {
  claim if friends.all_distinct(it => it) {
    friends.filter(other => other != account).count(friend => friend > owner)
      == friends.count(friend => friend > owner)
        - if friends.has(account) and owner < account { 1 } else { 0 }
  }

  if friends.size > 0 { count_without(friends[..friends.size - 1], owner, account) }
}

fn remove_list(edit state: State, graph: Str, account: Str) {
  claim state.friends.row((graph, account)) is none
  claim state.friends.differs_only_at((old state).friends, (graph, account))
  claim every name: Text {
    was = (old state).friends.row((graph, account)) else []
    friendships_in(state, name)
      == friendships_in(old state, name)
        - if name == graph { was.count(friend => friend > account) } else { 0 }
  }

  state.friends.remove((graph, account))
}

// A friendship is in two lists, and is counted in just one of them.
fn counted_in_list(account: Str, friends: [Text]) -> Int {
  friends.count(friend => friend > account)
}

fn put_friends(edit state: State, graph: Str, account: Str, take friends: List<Text>) {
  claim state.friends.row((graph, account)) == some(old friends)
  claim state.friends.differs_only_at((old state).friends, (graph, account))
  claim every name: Text {
    was = (old state).friends.row((graph, account)) else []
    friendships_in(state, name)
      == friendships_in(old state, name)
        + if name == graph {
          (old friends).count(friend => friend > account) - was.count(friend => friend > account)
        } else {
          0
        }
  }

  state.friends.put((graph, account), friends)
}

// The other half of each pair that an account is in.
type Partners = Map<Text, Set<Text>>

spec fn lists(partners: Partners, one: Text, other: Text) -> Bool {
  partners.get(one) is some(others) and others.has(other)
}

fn update_list(edit friends: List<Text>, account: Str, gained: Partners, lost: Partners) {
  claim friends.all_distinct(it => it)
  claim every other: Text {
    friends.has(other)
      == (((old friends).has(other) or lists(gained, account, other))
        and not lists(lost, account, other))
  }

  if gained.get(account) is some(more) { friends.extend(more.keys()) }
  prove every other: Text {
    friends.has(other) == ((old friends).has(other) or lists(gained, account, other))
  }

  spec with_gains = friends
  if lost.get(account) is some(ended) { friends.retain(friend => not ended.has(friend)) }
  prove every other: Text {
    friends.has(other) == (with_gains.has(other) and not lists(lost, account, other))
  }

  spec unsorted = friends
  friends.sort()
  prove every other: Text { friends.has(other) == unsorted.has(other) }
  spec sorted = friends
  friends.dedup()
  prove every other: Text { friends.has(other) == sorted.has(other) }
}

// Lists each pair under both of its accounts. `field` is where the pairs were in the request.
fn partners_in(state: State, graph: Str, pairs: [(Name, Name)], field: Str) -> Partners {
  claim if succeeds {
    every one: Text, other: Text { lists(result, one, other) == pairs_up(pairs, one, other) }
  }

  claim if succeeds {
    every pair in pairs {
      pair.0 != pair.1 and is_account(state, graph, pair.0) and is_account(state, graph, pair.1)
    }
  }

  var others = Map<Text, Set<Text>>()
  for at, (one, other) in pairs {
    invariant every id: Text {
      if others.has(id) { is_account(state, graph, id) }
    }

    invariant every a: Text, b: Text { lists(others, a, b) == pairs_up(pairs[..at], a, b) }
    invariant every pair in pairs[..at] {
      pair.0 != pair.1 and is_account(state, graph, pair.0) and is_account(state, graph, pair.1)
    }

    are_known = [one[..], other[..]].all(id => others.has(id) or state.accounts.has((graph, id)))
    if one == other or not are_known {
      problem = error.bad_request("must be two different accounts of the graph")
      fail error.with_field(problem, "{field}[{at}]")
    }

    others.get_or_insert(one, Set()).add(other)
    others.get_or_insert(other, Set()).add(one)
  }

  others
}
