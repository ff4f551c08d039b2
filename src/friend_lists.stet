// Editing accounts' lists of friends, along with their graph's count of friendships.
import error
import ./guarantees {
  are_friends, friendships_in, friends_are_listed_once, graphs_are_valid, is_account,
}
import ./state { Graph, State }

const max_friendships = 1_000_000  // in a graph
const max_friends = 5_000          // of an account

// The other half of each pair that an account is in.
pub type Partners = Map<Text, Set<Text>>

pub spec fn lists(partners: Partners, one: Text, other: Text) -> Bool {
  partners.get(one) is some(others) and others.has(other)
}

spec fn goes_both_ways(partners: Partners) -> Bool {
  every one: Text, other: Text { lists(partners, one, other) == lists(partners, other, one) }
}

// ## Making and ending friendships

// Makes the friendships in `gained`, and then ends those in `lost`. If this fails, it may have
// edited some lists, so the change has to be discarded.
pub fn make_and_end(edit state: State, graph: Str, gained: Partners, lost: Partners) {
  proved require goes_both_ways(gained) and goes_both_ways(lost)
  proved require every one: Text, other: Text {
    if lists(gained, one, other) { one != other and is_account(state, graph, other) }
  }

  claim if succeeds and graphs_are_valid(old state) { graphs_are_valid(state) }
  claim if succeeds {
    every name: Text, one: Text, other: Text {
      is_made = name == graph and lists(gained, one, other)
      is_ended = name == graph and lists(lost, one, other)
      are_friends(state, name, one, other)
        == ((are_friends(old state, name, one, other) or is_made) and not is_ended)
    }
  }

  var added = 0
  touched = Set.of(gained.keys() + lost.keys()).keys()
  prove touched.all_distinct(it => it)
  prove every one: Text, other: Text {
    if lists(gained, one, other) or lists(lost, one, other) { touched.has(one) }
  }

  for at, account in touched {
    invariant every name: Text {
      friendships_in(state, name)
        == friendships_in(old state, name) + if name == graph { added } else { 0 }
    }

    invariant if friends_are_listed_once(old state) { friends_are_listed_once(state) }
    invariant every name: Text, one: Text, other: Text {
      was = are_friends(old state, name, one, other)
      are_friends(state, name, one, other)
        == if name == graph and touched[..at].has(one) {
          (was or lists(gained, one, other)) and not lists(lost, one, other)
        } else {
          was
        }
    }

    var friends = state.friends_of(graph, account)
    added -= counted_in_list(account, friends)
    update_list(edit friends, account, gained, lost)
    if friends.size > max_friends {
      fail error.conflict("An account can have at most {max_friends} friends.", code: "over_quota")
    }

    added += counted_in_list(account, friends)
    put_friends(edit state, graph, account, friends)
  }

  // Both ends of each friendship were treated alike, so friendships still go both ways.
  prove every name: Text, one: Text, other: Text {
    are_friends(state, name, one, other)
      == ((are_friends(old state, name, one, other)
          or (name == graph and lists(gained, one, other)))
        and not (name == graph and lists(lost, one, other)))
  }

  friendship_count = state.graph(graph).friendship_count + added
  if friendship_count > max_friendships {
    fail error.conflict(
      "A graph can have at most {max_friendships} friendships.",
      code: "over_quota",
    )
  }

  state.graphs.put(graph, Graph { friendship_count })
}

fn update_list(edit friends: List<Text>, account: Str, gained: Partners, lost: Partners) {
  claim friends.all_distinct(it => it)
  claim every other: Text {
    friends.has(other)
      == (((old friends).has(other) or lists(gained, account, other))
        and not lists(lost, account, other))
  }

  if gained.get(account) is some(more) { friends.extend(more.keys()) }
  prove every other: Text {
    friends.has(other) == ((old friends).has(other) or lists(gained, account, other))
  }

  spec with_gains = friends
  if lost.get(account) is some(ended) { friends.retain(friend => not ended.has(friend)) }
  prove every other: Text {
    friends.has(other) == (with_gains.has(other) and not lists(lost, account, other))
  }

  spec unsorted = friends
  friends.sort()
  prove every other: Text { friends.has(other) == unsorted.has(other) }
  spec sorted = friends
  friends.dedup()
  prove every other: Text { friends.has(other) == sorted.has(other) }
}

// A friendship is in two lists, and is counted in just one of them.
fn counted_in_list(account: Str, friends: [Text]) -> Int {
  friends.count(friend => friend > account)
}

fn put_friends(edit state: State, graph: Str, account: Str, take friends: List<Text>) {
  claim state.friends.row((graph, account)) == some(old friends)
  claim state.friends.differs_only_at((old state).friends, (graph, account))
  claim every name: Text {
    was = (old state).friends.row((graph, account)) else []
    friendships_in(state, name)
      == friendships_in(old state, name)
        + if name == graph {
          (old friends).count(friend => friend > account) - was.count(friend => friend > account)
        } else {
          0
        }
  }

  state.friends.put((graph, account), friends)
}

// ## Ending all of an account's friendships

// Takes an account out of its friends' lists, and removes its own.
pub fn end_friendships_of(edit state: State, graph: Str, account: Str) {
  claim succeeds == ((old state).graphs.row(graph) is not none)
  claim state.graphs.differs_only_at((old state).graphs, graph)
  claim if succeeds { state.graphs.row(graph) is not none }
  claim if graphs_are_valid(old state) { graphs_are_valid(state) }
  claim if succeeds and graphs_are_valid(old state) {
    guarantees.ends_friendships_of(old state, state, graph, account)
  }

  friends = state.friends_of(graph, account)
  friendship_count = state.graph(graph).friendship_count - friends.size
  for at, friend in friends {
    invariant if friends_are_listed_once(old state) { friends_are_listed_once(state) }
    invariant every name: Text, one: Text, other: Text {
      is_ended = name == graph and other == account and friends[..at].has(one)
      are_friends(state, name, one, other)
        == (are_friends(old state, name, one, other) and not is_ended)
    }

    invariant if graphs_are_valid(old state) {
      state.friends.row((graph, account)) == (old state).friends.row((graph, account))
    }

    invariant if graphs_are_valid(old state) {
      every name: Text {
        friendships_in(state, name)
          == friendships_in(old state, name)
            - if name == graph { friends[..at].count(other => other < account) } else { 0 }
      }
    }

    prove if graphs_are_valid(old state) { not friends[..at].has(friend) }
    prove if graphs_are_valid(old state) { are_friends(state, graph, friend, account) }
    take_off_list(edit state, graph, friend, account)
  }

  // Each friendship was counted either in the friend's list or in the account's own.
  prove if graphs_are_valid(old state) {
    friends.count(other => other < account) + friends.count(other => other > account)
      == friends.size
  }

  remove_list(edit state, graph, account)
  state.graphs.put(graph, Graph { friendship_count })
}

fn take_off_list(edit state: State, graph: Str, owner: Str, account: Str) {
  claim state.friends.differs_only_at((old state).friends, (graph, owner))
  claim if friends_are_listed_once(old state) { friends_are_listed_once(state) }
  claim every other: Text {
    are_friends(state, graph, owner, other)
      == (are_friends(old state, graph, owner, other) and other != account)
  }

  claim if friends_are_listed_once(old state) and are_friends(old state, graph, owner, account) {
    every name: Text {
      friendships_in(state, name)
        == friendships_in(old state, name) - if name == graph and owner < account { 1 } else { 0 }
    }
  }

  friends = state.friends_of(graph, owner)
  proof count_without(friends, owner, account)
  put_friends(edit state, graph, owner, friends.filter(other => other != account))
}

proof fn count_without(friends: [Text], owner: Text, account: Text) {
  claim if friends.all_distinct(it => it) {
    friends.filter(other => other != account).count(friend => friend > owner)
      == friends.count(friend => friend > owner)
        - if friends.has(account) and owner < account { 1 } else { 0 }
  }

  if friends.size > 0 { count_without(friends[..friends.size - 1], owner, account) }
}

fn remove_list(edit state: State, graph: Str, account: Str) {
  claim state.friends.row((graph, account)) is none
  claim state.friends.differs_only_at((old state).friends, (graph, account))
  claim every name: Text {
    was = (old state).friends.row((graph, account)) else []
    friendships_in(state, name)
      == friendships_in(old state, name)
        - if name == graph { was.count(friend => friend > account) } else { 0 }
  }

  state.friends.remove((graph, account))
}
