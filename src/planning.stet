// Proposes clusters for a release. Nothing here changes the state, and the same state always gets
// the same proposal.
part planning_proofs

import random
import ./admission
import ./clusters { Network, Standing }
import ./guarantees {
  are_friends, friendships_go_both_ways, holds, is_account, is_valid, is_volunteer, may_join,
}
import ./state { ClusterSize, ReleaseId, State }

// The accounts of one cluster.
pub type Cluster = List<Text>

// Without a `size`, the group has a tenth of the eligible accounts that have an eligible friend,
// and at least two. The others can't be in it or in the audience. Volunteers count toward that
// size, but aren't chosen.
pub fn comparison_group(state: State, id: ReleaseId, size: Int?) -> List<Cluster> {
  claim if succeeds {
    every cluster in result {
      every account in cluster { not is_volunteer(state, id, account) }
    }
  }

  var survey = Survey.of(state, id)
  room = size else max(clusters.count_free_with_friend(survey.network) / 10, 2)
  for at, volunteer in survey.volunteers {
    invariant every number in survey.volunteers[..at] {
      not clusters.is_free(survey.network, number)
    }

    survey.network.standings[volunteer] = :barred
  }

  survey.named(survey.grow(room))
}

// Clusters that bring the audience as close to `target` as they can without passing it.
pub fn widening(state: State, id: ReleaseId, target: Int) -> List<Cluster> {
  claim if succeeds and friendships_go_both_ways(state) {
    every at, cluster in result {
      every account in cluster { has_company(state, id, result[..=at], account) }
    }
  }

  claim if succeeds and is_valid(state) and friendships_go_both_ways(state) {
    every at, cluster in result { has_earliest(state, id, target, result[..at], cluster) }
  }

  // Nobody is left waiting while there's room for them.
  claim if succeeds and is_valid(state) and friendships_go_both_ways(state) {
    every account: Text {
      if is_volunteer(state, id, account) { not can_join(state, id, target, result, account) }
    }
  }

  survey = Survey.of(state, id)
  found = survey.grow(target - state.audience_size(id))
  plan = survey.named(found)
  prove if is_valid(state) and friendships_go_both_ways(state) {
    every at in 0..plan.size { has_earliest(state, id, target, plan[..at], plan[at]) }
  } by {
    prove every at in 0..plan.size { has_earliest(state, id, target, plan[..at], plan[at]) } by {
      prove survey.names(found[..at], plan[..at])
      earliest_is_the_same(survey, state, id, target, found[..at], plan[..at], found[at], plan[at])
    }
  }

  prove if is_valid(state) and friendships_go_both_ways(state) {
    every number in survey.volunteers { not can_join(state, id, target, plan, survey.ids[number]) }
  } by {
    same_can_join(survey, state, id, target, found, plan)
  }

  plan
}

// Whether an account could start the next cluster after those that are `planned`. It has to be
// eligible, and have a friend in the audience so far or, with room for two, an eligible friend.
pub spec fn can_join(
  state: State,
  id: ReleaseId,
  target: Int,
  planned: [Cluster],
  account: Text,
) -> Bool {
  room = target - state.testers.count_in(:under(id)) - planned.sum(cluster => cluster.size)
  room >= 1
    and may_join(state, id, account)
    and not is_in(state, id, planned, account)
    and any friend: Text {
      are_friends(state, id.graph, account, friend)
        and (is_in(state, id, planned, friend) or (room >= 2 and may_join(state, id, friend)))
    }
}

spec fn is_in(state: State, id: ReleaseId, planned: [Cluster], account: Text) -> Bool {
  holds(state, id, account) or any cluster in planned { cluster.has(account) }
}

// Whether a cluster has the earliest volunteer who could join after the `older` ones, if any could.
pub spec fn has_earliest(
  state: State,
  id: ReleaseId,
  target: Int,
  older: [Cluster],
  cluster: Cluster,
) -> Bool {
  every account: Text {
    if is_earliest(state, id, target, older, account) { cluster.has(account) }
  }
}

spec fn is_earliest(
  state: State,
  id: ReleaseId,
  target: Int,
  older: [Cluster],
  account: Text,
) -> Bool {
  state.volunteers.row((id, account)) is some(place)
    and can_join(state, id, target, older, account)
    and every other: Text {
      if other != account
          and state.volunteers.row((id, other)) is some(theirs)
          and theirs <= place {
        not can_join(state, id, target, older, other)
      }
    }
}

// Whether an account has a friend in the audience, or in one of these clusters.
pub spec fn has_company(state: State, id: ReleaseId, planned: [Cluster], account: Text) -> Bool {
  any friend: Text {
    are_friends(state, id.graph, account, friend)
      and (holds(state, id, friend) or any cluster in planned { cluster.has(friend) })
  }
}

// A graph as one release sees it, with its accounts numbered by their places in `ids`.
type Survey {
  ids: List<Text>,
  network: Network,
  volunteers: List<u32>,  // earliest first
  starts: List<u32>,
  cluster_size: ClusterSize,
}

spec fn Survey.agrees_with(self, state: State, id: ReleaseId) -> Bool {
  (every one: u32, other: u32 {
    if clusters.lists(@network.friends, one, other) {
      one < @ids.size and other < @ids.size and are_friends(state, id.graph, @ids[one], @ids[other])
    }
  })
    and every number: u32 {
      if @network.standings.get(number) is some(:inside) {
        number < @ids.size and holds(state, id, @ids[number])
      }
    }
}

fn Survey.of(state: State, id: ReleaseId) -> Survey {
  claim if succeeds { result.agrees_with(state, id) }
  claim if succeeds { result.is_complete(state, id) }
  claim if succeeds { result.has_volunteers(state, id) }

  terms = state.release(id).terms
  ids = account_ids(state, id.graph)
  var numbers = Map<Text, u32>()
  for number, account in ids {
    invariant every known, at in numbers { ids.get(at) == known }

    numbers[account] = u32(number)
  }

  in_incompatible_trials = admission.all_in_incompatible_trials(state, id)
  network = Network {
    friends: ids.map(account => numbered(state.friends_of(id.graph, account), numbers)),
    standings: ids.map(account => standing(state, id, account, in_incompatible_trials)),
  }

  queue = volunteers_in_order(state, id)
  volunteers = numbered(queue, numbers)
  prove volunteers.size == queue.size
    and every at in 0..queue.size { ids.get(volunteers[at]) == queue[at] }
  prove every one in 0..ids.size {
    friends = state.friends.row((id.graph, ids[one])) else []
    network.friends[one].size == friends.size
      and every at in 0..friends.size { ids.get(network.friends[one][at]) == friends[at] }
  }

  var starts = numbers.values(), rng = random.new(terms.seed)
  rng.shuffle(edit starts)
  Survey { ids, network, volunteers, starts, cluster_size: terms.cluster_size }
}

fn account_ids(state: State, graph: Str) -> List<Text> {
  claim result.all_distinct(it => it)
  claim every account in result { is_account(state, graph, account) }

  state.accounts.all().under(graph).keys().map(key => key.1)
}

fn volunteers_in_order(state: State, id: ReleaseId) -> List<Text> {
  claim every account: Text { result.has(account) == is_volunteer(state, id, account) }
  claim every later in 0..result.size, earlier in 0..later {
    place_of(state, id, result[earlier]) <= place_of(state, id, result[later])
  }

  rows = state.volunteers.all_by(it => it.place).under(id).to_list()
  prove every row in rows { row.0.0 == id and state.volunteers.row(row.0) == row.1 }
  prove every later in 0..rows.size, earlier in 0..later {
    (rows[earlier].0.0, rows[earlier].1) <= (rows[later].0.0, rows[later].1)
  }

  rows.map(row => row.0.1)
}

fn numbered(accounts: [Text], numbers: Map<Text, u32>) -> List<u32> {
  claim result.size == accounts.size
  claim every at in 0..accounts.size { numbers.get(accounts[at]) == result[at] }

  accounts.map(account => numbers[account])
}

fn standing(
  state: State,
  id: ReleaseId,
  account: Str,
  in_incompatible_trials: Set<Text>,
) -> Standing {
  proved require admission.are_all_in_incompatible_trials(state, id, in_incompatible_trials)
  claim if result is :inside { holds(state, id, account) }
  claim (result is :free) == may_join(state, id, account)
  claim if is_valid(state) and is_account(state, id.graph, account) and holds(state, id, account) {
    result is :inside
  }

  match admission.refusal(state, id, account, in_incompatible_trials.has(account)) {
    none => :free
    some(:already_in) => :inside
    some(_) => :barred
  }
}

fn Survey.grow(self, room: Int) -> List<List<u32>> {
  clusters.grow(@network, @volunteers, @starts, room, @cluster_size)
}

fn Survey.named(self, found: [List<u32>]) -> List<Cluster> {
  claim @names(found, result)

  found.map(cluster => cluster.map(number => @ids[number]))
}
