// Proposes clusters for a release. Nothing here changes the state, and the same state always gets
// the same proposal.
import random
import ./admission
import ./clusters { Network, Standing }
import ./guarantees { are_friends, friendships_go_both_ways, holds }
import ./state { ReleaseId, State }

// The accounts of one cluster.
pub type Cluster = List<Text>

// Without a `size`, the group has a tenth of the eligible accounts that have an eligible friend,
// and at least two. The others can't be in it or in the audience. Volunteers count toward that
// size, but aren't chosen.
pub fn comparison_group(state: State, id: ReleaseId, size: Int?) -> List<Cluster> {
  var survey = Survey.of(state, id)
  room = size else max(clusters.count_free_with_friend(survey.network) / 10, 2)
  for volunteer in survey.volunteers { survey.network.standings[volunteer] = :barred }
  survey.grow(room)
}

// Clusters that bring the audience as close to `target` as they can without passing it.
pub fn widening(state: State, id: ReleaseId, target: Int) -> List<Cluster> {
  claim if succeeds and friendships_go_both_ways(state) {
    every at, cluster in result {
      every account in cluster { has_company(state, id, result[..=at], account) }
    }
  }

  Survey.of(state, id).grow(target - state.audience_size(id))
}

// Whether an account has a friend in the audience, or in one of these clusters.
pub spec fn has_company(state: State, id: ReleaseId, planned: [Cluster], account: Text) -> Bool {
  any friend: Text {
    are_friends(state, id.graph, account, friend)
      and (holds(state, id, friend) or any cluster in planned { cluster.has(friend) })
  }
}

// A graph as one release sees it, with its accounts numbered by their places in `ids`.
type Survey {
  ids: List<Text>,
  network: Network,
  volunteers: List<u32>,  // earliest first
  starts: List<u32>,
  cluster_size: Int,
}

spec fn Survey.agrees_with(self, state: State, id: ReleaseId) -> Bool {
  (every one: u32, other: u32 {
    if clusters.lists(@network.friends, one, other) {
      one < @ids.size and other < @ids.size and are_friends(state, id.graph, @ids[one], @ids[other])
    }
  })
    and every number: u32 {
      if @network.standings.get(number) is some(:inside) {
        number < @ids.size and holds(state, id, @ids[number])
      }
    }
}

fn Survey.of(state: State, id: ReleaseId) -> Survey {
  claim if succeeds { result.agrees_with(state, id) }

  terms = state.release(id).terms
  ids = state.accounts.all().under(id.graph).map(row => row.key().1)
  var numbers = Map<Text, u32>()
  for number, account in ids {
    invariant every known, at in numbers { ids.get(at) == known }

    numbers[account] = u32(number)
  }

  clashing = admission.all_who_clash(state, id)
  network = Network {
    friends: ids.map(account => state.friends_of(id.graph, account).map(friend => numbers[friend])),
    standings: ids.map(account => standing(state, id, account, clashing)),
  }

  queue = state.volunteers.all_by(it => it.place).under(id).keys()
  volunteers = queue.map(((_, account)) => numbers[account])
  var starts = numbers.values(), rng = random.new(terms.seed)
  rng.shuffle(edit starts)
  Survey { ids, network, volunteers, starts, cluster_size: terms.cluster_size }
}

fn standing(state: State, id: ReleaseId, account: Str, clashing: Set<Text>) -> Standing {
  proved require admission.are_all_who_clash(state, id, clashing)
  claim if result is :inside { holds(state, id, account) }

  match admission.refusal(state, id, account, clashing.has(account)) {
    none => :free
    some(:already_in) => :inside
    some(_) => :barred
  }
}

fn Survey.grow(self, room: Int) -> List<Cluster> {
  found = clusters.grow(@network, @volunteers, @starts, room, @cluster_size)
  found.map(cluster => cluster.map(number => @ids[number]))
}
