// Proposes clusters for a release. Nothing here changes the state, and the same state always gets
// the same proposal.
import random
import ./admission
import ./clusters { Network, Standing }
import ./state { ReleaseId, State }

// The accounts of one cluster.
pub type Cluster = List<Text>

// Without a `size`, the group has a tenth of the accounts that could take part, and at least two.
pub fn comparison_group(state: State, id: ReleaseId, size: Int?) -> List<Cluster> {
  survey = Survey.of(state, id)
  free_count = survey.network.standings.count(standing => standing is :free)
  survey.grow(size else max(free_count / 10, 2))
}

// Clusters that bring the audience as close to `target` as they can without passing it.
pub fn widening(state: State, id: ReleaseId, target: Int) -> List<Cluster> {
  Survey.of(state, id).grow(target - state.audience_size(id))
}

// A graph as one release sees it, with its accounts numbered by their places in `ids`.
type Survey { ids: List<Text>, network: Network, starts: List<u32>, cluster_size: Int }

fn Survey.of(state: State, id: ReleaseId) -> Survey {
  terms = state.release(id).terms
  ids = state.accounts.all().under(id.graph).map(row => row.key().1)
  var numbers = Map<Text, u32>()
  for number, account in ids { numbers[account] = u32(number) }

  network = Network {
    friends: ids.map(account => state.friends_of(id.graph, account).map(friend => numbers[friend])),
    standings: ids.map(account => standing(state, id, account)),
  }

  var starts = numbers.values(), rng = random.new(terms.seed)
  rng.shuffle(edit starts)
  Survey { ids, network, starts, cluster_size: terms.cluster_size }
}

fn standing(state: State, id: ReleaseId, account: Str) -> Standing {
  match admission.refusal(state, id, account) {
    none => :free
    some(:already_in) => :inside
    some(_) => :barred
  }
}

fn Survey.grow(self, room: Int) -> List<Cluster> {
  found = clusters.grow(@network, @starts, room, @cluster_size)
  found.map(cluster => cluster.map(number => @ids[number]))
}
