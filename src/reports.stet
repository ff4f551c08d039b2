// What managers are shown about a release.
import format
import json { Json }
import ./guarantees { are_incompatible, holds }
import ./state { ReleaseId, State }
import ./things
import ./version { Version }

pub data Summary is Json {
  feature: Text,
  min_app_version: Version,
  cluster_size: Int,
  seed: Int,
  incompatible_with: List<Text>,
  target: Int,
  limit: Int,
  audience: Int,
  comparison: Int,
}

pub fn summary(state: State, id: ReleaseId) -> Summary {
  release = state.release(id)
  Summary {
    feature: id.feature,
    min_app_version: release.terms.min_app_version,
    cluster_size: release.terms.cluster_size,
    seed: release.terms.seed,
    incompatible_with: state.incompatible_with(id).map(other => other.feature),
    target: release.goal.target,
    limit: release.goal.limit,
    audience: state.audience_size(id),
    comparison: state.comparison.count_under(id),
  }
}

// A friendship crosses the edge if just one of the two has the feature. `crossing_to_comparison`
// counts those of them that reach the comparison group, where word of the feature may spread.
pub data Friendships is Json { inside: Int, crossing: Int, crossing_to_comparison: Int }

// This goes through the whole audience and comparison group, which a Summary doesn't.
pub data Report is Json {
  summary: format.Flat<Summary>,
  clusters: Int,
  friendships: Friendships,
  read_only_accounts: Int,
  comparison_with_incompatible: Int,
}

pub fn report(state: State, id: ReleaseId) -> Report {
  Report {
    summary: format.Flat { value: summary(state, id) },
    clusters: Set.of(state.testers.all().under(id).map(row => row.value().cluster)).size,
    friendships: friendships(state, id),
    read_only_accounts: Set.of(state.things.all().under(id).map(row => row.key().1))
      .count(account => things.access(state, id, account) is :read_only),
    comparison_with_incompatible: comparison_with_incompatible(state, id),
  }
}

fn comparison_with_incompatible(state: State, id: ReleaseId) -> Int {
  claim result
    == state.comparison.all().under(id).keys().count(key => holds_incompatible(state, id, key.1))

  others = state.incompatible_with(id)
  group = state.comparison.all().under(id).keys()
  group.count(((_, account)) => others.any(other => state.testers.has((other, account))))
}

spec fn holds_incompatible(state: State, id: ReleaseId, account: Text) -> Bool {
  any other: ReleaseId {
    are_incompatible(state, id, other) and holds(state, other, account)
  }
}

// The features that an account holds and that are marked as incompatible with this one, by name.
// Someone in the comparison group only has any if the mark came after they were given them.
pub fn incompatible_held(state: State, id: ReleaseId, account: Str) -> List<Text> {
  claim every feature: Text {
    other = ReleaseId { graph: id.graph, feature }
    result.has(feature) == (are_incompatible(state, id, other) and holds(state, other, account))
  }

  held = state.incompatible_with(id).filter(other => state.testers.has((other, account)))
  held.map(other => other.feature)
}

fn friendships(state: State, id: ReleaseId) -> Friendships {
  audience = Set.of(state.testers.all().under(id).map(row => row.key().1))
  comparison = Set.of(state.comparison.all().under(id).map(row => row.key().1))
  var counts = Friendships { inside: 0, crossing: 0, crossing_to_comparison: 0 }
  for account in audience {
    for friend in state.friends_of(id.graph, account) {
      if audience.has(friend) {
        if account < friend { counts.inside += 1 }  // It's seen from both ends.
      } else {
        counts.crossing += 1
        if comparison.has(friend) { counts.crossing_to_comparison += 1 }
      }
    }
  }

  counts
}

pub data ClusterView is Json { cluster: Int, accounts: List<Text> }
pub data Maker is Json { account: Text, things: Int }

// What a widening or a shrink did. Its clusters are in the order that they came or went.
pub data Outcome is Json {
  release: Report,
  granted: List<ClusterView>,
  withdrawn: List<ClusterView>,
  left_read_only: List<Maker>,
}

pub fn outcome(before: State, after: State, id: ReleaseId) -> Outcome {
  withdrawn = clusters_only_in(before, after, id).reversed()
  leavers = withdrawn.flat_map(cluster => cluster.accounts)
  makers =
    leavers.map(account => Maker { account, things: after.things.count_under((id, account)) })
  Outcome {
    release: report(after, id),
    granted: clusters_only_in(after, before, id),
    withdrawn,
    left_read_only: makers.filter(maker => maker.things > 0),
  }
}

// The testers whom one state has and the other lacks, oldest cluster first.
fn clusters_only_in(state: State, other: State, id: ReleaseId) -> List<ClusterView> {
  var members = Map<Int, List<Text>>()
  for row in state.testers.all().under(id) {
    if not other.testers.has(row.key()) {
      members.get_or_insert(row.value().cluster, []).push(row.key().1)
    }
  }

  members
    .map((cluster, accounts) => ClusterView { cluster, accounts })
    .sorted_by(each => each.cluster)
}
