// The stored data, and the rules that every change to it has to follow.
import error
import server/saved_state
import server/store
import ./guarantees
import ./rules
import ./version { Version }

// The name of a graph, a feature, an account or a thing. It can go in a path as it is.
pub type Name = Text
  where is_name(it), "must be 1 to 64 letters, digits or _-.@+, and not begin with a dot"

fn is_name(text: Str) -> Bool {
  1 <= text.size <= 64
    and not text.starts_with(".")
    and text.bytes.all(byte => byte.is_letter() or byte.is_digit() or "_-.@+".has(byte))
}

pub data Graph { friendship_count: Int = 0 }

pub data Account { app_version: Version }

// A feature is released at most once in each graph.
pub data ReleaseId { graph: Text, feature: Text }
pub ReleaseId is Ordered

pub type ClusterSize = Int where 2 <= it <= 1_000

// What's fixed when a release is made. `seed` decides where its clusters start.
pub data Terms { min_app_version: Version, cluster_size: ClusterSize, seed: Int }

// Clusters fill a release up to its target, and invitations may go on up to its limit.
pub data Goal { target: Size, limit: Size } where target <= limit

pub data Release { terms: Terms, goal: Goal = Goal { target: 0, limit: 0 }, clusters_made: Int = 0 }

// A release numbers its clusters from 1 as it makes them, and never uses a number again.
// Someone who's invited joins the cluster of the friend who invited them.
pub data Tester { cluster: Int, invited_by: Text? = none }

// A tester and the number of their cluster, in a list of those who are to join or leave an
// audience. These sort by account.
pub data ClusterMember { account: Text, cluster: Int }
pub ClusterMember is Ordered

pub data ReleaseIndexes { graph: store.Index<Text> }

pub ReleaseIndexes is store.Indexes<ReleaseId, Release> {
  fn add_keys(edit self, id: ReleaseId, _release: Release) { @graph.add(id.graph) }
}

pub data VolunteerIndexes { place: store.Index<(ReleaseId, Int)> }

pub VolunteerIndexes is store.Indexes<(ReleaseId, Text), Int> {
  fn add_keys(edit self, key: (ReleaseId, Text), place: Int) { @place.add_unique((key.0, place)) }
}

pub type State {
  pub graphs: store.Table<Text, Graph> = store.Table(),

  // These two are by graph and account. A friendship is in the lists of both its accounts.
  pub accounts: store.Table<(Text, Text), Account> = store.Table(),
  pub friends: store.Table<(Text, Text), List<Text>> = store.Table(),

  pub releases: store.Table<ReleaseId, Release, store.InMemory, ReleaseIndexes> = store.Table(),

  // Pairs of features that nobody may hold together, by graph, and saved both ways round. A pair
  // doesn't need its releases, so it's still there if one is removed and made again.
  pub incompatible: store.Table<(Text, Text, Text), ()> = store.Table(),

  // Each release's audience, by account.
  pub testers: store.Table<(ReleaseId, Text), Tester> = store.Table(),

  // The accounts that a release keeps aside, each with the number of its cluster.
  pub comparison: store.Table<(ReleaseId, Text), Int> = store.Table(),

  // The ids of what accounts have made with a feature, by account. The app has the things
  // themselves.
  pub things: store.Table<(ReleaseId, Text, Text), ()> = store.Table(),

  // Each release's volunteers, by account, with their places in its list. The earliest has the
  // lowest, and someone who leaves the list leaves a gap.
  pub volunteers: store.Table<(ReleaseId, Text), Int, store.InMemory, VolunteerIndexes> =
    store.Table(),

  // The accounts that want no early access, by graph. Loading a batch leaves these alone, and
  // so does removing an account, since a batch may load it again.
  pub opted_out: store.Table<(Text, Text), ()> = store.Table(),
}

pub State is store.Tables

pub const database = saved_state.Database<State>.new()

pub fn State.graph(self, name: Str) -> Graph {
  @graphs.get(name) else fail error.not_found("There's no such graph.")
}

pub fn State.account(self, graph: Str, id: Str) -> Account {
  @accounts.get((graph, id)) else fail error.not_found("There's no such account.")
}

pub fn State.friends_of(self, graph: Str, account: Str) -> List<Text> {
  @friends.get((graph, account)) else []
}

pub fn State.release(self, id: ReleaseId) -> Release {
  @releases.get(id) else fail error.not_found("There's no such release.")
}

pub fn State.releases_in(self, graph: Str) -> List<ReleaseId> {
  @releases.all_with_key(it => it.graph, graph).keys()
}

// Sorted by feature. A mark needs no release, so some of these may not have been made.
pub fn State.incompatible_with(self, id: ReleaseId) -> List<ReleaseId> {
  claim every other: ReleaseId {
    result.has(other) == guarantees.are_incompatible(self, id, other)
  }

  keys = @incompatible.all().under((id.graph, id.feature)).keys()
  keys.map(key => ReleaseId { graph: id.graph, feature: key.2 })
}

pub fn State.audience_size(self, id: ReleaseId) -> Int { @testers.count_under(id) }

pub State is saved_state.Stored {
  fn rules(before: State, after: State, edit tx: saved_state.Tx) {
    // A new table won't compile until it's listed here. Give it a rule, or write `name: _`.
    State {
      graphs: _,
      accounts: _,
      friends: _,
      releases: _,
      incompatible: _,
      testers: _,
      comparison: _,
      things: _,
      volunteers: _,
      opted_out: _,
    } = after

    rules.enforce(before, after, edit tx)

    // Only tests that break a rule on purpose skip the proof.
    if not tx.skips_proof {
      proved require if guarantees.is_valid(before) { guarantees.is_valid(after) }
      proved require if guarantees.graphs_are_valid(before) { guarantees.graphs_are_valid(after) }
      proved require if guarantees.nothing_is_orphaned(before) {
        guarantees.nothing_is_orphaned(after)
      }

      proved require guarantees.only_shrinking_removes(before, after)
      proved require if guarantees.is_valid(before) {
        guarantees.new_clusters_are_newest(before, after)
      }

      proved require guarantees.newcomers_have_new_apps(before, after)
      proved require if guarantees.is_valid(before) and guarantees.graphs_are_valid(before) {
        guarantees.newcomers_have_friends(before, after)
      }

      proved require guarantees.newcomers_spoil_no_comparison(before, after)
      proved require guarantees.newest_leave_first(before, after)
      proved require guarantees.comparison_groups_stay(before, after)
      proved require guarantees.only_testers_make_things(before, after)
      proved require guarantees.things_stay(before, after)
      proved require guarantees.volunteers_stay(before, after)
      proved require guarantees.quitters_leave_alone(before, after)
      proved require guarantees.opt_outs_stay(before, after)
      proved require if guarantees.is_valid(before) and guarantees.graphs_are_valid(before) {
        guarantees.accounts_go_alone(before, after)
      }

      proved require guarantees.marks_stay(before, after)
      proved require guarantees.goals_change_alone(before, after)
      proved require guarantees.only_invitations_pass_targets(before, after)
    }
  }
}
