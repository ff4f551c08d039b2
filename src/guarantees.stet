// What's proved of the stored data. A new server's has these properties, and `State.rules` requires
// every route to keep them. None of this runs, and it calls nothing of the code that it judges.
import ./state { ReleaseId, State }

pub spec fn holds(state: State, id: ReleaseId, account: Text) -> Bool {
  state.testers.row((id, account)) is not none
}

pub spec fn is_set_aside(state: State, id: ReleaseId, account: Text) -> Bool {
  state.comparison.row((id, account)) is not none
}

pub spec fn has_opted_out(state: State, graph: Text, account: Text) -> Bool {
  state.opted_out.row((graph, account)) is not none
}

pub spec fn is_volunteer(state: State, id: ReleaseId, account: Text) -> Bool {
  state.volunteers.row((id, account)) is not none
}

pub spec fn are_incompatible(state: State, one: ReleaseId, other: ReleaseId) -> Bool {
  one.graph == other.graph
    and state.incompatible.row((one.graph, one.feature, other.feature)) is not none
}

// Whether an account can be brought into a release that has room for it.
pub spec fn may_join(state: State, id: ReleaseId, account: Text) -> Bool {
  state.releases.row(id) is some(release)
    and state.accounts.row((id.graph, account)) is some(found)
    and found.app_version >= release.terms.min_app_version
    and not has_opted_out(state, id.graph, account)
    and not holds(state, id, account)
    and not is_set_aside(state, id, account)
    and not is_in_incompatible_trial(state, id, account)
}

// Whether an account is in the audience or the comparison group of an incompatible release.
pub spec fn is_in_incompatible_trial(state: State, id: ReleaseId, account: Text) -> Bool {
  any other: ReleaseId {
    other != id
      and are_incompatible(state, id, other)
      and (holds(state, other, account) or is_set_aside(state, other, account))
  }
}

pub spec fn audiences_are_within_limits(state: State) -> Bool {
  every id: ReleaseId {
    state.testers.count_in(:under(id)) <= (state.releases.row(id)?.goal.limit else 0)
  }
}

pub spec fn comparison_groups_are_out(state: State) -> Bool {
  every id: ReleaseId, account: Text {
    not (holds(state, id, account) and is_set_aside(state, id, account))
  }
}

pub spec fn nobody_holds_incompatible_features(state: State) -> Bool {
  every one: ReleaseId, other: ReleaseId, account: Text {
    if are_incompatible(state, one, other) {
      not (holds(state, one, account) and holds(state, other, account))
    }
  }
}

pub spec fn marks_go_both_ways(state: State) -> Bool {
  every graph: Text, one: Text, other: Text {
    if state.incompatible.row((graph, one, other)) is not none {
      one != other and state.incompatible.row((graph, other, one)) is not none
    }
  }
}

// So a cluster that's made later has a higher number than any that a tester is in.
pub spec fn clusters_are_numbered(state: State) -> Bool {
  every id: ReleaseId, account: Text {
    if state.testers.row((id, account)) is some(tester) {
      state.releases.row(id) is some(release) and tester.cluster <= release.clusters_made
    }
  }
}

// So a list of volunteers goes with its release, and a release that's made again starts without it.
pub spec fn volunteers_have_releases(state: State) -> Bool {
  every id: ReleaseId, account: Text {
    if is_volunteer(state, id, account) { state.releases.row(id) is not none }
  }
}

pub spec fn opted_out_take_no_part(state: State) -> Bool {
  every id: ReleaseId, account: Text {
    if has_opted_out(state, id.graph, account) {
      not holds(state, id, account) and not is_volunteer(state, id, account)
    }
  }
}

pub spec fn is_valid(state: State) -> Bool {
  audiences_are_within_limits(state)
    and comparison_groups_are_out(state)
    and nobody_holds_incompatible_features(state)
    and marks_go_both_ways(state)
    and clusters_are_numbered(state)
    and volunteers_have_releases(state)
    and opted_out_take_no_part(state)
}

// ## Graphs

// Whether `other` is in the list of `one`.
pub spec fn are_friends(state: State, graph: Text, one: Text, other: Text) -> Bool {
  state.friends.row((graph, one)) is some(friends) and friends.has(other)
}

pub spec fn is_account(state: State, graph: Text, account: Text) -> Bool {
  state.accounts.row((graph, account)) is not none
}

// A friendship joins two different accounts of a graph, and is in both of their lists.
pub spec fn friendships_go_both_ways(state: State) -> Bool {
  every graph: Text, one: Text, other: Text {
    if are_friends(state, graph, one, other) {
      one != other and is_account(state, graph, other) and are_friends(state, graph, other, one)
    }
  }
}

pub spec fn friends_are_listed_once(state: State) -> Bool {
  every graph: Text, account: Text {
    if state.friends.row((graph, account)) is some(friends) { friends.all_distinct(it => it) }
  }
}

// Each friendship is in two lists, so it's counted in that of the account whose id comes first.
pub spec fn friendships_in(state: State, graph: Text) -> Int {
  state.friends.entries().sum(((key, friends)) => {
    if key.0 == graph { friends.count(friend => friend > key.1) } else { 0 }
  })
}

// A graph's count depends on its own lists alone.
pub proof fn same_lists_same_count(one: State, other: State, graph: Text) {
  require every account: Text {
    identical(one.friends.row((graph, account)), other.friends.row((graph, account)))
  }

  claim friendships_in(one, graph) == friendships_in(other, graph)

  spec ones = one.friends.entries().filter(row => row.0.0 == graph)
  spec others = other.friends.entries().filter(row => row.0.0 == graph)
  prove ones.strictly_sorted((a, b) => a.0 < b.0)
  prove others.strictly_sorted((a, b) => a.0 < b.0)

  // Each has the other's rows, so the two are one list.
  prove every row in others { one.friends.entries().has(row) }
  prove every row in ones { other.friends.entries().has(row) }
  same_members_sorted(ones, others, (a, b) => a.0 < b.0)
  filter_sum(
    one.friends.entries(),
    row => row.0.0 == graph,
    row => row.1.count(friend => friend > row.0.1),
  )

  // And the same for the other's sum.
  filter_sum(
    other.friends.entries(),
    row => row.0.0 == graph,
    row => row.1.count(friend => friend > row.0.1),
  )
}

pub spec fn friendship_counts_are_right(state: State) -> Bool {
  every graph: Text {
    (state.graphs.row(graph)?.friendship_count else 0) == friendships_in(state, graph)
  }
}

pub spec fn graphs_are_valid(state: State) -> Bool {
  friendships_go_both_ways(state)
    and friends_are_listed_once(state)
    and friendship_counts_are_right(state)
}

// ## Things

pub spec fn has_made(state: State, id: ReleaseId, account: Text, thing: Text) -> Bool {
  state.things.row((id, account, thing)) is not none
}

// Access is looked up by release and account, so a thing is only readable while both are there.
pub spec fn nothing_is_orphaned(state: State) -> Bool {
  (every id: ReleaseId {
    if state.releases.row(id) is not none { state.graphs.row(id.graph) is not none }
  })
    and every id: ReleaseId, account: Text, thing: Text {
      if has_made(state, id, account, thing) {
        state.releases.row(id) is not none and is_account(state, id.graph, account)
      }
    }
}

pub proof fn a_new_state_is_valid() {
  claim is_valid(State {}) and graphs_are_valid(State {}) and nothing_is_orphaned(State {})
}

// ## How the data may change

pub spec fn everyone_stays(before: State, after: State) -> Bool {
  every id: ReleaseId, account: Text {
    if holds(before, id, account) {
      after.testers.row((id, account)) == before.testers.row((id, account))
    }
  }
}

pub spec fn is_newcomer(before: State, after: State, id: ReleaseId, account: Text) -> Bool {
  holds(after, id, account) and not holds(before, id, account)
}

// Someone who's invited joins their inviter's cluster. Anyone else is in a cluster that's newer
// than all of those that were there.
pub spec fn new_clusters_are_newest(before: State, after: State) -> Bool {
  every id: ReleaseId, account: Text {
    if after.testers.row((id, account)) is some(new) and not holds(before, id, account) {
      if new.invited_by is some(inviter) {
        before.testers.row((id, inviter))?.cluster == new.cluster
      } else {
        every other: Text {
          if before.testers.row((id, other)) is some(earlier) { earlier.cluster < new.cluster }
        }
      }
    }
  }
}

// A change that lets someone in can't also load the app version or the friendship that allows it.
pub spec fn newcomers_have_new_apps(before: State, after: State) -> Bool {
  every id: ReleaseId, account: Text {
    if is_newcomer(before, after, id, account) {
      identical(after.accounts, before.accounts)
        and identical(after.friends, before.friends)
        and after.accounts.row((id.graph, account)) is some(found)
        and after.releases.row(id) is some(release)
        and found.app_version >= release.terms.min_app_version
    }
  }
}

// A late mark may find one release's testers in the other's comparison group, but no more are
// added.
pub spec fn newcomers_spoil_no_comparison(before: State, after: State) -> Bool {
  every id: ReleaseId, other: ReleaseId, account: Text {
    if is_newcomer(before, after, id, account) and are_incompatible(after, id, other) {
      not is_set_aside(after, other, account)
    }
  }
}

// The friend is in the same cluster or an older one, so no shrink takes the feature from them
// first.
pub spec fn has_lasting_friend(state: State, id: ReleaseId, account: Text) -> Bool {
  any friend: Text {
    are_friends(state, id.graph, account, friend)
      and state.testers.row((id, account)) is some(tester)
      and state.testers.row((id, friend)) is some(other)
      and other.cluster <= tester.cluster
  }
}

pub spec fn newcomers_have_friends(before: State, after: State) -> Bool {
  every id: ReleaseId, account: Text {
    if is_newcomer(before, after, id, account) { has_lasting_friend(after, id, account) }
  }
}

spec fn quits(before: State, after: State, graph: Text, account: Text) -> Bool {
  has_opted_out(after, graph, account) and not has_opted_out(before, graph, account)
}

// A tester stays as they are, unless they opt out, or the audience was over a target that hasn't
// just been raised.
pub spec fn only_shrinking_removes(before: State, after: State) -> Bool {
  every id: ReleaseId, account: Text {
    if holds(before, id, account)
        and after.testers.row((id, account)) != before.testers.row((id, account)) {
      not holds(after, id, account)
        and (quits(before, after, id.graph, account) or is_shrunk(before, after, id))
    }
  }
}

spec fn is_shrunk(before: State, after: State, id: ReleaseId) -> Bool {
  before.releases.row(id) is some(earlier)
    and after.releases.row(id) is some(later)
    and later.goal.target <= earlier.goal.target
    and later.goal.limit <= earlier.goal.limit
    and before.testers.count_in(:under(id)) > later.goal.target
}

// How large an audience would be without its clusters that are newer than this one.
pub spec fn size_up_to(state: State, id: ReleaseId, cluster: Int) -> Int {
  state.testers.all().under(id).to_list().count(row => row.1.cluster <= cluster)
}

// Nobody goes whose cluster would have fitted in the target, along with the older ones.
pub spec fn removes_only_excess(before: State, after: State, id: ReleaseId, target: Int) -> Bool {
  every account: Text {
    if before.testers.row((id, account)) is some(tester) and not holds(after, id, account) {
      size_up_to(before, id, tester.cluster) > target
    }
  }
}

// Whoever is left is in an older cluster than anyone who was withdrawn, so only an opt-out splits a
// cluster.
pub spec fn newest_leave_first(before: State, after: State) -> Bool {
  every id: ReleaseId, leaver: Text, stayer: Text {
    if before.testers.row((id, leaver)) is some(gone)
        and not holds(after, id, leaver)
        and not quits(before, after, id.graph, leaver)
        and after.testers.row((id, stayer)) is some(left) {
      left.cluster < gone.cluster
    }
  }
}

pub spec fn comparison_groups_stay(before: State, after: State) -> Bool {
  every id: ReleaseId, account: Text {
    if is_set_aside(before, id, account) and after.releases.row(id) is not none {
      is_set_aside(after, id, account)
    }
  }
}

pub spec fn only_testers_make_things(before: State, after: State) -> Bool {
  every id: ReleaseId, account: Text, thing: Text {
    if has_made(after, id, account, thing) and not has_made(before, id, account, thing) {
      holds(after, id, account)
    }
  }
}

// A thing goes in a change that does nothing else, or with a release that already had no audience.
pub spec fn things_stay(before: State, after: State) -> Bool {
  every id: ReleaseId, account: Text, thing: Text {
    if has_made(before, id, account, thing) and not has_made(after, id, account, thing) {
      (after.things.differs_only_at(before.things, (id, account, thing))
          and identical(after, State { ..before, things: after.things }))
        or (after.releases.row(id) is none and before.testers.count_in(:under(id)) == 0)
    }
  }
}

pub spec fn no_thing_is_lost(before: State, after: State) -> Bool {
  every id: ReleaseId, account: Text, thing: Text {
    if has_made(before, id, account, thing) { has_made(after, id, account, thing) }
  }
}

// ## Volunteers and opt-outs

// A volunteer keeps their place, until a change that only takes them off the list, or they opt out,
// or their account or the release is removed.
pub spec fn volunteers_stay(before: State, after: State) -> Bool {
  every id: ReleaseId, account: Text {
    if is_volunteer(before, id, account)
        and after.volunteers.row((id, account)) != before.volunteers.row((id, account)) {
      not is_volunteer(after, id, account)
        and (only_lists(before, after, id, account)
          or quits(before, after, id.graph, account)
          or is_removed(before, after, id.graph, account)
          or after.releases.row(id) is none)
    }
  }
}

// Nothing changes but whether this account is in this release's list of volunteers.
pub spec fn only_lists(before: State, after: State, id: ReleaseId, account: Text) -> Bool {
  after.volunteers.differs_only_at(before.volunteers, (id, account))
    and identical(after, State { ..before, volunteers: after.volunteers })
}

// Someone who opts out takes nobody with them, and changes no target, limit, group or thing.
pub spec fn quitters_leave_alone(before: State, after: State) -> Bool {
  every graph: Text, account: Text {
    if quits(before, after, graph, account) { only_opts_out(before, after, graph, account) }
  }
}

pub spec fn only_opts_out(before: State, after: State, graph: Text, account: Text) -> Bool {
  after.opted_out.differs_only_at(before.opted_out, (graph, account))
    and identical(after, State {
      ..before,
      opted_out: after.opted_out,
      testers: after.testers,
      volunteers: after.volunteers,
    })
    and every id: ReleaseId, other: Text {
      is_them = id.graph == graph and other == account
      (after.testers.row((id, other)) == before.testers.row((id, other))
          or (is_them and not holds(after, id, other)))
        and (after.volunteers.row((id, other)) == before.volunteers.row((id, other))
          or (is_them and not is_volunteer(after, id, other)))
    }
}

// An opt-out ends in a change that does nothing else, or with its whole graph.
pub spec fn opt_outs_stay(before: State, after: State) -> Bool {
  every graph: Text, account: Text {
    if has_opted_out(before, graph, account) and not has_opted_out(after, graph, account) {
      after.graphs.row(graph) is none
        or (after.opted_out.differs_only_at(before.opted_out, (graph, account))
          and identical(after, State { ..before, opted_out: after.opted_out }))
    }
  }
}

pub spec fn no_opt_out_is_lost(before: State, after: State) -> Bool {
  every graph: Text, account: Text {
    if has_opted_out(before, graph, account) { has_opted_out(after, graph, account) }
  }
}

// ## Removing an account

spec fn is_removed(before: State, after: State, graph: Text, account: Text) -> Bool {
  is_account(before, graph, account) and not is_account(after, graph, account)
}

pub spec fn is_used_by(state: State, id: ReleaseId, account: Text) -> Bool {
  holds(state, id, account)
    or is_set_aside(state, id, account)
    or any thing: Text { has_made(state, id, account, thing) }
}

pub spec fn is_in_use(state: State, graph: Text, account: Text) -> Bool {
  any id: ReleaseId {
    id.graph == graph and state.releases.row(id) is not none and is_used_by(state, id, account)
  }
}

// An account goes with its whole graph, or else it's unused and goes alone.
pub spec fn accounts_go_alone(before: State, after: State) -> Bool {
  every graph: Text, account: Text {
    if is_removed(before, after, graph, account) and after.graphs.row(graph) is not none {
      not is_in_use(before, graph, account) and only_removes(before, after, graph, account)
    }
  }
}

// Its own friendships and places in lists all go. No others do, and no feature, thing, comparison
// group, opt-out, release or mark changes.
pub spec fn only_removes(before: State, after: State, graph: Text, account: Text) -> Bool {
  after.accounts.differs_only_at(before.accounts, (graph, account))
    and after.graphs.differs_only_at(before.graphs, graph)
    and identical(after, State {
      ..before,
      graphs: after.graphs,
      accounts: after.accounts,
      friends: after.friends,
      volunteers: after.volunteers,
    })
    and ends_friendships_of(before, after, graph, account)
    and every id: ReleaseId, other: Text {
      if id.graph == graph and other == account {
        not is_volunteer(after, id, other)
      } else {
        after.volunteers.row((id, other)) == before.volunteers.row((id, other))
      }
    }
}

pub spec fn ends_friendships_of(before: State, after: State, graph: Text, account: Text) -> Bool {
  every name: Text, one: Text, other: Text {
    names_it = name == graph and (one == account or other == account)
    are_friends(after, name, one, other) == (are_friends(before, name, one, other) and not names_it)
  }
}

// ## Making room
//
// The guarantees above go by the saved limits and marks. These keep a route from loosening one of
// those in order to let someone in.

// A mark goes in a change that drops that pair and does nothing else, or with its whole graph.
pub spec fn marks_stay(before: State, after: State) -> Bool {
  every graph: Text, one: Text, other: Text {
    if before.incompatible.row((graph, one, other)) is not none
        and after.incompatible.row((graph, one, other)) is none {
      identical(after.testers, before.testers)
        and identical(after.releases, before.releases)
        and (after.graphs.row(graph) is none or only_unmarks(before, after, graph, one, other))
    }
  }
}

spec fn only_unmarks(before: State, after: State, graph: Text, one: Text, other: Text) -> Bool {
  identical(after, State { ..before, incompatible: after.incompatible })
    and every key: (Text, Text, Text) {
      key == (graph, one, other)
        or key == (graph, other, one)
        or after.incompatible.row(key) == before.incompatible.row(key)
    }
}

// A release's terms never change. Its target and limit only do in a change that's about that
// release alone and invites nobody.
pub spec fn goals_change_alone(before: State, after: State) -> Bool {
  every id: ReleaseId {
    if before.releases.row(id) is some(earlier) and after.releases.row(id) is some(later) {
      later.terms == earlier.terms
        and (later.goal == earlier.goal or only_resizes(before, after, id))
    }
  }
}

pub spec fn only_resizes(before: State, after: State, id: ReleaseId) -> Bool {
  identical(after, State { ..before, releases: after.releases, testers: after.testers })
    and (every other: ReleaseId {
      other == id or after.releases.row(other) == before.releases.row(other)
    })
    and every other: ReleaseId, account: Text {
      after.testers.row((other, account)) == before.testers.row((other, account))
        or (other == id and after.testers.row((id, account))?.invited_by is none)
    }
}

// So raising a limit lets nobody in by itself.
pub spec fn only_invitations_pass_targets(before: State, after: State) -> Bool {
  every id: ReleaseId, account: Text {
    if is_newcomer(before, after, id, account)
        and after.testers.row((id, account))?.invited_by is none {
      after.releases.row(id) is some(release)
        and after.testers.count_in(:under(id)) <= release.goal.target
    }
  }
}
