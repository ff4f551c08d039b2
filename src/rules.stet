// The rules that every change to the stored data has to follow, whichever route made it. A change
// that breaks one isn't saved. They don't call the code that they check, so that one slip can't be
// in both.
import server/saved_state { Tx }
import ./access { manager_role }
import ./state { ReleaseId, State }

pub fn enforce(before: State, after: State, edit tx: Tx) {
  tx.guard_rule("an account is in a graph", accounts_are_in_graphs(before, after))
  tx.guard_rule("widening never removes anyone", only_shrinking_removes(before, after))
  tx.guard_rule("the newest clusters go first, and whole", newest_go_first(before, after))
  tx.guard_rule(
    "nobody holds two incompatible features",
    nobody_holds_incompatible_features(before, after),
  )
  tx.guard_rule("an audience never exceeds its limit", is_within_limits(before, after))
  tx.guard_rule("nobody in a comparison group gets in", groups_are_apart(before, after))
  tx.guard_rule("a comparison group is fixed", comparison_is_fixed(before, after))
  tx.guard_rule("a new tester's app is new enough", apps_are_new_enough(before, after))
  tx.guard_rule("a new tester has a friend who's in", newcomers_have_friends(before, after))
  tx.guard_rule("only a tester makes things", only_testers_make_things(before, after))
  tx.guard_rule("a thing is deleted alone, or with its release", things_are_kept(before, after))
  tx.guard_rule("a mark is dropped alone, or with its graph", marks_are_kept(before, after))
  tx.guard_rule(
    "a volunteer is an account, in a release's list",
    volunteers_are_known(before, after),
  )
  tx.guard_rule("whoever has opted out takes no part", opted_out_take_no_part(before, after))
  tx.guard_rule(
    "an opt-out starts or ends alone, or ends with its graph",
    opt_outs_change_alone(before, after),
  )
  tx.guard_rule("a volunteer keeps their place", volunteers_keep_places(before, after))
  tx.guard_rule(
    "a removed account was unused, and is in no release",
    removed_accounts_are_unused(before, after),
  )
  tx.guard_rule(
    "a release is resized alone, and keeps its terms",
    goals_change_alone(before, after),
  )
  tx.guard_rule(
    "only a manager does more than act for an account",
    tx.role >= manager_role or only_acts_for_accounts(before, after),
  )
}

fn accounts_are_in_graphs(before: State, after: State) -> Bool {
  graphs_exist = after.accounts.all_changes(before.accounts, ((graph, _), _, account) => {
    account is none or after.graphs.has(graph)
  })

  graphs_exist and after.graphs.all_changes(before.graphs, (name, _, graph) => {
    graph is not none or after.accounts.count_under(name) == 0
  })
}

// Those who have just opted out, by graph, so that a rule needn't look up everyone in a large
// shrink. `opt_outs_change_alone` keeps such a change from touching anyone else.
fn quitters(before: State, after: State) -> List<(Text, Text)> {
  var found = List<(Text, Text)>()
  _ = after.opted_out.all_changes(before.opted_out, (key, was, _) => {
    if was is none { found.push(key) }
    true
  })

  found
}

fn is_among(accounts: [(Text, Text)], graph: Str, account: Str) -> Bool {
  accounts.any(each => each.0 == graph and each.1 == account)
}

// A tester's row is never edited. Unless they opt out, it's removed only if the audience was over
// the target, and neither that nor the limit has just been raised.
fn only_shrinking_removes(before: State, after: State) -> Bool {
  quitting = quitters(before, after)
  after.testers.all_changes(before.testers, ((id, account), was, new) => {
    if was is none or is_among(quitting, id.graph, account) { return true }
    new is none
      and before.releases.get(id) is some(earlier)
      and after.releases.get(id) is some(later)
      and later.goal.target <= earlier.goal.target
      and later.goal.limit <= earlier.goal.limit
      and before.testers.count_under(id) > later.goal.target
  })
}

fn newest_go_first(before: State, after: State) -> Bool {
  quitting = quitters(before, after)
  var newest_left = Map<ReleaseId, Int>()  // so that a release is only gone through once
  after.testers.all_changes(before.testers, ((id, account), was, _) => {
    withdrawn = was else return true
    if is_among(quitting, id.graph, account) { return true }
    withdrawn.cluster > newest_left.get_or_insert_by(id, () => {
      after.testers.all().under(id).map(row => row.value().cluster).max() else 0
    })
  })
}

// This can be broken by a new tester or a new mark.
fn nobody_holds_incompatible_features(before: State, after: State) -> Bool {
  new_testers_are_clear(before, after) and new_marks_are_clear(before, after)
}

fn new_testers_are_clear(before: State, after: State) -> Bool {
  newcomers(before, after).all((id, accounts) => {
    marks = after.incompatible.all().under((id.graph, id.feature)).keys()
    not marks.any(((graph, _, feature)) => any_holds(after, ReleaseId { graph, feature }, accounts))
  })
}

// The testers who were added or edited, so that a rule needn't read their release again for each.
fn newcomers(before: State, after: State) -> Map<ReleaseId, Set<Text>> {
  var found = Map<ReleaseId, Set<Text>>()
  _ = after.testers.all_changes(before.testers, ((id, account), _, new) => {
    if new is not none { found.get_or_insert(id, Set()).add(account) }
    true
  })

  found
}

// There may be one account or most of a graph, so this goes through whichever side is smaller.
fn any_holds(state: State, id: ReleaseId, accounts: Set<Text>) -> Bool {
  if accounts.size < state.testers.count_under(id) {
    accounts.any(account => state.testers.has((id, account)))
  } else {
    state.testers.all().under(id).keys().any(((_, tester)) => accounts.has(tester))
  }
}

fn new_marks_are_clear(before: State, after: State) -> Bool {
  after.incompatible.all_changes(before.incompatible, ((graph, one, other), _, new) => {
    has_twin = after.incompatible.has((graph, other, one))
    if new is none { return not has_twin }
    holders = after.testers.all().under(ReleaseId { graph, feature: one }).keys()
    has_twin and not holders.any(((_, account)) => holds(after, graph, other, account))
  })
}

fn holds(state: State, graph: Str, feature: Str, account: Str) -> Bool {
  state.testers.has((ReleaseId { graph, feature }, account))
}

// A limit can be broken by adding a tester, or by lowering it.
fn is_within_limits(before: State, after: State) -> Bool {
  newcomers(before, after).all((id, _) => is_within_limit(after, id))
    and after.releases.all_changes(before.releases, (id, _, _) => is_within_limit(after, id))
}

fn is_within_limit(state: State, id: ReleaseId) -> Bool {
  state.testers.count_under(id) <= (state.releases.get(id)?.goal.limit else 0)
}

fn groups_are_apart(before: State, after: State) -> Bool {
  after.testers.all_changes(
    before.testers,
    (key, _, new) => new is none or not after.comparison.has(key),
  )
    and after.comparison.all_changes(
      before.comparison,
      (key, _, new) => new is none or not after.testers.has(key),
    )
}

// Otherwise, someone could be taken out of the group in one change and let in by the next.
fn comparison_is_fixed(before: State, after: State) -> Bool {
  after.comparison.all_changes(before.comparison, ((id, _), _, _) => {
    not before.releases.has(id) or not after.releases.has(id)
  })
}

fn apps_are_new_enough(before: State, after: State) -> Bool {
  after.testers.all_changes(before.testers, ((id, account), _, new) => {
    if new is none { return true }
    after.accounts.get((id.graph, account)) is some(found)
      and after.releases.get(id) is some(release)
      and found.app_version >= release.terms.min_app_version
  })
}

// The friend is in the same cluster or an older one, so no shrink takes the feature from them
// first.
fn newcomers_have_friends(before: State, after: State) -> Bool {
  after.testers.all_changes(before.testers, ((id, account), _, new) => {
    tester = new else return true
    friends = after.friends.get((id.graph, account)) else return false
    friends.any(
      friend => after.testers.get((id, friend)) is some(other) and other.cluster <= tester.cluster
    )
  })
}

fn only_testers_make_things(before: State, after: State) -> Bool {
  after.things.all_changes(before.things, ((id, account, _), _, new) => {
    new is none or after.testers.has((id, account))
  })
}

// So no route can delete what someone made as a side effect, whether or not they're a tester.
fn things_are_kept(before: State, after: State) -> Bool {
  after.things.all_changes(before.things, (key, _, new) => {
    if new is not none { return true }
    if not after.releases.has(key.0) { return before.testers.count_under(key.0) == 0 }
    after.things.all_changes(before.things, (other, _, _) => other == key)
      and graphs_are_unchanged(before, after)
      and releases_are_unchanged(before, after)
      and after.incompatible.all_changes(before.incompatible, (_, _, _) => false)
  })
}

fn marks_are_kept(before: State, after: State) -> Bool {
  after.incompatible.all_changes(before.incompatible, ((graph, one, other), _, new) => {
    if new is not none { return true }
    if not releases_are_unchanged(before, after) { return false }
    if not after.graphs.has(graph) { return true }
    graphs_are_unchanged(before, after)
      and after.incompatible.all_changes(before.incompatible, (key, _, _) => {
        key == (graph, one, other) or key == (graph, other, one)
      })
  })
}

fn volunteers_are_known(before: State, after: State) -> Bool {
  are_known = after.volunteers.all_changes(before.volunteers, ((id, account), _, new) => {
    new is none or (after.releases.has(id) and after.accounts.has((id.graph, account)))
  })

  are_known and after.releases.all_changes(before.releases, (id, _, release) => {
    release is not none or after.volunteers.count_under(id) == 0
  })
}

// This can be broken by adding someone to a release, or by an opt-out that leaves them in one.
fn opted_out_take_no_part(before: State, after: State) -> Bool {
  if after.opted_out.size() == 0 { return true }

  after.testers.all_changes(before.testers, (key, _, new) => new is none or is_willing(after, key))
    and after.comparison.all_changes(
      before.comparison,
      (key, _, new) => new is none or is_willing(after, key),
    )
    and after.volunteers.all_changes(
      before.volunteers,
      (key, _, new) => new is none or is_willing(after, key),
    )
    and after.opted_out.all_changes(before.opted_out, ((graph, account), _, new) => {
      new is none or not after.releases.all_with_key(it => it.graph, graph).keys().any(id => {
        after.testers.has((id, account)) or after.volunteers.has((id, account))
      })
    })
}

fn is_willing(state: State, key: (ReleaseId, Text)) -> Bool {
  not state.opted_out.has((key.0.graph, key.1))
}

// So nobody else leaves with someone who opts out, and opting back in gives nothing back.
fn opt_outs_change_alone(before: State, after: State) -> Bool {
  are_alone = after.opted_out.all_changes(before.opted_out, (key, _, new) => {
    if new is none and not after.graphs.has(key.0) { return true }
    after.accounts.has(key) and only_changes_opt_out(before, after, key, is_out: new is not none)
  })

  are_alone and after.graphs.all_changes(before.graphs, (name, _, graph) => {
    graph is not none or after.opted_out.count_under(name) == 0
  })
}

fn only_changes_opt_out(before: State, after: State, who: (Text, Text), is_out: Bool) -> Bool {
  after.opted_out.all_changes(before.opted_out, (key, _, _) => key == who)
    and after.testers.all_changes(
      before.testers,
      ((id, account), _, _) => is_out and (id.graph, account) == who,
    )
    and after.volunteers.all_changes(
      before.volunteers,
      ((id, account), _, _) => is_out and (id.graph, account) == who,
    )
    and graphs_are_unchanged(before, after)
    and decisions_are_unchanged(before, after)
    and after.things.all_changes(before.things, (_, _, _) => false)
}

fn volunteers_keep_places(before: State, after: State) -> Bool {
  after.volunteers.all_changes(before.volunteers, (_, was, new) => was is none or new is none)
}

// So a release never counts or lists an account that's gone, and no feature or thing goes with one.
fn removed_accounts_are_unused(before: State, after: State) -> Bool {
  after.accounts.all_changes(before.accounts, ((graph, account), _, new) => {
    if new is not none or not after.graphs.has(graph) { return true }
    after.releases.all_with_key(it => it.graph, graph).keys().all(id => {
      not is_in_use(before, id, account)
        and not is_in_use(after, id, account)
        and not after.volunteers.has((id, account))
    })
  })
}

fn is_in_use(state: State, id: ReleaseId, account: Str) -> Bool {
  state.testers.has((id, account))
    or state.comparison.has((id, account))
    or state.things.count_under((id, account)) > 0
}

fn goals_change_alone(before: State, after: State) -> Bool {
  after.releases.all_changes(before.releases, (id, was, new) => {
    earlier = was else return true
    later = new else return true
    later.terms == earlier.terms and (later.goal == earlier.goal or only_resizes(before, after, id))
  })
}

fn only_resizes(before: State, after: State, id: ReleaseId) -> Bool {
  graphs_are_unchanged(before, after)
    and after.releases.all_changes(before.releases, (other, _, _) => other == id)
    and after.testers.all_changes(before.testers, ((other, _), _, new) => {
      other == id and new?.invited_by is none
    })
}

// That's inviting, volunteering, opting out or back in, and making or deleting things.
fn only_acts_for_accounts(before: State, after: State) -> Bool {
  quitting = quitters(before, after)
  after.testers.all_changes(before.testers, ((id, account), _, new) => {
    new?.invited_by is not none or is_among(quitting, id.graph, account)
  })
    and graphs_are_unchanged(before, after)
    and decisions_are_unchanged(before, after)
}

// What managers have decided: the releases, their comparison groups and the marks.
fn decisions_are_unchanged(before: State, after: State) -> Bool {
  after.releases.all_changes(before.releases, (_, _, _) => false)
    and after.comparison.all_changes(before.comparison, (_, _, _) => false)
    and after.incompatible.all_changes(before.incompatible, (_, _, _) => false)
}

fn graphs_are_unchanged(before: State, after: State) -> Bool {
  after.graphs.all_changes(before.graphs, (_, _, _) => false)
    and after.accounts.all_changes(before.accounts, (_, _, _) => false)
    and after.friends.all_changes(before.friends, (_, _, _) => false)
}

fn releases_are_unchanged(before: State, after: State) -> Bool {
  after.releases.all_changes(before.releases, (_, _, _) => false)
    and after.testers.all_changes(before.testers, (_, _, _) => false)
    and after.comparison.all_changes(before.comparison, (_, _, _) => false)
}
