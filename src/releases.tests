// Takes generated steps on three features in a small graph, and after each one compares what
// happened with the spec's words. The model doesn't choose clusters, since any would do
// that have the right volunteers.
import random
import server/saved_state
import ./access { manager_role }
import ./accounts
import ./batches { Batch, NewAccount }
import ./marks
import ./graphs
import ./invitations
import ./made_up { Recipe }
import ./opt_outs
import ./reports
import ./rules
import ./state { Name }
import ./things
import ./version { Version }
import ./volunteers { Status, Statuses }

type Feature = polls | events | albums
type Person = Int where 1 <= it <= 24
type Count = Int where 0 <= it <= 12
type Thing = lunch | dinner

// A Count picks one of the testers, of an account's friends, of the things that were made, of the
// volunteers, of those who have opted out, or of those who have been removed.
type Step =
  | widen(Feature, more: Count, spare: Count)
  | shrink(Feature, fewer: Count)
  | trim_audience(Feature, fewer: Count)
  | widen_to(Feature, target: Count, limit: Count?)
  | shrink_to(Feature, target: Count, limit: Count?)
  | invite(Feature, tester: Count, friend: Count)
  | make(Feature, tester: Count, Thing)
  | delete(Feature, thing: Count)
  | mark(Feature, Feature)
  | unmark(Feature, Feature)
  | update_app(Person)
  | downgrade_app(Person)
  | befriend(Person, Person)
  | unfriend(Person, friend: Count)
  | remake(Feature, empties_first: Bool, forget_things: Bool)
  | volunteer(Feature, Person)
  | stand_down(Feature, volunteer: Count)
  | opt_out(Person)
  | opt_out_tester(Feature, tester: Count)
  | opt_in(Count)
  | remove_account(Person)
  | remove_volunteer(Feature, volunteer: Count)
  | remove_quitter(Count)
  | load_again(Count)

data Trial {
  clusters: Map<Text, Int> = Map(),
  aside: Set<Text> = Set(),
  things: Set<(Text, Thing)> = Set(),
  target: Size = 0,
  limit: Size = 0,
  queue: List<Text> = [],       // the volunteers, earliest first
  quitters: Set<Text> = Set(),  // those who have left the audience by opting out
}

type Model {
  trials: Map<Feature, Trial> = Map(),
  marks: Set<(Feature, Feature)> = Set(),
  friendships: Set<(Text, Text)> = Set(),
  ever_friends: Set<(Text, Text)> = Set(),  // This keeps the friendships that have ended.
  up_to_date: Set<Text> = Set(),
  opted_out: Set<Text> = Set(),
  removed: Set<Text> = Set(),
}

const old_app = Version { major: 1 }
const new_app = Version { major: 2 }

fn Feature.id(self) -> ReleaseId { ReleaseId { graph: "g", feature: @name } }

fn name_of(person: Person) -> Name { "user-{person}" }

fn clusters_in(state: State, feature: Feature) -> Map<Text, Int> {
  Map.of(state.testers.all().under(feature.id()).to_list(), row => (row.0.1, row.1.cluster))
}

fn aside_in(state: State, feature: Feature) -> Set<Text> {
  Set.of(state.comparison.all().under(feature.id()).map(row => row.key().1))
}

fn friendships_of(state: State) -> Set<(Text, Text)> {
  lists = state.friends.all().to_list()
  Set.of(lists.flat_map(((key, friends)) => friends.map(friend => (key.1, friend))))
}

// Does what the store does for a request: the edit is dropped if it fails, and otherwise has to
// follow the rules. Returns the status that it was refused with, or none.
fn refusal_of(edit state: State, make_edit: fn(edit State) fails error.Error) -> Int? {
  var after = copy state, tx = saved_state.fake_tx("mia", Moment.epoch(), manager_role)
  make_edit(edit after) catch e { return e.status }
  rules.enforce(state, after, edit tx)
  expect tx.broken_rule is none
  state = after
  none
}

fn change(edit state: State, make_edit: fn(edit State) fails error.Error) {
  expect refusal_of(edit state, make_edit) is none
}

fn Model.new(edit state: State, seed: Int) -> Model {
  batch = Recipe { accounts: 24, seed, app_versions: [old_app, new_app, new_app, new_app] }.batch()
  graphs.create(edit state, "g")
  batches.load(edit state, "g", batch)

  var model = Model {}
  for (one, other) in batch.friendships { model.befriend(one, other) }
  for account in batch.accounts {
    if account.app_version == new_app { model.up_to_date.add(account.id) }
  }

  for feature in Feature.all { model.release(edit state, feature) }
  model
}

fn Model.befriend(edit self, one: Str, other: Str) {
  @friendships.extend([(one, other), (other, one)])
  @ever_friends.extend([(one, other), (other, one)])
}

fn Model.may_join(self, feature: Feature, account: Str) -> Bool {
  @up_to_date.has(account) and not @opted_out.has(account) and @trials.all((other, trial) => {
    matters = other == feature or @marks.has((feature, other))
    not (matters and (trial.clusters.has(account) or trial.aside.has(account)))
  })
}

// Sets up to three accounts aside, or none if no two friends are left who could take part.
fn Model.release(edit self, edit state: State, feature: Feature) {
  @trials[feature] = Trial {}
  has_pair = @friendships.any(((a, b)) => @may_join(feature, a) and @may_join(feature, b))
  terms = Terms { min_app_version: new_app, cluster_size: 4, seed: Int(feature) }
  change(edit state, after => {
    create(edit after, feature.id(), terms)
    set_aside(edit after, feature.id(), if has_pair { 3 } else { 0 })
  })

  aside = aside_in(state, feature)
  expect aside.size <= 3 and aside.all(account => @may_join(feature, account))
  @trials[feature].aside = aside
}

fn Model.remake(edit self, edit state: State, feature: Feature, forget_things: Bool) {
  Trial { clusters, things: made, .. } = @trials[feature]
  is_allowed = clusters.is_empty() and (made.is_empty() or forget_things)
  refusal = refusal_of(edit state, after => remove(edit after, feature.id(), forget_things))
  expect refusal == if is_allowed { none } else { some(409) }
  if is_allowed { @release(edit state, feature) }
}

fn Model.widen(edit self, edit state: State, feature: Feature, target: Size, asked: Size?) {
  earlier = copy @trials[feature]
  limit = asked else max(earlier.limit, target)
  before = copy state
  refusal = refusal_of(edit state, after => widen(edit after, feature.id(), target, asked))
  if limit < target or target < earlier.target or limit < earlier.limit {
    expect refusal == if limit < target { 400 } else { 409 }
    return
  }

  expect refusal is none
  (was, now) = (earlier.clusters, clusters_in(state, feature))
  for account, cluster in now {
    if was.has(account) { continue }
    expect @may_join(feature, account) and was.all((_, older) => older < cluster)

    // Their friend is in their own cluster, unless they're alone in it.
    is_alone = now.count((_, number) => number == cluster) == 1
    expect now.any((other, number) => {
      @friendships.has((account, other)) and (number == cluster or (is_alone and number < cluster))
    })
  }

  @check_volunteers_came_first(feature, now, target)
  shown = reports.outcome(before, state, feature.id())
  granted = shown.granted.flat_map(each => each.accounts.map(account => (account, each.cluster)))
  expect Map.of_pairs(granted) == now.filter((account, _) => not was.has(account))
  expect shown.withdrawn.is_empty() and shown.left_read_only.is_empty()

  expect was.all((account, cluster) => now.get(account) == cluster)
  expect now.size <= max(target, was.size)
  @trials[feature] = Trial { ..@trials[feature], clusters: now, target, limit }

  // It only falls short if there's nobody left to bring in with a friend.
  for (one, other) in @friendships {
    if not @may_join(feature, one) { continue }
    expect now.size >= target or not now.has(other)
    expect now.size >= target - 1 or not @may_join(feature, other)
  }
}

// Each new cluster in `now` has the earliest volunteer who could join when it was made.
fn Model.check_volunteers_came_first(self, feature: Feature, now: Map<Text, Int>, target: Size) {
  Trial { clusters: was, queue, .. } = @trials[feature]
  for cluster in Set.of(now.filter((account, _) => not was.has(account)).values()) {
    so_far = now.filter((_, number) => number < cluster)
    earliest = queue.first_where(account => {
      @may_join(feature, account)
        and not so_far.has(account)
        and @friendships.any(((one, friend)) => {
          one == account
            and (so_far.has(friend) or (target - so_far.size >= 2 and @may_join(feature, friend)))
        })
    })

    if earliest is some(account) { expect now.get(account) == cluster }
  }
}

fn Model.status(self, feature: Feature, account: Str) -> Status {
  trial = @trials[feature]
  if trial.clusters.has(account) { return :already_in }
  if trial.aside.has(account) { return :in_comparison_group }
  if not @up_to_date.has(account) { return :app_too_old }
  if not @may_join(feature, account) { return :in_clashing_trial }
  has_friend = @friendships.any(((one, friend)) => {
    one == account and (trial.clusters.has(friend) or @may_join(feature, friend))
  })

  if has_friend { :waiting } else { :no_friend }
}

fn Model.volunteer(edit self, edit state: State, feature: Feature, account: Str) {
  refusal = refusal_of(edit state, after => volunteers.add(edit after, feature.id(), account))
  if @removed.has(account) {
    expect refusal == 404
    return
  }

  expect refusal == if @opted_out.has(account) { some(409) } else { none }
  if refusal is none { @trials[feature].queue.push_unique(account) }
}

fn Model.opt_out(edit self, edit state: State, account: Str) {
  if @removed.has(account) {
    expect refusal_of(edit state, after => _ = opt_outs.opt_out(edit after, "g", account)) == 404
    return
  }

  held = Feature.all.filter(feature => @trials[feature].clusters.has(account))
  change(edit state, after => {
    left = opt_outs.opt_out(edit after, "g", account)
    expect left == held.map(feature => copy feature.name).sorted()
  })

  @opted_out.add(account)
  for feature in Feature.all {
    edit trial = @trials[feature]
    if trial.clusters.has(account) { trial.quitters.add(account) }
    trial.clusters.retain((tester, _) => tester != account)
    trial.queue.retain(volunteer => volunteer != account)
  }
}

fn Model.remove_account(edit self, edit state: State, account: Str) {
  in_the_way = @trials.filter((_, trial) => {
    trial.clusters.has(account)
      or trial.aside.has(account)
      or trial.things.any(thing => thing.0 == account)
  })

  var named = List<Text>()
  refusal = refusal_of(edit state, after => {
    accounts.remove(edit after, "g", account) catch accounts.InUse(in_use) {
      named = in_use.features
      fail error.conflict()
    }
  })

  expect named == in_the_way.map((feature, _) => copy feature.name).sorted()
  is_in_use = not in_the_way.is_empty()
  if @removed.has(account) or is_in_use {
    expect refusal == if is_in_use { 409 } else { 404 }
    return
  }

  expect refusal is none
  @removed.add(account)
  @up_to_date.retain(other => other != account)
  @friendships.retain(pair => pair.0 != account and pair.1 != account)
  for feature in Feature.all {
    @trials[feature].queue.retain(volunteer => volunteer != account)
  }
}

fn Model.shrink(edit self, edit state: State, feature: Feature, target: Size, asked: Size?) {
  edit trial = @trials[feature]
  limit = asked else target
  before = copy state
  refusal = refusal_of(edit state, after => shrink(edit after, feature.id(), target, asked))
  if limit < target or target > trial.limit or limit > trial.limit {
    expect refusal == if limit < target { 400 } else { 409 }
    return
  }

  expect refusal is none
  (trial.target, trial.limit) = (min(target, trial.target), limit)
  var withdrawn = List<reports.ClusterView>(), left_read_only = List<reports.Maker>()
  while trial.clusters.size > target {
    newest = trial.clusters.values().max() else panic("there's a tester")
    accounts = trial.clusters.filter((_, cluster) => cluster == newest).keys().sorted()
    for account in accounts {
      made = trial.things.count(thing => thing.0 == account)
      if made > 0 { left_read_only.push(reports.Maker { account, things: made }) }
    }

    withdrawn.push(reports.ClusterView { cluster: newest, accounts })
    trial.clusters.retain((_, cluster) => cluster != newest)
  }

  shown = reports.outcome(before, state, feature.id())
  expect shown.withdrawn == withdrawn and shown.left_read_only == left_read_only
  expect shown.granted.is_empty()
}

fn Model.invite(edit self, edit state: State, feature: Feature, inviter: Str, guest: Str) {
  has_room = @trials[feature].clusters.size < @trials[feature].limit
  refusal =
    refusal_of(edit state, after => invitations.invite(edit after, feature.id(), inviter, guest))
  if has_room and @friendships.has((inviter, guest)) and @may_join(feature, guest) {
    expect refusal is none
    @trials[feature].clusters[guest] = @trials[feature].clusters[inviter]
  } else {
    expect refusal == if @removed.has(guest) { 404 } else { 409 }
  }
}

fn Model.mark(edit self, edit state: State, one: Feature, other: Feature) {
  refusal = refusal_of(edit state, after => marks.mark(edit after, "g", one.name, other.name))
  if one == other
      or @trials[one].clusters.any((account, _) => @trials[other].clusters.has(account)) {
    expect refusal == if one == other { 400 } else { 409 }
  } else {
    expect refusal is none
    @marks.extend([(one, other), (other, one)])
  }
}

fn pick<T: Copy + Owned>(items: [T], choice: Count) -> T? { items.get(choice % max(items.size, 1)) }

fn load(edit state: State, batch: Batch) {
  change(edit state, after => batches.load(edit after, "g", batch))
}

// This loads the account again if it was removed.
fn Model.set_app(edit self, edit state: State, id: Name, app_version: Version) {
  load(edit state, Batch { accounts: [NewAccount { id, app_version }] })
  @removed.retain(account => account != id)
  @up_to_date.retain(account => account != id)
  if app_version != old_app { @up_to_date.add(id) }
}

fn Model.take_step(edit self, edit state: State, step: Step) {
  match step {
    :widen(feature, more, spare) => {
      Trial { target, limit, .. } = @trials[feature]
      @widen(edit state, feature, target + more, max(limit, target + more + spare))
    }
    :shrink(feature, fewer) => {
      @shrink(edit state, feature, max(@trials[feature].target - fewer, 0), none)
    }
    :trim_audience(feature, fewer) => {
      @shrink(edit state, feature, max(@trials[feature].clusters.size - fewer, 0), none)
    }
    :widen_to(feature, target, limit) => @widen(edit state, feature, target, limit)
    :shrink_to(feature, target, limit) => @shrink(edit state, feature, target, limit)
    :invite(feature, tester, friend) => {
      inviter = pick(@trials[feature].clusters.keys(), tester) else return
      friends = @ever_friends.filter(pair => pair.0 == inviter).map(pair => pair.1)
      guest = pick(friends, friend) else panic("a tester had a friend when they joined")
      @invite(edit state, feature, inviter, guest)
    }
    :make(feature, tester, thing) => {
      maker = pick(@trials[feature].clusters.keys(), tester) else return
      change(edit state, after => things.add(edit after, feature.id(), maker, thing.name))
      @trials[feature].things.add((maker, thing))
    }
    :delete(feature, choice) => {
      (maker, thing) = pick(@trials[feature].things.keys(), choice) else return
      change(edit state, after => things.remove(edit after, feature.id(), maker, thing.name))
      @trials[feature].things.retain(made => made != (maker, thing))
    }
    :mark(one, other) => @mark(edit state, one, other)
    :unmark(one, other) => if @marks.has((one, other)) {
      change(edit state, after => marks.unmark(edit after, "g", one.name, other.name))
      @marks.retain(pair => pair != (one, other) and pair != (other, one))
    }
    :update_app(person) => @set_app(edit state, name_of(person), Version { major: 3 })
    :downgrade_app(person) => @set_app(edit state, name_of(person), old_app)
    :befriend(one, other) => if one != other {
      batch = Batch { friendships: [(name_of(one), name_of(other))] }
      refusal = refusal_of(edit state, after => batches.load(edit after, "g", batch))
      is_unknown = @removed.has(name_of(one)) or @removed.has(name_of(other))
      expect refusal == if is_unknown { some(400) } else { none }
      if not is_unknown { @befriend(name_of(one), name_of(other)) }
    }
    :unfriend(person, friend) => {
      theirs = @friendships.keys().filter(pair => pair.0 == name_of(person))
      (one, other) = pick(theirs, friend) else return
      load(edit state, Batch { ended_friendships: [(one, other)] })
      @friendships.retain(pair => pair != (one, other) and pair != (other, one))
    }
    :remake(feature, empties_first, forget_things) => {
      if empties_first { @shrink(edit state, feature, 0, none) }
      @remake(edit state, feature, forget_things)
    }
    :volunteer(feature, person) => @volunteer(edit state, feature, name_of(person))
    :stand_down(feature, choice) => {
      account = pick(@trials[feature].queue, choice) else return
      change(edit state, after => volunteers.remove(edit after, feature.id(), account))
      @trials[feature].queue.retain(volunteer => volunteer != account)
    }
    :opt_out(person) => @opt_out(edit state, name_of(person))
    :opt_out_tester(feature, tester) => {
      account = pick(@trials[feature].clusters.keys(), tester) else return
      @opt_out(edit state, account)
    }
    :opt_in(choice) => {
      account = pick(@opted_out.keys(), choice) else return
      refusal = refusal_of(edit state, after => opt_outs.opt_in(edit after, "g", account))
      expect refusal == if @removed.has(account) { some(404) } else { none }
      if refusal is none { @opted_out.retain(other => other != account) }
    }
    :remove_account(person) => @remove_account(edit state, name_of(person))
    :remove_volunteer(feature, choice) => {
      account = pick(@trials[feature].queue, choice) else return
      @remove_account(edit state, account)
    }
    :remove_quitter(choice) => {
      account = pick(@opted_out.keys(), choice) else return
      @remove_account(edit state, account)
    }
    :load_again(choice) => {
      account = pick(@removed.keys(), choice) else return
      @set_app(edit state, account, new_app)
    }
  }
}

fn Model.compare(self, state: State, feature: Feature) {
  Trial { clusters, aside, things: made, target, limit, queue, quitters } = @trials[feature]
  expect clusters_in(state, feature) == clusters and aside_in(state, feature) == aside
  expect state.release(feature.id()).goal == Goal { target, limit }
  expect Set.of(state.incompatible_with(feature.id()))
    == Set.of(@marks.filter(pair => pair.0 == feature).map(pair => pair.1.id()))
  expect clusters.size <= limit and not aside.any(account => clusters.has(account))
  for account, _ in clusters {
    expect @ever_friends.any(
      ((one, other)) => one == account and (clusters.has(other) or quitters.has(other))
    )
    expect not @opted_out.has(account)
    expect @marks.all(((one, other)) => one != feature or not @trials[other].clusters.has(account))
  }

  listed = state.volunteers.all_by(it => it.place).under(feature.id()).keys()
  expect listed.map(key => key.1) == queue
  var statuses = Statuses(feature.id())
  for account in queue {
    expect statuses.of(state, account) == @status(feature, account)
  }

  expect state.things.count_under(feature.id()) == made.size
  for (maker, thing) in made {
    expect state.things.has((feature.id(), maker, thing.name))
    expect things.access(state, feature.id(), maker)
      == if clusters.has(maker) { :full } else { :read_only }
  }

  report = reports.report(state, feature.id())
  leaving = @friendships.filter(((one, other)) => clusters.has(one) and not clusters.has(other))
  expect report.friendships.crossing == leaving.size
  expect report.friendships.crossing_to_comparison == leaving.count(pair => aside.has(pair.1))
  expect 2 * report.friendships.inside
    == @friendships.count(pair => clusters.has(pair.0)) - leaving.size
  expect report.read_only_accounts
    == Set.of(made.map(pair => pair.0)).count(account => not clusters.has(account))

  var spoiled = 0
  for account in aside {
    held = Feature.all.filter(other => {
      @marks.has((feature, other)) and @trials[other].clusters.has(account)
    })

    expect reports.incompatible_held(state, feature.id(), account)
      == held.map(other => copy other.name).sorted()
    if not held.is_empty() { spoiled += 1 }
  }

  expect report.comparison_with_incompatible == spoiled
}

fn check_steps(seed: Int, steps: [Step]) {
  var state = State {}
  var model = Model(edit state, seed)
  for step in steps {
    model.take_step(edit state, step)
    for feature in Feature.all { model.compare(state, feature) }
    expect 2 * state.graph("g").friendship_count == model.friendships.size
    expect friendships_of(state) == model.friendships
    expect Set.of(state.accounts.all().keys().map(key => key.1))
      == Set.of(List.filled_by(24, n => "user-{n + 1}")).difference(model.removed)
    expect Set.of(state.opted_out.all().keys().map(key => key.1)) == model.opted_out
  }
}

test "releases agree with a plain model" (seed: u8, steps: List<Step>) { check_steps(seed, steps) }

test "releases agree with the model, starting with testers, a mark and room to invite" (
  seed: u8,
  steps: List<Step>,
) {
  opening: List<Step> = [
    :mark(:polls, :events),
    :widen(:polls, 6, 4),
    :widen(:events, 5, 4),
    :widen(:albums, 9, 2),
  ]
  check_steps(seed, opening + steps)
}

test "releases agree with the model, starting with things and someone who can only read theirs" (
  seed: u8,
  steps: List<Step>,
) {
  opening: List<Step> = [
    :widen(:polls, 8, 2),
    :make(:polls, 0, :lunch),
    :make(:polls, 0, :dinner),
    :make(:polls, 7, :lunch),
    :shrink(:polls, 8),
    :widen(:polls, 4, 4),
    :widen(:events, 6, 4),
    :make(:events, 1, :lunch),
  ]
  check_steps(seed, opening + steps)
}

test "releases agree with the model, after a mark finds testers in a comparison group" (
  seed: u8,
  steps: List<Step>,
) {
  opening: List<Step> = [:widen(:events, 12, 4), :mark(:polls, :events), :mark(:albums, :events)]
  check_steps(seed, opening + steps)
}

test "releases agree with the model, after invitations take them past their targets" (
  seed: u8,
  steps: List<Step>,
) {
  var opening = List<Step>()
  for feature in Feature.all {
    opening.push(:widen(feature, 5, 7))
    for n in 0..10 { opening.push(:invite(feature, n, n)) }
  }

  check_steps(seed, opening + steps)
}

test "releases agree with the model, starting with many volunteers, a mark and an opt-out" (
  seed: u8,
  steps: List<Step>,
) {
  var opening: List<Step> = [:mark(:polls, :events)], rng = random.new(seed)
  for feature in Feature.all {
    for _ in 0..12 { opening.push(:volunteer(feature, 1 + rng.below(24))) }
    opening.push(:widen(feature, rng.below(10), 4))
  }

  opening.extend([:opt_out_tester(:polls, 0), :widen(:polls, 0, 0), :widen(:albums, 5, 0)])
  check_steps(seed, opening + steps)
}

test "releases agree with the model, after volunteers and former testers are removed" (
  seed: u8,
  steps: List<Step>,
) {
  var opening: List<Step> = [:widen(:polls, 6, 4), :make(:polls, 0, :lunch)], rng = random.new(seed)
  for feature in Feature.all {
    for _ in 0..6 { opening.push(:volunteer(feature, 1 + rng.below(24))) }
  }

  for n in 0..3 {
    opening.extend([:opt_out_tester(:polls, 0), :remove_quitter(n), :remove_volunteer(:events, n)])
  }

  check_steps(seed, opening + steps)
}

type Population = Int where 2 <= it <= 150

// Many of its accounts have no friend, or none who can take part. A quarter have an old app, and up
// to `taken` are in the trial of events, which is incompatible with polls.
fn sparse_graph(seed: Int, size: Population, pair_count: Int, taken: Count) -> State {
  var state = State {}, batch = Batch {}, rng = random.new(seed)
  for n in 0..size {
    app_version = if rng.below(4) == 0 { old_app } else { new_app }
    batch.accounts.push(NewAccount { id: "u{n}", app_version })
  }

  for _ in 0..pair_count {
    (one, other) = (rng.below(size), rng.below(size))
    if one != other { batch.friendships.push(("u{one}", "u{other}")) }
  }

  graphs.create(edit state, "g")
  batches.load(edit state, "g", batch)
  marks.mark(edit state, "g", "polls", "events")
  terms = Terms { min_app_version: old_app, cluster_size: 2, seed }
  launch(edit state, Feature.events.id(), terms, 0, taken, none, [])
  state
}

// Releases polls with the default comparison group. Returns the code that it's refused with, or "".
fn launch_polls(edit state: State, seed: Int, target: Size, named: [Name]) -> Text {
  terms = Terms { min_app_version: new_app, cluster_size: 4, seed }
  launch(edit state, Feature.polls.id(), terms, none, target, none, named) catch e {
    return "{e.code}"
  }

  ""
}

test "a default comparison group is a tenth of those who could take part, and leaves testers" (
  seed: u8,
  size: Population,
  pair_count: u8,
  taken: Count,
  target: Count,
  picks: List<u8>,
) {
  check_default_group(seed, size, pair_count, taken, target, [])
  check_default_group(seed, size, pair_count, taken, target, picks.map(n => "u{n % size}"))
}

// Those who are `named` as volunteers count toward the group's size, but are never in it.
fn check_default_group(
  seed: Int,
  size: Population,
  pair_count: Int,
  taken: Count,
  target: Count,
  named: [Name],
) {
  var state = sparse_graph(seed, size, pair_count, taken)
  eligible = List.filled_by(size, n => "u{n}").filter(account => {
    state.account("g", account).app_version == new_app
      and not state.testers.has((Feature.events.id(), account))
  })

  pairs = eligible.flat_map(one => {
    state.friends_of("g", one).filter(other => eligible.has(other)).map(other => (one, other))
  })

  choices = pairs.filter(((one, other)) => not named.has(one) and not named.has(other))
  if choices.is_empty() {
    expect launch_polls(edit state, seed, target, named) == "no_comparison_group"
    return
  }

  // The target doesn't affect the group, so a release to nobody shows who's in it.
  var unreleased = copy state
  expect launch_polls(edit unreleased, seed, 0, named) == ""
  aside = aside_in(unreleased, :polls)

  expect not aside.any(account => named.has(account))

  // Its last place stays empty if nobody who's left has a friend in it. It only falls further short
  // if it already has everyone who could be chosen.
  wanted = max(Set.of(pairs.map(pair => pair.0)).size / 10, 2)
  can_grow = choices.any(((one, other)) => aside.has(one) and not aside.has(other))
  expect aside.size == wanted
    or (aside.size == wanted - 1 and not can_grow)
    or (aside.size < wanted and aside == Set.of(choices.map(pair => pair.0)))

  has_testers =
    target >= 2 and pairs.any(((one, other)) => not aside.has(one) and not aside.has(other))
  if target >= 2 and not has_testers {
    expect launch_polls(edit state, seed, target, named) == "no_testers"
  } else {
    expect launch_polls(edit state, seed, target, named) == ""
    expect aside_in(state, :polls) == aside
    expect (state.audience_size(Feature.polls.id()) > 0) == has_testers
  }
}

test "far fewer friendships cross the edge than if testers were chosen at random" {
  var state = State {}
  graphs.create(edit state, "g")
  batches.load(edit state, "g", Recipe { accounts: 2_000, seed: each(0..3) }.batch())
  id = Feature.polls.id()
  create(edit state, id, Terms { min_app_version: Version { major: 1 }, cluster_size: 20, seed: 0 })
  widen(edit state, id, 200, none)

  // Random testers would have a tenth of their friends with them. Whole circles have about 7 in 8.
  friendships = reports.report(state, id).friendships
  expect state.audience_size(id) == 200
  expect 100 * 2 * friendships.inside / (2 * friendships.inside + friendships.crossing) >= 80
}

test "an account can have 1,000 things, and a release 500,000" {
  var state = State {}
  _ = Model(edit state, 0)
  id = Feature.polls.id()
  widen(edit state, id, 2, none)
  [one, other] = clusters_in(state, :polls).keys() else panic("two were asked for")
  for n in 0..1_000 { things.add(edit state, id, one, "{n}") }
  for n in 1_000..499_999 { state.things.put((id, "others", "{n}"), ()) }

  var overfull = copy state
  expect things.add(edit overfull, id, one, "extra") fails error.Error { status: 409, .. }
  expect overfull.things.count_under(id) <= 500_000
  things.add(edit state, id, other, "last")
  expect things.add(edit state, id, other, "extra") fails error.Error { status: 409, .. }
}

test "there can be 100 releases in a graph and no more" {
  var state = State {}
  graphs.create(edit state, "g")
  terms = Terms { min_app_version: Version { major: 1 }, cluster_size: 2, seed: 0 }
  for n in 0..100 {
    create(edit state, ReleaseId { graph: "g", feature: "f{n}" }, terms)
  }

  expect create(edit state, Feature.polls.id(), terms) fails error.Error { status: 409, .. }
}
