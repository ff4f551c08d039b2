// Takes generated steps on three features in a small graph, and after each one compares what
// happened with the spec's words. The model doesn't choose clusters, since any would do.
import server/saved_state
import ./clashes
import ./graphs { Batch, NewAccount }
import ./invitations
import ./made_up { Recipe }
import ./reports
import ./rules
import ./things
import ./version { Version }

type Feature = polls | events | albums
type Person = Int where 1 <= it <= 24
type Count = Int where 0 <= it <= 12

// A Count picks one of the testers, or of a tester's friends.
type Step =
  | widen(Feature, more: Count, spare: Count)
  | shrink(Feature, fewer: Count)
  | invite(Feature, tester: Count, friend: Count)
  | make(Feature, tester: Count)
  | mark(Feature, Feature)
  | unmark(Feature, Feature)
  | update_app(Person)

data Trial {
  clusters: Map<Text, Int> = Map(),
  aside: Set<Text>,
  makers: Set<Text> = Set(),
  target: Size = 0,
  limit: Size = 0,
}

type Model {
  trials: Map<Feature, Trial> = Map(),
  marks: Set<(Feature, Feature)> = Set(),
  friendships: Set<(Text, Text)> = Set(),
  up_to_date: Set<Text> = Set(),
}

fn Feature.id(self) -> ReleaseId { ReleaseId { graph: "g", feature: @name } }

fn clusters_in(state: State, feature: Feature) -> Map<Text, Int> {
  Map.of(state.testers.all().under(feature.id()).to_list(), row => (row.0.1, row.1.cluster))
}

fn Model.new(edit state: State, seed: Int) -> Model {
  (old_app, new_app) = (Version { major: 1 }, Version { major: 2 })
  batch = Recipe { accounts: 24, seed, app_versions: [old_app, new_app, new_app, new_app] }.batch()
  graphs.create(edit state, "g")
  graphs.load(edit state, "g", batch)

  var model = Model {}
  for (one, other) in batch.friendships { model.friendships.extend([(one, other), (other, one)]) }
  for account in batch.accounts {
    if account.app_version == new_app { model.up_to_date.add(account.id) }
  }

  for feature in Feature.all {
    create(edit state, feature.id(), Terms {
      min_app_version: new_app,
      cluster_size: 4,
      seed: Int(feature),
    })

    set_aside(edit state, feature.id(), 3)
    aside = Set.of(state.comparison.all().under(feature.id()).map(row => row.key().1))
    model.trials[feature] = Trial { aside }
  }

  model
}

fn Model.may_join(self, feature: Feature, account: Str) -> Bool {
  @up_to_date.has(account) and @trials.all((other, trial) => {
    matters = other == feature or @marks.has((feature, other))
    not (matters and (trial.clusters.has(account) or trial.aside.has(account)))
  })
}

fn Model.widen(edit self, edit state: State, feature: Feature, target: Size, limit: Size) {
  widen(edit state, feature.id(), target, limit)
  (was, now) = (copy @trials[feature].clusters, clusters_in(state, feature))
  for account, cluster in now {
    expect was.has(account)
      or (@may_join(feature, account) and was.all((_, older) => older < cluster))
  }

  expect was.all((account, cluster) => now.get(account) == cluster)
  expect now.size <= max(target, was.size)
  @trials[feature] = Trial { ..@trials[feature], clusters: now, target, limit }

  // It only falls short if there's nobody left to bring in with a friend.
  for (one, other) in @friendships {
    if not @may_join(feature, one) { continue }
    expect now.size >= target or not now.has(other)
    expect now.size >= target - 1 or not @may_join(feature, other)
  }
}

fn Model.shrink(edit self, edit state: State, feature: Feature, target: Size) {
  shrink(edit state, feature.id(), target, none)
  edit trial = @trials[feature]
  (trial.target, trial.limit) = (target, target)
  while trial.clusters.size > target {
    newest = trial.clusters.values().max()
    trial.clusters.retain((_, cluster) => cluster != newest)
  }
}

fn Model.invite(edit self, edit state: State, feature: Feature, inviter: Str, guest: Str) {
  has_room = @trials[feature].clusters.size < @trials[feature].limit
  if has_room and @may_join(feature, guest) {
    invitations.invite(edit state, feature.id(), inviter, guest)
    @trials[feature].clusters[guest] = @trials[feature].clusters[inviter]
  } else {
    expect invitations.invite(edit state, feature.id(), inviter, guest) fails error.Error {
      status: 409,
      ..,
    }
  }
}

fn Model.mark(edit self, edit state: State, one: Feature, other: Feature) {
  if one == other
      or @trials[one].clusters.any((account, _) => @trials[other].clusters.has(account)) {
    expect clashes.mark(edit state, "g", one.name, other.name) fails error.Error { .. }
  } else {
    clashes.mark(edit state, "g", one.name, other.name)
    @marks.extend([(one, other), (other, one)])
  }
}

fn pick(accounts: [Text], choice: Count) -> Text? { accounts.get(choice % max(accounts.size, 1)) }

fn Model.take_step(edit self, edit state: State, step: Step) {
  match step {
    :widen(feature, more, spare) => {
      Trial { target, limit, .. } = @trials[feature]
      @widen(edit state, feature, target + more, max(limit, target + more + spare))
    }
    :shrink(feature, fewer) => @shrink(edit state, feature, max(@trials[feature].target - fewer, 0))
    :invite(feature, tester, friend) => {
      inviter = pick(@trials[feature].clusters.keys(), tester) else return
      friends = @friendships.filter(pair => pair.0 == inviter).map(pair => pair.1)
      @invite(
        edit state,
        feature,
        inviter,
        pick(friends, friend) else panic("a tester has a friend"),
      )
    }
    :make(feature, tester) => {
      maker = pick(@trials[feature].clusters.keys(), tester) else return
      things.add(edit state, feature.id(), maker, "thing")
      @trials[feature].makers.add(maker)
    }
    :mark(one, other) => @mark(edit state, one, other)
    :unmark(one, other) => if @marks.has((one, other)) {
      clashes.unmark(edit state, "g", one.name, other.name)
      @marks.retain(pair => pair != (one, other) and pair != (other, one))
    }
    :update_app(person) => {
      account = NewAccount { id: "user-{person}", app_version: Version { major: 3 } }
      graphs.load(edit state, "g", Batch { accounts: [account] })
      @up_to_date.add(account.id)
    }
  }
}

fn Model.compare(self, state: State, feature: Feature) {
  Trial { clusters, aside, makers, limit, .. } = @trials[feature]
  expect clusters_in(state, feature) == clusters
  expect clusters.size <= limit and not aside.any(account => clusters.has(account))
  for account, _ in clusters {
    expect @friendships.any(((one, other)) => one == account and clusters.has(other))
    expect @marks.all(((one, other)) => one != feature or not @trials[other].clusters.has(account))
  }

  report = reports.report(state, feature.id())
  leaving = @friendships.filter(((one, other)) => clusters.has(one) and not clusters.has(other))
  expect report.friendships.crossing == leaving.size
  expect report.friendships.crossing_to_comparison == leaving.count(pair => aside.has(pair.1))
  expect 2 * report.friendships.inside
    == @friendships.count(pair => clusters.has(pair.0)) - leaving.size
  expect report.read_only_accounts == makers.count(account => not clusters.has(account))
}

fn check_steps(seed: Int, steps: [Step]) {
  var state = State {}
  var model = Model(edit state, seed)
  for step in steps {
    before = copy state
    model.take_step(edit state, step)
    for feature in Feature.all { model.compare(state, feature) }

    var tx = saved_state.fake_tx("mia", Moment.epoch())
    rules.enforce(before, state, edit tx)
    expect tx.broken_rule is none
  }
}

test "releases agree with a plain model" (seed: u8, steps: List<Step>) { check_steps(seed, steps) }

test "so do releases that start with testers, a clash and room to invite" (
  seed: u8,
  steps: List<Step>,
) {
  opening: List<Step> = [
    :mark(:polls, :events),
    :widen(:polls, 6, 4),
    :widen(:events, 5, 4),
    :widen(:albums, 9, 2),
  ]
  check_steps(seed, opening + steps)
}

test "far fewer friendships cross the edge than if testers were chosen at random" {
  var state = State {}
  graphs.create(edit state, "g")
  graphs.load(edit state, "g", Recipe { accounts: 2_000, seed: each(0..3) }.batch())
  id = Feature.polls.id()
  create(edit state, id, Terms { min_app_version: Version { major: 1 }, cluster_size: 20, seed: 0 })
  widen(edit state, id, 200, none)

  // Random testers would have a tenth of their friends with them. Whole circles have about 7 in 8.
  friendships = reports.report(state, id).friendships
  expect state.audience_size(id) == 200
  expect 100 * 2 * friendships.inside / (2 * friendships.inside + friendships.crossing) >= 80
}

test "an account can have 1,000 things, and a release 500,000" {
  var state = State {}
  _ = Model(edit state, 0)
  id = Feature.polls.id()
  widen(edit state, id, 2, none)
  [one, other] = clusters_in(state, :polls).keys() else panic("two were asked for")
  for n in 0..1_000 { things.add(edit state, id, one, "{n}") }
  for n in 1_000..499_999 { state.things.put((id, "others", "{n}"), ()) }

  var overfull = copy state
  expect things.add(edit overfull, id, one, "extra") fails error.Error { status: 409, .. }
  expect overfull.things.count_under(id) <= 500_000
  things.add(edit state, id, other, "last")
  expect things.add(edit state, id, other, "extra") fails error.Error { status: 409, .. }
}

test "there can be 100 releases in a graph and no more" {
  var state = State {}
  graphs.create(edit state, "g")
  terms = Terms { min_app_version: Version { major: 1 }, cluster_size: 2, seed: 0 }
  for n in 0..100 {
    create(edit state, ReleaseId { graph: "g", feature: "f{n}" }, terms)
  }

  expect create(edit state, Feature.polls.id(), terms) fails error.Error { status: 409, .. }
}
