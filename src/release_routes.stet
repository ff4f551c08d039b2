// The routes by which managers run releases.
import json { Json }
import server/http { Created, Reply, Request, Response }
import server/verbs { Verbs }
import ./access { Manager }
import ./budgets
import ./graphs { max_accounts }
import ./paging { Page, Wanted }
import ./queries
import ./releases
import ./reports { Outcome, Report, Summary }
import ./state { ClusterSize, database, Name, ReleaseId, State, Terms }
import ./things
import ./version { Version }
import ./volunteers { Status, Statuses }

const removal_route = "DELETE /graphs/:graph/releases/:feature"

// A write is refused for any query parameter, unless its route and the query's type are here.
pub const write_queries: List<queries.Taken> = [queries.taken_by<ReleaseRemoval>(removal_route)]

pub fn add_routes(edit router: http.Router<Text>) {
  router.read("GET /graphs/:graph/releases", list)
  router.read("GET /graphs/:graph/releases/:feature/audience", list_audience)
  router.read("GET /graphs/:graph/releases/:feature/comparison", list_comparison)
  router.with(budgets.upload, group => group.write("POST /graphs/:graph/releases", create))
  router.with(budgets.whole_graph, group => {
    group.read("GET /graphs/:graph/releases/:feature", show)
    group.write("POST /graphs/:graph/releases/:feature/widen", widen)
    group.write("POST /graphs/:graph/releases/:feature/shrink", shrink)
    group.read("GET /graphs/:graph/releases/:feature/widen/preview", preview_widen)
    group.read("GET /graphs/:graph/releases/:feature/shrink/preview", preview_shrink)
    group.read("GET /graphs/:graph/releases/:feature/read-only", list_read_only)
    group.read("GET /graphs/:graph/releases/:feature/volunteers", list_volunteers)
    group.write(removal_route, remove)
  })
}

type GroupSize = Int where 0 <= it <= max_accounts

type ComparisonSize = Int
  where it == 0 or 2 <= it <= max_accounts,
    "must be 0, or from 2 to the most accounts that a graph can have"

type FirstVolunteers = List<Name> where it.size <= 500, "can have at most 500 accounts"

data NewRelease is Json {
  feature: Name,
  target: GroupSize,
  limit: GroupSize? = none,
  min_app_version: Version = Version { major: 0 },
  cluster_size: ClusterSize = 20,
  comparison_size: ComparisonSize? = none,
  seed: Int? = none,
  volunteers: FirstVolunteers = [],
}

fn create(manager: Manager, request: Request, graph: Name, new: NewRelease) -> Response {
  claim before releases.widen(_, release, target, limit) {
    release == ReleaseId { graph, feature: new.feature }
      and target == new.target
      and limit == new.limit
  }

  claim before releases.create(_, _, asked) { asked.min_app_version == new.min_app_version }
  claim before releases.launch(_, _, _, size, _, _, named) {
    size == new.comparison_size and named == new.volunteers
  }

  id = ReleaseId { graph, feature: new.feature }

  // Each release gets its own seed, so that the same people aren't always the first, or left out.
  seed = new.seed else Random.below(1 << 32)
  terms = Terms { min_app_version: new.min_app_version, cluster_size: new.cluster_size, seed }
  database.write(request, manager, (state, _) => {
    releases.launch(
      edit state,
      id,
      terms,
      new.comparison_size,
      new.target,
      new.limit,
      new.volunteers,
    )
    Created(reports.report(state, id)).respond()
  })
}

data NewGoal is Json { target: GroupSize, limit: GroupSize? = none }

type Direction = wider | narrower

// A preview does this to a copy of the state, so it shows just what the real thing would do.
fn resize(edit state: State, id: ReleaseId, direction: Direction, goal: NewGoal) -> Outcome {
  before = copy state
  match direction {
    :wider => releases.widen(edit state, id, goal.target, goal.limit)
    :narrower => releases.shrink(edit state, id, goal.target, goal.limit)
  }

  reports.outcome(before, state, id)
}

fn widen(
  manager: Manager,
  request: Request,
  graph: Name,
  feature: Name,
  goal: NewGoal,
) -> Response {
  claim before releases.widen(_, id, target, limit) {
    id == ReleaseId { graph, feature } and target == goal.target and limit == goal.limit
  }

  claim releases.shrink never called

  database.write(request, manager, (state, _) => {
    http.json_of(200, resize(edit state, ReleaseId { graph, feature }, :wider, goal))
  })
}

fn shrink(
  manager: Manager,
  request: Request,
  graph: Name,
  feature: Name,
  goal: NewGoal,
) -> Response {
  claim before releases.shrink(_, id, target, limit) {
    id == ReleaseId { graph, feature } and target == goal.target and limit == goal.limit
  }

  claim releases.widen never called

  database.write(request, manager, (state, _) => {
    http.json_of(200, resize(edit state, ReleaseId { graph, feature }, :narrower, goal))
  })
}

data Proposal is http.Query { target: GroupSize, limit: GroupSize? = none }

fn preview(request: Request, id: ReleaseId, direction: Direction, proposal: Proposal) -> Outcome {
  database.read(request, state => {
    var draft = copy state

    // allow(lost-edit): a preview saves nothing
    resize(edit draft, id, direction, NewGoal { target: proposal.target, limit: proposal.limit })
  })
}

fn preview_widen(
  _: Manager,
  request: Request,
  graph: Name,
  feature: Name,
  proposal: Proposal,
) -> Outcome {
  preview(request, ReleaseId { graph, feature }, :wider, proposal)
}

fn preview_shrink(
  _: Manager,
  request: Request,
  graph: Name,
  feature: Name,
  proposal: Proposal,
) -> Outcome {
  preview(request, ReleaseId { graph, feature }, :narrower, proposal)
}

data ReleaseRemoval is http.Query { forget_things: Bool = false }

fn remove(
  manager: Manager,
  request: Request,
  graph: Name,
  feature: Name,
  removal: ReleaseRemoval,
) -> Response {
  claim before releases.remove(_, id, forget_things) {
    id == ReleaseId { graph, feature } and forget_things == removal.forget_things
  }

  database.write(request, manager, (state, _) => {
    releases.remove(edit state, ReleaseId { graph, feature }, removal.forget_things)
    http.empty(204)
  })
}

data Releases is Json { releases: List<Summary> }

fn list(_: Manager, request: Request, graph: Name) -> Releases {
  database.read(request, state => {
    _ = state.graph(graph)
    Releases { releases: state.releases_in(graph).map(id => reports.summary(state, id)) }
  })
}

fn show(_: Manager, request: Request, graph: Name, feature: Name) -> Report {
  database.read(request, state => reports.report(state, ReleaseId { graph, feature }))
}

data TesterView is Json { account: Text, cluster: Int, invited_by: Text? = none }

fn list_audience(
  _: Manager,
  request: Request,
  graph: Name,
  feature: Name,
  wanted: Wanted,
) -> Page<TesterView> {
  id = ReleaseId { graph, feature }
  database.read(request, state => {
    _ = state.release(id)
    page = state.testers.all().under(id).page(wanted.from, wanted.limit, ((_, account), tester) => {
      TesterView { account, cluster: tester.cluster, invited_by: tester.invited_by }
    })

    Page { items: page.items, next: page.next }
  })
}

data SetAside is Json { account: Text, cluster: Int, holds_incompatible: List<Text> }

fn list_comparison(
  _: Manager,
  request: Request,
  graph: Name,
  feature: Name,
  wanted: Wanted,
) -> Page<SetAside> {
  id = ReleaseId { graph, feature }
  database.read(request, state => {
    _ = state.release(id)
    rows = state.comparison.all().under(id)
    page = rows.page(wanted.from, wanted.limit, ((_, account), cluster) => {
      SetAside {
        account,
        cluster,
        holds_incompatible: reports.incompatible_held(state, id, account),
      }
    })

    Page { items: page.items, next: page.next }
  })
}

data Reader is Json { account: Text, things: List<Text> }

fn list_read_only(
  _: Manager,
  request: Request,
  graph: Name,
  feature: Name,
  wanted: Wanted,
) -> Page<Reader> {
  id = ReleaseId { graph, feature }
  database.read(request, state => {
    _ = state.release(id)
    page = state.accounts.all().under(graph).page(wanted.from, wanted.limit, ((_, account), _) => {
      if things.access(state, id, account) is not :read_only { return none }
      Reader { account, things: state.things.all().under((id, account)).map(row => row.key().2) }
    })

    Page { items: page.items, next: page.next }
  })
}

data Volunteer is Json { account: Text, status: Status }

fn list_volunteers(
  _: Manager,
  request: Request,
  graph: Name,
  feature: Name,
  wanted: Wanted,
) -> Page<Volunteer> {
  id = ReleaseId { graph, feature }
  database.read(request, state => {
    _ = state.release(id)
    var statuses = Statuses(id)
    rows = state.volunteers.all_by(it => it.place).under(id)
    page = rows.page(wanted.from, wanted.limit, ((_, account), _) => {
      Volunteer { account, status: statuses.of(state, account) }
    })

    Page { items: page.items, next: page.next }
  })
}
