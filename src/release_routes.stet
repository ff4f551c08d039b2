// The routes by which managers run releases.
import json { Json }
import server/http { Created, Reply, Request, Response }
import server/verbs { Verbs }
import ./access { Manager }
import ./budgets
import ./graphs { max_accounts }
import ./paging { Page, Wanted }
import ./releases
import ./reports { Summary }
import ./state { ClusterSize, database, Name, ReleaseId, Terms }
import ./version { Version }

pub fn add_routes(edit router: http.Router<Text>) {
  router.read("GET /graphs/:graph/releases", list)
  router.read("GET /graphs/:graph/releases/:feature/audience", list_audience)
  router.read("GET /graphs/:graph/releases/:feature/comparison", list_comparison)
  router.with(budgets.whole_graph, group => {
    group.write("POST /graphs/:graph/releases", create)
    group.read("GET /graphs/:graph/releases/:feature", show)
    group.write("POST /graphs/:graph/releases/:feature/widen", widen)
    group.write("POST /graphs/:graph/releases/:feature/shrink", shrink)
    group.write("DELETE /graphs/:graph/releases/:feature", remove)
  })
}

type GroupSize = Int where 0 <= it <= max_accounts

data NewRelease is Json {
  feature: Name,
  target: GroupSize,
  limit: GroupSize? = none,
  min_app_version: Version = Version { major: 0 },
  cluster_size: ClusterSize = 20,
  comparison_size: GroupSize? = none,
  seed: Int? = none,
}

fn create(manager: Manager, request: Request, graph: Name, new: NewRelease) -> Response {
  id = ReleaseId { graph, feature: new.feature }

  // Each release gets its own seed, so that the same people aren't always the first, or left out.
  seed = new.seed else Random.below(1 << 32)
  terms = Terms { min_app_version: new.min_app_version, cluster_size: new.cluster_size, seed }
  database.write(request, manager, (state, _) => {
    releases.create(edit state, id, terms)
    releases.set_aside(edit state, id, new.comparison_size)
    releases.widen(edit state, id, new.target, new.limit)
    Created(reports.summary(state, id)).respond()
  })
}

data NewGoal is Json { target: GroupSize, limit: GroupSize? = none }

fn widen(
  manager: Manager,
  request: Request,
  graph: Name,
  feature: Name,
  goal: NewGoal,
) -> Response {
  id = ReleaseId { graph, feature }
  database.write(request, manager, (state, _) => {
    releases.widen(edit state, id, goal.target, goal.limit)
    http.json_of(200, reports.summary(state, id))
  })
}

fn shrink(
  manager: Manager,
  request: Request,
  graph: Name,
  feature: Name,
  goal: NewGoal,
) -> Response {
  id = ReleaseId { graph, feature }
  database.write(request, manager, (state, _) => {
    releases.shrink(edit state, id, goal.target, goal.limit)
    http.json_of(200, reports.summary(state, id))
  })
}

data Removal is http.Query { forget_things: Bool = false }

fn remove(
  manager: Manager,
  request: Request,
  graph: Name,
  feature: Name,
  removal: Removal,
) -> Response {
  database.write(request, manager, (state, _) => {
    releases.remove(edit state, ReleaseId { graph, feature }, removal.forget_things)
    http.empty(204)
  })
}

data Releases is Json { releases: List<Summary> }

fn list(_: Manager, request: Request, graph: Name) -> Releases {
  database.read(request, state => {
    _ = state.graph(graph)
    Releases { releases: state.releases_in(graph).map(id => reports.summary(state, id)) }
  })
}

fn show(_: Manager, request: Request, graph: Name, feature: Name) -> Summary {
  database.read(request, state => reports.summary(state, ReleaseId { graph, feature }))
}

data Member is Json { account: Text, cluster: Int, invited_by: Text? = none }

fn list_audience(
  _: Manager,
  request: Request,
  graph: Name,
  feature: Name,
  wanted: Wanted,
) -> Page<Member> {
  id = ReleaseId { graph, feature }
  database.read(request, state => {
    _ = state.release(id)
    page = state.testers.all().under(id).page(wanted.from, wanted.limit, ((_, account), tester) => {
      Member { account, cluster: tester.cluster, invited_by: tester.invited_by }
    })

    Page { items: page.items, next: page.next }
  })
}

fn list_comparison(
  _: Manager,
  request: Request,
  graph: Name,
  feature: Name,
  wanted: Wanted,
) -> Page<Member> {
  id = ReleaseId { graph, feature }
  database.read(request, state => {
    _ = state.release(id)
    rows = state.comparison.all().under(id)
    page =
      rows.page(wanted.from, wanted.limit, ((_, account), cluster) => Member { account, cluster })
    Page { items: page.items, next: page.next }
  })
}
