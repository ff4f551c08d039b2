// The routes that the app's own servers call, on behalf of its accounts.
import json { Json }
import server/http { Created, Reply, Request, Response }
import server/verbs { Verbs }
import ./access { App }
import ./budgets
import ./guarantees { has_made, holds, nothing_is_orphaned }
import ./invitations
import ./opt_outs
import ./state { database, Name, ReleaseId, State }
import ./things { Access }
import ./volunteers

pub fn add_routes(edit router: http.Router<Text>) {
  router.read("GET /graphs/:graph/releases/:feature/accounts/:account", show)
  router.with(budgets.small_write, group => {
    group.write("POST /graphs/:graph/releases/:feature/invitations", invite)
    group.write("PUT /graphs/:graph/releases/:feature/accounts/:account/things/:thing", add_thing)
    group.write(
      "DELETE /graphs/:graph/releases/:feature/accounts/:account/things/:thing",
      remove_thing,
    )
    group.write("PUT /graphs/:graph/releases/:feature/volunteers/:account", add_volunteer)
    group.write("DELETE /graphs/:graph/releases/:feature/volunteers/:account", remove_volunteer)
    group.write("PUT /graphs/:graph/accounts/:account/opt-out", opt_out)
    group.write("DELETE /graphs/:graph/accounts/:account/opt-out", opt_in)
  })
}

data AccessView is Json { account: Text, access: Access, cluster: Int? }

fn view(state: State, id: ReleaseId, account: Str) -> AccessView {
  claim if succeeds { (result.access is :full) == holds(state, id, account) }

  // Whoever has made something is never turned away.
  claim if nothing_is_orphaned(state) and any thing: Text { has_made(state, id, account, thing) } {
    succeeds and result.access is not :no_access
  }

  _ = state.release(id)
  _ = state.account(id.graph, account)
  cluster = state.testers.get((id, account))?.cluster
  AccessView { account, access: things.access(state, id, account), cluster }
}

fn show(_: App, graph: Name, feature: Name, account: Name) -> AccessView {
  view(database.state(), ReleaseId { graph, feature }, account)
}

data Invitation is Json { from: Name, to: Name }

fn invite(
  app: App,
  request: Request,
  graph: Name,
  feature: Name,
  invitation: Invitation,
) -> Response {
  id = ReleaseId { graph, feature }
  database.write(request, app, (state, _) => {
    invitations.invite(edit state, id, invitation.from, invitation.to)
    Created(view(state, id, invitation.to)).respond()
  })
}

fn add_thing(
  app: App,
  request: Request,
  graph: Name,
  feature: Name,
  account: Name,
  thing: Name,
) -> Response {
  database.write(request, app, (state, _) => {
    things.add(edit state, ReleaseId { graph, feature }, account, thing)
    http.empty(204)
  })
}

fn remove_thing(
  app: App,
  request: Request,
  graph: Name,
  feature: Name,
  account: Name,
  thing: Name,
) -> Response {
  database.write(request, app, (state, _) => {
    things.remove(edit state, ReleaseId { graph, feature }, account, thing)
    http.empty(204)
  })
}

fn add_volunteer(
  app: App,
  request: Request,
  graph: Name,
  feature: Name,
  account: Name,
) -> Response {
  database.write(request, app, (state, _) => {
    volunteers.add(edit state, ReleaseId { graph, feature }, account)
    http.empty(204)
  })
}

fn remove_volunteer(
  app: App,
  request: Request,
  graph: Name,
  feature: Name,
  account: Name,
) -> Response {
  database.write(request, app, (state, _) => {
    volunteers.remove(edit state, ReleaseId { graph, feature }, account)
    http.empty(204)
  })
}

data OptedOut is Json { left: List<Text> }

fn opt_out(app: App, request: Request, graph: Name, account: Name) -> Response {
  claim before opt_outs.opt_out(_, name, id) { name == graph and id == account }

  database.write(request, app, (state, tx) => {
    tx.allow_when_full()  // even if the app's idempotency keys have filled the store
    http.json_of(200, OptedOut { left: opt_outs.opt_out(edit state, graph, account) })
  })
}

fn opt_in(app: App, request: Request, graph: Name, account: Name) -> Response {
  claim before opt_outs.opt_in(_, name, id) { name == graph and id == account }

  database.write(request, app, (state, _) => {
    opt_outs.opt_in(edit state, graph, account)
    http.empty(204)
  })
}
