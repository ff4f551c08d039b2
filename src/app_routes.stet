// The routes that the app's own servers call, on behalf of its accounts.
import json { Json }
import server/http { Created, Reply, Request, Response }
import server/verbs { Verbs }
import ./access { App }
import ./invitations
import ./state { database, Name, ReleaseId, State }

pub fn add_routes(edit router: http.Router<Text>) {
  router.read("GET /graphs/:graph/releases/:feature/accounts/:account", show)
  router.write("POST /graphs/:graph/releases/:feature/invitations", invite)
}

data AccessView is Json { account: Text, access: Literal, cluster: Int? }

fn view(state: State, id: ReleaseId, account: Str) -> AccessView {
  _ = state.release(id)
  _ = state.account(id.graph, account)
  cluster = state.testers.get((id, account))?.cluster
  AccessView { account, access: if cluster is none { "none" } else { "full" }, cluster }
}

fn show(_: App, graph: Name, feature: Name, account: Name) -> AccessView {
  view(database.state(), ReleaseId { graph, feature }, account)
}

data Invitation is Json { from: Name, to: Name }

fn invite(
  app: App,
  request: Request,
  graph: Name,
  feature: Name,
  invitation: Invitation,
) -> Response {
  id = ReleaseId { graph, feature }
  database.write(request, app, (state, _) => {
    invitations.invite(edit state, id, invitation.from, invitation.to)
    Created(view(state, id, invitation.to)).respond()
  })
}
