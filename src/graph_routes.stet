// The routes that load and show graphs of friends.
import json { Json }
import server/http { Created, Reply, Request, Response }
import server/verbs { Verbs }
import ./access { Manager }
import ./accounts { InUse }
import ./batches { Batch, NewAccount }
import ./budgets
import ./graphs
import ./made_up { Recipe }
import ./paging { Page, Wanted }
import ./queries
import ./state { database, Name, State }
import ./version { Version }

const removal_route = "DELETE /graphs/:graph"

// A write is refused for any query parameter, unless its route and the query's type are here.
pub const write_queries: List<queries.Taken> = [queries.taken_by<GraphRemoval>(removal_route)]

pub fn add_routes(edit router: http.Router<Text>) {
  router.read("GET /graphs", list)
  router.read("GET /graphs/:graph", show)
  router.read("GET /graphs/:graph/accounts", list_accounts)
  router.with(budgets.upload, group => {
    group.write("POST /graphs", create)
    group.write("PATCH /graphs/:graph", load)
    group.write(removal_route, remove)
  })

  router.with(budgets.whole_graph, group => {
    group.write("DELETE /graphs/:graph/accounts/:account", remove_account)
  })
}

data GraphView is Json { name: Text, accounts: Int, friendships: Int }

fn view(state: State, name: Str) -> GraphView {
  friendships = state.graph(name).friendship_count
  GraphView { name, accounts: state.accounts.count_under(name), friendships }
}

data Graphs is Json { graphs: List<GraphView> }

fn list(_: Manager, request: Request) -> Graphs {
  database.read(request, state => Graphs {
    graphs: state.graphs.all().keys().map(name => view(state, name)),
  })
}

fn show(_: Manager, request: Request, graph: Name) -> GraphView {
  database.read(request, state => view(state, graph))
}

data AccountView is Json { id: Text, app_version: Version, friends: List<Text>, opted_out: Bool }

fn list_accounts(_: Manager, request: Request, graph: Name, wanted: Wanted) -> Page<AccountView> {
  database.read(request, state => {
    _ = state.graph(graph)
    page = state.accounts.all().under(graph).page(wanted.from, wanted.limit, ((_, id), account) => {
      AccountView {
        id,
        app_version: account.app_version,
        friends: state.friends_of(graph, id),
        opted_out: state.opted_out.has((graph, id)),
      }
    })

    Page { items: page.items, next: page.next }
  })
}

// Supplied accounts are loaded after the made-up ones, and can be their friends.
data NewGraph is Json {
  name: Name,
  made_up: Recipe? = none,
  accounts: List<NewAccount> = [],
  friendships: List<(Name, Name)> = [],
}

fn create(manager: Manager, request: Request, take new: NewGraph) -> Response {
  NewGraph { name, made_up, accounts, friendships } = take new
  invented = request.compute(() => made_up.map(recipe => recipe.batch()))
  supplied = Batch { accounts, friendships }
  database.write(request, manager, (state, _) => {
    graphs.create(edit state, name)
    if invented is some(batch) { batches.load(edit state, name, batch) }
    batches.load(edit state, name, supplied)
    Created(view(state, name)).respond()
  })
}

fn load(manager: Manager, request: Request, graph: Name, batch: Batch) -> Response {
  database.write(request, manager, (state, _) => {
    batches.load(edit state, graph, batch)
    http.json_of(200, view(state, graph))
  })
}

data GraphRemoval is http.Query { forget_opt_outs: Bool = false }

fn remove(manager: Manager, request: Request, graph: Name, removal: GraphRemoval) -> Response {
  claim before graphs.remove(_, name, forget_opt_outs) {
    name == graph and forget_opt_outs == removal.forget_opt_outs
  }

  database.write(request, manager, (state, _) => {
    graphs.remove(edit state, graph, removal.forget_opt_outs)
    http.empty(204)
  })
}

// The usual fields of a refusal, and the features of the releases that are in the way.
data InUseView is Json { error: Text = "in_use", message: Text, releases: List<Text> }

fn remove_account(manager: Manager, request: Request, graph: Name, account: Name) -> Response {
  claim before accounts.remove(_, name, id) { name == graph and id == account }

  database.write(request, manager, (state, _) => {
    accounts.remove(edit state, graph, account) catch InUse { reason, features } {
      return http.json(409, json.encode(InUseView { message: reason, releases: features }))
    }

    http.empty(204)
  })
}
