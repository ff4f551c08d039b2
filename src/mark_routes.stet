// The routes for features that nobody may hold together.
import json { Json }
import server/http { Request, Response }
import server/verbs { Verbs }
import ./access { Manager }
import ./budgets
import ./marks
import ./state { database, Name }

pub fn add_routes(edit router: http.Router<Text>) {
  router.read("GET /graphs/:graph/incompatible", list)
  router.with(budgets.whole_graph, group => {
    group.write("PUT /graphs/:graph/incompatible/:one/:other", mark)
    group.write("DELETE /graphs/:graph/incompatible/:one/:other", unmark)
  })
}

data Pairs is Json { pairs: List<(Text, Text)> }

fn list(_: Manager, request: Request, graph: Name) -> Pairs {
  database.read(request, state => {
    _ = state.graph(graph)
    rows = state.incompatible.all().under(graph).keys()
    Pairs { pairs: rows.filter(row => row.1 < row.2).map(((_, one, other)) => (one, other)) }
  })
}

fn mark(manager: Manager, request: Request, graph: Name, one: Name, other: Name) -> Response {
  database.write(request, manager, (state, _) => {
    marks.mark(edit state, graph, one, other)
    http.empty(204)
  })
}

fn unmark(manager: Manager, request: Request, graph: Name, one: Name, other: Name) -> Response {
  database.write(request, manager, (state, _) => {
    marks.unmark(edit state, graph, one, other)
    http.empty(204)
  })
}
