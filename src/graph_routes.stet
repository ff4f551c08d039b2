// The routes that load and show graphs of friends.
import error
import json { Json }
import server/http { Created, Reply, Request, Response }
import server/verbs { Verbs }
import ./access { Manager }
import ./state { database, Graph, Name }

pub fn add_routes(edit router: http.Router<Text>) { router.write("POST /graphs", create) }

data NewGraph is Json { name: Name }

fn create(manager: Manager, request: Request, new: NewGraph) -> Response {
  database.write(request, manager, (state, _) => {
    if state.graphs.has(new.name) {
      fail error.conflict("That name is taken.", code: "name_taken")
    }

    state.graphs.insert(new.name, Graph {})
    Created(new).respond()
  })
}
