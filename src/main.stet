// A service that releases unfinished features to clusters of friends. NOTES.md lists what must
// always hold, and README.md says how each of those rules is checked.

import cores
import settings
import system
import server/config
import server/http
import server/saved_state
import ./access
import ./accounts
import ./app_routes
import ./friend_lists
import ./graph_routes
import ./graphs
import ./mark_routes
import ./marks
import ./opt_outs
import ./queries
import ./release_routes
import ./releases
import ./state { database }
import ./things
import ./volunteers
import ./withdrawal

// Only the route that's asked to may resize a release, drop a mark, opt someone out or back in, or
// remove a graph, an account, a release, a thing or a volunteer.
claim never uses releases.launch except [release_routes.create]
claim never uses releases.widen except [releases.launch, release_routes.resize]
claim never uses releases.shrink except [release_routes.resize]
claim never uses withdrawal.reduce_to except [releases.shrink]

claim never uses release_routes.resize except [
  release_routes.widen,
  release_routes.shrink,
  release_routes.preview,
]

claim never uses releases.remove except [release_routes.remove]
claim never uses graphs.remove except [graph_routes.remove]
claim never uses accounts.remove except [graph_routes.remove_account]
claim never uses friend_lists.end_friendships_of except [accounts.remove]
claim never uses marks.unmark except [mark_routes.unmark]
claim never uses things.remove except [app_routes.remove_thing]
claim never uses volunteers.remove except [app_routes.remove_volunteer]
claim never uses opt_outs.opt_out except [app_routes.opt_out]
claim never uses opt_outs.opt_in except [app_routes.opt_in]

fn add_routes(edit router: http.Router<Text>) {
  graph_routes.add_routes(edit router)
  release_routes.add_routes(edit router)
  mark_routes.add_routes(edit router)
  app_routes.add_routes(edit router)
  router.health("/healthz", () => true)
}

// HOSTS lists the names that the server answers to, and DATA is the folder for its data.
fn main() {
  system.private_file_modes()  // so that this machine's other users can't read what it saves
  host = settings.host("HOST") else "127.0.0.1"
  port = settings.port("PORT") else 8080
  callers = access.callers_from_env()
  http_config = http.Config {
    max_body: 65_536,
    staff_role: access.manager_role,
    logged_params: ["graph", "feature", "one", "other"],  // The log names no account.
  }

  store_options = saved_state.Options {
    // The quotas limit a change, to under 200 MB. With a lower limit here, a release could fill up
    // with more things than could be removed with it.
    max_change_bytes: system.no_limit,

    // One token acts for every account, so a limit on its keys would keep everyone from opting out.
    max_idempotency_keys_per_caller: system.no_limit,
  }

  // Check the settings first, since opening the data may upgrade it, and that can't be undone.
  http_config.validate(host)
  with saved_state.Store = database.open(store_options) {
    cores.each(config.core_count(port), _ => {
      http.serve(
        host,
        port,
        http_config,
        request => callers.sign_in(request),
        http.coded_errors,
        add_routes,
        store: database.upkeep(),
        order: queries.StrictWrites {
          taken: graph_routes.write_queries + release_routes.write_queries,
        },
      )
    })
  }
}
