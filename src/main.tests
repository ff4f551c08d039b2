// A scene runs the real server on a simulated network, disk and clock. The tests here are about the
// server as a whole, and src/scenes/ has a file for each other subject.
import server/access_test { Customer }
import server/request_search
import server/scenarios { anonymous }
import ./scenes/requests {
  app, Choices, invite, listed, make_thing, manager, mark, opt_in, opt_out, release, shrink,
  stand_down, volunteer, widen,
}
import ./version { Version }

with scenarios

const good_settings = [
  "MANAGER_TOKENS=mia:mia-token-0123456789", "APP_TOKENS=app:app-token-0123456789",
]

pub fn with_server(scenario: fn()) { scenarios.run(main, settings: good_settings, scenario) }

// A scene starts with the folder "data", so it takes another to see whether the server makes one.
fn has_new_folder() -> Bool {
  scenarios.main_host().edit_disk(disk => disk.is_folder("new"))
}

test "the server doesn't start, or make its data folder, if an app has a manager's name or token" {
  scenarios.run(main, autostart: false, settings: good_settings, () => {
    apps = each("mia:app-token-0123456789", "app:mia-token-0123456789")
    ended = scenarios.run_command("DATA=new APP_TOKENS={apps}")
    expect ended.exit_code == 2
    expect ended.stderr.contains("shares a name or a token with MANAGER_TOKENS")
    expect not has_new_folder()
  })
}

test "with good settings, the server makes its data folder and anyone can check its health" {
  scenarios.run(main, autostart: false, settings: good_settings, () => {
    scenarios.start(["DATA=new"])
    expect anonymous().get("/healthz").status() == 200 and has_new_folder()
  })
}

fn set_up_graph(name: Str) {
  made_up = `"made_up":{"accounts":12,"seed":1,"app_versions":["1","2"]}`
  supplied = `"accounts":[{"id":"ann","app_version":"1"},{"id":"bo","app_version":"2"}],`
    + `"friendships":[["ann","bo"],["ann","user-1"]]`
  ended = `"ended_friendships":[["ann","user-1"],["bo","user-1"]]`
  _ = manager().post("/graphs", "\{{made_up},{supplied},\"name\":\"{name}\"}")
  _ = manager().patch("/graphs/{name}", "\{{supplied},{ended}}")
}

// Managers share everything, so this only has to make each route work, and list what an app can't
// do.
fn set_up_customer(name: Str) -> Customer {
  set_up_graph(name)
  graph = "/graphs/{name}"
  trial = "{graph}/releases/polls"
  _ = mark("polls", "events", name)
  choices = Choices {
    min_app_version: Version { major: 1 },
    cluster_size: 2,
    comparison_size: 2,
    seed: 1,
  }

  _ = release("polls", 2, choices, limit: 12, volunteers: ["user-2", "user-4"], graph: name)
  _ = release("events", 0, Choices { comparison_size: 0 }, graph: name)
  _ = manager().delete("{graph}/releases/events?forget_things=true")
  _ = release("events", 0, Choices { comparison_size: 0 }, graph: name)
  _ = manager().get("{trial}/comparison")
  for account in ["user-3", "ann", "bo"] { _ = volunteer(account, trial) }
  _ = stand_down("ann", trial)
  _ = widen(4, trial)
  testers = listed("{trial}/audience")
  for tester in testers { _ = make_thing(tester, "lunch", trial) }
  _ = shrink(2, trial, limit: 6)
  inviter = listed("{trial}/audience")[0]
  for guest in testers { _ = invite(inviter, guest, trial) }

  for account in ["user-4", "bo"] { _ = opt_out(account, name) }
  _ = opt_in("user-4", name)

  typo = `{"accounts":[{"id":"typo","app_version":"2"}],"friendships":[["typo","ann"]]}`
  _ = manager().patch(graph, typo)
  _ = manager().delete("{graph}/accounts/typo")

  set_up_graph("{name}-old")
  _ = opt_out("ann", "{name}-old")
  _ = manager().delete("{graph}-old?forget_opt_outs=true")

  app_routes = [
    "/graphs/:graph/accounts/:account/opt-out",
    "/graphs/:graph/releases/:feature/accounts/*",
    "/graphs/:graph/releases/:feature/invitations",
    "/graphs/:graph/releases/:feature/volunteers/:account",
  ].join(" ")
  Customer { people: [manager(), app()], refused: [(app(), "/graphs/* except {app_routes}")] }
}

test "a stranger can use no route, and an app only its own" {
  set_time_limit(5m)
  access_test.run(with_server, set_up_customer, [:shared("/*")])
}

// This sends thousands of generated requests, and fails if one breaks a rule, panics or gets a 500.
test "no sequence of requests breaks a rule" (seed: request_search.Seed) {
  set_time_limit(5m)
  request_search.run(with_server, seed, set_up_customer)
}
