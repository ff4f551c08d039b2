// These tests run the real server on a simulated network, disk and clock.
import server/scenarios { TestClient, anonymous, as_user, kill, start }

with scenarios

fn with_server(scenario: fn()) {
  settings = ["MANAGER_TOKENS=mia:mia-token-0123456789", "APP_TOKENS=app:app-token-0123456789"]
  scenarios.run(main, settings: settings, scenario)
}

fn client(name: Str) -> TestClient {
  as_user(name).with_header("authorization", "Bearer {name}-token-0123456789")
}

fn manager() -> TestClient { client("mia") }
fn app() -> TestClient { client("app") }

test "only a manager can make a graph, and it survives a crash" {
  with_server(() => {
    expect anonymous().post("/graphs", `{"name":"town"}`).status() == 401
    expect client("stranger").post("/graphs", `{"name":"town"}`).status() == 401
    expect app().post("/graphs", `{"name":"town"}`).status() == 403
    expect manager().post("/graphs", `{"name":"town"}`).status() == 201
    kill()
    start([])
    expect manager().post("/graphs", `{"name":"town"}`).text_at("error") == "name_taken"
  })
}

test "a name has to fit in a path" {
  with_server(() => {
    name = each("", "..", "a/b", "a b", "a".repeat(65))
    expect manager().post("/graphs", `{"name":"` + name + `"}`).text_at("field") == "name"
  })
}
