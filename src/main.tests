// These tests run the real server on a simulated network, disk and clock.
import server/scenarios { TestClient, anonymous, as_user, kill, start }

with scenarios

fn with_server(scenario: fn()) {
  settings = ["MANAGER_TOKENS=mia:mia-token-0123456789", "APP_TOKENS=app:app-token-0123456789"]
  scenarios.run(main, settings: settings, scenario)
}

fn client(name: Str) -> TestClient {
  as_user(name).with_header("authorization", "Bearer {name}-token-0123456789")
}

fn manager() -> TestClient { client("mia") }
fn app() -> TestClient { client("app") }

test "only a manager can make a graph, and it survives a crash" {
  with_server(() => {
    expect anonymous().post("/graphs", `{"name":"town"}`).status() == 401
    expect client("stranger").post("/graphs", `{"name":"town"}`).status() == 401
    expect app().post("/graphs", `{"name":"town"}`).status() == 403
    expect manager().post("/graphs", `{"name":"town"}`).status() == 201
    kill()
    start([])
    expect manager().post("/graphs", `{"name":"town"}`).text_at("error") == "name_taken"
  })
}

test "a name has to fit in a path" {
  with_server(() => {
    name = each("", "..", "a/b", "a b", "a".repeat(65))
    expect manager().post("/graphs", `{"name":"` + name + `"}`).text_at("field") == "name"
  })
}

const trio = `{"name":"trio","friendships":[["ann","bo"],["bo","ann"],["bo","cy"]],"accounts":[`
  + `{"id":"ann","app_version":"2"},{"id":"bo","app_version":"2.1"},{"id":"cy","app_version":"1.9.3"}]}`

test "a graph is loaded, changed and removed" {
  with_server(() => {
    expect manager().post("/graphs", trio).body == `{"name":"trio","accounts":3,"friendships":2}`

    batch = `{"accounts":[{"id":"cy","app_version":"3"},{"id":"di","app_version":"3"}],`
      + `"friendships":[["di","cy"],["ann","cy"]],"ended_friendships":[["cy","bo"],["ann","di"]]}`
    for _ in 0..2 {
      expect manager().patch("/graphs/trio", batch).body
        == `{"name":"trio","accounts":4,"friendships":3}`
    }

    first = manager().get("/graphs/trio/accounts?limit=2")
    expect first.json_at("items.1") == `{"id":"bo","app_version":"2.1.0","friends":["ann"]}`
    second = manager().get("/graphs/trio/accounts?from={first.text_at("next")}")
    expect second.json_at("items.0") == `{"id":"cy","app_version":"3.0.0","friends":["ann","di"]}`

    expect manager().delete("/graphs/trio").status() == 204
    expect manager().get("/graphs/trio").status() == 404
    expect manager().get("/graphs").body == `{"graphs":[]}`
    expect manager().post("/graphs", `{"name":"trio"}`).int_at("accounts") == 0
  })
}

test "a bad batch says where it's wrong, and none of it is loaded" {
  with_server(() => {
    _ = manager().post("/graphs", trio)
    di = `{"id":"di","app_version":"3"}`
    for (rest, field) in [
      (`],"friendships":[["ann","di"],["ann","zed"]]}`, "friendships[1]"),
      (`],"friendships":[["di","di"]]}`, "friendships[0]"),
      (`],"ended_friendships":[["zed","di"]]}`, "ended_friendships[0]"),
      (`,{"id":"di","app_version":"4"}]}`, "accounts[1].id"),
      (`,{"id":"ed","app_version":"new"}]}`, "accounts[1].app_version"),
    ] {
      refused = manager().patch("/graphs/trio", `{"accounts":[` + di + rest)
      expect refused.status() == 400 and refused.text_at("field") == field
    }

    expect manager().get("/graphs/trio").body == `{"name":"trio","accounts":3,"friendships":2}`
  })
}

test "a graph can be made up, with supplied accounts among its friends" {
  with_server(() => {
    body = `{"name":"town","made_up":{"accounts":40,"app_versions":["1.9","2"]},`
      + `"accounts":[{"id":"ann","app_version":"3"}],"friendships":[["ann","user-40"]]}`
    expect manager().post("/graphs", body).int_at("accounts") == 41
    listed = manager().get("/graphs/town/accounts")
    expect listed.contains("1.9.0") and listed.contains("2.0.0")
    expect listed.json_at("items.0.friends") == `["user-40"]`
    expect manager().post("/graphs", `{"name":"b","made_up":{"accounts":100001}}`).status() == 400
  })
}
