// Making, loading, listing and removing graphs.
import tasks
import server/scenarios { anonymous }
import ../main { with_server }
import ./requests {
  app, circle_aside, client, load_graph, manager, nobody_aside, opt_in, opt_out, polls, release,
  remove_account, restart,
}
import ./samples { load_circles, load_five, trio }

with scenarios

test "only a manager can make a graph, and it survives a crash" {
  with_server(() => {
    expect anonymous().post("/graphs", `{"name":"town"}`).status() == 401
    expect client("stranger").post("/graphs", `{"name":"town"}`).status() == 401
    expect app().post("/graphs", `{"name":"town"}`).status() == 403
    expect manager().post("/graphs", `{"name":"town"}`).status() == 201
    restart()
    expect manager().post("/graphs", `{"name":"town"}`).text_at("error") == "name_taken"
  })
}

test "a name has to fit in a path" {
  with_server(() => {
    name = each("", "..", "a/b", "a b", "a".repeat(65))
    expect manager().post("/graphs", `{"name":"` + name + `"}`).text_at("field") == "name"
  })
}

test "a graph is loaded, changed and removed" {
  with_server(() => {
    expect manager().post("/graphs", trio).body == `{"name":"trio","accounts":3,"friendships":2}`

    batch = `{"accounts":[{"id":"cy","app_version":"3"},{"id":"di","app_version":"3"}],`
      + `"friendships":[["di","cy"],["ann","cy"]],"ended_friendships":[["cy","bo"],["ann","di"]]}`
    for _ in 0..2 {
      expect manager().patch("/graphs/trio", batch).body
        == `{"name":"trio","accounts":4,"friendships":3}`
    }

    first = manager().get("/graphs/trio/accounts?limit=2")
    expect first.json_at("items.1")
      == `{"id":"bo","app_version":"2.1.0","friends":["ann"],"opted_out":false}`
    second = manager().get("/graphs/trio/accounts?from={first.text_at("next")}")
    expect second.json_at("items.0")
      == `{"id":"cy","app_version":"3.0.0","friends":["ann","di"],"opted_out":false}`

    expect manager().delete("/graphs/trio").status() == 204
    expect manager().get("/graphs/trio").status() == 404
    expect manager().get("/graphs").body == `{"graphs":[]}`
    expect manager().post("/graphs", `{"name":"trio"}`).int_at("accounts") == 0
  })
}

test "a bad batch says where it's wrong, and none of it is loaded" {
  with_server(() => {
    _ = manager().post("/graphs", trio)
    di = `{"id":"di","app_version":"3"}`
    for (rest, field) in [
      (`],"friendships":[["ann","di"],["ann","zed"]]}`, "friendships[1]"),
      (`],"friendships":[["di","di"]]}`, "friendships[0]"),
      (`],"ended_friendships":[["zed","di"]]}`, "ended_friendships[0]"),
      (`,{"id":"di","app_version":"4"}]}`, "accounts[1].id"),
      (`,{"id":"ed","app_version":"new"}]}`, "accounts[1].app_version"),
    ] {
      refused = manager().patch("/graphs/trio", `{"accounts":[` + di + rest)
      expect refused.status() == 400 and refused.text_at("field") == field
    }

    expect manager().get("/graphs/trio").body == `{"name":"trio","accounts":3,"friendships":2}`
  })
}

test "a graph can be made up, with supplied accounts among its friends" {
  with_server(() => {
    body = `{"name":"town","made_up":{"accounts":40,"app_versions":["1.9","2"]},`
      + `"accounts":[{"id":"ann","app_version":"3"}],"friendships":[["ann","user-40"]]}`
    expect manager().post("/graphs", body).int_at("accounts") == 41
    listed = manager().get("/graphs/town/accounts")
    expect listed.contains("1.9.0") and listed.contains("2.0.0")
    expect listed.json_at("items.0.friends") == `["user-40"]`
    expect manager().post("/graphs", `{"name":"b","made_up":{"accounts":100001}}`).status() == 400
  })
}

test "a page has 100 accounts, unless it asks for 1 to 1,000" {
  with_server(() => {
    _ = manager().post("/graphs", `{"name":"town","made_up":{"accounts":101}}`)
    first = manager().get("/graphs/town/accounts")
    expect first.int_at("items.size") == 100
    last = manager().get("/graphs/town/accounts?from={first.text_at("next")}")
    expect last.int_at("items.size") == 1 and last.text_at("items.0.id") == "user-99"
    expect last.json_at("next") == "null"

    expect manager().get("/graphs/town/accounts?limit=1000").int_at("items.size") == 101
    for limit in [0, 1_001] {
      refused = manager().get("/graphs/town/accounts?limit={limit}")
      expect refused.status() == 400 and refused.text_at("field") == "limit"
    }
  })
}

test "a graph can't be removed until its releases have been" {
  with_server(() => {
    expect release("polls", 0, circle_aside).status() == 404
    load_circles()
    _ = release("polls", 0, circle_aside)
    expect manager().get("/graphs/town/releases").text_at("releases.0.feature") == "polls"
    expect manager().delete("/graphs/town").text_at("error") == "in_use"
    expect manager().delete(polls).status() == 204
    expect manager().get(polls).status() == 404
    expect manager().delete("/graphs/town").status() == 204
  })
}

test "a graph with an opt-out isn't removed unasked, and its releases are in the way first" {
  with_server(() => {
    load_graph([("ann", "bo")])
    _ = release("polls", 0, nobody_aside)
    _ = opt_out("ann")
    expect manager().delete("/graphs/town").text_at("error") == "in_use"
    expect manager().delete(polls).status() == 204
    for query in ["", "?forget_opt_outs=false"] {
      refused = manager().delete("/graphs/town{query}")
      expect refused.status() == 409 and refused.text_at("error") == "has_opt_outs"
      expect refused.text_at("message").contains("?forget_opt_outs=true")
    }

    expect manager().delete("/graphs/town?forget_opt_outs=maybe").status() == 400
    expect manager().get("/graphs/town/accounts").json_at("items.0.opted_out") == "true"
    expect opt_in("ann").status() == 204 and manager().delete("/graphs/town").status() == 204
  })
}

test "asking to forget opt-outs doesn't remove a graph that has releases" {
  with_server(() => {
    load_graph([("ann", "bo")])
    _ = release("polls", 0, nobody_aside)
    _ = opt_out("ann")
    refused = manager().delete("/graphs/town?forget_opt_outs=true")
    expect refused.status() == 409 and refused.text_at("error") == "in_use"
  })
}

test "a removed account's opt-out still goes with its graph" {
  with_server(() => {
    load_five()
    _ = opt_out("dee")
    expect remove_account("dee").status() == 204
    expect manager().delete("/graphs/town?forget_opt_outs=true").status() == 204
    load_five()
    expect manager().get("/graphs/town/accounts").json_at("items.3.opted_out") == "false"
  })
}

test "a removed account's opt-out keeps just its own graph, until a manager asks to forget it" {
  with_server(() => {
    load_graph([("ann", "bo")])
    _ = manager().post("/graphs", trio)
    _ = opt_out("ann")
    expect remove_account("ann").status() == 204

    restart()
    expect manager().delete("/graphs/town").status() == 409
    expect manager().delete("/graphs/town").text_at("error") == "has_opt_outs"
    expect manager().delete("/graphs/trio").status() == 204
    expect manager().delete("/graphs/town?forget_opt_outs=true").status() == 204
    load_graph([("ann", "bo")])
    expect manager().get("/graphs/town/accounts").json_at("items.0.opted_out") == "false"
  })
}

test "when an opt-out races its graph's removal, just one of them is accepted" {
  with_server(() => {
    load_graph([("ann", "bo")])
    replies = simulate(only: [], () => tasks.map_index(2, turn => match turn {
      0 => opt_out("ann")
      else => manager().delete("/graphs/town")
    }))

    outcome = replies.map(reply => reply.status())
    expect outcome == [200, 409] or outcome == [404, 204]
  })
}
