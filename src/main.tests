// These tests run the real server on a simulated network, disk and clock.
import json
import tasks
import server/access_test { Customer }
import server/request_search
import server/scenarios { anonymous, Reply }
import ./scenes/requests {
  access_of, albums, app, Choices, counts, delete_thing, events, granted, invite, listed,
  load_graph, make_thing, manager, mark, new_app, nobody_aside, opt_in, opt_out, pair_aside, polls,
  release, remove_account, restart, set_apps, shrink, stand_down, statuses, volunteer, widen,
}
import ./scenes/samples { circle, load_five, release_to_four_of_ten, trio }
import ./version { Version }

with scenarios

pub fn with_server(scenario: fn()) {
  settings = ["MANAGER_TOKENS=mia:mia-token-0123456789", "APP_TOKENS=app:app-token-0123456789"]
  scenarios.run(main, settings: settings, scenario)
}

// Each account and its friends, as in "ann: bo cy".
fn friend_lists(name: Str = "town") -> List<Text> {
  page = manager().get("/graphs/{name}/accounts")
  List.filled_by(page.int_at("items.size"), at => {
    friends = json.decode<List<Text>>(page.json_at("items.{at}.friends"))
    "{page.text_at("items.{at}.id")}: {friends.join(" ")}"
  })
}

test "a removed account is gone from the graph and from its friends' lists, even after a restart" {
  with_server(() => {
    load_five()
    expect remove_account("dee").status() == 204 and remove_account("dee").status() == 404
    expect counts() == (4, 3)
    expect friend_lists() == ["ann: bo cy", "bo: ann cy", "cy: ann bo", "eve: "]
    expect remove_account("eve").status() == 204 and counts() == (3, 3)

    restart()
    expect counts() == (3, 3) and friend_lists() == ["ann: bo cy", "bo: ann cy", "cy: ann bo"]
  })
}

test "a batch can't name a removed account unless it loads it again, with no old friendship" {
  with_server(() => {
    load_five()
    expect remove_account("cy").status() == 204
    expect manager().patch("/graphs/town", `{"friendships":[["cy","ann"]]}`).status() == 400
    expect counts() == (4, 1) and friend_lists() == ["ann: bo", "bo: ann", "dee: ", "eve: "]

    batch = `{"accounts":[{"id":"cy","app_version":"6.0"}],"friendships":[["cy","dee"]]}`
    expect manager().patch("/graphs/town", batch).status() == 200
    expect counts() == (5, 2)
    expect friend_lists() == ["ann: bo", "bo: ann", "cy: dee", "dee: cy", "eve: "]
  })
}

test "only a manager removes an account, and only from the graph that's named" {
  with_server(() => {
    for name in ["town", "other"] {
      load_five(name)
      expect release("polls", 0, nobody_aside, volunteers: ["bo"], graph: name).status() == 201
    }

    before = friend_lists()
    expect app().delete("/graphs/town/accounts/bo").status() == 403
    expect manager().delete("/graphs/nowhere/accounts/bo").status() == 404
    expect counts() == (5, 4) and friend_lists() == before

    expect remove_account("bo").status() == 204
    expect counts() == (4, 2) and statuses().is_empty()
    expect counts("other") == (5, 4) and friend_lists("other") == before
    expect statuses("/graphs/other/releases/polls") == ["bo waiting"]
  })
}

// Cy and Dee have polls. Ann, who had volunteered for it, is then removed.
fn remove_a_volunteer() {
  load_five()
  choices = Choices { ..nobody_aside, seed: each(0..4) }
  made = release("polls", 2, choices, volunteers: ["dee", "ann", "eve", "bo"])
  expect made.json_at("friendships") == `{"inside":1,"crossing":2,"crossing_to_comparison":0}`
  expect listed("{polls}/audience") == ["cy", "dee"]
  expect remove_account("ann").status() == 204
}

test "a removed account leaves the volunteers and a release's counts, and is then unknown" {
  with_server(() => {
    remove_a_volunteer()
    report = manager().get(polls)
    expect ["audience", "target", "limit"].map(field => report.int_at(field)) == [2, 2, 2]
    expect listed("{polls}/audience") == ["cy", "dee"]
    expect report.json_at("friendships") == `{"inside":1,"crossing":1,"crossing_to_comparison":0}`
    expect statuses() == ["dee in", "eve no_friend", "bo waiting"]
    for reply in [app().get("{polls}/accounts/ann"), volunteer("ann"), invite("cy", "ann")] {
      expect reply.status() == 404
    }
  })
}

fn load_ann_again_and_widen() {
  set_apps(["ann"], new_app)
  expect access_of("ann") == "none" and listed("{polls}/volunteers") == ["dee", "eve", "bo"]
  expect granted(widen(5)) == [["bo"]]
}

test "an account that's loaded again doesn't get its place in a list back" {
  with_server(() => {
    remove_a_volunteer()
    load_ann_again_and_widen()
  })
}

// Tries to remove an account that's in use, and expects a refusal that changes nothing.
fn refusal_to_remove(account: Str) -> Reply {
  before = (counts(), friend_lists(), every_release())
  refused = remove_account(account)
  expect refused.status() == 409 and refused.text_at("error") == "in_use"
  expect (counts(), friend_lists(), every_release()) == before
  refused
}

// Each release's report, and the statuses of its volunteers.
fn every_release() -> List<(Text, List<Text>)> {
  list = manager().get("/graphs/town/releases")
  List.filled_by(list.int_at("releases.size"), at => {
    path = "/graphs/town/releases/{list.text_at("releases.{at}.feature")}"
    (manager().get(path).body, statuses(path))
  })
}

test "an account can't be removed while it holds a feature or has a thing" {
  with_server(() => {
    remove_a_volunteer()
    load_ann_again_and_widen()
    expect refusal_to_remove("dee").text_at("message") == "That account still holds a feature."
    expect access_of("dee") == "full" and statuses()[0] == "dee in"

    expect make_thing("dee", "lunch").status() == 204 and shrink(0).status() == 200
    expect refusal_to_remove("dee").text_at("message")
      == "That account still has a thing that it made."
    expect access_of("dee") == "read_only"

    expect delete_thing("dee", "lunch").status() == 204
    expect remove_account("dee").status() == 204
    expect counts() == (4, 1) and listed("{polls}/volunteers") == ["eve", "bo"]
  })
}

test "an account can't be removed while it's in a comparison group, until that release is removed" {
  with_server(() => {
    load_graph([("ann", "bo")])
    _ = release("events", 0, nobody_aside, volunteers: ["ann"])
    _ = release("polls", 0, pair_aside)
    expect refusal_to_remove("ann").text_at("message")
      == "That account is in a release's comparison group."
    expect listed("{polls}/comparison") == ["ann", "bo"] and statuses(events) == ["ann waiting"]

    expect manager().delete(polls).status() == 204
    expect remove_account("ann").status() == 204 and statuses(events).is_empty()
  })
}

test "a refused removal names each release where the account is a tester, has a thing or is aside" {
  with_server(() => {
    load_graph([("ann", "bo")])
    _ = release("polls", 0, pair_aside)
    for feature in ["events", "albums"] { _ = release(feature, 2, nobody_aside) }
    _ = release("chat", 0, nobody_aside, volunteers: ["ann"])
    for path in [events, albums] { _ = make_thing("ann", "lunch", path) }
    _ = shrink(0, albums)
    expect refusal_to_remove("ann").body
      == `{"error":"in_use","message":"That account still has a thing that it made.",`
        + `"releases":["albums","events","polls"]}`
    expect refusal_to_remove("bo").json_at("releases") == `["events","polls"]`

    for other in [
      remove_account("nobody"),
      manager().delete(events),
      manager().delete("/graphs/town"),
    ] {
      expect other.status() >= 400 and not other.body.contains(`"releases"`)
    }

    _ = opt_out("bo")
    expect refusal_to_remove("bo").json_at("releases") == `["polls"]`
    expect manager().delete(polls).status() == 204 and remove_account("bo").status() == 204
  })
}

test "the releases that a refused removal names are sorted, and are in the account's own graph" {
  with_server(() => {
    load_graph([("ann", "bo")])
    _ = manager().post("/graphs", trio)
    _ = release("b", 3, Choices { comparison_size: 0 }, graph: "trio")
    for feature in ["a.b", "aa", "a", "Z", "a-b", "9"] { _ = release(feature, 2, nobody_aside) }
    expect refusal_to_remove("ann").json_at("releases") == `["9","Z","a","a-b","a.b","aa"]`
  })
}

test "a tester who opts out can be removed, and those they invited stay as they were" {
  with_server(() => {
    load_five()
    _ = release("polls", 2, nobody_aside, limit: 4, volunteers: ["dee"])
    expect invite("cy", "ann").status() == 201 and opt_out("cy").status() == 200
    expect remove_account("cy").status() == 204
    expect manager().get("{polls}/audience").json_at("items")
      == `[{"account":"ann","cluster":1,"invited_by":"cy"},{"account":"dee","cluster":1}]`

    for name in ["cy", "nobody"] {
      expect invite(name, "bo").text_at("error") == "inviter_not_in"
      for reply in [
        invite("ann", name),
        volunteer(name),
        stand_down(name),
        make_thing(name, "lunch"),
        release("events", 0, nobody_aside, volunteers: [name]),
      ] {
        expect reply.status() == 404
      }
    }
  })
}

test "when a removal races a widening, volunteering and a batch, it's whole or it's refused" {
  with_server(() => {
    load_five()
    _ = release("polls", 0, nobody_aside)
    replies = simulate(only: [], () => tasks.map_index(4, turn => match turn {
      0 => remove_account("dee")
      1 => widen(5)
      2 => volunteer("dee")
      else => manager().patch("/graphs/town", `{"friendships":[["dee","ann"]]}`)
    }))

    is_in = granted(replies[1]).any(cluster => cluster.has("dee"))
    expect replies[0].status() == if is_in { 409 } else { 204 }
    expect listed("{polls}/audience").has("dee") == is_in
    expect listed("{polls}/volunteers").has("dee") == is_in
    expect friend_lists().any(list => list.contains("dee")) == is_in
    expect counts() == if is_in { (5, 5) } else { (4, 3) }
  })
}

test "two friends can be removed at the same time, and each only once" {
  with_server(() => {
    load_five()
    names = ["cy", "ann", "cy"]
    replies = simulate(only: [], () => tasks.map_index(3, at => remove_account(names[at])))
    expect replies.map(reply => reply.status()).sorted() == [204, 204, 404]
    expect counts() == (3, 0) and friend_lists() == ["bo: ", "dee: ", "eve: "]
  })
}

test "whatever fails, a removal happens wholly or not at all, and is kept once it's acknowledged" {
  with_server(() => {
    load_five()
    _ = release("polls", 0, nobody_aside, volunteers: ["cy", "bo"])
    before = (counts(), friend_lists(), statuses())
    reply = simulate(() => remove_account("cy"))
    after = (counts(), friend_lists(), statuses())
    expect after == ((4, 1), ["ann: bo", "bo: ann", "dee: ", "eve: "], ["bo waiting"])
      or (after == before and reply.end is not :status(204))
  })
}

// The query parameter that a write was refused for.
fn unknown_name(reply: Reply) -> Text {
  expect reply.status() == 400 and reply.text_at("error") == "unknown_name"
  reply.text_at("field")
}

test "a shrink with a query parameter is refused, and withdraws nobody" {
  with_server(() => {
    release_to_four_of_ten()
    body = `{"target":2}`
    expect unknown_name(manager().post("{polls}/shrink?preview=true", body)) == "preview"
    expect unknown_name(manager().post("{polls}/shrink?preview", body)) == "preview"
    expect unknown_name(manager().post("{polls}/shrink?limit=3", body)) == "limit"
    expect anonymous().post("{polls}/shrink?preview=true", body).status() == 401
    expect app().post("{polls}/shrink?preview=true", body).status() == 403

    report = manager().get(polls)
    expect ["audience", "target", "limit"].map(field => report.int_at(field)) == [4, 4, 10]
    expect manager().get("{polls}/audience?x=1").status() == 200
    expect shrink(2).int_at("release.audience") == 2
  })
}

test "a removal or a volunteer is refused for a query parameter that its own route doesn't take" {
  with_server(() => {
    release_to_four_of_ten()
    _ = shrink(2)
    testers = listed("{polls}/audience")
    outsider = circle("u", 10).filter(account => not testers.has(account))[0]
    expect unknown_name(remove_account("{outsider}?dry_run=true")) == "dry_run"
    expect counts() == (10, 45)
    expect unknown_name(volunteer("{outsider}?x=1")) == "x" and statuses().is_empty()

    _ = shrink(0)
    expect unknown_name(manager().delete("{polls}?forget_things=true&dry_run=true")) == "dry_run"
    expect manager().get(polls).status() == 200
    expect manager().delete("{polls}?forget_things=true").status() == 204
    expect unknown_name(manager().delete("/graphs/town?forget_things=true")) == "forget_things"
    expect manager().delete("/graphs/town").status() == 204
  })
}

// Each write route's method and pattern, and the query parameter that it takes.
const taken_parameters: List<(Text, Text, Text)> = [
  ("DELETE", "/graphs/:graph", "forget_opt_outs"),
  ("DELETE", "/graphs/:graph/releases/:feature", "forget_things"),
]

// Queries, each with the name of its first parameter.
const stray_queries: List<(Text, Text)> = [
  ("dry_run=true", "dry_run"),
  ("x", "x"),
  ("&x=", "x"),
  ("a%20b+c=%zz", "a b c"),
  ("target=2&target=2", "target"),
  ("graph=town", "graph"),
  ("forget_things=true", "forget_things"),
  ("Forget_things=true", "Forget_things"),
  ("forget_opt_outs=true", "forget_opt_outs"),
]

// This asks the server for its routes, so it covers those that are added later.
test "no write goes ahead with a query parameter that its route doesn't take" {
  with_server(() => {
    load_five()
    _ = release("polls", 2, nobody_aside, limit: 5, volunteers: ["dee"])
    before = scenarios.stored_rows()
    writes = scenarios.served_routes().filter(((method, _)) => method != "GET")
    expect writes.size >= 17
    for (method, pattern) in writes {
      named = pattern.replace(":graph", "town").replace(":feature", "polls")
      path = scenarios.fill_in_path(named, ["dee"])[0]
      is_for_app = app().call(method, path.replace("town", "nowhere"), "").status() != 403
      for (query, name) in stray_queries {
        if taken_parameters.has((method, pattern, name)) { continue }
        target = "{path}?{query}"
        expect unknown_name(manager().call(method, target, "")) == name
        expect anonymous().call(method, target, "").status() == 401
        expect app().call(method, target, "").status() == if is_for_app { 400 } else { 403 }
      }

      expect manager().call(method, "{path}?=1", "").text_at("error") == "unknown_name"
    }

    expect scenarios.stored_rows() == before
  })
}

fn set_up_graph(name: Str) {
  made_up = `"made_up":{"accounts":12,"seed":1,"app_versions":["1","2"]}`
  supplied = `"accounts":[{"id":"ann","app_version":"1"},{"id":"bo","app_version":"2"}],`
    + `"friendships":[["ann","bo"],["ann","user-1"]]`
  ended = `"ended_friendships":[["ann","user-1"],["bo","user-1"]]`
  _ = manager().post("/graphs", "\{{made_up},{supplied},\"name\":\"{name}\"}")
  _ = manager().patch("/graphs/{name}", "\{{supplied},{ended}}")
}

// Managers share everything, so this only has to make each route work, and list what an app can't
// do.
fn set_up_customer(name: Str) -> Customer {
  set_up_graph(name)
  graph = "/graphs/{name}"
  trial = "{graph}/releases/polls"
  _ = mark("polls", "events", name)
  choices = Choices {
    min_app_version: Version { major: 1 },
    cluster_size: 2,
    comparison_size: 2,
    seed: 1,
  }

  _ = release("polls", 2, choices, limit: 12, volunteers: ["user-2", "user-4"], graph: name)
  _ = release("events", 0, Choices { comparison_size: 0 }, graph: name)
  _ = manager().delete("{graph}/releases/events?forget_things=true")
  _ = release("events", 0, Choices { comparison_size: 0 }, graph: name)
  _ = manager().get("{trial}/comparison")
  for account in ["user-3", "ann", "bo"] { _ = volunteer(account, trial) }
  _ = stand_down("ann", trial)
  _ = widen(4, trial)
  testers = listed("{trial}/audience")
  for tester in testers { _ = make_thing(tester, "lunch", trial) }
  _ = shrink(2, trial, limit: 6)
  inviter = listed("{trial}/audience")[0]
  for guest in testers { _ = invite(inviter, guest, trial) }

  for account in ["user-4", "bo"] { _ = opt_out(account, name) }
  _ = opt_in("user-4", name)

  typo = `{"accounts":[{"id":"typo","app_version":"2"}],"friendships":[["typo","ann"]]}`
  _ = manager().patch(graph, typo)
  _ = manager().delete("{graph}/accounts/typo")

  set_up_graph("{name}-old")
  _ = opt_out("ann", "{name}-old")
  _ = manager().delete("{graph}-old?forget_opt_outs=true")

  app_routes = [
    "/graphs/:graph/accounts/:account/opt-out",
    "/graphs/:graph/releases/:feature/accounts/*",
    "/graphs/:graph/releases/:feature/invitations",
    "/graphs/:graph/releases/:feature/volunteers/:account",
  ].join(" ")
  Customer { people: [manager(), app()], refused: [(app(), "/graphs/* except {app_routes}")] }
}

test "a stranger can use no route, and an app only its own" {
  set_time_limit(5m)
  access_test.run(with_server, set_up_customer, [:shared("/*")])
}

// This sends thousands of generated requests, and fails if one breaks a rule, panics or gets a 500.
test "no sequence of requests breaks a rule" (seed: request_search.Seed) {
  set_time_limit(5m)
  request_search.run(with_server, seed, set_up_customer)
}
