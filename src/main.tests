// These tests run the real server on a simulated network, disk and clock.
import json
import tasks
import server/access_test { Customer }
import server/request_search
import server/scenarios { anonymous, Reply }
import ./scenes/requests {
  access_of, albums, app, Choices, counts, delete_thing, events, granted, invite, listed,
  load_graph, make_thing, manager, mark, new_app, nobody_aside, opt_in, opt_out, pair_aside, polls,
  release, remove_account, restart, set_apps, shrink, stand_down, statuses, unmark, volunteer,
  widen,
}
import ./scenes/samples { circle, load_five, load_triangles, release_to_four_of_ten, trio }
import ./version { Version }

with scenarios

pub fn with_server(scenario: fn()) {
  settings = ["MANAGER_TOKENS=mia:mia-token-0123456789", "APP_TOKENS=app:app-token-0123456789"]
  scenarios.run(main, settings: settings, scenario)
}

test "volunteers are listed in the order that they came, until their release is removed" {
  with_server(() => {
    load_triangles()
    expect volunteer("a1").status() == 404
    for feature in ["polls", "events"] { _ = release(feature, 0, nobody_aside) }
    for account in ["solo", "c2", "old", "a1", "c2"] { expect volunteer(account).status() == 204 }
    expect volunteer("b1", events).status() == 204
    expect volunteer("nobody").status() == 404 and stand_down("nobody").status() == 404
    expect stand_down("solo").status() == 204 and stand_down("solo").status() == 404

    restart()
    _ = volunteer("solo")
    expect statuses(polls, each(1, 3, 100))
      == ["c2 waiting", "old app_too_old", "a1 waiting", "solo no_friend"]
    expect app().get("{polls}/volunteers").status() == 403

    expect manager().delete(polls).status() == 204
    expect manager().get("{polls}/volunteers").status() == 404
    _ = release("polls", 0, nobody_aside)
    expect statuses().is_empty() and statuses(events) == ["b1 waiting"]
  })
}

test "a widening starts from the earliest volunteers, who bring their friends" {
  with_server(() => {
    load_triangles()
    _ = release("polls", 0, nobody_aside)
    for account in ["old", "solo", "d2", "d1", "b3"] { _ = volunteer(account) }
    expect manager().get(polls).int_at("audience") == 0
    expect granted(widen(6)) == [["d1", "d2", "d3"], ["b1", "b2", "b3"]]
    expect statuses() == ["old app_too_old", "solo no_friend", "d2 in", "d1 in", "b3 in"]
  })
}

test "a volunteer's status is the first that applies" {
  with_server(() => {
    load_graph([("ann", "bo")])
    _ = release("events", 2, nobody_aside)
    _ = release("polls", 0, Choices { min_app_version: new_app })
    _ = mark("polls", "events")
    _ = volunteer("ann")
    _ = volunteer("ann", events)
    set_apps(["ann"], Version { major: 1 })
    expect statuses() == ["ann in_comparison_group"] and statuses(events) == ["ann in"]

    _ = manager().delete(polls)
    _ = release("polls", 0, nobody_aside)
    _ = volunteer("ann")
    expect statuses() == ["ann app_too_old"]
    set_apps(["ann"], Version { major: 6 })
    expect statuses() == ["ann in_clashing_trial"]
    _ = unmark("polls", "events")
    expect statuses() == ["ann waiting"]
    set_apps(["bo"], Version { major: 1 })
    expect statuses() == ["ann no_friend"]
  })
}

fn release_to_nine_volunteers() {
  load_triangles()
  named = ["solo", "old", "c2", "a1", "c1", "b3", "a2", "b1", "c2"]
  choices = Choices { min_app_version: new_app, comparison_size: 3, seed: each(0..4) }
  expect release("polls", 3, choices, volunteers: named).status() == 201
}

test "a new release starts from its volunteers, and sets none of them aside" {
  with_server(() => {
    release_to_nine_volunteers()
    expect listed("{polls}/comparison") == ["d1", "d2", "d3"]
    expect listed("{polls}/audience") == ["c1", "c2", "c3"]
    expect statuses() == statuses(polls, 3)
    expect statuses().join(", ")
      == "solo no_friend, old app_too_old, c2 in, a1 waiting, c1 in, b3 waiting, a2 waiting, b1 waiting"
  })
}

test "volunteers keep their places through a widening and a shrink" {
  with_server(() => {
    release_to_nine_volunteers()
    expect volunteer("d1").status() == 204
    expect stand_down("a1").status() == 204 and stand_down("a1").status() == 404
    expect volunteer("a1").status() == 204 and volunteer("b3").status() == 204
    expect manager().get(polls).int_at("audience") == 3
    expect statuses().last_items(5).join(", ")
      == "b3 waiting, a2 waiting, b1 waiting, d1 in_comparison_group, a1 waiting"

    preview = manager().get("{polls}/widen/preview?target=6")
    expect widen(6).body == preview.body and granted(preview) == [["b1", "b2", "b3"]]
    expect granted(widen(7)).is_empty()
    expect granted(widen(9)) == [["a1", "a2", "a3"]]
    expect shrink(3).status() == 200
    expect granted(widen(6)) == [["b1", "b2", "b3"]]
  })
}

test "a volunteer comes before the rest of a circle, unless there's no room for their friend" {
  with_server(() => {
    load_triangles()
    _ = release("polls", 2, Choices { ..nobody_aside, seed: each(0..4) }, volunteers: ["a1"])
    first = listed("{polls}/audience")
    expect first == ["a1", "a2"] or first == ["a1", "a3"]

    _ = volunteer("b1")
    expect granted(widen(5)) == [["b1", "b2", "b3"]]
    _ = volunteer("c1")
    expect granted(widen(6)) == [[if first.has("a2") { "a3" } else { "a2" }]]
    expect statuses() == ["a1 in", "b1 in", "c1 waiting"]
    expect stand_down("b1").status() == 204 and manager().get(polls).int_at("audience") == 6
  })
}

test "volunteering gets nobody into an incompatible trial" {
  with_server(() => {
    load_triangles()
    _ = mark("polls", "events")
    _ = release("events", 3, nobody_aside, volunteers: ["a1"])
    _ = release("polls", 3, nobody_aside, volunteers: ["a1", "b1"])
    expect listed("{polls}/audience") == ["b1", "b2", "b3"]
    expect statuses() == ["a1 in_clashing_trial", "b1 in"]

    _ = shrink(0)
    expect manager().delete(polls).status() == 204
    expect release("polls", 3, nobody_aside).status() == 201
    expect statuses().is_empty()
  })
}

test "a new release can name 500 volunteers, who have to be accounts of the graph" {
  with_server(() => {
    load_triangles()
    unknown = release("polls", 3, nobody_aside, volunteers: ["a1", "nobody"])
    expect unknown.status() == 404 and unknown.text_at("field") == "volunteers[1]"
    expect release("polls", 3, nobody_aside, volunteers: ["a1"; 501]).status() == 400
    expect release("polls", 3, nobody_aside, volunteers: ["a".repeat(64)[..]; 2_000]).status()
      == 400
    expect manager().get("/graphs/town/releases").body == `{"releases":[]}`
    expect release("polls", 3, nobody_aside, volunteers: ["a1"; 500]).status() == 201
      and statuses() == ["a1 in"]
  })
}

// The a's and the b's have polls and events. Then a1 makes a poll, and opts out.
fn opt_out_of_two() {
  load_triangles()
  for feature in ["polls", "events"] {
    _ = release(feature, 6, nobody_aside, volunteers: ["a1", "b1"])
  }

  expect make_thing("a1", "lunch").status() == 204
  reply = opt_out("a1")
  expect reply.status() == 200 and reply.body == `{"left":["events","polls"]}`
}

test "someone who opts out leaves every audience and list alone, and can read what they made" {
  with_server(() => {
    opt_out_of_two()
    expect opt_out("a1").body == `{"left":[]}`
    expect opt_out("nobody").status() == 404 and opt_in("nobody").status() == 404
    for path in [polls, events] {
      report = manager().get(path)
      expect ["audience", "target", "limit"].map(field => report.int_at(field)) == [5, 6, 6]
      expect report.json_at("friendships") == `{"inside":4,"crossing":2,"crossing_to_comparison":0}`
      expect statuses(path) == ["b1 in"]
      expect app().get("{path}/accounts/a2").int_at("cluster") == 1
      expect app().get("{path}/accounts/b2").int_at("cluster") == 2
    }

    expect access_of("a1") == "read_only"
    expect access_of("a1", events) == "none"
  })
}

test "an opt-out keeps someone out through a batch and a restart, until they opt back in" {
  with_server(() => {
    opt_out_of_two()
    for refused in [
      invite("a2", "a1"),
      volunteer("a1"),
      release("albums", 6, nobody_aside, volunteers: ["b1", "a1"]),
    ] {
      expect refused.status() == 409 and refused.text_at("error") == "opted_out"
    }

    expect manager().get(albums).status() == 404
    expect widen(14).int_at("release.audience") == 11

    set_apps(["a1"], Version { major: 6 })
    restart()
    expect manager().get("/graphs/town/accounts").json_at("items.0")
      == `{"id":"a1","app_version":"6.0.0","friends":["a2","a3"],"opted_out":true}`
    expect granted(widen(14)).is_empty()

    expect opt_in("a1").status() == 204 and opt_in("a1").status() == 404
    expect access_of("a1") == "read_only" and statuses() == ["b1 in"]
    invited = invite("a2", "a1")
    expect invited.status() == 201 and invited.int_at("cluster") == 1
  })
}

test "an invitation is refused as opted out after the inviter is checked, and before the guest is" {
  with_server(() => {
    load_graph([("ann", "bo"), ("bo", "cy"), ("cy", "di")])
    _ = release("polls", 2, pair_aside, volunteers: ["ann", "bo"])
    expect opt_out("cy").body == `{"left":[]}`
    set_apps(["cy"], Version { major: 1 })
    expect invite("di", "cy").text_at("error") == "inviter_not_in"
    expect invite("ann", "cy").text_at("error") == "not_friends"
    expect invite("bo", "cy").text_at("error") == "opted_out"
  })
}

test "a cluster stays when the friend who held it together opts out, and still leaves together" {
  with_server(() => {
    load_graph([("ann", "bo"), ("bo", "cy")])
    _ = release("polls", 2, nobody_aside, limit: 3, volunteers: ["ann"])
    expect listed("{polls}/audience") == ["ann", "bo"]
    expect invite("bo", "cy").status() == 201
    expect opt_out("bo").body == `{"left":["polls"]}`
    for account in ["ann", "cy"] {
      shown = app().get("{polls}/accounts/{account}")
      expect shown.text_at("access") == "full" and shown.int_at("cluster") == 1
    }

    expect manager().get(polls).json_at("friendships")
      == `{"inside":0,"crossing":2,"crossing_to_comparison":0}`
    expect shrink(1).json_at("withdrawn") == `[{"cluster":1,"accounts":["ann","cy"]}]`
  })
}

test "someone who opts out stays in a comparison group, but joins no new one" {
  with_server(() => {
    load_graph([("ann", "bo")])
    _ = release("polls", 0, pair_aside)
    expect opt_out("ann").body == `{"left":[]}`
    expect listed("{polls}/comparison") == ["ann", "bo"]

    choices = Choices { min_app_version: new_app }
    refused = release("events", 0, choices)
    expect refused.status() == 409 and refused.text_at("error") == "no_comparison_group"
    _ = opt_in("ann")
    expect release("events", 0, choices).status() == 201
  })
}

test "an opt-out is for one graph, and ends when that's removed" {
  with_server(() => {
    load_graph([("ann", "bo")])
    _ = manager().post("/graphs", trio)
    _ = release("polls", 3, Choices { comparison_size: 0 }, graph: "trio")
    expect opt_out("ann").body == `{"left":[]}`
    expect listed("/graphs/trio/releases/polls/audience") == ["ann", "bo", "cy"]
    expect manager().get("/graphs/trio/accounts").json_at("items.0.opted_out") == "false"

    expect manager().delete("/graphs/town?forget_opt_outs=true").status() == 204
    expect opt_out("ann").status() == 404
    load_graph([("ann", "bo")])
    expect release("polls", 2, nobody_aside, volunteers: ["ann"]).int_at("audience") == 2
  })
}

test "an opt-out wins a race with a widening, an invitation and volunteering" {
  with_server(() => {
    load_triangles()
    _ = release("polls", 2, nobody_aside, limit: 14, volunteers: ["a1"])
    guest = if access_of("a2") == "full" { "a3" } else { "a2" }
    replies = simulate(only: [], () => tasks.map_index(4, turn => match turn {
      0 => opt_out(guest)
      1 => widen(14)
      2 => invite("a1", guest)
      else => volunteer(guest)
    }))

    was_let_in =
      replies[2].status() == 201 or granted(replies[1]).any(cluster => cluster.has(guest))
    expect replies[0].json_at("left") == if was_let_in { `["polls"]` } else { "[]" }
    expect replies[3].status() == 204 or replies[3].text_at("error") == "opted_out"
    expect access_of(guest) == "none" and statuses() == ["a1 in"]
    expect manager().get(polls).int_at("audience") == 11
  })
}

test "those who volunteer at the same time each get one place, after those who were there" {
  with_server(() => {
    load_triangles()
    _ = release("polls", 0, nobody_aside, volunteers: ["d1"])
    accounts = ["a1", "b1", "a1"]
    replies = simulate(only: [], () => tasks.map_index(3, at => volunteer(accounts[at])))
    expect replies.all(reply => reply.status() == 204)
    queue = listed("{polls}/volunteers")
    expect queue == ["d1", "a1", "b1"] or queue == ["d1", "b1", "a1"]
  })
}

test "whatever fails, an opt-out happens wholly or not at all, and is kept once it's acknowledged" {
  with_server(() => {
    load_triangles()
    for feature in ["polls", "events"] { _ = release(feature, 3, nobody_aside, volunteers: ["a1"]) }
    reply = simulate(() => opt_out("a1"))
    is_out = manager().get("/graphs/town/accounts").json_at("items.0.opted_out") == "true"
    expect is_out or reply.end is not :status(200)
    for path in [polls, events] {
      expect listed("{path}/audience").has("a1") == not is_out
      expect statuses(path).is_empty() == is_out
    }
  })
}

// Each account and its friends, as in "ann: bo cy".
fn friend_lists(name: Str = "town") -> List<Text> {
  page = manager().get("/graphs/{name}/accounts")
  List.filled_by(page.int_at("items.size"), at => {
    friends = json.decode<List<Text>>(page.json_at("items.{at}.friends"))
    "{page.text_at("items.{at}.id")}: {friends.join(" ")}"
  })
}

test "a removed account is gone from the graph and from its friends' lists, even after a restart" {
  with_server(() => {
    load_five()
    expect remove_account("dee").status() == 204 and remove_account("dee").status() == 404
    expect counts() == (4, 3)
    expect friend_lists() == ["ann: bo cy", "bo: ann cy", "cy: ann bo", "eve: "]
    expect remove_account("eve").status() == 204 and counts() == (3, 3)

    restart()
    expect counts() == (3, 3) and friend_lists() == ["ann: bo cy", "bo: ann cy", "cy: ann bo"]
  })
}

test "a batch can't name a removed account unless it loads it again, with no old friendship" {
  with_server(() => {
    load_five()
    expect remove_account("cy").status() == 204
    expect manager().patch("/graphs/town", `{"friendships":[["cy","ann"]]}`).status() == 400
    expect counts() == (4, 1) and friend_lists() == ["ann: bo", "bo: ann", "dee: ", "eve: "]

    batch = `{"accounts":[{"id":"cy","app_version":"6.0"}],"friendships":[["cy","dee"]]}`
    expect manager().patch("/graphs/town", batch).status() == 200
    expect counts() == (5, 2)
    expect friend_lists() == ["ann: bo", "bo: ann", "cy: dee", "dee: cy", "eve: "]
  })
}

test "only a manager removes an account, and only from the graph that's named" {
  with_server(() => {
    for name in ["town", "other"] {
      load_five(name)
      expect release("polls", 0, nobody_aside, volunteers: ["bo"], graph: name).status() == 201
    }

    before = friend_lists()
    expect app().delete("/graphs/town/accounts/bo").status() == 403
    expect manager().delete("/graphs/nowhere/accounts/bo").status() == 404
    expect counts() == (5, 4) and friend_lists() == before

    expect remove_account("bo").status() == 204
    expect counts() == (4, 2) and statuses().is_empty()
    expect counts("other") == (5, 4) and friend_lists("other") == before
    expect statuses("/graphs/other/releases/polls") == ["bo waiting"]
  })
}

// Cy and Dee have polls. Ann, who had volunteered for it, is then removed.
fn remove_a_volunteer() {
  load_five()
  choices = Choices { ..nobody_aside, seed: each(0..4) }
  made = release("polls", 2, choices, volunteers: ["dee", "ann", "eve", "bo"])
  expect made.json_at("friendships") == `{"inside":1,"crossing":2,"crossing_to_comparison":0}`
  expect listed("{polls}/audience") == ["cy", "dee"]
  expect remove_account("ann").status() == 204
}

test "a removed account leaves the volunteers and a release's counts, and is then unknown" {
  with_server(() => {
    remove_a_volunteer()
    report = manager().get(polls)
    expect ["audience", "target", "limit"].map(field => report.int_at(field)) == [2, 2, 2]
    expect listed("{polls}/audience") == ["cy", "dee"]
    expect report.json_at("friendships") == `{"inside":1,"crossing":1,"crossing_to_comparison":0}`
    expect statuses() == ["dee in", "eve no_friend", "bo waiting"]
    for reply in [app().get("{polls}/accounts/ann"), volunteer("ann"), invite("cy", "ann")] {
      expect reply.status() == 404
    }
  })
}

fn load_ann_again_and_widen() {
  set_apps(["ann"], new_app)
  expect access_of("ann") == "none" and listed("{polls}/volunteers") == ["dee", "eve", "bo"]
  expect granted(widen(5)) == [["bo"]]
}

test "an account that's loaded again doesn't get its place in a list back" {
  with_server(() => {
    remove_a_volunteer()
    load_ann_again_and_widen()
  })
}

// Tries to remove an account that's in use, and expects a refusal that changes nothing.
fn refusal_to_remove(account: Str) -> Reply {
  before = (counts(), friend_lists(), every_release())
  refused = remove_account(account)
  expect refused.status() == 409 and refused.text_at("error") == "in_use"
  expect (counts(), friend_lists(), every_release()) == before
  refused
}

// Each release's report, and the statuses of its volunteers.
fn every_release() -> List<(Text, List<Text>)> {
  list = manager().get("/graphs/town/releases")
  List.filled_by(list.int_at("releases.size"), at => {
    path = "/graphs/town/releases/{list.text_at("releases.{at}.feature")}"
    (manager().get(path).body, statuses(path))
  })
}

test "an account can't be removed while it holds a feature or has a thing" {
  with_server(() => {
    remove_a_volunteer()
    load_ann_again_and_widen()
    expect refusal_to_remove("dee").text_at("message") == "That account still holds a feature."
    expect access_of("dee") == "full" and statuses()[0] == "dee in"

    expect make_thing("dee", "lunch").status() == 204 and shrink(0).status() == 200
    expect refusal_to_remove("dee").text_at("message")
      == "That account still has a thing that it made."
    expect access_of("dee") == "read_only"

    expect delete_thing("dee", "lunch").status() == 204
    expect remove_account("dee").status() == 204
    expect counts() == (4, 1) and listed("{polls}/volunteers") == ["eve", "bo"]
  })
}

test "an account can't be removed while it's in a comparison group, until that release is removed" {
  with_server(() => {
    load_graph([("ann", "bo")])
    _ = release("events", 0, nobody_aside, volunteers: ["ann"])
    _ = release("polls", 0, pair_aside)
    expect refusal_to_remove("ann").text_at("message")
      == "That account is in a release's comparison group."
    expect listed("{polls}/comparison") == ["ann", "bo"] and statuses(events) == ["ann waiting"]

    expect manager().delete(polls).status() == 204
    expect remove_account("ann").status() == 204 and statuses(events).is_empty()
  })
}

test "a refused removal names each release where the account is a tester, has a thing or is aside" {
  with_server(() => {
    load_graph([("ann", "bo")])
    _ = release("polls", 0, pair_aside)
    for feature in ["events", "albums"] { _ = release(feature, 2, nobody_aside) }
    _ = release("chat", 0, nobody_aside, volunteers: ["ann"])
    for path in [events, albums] { _ = make_thing("ann", "lunch", path) }
    _ = shrink(0, albums)
    expect refusal_to_remove("ann").body
      == `{"error":"in_use","message":"That account still has a thing that it made.",`
        + `"releases":["albums","events","polls"]}`
    expect refusal_to_remove("bo").json_at("releases") == `["events","polls"]`

    for other in [
      remove_account("nobody"),
      manager().delete(events),
      manager().delete("/graphs/town"),
    ] {
      expect other.status() >= 400 and not other.body.contains(`"releases"`)
    }

    _ = opt_out("bo")
    expect refusal_to_remove("bo").json_at("releases") == `["polls"]`
    expect manager().delete(polls).status() == 204 and remove_account("bo").status() == 204
  })
}

test "the releases that a refused removal names are sorted, and are in the account's own graph" {
  with_server(() => {
    load_graph([("ann", "bo")])
    _ = manager().post("/graphs", trio)
    _ = release("b", 3, Choices { comparison_size: 0 }, graph: "trio")
    for feature in ["a.b", "aa", "a", "Z", "a-b", "9"] { _ = release(feature, 2, nobody_aside) }
    expect refusal_to_remove("ann").json_at("releases") == `["9","Z","a","a-b","a.b","aa"]`
  })
}

test "an opt-out outlasts its account, and can't be ended until that's loaded again" {
  with_server(() => {
    load_five()
    _ = release("polls", 2, nobody_aside, volunteers: ["dee"])
    expect opt_out("dee").body == `{"left":["polls"]}`
    expect remove_account("dee").status() == 204 and counts() == (4, 3)
    expect opt_out("dee").status() == 404 and opt_in("dee").status() == 404

    restart()
    batch = `{"accounts":[{"id":"dee","app_version":"6"}],"friendships":[["cy","dee"]]}`
    expect manager().patch("/graphs/town", batch).status() == 200
    expect manager().get("/graphs/town/accounts").json_at("items.3.opted_out") == "true"
    expect widen(5).status() == 200 and listed("{polls}/audience") == ["ann", "bo", "cy"]
    expect opt_in("dee").status() == 204 and granted(widen(5)) == [["dee"]]
  })
}

test "a tester who opts out can be removed, and those they invited stay as they were" {
  with_server(() => {
    load_five()
    _ = release("polls", 2, nobody_aside, limit: 4, volunteers: ["dee"])
    expect invite("cy", "ann").status() == 201 and opt_out("cy").status() == 200
    expect remove_account("cy").status() == 204
    expect manager().get("{polls}/audience").json_at("items")
      == `[{"account":"ann","cluster":1,"invited_by":"cy"},{"account":"dee","cluster":1}]`

    for name in ["cy", "nobody"] {
      expect invite(name, "bo").text_at("error") == "inviter_not_in"
      for reply in [
        invite("ann", name),
        volunteer(name),
        stand_down(name),
        make_thing(name, "lunch"),
        release("events", 0, nobody_aside, volunteers: [name]),
      ] {
        expect reply.status() == 404
      }
    }
  })
}

test "when a removal races a widening, volunteering and a batch, it's whole or it's refused" {
  with_server(() => {
    load_five()
    _ = release("polls", 0, nobody_aside)
    replies = simulate(only: [], () => tasks.map_index(4, turn => match turn {
      0 => remove_account("dee")
      1 => widen(5)
      2 => volunteer("dee")
      else => manager().patch("/graphs/town", `{"friendships":[["dee","ann"]]}`)
    }))

    is_in = granted(replies[1]).any(cluster => cluster.has("dee"))
    expect replies[0].status() == if is_in { 409 } else { 204 }
    expect listed("{polls}/audience").has("dee") == is_in
    expect listed("{polls}/volunteers").has("dee") == is_in
    expect friend_lists().any(list => list.contains("dee")) == is_in
    expect counts() == if is_in { (5, 5) } else { (4, 3) }
  })
}

test "two friends can be removed at the same time, and each only once" {
  with_server(() => {
    load_five()
    names = ["cy", "ann", "cy"]
    replies = simulate(only: [], () => tasks.map_index(3, at => remove_account(names[at])))
    expect replies.map(reply => reply.status()).sorted() == [204, 204, 404]
    expect counts() == (3, 0) and friend_lists() == ["bo: ", "dee: ", "eve: "]
  })
}

test "whatever fails, a removal happens wholly or not at all, and is kept once it's acknowledged" {
  with_server(() => {
    load_five()
    _ = release("polls", 0, nobody_aside, volunteers: ["cy", "bo"])
    before = (counts(), friend_lists(), statuses())
    reply = simulate(() => remove_account("cy"))
    after = (counts(), friend_lists(), statuses())
    expect after == ((4, 1), ["ann: bo", "bo: ann", "dee: ", "eve: "], ["bo waiting"])
      or (after == before and reply.end is not :status(204))
  })
}

// The query parameter that a write was refused for.
fn unknown_name(reply: Reply) -> Text {
  expect reply.status() == 400 and reply.text_at("error") == "unknown_name"
  reply.text_at("field")
}

test "a shrink with a query parameter is refused, and withdraws nobody" {
  with_server(() => {
    release_to_four_of_ten()
    body = `{"target":2}`
    expect unknown_name(manager().post("{polls}/shrink?preview=true", body)) == "preview"
    expect unknown_name(manager().post("{polls}/shrink?preview", body)) == "preview"
    expect unknown_name(manager().post("{polls}/shrink?limit=3", body)) == "limit"
    expect anonymous().post("{polls}/shrink?preview=true", body).status() == 401
    expect app().post("{polls}/shrink?preview=true", body).status() == 403

    report = manager().get(polls)
    expect ["audience", "target", "limit"].map(field => report.int_at(field)) == [4, 4, 10]
    expect manager().get("{polls}/audience?x=1").status() == 200
    expect shrink(2).int_at("release.audience") == 2
  })
}

test "a removal or a volunteer is refused for a query parameter that its own route doesn't take" {
  with_server(() => {
    release_to_four_of_ten()
    _ = shrink(2)
    testers = listed("{polls}/audience")
    outsider = circle("u", 10).filter(account => not testers.has(account))[0]
    expect unknown_name(remove_account("{outsider}?dry_run=true")) == "dry_run"
    expect counts() == (10, 45)
    expect unknown_name(volunteer("{outsider}?x=1")) == "x" and statuses().is_empty()

    _ = shrink(0)
    expect unknown_name(manager().delete("{polls}?forget_things=true&dry_run=true")) == "dry_run"
    expect manager().get(polls).status() == 200
    expect manager().delete("{polls}?forget_things=true").status() == 204
    expect unknown_name(manager().delete("/graphs/town?forget_things=true")) == "forget_things"
    expect manager().delete("/graphs/town").status() == 204
  })
}

// Each write route's method and pattern, and the query parameter that it takes.
const taken_parameters: List<(Text, Text, Text)> = [
  ("DELETE", "/graphs/:graph", "forget_opt_outs"),
  ("DELETE", "/graphs/:graph/releases/:feature", "forget_things"),
]

// Queries, each with the name of its first parameter.
const stray_queries: List<(Text, Text)> = [
  ("dry_run=true", "dry_run"),
  ("x", "x"),
  ("&x=", "x"),
  ("a%20b+c=%zz", "a b c"),
  ("target=2&target=2", "target"),
  ("graph=town", "graph"),
  ("forget_things=true", "forget_things"),
  ("Forget_things=true", "Forget_things"),
  ("forget_opt_outs=true", "forget_opt_outs"),
]

// This asks the server for its routes, so it covers those that are added later.
test "no write goes ahead with a query parameter that its route doesn't take" {
  with_server(() => {
    load_five()
    _ = release("polls", 2, nobody_aside, limit: 5, volunteers: ["dee"])
    before = scenarios.stored_rows()
    writes = scenarios.served_routes().filter(((method, _)) => method != "GET")
    expect writes.size >= 17
    for (method, pattern) in writes {
      named = pattern.replace(":graph", "town").replace(":feature", "polls")
      path = scenarios.fill_in_path(named, ["dee"])[0]
      is_for_app = app().call(method, path.replace("town", "nowhere"), "").status() != 403
      for (query, name) in stray_queries {
        if taken_parameters.has((method, pattern, name)) { continue }
        target = "{path}?{query}"
        expect unknown_name(manager().call(method, target, "")) == name
        expect anonymous().call(method, target, "").status() == 401
        expect app().call(method, target, "").status() == if is_for_app { 400 } else { 403 }
      }

      expect manager().call(method, "{path}?=1", "").text_at("error") == "unknown_name"
    }

    expect scenarios.stored_rows() == before
  })
}

fn set_up_graph(name: Str) {
  made_up = `"made_up":{"accounts":12,"seed":1,"app_versions":["1","2"]}`
  supplied = `"accounts":[{"id":"ann","app_version":"1"},{"id":"bo","app_version":"2"}],`
    + `"friendships":[["ann","bo"],["ann","user-1"]]`
  ended = `"ended_friendships":[["ann","user-1"],["bo","user-1"]]`
  _ = manager().post("/graphs", "\{{made_up},{supplied},\"name\":\"{name}\"}")
  _ = manager().patch("/graphs/{name}", "\{{supplied},{ended}}")
}

// Managers share everything, so this only has to make each route work, and list what an app can't
// do.
fn set_up_customer(name: Str) -> Customer {
  set_up_graph(name)
  graph = "/graphs/{name}"
  trial = "{graph}/releases/polls"
  _ = mark("polls", "events", name)
  choices = Choices {
    min_app_version: Version { major: 1 },
    cluster_size: 2,
    comparison_size: 2,
    seed: 1,
  }

  _ = release("polls", 2, choices, limit: 12, volunteers: ["user-2", "user-4"], graph: name)
  _ = release("events", 0, Choices { comparison_size: 0 }, graph: name)
  _ = manager().delete("{graph}/releases/events?forget_things=true")
  _ = release("events", 0, Choices { comparison_size: 0 }, graph: name)
  _ = manager().get("{trial}/comparison")
  for account in ["user-3", "ann", "bo"] { _ = volunteer(account, trial) }
  _ = stand_down("ann", trial)
  _ = widen(4, trial)
  testers = listed("{trial}/audience")
  for tester in testers { _ = make_thing(tester, "lunch", trial) }
  _ = shrink(2, trial, limit: 6)
  inviter = listed("{trial}/audience")[0]
  for guest in testers { _ = invite(inviter, guest, trial) }

  for account in ["user-4", "bo"] { _ = opt_out(account, name) }
  _ = opt_in("user-4", name)

  typo = `{"accounts":[{"id":"typo","app_version":"2"}],"friendships":[["typo","ann"]]}`
  _ = manager().patch(graph, typo)
  _ = manager().delete("{graph}/accounts/typo")

  set_up_graph("{name}-old")
  _ = opt_out("ann", "{name}-old")
  _ = manager().delete("{graph}-old?forget_opt_outs=true")

  app_routes = [
    "/graphs/:graph/accounts/:account/opt-out",
    "/graphs/:graph/releases/:feature/accounts/*",
    "/graphs/:graph/releases/:feature/invitations",
    "/graphs/:graph/releases/:feature/volunteers/:account",
  ].join(" ")
  Customer { people: [manager(), app()], refused: [(app(), "/graphs/* except {app_routes}")] }
}

test "a stranger can use no route, and an app only its own" {
  set_time_limit(5m)
  access_test.run(with_server, set_up_customer, [:shared("/*")])
}

// This sends thousands of generated requests, and fails if one breaks a rule, panics or gets a 500.
test "no sequence of requests breaks a rule" (seed: request_search.Seed) {
  set_time_limit(5m)
  request_search.run(with_server, seed, set_up_customer)
}
