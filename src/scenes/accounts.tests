// Removing an account from a graph.
import json
import tasks
import server/scenarios { Reply }
import ../main { with_server }
import ./requests {
  access_of, albums, app, Choices, counts, delete_thing, events, granted, invite, listed,
  load_graph, make_thing, manager, new_app, nobody_aside, opt_out, pair_aside, polls, release,
  remove_account, restart, set_apps, shrink, stand_down, statuses, volunteer, widen,
}
import ./samples { load_five, trio }

with scenarios

// Each account and its friends, as in "ann: bo cy".
fn friend_lists(name: Str = "town") -> List<Text> {
  page = manager().get("/graphs/{name}/accounts")
  List.filled_by(page.int_at("items.size"), at => {
    friends = json.decode<List<Text>>(page.json_at("items.{at}.friends"))
    "{page.text_at("items.{at}.id")}: {friends.join(" ")}"
  })
}

// Each release's report, and the statuses of its volunteers.
fn every_release() -> List<(Text, List<Text>)> {
  list = manager().get("/graphs/town/releases")
  List.filled_by(list.int_at("releases.size"), at => {
    path = "/graphs/town/releases/{list.text_at("releases.{at}.feature")}"
    (manager().get(path).body, statuses(path))
  })
}

// Tries to remove an account that's in use, and expects a refusal that changes nothing.
fn refusal_to_remove(account: Str) -> Reply {
  before = (counts(), friend_lists(), every_release())
  refused = remove_account(account)
  expect refused.status() == 409 and refused.text_at("error") == "in_use"
  expect (counts(), friend_lists(), every_release()) == before
  refused
}

// Cy and Dee have polls. Ann, who had volunteered for it, is then removed.
fn remove_a_volunteer() {
  load_five()
  choices = Choices { ..nobody_aside, seed: each(0..4) }
  made = release("polls", 2, choices, volunteers: ["dee", "ann", "eve", "bo"])
  expect made.json_at("friendships") == `{"inside":1,"crossing":2,"crossing_to_comparison":0}`
  expect listed("{polls}/audience") == ["cy", "dee"]
  expect remove_account("ann").status() == 204
}

fn load_ann_again_and_widen() {
  set_apps(["ann"], new_app)
  expect access_of("ann") == "none" and listed("{polls}/volunteers") == ["dee", "eve", "bo"]
  expect granted(widen(5)) == [["bo"]]
}

test "a removed account is gone from the graph and from its friends' lists, even after a restart" {
  with_server(() => {
    load_five()
    expect remove_account("dee").status() == 204 and remove_account("dee").status() == 404
    expect counts() == (4, 3)
    expect friend_lists() == ["ann: bo cy", "bo: ann cy", "cy: ann bo", "eve: "]
    expect remove_account("eve").status() == 204 and counts() == (3, 3)

    restart()
    expect counts() == (3, 3) and friend_lists() == ["ann: bo cy", "bo: ann cy", "cy: ann bo"]
  })
}

test "a batch can't name a removed account unless it loads it again, with no old friendship" {
  with_server(() => {
    load_five()
    expect remove_account("cy").status() == 204
    expect manager().patch("/graphs/town", `{"friendships":[["cy","ann"]]}`).status() == 400
    expect counts() == (4, 1) and friend_lists() == ["ann: bo", "bo: ann", "dee: ", "eve: "]

    batch = `{"accounts":[{"id":"cy","app_version":"6.0"}],"friendships":[["cy","dee"]]}`
    expect manager().patch("/graphs/town", batch).status() == 200
    expect counts() == (5, 2)
    expect friend_lists() == ["ann: bo", "bo: ann", "cy: dee", "dee: cy", "eve: "]
  })
}

test "only a manager removes an account, and only from the graph that's named" {
  with_server(() => {
    for name in ["town", "other"] {
      load_five(name)
      expect release("polls", 0, nobody_aside, volunteers: ["bo"], graph: name).status() == 201
    }

    before = friend_lists()
    expect app().delete("/graphs/town/accounts/bo").status() == 403
    expect manager().delete("/graphs/nowhere/accounts/bo").status() == 404
    expect counts() == (5, 4) and friend_lists() == before

    expect remove_account("bo").status() == 204
    expect counts() == (4, 2) and statuses().is_empty()
    expect counts("other") == (5, 4) and friend_lists("other") == before
    expect statuses("/graphs/other/releases/polls") == ["bo waiting"]
  })
}

test "a removed account leaves the volunteers and a release's counts, and is then unknown" {
  with_server(() => {
    remove_a_volunteer()
    report = manager().get(polls)
    expect ["audience", "target", "limit"].map(field => report.int_at(field)) == [2, 2, 2]
    expect listed("{polls}/audience") == ["cy", "dee"]
    expect report.json_at("friendships") == `{"inside":1,"crossing":1,"crossing_to_comparison":0}`
    expect statuses() == ["dee in", "eve no_friend", "bo waiting"]
    for reply in [app().get("{polls}/accounts/ann"), volunteer("ann"), invite("cy", "ann")] {
      expect reply.status() == 404
    }
  })
}

test "an account that's loaded again doesn't get its place in a list back" {
  with_server(() => {
    remove_a_volunteer()
    load_ann_again_and_widen()
  })
}

test "a tester who opts out can be removed, and those they invited stay as they were" {
  with_server(() => {
    load_five()
    _ = release("polls", 2, nobody_aside, limit: 4, volunteers: ["dee"])
    expect invite("cy", "ann").status() == 201 and opt_out("cy").status() == 200
    expect remove_account("cy").status() == 204
    expect manager().get("{polls}/audience").json_at("items")
      == `[{"account":"ann","cluster":1,"invited_by":"cy"},{"account":"dee","cluster":1}]`

    for name in ["cy", "nobody"] {
      expect invite(name, "bo").text_at("error") == "inviter_not_in"
      for reply in [
        invite("ann", name),
        volunteer(name),
        stand_down(name),
        make_thing(name, "lunch"),
        release("events", 0, nobody_aside, volunteers: [name]),
      ] {
        expect reply.status() == 404
      }
    }
  })
}

test "an account can't be removed while it holds a feature or has a thing" {
  with_server(() => {
    remove_a_volunteer()
    load_ann_again_and_widen()
    expect refusal_to_remove("dee").text_at("message") == "That account still holds a feature."
    expect access_of("dee") == "full" and statuses()[0] == "dee in"

    expect make_thing("dee", "lunch").status() == 204 and shrink(0).status() == 200
    expect refusal_to_remove("dee").text_at("message")
      == "That account still has a thing that it made."
    expect access_of("dee") == "read_only"

    expect delete_thing("dee", "lunch").status() == 204
    expect remove_account("dee").status() == 204
    expect counts() == (4, 1) and listed("{polls}/volunteers") == ["eve", "bo"]
  })
}

test "an account can't be removed while it's in a comparison group, until that release is removed" {
  with_server(() => {
    load_graph([("ann", "bo")])
    _ = release("events", 0, nobody_aside, volunteers: ["ann"])
    _ = release("polls", 0, pair_aside)
    expect refusal_to_remove("ann").text_at("message")
      == "That account is in a release's comparison group."
    expect listed("{polls}/comparison") == ["ann", "bo"] and statuses(events) == ["ann waiting"]

    expect manager().delete(polls).status() == 204
    expect remove_account("ann").status() == 204 and statuses(events).is_empty()
  })
}

test "a refused removal names each release where the account is a tester, has a thing or is aside" {
  with_server(() => {
    load_graph([("ann", "bo")])
    _ = release("polls", 0, pair_aside)
    for feature in ["events", "albums"] { _ = release(feature, 2, nobody_aside) }
    _ = release("chat", 0, nobody_aside, volunteers: ["ann"])
    for path in [events, albums] { _ = make_thing("ann", "lunch", path) }
    _ = shrink(0, albums)
    expect refusal_to_remove("ann").body
      == `{"error":"in_use","message":"That account still has a thing that it made.",`
        + `"releases":["albums","events","polls"]}`
    expect refusal_to_remove("bo").json_at("releases") == `["events","polls"]`

    for other in [
      remove_account("nobody"),
      manager().delete(events),
      manager().delete("/graphs/town"),
    ] {
      expect other.status() >= 400 and not other.body.contains(`"releases"`)
    }

    _ = opt_out("bo")
    expect refusal_to_remove("bo").json_at("releases") == `["polls"]`
    expect manager().delete(polls).status() == 204 and remove_account("bo").status() == 204
  })
}

test "the releases that a refused removal names are sorted, and are in the account's own graph" {
  with_server(() => {
    load_graph([("ann", "bo")])
    _ = manager().post("/graphs", trio)
    _ = release("b", 3, Choices { comparison_size: 0 }, graph: "trio")
    for feature in ["a.b", "aa", "a", "Z", "a-b", "9"] { _ = release(feature, 2, nobody_aside) }
    expect refusal_to_remove("ann").json_at("releases") == `["9","Z","a","a-b","a.b","aa"]`
  })
}

test "when a removal races a widening, volunteering and a batch, it's whole or it's refused" {
  with_server(() => {
    load_five()
    _ = release("polls", 0, nobody_aside)
    replies = simulate(only: [], () => tasks.map_index(4, turn => match turn {
      0 => remove_account("dee")
      1 => widen(5)
      2 => volunteer("dee")
      else => manager().patch("/graphs/town", `{"friendships":[["dee","ann"]]}`)
    }))

    is_in = granted(replies[1]).any(cluster => cluster.has("dee"))
    expect replies[0].status() == if is_in { 409 } else { 204 }
    expect listed("{polls}/audience").has("dee") == is_in
    expect listed("{polls}/volunteers").has("dee") == is_in
    expect friend_lists().any(list => list.contains("dee")) == is_in
    expect counts() == if is_in { (5, 5) } else { (4, 3) }
  })
}

test "two friends can be removed at the same time, and each only once" {
  with_server(() => {
    load_five()
    names = ["cy", "ann", "cy"]
    replies = simulate(only: [], () => tasks.map_index(3, at => remove_account(names[at])))
    expect replies.map(reply => reply.status()).sorted() == [204, 204, 404]
    expect counts() == (3, 0) and friend_lists() == ["bo: ", "dee: ", "eve: "]
  })
}

test "whatever fails, a removal happens wholly or not at all, and is kept once it's acknowledged" {
  with_server(() => {
    load_five()
    _ = release("polls", 0, nobody_aside, volunteers: ["cy", "bo"])
    before = (counts(), friend_lists(), statuses())
    reply = simulate(() => remove_account("cy"))
    after = (counts(), friend_lists(), statuses())
    expect after == ((4, 1), ["ann: bo", "bo: ann", "dee: ", "eve: "], ["bo waiting"])
      or (after == before and reply.end is not :status(204))
  })
}
