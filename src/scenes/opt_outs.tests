// Opting out of early access, and back in.
import tasks
import server/scenarios
import ../main { with_server }
import ../version { Version }
import ./requests {
  access_of, albums, app, Choices, counts, events, granted, invite, listed, load_graph, make_thing,
  manager, new_app, nobody_aside, opt_in, opt_out, pair_aside, polls, release, remove_account,
  restart, set_apps, shrink, statuses, volunteer, widen,
}
import ./samples { load_five, load_triangles, trio }

with scenarios

// The a's and the b's have polls and events. Then a1 makes a poll, and opts out.
fn opt_out_of_two() {
  load_triangles()
  for feature in ["polls", "events"] {
    _ = release(feature, 6, nobody_aside, volunteers: ["a1", "b1"])
  }

  expect make_thing("a1", "lunch").status() == 204
  reply = opt_out("a1")
  expect reply.status() == 200 and reply.body == `{"left":["events","polls"]}`
}

test "someone who opts out leaves every audience and list alone, and can read what they made" {
  with_server(() => {
    opt_out_of_two()
    expect opt_out("a1").body == `{"left":[]}`
    expect opt_out("nobody").status() == 404 and opt_in("nobody").status() == 404
    for path in [polls, events] {
      report = manager().get(path)
      expect ["audience", "target", "limit"].map(field => report.int_at(field)) == [5, 6, 6]
      expect report.json_at("friendships") == `{"inside":4,"crossing":2,"crossing_to_comparison":0}`
      expect statuses(path) == ["b1 in"]
      expect app().get("{path}/accounts/a2").int_at("cluster") == 1
      expect app().get("{path}/accounts/b2").int_at("cluster") == 2
    }

    expect access_of("a1") == "read_only"
    expect access_of("a1", events) == "none"
  })
}

test "a cluster stays when the friend who held it together opts out, and still leaves together" {
  with_server(() => {
    load_graph([("ann", "bo"), ("bo", "cy")])
    _ = release("polls", 2, nobody_aside, limit: 3, volunteers: ["ann"])
    expect listed("{polls}/audience") == ["ann", "bo"]
    expect invite("bo", "cy").status() == 201
    expect opt_out("bo").body == `{"left":["polls"]}`
    for account in ["ann", "cy"] {
      shown = app().get("{polls}/accounts/{account}")
      expect shown.text_at("access") == "full" and shown.int_at("cluster") == 1
    }

    expect manager().get(polls).json_at("friendships")
      == `{"inside":0,"crossing":2,"crossing_to_comparison":0}`
    expect shrink(1).json_at("withdrawn") == `[{"cluster":1,"accounts":["ann","cy"]}]`
  })
}

test "someone who opts out stays in a comparison group, but joins no new one" {
  with_server(() => {
    load_graph([("ann", "bo")])
    _ = release("polls", 0, pair_aside)
    expect opt_out("ann").body == `{"left":[]}`
    expect listed("{polls}/comparison") == ["ann", "bo"]

    choices = Choices { min_app_version: new_app }
    refused = release("events", 0, choices)
    expect refused.status() == 409 and refused.text_at("error") == "no_comparison_group"
    _ = opt_in("ann")
    expect release("events", 0, choices).status() == 201
  })
}

test "an invitation is refused as opted out after the inviter is checked, and before the guest is" {
  with_server(() => {
    load_graph([("ann", "bo"), ("bo", "cy"), ("cy", "di")])
    _ = release("polls", 2, pair_aside, volunteers: ["ann", "bo"])
    expect opt_out("cy").body == `{"left":[]}`
    set_apps(["cy"], Version { major: 1 })
    expect invite("di", "cy").text_at("error") == "inviter_not_in"
    expect invite("ann", "cy").text_at("error") == "not_friends"
    expect invite("bo", "cy").text_at("error") == "opted_out"
  })
}

test "an opt-out keeps someone out through a batch and a restart, until they opt back in" {
  with_server(() => {
    opt_out_of_two()
    for refused in [
      invite("a2", "a1"),
      volunteer("a1"),
      release("albums", 6, nobody_aside, volunteers: ["b1", "a1"]),
    ] {
      expect refused.status() == 409 and refused.text_at("error") == "opted_out"
    }

    expect manager().get(albums).status() == 404
    expect widen(14).int_at("release.audience") == 11

    set_apps(["a1"], Version { major: 6 })
    restart()
    expect manager().get("/graphs/town/accounts").json_at("items.0")
      == `{"id":"a1","app_version":"6.0.0","friends":["a2","a3"],"opted_out":true}`
    expect granted(widen(14)).is_empty()

    expect opt_in("a1").status() == 204 and opt_in("a1").status() == 404
    expect access_of("a1") == "read_only" and statuses() == ["b1 in"]
    invited = invite("a2", "a1")
    expect invited.status() == 201 and invited.int_at("cluster") == 1
  })
}

test "an opt-out outlasts its account, and can't be ended until that's loaded again" {
  with_server(() => {
    load_five()
    _ = release("polls", 2, nobody_aside, volunteers: ["dee"])
    expect opt_out("dee").body == `{"left":["polls"]}`
    expect remove_account("dee").status() == 204 and counts() == (4, 3)
    expect opt_out("dee").status() == 404 and opt_in("dee").status() == 404

    restart()
    batch = `{"accounts":[{"id":"dee","app_version":"6"}],"friendships":[["cy","dee"]]}`
    expect manager().patch("/graphs/town", batch).status() == 200
    expect manager().get("/graphs/town/accounts").json_at("items.3.opted_out") == "true"
    expect widen(5).status() == 200 and listed("{polls}/audience") == ["ann", "bo", "cy"]
    expect opt_in("dee").status() == 204 and granted(widen(5)) == [["dee"]]
  })
}

test "an opt-out is for one graph, and ends when that's removed" {
  with_server(() => {
    load_graph([("ann", "bo")])
    _ = manager().post("/graphs", trio)
    _ = release("polls", 3, Choices { comparison_size: 0 }, graph: "trio")
    expect opt_out("ann").body == `{"left":[]}`
    expect listed("/graphs/trio/releases/polls/audience") == ["ann", "bo", "cy"]
    expect manager().get("/graphs/trio/accounts").json_at("items.0.opted_out") == "false"

    expect manager().delete("/graphs/town?forget_opt_outs=true").status() == 204
    expect opt_out("ann").status() == 404
    load_graph([("ann", "bo")])
    expect release("polls", 2, nobody_aside, volunteers: ["ann"]).int_at("audience") == 2
  })
}

test "an opt-out wins a race with a widening, an invitation and volunteering" {
  with_server(() => {
    load_triangles()
    _ = release("polls", 2, nobody_aside, limit: 14, volunteers: ["a1"])
    guest = if access_of("a2") == "full" { "a3" } else { "a2" }
    replies = simulate(only: [], () => tasks.map_index(4, turn => match turn {
      0 => opt_out(guest)
      1 => widen(14)
      2 => invite("a1", guest)
      else => volunteer(guest)
    }))

    was_let_in =
      replies[2].status() == 201 or granted(replies[1]).any(cluster => cluster.has(guest))
    expect replies[0].json_at("left") == if was_let_in { `["polls"]` } else { "[]" }
    expect replies[3].status() == 204 or replies[3].text_at("error") == "opted_out"
    expect access_of(guest) == "none" and statuses() == ["a1 in"]
    expect manager().get(polls).int_at("audience") == 11
  })
}

test "whatever fails, an opt-out happens wholly or not at all, and is kept once it's acknowledged" {
  with_server(() => {
    load_triangles()
    for feature in ["polls", "events"] { _ = release(feature, 3, nobody_aside, volunteers: ["a1"]) }
    reply = simulate(() => opt_out("a1"))
    is_out = manager().get("/graphs/town/accounts").json_at("items.0.opted_out") == "true"
    expect is_out or reply.end is not :status(200)
    for path in [polls, events] {
      expect listed("{path}/audience").has("a1") == not is_out
      expect statuses(path).is_empty() == is_out
    }
  })
}
