// A release's list of volunteers, and how it decides where clusters start.
import tasks
import server/scenarios
import ../main { with_server }
import ../version { Version }
import ./requests {
  app, Choices, events, granted, listed, load_graph, manager, mark, new_app, nobody_aside, polls,
  release, restart, set_apps, shrink, stand_down, statuses, unmark, volunteer, widen,
}
import ./samples { load_triangles }

with scenarios

fn release_to_nine_volunteers() {
  load_triangles()
  named = ["solo", "old", "c2", "a1", "c1", "b3", "a2", "b1", "c2"]
  choices = Choices { min_app_version: new_app, comparison_size: 3, seed: each(0..4) }
  expect release("polls", 3, choices, volunteers: named).status() == 201
}

test "volunteers are listed in the order that they came, until their release is removed" {
  with_server(() => {
    load_triangles()
    expect volunteer("a1").status() == 404
    for feature in ["polls", "events"] { _ = release(feature, 0, nobody_aside) }
    for account in ["solo", "c2", "old", "a1", "c2"] { expect volunteer(account).status() == 204 }
    expect volunteer("b1", events).status() == 204
    expect volunteer("nobody").status() == 404 and stand_down("nobody").status() == 404
    expect stand_down("solo").status() == 204 and stand_down("solo").status() == 404

    restart()
    _ = volunteer("solo")
    expect statuses(polls, each(1, 3, 100))
      == ["c2 waiting", "old app_too_old", "a1 waiting", "solo no_friend"]
    expect app().get("{polls}/volunteers").status() == 403

    expect manager().delete(polls).status() == 204
    expect manager().get("{polls}/volunteers").status() == 404
    _ = release("polls", 0, nobody_aside)
    expect statuses().is_empty() and statuses(events) == ["b1 waiting"]
  })
}

test "a volunteer's status is the first that applies" {
  with_server(() => {
    load_graph([("ann", "bo")])
    _ = release("events", 2, nobody_aside)
    _ = release("polls", 0, Choices { min_app_version: new_app })
    _ = mark("polls", "events")
    _ = volunteer("ann")
    _ = volunteer("ann", events)
    set_apps(["ann"], Version { major: 1 })
    expect statuses() == ["ann in_comparison_group"] and statuses(events) == ["ann in"]

    _ = manager().delete(polls)
    _ = release("polls", 0, nobody_aside)
    _ = volunteer("ann")
    expect statuses() == ["ann app_too_old"]
    set_apps(["ann"], Version { major: 6 })
    expect statuses() == ["ann in_clashing_trial"]
    _ = unmark("polls", "events")
    expect statuses() == ["ann waiting"]
    set_apps(["bo"], Version { major: 1 })
    expect statuses() == ["ann no_friend"]
  })
}

test "those who volunteer at the same time each get one place, after those who were there" {
  with_server(() => {
    load_triangles()
    _ = release("polls", 0, nobody_aside, volunteers: ["d1"])
    accounts = ["a1", "b1", "a1"]
    replies = simulate(only: [], () => tasks.map_index(3, at => volunteer(accounts[at])))
    expect replies.all(reply => reply.status() == 204)
    queue = listed("{polls}/volunteers")
    expect queue == ["d1", "a1", "b1"] or queue == ["d1", "b1", "a1"]
  })
}

test "a new release can name 500 volunteers, who have to be accounts of the graph" {
  with_server(() => {
    load_triangles()
    unknown = release("polls", 3, nobody_aside, volunteers: ["a1", "nobody"])
    expect unknown.status() == 404 and unknown.text_at("field") == "volunteers[1]"
    expect release("polls", 3, nobody_aside, volunteers: ["a1"; 501]).status() == 400
    expect release("polls", 3, nobody_aside, volunteers: ["a".repeat(64)[..]; 2_000]).status()
      == 400
    expect manager().get("/graphs/town/releases").body == `{"releases":[]}`
    expect release("polls", 3, nobody_aside, volunteers: ["a1"; 500]).status() == 201
      and statuses() == ["a1 in"]
  })
}

test "a new release starts from its volunteers, and sets none of them aside" {
  with_server(() => {
    release_to_nine_volunteers()
    expect listed("{polls}/comparison") == ["d1", "d2", "d3"]
    expect listed("{polls}/audience") == ["c1", "c2", "c3"]
    expect statuses() == statuses(polls, 3)
    expect statuses().join(", ")
      == "solo no_friend, old app_too_old, c2 in, a1 waiting, c1 in, b3 waiting, a2 waiting, b1 waiting"
  })
}

test "a widening starts from the earliest volunteers, who bring their friends" {
  with_server(() => {
    load_triangles()
    _ = release("polls", 0, nobody_aside)
    for account in ["old", "solo", "d2", "d1", "b3"] { _ = volunteer(account) }
    expect manager().get(polls).int_at("audience") == 0
    expect granted(widen(6)) == [["d1", "d2", "d3"], ["b1", "b2", "b3"]]
    expect statuses() == ["old app_too_old", "solo no_friend", "d2 in", "d1 in", "b3 in"]
  })
}

test "volunteers keep their places through a widening and a shrink" {
  with_server(() => {
    release_to_nine_volunteers()
    expect volunteer("d1").status() == 204
    expect stand_down("a1").status() == 204 and stand_down("a1").status() == 404
    expect volunteer("a1").status() == 204 and volunteer("b3").status() == 204
    expect manager().get(polls).int_at("audience") == 3
    expect statuses().last_items(5).join(", ")
      == "b3 waiting, a2 waiting, b1 waiting, d1 in_comparison_group, a1 waiting"

    preview = manager().get("{polls}/widen/preview?target=6")
    expect widen(6).body == preview.body and granted(preview) == [["b1", "b2", "b3"]]
    expect granted(widen(7)).is_empty()
    expect granted(widen(9)) == [["a1", "a2", "a3"]]
    expect shrink(3).status() == 200
    expect granted(widen(6)) == [["b1", "b2", "b3"]]
  })
}

test "a volunteer comes before the rest of a circle, unless there's no room for their friend" {
  with_server(() => {
    load_triangles()
    _ = release("polls", 2, Choices { ..nobody_aside, seed: each(0..4) }, volunteers: ["a1"])
    first = listed("{polls}/audience")
    expect first == ["a1", "a2"] or first == ["a1", "a3"]

    _ = volunteer("b1")
    expect granted(widen(5)) == [["b1", "b2", "b3"]]
    _ = volunteer("c1")
    expect granted(widen(6)) == [[if first.has("a2") { "a3" } else { "a2" }]]
    expect statuses() == ["a1 in", "b1 in", "c1 waiting"]
    expect stand_down("b1").status() == 204 and manager().get(polls).int_at("audience") == 6
  })
}

test "volunteering gets nobody into an incompatible trial" {
  with_server(() => {
    load_triangles()
    _ = mark("polls", "events")
    _ = release("events", 3, nobody_aside, volunteers: ["a1"])
    _ = release("polls", 3, nobody_aside, volunteers: ["a1", "b1"])
    expect listed("{polls}/audience") == ["b1", "b2", "b3"]
    expect statuses() == ["a1 in_clashing_trial", "b1 in"]

    _ = shrink(0)
    expect manager().delete(polls).status() == 204
    expect release("polls", 3, nobody_aside).status() == 201
    expect statuses().is_empty()
  })
}
