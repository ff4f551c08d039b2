// Marking features as incompatible, before or after they are released.
import tasks
import server/scenarios
import ../main { with_server }
import ../version { Version }
import ./requests {
  circle_aside, events, invite, listed, load_graph, make_thing, manager, mark, nobody_aside,
  pair_aside, polls, release, set_apps, shrink, unmark, widen,
}
import ./samples { load_circles }

with scenarios

// A release's `comparison_with_incompatible`, and the `holds_incompatible` of each in that group.
fn spoiled(path: Str) -> (Int, List<Text>) {
  group = manager().get("{path}/comparison")
  (
    manager().get(path).int_at("comparison_with_incompatible"),
    List.filled_by(
      group.int_at("items.size"),
      at => group.json_at("items.{at}.holds_incompatible"),
    ),
  )
}

// Ann and Bo test events and albums, and are the comparison group of polls. The marks come last.
fn mark_late() {
  load_graph([("ann", "bo")])
  _ = release("events", 2, nobody_aside)
  _ = release("albums", 2, nobody_aside)
  made = release("polls", 0, pair_aside)
  expect made.int_at("comparison_with_incompatible") == 0 and spoiled(polls) == (0, ["[]", "[]"])
  for other in ["events", "albums"] { expect mark("polls", other).status() == 204 }
}

test "a release keeps clear of an incompatible one's audience and comparison group" {
  with_server(() => {
    load_circles()
    expect mark("polls", "events").status() == 204
    _ = release("polls", 4, circle_aside)
    expect release("events", 20, circle_aside).json_at("incompatible_with") == `["polls"]`
    expect widen(20).int_at("release.audience") == 4

    groups = ["{polls}/audience", "{polls}/comparison", "{events}/audience", "{events}/comparison"]
    expect Set.of(groups.flat_map(group => listed(group))).size == 16

    expect unmark("polls", "events").status() == 204
    expect widen(20).int_at("release.audience") == 12
  })
}

test "two features can't be marked incompatible while someone holds both" {
  with_server(() => {
    load_circles()
    _ = release("polls", 12, circle_aside)
    _ = release("events", 4, circle_aside)
    expect mark("polls", "events").text_at("error") == "held_together"
    expect mark("polls", "polls").status() == 400

    _ = shrink(0, events)
    expect mark("polls", "events").status() == 204
  })
}

test "a mark outlasts its releases, but not its graph" {
  with_server(() => {
    load_circles()
    _ = mark("polls", "events")
    _ = release("polls", 0, circle_aside)
    _ = manager().delete(polls)
    expect manager().get("/graphs/town/incompatible").body == `{"pairs":[["events","polls"]]}`

    _ = manager().delete("/graphs/town")
    load_circles()
    expect manager().get("/graphs/town/incompatible").body == `{"pairs":[]}`
  })
}

test "a feature can have 20 marks, and dropping one makes room for another" {
  with_server(() => {
    load_graph([("ann", "bo")])
    for n in 0..20 { expect mark("polls", "f{n}").status() == 204 }
    refused = mark("chat", "polls")
    expect refused.status() == 409 and refused.text_at("error") == "over_quota"

    expect unmark("f0", "polls").status() == 204 and unmark("polls", "f0").status() == 404
    expect mark("chat", "polls").status() == 204
    expect manager().get("/graphs/town/incompatible").int_at("pairs.size") == 20
    expect manager().get("/graphs/nowhere/incompatible").status() == 404
  })
}

test "a late mark shows who in the comparison group holds an incompatible feature" {
  with_server(() => {
    mark_late()
    expect spoiled(polls) == (2, [`["albums","events"]`, `["albums","events"]`])
    expect spoiled(events) == (0, [])
    expect manager().get("{events}/audience").json_at("items.0") == `{"account":"ann","cluster":1}`

    for reply in [
      manager().get("{polls}/widen/preview?target=2"),
      manager().get("{polls}/shrink/preview?target=0"),
      widen(2),
      shrink(0),
    ] {
      expect reply.int_at("release.comparison_with_incompatible") == 2
    }
  })
}

test "holds_incompatible goes by today's marks and audiences, and not by read-only access" {
  with_server(() => {
    mark_late()
    expect make_thing("ann", "party", events).status() == 204
    expect shrink(0, events).int_at("release.read_only_accounts") == 1
    expect spoiled(polls) == (2, [`["albums"]`, `["albums"]`])
    expect widen(2, events).json_at("granted") == "[]"
    expect unmark("polls", "albums").status() == 204
    expect spoiled(polls) == (0, ["[]", "[]"])
  })
}

test "being in another release's comparison group doesn't count as holding its feature" {
  with_server(() => {
    load_graph([("ann", "bo")])
    _ = release("polls", 0)
    _ = release("events", 0)
    expect mark("polls", "events").status() == 204
    expect spoiled(each(polls, events)) == (0, ["[]", "[]"])
  })
}

test "after a late mark, nobody in one comparison group is newly given the other feature" {
  with_server(() => {
    load_graph([("ann", "bo")])
    _ = release("polls", 0, pair_aside)
    _ = release("events", 2, nobody_aside, limit: 9)
    expect mark("polls", "events").status() == 204

    // Ann and Bo lose events, and Cy and Di get it.
    _ = shrink(0, events, limit: 9)
    set_apps(["cy", "di"], Version { major: 6 })
    _ = manager().patch("/graphs/town", `{"friendships":[["ann","cy"],["cy","di"]]}`)
    expect widen(4, events).status() == 200 and listed("{events}/audience") == ["cy", "di"]
    expect invite("cy", "ann", events).text_at("error") == "in_clashing_trial"

    _ = unmark("polls", "events")
    expect invite("cy", "ann", events).status() == 201
  })
}

test "when two releases widen while they're marked incompatible, nobody gets both" {
  with_server(() => {
    load_circles()
    _ = release("polls", 0, circle_aside)
    _ = release("events", 0, circle_aside)
    replies = simulate(only: [], () => tasks.map_index(3, turn => match turn {
      0 => widen(8)
      1 => widen(8, events)
      else => mark("polls", "events")
    }))

    expect replies[0].status() == 200 and replies[1].status() == 200
    overlap = Set.of(listed("{polls}/audience")).has_any(Set.of(listed("{events}/audience")))
    expect replies[2].status() == if overlap { 409 } else { 204 }
  })
}
