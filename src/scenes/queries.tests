// Writes with a query parameter that their route doesn't take.
import server/scenarios { anonymous }
import ../main { with_server }
import ./requests {
  app, counts, listed, manager, nobody_aside, polls, release, remove_account, shrink, statuses,
  unknown_name, volunteer,
}
import ./samples { circle, load_five, release_to_four_of_ten }

with scenarios

// Each write route's method and pattern, and the query parameter that it takes.
const taken_parameters: List<(Text, Text, Text)> = [
  ("DELETE", "/graphs/:graph", "forget_opt_outs"),
  ("DELETE", "/graphs/:graph/releases/:feature", "forget_things"),
]

// Queries, each with the name of its first parameter.
const stray_queries: List<(Text, Text)> = [
  ("dry_run=true", "dry_run"),
  ("x", "x"),
  ("&x=", "x"),
  ("a%20b+c=%zz", "a b c"),
  ("target=2&target=2", "target"),
  ("graph=town", "graph"),
  ("forget_things=true", "forget_things"),
  ("Forget_things=true", "Forget_things"),
  ("forget_opt_outs=true", "forget_opt_outs"),
]

test "a shrink with a query parameter is refused, and withdraws nobody" {
  with_server(() => {
    release_to_four_of_ten()
    body = `{"target":2}`
    expect unknown_name(manager().post("{polls}/shrink?preview=true", body)) == "preview"
    expect unknown_name(manager().post("{polls}/shrink?preview", body)) == "preview"
    expect unknown_name(manager().post("{polls}/shrink?limit=3", body)) == "limit"
    expect anonymous().post("{polls}/shrink?preview=true", body).status() == 401
    expect app().post("{polls}/shrink?preview=true", body).status() == 403

    report = manager().get(polls)
    expect ["audience", "target", "limit"].map(field => report.int_at(field)) == [4, 4, 10]
    expect manager().get("{polls}/audience?x=1").status() == 200
    expect shrink(2).int_at("release.audience") == 2
  })
}

test "a removal or a volunteer is refused for a query parameter that its own route doesn't take" {
  with_server(() => {
    release_to_four_of_ten()
    _ = shrink(2)
    testers = listed("{polls}/audience")
    outsider = circle("u", 10).filter(account => not testers.has(account))[0]
    expect unknown_name(remove_account("{outsider}?dry_run=true")) == "dry_run"
    expect counts() == (10, 45)
    expect unknown_name(volunteer("{outsider}?x=1")) == "x" and statuses().is_empty()

    _ = shrink(0)
    expect unknown_name(manager().delete("{polls}?forget_things=true&dry_run=true")) == "dry_run"
    expect manager().get(polls).status() == 200
    expect manager().delete("{polls}?forget_things=true").status() == 204
    expect unknown_name(manager().delete("/graphs/town?forget_things=true")) == "forget_things"
    expect manager().delete("/graphs/town").status() == 204
  })
}

// This asks the server for its routes, so it covers those that are added later.
test "no write goes ahead with a query parameter that its route doesn't take" {
  with_server(() => {
    load_five()
    _ = release("polls", 2, nobody_aside, limit: 5, volunteers: ["dee"])
    before = scenarios.stored_rows()
    writes = scenarios.served_routes().filter(((method, _)) => method != "GET")
    expect writes.size >= 17
    for (method, pattern) in writes {
      named = pattern.replace(":graph", "town").replace(":feature", "polls")
      path = scenarios.fill_in_path(named, ["dee"])[0]
      is_for_app = app().call(method, path.replace("town", "nowhere"), "").status() != 403
      for (query, name) in stray_queries {
        if taken_parameters.has((method, pattern, name)) { continue }
        target = "{path}?{query}"
        expect unknown_name(manager().call(method, target, "")) == name
        expect anonymous().call(method, target, "").status() == 401
        expect app().call(method, target, "").status() == if is_for_app { 400 } else { 403 }
      }

      expect manager().call(method, "{path}?=1", "").text_at("error") == "unknown_name"
    }

    expect scenarios.stored_rows() == before
  })
}
