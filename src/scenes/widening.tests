// Widening a release, and what its report then shows.
import server/scenarios
import ../main { with_server }
import ./requests { Choices, circle_aside, listed, manager, new_app, polls, release, widen }
import ./samples { load_circles }

with scenarios

test "widening adds whole circles, and keeps everyone who had the feature" {
  with_server(() => {
    load_circles()
    expect release("polls", 4, circle_aside).int_at("audience") == 4
    first = listed("{polls}/audience")
    expect first.all(account => account[0] == first[0][0])

    expect widen(8).int_at("release.audience") == 8
    expect Set.of(listed("{polls}/audience")).has_all(Set.of(first))
    expect widen(7).text_at("error") == "not_wider"
    expect widen(9, limit: 8).text_at("field") == "limit"
    expect manager().delete(polls).text_at("error") == "in_use"
  })
}

test "widening passes over the comparison group, and old apps until they're updated" {
  with_server(() => {
    load_circles()
    expect release("polls", 20, circle_aside).int_at("audience") == 12
    aside = listed("{polls}/comparison")
    expect listed("{polls}/audience").all(account => not aside.has(account) and account[0] != 'e')

    update = `{"accounts":[{"id":"e2","app_version":"6"},{"id":"e3","app_version":"5.10"}]}`
    _ = manager().patch("/graphs/town", update)
    expect widen(20).int_at("release.audience") == 14
  })
}

// These are the accounts that were picked before anyone could volunteer or opt out.
test "a seed picks the people that it always has" {
  with_server(() => {
    recipe = `{"accounts":60,"seed":3,"app_versions":["5.9","5.10","5.10"]}`
    _ = manager().post("/graphs", `{"name":"town","made_up":` + recipe + "}")
    _ = release("polls", 7, Choices { min_app_version: new_app, cluster_size: 4, seed: 7 })
    expect listed("{polls}/comparison") == ["user-36", "user-37", "user-38", "user-40"]
    expect listed("{polls}/audience")
      == ["user-11", "user-4", "user-42", "user-43", "user-44", "user-45", "user-5"]
    expect widen(16).json_at("granted")
      == `[{"cluster":3,"accounts":["user-46","user-49","user-50","user-53"]},`
        + `{"cluster":4,"accounts":["user-1","user-2","user-8","user-9"]},`
        + `{"cluster":5,"accounts":["user-6"]}]`
  })
}

test "a release shows how many friendships cross its edge" {
  with_server(() => {
    load_circles()
    expect release("polls", 4, circle_aside).int_at("friendships.crossing") == 2

    // The seed sets circle b aside. Circles c and d are friends, and each has a way out. So has a.
    expect widen(12).int_at("release.clusters") == 3
    expect listed("{polls}/comparison") == ["b1", "b2", "b3", "b4"]
    expect manager().get(polls).json_at("friendships")
      == `{"inside":19,"crossing":4,"crossing_to_comparison":2}`
  })
}
