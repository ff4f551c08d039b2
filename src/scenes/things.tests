// What testers make, and the read-only access that it leaves them.
import server/scenarios
import ../main { with_server }
import ./requests {
  access_of, circle_aside, delete_thing, listed, make_thing, manager, polls, release, shrink,
}
import ./samples { load_circles, withdraw_two_makers }

with scenarios

test "someone who loses the feature can read what they made, until it's deleted" {
  with_server(() => {
    load_circles()
    _ = release("polls", 4, circle_aside)
    testers = listed("{polls}/audience")
    expect make_thing("e1", "lunch").text_at("error") == "not_a_tester"
    for _ in 0..2 { expect make_thing(testers[0], "lunch").status() == 204 }

    _ = shrink(0)
    expect access_of(testers[0]) == "read_only" and access_of(testers[1]) == "none"
    expect make_thing(testers[0], each("lunch", "dinner")).text_at("error") == "not_a_tester"

    expect delete_thing(testers[0], "dinner").status() == 404
    expect delete_thing(testers[0], "lunch").status() == 204
    expect access_of(testers[0]) == "none"
  })
}

test "the pages of those with read-only access pass over everyone else" {
  with_server(() => {
    withdraw_two_makers()
    first = manager().get("{polls}/read-only?limit=1")
    expect first.json_at("items") == `[{"account":"ann","things":["lunch"]}]`
    last = manager().get("{polls}/read-only?limit=1&from={first.text_at("next")}")
    expect last.json_at("items") == `[{"account":"cy","things":["lunch"]}]`
    expect last.json_at("next") == "null"
  })
}

test "removing a release ends read-only access only if the manager says so" {
  with_server(() => {
    load_circles()
    _ = release("polls", 4, circle_aside)
    maker = listed("{polls}/audience")[0]
    _ = make_thing(maker, "lunch")
    _ = shrink(0)
    expect manager().delete(polls).text_at("error") == "has_things"
    expect manager().delete("{polls}?forget_things=true").status() == 204
    _ = release("polls", 0, circle_aside)
    expect access_of(maker) == "none"
  })
}
