// Whom a new release sets aside, and when it is refused for that.
import server/scenarios { Reply }
import ../main { with_server }
import ../version { Version }
import ./requests {
  Choices, circle_aside, listed, load_graph, manager, new_app, nobody_aside, pair_aside, polls,
  release,
}
import ./samples { load_circles }

with scenarios

// Separate pairs of friends: a0 and b0, a1 and b1, and so on.
fn couples(count: Size) -> List<(Text, Text)> { List.filled_by(count, n => ("a{n}", "b{n}")) }

// The sizes of a new release's comparison group and audience.
fn started_with(reply: Reply) -> (Int, Int) {
  expect reply.status() == 201
  (reply.int_at("comparison"), reply.int_at("audience"))
}

test "a new release sets a whole circle aside, which could have had the feature" {
  with_server(() => {
    load_circles()
    expect release("polls", 0, circle_aside).int_at("comparison") == 4
    aside = listed("{polls}/comparison")
    expect aside.size == 4 and aside.all(account => account[0] == aside[0][0] and account[0] != 'e')
    expect release("polls", 0, circle_aside).text_at("error") == "name_taken"
  })
}

test "the comparison group is a tenth of the accounts, unless a size is given" {
  with_server(() => {
    _ = manager().post("/graphs", `{"name":"city","made_up":{"accounts":200}}`)
    expect release("polls", 0, graph: "city").int_at("comparison") == 20
  })
}

test "accounts with no friend don't make the default comparison group larger" {
  with_server(() => {
    load_graph(couples(4), loners: List.filled_by(92, n => "loner{n}"))
    expect started_with(release("polls", 6)) == (2, 6)
  })
}

test "accounts whose only friend has an old app don't make the default comparison group larger" {
  with_server(() => {
    load_graph(couples(50), outdated: List.filled_by(30, n => "b{n}"))
    expect started_with(release("polls", 100, Choices { min_app_version: new_app })) == (4, 36)
  })
}

test "a release that nobody can be set aside for is refused, unless it asks for no group" {
  with_server(() => {
    load_circles()
    too_new = Choices { min_app_version: Version { major: 9 } }
    expect release("polls", 4, too_new).text_at("error") == "no_comparison_group"
    expect release("polls", 4, Choices { ..too_new, comparison_size: 1 }).status() == 400
    expect release("polls", 4, Choices { ..too_new, comparison_size: 0 }).int_at("audience") == 0
  })
}

test "a release is refused if the default comparison group would leave it no testers" {
  with_server(() => {
    load_graph([("ann", "bo")])
    refused = release("polls", 2)
    expect refused.status() == 409 and refused.text_at("error") == "no_testers"
    expect refused.text_at("message").contains("comparison_size")
    expect manager().get("/graphs/town/releases").body == `{"releases":[]}`
    expect release("polls", 2, limit: 1).status() == 400

    expect started_with(release("polls", 2, nobody_aside)) == (0, 2)
    expect started_with(release("events", 0)) == (2, 0)
    expect started_with(release("chat", 1)) == (2, 0)
    expect started_with(release("albums", 2, pair_aside)) == (2, 0)
  })
}
