// The graphs and releases that scenes on several subjects start from.
import ./requests { Choices, load_graph, make_thing, nobody_aside, release, shrink }

// The ids a1, a2 and so on, for the letter a.
pub fn circle(letter: Str, size: Size) -> List<Text> {
  List.filled_by(size, n => "{letter}{n + 1}")
}

// Every friendship among these accounts.
pub fn all_friends(ids: [Text]) -> List<(Text, Text)> {
  var friendships = List<(Text, Text)>()
  for at, one in ids {
    for other in ids[..at] { friendships.push((one, other)) }
  }

  friendships
}

// Five circles of four, a to e, in which everyone knows everyone. Each circle's 4 also knows the
// next one's 1. Circle e has the old app.
pub fn load_circles() {
  letters = ["a", "b", "c", "d", "e"]
  within = letters.flat_map(letter => all_friends(circle(letter, 4)))
  between = List.filled_by(5, at => ("{letters[at]}4", "{letters[(at + 1) % 5]}1"))
  load_graph(within + between, outdated: circle("e", 4))
}

// Four separate triangles of friends, a to d, and two accounts with no friend: solo, and old, who
// has the old app.
pub fn load_triangles() {
  friendships = ["a", "b", "c", "d"].flat_map(letter => all_friends(circle(letter, 3)))
  load_graph(friendships, loners: ["solo", "old"], outdated: ["old"])
}

// Ann, Bo and Cy are all friends, Dee's only friend is Cy, and Eve has none.
pub fn load_five(name: Str = "town") {
  load_graph(all_friends(["ann", "bo", "cy"]) + [("cy", "dee")], loners: ["eve"], name: name)
}

// The body that makes a second graph, "trio", whose three accounts have three different apps.
pub const trio = `{"name":"trio","friendships":[["ann","bo"],["bo","ann"],["bo","cy"]],"accounts":[`
  + `{"id":"ann","app_version":"2"},{"id":"bo","app_version":"2.1"},{"id":"cy","app_version":"1.9.3"}]}`

// Ten accounts are all friends. Polls has target 4 and limit 10, and two clusters of two.
pub fn release_to_four_of_ten() {
  load_graph(all_friends(circle("u", 10)))
  in_pairs = Choices { ..nobody_aside, cluster_size: 2 }
  expect release("polls", 4, in_pairs, limit: 10).int_at("clusters") == 2
}

// Ann, Bo and Cy are all friends, and Di has none. The three have lost polls, with which Ann and Cy
// had each made the thing "lunch".
pub fn withdraw_two_makers() {
  load_graph(all_friends(["ann", "bo", "cy"]), loners: ["di"])
  _ = release("polls", 3, Choices { comparison_size: 0 })
  for maker in ["ann", "cy"] { expect make_thing(maker, "lunch").status() == 204 }
  expect shrink(2).json_at("withdrawn") == `[{"cluster":1,"accounts":["ann","bo","cy"]}]`
}
