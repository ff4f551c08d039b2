import ./graphs

fn numbered_accounts(count: Size) -> List<NewAccount> {
  List.filled_by(count, n => NewAccount { id: "a{n}", app_version: Version { major: 1 } })
}

fn friendship(one: Int, other: Int) -> (Name, Name) { ("a{one}", "a{other}") }

type Few = Int where 0 <= it < 4
data Edit { made: List<(Few, Few)>, ended: List<(Few, Few)> }

test "friendships go both ways, and each is counted once" (edits: List<Edit>) {
  var state = State {}, model = Set<(Int, Int)>()
  graphs.create(edit state, "g")
  load(edit state, "g", Batch { accounts: numbered_accounts(4) })
  for change in edits {
    var batch = Batch {}
    for (a, b) in change.made.filter(((a, b)) => a != b) {
      batch.friendships.push(friendship(a, b))
      model.extend([(a, b), (b, a)])
    }

    for (a, b) in change.ended.filter(((a, b)) => a != b) {
      batch.ended_friendships.push(friendship(a, b))
      model.retain(pair => pair != (a, b) and pair != (b, a))
    }

    load(edit state, "g", batch)
    expect state.graph("g").friendship_count * 2 == model.size
    for a in 0..4 {
      expect state.friends_of("g", "a{a}")
        == [0, 1, 2, 3].filter(b => model.has((a, b))).map(b => "a{b}")
    }
  }
}

test "an account can have 5,000 friends and no more" {
  var state = State {}
  graphs.create(edit state, "g")
  friendships = List.filled_by(5_000, n => friendship(0, n + 1))
  load(edit state, "g", Batch { accounts: numbered_accounts(5_002), friendships })
  expect load(edit state, "g", Batch { friendships: [friendship(5_001, 0)] }) fails error.Error {
    status: 409,
    ..,
  }
}
