// What a write's body may have, and what happens when a write is repeated with its idempotency key.
import server/scenarios
import ../main { with_server }
import ./requests { Choices, load_graph, manager, polls, release, restart, unknown_name, widen }
import ./samples { withdraw_two_makers }

with scenarios

// Polls is released to Ann and Bo, with the largest cluster size and limit that there can be.
fn release_at_the_bounds() {
  made = release("polls", 2, Choices { cluster_size: 1_000, comparison_size: 0 }, limit: 100_000)
  expect made.status() == 201 and made.int_at("audience") == 2
}

test "a new release is refused for a cluster size or a limit out of range, or an unknown field" {
  with_server(() => {
    load_graph([("ann", "bo")])
    for cluster_size in [1, 1_001] {
      refused = release("polls", 2, Choices { cluster_size, comparison_size: 0 })
      expect refused.status() == 400 and refused.text_at("field") == "cluster_size"
    }

    too_high = release("polls", 2, Choices { comparison_size: 0 }, limit: 100_001)
    expect too_high.status() == 400 and too_high.text_at("field") == "limit"

    body = `{"feature":"polls","target":2,"comparison_size":0,"preview":true}`
    expect unknown_name(manager().post("/graphs/town/releases", body)) == "preview"
    expect manager().get("/graphs/town/releases").body == `{"releases":[]}`
    release_at_the_bounds()
  })
}

test "a shrink's body can have 65,536 bytes and no more" {
  with_server(() => {
    withdraw_two_makers()
    expect manager().post("{polls}/shrink", `{"target":0}`.pad_end(65_536)).status() == 200
    expect manager().post("{polls}/shrink", `{"target":0}`.pad_end(65_537)).status() == 413
  })
}

test "a shrink that's repeated with its key isn't run again, even after a restart" {
  with_server(() => {
    load_graph([("ann", "bo")])
    release_at_the_bounds()
    with_key = manager().with_header("idempotency-key", "k")
    expect with_key.post("{polls}/shrink?preview=true", `{"target":0}`).status() == 400
    first = with_key.post("{polls}/shrink", `{"target":0}`)
    expect first.status() == 200
    expect first.json_at("withdrawn") == `[{"cluster":1,"accounts":["ann","bo"]}]`
    expect widen(2).json_at("granted") == `[{"cluster":2,"accounts":["ann","bo"]}]`

    restart()
    repeat = with_key.post("{polls}/shrink", `{"target":0}`)
    expect repeat.status() == 200 and repeat.body == first.body
    expect manager().get(polls).int_at("audience") == 2

    reused = with_key.post("{polls}/shrink", `{"target":1}`)
    expect reused.status() == 409 and reused.text_at("error") == "key_reused"
  })
}
