// Shrinking a release, and previewing that.
import server/scenarios { Reply }
import ../main { with_server }
import ./requests {
  access_of, circle_aside, invite, listed, make_thing, manager, polls, release, shrink, widen,
}
import ./samples { circle, load_circles, release_to_four_of_ten }

with scenarios

// Has a tester in cluster 1 invite one of the ten who's outside the audience.
fn invite_another() -> Reply {
  audience = manager().get("{polls}/audience")
  testers = listed("{polls}/audience")
  clusters = List.filled_by(testers.size, at => audience.int_at("items.{at}.cluster"))
  inviter = testers[clusters.find(1) else panic("cluster 1 is in")]
  outsiders = circle("u", 10).filter(account => not testers.has(account))
  invite(inviter, outsiders[0])
}

// The first of those clusters then invites four more.
fn grow_past_target() {
  release_to_four_of_ten()
  for _ in 0..4 { expect invite_another().status() == 201 }
  expect manager().get(polls).int_at("audience") == 8
}

// The clusters that a shrink withdrew, and the audience, the target and the limit that it left.
fn shrunk_to(reply: Reply) -> (List<Int>, Int, Int, Int) {
  expect reply.status() == 200
  (
    List.filled_by(reply.int_at("withdrawn.size"), at => reply.int_at("withdrawn.{at}.cluster")),
    reply.int_at("release.audience"),
    reply.int_at("release.target"),
    reply.int_at("release.limit"),
  )
}

test "shrinking withdraws whole clusters, newest first" {
  with_server(() => {
    load_circles()
    _ = release("polls", 4, circle_aside)
    first = listed("{polls}/audience")
    _ = widen(8)
    first_two = listed("{polls}/audience")
    _ = widen(12)

    expect shrink(12).int_at("release.audience") == 12
    expect shrink(11).int_at("release.limit") == 11 and listed("{polls}/audience") == first_two
    expect shrink(12).text_at("error") == "not_narrower"
    expect shrink(4).status() == 200 and listed("{polls}/audience") == first
    expect shrink(0).int_at("release.audience") == 0
    expect manager().delete(polls).status() == 204
  })
}

test "a shrink can trim an audience that invitations have taken past its target" {
  with_server(() => {
    grow_past_target()
    preview = manager().get("{polls}/shrink/preview?target=7")
    reply = shrink(7)
    expect shrunk_to(reply) == ([2], 6, 4, 7)
    expect preview.body == reply.body
    expect invite_another().status() == 201
    expect invite_another().text_at("error") == "audience_full"
  })
}

test "a shrink can lower just the limit, or just the audience" {
  with_server(() => {
    grow_past_target()
    expect shrunk_to(shrink(9)) == ([], 8, 4, 9)
    expect shrunk_to(shrink(7, limit: 9)) == ([2], 6, 4, 9)
    expect shrunk_to(shrink(3)) == ([1], 0, 3, 3)
  })
}

test "a shrink can't pass the old limit, or its own" {
  with_server(() => {
    grow_past_target()
    before = manager().get(polls).body
    for (body, query, status) in [
      (`{"target":11}`, "target=11", 409),
      (`{"target":7,"limit":11}`, "target=7&limit=11", 409),
      (`{"target":7,"limit":6}`, "target=7&limit=6", 400),
      (`{"target":12,"limit":11}`, "target=12&limit=11", 400),
    ] {
      refused = manager().post("{polls}/shrink", body)
      expect refused.status() == status
      expect status == 400 or refused.text_at("error") == "not_narrower"
      expect manager().get("{polls}/shrink/preview?{query}").body == refused.body
      expect manager().get(polls).body == before
    }
  })
}

test "a preview shows who would be left with read-only access, and changes nothing" {
  with_server(() => {
    load_circles()
    _ = release("polls", 4, circle_aside)
    stays = listed("{polls}/audience")[0]
    proposed = manager().get("{polls}/widen/preview?target=12")
    expect manager().get(polls).int_at("audience") == 4
    expect widen(12).body == proposed.body and proposed.int_at("granted.size") == 2

    leaves = proposed.text_at("granted.0.accounts.0")
    for account in [stays, leaves] {
      for thing in ["lunch", "dinner"] { _ = make_thing(account, thing) }
    }

    preview = manager().get("{polls}/shrink/preview?target=4")
    expect preview.int_at("withdrawn.0.cluster") == 3 and preview.int_at("withdrawn.1.cluster") == 2
    expect preview.json_at("left_read_only") == `[{"account":"` + leaves + `","things":2}]`
    expect preview.int_at("release.read_only_accounts") == 1
    expect access_of(leaves) == "full" and listed("{polls}/read-only").is_empty()

    expect shrink(4).body == preview.body
    expect listed("{polls}/read-only") == [leaves]
    expect manager().get("{polls}/read-only").json_at("items.0.things") == `["dinner","lunch"]`
  })
}

// This runs many times, each with a different fault inside `simulate`: a crash, a power loss, a
// full disk or a failed sync, at each write and sync in turn.
test "whatever fails, a shrink happens wholly or not at all, and is kept once it's acknowledged" {
  with_server(() => {
    load_circles()
    _ = release("polls", 12, circle_aside)
    reply = simulate(() => shrink(4))
    saved = manager().get(polls)
    sizes = (saved.int_at("audience"), saved.int_at("limit"))
    expect sizes == (4, 4) or (sizes == (12, 12) and reply.end is not :status(200))
    expect shrink(4).int_at("release.audience") == 4
  })
}
