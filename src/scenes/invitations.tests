// Testers inviting their friends.
import json
import tasks
import server/scenarios
import ../batches { Batch, NewAccount }
import ../main { with_server }
import ../version { Version }
import ./requests {
  access_of, Choices, circle_aside, invite, listed, manager, mark, polls, release, shrink, widen,
}
import ./samples { circle, load_circles }

with scenarios

// Adds accounts who are friends with everyone in circles a to d.
fn add_newcomers(names: [Str]) {
  var batch = Batch {}
  for name in names {
    batch.accounts.push(NewAccount { id: name, app_version: Version { major: 6 } })
    for letter in ["a", "b", "c", "d"] {
      for friend in circle(letter, 4) { batch.friendships.push((name, friend)) }
    }
  }

  expect manager().patch("/graphs/town", json.encode(batch)).status() == 200
}

test "an invited friend joins the inviter's cluster, and is withdrawn with it" {
  with_server(() => {
    load_circles()
    _ = release("polls", 4, circle_aside, limit: 12)
    oldest = listed("{polls}/audience")
    _ = widen(8)
    newest = listed("{polls}/audience").filter(account => not oldest.has(account))
    add_newcomers(["yan", "zoe"])

    expect access_of("zoe") == "none"
    expect invite(newest[0], "yan").int_at("cluster") == 2
    expect invite(oldest[0], "zoe").int_at("cluster") == 1
    expect manager().get("{polls}/audience").text_at("items.9.invited_by") == oldest[0]

    expect shrink(8).int_at("release.audience") == 5
    expect access_of("yan") == "none" and access_of("zoe") == "full"
  })
}

test "an invitation never gets anyone in from the comparison group" {
  with_server(() => {
    load_circles()
    _ = release("polls", 0, circle_aside, limit: 20)
    add_newcomers(["zoe"])
    expect widen(13).int_at("release.audience") == 13
    for account in listed("{polls}/comparison") {
      expect invite("zoe", account).text_at("error") == "in_comparison_group"
      expect access_of(account) == "none"
    }
  })
}

test "an invitation needs a tester, their friend, a new enough app and no incompatible trial" {
  with_server(() => {
    load_circles()
    _ = release("polls", 12, circle_aside, limit: 20)
    tester = listed("{polls}/audience")[0]
    add_newcomers(["yan", "zoe"])
    expect invite("yan", tester).text_at("error") == "inviter_not_in"
    expect invite(tester, "nobody").status() == 404
    expect invite(tester, tester).text_at("error") == "not_friends"
    expect invite(tester, "zoe").status() == 201
    expect invite(tester, "zoe").text_at("error") == "already_in"
    expect invite("zoe", "yan").text_at("error") == "not_friends"

    _ = manager().patch("/graphs/town", `{"friendships":[["zoe","e2"],["yan","e2"]]}`)
    expect invite("zoe", "e2").text_at("error") == "app_too_old"

    _ = mark("polls", "events")
    _ = release("events", 9, Choices { comparison_size: 0 })
    expect invite(tester, "yan").text_at("error") == "in_clashing_trial"
  })
}

// `simulate` runs this many times, with the server's tasks in different orders.
test "when three invitations race for the last place, one gets it" {
  with_server(() => {
    load_circles()
    _ = release("polls", 4, circle_aside, limit: 5)
    tester = listed("{polls}/audience")[0]
    guests = ["xi", "yan", "zoe"]
    add_newcomers(guests)
    replies = simulate(only: [], () => tasks.map_index(3, at => invite(tester, guests[at])))
    expect replies.count(reply => reply.status() == 201) == 1
    expect replies.count(reply => reply.contains("audience_full")) == 2
    expect manager().get(polls).int_at("audience") == 5
  })
}
