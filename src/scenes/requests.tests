// The requests that the scenes share, with one helper for each. Unless they're given another name
// or path, they go to the graph "town" and its release of polls.
import format
import json { Json }
import server/scenarios { Reply, TestClient, as_user, kill, start }
import ../batches { Batch, NewAccount }
import ../version { Version }

pub fn client(name: Str) -> TestClient {
  as_user(name).with_header("authorization", "Bearer {name}-token-0123456789")
}

pub fn manager() -> TestClient { client("mia") }
pub fn app() -> TestClient { client("app") }

pub fn restart() {
  kill()
  start([])
}

// The JSON field or the query parameter that a write was refused for.
pub fn unknown_name(reply: Reply) -> Text {
  expect reply.status() == 400 and reply.text_at("error") == "unknown_name"
  reply.text_at("field")
}

pub const polls = "/graphs/town/releases/polls"
pub const events = "/graphs/town/releases/events"
pub const albums = "/graphs/town/releases/albums"

pub const new_app = Version { major: 5, minor: 10 }
pub const old_app = Version { major: 5, minor: 9 }

// ## Graphs and accounts

// Makes a graph of the accounts in these friendships, and the `loners`. Each has the new app,
// unless it's `outdated`.
pub fn load_graph(
  friendships: [(Text, Text)],
  loners: [Text] = [],
  outdated: [Text] = [],
  name: Str = "town",
) {
  ids = Set.of(friendships.map(pair => pair.0) + friendships.map(pair => pair.1) + loners)
  accounts =
    ids.map(id => NewAccount { id, app_version: if outdated.has(id) { old_app } else { new_app } })
  body = json.object().put("name", name).put("accounts", accounts).put("friendships", friendships)
  expect manager().post("/graphs", body.finish()).status() == 201
}

// Adds accounts to the graph "town", or changes their app.
pub fn set_apps(ids: [Text], app_version: Version) {
  batch = Batch { accounts: ids.map(id => NewAccount { id, app_version }) }
  expect manager().patch("/graphs/town", json.encode(batch)).status() == 200
}

pub fn remove_account(account: Str) -> Reply { manager().delete("/graphs/town/accounts/{account}") }

// A graph's numbers of accounts and friendships.
pub fn counts(name: Str = "town") -> (Int, Int) {
  graph = manager().get("/graphs/{name}")
  (graph.int_at("accounts"), graph.int_at("friendships"))
}

// ## Releases

// What a manager may choose for a new release. A field that's left out isn't sent.
pub data Choices {
  min_app_version: Version? = none,
  cluster_size: Int? = none,
  comparison_size: Int? = none,
  seed: Int? = none,
}

pub const nobody_aside = Choices { min_app_version: new_app, comparison_size: 0 }
pub const pair_aside = Choices { min_app_version: new_app, comparison_size: 2 }

// After `load_circles`, this sets circle b aside.
pub const circle_aside = Choices { min_app_version: new_app, comparison_size: 4, seed: 1 }

data NewRelease is Json {
  feature: Text,
  target: Int,
  limit: Int?,
  volunteers: List<Text>?,
  choices: format.Flat<Choices>,
}

pub fn release(
  feature: Str,
  target: Int,
  choices: Choices = Choices {},
  limit: Int? = none,
  volunteers: [Str] = [],
  graph: Str = "town",
) -> Reply {
  named = if volunteers.is_empty() { none } else { some(volunteers.map(account => "{account}")) }
  new = NewRelease {
    feature,
    target,
    limit,
    volunteers: named,
    choices: format.Flat { value: choices },
  }

  manager().post("/graphs/{graph}/releases", json.encode(new))
}

data NewGoal is Json { target: Int, limit: Int? }

pub fn widen(target: Int, path: Str = polls, limit: Int? = none) -> Reply {
  manager().post("{path}/widen", json.encode(NewGoal { target, limit }))
}

pub fn shrink(target: Int, path: Str = polls, limit: Int? = none) -> Reply {
  manager().post("{path}/shrink", json.encode(NewGoal { target, limit }))
}

// The accounts that a widening granted, a cluster at a time.
pub fn granted(reply: Reply) -> List<List<Text>> {
  List.filled_by(reply.int_at("granted.size"), at => {
    json.decode<List<Text>>(reply.json_at("granted.{at}.accounts"))
  })
}

// The accounts in one of a release's lists.
pub fn listed(path: Str) -> List<Text> {
  reply = manager().get(path)
  List.filled_by(reply.int_at("items.size"), at => reply.text_at("items.{at}.account"))
}

// Each volunteer and their status, as in "a1 waiting", from pages of `limit`.
pub fn statuses(path: Str = polls, limit: Int = 100) -> List<Text> {
  var found = List<Text>(), from = ""
  loop {
    page = manager().get("{path}/volunteers?limit={limit}&from={from}")
    expect page.int_at("items.size") <= limit
    for at in 0..page.int_at("items.size") {
      found.push("{page.text_at("items.{at}.account")} {page.text_at("items.{at}.status")}")
    }

    if page.json_at("next") == "null" { return found }
    from = page.text_at("next")
  }
}

pub fn mark(one: Str, other: Str, graph: Str = "town") -> Reply {
  manager().put("/graphs/{graph}/incompatible/{one}/{other}", "")
}

pub fn unmark(one: Str, other: Str) -> Reply {
  manager().delete("/graphs/town/incompatible/{one}/{other}")
}

// ## What the app does for an account

pub fn access_of(account: Str, path: Str = polls) -> Text {
  app().get("{path}/accounts/{account}").text_at("access")
}

pub fn invite(from: Str, to: Str, path: Str = polls) -> Reply {
  app().post("{path}/invitations", json.object().put("from", from).put("to", to).finish())
}

pub fn make_thing(account: Str, thing: Str, path: Str = polls) -> Reply {
  app().put("{path}/accounts/{account}/things/{thing}", "")
}

pub fn delete_thing(account: Str, thing: Str) -> Reply {
  app().delete("{polls}/accounts/{account}/things/{thing}")
}

pub fn volunteer(account: Str, path: Str = polls) -> Reply {
  app().put("{path}/volunteers/{account}", "")
}

pub fn stand_down(account: Str, path: Str = polls) -> Reply {
  app().delete("{path}/volunteers/{account}")
}

pub fn opt_out(account: Str, graph: Str = "town") -> Reply {
  app().put("/graphs/{graph}/accounts/{account}/opt-out", "")
}

pub fn opt_in(account: Str, graph: Str = "town") -> Reply {
  app().delete("/graphs/{graph}/accounts/{account}/opt-out")
}
