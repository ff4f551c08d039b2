# Early Access Among Friends

A new group feature is useless to someone whose friends don't have it. This HTTP service lets a
release manager give an unfinished feature to whole groups of friends, and take it back in the same
groups. The app asks the service who has the feature.

## The words it uses

- A **graph** is a set of accounts, with their app versions and the friendships between them. A
  **release** gives one feature to some of a graph's accounts.
- A **tester** is an account that holds the feature. All of a release's testers are its
  **audience**.
- A **cluster** is a group of friends who get the feature together and lose it together. Clusters
  are numbered as they're made. A tester can invite a friend, who joins the tester's cluster.
- The **comparison group** is set aside when the release is made, and never gets the feature, so
  that the testers can be compared with it. It and the audience together are the release's
  **trial**.
- The **target** is how many testers the manager wants. To **widen** a release is to add clusters up
  to its target, and to **shrink** it is to withdraw the newest ones.
- The **limit** is the most testers that there can be. Invitations may pass the target, but not the
  limit.
- A **mark** says that two features are incompatible, so that nobody may hold both.
- A **thing** is something that a tester made with the feature, such as a poll. Someone who loses
  the feature keeps **read-only** access to their things.
- A **volunteer** has asked for a feature, and new clusters start from volunteers first. Someone who
  **opts out** wants no early access at all.

## Try a release

Build the server, and start it with a token for one manager:

    stet build
    MANAGER_TOKENS=mia:[REDACTED] tmp/main

Run the rest in another terminal, with curl 7.82 or later. The seeds make the replies the same each
time that the server starts with no data.

First load a graph. This one is made up, and the reply counts 100 `accounts` and 391 `friendships`.

    api() { curl -s -H 'Authorization: Bearer [REDACTED]' "127.0.0.1:8080$@"; echo; }
    api /graphs --json '{"name":"town","made_up":{"accounts":100,"seed":1}}'

Release the feature polls to ten testers. The reply has an `audience` of 10 in 2 `clusters`, and
another 10 accounts in the `comparison` group.

    api /graphs/town/releases --json '{"feature":"polls","target":10,"seed":1}'

Widen it to 30, with room for five invitations. `granted` lists the new clusters, 3 to 5. Under
`friendships`, 93 are `inside` the audience and only 21 are `crossing` its edge, so most of a
tester's friends have the feature too.

    api /graphs/town/releases/polls/widen --json '{"target":30,"limit":35}'

Now act as the app. Record that user-32, who is in cluster 5, has made a poll, which gets an empty
reply. Then look up their `access`, which is `full`.

    api /graphs/town/releases/polls/accounts/user-32/things/lunch-poll -X PUT
    api /graphs/town/releases/polls/accounts/user-32

Preview a shrink to 25, which changes nothing. `withdrawn` has all eight accounts of cluster 5, so
the `audience` would be 22, and `left_read_only` names user-32.

    api '/graphs/town/releases/polls/shrink/preview?target=25'

Shrink it, which gets the same reply. The `access` of user-32 is then `read_only`.

    api /graphs/town/releases/polls/shrink --json '{"target":25}'
    api /graphs/town/releases/polls/accounts/user-32

To use accounts of your own, send them in place of `made_up`:

    api /graphs --json '{"name":"ours","friendships":[["ann","bo"]],
      "accounts":[{"id":"ann","app_version":"5.10"},{"id":"bo","app_version":"5.10.2"}]}'

## Settings

The server listens on `HOST` and `PORT` (127.0.0.1:8080), and saves its data in the folder `DATA`
(data/). `MANAGER_TOKENS` lists release managers as `name:token,…`, and they all share every graph.
`APP_TOKENS` lists the app's own servers in the same way, and the server won't start if one of those
has a manager's name or token. `GET /healthz` needs no token.

## Routes

`G` is `/graphs/:graph`, and `R` is `G/releases/:feature`. These routes are for managers.

| Route | What it does |
|-|-|
| `POST /graphs` | Makes a graph, from a `name` and any of `accounts`, `friendships` and `made_up` (`accounts`, `seed`, `app_versions`) |
| `PATCH G` | Loads a batch, which adds `accounts` or updates their versions, adds `friendships`, and removes `ended_friendships` |
| `GET /graphs`, `GET G`, `GET G/accounts` | Show graphs, and a graph's accounts with their friends and whether they've `opted_out` |
| `DELETE G` | Removes a graph that has no releases. It needs `?forget_opt_outs=true` if anyone has opted out, even an account that has since been removed |
| `DELETE G/accounts/:account` | Removes an account, with its friendships and its places in lists of volunteers. It gets 409 `in_use` while the account holds a feature, has a thing or is in a comparison group, and that refusal's `releases` names the features in the way |
| `PUT`, `DELETE G/incompatible/:one/:other` | Marks two features as incompatible, unless someone holds both, or drops the mark. `GET G/incompatible` lists the pairs |
| `POST G/releases` | Releases a `feature` to a `target` number of accounts. It may have a `limit`, a `min_app_version`, a largest `cluster_size` (20), a `comparison_size`, a `seed` and up to 500 `volunteers`, in order |
| `GET G/releases`, `GET R` | Show releases. `R` counts the friendships that are `inside` the audience, `crossing` its edge and `crossing_to_comparison`. Its `comparison_with_incompatible` counts those in the comparison group who hold an incompatible feature, as they may after a late mark |
| `GET R/audience`, `R/comparison`, `R/read-only` | List those accounts, with their clusters or the things that they made. In the comparison group, `holds_incompatible` names each one's incompatible features, sorted |
| `GET R/volunteers` | Lists the volunteers, earliest first, each with a `status` that says whether they're in or why not |
| `POST R/widen`, `POST R/shrink` | Take a `target` and perhaps a `limit`. The reply has the `release` as it now is, the clusters `granted` or `withdrawn`, and who is `left_read_only` |
| `GET R/widen/preview`, `R/shrink/preview` | Give the same reply for `?target=…&limit=…`, and change nothing |
| `DELETE R` | Removes a release that has no audience. It needs `?forget_things=true` if anyone has read-only access |

The app's servers may use these too.

| Route | What it does |
|-|-|
| `GET R/accounts/:account` | Says whether an account's `access` is `full`, `read_only` or `none` |
| `POST R/invitations` | Brings a friend (`to`) into the cluster of a tester (`from`) |
| `PUT`, `DELETE R/accounts/:account/things/:thing` | Records that a tester made a thing, or that it's gone |
| `PUT`, `DELETE R/volunteers/:account` | Adds a volunteer at the end of the list, or takes one off |
| `PUT G/accounts/:account/opt-out` | Takes an account out of every audience and list of volunteers in the graph. `left` names the features that it just lost |
| `DELETE G/accounts/:account/opt-out` | Opts it back in, and gives nothing back |

Lists of accounts come as `items` and `next`, and take `?from=NEXT&limit=N`. A page has up to 100
items unless `N` says otherwise, and `N` can be from 1 to 1,000. A refusal looks like
`{"error":"in_comparison_group","message":"…"}`. A write with a JSON field or a query parameter that
its route doesn't take gets 400 `unknown_name`, and changes nothing. A `GET` ignores such a
parameter.

### Widening and shrinking
A widening can't lower the target or the limit. If it's sent no `limit`, it raises the old one only
as far as the new target.

A shrink's `target` may be any number up to the release's limit, so it can trim what invitations
added. The release keeps the smaller of that number and its old target, and its limit becomes the
`limit` sent, or else that number. A shrink takes whole clusters, so it may end far below the
number. If invitations have grown a release's only cluster to 200, a shrink to 199 withdraws all of
it. The preview shows this first, so look at it before you shrink.

### Large graphs
A graph can have 100,000 accounts and 1,000,000 friendships, and NOTES.md has the other quotas.
Other writes wait while a large one runs:
- Loading the largest graph, or releasing to all of it, takes one to seven seconds. The time goes
  mostly by the number of accounts and the length of their ids, whoever volunteers. With the longest
  names, 20 incompatible releases and no circles of friends, it can pass eight.
- Removing a release with 500,000 things can take nearly ten seconds, with the longest names.

If a request keeps another write waiting for ten seconds, it gets 503 and saves nothing.

## What's proved

A manager can rely on these, whichever routes are called and in whatever order
(src/guarantees.stet).
1. **Widening never removes anyone.** A tester only loses a feature by opting out, or when the
   audience is over its new target in a request that raises neither the target nor the limit. Then
   whole clusters go, newest first.
2. **An audience never exceeds its limit,** and only an invitation can take it past its target.
3. **Nobody holds two features that are marked as incompatible.** While the mark lasts, nobody in
   one's comparison group is newly given the other.
4. **Nobody in a comparison group has the feature,** or leaves the group while the release lasts.
5. **Someone who has opted out holds no feature,** and is in no list of volunteers.
6. **Whoever gets a feature has a new enough app, and a friend who has it** in the same cluster or
   an older one.

It's also proved for every route that:
- Nothing is loosened or lost as a side effect. A target or a limit only changes in a request about
  that release alone, which invites nobody. A mark, an opt-out or a thing only goes in a request
  that does nothing else, or with its whole graph or release.
- An opt-out changes nobody else's features or place in a list of volunteers.
- Unless its whole graph goes, an account is only removed if it holds no feature, has no thing and
  is in no comparison group.
- Only a tester makes a thing. Friendships go both ways, and each graph's count of them is right.

These are proved of the function that does the work. That its route calls it and sends its answer
is only tested.
- A shrink leaves at most the number sent, and withdraws no cluster that would have fitted with the
  older ones. It lets nobody in and deletes no thing. A manager can always ask for a smaller
  audience.
- A widening or a shrink saves the target and the limit that "Widening and shrinking" describes.
- Each new cluster of testers has the earliest volunteer who could join, and a widening doesn't stop
  while another still could. A new release sets none of its `volunteers` aside.
- Testers get `full` access, and nobody else does. Anyone else who has a thing gets `read_only`.
- Removing a release or a graph loses no thing or opt-out, unless the request says to forget them.
- Widening, shrinking, inviting, marking, volunteering, opting out or in, and removing a graph, an
  account, a release or a thing are each accepted exactly when their rules allow.
- A batch makes and ends exactly the friendships that it names.
- `left`, `holds_incompatible` and a refused removal's `releases` name exactly the right features,
  and `comparison_with_incompatible` is the right count.

### Where the proofs stop
- "Accepted" is about a well-formed request from a caller who's allowed to make it. Even that can
  fail, by a panic or by running out of time, memory or disk, and then it saves nothing.
- The proofs take the store's word for what its tables do. They start from an empty store, so
  nothing checks the rows that an earlier version saved.
- They don't say that a widening finds anyone but volunteers.
- The rules for every route see what changed, and not what was asked for. A new route can't call the
  functions that src/main.stet reserves, but it could, for instance, drop a mark by editing the
  table itself, if that's all that it did.

## What's checked as it runs

- A widening fails and saves nothing if its plan has an account that isn't eligible, or would pass
  the target. The proofs about widening rest on that check.
- A new release with the default comparison group and a target of two or more is refused if it would
  start with no testers.
- Every change is checked against src/rules.stet before it's saved. Most of those rules repeat
  what's proved, but four are only checked. The app's servers can only do what their routes are for.
  Nobody joins a comparison group after its release is made, or while they're opted out. An account
  is in a graph. Only a graph's accounts volunteer or opt out.

## What's only tested

- Clusters are tight, keep within `cluster_size` and reach the target when they can. The comparison
  group has the right size, and a seed picks whom it always has.
- A valid batch or new release is accepted, accounts are loaded, versions compare rightly, and a
  removed release is gone.
- Replies have the right statuses and messages, and the right refusal comes first. So previews,
  lists and their order, volunteers' statuses, access of `none` and the counts of friendships at a
  release's edge are only tested.
- A write is refused for an unknown query parameter. One check (src/queries.stet) comes before every
  route, and a test tries each write route that the server has.
- An opt-out is accepted however many idempotency keys its token has used, and a repeated write
  isn't run again.
- Callers can only use their own routes, the data survives crashes and races, and large requests
  finish in time.

## Running the checks

`stet prove` checks the proofs, and `stet test` runs the tests. Those in src/scenes/ call the real
server on a simulated machine, and have a file for each subject. src/releases.tests compares
generated histories of releases with a plain model.

`stet test --scripts` also runs the scripts in test/ against the built server. Those in slow/ take
minutes, so run them by hand after `stet build`.

| Script | What it tries |
|-|-|
| test/release_to_largest_graph.py | It takes a release through the largest graph, with a crash, and marks 20 others late |
| test/volunteer_in_largest_graph.py | Everyone in that graph volunteers, and then some opt out |
| test/remove_popular_account.py | It removes an account with 5,000 friends |
| test/dense.py | It times releases to dense graphs with popular volunteers, while an app is writing |
| test/keys.py | Someone opts out after 100,100 idempotency keys |
| slow/largest_change_of_each_route.py | It makes each route's largest change, with the longest names |
| slow/release_to_costly_graphs.py | It runs releases on the shapes of graph that cost the most |
| slow/volunteer_in_costly_graphs.py | Everyone in those graphs volunteers |
| slow/dense_graphs.py | It times releases to many more dense graphs |
| slow/full_of_keys.py | Someone opts out after keys have filled the memory that other writes may use |
