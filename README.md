# Early Access Among Friends

An HTTP service that grants unfinished social features to clusters of friends, so that testers have
someone to use them with, and withdraws them in the same clusters. Each release keeps a comparison
group aside, and stays clear of the trials that it's incompatible with. People can volunteer for a
feature, or opt out of early access altogether.

## Run it

    stet build
    MANAGER_TOKENS=mia:[REDACTED] tmp/main

It listens on `HOST` and `PORT` (127.0.0.1:8080), and saves its data in the folder `DATA` (data/).
`MANAGER_TOKENS` lists release managers as `name:token,…`, and they all share every graph.
`APP_TOKENS` lists the app's own servers, which may only use the routes in the last seven rows
below.

    api() { curl -s -H 'Authorization: Bearer [REDACTED]' "127.0.0.1:8080$@"; echo; }
    api /graphs --json '{"name":"town","made_up":{"accounts":1000,"app_versions":["5.9","5.10","5.10"]}}'
    api /graphs/town/incompatible/polls/events -X PUT
    api /graphs/town/releases --json '{"feature":"polls","target":50,"limit":60,"min_app_version":"5.10"}'
    api /graphs/town/releases/polls/volunteers/user-7 -X PUT
    api /graphs/town/accounts/user-8/opt-out -X PUT
    api /graphs/town/releases/polls/widen --json '{"target":200,"limit":220}'
    api '/graphs/town/releases/polls/shrink/preview?target=100'
    api /graphs/town/releases/polls/shrink --json '{"target":100}'
    api /graphs/town/releases/polls/accounts/user-7

To load accounts of your own:

    api /graphs --json '{"name":"ours","friendships":[["ann","bo"]],
      "accounts":[{"id":"ann","app_version":"5.10"},{"id":"bo","app_version":"5.10.2"}]}'
    api /graphs/ours/accounts/bo -X DELETE

## Routes

`G` is `/graphs/:graph`, and `R` is `G/releases/:feature`.

| Route | What it does |
|-|-|
| `POST /graphs` | Makes a graph, from a `name` and any of `accounts`, `friendships` and `made_up` (`accounts`, `seed`, `app_versions`) |
| `PATCH G` | Adds `accounts` or updates their versions, adds `friendships`, and removes `ended_friendships` |
| `GET /graphs`, `GET G`, `GET G/accounts` | Show graphs, and a graph's accounts with their friends and whether they've `opted_out` |
| `DELETE G` | Removes a graph that has no releases. It needs `?forget_opt_outs=true` if anyone has opted out, even an account that has since been removed |
| `DELETE G/accounts/:account` | Removes an account, with its friendships and its places in lists of volunteers. It gets 409 `in_use` while the account holds a feature, has a thing or is in a comparison group, and that refusal's `releases` names the features in the way. An opt-out is kept, in case the id is loaded again |
| `PUT`, `DELETE G/incompatible/:one/:other` | Marks two features as incompatible, or unmarks them. `GET G/incompatible` lists the pairs |
| `POST G/releases` | Releases a `feature` to a `target` number of accounts. It may have a `limit`, a `min_app_version`, a largest `cluster_size` (20), a `comparison_size`, a `seed` and up to 500 `volunteers`, in order |
| `GET G/releases`, `GET R` | Show releases. `R` counts the friendships that are `inside` the audience, `crossing` its edge and `crossing_to_comparison`. Its `comparison_with_incompatible` counts those in the comparison group who hold an incompatible feature, as they may after a late mark |
| `GET R/audience`, `R/comparison`, `R/read-only` | List those accounts, with their clusters or the things that they made. In the comparison group, `holds_incompatible` names each one's incompatible features, sorted |
| `GET R/volunteers` | Lists the volunteers, earliest first. Each one's `status` is `in`, `in_comparison_group`, `app_too_old`, `in_clashing_trial`, `no_friend` or `waiting` |
| `POST R/widen`, `POST R/shrink` | Take a `target` and perhaps a `limit`. The reply has the `release` as it now is, the clusters `granted` or `withdrawn`, and who is `left_read_only` |
| `GET R/widen/preview`, `R/shrink/preview` | Give the same reply for `?target=…&limit=…`, and change nothing |
| `DELETE R` | Removes a release that has no audience. It needs `?forget_things=true` if anyone has read-only access |
| `GET R/accounts/:account` | Says whether an account's `access` is `full`, `read_only` or `none` |
| `POST R/invitations` | Brings a friend (`to`) into the cluster of a tester (`from`) |
| `PUT R/accounts/:account/things/:thing` | Records that a tester made something |
| `DELETE R/accounts/:account/things/:thing` | Records that it's gone |
| `PUT`, `DELETE R/volunteers/:account` | Adds a volunteer at the end of the list, or takes one off. New clusters start from the earliest who can join |
| `PUT G/accounts/:account/opt-out` | Takes an account out of all early access in the graph. `left` names the features that it just lost |
| `DELETE G/accounts/:account/opt-out` | Opts it back in, and gives nothing back |

Clusters fill a release up to its target, and invitations may go on up to its limit. A shrink's
`target` may be anything up to that limit, so it can trim what invitations added. Lists of
accounts come as `items` and `next`, and take `?from=NEXT&limit=N`. A refusal looks like
`{"error":"in_comparison_group","message":"…"}`. A write with a JSON field or a query parameter that
its route doesn't take gets 400 `unknown_name`, and changes nothing. A `GET` ignores such a parameter.

A graph can have 100,000 accounts and 1,000,000 friendships. At that size, loading it or releasing
to all of it takes one to seven seconds, and other writes wait meanwhile. The time goes mostly by
the number of accounts and the length of their ids, whoever volunteers. With the longest names, 20
incompatible releases and no circles of friends, it can pass eight. If a slower machine keeps a
write waiting for ten seconds, the long request gets 503 and saves nothing. NOTES.md has the other
limits.

## What's proved

A release's *audience* is its *testers*, the accounts that hold its feature. Its *trial* is the
audience and the comparison group together. A *mark* says that two features are incompatible.

### For every route
These hold whatever was done before (src/guarantees.stet).
- An audience never exceeds its limit, and only an invitation can take it past its target.
- Nobody holds two features that are marked as incompatible.
- Nobody in a comparison group has the feature, and nobody leaves the group while the release lasts.
- While two features are marked as incompatible, nobody in one's comparison group is newly given the
  other.
- A release's target and limit only change in a request that invites nobody and changes no other
  release, no mark and no graph. Its oldest allowed app never changes.
- A mark is only dropped by a request that does nothing else, or along with its whole graph.
- When someone gets a feature, their app is new enough, and a friend of theirs has it in the same
  cluster or an older one. That request can't also load an app version or a friendship.
- Someone who's invited joins their inviter's cluster. Any other newcomer is in a newer cluster than
  everyone who was there.
- A tester only loses a feature by opting out or by being withdrawn. Those withdrawn were in newer
  clusters than everyone who stays. A request only withdraws anyone if the audience is over the new
  target, and it raises neither the target nor the limit.
- Someone who has opted out holds no feature, and is in no list of volunteers. An opt-out only ends
  by a request that does nothing else, or along with its whole graph.
- Opting out changes nobody else's features or place in a list of volunteers, and no target, limit,
  comparison group or thing.
- A volunteer keeps their place until they opt out, their account or the release is removed, or a
  request that does nothing else takes them off. Volunteering gets nobody past any rule here.
- Only a tester makes a thing. It's only deleted by a request that does nothing else, or along with
  a release that already had no audience. Until then, its release and its maker's account stay.
- A friendship joins two different accounts of one graph, and is in each of their lists once. The
  graph's count of friendships is right.
- Unless its whole graph goes, an account is only removed if it holds no feature, has no thing and
  is in no comparison group. Its friendships and its places in lists of volunteers go with it.
  Nothing else changes but the counts.

### For each action
These are proved of the function that does the work. That the route calls it and replies with its
answer is only tested. So is that the routes for access, invitations, volunteers, marks, things and
batches pass on what they were sent.
- A widening is accepted exactly when the release exists, the limit isn't below the target, and
  neither is lowered. It saves both. If no limit is sent, the old one is raised only to meet the
  target.
- Widening removes nobody, and adds only the clusters that it planned. A later shrink takes all of
  such a cluster or none of it.
- Each new cluster of testers has the earliest volunteer who could join, and a widening doesn't stop
  while another still could.
- A shrink is accepted exactly when the release exists and the new limit is between the number sent
  and the old limit. If no limit is sent, the new limit is that number. So a manager can always ask
  for a smaller audience. The saved target is the smaller of the number and the old target.
- A shrink leaves at most the number sent, and withdraws no cluster that would have fitted in that
  number along with the older ones. It raises no target or limit, lets nobody in, and deletes no
  thing.
- An invitation is accepted exactly when a tester invites a friend who hasn't opted out, has a new
  enough app, isn't in this trial or an incompatible one, and fits within the limit.
- Volunteering is accepted exactly when the release and the account exist, and the account hasn't
  opted out. A new volunteer goes to the end of the list, and nothing else changes.
- Everyone who's named in a new release's `volunteers` is listed, and none of them is put in its
  comparison group. That they're listed in the order sent is only tested.
- Any account can opt out, and `left` has exactly the features that it held. Opting back in is
  accepted exactly when the account exists and had opted out.
- A new mark on two different features of a graph is accepted exactly when nobody holds both and
  it's within the quotas. Any mark can be dropped.
- `holds_incompatible` has exactly the features that an account holds and that are marked as
  incompatible with the release. `comparison_with_incompatible` counts the accounts in the
  comparison group that hold any.
- Removing an account is accepted exactly when it and its graph exist, and it holds no feature, has
  no thing and is in no comparison group. The account is then gone. A refusal changes nothing.
- That refusal's `releases` has exactly the features where the account is a tester, has a thing or
  is in the comparison group. That they're sorted, and there once each, is only tested.
- Removing a release is accepted exactly when it exists, has no audience, and has no things unless
  the request says to forget them. That it's then gone is only tested.
- Removing a graph is accepted exactly when it exists, has no releases, and has no opt-outs unless
  the request says to forget them. The graph is then gone. A request that doesn't say so ends no
  opt-out, and a refusal changes nothing.
- A thing can always be deleted.
- Loading a batch makes and ends exactly the friendships that it names.
- When access is looked up, testers get `full`, and nobody else does. Anyone else who has a thing
  always gets `read_only`. That the rest get `none` is only tested.

### Where the proofs stop
- "Accepted" is about a well-formed request from a caller who's allowed to make it. Even that can
  fail, by a panic or by running out of time, memory or disk, and then it saves nothing.
- The proofs take the store's word for what its tables do.
- They start from an empty store, and follow what this code saves. Nothing checks the rows that an
  earlier version saved.
- They don't say that a widening finds anyone but volunteers, or that its clusters are tight or
  within `cluster_size`. With no volunteers, a widening that added nobody would meet them.
- The rules for every route see what changed, and not what was asked for. A new route can't call the
  functions that resize a release, opt someone out or back in, or remove a graph, an account, a
  release, a mark, a thing or a volunteer (src/main.stet). But it could do one of those by editing
  the tables itself, if that's all that it did.

## What's checked as it runs

A widening's plan is checked as it's added, and the request fails and saves nothing if an account
isn't eligible or the plan would pass the target. The proofs about widening rest on that check.

A new release with the default comparison group and a target of two or more never starts with no
testers. That's checked on every call, which is refused if it would, and it's proved that no call
gets past the check. That no other release gets `no_testers` is only tested.

Every change is also checked against the rules in src/rules.stet before it's saved. Most of those
repeat what's proved. Four are only checked: that the app's servers can only invite, edit lists of
volunteers, opt accounts out or back in, and make or delete things; that nobody joins a comparison
group after its release is made, or while they're opted out; that an account is in a graph; and that
only a graph's accounts volunteer or opt out.

## What's only tested

- That clusters are tight, keep within `cluster_size` and reach the target when they can, choosing
  the comparison group, and that a seed picks whom it always has.
- How long a release takes.
- That a valid batch or new release is accepted, loading accounts, and comparing versions.
- Replies: their statuses and messages, which refusal comes first, previews, lists and their order,
  volunteers' statuses, and the counts of friendships at a release's edge.
- That a removed account is answered as any unknown account is.
- That a write is refused for an unknown query parameter. One check (src/queries.stet) comes before
  every route, and a test tries each write route that the server has.
- That an opt-out is accepted however many idempotency keys its token has used, and that its repeat
  isn't run again. test/keys.py tries that after 100,100 keys, and slow/full_of_keys.py after keys
  have filled the memory that other writes may use.
- Who may call what, and what survives a crash or a race.

src/releases.tests compares generated histories with a plain model. They widen, shrink, invite, mark
and unmark, volunteer and stand down, opt out and back in, make and end friendships, update and
downgrade apps, make and delete things, and remove releases and accounts and bring them back. It
also checks the default comparison group on generated sparse graphs. test/release_to_largest_graph.py runs the
largest graph through the built server, in test/volunteer_in_largest_graph.py all of it volunteers, and
test/remove_popular_account.py removes an account with 5,000 friends from it. test/dense.py times releases to
dense graphs with popular volunteers, while an app is writing.

The scripts in slow/ take minutes, so run them by hand after `stet build`. Four keep an app writing,
and use the longest names. slow/largest_change_of_each_route.py makes each route's largest change, slow/release_to_costly_graphs.py runs
releases on the shapes of graph that cost the most, slow/volunteer_in_costly_graphs.py has everyone in those
volunteer, and slow/dense_graphs.py times releases to dense graphs that it draws.
