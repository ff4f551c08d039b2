# Notes

## What must always hold
1. Nobody loses a feature except by opting out themselves, or with their whole cluster in a shrink,
   so widening never takes it from anyone. A shrink withdraws the newest clusters first, and no more
   than it must to get within the number sent. It never raises a target or a limit, and lets nobody
   in.
2. While two features are marked as incompatible, nobody holds both, and nobody in one's comparison
   group is newly given the other.
3. A release's audience never exceeds its limit.
4. A limit is only raised, and a mark only dropped, when a manager asks for that. Neither happens as
   a side effect, to make room for someone.
5. Nobody in the comparison group gets the feature, by invitation or any other way.
6. A default comparison group never leaves a new release that asked for two or more testers with
   none.
7. Nobody is given a feature that their app is too old for, or that none of their friends has.
8. Volunteering gets nobody past any rule, and each new cluster of testers has the earliest
   volunteer who could join.
9. Someone who loses a feature can still read what they made with it, until that thing is deleted or
   a manager removes the release and asks to forget its things.
10. Someone who has opted out holds no feature, and is in no list of volunteers. An opt-out only
    ends when they opt back in, or when a manager removes the graph and asks to forget its opt-outs.
    So it outlasts the removal of their account, and applies if that id is loaded again.
11. An opt-out is never refused because of how many idempotency keys its token has used.
12. A friendship is between two accounts of one graph, goes both ways, and is counted once. So
    removing an account ends its friendships, and the graph's counts stay right.
13. Removing an account gives nobody a feature, takes none away, and deletes nothing that anyone
    made.
14. No write goes ahead with a query parameter that its route doesn't take.

## Other rules

### Who gets a feature
- An account is eligible for a release if it hasn't opted out, its app is new enough, and it's in
  neither the audience nor the comparison group of that release or an incompatible one.
- App versions and friendships are checked when someone joins. A later downgrade or an ended
  friendship doesn't take the feature away, even with no friend left in it.
- A new cluster is connected, and ends where a circle of friends does or at `cluster_size`. It has
  just one account only if that account's friend is already in the group.
- Each new cluster of testers starts from the earliest volunteer who can join. That's one who's
  eligible, and has a friend in the audience so far or, with room for two, an eligible friend.
- When no volunteer can join, widening goes on with the accounts that had the largest share of their
  friends in the audience when it began, so widening after a shrink may not bring back the same
  people. It stops short of the target if nobody eligible is left who would have a friend in it.
  Widening to the same target tries again.
- A tester can invite any eligible friend while the audience is below its limit, even one who was
  withdrawn. The invitation takes effect at once.

### Targets and limits
- A new release's limit is its target, unless the manager sets it higher.
- A `limit` below the `target` that's sent with it gets 400. Otherwise, a widening that would lower
  either gets 409 `not_wider`, and a shrink with either above the old limit gets 409 `not_narrower`.

### Comparison groups
- The group is chosen in clusters when the release is made, before any tester, and never changes. By
  default it's a tenth, rounded down, of the eligible accounts that have an eligible friend, and at
  least two. It passes over the new release's `volunteers`, though they count toward that size. It
  doesn't pass over their friends, so it can leave a volunteer with `no_friend`. It falls short if
  nobody who's left would have a friend in it.
- A release for which nobody can be set aside gets 409 `no_comparison_group`, unless its
  `comparison_size` is 0. Otherwise, one with no `comparison_size` and a target of 2 or more gets
  409 `no_testers` if it would start with no tester. Neither saves anything.

### Marks
- A mark needs no release, and outlasts one, so a misspelled feature is accepted and protects
  nobody. A mark is also accepted if one feature's testers are in the other's comparison group.
- `comparison_with_incompatible` and `holds_incompatible` go by today's marks and audiences. An
  account counts once. Being in the other comparison group doesn't count.

### Volunteers
- Volunteering grants nothing by itself, and is open to those who can't have the feature. A repeat
  keeps its first place, and so does someone who gets the feature. Leaving the list takes nothing
  away, and a shrink takes no account of it. The list is removed with its release.
- A new release's 500 `volunteers` include any repeats. The first that's unknown (404) or has opted
  out (409 `opted_out`) refuses the release. After that, a list has no limit.
- A volunteer's `status` is the first that applies of `in`, `in_comparison_group`, `app_too_old`,
  `in_clashing_trial`, `no_friend` (none is in the audience or eligible) and `waiting`.

### Opting out
- Someone who opts out leaves alone. Their cluster and those they invited stay, even with no friend
  left in the feature. So do targets, limits, their things and their place in a comparison group.
- Inviting or volunteering someone who has opted out gets 409 `opted_out`. For an invitation, that
  comes after `inviter_not_in` and `not_friends`, and before the other 409s.

### Things
- Only a tester can make a thing, but anyone can delete their own. Read-only access ends with the
  last one.
- Read-only access isn't holding a feature. It takes no place in the audience, doesn't keep anyone
  from being given an incompatible feature, and isn't counted as holding one.

### Graphs and accounts
- Names and ids have 1 to 64 letters, digits or `_-.@+`, and don't begin with a dot. Case matters.
- A version has one to three numbers, which compare in turn, so 5.10 is newer than 5.9.
- A batch is loaded whole or not at all, and its `ended_friendships` come last.
- When an account can't be removed, the 409 `in_use` gives one reason, and its `releases` has each
  feature once, sorted. To remove one tester without a shrink, opt them out first. An account in a
  comparison group can't be removed until that release is.
- A request that names a removed account, even to opt it back in, is answered as for any unknown
  account. Those whom it invited keep their `invited_by`, and other volunteers keep their order.
- A batch may load a removed id again. It has no friend and no place in a list.
- Removing a graph gets 409 `in_use` while it has releases, and only then 409 `has_opt_outs`.

### Requests and quotas
- A write's unknown query parameter gets 400 `unknown_name` even with no value. That comes after a
  401 or a 403, and before its body, the names in its path or its idempotency key are looked at.
  `field` is the first such parameter.
- A write that repeats an `idempotency-key` within a day gets the first reply, and isn't run again.
  It gets 409 `already_done` instead if that reply was over 1 MiB, or over 2,000 bytes while memory
  was half full. A different request with that key gets 409 `key_reused`.
- A token may use any number of keys, but each takes up to 500 bytes of memory for its day, or more
  with a long reply. Once keys and data fill three quarters of the server's memory, writes that add
  to them get 507. Opt-outs go on, in a reserve of a few percent more.
- There can be 100 graphs. Each can have 100 releases and 1,000 incompatible pairs, with 20 for one
  feature. An account can have 5,000 friends. A release can have 500,000 things, with 1,000 for one
  account. Passing one of these gets 409 `over_quota`. A removed account's opt-out counts toward no
  quota.
- A batch or a new release can have 32 MiB, and other bodies 64 KiB. Past that a request gets 413,
  so a large graph with long ids has to be loaded in several batches.
