# Notes

## Open questions
None.

## What must always hold
1. Widening a release never takes the feature from anyone.
2. Shrinking a release withdraws whole clusters, newest first, and no more than it must to get
   within the number sent. It never raises a target or a limit, and lets nobody in.
3. Nobody holds two features that are marked as incompatible.
4. A release's audience never exceeds its limit.
5. Nobody in the comparison group gets the feature, by invitation or any other way.
6. Nobody is given a feature that their app is too old for, or that none of their friends has.
7. Someone who loses a feature can still read what they made with it, until that thing is deleted or
   a manager removes the release and asks to forget its things.
8. A limit is only raised, and a mark only dropped, when a manager asks for that. Neither happens as
   a side effect, to make room for someone.
9. A friendship is between two accounts of one graph, goes both ways, and is counted once.
10. A default comparison group never leaves a new release that asked for two or more testers with
    none.
11. While two features are marked as incompatible, nobody in one's comparison group is newly given
    the other.
12. Someone who has opted out holds no feature, and is in no list of volunteers, until they opt back
    in. Nothing else ends an opt-out, unless a manager removes the graph and asks to forget its
    opt-outs.
13. Nobody loses a feature except with their whole cluster in a shrink, or by opting out themselves.
14. Volunteering gets nobody past any rule, and each new cluster of testers has the earliest
    volunteer who could join.
15. Removing an account leaves no friendship that names it, and the graph's counts stay right.
16. Removing an account gives nobody a feature, takes none away, and deletes nothing that anyone
    made.
17. No write goes ahead with a query parameter that its route doesn't take.
18. An opt-out is never refused because of how many idempotency keys its token has used.

## Other rules
- An account is eligible for a release if it hasn't opted out, its app is new enough, and it's in
  neither the audience nor the comparison group of that release or an incompatible one.
- A new cluster is connected, and ends where a circle of friends does or at `cluster_size`. It has
  just one account only if that account's friend is already in the group.
- Each new cluster of testers starts from the earliest volunteer who can join. That's one who's
  eligible, and has a friend in the audience so far or, with room for two, an eligible friend.
- When no volunteer can join, widening goes on with the accounts that had the largest share of their
  friends in the audience when it began, so widening after a shrink may not bring back the same
  people. It stops short of the target if nobody eligible is left who would have a friend in it.
  Widening to the same target tries again.
- Volunteering grants nothing by itself, and is open to those who can't have the feature. A repeat
  keeps its first place, and so does someone who gets the feature. Leaving the list takes nothing
  away, and a shrink takes no account of it. The list is removed with its release.
- A new release can name 500 `volunteers`, counting repeats. The first that's unknown (404) or has
  opted out (409 `opted_out`) refuses the release. After that, a list has no limit.
- A volunteer's `status` is the first that applies of `in`, `in_comparison_group`, `app_too_old`,
  `in_clashing_trial`, `no_friend` (none is in the audience or eligible) and `waiting`.
- Someone who opts out leaves every audience and list of volunteers in the graph, and leaves alone.
  Their cluster and those they invited stay, even with no friend left in the feature. So do targets,
  limits, their things and their place in a comparison group. Opting back in gives nothing back.
- Inviting or volunteering someone who has opted out gets 409 `opted_out`. For an invitation, that
  comes after `inviter_not_in` and `not_friends`, and before the other 409s.
- A new release's limit is its target, unless the manager sets it higher.
- Widening can't lower the target or the limit. Without a `limit`, it raises that only to meet the
  target.
- A shrink may be sent any `target` up to the release's limit. It saves the smaller of that number
  and the old target. The limit becomes the `limit` sent, or else the number sent. A `limit` below
  the number gets 400. Otherwise, either one above the old limit gets 409 `not_narrower`.
- A shrink takes whole clusters, however invitations have grown them, so it may end far below the
  number sent.
- The comparison group is chosen in clusters when the release is made, before any tester, and never
  changes. By default it's a tenth, rounded down, of the eligible accounts that have an eligible
  friend, and at least two. It passes over the new release's `volunteers`, though they count toward
  that size. It doesn't pass over their friends, so it can leave a volunteer with `no_friend`. It
  falls short if nobody who's left would have a friend in it.
- A release for which nobody can be set aside gets 409 `no_comparison_group`, unless its
  `comparison_size` is 0. Otherwise, one with no `comparison_size` and a target of 2 or more gets
  409 `no_testers` if it would start with no tester. Neither saves anything.
- A release passes over both the audience and the comparison group of an incompatible one.
- Two features can't be marked as incompatible while someone holds both. A mark needs no release,
  and outlasts one. It's accepted even if one's testers are in the other's comparison group.
- `comparison_with_incompatible` and `holds_incompatible` go by today's marks and audiences. An
  account counts once. Read-only access, or being in the other comparison group, doesn't count.
- An invitation takes effect at once, and someone who was withdrawn can be invited back.
- App versions and friendships are checked when someone joins. A later downgrade or an ended
  friendship doesn't take the feature away, even with no friend left in it.
- An account can't be removed while it holds a feature, has a thing or is in a comparison group. The
  409 `in_use` gives one such reason, and its `releases` has the feature of each release that's in
  the way, once each and sorted. To remove one tester without a shrink, opt them out first. An
  account in a comparison group can't be removed until that release is.
- A removed account's friendships end, and it leaves every list of volunteers, where the others keep
  their order. A request that names it, even to opt it back in, is then answered as for any unknown
  account. Those whom it invited keep their `invited_by`.
- A batch may load a removed id again. It has no friend and no place in a list, but if it had opted
  out, it still has. That opt-out stays in the store until its graph is removed, and counts toward
  no quota.
- A graph with any opt-out, even a removed account's, gets 409 `has_opt_outs` if it's removed
  without `?forget_opt_outs=true`. While it has releases, `in_use` comes first either way.
- A version has one to three numbers, which compare in turn, so 5.10 is newer than 5.9.
- Only a tester can make a thing, but anyone can delete their own. Read-only access ends with the
  last one.
- Read-only access isn't holding a feature. It takes no place in the audience, and doesn't keep
  anyone from being given an incompatible one.
- A batch is loaded whole or not at all, and its `ended_friendships` come last.
- A write's unknown query parameter gets 400 `unknown_name` even with no value. That comes after a
  401 or a 403, and before its body, the names in its path or its idempotency key are looked at.
  `field` is the first such parameter. A `GET` ignores them.
- A write that repeats an `idempotency-key` within a day gets the first reply, and isn't run again.
  It gets 409 `already_done` instead if that reply was over 1 MiB, or over 2,000 bytes while memory
  was half full.
- A token may use any number of keys, but each takes up to 500 bytes of memory for its day, or more
  with a long reply. Once keys and data fill three quarters of the server's memory, writes that add
  to them get 507. Opt-outs go on, in a reserve of a few percent more.
- Names and ids have 1 to 64 letters, digits or `_-.@+`, and don't begin with a dot.
- There can be 100 graphs. Each can have 100 releases and 1,000 incompatible pairs, with 20 for one
  feature. An account can have 5,000 friends. A release can have 500,000 things, with 1,000 for one
  account. Passing one of these gets 409 `over_quota`.
- A batch or a new release can have 32 MiB. Past that it gets 413, so a large graph with long ids
  has to be loaded in several batches.
