# Reviews

## 2027-01-09, at 6349c9e

**No bug found.**

### What I tried
All of it went through the built server.
- 600 random histories of 150 steps, against a model written apart from the project's. They used
  every write route, odd ids (`a+`, `a..b`, `opt-out`, 64 letters), small pages, previews and about
  350 kills. Every status, list, count and access agreed.
- No token, a wrong one and the app's on the managers' routes; repeats with an idempotency key; odd
  paths, numbers, versions, cursors and values of `forget_things`.
- Twelve callers at once, who resized two incompatible releases, invited, volunteered, opted out and
  removed accounts, and were cut off by kills. No acknowledged removal or opt-out was lost.
- A second server on the same folder (refused), the folder behind a link (works), and a journal cut
  in half or emptied (it refuses to start, and says why).
- Circles of 3 to 20 with stray friendships between them. No cluster split a circle.
- A million friendships in several shapes, batches near 32 MiB, and 100 releases to the whole of the
  largest graph while an app kept writing. That store restarted in 8 s.

### For the owner to decide
Each follows NOTES.md or README.md, so I don't count it as a bug, but it could hurt someone.
1. **With several releases, most closed accounts can't be removed.** This is the first open question
   in NOTES.md. Each release draws its own comparison group, so they add up. With 1,000 made-up
   accounts and ten default releases with no testers, 633 removals got 409 `in_use`. The reply
   doesn't say which release is in the way. Meanwhile, opting the account out keeps it from being
   given a place.
2. **Removing a graph forgets its opt-outs, with no warning** (rule 12). Ann opts out, and a manager
   removes the graph and loads the same accounts again. The next release gives ann `full` access.
   Removing just her account would have kept the opt-out, and removing a release that has things
   needs `forget_things`.
3. **A mistyped mark protects nobody.** A mark needs no release, and case matters. So
   `PUT G/incompatible/Polls/events` gets 204, and then `polls` and `events` go to the same people.
4. **A tester can be left with nobody to use the feature with.** Ann and bo are a cluster, and bo
   opts out and is removed. Ann keeps `full` access and her place, with no friend. No report names
   such testers.
5. **Releasing in pairs on a dense graph comes near the ten-second limit.** With a million random
   friendships among 1,650 to 1,800 accounts and `cluster_size` 2, a release to everyone took 7.7 to
   8.4 s, and the app's writes waited that long. README.md says one to seven seconds, and that it
   takes a "much slower" machine to get a 503, but one a quarter slower would do. I saw no 503. On a
   like graph, the default `cluster_size` took under a second.

### What's called proved
I found no listed rule that's false. But in a scratch copy, `stet prove` passed with all of these
slips, so README.md now says that those parts are only tested:
- The routes to opt out and to remove an account reported success for one id, and did nothing.
- The access route swapped the graph and the feature, and said `read_only` where it should say
  `none`.
- Removing one release was accepted, and left it there.
