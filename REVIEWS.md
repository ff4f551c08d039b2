# Reviews

## 2027-01-09, at 6349c9e

**No bug found.**

### What I tried
All of it went through the built server.
- 600 random histories of 150 steps, against a model written apart from the project's. They used
  every write route, odd ids (`a+`, `a..b`, `opt-out`, 64 letters), small pages, previews and about
  350 kills. Every status, list, count and access agreed.
- No token, a wrong one and the app's on the managers' routes; repeats with an idempotency key; odd
  paths, numbers, versions, cursors and values of `forget_things`.
- Twelve callers at once, who resized two incompatible releases, invited, volunteered, opted out and
  removed accounts, and were cut off by kills. No acknowledged removal or opt-out was lost.
- A second server on the same folder (refused), the folder behind a link (works), and a journal cut
  in half or emptied (it refuses to start, and says why).
- Circles of 3 to 20 with stray friendships between them. No cluster split a circle.
- A million friendships in several shapes, batches near 32 MiB, and 100 releases to the whole of the
  largest graph while an app kept writing. That store restarted in 8 s.

### For the owner to decide
Each follows NOTES.md or README.md, so I don't count it as a bug, but it could hurt someone.
1. **With several releases, most closed accounts can't be removed.** This is the first open question
   in NOTES.md. Each release draws its own comparison group, so they add up. With 1,000 made-up
   accounts and ten default releases with no testers, 633 removals got 409 `in_use`. The reply
   doesn't say which release is in the way. Meanwhile, opting the account out keeps it from being
   given a place.
2. **Removing a graph forgets its opt-outs, with no warning** (rule 12). Ann opts out, and a manager
   removes the graph and loads the same accounts again. The next release gives ann `full` access.
   Removing just her account would have kept the opt-out, and removing a release that has things
   needs `forget_things`.
3. **A mistyped mark protects nobody.** A mark needs no release, and case matters. So
   `PUT G/incompatible/Polls/events` gets 204, and then `polls` and `events` go to the same people.
4. **A tester can be left with nobody to use the feature with.** Ann and bo are a cluster, and bo
   opts out and is removed. Ann keeps `full` access and her place, with no friend. No report names
   such testers.
5. **Releasing in pairs on a dense graph comes near the ten-second limit.** With a million random
   friendships among 1,650 to 1,800 accounts and `cluster_size` 2, a release to everyone took 7.7 to
   8.4 s, and the app's writes waited that long. README.md says one to seven seconds, and that it
   takes a "much slower" machine to get a 503, but one a quarter slower would do. I saw no 503. On a
   like graph, the default `cluster_size` took under a second.

### What's called proved
I found no listed rule that's false. But in a scratch copy, `stet prove` passed with all of these
slips, so README.md now says that those parts are only tested:
- The routes to opt out and to remove an account reported success for one id, and did nothing.
- The access route swapped the graph and the feature, and said `read_only` where it should say
  `none`.
- Removing one release was accepted, and left it there.

## 2027-01-09, second review, at b971fd4

**One bug found.** It loses no data, and it takes an unusually dense graph.

### Bug: with popular volunteers, a default release can't be widened while the app is in use
**Input.** It's all within the quotas.
1. Load a graph `g` of 35,700 accounts and 1,000,000 friendships, all with app 5.10. There are 1,700
   popular accounts, `star0` to `star1699`. Each has 20 friends of its own, `fanN-0` to `fanN-19`,
   who know nobody else. The other 966,000 friendships are among the stars, and are Python's
   `random.Random(1).sample(list(itertools.combinations(stars, 2)), 966_000)`.
2. `POST /graphs/g/releases` with `{"feature":"p","target":0,"seed":1}`.
3. `PUT /graphs/g/releases/p/volunteers/starN` for each star in turn. Each gets 204.
4. Keep an app making small writes in another graph, as `app_in_use` in test/harness.py does.
5. `POST /graphs/g/releases/p/widen` with `{"target":35700}`.

**The right answer** is 200 within seconds. README.md says that releasing to all of a graph with a
million friendships takes "one to seven seconds", and that it takes "a much slower machine" to get a
503. This machine isn't one: with step 3 left out, the same widening takes 1.3 s.

**What it did.** It answered 503 `unavailable` after 12 to 13 s, and granted nobody. It did so on
all three tries, and the app's writes in the other graph waited for up to 10 s.
- With `comparison_size` 0, the 503 came after 16 s, and a preview took as long.
- With just the first 800 stars as volunteers, it succeeded in 9.5 s.
- It succeeds if nothing else is writing (13 s), or in four smaller widenings (5 s at most).

This goes beyond point 5 of the first review, which needed `cluster_size` 2 and saw no 503.

### What else I tried
All of it went through the built server, and I found no other bug.
- A store written by 8570190, before volunteers and opt-outs. Its lists, counts and a preview were
  the same after the upgrade. The old build then refused the new data, and said why.
- Little memory, a journal that can't grow, and the data folder removed or replaced while in use.
  Writes that couldn't be saved got 503 or 507, and none was reported as saved.
- Sixty graphs of 100,000 accounts, loaded twelve at a time, then 24 large releases at once, 24
  previews at once, 36 removals and a kill. All succeeded, and no access check took over 0.1 s.
- Repeats of a large widening and shrink, before and after a kill. None ran twice. A reply of over
  1 MiB isn't kept, so its repeat gets 409 `already_done`. One caller's key is no use to another.
- Pages of accounts with 5,000 friends and the longest ids, the extreme seeds, repeated and unknown
  JSON fields, and encoded or empty parts of a path. The log named no account and no token.

### For the owner to decide
1. **A shrink by one can withdraw everyone.** Invitations grow a cluster past `cluster_size`. On
   1,000 made-up accounts, a release with target 5 and limit 200 grew by invitation to one cluster
   of 200, and a shrink to 199 left nobody. That follows rule 2, and a preview would show it. But
   README.md says that a shrink "can trim what invitations added".
2. **A busy app can have its opt-outs refused.** The server library allows each token 100,000
   idempotency keys a day, and one app token acts for every account. After that many writes with
   keys, an opt-out with a new key got 429 `too_many`. Without a key it worked. NOTES.md doesn't
   list this limit.
3. **An unknown query parameter is ignored, though an unknown JSON field gets 400.** So
   `POST R/shrink?preview=true` really shrinks the release. A `?limit=…` on that route, written as
   for its preview, is dropped without a word.
