# Notes

## Open questions
- **Is the target also the limit?** The spec names both. If they were one number, a full release
  could take no invitations. So clusters fill a release up to its `target`, and invitations may go on
  up to its `limit`, which is the target unless a manager sets it higher.
- **Is read-only access "holding" a feature?** Here it isn't. Someone who can only read what they
  made takes no place in the audience, and may be given an incompatible feature.
- **Should a shrink hit its target exactly?** Here it withdraws only whole clusters, so it may end
  below the target.

## What must always hold
1. Widening a release never takes the feature from anyone.
2. Shrinking a release withdraws whole clusters, newest first, and no more than it has to.
3. Nobody holds two features that are marked as incompatible.
4. A release's audience never exceeds its limit.
5. Nobody in the comparison group gets the feature, by invitation or any other way.
6. Nobody is given a feature that their app is too old for, or that none of their friends has.
7. Someone who loses a feature can still read what they made with it.
