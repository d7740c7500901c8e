# Notes

## Open questions
- **Does the error target have to survive a merge?** It can't survive any number of them, since the
  errors of merged filters add up. So a setting, `shards`, says how many filters will be merged, and
  each keeps to that share of the target. It's 2 unless it's set. Merging more is allowed, and the
  filter reports it if the target is then missed.
- **Should a smaller last layer use up what's left under the ceiling?** The spec says that each
  layer is larger, so none is opened, and about half of the ceiling may stay unused.

## Rules that must always hold
1. An item that I added is never reported as new, even after a merge or past the ceiling.
2. Adding something that's already reported as seen changes nothing.
3. My filter never takes more memory than its ceiling.
4. At the ceiling, my items are still accepted, and I'm told that the target no longer holds.
5. While I'm told that the target holds, new items are mistaken for seen ones no more often than that.
6. A restored filter is the one that I saved, and a damaged file is refused.
