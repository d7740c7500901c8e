# Notes

## Open questions
- **Are the errors "within the target" as soon as the estimate is?** I've kept the test that the status
  already used, which is a little stricter (see "Other rules"). So a filter with an overfilled layer
  can say `:ceiling_reached` just before its estimate passes the target. Going by the estimate alone
  would break rule 5.

## Rules that must always hold
1. An item that I added is never reported as new, even after a merge or past the ceiling.
2. Adding something that's already reported as seen changes nothing.
3. My filter's layers never take more memory than its ceiling, counting each one's bits and 64 bytes
   for its record.
4. At the ceiling, my items are still accepted, and I'm told that the target no longer holds.
5. While I'm told that the target holds, new items are mistaken for seen ones no more often than that,
   given a good hash of the width that I stated.
6. A filter that I saved can be restored, and is the same one. A damaged file is refused.
7. My filter grows when it's full and has room to, and no call panics.
8. A restore or a merge whose hasher gives its sample another hash than mine did is refused, and
   changes nothing.
9. I'm never told that the ceiling is reached while a layer has room and the errors are within the
   target. Once I've been told, adding never clears it.

## Other rules
- The status turns to `:ceiling_reached` as soon as the last layer that fits is full, even though the
  estimate may stay under the target for a while.
- The status goes by the sum of the layers' error rates, which is a little over the estimate. So after
  too many merges, it can be `:target_missed` while the estimate is still under the target.
- With under 64 bits, the status also allows four standard deviations for chance. So it can give up the
  target early: by about 0.1% of it at 32 bits and 0.001, and after one item with only a few bits.
- A width outside 1 to 64 is refused with `:bad_hash_width`, before anything else is looked at. A merge
  of unequal widths is refused with `:different_hash`.
- The ceiling doesn't count the settings, the hasher, the bytes that `save` returns, a merge's short
  working lists, or the allocator's rounding, which can be a fifth of a small layer, and up to 2 MB
  for a large one.
- Layers only double, so about half of the ceiling may stay unused.
- Another sample's hash is refused with the same errors as another name: `:saved_with_other_hash` and
  `:different_hash`. That includes the same function with another sample.
- A version from before samples refuses what's saved now, with `:unknown_format`.
- A restored filter has the settings that it was saved with. To raise its ceiling, merge it into an
  empty filter. If a layer was already overfilled, its extra errors count toward the target.
- A merge with no room to keep layers side by side combines the emptiest of a size. It's refused
  for its size only if even that wouldn't fit, which takes a filter with a higher ceiling.
- The target needn't survive more merges than `shards` allows, or repeated merges of growing filters.
  They're accepted, and the status reports a miss. Merging the same filter twice changes nothing the
  second time, but if it has grown in between, it may count as another shard.
- Layers that share many items have their errors counted twice. So after such merges, the estimate can
  be over twice the true rate, and the status can give up the target while it holds.
- A target below 2^-64 is refused, since no 64-bit hash could meet it.
- No layer is larger than 2 TiB. A filter that needs one reports `:ceiling_reached`, and settings whose
  first layer would be larger are refused with `:ceiling_too_low`.
