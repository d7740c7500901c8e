# Notes

## Open questions
None.

## Rules that must always hold
1. An item that I added is never reported as new, even after a merge or past the ceiling.
2. Adding something that's already reported as seen changes nothing.
3. My filter's layers never take more memory than its ceiling, counting each one's bits and 64 bytes
   for its record. However I move the ceiling, that stays true and nothing is forgotten.
4. At the ceiling, my items are still accepted, and I'm told that the target no longer holds.
5. While I'm told that the target holds, new items are mistaken for seen ones no more often than that,
   given a good hash of the width that I stated.
6. A filter that I saved can be restored, and is the same one. A damaged file is refused.
7. My filter grows when it's full and has room to, and no call panics.
8. A restore or a merge whose hasher gives its sample another hash than mine did is refused, and
   changes nothing.
9. I'm never told that the ceiling is reached while a layer has room and the errors are within the
   target. Once I've been told, adding never clears it.
10. While my errors are within the target, I'm not told that the ceiling is reached until all but 1% of
    it is used, or all but 4,096 bytes if that's more. Only the 2 TiB limit comes sooner.
11. With a good hash, at any target and whatever my filter has been through, I can add all of its room
    and the target still holds.
12. However often I raise the ceiling, and in whatever steps, growing never spends more than one shard's
    part of the target.
13. Once my filter has taken a new hasher, that hasher restores whatever I save.
14. If a new hasher is refused, my filter is exactly as it was.
15. If I'm told that the target holds, a merge never loses it by overfilling a layer for lack of room. A
    refused merge leaves my filter exactly as it was.

## Other rules
- The status turns to `:ceiling_reached` as soon as the last layer that fits is full, even though the
  estimate may stay under the target for a while.
- "Within the target" goes by the sum of the layers' error rates, which is a little over the estimate.
  So the status can give up the target while the estimate is still just under it.
- With under 64 bits, the status also allows four standard deviations for chance. So it can give up the
  target early: by about 0.1% of it at 32 bits and 0.001, and after one item with only a few bits.
- At 64 bits, it allows only for miscounting the items. That's 0.1% of the target at 1e-15, 3% at 1e-18,
  and next to nothing at ordinary targets.
- A width outside 1 to 64 is refused with `:bad_hash_width`, before anything else is looked at. A merge
  of unequal widths is refused with `:different_hash`.
- The ceiling doesn't count the settings, the hasher, the bytes that `save` returns, a merge's short
  working lists, or the allocator's rounding, which can be a fifth of a small layer, and up to 2 MB
  for a large one.
- When a doubled layer won't fit, a smaller one takes all that's left, unless that's within rule 10's
  last bit. If the ceiling is then raised, the next layer is the rest of the doubled one, or as much of
  it as fits, and doubling goes on from there. A rest that's under a 64th of it, or 4,096 bytes, is
  skipped.
- Once a layer is overfilled and the errors are over the target, the status is `:ceiling_reached` if a
  layer twice the largest wouldn't fit, and `:target_missed` if it would. The filter grows either way.
- A ceiling can be set to anything from the memory in use upward. A lower one is refused with
  `:below_memory_in_use`.
- The room is 0 unless the status is `:target_holds`. It errs low, by as much as README.md says, so it
  can be 0 while the last few items still fit.
- The ceiling that's needed for some more items gives at least that much room, and is at most 2% plus
  4,096 bytes above the lowest that would. It can be lower than the present one.
- Another sample's hash is refused with the same errors as another name: `:saved_with_other_hash` and
  `:different_hash`. That includes the same function with another sample.
- A filter can take a new hasher under any status, in a time that doesn't depend on its size. Saves and
  merges then go by that hasher, and the estimate, the status and the room by its width. Earlier saves
  still need the old one.
- A new hasher's function has to be `==` to the filter's, and give the new sample the same hash. So, as
  in a merge, a second function that happens to hash alike is refused, even by an empty filter.
- A version from before samples refuses what's saved now, with `:unknown_format`. One from before
  smaller layers does so only for a filter that has one.
- A restored filter has the settings that it was saved with, and the ceiling that was last set. If a
  layer was overfilled before the ceiling was raised, its extra errors count toward the target.
- A merge with no room to keep layers side by side combines the emptiest of a size. Under
  `:target_holds`, it's refused if that would overfill a layer, or fill an overfilled one further, even
  where the errors would have stayed within the target.
- Under another status, a merge is refused for its size only if one layer of each size wouldn't fit.
  That takes a filter with a higher ceiling, or smaller layers that the two don't have in common.
- The target needn't survive more merges than `shards` allows, or repeated merges of growing filters.
  They're accepted, and the status reports a miss. Merging the same filter twice changes nothing the
  second time, but if it has grown in between, it may count as another shard.
- Layers that share many items have their errors counted twice. So after such merges, the estimate can
  be over twice the true rate, and the status can give up the target while it holds.
- A target below 2^-64 is refused, since no 64-bit hash could meet it.
- No layer is larger than 2 TiB. A filter that needs one reports `:ceiling_reached`, and settings whose
  first layer would be larger are refused with `:ceiling_too_low`.
