# Notes

## Open questions
None.

## Rules that must always hold
1. An item that I added is never reported as new, even after a merge, a move of the ceiling, or past it.
2. Adding something that's already reported as seen changes nothing.
3. A call that's refused leaves my filter exactly as it was, and no call panics.
4. My filter's layers never take more memory than its ceiling, however I move that. Each one counts its
   bits, and 64 bytes for its record.
5. My filter grows when it's full and has the memory to. At the ceiling, my items are still accepted, and
   I'm told that the target no longer holds. Once I've been told of the ceiling, adding never clears it.
6. While my errors are within the target, I'm not told that the ceiling is reached until every layer is
   full, and all but 1% of the ceiling is used, or all but 4,096 bytes if that's more. Only the 2 TiB limit
   can end the growth sooner.
7. While I'm told that the target holds, new items are mistaken for seen ones no more often than that,
   given a good hash of the width that I stated.
8. With a good hash, at any target and whatever my filter has been through, I can add all of its room
   and the target still holds.
9. However often I raise the ceiling, and in whatever steps, growing never spends more than one shard's
   part of the target.
10. If I'm told that the target holds, a merge never loses it by overfilling a layer for lack of room.
11. Whatever I save is restored as the same filter by the hasher that it had then, even if that was a new
    one. A damaged file is refused.
12. A restore or a merge whose hasher gives its sample another hash than mine did is refused.

## Other rules
**The status and the room**
- The status turns to `:ceiling_reached` as soon as the last layer that fits is full, even though the
  estimate may stay under the target for a while.
- "Within the target" goes by the sum of the layers' error rates, which is a little over the estimate, and
  allows four standard deviations for chance. So the status can give up the target early: by about 0.1% of
  it at 32 bits and 0.001, and after one item with only a few bits. At 64 bits, the only chance is in
  counting the items, which costs 0.1% of the target at 1e-15, 3% at 1e-18, and next to nothing at
  ordinary targets.
- Layers that share many items have their errors counted twice. So after such merges, the estimate can
  be over twice the true rate, and the status can give up the target while it holds.
- The room can be 0 while the last few items still fit.
- The ceiling that's needed for some more items is at most 2% plus 4,096 bytes above the lowest that has
  that much room. It can be lower than the present one.

**Memory and growth**
- The ceiling doesn't count the settings, the hasher, or a merge's short working lists. Nor does it count
  the allocator's rounding, which can be up to 2 MB for a large layer.
- If the ceiling is raised after a layer was cut to fit it, the next layer is the rest of the doubled one,
  or as much of it as fits, and doubling goes on from there. A rest that's under a 64th of it, or 4,096
  bytes, is skipped.
- A filter with an overfilled layer goes on growing when it can, whatever its status. That layer's extra
  errors still count toward the target, after a raise or a restore too.
- A filter that needs a layer of over 2 TiB reports `:ceiling_reached`, and settings whose first layer would
  be that large are refused with `:ceiling_too_low`.

**Merging**
- A merge with no room to keep layers side by side combines the emptiest of a size. Under
  `:target_holds`, it's refused if that would overfill a layer, or fill an overfilled one further, even
  where the errors would have stayed within the target.
- Under another status, a merge is refused for its size only if one layer of each size wouldn't fit.
  That takes a filter with a higher ceiling, or cut layers that the two don't have in common.
- More merges than `shards` allows are accepted, and the status reports it if they lose the target.

**Refusals**
- When several things are wrong, the first is named. A width outside 1 to 64 always comes first, as
  `:bad_hash_width`. A new filter then checks the target, the initial capacity, the shards and the
  ceiling. A merge checks the hasher, the settings and then the room.
- A target below 2^-64 is refused, since no 64-bit hash could meet it.
- A ceiling under the memory in use is refused with `:below_memory_in_use`.
- Another name or another sample's hash is `:saved_with_other_hash` in a restore, and `:different_hash`
  in a merge, as another width is. That includes the same function with another sample.
- A merge or `set_hasher` refuses a second function that happens to hash alike, even if the filter is empty.
- A version from before samples refuses what's saved now, with `:unknown_format`. One from before
  cut layers does so only for a filter that has one.
