# growing_filter
A Bloom filter for Stet that grows as it fills, for removing duplicates when you don't know how many
items will come. It answers `:definitely_new` or `:probably_seen`, and opens larger, stricter layers
to keep its share of wrong "seen" answers under your target, until it reaches your memory ceiling.

Add it to your project with `stet add PATH_TO_THIS_FOLDER local/growing_filter`.

```stet
import local/growing_filter { Filter, Hasher, Settings }
import xxh

fn hash_text(text: Str) -> u64 { xxh.xxh64(text) }

fn main() {
  hasher = Hasher("xxh64", hash_text, sample: "sample", width: 64)
  var seen = Filter.new(hasher, Settings { error_target: 0.001, max_bytes: 100_000_000 })

  for name in ["ann", "bob", "ann"] {
    if seen.add(name) == :definitely_new { Console.print(name) }  // Prints ann and bob.
  }

  if seen.status() != :target_holds { Log.line("too many new rows may have been dropped") }

  saved = seen.save()  // These bytes can go in a file or a database.
  restored = Filter.restore(hasher, saved)
  Console.print(restored.check("bob").name)  // Prints probably_seen.
}
```
demo/main.stet also merges two filters and runs into the ceiling. Build it with
`stet build demo/main.stet -o tmp/demo`, and run `tmp/demo`.

| Call | What it does |
|-|-|
| `Hasher(name, hash, sample, width)` | Describes your hash (see below). |
| `Filter.new(hasher, settings)` | Makes an empty filter, or fails with a `SettingsError`. |
| `check(item)` | Says whether the item has been seen. |
| `add(item)` | Says the same, and records the item. It never refuses one. |
| `status()` | Says whether the error target still holds (see below). |
| `room()` | About how many more items can be reported as new with the target still holding. |
| `ceiling_for(items)` | The ceiling that has room for so many more, or none if no ceiling would do. |
| `set_ceiling(max_bytes)` | Moves the ceiling, or fails with a `CeilingError` if that's under the memory in use. |
| `set_hasher(hasher, sample)` | Takes a hasher with a new name, sample or width, or fails with a `HasherError`. |
| `estimated_error_rate()` | The chance that a new item would now be mistaken for a seen one. |
| `memory_bytes()`, `layer_count()` | How far the filter has grown. |
| `merge(other)` | Adds another filter's items, or fails with a `MergeError`. |
| `save()`, `Filter.restore(hasher, bytes)` | Write and read it as bytes. Reading may fail with a `RestoreError`. |
| `settings()`, `hasher()` | Its settings and its hasher, as last set. |

| Setting | Default | Meaning |
|-|-|-|
| `error_target` | | The largest share of new items that may be mistaken for seen ones. |
| `max_bytes` | | The memory ceiling. Memory is only taken as layers are opened. |
| `initial_capacity` | 10,000 | About how many items the first layer holds. Each later one is twice the size, if that fits. |
| `shards` | 2 | How many filters, this one included, can each be merged once within the target. |

**The hash** is yours, and items can be of any type. If strangers choose the items, use a keyed
hash such as SipHash. The filter can't see any of these mistakes:
- **A poor hash.** A good one, such as xxh64 or SipHash, gives two different items the same hash no more
  often than chance would, however alike they are. A CRC isn't one. Of 2,500,000 rows such as
  `member7@example.com`, CRC-32C had 51,837 dropped as seen, where the low 32 bits of xxh64 had 1,386.
  Neither the estimate nor the status shows a poor hash: that filter said `:target_holds` and 0.09%.
- **A wrong width.** The width is how many bits the hash has, from 1 to 64, and it's taken on trust.
  The estimate and the status count equal hashes by it: ten million items with a 32-bit hash make
  0.2% errors, whatever the target. If you state too many bits, neither shows them. A restore takes
  the width from the hasher that it's given, so that a wrong one can be put right.
- **Another hash that agrees on the sample,** which would report your items as new. A filter keeps
  and saves its hasher's name and its sample's hash, and refuses a restore or a merge if either
  differs. That catches a new function, seed or key, but two hashes that agree on the sample can't
  be told apart. So choose a sample that's like your real items, and keep to it unless you change it
  with `set_hasher`.

A filter that was saved before hashers had samples is restored on its name alone. It takes the
sample's hash from the hasher that restores it, and is protected by that from its next save.

**A new hasher** can be given to a filter at any time, to rename it, retire a sample or put a width
right. That takes no longer for a large filter than for a small one.

```stet
seen.set_hasher(Hasher("xxh64", hash_text, sample: "sample", width: 64), sample: "sample")
```
Saves, merges and reports then go by the new hasher, and what you saved earlier still needs the old one.
The function can't change, since your items would be reported as new. So the call fails with
`:different_hash` unless the hasher's function is `==` to the filter's, and gives the new sample the same
hash. You pass the sample again for that check, since a hasher keeps only its hash. If two jobs have
their own copies of one function, restore both of their filters with the same copy.

**The status** is one of:
- `:target_holds`. You always get this while some layer has room and the errors are within the target.
- `:ceiling_reached`: every layer is full and the ceiling is used up. Or else a layer was overfilled,
  the errors are over the target, and a layer twice the largest wouldn't fit. The filter still takes
  items and forgets none, but its error rate climbs toward 1.
- `:target_missed`: the layers' error rates add up to more than the target for another reason. You
  merged more than `shards` allows for (see below), or a layer was overfilled under a
  lower ceiling, or the hash is too narrow for so many items at this target.

**The ceiling.** When a doubled layer won't fit, the filter opens a smaller one in what's left. It may
leave 1% unused, or 4,096 bytes if that's more. Raise the ceiling before it's reported, since that
can't take back the errors of an overfilled layer:

```stet
if seen.room() < batch.size {
  if seen.ceiling_for(batch.size) is some(max_bytes) {
    seen.set_ceiling(max_bytes)
  } else {
    Log.line("no ceiling is sure to keep the target")
  }
}
```
Each small raise adds a layer, which slows lookups, so ask for several batches at once if you can.
The room, and the ceiling that's needed for more items, are for added rows and not merged ones.
Neither question changes the filter or reads its bits, and the two together took 0.4 ms when asking
about 500 billion items.

`room()` allows for unopened layers, earlier merges and the hash's width, and is 0 unless the target
holds. It errs low, by at most 2% plus 1,000 items where the ceiling ends it. In two cases it has to be
lower still to be safe, and `ceiling_for` may then ask for more, or give none for items that would fit:
- **The errors at the ceiling would be over 10%,** as after overfilling at a loose target. New items then
  fill a layer unevenly. The room is a few percent low at first, about 15% low at 90% errors, and a small
  part of what fits at over 99%.
- **They would be within a twentieth of the target.** Chance then decides whether the target lasts that
  far, mostly if `initial_capacity` is under 1,000. The room stops where it could be lost, which may be
  less than half way.

**Merging** needs the same hasher and settings, apart from `max_bytes`. Full layers are kept side by
side while they fit, so the result can take the memory and the lookup time of both filters. Merge
each filter once, when it's finished. One that has grown since you last merged it may count as
another shard, so keeping two filters in step by merging can lose the target.

A merge that's short of room may fail with `:ceiling_too_low`, and then changes nothing. While your
filter says `:target_holds`, it fails if it would overfill a layer, even if the settings are equal. Under
another status, it overfills layers instead, and only fails if that can't make them fit. A ceiling of
both filters' memory together always does:

```stet
both = seen.memory_bytes() + other.memory_bytes()
if seen.settings().max_bytes < both { seen.set_ceiling(both) }
seen.merge(other)
```

**Size and speed.** At a target of 0.001, an item takes 3 to 7 bytes once a few layers have filled.
A filter that has used up its ceiling is near the lower figure. On one core, bench/main.stet added a
million items in 0.06 s and 4 MB, and 30 million in 9 s and 132 MB.

## What's proved
These are proved for filters of Int with any hash (proved.stet), and for the layers that every
filter is made of. They suppose that your hash returns, and that memory doesn't run out. Several of
them share two gaps:
- **Keeping your items through a restore or a merge is proved only if both sides really hash alike.**
  The filter can't be sure of that. A restore goes by the name and one sample. A merge and `set_hasher`
  also compare the functions, but two can be `==` and still hash differently, as when they store Sets
  in different orders.
- **No error rate is proved.** "Within the target" means that two figures which the filter works out
  both meet it: the estimate, and the sum of the layers' rates, with a margin for chance in the count
  of equal hashes. A layer is "full" when one more item could take it past its limit, and "overfilled" once it's
  past. Working out those figures and limits is only tested. The counts that the figures start from are
  proved: how many bits a layer has set, and how many of the possible probes those would let through.

**Adding**
- No call panics or loops forever, whatever the settings, items or saved bytes, so `add` never
  refuses an item. To carry that into your program, put `claim never panics` on your own function.
- A new filter has no items, and keeps the hasher and settings that you gave it. None is made with a
  width outside 1 to 64.
- An added item is never reported as new, whatever is added or merged later.
- `add` answers as `check` would have, and adding an item that's reported as seen changes nothing.

**Memory and growth.** The ceiling's "last bit" is 1% of it, or 4,096 bytes if that's more.
- The memory that a filter reports is 8 bytes for each word of bits and 64 for each layer, and is
  never over its ceiling.
- `set_ceiling` succeeds exactly from the memory in use upward, and changes no item's answer, other
  setting or reported memory. A refusal changes nothing.
- A ceiling that `ceiling_for` returns can always be set, and for 0 items or fewer it's the memory in
  use. That your items will then fit, or that no ceiling would do, is only tested, and so is `room()`.
- `add` opens a layer exactly when a new item finds them all full, and either the next one fits or
  more than the last bit is left, within the limit of 2 TiB for a layer. It overfills a layer only when
  all are full and no other can be opened.
- A new layer is twice the largest if that fits, and otherwise it's a smaller one that takes what's
  left. Once a filter has a smaller layer, the sizes of its later ones are only tested.

**The status**
- It's `:target_holds` whenever some layer has room and the errors are within the target, whatever
  the filter has been through.
- It's `:ceiling_reached` in exactly two cases. In the first, all the layers are full and no other can
  be opened. In the second, a layer is overfilled, the errors are over the target, and a layer twice
  the largest wouldn't fit. Otherwise it's `:target_holds` exactly when the errors are within the target.
- Adding never clears `:ceiling_reached` in the first case. In the second, it could only do so by
  lowering the errors, and that it never does is only tested.
- A filter of up to 1 TiB doesn't report the ceiling while it takes at most a third of it, or while its
  errors are within the target and more than the last bit is left. Nor does a merge of two that together
  take at most a third of it, and at most 1 TiB. But these stop at 1,008 GiB if a filter has a smaller
  layer in place of one of over 1 TiB (see below).

**Merging, saving and new hashers**
- A merge keeps every item of both filters, and a refused one changes nothing. It's refused if the hash
  functions aren't `==`, if the names, widths or samples' hashes differ, or if any setting but
  `max_bytes` does. Otherwise it succeeds whenever the ceiling has room for both.
- If neither filter had an overfilled layer, a merge with room for both leaves none. If a tighter
  ceiling makes it leave one, the status isn't `:target_missed`: a lost target is put down to the ceiling.
- What `save` returns is always restored by `hasher()`, as exactly the filter that was saved. It's
  refused exactly when a hasher has another name, another sample's hash, or a width outside 1 to 64.
  A restored filter has the hasher that it was given.
- `set_hasher` succeeds exactly when the width is from 1 to 64, the functions are `==`, and the filter's
  own function gives the sample the hash that the new hasher recorded. The filter then reports that
  hasher, which restores whatever it saves. No item's answer, setting, layer count or reported memory
  changes. A refusal changes nothing, and nor does the hasher that it already has.

## What's only tested
- **The error target itself,** which needs a good hash and floats that no proof here follows. Tests
  check that the layers' limits add up to less than the target, and that the planned number of
  shards leaves the status at `:target_holds`. They check the same sum over thousands of small raises
  of the ceiling. test/error_target.stet counts real errors at targets
  from 0.9 to 10^-9, in full, merged and overfilled filters. Its samples can't see a rate below
  about 10^-6.
- **The room, and the ceiling that it needs.** tests/room.tests holds the room to the items that
  filters then take, after merges, overfilling and raises, and with narrow hashes. tests/planning.tests
  checks that setting the answer of `ceiling_for` gives the room, and that no much lower one would.
  test/planned_import.stet runs five million rows, and times both questions. tests/crowding.tests
  adds all the room when nearly all of a loose target is spent. The forecast's allowances for chance and
  for uneven filling were fitted to trials, so a room that's too high is very unlikely but not ruled out.
- **That adding never lowers the errors,** smaller layers included. The prover can't show that `ln`,
  `log1p`, `powi` and `sqrt` never fall. Other formulas would change the status at its boundary, and
  remembering the status would mean working out the errors in `add`.
- **From 1,008 GiB to 1 TiB, with a smaller layer in place of one of over 1 TiB,** that a filter taking
  a third of its ceiling doesn't report it. A restore accepts a file that has nearly all of such a layer
  and no other, and that filter can't grow. So a proof for every filter would need a change to growth,
  or to which files restore. src/plan.tests grows filters into that range under many ceilings, alone and
  merged with room to spare, and checks that each has another layer to open. It works on the layers'
  shapes, since real ones would be too large, and leaves out filters that a merge once had to squeeze.
- **A new hasher:** that the filter saves the same bytes as one that was made with it, and that the time
  doesn't depend on its size (tests/new_hasher.tests and test/corrected_width.stet).
- **The estimate.** It's within 3% of those counts, beyond sampling error. It can be too high if
  merged filters had many of the same items, since it counts their shared errors twice. At targets too
  strict to sample, tests/strict.tests holds it to within 3% of the exact rate, from the first item on.
  The 3% doesn't hold far past the ceiling, where a merged filter overfills several layers of one size.
  Trials there found it up to 6% low in filters of a few kB or more, and from 12% low to 8% high in
  tiny ones.
- **Narrow hashes.** At each width up to 16, tests/widths.tests checks every possible hash, and holds
  the status to the exact error rate. test/narrow_hash.stet runs ten million items at 32 bits. Tests
  also check that the width changes neither the bits, the growth nor which targets are accepted.
- **Real memory.** Growing and restoring allocate no more than the reported figure and the hasher's
  name. On Linux, test/real_memory.stet also holds a process's peak to within 10 MB of it, merges
  included, with up to 280 MB of filters in a few dozen layers. With thousands of small layers, the
  allocator's rounding can add a fifth.
- **Each layer's limit and number of probes, and the first one's size.** Whole layers are compared
  with the first version's formulas, and a smaller one with fixed figures, so that saved filters stay readable. The proofs rely on ranges that the
  code holds these numbers to, and that valid settings stay inside those is only tested.
- **That a merge overfills no layer while the target holds,** if there's no room for both filters. The
  merge is tried out first, without copying any bits. src/merging.tests draws filters and ceilings, and
  checks that this refuses exactly the merges that would overfill a layer, or can't fit at all.
- **Merging many filters.** test/many_shards.stet holds merging a thousand to twice the time that
  filling them took. Tests also check that a merge at the ceiling shares the items out among layers.
- That a damaged file is refused, that one from before samples is restored, and that merging the same
  filter again changes nothing.

Settings are checked at run time. So are a saved file's checksum, and that its layers have the right
shapes and counts, and fit under its ceiling.
