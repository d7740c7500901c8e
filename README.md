# growing_filter
This Stet package removes duplicates from a long import when you don't know how many rows will come. It
remembers each row in a few bytes, and tells you whether a row is definitely new or probably seen.

A row that you have added is never called new. The price is that a few new rows are mistaken for seen
ones. You choose the largest share of such errors, which is the **target**, and the most memory to use,
which is the **ceiling**. The filter is a Bloom filter made of **layers**, and it opens a larger, stricter
one whenever the others are full.

## Removing duplicates
Add the package to your project with `stet add PATH_TO_THIS_FOLDER local/growing_filter`. This program
prints `ann` and then `bob`.

```stet
import local/growing_filter { Filter, Hasher, Settings }
import xxh

fn hash_text(text: Str) -> u64 { xxh.xxh64(text) }

fn main() {
  hasher = Hasher("xxh64", hash_text, sample: "sample", width: 64)
  var seen = Filter.new(hasher, Settings { error_target: 0.001, max_bytes: 100_000_000 })

  for name in ["ann", "bob", "ann"] {
    if seen.add(name) == :definitely_new { Console.print(name) }
  }

  if seen.status() != :target_holds { Log.line("too many new rows may have been dropped") }
}
```
`add` records an item and says whether it was new, and `check` asks without recording. Items can be of
any type that you can hash. demo/main.stet is a longer example, which also saves and merges.

`Filter.new` fails with a `SettingsError` if it can't work with these settings:

| Setting | Default | Meaning |
|-|-|-|
| `error_target` | | The largest share of new items that may be mistaken for seen ones. |
| `max_bytes` | | The ceiling. Memory is only taken as layers are opened. |
| `initial_capacity` | 10,000 | About how many items the first layer holds. |
| `shards` | 2 | How many filters, this one included, can be merged within the target. |

At a target of 0.001, an item takes 3 to 7 bytes once a few layers have filled. On one core,
bench/main.stet added a million items in 0.06 s and 4 MB, and 30 million in 9 s and 132 MB.

## Knowing whether the target holds
The filter never refuses an item, so ask for its `status()` before you trust an import.

- `:target_holds` means that the errors are within your target, and that the filter can take more.
- `:ceiling_reached` means that every layer is full and the ceiling is used up. Further items **overfill**
  a layer, so the errors climb toward 100%. You also get it if an overfilled filter is over its target,
  and a layer twice its largest wouldn't fit.
- `:target_missed` means that the errors are over the target for another reason. You merged too many
  filters, or overfilled a layer under a lower ceiling, or your hash has too few bits.

`estimated_error_rate()` is the chance that a new item would now be mistaken for a seen one. It's
usually within 3% of the true rate, with three exceptions:

- It can be far too high if merged filters had many of the same items.
- It can be up to 6% low in a merged filter that's far past its ceiling. If that filter is under a few kB,
  it can be from 12% low to 8% high.
- It can be further off in a tiny filter that was once overfilled, even with no merge. One of 3,792 bytes
  estimated 49% errors and made 52%.

`memory_bytes()`, `layer_count()`, `settings()` and `hasher()` report the rest of the filter's state.

## Raising the ceiling
Each layer is twice the size of the last. When that won't fit, the filter opens a **cut** layer in the
memory that's left, unless that's at most 1% of the ceiling or 4,096 bytes. No layer can be over 2 TiB.

`set_ceiling` moves the ceiling to any figure from the memory in use upward. Raise it before it's reached,
since nothing takes back the errors of an overfilled layer. `room()` says how many more new items will
keep the target, and `ceiling_for(items)` gives a ceiling with room for so many, or none if there isn't
one. Both are quick enough to ask before every batch. Here, `added` counts your rows so far:

```stet
if seen.room() < batch.size {
  if seen.ceiling_for(max(added, batch.size)) is some(max_bytes) {
    seen.set_ceiling(max_bytes)
  } else {
    Log.line("no ceiling is sure to keep the target for that many rows")
  }
}
```
**Ask for as many rows again as you have added,** as this does, because every raise can add a layer.
These were the costs of five million rows in batches of 10,000, from a ceiling of 1,000,000:

| Each raise asks for | Layers | Memory | Relative time |
|-|-|-|-|
| As many rows again | 11 | 16.4 MB | 1 |
| One batch | 248 | 22.4 MB | about 9 |

Small raises also leave little margin. After them, 6% more rows with no raise made 4% errors.

The room is for added rows and not merged ones, and it's 0 unless the target holds. It errs low, by at
most 2% plus 1,000 items where the ceiling ends it. In two cases it's lower still, and `ceiling_for` may
then ask for too much, or give none for items that would fit:

- If the errors at the ceiling would be over 10%, the room is a few percent low at first. It's about 15%
  low at 90% errors, and a small part of what fits at over 99%.
- If they would be within a twentieth of the target, the room stops where chance could lose the target.
  That may be less than half way, mostly if `initial_capacity` is under 1,000.

## Saving and restoring
`save()` returns bytes that you can keep in a file or a database. Restoring them gives the same filter,
with the settings and the ceiling that it last had. A damaged file is refused.

```stet
saved = seen.save()
restored = Filter.restore(hasher, saved)
```
**Saving or restoring needs about twice the filter's memory,** and the ceiling doesn't count the saved
bytes. Nor does it count the allocator's rounding, which can add a fifth if there are thousands of small
layers.

## Merging
`merge` adds another filter's items to yours. The two need the same hasher and settings, apart from
`max_bytes`. The result can take the memory and the lookup time of both, so make room for both first:

```stet
both = seen.memory_bytes() + other.memory_bytes()
if seen.settings().max_bytes < both { seen.set_ceiling(both) }
seen.merge(other)
```
With less room, a merge may fail with `:ceiling_too_low`. While the target holds, it fails rather than
overfill a layer. Once the target is lost, it overfills layers, and fails only if that can't make them fit.

Set `shards` to the number of filters, and merge each one when it's finished. Merging it again changes
nothing, unless it has grown since. It may then count as another shard, so keeping two filters in step by
merging can lose the target.

Merging a thousand filters is usually quicker than filling them, but **it's much slower after small
raises.** A thousand filters with 40,000 layers between them took 52 s, which was longer than filling
them.

## Choosing a hash
A `Hasher` has a name, your hash function, a sample item and a width. The filter can't see any of these
three mistakes, so take care over them.

- **A poor hash drops rows silently.** Use xxh64, or a keyed hash such as SipHash if strangers choose the
  items. Don't use a CRC. Of 2,500,000 different addresses, CRC-32C dropped 51,837 while the status was
  `:target_holds`, where the low 32 bits of xxh64 dropped 1,386.
- **The width is taken on trust.** It's how many bits the hash has, from 1 to 64. Ten million items with
  a 32-bit hash make 0.2% errors whatever the target, and the reports only show that if the width is right.
- **Another hash would call your items new.** A restore or a merge is refused if the name or the sample's
  hash differs, but a hash that agrees on the sample can slip through. So choose a sample that's like your
  real items. A file from before hashers had samples is restored on its name alone, and is protected from
  its next save.

`set_hasher(hasher, sample)` gives a filter a new name, sample or width at any time, and takes no longer
for a large one. Saves, merges and reports then go by the new hasher, while earlier saves still need the
old one. A restore also takes its width from the hasher that you give it.

The function itself can't change. `set_hasher` and `merge` fail with `:different_hash` unless the two
functions are `==`. If two jobs have their own copies of one function, restore both filters with the same
copy.

## What's proved
These are proved for filters of Int with any hash, provided that the hash returns and memory doesn't run
out. proved.stet and the claims in src/ have the exact statements.

- No call panics or loops forever, whatever the settings, items or saved bytes.
- A new filter is empty. An added item is never called new, whatever is added or merged later.
- `add` answers as `check` would have, and adding a seen item changes nothing.
- The reported memory is never over the ceiling.
- `add` opens a layer when a new item finds the others full and there's memory for one, and overfills a
  layer only when it can't. Until a layer has been cut, each new one doubles or takes what's left.
- The status follows the rules above, going by the errors that the filter works out. A filter of up to
  1 TiB never reports the ceiling while it takes a third of it or less. That proof stops at 1,008 GiB if a
  layer of over 1 TiB was cut.
- `set_ceiling` and `set_hasher` change no item's answer. A ceiling from `ceiling_for` can always be set.
- A refused merge, ceiling or hasher leaves the filter exactly as it was.
- A merge keeps every item of both filters, and is refused if their hashers or settings differ, apart from
  the ceiling. Otherwise it succeeds if there's room for both, and then overfills no layer if neither had one.
- What you save is restored as exactly the same filter, and is refused for another name or sample's hash.

Keeping your items through a restore or a merge is proved only if both sides really hash alike. The filter
can't be sure of that, since even two functions that are `==` can hash differently.

## What's only tested
- **No error rate is proved,** so the target and the estimate are only tested. The counts of bits that
  they start from are proved, but the formulas aren't, and nor are each layer's limit and number of probes.
  Tests count real errors at targets from 0.9 to 10^-9, though samples can't see a rate below about 10^-6.
  They use exact rates for hashes of up to 16 bits, and for targets so strict that only equal hashes matter.
- Tests check the room and `ceiling_for` against the items that filters then take. Their allowances were
  fitted to trials, so a room that's too high is very unlikely, but isn't ruled out.
- Adding is proved never to clear `:ceiling_reached` unless it lowers the errors. That it never lowers
  them is only tested.
- A slow model checks that a merge without room for both overfills no layer while the target holds.
- Tests check the sizes of the layers that follow a cut one. From 1,008 GiB to 1 TiB, they also check that
  a filter with a cut layer can still grow, using the layers' sizes alone and merges with room for both.
- Scripts measure real memory on Linux, and the speed of merges, `room`, `ceiling_for` and `set_hasher`.
- Tests check that a damaged file is refused, that older files are restored, and that merging the same
  filter again changes nothing. Every restore checks the file's checksum and its layers at run time.
