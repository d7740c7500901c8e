# growing_filter
A Bloom filter for Stet that grows as it fills, for removing duplicates when you don't know how many
items will come. It answers `:definitely_new` or `:probably_seen`, and opens larger, stricter layers
to keep its share of wrong "seen" answers under your target, until it reaches your memory ceiling.

Add it to your project with `stet add PATH_TO_THIS_FOLDER local/growing_filter`.

```stet
import local/growing_filter { Filter, Hasher, Settings }
import xxh

fn hash_text(text: Str) -> u64 { xxh.xxh64(text) }

fn main() {
  hasher = Hasher { name: "xxh64", hash: hash_text }
  var seen = Filter.new(hasher, Settings { error_target: 0.001, max_bytes: 100_000_000 })

  for name in ["ann", "bob", "ann"] {
    if seen.add(name) == :definitely_new { Console.print(name) }  // Prints ann and bob.
  }

  if seen.status() != :target_holds { Log.line("too many new rows may have been dropped") }

  saved = seen.save()  // These bytes can go in a file or a database.
  restored = Filter.restore(hasher, saved)
  Console.print(restored.check("bob").name)  // Prints probably_seen.
}
```
demo/main.stet also merges two filters and runs into the ceiling. Build it with
`stet build demo/main.stet -o tmp/demo`, and run `tmp/demo`.

| Call | What it does |
|-|-|
| `Filter.new(hasher, settings)` | Makes an empty filter, or fails with a `SettingsError`. |
| `check(item)` | Says whether the item has been seen. |
| `add(item)` | Says the same, and records the item. It never refuses one. |
| `status()` | Says whether the error target still holds (see below). |
| `estimated_error_rate()` | The chance that a new item would now be mistaken for a seen one. |
| `memory_bytes()`, `layer_count()` | How far the filter has grown. |
| `merge(other)` | Adds another filter's items, or fails with a `MergeError`. |
| `save()`, `Filter.restore(hasher, bytes)` | Write and read it as bytes. Reading may fail with a `RestoreError`. |
| `settings()`, `hasher()` | What it was made with. |

| Setting | Default | Meaning |
|-|-|-|
| `error_target` | | The largest share of new items that may be mistaken for seen ones. |
| `max_bytes` | | The memory ceiling. Memory is only taken as layers are opened. |
| `initial_capacity` | 10,000 | About how many items the first layer holds. Each later one is twice the size. |
| `shards` | 2 | How many filters, this one included, can be merged within the target. |

**The hash** is yours, and items can be of any type. It should use all 64 bits. Change its name
whenever you change the function or its seed: a restore can only compare names, and another hash
would report your items as new. If strangers choose the items, use a keyed hash such as SipHash.

**The status** is one of:
- `:target_holds`.
- `:ceiling_reached`: the filter needed another layer and had no room for it. It still takes items
  and forgets none, but its error rate climbs toward 1.
- `:target_missed`: the layers' error rates add up to more than the target for another reason. You
  merged more filters than `shards`, or the target is so strict that equal 64-bit hashes break it.

**Merging** needs the same hasher and settings, apart from `max_bytes`. Full layers are kept side by
side while they fit, so the result can take the memory and the lookup time of both filters.

**Size and speed.** At a target of 0.001, an item takes 3 to 7 bytes once a few layers have filled.
Since layers double, allow the higher figure in your ceiling. On one core, bench/main.stet added a
million items in 0.06 s and 4 MB, and 30 million in 9 s and 132 MB.

## What's proved
These are checked for filters of Int with any hash (proved.stet), and for the layers that every
filter is made of. They're about calls that return, and don't rule out a panic.
- An added item is never reported as new, whatever is added or merged in later.
- Merging filters with the same hasher keeps every item of both, and a refused merge changes nothing.
- `add` answers as `check` would have, and adding an item that's reported as seen changes nothing.
- The memory that a filter reports for its layers is never over its ceiling.
- Adding takes a layer past its limit only when all are full and no other can be opened. The status
  is then `:ceiling_reached`.
- The status is `:target_holds` only if no layer is past its limit and the estimate meets the target.
- If a saved filter is restored successfully with its hasher, it's exactly the one that was saved.

## What's only tested
- That new items are reported as new as often as the target asks: that the layers' limits add up to
  less than the target, and that the estimate matches the errors made. This assumes a good hash.
- That a layer is opened whenever it fits, and that a healthy filter's status is `:target_holds`.
- That sound files and matching filters are accepted, and that others are refused.

Settings, and a saved file's checksum and layer sizes, are checked at run time. So is the rule that
a new layer has room for an item. The reported memory was compared with a process's by hand.
