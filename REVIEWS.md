# Reviews

## 2027-01-06, at 7aec00d
Two bugs, both in `room()`, and both at unusual settings. None was found in `set_hasher`.

Unless it says otherwise, the target is 0.001, other settings are the defaults, and the hash is xxh64,
stated as 64 wide. Row N is `memberN@example.com`, and rows are added in order from 0.

### Bugs
**1. The room is 7% low where the ceiling ends it, and no ceiling is offered for rows that already fit.**
- Input: an empty filter with `initial_capacity: 100`, a ceiling of 8,500,000, and the low 32 bits of
  xxh64, stated as 32 wide. Ask `room()` and `ceiling_for(2_500_000)`, and then add rows.
- Right answer: a room of at least 2,583,811, and so some ceiling. The filter takes 2,637,562 new rows
  with `:target_holds`. It then says `:ceiling_reached`, and a raise brings `:target_holds` back. So the
  ceiling ends the room, and README.md and NOTES.md let it be low by at most 2% plus 1,000.
- What it did: the room was 2,442,043, and `ceiling_for` gave none, on which README.md's example panics.
- Also too low, with the ceiling ending it:

  | Filter | Room | New rows that fit |
  |-|-|-|
  | The same, with a capacity of 1 and a ceiling of 9,500,000 | 2,399,899 | 2,907,964 |
  | 64 bits, target 1e-15, capacity 2, 1 shard, ceiling 90,000, empty | 5,264 | 8,356 |
  | 64 bits, target 0.5, capacity 200,000, 1 shard, 564,749 rows under 160,096, raised to 320,192 | 149,047 | 153,287 |

**2. At very loose targets, the room is too high after an overfilled filter's ceiling is raised.**
- Input: a target of 0.9, `initial_capacity: 200_000`, `shards: 1` and a ceiling of 160,096. Add 1,050,000
  rows, and set the ceiling to 100,000,000. The status is `:target_holds`. Ask `room()`, and add rows
  until that many have been reported as new.
- Right answer: a room of at most 335,816, which is how many keep `:target_holds`. Rule 11 in NOTES.md
  says that I can add all of the room and the target still holds.
- What it did: the room was 357,698, and the status after so many was `:target_missed`. The measured
  error rate was 0.874, so it's the promised status that's broken, and not the target itself.
- With a target of 0.6, 650,000 rows and a raise to 320,000, the room is 150,043 and 149,886 fit.
  I saw no room that was too high at a target of 0.5 or under.

### For the owner to decide
README.md or NOTES.md names each of these gaps. This is what they cost.
1. **Should README.md's way of raising the ceiling be so slow?** From a ceiling of 1,000,000, I ran its
   `room()` and `ceiling_for` example before each batch of 10,000. Twenty million rows took 142 s, 388
   layers and 91 MB. With the ceiling set once for all of them, they took 9 s, 11 layers and 62 MB.
   Past the ceiling, 6% more rows took the first filter's errors to 58%, and the second's to 0.04%.
   Both say `:ceiling_reached`. README.md warns only of slower lookups.
2. **Should a save keep more than one sample?** I added 100,000 rows such as `Member7@example.com`, with
   README.md's sample, `sample`. A hasher of the same name that lowercases first restored the save, and
   reported 99,985 of them as new. Retiring a real address for `sample` makes this likelier.
   `set_hasher` has the same gap: I used a hash that strips the first matching suffix in a Set, and gave
   it that Set in reverse, with `sample`. It was accepted, and after a save and a restore with it,
   99,978 of 100,000 rows were new.
3. **Should a merge that's just short of room be refused, so that I can raise the ceiling?** Two filters
   have 640,000 different rows each, under 1,900,000. Merged under 3,800,000, they make 0.04% errors.
   Under one byte less, the merge succeeds with 0.65% and `:ceiling_reached`, and a quarter of the
   ceiling unused. No later raise takes those errors back.
4. **A save from before samples restores with any hash of its name.** With another function,
   tests/first_version.bin reported all 50 of its items as new. An earlier ticket asked for this.

### What else was tried
All of it was through callers that aren't committed, and found nothing more.
- 1,500 random runs of 30 steps on three filters: adding, moving the ceiling, merging twice and with a
  copy of itself, new hashers, and saving and restoring. Targets ran from 0.3 to 6e-20, hashes from 20
  to 64 bits, and names from empty to 70,000 bytes, with a NUL and a newline. No item was lost, no
  refused merge changed a filter, and adding never cleared `:ceiling_reached`. None of 880,000 rooms was
  too high, and `ceiling_for` agreed with `room()` at ceilings of up to 8 TiB.
- The room after merging 2 to 28 filters, at targets from 0.001 to 0.9. Merging a hundred filters that
  grew by small raises took 1 s, with room for them or without.
- Every cut and every flipped bit of a 15 KB save, and the save twice over. All were refused.
- A 4.5 GB filter took a new hasher in 1 µs, and was saved and restored with all of its rows.
- SipHash with the same key and another. README.md's examples, and `claim never panics`, in a new project.
- Not tried: filters near 1 TiB.

## 2027-01-06, a second review, at 8e6cef6
Two more bugs, both in unusual use. The gaps for the owner are likelier to hurt, since the first two drop
new rows at ordinary settings. The settings and the rows are as above, and those two bugs are still open.

### Bugs
**3. Merging a thousand filters that grew by small raises takes up to six minutes.**
- Input: 1,000 filters with `shards: 1000` and a ceiling of 100,000. Filter S, counting from 0, gets the
  100,000 rows from 100,000 × S, in batches of 1,000 + 3 × S. Before each batch, run README.md's `room()`
  and `ceiling_for` example for that batch size. They come to 40,212 layers and 547,880,360 bytes. Merge
  them in order into an empty filter with a ceiling of 493,092,324, which is nine tenths of that.
- Right answer: seconds. README.md holds merging a thousand to twice the time that filling them took,
  and filling these took 32 s. With the same rows and no raises, the merges take 1 s in all, even under
  a ceiling of 420,000,000, which is too low for them too.
- What it did: the merges took 364 s, and the slowest took 7 s to bring in about half a megabyte. With
  room for all of them, they took 54 s. Short of room, 300 such filters took 15 s, and 100 took 0.6 s.

**4. At targets of 1e-12 or under, the estimate can be far too high, and the target is given up early.**
- Input: a target of 1e-15, `initial_capacity: 10_000_000` and a ceiling of 1,000,000,000. Ask `room()`
  and `ceiling_for(1)`, add row 0, and ask for the status and the estimate.
- Right answer: `:target_holds`, and about 2^-64, or 5.4e-20, since a new item all but needs that one
  row's hash. There should be room for thousands: with the default capacity, the room is 11,552.
  README.md's only reason for an estimate that's too high is a merge, and there was none.
- What it did: the empty filter had a room of 0, and no ceiling would do for 1 item. After that one row,
  the status was `:target_missed` and the estimate was 1.7e-15, which is 30,000 times too high.
- It's milder with the default capacity. At a target of 1e-12, ten million rows give `:target_missed` and
  1.02e-12, and `ceiling_for(10_000_000)` is none beforehand. The rate should be about 6e-13. With a
  capacity of 10,000,000, the same rows give `:target_holds`.
- These rates are too small to sample, so I worked the right ones out from the number of rows.

### For the owner to decide
5. **Should merging a few rows be able to ruin a filter that has room for millions?** Under a ceiling of
   100,000,000, 24 million rows give `:target_holds`, a room of 7,808,731 and 0.03% errors. I merged in one
   filter with equal settings and 100,000 other rows, as `shards: 2` allows. That succeeded, with **4.8%
   errors**, `:ceiling_reached` and a room of 0. Merging 10,000 rows gave 1.0%, and 5,000 gave 0.17%.
   A raise afterward gives `:target_missed`, but one of 0.5% beforehand keeps the target, at 0.05%.
   - This is gap 3, but it needs no near miss. A filter that has opened its smaller last layer has no
     memory to spare, however much room it reports.
   - Planning doesn't prevent it. With the ceiling from `ceiling_for(2_000_000)`, merging 500,000 rows
     into 1,500,000 gave 7.3% errors. README.md doesn't warn that the room isn't for merged rows.
   - After small raises it's worse. I made 100 filters as in bug 3, with `shards: 100` and batches of
     1,000 + 40 × S. Under nine tenths of their memory, every merge succeeded, and left 98% errors.
6. **Should README.md say that a CRC isn't a "good hash"?** The comment on `Hasher.new` gives a CRC-32 as
   its example. With `crc.crc32c`, stated as 32 wide, 51,837 of 2,500,000 different rows were dropped as
   seen. That's **2.1%, with `:target_holds`** and an estimate of 0.09%. The hash is at fault, since 51,200
   of them repeat an earlier row's CRC, but nothing warns of it. `crc.crc32` dropped only 646 of these rows.
7. **Should README.md say that saving takes twice the memory?** A process with a 100 MB filter peaked at
   about 100 MB, and at about 200 MB if it saved or restored it. Only NOTES.md says that the ceiling
   leaves out the saved bytes, so someone who sets it near their machine's memory may be unable to save.

### What else was tried
All of it was through callers that aren't committed, and found nothing more.
- 904 saves written by four earlier versions, built from this history, with merged and overfilled filters
  among them. Each restored, took a new hasher, kept the target through its room (up to 100,000 rows),
  and was saved and restored again with every row.
- Real errors in 700 filters that were raised, overfilled and merged up to 120 times, at targets from
  0.001 to 0.9 and widths from 20 to 64. None was over its target with `:target_holds`, and no estimate was
  too low. In 24 samples it was too high, by up to 27% where merges had used up much of a 20-bit hash.
- The room after merging 300 and 3,000 tiny filters, which was within its bounds.
- Items that are Strs, bytes and records, including an empty one and one of 10 MB. Hashes that are
  multiples of the row number, including by the constant that the probes step by.
- A 1 MB filter given 60 million rows, and then saved, restored and given the largest Int as its ceiling.
  `ceiling_for` at both ends of Int. Adding past the ceiling is about as quick as before it.
- Not tried: a save moved to another platform.
