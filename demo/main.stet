// Removes the duplicates from a mailing list that arrives in parts, with no idea of its size.
import growing_filter { Filter, Hasher, Settings }
import xxh

fn hash_address(address: Str) -> u64 { xxh.xxh64(address) }

// Stands in for reading a file. A real import would write out each address that's new.
fn import_members(edit seen: Filter<Str>, from: Int, to: Int) {
  var kept = 0
  for member in from..to {
    if seen.add("member{member}@example.com") == :definitely_new { kept += 1 }
  }

  Console.print("  kept {kept.with_commas()} of {(to - from).with_commas()} rows")
  report(seen)
}

fn report(seen: Filter<Str>) {
  verdict = match seen.status() {
    :target_holds => "the target holds"
    :ceiling_reached => "out of room, so the target no longer holds"
    :target_missed => "the target no longer holds"
  }

  layers = seen.layer_count().with_noun("layer", "layers")
  percent = (100.0 * seen.estimated_error_rate()).to_fixed(3)
  Console.print("  {layers}, {seen.memory_bytes() / 1000} kB, {percent}% errors: {verdict}")
}

fn main() {
  hasher = Hasher("xxh64", hash_address, sample: "sample", width: 64)
  settings = Settings { error_target: 0.001, max_bytes: 1_500_000 }

  Console.print("The first file has no duplicates.")
  var seen = Filter.new(hasher, settings)
  import_members(edit seen, 0, 8000)

  Console.print("After a save and a restore, the second file repeats 3,000 of its rows.")
  saved = seen.save()
  seen = Filter.restore(hasher, saved)
  import_members(edit seen, 5000, 105_000)

  Console.print("Another worker imports a third file.")
  var worker = Filter.new(hasher, settings)
  import_members(edit worker, 105_000, 165_000)

  Console.print("Its filter is merged in.")
  seen.merge(worker)
  report(seen)

  Console.print("The last file has no duplicates, but it's too long for the memory ceiling.")
  import_members(edit seen, 165_000, 565_000)
}
