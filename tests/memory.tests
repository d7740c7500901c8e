// Compares the memory that a filter reports with what it asks the heap for.
import growing_filter { Filter, Settings }
import sim
import ./fixtures { identity_hasher }
import ./helpers { cramped, empty, filled, roomy }

// The ceiling leaves out the hasher, whose name the filter keeps a copy of.
const name_bytes = 16

const first_version: [u8] = embed "first_version.bin"

// A layer's record is reported as 64 bytes, and takes at least this many.
fn is_reported(allocated: Int, filter: Filter<Int>) -> Bool {
  filter.memory_bytes() - 16 * filter.layer_count()
    <= allocated
    <= filter.memory_bytes() + name_bytes
}

test "a filter allocates the memory that it reports, after every item" {
  settings = each(roomy, cramped, Settings { ..roomy, max_bytes: 30_000 })
  var filter = empty(settings)
  var allocated = sim.bytes_allocated(() => { filter = empty(settings) })
  for n in 0..30_000 {
    expect is_reported(allocated, filter)
    allocated += sim.bytes_allocated(() => { _ = filter.add(n) })
  }
}

test "a restored filter allocates the memory that it reports" {
  saved = filled(roomy, 0, each(0, 700, 3000, 30_000)).save()
  var filter = empty(roomy)
  allocated = sim.bytes_allocated(() => { filter = Filter.restore(identity_hasher(), saved) })
  expect is_reported(allocated, filter)
}

test "a filter that's upgraded from the first version allocates the memory that it reports" {
  var filter = empty(roomy)
  allocated =
    sim.bytes_allocated(() => { filter = Filter.restore(identity_hasher(), first_version) })
  expect is_reported(allocated, filter)
}
