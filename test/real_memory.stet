// Compares the memory that filters report with what Linux says that this process has held. It goes
// by the peak, so memory that's only held during a call counts too.
import growing_filter { Settings }
import io
import /tests/fixtures { add_rows, identity_hasher, identity_sample, with_rows }

const status_file = "/proc/self/status"

// A strict target fills memory with few items.
const settings = Settings { error_target: 1e-9, max_bytes: 114_000_000, initial_capacity: 30_000 }

// The allocator may put a large layer in pages of 2 MB. With small pages, the figures agree to
// within 0.2 MB.
const slack_bytes = 10_000_000

fn peak_bytes() -> Int {
  status = io.read(status_file).utf8_lossy()
  lines = status.lines()
  line = lines.first_where(line => line.starts_with("VmHWM:")) else panic("no peak is listed")
  1024 * (line.words().get(1)?.to_int() else panic("the peak isn't a number"))
}

fn expect_peak(stage: Str, start: Int, low: Int, high: Int) {
  held = peak_bytes() - start
  Console.print("{stage}: held {held} bytes, and expected {low} to {high}")
  if not (low - slack_bytes <= held <= high + slack_bytes) { panic("that's the wrong memory") }
}

fn main() {
  if not io.exists(status_file) {
    skip_file = Env.get("SKIP_FILE") else panic("only Linux has {status_file}")
    io.save("{skip_file}", "only Linux has {status_file}")
    return
  }

  start = peak_bytes()
  var filter = with_rows(identity_hasher(), settings, 0, 4_500_000)
  expect_peak("growing", start, filter.memory_bytes(), filter.memory_bytes())

  // This leaves two of every layer, and no room for a larger one.
  other = with_rows(identity_hasher(), settings, 4_500_000, 9_000_000)
  filter.merge(other)
  both = filter.memory_bytes() + other.memory_bytes()
  expect_peak("merging", start, both, both)

  // This one's last layer only fits once twins have been combined, which has to be done first.
  var larger = with_rows(identity_hasher(), settings, 9_000_000, 18_000_000)
  others = other.memory_bytes() + larger.memory_bytes()
  filter.merge(larger) catch :ceiling_too_low {}
  if filter.status() != :target_holds { panic("the merge should have been refused") }
  expect_peak("refusing", start, filter.memory_bytes() + others, filter.memory_bytes() + others)

  // At this width the target is already lost, so the merge goes ahead.
  filter.set_hasher(identity_hasher(width: 1), identity_sample)
  larger.set_hasher(identity_hasher(width: 1), identity_sample)
  filter.merge(larger)
  if filter.status() != :ceiling_reached { panic("no twins had to be combined") }
  add_rows(edit filter, 18_000_000, 20_000_000)
  expect_peak("at the ceiling", start, filter.memory_bytes() + others, settings.max_bytes + others)

  // Using them here keeps them in memory until the end.
  if other.check(4_500_000) != larger.check(9_000_000) { panic("an item was forgotten") }
}
