// The saved form of a filter: a tag, its sample's hash, its Stack in Stet's binary format, and the
// CRC-32C of all three.
//
// The checksum matters because any bits make a plausible filter, and a lost bit would have an added
// item reported as new.

import bytes
import crc
import ./plan { SettingsError }
import ./stack { Stack }

// A new tag is needed if this layout, the bits that a key sets, or the shapes that settings give,
// ever change.
const whole_layers_tag = "GMF2"

// The same layout, for a filter with a cut layer, which earlier versions would take for damaged. It
// skips 3, since one flipped bit would turn either of the other tags into that.
const cut_layer_tag = "GMF4"

// The first version saved no sample's hash. Its files are still read.
const no_sample_tag = "GMF1"

const tag_size = 4
const sample_hash_size = 8
const checksum_size = 4

pub type RestoreError = unknown_format | damaged | saved_with_other_hash(Text) | bad_hash_width

RestoreError is Shown {
  fn text(self) -> Text {
    match self {
      :unknown_format => "this isn't a saved filter, or it's from a later version"
      :damaged => "the saved filter is damaged or incomplete"
      :saved_with_other_hash(name) => {
        "the filter was saved by a hasher named {name}, and this one's name or sample's hash differs"
      }
      :bad_hash_width => SettingsError.bad_hash_width.text()
    }
  }
}

pub fn save(stack: Stack, sample_hash: u64) -> List<u8> {
  tag = if stack.has_cut_layer() { cut_layer_tag } else { whole_layers_tag }
  var saved = copy tag.bytes
  saved.put_le64(sample_hash)
  bytes.encode_to(stack, edit saved)
  saved.put_le32(crc.crc32c(0, saved))
  saved
}

pub fn restore(saved: [u8], hash_name: Str, sample_hash: u64) -> Stack fails RestoreError {
  has_sample = saved.starts_with(whole_layers_tag) or saved.starts_with(cut_layer_tag)
  if not has_sample and not saved.starts_with(no_sample_tag) { fail :unknown_format }

  start = if has_sample { tag_size + sample_hash_size } else { tag_size }
  end = saved.size - checksum_size
  if end < start or saved.le32(end) != crc.crc32c(0, saved[..end]) { fail :damaged }

  stack = bytes.try_decode<Stack>(saved[start..end]) else fail :damaged
  if stack.hash_name != hash_name or (has_sample and saved.le64(tag_size) != sample_hash) {
    fail :saved_with_other_hash(stack.hash_name)
  }

  stack
}
