// The saved form of a filter: a tag, its Stack in Stet's binary format, and the CRC-32C of both.
//
// The checksum matters because any bits make a plausible filter, and a lost bit would have an added
// item reported as new.

import bytes
import crc
import ./stack { Stack }

// The digit has to change if the bits that a key sets, or the shapes that settings give, ever do.
const tag = "GMF1"
const checksum_size = 4

pub type RestoreError = unknown_format | damaged | saved_with_other_hash(Text)

RestoreError is Shown {
  fn text(self) -> Text {
    match self {
      :unknown_format => "this isn't a saved filter, or it's from a later version"
      :damaged => "the saved filter is damaged or incomplete"
      :saved_with_other_hash(name) => "the filter was saved with another hash, named {name}"
    }
  }
}

pub fn save(stack: Stack) -> List<u8> {
  var saved = copy tag.bytes
  bytes.encode_to(stack, edit saved)
  saved.put_le32(crc.crc32c(0, saved))
  saved
}

pub fn restore(saved: [u8], hash_name: Str) -> Stack fails RestoreError {
  if not saved.starts_with(tag) { fail :unknown_format }

  end = saved.size - checksum_size
  if end < tag.size or saved.le32(end) != crc.crc32c(0, saved[..end]) { fail :damaged }

  stack = bytes.try_decode<Stack>(saved[tag.size..end]) else fail :damaged
  if stack.hash_name != hash_name { fail :saved_with_other_hash(stack.hash_name) }
  stack
}
