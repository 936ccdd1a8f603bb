// Wraps some bytes as the text of a link, so that a link that's been damaged doesn't open.
//
// Two letters give the size of the body, which is in base64, and eight hex digits give the body's
// checksum. Since it begins with two letters, no one slip can make a number of it.
import codec
import crc

pub const longest_link = 500

// This is the most that fits in the longest link.
pub const most_bytes = 367

const mark_size = 2
const checksum_size = 8

const letters = "abcdefghijklmnopqrstuvwxyz"

fn size_mark(size: Int) -> Text {
  require 0 <= size <= longest_link
  claim result.size == mark_size and result[0] == 'a' + size / 26 and result[1] == 'a' + size % 26

  (high, low) = (size / 26, size % 26)
  "{letters[high..high + 1]}{letters[low..low + 1]}"
}

fn checksum(body: Str) -> Text { codec.hex(crc.crc32(0, body).be_bytes()) }

// The link begins with its body's size, and ends with its body's checksum.
spec fn is_intact(link: [u8]) -> Bool {
  end = link.size - checksum_size
  end >= mark_size
    and link[0] == 'a' + (end - mark_size) / 26
    and link[1] == 'a' + (end - mark_size) % 26
    and link[0] <= 'z'
    and link[end..] == codec.hex_of(big_endian_bytes(crc.crc32_of(0, link[mark_size..end]), 4))
}

pub fn seal(contents: [u8]) -> Text {
  require contents.size <= most_bytes
  claim result.size <= longest_link and is_intact(result)

  body = codec.base64_url(contents)
  size_mark(body.size) + body + checksum(body)
}

pub fn unseal(link: Str) -> List<u8>? {
  claim if result is some(contents) { contents.size <= most_bytes and seal(contents) == link }
  claim if result is not none { link.size <= longest_link and is_intact(link) }

  if not mark_size + checksum_size <= link.size <= longest_link { return none }
  body = link.bytes[mark_size..link.size - checksum_size]
  contents = try codec.from_base64_exact(body, codec.base64_url_safe)
  if seal(contents) == link { contents } else { none }
}

// A link is written in letters, digits, hyphens and underscores, and opens as what was sealed.
pub proof fn links_open(contents: [u8]) {
  require contents.size <= most_bytes
  claim codec.is_alphanumeric_or(seal(contents), "-_")
  claim unseal(seal(contents)) == some(contents)
}

pub proof fn no_link_opens_when_cut_short(link: Str, short: Str) {
  require unseal(link) is not none
  require short.size < link.size and link.starts_with(short)
  claim unseal(short) is none and short.to_int() is none
}

pub proof fn no_link_opens_with_a_character_changed(link: Str, changed: Str, at: Int, byte: u8) {
  require unseal(link) is not none
  require 0 <= at < link.size and byte != link[at]
  require changed.bytes == link.bytes.with_item_at(at, byte)
  claim unseal(changed) is none and changed.to_int() is none

  end = link.size - checksum_size
  if mark_size <= at < end {
    body = link.bytes[mark_size..end]
    crc.crc32_shows_change(0, body, at - mark_size, byte)
    prove changed.bytes[mark_size..end] == body.with_item_at(at - mark_size, byte)
    prove changed.bytes[end..] == link.bytes[end..]
  } else if at >= end {
    prove changed.bytes[mark_size..end] == link.bytes[mark_size..end]
    prove changed.bytes[end..][at - end] != link.bytes[end..][at - end]
  }

  prove changed[0] is 'a'..='z' or changed[1] is 'a'..='z'
}
