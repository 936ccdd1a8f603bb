pub const alphabet = "abcdefghijklmnopqrstuvwxyzABCDEFGHIJKLMNOPQRSTUVWXYZ0123456789-_"

// Each way of cutting the link short, changing one of its characters or adding a full stop.
pub fn damaged(link: Str) -> List<Text> {
  var links: List<Text> = ["{link}."]
  for at in 0..link.size {
    links.push(link[..at])
    for other in alphabet.chars {
      changed = "{link[..at]}{other}{link[at + 1..]}"
      if changed != link { links.push(changed) }
    }
  }

  links
}

// The checksum is zlib's, of "aGk".
expect seal("hi") == "adaGkd30c1917"
expect seal(List.filled(most_bytes, u8(255))).size == 500

type Contents = List<u8> where it.size <= 40

test "a link gives back what was sealed in it, but not once it's damaged" (contents: Contents) {
  link = seal(contents)
  expect unseal(link) == contents and link.bytes.all(byte => alphabet.has(byte))
  for other in damaged(link) { expect unseal(other) is none and other.to_int() is none }
}

test "text that wasn't sealed is turned away" (text: Text) {
  expect unseal(text) is none and unseal(text.repeat(200)) is none
}
