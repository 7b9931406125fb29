// Finds the UTF-8 characters that a name leaves unfinished. `read` runs on past one, so a
// replacement mustn't be cut in one either.

// Whether the last bytes begin a UTF-8 character, and are too few to finish it.
pub spec fn ends_partway(text: [u8]) -> Bool {
  any at in 0..text.size {
    lacks_bytes(text[at], text.size - at - 1)
      and every later in at + 1..text.size { 0x80 <= text[later] <= 0xbf }
  }
}

// Each byte that begins a character has all the continuation bytes that it calls for.
pub spec fn has_whole_chars(name: [u8]) -> Bool {
  every at in 0..name.size {
    every next in at + 1..=name.size {
      if lacks_bytes(name[at], next - at - 1) { next < name.size and 0x80 <= name[next] <= 0xbf }
    }
  }
}

// Whether a character that begins with this byte calls for more continuation bytes than `count`.
spec fn lacks_bytes(first: u8, count: Int) -> Bool {
  match first {
    0xc2..=0xdf => count < 1
    0xe0..=0xef => count < 2
    0xf0..=0xf7 => count < 3
    0xf8..=0xfb => count < 4
    0xfc..=0xfd => count < 5
    else => false
  }
}

// How many of the last bytes are a UTF-8 character that isn't finished. Bash still allows the
// characters of five and six bytes, which UTF-8 once had.
pub fn unfinished_size(text: [u8]) -> Size {
  claim (result > 0) == ends_partway(text)
  claim if result > 0 {
    result <= min(text.size, 5) and text[text.size - result] >= 0xc2
  }

  start = text.find_last_where(byte => byte is not 0x80..=0xbf) else return 0
  full_size = match text[start] {
    0xc2..=0xdf => 2
    0xe0..=0xef => 3
    0xf0..=0xf7 => 4
    0xf8..=0xfb => 5
    0xfc..=0xfd => 6
    else => 1
  }

  if text.size - start < full_size { text.size - start } else { 0 }
}
