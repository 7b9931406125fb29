// Turns a name's bytes into text that's safe to print, and back.
import unicode

// Whether a person can see the character for what it is. Spaces other than U+0020 don't count.
pub fn is_visible(c: Char) -> Bool {
  if c.is_unsafe_to_print() { return false }
  c is ' '..='~' or (unicode.is_printable(c) and not unicode.is_default_ignorable(c))
}

// Returns the name between double quotes, with C's escapes for all that isn't visible. A `\x` is
// always followed by two digits, so different names never get the same text.
pub fn quoted(name: [u8]) -> Text {
  claim every c in result.chars { not c.is_unsafe_to_print() }

  var text = "\"", at = 0
  while at < name.size {
    invariant every c in text.chars { not c.is_unsafe_to_print() }

    if name.decode_char(at) is some((c, size)) and is_visible(c) and c is not '"' | '\\' {
      text.push_char(c)
      at += size
    } else {
      text.push_char('\\')
      add_escape(edit text, name[at])
      at += 1
    }
  }

  text.push_char('"')
  text
}

// Adds what follows the backslash in a byte's escape.
fn add_escape(edit text: Text, byte: u8) {
  match byte {
    '\n' => text.push_char('n')
    '\r' => text.push_char('r')
    '\t' => text.push_char('t')
    '"' | '\\' => text.push_char(Char(byte))
    else => {
      text.push_char('x')
      text.push_char(hex_digit(byte / 16))
      text.push_char(hex_digit(byte % 16))
    }
  }
}

fn hex_digit(value: u8) -> Char {
  require value < 16

  Char(if value < 10 { '0' + value } else { 'a' + (value - 10) })
}

// Reads the quoted name that the text begins with. Returns it and the rest of the text.
pub fn read_quoted(text: [u8]) -> (List<u8>, [u8])? {
  var rest = try text.strip_prefix("\""), name = List<u8>()
  loop {
    (byte, size): (u8, Size) = match rest {
      [] => return none
      ['"', ..] => return (name, rest[1..])
      ['\\', 'n', ..] => ('\n', 2)
      ['\\', 'r', ..] => ('\r', 2)
      ['\\', 't', ..] => ('\t', 2)
      ['\\', '"' | '\\', ..] => (rest[1], 2)
      ['\\', 'x', high, low, ..] => (u8((try high.to_digit(16)) * 16 + try low.to_digit(16)), 4)
      ['\\', ..] => return none
      [plain, ..] => (plain, 1)
    }

    name.push(byte)
    rest = rest[size..]
  }
}
