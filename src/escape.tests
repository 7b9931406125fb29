expect quoted("essay 1.txt") == `"essay 1.txt"`
expect quoted("résumé 李明") == `"résumé 李明"`
expect quoted("a\nb\tc\r") == `"a\nb\tc\r"`
expect quoted(`say "\n"`) == `"say \"\\n\""`
expect quoted("\u{1b}[2J\u{7f}") == `"\x1b[2J\x7f"`
expect quoted([0xff, 0x9b, 'a']) == `"\xff\x9ba"`

test "characters that hide or reorder text are escaped" {
  expect quoted("\u{9b}") == `"\xc2\x9b"`
  expect quoted("\u{a0}") == `"\xc2\xa0"`
  expect quoted("\u{200b}") == `"\xe2\x80\x8b"`
  expect quoted("\u{202e}") == `"\xe2\x80\xae"`
}

fn unquoted(text: Str) -> List<u8> {
  var name = List<u8>(), at = 1
  while text[at] != '"' {
    (byte, size) = match text.bytes[at..] {
      ['\\', 'x', ..] => (u8(text.bytes[at + 2..at + 4].parse_digits(16) else panic("not hex")), 4)
      ['\\', 'n', ..] => (u8('\n'), 2)
      ['\\', 'r', ..] => (u8('\r'), 2)
      ['\\', 't', ..] => (u8('\t'), 2)
      ['\\', other, ..] => (other, 2)
      else => (text[at], 1)
    }

    name.push(byte)
    at += size
  }

  name
}

test "any bytes can be read back from their quoted form" (name: List<u8>) {
  expect unquoted(quoted(name)) == name
}

test "any text can be read back from its quoted form" (name: Text) {
  expect unquoted(quoted(name)) == name.bytes
}

test "a quoted name reads back, whatever follows it" (name: List<u8>, after: List<u8>) {
  expect read_quoted(concat([quoted(name), after])) is some((back, rest))
    and back == name
    and rest == after
}

test "a name that isn't properly quoted doesn't read" {
  expect read_quoted(each("", "a", `"a`, `"a\"`, `"\q"`, `"\x1"`, `"\xg0"`)) is none
}
