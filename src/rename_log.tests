fn sample() -> RenameLog {
  RenameLog {
    top: "/srv/top".bytes,
    changes: [
      Change { path: concat(["bob/x\n", [0xe9]]), new_name: "x".bytes },
      Change { path: `say "a" to `.bytes, new_name: "say_a_to".bytes },
    ],
  }
}

test "a log says what each name became" {
  expect sample().text() == """
    misread rename log, version 1
    in "/srv/top"
    "bob/x\\n\\xe9" to "x"
    "say \\"a\\" to " to "say_a_to"
    end, with the checksum 46f8e5d4

    """
  expect parse(sample().text()) == sample()
}

test "a log of any names reads back" (top: List<u8>, pairs: List<(List<u8>, List<u8>)>) {
  changes = pairs.filter_map(((path, name)) => {
    Change { path: try PathBelow.of(path), new_name: try Name.of(name) }
  })

  log = RenameLog { top, changes }
  expect parse(log.text()) == log
  expect log.text().chars.all(c => c == '\n' or not c.is_unsafe_to_print())
}

test "a log that was cut, added to or changed anywhere is damaged" {
  text = sample().text().into_bytes()
  for at in 0..text.size {
    expect parse(text[..at]) is none
    expect parse(text[..at] + text[at + 1..]) is none
    expect parse(text + text[at..]) is none
    for bit in 0..8 {
      var changed = copy text
      changed[at] ^= u8(1 << bit)
      expect parse(changed) is none
    }
  }
}

fn forged(line: Str) -> Text {
  text = "{heading}\nin \"/srv/top\"\n{line}\n"
  "{text}{checksum_line(text)}\n"
}

test "a right checksum doesn't let a log name anything but an entry and a new name for it" {
  expect parse(forged(`"a/b" to "c"`)) is not none
  bad = each("", ".", "..", "../a", "a/../../b", "/etc/passwd", "a//b", "a/", `a\x00`, `\x2e.`)
  expect parse(forged("\"{bad}\" to \"c\"")) is none
  expect parse(forged("\"a/b\" to \"{bad}\"")) is none
  expect parse(forged(`"a" to "b/c"`)) is none
  expect parse(forged(`"a" to "b" `)) is none
}
