fn suggested(names: [Str]) -> List<Text> {
  for_folder(names.map(name => copy name.bytes)).map(name => name?.utf8_lossy() else "")
}

fn alone(name: Str) -> Text { suggested([name])[0] }

test "a replacement still reads like its name" {
  expect alone("My Essay (final).doc") == "My_Essay_final.doc"
  expect alone("Bob's notes\n") == "Bobs_notes"
  expect alone("Artist - Song.mp3") == "Artist-Song.mp3"
  expect alone("résumé 李明.pdf") == "résumé_李明.pdf"
  expect alone("- -rf") == "rf"
  expect alone("a\u{202e}b \u{1b}c") == "a_b_c"
  expect for_folder([['a', 0xff, 'b', ' ']]) == [copy "a_b".bytes]
}

test "a name with nothing to keep" {
  expect alone(each("*", " ", "-", ". ", ".. ", ".*")) == "unnamed"
}

test "a file isn't hidden by its new name" {
  expect alone("*.txt") == "unnamed.txt"
  expect alone(".old profile") == ".old_profile"
}

test "a clash gets a number, even one that's only in case" {
  expect suggested(["a b.txt", "a  b.txt", "A_b.txt", "a_b-3.txt"])
    == ["a_b-2.txt", "a_b-4.txt", "", ""]
}

test "a clash's number goes before .tar if one more extension follows" {
  (name, taken, numbered) = each(
    ("thesis v2.tar.gz", "thesis_v2.tar.gz", "thesis_v2-2.tar.gz"),
    ("a b.tar.tar", "a_b.tar.tar", "a_b-2.tar.tar"),
    ("a b.tar", "a_b.tar", "a_b-2.tar"),
    ("a b.tar.gz.gpg", "a_b.tar.gz.gpg", "a_b.tar.gz-2.gpg"),
    ("a b.tar.old_version", "a_b.tar.old_version", "a_b.tar.old_version-2"),
    ("a guitar.gz", "a_guitar.gz", "a_guitar-2.gz"),
    (".tar.gz ", ".tar.gz", ".tar-2.gz"),
  )
  expect suggested([name, taken]) == [numbered, ""]
}

test "a long archive is cut before its number" {
  stem = "é".repeat(123)
  expect suggested(["{stem} a.tar.gz", "{stem}_a.tar.gz"]) == ["{stem}-2.tar.gz", ""]
}

test "the longest names still fit, and no character is cut in two" {
  stem = "é".repeat(124)
  expect suggested(["{stem} a.txt", "{stem}*a.txt"]) == ["{stem}_a.txt", "{stem}_-2.txt"]
  expect suggested(["{stem}é .txt", "{stem}é.txt"]) == ["{stem}-2.txt", ""]
  expect alone("*." + "a".repeat(253)) == "unnamed." + "a".repeat(247)
}

test "a shortened name doesn't end partway through a character" {
  letter = each("é", "€", "😀")
  name = "*.{"a".repeat(each(0..4))}{letter.repeat(250 / letter.size)}"
  new = alone(name)
  expect 251 < new.size <= 255 and new.ends_with(letter) and not is_misread(new)
}

table Part | text: Str {
  letter   | "a"
  capital  | "A"
  space    | " "
  joiner   | "_"
  dash     | "-"
  dot      | "."
  number   | "-2"
  star     | "*"
}

test "after the renames, names differ and none is misread" (spellings: List<List<Part>>) {
  names = Set.of(spellings.map(parts => concat(parts.first_items(4).map(part => part.text.bytes))))
    .keys()
    .filter(name => not name.is_empty())
  var renamed = Set<List<u8>>()
  for i, replacement in for_folder(names) {
    name = replacement else names[i]
    expect renamed.add(name) and Mishandling.all.all(mishandling => not mishandling.misreads(name))
  }
}

test "a replacement for any bytes is visible text" (bytes: List<u8>) {
  name = concat([bytes.first_items(254), " "])
  expect for_folder([name])[0] is some(new)
    and new.utf8() is some(text)
    and escape.quoted(new) == "\"{text}\""
}
