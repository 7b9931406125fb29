import glob

fn matches(pattern: [u8], name: [u8]) -> Bool { Pattern(pattern).matches(name) }

test "stars and question marks" {
  expect matches("*.txt", "a.txt") and not matches("*.txt", "a.txt~")
  expect matches("a*b*c", "abxbc") and matches("a**", "a")
  expect matches("why?", "whys") and not matches("why?", "why")
}

test "sets" {
  expect matches("photo[1].jpg", "photo1.jpg") and not matches("photo[1].jpg", "photo[1].jpg")
  expect matches("[a-c]", "b") and not matches("[c-a]", "b")
  expect matches(each("[!a]", "[^a]"), "b") and not matches("[!a]", "a")
  expect matches("[]a]", "]") and matches("[a-]", "-") and matches(`[\]]`, "]")
  expect matches("[[:digit:]x]", "7") and not matches("[[:digit:]x]", "d")
}

test "a bracket that's never closed is an ordinary character" {
  expect not Pattern(each("[a", "[]", "[!]", `[a\]`, "a]")).has_wildcard
  expect matches("[a*", "[ab")
}

test "the sets in everyday names aren't disputed" {
  expect not Pattern(
    each("[1]", "[.NET] a^b", "[2023-24]", "[a] é-b [c]", "[日本-中国]", "[^a")
  ).is_disputed
}

test "a set that only some shell takes to be closed is disputed" {
  expect Pattern(each("[^]", `[]\-`, `\a[!]`, `[a[:alpha:]-\`, "[[:alpha:]a-")).is_disputed
}

test "a backslash quotes the next character" {
  expect not Pattern(`a\*`).has_wildcard
  expect Pattern(`a\*b*c`).prefix == "a*b".bytes
  expect matches(`?\`, `a\`)
}

test "only a dot matches a leading dot" {
  expect not matches(each("*", "?a", "[.]a", "*.a"), ".a")
  expect matches(each(".*", `\.?`), ".a")
}

test "a wildcard may stand for a byte or a character" {
  expect matches(each("r?sum?", "r??sum??", "r[é]sum[à-ü]"), "résumé")
  expect not matches("r?sum??", "résumé")
  expect matches("r?", ['r', 0xe9]) and matches([0xe9, '*'], [0xe9, 'a'])
}

test "many stars don't take exponential time" {
  expect not matches("*a".repeat(127) + "b", "a".repeat(255))
}

table Part | text: Str {
  a        | "a"
  b        | "b"
  dot      | "."
  star     | "*"
  question | "?"
  set      | "[ab]"
  negated  | "[!a]"
  quoted   | `\*`
}

test "agrees with lib/glob" (pattern_parts: List<Part>, name_parts: List<Part>) {
  pattern = pattern_parts.first_items(5).map(part => part.text).join("")
  name = name_parts.first_items(3).map(part => part.text).join("")
  expected = glob.fnmatch(pattern, name, glob.Options { literal_leading_dot: true })
  expect matches(pattern, name) == expected
}

test "whatever the bytes, a match begins with the prefix" (text: List<u8>, name: List<u8>) {
  pattern = Pattern(text)
  expect not pattern.matches(name) or name.starts_with(pattern.prefix)
}

test "each class has the characters that lib/glob gives it" {
  for class in Class.all {
    pattern = "x[[:{class.name}:]]"
    for byte in u8(1)..128 {
      name = "x{Char(byte)}"
      expect matches(pattern, name) == glob.fnmatch(pattern, name, glob.Options {})
    }
  }
}
