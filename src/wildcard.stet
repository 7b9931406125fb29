// Matches one name against a shell pattern.
//
// lib/glob won't do here: it takes only UTF-8 text, and refuses patterns that a shell accepts.

// What one `?` stands for. That's a byte in dash or the C locale, and a character in bash with a
// UTF-8 locale. A script may run under either, so a name matches if it does by either unit.
type Unit = byte | character

type Token = exactly(Int) | any_one | any_run | one_of(List<Range>) | none_of(List<Range>)
data Range { low: Int, high: Int }

pub type Pattern {
  // The bytes before the first wildcard, without their backslashes. Every match begins with them.
  pub readonly prefix: List<u8>,
  pub readonly has_wildcard: Bool,
  pub readonly is_disputed: Bool,  // Shells differ on one of its sets, so more names may match.
  suffix: List<u8>,  // the bytes after the last wildcard, which rule most names out quickly
  by_byte: List<Token>,
  by_character: List<Token>?,  // none if the pattern isn't UTF-8
  is_ascii: Bool,
}

// Each pair of bytes is a range.
table Class | ranges: Str {
  alnum     | "09AZaz"
  alpha     | "AZaz"
  blank     | "\t\t  "
  cntrl     | "\u{0}\u{1f}\u{7f}\u{7f}"
  digit     | "09"
  graph     | "!~"
  lower     | "az"
  print     | " ~"
  punct     | "!/:@[`\{~"
  space     | "\t\r  "
  upper     | "AZ"
  xdigit    | "09AFaf"
}

pub fn may_have_wildcard(text: [u8]) -> Bool { text.any(byte => byte is '*' | '?' | '[') }

// Reads a pattern for one name, so it has no slash.
pub fn Pattern.new(text: [u8]) -> Pattern {
  by_byte = tokens_of(text, :byte)
  prefix = leading_bytes(by_byte)
  is_disputed = has_disputed_set(text)
  Pattern {
    has_wildcard: prefix.size < by_byte.size or is_disputed,
    is_disputed,
    prefix,
    suffix: leading_bytes(by_byte.reversed()).reversed(),
    by_byte,
    by_character: if text.utf8() is none { none } else { tokens_of(text, :character) },
    is_ascii: text.is_ascii(),
  }
}

// These are the sets that POSIX leaves to the shell or the locale.
fn has_disputed_set(text: [u8]) -> Bool {
  var at = 0
  while at < text.size {
    (token, next) = token_at(text, at, :byte)
    is_disputed = match token {
      :one_of(ranges) | :none_of(ranges) => is_disputed_set(text[at + 1..next], ranges)
      else => text[at] == '[' and may_be_closed(text[at + 1..], text.has('\\'))
    }

    if is_disputed { return true }
    at = next
  }

  false
}

// `inside` is what follows the `[`. To dash, the bytes beyond ASCII sort before ASCII.
fn is_disputed_set(inside: [u8], ranges: [Range]) -> Bool {
  inside.starts_with("^")
    or ["[:", "[=", "[."].any(start => inside.contains(start))
    or ranges.any(range => (range.low < 0x80) != (range.high < 0x80))
}

// Whether it matters that a shell takes an open set for a closed one. dash may do that with `[^]`
// or after a class, and bash does with `[]`, which makes it drop the word's backslashes.
fn may_be_closed(inside: [u8], has_backslash: Bool) -> Bool {
  inside.starts_with("^]")
    or inside.contains(":]")
    or (has_backslash and inside.find(']') is some(end) and not inside[..end].ends_with(`\`))
}

fn leading_bytes(tokens: [Token]) -> List<u8> {
  var bytes = List<u8>()
  for token in tokens {
    :exactly(code) = token else break
    bytes.push(u8(code))
  }

  bytes
}

pub fn Pattern.matches(self, name: [u8]) -> Bool {
  if name.starts_with(".") and not @prefix.starts_with(".") { return false }
  if name.ends_with(@suffix) and tokens_match(@by_byte, name, :byte) { return true }
  if @is_ascii and name.is_ascii() { return false }
  @by_character is some(tokens)
    and name.utf8() is not none
    and tokens_match(tokens, name, :character)
}

// Returns the unit at `at`, and where the next one starts.
fn unit_at(text: [u8], at: Int, unit: Unit) -> (Int, Int) {
  if unit == :byte { return (Int(text[at]), at + 1) }
  (c, size) = text.decode_char(at) else panic("only UTF-8 is read by character")
  (Int(c), at + size)
}

// Like `unit_at`, but passes over a backslash that quotes the unit.
fn quotable_unit_at(text: [u8], at: Int, unit: Unit) -> (Int, Int) {
  unit_at(text, if text[at] == '\\' and at + 1 < text.size { at + 1 } else { at }, unit)
}

fn tokens_of(text: [u8], unit: Unit) -> List<Token> {
  var tokens = List<Token>(), at = 0
  while at < text.size {
    (token, next) = token_at(text, at, unit)
    tokens.push(token)
    at = next
  }

  tokens
}

fn token_at(text: [u8], at: Int, unit: Unit) -> (Token, Int) {
  if text[at] == '*' { return (:any_run, at + 1) }
  if text[at] == '?' { return (:any_one, at + 1) }
  if text[at] == '[' and set_at(text, at + 1, unit) is some(set) { return set }
  (code, next) = quotable_unit_at(text, at, unit)
  (:exactly(code), next)
}

// Reads the set that follows a `[`. Returns none if it's never closed.
fn set_at(text: [u8], start: Int, unit: Unit) -> (Token, Int)? {
  is_negated = (try text.get(start)) is '!' | '^'
  first = if is_negated { start + 1 } else { start }
  var ranges = List<Range>(), at = first
  while (try text.get(at)) != ']' or at == first {
    if class_at(text[at..]) is some(class) {
      for pair in class.ranges.bytes.chunks(2) {
        ranges.push(Range { low: pair[0], high: pair[1] })
      }

      at += "[::]".size + class.name.size
      continue
    }

    (low, after_low) = quotable_unit_at(text, at, unit)
    (high, next) = if text[after_low..] is ['-', last, ..] and last != ']' {
      quotable_unit_at(text, after_low + 1, unit)
    } else {
      (low, after_low)
    }

    ranges.push(Range { low, high })
    at = next
  }

  (if is_negated { :none_of(ranges) } else { :one_of(ranges) }, at + 1)
}

fn class_at(text: [u8]) -> Class? {
  (name, some(_)) = (try text.strip_prefix("[:")).cut_bytes(":]") else return none
  Class.from_name(try name.utf8())
}

fn Token.accepts(self, code: Int) -> Bool {
  match self {
    :exactly(wanted) => code == wanted
    :any_one | :any_run => true
    :one_of(ranges) => ranges.any(range => range.low <= code <= range.high)
    :none_of(ranges) => not ranges.any(range => range.low <= code <= range.high)
  }
}

// After a mismatch, only the latest `*` needs to take more of the name. So no pattern costs more
// than its length times the name's.
fn tokens_match(tokens: [Token], name: [u8], unit: Unit) -> Bool {
  var position = 0, at = 0
  var after_star: Int? = none, star_end = 0
  while at < name.size {
    (code, next) = unit_at(name, at, unit)
    if position < tokens.size and tokens[position] is :any_run {
      position += 1
      after_star = position
      star_end = at
    } else if position < tokens.size and tokens[position].accepts(code) {
      position += 1
      at = next
    } else {
      position = after_star else return false
      star_end = unit_at(name, star_end, unit).1
      at = star_end
    }
  }

  tokens[position..].all(token => token is :any_run)
}
