// The ways in which a careless script misreads a name or a path. They're all worked out here, and
// no shell is involved.
part line_reading, second_shell

import ./characters { ends_partway, unfinished_size }
import ./expansion

// README.md shows a script that does each.
pub type Mishandling = split | wildcard | unquoted | lines | read | xargs | dash | eval

// What a command gets in place of the name.
pub type Piece =
  | literal(List<u8>)
  | pattern(List<u8>)  // a word whose wildcards are expanded
  | option(List<u8>)
  | code(u8)  // this character makes the shell run or expand what follows it
  | broken  // an open quote or a parenthesis wrecks the command
  | joined  // a final backslash joins it to whatever comes next, which the survey can't know
  | unfinished(List<u8>)  // so do these last bytes, which are only a part of a character

// Whether the text has only characters that mean nothing to any mishandling.
pub fn is_plain(text: [u8]) -> Bool {
  text.size > 0
    and text[0] != '-'
    and text.all(byte => is_plain_byte(byte) or byte == '/')
    and unfinished_size(text) == 0
}

pub fn is_plain_byte(byte: u8) -> Bool {
  // A name made of these is legal, and has no blank or ASCII control character.
  claim if result { byte != '/' and byte > ' ' and byte != 0x7f }

  byte is 'a'..='z' | 'A'..='Z' | '0'..='9' | '.' | '_' | '-' | '+' or byte >= 0x80
}

pub fn is_intact(pieces: [Piece], text: [u8]) -> Bool {
  pieces is [:literal(word)] and word == text
}

// The best-known troubles, so that a model which let every name through couldn't be proved.
pub spec fn Mishandling.must_misread(self, text: [u8]) -> Bool {
  match self {
    :split => text.has(' ') or text.has('\t') or text.has('\n')
    :lines => text.has('\n') or ends_partway(text)
    :read => ends_partway(text)
    :dash => text is ['-', ..]
    :eval => text.has('$') or text.has('`') or text.has(';')
    else => false
  }
}

pub fn Mishandling.misreads(self, text: [u8]) -> Bool {
  claim if is_plain(text) { not result }
  claim if @must_misread(text) { result }

  not is_intact(@pieces(text), text)
}

pub fn Mishandling.pieces(self, text: [u8]) -> List<Piece> {
  claim if is_plain(text) { is_intact(result, text) }
  claim if @must_misread(text) { not is_intact(result, text) }
  claim if self is :lines | :read and ends_partway(text) { result.last() is some(:unfinished(_)) }

  match self {
    :split => words(text, " \t\n").map(word => Piece.literal(word))
    :wildcard => [unquoted_piece(text)]
    :unquoted => words(text, " \t\n").map(word => unquoted_piece(word))
    :lines => lines_pieces(text)
    :read => read_pieces(text)
    :xargs => xargs_pieces(text)
    :dash => [if text.starts_with("-") { :option(text) } else { :literal(text) }]
    :eval => eval_pieces(text)
  }
}

// The parts between the separators, apart from empty ones. It's inline so that each caller's are
// compiled in, which saves a tenth of the work on long names.
inline fn words(text: [u8], separators: [u8]) -> List<List<u8>> {
  claim if text.size > 0 and text.all(byte => not separators.has(byte)) {
    result.size == 1 and result[0] == text
  }

  claim every word in result { word.all(byte => not separators.has(byte)) }

  var found = List<List<u8>>(), start = 0
  for at, byte in text {
    if separators.has(byte) {
      if start < at { found.push(text[start..at]) }
      start = at + 1
    }
  }

  if start < text.size { found.push(text[start..]) }
  found
}

fn unquoted_piece(word: [u8]) -> Piece {
  if expansion.has_wildcard(word) { :pattern(word) } else { :literal(word) }
}

// xargs splits at blanks and line breaks, and removes quotes and backslashes. It gives up at a line
// that ends inside quotes, but still passes on the words before.
fn xargs_pieces(text: [u8]) -> List<Piece> {
  claim if is_plain(text) { is_intact(result, text) }

  var pieces = List<Piece>(), word = List<u8>(), state = XargsState.between_words
  for at, byte in text {
    invariant if is_plain(text) {
      pieces.is_empty()
        and word == text[..at]
        and if at == 0 { state is :between_words } else { state is :in_word }
    }

    match state {
      :between_words if byte is ' ' | '\t'..='\r' => {}
      :between_words | :in_word => match byte {
        ' ' | '\t' | '\n' => {
          pieces.push(:literal(replace(edit word, [])))
          state = :between_words
        }
        '\'' | '"' => state = :in_quotes(byte)
        '\\' => state = :after_backslash
        else => {
          word.push(byte)
          state = :in_word
        }
      }
      :in_quotes(_) if byte == '\n' => break
      :in_quotes(quote) => if byte == quote { state = :in_word } else { word.push(byte) }
      :after_backslash => {
        word.push(byte)
        state = :in_word
      }
    }
  }

  match state {
    :between_words => {}
    :in_word => pieces.push(:literal(word))
    :in_quotes(_) => pieces.push(:broken)
    // It quotes the line's end, so the word only ends there if the listing does.
    :after_backslash => pieces += [:literal(concat([word, "\n"])), :joined]
  }

  pieces
}

type XargsState = between_words | in_word | in_quotes(u8) | after_backslash
