// What a shell's `read` makes of a name, with `IFS=` and `-r` (the mishandling `lines`) or without
// (`read`). The pieces are bash's, and shells differ in three ways:
// - Bash joins a line that ends partway through a character to the next. That's one more piece.
// - They differ on a line that ends in quoted characters. `other_reads` gives the other words.
// - Bash garbles some names. `garbling_of` says which, but not into what.
part of mishandling

fn lines_pieces(text: [u8]) -> List<Piece> {
  with_unfinished(words(text, "\n").map(line => Piece.literal(line)), text)
}

fn read_pieces(text: [u8]) -> List<Piece> {
  claim if is_plain(text) { is_intact(result, text) }

  var input = read_input(text)
  if input.is_quoted { input.pieces.push(:joined) } else { input.line.finish(edit input.pieces) }
  with_unfinished(take input.pieces, text)
}

// In a UTF-8 locale, bash's `read` takes the line's end for the rest of an unfinished character.
// Other shells don't, so what they would get wrong is kept too.
fn with_unfinished(take pieces: List<Piece>, text: [u8]) -> List<Piece> {
  size = unfinished_size(text)
  if size == 0 { return pieces }
  if is_intact(pieces, text) { pieces.clear() }
  pieces.push(:unfinished(text.last_items(size)))
  pieces
}

// The words that some `read` may make of a name of one line, in place of its pieces.
pub fn other_reads(name: [u8]) -> List<List<u8>> {
  if not name.has('\\') or name.has('\n') { return [] }
  Input { line, is_quoted, .. } = read_input(name)
  if is_quoted { return [] }
  var others: List<List<u8>> = [line.dash_word()]

  // If bash drops a whole line of quoted blanks, it leaves the mark of its own quoting behind.
  if line.bash_word().is_empty() { others.push([0x01]) }
  others
}

// How far `read` has got with a text.
type Input {
  pieces: List<Piece>,  // of the lines that have ended
  line: InputLine,
  is_quoted: Bool,  // whether a backslash quotes the next byte
}

// `read` takes a line at a time, and removes backslashes. One before a line break joins the two
// lines.
fn read_input(text: [u8]) -> Input {
  claim if is_plain(text) {
    result.pieces.is_empty() and not result.is_quoted and result.line.bash_word() == text
  }

  var pieces = List<Piece>(), line = InputLine {}, is_quoted = false
  for at, byte in text {
    invariant if is_plain(text) {
      pieces.is_empty() and not is_quoted and line.bytes == text[..at] and line.first_gap is none
    }

    if is_quoted {
      is_quoted = false
      if byte != '\n' { line.push_quoted(byte) }
    } else if byte == '\\' {
      is_quoted = true
    } else if byte == '\n' {
      replace(edit line, InputLine {}).finish(edit pieces)
    } else if byte is ' ' | '\t' {
      line.push_blank(byte)
    } else {
      line.push(byte)
    }
  }

  Input { pieces, line, is_quoted }
}

// A line without its backslashes and its first blanks. A gap is a blank that isn't quoted.
type InputLine {
  bytes: List<u8> = [],
  first_gap: Size? = none,
  last_gap: Size? = none,  // the first that has only gaps and quoted bytes after it
  has_second_word: Bool = false,
}

fn InputLine.push(edit self, byte: u8) {
  @last_gap = none
  @push_quoted(byte)
}

fn InputLine.push_quoted(edit self, byte: u8) {
  @has_second_word = @first_gap is not none
  @bytes.push(byte)
}

fn InputLine.push_blank(edit self, blank: u8) {
  if @bytes.is_empty() { return }
  @first_gap = @first_gap else @bytes.size
  @last_gap = @last_gap else @bytes.size
  @bytes.push(blank)
}

fn InputLine.finish(self, edit pieces: List<Piece>) {
  word = @bash_word()
  if not word.is_empty() { pieces.push(:literal(word)) }
}

// Bash drops the blanks at the end, and keeps a quoted one only in a line of one word.
fn InputLine.bash_word(self) -> [u8] {
  if not @has_second_word { return @bytes[..@first_gap else @bytes.size] }
  @bytes[..(@bytes.find_last_where(byte => byte is not ' ' | '\t') else -1) + 1]
}

// dash drops the quoted characters after the last gap too.
fn InputLine.dash_word(self) -> [u8] { @bytes[..@last_gap else @bytes.size] }

// What makes bash's `read` turn a name into some other. The survey makes no guess at which, so the
// pieces are still those that other shells would get.
pub type Garbling =
  | escape_byte      // \x01, with which bash marks its own quoting
  | unfinished_char  // directly before a backslash or a line break

pub spec fn may_be_garbled(name: [u8]) -> Bool {
  name.has(0x01) or any at in 0..name.size { name[at] is '\\' | '\n' and ends_partway(name[..at]) }
}

pub fn garbling_of(name: [u8]) -> Garbling? {
  claim (result is not none) == may_be_garbled(name)

  if name.has(0x01) { return :escape_byte }
  for at, byte in name {
    if byte is '\\' | '\n' and unfinished_size(name[..at]) > 0 { return :unfinished_char }
  }

  none
}
