// What `eval` makes of a name, when a second shell reads it as a part of a command.
part of mishandling

const blanks = ascii_set(" \t")

// What the shell makes of the text, before it expands any wildcard.
type Command = code(u8) | broken | words(list: List<ShellWord>, is_joined: Bool)

fn eval_pieces(text: [u8]) -> List<Piece> {
  claim if is_plain(text) { is_intact(result, text) }
  claim if Mishandling.eval.must_misread(text) { result is [:code(_)] }

  match command_of(text) {
    :code(byte) => [:code(byte)]
    :broken => [:broken]
    :words(list, is_joined) => {
      var pieces = List<Piece>()
      for word in take list { pieces.push(word.into_piece()) }
      if is_joined { pieces.push(:joined) }
      pieces
    }
  }
}

// The words that `eval`'s pieces are made of, even those that count as code. There are none if the
// whole text is code, or is broken.
pub fn eval_words(text: [u8]) -> List<List<u8>> {
  if command_of(text) is :words(list, _) { list.map(word => word.bytes) } else { [] }
}

fn command_of(text: [u8]) -> Command {
  if first_code(text) is some(byte) { :code(byte) } else { shell_words(text) }
}

// Returns the first character that may make a shell run or expand something. Quotes around it don't
// count, so this errs on the safe side.
fn first_code(text: [u8]) -> u8? {
  claim if is_plain(text) { result is none }
  claim if Mishandling.eval.must_misread(text) { result is not none }

  has_backslash = text.has('\\')
  for at, byte in text {
    is_code = match byte {
      '$' | '`' | ';' | '&' | '|' | '<' | '>' | '\n' => true
      '~' => at == 0 or text[at - 1] is ' ' | '\t' | '=' | ':'
      '}' => has_backslash or not ends_with_idle_brace(text[..at])
      else => false
    }

    if is_code { return byte }
  }

  if defines_function(text) { '(' } else { none }
}

// After a command's name, `()` makes what follows the body of a function that replaces the command.
fn defines_function(text: [u8]) -> Bool {
  open = text.skip(0, blanks)
  text.get(open) == '(' and text.get(text.skip(open + 1, blanks)) == ')'
}

// Whether the text ends as `{1F-3A` does, so that a `}` after it expands nothing. Any other `}` may
// close a list, even one that begins in the name of a folder above.
fn ends_with_idle_brace(text: [u8]) -> Bool {
  open = text.find_last_where(byte => not is_plain_byte(byte)) else return false
  text[open] == '{' and not text[open..].contains("..")
}

// Splits at blanks, removes quotes and backslashes, and stops at a comment.
fn shell_words(text: [u8]) -> Command {
  claim if is_plain(text) {
    result is :words([only], false) and only.bytes == text and only.wildcard is none
  }

  var list = List<ShellWord>(), word = ShellWord {}, state = ShellState.between_words
  for at, byte in text {
    invariant if is_plain(text) {
      list.is_empty()
        and word.bytes == text[..at]
        and word.wildcard is none
        and if at == 0 { state is :between_words } else { state is :in_word }
    }

    match state {
      :between_words if byte is ' ' | '\t' => {}
      :between_words if byte == '#' => break
      :between_words | :in_word => match byte {
        '(' | ')' => return :broken
        ' ' | '\t' => {
          list.push(replace(edit word, ShellWord {}))
          state = :between_words
        }
        '\'' | '"' => state = :in_quotes(byte)
        '\\' => state = :after_backslash
        else => {
          word.push(byte)
          state = :in_word
        }
      }
      :in_quotes('"') if byte == '\\' => state = :after_quoted_backslash
      :in_quotes(quote) => if byte == quote { state = :in_word } else { word.push_quoted(byte) }
      :after_backslash => {
        word.push_quoted(byte)
        state = :in_word
      }
      :after_quoted_backslash => {
        if byte is not '"' | '\\' { word.push_quoted('\\') }
        word.push_quoted(byte)
        state = :in_quotes('"')
      }
    }
  }

  match state {
    :between_words => {}
    :in_word => list.push(word)
    :in_quotes(_) | :after_quoted_backslash => return :broken
    // It stands for itself at the command's end, and otherwise quotes what follows the name.
    :after_backslash => {
      word.push_quoted('\\')
      list.push(word)
    }
  }

  :words(list, is_joined: state is :after_backslash)
}

type ShellState = between_words | in_word | in_quotes(u8) | after_backslash | after_quoted_backslash

type ShellWord {
  bytes: List<u8> = [],
  wildcard: u8? = none,           // one that isn't quoted
  has_quoted_sign: Bool = false,  // one that would mean something in a pattern
}

fn ShellWord.push(edit self, byte: u8) {
  if byte is '*' | '?' | '[' { @wildcard = byte }
  @bytes.push(byte)
}

fn ShellWord.push_quoted(edit self, byte: u8) {
  if byte is '*' | '?' | '[' | ']' | '!' | '^' | '-' | '\\' { @has_quoted_sign = true }
  @bytes.push(byte)
}

// A pattern can't say which of its signs were quoted, so a word with both kinds counts as code.
fn ShellWord.into_piece(take self) -> Piece {
  wildcard = @wildcard else return :literal(@bytes)
  if @has_quoted_sign { :code(wildcard) } else { unquoted_piece(@bytes) }
}
