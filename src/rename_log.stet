// The log of a run's renames, as text that both a person and `--undo` can read.
import crc
import ./escape { quoted, read_quoted }
import ./tree { is_name }

const heading = "misread rename log, version 1"

// Whatever a log says, these can only name something below the top, and keep it in its folder.
pub type Name = List<u8> where is_name(it) and not it.has(0)
pub type PathBelow = List<u8> where has_only_names(it) and not it.has(0)

fn has_only_names(path: [u8]) -> Bool {
  claim result == every name in path.parts('/') { is_name(name) }

  path.split('/').all(name => is_name(name))
}

// The path is as it was before any of the renames.
pub data Change { path: PathBelow, new_name: Name }

// `top` is the real path of the folder that it was made for.
pub data RenameLog { top: List<u8>, changes: List<Change> }

pub fn RenameLog.text(self) -> Text {
  var text = "{heading}\nin {quoted(@top)}\n"
  for change in @changes {
    text.add("{quoted(change.path)} to {quoted(change.new_name)}\n")
  }

  ending = checksum_line(text)
  text + ending + "\n"
}

fn checksum_line(before: [u8]) -> Text { "end, with the checksum {crc.crc32(0, before).hex(8)}" }

// Returns none if the log is damaged.
pub fn parse(text: [u8]) -> RenameLog? {
  (body, some(ending)) = (try text.strip_suffix("\n")).cut_last('\n') else return none
  if ending != checksum_line(text[..=body.size]).bytes { return none }

  lines = body.split('\n').list()
  if lines.size < 2 or lines[0] != heading.bytes { return none }
  top = try quoted_name_after(lines[1], "in ")
  var changes = List<Change>()
  for line in lines[2..] { changes.push(try parse_change(line)) }
  RenameLog { top, changes }
}

fn parse_change(line: [u8]) -> Change? {
  (path, rest) = try read_quoted(line)
  Change {
    path: try PathBelow.of(path),
    new_name: try Name.of(try quoted_name_after(rest, " to ")),
  }
}

// Reads text that has only these words, and then a quoted name.
fn quoted_name_after(text: [u8], words: Str) -> List<u8>? {
  (name, rest) = try read_quoted(try text.strip_prefix(words))
  if rest.is_empty() { name } else { none }
}
