// Suggests safe names in place of those that a script would misread.
import ./characters { ends_partway, has_whole_chars, unfinished_size }
import ./escape
import ./mishandling { Mishandling, garbling_of, is_plain, is_plain_byte, may_be_garbled }
import ./tree { Id, Tree, max_name_bytes }

const max_extension_bytes = 10  // A longer ending is taken for a part of the name.
const longest_suffix = "-9223372036854775807"

pub fn is_misread(name: [u8]) -> Bool {
  claim result
    == (Mishandling.all.any(mishandling => mishandling.misreads(name)) or may_be_garbled(name))

  not is_plain(name)
    and (Mishandling.all.any(mishandling => mishandling.misreads(name))
      or garbling_of(name) is not none)
}

// Whether the name means nothing to any mishandling, and isn't one that every folder has.
spec fn is_plain_name(name: [u8]) -> Bool {
  name.size > 0
    and name[0] != '-'
    and every byte in name { is_plain_byte(byte) }
    and name != ['.']
    and name != ['.', '.']
}

spec fn is_safe_name(name: [u8]) -> Bool {
  is_plain_name(name) and name.size <= 255 and not ends_partway(name)
}

pub data Rename { entry: Id, name: List<u8> }

// Returns a new name for each entry in the folder that's misread.
pub fn renames_in(tree: Tree, folder: Id) -> List<Rename> {
  claim every id in 1..tree.entries.size {
    if tree.entries[id].parent == folder and is_misread(tree.entries[id].name) {
      any rename in result { rename.entry == id }
    }
  }

  claim every rename in result {
    0 < rename.entry < tree.entries.size
      and tree.entries[rename.entry].parent == folder
      and is_misread(tree.entries[rename.entry].name)
      and is_safe_name(rename.name)
      and every id in 1..tree.entries.size { not tree.is_in(id, folder, rename.name) }
  }

  claim every j in 0..result.size {
    every i in 0..j {
      result[i].entry != result[j].entry and result[i].name != result[j].name
    }
  }

  children = tree.children(folder)
  names = children.map(id => tree.entries[id].name)
  suggestions = for_folder(names)
  var renames = List<Rename>()
  for at, suggested in suggestions {
    invariant every rename in renames {
      any i in 0..at {
        children[i] == rename.entry and suggestions[i] == rename.name
      }
    }

    invariant every i in 0..at {
      suggestions[i] is none or any rename in renames { rename.entry == children[i] }
    }

    if suggested is some(name) { renames.push(Rename { entry: children[at], name }) }
  }

  renames
}

// Whether this is the name that's suggested for the entry, given all that's in its folder.
pub spec fn is_suggested(tree: Tree, id: Id, name: [u8]) -> Bool {
  id < tree.entries.size
    and known_renames(tree, tree.entries[id].parent) is some(renames)
    and any rename in renames { rename.entry == id and rename.name == name }
}

// To a proof, this is none if the call doesn't return.
fn known_renames(tree: Tree, folder: Id) -> List<Rename>? { renames_in(tree, folder) }

// A suggested name is safe, and collides with no other entry's name or suggestion in its folder.
pub proof fn suggestions_never_collide(tree: Tree, id: Id, name: [u8], other: Id) {
  require is_suggested(tree, id, name)
  require 0 < other < tree.entries.size, tree.entries[other].parent == tree.entries[id].parent
  claim is_safe_name(name) and name != tree.entries[other].name
  claim other == id or not is_suggested(tree, other, name)
}

// Takes all the names in a folder, and returns a replacement for each that's misread. None is a
// name that's in use, even one that's to be replaced, so the renames can be made in any order.
fn for_folder(names: [List<u8>]) -> List<List<u8>?> {
  claim result.size == names.size
  claim every i, name in names { (result[i] is not none) == is_misread(name) }
  claim every i in 0..names.size {
    if result[i] is some(suggested) {
      is_safe_name(suggested)
        and not names.has(suggested)
        and every j in 0..i { result[j] != result[i] }
    }
  }

  var namer = Namer {}, replacements = List<List<u8>?>()
  for at, name in names {
    invariant every i in 0..at { namer.taken.has(names[i].lower_ascii()) }

    _ = namer.taken.add(name.lower_ascii())
  }

  for at, name in names {
    invariant replacements.size == at
    invariant every other in names { namer.taken.has(other.lower_ascii()) }
    invariant every i in 0..at { (replacements[i] is not none) == is_misread(names[i]) }
    invariant every i in 0..at {
      if replacements[i] is some(suggested) {
        is_safe_name(suggested)
          and namer.taken.has(suggested.lower_ascii())
          and not names.has(suggested)
          and every j in 0..i { replacements[j] != replacements[i] }
      }
    }

    replacements.push(if is_misread(name) { namer.take_name(tidied(name)) } else { none })
  }

  replacements
}

// A safe name passes through every mishandling unchanged.
pub proof fn safe_names_pass(name: [u8], mishandling: Mishandling) {
  require is_safe_name(name)

  claim if mishandling.pieces(name) returns pieces { pieces is [:literal(word)] and word == name }
  claim not may_be_garbled(name)
}

type Namer {
  // In lower case, so that a copy of the folder on a disk that ignores case has no clash either.
  taken: Set<List<u8>> = Set(),
  // So that a thousand names that tidy alike don't each count up from 2.
  last_numbers: Map<List<u8>, Int> = Map(),
}

// Reserves the wanted name, or if that's taken, one with a number before its extension.
fn Namer.take_name(edit self, wanted: [u8]) -> List<u8> {
  proved require is_safe_name(wanted)
  claim is_safe_name(result)
  claim not (old @taken).has(result.lower_ascii()) and @taken.has(result.lower_ascii())
  claim every key in old @taken { @taken.has(key) }

  var name = copy wanted
  while @taken.has(name.lower_ascii()) {
    // Long names that differ only where a number could go share a count.
    series = fitted(wanted, longest_suffix).lower_ascii()
    edit number = @last_numbers.get_or_insert(series, 1)
    number += 1
    name = fitted(wanted, "-{number}")
  }

  _ = @taken.add(name.lower_ascii())
  name
}

// Puts the suffix before the name's extension, and cuts what's before it so that the whole fits.
fn fitted(name: [u8], suffix: [u8]) -> List<u8> {
  proved require is_plain_name(name)
  proved require suffix.size <= 21 and every byte in suffix { is_plain_byte(byte) and byte < 0x80 }
  proved require not ends_partway(name) and (suffix.size > 0 or has_whole_chars(name))
  claim is_safe_name(result)

  var dot = name.find_last('.') else name.size
  if dot == 0 or name.size - dot > max_extension_bytes { dot = name.size }
  if not suffix.is_empty() and is_tar_before(name, dot) { dot -= ".tar".size }
  var end = min(dot, max_name_bytes - suffix.size - (name.size - dot))
  if end < dot { end -= unfinished_size(name[..end]) }
  name[..end] + suffix + name[dot..]
}

// Whether an extension begins at `dot`, and follows a stem and .tar, as in thesis.tar.gz.
fn is_tar_before(name: [u8], dot: Size) -> Bool {
  ".tar".size < dot < name.size - 1 and name[..dot].ends_with(".tar")
}

// Keeps the plain characters of a name, in any alphabet, and joins its words with underscores.
fn tidied(name: [u8]) -> List<u8> {
  claim is_safe_name(result)

  var kept = plain_parts(name)
  if kept.all(byte => byte == '.') { return copy "unnamed".bytes }

  // Dropping a name's first characters mustn't hide the file.
  if kept[0] == '.' and name[0] != '.' { kept = "unnamed".bytes + kept }
  fitted(kept, "")
}

fn plain_parts(name: [u8]) -> List<u8> {
  claim result.all(byte => is_plain_byte(byte)) and (result.is_empty() or result[0] != '-')
  claim has_whole_chars(result)

  var kept = List<u8>(), at = 0, has_gap = false
  while at < name.size {
    (c, size) = name.decode_char(at) else (' ', 1)
    if is_plain_byte(name[at])
        and escape.is_visible(c)
        and c != ' '
        and not (c == '-' and kept.is_empty()) {
      if has_gap and kept.last() is some(last) and not is_joiner(last) and not is_joiner(name[at]) {
        kept.push('_')
      }

      kept.extend(name[at..at + size])
      has_gap = false
    } else if c != '\'' {
      has_gap = true
    }

    at += size
  }

  kept
}

fn is_joiner(byte: u8) -> Bool { byte is '.' | '_' | '-' }
