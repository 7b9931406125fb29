// Works out where in a path each of its pieces lies. No mishandling drops or adds a slash in a
// word, so counting those tells which names the word was cut from.
import ./mishandling { Piece, eval_words }
import ./tree { Id, Tree }

// The entries in whose names a piece begins and ends. The first piece begins in the top's, and
// `end` is none for code that runs to the path's end, or a word that goes on below the entry.
pub data Span { start: Id, end: Id? }

// Whether a piece of a path that's below this folder is cut off in the folder's name.
pub fn Span.is_cut_in(self, folder: Id) -> Bool { @start == folder or @end == folder }

// Whether a piece has any part in the name of an entry on its path, where ids only grow.
pub fn Span.touches(self, entry: Id) -> Bool { @start <= entry and entry <= (@end else entry) }

// Whether a piece ends in the name of an entry on its path, or before it.
pub fn Span.ends_by(self, entry: Id) -> Bool { @end is some(end) and end <= entry }

// `path` leads from the top to the entry `id`, and may go on with one more name.
pub fn spans_of(tree: Tree, id: Id, path: [u8], pieces: [Piece]) -> List<Span> {
  require tree.top <= id < tree.entries.size
  claim result.size == pieces.size
  claim every span in result {
    is_within(tree, id, span.start)
      and if span.end is some(end) { is_within(tree, id, end) and span.start <= end }
  }

  // Code doesn't keep its word, so that's read again. The slash shows whether it reaches the end.
  has_code = pieces.any(piece => piece is :code(_))
  reread = if has_code { eval_words(concat([path, "/"])) } else { List<List<u8>>() }

  names = lineage(tree, id)
  var spans = List<Span>(), level = 0
  for at, piece in pieces {
    word: [u8]? = if has_code { reread.get(at) } else { word_of(piece) }
    if word is some(bytes) {
      start = names[level]
      level += bytes.count(byte => byte == '/')
      spans.push(Span { start, end: names.get(level) })
    } else if piece is :code(_) {
      spans.push(Span { start: tree.top, end: none })  // It stands for the whole path.
    } else {
      spans.push(Span { start: id, end: id })  // It comes of how the path ends.
    }
  }

  spans
}

fn word_of(piece: Piece) -> [u8]? {
  if piece is :literal(word) | :pattern(word) { word } else { none }
}

// Whether the entry is this folder, or is below it.
pub spec fn is_within(tree: Tree, id: Id, folder: Id) -> Bool {
  decreases id
  claim if result { folder <= id }

  id == folder
    or (folder < id < tree.entries.size and is_within(tree, tree.entries[id].parent, folder))
}

proof fn is_within_parent(tree: Tree, id: Id, folder: Id) {
  require 0 < folder and id < tree.entries.size and is_within(tree, id, folder)
  claim is_within(tree, id, tree.entries[folder].parent)
  decreases id

  if id != folder { is_within_parent(tree, tree.entries[id].parent, folder) }
}

// The entries from the top down to this one.
fn lineage(tree: Tree, id: Id) -> List<Id> {
  proved require tree.top <= id < tree.entries.size
  claim result.first() == tree.top
  claim every each in result { is_within(tree, id, each) }
  claim every j in 0..result.size {
    every i in 0..j { result[i] < result[j] }
  }

  var ids: List<Id> = [id], at = id
  while at > tree.top {
    proof is_within_parent(tree, id, at)
    at = tree.entries[at].parent
    ids.push(at)
  }

  ids.reverse()
  ids
}
