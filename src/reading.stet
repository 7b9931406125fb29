// Reads one name or path: the pieces that each mishandling makes of it, and what those would do.
part of survey

// Where the script runs, which decides what it's handed.
pub type Place =
  | in_folder  // in the entry's folder, with its name, as from `ls`
  | at_top     // in the top folder, with its path, as from `find .`

// One way to misread an entry, which several mishandlings may share.
pub data Reading {
  meant: Id,
  place: Place,
  mishandlings: List<Mishandling>,
  pieces: List<Piece>,
  effects: List<Effect>,  // worst first
}

fn Reading.rank(self) -> Rank { worst_rank(@effects) }

// The pieces that all of these mishandlings make of a name or a path.
data Misreading { mishandlings: List<Mishandling>, pieces: List<Piece> }

// A tree, and what's remembered from reading its names and paths.
type Reader {
  tree: read Tree,
  expander: Expander = Expander(),  // for the whole survey
  repeats: Repeats = Repeats(),     // for the paths of one finding
}
  claim @expander.is_true_of(@tree) and @repeats.is_true_of(@tree)

// The name or the path that a script is handed.
pub fn handed(tree: Tree, id: Id, place: Place) -> List<u8> {
  match place {
    :in_folder => tree.entries[id].name
    :at_top => if id == tree.top { ['.'] } else { concat(["./", tree.path(id)]) }
  }
}

// Leaves out the mishandlings that leave the text as it is.
fn misreadings(text: [u8], mishandlings: [Mishandling]) -> List<Misreading> {
  claim are_misreadings(text, mishandlings, result)

  var found = List<Misreading>()
  for at, mishandling in mishandlings {
    invariant are_misreadings(text, mishandlings[..at], found)

    pieces = mishandling.pieces(text)
    prove misread_text(text, mishandling) == if is_intact(pieces, text) { none } else { pieces }
    if is_intact(pieces, text) { continue }
    if found.find_where(other => other.pieces == pieces) is some(same) {
      found[same].mishandlings.push(mishandling)
    } else {
      found.push(Misreading { mishandlings: [mishandling], pieces })
    }
  }

  found
}

// The effects are only those of the pieces that count against the name of `entry`.
fn Reader.readings_of(
  edit self,
  entry: Id,
  meant: Id,
  place: Place,
  mishandlings: [Mishandling],
) -> List<Reading> {
  proved require @tree.top < entry <= meant < @tree.entries.size
  claim are_readings_of(@tree, entry, meant, place, mishandlings, result)

  tree = @tree
  text = handed(tree, meant, place)
  found = misreadings(text, mishandlings)
  var readings = List<Reading>()
  for at, misreading in found {
    invariant readings.size == at
    invariant every i in 0..at { readings[i].pieces == found[i].pieces }
    invariant every reading in readings {
      reading.meant == meant and reading.place == place and is_right(tree, entry, reading)
    }

    Misreading { mishandlings: ways, pieces } = misreading
    effects = match place {
      :in_folder => @name_effects(meant, pieces)
      :at_top => @path_effects(entry, meant, text, misreading)
    }

    reading = Reading { meant, place, mishandlings: ways, pieces, effects }

    // These steps keep the proof quick.
    prove is_right(tree, entry, reading) by {
      prove every way in reading.mishandlings {
        misread_pieces(tree, meant, place, way) == reading.pieces
      }

      prove every effect in reading.effects {
        is_sound(tree, meant, start_of(tree, meant, place), reading.pieces, effect)
      }

      prove every effect in reading.effects { Int(effect.rank) <= Int(reading.rank()) }
      prove do_at_most(tree, entry, meant, place, reading.pieces, reading.rank())
    }

    readings.push(reading)
  }

  readings
}

// Returns what the pieces of an entry's name do in its folder.
fn Reader.name_effects(edit self, meant: Id, pieces: [Piece]) -> List<Effect> {
  effects_of(edit @expander, @tree, meant, @tree.entries[meant].parent, pieces, 0)
}

// Returns the effects of those pieces of the path to `meant` that have a part in the entry's name.
fn Reader.path_effects(
  edit self,
  entry: Id,
  meant: Id,
  path: [u8],
  misreading: Misreading,
) -> List<Effect> {
  proved require @tree.top < entry <= meant < @tree.entries.size and top_path(@tree, meant) == path
  claim every effect in result { is_sound(@tree, meant, @tree.top, misreading.pieces, effect) }
  claim every effect in result { Int(effect.rank) <= Int(result[0].rank) }
  claim do_at_most(@tree, entry, meant, :at_top, misreading.pieces, worst_rank(result))

  tree = @tree
  Misreading { mishandlings, pieces } = misreading
  spans = spans_of(tree, meant, path, pieces)
  first = spans.find_where(span => span.touches(entry)) else return []
  end = (spans.find_last_where(span => span.touches(entry)) else first) + 1
  own = first_own(tree, entry, meant, mishandlings[0], pieces[..end], spans, first)
  shared_end = spans[..end].find_where(span => not span.ends_by(entry)) else end
  if own < shared_end and pieces[own..shared_end].any(piece => piece is :pattern(_)) {
    return @repeats.effects_of(edit @expander, tree, meant, pieces[..end], own, shared_end)
  }

  effects_of(edit @expander, tree, meant, tree.top, pieces[..end], own)
}

// The pieces that a path shares with its folder's path are reported for that. This passes over them
// from `first` on, as far as one that may do more harm here, or that's only cut off here.
fn first_own(
  tree: Tree,
  entry: Id,
  meant: Id,
  mishandling: Mishandling,
  pieces: [Piece],
  spans: [Span],
  first: Size,
) -> Size {
  proved require tree.top < entry <= meant < tree.entries.size
    and first <= pieces.size <= spans.size
  claim first <= result <= pieces.size
  claim every at in first..result { is_left_to_folder(tree, entry, meant, pieces[at], spans[at]) }

  folder = tree.entries[meant].parent
  path = handed(tree, folder, :at_top)
  shared = mishandling.pieces(path)
  if is_intact(shared, path) or not spoils_path(mishandling, tree, entry) { return first }

  shared_spans = spans_of(tree, folder, path, shared)
  prove path_spans(tree, folder, shared) == shared_spans
  is_folder = tree.entries[entry].kind is :folder(_)
  for at in first..pieces.size {
    invariant every done in first..at {
      is_left_to_folder(tree, entry, meant, pieces[done], spans[done])
    }

    if shared.get(at) != pieces[at]
        or may_be_worse_than_for_folder(tree, meant, pieces[at])
        or (is_folder and spans[at].is_cut_in(entry) and not shared_spans[at].is_cut_in(entry)) {
      return at
    }
  }

  pieces.size
}

fn may_be_worse_than_for_folder(tree: Tree, meant: Id, piece: Piece) -> Bool {
  proved require meant < tree.entries.size
  claim result or is_as_bad_for_folder(tree, meant, piece)

  :literal(word) = piece else return piece is :pattern(_)
  named = tree.look_up(tree.top, word)
  may_be_worse_hit(tree, meant, named)
    or (named is :found(id) and may_be_worse_hit(tree, meant, tree.follow(id)))
}

// On the folder's own path, a hit on the folder is none, and one on its owner's file is mild.
fn may_be_worse_hit(tree: Tree, meant: Id, lookup: Lookup) -> Bool {
  :found(id) = lookup else return lookup is :unknown
  folder = tree.entries[meant].parent
  victim = tree.entries[id]
  id == folder
    or victim.kind is :unexamined
    or Int(rank_of_hit(tree.entries[meant], victim))
      > Int(rank_of_hit(tree.entries[folder], victim))
}
