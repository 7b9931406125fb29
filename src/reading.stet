// Reads one name or path: the pieces that each mishandling makes of it, and what those would do.
part of survey

// Where the script runs, which decides what it's handed.
pub type Place =
  | in_folder  // in the entry's folder, with its name, as from `ls`
  | at_top     // in the top folder, with its path, as from `find .`

// One way to misread an entry, which several mishandlings may share.
pub data Reading {
  meant: Id,
  place: Place,
  mishandlings: List<Mishandling>,
  pieces: List<Piece>,
  effects: List<Effect>,  // worst first
}

fn Reading.rank(self) -> Rank { worst_rank(@effects) }

// The pieces that all of these mishandlings make of a name or a path.
data Misreading { mishandlings: List<Mishandling>, pieces: List<Piece> }

// A tree, and what's remembered from reading its names and paths.
type Reader {
  tree: read Tree,
  expander: Expander = Expander(),  // for the whole survey
  repeats: Repeats = Repeats(),     // for the paths of one finding
}
  claim @expander.is_true_of(@tree) and @repeats.is_true_of(@tree)

// The name or the path that a script is handed.
pub fn handed(tree: Tree, id: Id, place: Place) -> List<u8> {
  match place {
    :in_folder => tree.entries[id].name
    :at_top => if id == tree.top { ['.'] } else { concat(["./", tree.path(id)]) }
  }
}

// Leaves out the mishandlings that leave the text as it is.
fn misreadings(text: [u8], mishandlings: [Mishandling]) -> List<Misreading> {
  claim are_misreadings(text, mishandlings, result)

  var found = List<Misreading>()
  for mishandling in mishandlings {
    pieces = mishandling.pieces(text)
    if is_intact(pieces, text) { continue }
    if found.find_where(other => other.pieces == pieces) is some(same) {
      found[same].mishandlings.push(mishandling)
    } else {
      found.push(Misreading { mishandlings: [mishandling], pieces })
    }
  }

  found
}

// The effects are only those of the pieces that count against the name of `entry`.
fn Reader.readings_of(
  edit self,
  entry: Id,
  meant: Id,
  place: Place,
  mishandlings: [Mishandling],
) -> List<Reading> {
  proved require @tree.top < entry <= meant < @tree.entries.size
  claim are_readings_of(@tree, entry, meant, place, mishandlings, result)

  tree = @tree
  text = handed(tree, meant, place)
  found = misreadings(text, mishandlings)
  var readings = List<Reading>()
  for at, misreading in found {
    invariant readings.size == at
    invariant every i in 0..at { readings[i].pieces == found[i].pieces }
    invariant every reading in readings {
      reading.meant == meant and reading.place == place and is_right(tree, entry, reading)
    }

    Misreading { mishandlings: ways, pieces } = misreading
    effects = match place {
      :in_folder => @name_effects(meant, pieces)
      :at_top => @path_effects(entry, meant, text, misreading)
    }

    reading = Reading { meant, place, mishandlings: ways, pieces, effects }

    // These steps keep the proof quick.
    prove is_right(tree, entry, reading) by {
      prove every way in reading.mishandlings {
        misread_pieces(tree, meant, place, way) == reading.pieces
      }

      prove every effect in reading.effects {
        is_sound(tree, meant, start_of(tree, meant, place), reading.pieces, effect)
      }

      prove every effect in reading.effects { Int(effect.rank) <= Int(reading.rank()) }
      prove do_at_most(tree, entry, meant, place, reading.pieces, reading.rank())
    }

    readings.push(reading)
  }

  readings
}

// Returns what the pieces of an entry's name do in its folder.
fn Reader.name_effects(edit self, meant: Id, pieces: [Piece]) -> List<Effect> {
  effects_of(edit @expander, @tree, meant, @tree.entries[meant].parent, pieces, 0)
}

// Returns the effects of those pieces of the path to `meant` that count against the entry's name.
fn Reader.path_effects(
  edit self,
  entry: Id,
  meant: Id,
  path: [u8],
  misreading: Misreading,
) -> List<Effect> {
  proved require @tree.top < entry <= meant < @tree.entries.size and top_path(@tree, meant) == path
  claim every effect in result { is_sound(@tree, meant, @tree.top, misreading.pieces, effect) }
  claim every effect in result { Int(effect.rank) <= Int(result[0].rank) }
  claim do_at_most(@tree, entry, meant, :at_top, misreading.pieces, worst_rank(result))

  Blamed { first, shared_end, end } =
    blamed_pieces(@tree, entry, meant, path, misreading) else return []
  pieces = misreading.pieces[..end]
  if pieces[first..shared_end].any(piece => piece is :pattern(_)) {
    return @repeats.effects_of(edit @expander, @tree, meant, pieces, first, shared_end)
  }

  effects_of(edit @expander, @tree, meant, @tree.top, pieces, first)
}
