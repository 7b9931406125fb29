// What a finding is proved to say. None of this runs.
part of survey

pub spec fn is_finding(tree: Tree, finding: Finding) -> Bool {
  tree.top < finding.entry < tree.entries.size
    and replacement.is_suggested(tree, finding.entry, finding.replacement)
    and not finding.readings.is_empty()
    and lists_only_real_harm(tree, finding)
    and ranks_as_its_worst_harm(finding)
    and plays_nothing_down(tree, finding)
}

// Each reading is of a path that the name answers for, and each of its effects is real.
pub spec fn lists_only_real_harm(tree: Tree, finding: Finding) -> Bool {
  every reading in finding.readings {
    is_right(tree, reading) and is_for(tree, finding.entry, reading)
  } and every id in finding.unread { is_unread(tree, finding.entry, id) }
}

pub spec fn ranks_as_its_worst_harm(finding: Finding) -> Bool {
  every rank: Rank {
    (Int(finding.rank) <= Int(rank))
      == ((finding.unread.is_empty() or Int(Rank.unchecked) <= Int(rank))
        and every reading in finding.readings {
          every effect in reading.effects { Int(effect.rank) <= Int(rank) }
        })
  }
}

// This is about all that could happen, whether or not the finding lists it.
pub spec fn plays_nothing_down(tree: Tree, finding: Finding) -> Bool {
  every way: Mishandling {
    is_covered(tree, finding.entry, :in_folder, way, finding.rank)
  }
    and every id: Id {
      every way: Mishandling {
        if answers_for(tree, finding.entry, id, way) {
          is_covered(tree, id, :at_top, way, finding.rank)
        }
      }
    }
    and every id: Id {
      if is_unread(tree, finding.entry, id) {
        finding.unread.has(id) and Int(finding.rank) >= Int(Rank.unchecked)
      }
    }
}

// The entry's name is the last in the path to `id` that the mishandling spoils.
spec fn answers_for(tree: Tree, entry: Id, id: Id, way: Mishandling) -> Bool {
  decreases id

  if id == entry { return spoils(way, tree, id) == true }
  entry < id < tree.entries.size
    and spoils(way, tree, id) == false
    and answers_for(tree, entry, tree.entries[id].parent, way)
}

spec fn is_unread(tree: Tree, entry: Id, id: Id) -> Bool {
  id < tree.entries.size
    and tree.entries[id].kind is :folder(false) | :unexamined
    and any way: Mishandling { answers_for(tree, entry, id, way) }
}

spec fn is_for(tree: Tree, entry: Id, reading: Reading) -> Bool {
  match reading.place {
    :in_folder => reading.meant == entry
    :at_top => any way: Mishandling { answers_for(tree, entry, reading.meant, way) }
  }
}

// Its pieces are what its mishandlings make of the name or the path, and its effects are theirs.
spec fn is_right(tree: Tree, reading: Reading) -> Bool {
  opaque

  not reading.mishandlings.is_empty()
    and every way in reading.mishandlings {
      misread_pieces(tree, reading.meant, reading.place, way) == reading.pieces
    }
    and every effect in reading.effects {
      is_sound(
        tree,
        reading.meant,
        start_of(tree, reading.meant, reading.place),
        reading.pieces,
        effect,
      ) and Int(effect.rank) <= Int(reading.rank())
    }
    and do_at_most(tree, reading.meant, reading.place, reading.pieces, reading.rank())
}

spec fn is_covered(tree: Tree, meant: Id, place: Place, way: Mishandling, rank: Rank) -> Bool {
  opaque

  pieces = misread_pieces(tree, meant, place, way) else return true
  do_at_most(tree, meant, place, pieces, rank)
}

spec fn do_at_most(tree: Tree, meant: Id, place: Place, pieces: [Piece], rank: Rank) -> Bool {
  every piece in pieces {
    does_at_most(tree, meant, start_of(tree, meant, place), piece, rank)
      or (place is :at_top and is_left_to_folder(tree, meant, piece))
  }
}

// The path of the entry's folder has this piece too, and it does all the same harm there.
spec fn is_left_to_folder(tree: Tree, meant: Id, piece: Piece) -> Bool {
  entry = tree.entries.get(meant) else return false
  is_as_bad_for_folder(tree, meant, piece) and any way: Mishandling {
    path_pieces(tree, entry.parent, way) is some(pieces) and pieces.has(piece)
  }
}

spec fn is_as_bad_for_folder(tree: Tree, meant: Id, piece: Piece) -> Bool {
  entry = tree.entries.get(meant) else return false
  every outcome: Outcome {
    if causes(tree, meant, tree.top, piece, outcome) {
      causes(tree, entry.parent, tree.top, piece, outcome)
        and due_rank(tree, meant, outcome) is some(here)
        and due_rank(tree, entry.parent, outcome) is some(there)
        and Int(here) <= Int(there)
    }
  }
}

// The folder that the script runs in.
spec fn start_of(tree: Tree, meant: Id, place: Place) -> Id {
  if place is :in_folder and tree.entries.get(meant) is some(entry) {
    entry.parent
  } else {
    tree.top
  }
}

// These three call code. To a proof, each is none if that doesn't return.
fn spoils(way: Mishandling, tree: Tree, id: Id) -> Bool? { spoils_path(way, tree, id) }

fn path_pieces(tree: Tree, id: Id, way: Mishandling) -> List<Piece>? {
  way.pieces(handed(tree, id, :at_top))
}

// It's also none if the name or the path isn't misread.
fn misread_pieces(tree: Tree, id: Id, place: Place, way: Mishandling) -> List<Piece>? {
  text = handed(tree, id, place)
  pieces = way.pieces(text)
  if is_intact(pieces, text) { none } else { pieces }
}
