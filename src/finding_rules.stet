// What a finding is proved to say. None of this runs.
part of survey

pub spec fn is_finding(tree: Tree, finding: Finding) -> Bool {
  tree.top < finding.entry < tree.entries.size
    and replacement.is_suggested(tree, finding.entry, finding.replacement)
    and gives_a_reason(finding)
    and lists_only_real_harm(tree, finding)
    and ranks_as_its_worst_harm(finding)
    and plays_nothing_down(tree, finding)
    and answers_for_its_cuts(tree, finding)
}

spec fn gives_a_reason(finding: Finding) -> Bool {
  not finding.readings.is_empty() or finding.garbling is not none
}

// Each reading is of a path that the name answers for, and each of its effects is real.
pub spec fn lists_only_real_harm(tree: Tree, finding: Finding) -> Bool {
  every reading in finding.readings {
    is_right(tree, finding.entry, reading) and is_for(tree, finding.entry, reading)
  }
    and every id in finding.unread {
      is_unread(tree, finding.entry, id) or is_at_risk(tree, finding.entry, id)
    }
    and if finding.garbling is not none { has_garbled_name(tree, finding.entry) }
}

pub spec fn ranks_as_its_worst_harm(finding: Finding) -> Bool {
  every rank: Rank {
    (Int(finding.rank) <= Int(rank))
      == (((finding.unread.is_empty() and finding.garbling is none)
          or Int(Rank.unchecked) <= Int(rank))
        and every reading in finding.readings {
          every effect in reading.effects { Int(effect.rank) <= Int(rank) }
        })
  }
}

// This is about all that could happen, whether or not the finding lists it.
pub spec fn plays_nothing_down(tree: Tree, finding: Finding) -> Bool {
  every way: Mishandling {
    is_covered(tree, finding.entry, finding.entry, :in_folder, way, finding.rank)
  }
    and every id: Id {
      every way: Mishandling {
        if answers_for(tree, finding.entry, id, way) {
          is_covered(tree, finding.entry, id, :at_top, way, finding.rank)
        }
      }
    }
    and every id: Id {
      if is_unread(tree, finding.entry, id) {
        finding.unread.has(id) and Int(finding.rank) >= Int(Rank.unchecked)
      }
    }
    and if has_garbled_name(tree, finding.entry) {
      finding.garbling is not none and Int(finding.rank) >= Int(Rank.unchecked)
    }
}

// A folder ranks at least as high as the harm of any piece that's cut off in its name, on any path.
pub spec fn answers_for_its_cuts(tree: Tree, finding: Finding) -> Bool {
  if is_folder(tree, finding.entry) {
    every id: Id {
      every way: Mishandling {
        every piece: Piece {
          if spoils(way, tree, finding.entry) == true
              and has_cut(tree, finding.entry, id, way, piece) {
            does_at_most(tree, id, tree.top, piece, finding.rank)
          }
        }
      }
    }
  }
}

// A name that ends partway through a character ranks at least `unchecked`, if `lines` returns.
pub proof fn unfinished_names_are_unchecked(tree: Tree, finding: Finding) {
  require is_finding(tree, finding) and ends_partway(tree.entries[finding.entry].name)
  require misread_pieces(tree, finding.entry, :in_folder, :lines) is not none
  claim Int(finding.rank) >= Int(Rank.unchecked)

  prove is_covered(tree, finding.entry, finding.entry, :in_folder, :lines, finding.rank)

  if misread_pieces(tree, finding.entry, :in_folder, :lines) is some(pieces) {
    prove pieces.last() is some(piece)
      and causes(tree, finding.entry, start_of(tree, finding.entry, :in_folder), piece, :unchecked)
  }
}

spec fn has_garbled_name(tree: Tree, id: Id) -> Bool {
  tree.entries.get(id) is some(entry) and may_be_garbled(entry.name)
}

spec fn is_folder(tree: Tree, id: Id) -> Bool { tree.entries.get(id)?.kind is some(:folder(_)) }

// The mishandling makes this piece of the path to `id`, and cuts it off in the folder's name.
spec fn has_cut(tree: Tree, folder: Id, id: Id, way: Mishandling, piece: Piece) -> Bool {
  tree.top < id < tree.entries.size
    and misread_pieces(tree, id, :at_top, way) is some(pieces)
    and is_cut(tree, folder, id, pieces, piece)
}

spec fn is_cut(tree: Tree, folder: Id, id: Id, pieces: List<Piece>, piece: Piece) -> Bool {
  path_spans(tree, id, pieces) is some(spans) and any at in 0..min(pieces.size, spans.size) {
    pieces[at] == piece and spans[at].is_cut_in(folder)
  }
}

// The entry's name is the last in the path to `id` that the mishandling spoils.
spec fn answers_for(tree: Tree, entry: Id, id: Id, way: Mishandling) -> Bool {
  decreases id

  if id == entry { return spoils(way, tree, id) == true }
  entry < id < tree.entries.size
    and spoils(way, tree, id) == false
    and answers_for(tree, entry, tree.entries[id].parent, way)
}

spec fn is_unread(tree: Tree, entry: Id, id: Id) -> Bool {
  id < tree.entries.size
    and tree.entries[id].kind is :folder(false) | :unexamined
    and any way: Mishandling { answers_for(tree, entry, id, way) }
}

// A piece that's cut off in the entry's name may do more harm on the unread paths below `id`.
spec fn is_at_risk(tree: Tree, entry: Id, id: Id) -> Bool {
  id < tree.entries.size
    and tree.entries[id].kind is :folder(false) | :unexamined
    and known_at_risk(tree, id) is some(folders)
    and folders.has(entry)
}

spec fn is_for(tree: Tree, entry: Id, reading: Reading) -> Bool {
  match reading.place {
    :in_folder => reading.meant == entry
    :at_top => any way: Mishandling {
      answers_for(tree, entry, reading.meant, way)
        or any piece: Piece { has_cut(tree, entry, reading.meant, way, piece) }
    }
  }
}

// Its pieces are what its mishandlings make of the name or the path, and its effects are theirs.
spec fn is_right(tree: Tree, entry: Id, reading: Reading) -> Bool {
  opaque

  not reading.mishandlings.is_empty()
    and every way in reading.mishandlings {
      misread_pieces(tree, reading.meant, reading.place, way) == reading.pieces
        or (way is :read and is_other_read(tree, reading))
    }
    and every effect in reading.effects {
      is_sound(
        tree,
        reading.meant,
        start_of(tree, reading.meant, reading.place),
        reading.pieces,
        effect,
      ) and Int(effect.rank) <= Int(reading.rank())
    }
    and do_at_most(tree, entry, reading.meant, reading.place, reading.pieces, reading.rank())
}

spec fn is_other_read(tree: Tree, reading: Reading) -> Bool {
  reading.place is :in_folder
    and reading.pieces is [:literal(word)]
    and known_other_reads(tree, reading.meant) is some(words)
    and words.has(word)
}

spec fn is_covered(
  tree: Tree,
  entry: Id,
  meant: Id,
  place: Place,
  way: Mishandling,
  rank: Rank,
) -> Bool {
  opaque

  pieces = misread_pieces(tree, meant, place, way) else return true
  do_at_most(tree, entry, meant, place, pieces, rank)
}

// A piece of a path that has no part in the entry's name is left to the names that cut it off.
spec fn do_at_most(
  tree: Tree,
  entry: Id,
  meant: Id,
  place: Place,
  pieces: List<Piece>,
  rank: Rank,
) -> Bool {
  every at, piece in pieces {
    does_at_most(tree, meant, start_of(tree, meant, place), piece, rank)
      or (place is :at_top
        and path_spans(tree, meant, pieces)?.get(at) is some(span)
        and (not span.touches(entry) or is_left_to_folder(tree, entry, meant, piece, span)))
  }
}

// The path of the folder that `meant` is in has this piece too, and it does all the same harm
// there. If the entry is a folder that cuts it off, it does so on that path too.
spec fn is_left_to_folder(tree: Tree, entry: Id, meant: Id, piece: Piece, span: Span) -> Bool {
  folder = tree.entries.get(meant)?.parent else return false
  is_as_bad_for_folder(tree, meant, piece) and any way: Mishandling {
    misread_pieces(tree, folder, :at_top, way) is some(pieces)
      and pieces.has(piece)
      and if is_folder(tree, entry) and span.is_cut_in(entry) {
        spoils(way, tree, entry) == true and has_cut(tree, entry, folder, way, piece)
      }
  }
}

spec fn is_as_bad_for_folder(tree: Tree, meant: Id, piece: Piece) -> Bool {
  entry = tree.entries.get(meant) else return false
  every outcome: Outcome {
    if causes(tree, meant, tree.top, piece, outcome) {
      causes(tree, entry.parent, tree.top, piece, outcome)
        and due_rank(tree, meant, outcome) is some(here)
        and due_rank(tree, entry.parent, outcome) is some(there)
        and Int(here) <= Int(there)
    }
  }
}

// The folder that the script runs in.
spec fn start_of(tree: Tree, meant: Id, place: Place) -> Id {
  if place is :in_folder and tree.entries.get(meant) is some(entry) {
    entry.parent
  } else {
    tree.top
  }
}

// These call code. To a proof, each is none if that doesn't return.
fn spoils(way: Mishandling, tree: Tree, id: Id) -> Bool? { spoils_path(way, tree, id) }

fn top_path(tree: Tree, id: Id) -> List<u8>? { handed(tree, id, :at_top) }

fn path_spans(tree: Tree, id: Id, pieces: List<Piece>) -> List<Span>? {
  spans_of(tree, id, handed(tree, id, :at_top), pieces)
}

fn known_other_reads(tree: Tree, id: Id) -> List<List<u8>>? { other_reads(tree.entries[id].name) }

fn known_at_risk(tree: Tree, id: Id) -> Set<Id>? { folders_at_risk(tree, id) }

// It's also none if the name or the path isn't misread.
fn misread_pieces(tree: Tree, id: Id, place: Place, way: Mishandling) -> List<Piece>? {
  misread_text(handed(tree, id, place), way)
}

fn misread_text(text: [u8], way: Mishandling) -> List<Piece>? {
  pieces = way.pieces(text)
  if is_intact(pieces, text) { none } else { pieces }
}
