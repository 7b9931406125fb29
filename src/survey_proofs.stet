// Terms and lemmas that only the survey's proofs use.
part of survey

spec fn has_path(paths: [Spoiled], id: Id, way: Mishandling) -> Bool {
  any path in paths { path.id == id and path.mishandlings.has(way) }
}

spec fn inherits(tree: Tree, path: Spoiled, id: Id, way: Mishandling) -> Bool {
  0 < id < tree.entries.size
    and tree.entries[id].parent == path.id
    and path.mishandlings.has(way)
    and spoils(way, tree, id) == false
}

spec fn is_of_path(paths: [Spoiled], reading: Reading) -> Bool {
  reading.place is :at_top and any path in paths { path.id == reading.meant }
}

spec fn all_at_most(readings: [Reading], rank: Rank) -> Bool {
  every reading in readings {
    every effect in reading.effects { Int(effect.rank) <= Int(rank) }
  }
}

spec fn all_covered(tree: Tree, entry: Id, paths: [Spoiled], rank: Rank) -> Bool {
  every path in paths {
    every way in path.mishandlings { is_covered(tree, entry, path.id, :at_top, way, rank) }
  }
}

spec fn are_listed(harms: Set<Harm>, readings: [Reading]) -> Bool {
  every harm in harms {
    any reading in readings {
      any effect in reading.effects { effect.rank == harm.rank }
    }
  }
}

spec fn are_misreadings(text: [u8], ways: [Mishandling], found: [Misreading]) -> Bool {
  every each in found {
    not each.mishandlings.is_empty() and every way in each.mishandlings {
      ways.has(way) and misread_text(text, way) == each.pieces
    }
  }
    and every way in ways {
      if misread_text(text, way) is some(pieces) {
        any each in found { each.pieces == pieces and each.mishandlings.has(way) }
      }
    }
}

spec fn are_readings_of(
  tree: Tree,
  entry: Id,
  meant: Id,
  place: Place,
  ways: [Mishandling],
  readings: [Reading],
) -> Bool {
  every reading in readings {
    reading.meant == meant and reading.place == place and is_right(tree, entry, reading)
  }
    and every way in ways {
      if misread_pieces(tree, meant, place, way) is some(pieces) {
        any reading in readings { reading.pieces == pieces }
      }
    }
}

// The reading has lost nothing but effects, and still has its worst.
spec fn is_thinned(whole: Reading, thin: Reading) -> Bool {
  thin.meant == whole.meant
    and thin.place == whole.place
    and thin.mishandlings == whole.mishandlings
    and thin.pieces == whole.pieces
    and thin.rank() == whole.rank()
    and every effect in thin.effects { whole.effects.has(effect) }
}

proof fn thinning_keeps_right(
  tree: Tree,
  entry: Id,
  meant: Id,
  ways: [Mishandling],
  whole: [Reading],
  thin: [Reading],
) {
  require are_readings_of(tree, entry, meant, :at_top, ways, whole)
  require thin.size == whole.size and every at in 0..thin.size { is_thinned(whole[at], thin[at]) }
  claim are_readings_of(tree, entry, meant, :at_top, ways, thin)
}

proof fn readings_cover(
  tree: Tree,
  entry: Id,
  meant: Id,
  place: Place,
  ways: [Mishandling],
  readings: [Reading],
) {
  require are_readings_of(tree, entry, meant, place, ways, readings)
  claim every rank: Rank {
    if all_at_most(readings, rank) {
      every way in ways { is_covered(tree, entry, meant, place, way, rank) }
    }
  }
}

proof fn finds_path(tree: Tree, entry: Id, paths: [Spoiled], id: Id) {
  require entry < tree.entries.size, is_closed(tree, entry, paths, [])
  claim every way: Mishandling {
    if answers_for(tree, entry, id, way) { has_path(paths, id, way) }
  }

  decreases id

  if 0 < id < tree.entries.size { finds_path(tree, entry, paths, tree.entries[id].parent) }
}

// Each path that's just below one that's done is done too, or pending.
spec fn is_closed(tree: Tree, entry: Id, done: [Spoiled], pending: [Spoiled]) -> Bool {
  every id in 0..tree.entries.size {
    every way: Mishandling {
      if is_due(tree, entry, done, id, way) {
        has_path(done, id, way) or has_path(pending, id, way)
      }
    }
  }
}

spec fn is_due(tree: Tree, entry: Id, done: [Spoiled], id: Id, way: Mishandling) -> Bool {
  if id == entry { return spoils(way, tree, id) == true }
  0 < id < tree.entries.size
    and has_path(done, tree.entries[id].parent, way)
    and spoils(way, tree, id) == false
}
