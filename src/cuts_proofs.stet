// Why the few paths that a folder is given are enough to rank it by all. None of this runs.
part of survey

spec fn spoiler_count(tree: Tree, id: Id, way: Mishandling) -> Int {
  decreases id
  claim 0 <= result <= 2

  if not tree.top < id < tree.entries.size { return 0 }
  above = spoiler_count(tree, tree.entries[id].parent, way)
  if above < 2 and spoils(way, tree, id) != false { above + 1 } else { above }
}

spec fn is_sample(tree: Tree, folder: Id, path: Spoiled) -> Bool {
  folder < path.id < tree.entries.size
    and path.mishandlings.first() is some(way)
    and any piece: Piece { has_cut(tree, folder, path.id, way, piece) }
}

spec fn is_sampled(cuts: Cuts, folder: Id, id: Id, way: Mishandling) -> Bool {
  cuts.paths.get(folder) is some(paths) and has_path(paths, id, way)
}

spec fn keeps_samples(before: Cuts, after: Cuts) -> Bool {
  every folder: Id {
    every id: Id {
      every way: Mishandling {
        if is_sampled(before, folder, id, way) { is_sampled(after, folder, id, way) }
      }
    }
  }
}

spec fn are_real(tree: Tree, cuts: Cuts) -> Bool {
  every folder, paths in cuts.paths {
    every path in paths { is_sample(tree, folder, path) }
  }
    and every folder, ids in cuts.unread {
      every id in ids { is_at_risk(tree, folder, id) }
    }
}

// Of the paths before `end`, each that two names spoil has been handled.
spec fn are_complete(tree: Tree, cuts: Cuts, end: Int) -> Bool {
  every id in tree.top + 1..min(end, tree.entries.size) {
    every way: Mishandling {
      if spoiler_count(tree, id, way) == 2 { is_handled(tree, cuts, id, way) }
    }
  }
}

spec fn is_handled(tree: Tree, cuts: Cuts, id: Id, way: Mishandling) -> Bool {
  every folder: Id {
    every piece: Piece {
      if tree.top < folder < id and has_cut(tree, folder, id, way, piece) {
        is_sampled(cuts, folder, id, way) or is_nothing_new(tree, folder, id, piece)
      }
    }
  }
}

// The piece is harmless here, or three earlier paths stand for this one.
spec fn is_nothing_new(tree: Tree, folder: Id, id: Id, piece: Piece) -> Bool {
  opaque

  does_at_most(tree, id, tree.top, piece, :harmless) or has_witnesses(tree, folder, id, piece)
}

spec fn has_witnesses(tree: Tree, folder: Id, id: Id, piece: Piece) -> Bool {
  any a: Id {
    any b: Id {
      any c: Id { are_witnesses(tree, folder, id, piece, a, b, c) }
    }
  }
}

spec fn are_witnesses(tree: Tree, folder: Id, id: Id, piece: Piece, a: Id, b: Id, c: Id) -> Bool {
  a < b < c < id
    and are_enough(tree, a, b, c, id)
    and is_witness(tree, folder, a, piece)
    and is_witness(tree, folder, b, piece)
    and is_witness(tree, folder, c, piece)
}

spec fn is_witness(tree: Tree, folder: Id, id: Id, piece: Piece) -> Bool {
  folder < id < tree.entries.size and any way: Mishandling {
    spoiler_count(tree, id, way) == 2 and has_cut(tree, folder, id, way, piece)
  }
}

spec fn are_tried(tree: Tree, tried: Tried, last: Int) -> Bool {
  every key, ids in tried {
    every id in ids { id <= last and is_witness(tree, key.0, id, key.1) }
      and every j in 0..ids.size {
        every i in 0..j { ids[i] < ids[j] }
      }
  }
}

spec fn are_enough(tree: Tree, a: Id, b: Id, c: Id, id: Id) -> Bool {
  (has_same_owner(tree, a, id) and has_same_owner(tree, b, id) and has_same_owner(tree, c, id))
    or not (has_same_owner(tree, a, b) or has_same_owner(tree, b, c) or has_same_owner(tree, a, c))
}

spec fn has_same_owner(tree: Tree, a: Id, b: Id) -> Bool {
  tree.entries.get(a) is some(one)
    and tree.entries.get(b) is some(other)
    and one.owner == other.owner
}

// This only keeps the proof of `admit` quick.
proof fn witnesses_suffice(tree: Tree, folder: Id, id: Id, piece: Piece) {
  require has_witnesses(tree, folder, id, piece)
  claim is_nothing_new(tree, folder, id, piece)
}

proof fn three_are_enough(tree: Tree, id: Id, piece: Piece, rank: Rank, a: Id, b: Id, c: Id) {
  require a < b < c < id < tree.entries.size and are_enough(tree, a, b, c, id)
  require does_at_most(tree, a, tree.top, piece, rank)
  require does_at_most(tree, b, tree.top, piece, rank)
  require does_at_most(tree, c, tree.top, piece, rank)
  claim does_at_most(tree, id, tree.top, piece, rank)
}

// A path below a name that spoils it is either left to that name, or spoiled twice.
proof fn counts_spoilers(tree: Tree, folder: Id, id: Id, way: Mishandling) {
  require tree.top < folder and id < tree.entries.size
  require is_within(tree, id, folder) and spoils(way, tree, folder) == true
  claim spoiler_count(tree, id, way) >= 1
  claim answers_for(tree, folder, id, way) or spoiler_count(tree, id, way) == 2
  decreases id

  if id != folder { counts_spoilers(tree, folder, tree.entries[id].parent, way) }
}

// The paths that the folder's finding has read do at most this.
spec fn reads_at_most(tree: Tree, cuts: Cuts, folder: Id, rank: Rank) -> Bool {
  every id: Id {
    every way: Mishandling {
      if answers_for(tree, folder, id, way) or is_sampled(cuts, folder, id, way) {
        is_covered(tree, folder, id, :at_top, way, rank)
      }
    }
  }
}

// The piece is cut off in the folder's name, on a path that the survey is known to look at.
spec fn is_read_cut(tree: Tree, folder: Id, id: Id, way: Mishandling, piece: Piece) -> Bool {
  has_cut(tree, folder, id, way, piece)
    and (spoils(way, tree, folder) == true or (folder < id and spoiler_count(tree, id, way) == 2))
}

spec fn cuts_do_at_most(tree: Tree, folder: Id, rank: Rank, end: Int) -> Bool {
  every id: Id {
    every way: Mishandling {
      every piece: Piece {
        if id < end and is_read_cut(tree, folder, id, way, piece) {
          does_at_most(tree, id, tree.top, piece, rank)
        }
      }
    }
  }
}

// A piece that wasn't tried on a path was left to earlier paths, so this goes through them in
// order.
proof fn covers_cuts(tree: Tree, cuts: Cuts, folder: Id, rank: Rank, end: Size) {
  require tree.top < folder and is_folder(tree, folder) and end <= tree.entries.size
  require are_complete(tree, cuts, tree.entries.size) and reads_at_most(tree, cuts, folder, rank)
  claim cuts_do_at_most(tree, folder, rank, end)
  decreases end

  if end > 0 {
    covers_cuts(tree, cuts, folder, rank, end - 1)
    prove every way: Mishandling {
      every piece: Piece {
        if is_read_cut(tree, folder, end - 1, way, piece) {
          does_at_most(tree, end - 1, tree.top, piece, rank)
        }
      }
    } by {
      if is_read_cut(tree, folder, end - 1, way, piece) {
        covers_cut(tree, cuts, folder, rank, end - 1, way, piece)
      }
    }
  }
}

proof fn covers_cut(
  tree: Tree,
  cuts: Cuts,
  folder: Id,
  rank: Rank,
  id: Id,
  way: Mishandling,
  piece: Piece,
) {
  require tree.top < folder
    and is_folder(tree, folder)
    and is_read_cut(tree, folder, id, way, piece)
  require are_complete(tree, cuts, tree.entries.size) and reads_at_most(tree, cuts, folder, rank)
  require cuts_do_at_most(tree, folder, rank, id)
  claim does_at_most(tree, id, tree.top, piece, rank)

  if spoils(way, tree, folder) == true { counts_spoilers(tree, folder, id, way) }
  if answers_for(tree, folder, id, way) or is_sampled(cuts, folder, id, way) {
    covers_tried_cut(tree, folder, rank, id, way, piece)
  } else {
    covers_skipped_cut(tree, folder, rank, id, piece)
  }
}

proof fn covers_tried_cut(
  tree: Tree,
  folder: Id,
  rank: Rank,
  id: Id,
  way: Mishandling,
  piece: Piece,
) {
  require is_folder(tree, folder) and has_cut(tree, folder, id, way, piece)
  require is_covered(tree, folder, id, :at_top, way, rank)
    and cuts_do_at_most(tree, folder, rank, id)
  claim does_at_most(tree, id, tree.top, piece, rank)
}

proof fn covers_skipped_cut(tree: Tree, folder: Id, rank: Rank, id: Id, piece: Piece) {
  require id < tree.entries.size
    and is_nothing_new(tree, folder, id, piece)
    and cuts_do_at_most(tree, folder, rank, id)
  claim does_at_most(tree, id, tree.top, piece, rank)

  prove every a: Id {
    every b: Id {
      every c: Id {
        if are_witnesses(tree, folder, id, piece, a, b, c) {
          does_at_most(tree, id, tree.top, piece, rank)
        }
      }
    }
  } by {
    three_are_enough(tree, id, piece, rank, a, b, c)
  }
}
