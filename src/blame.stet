// Chooses the paths that a name answers for, and the pieces of those that count against it. A
// folder also answers for a few paths that a later name spoils too, which cuts.stet finds.
part of survey

// An entry whose path is misread in these ways, because of its own name or a folder's above it.
data Spoiled { id: Id, mishandlings: List<Mishandling> }

// A leading dash or blank, for one, is harmless inside a path. An unfinished character only matters
// at a path's end, where it does nothing that it doesn't do to the name alone.
fn spoils_path(mishandling: Mishandling, tree: Tree, id: Id) -> Bool {
  name = tree.entries[id].name
  if is_plain(name) { return false }
  path = concat(["./", name])
  pieces = mishandling.pieces(path)
  not is_intact(pieces, path) and pieces is not [:unfinished(_)]
}

// Returns the paths that the entry's name answers for, which are its own and those below it. A path
// below is left to the finding of the last name in it that the mishandling spoils.
fn spoiled_by(tree: Tree, entry: Id) -> List<Spoiled> {
  proved require entry < tree.entries.size
  claim every id: Id {
    every way: Mishandling {
      has_path(result, id, way) == answers_for(tree, entry, id, way)
    }
  }

  claim every path in result {
    path.mishandlings.first() is some(way) and answers_for(tree, entry, path.id, way)
  }

  var spoiled = List<Spoiled>()
  var pending: List<Spoiled> = [
    Spoiled {
      id: entry,
      mishandlings: Mishandling.all.filter(way => spoils_path(way, tree, entry)),
    },
  ]
  while pending.pop() is some(path) {
    invariant every done in spoiled { not done.mishandlings.is_empty() }
    invariant every id: Id {
      every way: Mishandling {
        if has_path(spoiled, id, way) or has_path(pending, id, way) {
          answers_for(tree, entry, id, way)
        }
      }
    }

    invariant is_closed(tree, entry, spoiled, pending)

    if path.mishandlings.is_empty() { continue }
    add_children(edit pending, tree, path)
    spoiled.push(path)
  }

  prove every id: Id {
    every way: Mishandling {
      if answers_for(tree, entry, id, way) { has_path(spoiled, id, way) }
    }
  } by {
    finds_path(tree, entry, spoiled, id)
  }

  spoiled
}

// Adds the paths just below this one, each with the mishandlings that its last name doesn't spoil.
fn add_children(edit pending: List<Spoiled>, tree: Tree, path: Spoiled) {
  claim every id: Id {
    every way: Mishandling {
      has_path(pending, id, way)
        == (has_path(old pending, id, way) or inherits(tree, path, id, way))
    }
  }

  children = tree.children(path.id)
  for at, child in reverse children {
    invariant every id: Id {
      every way: Mishandling {
        has_path(pending, id, way)
          == (has_path(old pending, id, way)
            or (children[at..].has(id) and inherits(tree, path, id, way)))
      }
    }

    mishandlings = path.mishandlings.filter(way => not spoils_path(way, tree, child))
    prove every way: Mishandling { mishandlings.has(way) == inherits(tree, path, child, way) }
    pending.push(Spoiled { id: child, mishandlings })
  }
}

// The pieces of a path that count against one of its names are those at `first..end`. The ones
// before `shared_end` end in that name, so other paths below it have them too.
data Blamed { first: Size, shared_end: Size, end: Size }

// Returns none if no piece of the path to `meant` has a part in the entry's name.
fn blamed_pieces(tree: Tree, entry: Id, meant: Id, path: [u8], misreading: Misreading) -> Blamed? {
  proved require tree.top < entry <= meant < tree.entries.size

  Misreading { mishandlings, pieces } = misreading
  spans = spans_of(tree, meant, path, pieces)
  first_in_name = try spans.find_where(span => span.touches(entry))
  end = (spans.find_last_where(span => span.touches(entry)) else first_in_name) + 1
  first = first_own(tree, entry, meant, mishandlings[0], pieces[..end], spans, first_in_name)
  first_to_go_on = spans[..end].find_where(span => not span.ends_by(entry)) else end
  Blamed { first, shared_end: max(first, first_to_go_on), end }
}

// The pieces that a path shares with its folder's path are reported for that. This passes over them
// from `start` on, as far as one that may do more harm here, or that's only cut off here.
fn first_own(
  tree: Tree,
  entry: Id,
  meant: Id,
  mishandling: Mishandling,
  pieces: [Piece],
  spans: [Span],
  start: Size,
) -> Size {
  proved require tree.top < entry <= meant < tree.entries.size
    and start <= pieces.size <= spans.size
  claim start <= result <= pieces.size
  claim every at in start..result { is_left_to_folder(tree, entry, meant, pieces[at], spans[at]) }

  folder = tree.entries[meant].parent
  path = handed(tree, folder, :at_top)
  shared = mishandling.pieces(path)
  if is_intact(shared, path) or not spoils_path(mishandling, tree, entry) { return start }

  shared_spans = spans_of(tree, folder, path, shared)
  prove path_spans(tree, folder, shared) == shared_spans
  is_folder = tree.entries[entry].kind is :folder(_)
  for at in start..pieces.size {
    invariant every done in start..at {
      is_left_to_folder(tree, entry, meant, pieces[done], spans[done])
    }

    if shared.get(at) != pieces[at]
        or may_be_worse_than_for_folder(tree, meant, pieces[at])
        or (is_folder and spans[at].is_cut_in(entry) and not shared_spans[at].is_cut_in(entry)) {
      return at
    }
  }

  pieces.size
}

fn may_be_worse_than_for_folder(tree: Tree, meant: Id, piece: Piece) -> Bool {
  proved require meant < tree.entries.size
  claim result or is_as_bad_for_folder(tree, meant, piece)

  :literal(word) = piece else return piece is :pattern(_)
  named = tree.look_up(tree.top, word)
  may_be_worse_hit(tree, meant, named)
    or (named is :found(id) and may_be_worse_hit(tree, meant, tree.follow(id)))
}

// On the folder's own path, a hit on the folder is none, and one on its owner's file is mild.
fn may_be_worse_hit(tree: Tree, meant: Id, lookup: Lookup) -> Bool {
  :found(id) = lookup else return lookup is :unknown
  folder = tree.entries[meant].parent
  victim = tree.entries[id]
  id == folder
    or victim.kind is :unexamined
    or Int(rank_of_hit(tree.entries[meant], victim))
      > Int(rank_of_hit(tree.entries[folder], victim))
}
