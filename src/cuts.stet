// Finds the paths on which a piece that's cut off in a folder's name may do harm, although a later
// name is misread too. To read every path again for each folder above it would take far too long,
// so each is read once here, and a folder is given only those that may tell it something new.
// listing.stet says how that fits with the other shortcuts.
part of survey

type Cuts {
  paths: Map<Id, List<Spoiled>> = Map(),  // by folder
  unread: Map<Id, List<Id>> = Map(),      // by folder, as in a Finding
}

// For each folder and piece that's cut off in its name, the paths on which it has been tried.
type Tried = Map<(Id, Piece), List<Id>>

fn find_cuts(tree: Tree) -> Cuts {
  claim are_real(tree, result) and are_complete(tree, result, tree.entries.size)

  counts = Mishandling.all.map(way => spoiler_counts(tree, way))
  var cuts = Cuts {}, tried: Tried = Map()
  for id in tree.top + 1..tree.entries.size {
    invariant are_real(tree, cuts) and are_complete(tree, cuts, id) and are_tried(tree, tried, id)

    // A path that only one name spoils is left to that name already.
    mishandlings = Mishandling.all.filter(way => counts[Int(way)][id] > 1)
    if mishandlings.is_empty() { continue }

    cuts.add_path(edit tried, tree, id, mishandlings)
    if tree.entries[id].may_hide_names() { cuts.add_unread(tree, id) }
  }

  cuts
}

// Adds to the paths that are left to a name those that it's given here, in the order of the tree.
fn Cuts.with_paths(self, tree: Tree, entry: Id, take paths: List<Spoiled>) -> List<Spoiled> {
  proved require are_real(tree, self)
  claim every path in result { (old paths).has(path) or is_sample(tree, entry, path) }
  claim every id: Id {
    every way: Mishandling {
      has_path(result, id, way)
        == (has_path(old paths, id, way) or is_sampled(self, entry, id, way))
    }
  }

  paths.extend(@paths.get(entry) else return paths)
  paths.sort_by_int(path => path.id)
  paths
}

// Does the same for a finding's `unread`.
fn Cuts.with_unread(self, tree: Tree, entry: Id, take ids: List<Id>) -> List<Id> {
  proved require are_real(tree, self)
  claim every id in old ids { result.has(id) }
  claim every id in result { (old ids).has(id) or is_at_risk(tree, entry, id) }

  more = @unread.get(entry) else return ids
  Set.of(ids + more).keys().sorted()
}

// For each entry, how many names in its path the mishandling spoils, as far as two.
fn spoiler_counts(tree: Tree, mishandling: Mishandling) -> List<u8> {
  claim result.size == tree.entries.size
  claim every id in 0..result.size { result[id] == spoiler_count(tree, id, mishandling) }

  var counts = List.filled(tree.entries.size, u8(0))
  for id in tree.top + 1..tree.entries.size {
    above = counts[tree.entries[id].parent]
    counts[id] = if above < 2 and spoils_path(mishandling, tree, id) { above + 1 } else { above }
  }

  counts
}

fn Cuts.add_path(edit self, edit tried: Tried, tree: Tree, id: Id, mishandlings: [Mishandling]) {
  proved require tree.top < id < tree.entries.size
  proved require every way in mishandlings { spoiler_count(tree, id, way) == 2 }
  proved require are_real(tree, self) and are_tried(tree, tried, id)
  claim are_real(tree, self) and are_tried(tree, tried, id)
  claim keeps_samples(old self, self)
  claim every way in mishandlings { is_handled(tree, self, id, way) }

  path = handed(tree, id, :at_top)
  found = misreadings(path, mishandlings)
  prove every way: Mishandling {
    misread_pieces(tree, id, :at_top, way) == misread_text(path, way)
  }

  for at, misreading in found {
    invariant are_real(tree, self) and are_tried(tree, tried, id) and keeps_samples(old self, self)
    invariant every done in found[..at] {
      every way in done.mishandlings { is_handled(tree, self, id, way) }
    }

    folders = folders_to_tell(edit tried, tree, id, path, misreading)
    @add_sample(tree, folders, Spoiled { id, mishandlings: misreading.mishandlings })
  }
}

fn Cuts.add_sample(edit self, tree: Tree, folders: Set<Id>, path: Spoiled) {
  proved require are_real(tree, self) and every folder in folders { is_sample(tree, folder, path) }
  claim are_real(tree, self) and keeps_samples(old self, self)
  claim every folder in folders {
    every way in path.mishandlings { is_sampled(self, folder, path.id, way) }
  }

  for folder in folders {
    invariant are_real(tree, self) and keeps_samples(old self, self)
    invariant every done in folders {
      _rest.has(done) or every way in path.mishandlings { is_sampled(self, done, path.id, way) }
    }

    @paths.get_or_insert(folder, []).push(path)
  }
}

// The folders above the entry that cut off a piece of its path which may do some new harm.
fn folders_to_tell(
  edit tried: Tried,
  tree: Tree,
  id: Id,
  path: [u8],
  misreading: Misreading,
) -> Set<Id> {
  proved require tree.top < id < tree.entries.size and top_path(tree, id) == path
  proved require are_tried(tree, tried, id)
  proved require any way: Mishandling {
    spoiler_count(tree, id, way) == 2
      and misread_pieces(tree, id, :at_top, way) == misreading.pieces
  }

  claim are_tried(tree, tried, id)
  claim every folder in result {
    folder < id and any piece: Piece { is_cut(tree, folder, id, misreading.pieces, piece) }
  }

  claim every folder in tree.top + 1..id {
    every piece: Piece {
      if is_cut(tree, folder, id, misreading.pieces, piece) {
        result.has(folder) or is_nothing_new(tree, folder, id, piece)
      }
    }
  }

  pieces = misreading.pieces
  spans = spans_of(tree, id, path, pieces)
  prove path_spans(tree, id, pieces) == spans
  var folders = Set<Id>()
  for at, span in spans {
    invariant every done in 0..at {
      every folder in tree.top + 1..id {
        if spans[done].is_cut_in(folder) {
          folders.has(folder) or is_nothing_new(tree, folder, id, pieces[done])
        }
      }
    }

    is_shared = span.end is some(end) and end != id  // with the other paths below that folder
    cut_in = cutters(tree, id, span)
    spec before = folders
    for index, folder in cut_in {
      invariant every done in before { folders.has(done) }
      invariant every done in cut_in[..index] {
        folders.has(done) or is_nothing_new(tree, done, id, pieces[at])
      }

      prove is_cut(tree, folder, id, pieces, pieces[at])
      if is_shared and not admit(edit tried, tree, folder, pieces[at], id) { continue }
      if may_do_harm(tree, tree.top, pieces[at]) { folders.add(folder) }
      prove folders.has(folder) or is_nothing_new(tree, folder, id, pieces[at])
    }
  }

  folders
}

// The folders above the entry in whose names a piece of its path is cut off.
fn cutters(tree: Tree, id: Id, span: Span) -> List<Id> {
  claim every folder: Id {
    result.has(folder) == (tree.top < folder < id and span.is_cut_in(folder))
  }

  var folders = List<Id>()
  if tree.top < span.start < id { folders.push(span.start) }
  if span.end is some(end) and tree.top < end < id { folders.push_unique(end) }
  folders
}

// Returns whether the folder's piece has to be tried on this path too, and notes that it is.
fn admit(edit tried: Tried, tree: Tree, folder: Id, piece: Piece, id: Id) -> Bool {
  proved require are_tried(tree, tried, id) and is_witness(tree, folder, id, piece)
  claim are_tried(tree, tried, id)
  claim result or is_nothing_new(tree, folder, id, piece)

  edit ids = tried.get_or_insert((folder, piece), [])
  if ids.last() == id { return true }
  if stand_for(tree, ids, id) {
    // Any three of the earlier paths that are enough are the witnesses.
    prove every k in 0..ids.size {
      every j in 0..k {
        every i in 0..j {
          if are_enough(tree, ids[i], ids[j], ids[k], id) {
            are_witnesses(tree, folder, id, piece, ids[i], ids[j], ids[k])
          }
        }
      }
    }

    proof witnesses_suffice(tree, folder, id, piece)
    return false
  }

  ids.push(id)
  true
}

// Whether a piece can do no harm in place of `id` that it doesn't do in place of one of these. All
// that matters of an entry is its owner, and that a piece can't harm it or go through it. A hit
// involves at most a link and a victim, so three entries will do if they have this one's owner.
// They'll also do if they have three owners, of which two aren't the victim's.
fn stand_for(tree: Tree, ids: [Id], id: Id) -> Bool {
  claim if result {
    any k in 0..ids.size {
      any j in 0..k {
        any i in 0..j { are_enough(tree, ids[i], ids[j], ids[k], id) }
      }
    }
  }

  owner = tree.entries[id].owner
  for k in 0..ids.size {
    for j in 0..k {
      for i in 0..j {
        a = tree.entries[ids[i]].owner
        b = tree.entries[ids[j]].owner
        c = tree.entries[ids[k]].owner
        if (a == owner and b == owner and c == owner) or (a != b and b != c and a != c) {
          return true
        }
      }
    }
  }

  false
}

fn Cuts.add_unread(edit self, tree: Tree, id: Id) {
  proved require are_real(tree, self)
    and id < tree.entries.size
    and tree.entries[id].may_hide_names()
  claim are_real(tree, self) and identical(@paths, old @paths)

  folders = folders_at_risk(tree, id)
  prove known_at_risk(tree, id) is some(same) and identical(same, folders)
  for folder in folders {
    invariant are_real(tree, self)

    @unread.get_or_insert(folder, []).push(id)
  }
}

// The folders that cut off a piece which may do more harm on an unseen path below this entry, since
// it may go on there, or be meant for another owner's file. An unseen name may also close a quote.
fn folders_at_risk(tree: Tree, id: Id) -> Set<Id> {
  var folders = Set<Id>()
  for unseen in ["x", "'", "\""] {
    path = concat([handed(tree, id, :at_top), "/", unseen])
    found = misreadings(path, Mishandling.all)
    for misreading in found {
      for at, span in spans_of(tree, id, path, misreading.pieces) {
        if span.end is none or may_do_harm(tree, tree.top, misreading.pieces[at]) {
          folders.extend(cutters(tree, id, span))
        }
      }
    }

    if not found.any(misreading => misreading.pieces.has(:broken)) { break }
  }

  folders
}
