// Finds the paths on which a piece that's cut off in a folder's name may do harm, although a later
// name is misread too. To read every path again for each folder above it would take far too long,
// so each is read once here, and a folder is given only those that may tell it something new.
part of survey

type Cuts {
  paths: Map<Id, List<Spoiled>> = Map(),      // by folder
  unread: Map<Id, List<Id>> = Map(),          // by folder, as in a Finding
  tried: Map<(Id, Piece), List<Id>> = Map(),  // the paths that stand for all with a folder's piece
}

fn find_cuts(tree: Tree) -> Cuts {
  counts = Mishandling.all.map(way => spoiler_counts(tree, way))
  var cuts = Cuts {}
  for id in tree.top + 1..tree.entries.size {
    // A path that only one name spoils is left to that name already.
    mishandlings = Mishandling.all.filter(way => counts[Int(way)][id] > 1)
    if mishandlings.is_empty() { continue }

    path = handed(tree, id, :at_top)
    for misreading in misreadings(path, mishandlings) { cuts.add_path(tree, id, path, misreading) }
    if tree.entries[id].may_hide_names() {
      for folder in folders_at_risk(tree, id) { cuts.unread.get_or_insert(folder, []).push(id) }
    }
  }

  cuts
}

// For each entry, how many names in its path the mishandling spoils, as far as two.
fn spoiler_counts(tree: Tree, mishandling: Mishandling) -> List<u8> {
  var counts = List.filled(tree.entries.size, u8(0))
  for id in tree.top + 1..tree.entries.size {
    above = counts[tree.entries[id].parent]
    counts[id] = if above < 2 and spoils_path(mishandling, tree, id) { above + 1 } else { above }
  }

  counts
}

fn Cuts.add_path(edit self, tree: Tree, id: Id, path: [u8], misreading: Misreading) {
  var folders = Set<Id>()
  for at, span in spans_of(tree, id, path, misreading.pieces) {
    piece = misreading.pieces[at]
    is_shared = span.end is some(end) and end != id  // with the other paths below that folder
    for folder in cutters(tree, id, span) {
      if is_shared and not @admit(tree, folder, piece, id) { continue }
      if may_do_harm(tree, tree.top, piece) { folders.add(folder) }
    }
  }

  for folder in folders {
    mishandlings = misreading.mishandlings.filter(way => spoils_path(way, tree, folder))
    @paths.get_or_insert(folder, []).push(Spoiled { id, mishandlings })
  }
}

// The folders above the entry in whose names a piece of its path is cut off.
fn cutters(tree: Tree, id: Id, span: Span) -> List<Id> {
  var folders = List<Id>()
  if tree.top < span.start < id { folders.push(span.start) }
  if span.end is some(end) and span.start != end and end < id { folders.push(end) }
  folders
}

// Returns whether the folder's piece has to be tried on this path too, and notes that it is.
fn Cuts.admit(edit self, tree: Tree, folder: Id, piece: Piece, id: Id) -> Bool {
  edit tried = @tried.get_or_insert((folder, piece), [])
  if tried.has(id) or stand_for(tree, tried, id) { return false }
  tried.push(id)
  true
}

// Whether a piece can do no harm in place of `id` that it doesn't do in place of one of these. All
// that matters of an entry is its owner, and that a piece can't harm it or go through it. A hit
// involves at most a link and a victim, so three entries will do if they have this one's owner.
// They'll also do if they have three owners, of which two aren't the victim's.
fn stand_for(tree: Tree, ids: [Id], id: Id) -> Bool {
  owner = tree.entries[id].owner
  for k in 0..ids.size {
    for j in 0..k {
      for i in 0..j {
        a = tree.entries[ids[i]].owner
        b = tree.entries[ids[j]].owner
        c = tree.entries[ids[k]].owner
        if (a == owner and b == owner and c == owner) or (a != b and b != c and a != c) {
          return true
        }
      }
    }
  }

  false
}

// The folders that cut off a piece which may do more harm on an unseen path below this entry, since
// it may go on there, or be meant for another owner's file. An unseen name may also close a quote.
fn folders_at_risk(tree: Tree, id: Id) -> Set<Id> {
  var folders = Set<Id>()
  for unseen in ["x", "'", "\""] {
    path = concat([handed(tree, id, :at_top), "/", unseen])
    found = misreadings(path, Mishandling.all)
    for misreading in found {
      for at, span in spans_of(tree, id, path, misreading.pieces) {
        if span.end is none or may_do_harm(tree, tree.top, misreading.pieces[at]) {
          folders.extend(cutters(tree, id, span))
        }
      }
    }

    if not found.any(misreading => misreading.pieces.has(:broken)) { break }
  }

  folders
}
