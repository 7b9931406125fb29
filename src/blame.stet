// Chooses the paths that a name answers for. A folder also answers for a few that a later name
// spoils too, which cuts.stet finds.
part of survey

// An entry whose path is misread in these ways, because of its own name or a folder's above it.
data Spoiled { id: Id, mishandlings: List<Mishandling> }

// A leading dash or blank, for one, is harmless inside a path. An unfinished character only matters
// at a path's end, where it does nothing that it doesn't do to the name alone.
fn spoils_path(mishandling: Mishandling, tree: Tree, id: Id) -> Bool {
  name = tree.entries[id].name
  if is_plain(name) { return false }
  path = concat(["./", name])
  pieces = mishandling.pieces(path)
  not is_intact(pieces, path) and pieces is not [:unfinished(_)]
}

// Returns the paths that the entry's name answers for, which are its own and those below it. A path
// below is left to the finding of the last name in it that the mishandling spoils.
fn spoiled_by(tree: Tree, entry: Id) -> List<Spoiled> {
  proved require entry < tree.entries.size
  claim every id: Id {
    every way: Mishandling {
      has_path(result, id, way) == answers_for(tree, entry, id, way)
    }
  }

  claim every path in result {
    path.mishandlings.first() is some(way) and answers_for(tree, entry, path.id, way)
  }

  var spoiled = List<Spoiled>()
  var pending: List<Spoiled> = [
    Spoiled {
      id: entry,
      mishandlings: Mishandling.all.filter(way => spoils_path(way, tree, entry)),
    },
  ]
  while pending.pop() is some(path) {
    invariant every done in spoiled { not done.mishandlings.is_empty() }
    invariant every id: Id {
      every way: Mishandling {
        if has_path(spoiled, id, way) or has_path(pending, id, way) {
          answers_for(tree, entry, id, way)
        }
      }
    }

    invariant is_closed(tree, entry, spoiled, pending)

    if path.mishandlings.is_empty() { continue }
    add_children(edit pending, tree, path)
    spoiled.push(path)
  }

  prove every id: Id {
    every way: Mishandling {
      if answers_for(tree, entry, id, way) { has_path(spoiled, id, way) }
    }
  } by {
    finds_path(tree, entry, spoiled, id)
  }

  spoiled
}

// Adds the paths just below this one, each with the mishandlings that its last name doesn't spoil.
fn add_children(edit pending: List<Spoiled>, tree: Tree, path: Spoiled) {
  claim every id: Id {
    every way: Mishandling {
      has_path(pending, id, way)
        == (has_path(old pending, id, way) or inherits(tree, path, id, way))
    }
  }

  children = tree.children(path.id)
  for at, child in reverse children {
    invariant every id: Id {
      every way: Mishandling {
        has_path(pending, id, way)
          == (has_path(old pending, id, way)
            or (children[at..].has(id) and inherits(tree, path, id, way)))
      }
    }

    mishandlings = path.mishandlings.filter(way => not spoils_path(way, tree, child))
    prove every way: Mishandling { mishandlings.has(way) == inherits(tree, path, child, way) }
    pending.push(Spoiled { id: child, mishandlings })
  }
}
