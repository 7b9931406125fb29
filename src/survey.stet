// Takes each name in a tree through the mishandlings, and gathers a finding for each that's
// misread.
import ./effect { Effect, Outcome, Rank, effects_of, is_sound, rank_of_hit, worst_rank }
import ./mishandling { Mishandling, Piece, is_intact }
import ./replacement
import ./tree { Id, Lookup, Tree }

// Where the script runs, which decides what it's handed.
pub type Place =
  | in_folder  // in the entry's folder, with its name, as from `ls`
  | at_top     // in the top folder, with its path, as from `find .`

// One way to misread an entry, which several mishandlings may share.
pub data Reading {
  meant: Id,
  place: Place,
  mishandlings: List<Mishandling>,
  pieces: List<Piece>,
  effects: List<Effect>,  // worst first
}

pub data Finding {
  entry: Id,
  replacement: List<u8>,
  rank: Rank,
  // Worst first. A folder's name also spoils the paths below it, so some may be meant for those.
  readings: List<Reading>,
  unread: List<Id>,  // the entries below which it spoils paths that the snapshot doesn't have
}

// An entry whose path is misread in these ways, because of its own name or a folder's above it.
data Spoiled { id: Id, mishandlings: List<Mishandling> }

// Findings are passed on one at a time, since together they can be far larger than the tree: each
// of n names may hit all the others.
pub fn each_finding(tree: Tree, handle: fn(Finding)) {
  for folder in tree.top..tree.entries.size {
    children = tree.children(folder)
    for index, suggested in replacement.for_folder(children.map(id => tree.entries[id].name)) {
      if suggested is some(name) { handle(examine(tree, children[index], name)) }
    }
  }
}

// The name or the path that a script is handed.
pub fn handed(tree: Tree, id: Id, place: Place) -> List<u8> {
  match place {
    :in_folder => tree.entries[id].name
    :at_top => if id == tree.top { ['.'] } else { concat(["./", tree.path(id)]) }
  }
}

fn examine(tree: Tree, entry: Id, replacement: [u8]) -> Finding {
  claim every reading in result.readings {
    every effect in reading.effects {
      is_sound(
        tree,
        reading.meant,
        start_of(tree, reading.meant, reading.place),
        reading.pieces,
        effect,
      ) and Int(effect.rank) <= Int(result.rank)
    }
  }

  spoiled = spoiled_by(tree, entry)
  var readings = readings_of(tree, entry, :in_folder, Mishandling.all)
  add_path_readings(edit readings, tree, spoiled)
  readings.sort_by_int(reading => -Int(reading.rank()))

  unread = spoiled.map(path => path.id).filter(id => tree.entries[id].may_hide_names())
  var rank = readings.first()?.rank() else :harmless
  if not unread.is_empty() and Int(rank) < Int(Rank.unchecked) { rank = :unchecked }
  Finding { entry, replacement, rank, readings, unread }
}

// The folder that the script runs in.
spec fn start_of(tree: Tree, meant: Id, place: Place) -> Id {
  if place is :in_folder and tree.entries.get(meant) is some(entry) {
    entry.parent
  } else {
    tree.top
  }
}

spec fn all_sound(tree: Tree, readings: [Reading]) -> Bool {
  every reading in readings {
    every effect in reading.effects {
      is_sound(
        tree,
        reading.meant,
        start_of(tree, reading.meant, reading.place),
        reading.pieces,
        effect,
      ) and Int(effect.rank) <= Int(reading.effects[0].rank)
    }
  }
}

fn Reading.rank(self) -> Rank { worst_rank(@effects) }

// Returns the paths that the entry's name answers for, which are its own and those below it. A path
// below is left to the finding of the last name in it that the mishandling spoils.
fn spoiled_by(tree: Tree, entry: Id) -> List<Spoiled> {
  var spoiled = List<Spoiled>()
  var pending: List<Spoiled> = [
    Spoiled {
      id: entry,
      mishandlings: Mishandling.all.filter(way => spoils_path(way, tree, entry)),
    },
  ]
  while pending.pop() is some(path) {
    if path.mishandlings.is_empty() { continue }
    for child in reverse tree.children(path.id) {
      mishandlings = path.mishandlings.filter(way => not spoils_path(way, tree, child))
      pending.push(Spoiled { id: child, mishandlings })
    }

    spoiled.push(path)
  }

  spoiled
}

// Adds the readings of these paths. Most of them only repeat one another, so one is kept only if it
// does some harm that none before it does.
fn add_path_readings(edit readings: List<Reading>, tree: Tree, spoiled: [Spoiled]) {
  proved require all_sound(tree, readings)
  claim all_sound(tree, readings)

  var harms = Set<(Outcome, Rank)>()
  for reading in readings { _ = add_harms(edit harms, reading) }

  for path in spoiled {
    for reading in readings_of(tree, path.id, :at_top, path.mishandlings) {
      if add_harms(edit harms, reading) { readings.push(reading) }
    }
  }
}

// A leading dash or blank, for one, is harmless inside a path.
fn spoils_path(mishandling: Mishandling, tree: Tree, id: Id) -> Bool {
  mishandling.misreads(concat(["./", tree.entries[id].name]))
}

// Returns whether any of the reading's effects is new.
fn add_harms(edit harms: Set<(Outcome, Rank)>, reading: Reading) -> Bool {
  before = harms.size
  for effect in reading.effects { harms.add((effect.outcome, effect.rank)) }
  harms.size > before
}

fn readings_of(tree: Tree, meant: Id, place: Place, mishandlings: [Mishandling]) -> List<Reading> {
  claim all_sound(tree, result)

  parent = tree.entries[meant].parent
  text = handed(tree, meant, place)
  var readings = List<Reading>()
  for mishandling in mishandlings {
    pieces = mishandling.pieces(text)
    if is_intact(pieces, text) { continue }
    if readings.find_where(reading => reading.pieces == pieces) is some(same) {
      readings[same].mishandlings.push(mishandling)
      continue
    }

    effects = match place {
      :in_folder => effects_of(tree, meant, parent, pieces, 0)
      :at_top => {
        inherited = inherited_count(tree, meant, mishandling, pieces)
        effects_of(tree, meant, tree.top, pieces, inherited)
      }
    }

    readings.push(Reading { meant, place, mishandlings: [mishandling], pieces, effects })
  }

  readings
}

// The pieces that a path shares with its folder's path are reported for the folder. This counts
// them, as far as one that may do more harm here.
fn inherited_count(tree: Tree, meant: Id, mishandling: Mishandling, pieces: [Piece]) -> Size {
  folder_pieces = mishandling.pieces(handed(tree, tree.entries[meant].parent, :at_top))
  for at, piece in pieces {
    if folder_pieces.get(at) != piece or may_be_worse_than_for_folder(tree, meant, piece) {
      return at
    }
  }

  pieces.size
}

fn may_be_worse_than_for_folder(tree: Tree, meant: Id, piece: Piece) -> Bool {
  :literal(word) = piece else return piece is :pattern(_)
  named = tree.look_up(tree.top, word)
  may_be_worse_hit(tree, meant, named)
    or (named is :found(id) and may_be_worse_hit(tree, meant, tree.follow(id)))
}

// On the folder's own path, a hit on the folder is none, and one on its owner's file is mild.
fn may_be_worse_hit(tree: Tree, meant: Id, lookup: Lookup) -> Bool {
  :found(id) = lookup else return lookup is :unknown
  folder = tree.entries[meant].parent
  victim = tree.entries[id]
  id == folder
    or victim.kind is :unexamined
    or Int(rank_of_hit(tree.entries[meant], victim))
      > Int(rank_of_hit(tree.entries[folder], victim))
}
