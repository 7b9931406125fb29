// Takes each name in a tree through the mishandlings, and gathers a finding for each that's
// misread.
part cuts, cuts_proofs, finding_rules, survey_proofs

import ./effect {
  Effect, Outcome, Rank, causes, does_at_most, due_rank, effects_of, is_sound, may_do_harm,
  rank_of_hit, worst_rank,
}
import ./expansion { Expander }
import ./mishandling {
  Garbling, Mishandling, Piece, ends_partway, garbling_of, is_intact, is_plain, may_be_garbled,
  other_reads,
}
import ./repeats { Repeats }
import ./replacement { is_misread, renames_in }
import ./skipping { Skips, is_skipped }
import ./span { Span, is_within, spans_of }
import ./tree { Id, Lookup, Tree }

// Where the script runs, which decides what it's handed.
pub type Place =
  | in_folder  // in the entry's folder, with its name, as from `ls`
  | at_top     // in the top folder, with its path, as from `find .`

// One way to misread an entry, which several mishandlings may share.
pub data Reading {
  meant: Id,
  place: Place,
  mishandlings: List<Mishandling>,
  pieces: List<Piece>,
  effects: List<Effect>,  // worst first
}

pub data Finding {
  entry: Id,
  replacement: List<u8>,
  rank: Rank,
  // Worst first. A folder's name also spoils the paths below it, so some may be meant for those.
  readings: List<Reading>,
  unread: List<Id>,  // the entries below which it spoils paths that the snapshot doesn't have
  garbling: Garbling?,
}

// An entry whose path is misread in these ways, because of its own name or a folder's above it.
data Spoiled { id: Id, mishandlings: List<Mishandling> }

// The pieces that all of these mishandlings make of a name or a path.
data Misreading { mishandlings: List<Mishandling>, pieces: List<Piece> }

// Findings are passed on one at a time, since together they can be far larger than the tree: each
// of n names may hit all the others.
pub fn each_finding(tree: Tree, skips: Skips, handle: fn(Finding)) {
  claim before pass_on(finding, _) { is_finding(tree, finding) }
  claim before pass_on(finding, _) { not is_skipped(tree, skips, finding.entry) }

  // No misread name is left out, unless it's skipped.
  claim every id in tree.top + 1..tree.entries.size {
    if is_misread(tree.entries[id].name) and not is_skipped(tree, skips, id) {
      any pass_on(finding, _) returned _ { finding.entry == id }
    }
  }

  skipped = skipping.marks(tree, skips)
  cuts = find_cuts(tree)
  var expander = Expander()
  for folder in tree.top..tree.entries.size {
    invariant expander.is_true_of(tree)
    invariant every id in tree.top + 1..tree.entries.size {
      if tree.entries[id].parent < folder
          and is_misread(tree.entries[id].name)
          and not skipped[id] {
        any pass_on(finding, _) returned _ { finding.entry == id }
      }
    }

    renames = renames_in(tree, folder)
    for at, rename in renames {
      invariant every done in renames[..at] {
        skipped[done.entry] or any pass_on(finding, _) returned _ { finding.entry == done.entry }
      }

      if skipped[rename.entry] { continue }
      pass_on(examine(edit expander, tree, cuts, rename.entry, rename.name), handle)
    }
  }
}

// A claim can't name the calls of `handle`, so they all go through here.
fn pass_on(finding: Finding, handle: fn(Finding)) { handle(finding) }

// The name or the path that a script is handed.
pub fn handed(tree: Tree, id: Id, place: Place) -> List<u8> {
  match place {
    :in_folder => tree.entries[id].name
    :at_top => if id == tree.top { ['.'] } else { concat(["./", tree.path(id)]) }
  }
}

fn examine(
  edit expander: Expander,
  tree: Tree,
  cuts: Cuts,
  entry: Id,
  replacement: [u8],
) -> Finding {
  proved require expander.is_true_of(tree)
  claim expander.is_true_of(tree)
  proved require tree.top < entry < tree.entries.size
  proved require are_real(tree, cuts) and are_complete(tree, cuts, tree.entries.size)
  claim result.entry == entry and result.replacement == replacement
  claim lists_only_real_harm(tree, result)
  claim ranks_as_its_worst_harm(result)
  claim plays_nothing_down(tree, result)
  claim answers_for_its_cuts(tree, result)
  claim if is_misread(tree.entries[entry].name) { gives_a_reason(result) }

  spoiled = spoiled_by(tree, entry)
  own_unread = spoiled.map(path => path.id).filter(id => tree.entries[id].may_hide_names())
  prove every id: Id { own_unread.has(id) == is_unread(tree, entry, id) }
  unread = cuts.with_unread(tree, entry, own_unread)
  paths = cuts.with_paths(tree, entry, spoiled)

  var repeats = Repeats()
  var readings =
    readings_of(edit expander, edit repeats, tree, entry, entry, :in_folder, Mishandling.all)
  proof readings_cover(tree, entry, entry, :in_folder, Mishandling.all, readings)
  add_path_readings(edit readings, edit expander, edit repeats, tree, entry, paths)
  add_other_reads(edit readings, edit expander, tree, entry)
  spec unsorted = readings
  readings.sort_by_int(reading => -Int(reading.rank()))

  var rank = readings.first()?.rank() else :harmless
  garbling = garbling_of(tree.entries[entry].name)
  is_unchecked = not unread.is_empty() or garbling is not none
  if is_unchecked and Int(rank) < Int(Rank.unchecked) { rank = :unchecked }
  prove all_at_most(readings, rank)
  prove all_at_most(unsorted, rank)
  prove every way: Mishandling { is_covered(tree, entry, entry, :in_folder, way, rank) }
  prove all_covered(tree, entry, paths, rank)
  prove if is_folder(tree, entry) { cuts_do_at_most(tree, entry, rank, tree.entries.size) } by {
    covers_cuts(tree, cuts, entry, rank, tree.entries.size)
  }

  Finding { entry, replacement, rank, readings, unread, garbling }
}

fn Reading.rank(self) -> Rank { worst_rank(@effects) }

fn Reading.lists(self, harm: Effect) -> Bool {
  @effects.any(effect => effect.outcome == harm.outcome and effect.rank == harm.rank)
}

// Returns the paths that the entry's name answers for, which are its own and those below it. A path
// below is left to the finding of the last name in it that the mishandling spoils.
fn spoiled_by(tree: Tree, entry: Id) -> List<Spoiled> {
  proved require entry < tree.entries.size
  claim every id: Id {
    every way: Mishandling {
      has_path(result, id, way) == answers_for(tree, entry, id, way)
    }
  }

  claim every path in result {
    path.mishandlings.first() is some(way) and answers_for(tree, entry, path.id, way)
  }

  var spoiled = List<Spoiled>()
  var pending: List<Spoiled> = [
    Spoiled {
      id: entry,
      mishandlings: Mishandling.all.filter(way => spoils_path(way, tree, entry)),
    },
  ]
  while pending.pop() is some(path) {
    invariant every done in spoiled { not done.mishandlings.is_empty() }
    invariant every id: Id {
      every way: Mishandling {
        if has_path(spoiled, id, way) or has_path(pending, id, way) {
          answers_for(tree, entry, id, way)
        }
      }
    }

    invariant is_closed(tree, entry, spoiled, pending)

    if path.mishandlings.is_empty() { continue }
    add_children(edit pending, tree, path)
    spoiled.push(path)
  }

  prove every id: Id {
    every way: Mishandling {
      if answers_for(tree, entry, id, way) { has_path(spoiled, id, way) }
    }
  } by {
    finds_path(tree, entry, spoiled, id)
  }

  spoiled
}

// Adds the paths just below this one, each with the mishandlings that its last name doesn't spoil.
fn add_children(edit pending: List<Spoiled>, tree: Tree, path: Spoiled) {
  claim every id: Id {
    every way: Mishandling {
      has_path(pending, id, way)
        == (has_path(old pending, id, way) or inherits(tree, path, id, way))
    }
  }

  children = tree.children(path.id)
  for at, child in reverse children {
    invariant every id: Id {
      every way: Mishandling {
        has_path(pending, id, way)
          == (has_path(old pending, id, way)
            or (children[at..].has(id) and inherits(tree, path, id, way)))
      }
    }

    mishandlings = path.mishandlings.filter(way => not spoils_path(way, tree, child))
    prove every way: Mishandling { mishandlings.has(way) == inherits(tree, path, child, way) }
    pending.push(Spoiled { id: child, mishandlings })
  }
}

// Adds the readings of these paths. Most of them only repeat one another, so one is kept only if it
// does some harm that none before it does.
fn add_path_readings(
  edit readings: List<Reading>,
  edit expander: Expander,
  edit repeats: Repeats,
  tree: Tree,
  entry: Id,
  spoiled: [Spoiled],
) {
  proved require expander.is_true_of(tree) and repeats.is_true_of(tree)
  claim expander.is_true_of(tree) and repeats.is_true_of(tree)
  proved require tree.top < entry and every path in spoiled { entry <= path.id < tree.entries.size }
  proved require every reading in readings { is_right(tree, entry, reading) }
  claim every reading in readings { is_right(tree, entry, reading) }
  claim every reading in old readings { readings.has(reading) }
  claim every reading in readings { (old readings).has(reading) or is_of_path(spoiled, reading) }
  claim every rank: Rank {
    if all_at_most(readings, rank) { all_covered(tree, entry, spoiled, rank) }
  }

  var harms = Set<(Outcome, Rank)>()
  for reading in readings { _ = add_harms(edit harms, reading) }

  for path in spoiled {
    var found =
      readings_of(edit expander, edit repeats, tree, entry, path.id, :at_top, path.mishandlings)
    if path.id != entry { drop_repeats(edit found, harms) }
    proof readings_cover(tree, entry, path.id, :at_top, path.mishandlings, found)
    add_new(edit readings, edit harms, found)
  }
}

// Adds what another shell's `read` makes of the name, if that does some new harm.
fn add_other_reads(edit readings: List<Reading>, edit expander: Expander, tree: Tree, entry: Id) {
  proved require expander.is_true_of(tree)
  claim expander.is_true_of(tree)
  proved require tree.top < entry < tree.entries.size
  claim every reading in old readings { readings.has(reading) }
  claim every reading in readings {
    (old readings).has(reading)
      or (reading.meant == entry and reading.place is :in_folder and is_right(tree, entry, reading))
  }

  for word in other_reads(tree.entries[entry].name) {
    pieces: List<Piece> = [:literal(word)]
    effects = effects_of(edit expander, tree, entry, tree.entries[entry].parent, pieces, 0)
    if effects.all(effect => readings.any(reading => reading.lists(effect))) { continue }
    readings.push(Reading {
      meant: entry,
      place: :in_folder,
      mishandlings: [:read],
      pieces,
      effects,
    })
  }
}

// Leaves each reading its worst effect, and those that are new. Otherwise all that a folder's
// wildcard hits would be kept again for each path below it.
fn drop_repeats(edit readings: List<Reading>, harms: Set<(Outcome, Rank)>) {
  for edit reading in readings {
    if reading.effects.is_empty() { continue }
    reading.effects = reading.effects[..1]
      + reading.effects[1..].filter(effect => not harms.has((effect.outcome, effect.rank)))
  }
}

// Adds those of the readings that do some new harm.
fn add_new(
  edit readings: List<Reading>,
  edit harms: Set<(Outcome, Rank)>,
  take found: List<Reading>,
) {
  proved require are_listed(harms, readings)
  claim are_listed(harms, readings)
  claim every reading in old readings { readings.has(reading) }
  claim every reading in readings { (old readings).has(reading) or (old found).has(reading) }
  claim every rank: Rank {
    if all_at_most(readings, rank) { all_at_most(old found, rank) }
  }

  for reading in take found {
    invariant are_listed(harms, readings)

    if add_harms(edit harms, reading) { readings.push(reading) }
  }
}

// A leading dash or blank, for one, is harmless inside a path. An unfinished character only matters
// at a path's end, where it does nothing that it doesn't do to the name alone.
fn spoils_path(mishandling: Mishandling, tree: Tree, id: Id) -> Bool {
  name = tree.entries[id].name
  if is_plain(name) { return false }
  path = concat(["./", name])
  pieces = mishandling.pieces(path)
  not is_intact(pieces, path) and pieces is not [:unfinished(_)]
}

// Returns whether any of the reading's effects is new.
fn add_harms(edit harms: Set<(Outcome, Rank)>, reading: Reading) -> Bool {
  claim result
    == any effect in reading.effects { not (old harms).has((effect.outcome, effect.rank)) }
  claim every harm in harms {
    (old harms).has(harm) or (result and any effect in reading.effects { effect.rank == harm.1 })
  }

  var has_new = false
  for effect in reading.effects {
    if harms.add((effect.outcome, effect.rank)) { has_new = true }
  }

  has_new
}

// Leaves out the mishandlings that leave the text as it is.
fn misreadings(text: [u8], mishandlings: [Mishandling]) -> List<Misreading> {
  claim are_misreadings(text, mishandlings, result)

  var found = List<Misreading>()
  for at, mishandling in mishandlings {
    invariant are_misreadings(text, mishandlings[..at], found)

    pieces = mishandling.pieces(text)
    prove misread_text(text, mishandling) == if is_intact(pieces, text) { none } else { pieces }
    if is_intact(pieces, text) { continue }
    if found.find_where(other => other.pieces == pieces) is some(same) {
      found[same].mishandlings.push(mishandling)
    } else {
      found.push(Misreading { mishandlings: [mishandling], pieces })
    }
  }

  found
}

// The effects are only those of the pieces that count against the name of `entry`.
fn readings_of(
  edit expander: Expander,
  edit repeats: Repeats,
  tree: Tree,
  entry: Id,
  meant: Id,
  place: Place,
  mishandlings: [Mishandling],
) -> List<Reading> {
  proved require expander.is_true_of(tree) and repeats.is_true_of(tree)
  claim expander.is_true_of(tree) and repeats.is_true_of(tree)
  proved require tree.top < entry <= meant < tree.entries.size
  claim are_readings_of(tree, entry, meant, place, mishandlings, result)

  text = handed(tree, meant, place)
  found = misreadings(text, mishandlings)
  var readings = List<Reading>()
  for at, misreading in found {
    invariant expander.is_true_of(tree) and repeats.is_true_of(tree)
    invariant readings.size == at
    invariant every i in 0..at { readings[i].pieces == found[i].pieces }
    invariant every reading in readings {
      reading.meant == meant and reading.place == place and is_right(tree, entry, reading)
    }

    Misreading { mishandlings: ways, pieces } = misreading
    effects = match place {
      :in_folder => effects_of(edit expander, tree, meant, tree.entries[meant].parent, pieces, 0)
      :at_top => path_effects(edit expander, edit repeats, tree, entry, meant, text, misreading)
    }

    reading = Reading { meant, place, mishandlings: ways, pieces, effects }

    // These steps keep the proof quick.
    prove is_right(tree, entry, reading) by {
      prove every way in reading.mishandlings {
        misread_pieces(tree, meant, place, way) == reading.pieces
      }

      prove every effect in reading.effects {
        is_sound(tree, meant, start_of(tree, meant, place), reading.pieces, effect)
      }

      prove every effect in reading.effects { Int(effect.rank) <= Int(reading.rank()) }
      prove do_at_most(tree, entry, meant, place, reading.pieces, reading.rank())
    }

    readings.push(reading)
  }

  readings
}

// Returns the effects of those pieces of the path to `meant` that have a part in the entry's name.
fn path_effects(
  edit expander: Expander,
  edit repeats: Repeats,
  tree: Tree,
  entry: Id,
  meant: Id,
  path: [u8],
  misreading: Misreading,
) -> List<Effect> {
  proved require expander.is_true_of(tree) and repeats.is_true_of(tree)
  claim expander.is_true_of(tree) and repeats.is_true_of(tree)
  proved require tree.top < entry <= meant < tree.entries.size and top_path(tree, meant) == path
  claim every effect in result { is_sound(tree, meant, tree.top, misreading.pieces, effect) }
  claim every effect in result { Int(effect.rank) <= Int(result[0].rank) }
  claim do_at_most(tree, entry, meant, :at_top, misreading.pieces, worst_rank(result))

  Misreading { mishandlings, pieces } = misreading
  spans = spans_of(tree, meant, path, pieces)
  first = spans.find_where(span => span.touches(entry)) else return []
  end = (spans.find_last_where(span => span.touches(entry)) else first) + 1
  own = first_own(tree, entry, meant, mishandlings[0], pieces[..end], spans, first)
  shared_end = spans[..end].find_where(span => not span.ends_by(entry)) else end
  if own < shared_end and pieces[own..shared_end].any(piece => piece is :pattern(_)) {
    return repeats.effects_of(edit expander, tree, meant, pieces[..end], own, shared_end)
  }

  effects_of(edit expander, tree, meant, tree.top, pieces[..end], own)
}

// The pieces that a path shares with its folder's path are reported for that. This passes over them
// from `first` on, as far as one that may do more harm here, or that's only cut off here.
fn first_own(
  tree: Tree,
  entry: Id,
  meant: Id,
  mishandling: Mishandling,
  pieces: [Piece],
  spans: [Span],
  first: Size,
) -> Size {
  proved require tree.top < entry <= meant < tree.entries.size
    and first <= pieces.size <= spans.size
  claim first <= result <= pieces.size
  claim every at in first..result { is_left_to_folder(tree, entry, meant, pieces[at], spans[at]) }

  folder = tree.entries[meant].parent
  path = handed(tree, folder, :at_top)
  shared = mishandling.pieces(path)
  if is_intact(shared, path) or not spoils_path(mishandling, tree, entry) { return first }

  shared_spans = spans_of(tree, folder, path, shared)
  prove path_spans(tree, folder, shared) == shared_spans
  is_folder = tree.entries[entry].kind is :folder(_)
  for at in first..pieces.size {
    invariant every done in first..at {
      is_left_to_folder(tree, entry, meant, pieces[done], spans[done])
    }

    if shared.get(at) != pieces[at]
        or may_be_worse_than_for_folder(tree, meant, pieces[at])
        or (is_folder and spans[at].is_cut_in(entry) and not shared_spans[at].is_cut_in(entry)) {
      return at
    }
  }

  pieces.size
}

fn may_be_worse_than_for_folder(tree: Tree, meant: Id, piece: Piece) -> Bool {
  proved require meant < tree.entries.size
  claim result or is_as_bad_for_folder(tree, meant, piece)

  :literal(word) = piece else return piece is :pattern(_)
  named = tree.look_up(tree.top, word)
  may_be_worse_hit(tree, meant, named)
    or (named is :found(id) and may_be_worse_hit(tree, meant, tree.follow(id)))
}

// On the folder's own path, a hit on the folder is none, and one on its owner's file is mild.
fn may_be_worse_hit(tree: Tree, meant: Id, lookup: Lookup) -> Bool {
  :found(id) = lookup else return lookup is :unknown
  folder = tree.entries[meant].parent
  victim = tree.entries[id]
  id == folder
    or victim.kind is :unexamined
    or Int(rank_of_hit(tree.entries[meant], victim))
      > Int(rank_of_hit(tree.entries[folder], victim))
}
