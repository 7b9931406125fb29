// Takes each name in a tree through the mishandlings, and gathers a finding for each that's
// misread. For each such name:
// - blame.stet and cuts.stet choose the paths that it answers for,
// - reading.stet reads the name and those paths,
// - listing.stet leaves out the readings that only repeat others,
// - and `examine`, below, ranks what's left.
part blame, cuts, listing, reading
part cuts_proofs, finding_rules, survey_proofs

import ./characters { ends_partway }
import ./effect {
  Effect, Outcome, Rank, causes, does_at_most, due_rank, effects_of, is_sound, may_do_harm,
  rank_of_hit, worst_rank,
}
import ./expansion { Expander }
import ./mishandling {
  Garbling, Mishandling, Piece, garbling_of, is_intact, is_plain, may_be_garbled, other_reads,
}
import ./repeats { Repeats }
import ./replacement { is_misread, renames_in }
import ./skipping { Skipped, is_skipped }
import ./span { Span, is_within, spans_of }
import ./tree { Id, Lookup, Tree }

pub data Finding {
  entry: Id,
  replacement: List<u8>,
  rank: Rank,
  // Worst first. A folder's name also spoils the paths below it, so some may be meant for those.
  readings: List<Reading>,
  unread: List<Id>,  // the entries below which it spoils paths that the snapshot doesn't have
  garbling: Garbling?,
}

// Findings are passed on one at a time, since together they can be far larger than the tree: each
// of n names may hit all the others.
pub fn each_finding(tree: Tree, skipped: Skipped, handle: fn(Finding)) {
  proved require skipped.is_true_of(tree)
  claim before pass_on(finding, _) { is_finding(tree, finding) }
  claim before pass_on(finding, _) { not is_skipped(tree, skipped.names, finding.entry) }

  // No misread name is left out, unless it's skipped.
  claim every id in tree.top + 1..tree.entries.size {
    if is_misread(tree.entries[id].name) and not is_skipped(tree, skipped.names, id) {
      any pass_on(finding, _) returned _ { finding.entry == id }
    }
  }

  cuts = find_cuts(tree)
  var reader = Reader { tree }
  for folder in tree.top..tree.entries.size {
    // What `examine` claims of the reader's tree is true of this one.
    invariant identical(reader.tree, tree)
    invariant every id in tree.top + 1..tree.entries.size {
      if tree.entries[id].parent < folder
          and is_misread(tree.entries[id].name)
          and not skipped.marks[id] {
        any pass_on(finding, _) returned _ { finding.entry == id }
      }
    }

    renames = renames_in(tree, folder)
    for at, rename in renames {
      invariant every done in renames[..at] {
        skipped.marks[done.entry]
          or any pass_on(finding, _) returned _ { finding.entry == done.entry }
      }

      if skipped.marks[rename.entry] { continue }
      pass_on(examine(edit reader, cuts, rename.entry, rename.name), handle)
    }
  }
}

// A claim can't name the calls of `handle`, so they all go through here.
fn pass_on(finding: Finding, handle: fn(Finding)) { handle(finding) }

fn examine(edit reader: Reader, cuts: Cuts, entry: Id, replacement: [u8]) -> Finding {
  proved require reader.tree.top < entry < reader.tree.entries.size
  proved require are_real(reader.tree, cuts)
    and are_complete(reader.tree, cuts, reader.tree.entries.size)
  claim result.entry == entry and result.replacement == replacement
  claim lists_only_real_harm(reader.tree, result)
  claim ranks_as_its_worst_harm(result)
  claim plays_nothing_down(reader.tree, result)
  claim answers_for_its_cuts(reader.tree, result)
  claim if is_misread(reader.tree.entries[entry].name) { gives_a_reason(result) }

  tree = reader.tree
  spoiled = spoiled_by(tree, entry)
  own_unread = spoiled.map(path => path.id).filter(id => tree.entries[id].may_hide_names())
  prove every id: Id { own_unread.has(id) == is_unread(tree, entry, id) }
  unread = cuts.with_unread(tree, entry, own_unread)
  paths = cuts.with_paths(tree, entry, spoiled)

  of_name = reader.readings_of(entry, entry, :in_folder, Mishandling.all)
  proof readings_cover(tree, entry, entry, :in_folder, Mishandling.all, of_name)
  var listing = Listing(of_name)
  listing.add_paths(edit reader, entry, paths)
  listing.add_other_reads(edit reader, entry)

  var readings = take listing.readings
  spec unsorted = readings
  readings.sort_by_int(reading => -Int(reading.rank()))

  garbling = garbling_of(tree.entries[entry].name)
  rank = rank_of(readings, is_unchecked: not unread.is_empty() or garbling is not none)
  prove all_at_most(readings, rank)
  prove all_at_most(unsorted, rank)
  prove every way: Mishandling { is_covered(tree, entry, entry, :in_folder, way, rank) }
  prove all_covered(tree, entry, paths, rank)
  prove if is_folder(tree, entry) { cuts_do_at_most(tree, entry, rank, tree.entries.size) } by {
    covers_cuts(tree, cuts, entry, rank, tree.entries.size)
  }

  Finding { entry, replacement, rank, readings, unread, garbling }
}

// Ranks a finding whose readings are worst first.
fn rank_of(readings: [Reading], is_unchecked: Bool) -> Rank {
  worst = readings.first()?.rank() else :harmless
  if is_unchecked and Int(worst) < Int(Rank.unchecked) { :unchecked } else { worst }
}
