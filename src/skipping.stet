// Works out which entries the user has asked to skip.
//
// They stay in the snapshot, since another name may still hit one or clash with it, and a link
// among them may need a name that isn't skipped.
import ./span { is_within }
import ./tree { Id, Tree }

// The names that were given with --skip.
pub type Skips = Set<List<u8>>

// The entry is below the top, and has one of the names or is inside a folder that's skipped.
pub spec fn is_skipped(tree: Tree, skips: Skips, id: Id) -> Bool {
  decreases id

  tree.top < id < tree.entries.size
    and (skips.has(tree.entries[id].name) or is_skipped(tree, skips, tree.entries[id].parent))
}

// For each entry, whether it's skipped.
pub fn marks(tree: Tree, skips: Skips) -> List<Bool> {
  claim result.size == tree.entries.size
  claim every id in 0..result.size { result[id] == is_skipped(tree, skips, id) }

  var skipped = List.filled(tree.entries.size, false)
  for id in tree.top + 1..tree.entries.size {
    skipped[id] = skipped[tree.entries[id].parent] or skips.has(tree.entries[id].name)
  }

  skipped
}

// Nothing is skipped but an entry with one of the names, and all that's inside it.
pub proof fn skips_just_what_is_named(tree: Tree, skips: Skips, id: Id) {
  require tree.top <= id < tree.entries.size
  claim is_skipped(tree, skips, id) == any named in tree.top + 1..tree.entries.size {
    is_within(tree, id, named) and skips.has(tree.entries[named].name)
  }

  decreases id

  if id > tree.top {
    skips_just_what_is_named(tree, skips, tree.entries[id].parent)
  }
}

// How many of the entries below the top aren't skipped.
pub fn surveyed_count(tree: Tree, skips: Skips) -> Int {
  marks(tree, skips)[tree.top + 1..].count(skipped => not skipped)
}

// The line that follows the totals, if there are skips. It doesn't count what's in a skipped
// folder.
pub fn count_line(tree: Tree, skips: Skips) -> Text? {
  if skips.is_empty() { return none }
  skipped = marks(tree, skips)
  var count = 0
  for id, entry in tree.entries {
    if skipped[id] and not skipped[entry.parent] { count += 1 }
  }

  "{count.with_commas()} skipped."
}
