// Works out which entries the user has asked to skip.
//
// They stay in the snapshot, since another name may still hit one or clash with it, and a link
// among them may need a name that isn't skipped.
import ./span { is_within }
import ./tree { Id, Tree }

// The names that were given with --skip.
pub type Skips = Set<List<u8>>

// The entry is below the top, and has one of the names or is inside a folder that's skipped.
pub spec fn is_skipped(tree: Tree, skips: Skips, id: Id) -> Bool {
  decreases id

  tree.top < id < tree.entries.size
    and (skips.has(tree.entries[id].name) or is_skipped(tree, skips, tree.entries[id].parent))
}

// What the names skip in one tree.
pub type Skipped {
  pub readonly names: Skips,
  pub readonly marks: List<Bool>,  // for each entry, whether it's skipped
}

pub spec fn Skipped.is_true_of(self, tree: Tree) -> Bool {
  @marks.size == tree.entries.size
    and every id in 0..@marks.size { @marks[id] == is_skipped(tree, @names, id) }
}

pub fn Skipped.new(tree: Tree, names: Skips) -> Skipped {
  claim result.is_true_of(tree) and identical(result.names, names)

  var marks = List.filled(tree.entries.size, false)
  for id in tree.top + 1..tree.entries.size {
    marks[id] = marks[tree.entries[id].parent] or names.has(tree.entries[id].name)
  }

  Skipped { names, marks }
}

// Nothing is skipped but an entry with one of the names, and all that's inside it.
pub proof fn skips_just_what_is_named(tree: Tree, skips: Skips, id: Id) {
  require tree.top <= id < tree.entries.size
  claim is_skipped(tree, skips, id) == any named in tree.top + 1..tree.entries.size {
    is_within(tree, id, named) and skips.has(tree.entries[named].name)
  }

  decreases id

  if id > tree.top {
    skips_just_what_is_named(tree, skips, tree.entries[id].parent)
  }
}

// How many of the entries below the top aren't skipped.
pub fn Skipped.surveyed_count(self, tree: Tree) -> Int {
  @marks[tree.top + 1..].count(is_marked => not is_marked)
}

// How many entries are skipped, apart from those in a skipped folder. It's none if no name was
// given.
pub fn Skipped.count(self, tree: Tree) -> Int? {
  if @names.is_empty() { return none }
  var count = 0
  for id, entry in tree.entries {
    if @marks[id] and not @marks[entry.parent] { count += 1 }
  }

  count
}
