// Builds trees for tests, and surveys them.
import random
import ./effect { Effect, effects_of }
import ./expansion { Expander }
import ./mishandling { Piece }
import ./skipping { Skipped, Skips }
import ./survey { Finding, each_finding }
import ./tree { Id, Kind, Lookup, Tree }

// Returns a tree at /srv/top that has these entries, each after its folder. "a/" is a folder,
// "a -> b" is a link, and a folder called "locked" couldn't be listed. What's in a top-level folder
// called bob belongs to user 2, and the rest to user 1.
pub fn tree_of(lines: [Str]) -> Tree {
  var sample = Tree.new("/srv/top", 1)
  for line in lines {
    (left, target) = line.cut_text(" -> ")
    path = left.trim_suffix("/")
    (folder, name) = match path.cut_last('/') {
      (before, some(last)) => (id_of(sample, before), last)
      (only, none) => (sample.top, only)
    }

    kind: Kind = if target is some(to) {
      :link(to.bytes)
    } else if left.ends_with("/") {
      :folder(name != "locked")
    } else {
      :file
    }

    _ = sample.add(folder, name, kind, if path.cut('/').0 == "bob" { 2 } else { 1 })
  }

  sample
}

pub fn id_of(sample: Tree, path: [u8]) -> Id {
  :found(id) = sample.look_up(sample.top, path) else panic("the sample has this path")
  id
}

pub fn path_of(sample: Tree, id: Id) -> Text { sample.path(id).utf8_lossy() }

pub fn described(sample: Tree, lookup: Lookup) -> Text {
  match lookup {
    :found(id) => path_of(sample, id)
    :missing => "(missing)"
    :unknown => "(unknown)"
  }
}

// These are few, so that one name's pieces are often another's name.
const names: List<Text> = [
  "a",
  "b",
  "a b",
  "b a",
  "a ",
  " a",
  "a x",
  "x y",
  "*",
  "* a",
  ".*",
  "?",
  "b\na",
  "'a'",
  "a'",
  `\a`,
  "-a",
  "a -b",
  "a;b",
  "a(",
  "x ..",
  "a' b",
  "'a b'",
  "'*'?",
  "a #b",
  `a\`,
  `a b \x`,
  "a\u{1}",
  "a \u{1}",
]

const link_targets: List<Text> = [".", "..", "../a", "b/a", "/etc", "/srv/top/a"]

// Returns a tree of files, folders and links that belong to the users from 1 to `owners`.
pub fn random_tree(edit rng: random.Rng, max_extra: Int = 12, owners: Int = 2) -> Tree {
  var sample = Tree.new("/srv/top", 1), folders: List<Id> = [sample.top]
  for _ in 0..2 + rng.below(max_extra) {
    folder = folders[rng.below(folders.size)]
    var name = copy names[rng.below(if rng.below(3) == 0 { 2 } else { names.size })].bytes
    if rng.below(12) == 0 { name.push(0xe9) }  // as a Latin-1 name may end
    if sample.step(folder, name) is :found(_) { continue }

    siblings = sample.children(folder)
    kind: Kind = match rng.below(6) {
      0 => :link(link_targets[rng.below(link_targets.size)].bytes)
      1 if not siblings.is_empty() => :link(sample.entries[siblings[rng.below(siblings.size)]].name)
      2 | 3 => :file
      else => :folder(true)
    }

    id = sample.add(folder, name, kind, 1 + rng.below(owners))
    if kind is :folder(_) { folders.push(id) }
  }

  sample
}

// Returns what a user who's refused at random would see of a tree.
pub fn partly_seen(whole: Tree, edit rng: random.Rng) -> Tree {
  var seen = Tree.new("/srv/top", 1), seen_ids = Map.of_pairs([(whole.top, whole.top)])
  for id in whole.top + 1..whole.entries.size {
    entry = whole.entries[id]
    folder = seen_ids.get(entry.parent) else continue
    match rng.below(8) {
      0 => seen.mark_unlisted(folder)
      1 => _ = seen.add(folder, entry.name, :unexamined, none)
      else => seen_ids[id] = seen.add(folder, entry.name, entry.kind, entry.owner)
    }
  }

  seen
}

pub fn skipped_in(sample: Tree, given: [Str] = []) -> Skipped {
  Skipped(sample, Set.of(given.map(name => copy name.bytes)))
}

// Returns up to three of the names in a tree, which may be the top's own.
pub fn random_skips(sample: Tree, edit rng: random.Rng) -> Skips {
  entries = sample.entries[sample.top..]
  Set.of(List.filled_by(rng.below(4), _ => entries[rng.below(entries.size)].name))
}

// A model of what's skipped, which goes by the path alone.
pub fn has_skipped_part(path: [u8], skips: Skips) -> Bool {
  path.split('/').any(name => skips.has(name))
}

// What the pieces do, worked out with nothing remembered.
pub fn fresh_effects(sample: Tree, meant: Id, start: Id, pieces: [Piece]) -> List<Effect> {
  var expander = Expander()
  effects_of(edit expander, sample, meant, start, pieces, 0)
}

pub fn findings_of(sample: Tree, skips: Skips = Skips()) -> List<Finding> {
  var all = List<Finding>()
  each_finding(sample, Skipped(sample, skips), finding => all.push(finding))
  all
}

// The effects of all of a finding's readings.
pub fn listed_effects(finding: Finding) -> List<Effect> {
  finding.readings.flat_map(reading => reading.effects)
}
