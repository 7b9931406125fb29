import random
import ./escape { quoted }
import ./output
import ./report { Report }
import ./samples {
  has_skipped_part, partly_seen, path_of, random_skips, random_tree, skipped_in, tree_of,
}
import ./tree { Entry }

fn described(sample: Tree, given_path: Str = "top", skip: [Str] = []) -> List<Text> {
  steps(sample, skipped_in(sample, skip), :harmless, given_path).map(step => {
    "{path_of(sample, step.entry)}: " + match step.obstacle {
      none => step.new_name.utf8_lossy()
      some(:link(link)) => "needed by {path_of(sample, link)}"
      some(:unlisted) => "unlisted"
    }
  })
}

test "a name stays if a link needs it, or its folder wasn't listed in full" {
  sample = tree_of([
    "Lab 1/",
    "Lab 1/r 1",
    "Lab 2/",
    "Lab 2/data",
    "Lab 2/my link -> data",
    "current -> Lab 1",
    "same -> current",
    "locked/",
    "locked/r 2",
  ])
  expect described(sample).sorted() == [
    "Lab 1/r 1: r_1",
    "Lab 1: needed by current",
    "Lab 2/my link: my_link",
    "Lab 2: Lab_2",
    "locked/r 2: unlisted",
  ]
}

test "a link may spell the top as the user did" {
  sample = tree_of(["Lab 1/", "current -> /students/Lab 1"])
  expect described(sample, each("/students", "/students/", "students/."))
    == ["Lab 1: needed by current"]
  expect described(sample, each("/srv/top", ".")) == ["Lab 1: Lab_1"]
}

test "a doubled slash is no name of the top, even if the user gave none" {
  sample = tree_of(["a b", "ann/", "current -> /alias/top/ann//a b"])
  expect described(sample, ".") == ["a b: a_b"]
}

test "a skipped link still needs its names" {
  sample = tree_of(["Lab 1/", "Lab 1/r 1", "bin/", "bin/my lab -> ../Lab 1"])
  expect described(sample, skip: [each("bin", "my lab")])
    == ["Lab 1: needed by bin/my lab", "Lab 1/r 1: r_1"]
}

test "a clash has the same number whether or not the other name is skipped" {
  expect described(tree_of(["a  b", "a b"]), skip: ["a  b"]) == ["a b: a_b-2"]
}

fn sample_for(seed: Int) -> Tree {
  var rng = random.new(seed)
  whole = random_tree(edit rng, 30)
  if rng.below(3) == 0 { partly_seen(whole, edit rng) } else { whole }
}

test "the steps are the report's findings, with its names and in its order" (
  seed: Int,
  lowest: Rank,
) {
  sample = sample_for(seed)
  var report = List<u8>()
  output.write(
    Report(sample, skipped_in(sample), lowest, is_short: true),
    bytes => report.extend(bytes),
  )
  listed = report.utf8_lossy()
    .lines()
    .filter(line => line.starts_with("[") or line.starts_with("  rename to "))
  planned = steps(sample, skipped_in(sample), lowest, "top")
  expect listed.size == 2 * planned.size
  for at, step in planned {
    expect listed[2 * at] == "[{step.rank.name}] {quoted(sample.path(step.entry))}"
    expect listed[2 * at + 1] == "  rename to {quoted(step.new_name)}"
  }
}

test "skipping leaves out just the skipped names' steps, and changes no other" (
  seed: Int,
  lowest: Rank,
) {
  sample = sample_for(seed)
  var rng = random.new(seed)
  skips = random_skips(sample, edit rng)
  all = steps(sample, skipped_in(sample), lowest, "top")
  expect steps(sample, Skipped(sample, skips), lowest, "top")
    == all.filter(step => not has_skipped_part(sample.path(step.entry), skips))
}

// Returns the tree as it is after all the planned changes.
fn renamed(sample: Tree, top_path: Str) -> Tree {
  new_names = Map.of(
    changes(sample, steps(sample, skipped_in(sample), :harmless, top_path)),
    change => (copy change.path[..], copy change.new_name[..]),
  )
  var after = Tree.new(top_path, 1)
  for id in sample.top + 1..sample.entries.size {
    Entry { name, parent, kind, owner } = sample.entries[id]
    _ = after.add(parent, new_names.get(sample.path(id)) else name, kind, owner)
  }

  after
}

test "after the changes, each working link leads where it did" (seed: Int) {
  sample = sample_for(seed)
  after = renamed(sample, "/srv/top")
  for id in sample.top + 1..sample.entries.size {
    if sample.follow(id) is :found(target) { expect after.follow(id) == :found(target) }
  }
}

// These lead to /export/hw/hw through links outside it, and end with its last name.
const ways_back: List<Text> = ["/mnt/hw/hw", "/mnt/hw/../hw/hw", "/far/hw/hw/hw/../mnt/hw/hw"]

const home_names: List<Text> = ["hw", "hw", "a b", "c d", "e f", "link"]

// Returns a whole disk, whose entries after /export/hw/hw are those below the top of `seen`.
fn disk_around(seen: Tree) -> Tree {
  var disk = Tree.new("/", 1)
  _ = disk.add(disk.top, "mnt", :link("export".bytes), 1)
  _ = disk.add(disk.add(disk.top, "far", :folder(true), 1), "hw", :link(".".bytes), 1)
  var top = disk.top
  for name in ["export", "hw", "hw"] { top = disk.add(top, name, :folder(true), 1) }
  for entry in seen.entries[seen.top + 1..] {
    _ = disk.add(entry.parent - seen.top + top, entry.name, entry.kind, 1)
  }

  disk
}

// Each of its links is one that README.md calls safe, unless it's broken.
fn tree_with_ways_back(edit rng: random.Rng) -> Tree {
  var seen = Tree.new("/export/hw/hw", 1), folders: List<Id> = [seen.top]
  for _ in 0..rng.below(20) {
    folder = folders[rng.below(folders.size)]
    name = home_names[rng.below(home_names.size)]
    if seen.step(folder, name) is :found(_) { continue }
    if rng.below(2) == 0 {
      folders.push(seen.add(folder, name, :folder(true), 1))
      continue
    }

    var target = if rng.below(3) == 0 { "." } else { copy ways_back[rng.below(ways_back.size)] }
    for _ in 0..rng.below(4) {
      target += if rng.below(6) == 0 { "/.." } else { "/{home_names[rng.below(home_names.size)]}" }
    }

    _ = seen.add(folder, name, :link(target.bytes), 1)
  }

  seen
}

test "a link that leaves the tree and comes back by the top's last name keeps working" (seed: Int) {
  var rng = random.new(seed)
  for _ in 0..30 {
    seen = tree_with_ways_back(edit rng)
    before = disk_around(seen)
    after = disk_around(renamed(seen, "/export/hw/hw"))
    for id in 0..before.entries.size {
      if before.follow(id) is :found(target) { expect after.follow(id) == :found(target) }
    }
  }
}
