import random
import ./escape { quoted }
import ./report { Report }
import ./samples { partly_seen, path_of, random_tree, tree_of }
import ./tree { Entry }

fn described(sample: Tree, given_path: Str = "top") -> List<Text> {
  steps(sample, :harmless, given_path).map(step => {
    "{path_of(sample, step.entry)}: " + match step.obstacle {
      none => step.new_name.utf8_lossy()
      some(:link(link)) => "needed by {path_of(sample, link)}"
      some(:unlisted) => "unlisted"
    }
  })
}

test "a name stays if a link needs it, or its folder wasn't listed in full" {
  sample = tree_of([
    "Lab 1/",
    "Lab 1/r 1",
    "Lab 2/",
    "Lab 2/data",
    "Lab 2/my link -> data",
    "current -> Lab 1",
    "same -> current",
    "locked/",
    "locked/r 2",
  ])
  expect described(sample).sorted() == [
    "Lab 1/r 1: r_1",
    "Lab 1: needed by current",
    "Lab 2/my link: my_link",
    "Lab 2: Lab_2",
    "locked/r 2: unlisted",
  ]
}

test "a link may spell the top as the user did" {
  sample = tree_of(["Lab 1/", "current -> /students/Lab 1"])
  expect described(sample, each("/students", "/students/", "students/."))
    == ["Lab 1: needed by current"]
  expect described(sample, each("/srv/top", ".")) == ["Lab 1: Lab_1"]
}

fn sample_for(seed: Int) -> Tree {
  var rng = random.new(seed)
  whole = random_tree(edit rng, 30)
  if rng.below(3) == 0 { partly_seen(whole, edit rng) } else { whole }
}

test "the steps are the report's findings, with its names and in its order" (
  seed: Int,
  lowest: Rank,
) {
  sample = sample_for(seed)
  var report = List<u8>()
  Report(sample, lowest, is_short: true).write(bytes => report.extend(bytes))
  listed = report.utf8_lossy()
    .lines()
    .filter(line => line.starts_with("[") or line.starts_with("  rename to "))
  planned = steps(sample, lowest, "top")
  expect listed.size == 2 * planned.size
  for at, step in planned {
    expect listed[2 * at] == "[{step.rank.name}] {quoted(sample.path(step.entry))}"
    expect listed[2 * at + 1] == "  rename to {quoted(step.new_name)}"
  }
}

test "after the changes, each working link leads where it did" (seed: Int) {
  sample = sample_for(seed)
  new_names = Map.of(
    changes(sample, steps(sample, :harmless, "top")),
    change => (copy change.path[..], copy change.new_name[..]),
  )
  var after = Tree.new("/srv/top", 1)
  for id in sample.top + 1..sample.entries.size {
    Entry { name, parent, kind, owner } = sample.entries[id]
    _ = after.add(parent, new_names.get(sample.path(id)) else name, kind, owner)
  }

  for id in sample.top + 1..sample.entries.size {
    if sample.follow(id) is :found(target) { expect after.follow(id) == :found(target) }
  }
}
