// Checks that repeats are left out, and that nothing else is. It has two slow models,
// `every_victim` and `plain_path_readings`.
import random
import ./samples { findings_of, fresh_effects, id_of, listed_effects, random_tree, tree_of }

test "what a folder's wildcard hits isn't kept again for each path below it" {
  var lines: List<Text> = ["* [d]/", "d/"]
  for i in 0..100 { lines += ["* [d]/{i}", "d/{i}", "f{i}"] }
  expect findings_of(tree_of(lines.map(line => line[..]))).flat_map(listed_effects).size < 1000
}

test "the paths below a folder don't repeat one another's harm, but for each one's worst" (
  seed: Int,
) {
  var rng = random.new(seed)
  for _ in 0..20 {
    for finding in findings_of(random_tree(edit rng)) {
      var listed_for = Map<(Outcome, Rank), Id>()
      for reading in finding.readings.filter(reading => reading.meant != finding.entry) {
        for effect in reading.effects[1..] {
          first_path = listed_for.get_or_insert((effect.outcome, effect.rank), reading.meant)
          expect first_path == reading.meant
        }
      }
    }
  }
}

table Name | text: Str {
  plain    | "a"
  spaced   | "a bob"
  trailing | "a "
  star     | "*"
  starred  | "* a"
  dots     | ".*"
  line     | "b\na"
  quote    | "'a'"
  slashed  | `\a`
  dash     | "-a"
  thesis   | "thesis"
}

fn sample_of(paths: [List<Name>]) -> Tree {
  var lines = Set.of<Text>(["bob/", "bob/thesis"])
  for names in paths.first_items(6) {
    var path = ""
    for name in names.first_items(3) {
      path += "{name.text}/"
      lines.add(path)
    }
  }

  tree_of(lines.keys().map(line => line[..]))
}

// This takes every entry through every mishandling, with no blame, merging or leaving out. It's the
// only model that notices both a lost victim and a made-up one without asking the survey which
// names spoil a path.
fn every_victim(sample: Tree) -> Set<Id> {
  var found = Set<Id>()
  for id in sample.top + 1..sample.entries.size {
    entry = sample.entries[id]
    for (start, text) in [
      (entry.parent, copy entry.name),
      (sample.top, concat(["./", sample.path(id)])),
    ] {
      for mishandling in Mishandling.all {
        for effect in fresh_effects(sample, id, start, mishandling.pieces(text)) {
          if effect.outcome is :hit(victim) { found.add(victim) }
        }
      }
    }
  }

  found
}

test "leaving out repeats loses no victim" (paths: List<List<Name>>) {
  sample = sample_of(paths)
  var reported = Set<Id>()
  for effect in findings_of(sample).flat_map(listed_effects) {
    if effect.outcome is :hit(victim) { reported.add(victim) }
  }

  expect reported == every_victim(sample)
}

// This reads each path in full, with nothing remembered from those before it. It's the only model
// that gives the readings exactly, so it alone catches a cache that changes a report's text or its
// order but loses no harm.
fn plain_path_readings(sample: Tree, finding: Finding) -> List<Reading> {
  entry = finding.entry
  var readings = List<Reading>(), harms = Set<(Outcome, Rank)>()
  for reading in finding.readings.filter(reading => reading.place is :in_folder) {
    if reading.pieces == reading.mishandlings[0].pieces(sample.entries[entry].name) {
      harms.extend(reading.effects.map(effect => (effect.outcome, effect.rank)))
    }
  }

  for path in find_cuts(sample).with_paths(sample, entry, spoiled_by(sample, entry)) {
    var reader = Reader { tree: sample }
    known = copy harms
    for reading in reader.readings_of(entry, path.id, :at_top, path.mishandlings) {
      var kept = List<Effect>(), has_new = false
      for at, effect in reading.effects {
        harm = (effect.outcome, effect.rank)
        if path.id == entry or at == 0 or not known.has(harm) { kept.push(effect) }
        if harms.add(harm) { has_new = true }
      }

      if has_new { readings.push(Reading { ..reading, effects: kept }) }
    }
  }

  readings.sorted_by(reading => -Int(reading.rank()))
}

fn expect_plain_readings(sample: Tree) {
  for finding in findings_of(sample) {
    expect finding.readings.filter(reading => reading.place is :at_top)
      == plain_path_readings(sample, finding)
  }
}

const wild_names: List<Text> = [
  "* a", "a *", "a * b", "a * a", "? .* b", "a ? #b", "* '?' a", "a * ",
]

test "sparing the paths below a wildcard changes no reading" (seed: Int) {
  var rng = random.new(seed)
  var sample = random_tree(edit rng, 30, owners: 3)
  folders = sample.entries.size
  for _ in 0..4 {
    var folder = sample.entries[sample.top + 1 + rng.below(folders - sample.top - 1)].parent
    for name in [wild_names[rng.below(wild_names.size)], "a", "b", "c", "a b", "a", "b", "c"] {
      if sample.step(folder, name) is :found(_) { continue }
      is_folder = name.size > 3 or rng.below(4) == 0 or name.has('*')
      id = sample.add(folder, name, if is_folder { :folder(true) } else { :file }, 1 + rng.below(4))
      if is_folder { folder = id }
      if rng.below(10) == 0 {
        _ = sample.add(sample.top, "z{id}", :link(sample.path(id)), 1)
      }
    }
  }

  tree.index_fully(edit sample)
  expect_plain_readings(sample)
}

test "no trial stands for a path that's read twice, or that the wildcard leads to" {
  var twice = tree_of(["f", "g", "bb/", "bb/y", "a * 'b'?/", "a * 'b'?/x"])
  _ = twice.add(id_of(twice, "a * 'b'?"), "y", :file, 2)
  expect_plain_readings(twice)
  expect_plain_readings(tree_of(["a z* ?/", "a z* ?/x", "a z* ?/y/", "z -> a z* ?/y", "b/", "b/y"]))
}
