import random
import ./samples { partly_seen, path_of, random_tree, tree_of }

fn victims(sample: Tree, finding: Finding) -> List<Text> {
  var paths = List<Text>()
  for reading in finding.readings {
    for effect in reading.effects {
      if effect.outcome is :hit(id) | :hit_through(_, id) { paths.push_unique(path_of(sample, id)) }
    }
  }

  paths
}

// Each finding's path, rank and victims, in a tree that also has ann's notes and bob's thesis.
fn findings(lines: [Str]) -> List<Text> {
  var all: List<Str> = ["ann/", "ann/notes", "bob/", "bob/thesis"]
  all.extend(lines)
  sample = tree_of(all)
  var found = List<Text>()
  each_finding(sample, finding => {
    found.push(
      "{path_of(sample, finding.entry)}: {finding.rank.name} [{victims(sample, finding).join(", ")}]"
    )
  })

  found
}

expect findings([]).is_empty()

test "a name is looked up in its own folder" {
  expect findings(["ann/my essay"]) == ["ann/my essay: harmless []"]
  expect findings(["ann/old notes"]) == ["ann/old notes: own [ann/notes]"]
  expect findings(["ann/-rf"]) == ["ann/-rf: option []"]
  expect findings(["ann/a;b"]) == ["ann/a;b: code []"]
  expect findings([`ann/no\tes`]) == [`ann/no\tes: own [ann/notes]`]
}

test "a path is looked up from the top" {
  expect findings(["ann/notes for bob"]) == ["ann/notes for bob: folder [bob, ann/notes]"]
  expect findings(["ann/ a"]) == ["ann/ a: folder [ann]"]
}

test "a folder answers for the paths below it" {
  expect findings(["ann/x bob/", "ann/x bob/thesis"]) == ["ann/x bob: folder [bob, bob/thesis]"]
  expect findings(["ann/x* y/", "ann/x* y/a"]) == ["ann/x* y: folder [ann/x* y]"]
  expect findings(["ann/x /", "ann/x /etc"]) == ["ann/x : unchecked []"]
  expect findings(["ann/my work/", "ann/my work/a", "ann/my work/b"])
    == ["ann/my work: harmless []"]
}

test "a name isn't blamed for its folder's pieces" {
  expect findings(["ann/notes 2/", "ann/notes 2/a b"])
    == ["ann/notes 2: own [ann/notes]", "ann/notes 2/a b: harmless []"]
}

test "a folder answers for the paths below it that couldn't be listed" {
  expect findings(["ann/my work/", "ann/my work/locked/"]) == ["ann/my work: unchecked []"]
  expect findings(["ann/x bob/", "ann/x bob/locked/"]) == ["ann/x bob: folder [bob]"]
  expect findings(["ann/a b/", "ann/a b/c d/", "ann/a b/c d/locked/"])
    == ["ann/a b: harmless []", "ann/a b/c d: unchecked []"]

  // A leading dash does nothing to the paths below it.
  expect findings(["ann/-a/", "ann/-a/locked/"]) == ["ann/-a: option []"]
}

table Name | text: Str {
  plain    | "a"
  spaced   | "a bob"
  trailing | "a "
  star     | "*"
  starred  | "* a"
  dots     | ".*"
  line     | "b\na"
  quote    | "'a'"
  slashed  | `\a`
  dash     | "-a"
  thesis   | "thesis"
}

fn sample_of(paths: [List<Name>]) -> Tree {
  var lines = Set.of<Text>(["bob/", "bob/thesis"])
  for names in paths.first_items(6) {
    var path = ""
    for name in names.first_items(3) {
      path += "{name.text}/"
      lines.add(path)
    }
  }

  tree_of(lines.keys().map(line => line[..]))
}

// This takes every entry through every mishandling, with no blame, merging or leaving out.
fn every_victim(sample: Tree) -> Set<Id> {
  var found = Set<Id>()
  for id in sample.top + 1..sample.entries.size {
    entry = sample.entries[id]
    for (start, text) in [
      (entry.parent, copy entry.name),
      (sample.top, concat(["./", sample.path(id)])),
    ] {
      for mishandling in Mishandling.all {
        for effect in effects_of(sample, id, start, mishandling.pieces(text), 0) {
          if effect.outcome is :hit(victim) { found.add(victim) }
        }
      }
    }
  }

  found
}

test "leaving out repeats loses no victim" (paths: List<List<Name>>) {
  sample = sample_of(paths)
  var reported = Set<Id>()
  each_finding(
    sample,
    finding => for reading in finding.readings {
      for effect in reading.effects {
        if effect.outcome is :hit(victim) { reported.add(victim) }
      }
    },
  )

  expect reported == every_victim(sample)
}

fn ranks_by_path(sample: Tree) -> Map<Text, Rank> {
  var ranks = Map<Text, Rank>()
  each_finding(sample, finding => ranks[path_of(sample, finding.entry)] = finding.rank)
  ranks
}

test "seeing less of a tree never lowers a name's rank, except to unchecked" (seed: Int) {
  var rng = random.new(seed)
  for _ in 0..20 {
    whole = random_tree(edit rng)
    true_ranks = ranks_by_path(whole)
    for path, rank in ranks_by_path(partly_seen(whole, edit rng)) {
      expect Int(rank) >= min(Int(true_ranks[path]), Int(Rank.unchecked))
    }
  }
}
