// Examples of findings, and what hiding or skipping a part of a tree may change. The slow models
// are in blame.tests and listing.tests.
import random
import ./samples {
  findings_of, has_skipped_part, id_of, listed_effects, partly_seen, path_of, random_skips,
  random_tree, tree_of,
}

fn victims(sample: Tree, finding: Finding) -> List<Text> {
  var paths = List<Text>()
  for effect in listed_effects(finding) {
    if effect.outcome is :hit(id) | :hit_through(_, id) { paths.push_unique(path_of(sample, id)) }
  }

  paths
}

// Each finding's path, rank and victims, in a tree that also has ann's notes and bob's thesis.
fn findings(lines: [Str]) -> List<Text> {
  var all: List<Str> = ["ann/", "ann/notes", "bob/", "bob/thesis"]
  all.extend(lines)
  sample = tree_of(all)
  findings_of(sample).map(finding => {
    "{path_of(sample, finding.entry)}: {finding.rank.name} [{victims(sample, finding).join(", ")}]"
  })
}

fn ranks_by_path(sample: Tree) -> Map<Text, Rank> {
  Map.of(findings_of(sample), finding => (path_of(sample, finding.entry), finding.rank))
}

expect findings([]).is_empty()

// A name by itself.

test "a name is looked up in its own folder" {
  expect findings(["ann/my essay"]) == ["ann/my essay: harmless []"]
  expect findings(["ann/old notes"]) == ["ann/old notes: own [ann/notes]"]
  expect findings(["ann/-rf"]) == ["ann/-rf: option []"]
  expect findings(["ann/a;b"]) == ["ann/a;b: code []"]
  expect findings([`ann/no\tes`]) == [`ann/no\tes: own [ann/notes]`]
}

test "a path is looked up from the top" {
  expect findings(["ann/notes for bob"]) == ["ann/notes for bob: folder [bob, ann/notes]"]
  expect findings(["ann/ a"]) == ["ann/ a: folder [ann]"]
}

// A listing that goes on with ./bob gives `read` the path ./ann/../bob.
test "a name that's joined to the next in a listing isn't harmless" {
  expect findings([`ann/.\`]) == [`ann/.\: unchecked []`]
}

test "a name that bash may garble ranks as unchecked" {
  name: List<u8> = each(
    concat([`J\os`, [0xc3, 0x01, 0xa9]]),
    ['a', 0xe9, '\\', '\\'],
    [0x7f, 0xe9, 0x01],
    ['a', 0xe2, 0x82, '\n', 'b'],
  )
  var sample = tree_of([])
  _ = sample.add(sample.top, name, :file, 1)
  expect ranks_by_path(sample).values() == [:unchecked]
}

test "what some shell's read makes of a name's quoted end is looked up too" {
  expect findings(["a b/", `a b \x`]) == ["a b: harmless []", `a b \x: folder [a b]`]
  expect findings(["a b ", `a b\ `]) == ["a b : harmless []", `a b\ : own [a b ]`]

  // In a plain folder, this name's path would hit the folder.
  expect findings([`\d/`, "\\d/\u{1}", `\d/\  \ `])[2] == "\\d/\\  \\ : own [\\d/\u{1}]"
}

// dash expands the first to bob, and bash the others.
test "a set that shells read differently isn't harmless" {
  name = each("[^b]ob", "[[=b=]]ob", "[[.b.]]ob", "[[:word:]]ob", "[[:nope:]b]ob")
  expect findings([name]) == ["{name}: unchecked []"]
}

test "eval removes quotes before it expands a wildcard" {
  name = each("''b*", `"b"o?`)
  expect findings([name]) == ["{name}: folder [bob]"]
}

test "eval expands braces, and a tilde in any word" {
  name = each("\{bob,x}", "\{a..c}ob", "x ~", "a=~")
  expect findings([name]) == ["{name}: code []"]
}

test "eval takes a word with a leading # for a comment" {
  expect findings(["#notes#"]) == ["#notes#: harmless []"]
}

// A folder, and the paths below it.

test "a folder answers for the paths below it" {
  expect findings(["ann/x bob/", "ann/x bob/thesis"]) == ["ann/x bob: folder [bob, bob/thesis]"]
  expect findings(["ann/x* y/", "ann/x* y/a"]) == ["ann/x* y: folder [ann/x* y]"]
  expect findings(["ann/x /", "ann/x /etc"]) == ["ann/x : unchecked []"]
  expect findings(["ann/my work/", "ann/my work/a", "ann/my work/b"])
    == ["ann/my work: harmless []"]
}

test "a name isn't blamed for its folder's pieces" {
  expect findings(["ann/notes 2/", "ann/notes 2/a b"])
    == ["ann/notes 2: own [ann/notes]", "ann/notes 2/a b: harmless []"]
}

test "a folder's piece may be a link to that folder, which harms only the paths below it" {
  expect findings(["ann/old -> old work", "ann/old work/"]) == ["ann/old work: own [ann/old]"]
  expect findings(["ann/old -> old work", "ann/old work/", "ann/old work/a"])
    == ["ann/old work: folder [ann/old work, ann/old]"]
}

test "a folder's piece may hit a file that's somebody else's only to a path below it" {
  var sample = tree_of(["notes", "notes 2/"])
  expect ranks_by_path(sample)["notes 2"] == :own
  _ = sample.add(id_of(sample, "notes 2"), "thesis", :file, 2)
  expect ranks_by_path(sample)["notes 2"] == :other
}

test "a folder's piece that hits another's file counts against it, and not a later name" {
  var sample = tree_of(["My", "My Docs/"])
  _ = sample.add(id_of(sample, "My Docs"), "a b", :file, 0)
  expect ranks_by_path(sample)["My Docs"] == :other
  expect ranks_by_path(sample)["My Docs/a b"] == :harmless
}

test "the last of many paths may be the one on which a folder's piece hits another's file" {
  var sample = tree_of(["My", "My Docs/"])
  for i in 0..20 { _ = sample.add(id_of(sample, "My Docs"), "a {i}", :file, 1) }
  expect ranks_by_path(sample)["My Docs"] == :own
  _ = sample.add(id_of(sample, "My Docs"), "z z", :file, 2)
  expect ranks_by_path(sample)["My Docs"] == :other
}

test "a word that's code counts against a folder that cuts it off" {
  expect findings(["'*'?/", "'*'?/a b/", "'*'?/c d", "'*'?/e'f'/"])
    == ["'*'?: code []", "'*'?/a b: code []", "'*'?/c d: harmless []", "'*'?/e'f': harmless []"]
}

test "code or a final backslash in a later name doesn't count against a folder" {
  expect findings(["a b/", "a b/c;d", `a b/e\`])
    == ["a b: harmless []", "a b/c;d: code []", `a b/e\: unchecked []`]
}

test "a folder that ends partway through a character spoils no path below it" {
  var sample = tree_of(["ab/", `a\b/`])
  for folder in ["ab", `a\b`] {
    cafe = sample.add(id_of(sample, folder), ['c', 0xe9], :folder(false), 1)
    _ = sample.add(cafe, "menu", :file, 1)
  }

  all = findings_of(sample)
  expect all.size == 3 and victims(sample, all[0]) == ["ab", "ab/c\u{fffd}", "ab/c\u{fffd}/menu"]
  for cafe in all[1..] {
    expect cafe.rank == :unchecked and cafe.unread.is_empty() and cafe.readings.size == 1
  }
}

// What isn't read, or is skipped.

test "a folder answers for the paths below it that couldn't be listed" {
  expect findings(["ann/my work/", "ann/my work/locked/"]) == ["ann/my work: unchecked []"]
  expect findings(["ann/x bob/", "ann/x bob/locked/"]) == ["ann/x bob: folder [bob]"]
  expect findings(["ann/a b/", "ann/a b/c d/", "ann/a b/c d/locked/"])
    == ["ann/a b: harmless []", "ann/a b/c d: unchecked []"]

  // A leading dash does nothing to the paths below it.
  expect findings(["ann/-a/", "ann/-a/locked/"]) == ["ann/-a: option []"]
}

test "a folder's piece that can't be checked counts against the folder alone" {
  var sample = tree_of(["old work/", "old work/a'"])
  expect ranks_by_path(sample).values() == [:harmless, :harmless]

  sample.mark_unlisted(sample.top)
  expect ranks_by_path(sample).values() == [:unchecked, :harmless]

  _ = sample.add(sample.top, "old", :unexamined, none)
  expect ranks_by_path(sample).values() == [:folder, :harmless]
}

test "a folder is unchecked if its piece may do worse on paths that a later name hides" {
  // One of them may not belong to the owner of `a`.
  expect findings(["a", "a b/", "a b/c d/", "a b/c d/locked/"])[0] == "a b: unchecked [a]"

  // Its piece b/c d/locked goes on into them.
  expect findings(["a b/", "a b/'c d'/", "a b/'c d'/locked/"])[0] == "a b: unchecked []"
}

test "seeing less of a tree never lowers a name's rank, except to unchecked" (seed: Int) {
  var rng = random.new(seed)
  for _ in 0..20 {
    whole = random_tree(edit rng)
    true_ranks = ranks_by_path(whole)
    for path, rank in ranks_by_path(partly_seen(whole, edit rng)) {
      expect Int(rank) >= min(Int(true_ranks[path]), Int(Rank.unchecked))
    }
  }
}

test "skipping leaves out just the skipped names' findings, and changes no other" (seed: Int) {
  var rng = random.new(seed)
  whole = random_tree(edit rng, 30)
  for sample in [partly_seen(whole, edit rng), whole] {
    skips = random_skips(sample, edit rng)
    expect findings_of(sample, skips) == findings_of(sample)
      .filter(finding => not has_skipped_part(sample.path(finding.entry), skips))
  }
}
