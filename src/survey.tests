import random
import ./samples {
  findings_of, fresh_effects, has_skipped_part, id_of, listed_effects, partly_seen, path_of,
  random_skips, random_tree, tree_of,
}

fn victims(sample: Tree, finding: Finding) -> List<Text> {
  var paths = List<Text>()
  for effect in listed_effects(finding) {
    if effect.outcome is :hit(id) | :hit_through(_, id) { paths.push_unique(path_of(sample, id)) }
  }

  paths
}

// Each finding's path, rank and victims, in a tree that also has ann's notes and bob's thesis.
fn findings(lines: [Str]) -> List<Text> {
  var all: List<Str> = ["ann/", "ann/notes", "bob/", "bob/thesis"]
  all.extend(lines)
  sample = tree_of(all)
  findings_of(sample).map(finding => {
    "{path_of(sample, finding.entry)}: {finding.rank.name} [{victims(sample, finding).join(", ")}]"
  })
}

expect findings([]).is_empty()

test "a name is looked up in its own folder" {
  expect findings(["ann/my essay"]) == ["ann/my essay: harmless []"]
  expect findings(["ann/old notes"]) == ["ann/old notes: own [ann/notes]"]
  expect findings(["ann/-rf"]) == ["ann/-rf: option []"]
  expect findings(["ann/a;b"]) == ["ann/a;b: code []"]
  expect findings([`ann/no\tes`]) == [`ann/no\tes: own [ann/notes]`]
}

test "a path is looked up from the top" {
  expect findings(["ann/notes for bob"]) == ["ann/notes for bob: folder [bob, ann/notes]"]
  expect findings(["ann/ a"]) == ["ann/ a: folder [ann]"]
}

// A listing that goes on with ./bob gives `read` the path ./ann/../bob.
test "a name that's joined to the next in a listing isn't harmless" {
  expect findings([`ann/.\`]) == [`ann/.\: unchecked []`]
}

// dash expands the first to bob, and bash the others.
test "a set that shells read differently isn't harmless" {
  name = each("[^b]ob", "[[=b=]]ob", "[[.b.]]ob", "[[:word:]]ob", "[[:nope:]b]ob")
  expect findings([name]) == ["{name}: unchecked []"]
}

test "eval removes quotes before it expands a wildcard" {
  name = each("''b*", `"b"o?`)
  expect findings([name]) == ["{name}: folder [bob]"]
}

test "eval expands braces, and a tilde in any word" {
  name = each("\{bob,x}", "\{a..c}ob", "x ~", "a=~")
  expect findings([name]) == ["{name}: code []"]
}

test "eval takes a word with a leading # for a comment" {
  expect findings(["#notes#"]) == ["#notes#: harmless []"]
}

test "a folder answers for the paths below it" {
  expect findings(["ann/x bob/", "ann/x bob/thesis"]) == ["ann/x bob: folder [bob, bob/thesis]"]
  expect findings(["ann/x* y/", "ann/x* y/a"]) == ["ann/x* y: folder [ann/x* y]"]
  expect findings(["ann/x /", "ann/x /etc"]) == ["ann/x : unchecked []"]
  expect findings(["ann/my work/", "ann/my work/a", "ann/my work/b"])
    == ["ann/my work: harmless []"]
}

test "a name isn't blamed for its folder's pieces" {
  expect findings(["ann/notes 2/", "ann/notes 2/a b"])
    == ["ann/notes 2: own [ann/notes]", "ann/notes 2/a b: harmless []"]
}

test "a folder answers for the paths below it that couldn't be listed" {
  expect findings(["ann/my work/", "ann/my work/locked/"]) == ["ann/my work: unchecked []"]
  expect findings(["ann/x bob/", "ann/x bob/locked/"]) == ["ann/x bob: folder [bob]"]
  expect findings(["ann/a b/", "ann/a b/c d/", "ann/a b/c d/locked/"])
    == ["ann/a b: harmless []", "ann/a b/c d: unchecked []"]

  // A leading dash does nothing to the paths below it.
  expect findings(["ann/-a/", "ann/-a/locked/"]) == ["ann/-a: option []"]
}

test "a folder's piece may be a link to that folder, which harms only the paths below it" {
  expect findings(["ann/old -> old work", "ann/old work/"]) == ["ann/old work: own [ann/old]"]
  expect findings(["ann/old -> old work", "ann/old work/", "ann/old work/a"])
    == ["ann/old work: folder [ann/old work, ann/old]"]
}

test "a folder's piece may hit a file that's somebody else's only to a path below it" {
  var sample = tree_of(["notes", "notes 2/"])
  expect ranks_by_path(sample)["notes 2"] == :own
  _ = sample.add(id_of(sample, "notes 2"), "thesis", :file, 2)
  expect ranks_by_path(sample)["notes 2"] == :other
}

test "a folder's piece that hits another's file counts against it, and not a later name" {
  var sample = tree_of(["My", "My Docs/"])
  _ = sample.add(id_of(sample, "My Docs"), "a b", :file, 0)
  expect ranks_by_path(sample)["My Docs"] == :other
  expect ranks_by_path(sample)["My Docs/a b"] == :harmless
}

test "a folder's piece that can't be checked counts against the folder alone" {
  var sample = tree_of(["old work/", "old work/a'"])
  expect ranks_by_path(sample).values() == [:harmless, :harmless]

  sample.mark_unlisted(sample.top)
  expect ranks_by_path(sample).values() == [:unchecked, :harmless]

  _ = sample.add(sample.top, "old", :unexamined, none)
  expect ranks_by_path(sample).values() == [:folder, :harmless]
}

test "a word that's code counts against a folder that cuts it off" {
  expect findings(["'*'?/", "'*'?/a b/", "'*'?/c d", "'*'?/e'f'/"])
    == ["'*'?: code []", "'*'?/a b: code []", "'*'?/c d: harmless []", "'*'?/e'f': harmless []"]
}

test "code or a final backslash in a later name doesn't count against a folder" {
  expect findings(["a b/", "a b/c;d", `a b/e\`])
    == ["a b: harmless []", "a b/c;d: code []", `a b/e\: unchecked []`]
}

test "the last of many paths may be the one on which a folder's piece hits another's file" {
  var sample = tree_of(["My", "My Docs/"])
  for i in 0..20 { _ = sample.add(id_of(sample, "My Docs"), "a {i}", :file, 1) }
  expect ranks_by_path(sample)["My Docs"] == :own
  _ = sample.add(id_of(sample, "My Docs"), "z z", :file, 2)
  expect ranks_by_path(sample)["My Docs"] == :other
}

test "a folder is unchecked if its piece may do worse on paths that a later name hides" {
  // One of them may not belong to the owner of `a`.
  expect findings(["a", "a b/", "a b/c d/", "a b/c d/locked/"])[0] == "a b: unchecked [a]"

  // Its piece b/c d/locked goes on into them.
  expect findings(["a b/", "a b/'c d'/", "a b/'c d'/locked/"])[0] == "a b: unchecked []"
}

test "a folder that ends partway through a character spoils no path below it" {
  var sample = tree_of(["ab/", `a\b/`])
  for folder in ["ab", `a\b`] {
    cafe = sample.add(id_of(sample, folder), ['c', 0xe9], :folder(false), 1)
    _ = sample.add(cafe, "menu", :file, 1)
  }

  all = findings_of(sample)
  expect all.size == 3 and victims(sample, all[0]) == ["ab", "ab/c\u{fffd}", "ab/c\u{fffd}/menu"]
  for cafe in all[1..] {
    expect cafe.rank == :unchecked and cafe.unread.is_empty() and cafe.readings.size == 1
  }
}

test "a name that bash may garble ranks as unchecked" {
  name: List<u8> = each(
    concat([`J\os`, [0xc3, 0x01, 0xa9]]),
    ['a', 0xe9, '\\', '\\'],
    [0x7f, 0xe9, 0x01],
    ['a', 0xe2, 0x82, '\n', 'b'],
  )
  var sample = tree_of([])
  _ = sample.add(sample.top, name, :file, 1)
  expect ranks_by_path(sample).values() == [:unchecked]
}

test "what some shell's read makes of a name's quoted end is looked up too" {
  expect findings(["a b/", `a b \x`]) == ["a b: harmless []", `a b \x: folder [a b]`]
  expect findings(["a b ", `a b\ `]) == ["a b : harmless []", `a b\ : own [a b ]`]

  // In a plain folder, this name's path would hit the folder.
  expect findings([`\d/`, "\\d/\u{1}", `\d/\  \ `])[2] == "\\d/\\  \\ : own [\\d/\u{1}]"
}

table Name | text: Str {
  plain    | "a"
  spaced   | "a bob"
  trailing | "a "
  star     | "*"
  starred  | "* a"
  dots     | ".*"
  line     | "b\na"
  quote    | "'a'"
  slashed  | `\a`
  dash     | "-a"
  thesis   | "thesis"
}

fn sample_of(paths: [List<Name>]) -> Tree {
  var lines = Set.of<Text>(["bob/", "bob/thesis"])
  for names in paths.first_items(6) {
    var path = ""
    for name in names.first_items(3) {
      path += "{name.text}/"
      lines.add(path)
    }
  }

  tree_of(lines.keys().map(line => line[..]))
}

// This takes every entry through every mishandling, with no blame, merging or leaving out.
fn every_victim(sample: Tree) -> Set<Id> {
  var found = Set<Id>()
  for id in sample.top + 1..sample.entries.size {
    entry = sample.entries[id]
    for (start, text) in [
      (entry.parent, copy entry.name),
      (sample.top, concat(["./", sample.path(id)])),
    ] {
      for mishandling in Mishandling.all {
        for effect in fresh_effects(sample, id, start, mishandling.pieces(text)) {
          if effect.outcome is :hit(victim) { found.add(victim) }
        }
      }
    }
  }

  found
}

test "leaving out repeats loses no victim" (paths: List<List<Name>>) {
  sample = sample_of(paths)
  var reported = Set<Id>()
  for effect in findings_of(sample).flat_map(listed_effects) {
    if effect.outcome is :hit(victim) { reported.add(victim) }
  }

  expect reported == every_victim(sample)
}

fn ranks_by_path(sample: Tree) -> Map<Text, Rank> {
  Map.of(findings_of(sample), finding => (path_of(sample, finding.entry), finding.rank))
}

test "seeing less of a tree never lowers a name's rank, except to unchecked" (seed: Int) {
  var rng = random.new(seed)
  for _ in 0..20 {
    whole = random_tree(edit rng)
    true_ranks = ranks_by_path(whole)
    for path, rank in ranks_by_path(partly_seen(whole, edit rng)) {
      expect Int(rank) >= min(Int(true_ranks[path]), Int(Rank.unchecked))
    }
  }
}

test "skipping leaves out just the skipped names' findings, and changes no other" (seed: Int) {
  var rng = random.new(seed)
  whole = random_tree(edit rng, 30)
  for sample in [partly_seen(whole, edit rng), whole] {
    skips = random_skips(sample, edit rng)
    expect findings_of(sample, skips) == findings_of(sample)
      .filter(finding => not has_skipped_part(sample.path(finding.entry), skips))
  }
}

// The other entries that a command could touch if it got this piece in place of `meant`.
fn model_victims(sample: Tree, meant: Id, start: Id, piece: Piece) -> List<Id> {
  (:literal(word) | :pattern(word)) = piece else return []
  var named = List<Id>(), expander = Expander()
  if piece is :pattern(_) { named = expander.expand(sample, start, word).matches }
  if named.is_empty() and sample.look_up(start, word) is :found(id) { named.push(id) }

  var found = List<Id>()
  for id in named.filter(id => id != meant) {
    found.push(id)
    if sample.follow(id) is :found(target) and target != meant { found.push(target) }
  }

  found
}

// The ranks at which a victim is listed in the findings for an entry and the folders above it.
fn listed_ranks(sample: Tree, all: [Finding], entry: Id, victim: Id) -> List<Rank> {
  var ranks = List<Rank>()
  for finding in all {
    if not "{path_of(sample, entry)}/".starts_with("{path_of(sample, finding.entry)}/") { continue }
    for effect in listed_effects(finding) {
      if effect.outcome is :hit(id) | :hit_through(_, id) and id == victim {
        ranks.push(effect.rank)
      }
    }
  }

  ranks
}

// This takes every name and every path through every mishandling, and leaves out no piece.
fn expect_no_hit_played_down(sample: Tree) {
  all = findings_of(sample)
  for id in sample.top + 1..sample.entries.size {
    meant = sample.entries[id]
    for (start, text) in [
      (meant.parent, copy meant.name),
      (sample.top, concat(["./", sample.path(id)])),
    ] {
      for piece in Mishandling.all.flat_map(mishandling => mishandling.pieces(text)) {
        for victim in model_victims(sample, id, start, piece) {
          least: Rank = match sample.entries[victim].kind {
            :folder(_) => :folder
            else => if sample.entries[victim].owner == meant.owner { :own } else { :other }
          }

          expect listed_ranks(sample, all, id, victim).any(rank => Int(rank) >= Int(least))
        }
      }
    }
  }
}

test "every hit is listed for the name or a folder above it, and none is played down" (seed: Int) {
  var rng = random.new(seed)
  for _ in 0..20 { expect_no_hit_played_down(random_tree(edit rng)) }
}

table Syntax | text: Str {
  letter     | "a"
  space      | " "
  line       | "\n"
  dots       | "a.."
  quote      | "'"
  backslash  | `\`
  star       | "*"
  open_set   | "["
  close_set  | "]"
  open       | "\{"
  comma      | ","
  close      | "}"
  tilde      | "~"
  equals     | "="
  hash       | "#"
}

test "a path is only misread if some name in it is blamed" (
  names: List<List<Syntax>>,
  way: Mishandling,
) {
  var sample = Tree.new("/top", 1), id = sample.top, is_blamed = false
  for parts in names.filter(parts => not parts.is_empty()).first_items(4) {
    id = sample.add(id, parts.first_items(3).map(part => part.text).join(""), :folder(true), 1)
    if spoils_path(way, sample, id) and is_misread(sample.entries[id].name) { is_blamed = true }
    expect is_blamed or not way.misreads(handed(sample, id, :at_top))
  }
}

test "what a folder's wildcard hits isn't kept again for each path below it" {
  var lines: List<Text> = ["* [d]/", "d/"]
  for i in 0..100 { lines += ["* [d]/{i}", "d/{i}", "f{i}"] }
  expect findings_of(tree_of(lines.map(line => line[..]))).flat_map(listed_effects).size < 1000
}

test "the paths below a folder don't repeat one another's harm, but for each one's worst" (
  seed: Int,
) {
  var rng = random.new(seed)
  for _ in 0..20 {
    for finding in findings_of(random_tree(edit rng)) {
      var listed_for = Map<(Outcome, Rank), Id>()
      for reading in finding.readings.filter(reading => reading.meant != finding.entry) {
        for effect in reading.effects[1..] {
          first_path = listed_for.get_or_insert((effect.outcome, effect.rank), reading.meant)
          expect first_path == reading.meant
        }
      }
    }
  }
}

// This reads each path in full, with nothing remembered from those before it.
fn plain_path_readings(sample: Tree, finding: Finding) -> List<Reading> {
  entry = finding.entry
  var readings = List<Reading>(), harms = Set<(Outcome, Rank)>()
  for reading in finding.readings.filter(reading => reading.place is :in_folder) {
    if reading.pieces == reading.mishandlings[0].pieces(sample.entries[entry].name) {
      harms.extend(reading.effects.map(effect => (effect.outcome, effect.rank)))
    }
  }

  for path in find_cuts(sample).with_paths(sample, entry, spoiled_by(sample, entry)) {
    var reader = Reader { tree: sample }
    known = copy harms
    for reading in reader.readings_of(entry, path.id, :at_top, path.mishandlings) {
      var kept = List<Effect>(), has_new = false
      for at, effect in reading.effects {
        harm = (effect.outcome, effect.rank)
        if path.id == entry or at == 0 or not known.has(harm) { kept.push(effect) }
        if harms.add(harm) { has_new = true }
      }

      if has_new { readings.push(Reading { ..reading, effects: kept }) }
    }
  }

  readings.sorted_by(reading => -Int(reading.rank()))
}

fn expect_plain_readings(sample: Tree) {
  for finding in findings_of(sample) {
    expect finding.readings.filter(reading => reading.place is :at_top)
      == plain_path_readings(sample, finding)
  }
}

const wild_names: List<Text> = [
  "* a", "a *", "a * b", "a * a", "? .* b", "a ? #b", "* '?' a", "a * ",
]

test "sparing the paths below a wildcard changes no reading" (seed: Int) {
  var rng = random.new(seed)
  var sample = random_tree(edit rng, 30, owners: 3)
  folders = sample.entries.size
  for _ in 0..4 {
    var folder = sample.entries[sample.top + 1 + rng.below(folders - sample.top - 1)].parent
    for name in [wild_names[rng.below(wild_names.size)], "a", "b", "c", "a b", "a", "b", "c"] {
      if sample.step(folder, name) is :found(_) { continue }
      is_folder = name.size > 3 or rng.below(4) == 0 or name.has('*')
      id = sample.add(folder, name, if is_folder { :folder(true) } else { :file }, 1 + rng.below(4))
      if is_folder { folder = id }
      if rng.below(10) == 0 {
        _ = sample.add(sample.top, "z{id}", :link(sample.path(id)), 1)
      }
    }
  }

  sample.index_names()
  expect_plain_readings(sample)
}

test "no trial stands for a path that's read twice, or that the wildcard leads to" {
  var twice = tree_of(["f", "g", "bb/", "bb/y", "a * 'b'?/", "a * 'b'?/x"])
  _ = twice.add(id_of(twice, "a * 'b'?"), "y", :file, 2)
  expect_plain_readings(twice)
  expect_plain_readings(tree_of(["a z* ?/", "a z* ?/x", "a z* ?/y/", "z -> a z* ?/y", "b/", "b/y"]))
}

// The rest is a slow model of whom a piece counts against. It tries every piece of every path.
fn is_word(piece: Piece) -> Bool { piece is :literal(_) | :pattern(_) | :code('*' | '?' | '[') }

// How many words of a path have ended by the end of this entry's name, whatever comes below it.
fn words_ended_by(sample: Tree, id: Id, way: Mishandling) -> Int {
  path = handed(sample, id, :at_top).map(byte => if byte is '*' | '?' | '[' { 'w' } else { byte })
  closed = ["", "'", "\""].map(quote => way.pieces(concat([path, "/BELOW", quote])))
  pieces = closed.first_where(pieces => not pieces.has(:broken)) else closed[0]
  pieces.count(piece => piece is :literal(word) and not word.contains("BELOW"))
}

// The positions of the pieces of the path to `meant` that count against `entry`.
fn model_blame(sample: Tree, entry: Id, meant: Id, way: Mishandling, is_last: Bool) -> List<Int> {
  tree.Entry { parent, kind, .. } = sample.entries[entry]
  before = words_ended_by(sample, parent, way)
  after = words_ended_by(sample, entry, way)
  folder_pieces = way.pieces(handed(sample, parent, :at_top))
  var blamed = List<Int>()
  for at, piece in way.pieces(handed(sample, meant, :at_top)) {
    is_cut = is_word(piece) and before < after and before <= at <= after
    ends_before = is_word(piece) and at < before
    is_folders_code = piece is :code(_) and folder_pieces.get(at) == piece
    if piece is :unfinished(_) {
      if meant == entry { blamed.push(at) }
    } else if (is_cut and kind is :folder(_))
        or (is_last and not ends_before and not is_folders_code) {
      blamed.push(at)
    }
  }

  blamed
}

// Keeps the worst rank for each victim, and for each other harm.
fn note_harms(edit harms: Map<Outcome, Rank>, effects: [Effect]) {
  for effect in effects {
    harm = if effect.outcome is :hit_through(_, id) { Outcome.hit(id) } else { effect.outcome }
    edit rank = harms.get_or_insert(harm, effect.rank)
    if Int(effect.rank) > Int(rank) { rank = effect.rank }
  }
}

fn model_harms(sample: Tree) -> Map<Id, Map<Outcome, Rank>> {
  var harms = Map<Id, Map<Outcome, Rank>>()
  for meant in sample.top + 1..sample.entries.size {
    tree.Entry { name, parent, .. } = sample.entries[meant]
    if name.has(0x01) { _ = harms.get_or_insert(meant, Map()) }
    for word in other_reads(name) {
      effects = fresh_effects(sample, meant, parent, [:literal(word)])
      note_harms(edit harms.get_or_insert(meant, Map()), effects)
    }

    for way in Mishandling.all {
      if way.misreads(name) {
        effects = fresh_effects(sample, meant, parent, way.pieces(name))
        note_harms(edit harms.get_or_insert(meant, Map()), effects)
      }

      pieces = way.pieces(handed(sample, meant, :at_top))
      var entry = meant, is_last = true
      while entry != sample.top {
        spoils = spoils_path(way, sample, entry)
        for at in model_blame(sample, entry, meant, way, is_last and spoils) {
          effects = fresh_effects(sample, meant, sample.top, [pieces[at]])
          note_harms(edit harms.get_or_insert(entry, Map()), effects)
        }

        if spoils { is_last = false }
        entry = sample.entries[entry].parent
      }
    }
  }

  harms
}

fn expect_model_harms(sample: Tree) {
  var listed = Map<Id, Map<Outcome, Rank>>()
  for finding in findings_of(sample) {
    note_harms(edit listed.get_or_insert(finding.entry, Map()), listed_effects(finding))
  }

  expect listed == model_harms(sample)
}

test "a finding lists the harm of just those pieces that count against its name" (seed: Int) {
  var rng = random.new(seed)
  for _ in 0..5 { expect_model_harms(random_tree(edit rng)) }
  expect_model_harms(random_tree(edit rng, max_extra: 60, owners: 1 + rng.below(4)))
}
