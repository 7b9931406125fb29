import random
import ./samples { id_of, partly_seen, path_of, random_tree, tree_of }

fn expand(sample: Tree, start: Id, word: [u8]) -> Expansion {
  var expander = Expander()
  expander.expand(sample, start, word)
}

// Expands the word in ann's folder.
fn shown(word: Str) -> Text {
  sample = tree_of([
    "ann/",
    "ann/.hidden",
    "ann/a",
    "ann/ab",
    "ann/b",
    "ann/broken -> gone",
    "ann/friend -> ../bob",
    "bob/",
    "bob/locked/",
    "bob/thesis",
  ])

  expansion = expand(sample, id_of(sample, "ann"), word)
  var found = expansion.matches.map(id => path_of(sample, id))
  if expansion.is_partial { found.push("(partial)") }
  found.join(" ")
}

expect has_wildcard("a/b?") and has_wildcard("[a]")
expect not has_wildcard(each("a", "[a/b]", `a\*`))

test "a wildcard matches the names in one folder" {
  expect shown("*") == "ann/a ann/ab ann/b ann/broken ann/friend"
  expect shown("a*") == "ann/a ann/ab"
  expect shown("c*") == ""
  expect shown(".*") == "ann . ann/.hidden"
}

test "a wildcard matches across folders and links" {
  expect shown("*/") == "bob"
  expect shown("*/thesis") == "bob/thesis"
  expect shown(`../b?b\/th\esis`) == "bob/thesis"
  expect shown("/srv/top/*/a") == "ann/a"
}

test "an expansion is partial where the snapshot can't see" {
  expect shown("friend/*/*") == "(partial)"
  expect shown("/etc/*") == "(partial)"
  expect shown(each("/*", `\/*`)) == "/srv (partial)"
  expect shown("/e/../*") == "(partial)"

  away = tree_of(["away -> /etc"])
  expect expand(away, away.top, "aw*/passwd").is_partial
}

test "a pattern that's too long to try isn't taken to match nothing" {
  expect shown("b" + "*".repeat(4094)) == "ann/b ann/broken"
  expect shown("b" + "*".repeat(4095)) == "(partial)"
}

test "links that lead back don't multiply the work" {
  sample = tree_of(["a -> .", "b -> .", "c -> .", "file"])
  expansion = expand(sample, sample.top, "*/".repeat(35) + "f*")
  expect expansion.matches.keys() == [id_of(sample, "file")]
}

const parts: List<Text> = [
  "*",
  "*",
  "*",
  ".*",
  "?",
  "[^b]",
  "a*",
  "a",
  "b",
  "a b",
  `\a`,
  `a\`,
  "..",
  "",
]

fn random_word(edit rng: random.Rng) -> Text {
  List.filled_by(1 + rng.below(4), _ => parts[rng.below(parts.size)]).join("/")
}

test "neither the index nor what's remembered changes a word's matches, or their order" (
  seed: Int,
) {
  var rng = random.new(seed)
  whole = random_tree(edit rng, 60)
  for sample in [partly_seen(whole, edit rng), whole] {
    var expander = Expander(), indexed = copy sample
    tree.index_fully(edit indexed)
    for _ in 0..50 {
      start = sample.entries[sample.top + rng.below(sample.entries.size - sample.top)].parent
      word = random_word(edit rng)
      found = expander.expand(indexed, start, word)
      plain = expand(sample, start, word)
      expect found.matches.keys() == plain.matches.keys() and found.is_partial == plain.is_partial
    }
  }
}

test "a name that's looked up by the index keeps the folders' order, and may be hidden" {
  var sample = tree_of(["z/", "z/x", "a/", "a/x", "b/", "c/", "d -> z", "locked/"])
  tree.index_fully(edit sample)
  found = expand(sample, sample.top, "*/x")
  expect found.matches.map(id => path_of(sample, id)) == ["a/x", "z/x"] and found.is_partial
  expect not expand(sample, sample.top, "?/x").is_partial
}

test "an expander doesn't keep every stem that it has seen" {
  sample = tree_of(["a/", "a/b"])
  var expander = Expander()
  for i in 0..5000 {
    _ = expander.expand(sample, sample.top, "*/{"x".repeat(4000)}{i}/b")
    expect expander.expand(sample, sample.top, "*/b").matches.keys() == [id_of(sample, "a/b")]
  }

  expect expander.folders.size < 2500
}
