import ./samples { id_of, path_of, tree_of }

// Expands the word in ann's folder.
fn expanded(word: Str) -> Text {
  sample = tree_of([
    "ann/",
    "ann/.hidden",
    "ann/a",
    "ann/ab",
    "ann/b",
    "ann/broken -> gone",
    "ann/friend -> ../bob",
    "bob/",
    "bob/locked/",
    "bob/thesis",
  ])

  expansion = expand(sample, id_of(sample, "ann"), word)
  var found = expansion.matches.map(id => path_of(sample, id))
  if expansion.is_partial { found.push("(partial)") }
  found.join(" ")
}

expect has_wildcard("a/b?") and has_wildcard("[a]")
expect not has_wildcard(each("a", "[a/b]", `a\*`))

test "in one folder" {
  expect expanded("*") == "ann/a ann/ab ann/b ann/broken ann/friend"
  expect expanded("a*") == "ann/a ann/ab"
  expect expanded("c*") == ""
  expect expanded(".*") == "ann . ann/.hidden"
}

test "across folders and links" {
  expect expanded("*/") == "bob"
  expect expanded("*/thesis") == "bob/thesis"
  expect expanded(`../b?b\/th\esis`) == "bob/thesis"
  expect expanded("/srv/top/*/a") == "ann/a"
}

test "where the snapshot can't see" {
  expect expanded("friend/*/*") == "(partial)"
  expect expanded("/etc/*") == "(partial)"
  expect expanded(each("/*", `\/*`)) == "/srv (partial)"
  expect expanded("/e/../*") == "(partial)"

  away = tree_of(["away -> /etc"])
  expect expand(away, away.top, "aw*/passwd").is_partial
}

test "a pattern that's too long to try isn't taken to match nothing" {
  expect expanded("b" + "*".repeat(4094)) == "ann/b ann/broken"
  expect expanded("b" + "*".repeat(4095)) == "(partial)"
}

test "links that lead back don't multiply the work" {
  sample = tree_of(["a -> .", "b -> .", "c -> .", "file"])
  expansion = expand(sample, sample.top, "*/".repeat(35) + "f*")
  expect expansion.matches.keys() == [id_of(sample, "file")]
}
