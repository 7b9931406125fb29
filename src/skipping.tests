import random
import ./samples { has_skipped_part, path_of, random_skips, random_tree, skips_of, tree_of }

fn skipped_paths(sample: Tree, names: [Str]) -> List<Text> {
  var paths = List<Text>()
  for id, skipped in marks(sample, skips_of(names)) {
    if skipped { paths.push(path_of(sample, id)) }
  }

  paths
}

test "a file, a folder or a link is skipped at any depth, with all that's in it" {
  sample = tree_of(["x -> a", "a/", "a/x/", "a/x/b/", "a/x/b/x", "a/y", "c/", "c/x"])
  expect skipped_paths(sample, ["x"]) == ["x", "a/x", "a/x/b", "a/x/b/x", "c/x"]
  expect surveyed_count(sample, skips_of(["x"])) == 3
  expect count_line(sample, skips_of(["x"])) == "3 skipped."
}

test "only a whole name below the top matches" {
  sample = tree_of(["build/", "build/a"])
  name = each("buil", "builds", "Build", "build ", "*", "b?ild", "top", "srv")
  expect skipped_paths(sample, [name]).is_empty()
  expect count_line(sample, skips_of([name])) == "0 skipped."
}

test "the count has commas, and there's none without a skip" {
  var lines = List<Text>()
  for i in 0..1200 { lines += ["{i}/", "{i}/x"] }
  sample = tree_of(lines.map(line => line[..]))
  expect count_line(sample, skips_of(["x"])) == "1,200 skipped."
  expect count_line(sample, Skips()) is none and surveyed_count(sample, Skips()) == 2400
}

test "an entry is skipped just if a part of its path is one of the names" (seed: Int) {
  var rng = random.new(seed)
  sample = random_tree(edit rng, 30)
  skips = random_skips(sample, edit rng)
  for id, skipped in marks(sample, skips) {
    expect skipped == (id > sample.top and has_skipped_part(sample.path(id), skips))
  }
}
