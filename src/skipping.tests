import random
import ./output
import ./samples { has_skipped_part, path_of, random_skips, random_tree, skipped_in, tree_of }

fn skipped_paths(sample: Tree, names: [Str]) -> List<Text> {
  var paths = List<Text>()
  for id, skipped in skipped_in(sample, names).marks {
    if skipped { paths.push(path_of(sample, id)) }
  }

  paths
}

test "a file, a folder or a link is skipped at any depth, with all that's in it" {
  sample = tree_of(["x -> a", "a/", "a/x/", "a/x/b/", "a/x/b/x", "a/y", "c/", "c/x"])
  expect skipped_paths(sample, ["x"]) == ["x", "a/x", "a/x/b", "a/x/b/x", "c/x"]
  expect skipped_in(sample, ["x"]).surveyed_count(sample) == 3
  expect skipped_in(sample, ["x"]).count(sample) == 3
}

test "only a whole name below the top matches" {
  sample = tree_of(["build/", "build/a"])
  name = each("buil", "builds", "Build", "build ", "*", "b?ild", "top", "srv")
  expect skipped_paths(sample, [name]).is_empty()
  expect skipped_in(sample, [name]).count(sample) == 0
}

test "the count has commas, and there's none without a skip" {
  var lines = List<Text>()
  for i in 0..1200 { lines += ["{i}/", "{i}/x"] }
  sample = tree_of(lines.map(line => line[..]))
  expect skipped_in(sample, ["x"]).count(sample).map(output.skipped_line) == "1,200 skipped."
  expect skipped_in(sample).count(sample) is none
    and skipped_in(sample).surveyed_count(sample) == 2400
}

test "an entry is skipped just if a part of its path is one of the names" (seed: Int) {
  var rng = random.new(seed)
  sample = random_tree(edit rng, 30)
  skips = random_skips(sample, edit rng)
  for id, skipped in Skipped(sample, skips).marks {
    expect skipped == (id > sample.top and has_skipped_part(sample.path(id), skips))
  }
}
