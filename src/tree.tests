import random
import ./samples { described, id_of, path_of, random_tree, tree_of }

fn sample() -> Tree {
  tree_of([
    "bob/",
    "bob/thesis",
    "ann/",
    "ann/notes",
    "ann/locked/",
    "ann/friend -> ../bob",
    "ann/copy -> friend/thesis",
    "ann/absolute -> /srv/top/bob",
    "ann/away -> /etc",
    "ann/broken -> gone",
    "ann/loop -> loop",
    "ann/here -> .",
  ])
}

fn from_ann(path: Str) -> Text {
  tree = sample()
  described(tree, tree.look_up(id_of(tree, "ann"), path))
}

fn followed(path: Str) -> Text {
  tree = sample()
  described(tree, tree.follow(id_of(tree, path)))
}

test "names, dots and slashes" {
  expect from_ann("notes") == "ann/notes"
  expect from_ann(".//../bob/./thesis") == "bob/thesis"
  expect from_ann("./") == "ann"
  expect from_ann("..") == "."
  expect from_ann(each("", "Notes", "note", "notes/", "notes/.", "notes/..", "gone/.."))
    == "(missing)"
}

test "a link is followed unless it ends the path" {
  expect from_ann("friend") == "ann/friend"
  expect from_ann("friend/") == "bob"
  expect from_ann("friend/..") == "."
  expect from_ann("absolute/thesis") == "bob/thesis"
  expect from_ann("broken") == "ann/broken"
  expect from_ann(each("broken/", "loop/", "copy/")) == "(missing)"
}

test "following a link" {
  expect followed("ann/copy") == "bob/thesis"
  expect followed("ann/notes") == "ann/notes"
  expect followed("ann/away") == "(unknown)"
  expect followed(each("ann/broken", "ann/loop")) == "(missing)"
}

test "above the top, only the way down to it is known" {
  expect from_ann("../..") == "/srv"
  expect from_ann("../../../../..") == "/"
  expect from_ann("/srv/top/bob/thesis") == "bob/thesis"
  expect from_ann(each("/etc", "../../other", "away/passwd", "locked/x")) == "(unknown)"
}

test "Linux's limits on links and paths" {
  expect from_ann("here/".repeat(40) + "notes") == "ann/notes"
  expect from_ann("here/".repeat(41) + "notes") == "(missing)"
  expect from_ann("./".repeat(2045) + "notes") == "ann/notes"
  expect from_ann("./".repeat(2045) + "/notes") == "(missing)"
}

test "a tree whose top is /" {
  var whole = Tree.new("/", 0)
  id = whole.add(whole.top, "a", :file, 0)
  expect whole.look_up(whole.top, "/../a") == :found(id)
  expect whole.look_up(whole.top, "/b") == :missing
  expect whole.path(id) == "a".bytes
}

test "a name is found just if it was added" (names: List<u8>, wanted: u8) {
  var flat = Tree.new("/top", 0)
  for name in Set.of(names) { _ = flat.add(flat.top, "n{name}", :file, 0) }
  expected = if names.has(wanted) { "n{wanted}" } else { "(missing)" }
  expect described(flat, flat.look_up(flat.top, "n{wanted}")) == expected
}

// Returns the names in a small tree that are needed once it has this link too.
fn needed_with(link: Str) -> List<Text> {
  tree = tree_of([
    "ann/",
    "ann/Lab 1/",
    "ann/Lab 1/data",
    "ann/locked/",
    "ann/here -> .",
    "ann/way out -> /etc",
    link,
  ])
  needed = tree.needed_names([copy "top".bytes]).keys().filter(id => id > tree.top)
  needed.sorted().map(id => path_of(tree, id))
}

test "a link needs each name that's looked up on the way to its target" {
  expect needed_with("ann/x -> Lab 1/data") == ["ann/Lab 1", "ann/Lab 1/data"]
  expect needed_with("ann/x -> Lab 1/..") == ["ann/Lab 1"]
  expect needed_with("ann/x -> here/Lab 1/") == ["ann/Lab 1", "ann/here"]
  expect needed_with("ann/x -> /srv/top/ann") == ["ann"]
  expect needed_with("ann/Lab 1/x -> ../Lab 1") == ["ann/Lab 1"]
}

test "a link doesn't need its own name, or those of the folders that it's in" {
  expect needed_with("ann/Lab 1/x -> data") == ["ann/Lab 1/data"]
  expect needed_with("ann/Lab 1/x -> {each(".", "..", "..//./..")}") == []
}

test "a broken link needs no name" {
  target = each("Lab 1/gone", "Lab 1/data/", "Lab 1/../x", "here/".repeat(40) + "Lab 1")
  expect needed_with("ann/x -> {target}") == []
}

test "a link that leads out of sight is taken to work" {
  expect needed_with("ann/x -> way out/passwd") == ["ann/way out"]
  expect needed_with("x -> ann/locked/unseen") == ["ann", "ann/locked"]
  expect needed_with("x -> /elsewhere/ann/Lab 1") == []
}

test "a link may come back by a name of the top" {
  way = each("/alias/top", "../other/../top", "/top/alias/top", "/top/top")
  expect needed_with("x -> {way}/ann/Lab 1") == ["ann", "ann/Lab 1"]
}

test "a link that may come back to itself is only followed so far" {
  expect needed_with("x -> /alias/top/x") == ["x"]
}

test "a wrong guess at where a link comes back doesn't hide the right one" {
  decoy = each("top/", "top -> top", "top -> ann", "top -> /etc")
  tree = tree_of(["a b", decoy, "way -> /alias/top/top", "x -> way/a b", "y -> /alias/top/top/a b"])
  expect tree.needed_names([copy "top".bytes]).get(id_of(tree, "a b")) == id_of(tree, "x")
}

test "a link with the top's name may itself lead back to the top" {
  tree = tree_of(["a b", "top -> /alias", "x -> top/a b"])
  expect tree.needed_names([copy "top".bytes]).has(id_of(tree, "a b"))
}

test "guesses that lead to more guesses don't multiply the work" {
  expect needed_with("x -> /alias{"/top/x".repeat(600)}/top/ann") == ["ann", "x"]
}

test "a working link needs just the names whose change would break it" (seed: Int) {
  var rng = random.new(seed)
  tree = random_tree(edit rng, 30)
  ids = ids_below_top(tree)
  for changed in ids {
    var after = Tree.new("/srv/top", 1)
    for id in ids {
      Entry { name, parent, kind, owner } = tree.entries[id]
      _ = after.add(parent, if id == changed { "new".bytes } else { name }, kind, owner)
    }

    for link in ids.filter(id => tree.follow(id) is :found(_)) {
      expect tree.needed_by(link).has(changed) == (after.follow(link) != tree.follow(link))
    }
  }
}

fn ids_below_top(tree: Tree) -> List<Id> {
  List.filled_by(tree.entries.size - tree.top - 1, i => Id(tree.top + 1 + i))
}

// Indexes the names too, even if no folder has a wildcard.
pub fn index_fully(edit tree: Tree) {
  tree.finish()
  by_hash = tree.sorted_hashes()
  if edit tree.index is some(index) { index.by_hash = by_hash }
}

test "names are indexed only in a finished tree that has a folder with a wildcard" {
  (line, is_indexed) = each(("a*/", true), ("a*", false), ("a/", false))
  var tree = tree_of([line, "b/", "b/x"])
  expect tree.folders_with("x", 9) is none
  tree.finish()
  expect tree.folders_with("x", 9) == if is_indexed { [id_of(tree, "b")] } else { none }
}

test "a change drops the whole index" {
  var tree = tree_of(["*/", "link -> new"])
  tree.finish()
  expect tree.follow(id_of(tree, "link")) == :missing
  if each(true, false) {
    _ = tree.add(tree.top, "new", :file, 1)
  } else {
    tree.mark_unlisted(tree.top)
  }

  expect tree.follow(id_of(tree, "link")) != :missing and tree.folders_with("new", 9) is none
}
