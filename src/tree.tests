import ./samples { described, id_of, tree_of }

fn sample() -> Tree {
  tree_of([
    "bob/",
    "bob/thesis",
    "ann/",
    "ann/notes",
    "ann/locked/",
    "ann/friend -> ../bob",
    "ann/copy -> friend/thesis",
    "ann/absolute -> /srv/top/bob",
    "ann/away -> /etc",
    "ann/broken -> gone",
    "ann/loop -> loop",
    "ann/here -> .",
  ])
}

fn from_ann(path: Str) -> Text {
  tree = sample()
  described(tree, tree.look_up(id_of(tree, "ann"), path))
}

fn followed(path: Str) -> Text {
  tree = sample()
  described(tree, tree.follow(id_of(tree, path)))
}

test "names, dots and slashes" {
  expect from_ann("notes") == "ann/notes"
  expect from_ann(".//../bob/./thesis") == "bob/thesis"
  expect from_ann("./") == "ann"
  expect from_ann("..") == "."
  expect from_ann(each("", "Notes", "note", "notes/", "notes/.", "notes/..", "gone/.."))
    == "(missing)"
}

test "a link is followed unless it ends the path" {
  expect from_ann("friend") == "ann/friend"
  expect from_ann("friend/") == "bob"
  expect from_ann("friend/..") == "."
  expect from_ann("absolute/thesis") == "bob/thesis"
  expect from_ann("broken") == "ann/broken"
  expect from_ann(each("broken/", "loop/", "copy/")) == "(missing)"
}

test "following a link" {
  expect followed("ann/copy") == "bob/thesis"
  expect followed("ann/notes") == "ann/notes"
  expect followed("ann/away") == "(unknown)"
  expect followed(each("ann/broken", "ann/loop")) == "(missing)"
}

test "above the top, only the way down to it is known" {
  expect from_ann("../..") == "/srv"
  expect from_ann("../../../../..") == "/"
  expect from_ann("/srv/top/bob/thesis") == "bob/thesis"
  expect from_ann(each("/etc", "../../other", "away/passwd", "locked/x")) == "(unknown)"
}

test "Linux's limits on links and paths" {
  expect from_ann("here/".repeat(40) + "notes") == "ann/notes"
  expect from_ann("here/".repeat(41) + "notes") == "(missing)"
  expect from_ann("./".repeat(2045) + "notes") == "ann/notes"
  expect from_ann("./".repeat(2045) + "/notes") == "(missing)"
}

test "a tree whose top is /" {
  var whole = Tree.new("/", 0)
  id = whole.add(whole.top, "a", :file, 0)
  expect whole.look_up(whole.top, "/../a") == :found(id)
  expect whole.look_up(whole.top, "/b") == :missing
  expect whole.path(id) == "a".bytes
}

test "a name is found just if it was added" (names: List<u8>, wanted: u8) {
  var flat = Tree.new("/top", 0)
  for name in Set.of(names) { _ = flat.add(flat.top, "n{name}", :file, 0) }
  expected = if names.has(wanted) { "n{wanted}" } else { "(missing)" }
  expect described(flat, flat.look_up(flat.top, "n{wanted}")) == expected
}
