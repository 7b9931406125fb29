import ./mishandling { Mishandling }

// For each piece of a path, the numbers of the names in which it begins and ends. The top is 0.
fn shown(way: Mishandling, path: Str) -> Text {
  var sample = Tree.new("/", 1), id = sample.top
  for name in path.split('/') { id = sample.add(id, name, :folder(true), 1) }
  text = "./{path}"
  spans_of(sample, id, text, way.pieces(text))
    .map(span => "{span.start}-{span.end.map(end => "{end}") else ""}")
    .join(" ")
}

test "a word lies between the names that cut it off" {
  way: Mishandling = each(:split, :unquoted, :xargs, :eval)
  expect shown(way, "bob/Lab /wk 1/r 1") == "0-2 2-3 3-4 4-4"
  expect shown(way, "a/ b c d/e*/f") == "0-2 2-2 2-2 2-4"
  expect shown(each(:lines, :read), "a b/c \n\n d/e") == "0-2 2-3"
}

test "a quoted blank or slash changes nothing" {
  expect shown(each(:xargs, :eval), `a' /b' c\/d\ e`) == "0-2 2-3"
}

test "a word that counts as code lies between the names that cut it off" {
  expect shown(:eval, "a '*'?/b/c d") == "0-1 1-3 3-"
  expect shown(:eval, "'*'?/a") == "0-"
  expect shown(:eval, "'*'?/a #b") == "0-2"
}

test "code that stands for a whole path isn't cut off anywhere" {
  expect shown(:eval, "a b/c;d/e f") == "0-"
}

test "what comes of a path's end is in its last name" {
  expect shown(:xargs, `a b/c\`) == "0-1 1-2 2-2"
  expect shown(:eval, `a '*'?/c\`) == "0-1 1- 2-2"
  expect shown(:read, "a\nb/c\\") == "0-1 2-2"
  expect shown(:xargs, "a b'/c") == "0-1 2-2"
}
