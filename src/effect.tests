import ./mishandling { Mishandling }
import ./samples { fresh_effects, id_of, path_of, tree_of }

// What an unquoted variable does with a name in ann's folder.
fn effects(name: Str) -> Text {
  sample = tree_of([
    "bob/",
    "bob/thesis",
    "ann/",
    "ann/-rf",
    "ann/away -> /etc/passwd",
    "ann/copy -> ../bob/thesis",
    "ann/notes",
    "ann/old/",
    "ann/[z]",
    "ann/{name}",
  ])

  pieces = Mishandling.unquoted.pieces(name)
  found = fresh_effects(sample, id_of(sample, "ann/{name}"), id_of(sample, "ann"), pieces)
  found
    .map(effect => match effect.outcome {
      :hit(id) | :expands_to_option(id) => "{effect.rank.name} {path_of(sample, id)}"
      :hit_through(link, id) =>
        "{effect.rank.name} {path_of(sample, id)} by {path_of(sample, link)}"
      else => "{effect.rank.name}"
    })
    .join(", ")
}

test "pieces that name nothing, or only the entry itself, are harmless" {
  expect effects(each("a b", "a - b", "why?", "x[1]")) == ""
}

test "hits are listed once each, worst first" {
  expect effects("notes old notes n*") == "folder ann/old, own ann/notes"
  expect effects("a ..") == "folder ."
}

test "a link is hit, and so is what it leads to" {
  expect effects("a copy") == "other bob/thesis by ann/copy, own ann/copy"
  expect effects("a away") == "unchecked, own ann/away"
}

test "a piece or a match may be an option" {
  expect effects("a -x") == "option"
  expect effects("a -rf") == "option, own ann/-rf"
  expect effects("*f") == "option ann/-rf, own ann/-rf"
}

test "a pattern that matches nothing stands for itself" { expect effects("a [z]") == "own ann/[z]" }

test "an owner that isn't known counts as somebody else" {
  unknown = Entry { name: ['a'], parent: 0, kind: :file, owner: none }
  expect rank_of_hit(unknown, unknown) == :other
}

test "an entry that couldn't be examined counts as a folder" {
  unknown = Entry { name: ['a'], parent: 0, kind: :unexamined, owner: none }
  expect rank_of_hit(unknown, unknown) == :folder
}
