// Builds trees for tests.
import ./tree { Id, Kind, Lookup, Tree }

// Returns a tree at /srv/top that has these entries, each after its folder. "a/" is a folder,
// "a -> b" is a link, and a folder called "locked" couldn't be listed. What's in a top-level folder
// called bob belongs to user 2, and the rest to user 1.
pub fn tree_of(lines: [Str]) -> Tree {
  var sample = Tree.new("/srv/top", 1)
  for line in lines {
    (left, target) = line.cut_text(" -> ")
    path = left.trim_suffix("/")
    (folder, name) = match path.cut_last('/') {
      (before, some(last)) => (id_of(sample, before), last)
      (only, none) => (sample.top, only)
    }

    kind: Kind = if target is some(to) {
      :link(to.bytes)
    } else if left.ends_with("/") {
      :folder(name != "locked")
    } else {
      :file
    }

    _ = sample.add(folder, name, kind, if path.cut('/').0 == "bob" { 2 } else { 1 })
  }

  sample
}

pub fn id_of(sample: Tree, path: Str) -> Id {
  :found(id) = sample.look_up(sample.top, path) else panic("the sample has this path")
  id
}

pub fn path_of(sample: Tree, id: Id) -> Text { sample.path(id).utf8_lossy() }

pub fn described(sample: Tree, lookup: Lookup) -> Text {
  match lookup {
    :found(id) => path_of(sample, id)
    :missing => "(missing)"
    :unknown => "(unknown)"
  }
}
