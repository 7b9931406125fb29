// Expands a word's wildcards in a tree, as a shell does.
import ./tree { Id, Lookup, Tree, max_path_bytes }
import ./wildcard { Pattern }

pub type Expansion {
  pub matches: Set<Id> = Set(),
  pub is_partial: Bool = false,  // It couldn't look everywhere, so more may match.
}

pub fn has_wildcard(word: [u8]) -> Bool {
  word.any(byte => byte is '*' | '?' | '[')
    and word.split('/').any(part => Pattern(part).has_wildcard)
}

// Each step keeps a set of entries and not their paths, so links that lead back to a folder can't
// make the work grow exponentially.
pub fn expand(tree: Tree, start: Id, word: [u8]) -> Expansion {
  // A shell expands even a word that's too long for a path, and its matches may be short enough.
  if word.size > max_path_bytes { return Expansion { is_partial: true } }

  var reached = Expansion {}
  is_absolute = word.starts_with("/") or word.starts_with(`\/`)
  reached.add(tree.look_up(start, if is_absolute { "/" } else { "." }))
  parts = word.split('/').list()
  for index, part in parts {
    pattern = Pattern(if index + 1 < parts.size { without_slash_quote(part) } else { part })
    var next = Expansion { is_partial: reached.is_partial }
    for id in reached.matches {
      match tree.follow(id) {
        :found(folder) => next.add_matches(tree, folder, pattern)
        :missing => {}
        :unknown => next.is_partial = true
      }
    }

    reached = next
  }

  reached
}

// Drops a final backslash that only quotes the slash after it.
fn without_slash_quote(part: [u8]) -> [u8] {
  var plain_size = part.size
  while plain_size > 0 and part[plain_size - 1] == '\\' { plain_size -= 1 }
  part[..part.size - (part.size - plain_size) % 2]
}

fn Expansion.add(edit self, lookup: Lookup) {
  match lookup {
    :found(id) => _ = @matches.add(id)
    :missing => {}
    :unknown => @is_partial = true
  }
}

fn Expansion.add_matches(edit self, tree: Tree, folder: Id, pattern: Pattern) {
  if not pattern.has_wildcard { return @add(tree.step(folder, pattern.prefix)) }
  if tree.entries[folder].may_hide_names() { @is_partial = true }

  // In dash, and in bash before 5.2, `.*` matches these too.
  for dots in [".", ".."] {
    if pattern.matches(dots) { @add(tree.step(folder, dots)) }
  }

  for id in tree.children_starting_with(folder, pattern.prefix) {
    if pattern.matches(tree.entries[id].name) { @add(:found(id)) }
  }
}
