// Expands a word's wildcards in a tree, as a shell does.
import ./tree { Id, Lookup, Tree, max_path_bytes }
import ./wildcard { Pattern }

pub type Expansion {
  pub matches: Set<Id> = Set(),
  pub is_partial: Bool = false,  // It couldn't try every name or every shell, so more may match.
}

pub fn has_wildcard(word: [u8]) -> Bool {
  word.any(byte => byte is '*' | '?' | '[')
    and word.split('/').any(part => Pattern(part).has_wildcard)
}

// Each step keeps a set of entries and not their paths, so links that lead back to a folder can't
// make the work grow exponentially.
pub fn expand(tree: Tree, start: Id, word: [u8]) -> Expansion {
  claim every id in result.matches {
    reaches(tree, tree.resolved(start, origin_of(word), false), patterns_of(word), id)
  }

  // A shell expands even a word that's too long for a path, and its matches may be short enough.
  if word.size > max_path_bytes { return Expansion { is_partial: true } }

  var reached = Expansion {}
  origin = tree.look_up(start, origin_of(word))
  reached.add(origin)
  patterns = patterns_of(word)
  for index, pattern in patterns {
    invariant every id in reached.matches { reaches(tree, origin, patterns[..index], id) }

    var next = Expansion { is_partial: reached.is_partial }
    for id in reached.matches {
      invariant every found in next.matches { reaches(tree, origin, patterns[..index + 1], found) }

      match tree.follow(id) {
        :found(folder) => next.add_matches(tree, folder, pattern)
        :missing => {}
        :unknown => next.is_partial = true
      }
    }

    reached = next
  }

  reached
}

// Whether some path from `origin` to the entry has a part that matches each pattern in turn.
spec fn reaches(tree: Tree, origin: Lookup, patterns: [Pattern], id: Id) -> Bool {
  last = patterns.last() else return origin == :found(id)
  any previous: Id {
    reaches(tree, origin, patterns[..patterns.size - 1], previous)
      and tree.followed(previous) is :found(folder)
      and selects(tree, folder, last, id)
  }
}

spec fn selects(tree: Tree, folder: Id, pattern: Pattern, id: Id) -> Bool {
  if not pattern.has_wildcard { return tree.stepped(folder, pattern.prefix) == :found(id) }
  is_match(tree, folder, pattern, ".", id)
    or is_match(tree, folder, pattern, "..", id)
    or (id < tree.entries.size and is_match(tree, folder, pattern, tree.entries[id].name, id))
}

spec fn is_match(tree: Tree, folder: Id, pattern: Pattern, name: [u8], id: Id) -> Bool {
  tree.stepped(folder, name) == :found(id)
    and pattern.matches(name) returns _
    and pattern.matches(name)
}

fn origin_of(word: [u8]) -> Str {
  if word.starts_with("/") or word.starts_with(`\/`) { "/" } else { "." }
}

// One pattern for each part of the path.
fn patterns_of(word: [u8]) -> List<Pattern> {
  parts = word.split('/').list()
  List.filled_by(
    parts.size,
    index => Pattern(
      if index + 1 < parts.size { without_slash_quote(parts[index]) } else { parts[index] }
    ),
  )
}

// Drops a final backslash that only quotes the slash after it.
fn without_slash_quote(part: [u8]) -> [u8] {
  var plain_size = part.size
  while plain_size > 0 and part[plain_size - 1] == '\\' { plain_size -= 1 }
  part[..part.size - (part.size - plain_size) % 2]
}

fn Expansion.add(edit self, lookup: Lookup) {
  match lookup {
    :found(id) => _ = @matches.add(id)
    :missing => {}
    :unknown => @is_partial = true
  }
}

fn Expansion.add_matches(edit self, tree: Tree, folder: Id, pattern: Pattern) {
  claim every id in @matches { (old @matches).has(id) or selects(tree, folder, pattern, id) }

  if not pattern.has_wildcard { return @add(tree.step(folder, pattern.prefix)) }
  if tree.entries[folder].may_hide_names() or pattern.is_disputed { @is_partial = true }

  // In dash, and in bash before 5.2, `.*` matches these too.
  for dots in [".", ".."] {
    if pattern.matches(dots) { @add(tree.step(folder, dots)) }
  }

  for id in tree.children_starting_with(folder, pattern.prefix) {
    if pattern.matches(tree.entries[id].name) { @add(:found(id)) }
  }
}
