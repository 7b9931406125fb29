// Expands a word's wildcards in a tree, as a shell does.
import ./tree { Id, Lookup, Tree, is_name, max_path_bytes }
import ./wildcard { Pattern, may_have_wildcard }

pub data Expansion {
  matches: Set<Id> = Set(),  // in the order in which they were found
  is_partial: Bool = false,  // It couldn't try every name or every shell, so more may match.
}

pub fn has_wildcard(word: [u8]) -> Bool {
  may_have_wildcard(word) and word.split('/').any(part => Pattern(part).has_wildcard)
}

// Expands words, and remembers where their stems lead. A stem is the start of a word, as far as one
// of its slashes, and may be empty. The paths below a folder share the wildcards in its name, and
// to try those again for each would take the number of paths times the number of names at the top.
pub type Expander {
  folders: Map<(Lookup, List<u8>), Folders> = Map(),  // by origin and stem
  load: Int = 0,                                      // roughly how much those hold, in ids
}

// Where the next part of a word is looked for, once the links before it have been followed.
type Folders {
  ids: Set<Id>,
  unread: List<Id>,  // those of them that may hide names
  is_partial: Bool,
}

// An Expander starts afresh once it holds this much more than a few times the tree's size. That
// leaves room for all the stems of the longest word.
const spare_load = 1_000_000

pub fn Expander.new() -> Expander { Expander {} }

// Each step keeps a set of entries and not their paths, so links that lead back to a folder can't
// make the work grow exponentially.
pub fn Expander.expand(edit self, tree: Tree, start: Id, word: [u8]) -> Expansion {
  proved require @is_true_of(tree)
  claim @is_true_of(tree)
  claim is_expansion_of(tree, start, word, result)
  claim every id in result.matches {
    reaches(tree, tree.resolved(start, origin_of(word), false), word, id)
  }

  // A shell expands even a word that's too long for a path, and its matches may be short enough.
  if word.size > max_path_bytes { return Expansion { is_partial: true } }

  if @load > 4 * tree.entries.size + spare_load { self = Expander() }
  (stem, last) = split_last(word)
  at = @learn(tree, tree.look_up(start, origin_of(word)), stem)
  @folders.value_at(at).matches(tree, last)
}

// Returns the stem's position in `folders`.
fn Expander.learn(edit self, tree: Tree, origin: Lookup, stem: [u8]) -> Int {
  proved require @is_true_of(tree)
  claim @is_true_of(tree)
  claim 0 <= result < @folders.size and are_at(tree, origin, stem, @folders.value_at(result))

  key = (origin, copy stem)
  if @folders.position(key) is some(at) { return at }
  folders = if stem.is_empty() {
    Folders.of_origin(tree, origin)
  } else {
    (shorter, part) = split_last(without_slash(stem))
    at = @learn(tree, origin, shorter)
    Folders.of(tree, @folders.value_at(at).matches(tree, part))
  }

  prove every folder in folders.ids { leads_into(tree, origin, stem, folder) }
  @load += stem.size / 8 + folders.ids.size + 1
  @folders.position_or_insert(key, folders)
}

fn Folders.of_origin(tree: Tree, origin: Lookup) -> Folders {
  var found = Expansion {}
  found.add(origin)
  Folders.of(tree, found)
}

fn Folders.of(tree: Tree, found: Expansion) -> Folders {
  claim every folder in result.ids {
    any id in found.matches { tree.followed(id) == :found(folder) }
  }

  var reached = Expansion { is_partial: found.is_partial }
  for id in found.matches { reached.add(tree.follow(id)) }
  Expansion { matches: ids, is_partial } = take reached
  unread = ids.keys().filter(id => tree.entries[id].may_hide_names())
  Folders { ids, unread, is_partial }
}

fn Folders.matches(self, tree: Tree, part: [u8]) -> Expansion {
  claim every id in result.matches {
    id < tree.entries.size and any folder in @ids { selects(tree, folder, Pattern(part), id) }
  }

  pattern = Pattern(part)
  var reached = Expansion { is_partial: @is_partial }
  for at in @worth_trying(tree, pattern) { reached.add_matches(tree, @ids.key_at(at), pattern) }
  reached
}

// Returns the positions of the folders that can make a difference. A plain name is seldom in many
// of them, so it's quicker to start from where the tree has it.
fn Folders.worth_trying(self, tree: Tree, pattern: Pattern) -> List<Int> {
  name = pattern.prefix
  holders = if pattern.has_wildcard or not is_name(name) {
    none
  } else {
    tree.folders_with(name, @ids.size)
  }

  var few = holders else return List.filled_by(@ids.size, at => at)

  // One folder that may hide the name is enough to make the answer partial.
  if @unread.first_where(id => tree.step(id, name) is :unknown) is some(id) { few.push(id) }
  few.filter_map(id => @ids.position(id)).sorted()
}

// What a word expands to, which doesn't depend on what's remembered.
pub spec fn expanded(tree: Tree, start: Id, word: [u8]) -> Expansion? {
  opaque

  claim if result is some(found) {
    every id in found.matches { id < tree.entries.size }
  }

  if word.size > max_path_bytes { return Expansion { is_partial: true } }
  (stem, last) = split_last(word)
  known_matches(
    tree,
    try folders_at(tree, tree.resolved(start, origin_of(word), false), stem),
    last,
  )
}

pub spec fn is_expansion_of(tree: Tree, start: Id, word: [u8], found: Expansion) -> Bool {
  expanded(tree, start, word) is some(same) and identical(same, found)
}

spec fn folders_at(tree: Tree, origin: Lookup, stem: [u8]) -> Folders? {
  decreases stem.size

  if stem.is_empty() { return known_origin(tree, origin) }
  (shorter, part) = split_last(without_slash(stem))
  known_folders(tree, try known_matches(tree, try folders_at(tree, origin, shorter), part))
}

// These call code. To a proof, each is none if that doesn't return.
fn known_origin(tree: Tree, origin: Lookup) -> Folders? { Folders.of_origin(tree, origin) }

fn known_folders(tree: Tree, found: Expansion) -> Folders? { Folders.of(tree, found) }

fn known_matches(tree: Tree, folders: Folders, part: [u8]) -> Expansion? {
  folders.matches(tree, part)
}

pub spec fn Expander.is_true_of(self, tree: Tree) -> Bool {
  every key, folders in @folders { are_at(tree, key.0, key.1, folders) }
}

spec fn are_at(tree: Tree, origin: Lookup, stem: [u8], folders: Folders) -> Bool {
  folders_at(tree, origin, stem) is some(same)
    and identical(same, folders)
    and every folder in folders.ids { leads_into(tree, origin, stem, folder) }
}

// Whether some path from `origin` to the entry has a part that matches each of the word's in turn.
spec fn reaches(tree: Tree, origin: Lookup, word: [u8], id: Id) -> Bool {
  (stem, last) = split_last(word)
  any folder: Id {
    leads_into(tree, origin, stem, folder) and selects(tree, folder, Pattern(last), id)
  }
}

spec fn leads_into(tree: Tree, origin: Lookup, stem: [u8], folder: Id) -> Bool {
  decreases stem.size

  if stem.is_empty() {
    return origin is :found(id) and tree.followed(id) == :found(folder)
  }

  (shorter, part) = split_last(without_slash(stem))
  any above: Id {
    any id: Id {
      leads_into(tree, origin, shorter, above)
        and selects(tree, above, Pattern(part), id)
        and tree.followed(id) == :found(folder)
    }
  }
}

spec fn selects(tree: Tree, folder: Id, pattern: Pattern, id: Id) -> Bool {
  if not pattern.has_wildcard { return tree.stepped(folder, pattern.prefix) == :found(id) }
  is_match(tree, folder, pattern, ".", id)
    or is_match(tree, folder, pattern, "..", id)
    or (id < tree.entries.size and is_match(tree, folder, pattern, tree.entries[id].name, id))
}

spec fn is_match(tree: Tree, folder: Id, pattern: Pattern, name: [u8], id: Id) -> Bool {
  tree.stepped(folder, name) == :found(id)
    and pattern.matches(name) returns _
    and pattern.matches(name)
}

fn origin_of(word: [u8]) -> Str {
  if word.starts_with("/") or word.starts_with(`\/`) { "/" } else { "." }
}

// Returns the word's longest stem, and the part after it.
fn split_last(word: [u8]) -> ([u8], [u8]) {
  end = (word.find_last('/') else -1) + 1
  (word[..end], word[end..])
}

// Drops a stem's final slash, and a backslash that only quotes it.
fn without_slash(stem: [u8]) -> [u8] {
  word = stem[..stem.size - 1]
  plain_size = (word.find_last_where(byte => byte != '\\') else -1) + 1
  word[..word.size - (word.size - plain_size) % 2]
}

fn Expansion.add(edit self, lookup: Lookup) {
  match lookup {
    :found(id) => _ = @matches.add(id)
    :missing => {}
    :unknown => @is_partial = true
  }
}

fn Expansion.add_matches(edit self, tree: Tree, folder: Id, pattern: Pattern) {
  claim every id in @matches { (old @matches).has(id) or selects(tree, folder, pattern, id) }

  if not pattern.has_wildcard { return @add(tree.step(folder, pattern.prefix)) }
  if tree.entries[folder].may_hide_names() or pattern.is_disputed { @is_partial = true }

  // In dash, and in bash before 5.2, `.*` matches these too.
  for dots in [".", ".."] {
    if pattern.matches(dots) { @add(tree.step(folder, dots)) }
  }

  for id in tree.children_starting_with(folder, pattern.prefix) {
    if pattern.matches(tree.entries[id].name) { @add(:found(id)) }
  }
}
