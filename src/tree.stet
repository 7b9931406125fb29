// A snapshot of the surveyed tree, in which paths are looked up as Linux would look them up.
//
// It also has the folders from / down to the tree's top, since a path can pass through them, but it
// doesn't know what else is in those.
part tree_index, tree_links

import fnv
import ./wildcard { may_have_wildcard }

// These limits are Linux's.
pub const max_name_bytes = 255
pub const max_path_bytes = 4095
const max_links = 40

// An entry's position in its Tree.
pub type Id = Size

const root: Id = 0

pub type Kind =
  | file                     // also a pipe, a socket or a device
  | folder(is_listed: Bool)  // If it isn't listed, it may hold more than the snapshot has.
  | link(target: List<u8>)
  | unexamined  // only its name is known

pub data Entry { name: List<u8>, parent: Id, kind: Kind, owner: Int? }

// Whether there may be names in it that the snapshot doesn't have.
pub fn Entry.may_hide_names(self) -> Bool { @kind is :folder(false) | :unexamined }

pub type Tree {
  pub readonly entries: List<Entry>,  // Each comes after its parent, and / is its own parent.
  pub readonly top: Id,
  contents: List<List<Id>>,  // for each entry, the entries in it, sorted by name
  index: Index? = none,      // `finish` makes it, and any change drops it.
}
  claim @top < @entries.size and @contents.size == @entries.size
  claim @entries[root].parent == root and @entries[root].name.is_empty()
  claim @entries[root].kind is :folder(_) and @entries[@top].kind is :folder(_)
  claim every id in 1..@entries.size {
    is_name(@entries[id].name)
      and @entries[id].parent < id
      and @entries[@entries[id].parent].kind is :folder(_)
  }

  // The entries after the top are all below it.
  claim every id in @top + 1..@entries.size { @entries[id].parent >= @top }

  // A folder's contents are just the entries that are in it, and no two have the same name.
  claim every id in 1..@entries.size { @contents[@entries[id].parent].has(id) }
  claim every folder, ids in @contents {
    every id in ids { 0 < id < @entries.size and @entries[id].parent == folder }
  }

  claim every ids in @contents {
    every j in 0..ids.size {
      every i in 0..j { @entries[ids[i]].name < @entries[ids[j]].name }
    }
  }

  // A link that has been followed still leads there.
  claim if @index is some(index) {
    every id, target in index.followed_links { target == followed_in(@entries, id) }
  }

pub fn is_name(name: [u8]) -> Bool {
  not name.is_empty() and not name.has('/') and name != ".".bytes and name != "..".bytes
}

// `unknown` means that the path leads where the snapshot can't see.
pub type Lookup = found(Id) | missing | unknown

// Returns a tree whose top is an empty folder at this absolute path, which has no links in it.
pub fn Tree.new(top_path: [u8], owner: Int?) -> Tree {
  claim result.top == result.entries.size - 1 and result.entries[result.top].kind == :folder(true)

  outside = Kind.folder(false)
  var tree = Tree {
    entries: [Entry { name: [], parent: root, kind: outside, owner: none }],
    top: root,
    contents: [[]],
  }

  for name in top_path.split('/') {
    // allow(slow-guard): It only reads the one name.
    if not name.is_empty() { tree.top = tree.add(tree.top, name, outside, none) }
  }

  tree.entries[tree.top].kind = :folder(true)
  tree.entries[tree.top].owner = owner
  tree
}

// Adds an entry to a folder that doesn't have its name yet.
pub fn Tree.add(edit self, parent: Id, name: [u8], take kind: Kind, owner: Int?) -> Id {
  require @top <= parent < @entries.size and @entries[parent].kind is :folder(_)
  require is_name(name) and @child(parent, name) is none
  claim result == old @entries.size and @top == old @top
  claim @entries == old @entries + [Entry { name, parent, kind: old kind, owner }]

  id = @entries.size
  position = @position_in(parent, name)
  @index = none
  @contents[parent].insert(position, id)
  @contents.push([])
  @entries.push(Entry { name, parent, kind, owner })
  id
}

pub fn Tree.mark_unlisted(edit self, folder: Id) {
  @index = none
  @entries[folder].kind = :folder(false)
}

// Returns each entry in the folder once.
pub fn Tree.children(self, folder: Id) -> [Id] {
  claim every id in result { 0 < id < @entries.size and @entries[id].parent == folder }
  claim every id in 1..@entries.size {
    if @entries[id].parent == folder { result.has(id) }
  }

  claim every j in 0..result.size {
    every i in 0..j { result[i] != result[j] }
  }

  @contents[folder]
}

pub fn Tree.children_starting_with(self, folder: Id, prefix: [u8]) -> [Id] {
  claim every id in result {
    id < @entries.size and @stepped(folder, @entries[id].name) == :found(id)
  }

  later = @contents[folder][@position_in(folder, prefix)..]
  later[..later.partition_point(id => @entries[id].name.starts_with(prefix))]
}

// The number of names in the folder that sort before this one.
fn Tree.position_in(self, folder: Id, name: [u8]) -> Size {
  claim result <= @contents[folder].size
  claim every i, id in @contents[folder] { (i < result) == (@entries[id].name[..] < name) }

  @contents[folder].partition_point(id => @entries[id].name[..] < name)
}

pub spec fn Tree.is_in(self, id: Int, folder: Int, name: [u8]) -> Bool {
  0 < id < @entries.size and @entries[id].parent == folder and @entries[id].name == name
}

fn Tree.child(self, folder: Id, name: [u8]) -> Id? {
  claim if result is some(id) { @is_in(id, folder, name) }
  claim every id in 1..@entries.size {
    if @is_in(id, folder, name) { result == id }
  }

  id = try @contents[folder].get(@position_in(folder, name))
  if @entries[id].name == name { id } else { none }
}

// Returns the entry's path from the top, such as a/b. The top is ".", and a folder above it has its
// absolute path.
pub fn Tree.path(self, id: Id) -> List<u8> {
  require id < @entries.size
  claim walks_to(@entries, @top, result, false) == :found(id)

  if id == @top { return ['.'] }
  if id == root { return ['/'] }

  var names = List<[u8]>(), at = id
  while at != @top and at != root {
    invariant at < @entries.size and (at == id) == names.is_empty() and at <= id
    invariant at == id or @entries[at].kind is :folder(_)
    invariant every name in names { is_name(name) }
    invariant walk(@entries, at, names.reversed(), false, 0) == :found(id)

    names.push(@entries[at].name)
    at = @entries[at].parent
  }

  spec below = names.reversed()
  prove below.size > 0 and walk(@entries, at, below, false, 0) == :found(id)
  prove every name in below { is_name(name) }
  if at != @top { names.push([]) }
  names.reverse()
  prove if at == @top {
    names == below and names[0].size > 0
  } else {
    names[1..] == below and names[0].size == 0
  }

  prove walk(@entries, at, names, false, 0) == :found(id)
  prove every name in names { not name.has('/') }
  proof splits_back(names)
  names.join("/")
}

proof fn splits_back(names: [[u8]]) {
  require names.size > 0, every name in names { not name.has('/') }
  claim names.join("/").parts('/') == names
  claim if names[0].size > 0 { names.join("/").size > 0 and names.join("/")[0] != '/' }
  claim if names[0].size == 0 and names.size > 1 {
    names.join("/").size > 0 and names.join("/")[0] == '/'
  }

  if names.size > 1 { splits_back(names[..names.size - 1]) }
}

// The path that's printed for an entry leads to that entry, if it's short enough for Linux to take.
pub proof fn path_names_entry(tree: Tree, id: Id) {
  require id < tree.entries.size
  claim if tree.path(id) returns path and path.size <= 4095 {
    if tree.look_up(tree.top, path) returns lookup { lookup == :found(id) }
  }
}

// Finds the entry that a path names for a program whose working folder is `start`. A link at the
// path's end isn't followed, unless a slash comes after it.
pub fn Tree.look_up(self, start: Id, path: [u8]) -> Lookup {
  claim result == @resolved(start, path, false)

  @resolve(start, path, false)
}

// Finds what a link finally leads to. Any other entry leads to itself.
pub fn Tree.follow(self, id: Id) -> Lookup {
  claim result == @followed(id)

  entry = @entries[id]
  if entry.kind is not :link(_) { return :found(id) }
  @index?.followed_links.get(id) else @resolve(entry.parent, entry.name, true)
}

fn Tree.resolve(self, start: Id, path: [u8], follows_last_link: Bool) -> Lookup {
  claim result == @resolved(start, path, follows_last_link)

  if path.is_empty() or path.size > max_path_bytes { return :missing }

  var at = if path[0] == '/' { root } else { start }, links = 0
  var pending = path.split('/').list().reversed()
  while pending.pop() is some(name) {
    invariant 0 <= links <= 40
    invariant walk(@entries, at, pending.reversed(), follows_last_link, links)
      == walks_to(@entries, start, path, follows_last_link)

    next = @step(at, name)
    :found(id) = next else return next
    if @entries[id].kind is :link(target) and (follows_last_link or not pending.is_empty()) {
      links += 1
      if links > max_links or target.is_empty() { return :missing }
      if target[0] == '/' { at = root }
      pending.append(target.split('/').list().reversed())
    } else {
      at = id
    }
  }

  :found(at)
}

// Looks up one part of a path. The part before or after a slash may be empty.
pub fn Tree.step(self, folder: Id, name: [u8]) -> Lookup {
  claim result == @stepped(folder, name)

  // A name is only said to be missing from a folder if all of its names were seen.
  claim if result is :missing and name.size <= 255 { not @entries[folder].may_hide_names() }

  is_listed = match @entries[folder].kind {
    :folder(is_listed) => is_listed
    :unexamined => return :unknown
    :file | :link(_) => return :missing
  }

  if name.is_empty() or name == ".".bytes { return :found(folder) }
  if name == "..".bytes { return :found(@entries[folder].parent) }
  if @child(folder, name) is some(id) { return :found(id) }
  if is_listed or name.size > max_name_bytes { :missing } else { :unknown }
}

// The rest is what the lookups are proved to do. It follows path_resolution(7), and it's given only
// the entries, so it doesn't rely on `contents` or `index`.
pub spec fn Tree.resolved(self, start: Id, path: [u8], follows_last_link: Bool) -> Lookup {
  resolved_in(@entries, start, path, follows_last_link)
}

pub spec fn Tree.followed(self, id: Id) -> Lookup { followed_in(@entries, id) }

pub spec fn Tree.stepped(self, folder: Id, name: [u8]) -> Lookup {
  claim if result is :found(id) { id < @entries.size }

  stepped_in(@entries, folder, name)
}

spec fn resolved_in(entries: [Entry], start: Id, path: [u8], follows_last_link: Bool) -> Lookup {
  if path.size > 4095 { :missing } else { walks_to(entries, start, path, follows_last_link) }
}

spec fn followed_in(entries: [Entry], id: Id) -> Lookup {
  entry = entries.get(id) else return :missing
  if entry.kind is :link(_) {
    resolved_in(entries, entry.parent, entry.name, true)
  } else {
    :found(id)
  }
}

spec fn walks_to(entries: [Entry], start: Id, path: [u8], follows_last_link: Bool) -> Lookup {
  if path.is_empty() { return :missing }
  walk(entries, if path[0] == '/' { root } else { start }, path.parts('/'), follows_last_link, 0)
}

spec fn walk(
  entries: [Entry],
  at: Id,
  parts: [[u8]],
  follows_last_link: Bool,
  links: Int,
) -> Lookup {
  decreases (max(41 - links, 0), parts.size)
  claim if result is :found(id) and (at < entries.size or parts.size > 0) { id < entries.size }

  if parts.is_empty() { return :found(at) }
  next = stepped_in(entries, at, parts[0])
  :found(id) = next else return next
  entry = entries.get(id) else return :missing
  if entry.kind is :link(target) and (follows_last_link or parts.size > 1) {
    if links >= 40 or target.is_empty() { return :missing }
    from = if target[0] == '/' { root } else { at }
    walk(entries, from, target.parts('/') + parts[1..], follows_last_link, links + 1)
  } else {
    walk(entries, id, parts[1..], follows_last_link, links)
  }
}

spec fn stepped_in(entries: [Entry], folder: Id, name: [u8]) -> Lookup {
  if folder >= entries.size { return :missing }
  if entries[folder].kind is :unexamined { return :unknown }
  :folder(is_listed) = entries[folder].kind else return :missing
  if name.is_empty() or name == ['.'] { return :found(folder) }
  if name == ['.', '.'] { return :found(entries[folder].parent) }
  if entries.find_where(entry => entry.parent == folder and entry.name == name) is some(at)
      and Id.of(at) is some(id) {
    return :found(id)
  }

  if is_listed or name.size > 255 { :missing } else { :unknown }
}
