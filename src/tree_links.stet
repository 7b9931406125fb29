// Works out which names the links in a tree depend on.
part of tree

// Maps each entry whose name some link needs to the first such link. `top_names` are the last names
// of paths that are known to lead to the top.
pub fn Tree.needed_names(self, top_names: [List<u8>]) -> Map<Id, Id> {
  claim every link in @top..@entries.size {
    every id: Id {
      if @needs(link, id) { result.has(id) }
    }
  }

  var links = Map<Id, Id>(), guesses = Guesses { top_names }
  for link in @top..@entries.size {
    spec before = links
    var needed = @needed_by(link)
    if @follow(link) is :unknown { _ = guesses.follow(self, link, 1, edit needed) }
    for at, id in needed {
      invariant every known: Id {
        if before.has(known) or needed[..at].has(known) { links.has(known) }
      }

      _ = links.get_or_insert(id, link)
    }
  }

  links
}

// Returns the entries whose names are looked up on the way from a working link to its target.
fn Tree.needed_by(self, link: Id) -> List<Id> {
  claim every id: Id {
    if @needs(link, id) { result.has(id) }
  }

  :link(target) = @entries[link].kind else return []
  if @follow(link) is not :found(_) { return [] }

  var at = if target.starts_with("/") { root } else { @entries[link].parent }
  var pending = target.split('/').list().reversed(), links = 1, needed = List<Id>()
  while pending.pop() is some(name) {
    invariant every id: Id {
      if @needs(link, id) {
        needed.has(id) or looks_up(@entries, at, pending.reversed(), links, id)
      }
    }

    :found(id) = @step(at, name) else panic("a working link leads somewhere")
    if is_name(name) { needed.push(id) }
    if @entries[id].kind is :link(onward) {
      links += 1
      if onward.starts_with("/") { at = root }
      pending.append(onward.split('/').list().reversed())
    } else {
      at = id
    }
  }

  needed
}

// A link that leads where the snapshot can't see may well work. It may also come back, as
// /home/students/ann does if /home is itself a link. Any later name of the top may be where it
// does, so it's followed on from all of them at once.
type Guesses {
  top_names: [List<u8>],
  ends: Map<(Id, Int), Places> = Map(),  // by link, and how many links deep it was met
}

// Where a path may have got to.
type Places { ids: Set<Id> = Set(), is_out_of_sight: Bool = false }

// Returns where the link may lead, and adds the names on the way there to `needed`. It leaves out
// those of any link that an earlier call has followed.
fn Guesses.follow(edit self, tree: Tree, link: Id, depth: Int, edit needed: List<Id>) -> Places {
  :link(target) = tree.entries[link].kind else panic("only a link is followed")
  var places = Places {}
  places.ids.add(if target.starts_with("/") { root } else { tree.entries[link].parent })
  for name in target.split('/') {
    var next = Places { is_out_of_sight: places.is_out_of_sight }
    for folder in places.ids {
      :found(id) = tree.step(folder, name) else {
        next.is_out_of_sight = true
        continue
      }

      if is_name(name) { needed.push(id) }
      if tree.entries[id].kind is not :link(_) {
        next.ids.add(id)
      } else if depth < max_links {
        key = (id, depth + 1)
        if not @ends.has(key) { @ends[key] = @follow(tree, id, depth + 1, edit needed) }
        next.ids.add_all(@ends[key].ids)
        if @ends[key].is_out_of_sight { next.is_out_of_sight = true }
      }
    }

    if next.is_out_of_sight and is_name(name) and @top_names.any(known => known == name) {
      next.ids.add(tree.top)
    }

    places = next
  }

  places
}

// Whether the link works, and Linux looks up the entry's name in following it.
pub spec fn Tree.needs(self, link: Id, id: Id) -> Bool {
  @entries.get(link) is some(entry)
    and entry.kind is :link(target)
    and @followed(link) is :found(_)
    and target.size > 0
    and looks_up(
      @entries,
      if target[0] == '/' { root } else { entry.parent },
      target.parts('/'),
      1,
      id,
    )
}

// Whether `walk` reaches the wanted entry by its name, and not by `.` or `..`.
spec fn looks_up(entries: [Entry], at: Id, parts: [[u8]], links: Int, wanted: Id) -> Bool {
  decreases (max(41 - links, 0), parts.size)

  if parts.is_empty() { return false }
  :found(id) = stepped_in(entries, at, parts[0]) else return false
  entry = entries.get(id) else return false
  if id == wanted and parts[0].size > 0 and parts[0] != ['.'] and parts[0] != ['.', '.'] {
    return true
  }

  :link(target) = entry.kind else return looks_up(entries, id, parts[1..], links, wanted)
  if links >= 40 or target.is_empty() { return false }
  from = if target[0] == '/' { root } else { at }
  looks_up(entries, from, target.parts('/') + parts[1..], links + 1, wanted)
}

// Whether `after` has the same entries in the same folders, and differs at most in their names.
pub spec fn is_renamed(tree: Tree, after: Tree) -> Bool {
  after.entries.size == tree.entries.size and every id, entry in after.entries {
    entry.parent == tree.entries[id].parent
      and entry.kind == tree.entries[id].kind
      and (entry.name == tree.entries[id].name or entry.name.size <= 255)
  }
}

// A working link leads to the same entry as long as the names that it needs stay.
pub proof fn link_survives(tree: Tree, after: Tree, link: Id) {
  require is_renamed(tree, after), link < tree.entries.size
  require every id in 0..tree.entries.size {
    if tree.needs(link, id) { after.entries[id].name == tree.entries[id].name }
  }

  claim if tree.followed(link) is :found(end) { after.followed(link) == :found(end) }

  entry = tree.entries[link]
  if entry.kind is :link(target) and tree.followed(link) is :found(_) {
    follows_target(tree, link)
    walk_survives(
      tree,
      after,
      if target[0] == '/' { root } else { entry.parent },
      target.parts('/'),
      1,
    )
  }
}

proof fn follows_target(tree: Tree, link: Id) {
  require link < tree.entries.size
  claim if tree.entries[link].kind is :link(target) {
    tree.followed(link)
      == if target.is_empty() or tree.entries[link].name.size > 4095 {
        :missing
      } else {
        walk(
          tree.entries,
          if target[0] == '/' { root } else { tree.entries[link].parent },
          target.parts('/'),
          true,
          1,
        )
      }
  }

  if link > 0 { steps_to(tree, link) }
}

proof fn steps_to(tree: Tree, id: Id) {
  require 0 < id < tree.entries.size
  claim stepped_in(tree.entries, tree.entries[id].parent, tree.entries[id].name) == :found(id)
}

proof fn walk_survives(tree: Tree, after: Tree, at: Id, parts: [[u8]], links: Int) {
  require is_renamed(tree, after), walk(tree.entries, at, parts, true, links) is :found(_)
  require every id in 0..tree.entries.size {
    if looks_up(tree.entries, at, parts, links, id) {
      after.entries[id].name == tree.entries[id].name
    }
  }

  decreases (max(41 - links, 0), parts.size)
  claim walk(after.entries, at, parts, true, links) == walk(tree.entries, at, parts, true, links)

  if parts.size > 0 and stepped_in(tree.entries, at, parts[0]) is :found(id) {
    if id > 0 { steps_to(after, id) }
    prove stepped_in(after.entries, at, parts[0]) == :found(id)
    if tree.entries[id].kind is :link(target) {
      from = if target[0] == '/' { root } else { at }
      walk_survives(tree, after, from, target.parts('/') + parts[1..], links + 1)
    } else {
      walk_survives(tree, after, id, parts[1..], links)
    }
  }
}
