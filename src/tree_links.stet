// Works out which names the links in a tree depend on.
part of tree

// Maps each entry whose name some link needs to the first such link. `top_names` are the last names
// of paths that are known to lead to the top.
pub fn Tree.needed_names(self, top_names: [List<u8>]) -> Map<Id, Id> {
  var links = Map<Id, Id>()
  for link in @top..@entries.size {
    for id in @needed_by(link, top_names) { _ = links.get_or_insert(id, link) }
  }

  links
}

// Returns the entries whose names are looked up on the way from a link to its target.
//
// A link that leads where the snapshot can't see may well work. It may also come back, as
// /home/students/ann does if /home is itself a link, so it's picked up again at a name of the top.
fn Tree.needed_by(self, link: Id, top_names: [List<u8>]) -> List<Id> {
  :link(target) = @entries[link].kind else return []
  if @follow(link) is :missing { return [] }

  var at: Lookup = :found(if target.starts_with("/") { root } else { @entries[link].parent })
  var pending = target.split('/').list().reversed(), links = 1, needed = List<Id>()
  while pending.pop() is some(name) {
    next = if at is :found(folder) { @step(folder, name) } else { at }
    :found(id) = next else {
      at = if top_names.any(known => known == name) { :found(@top) } else { :unknown }
      continue
    }

    if is_name(name) { needed.push(id) }
    if @entries[id].kind is :link(onward) {
      links += 1
      if links > max_links { break }
      if onward.starts_with("/") { at = :found(root) }
      pending.append(onward.split('/').list().reversed())
    } else {
      at = next
    }
  }

  needed
}
