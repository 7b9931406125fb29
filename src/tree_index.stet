// Speeds up lookups in a tree that's complete. A tree with no index gives the same answers.
part of tree

type Index {
  // Where each link leads. One can take 80,000 steps, and every wildcard in its folder may hit it.
  followed_links: Map<Id, Lookup>,
  // Each name's hash and entry, sorted. It spares `*/notes` a search of every folder that `*`
  // matches. Only a folder's name can put a wildcard before a slash, so most trees go without.
  by_hash: List<(u32, Id)>?,
}

// Indexes the tree, once all its entries have been added.
pub fn Tree.finish(edit self) {
  claim @is_finished() and @entries == old @entries and @top == old @top

  var followed_links = Map<Id, Lookup>()
  for id, entry in @entries {
    if entry.kind is :link(_) { followed_links[id] = @follow(id) }
  }

  has_wild_folder =
    @entries.any(entry => entry.kind is :folder(_) and may_have_wildcard(entry.name))
  @index = Index { followed_links, by_hash: if has_wild_folder { @sorted_hashes() } else { none } }
}

pub spec fn Tree.is_finished(self) -> Bool { @index is not none }

fn Tree.sorted_hashes(self) -> List<(u32, Id)> {
  var by_hash = List.filled_by(@entries.size, id => (fnv.hash_32(@entries[id].name), Id(id)))
  by_hash.sort_by_int(pair => Int(pair.0))
  by_hash
}

// Returns the folders that may have this name in them, which are all that do and seldom any other.
// It's none unless they're known, and fewer than `limit`.
pub fn Tree.folders_with(self, name: [u8], limit: Size) -> List<Id>? {
  by_hash = try @index?.by_hash
  hash = fnv.hash_32(name)
  later = by_hash[by_hash.partition_point(pair => pair.0 < hash)..]
  count = later.first_items(limit).partition_point(pair => pair.0 == hash)
  if count < limit { later[..count].map(pair => @entries[pair.1].parent) } else { none }
}
