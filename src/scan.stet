// Reads a tree from the disk. It only lists folders and examines names, and follows no link.
import file_details
import file_trees { WalkEntry }
import io
import system { FsError }
import ./tree { Id, Kind, Tree }

// An entry that couldn't be examined, or a folder that couldn't be listed in full.
pub data Gap { entry: Id, reason: FsError }

pub type Scan {
  pub readonly tree: Tree,
  pub readonly gaps: List<Gap> = [],
  trail: List<Id>,  // the entry that the walk saw last, after the folders from the top down to it
  unfinished: Set<Id> = Set(),  // the folders that it has entered, and neither left nor failed on
}
  // Whatever wasn't read in full has a gap.
  claim every id in @tree.top..@tree.entries.size {
    if @tree.entries[id].may_hide_names() {
      any gap in @gaps { gap.entry == id }
    }
  }

pub fn read(top: Path) -> Scan { read_open(io.Folder.open_to_read(top), real_path(top)) }

pub fn real_path(top: Path) -> List<u8> { system.raw_name_bytes(io.real_path(top)) }

// Reads the folder that's open, even if its path leads somewhere else by now.
pub fn read_open(folder: io.Folder, top_path: [u8]) -> Scan {
  claim if succeeds { result.tree.is_finished() }

  tree = Tree.new(top_path, file_details.metadata_of(folder).user)
  var scan = Scan { trail: [tree.top], tree }
  file_trees.walk_in(folder, entry => {
    match entry.event {
      // A name that's removed and made again while its folder is read may be listed twice.
      :found(_) if scan.already_added(entry) is not none => return :skip
      :found(kind) => scan.add_found(entry, kind) catch e { scan.add_gap(entry, e.reason) }
      :failed(reason) => scan.add_gap(entry, reason)
      :leaving(_) => if scan.already_added(entry) is some(id) { scan.unfinished.swap_remove(id) }
    }

    :enter
  })

  // The walk says nothing when it gives up on a folder that has moved, or on those inside it.
  for id in scan.unfinished.keys().sorted() { scan.add_gap_at(id, :changed) }
  scan.tree.finish()
  scan
}

fn Scan.add_found(edit self, entry: WalkEntry, listed_as: system.FileKind) {
  // Only a file can have gone by now, since a folder's metadata is from when it was found.
  metadata = file_trees.metadata_of(entry) else return
  kind: Kind = match metadata.kind {
    :folder if listed_as == :folder => :folder(true)
    :folder => fail file_trees.error_at(entry, :changed)  // The walk won't enter it.
    :link => :link(file_trees.link_target_of(entry))
    :file | :pipe | :socket | :char_device | :block_device | :unknown => :file
  }

  @add(entry, kind, metadata.user)
}

// The walk reports a folder that it can't list after it has found it, but one that it can't even
// examine only once.
fn Scan.add_gap(edit self, entry: WalkEntry, reason: FsError) {
  if @already_added(entry) is some(id) {
    @add_gap_at(id, reason)
  } else {
    @gaps.push(Gap { entry: @tree.entries.size, reason })
    @add(entry, :unexamined, none)
  }
}

fn Scan.add_gap_at(edit self, id: Id, reason: FsError) {
  @unfinished.swap_remove(id)
  if @tree.entries[id].kind is :folder(_) { @tree.mark_unlisted(id) }
  @gaps.push(Gap { entry: id, reason })
}

// Leaves out a folder that was only given up with the one that it's in, as thousands may be.
pub fn Scan.outermost_gaps(self) -> List<Gap> {
  @gaps.filter(gap => {
    parent = @tree.entries[gap.entry].parent
    not (gap.reason is :changed and parent > @tree.top and @tree.entries[parent].may_hide_names())
  })
}

// The walk visits a folder's names in order, so only the latest can come again.
fn Scan.already_added(self, entry: WalkEntry) -> Id? {
  id = try @trail.get(entry.depth)
  if id == @tree.top or @tree.entries[id].name == entry.name { id } else { none }
}

fn Scan.add(edit self, entry: WalkEntry, take kind: Kind, owner: Int?) {
  proved require kind is :file | :folder(true) | :link(_)
    or any gap in @gaps { gap.entry == @tree.entries.size }

  if kind is :folder(_) { @unfinished.add(@tree.entries.size) }

  // allow(slow-guard): It only reads the one name, and searches its folder by halves.
  id = @tree.add(@trail[entry.depth - 1], entry.name, kind, owner)
  @trail.truncate(entry.depth)
  @trail.push(id)
}
