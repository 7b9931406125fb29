// Changes names on the disk.
//
// Each entry is reached afresh from the top, through no link, so a folder that's been swapped for a
// link or moved away isn't entered. No rename replaces anything.
import io
import system { FsError, decode_file_name, raw_name_bytes }
import unix { FileControl }
import ./rename_log { Change, Name, PathBelow, RenameLog }

// A path of this many bytes can be opened in one call, even once its bytes are escaped as text.
const stretch_bytes = 1000

// Why each rename that failed did, by its entry's path.
pub type Failures = Map<List<u8>, FsError>

// Saves the log as a new file, and then makes its changes. It only fails before it has made any.
pub fn carry_out(top: io.Folder, log: RenameLog, log_path: Path) -> Failures {
  claim before io.Folder.rename_new(_, _, _, _, _) {
    any io.save_new_private(path, saved, _) returned _ {
      identical(path, log_path) and saved == log.text().bytes
    }
  }

  claim before rename(_, path, new_name) {
    any change in log.changes { change.path == path and change.new_name == new_name }
  }

  claim if fails { io.Folder.rename_new never called }

  io.save_new_private(log_path, log.text())

  var failures = Failures()
  for at in reverse folders_first(log.changes) {
    change = log.changes[at]
    rename(top, change.path, change.new_name) catch e { failures[change.path] = e.reason }
  }

  failures
}

// Returns the failures that can be known without making the changes.
pub fn foresee(top: io.Folder, changes: [Change]) -> Failures {
  var failures = Failures()
  for change in changes {
    check_rights(top, change.path) catch e { failures[change.path] = e.reason }
  }

  failures
}

fn check_rights(top: io.Folder, path: PathBelow) {
  with_parent(top, path, (folder, name) => {
    answer = FileControl.check_write_access_in(folder.handle, raw_name_bytes(name), false)
    if answer is :failed(reason) { fail reason }
  })
}

// Returns the changes' positions, in an order that has each folder just before what's below it.
fn folders_first(changes: [Change]) -> List<Size> {
  keys = changes.map(change => change.path.replace("/", [0]))
  List.filled_by(keys.size, at => Size(at)).sorted_by(at => keys[at][..])
}

// Calls `f` with the entry's folder and name. A long path is opened a stretch at a time, since std
// would go a name at a time, and take minutes over a few thousand nested folders.
fn with_parent<T: Owned>(
  top: io.Folder,
  path: [u8],
  f: fn(io.Folder, Str) -> T fails FsError | io.Error,
) -> T {
  var reached: io.Folder? = none, rest = path
  while rest.size > stretch_bytes and rest[..stretch_bytes].find_last('/') is some(end) {
    stretch = decode_file_name(rest[..end])
    reached = if reached is some(folder) {
      folder.subfolder(stretch)
    } else {
      top.subfolder(stretch)
    }

    rest = rest[end + 1..]
  }

  last = decode_file_name(rest)
  if reached is some(folder) { folder.with_parent(last, f) } else { top.with_parent(last, f) }
}

fn rename(top: io.Folder, path: PathBelow, new_name: Name) {
  with_parent(top, path, (folder, name) => { rename_in(folder, name, decode_file_name(new_name)) })
}

// It isn't synced, which would take minutes. The log serves whichever renames a power cut leaves.
fn rename_in(folder: io.Folder, from: Str, to: Str) { folder.rename_new(from, to, durable: false) }

// What came of undoing a change.
pub type Undoing = restored | had_old_name | has_both_names | has_neither_name | failed(FsError)

// An entry's path in the log, and the paths at which it may be now, the likelier first.
data Whereabouts { logged: PathBelow, paths: List<PathBelow> }

// Gives back the old names, and returns what came of each change.
pub fn undo(top: io.Folder, changes: [Change]) -> List<Undoing> {
  var undoings = List.filled(changes.size, Undoing.has_neither_name)
  var above = List<Whereabouts>()
  for at in folders_first(changes) {
    Change { path, new_name } = changes[at]
    while above.last() is some(folder) and not is_below(path, folder.logged) { _ = above.pop() }

    var paths = List<PathBelow>()
    for old_path in possible_paths(above, path) {
      undoings[at] = restore(top, old_path, new_name)
      paths = match undoings[at] {
        :restored | :had_old_name => [old_path]
        // Either name may be the newcomer, since the log doesn't say if the rename was made.
        :has_both_names | :failed(_) => [with_name(old_path, new_name), old_path]
        :has_neither_name => continue
      }

      break
    }

    above.push(Whereabouts { logged: path, paths })
  }

  undoings
}

fn is_below(path: [u8], folder: [u8]) -> Bool { path.strip_prefix(folder) is some(['/', ..]) }

fn with_name(path: PathBelow, name: Name) -> PathBelow {
  path[..(path.find_last('/') else -1) + 1] + name
}

// Where an entry would be under its old name, given where the logged folders above it are.
fn possible_paths(above: [Whereabouts], logged: PathBelow) -> List<PathBelow> {
  folder = above.last() else return [logged]
  folder.paths.map(path => PathBelow(path + logged[folder.logged.size..]))
}

fn restore(top: io.Folder, old_path: PathBelow, new_name: Name) -> Undoing {
  from = decode_file_name(new_name)
  with_parent(top, old_path, (folder, to) => {
    match (folder.exists(to), folder.exists(from)) {
      (true, false) => Undoing.had_old_name
      (true, true) => :has_both_names
      (false, false) => :has_neither_name
      (false, true) => {
        rename_in(folder, from, to)
        :restored
      }
    }
  }) catch e {
    match e.reason {
      :exists => :has_both_names
      :missing | :not_folder | :link => :has_neither_name
      else => :failed(e.reason)
    }
  }
}
