// Changes names on the disk.
//
// Each entry is reached afresh from the top, through no link, so a folder that's been swapped for a
// link or moved away isn't entered. No rename replaces anything.
import io
import system { FsError, decode_file_name, raw_name_bytes }
import unix { FileControl }
import ./rename_log { Change, Name, PathBelow, RenameLog }

// Why each rename that failed did, by its entry's path.
pub type Failures = Map<List<u8>, FsError>

// Saves the log as a new file, and then makes its changes. It only fails before it has made any.
pub fn carry_out(top: io.Folder, log: RenameLog, log_path: Path) -> Failures {
  io.save_new_private(log_path, log.text())

  var failures = Failures()
  for change in reverse folders_first(log.changes) {
    rename(top, change.path, change.new_name) catch e { failures[change.path] = e.reason }
  }

  failures
}

// Returns the failures that can be known without making the changes.
pub fn foresee(top: io.Folder, changes: [Change]) -> Failures {
  var failures = Failures()
  for change in changes {
    check_rights(top, change.path) catch e { failures[change.path] = e.reason }
  }

  failures
}

fn check_rights(top: io.Folder, path: PathBelow) {
  top.with_parent(decode_file_name(path), (folder, name) => {
    answer = FileControl.check_write_access_in(folder.handle, raw_name_bytes(name), false)
    if answer is :failed(reason) { fail reason }
  })
}

// Sorts the changes so that each folder's comes just before those below it.
fn folders_first(changes: [Change]) -> List<Change> {
  changes.sorted_by(change => change.path.replace("/", [0]))
}

// It isn't synced, which would take minutes. The log serves whichever renames a power cut leaves.
fn rename(top: io.Folder, path: PathBelow, name: Name) {
  top.with_parent(decode_file_name(path), (folder, from) => {
    folder.rename_new(from, decode_file_name(name), durable: false)
  })
}
