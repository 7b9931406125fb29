import system { FakeDisk }
import unix

fn disk_with(paths: [Str]) -> FakeDisk {
  var disk = FakeDisk.new()
  for path in paths { disk.files[path] = [] }
  disk
}

with Fs, Disk, FileInfo, FileControl = disk_with(["t/a/x", "t/b/y", "t/c/d/e", "t/c/z", "t/f"])

fn Scan.listing(self) -> List<Text> {
  var lines = List<Text>()
  for id in @tree.top + 1..@tree.entries.size {
    lines.push(
      @tree.path(id).utf8_lossy() + match @tree.entries[id].kind {
        :file => ""
        :folder(true) => "/"
        :folder(false) => "/?"
        :link(target) => " -> {target.utf8_lossy()}"
        :unexamined => "?"
      }
    )
  }

  lines
}

test "every entry is read, with its owner, and no link is followed" {
  file_details.make_symlink("a", "t/link")
  file_details.chown("t/f", 1002, none)
  scan = read("t")
  expect scan.listing()
    == ["a/", "a/x", "b/", "b/y", "c/", "c/d/", "c/d/e", "c/z", "f", "link -> a"]
  expect scan.gaps.is_empty()
  expect scan.tree.look_up(scan.tree.top, "/here/t/f") is :found(id)
    and scan.tree.entries[id].owner == 1002
}

test "what can't be listed or examined is a gap, and the rest is still read" {
  file_details.chmod("t/b", 0)
  file_details.chmod("t/c", 0o400)
  scan = read("t")
  expect scan.listing() == ["a/", "a/x", "b/?", "c/", "c/d?", "c/z?", "f"]
  expect scan.gaps.map(gap => scan.tree.path(gap.entry).utf8_lossy()) == ["b", "c/d", "c/z"]
}

test "whichever call fails, no entry is made up, and none is left out without a gap" {
  whole: List<Text> = ["a", "a/x", "b", "b/y", "c", "c/d", "c/d/e", "c/z", "f"]
  Fs.failing_calls = [each(0..50)]
  scan = read("t") catch _ { return }
  found = scan.listing().map(line => line.replace("?", "")).map(line => "{line.trim_suffix("/")}")
  expect found.all(path => whole.has(path))
  expect found == whole or not scan.gaps.is_empty()
  for path in whole { expect scan.tree.look_up(scan.tree.top, path) != :missing }
}

test "a name that's listed twice is one entry" {
  listed = unix.Entry { name: "b".bytes, kind: :folder }
  FileInfo.read_folder.answer_next(:ok([listed, listed]))
  expect read("t").listing() == ["b/", "b/y"]
}
