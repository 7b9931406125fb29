// misread FOLDER
//
// Shows how careless scripts would misread the names in a tree, and what they would hit instead.
import cli
import io
import system
import ./escape
import ./scan
import ./tree { Tree }

claim never uses programs
claim never uses files except [files.read]

// Shows how careless scripts would misread the names below FOLDER, and what they would hit instead.
// It changes nothing.
data Options { folder: cli.File }

Options is cli.Cli { folder as "FOLDER" }

table Exit   | code: u8 {
  clean      | 0
  failed     | 2
  incomplete | 3
}

fn complain(path: [u8], reason: system.FsError) {
  io.print_error("misread: can't read {escape.quoted(path)}: {reason}")
}

fn print_report(tree: Tree) {
  names = tree.entries.size - tree.top - 1
  io.with_stdout(add => add("{names.with_noun("name", "names")} surveyed.\n"))
}

fn run(options: Options) -> Exit {
  scanned = scan.read(options.folder.path()) catch e {
    complain(system.raw_name_bytes(options.folder.text()), e.reason)
    return :failed
  }

  for gap in scanned.gaps { complain(scanned.tree.path(gap.entry), gap.reason) }
  print_report(scanned.tree) catch e {
    io.print_error("misread: the report is incomplete: {e.reason}")
    return :failed
  }

  if scanned.gaps.is_empty() { :clean } else { :incomplete }
}

fn main() -> u8 {
  options = cli.read<Options>("misread") catch e { return cli.report(e) }
  run(options).code
}
