// misread FOLDER
//
// Shows how careless scripts would misread the names in a tree, and what they would hit instead.
import cli
import io
import system
import ./effect { Rank }
import ./escape
import ./report { Report }
import ./scan

claim never uses programs
claim never uses files except [files.read]

// Nothing prints but these, so a name can't get past their quoting.
claim never uses Stdout except [print_report, complain, cli.read, cli.report]
claim never uses Log except [print_report, complain, cli.read, cli.report]

// Shows how careless scripts would misread the names below FOLDER, and what they would hit instead.
// It changes nothing.
data Options {
  folder: cli.File,
  at_least: Rank = :harmless,  // list only the findings of this rank or worse
  all: Bool,                   // list all that each name hits, and not just the worst few
}

Options is cli.Cli { folder as "FOLDER", at_least as "--at-least" }

table Exit   | code: u8 {
  clean      | 0
  findings   | 1
  failed     | 2
  incomplete | 3
}

fn complain(path: [u8], reason: system.FsError) {
  io.print_error("misread: can't read {escape.quoted(path)}: {reason}")
}

// Returns whether all of it was printed.
fn print_report(report: Report) -> Bool {
  io.with_stdout(add => report.write(add)) catch e {
    io.print_error("misread: the report is incomplete: {e.reason}")
    return false
  }

  true
}

fn run(options: Options) -> Exit {
  // It only exits with 0 or 1 if the snapshot has nothing marked as unread.
  claim if result.code < 2 {
    any scan.read(_) returned scanned {
      every entry in scanned.tree.entries[scanned.tree.top..] { not entry.may_hide_names() }
    }
  }

  scanned = scan.read(options.folder.path()) catch e {
    complain(system.raw_name_bytes(options.folder.text()), e.reason)
    return :failed
  }

  for gap in scanned.outermost_gaps() { complain(scanned.tree.path(gap.entry), gap.reason) }
  report = Report(scanned.tree, options.at_least, is_short: not options.all)
  if not print_report(report) { return :failed }

  if not scanned.gaps.is_empty() {
    :incomplete
  } else if report.has_findings() {
    :findings
  } else {
    :clean
  }
}

fn main() -> u8 {
  options = cli.read<Options>("misread") catch e { return cli.report(e) }
  run(options).code
}
