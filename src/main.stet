// misread [--skip NAME]... FOLDER
// misread --rename LOG [--skip NAME]... [--dry-run] FOLDER
// misread --undo LOG FOLDER
//
// Shows how careless scripts would misread the names in a tree, and what they would hit instead.
import cli
import io
import system
import unix { FileControl }
import ./effect { Rank }
import ./escape
import ./output { Output }
import ./plan
import ./receipt { Receipt }
import ./rename_log { RenameLog }
import ./renaming
import ./report { Report }
import ./scan { Scan }
import ./skipping { Skipped, Skips, is_skipped }
import ./tree { is_name }

claim never uses programs

// All that it can do to the disk is to save a new file, and to rename without replacing.
claim never uses files except [
  files.read,
  FileControl.check_write_access_in,
  io.Folder.open_to_edit,
  io.Folder.rename_new,
  io.save_new_private,
]

// A refusal comes before any rename.
claim before refuse(_, _) { io.Folder.rename_new never called }

// Nothing prints but these, so a name can't get past their quoting. Saving the log may say that
// it's waiting for another run, and knows only the log's own path.
claim never uses Stdout except [print, complain, refuse, cli.read, cli.report]

claim never uses Log except [print, complain, refuse, cli.read, cli.report, io.save_new_private]

// Shows how careless scripts would misread the names below FOLDER, and what they would hit instead.
// It changes nothing, unless it's given --rename or --undo.
data Options {
  folder: cli.File,
  skip: List<cli.AnyText>,  // skip each entry with exactly this name, and all that's in it
  at_least: Rank?,          // take only the findings of this rank or worse
  all: Bool,                // list all that each name hits, and not just the worst few
  rename: cli.File?,        // make the suggested renames, and list them in this new file
  dry_run: Bool,            // only say what --rename would do
  undo: cli.File?,          // give back the names that --rename listed in this file
}
  where skip.is_empty() or undo is none, "--skip can't be used with --undo",
    skip.all(name => is_name(name.text())),
    "--skip takes a name that has no slash, and isn't empty, . or ..",
    not all or rename is none, "--all is only for a survey",
    not dry_run or rename is not none, "--dry-run is only for --rename",
    undo is none or (rename is none and at_least is none and not all),
    "--undo takes no other option"

Options is cli.Cli {
  folder as "FOLDER",
  skip as "--skip NAME",
  at_least as "--at-least",
  rename as "--rename LOG",
  undo as "--undo LOG"
}

fn Options.lowest(self) -> Rank { @at_least else :harmless }

fn Options.skips(self) -> Skips {
  Set.of(@skip.map(name => system.raw_name_bytes(name.text())))
}

// A survey takes the last of an option that's repeated, but that's too loose for a change.
fn read_options() -> Options {
  if has_dash_after_skip() {
    fail cli.invalid("misread", "--skip needs a name. If it begins with a dash, write --skip=NAME")
  }

  options = cli.read<Options>("misread")
  if options.rename is none and options.undo is none { return options }
  cli.read<Options>("misread", reject_repeats: true)
}

// If a NAME is forgotten, as by an empty variable, the next option would be taken for it.
fn has_dash_after_skip() -> Bool {
  words = Env.args()
  for at in 1..words.size {
    if words[at - 1] == "--skip" and words[at].starts_with("-") { return true }
  }

  false
}

table Exit   | code: u8 {
  clean      | 0
  findings   | 1
  kept       | 1
  failed     | 2
  incomplete | 3
}

fn complain(path: [u8], reason: system.FsError) {
  io.print_error("misread: can't read {escape.quoted(path)}: {reason}")
}

fn complain_of_gaps(scanned: Scan) {
  for gap in scanned.outermost_gaps() { complain(scanned.tree.path(gap.entry), gap.reason) }
}

fn typed(file: cli.File) -> List<u8> { system.raw_name_bytes(file.text()) }

// Why a log can't be used.
type Refusal =
  | exists
  | inside_folder
  | unsaved(system.FsError)
  | unread(system.FsError)
  | damaged
  | for_another_folder(List<u8>)

fn refuse(log: [u8], refusal: Refusal) -> Exit {
  why = match refusal {
    :exists => "exists already"
    :inside_folder => "would be inside the folder"
    :unsaved(reason) => "can't be saved: {reason}"
    :unread(reason) => "can't be read: {reason}"
    :damaged => "is damaged, or wasn't made by --rename"
    :for_another_folder(path) => "was made for another folder, {escape.quoted(path)}"
  }

  io.print_error("misread: the log {escape.quoted(log)} {why}")
  :failed
}

// Returns whether all of it was printed.
fn print<T: Output>(lines: T) -> Bool {
  io.with_stdout(add => output.write(lines, add)) catch e {
    io.print_error("misread: {lines.loss_message()}: {e.reason}")
    return false
  }

  true
}

fn run_survey(options: Options) -> Exit {
  claim never uses files except [files.read]

  scanned = scan.read(options.folder.path())
  complain_of_gaps(scanned)
  skipped = Skipped(scanned.tree, options.skips())
  report = Report(scanned.tree, skipped, options.lowest(), is_short: not options.all)
  if not print(report) { return :failed }

  if not scanned.gaps.is_empty() {
    :incomplete
  } else if report.has_findings() {
    :findings
  } else {
    :clean
  }
}

fn new_log_refusal(log: Path, folder: Path) -> Refusal? {
  {
    if io.exists(log) { return :exists }
    if io.is_within(log, folder) { :inside_folder } else { none }
  } catch e {
    :unsaved(e.reason)
  }
}

fn run_rename(options: Options, log_file: cli.File) -> Exit {
  claim before io.Folder.rename_new(_, _, _, _, _) { io.save_new_private returned _ }
  claim before io.save_new_private(_, _, _) { io.is_within returned false }

  // No skipped entry is in the log, whose changes are the only renames that are tried.
  claim before renaming.carry_out(_, log, _) {
    any scan.read_open(_, _) returned scanned {
      every change in log.changes {
        any id in 0..scanned.tree.entries.size {
          change.path == scanned.tree.path(id) and not is_skipped(scanned.tree, options.skips(), id)
        }
      }
    }
  }

  top = io.Folder.open_to_edit(options.folder.path())
  top_path = scan.real_path(options.folder.path())
  if new_log_refusal(log_file.path(), options.folder.path()) is some(refusal) {
    return refuse(typed(log_file), refusal)
  }

  scanned = scan.read_open(top, top_path)
  complain_of_gaps(scanned)
  skipped = Skipped(scanned.tree, options.skips())
  steps = plan.steps(scanned.tree, skipped, options.lowest(), typed(options.folder))
  log = RenameLog { top: top_path, changes: plan.changes(scanned.tree, steps) }
  failures = if options.dry_run {
    renaming.foresee(top, log.changes)
  } else {
    renaming.carry_out(top, log, log_file.path()) catch e {
      return refuse(typed(log_file), :unsaved(e.reason))
    }
  }

  receipt = Receipt.of_renaming(scanned.tree, skipped, steps, failures, options.dry_run)
  if not print(receipt) { return :failed }
  if not scanned.gaps.is_empty() { :incomplete } else if receipt.kept > 0 { :kept } else { :clean }
}

fn run_undo(folder: cli.File, log_file: cli.File) -> Exit {
  claim never uses files except [files.read, io.Folder.open_to_edit, io.Folder.rename_new]
  claim before renaming.undo(_, changes) {
    any rename_log.parse(_) returned parsed {
      parsed is some(log)
        and log.changes == changes
        and any scan.real_path(_) returned path { log.top == path }
    }
  }

  top = io.Folder.open_to_edit(folder.path())
  text = io.read(log_file.path()) catch e { return refuse(typed(log_file), :unread(e.reason)) }
  log = rename_log.parse(text) else return refuse(typed(log_file), :damaged)
  if log.top != scan.real_path(folder.path()) {
    return refuse(typed(log_file), :for_another_folder(log.top))
  }

  receipt = Receipt.of_undoing(log.changes, renaming.undo(top, log.changes))
  if not print(receipt) { return :failed }
  if receipt.kept > 0 { :kept } else { :clean }
}

// Each command fails only if the folder can't be read at all.
fn run(options: Options) -> Exit {
  // A survey or a renaming only exits with 0 or 1 if the snapshot has nothing marked as unread.
  claim if options.undo is none and result.code < 2 {
    any scan.read_open(_, _) returned scanned {
      every entry in scanned.tree.entries[scanned.tree.top..] { not entry.may_hide_names() }
    }
  }

  claim if options.dry_run or (options.rename is none and options.undo is none) {
    io.Folder.rename_new never called and io.save_new_private never called
  }

  {
    if options.rename is some(log) { return run_rename(options, log) }
    if options.undo is some(log) { return run_undo(options.folder, log) }
    run_survey(options)
  } catch e {
    complain(typed(options.folder), e.reason)
    :failed
  }
}

fn main() -> u8 {
  options = read_options() catch e { return cli.report(e) }
  run(options).code
}
