// Puts into words what became of each name.
import io
import system { FsError }
import ./escape { quoted }
import ./output { Line, Output, skipped_line }
import ./plan { Obstacle, Step }
import ./rename_log { Change }
import ./renaming { Failures, Undoing }
import ./skipping { Skipped }
import ./tree { Tree }

pub type Receipt {
  lines: List<Line> = [],
  changed: Int = 0,  // how many names were renamed or restored
  pub readonly kept: Int = 0,
}

pub fn Receipt.of_renaming(
  tree: Tree,
  skipped: Skipped,
  steps: [Step],
  failures: Failures,
  is_dry_run: Bool,
) -> Receipt {
  var receipt = Receipt {}
  for step in steps {
    path = tree.path(step.entry)
    if step.obstacle is some(obstacle) {
      receipt.add_kept(path, obstacle_text(tree, obstacle))
    } else if failures.get(path) is some(reason) {
      receipt.add_kept(path, failure_text(reason))
    } else {
      receipt.add_changed("renamed {quoted(path)} to {quoted(step.new_name)}")
    }
  }

  receipt.add_totals("renamed")
  if skipped.count(tree) is some(count) { receipt.lines.push(skipped_line(count)) }
  if is_dry_run { receipt.lines.push("Dry run: nothing was changed.") }
  receipt
}

pub fn Receipt.of_undoing(changes: [Change], undoings: [Undoing]) -> Receipt {
  var receipt = Receipt {}
  for at, change in changes {
    match undoings[at] {
      :restored => receipt.add_changed("restored {quoted(change.path)}")
      :had_old_name => {}
      :has_both_names => receipt.add_kept(change.path, "its old name is taken")
      :has_neither_name =>
        receipt.add_kept(change.path, "neither its old name nor its new one exists")
      :failed(reason) => receipt.add_kept(change.path, failure_text(reason))
    }
  }

  receipt.add_totals("restored")
  receipt
}

fn obstacle_text(tree: Tree, obstacle: Obstacle) -> Text {
  match obstacle {
    :link(link) => "the link {quoted(tree.path(link))} needs it"
    :unlisted => "its folder wasn't listed in full"
  }
}

fn failure_text(reason: FsError) -> Text {
  match reason {
    :exists => "its new name is taken"
    :missing | :not_folder => "it has gone"
    :link => "a folder above it is now a link"
    else => "it can't be renamed: {reason}"
  }
}

fn Receipt.add_changed(edit self, take line: Line) {
  @lines.push(line)
  @changed += 1
}

fn Receipt.add_kept(edit self, path: [u8], reason: Str) {
  // allow(slow-guard): It only reads the one line.
  @lines.push("kept {quoted(path)}: {reason}")
  @kept += 1
}

fn Receipt.add_totals(edit self, verb: Str) {
  // allow(slow-guard): It only reads the one line.
  @lines.push("{@changed.with_commas()} {verb}, {@kept.with_commas()} kept.")
}

pub Receipt is Output {
  fn each_line(self, handle: fn(Line) fails io.Error) {
    for line in @lines { handle(line) }
  }

  fn loss_message(self) -> Str { "the run is over, but its output is incomplete" }
}
