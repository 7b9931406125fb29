// Tests renaming and undoing while they're killed, the disk fails or somebody changes the tree.
import file_details
import io
import server/scenarios { CommandResult, run_command, write_file }
import ./main { listing, run_during, with_files }

// Has names below misread folders, a clash, a link, and a folder outside with the same names in it.
fn with_small_campus(scene: fn()) {
  with_files([], () => {
    for path in [
      "t/a 1/b 1/c 1", "t/a 1/b 1/c_1", "t/a 1/-d", "t/e 1", "outside/b 1/c 1", "outside/b_1/c_1-2",
      "outside/-d",
    ] {
      write_file(path, path)
    }

    file_details.make_symlink("e 1", "t/f 1")
    io.sync_tree(".")
    scene()
  })
}

// Undoes the renames. If there's no log, then none may have been made.
fn expect_way_back(before: [Text]) {
  if io.exists("log") { expect run_command("--undo log t").exit_code == 0 }
  expect listing() == before
}

test "whatever kill, power cut or disk fault stops either run, undoing brings back every name"
    with scenarios {
  with_small_campus(() => {
    before = listing()
    simulate(() => {
      _ = run_command("--rename log t")
      _ = run_command("--undo log t")
    })

    expect_way_back(before)
  })
}

const most_operations = 120

// Interrupts renaming or undoing, at each of its file operations in turn.
fn interrupt_either_run(change: fn()) {
  command = each("--rename log t", "--undo log t")
  if command.starts_with("--undo") { expect run_command("--rename log t").exit_code == 1 }
  operation = each(1..=most_operations)
  result = run_during(command, operation, change)
  if operation == most_operations { expect result is none }  // So no operation was left out.
}

test "a kill at any point of either run leaves a way back" with scenarios {
  with_small_campus(() => {
    before = listing()
    interrupt_either_run(() => scenarios.kill())
    expect_way_back(before)
  })
}

// The texts of the files below t, whatever their names.
fn texts() -> List<Text> {
  listing().filter_map(line => "{try line.cut_text(": ").1}").sorted()
}

test "a student who takes names meanwhile loses no file, and nor does anybody else" with scenarios {
  with_small_campus(() => {
    before = texts()
    write_file("made", "")
    interrupt_either_run(() => {
      top = io.Folder.open_to_edit("t")
      for path in ["a 1", "a_1", "a 1/-d", "a 1/d", "a_1/-d", "a_1/d"] {
        top.save_new(path, "new {path}") catch _ { continue }
        io.append_lines("made", "new {path}\n")
      }
    })

    expect texts() == (before + io.read_text("made").lines().map(line => "{line}")).sorted()
  })
}

test "a folder that's swapped for a link meanwhile doesn't lead outside" with scenarios {
  with_small_campus(() => {
    outside = listing("outside")
    before = texts()
    interrupt_either_run(() => {
      folder: Path = if io.exists("t/a 1") { "t/a 1" } else { "t/a_1" }
      io.rename(folder, "t/moved")
      file_details.make_symlink("../outside", folder)
    })

    expect listing("outside") == outside and texts() == before
  })
}

test "two runs at once lose nothing, and their logs bring back every name" with scenarios {
  with_small_campus(() => {
    before = listing()
    other = each("log", "other")
    _ = run_during("--rename log t", each(1..=most_operations), () => {
      _ = run_command("--rename {other} t")
    })

    if io.exists("other") { _ = run_command("--undo other t") }
    expect_way_back(before)
  })
}

// Renames t, and makes the change as soon as the log has appeared.
fn rename_after(change: fn()) -> CommandResult {
  for operation in 1..=most_operations {
    result = run_during("--rename log t", operation, () => {
      if io.exists("log") { change() } else { scenarios.kill() }
    })

    if io.exists("log") { return result else break }
  }

  panic("a run saves its log before its last operation")
}

test "a rename that fails is kept with its reason, and the rest go on" with scenarios {
  with_files(["t/a 1", "t/b 1", "t/c 1"], () => {
    result = rename_after(() => {
      io.remove("t/a 1")
      write_file("t/b_1", "newcomer")
    })

    expect result == CommandResult {
      exit_code: 1,
      stdout: """
        kept "a 1": it has gone
        kept "b 1": its new name is taken
        renamed "c 1" to "c_1"
        1 renamed, 2 kept.

        """,
    }
  })
}

test "a name in a folder that wasn't listed in full is kept" with scenarios {
  with_files(["t/ann/a b", "t/ann/a_/{"d/".repeat(70)}file", "t/ann/a_b"], () => {
    expect run_during("--rename log t", 200, () => io.rename("t/ann", "t/anne")) == CommandResult {
      exit_code: 3,
      stdout: "kept \"ann/a b\": its folder wasn't listed in full\n0 renamed, 1 kept.\n",
      stderr: "misread: can't read \"ann\": it has changed since it was read\n",
    }
  })
}
