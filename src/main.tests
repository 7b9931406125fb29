// These tests run the real main on a simulated machine.
import file_details
import sim
import server/scenarios { CommandResult, main_host, run_command, start_command, write_file }

// Runs a test's commands on a machine that has these empty files.
fn with_files(paths: [Str], scene: fn()) {
  scenarios.run(main, autostart: false, files: paths.map(path => (path, "".bytes)), scene)
}

test "a tree of safe names has no finding, and exits with 0" with scenarios {
  with_files(["t/ann/notes.txt"], () => {
    expect run_command("t") == CommandResult { stdout: "2 names surveyed, none misread.\n" }
  })
}

test "a name that would hit another student's folder ranks as folder" with scenarios {
  with_files(["t/ann/notes for bob", "t/bob/thesis"], () => {
    summary = "4 names surveyed, 1 misread: 1 folder.\n"
    expect run_command("t") == CommandResult {
      exit_code: 1,
      stdout: """
        [folder] "ann/notes for bob"
          rename to "notes_for_bob"
          split, unquoted, xargs, eval: from the top, "./ann/notes for bob" becomes "./ann/notes" "for" "bob"
            "bob" hits the whole folder "bob" of user 0
          split, unquoted, xargs, eval: in its folder, "notes for bob" becomes "notes" "for" "bob"
            no other entry is hit

        {summary}
        """,
    }
  })
}

test "only the findings that are listed set the exit code" with scenarios {
  with_files(["t/-rf"], () => {
    expect run_command("t --at-least option").exit_code == 1
    expect run_command("t --at-least other")
      == CommandResult { stdout: "1 name surveyed, 1 misread: 1 option.\n" }
  })
}

test "a wrong argument isn't printed raw" with scenarios {
  with_files([], () => {
    result = run_command(each("t 'a\u{1b}b'", "t '--a\u{1b}b'", "t --at-least 'a\u{1b}b'"))
    expect result.exit_code == 2 and not result.stderr.contains("\u{1b}")
  })
}

test "a FOLDER that can't be surveyed at all exits with 2" with scenarios {
  with_files(["file"], () => {
    expect run_command("'gone\u{1b}'") == CommandResult {
      exit_code: 2,
      stderr: "misread: can't read \"gone\\x1b\": no such file or folder\n",
    }

    expect run_command("file").exit_code == 2
    expect run_command("").exit_code == 2
  })
}

test "a part that can't be read makes the survey incomplete" with scenarios {
  with_files(["t/locked/a", "t/open"], () => {
    main_host().edit_disk(disk => { disk.denied = ["t/locked"] })
    expect run_command("t") == CommandResult {
      exit_code: 3,
      stdout: "2 names surveyed, none misread.\n",
      stderr: "misread: can't read \"locked\": access is denied\n",
    }
  })
}

test "a reader that goes away ends the tool with 141" with scenarios {
  with_files(["t/a"], () => {
    process = start_command("t")
    process.close_output()
    expect process.wait_for_exit(1m) == 141
  })
}

test "a misread folder that can't be listed ranks as it does when it can" with scenarios {
  with_files(["t/ann/x /etc"], () => {
    expect run_command("t --at-least own").stdout.starts_with(`[unchecked] "ann/x "`)

    main_host().edit_disk(disk => { disk.denied = ["t/ann/x "] })
    expect run_command("t --at-least own") == CommandResult {
      exit_code: 3,
      stdout: """
        [unchecked] "ann/x "
          rename to "x"
          any paths below "ann/x " are misread too, and weren't all read, so they may hit anything
          split, unquoted, read, xargs, eval: in its folder, "x " becomes "x"
            no other entry is hit

        2 names surveyed, 1 misread: 1 unchecked.

        """,
      stderr: "misread: can't read \"ann/x \": access is denied\n",
    }
  })
}

test "a hit on a folder that can't be examined still ranks as one" with scenarios {
  with_files(["t/ann/old/a", "t/ann/old notes"], () => {
    file_details.chmod("t/ann", 0o400)
    result = run_command("t --at-least folder")
    expect result.exit_code == 3 and result.stdout.starts_with(`[folder] "ann/old notes"`)
    expect result.stdout.contains(`"old" hits the possible folder "ann/old"`)
  })
}

test "a name isn't printed raw when it can't be read" with scenarios {
  with_files(["t/a\n\u{1b}[2J\u{202e}/b"], () => {
    main_host().edit_disk(disk => { disk.denied = ["t/a\n\u{1b}[2J\u{202e}"] })
    expect run_command("t").stderr
      == `misread: can't read "a\n\x1b[2J\xe2\x80\xae": access is denied` + "\n"
  })
}

// The walk closes ann while it's this far down, and has to find it again for its last name.
fn with_deep_folder(scene: fn()) {
  with_files(["t/ann/{"d/".repeat(70)}file", "t/ann/z *"], scene)
}

// Makes the change just before that file operation of the command. Returns none if it has fewer.
fn run_during(command: Str, operation: Int, change: fn()) -> CommandResult? {
  (result, changed) =
    sim.pause_at_file_operation(operation, 1m, () => run_command(command), _ => change())
  if changed is none { none } else { result }
}

test "a folder that's renamed while it's read isn't taken to be read in full" with scenarios {
  with_deep_folder(() => {
    expect run_during("t", 200, () => io.rename("t/ann", "t/anne")) == CommandResult {
      exit_code: 3,
      stdout: "72 names surveyed, none misread.\n",
      stderr: "misread: can't read \"ann\": it has changed since it was read\n",
    }
  })
}

test "whenever a folder changes, it's read in full, reported or not seen at all" with scenarios {
  operation = each(1, 4, 8, 12, 16, 20, 50, 100, 200, 300, 400, 450, 500, 1000)
  (from, to): (Path, Path) = each(
    ("t/ann", "t/anne"),
    ("t/ann/d", "t/ann/c"),
    ("t/ann/d", "t/d"),
    ("t/ann/d/d/d", "t/ann/d/c"),
  )
  with_deep_folder(() => {
    result = run_during("t", operation, () => io.rename(from, to))
    if operation == 1000 { expect result is none }  // So the choices span the whole survey.
    if result is some(survey) {
      expect survey.stdout.contains(`/z *"`)
        or (survey.exit_code == 3 and survey.stderr.contains(`"ann"`))
        or survey.stdout == "0 names surveyed, none misread.\n"
    }
  })
}

test "a replacement that may be taken comes with a warning" with scenarios {
  with_files(["t/ann/a b", "t/ann/a_/{"d/".repeat(70)}file", "t/ann/a_b"], () => {
    expect run_during("t", 200, () => io.rename("t/ann", "t/anne")) is some(survey)
      and survey.stdout.contains("rename to \"a_b\"\n  that name may be taken")
  })
}

const lab_findings = """
  [unchecked] "bob/Lab "
    rename to "Lab"
    split, unquoted, xargs, eval: from the top, "./bob/Lab /wk 1" becomes "./bob/Lab" "/wk" "1"
      "/wk" leads outside what was surveyed, so it may hit anything there
    split, unquoted, read, xargs, eval: in its folder, "Lab " becomes "Lab"
      no other entry is hit

  [unchecked] "bob/Lab /wk 1"
    rename to "wk_1"
    split, unquoted, xargs, eval: from the top, "./bob/Lab /wk 1" becomes "./bob/Lab" "/wk" "1"
      "/wk" leads outside what was surveyed, so it may hit anything there
    split, unquoted, xargs, eval: in its folder, "wk 1" becomes "wk" "1"
      no other entry is hit

  """

test "a piece counts against the names that cut it off, and not those after it" with scenarios {
  with_files(["t/bob/Lab /wk 1/r 1"], () => {
    expect run_command("t") == CommandResult {
      exit_code: 1,
      stdout: """
        {lab_findings}
        [harmless] "bob/Lab /wk 1/r 1"
          rename to "r_1"
          split, unquoted, xargs, eval: in its folder, "r 1" becomes "r" "1"
            no other entry is hit

        4 names surveyed, 3 misread: 2 unchecked, 1 harmless.

        """,
    }
  })
}

test "the names that lead out of the tree are listed, and no others" with scenarios {
  with_files(["t/bob/Lab /wk 1/r 1", "t/bob/Lab /wk 1/r 2", "t/bob/Lab /wk 1/old work/r 3"], () => {
    expect run_command("--at-least unchecked t") == CommandResult {
      exit_code: 1,
      stdout: "{lab_findings}\n7 names surveyed, 6 misread: 2 unchecked, 4 harmless.\n",
    }
  })
}

test "what a name does alone doesn't count against its folder" with scenarios {
  with_files(["t/My Docs/a -rf"], () => {
    expect run_command("t") == CommandResult {
      exit_code: 1,
      stdout: """
        [option] "My Docs/a -rf"
          rename to "a-rf"
          split, unquoted, xargs, eval: in its folder, "a -rf" becomes "a" "-rf"
            "-rf" is taken for an option

        [harmless] "My Docs"
          rename to "My_Docs"
          split, unquoted, xargs, eval: in its folder, "My Docs" becomes "My" "Docs"
            no other entry is hit

        2 names surveyed, 2 misread: 1 option, 1 harmless.

        """,
    }
  })
}

test "what can't be checked, and code, rank below a known hit" with scenarios {
  (paths, summary): (List<Str>, Str) = each(
    (["t/Lab /wk 1", "t/Old /x y"], "4 names surveyed, 4 misread: 4 unchecked.\n"),
    (["t/bob/thesis", "t/bob;", "t/[^b]ob"], "4 names surveyed, 2 misread: 1 unchecked, 1 code.\n"),
  )
  with_files(paths, () => {
    expect run_command("--at-least other t") == CommandResult { stdout: summary }
  })
}

test "whole characters, and a control character alone, make no finding" with scenarios {
  with_files(["t/café", "t/日本/€", "t/Icon\r"], () => {
    expect run_command("t") == CommandResult { stdout: "4 names surveyed, none misread.\n" }
  })
}

// Returns each path below the folder, with a file's text or a link's target.
fn listing(folder: Path = "t") -> List<Text> {
  top = io.Folder.open_to_read(folder)
  top.walk(enter: _ => true).map(entry => match entry.stat.kind {
    :folder => "{entry.name}/"
    :link => "{entry.name} -> {file_details.link_target_in(top, entry.name).utf8_lossy()}"
    else => "{entry.name}: {top.read_text(entry.name)}"
  })
}

fn with_two_students(scene: fn()) {
  with_files([], () => {
    write_file("t/ann/My Docs/a -rf", "one")
    write_file("t/ann/My Docs/thesis v2.tar.gz", "two")
    write_file("t/ann/My Docs/thesis_v2.tar.gz", "three")
    write_file("t/bob/x\ny", "four")
    scene()
  })
}

const two_students_renames = """
  renamed "bob/x\\ny" to "x_y"
  renamed "ann/My Docs/a -rf" to "a-rf"
  renamed "ann/My Docs" to "My_Docs"
  renamed "ann/My Docs/thesis v2.tar.gz" to "thesis_v2-2.tar.gz"
  4 renamed, 0 kept.

  """

test "each finding gets its suggested name, and the log is private" with scenarios {
  with_two_students(() => {
    expect run_command("--rename first.log t") == CommandResult { stdout: two_students_renames }
    expect run_command("t") == CommandResult { stdout: "7 names surveyed, none misread.\n" }
    expect listing() == [
      "ann/",
      "ann/My_Docs/",
      "ann/My_Docs/a-rf: one",
      "ann/My_Docs/thesis_v2-2.tar.gz: two",
      "ann/My_Docs/thesis_v2.tar.gz: three",
      "bob/",
      "bob/x_y: four",
    ]
    expect io.read_text("first.log").contains(`"ann/My Docs" to "My_Docs"`)
    expect file_details.metadata("first.log", follow: false)?.mode == 0o600
  })
}

test "a name that a link needs is kept, and the rest go on" with scenarios {
  with_files(["t/ann/Lab 1/r 1"], () => {
    file_details.make_symlink("Lab 1", "t/ann/my lab")
    expect run_command("--rename log t") == CommandResult {
      exit_code: 1,
      stdout: """
        kept "ann/Lab 1": the link "ann/my lab" needs it
        renamed "ann/my lab" to "my_lab"
        renamed "ann/Lab 1/r 1" to "r_1"
        2 renamed, 1 kept.

        """,
    }

    expect listing() == ["ann/", "ann/Lab 1/", "ann/Lab 1/r_1: ", "ann/my_lab -> Lab 1"]
  })
}

test "a link that comes back from outside keeps its name, though FOLDER's comes twice"
    with scenarios {
  with_files(["export/hw/hw/My Notes"], () => {
    io.make_folders("export/hw/hw/hw")
    file_details.make_symlink("export", "mnt")
    file_details.make_symlink("/here/mnt/hw/hw/My Notes", "export/hw/hw/link")
    expect run_command("--rename log export/hw/hw") == CommandResult {
      exit_code: 1,
      stdout: "kept \"My Notes\": the link \"link\" needs it\n0 renamed, 1 kept.\n",
    }
  })
}

test "a part that can't be read is named, and the rest is renamed" with scenarios {
  with_files(["t/locked/a b", "t/c d"], () => {
    main_host().edit_disk(disk => { disk.denied = ["t/locked"] })
    expect run_command("--rename log t") == CommandResult {
      exit_code: 3,
      stdout: "renamed \"c d\" to \"c_d\"\n1 renamed, 0 kept.\n",
      stderr: "misread: can't read \"locked\": access is denied\n",
    }
  })
}

// Expects the command to exit with 2, to give this reason, and to change nothing.
fn expect_refusal(command: Str, reason: Str) {
  before = listing(".")
  result = run_command(command)
  expect result.exit_code == 2 and result.stdout == "" and result.stderr.contains(reason)
  expect listing(".") == before
}

test "a log that exists, is inside the folder or can't be saved is refused" with scenarios {
  with_files(["t/a b", "first.log"], () => {
    file_details.make_symlink("t", "alias")
    file_details.make_symlink("nowhere", "broken")
    expect_refusal("--rename first.log t", `the log "first.log" exists already`)
    expect_refusal("--rename broken t", "exists already")
    expect_refusal("--rename t/log t", "would be inside the folder")
    expect_refusal("--rename alias/log t", "would be inside the folder")
    expect_refusal("--rename t/log alias", "would be inside the folder")
    expect_refusal("--rename 'gone\u{1b}/log' t", `"gone\x1b/log" can't be saved`)
    expect_refusal("--rename log gone", `can't read "gone"`)
    main_host().edit_disk(disk => { disk.free_bytes = 10 })
    expect_refusal("--rename log t", "can't be saved")
  })
}

const dry_run_line = "Dry run: nothing was changed.\n"

test "a dry run prints what a real one would, and changes nothing" with scenarios {
  with_two_students(() => {
    before = listing(".")
    expect run_command("--rename first.log --dry-run t")
      == CommandResult { stdout: two_students_renames + dry_run_line }
    expect listing(".") == before
  })
}

test "a dry run foresees a folder that may not be changed" with scenarios {
  with_files(["t/ann/a b", "t/c d"], () => {
    file_details.chmod("t/ann", each(0o500, 0o600))
    dry = run_command("--rename log --dry-run t")
    real = run_command("--rename log t")
    expect real.stdout.contains("kept \"ann/a b\": it can't be renamed: access is denied\n")
    expect real.stdout.ends_with("1 renamed, 1 kept.\n")
    expect dry == CommandResult { ..real, stdout: real.stdout + dry_run_line }
  })
}

test "a dry run refuses the logs that a real one would" with scenarios {
  with_files(["t/a b", "first.log"], () => {
    expect_refusal("--rename first.log --dry-run t", "exists already")
    expect_refusal("--rename t/log --dry-run t", "would be inside the folder")
  })
}

test "options that don't go together are refused" with scenarios {
  with_files(["t/a b"], () => {
    expect_refusal("--dry-run t", "--dry-run is only for --rename")
    expect_refusal("--rename log --all t", "--all is only for a survey")
    expect_refusal("--rename log --rename other t", "--rename was given twice")
    expect run_command("--rename log t").exit_code == 0
    expect_refusal("--undo log --dry-run t", "--dry-run is only for --rename")
    expect_refusal("--undo log --undo log t", "--undo was given twice")
    for option in ["--all", "--at-least harmless", "--rename other"] {
      expect_refusal("--undo log {option} t", "--undo takes no other option")
    }
  })
}

test "undoing takes back a log's renames, does no harm twice, and keeps a name that's taken"
    with scenarios {
  with_two_students(() => {
    before = listing()
    expect run_command("--rename first.log t").exit_code == 0
    log = io.read("first.log")
    expect run_command("--undo first.log t") == CommandResult {
      stdout: """
        restored "bob/x\\ny"
        restored "ann/My Docs/a -rf"
        restored "ann/My Docs"
        restored "ann/My Docs/thesis v2.tar.gz"
        4 restored, 0 kept.

        """,
    }

    expect run_command("--undo first.log t") == CommandResult { stdout: "0 restored, 0 kept.\n" }
    expect listing() == before and io.read("first.log") == log
    expect_refusal("--rename first.log t", "first.log")

    expect run_command("--rename second.log --at-least option t") == CommandResult {
      stdout: """
        renamed "bob/x\\ny" to "x_y"
        renamed "ann/My Docs/a -rf" to "a-rf"
        2 renamed, 0 kept.

        """,
    }

    write_file("t/bob/x\ny", "five")
    expect run_command("--undo second.log t") == CommandResult {
      exit_code: 1,
      stdout: """
        kept "bob/x\\ny": its old name is taken
        restored "ann/My Docs/a -rf"
        1 restored, 1 kept.

        """,
    }

    expect listing().last_items(2) == ["bob/x\ny: five", "bob/x_y: four"]
  })
}

test "undoing goes by name, and keeps what has gone or can't be renamed" with scenarios {
  with_files(["t/a 1", "t/b 1/c 1", "t/d/e 1"], () => {
    expect run_command("--rename log t").exit_code == 0
    io.save("t/a_1", "edited")
    io.remove_tree("t/b_1")
    file_details.chmod("t/d", 0o500)
    expect run_command("--undo log t") == CommandResult {
      exit_code: 1,
      stdout: """
        restored "a 1"
        kept "b 1": neither its old name nor its new one exists
        kept "b 1/c 1": neither its old name nor its new one exists
        kept "d/e 1": it can't be renamed: access is denied
        1 restored, 3 kept.

        """,
    }

    expect listing() == ["a 1: edited", "d/", "d/e_1: "]
  })
}

test "the names inside a kept folder are restored where they are" with scenarios {
  with_files(["t/a 1/plain/b 1/c 1", "t/a 1.txt"], () => {
    expect run_command("--rename log t").exit_code == 0
    write_file("t/a 1/plain/b_1", "newcomer")
    expect run_command("--undo log t").stdout.ends_with("3 restored, 1 kept.\n")
    expect run_command("--undo log t").stdout
      == "kept \"a 1\": its old name is taken\n0 restored, 1 kept.\n"
    expect listing().filter(line => not line.ends_with("/")).sorted()
      == ["a 1.txt: ", "a 1/plain/b_1: newcomer", "a_1/plain/b 1/c 1: "]
  })
}

test "the names inside a folder that never got its new name are restored too" with scenarios {
  with_files(["t/a 1/b 1"], () => {
    expect run_command("--rename log t").exit_code == 0
    io.rename("t/a_1", "t/a 1")
    if each(true, false) { io.make_folders("t/a_1") } else { write_file("t/a_1", "") }
    expect run_command("--undo log t").stdout
      == "kept \"a 1\": its old name is taken\nrestored \"a 1/b 1\"\n1 restored, 1 kept.\n"
  })
}

test "a log that's missing, damaged or another folder's is refused" with scenarios {
  with_files(["t/a b", "u/a_b", "empty"], () => {
    expect run_command("--rename log t").exit_code == 0
    write_file("edited", io.read_text("log").replace("a b", "a c"))
    expect_refusal("--undo gone t", `the log "gone" can't be read`)
    expect_refusal("--undo empty t", `the log "empty" is damaged`)
    expect_refusal("--undo edited t", `the log "edited" is damaged`)
    expect_refusal("--undo log u", `was made for another folder, "/here/t"`)

    file_details.make_symlink("t", "alias")
    expect run_command("--undo log alias/").stdout.ends_with("1 restored, 0 kept.\n")
  })
}

test "a run with nothing to rename can be undone too" with scenarios {
  with_files(["t/a"], () => {
    expect run_command("--rename log t") == CommandResult { stdout: "0 renamed, 0 kept.\n" }
    expect run_command("--undo log t") == CommandResult { stdout: "0 restored, 0 kept.\n" }
  })
}

// Has names below misread folders, a clash, a link, and a folder outside with the same names in it.
fn with_small_campus(scene: fn()) {
  with_files([], () => {
    for path in [
      "t/a 1/b 1/c 1", "t/a 1/b 1/c_1", "t/a 1/-d", "t/e 1", "outside/b 1/c 1", "outside/b_1/c_1-2",
      "outside/-d",
    ] {
      write_file(path, path)
    }

    file_details.make_symlink("e 1", "t/f 1")
    io.sync_tree(".")
    scene()
  })
}

// Undoes the renames. If there's no log, then none may have been made.
fn expect_way_back(before: [Text]) {
  if io.exists("log") { expect run_command("--undo log t").exit_code == 0 }
  expect listing() == before
}

test "whatever kill, power cut or disk fault stops either run, undoing brings back every name"
    with scenarios {
  with_small_campus(() => {
    before = listing()
    simulate(() => {
      _ = run_command("--rename log t")
      _ = run_command("--undo log t")
    })

    expect_way_back(before)
  })
}

const most_operations = 120

// Interrupts renaming or undoing, at each of its file operations in turn.
fn interrupt_either_run(change: fn()) {
  command = each("--rename log t", "--undo log t")
  if command.starts_with("--undo") { expect run_command("--rename log t").exit_code == 1 }
  operation = each(1..=most_operations)
  result = run_during(command, operation, change)
  if operation == most_operations { expect result is none }  // So no operation was left out.
}

test "a kill at any point of either run leaves a way back" with scenarios {
  with_small_campus(() => {
    before = listing()
    interrupt_either_run(() => scenarios.kill())
    expect_way_back(before)
  })
}

// The texts of the files below t, whatever their names.
fn texts() -> List<Text> {
  listing().filter_map(line => "{try line.cut_text(": ").1}").sorted()
}

test "a student who takes names meanwhile loses no file, and nor does anybody else" with scenarios {
  with_small_campus(() => {
    before = texts()
    write_file("made", "")
    interrupt_either_run(() => {
      top = io.Folder.open_to_edit("t")
      for path in ["a 1", "a_1", "a 1/-d", "a 1/d", "a_1/-d", "a_1/d"] {
        top.save_new(path, "new {path}") catch _ { continue }
        io.append_lines("made", "new {path}\n")
      }
    })

    expect texts() == (before + io.read_text("made").lines().map(line => "{line}")).sorted()
  })
}

test "a folder that's swapped for a link meanwhile doesn't lead outside" with scenarios {
  with_small_campus(() => {
    outside = listing("outside")
    before = texts()
    interrupt_either_run(() => {
      folder: Path = if io.exists("t/a 1") { "t/a 1" } else { "t/a_1" }
      io.rename(folder, "t/moved")
      file_details.make_symlink("../outside", folder)
    })

    expect listing("outside") == outside and texts() == before
  })
}

test "two runs at once lose nothing, and their logs bring back every name" with scenarios {
  with_small_campus(() => {
    before = listing()
    other = each("log", "other")
    _ = run_during("--rename log t", each(1..=most_operations), () => {
      _ = run_command("--rename {other} t")
    })

    if io.exists("other") { _ = run_command("--undo other t") }
    expect_way_back(before)
  })
}

// Renames t, and makes the change as soon as the log has appeared.
fn rename_after(change: fn()) -> CommandResult {
  for operation in 1..=most_operations {
    result = run_during("--rename log t", operation, () => {
      if io.exists("log") { change() } else { scenarios.kill() }
    })

    if io.exists("log") { return result else break }
  }

  panic("a run saves its log before its last operation")
}

test "a rename that fails is kept with its reason, and the rest go on" with scenarios {
  with_files(["t/a 1", "t/b 1", "t/c 1"], () => {
    result = rename_after(() => {
      io.remove("t/a 1")
      write_file("t/b_1", "newcomer")
    })

    expect result == CommandResult {
      exit_code: 1,
      stdout: """
        kept "a 1": it has gone
        kept "b 1": its new name is taken
        renamed "c 1" to "c_1"
        1 renamed, 2 kept.

        """,
    }
  })
}

test "a name in a folder that wasn't listed in full is kept" with scenarios {
  with_files(["t/ann/a b", "t/ann/a_/{"d/".repeat(70)}file", "t/ann/a_b"], () => {
    expect run_during("--rename log t", 200, () => io.rename("t/ann", "t/anne")) == CommandResult {
      exit_code: 3,
      stdout: "kept \"ann/a b\": its folder wasn't listed in full\n0 renamed, 1 kept.\n",
      stderr: "misread: can't read \"ann\": it has changed since it was read\n",
    }
  })
}

test "a reader that goes away doesn't stop the renames" with scenarios {
  with_files(["t/a b"], () => {
    process = start_command("--rename log t")
    process.close_output()
    expect process.wait_for_exit(1m) == 141 and listing() == ["a_b: "]
  })
}

test "the names that belong to programs are skipped, and the rest are renamed" with scenarios {
  with_files([], () => {
    write_file("t/ann/.config/chrome/Login Data", "one")
    write_file("t/ann/.config/node_modules/x y", "")
    write_file("t/ann/My Site/node_modules/[id]", "two")
    write_file("t/ann/My Site/-draft", "three")
    write_file("t/bob/.config/Local State", "four")
    before = listing()
    skips = "--skip .config --skip node_modules"
    renames = """
      renamed "ann/My Site/-draft" to "draft"
      renamed "ann/My Site" to "My_Site"
      2 renamed, 0 kept.
      3 skipped.

      """
    expect run_command("--rename a.log {skips} --dry-run t")
      == CommandResult { stdout: renames + dry_run_line }
    expect run_command("--rename a.log {skips} --skip .config t")
      == CommandResult { stdout: renames }
    expect listing().filter(line => not line.ends_with("/")) == [
      "ann/.config/chrome/Login Data: one",
      "ann/.config/node_modules/x y: ",
      "ann/My_Site/draft: three",
      "ann/My_Site/node_modules/[id]: two",
      "bob/.config/Local State: four",
    ]
    expect rename_log.parse(io.read("a.log"))?.changes.size == 2
    expect run_command("{skips} t")
      == CommandResult { stdout: "4 names surveyed, none misread.\n3 skipped.\n" }

    expect_refusal("--undo a.log --skip .config t", "--skip")
    expect run_command("--undo a.log t") == CommandResult {
      stdout: "restored \"ann/My Site/-draft\"\nrestored \"ann/My Site\"\n2 restored, 0 kept.\n",
    }

    expect listing() == before
  })
}

test "a skipped file or folder gets no finding, and a longer name still does" with scenarios {
  with_files(["t/ann/Local State", "t/ann/build/Main$1.class", "t/ann/builds/-rf"], () => {
    expect run_command("--skip 'Local State' --skip build t") == CommandResult {
      exit_code: 1,
      stdout: """
        [option] "ann/builds/-rf"
          rename to "rf"
          dash: in its folder, "-rf" becomes option "-rf"
            "-rf" is taken for an option

        3 names surveyed, 1 misread: 1 option.
        2 skipped.

        """,
    }
  })
}

test "the folder's own name, a wildcard and another case skip nothing" with scenarios {
  with_files(["t/build/x y"], () => {
    expect run_command("--skip t --skip '*' --skip Build --at-least option t")
      == CommandResult { stdout: "2 names surveyed, 1 misread: 1 harmless.\n0 skipped.\n" }
  })
}

test "a skip that isn't a name, or that comes with --undo, is refused" with scenarios {
  with_files(["t/ann/.config/x y"], () => {
    for name in ["ann/.config", "''", ".", "..", "/", "ann/", "'a\u{1b}/'"] {
      expect_refusal("--skip {name} t", "--skip")
      expect_refusal("--rename log --skip ann --skip {name} t", "--skip")
    }

    expect not run_command("--skip 'a\u{1b}/' t").stderr.contains("\u{1b}")
    for option in ["--all", "--dry-run", "--rename other"] {
      expect_refusal("--undo log {option} --skip ann t", "--skip")
    }
  })
}

test "a skipped name may begin with a dash only if it's joined to --skip" with scenarios {
  with_files(["t/-rf", "t/--dry-run", "t/--help"], () => {
    expect_refusal("--rename log --skip --dry-run t", "--skip needs a name")
    expect run_command("--rename log --skip=--skip --dry-run t").stdout.ends_with(dry_run_line)
    expect run_command("--rename log --skip=-rf --skip=--help --skip=--dry-run t")
      == CommandResult { stdout: "0 renamed, 0 kept.\n3 skipped.\n" }
  })
}

test "a link in a skipped folder keeps working, and a skipped name is never kept" with scenarios {
  with_files(["t/Lab 1/r 1", "t/bin/my tool"], () => {
    file_details.make_symlink("../Lab 1", "t/bin/lab")
    file_details.make_symlink("bin/my tool", "t/tool")
    expect run_command("--rename log --skip bin t") == CommandResult {
      exit_code: 1,
      stdout: """
        kept "Lab 1": the link "bin/lab" needs it
        renamed "Lab 1/r 1" to "r_1"
        1 renamed, 1 kept.
        1 skipped.

        """,
    }

    expect run_command("--rename other --skip bin --skip 'Lab 1' t")
      == CommandResult { stdout: "0 renamed, 0 kept.\n2 skipped.\n" }
  })
}

test "a skipped part that can't be read still makes the run incomplete" with scenarios {
  with_files(["t/.cache/a b", "t/open"], () => {
    main_host().edit_disk(disk => { disk.denied = ["t/.cache"] })
    (options, totals) =
      each(("", "1 name surveyed, none misread."), ("--rename log", "0 renamed, 0 kept."))
    expect run_command("{options} --skip .cache t") == CommandResult {
      exit_code: 3,
      stdout: "{totals}\n1 skipped.\n",
      stderr: "misread: can't read \".cache\": access is denied\n",
    }
  })
}

test "the help describes --skip" with scenarios {
  with_files([], () => { expect run_command("--help").stdout.contains("--skip NAME") })
}

test "a name that makes eval define a function ranks as code" with scenarios {
  with_files(["t/ann/()(sh x)", "t/ann/notes", "t/ann/x", "t/bob/thesis"], () => {
    expect run_command("--at-least other t")
      == CommandResult { stdout: "6 names surveyed, 1 misread: 1 code.\n" }
  })
}

test "a name with parentheses ranks as code only if it begins with an empty pair" with scenarios {
  with_files(["t/() sh y", "t/( )(sh z)", "t/essay (1)", "t/(1) essay", "t/f()"], () => {
    expect run_command("--rename a.log --at-least code t") == CommandResult {
      stdout: """
        renamed "( )(sh z)" to "sh_z"
        renamed "() sh y" to "sh_y"
        2 renamed, 0 kept.

        """,
    }
  })
}

test "a name that bash's read turns into another's ranks as unchecked" with scenarios {
  with_files(["t/ann lee/thesis", "t/ann lee\u{1} "], () => {
    expect run_command("--at-least other t")
      == CommandResult { stdout: "3 names surveyed, 2 misread: 1 unchecked, 1 harmless.\n" }
  })
}

test "a name that bash may garble is a finding, and the names below it aren't" with scenarios {
  with_files(
    ["t/d\u{1}/notes", "t/x\u{1}y", "t/x\u{2}y", "t/x\u{7f}y", "t/Icon\r", `t/é\z`],
    () => {
      expect run_command("--rename a.log --dry-run t") == CommandResult {
        stdout: """
          renamed "d\\x01" to "d"
          renamed "x\\x01y" to "x_y"
          renamed "é\\\\z" to "é_z"
          3 renamed, 0 kept.
          Dry run: nothing was changed.

          """,
      }
    },
  )
}

test "a forgotten NAME doesn't swallow the next option" with scenarios {
  with_files(["t/a b", "t/-rf"], () => {
    expect_refusal("--rename a.log --skip --help t", "--skip=")
    expect_refusal("--rename a.log --skip --at-least=folder t", "--skip=")
    expect_refusal("--skip -rf t", "--skip=")
    expect run_command("--rename a.log --skip=-rf t")
      == CommandResult { stdout: "renamed \"a b\" to \"a_b\"\n1 renamed, 0 kept.\n1 skipped.\n" }
  })
}

// The options come from the help, so one that's added later is tried too.
test "no option takes a separate word with a dash for its value" with scenarios {
  with_files(["t/a b"], () => {
    usages = run_command("--help").stdout
      .lines()
      .filter_map(line => "-{(try line.strip_prefix("  -")).cut_text("  ").0}")
    words = usages.flat_map(usage => usage.replace(",", "").words().map(word => "{word}"))
    expect words.has("--skip") and words.has("-h")
    for at, option in words[..words.size - 1] {
      if not option.starts_with("-") or words[at + 1].starts_with("-") { continue }
      reason = if option == "--skip" { "--skip=NAME" } else { "(see --help)" }
      for next in words.filter(word => word.starts_with("-")) + ["-", "--", "-5", "--rename=x"] {
        for before in ["", "--rename log", "--undo log", "--dry-run --skip a"] {
          expect_refusal("{before} {option} {next} t", reason)
          expect_refusal("t {before} {option} {next} folder", reason)
        }
      }
    }
  })
}

test "a final backslash, an ampersand and an open quote each get their own rank" with scenarios {
  with_files(["t/Q&A", "t/Bob's", `t/a\`], () => {
    expect run_command("t") == CommandResult {
      exit_code: 1,
      stdout: """
        [unchecked] "a\\\\"
          rename to "a"
          read: in its folder, "a\\\\" becomes (a word that runs on)
            "\\\\" joins it to whatever comes next, so it may hit anything
          xargs: in its folder, "a\\\\" becomes "a\\n" (a word that runs on)
            "\\\\" joins it to whatever comes next, so it may hit anything
          eval: in its folder, "a\\\\" becomes "a\\\\" (a word that runs on)
            "\\\\" joins it to whatever comes next, so it may hit anything

        [code] "Q&A"
          rename to "Q_A"
          eval: in its folder, "Q&A" becomes shell syntax "&"
            "&" may make the shell run or expand what follows

        [harmless] "Bob's"
          rename to "Bobs"
          xargs, eval: in its folder, "Bob's" becomes (a broken command)
            no other entry is hit

        3 names surveyed, 3 misread: 1 unchecked, 1 code, 1 harmless.

        """,
    }
  })
}

test "a disputed set and a garbled name each say why they're unchecked" with scenarios {
  with_files(["t/[^b]x", "t/x\u{1}y"], () => {
    expect run_command("--all t") == CommandResult {
      exit_code: 1,
      stdout: """
        [unchecked] "[^b]x"
          rename to "b_x"
          wildcard, unquoted, eval: in its folder, "[^b]x" becomes pattern "[^b]x"
            "[^b]x" may reach more than could be checked, so it may hit anything

        [unchecked] "x\\x01y"
          rename to "x_y"
          bash's read may garble a name with the byte "\\x01", so it may hit anything

        2 names surveyed, 2 misread: 2 unchecked.

        """,
    }
  })
}

test "a dry run shows each kind of replacement" with scenarios {
  paths: List<Str> = [
    "t/()",
    "t/(.txt",
    "t/.old profile",
    "t/A b.txt",
    "t/a_B.txt",
    "t/Artist - Song.mp3",
    "t/résumé 李明.pdf",
  ]
  with_files(paths, () => {
    expect run_command("--rename a.log --dry-run t") == CommandResult {
      stdout: """
        renamed "()" to "unnamed"
        renamed "(.txt" to "unnamed.txt"
        renamed ".old profile" to ".old_profile"
        renamed "A b.txt" to "A_b-2.txt"
        renamed "Artist - Song.mp3" to "Artist-Song.mp3"
        renamed "résumé 李明.pdf" to "résumé_李明.pdf"
        6 renamed, 0 kept.
        Dry run: nothing was changed.

        """,
    }
  })
}

test "a name that dash's read turns into a folder's ranks as folder" with scenarios {
  with_files(["t/ann lee/thesis", `t/ann lee \x`], () => {
    expect run_command("--rename a.log --dry-run --at-least folder t") == CommandResult {
      stdout: """
        renamed "ann lee \\\\x" to "ann_lee_x"
        1 renamed, 0 kept.
        Dry run: nothing was changed.

        """,
    }
  })
}

test "a log can't be undone in a subfolder, or saved in one" with scenarios {
  paths: List<Str> = [
    "t/s0/MNIST 28 * 28/data/1.jpg",
    "t/s0/MNIST 28 * 28/data/2.jpg",
    "t/s1/My Site [old]/index.html",
  ]
  with_files(paths, () => {
    expect run_command("--rename a.log --at-least own t") == CommandResult {
      stdout: "renamed \"s0/MNIST 28 * 28\" to \"MNIST_28_28\"\n1 renamed, 0 kept.\n",
    }

    expect_refusal("--undo a.log t/s0", "another")
    expect_refusal("--rename t/s1/b.log t", "inside")
  })
}

test "a log with no folder and no checksum is refused as damaged" with scenarios {
  with_files(["t/a_b"], () => {
    write_file("old.log", "misread rename log, version 1\n\"a b\" to \"a_b\"\n")
    expect_refusal("--undo old.log t", "damaged")
  })
}

// Users keep their logs, so this text mustn't be brought up to date.
const earlier_log = """
  misread rename log, version 1
  in "/here/t"
  "My Docs/x\\ny" to "x_y"
  "My Docs" to "My_Docs"
  end, with the checksum f0f66e2a

  """

test "a log that an earlier version wrote still undoes" with scenarios {
  with_files(["t/My_Docs/x_y"], () => {
    write_file("log", earlier_log)
    expect run_command("--undo log t").exit_code == 0
    expect listing() == ["My Docs/", "My Docs/x\ny: "]
  })
}
