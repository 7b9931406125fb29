// Tests a survey's exit codes and messages, also when the tree can't be read or changes meanwhile.
import io
import server/scenarios { CommandResult, main_host, run_command, start_command }
import ./main { run_during, with_files }

test "only the findings that are listed set the exit code" with scenarios {
  with_files(["t/-rf"], () => {
    expect run_command("t --at-least option").exit_code == 1
    expect run_command("t --at-least other")
      == CommandResult { stdout: "1 name surveyed, 1 misread: 1 option.\n" }
  })
}

test "a reader that goes away ends the tool with 141" with scenarios {
  with_files(["t/a"], () => {
    process = start_command("t")
    process.close_output()
    expect process.wait_for_exit(1m) == 141
  })
}

test "a FOLDER that can't be surveyed at all exits with 2" with scenarios {
  with_files(["file"], () => {
    expect run_command("'gone\u{1b}'") == CommandResult {
      exit_code: 2,
      stderr: "misread: can't read \"gone\\x1b\": no such file or folder\n",
    }

    expect run_command("file").exit_code == 2
    expect run_command("").exit_code == 2
  })
}

test "a part that can't be read makes the survey incomplete" with scenarios {
  with_files(["t/locked/a", "t/open"], () => {
    main_host().edit_disk(disk => { disk.denied = ["t/locked"] })
    expect run_command("t") == CommandResult {
      exit_code: 3,
      stdout: "2 names surveyed, none misread.\n",
      stderr: "misread: can't read \"locked\": access is denied\n",
    }
  })
}

test "a name isn't printed raw when it can't be read" with scenarios {
  with_files(["t/a\n\u{1b}[2J\u{202e}/b"], () => {
    main_host().edit_disk(disk => { disk.denied = ["t/a\n\u{1b}[2J\u{202e}"] })
    expect run_command("t").stderr
      == `misread: can't read "a\n\x1b[2J\xe2\x80\xae": access is denied` + "\n"
  })
}

// The walk closes ann while it's this far down, and has to find it again for its last name.
fn with_deep_folder(scene: fn()) {
  with_files(["t/ann/{"d/".repeat(70)}file", "t/ann/z *"], scene)
}

test "a folder that's renamed while it's read isn't taken to be read in full" with scenarios {
  with_deep_folder(() => {
    expect run_during("t", 200, () => io.rename("t/ann", "t/anne")) == CommandResult {
      exit_code: 3,
      stdout: "72 names surveyed, none misread.\n",
      stderr: "misread: can't read \"ann\": it has changed since it was read\n",
    }
  })
}

test "whenever a folder changes, it's read in full, reported or not seen at all" with scenarios {
  operation = each(1, 4, 8, 12, 16, 20, 50, 100, 200, 300, 400, 450, 500, 1000)
  (from, to): (Path, Path) = each(
    ("t/ann", "t/anne"),
    ("t/ann/d", "t/ann/c"),
    ("t/ann/d", "t/d"),
    ("t/ann/d/d/d", "t/ann/d/c"),
  )
  with_deep_folder(() => {
    result = run_during("t", operation, () => io.rename(from, to))
    if operation == 1000 { expect result is none }  // So the choices span the whole survey.
    if result is some(survey) {
      expect survey.stdout.contains(`/z *"`)
        or (survey.exit_code == 3 and survey.stderr.contains(`"ann"`))
        or survey.stdout == "0 names surveyed, none misread.\n"
    }
  })
}

test "a replacement that may be taken comes with a warning" with scenarios {
  with_files(["t/ann/a b", "t/ann/a_/{"d/".repeat(70)}file", "t/ann/a_b"], () => {
    expect run_during("t", 200, () => io.rename("t/ann", "t/anne")) is some(survey)
      and survey.stdout.contains("rename to \"a_b\"\n  that name may be taken")
  })
}
