// Tests the command lines and the logs that are refused.
import file_details
import io
import server/scenarios { CommandResult, main_host, run_command, write_file }
import ./main { dry_run_line, expect_refusal, with_files }

// Options.

test "the help describes --skip" with scenarios {
  with_files([], () => { expect run_command("--help").stdout.contains("--skip NAME") })
}

test "a wrong argument isn't printed raw" with scenarios {
  with_files([], () => {
    result = run_command(each("t 'a\u{1b}b'", "t '--a\u{1b}b'", "t --at-least 'a\u{1b}b'"))
    expect result.exit_code == 2 and not result.stderr.contains("\u{1b}")
  })
}

test "options that don't go together are refused" with scenarios {
  with_files(["t/a b"], () => {
    expect_refusal("--dry-run t", "--dry-run is only for --rename")
    expect_refusal("--rename log --all t", "--all is only for a survey")
    expect_refusal("--rename log --rename other t", "--rename was given twice")
    expect run_command("--rename log t").exit_code == 0
    expect_refusal("--undo log --dry-run t", "--dry-run is only for --rename")
    expect_refusal("--undo log --undo log t", "--undo was given twice")
    for option in ["--all", "--at-least harmless", "--rename other"] {
      expect_refusal("--undo log {option} t", "--undo takes no other option")
    }
  })
}

test "a skip that isn't a name, or that comes with --undo, is refused" with scenarios {
  with_files(["t/ann/.config/x y"], () => {
    for name in ["ann/.config", "''", ".", "..", "/", "ann/", "'a\u{1b}/'"] {
      expect_refusal("--skip {name} t", "--skip")
      expect_refusal("--rename log --skip ann --skip {name} t", "--skip")
    }

    expect not run_command("--skip 'a\u{1b}/' t").stderr.contains("\u{1b}")
    for option in ["--all", "--dry-run", "--rename other"] {
      expect_refusal("--undo log {option} --skip ann t", "--skip")
    }
  })
}

test "a skipped name may begin with a dash only if it's joined to --skip" with scenarios {
  with_files(["t/-rf", "t/--dry-run", "t/--help"], () => {
    expect_refusal("--rename log --skip --dry-run t", "--skip needs a name")
    expect run_command("--rename log --skip=--skip --dry-run t").stdout.ends_with(dry_run_line)
    expect run_command("--rename log --skip=-rf --skip=--help --skip=--dry-run t")
      == CommandResult { stdout: "0 renamed, 0 kept.\n3 skipped.\n" }
  })
}

test "a forgotten NAME doesn't swallow the next option" with scenarios {
  with_files(["t/a b", "t/-rf"], () => {
    expect_refusal("--rename a.log --skip --help t", "--skip=")
    expect_refusal("--rename a.log --skip --at-least=folder t", "--skip=")
    expect_refusal("--skip -rf t", "--skip=")
    expect run_command("--rename a.log --skip=-rf t")
      == CommandResult { stdout: "renamed \"a b\" to \"a_b\"\n1 renamed, 0 kept.\n1 skipped.\n" }
  })
}

// The options come from the help, so one that's added later is tried too.
test "no option takes a separate word with a dash for its value" with scenarios {
  with_files(["t/a b"], () => {
    usages = run_command("--help").stdout
      .lines()
      .filter_map(line => "-{(try line.strip_prefix("  -")).cut_text("  ").0}")
    words = usages.flat_map(usage => usage.replace(",", "").words().map(word => "{word}"))
    expect words.has("--skip") and words.has("-h")
    for at, option in words[..words.size - 1] {
      if not option.starts_with("-") or words[at + 1].starts_with("-") { continue }
      reason = if option == "--skip" { "--skip=NAME" } else { "(see --help)" }
      for next in words.filter(word => word.starts_with("-")) + ["-", "--", "-5", "--rename=x"] {
        for before in ["", "--rename log", "--undo log", "--dry-run --skip a"] {
          expect_refusal("{before} {option} {next} t", reason)
          expect_refusal("t {before} {option} {next} folder", reason)
        }
      }
    }
  })
}

// Logs.

test "a log that exists, is inside the folder or can't be saved is refused" with scenarios {
  with_files(["t/a b", "first.log"], () => {
    file_details.make_symlink("t", "alias")
    file_details.make_symlink("nowhere", "broken")
    expect_refusal("--rename first.log t", `the log "first.log" exists already`)
    expect_refusal("--rename broken t", "exists already")
    expect_refusal("--rename t/log t", "would be inside the folder")
    expect_refusal("--rename alias/log t", "would be inside the folder")
    expect_refusal("--rename t/log alias", "would be inside the folder")
    expect_refusal("--rename 'gone\u{1b}/log' t", `"gone\x1b/log" can't be saved`)
    expect_refusal("--rename log gone", `can't read "gone"`)
    main_host().edit_disk(disk => { disk.free_bytes = 10 })
    expect_refusal("--rename log t", "can't be saved")
  })
}

test "a dry run refuses the logs that a real one would" with scenarios {
  with_files(["t/a b", "first.log"], () => {
    expect_refusal("--rename first.log --dry-run t", "exists already")
    expect_refusal("--rename t/log --dry-run t", "would be inside the folder")
  })
}

test "a log can't be undone in a subfolder, or saved in one" with scenarios {
  paths: List<Str> = [
    "t/s0/MNIST 28 * 28/data/1.jpg",
    "t/s0/MNIST 28 * 28/data/2.jpg",
    "t/s1/My Site [old]/index.html",
  ]
  with_files(paths, () => {
    expect run_command("--rename a.log --at-least own t") == CommandResult {
      stdout: "renamed \"s0/MNIST 28 * 28\" to \"MNIST_28_28\"\n1 renamed, 0 kept.\n",
    }

    expect_refusal("--undo a.log t/s0", "another")
    expect_refusal("--rename t/s1/b.log t", "inside")
  })
}

test "a log that's missing, damaged or another folder's is refused" with scenarios {
  with_files(["t/a b", "u/a_b", "empty"], () => {
    expect run_command("--rename log t").exit_code == 0
    write_file("edited", io.read_text("log").replace("a b", "a c"))
    expect_refusal("--undo gone t", `the log "gone" can't be read`)
    expect_refusal("--undo empty t", `the log "empty" is damaged`)
    expect_refusal("--undo edited t", `the log "edited" is damaged`)
    expect_refusal("--undo log u", `was made for another folder, "/here/t"`)

    file_details.make_symlink("t", "alias")
    expect run_command("--undo log alias/").stdout.ends_with("1 restored, 0 kept.\n")
  })
}

test "a log with no folder and no checksum is refused as damaged" with scenarios {
  with_files(["t/a_b"], () => {
    write_file("old.log", "misread rename log, version 1\n\"a b\" to \"a_b\"\n")
    expect_refusal("--undo old.log t", "damaged")
  })
}
