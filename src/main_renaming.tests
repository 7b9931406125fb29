// Tests --rename, --dry-run and --undo when nothing interrupts them.
import file_details
import io
import server/scenarios { CommandResult, main_host, run_command, start_command, write_file }
import ./main { dry_run_line, expect_refusal, listing, with_files }

fn with_two_students(scene: fn()) {
  with_files([], () => {
    write_file("t/ann/My Docs/a -rf", "one")
    write_file("t/ann/My Docs/thesis v2.tar.gz", "two")
    write_file("t/ann/My Docs/thesis_v2.tar.gz", "three")
    write_file("t/bob/x\ny", "four")
    scene()
  })
}

const two_students_renames = """
  renamed "bob/x\\ny" to "x_y"
  renamed "ann/My Docs/a -rf" to "a-rf"
  renamed "ann/My Docs" to "My_Docs"
  renamed "ann/My Docs/thesis v2.tar.gz" to "thesis_v2-2.tar.gz"
  4 renamed, 0 kept.

  """

// Renaming.

test "each finding gets its suggested name, and the log is private" with scenarios {
  with_two_students(() => {
    expect run_command("--rename first.log t") == CommandResult { stdout: two_students_renames }
    expect run_command("t") == CommandResult { stdout: "7 names surveyed, none misread.\n" }
    expect listing() == [
      "ann/",
      "ann/My_Docs/",
      "ann/My_Docs/a-rf: one",
      "ann/My_Docs/thesis_v2-2.tar.gz: two",
      "ann/My_Docs/thesis_v2.tar.gz: three",
      "bob/",
      "bob/x_y: four",
    ]
    expect io.read_text("first.log").contains(`"ann/My Docs" to "My_Docs"`)
    expect file_details.metadata("first.log", follow: false)?.mode == 0o600
  })
}

test "a name that a link needs is kept, and the rest go on" with scenarios {
  with_files(["t/ann/Lab 1/r 1"], () => {
    file_details.make_symlink("Lab 1", "t/ann/my lab")
    expect run_command("--rename log t") == CommandResult {
      exit_code: 1,
      stdout: """
        kept "ann/Lab 1": the link "ann/my lab" needs it
        renamed "ann/my lab" to "my_lab"
        renamed "ann/Lab 1/r 1" to "r_1"
        2 renamed, 1 kept.

        """,
    }

    expect listing() == ["ann/", "ann/Lab 1/", "ann/Lab 1/r_1: ", "ann/my_lab -> Lab 1"]
  })
}

test "a link that comes back from outside keeps its name, though FOLDER's comes twice"
    with scenarios {
  with_files(["export/hw/hw/My Notes"], () => {
    io.make_folders("export/hw/hw/hw")
    file_details.make_symlink("export", "mnt")
    file_details.make_symlink("/here/mnt/hw/hw/My Notes", "export/hw/hw/link")
    expect run_command("--rename log export/hw/hw") == CommandResult {
      exit_code: 1,
      stdout: "kept \"My Notes\": the link \"link\" needs it\n0 renamed, 1 kept.\n",
    }
  })
}

test "a part that can't be read is named, and the rest is renamed" with scenarios {
  with_files(["t/locked/a b", "t/c d"], () => {
    main_host().edit_disk(disk => { disk.denied = ["t/locked"] })
    expect run_command("--rename log t") == CommandResult {
      exit_code: 3,
      stdout: "renamed \"c d\" to \"c_d\"\n1 renamed, 0 kept.\n",
      stderr: "misread: can't read \"locked\": access is denied\n",
    }
  })
}

test "a reader that goes away doesn't stop the renames" with scenarios {
  with_files(["t/a b"], () => {
    process = start_command("--rename log t")
    process.close_output()
    expect process.wait_for_exit(1m) == 141 and listing() == ["a_b: "]
  })
}

// Dry runs.

test "a dry run prints what a real one would, and changes nothing" with scenarios {
  with_two_students(() => {
    before = listing(".")
    expect run_command("--rename first.log --dry-run t")
      == CommandResult { stdout: two_students_renames + dry_run_line }
    expect listing(".") == before
  })
}

test "a dry run shows each kind of replacement" with scenarios {
  paths: List<Str> = [
    "t/()",
    "t/(.txt",
    "t/.old profile",
    "t/A b.txt",
    "t/a_B.txt",
    "t/Artist - Song.mp3",
    "t/résumé 李明.pdf",
  ]
  with_files(paths, () => {
    expect run_command("--rename a.log --dry-run t") == CommandResult {
      stdout: """
        renamed "()" to "unnamed"
        renamed "(.txt" to "unnamed.txt"
        renamed ".old profile" to ".old_profile"
        renamed "A b.txt" to "A_b-2.txt"
        renamed "Artist - Song.mp3" to "Artist-Song.mp3"
        renamed "résumé 李明.pdf" to "résumé_李明.pdf"
        6 renamed, 0 kept.
        Dry run: nothing was changed.

        """,
    }
  })
}

test "a dry run foresees a folder that may not be changed" with scenarios {
  with_files(["t/ann/a b", "t/c d"], () => {
    file_details.chmod("t/ann", each(0o500, 0o600))
    dry = run_command("--rename log --dry-run t")
    real = run_command("--rename log t")
    expect real.stdout.contains("kept \"ann/a b\": it can't be renamed: access is denied\n")
    expect real.stdout.ends_with("1 renamed, 1 kept.\n")
    expect dry == CommandResult { ..real, stdout: real.stdout + dry_run_line }
  })
}

// Undoing.

test "undoing takes back a log's renames, does no harm twice, and keeps a name that's taken"
    with scenarios {
  with_two_students(() => {
    before = listing()
    expect run_command("--rename first.log t").exit_code == 0
    log = io.read("first.log")
    expect run_command("--undo first.log t") == CommandResult {
      stdout: """
        restored "bob/x\\ny"
        restored "ann/My Docs/a -rf"
        restored "ann/My Docs"
        restored "ann/My Docs/thesis v2.tar.gz"
        4 restored, 0 kept.

        """,
    }

    expect run_command("--undo first.log t") == CommandResult { stdout: "0 restored, 0 kept.\n" }
    expect listing() == before and io.read("first.log") == log
    expect_refusal("--rename first.log t", "first.log")

    expect run_command("--rename second.log --at-least option t") == CommandResult {
      stdout: """
        renamed "bob/x\\ny" to "x_y"
        renamed "ann/My Docs/a -rf" to "a-rf"
        2 renamed, 0 kept.

        """,
    }

    write_file("t/bob/x\ny", "five")
    expect run_command("--undo second.log t") == CommandResult {
      exit_code: 1,
      stdout: """
        kept "bob/x\\ny": its old name is taken
        restored "ann/My Docs/a -rf"
        1 restored, 1 kept.

        """,
    }

    expect listing().last_items(2) == ["bob/x\ny: five", "bob/x_y: four"]
  })
}

test "undoing goes by name, and keeps what has gone or can't be renamed" with scenarios {
  with_files(["t/a 1", "t/b 1/c 1", "t/d/e 1"], () => {
    expect run_command("--rename log t").exit_code == 0
    io.save("t/a_1", "edited")
    io.remove_tree("t/b_1")
    file_details.chmod("t/d", 0o500)
    expect run_command("--undo log t") == CommandResult {
      exit_code: 1,
      stdout: """
        restored "a 1"
        kept "b 1": neither its old name nor its new one exists
        kept "b 1/c 1": neither its old name nor its new one exists
        kept "d/e 1": it can't be renamed: access is denied
        1 restored, 3 kept.

        """,
    }

    expect listing() == ["a 1: edited", "d/", "d/e_1: "]
  })
}

test "the names inside a kept folder are restored where they are" with scenarios {
  with_files(["t/a 1/plain/b 1/c 1", "t/a 1.txt"], () => {
    expect run_command("--rename log t").exit_code == 0
    write_file("t/a 1/plain/b_1", "newcomer")
    expect run_command("--undo log t").stdout.ends_with("3 restored, 1 kept.\n")
    expect run_command("--undo log t").stdout
      == "kept \"a 1\": its old name is taken\n0 restored, 1 kept.\n"
    expect listing().filter(line => not line.ends_with("/")).sorted()
      == ["a 1.txt: ", "a 1/plain/b_1: newcomer", "a_1/plain/b 1/c 1: "]
  })
}

test "the names inside a folder that never got its new name are restored too" with scenarios {
  with_files(["t/a 1/b 1"], () => {
    expect run_command("--rename log t").exit_code == 0
    io.rename("t/a_1", "t/a 1")
    if each(true, false) { io.make_folders("t/a_1") } else { write_file("t/a_1", "") }
    expect run_command("--undo log t").stdout
      == "kept \"a 1\": its old name is taken\nrestored \"a 1/b 1\"\n1 restored, 1 kept.\n"
  })
}

test "a run with nothing to rename can be undone too" with scenarios {
  with_files(["t/a"], () => {
    expect run_command("--rename log t") == CommandResult { stdout: "0 renamed, 0 kept.\n" }
    expect run_command("--undo log t") == CommandResult { stdout: "0 restored, 0 kept.\n" }
  })
}

// Users keep their logs, so this text mustn't be brought up to date.
const earlier_log = """
  misread rename log, version 1
  in "/here/t"
  "My Docs/x\\ny" to "x_y"
  "My Docs" to "My_Docs"
  end, with the checksum f0f66e2a

  """

test "a log that an earlier version wrote still undoes" with scenarios {
  with_files(["t/My_Docs/x_y"], () => {
    write_file("log", earlier_log)
    expect run_command("--undo log t").exit_code == 0
    expect listing() == ["My Docs/", "My Docs/x\ny: "]
  })
}
