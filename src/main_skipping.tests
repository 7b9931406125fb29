// Tests --skip in a survey and in a renaming.
import file_details
import io
import server/scenarios { CommandResult, main_host, run_command, write_file }
import ./main { dry_run_line, expect_refusal, listing, with_files }
import ./rename_log

test "the names that belong to programs are skipped, and the rest are renamed" with scenarios {
  with_files([], () => {
    write_file("t/ann/.config/chrome/Login Data", "one")
    write_file("t/ann/.config/node_modules/x y", "")
    write_file("t/ann/My Site/node_modules/[id]", "two")
    write_file("t/ann/My Site/-draft", "three")
    write_file("t/bob/.config/Local State", "four")
    before = listing()
    skips = "--skip .config --skip node_modules"
    renames = """
      renamed "ann/My Site/-draft" to "draft"
      renamed "ann/My Site" to "My_Site"
      2 renamed, 0 kept.
      3 skipped.

      """
    expect run_command("--rename a.log {skips} --dry-run t")
      == CommandResult { stdout: renames + dry_run_line }
    expect run_command("--rename a.log {skips} --skip .config t")
      == CommandResult { stdout: renames }
    expect listing().filter(line => not line.ends_with("/")) == [
      "ann/.config/chrome/Login Data: one",
      "ann/.config/node_modules/x y: ",
      "ann/My_Site/draft: three",
      "ann/My_Site/node_modules/[id]: two",
      "bob/.config/Local State: four",
    ]
    expect rename_log.parse(io.read("a.log"))?.changes.size == 2
    expect run_command("{skips} t")
      == CommandResult { stdout: "4 names surveyed, none misread.\n3 skipped.\n" }

    expect_refusal("--undo a.log --skip .config t", "--skip")
    expect run_command("--undo a.log t") == CommandResult {
      stdout: "restored \"ann/My Site/-draft\"\nrestored \"ann/My Site\"\n2 restored, 0 kept.\n",
    }

    expect listing() == before
  })
}

test "a skipped file or folder gets no finding, and a longer name still does" with scenarios {
  with_files(["t/ann/Local State", "t/ann/build/Main$1.class", "t/ann/builds/-rf"], () => {
    expect run_command("--skip 'Local State' --skip build t") == CommandResult {
      exit_code: 1,
      stdout: """
        [option] "ann/builds/-rf"
          rename to "rf"
          dash: in its folder, "-rf" becomes option "-rf"
            "-rf" is taken for an option

        3 names surveyed, 1 misread: 1 option.
        2 skipped.

        """,
    }
  })
}

test "the folder's own name, a wildcard and another case skip nothing" with scenarios {
  with_files(["t/build/x y"], () => {
    expect run_command("--skip t --skip '*' --skip Build --at-least option t")
      == CommandResult { stdout: "2 names surveyed, 1 misread: 1 harmless.\n0 skipped.\n" }
  })
}

test "a link in a skipped folder keeps working, and a skipped name is never kept" with scenarios {
  with_files(["t/Lab 1/r 1", "t/bin/my tool"], () => {
    file_details.make_symlink("../Lab 1", "t/bin/lab")
    file_details.make_symlink("bin/my tool", "t/tool")
    expect run_command("--rename log --skip bin t") == CommandResult {
      exit_code: 1,
      stdout: """
        kept "Lab 1": the link "bin/lab" needs it
        renamed "Lab 1/r 1" to "r_1"
        1 renamed, 1 kept.
        1 skipped.

        """,
    }

    expect run_command("--rename other --skip bin --skip 'Lab 1' t")
      == CommandResult { stdout: "0 renamed, 0 kept.\n2 skipped.\n" }
  })
}

test "a skipped part that can't be read still makes the run incomplete" with scenarios {
  with_files(["t/.cache/a b", "t/open"], () => {
    main_host().edit_disk(disk => { disk.denied = ["t/.cache"] })
    (options, totals) =
      each(("", "1 name surveyed, none misread."), ("--rename log", "0 renamed, 0 kept."))
    expect run_command("{options} --skip .cache t") == CommandResult {
      exit_code: 3,
      stdout: "{totals}\n1 skipped.\n",
      stderr: "misread: can't read \".cache\": access is denied\n",
    }
  })
}
