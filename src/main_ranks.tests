// Tests which names are findings, at what rank, and what the report says of them.
import file_details
import server/scenarios { CommandResult, main_host, run_command }
import ./main { with_files }

test "a tree of safe names has no finding, and exits with 0" with scenarios {
  with_files(["t/ann/notes.txt"], () => {
    expect run_command("t") == CommandResult { stdout: "2 names surveyed, none misread.\n" }
  })
}

test "whole characters, and a control character alone, make no finding" with scenarios {
  with_files(["t/café", "t/日本/€", "t/Icon\r"], () => {
    expect run_command("t") == CommandResult { stdout: "4 names surveyed, none misread.\n" }
  })
}

test "a name that would hit another student's folder ranks as folder" with scenarios {
  with_files(["t/ann/notes for bob", "t/bob/thesis"], () => {
    summary = "4 names surveyed, 1 misread: 1 folder.\n"
    expect run_command("t") == CommandResult {
      exit_code: 1,
      stdout: """
        [folder] "ann/notes for bob"
          rename to "notes_for_bob"
          split, unquoted, xargs, eval: from the top, "./ann/notes for bob" becomes "./ann/notes" "for" "bob"
            "bob" hits the whole folder "bob" of user 0
          split, unquoted, xargs, eval: in its folder, "notes for bob" becomes "notes" "for" "bob"
            no other entry is hit

        {summary}
        """,
    }
  })
}

test "a final backslash, an ampersand and an open quote each get their own rank" with scenarios {
  with_files(["t/Q&A", "t/Bob's", `t/a\`], () => {
    expect run_command("t") == CommandResult {
      exit_code: 1,
      stdout: """
        [unchecked] "a\\\\"
          rename to "a"
          read: in its folder, "a\\\\" becomes (a word that runs on)
            "\\\\" joins it to whatever comes next, so it may hit anything
          xargs: in its folder, "a\\\\" becomes "a\\n" (a word that runs on)
            "\\\\" joins it to whatever comes next, so it may hit anything
          eval: in its folder, "a\\\\" becomes "a\\\\" (a word that runs on)
            "\\\\" joins it to whatever comes next, so it may hit anything

        [code] "Q&A"
          rename to "Q_A"
          eval: in its folder, "Q&A" becomes shell syntax "&"
            "&" may make the shell run or expand what follows

        [harmless] "Bob's"
          rename to "Bobs"
          xargs, eval: in its folder, "Bob's" becomes (a broken command)
            no other entry is hit

        3 names surveyed, 3 misread: 1 unchecked, 1 code, 1 harmless.

        """,
    }
  })
}

test "a disputed set and a garbled name each say why they're unchecked" with scenarios {
  with_files(["t/[^b]x", "t/x\u{1}y"], () => {
    expect run_command("--all t") == CommandResult {
      exit_code: 1,
      stdout: """
        [unchecked] "[^b]x"
          rename to "b_x"
          wildcard, unquoted, eval: in its folder, "[^b]x" becomes pattern "[^b]x"
            "[^b]x" may reach more than could be checked, so it may hit anything

        [unchecked] "x\\x01y"
          rename to "x_y"
          bash's read may garble a name with the byte "\\x01", so it may hit anything

        2 names surveyed, 2 misread: 2 unchecked.

        """,
    }
  })
}

test "what can't be checked, and code, rank below a known hit" with scenarios {
  (paths, summary): (List<Str>, Str) = each(
    (["t/Lab /wk 1", "t/Old /x y"], "4 names surveyed, 4 misread: 4 unchecked.\n"),
    (["t/bob/thesis", "t/bob;", "t/[^b]ob"], "4 names surveyed, 2 misread: 1 unchecked, 1 code.\n"),
  )
  with_files(paths, () => {
    expect run_command("--at-least other t") == CommandResult { stdout: summary }
  })
}

// Code.

test "a name that makes eval define a function ranks as code" with scenarios {
  with_files(["t/ann/()(sh x)", "t/ann/notes", "t/ann/x", "t/bob/thesis"], () => {
    expect run_command("--at-least other t")
      == CommandResult { stdout: "6 names surveyed, 1 misread: 1 code.\n" }
  })
}

test "a name with parentheses ranks as code only if it begins with an empty pair" with scenarios {
  with_files(["t/() sh y", "t/( )(sh z)", "t/essay (1)", "t/(1) essay", "t/f()"], () => {
    expect run_command("--rename a.log --at-least code t") == CommandResult {
      stdout: """
        renamed "( )(sh z)" to "sh_z"
        renamed "() sh y" to "sh_y"
        2 renamed, 0 kept.

        """,
    }
  })
}

// What a shell's `read` does.

test "a name that bash's read turns into another's ranks as unchecked" with scenarios {
  with_files(["t/ann lee/thesis", "t/ann lee\u{1} "], () => {
    expect run_command("--at-least other t")
      == CommandResult { stdout: "3 names surveyed, 2 misread: 1 unchecked, 1 harmless.\n" }
  })
}

test "a name that bash may garble is a finding, and the names below it aren't" with scenarios {
  with_files(
    ["t/d\u{1}/notes", "t/x\u{1}y", "t/x\u{2}y", "t/x\u{7f}y", "t/Icon\r", `t/é\z`],
    () => {
      expect run_command("--rename a.log --dry-run t") == CommandResult {
        stdout: """
          renamed "d\\x01" to "d"
          renamed "x\\x01y" to "x_y"
          renamed "é\\\\z" to "é_z"
          3 renamed, 0 kept.
          Dry run: nothing was changed.

          """,
      }
    },
  )
}

test "a name that dash's read turns into a folder's ranks as folder" with scenarios {
  with_files(["t/ann lee/thesis", `t/ann lee \x`], () => {
    expect run_command("--rename a.log --dry-run --at-least folder t") == CommandResult {
      stdout: """
        renamed "ann lee \\\\x" to "ann_lee_x"
        1 renamed, 0 kept.
        Dry run: nothing was changed.

        """,
    }
  })
}

// Which name a piece counts against.

const lab_findings = """
  [unchecked] "bob/Lab "
    rename to "Lab"
    split, unquoted, xargs, eval: from the top, "./bob/Lab /wk 1" becomes "./bob/Lab" "/wk" "1"
      "/wk" leads outside what was surveyed, so it may hit anything there
    split, unquoted, read, xargs, eval: in its folder, "Lab " becomes "Lab"
      no other entry is hit

  [unchecked] "bob/Lab /wk 1"
    rename to "wk_1"
    split, unquoted, xargs, eval: from the top, "./bob/Lab /wk 1" becomes "./bob/Lab" "/wk" "1"
      "/wk" leads outside what was surveyed, so it may hit anything there
    split, unquoted, xargs, eval: in its folder, "wk 1" becomes "wk" "1"
      no other entry is hit

  """

test "a piece counts against the names that cut it off, and not those after it" with scenarios {
  with_files(["t/bob/Lab /wk 1/r 1"], () => {
    expect run_command("t") == CommandResult {
      exit_code: 1,
      stdout: """
        {lab_findings}
        [harmless] "bob/Lab /wk 1/r 1"
          rename to "r_1"
          split, unquoted, xargs, eval: in its folder, "r 1" becomes "r" "1"
            no other entry is hit

        4 names surveyed, 3 misread: 2 unchecked, 1 harmless.

        """,
    }
  })
}

test "the names that lead out of the tree are listed, and no others" with scenarios {
  with_files(["t/bob/Lab /wk 1/r 1", "t/bob/Lab /wk 1/r 2", "t/bob/Lab /wk 1/old work/r 3"], () => {
    expect run_command("--at-least unchecked t") == CommandResult {
      exit_code: 1,
      stdout: "{lab_findings}\n7 names surveyed, 6 misread: 2 unchecked, 4 harmless.\n",
    }
  })
}

test "what a name does alone doesn't count against its folder" with scenarios {
  with_files(["t/My Docs/a -rf"], () => {
    expect run_command("t") == CommandResult {
      exit_code: 1,
      stdout: """
        [option] "My Docs/a -rf"
          rename to "a-rf"
          split, unquoted, xargs, eval: in its folder, "a -rf" becomes "a" "-rf"
            "-rf" is taken for an option

        [harmless] "My Docs"
          rename to "My_Docs"
          split, unquoted, xargs, eval: in its folder, "My Docs" becomes "My" "Docs"
            no other entry is hit

        2 names surveyed, 2 misread: 1 option, 1 harmless.

        """,
    }
  })
}

// Parts that can't be read.

test "a misread folder that can't be listed ranks as it does when it can" with scenarios {
  with_files(["t/ann/x /etc"], () => {
    expect run_command("t --at-least own").stdout.starts_with(`[unchecked] "ann/x "`)

    main_host().edit_disk(disk => { disk.denied = ["t/ann/x "] })
    expect run_command("t --at-least own") == CommandResult {
      exit_code: 3,
      stdout: """
        [unchecked] "ann/x "
          rename to "x"
          any paths below "ann/x " are misread too, and weren't all read, so they may hit anything
          split, unquoted, read, xargs, eval: in its folder, "x " becomes "x"
            no other entry is hit

        2 names surveyed, 1 misread: 1 unchecked.

        """,
      stderr: "misread: can't read \"ann/x \": access is denied\n",
    }
  })
}

test "a hit on a folder that can't be examined still ranks as one" with scenarios {
  with_files(["t/ann/old/a", "t/ann/old notes"], () => {
    file_details.chmod("t/ann", 0o400)
    result = run_command("t --at-least folder")
    expect result.exit_code == 3 and result.stdout.starts_with(`[folder] "ann/old notes"`)
    expect result.stdout.contains(`"old" hits the possible folder "ann/old"`)
  })
}
