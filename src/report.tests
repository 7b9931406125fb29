import random
import ./samples { findings_of, id_of, partly_seen, random_tree, skipped_in, tree_of }

fn text_of(
  sample: Tree,
  lowest: Rank = :harmless,
  is_short: Bool = true,
  skip: [Str] = [],
) -> Text {
  var out = List<u8>()
  output.write(
    Report(sample, skipped_in(sample, skip), lowest, is_short),
    bytes => out.extend(bytes),
  )
  out.into_text() else panic("a report is UTF-8")
}

test "findings are ranked, and say what's hit and how" {
  sample = tree_of(["bob/", "bob/thesis", "a\u{1b}'", "-rf", "copy -> bob/thesis", "my copy"])
  expect text_of(sample) == """
    [other] "my copy"
      rename to "my_copy"
      split, unquoted, xargs, eval: in its folder, "my copy" becomes "my" "copy"
        "copy" hits the file "bob/thesis" of user 2, through the link "copy"
        "copy" hits the link "copy" of user 1

    [option] "-rf"
      rename to "rf"
      dash: in its folder, "-rf" becomes option "-rf"
        "-rf" is taken for an option

    [harmless] "a\\x1b'"
      rename to "a"
      xargs, eval: in its folder, "a\\x1b'" becomes (a broken command)
        no other entry is hit

    6 names surveyed, 3 misread: 1 other, 1 option, 1 harmless.

    """
}

test "milder findings can be left out, and are still counted" {
  expect text_of(tree_of(["a b", "-c"]), :code)
    == "2 names surveyed, 2 misread: 1 option, 1 harmless.\n"
}

test "a skipped name isn't counted, but can still be hit, and its name is still taken" {
  sample = tree_of(["build/", "build/-rf", "my build", "my_build"])
  expect text_of(sample, skip: ["build", "my_build"]) == """
    [folder] "my build"
      rename to "my_build-2"
      split, unquoted, xargs, eval: in its folder, "my build" becomes "my" "build"
        "build" hits the whole folder "build" of user 1

    1 name surveyed, 1 misread: 1 folder.
    2 skipped.

    """
}

test "a short report keeps the worst hits, and counts the rest" {
  sample = tree_of(["*", "a", "b", "c", "d", "e", "f", "z/"])
  short = text_of(sample)
  expect short.contains(`"*" hits the whole folder "z" of user 1`)
  expect short.count(" hits ") == 5 and short.contains("and 2 more, which --all lists")
  expect text_of(sample, is_short: false).count(" hits ") == 7
}

test "a short report counts the readings and the unread folders that it leaves out" {
  var lines: List<Text> = ["a /"]
  for i in 0..7 { lines += ["a /{i}/", "a /{i}/locked/"] }
  for i in 0..7 { lines += ["c d/", "d/", "d/{i}", "c d/{i}"] }
  sample = tree_of(Set.of(lines).keys().map(line => line[..]))
  short = text_of(sample)
  all = text_of(sample, is_short: false)
  expect short.count("any paths below") == 5 and all.count("any paths below") == 7
  expect short.count(`"./c d/`) == 4 and all.count(`"./c d/`) == 7
  expect short.count("\n  and 2 more") == 1 and short.count("\n  and 3 more") == 1
  expect not all.contains("more, which")
}

test "whatever the names, only line ends are control characters" (
  names: List<List<u8>>,
  ending: Text,
) {
  var sample = Tree.new("/top", 1), folder = sample.top
  for index, bytes in names.first_items(6) {
    name = concat([bytes.first_items(100), " {index}", ending.first_bytes(100)])
      .filter(byte => byte != '/')
    _ = sample.add(folder, concat([name, "*"]), :link(name), 1)
    folder = sample.add(folder, name, :folder(true), 2)
  }

  expect text_of(sample, is_short: false).chars.all(c => c == '\n' or not c.is_unsafe_to_print())
}

test "each finding of the rank asked for is printed once, after all that are worse" (
  seed: Int,
  lowest: Rank,
) {
  var rng = random.new(seed)
  sample = partly_seen(random_tree(edit rng), edit rng)
  findings = findings_of(sample)
  var expected = List<Text>()
  for rank in reverse Rank.all[Int(lowest)..] {
    for finding in findings.filter(finding => finding.rank == rank) {
      expected.push("[{rank.name}] {quoted(sample.path(finding.entry))}")
      expected.push("  rename to {quoted(finding.replacement)}")
    }
  }

  printed = text_of(sample, lowest)
  expect printed.lines()
      .filter(line => line.starts_with("[") or line.starts_with("  rename"))
      .join("\n")
    == expected.join("\n")
}

test "however little was seen, a replacement is free in the whole tree or has a warning" (
  seed: Int,
) {
  var rng = random.new(seed)
  for _ in 0..20 {
    var whole = random_tree(edit rng)
    for folder in whole.top..whole.entries.size {
      if whole.entries[folder].kind is :folder(_) { _ = whole.add(folder, "unnamed", :file, 1) }
    }

    seen = partly_seen(whole, edit rng)
    for finding in findings_of(seen) {
      folder = id_of(whole, seen.path(seen.entries[finding.entry].parent))
      expect whole.step(folder, finding.replacement) is :missing
        or finding_lines(seen, finding, is_short: true)[2].contains("may be taken")
    }
  }
}

const latin_cafe: List<u8> = ['c', 'a', 'f', 0xe9]

test "a name that ends partway through a character joins the next line" {
  var sample = tree_of(["café"])
  _ = sample.add(sample.top, latin_cafe, :file, 1)
  _ = sample.add(sample.top, concat([latin_cafe, ".doc"]), :file, 1)
  expect text_of(sample) == """
    [unchecked] "caf\\xe9"
      rename to "caf"
      lines, read: in its folder, "caf\\xe9" becomes (a word that runs on)
        "\\xe9" joins it to whatever comes next, so it may hit anything

    3 names surveyed, 1 misread: 1 unchecked.

    """
}

test "a name that bash may garble says why, beside the hits that other shells would make" {
  var sample = tree_of(["a", "a \u{1}", "x\u{1}y"])
  _ = sample.add(sample.top, concat([latin_cafe, `\s`]), :file, 1)
  expect text_of(sample) == """
    [unchecked] "a \\x01"
      rename to "a-2"
      bash's read may garble a name with the byte "\\x01", so it may hit anything
      split, unquoted, xargs, eval: in its folder, "a \\x01" becomes "a" "\\x01"
        "a" hits the file "a" of user 1

    [unchecked] "caf\\xe9\\\\s"
      rename to "caf_s"
      bash's read may garble a name with an unfinished character before a backslash or a line break, so it may hit anything
      read, xargs, eval: in its folder, "caf\\xe9\\\\s" becomes "caf\\xe9s"
        no other entry is hit

    [unchecked] "x\\x01y"
      rename to "x_y"
      bash's read may garble a name with the byte "\\x01", so it may hit anything

    4 names surveyed, 3 misread: 3 unchecked.

    """
}

test "the line on garbling takes no hit's place in a short report, and lowers no rank" {
  short = text_of(tree_of(["* \u{1}", "a", "b", "c", "d", "e/"]))
  expect short.starts_with(`[folder] "* \x01"`) and short.count(" hits ") == 5
}

test "another shell's read is listed only if it does some new harm" {
  expect text_of(tree_of([`a b \x`, "a"])).count("read") == 2  // once, and in the summary
  expect text_of(tree_of([`a b \x`, "a b"]))
    .contains(`  read: in its folder, "a b \\x" becomes "a b"` + "\n    \"a b\" hits the file")
}
