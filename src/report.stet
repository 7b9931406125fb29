// Puts the findings into words, worst first.
import io
import ./effect { Effect, Rank }
import ./escape { quoted }
import ./mishandling { Garbling, Piece }
import ./output { Line, Output, skipped_line }
import ./skipping { Skipped }
import ./survey { Finding, Reading }
import ./tree { Id, Tree }

// How many items of each of a finding's lists a short report shows.
const short_list_size = 5

const may_be_taken = "  that name may be taken, since its folder wasn't listed in full"

data Section { rank: Rank, lines: List<Line> }

pub type Report { sections: List<Section>, summary: Line, skipped: Line? }
  claim every i in 1..@sections.size { Int(@sections[i - 1].rank) >= Int(@sections[i].rank) }

// Surveys the tree. Findings below `lowest` are only counted.
pub fn Report.new(tree: Tree, skipped: Skipped, lowest: Rank, is_short: Bool) -> Report {
  proved require skipped.is_true_of(tree)

  var sections = List<Section>(), counts = Map<Rank, Int>()
  survey.each_finding(tree, skipped, finding => {
    counts.increment(finding.rank)
    if Int(finding.rank) >= Int(lowest) {
      sections.push(Section { rank: finding.rank, lines: finding_lines(tree, finding, is_short) })
    }
  })

  sections.sort_by_int(section => -Int(section.rank))
  Report {
    sections,
    summary: summary(skipped.surveyed_count(tree), counts),
    skipped: skipped.count(tree).map(skipped_line),
  }
}

pub fn Report.has_findings(self) -> Bool { not @sections.is_empty() }

pub Report is Output {
  fn each_line(self, handle: fn(Line) fails io.Error) {
    for section in @sections {
      for line in section.lines { handle(line) }
      handle("")
    }

    handle(@summary)
    if @skipped is some(line) { handle(line) }
  }

  fn loss_message(self) -> Str { "the report is incomplete" }
}

fn summary(names: Int, counts: Map<Rank, Int>) -> Line {
  surveyed = "{names.with_noun("name", "names")} surveyed"
  if counts.is_empty() { return "{surveyed}, none misread." }
  by_rank =
    Rank.all.reversed().filter_map(rank => "{(try counts.get(rank)).with_commas()} {rank.name}")
  "{surveyed}, {counts.values().sum().with_commas()} misread: {by_rank.join(", ")}."
}

fn finding_lines(tree: Tree, finding: Finding, is_short: Bool) -> List<Line> {
  // A finding is printed under its own rank and path, and with its own replacement.
  claim result.size >= 2
  claim result[0] == "[{finding.rank.name}] {quoted(tree.path(finding.entry))}"
  claim result[1] == "  rename to {quoted(finding.replacement)}"

  // A replacement is only known to be free in a folder whose names were all seen.
  claim if tree.entries[tree.entries[finding.entry].parent].may_hide_names() {
    result.get(2) == may_be_taken
  }

  var lines = List<Line>()
  lines.push("[{finding.rank.name}] {quoted(tree.path(finding.entry))}")
  lines.push("  rename to {quoted(finding.replacement)}")
  if tree.entries[tree.entries[finding.entry].parent].may_hide_names() { lines.push(may_be_taken) }
  if finding.garbling is some(garbling) { lines.push("  {garbling_text(garbling)}") }

  limit = if is_short { short_list_size } else { Size.max_items() }
  for id in finding.unread.first_items(limit) { lines.push("  {unread_text(tree, id)}") }
  if finding.unread.size > limit { lines.push("  {more(finding.unread.size - limit)}") }

  for reading in finding.readings.first_items(limit) {
    lines.push("  {reading_text(tree, reading)}")
    for effect in reading.effects.first_items(limit) {
      lines.push("    {effect_text(tree, reading, effect)}")
    }

    if reading.effects.is_empty() { lines.push("    no other entry is hit") }
    if reading.effects.size > limit { lines.push("    {more(reading.effects.size - limit)}") }
  }

  if finding.readings.size > limit { lines.push("  {more(finding.readings.size - limit)}") }

  lines
}

fn garbling_text(garbling: Garbling) -> Text {
  cause = match garbling {
    :escape_byte => `the byte "\x01"`
    :unfinished_char => "an unfinished character before a backslash or a line break"
  }

  "bash's read may garble a name with {cause}, so it may hit anything"
}

fn unread_text(tree: Tree, id: Id) -> Text {
  path = quoted(tree.path(id))
  "any paths below {path} are misread too, and weren't all read, so they may hit anything"
}

fn more(count: Int) -> Text { "and {count.with_commas()} more, which --all lists" }

fn reading_text(tree: Tree, reading: Reading) -> Text {
  names = reading.mishandlings.map(mishandling => mishandling.name).join(", ")
  place = match reading.place {
    :in_folder => "in its folder"
    :at_top => "from the top"
  }

  pieces = if reading.pieces.is_empty() {
    "nothing"
  } else {
    reading.pieces.map(piece_text).join(" ")
  }

  "{names}: {place}, {quoted(survey.handed(tree, reading.meant, reading.place))} becomes {pieces}"
}

fn piece_text(piece: Piece) -> Text {
  match piece {
    :literal(word) => quoted(word)
    :pattern(word) => "pattern {quoted(word)}"
    :option(word) => "option {quoted(word)}"
    :code(byte) => "shell syntax {quoted([byte])}"
    :broken => "(a broken command)"
    :joined | :unfinished(_) => "(a word that runs on)"
  }
}

fn effect_text(tree: Tree, reading: Reading, effect: Effect) -> Text {
  claim if effect.outcome is :hit(victim) | :hit_through(_, victim) {
    result.contains(victim_text(tree, victim))
  }

  piece = match reading.pieces[effect.piece] {
    :literal(word) | :pattern(word) | :option(word) | :unfinished(word) => quoted(word)
    :code(byte) => quoted([byte])
    :joined => quoted(`\`)
    :broken => panic("a broken command has no effect")
  }

  match effect.outcome {
    :hit(victim) => "{piece} hits {victim_text(tree, victim)}"
    :hit_through(link, victim) =>
      "{piece} hits {victim_text(tree, victim)}, through the link {quoted(tree.path(link))}"
    :option => "{piece} is taken for an option"
    :expands_to_option(id) =>
      "{piece} expands to {quoted(tree.entries[id].name)}, which is taken for an option"
    :code => "{piece} may make the shell run or expand what follows"
    :unchecked => match reading.pieces[effect.piece] {
      :joined | :unfinished(_) => "{piece} joins it to whatever comes next, so it may hit anything"
      :pattern(_) => "{piece} may reach more than could be checked, so it may hit anything"
      else => "{piece} leads outside what was surveyed, so it may hit anything there"
    }
  }
}

fn victim_text(tree: Tree, id: Id) -> Text {
  claim result.contains(quoted(tree.path(id)))

  entry = tree.entries[id]
  kind = match entry.kind {
    :file => "file"
    :folder(_) => "whole folder"
    :link(_) => "link"
    :unexamined => "possible folder"
  }

  owner = if entry.owner is some(user) { " of user {user}" } else { "" }
  "the {kind} {quoted(tree.path(id))}{owner}"
}
