// Checks on random trees that each harm is put down to the right name. It has two slow models,
// `expect_no_hit_played_down` and `model_harms`.
import random
import ./samples { findings_of, fresh_effects, listed_effects, path_of, random_tree }

table Syntax | text: Str {
  letter     | "a"
  space      | " "
  line       | "\n"
  dots       | "a.."
  quote      | "'"
  backslash  | `\`
  star       | "*"
  open_set   | "["
  close_set  | "]"
  open       | "\{"
  comma      | ","
  close      | "}"
  tilde      | "~"
  equals     | "="
  hash       | "#"
}

test "a path is only misread if some name in it is blamed" (
  names: List<List<Syntax>>,
  way: Mishandling,
) {
  var sample = Tree.new("/top", 1), id = sample.top, is_blamed = false
  for parts in names.filter(parts => not parts.is_empty()).first_items(4) {
    id = sample.add(id, parts.first_items(3).map(part => part.text).join(""), :folder(true), 1)
    if spoils_path(way, sample, id) and is_misread(sample.entries[id].name) { is_blamed = true }
    expect is_blamed or not way.misreads(handed(sample, id, :at_top))
  }
}

// The other entries that a command could touch if it got this piece in place of `meant`.
fn model_victims(sample: Tree, meant: Id, start: Id, piece: Piece) -> List<Id> {
  (:literal(word) | :pattern(word)) = piece else return []
  var named = List<Id>(), expander = Expander()
  if piece is :pattern(_) { named = expander.expand(sample, start, word).matches.keys() }
  if named.is_empty() and sample.look_up(start, word) is :found(id) { named.push(id) }

  var found = List<Id>()
  for id in named.filter(id => id != meant) {
    found.push(id)
    if sample.follow(id) is :found(target) and target != meant { found.push(target) }
  }

  found
}

// The ranks at which a victim is listed in the findings for an entry and the folders above it.
fn listed_ranks(sample: Tree, all: [Finding], entry: Id, victim: Id) -> List<Rank> {
  var ranks = List<Rank>()
  for finding in all {
    if not "{path_of(sample, entry)}/".starts_with("{path_of(sample, finding.entry)}/") { continue }
    for effect in listed_effects(finding) {
      if effect.outcome is :hit(id) | :hit_through(_, id) and id == victim {
        ranks.push(effect.rank)
      }
    }
  }

  ranks
}

// This takes every name and every path through every mishandling, and leaves out no piece. It's the
// only model that finds and ranks victims without effect.stet, so it alone catches a slip there.
fn expect_no_hit_played_down(sample: Tree) {
  all = findings_of(sample)
  for id in sample.top + 1..sample.entries.size {
    meant = sample.entries[id]
    for (start, text) in [
      (meant.parent, copy meant.name),
      (sample.top, concat(["./", sample.path(id)])),
    ] {
      for piece in Mishandling.all.flat_map(mishandling => mishandling.pieces(text)) {
        for victim in model_victims(sample, id, start, piece) {
          least: Rank = match sample.entries[victim].kind {
            :folder(_) => :folder
            else => if sample.entries[victim].owner == meant.owner { :own } else { :other }
          }

          expect listed_ranks(sample, all, id, victim).any(rank => Int(rank) >= Int(least))
        }
      }
    }
  }
}

test "every hit is listed for the name or a folder above it, and none is played down" (seed: Int) {
  var rng = random.new(seed)
  for _ in 0..20 { expect_no_hit_played_down(random_tree(edit rng)) }
}

fn is_word(piece: Piece) -> Bool { piece is :literal(_) | :pattern(_) | :code('*' | '?' | '[') }

// How many words of a path have ended by the end of this entry's name, whatever comes below it.
fn words_ended_by(sample: Tree, id: Id, way: Mishandling) -> Int {
  path = handed(sample, id, :at_top).map(byte => if byte is '*' | '?' | '[' { 'w' } else { byte })
  closed = ["", "'", "\""].map(quote => way.pieces(concat([path, "/BELOW", quote])))
  pieces = closed.first_where(pieces => not pieces.has(:broken)) else closed[0]
  pieces.count(piece => piece is :literal(word) and not word.contains("BELOW"))
}

// The positions of the pieces of the path to `meant` that count against `entry`.
fn model_blame(sample: Tree, entry: Id, meant: Id, way: Mishandling, is_last: Bool) -> List<Int> {
  tree.Entry { parent, kind, .. } = sample.entries[entry]
  before = words_ended_by(sample, parent, way)
  after = words_ended_by(sample, entry, way)
  folder_pieces = way.pieces(handed(sample, parent, :at_top))
  var blamed = List<Int>()
  for at, piece in way.pieces(handed(sample, meant, :at_top)) {
    is_cut = is_word(piece) and before < after and before <= at <= after
    ends_before = is_word(piece) and at < before
    is_folders_code = piece is :code(_) and folder_pieces.get(at) == piece
    if piece is :unfinished(_) {
      if meant == entry { blamed.push(at) }
    } else if (is_cut and kind is :folder(_))
        or (is_last and not ends_before and not is_folders_code) {
      blamed.push(at)
    }
  }

  blamed
}

// Keeps the worst rank for each victim, and for each other harm.
fn note_harms(edit harms: Map<Outcome, Rank>, effects: [Effect]) {
  for effect in effects {
    harm = if effect.outcome is :hit_through(_, id) { Outcome.hit(id) } else { effect.outcome }
    edit rank = harms.get_or_insert(harm, effect.rank)
    if Int(effect.rank) > Int(rank) { rank = effect.rank }
  }
}

// This tries every piece of every path, and works out whom each counts against without span.stet.
// It's the only model that catches a harm that's put down to the wrong name.
fn model_harms(sample: Tree) -> Map<Id, Map<Outcome, Rank>> {
  var harms = Map<Id, Map<Outcome, Rank>>()
  for meant in sample.top + 1..sample.entries.size {
    tree.Entry { name, parent, .. } = sample.entries[meant]
    if name.has(0x01) { _ = harms.get_or_insert(meant, Map()) }
    for word in other_reads(name) {
      effects = fresh_effects(sample, meant, parent, [:literal(word)])
      note_harms(edit harms.get_or_insert(meant, Map()), effects)
    }

    for way in Mishandling.all {
      if way.misreads(name) {
        effects = fresh_effects(sample, meant, parent, way.pieces(name))
        note_harms(edit harms.get_or_insert(meant, Map()), effects)
      }

      pieces = way.pieces(handed(sample, meant, :at_top))
      var entry = meant, is_last = true
      while entry != sample.top {
        spoils = spoils_path(way, sample, entry)
        for at in model_blame(sample, entry, meant, way, is_last and spoils) {
          effects = fresh_effects(sample, meant, sample.top, [pieces[at]])
          note_harms(edit harms.get_or_insert(entry, Map()), effects)
        }

        if spoils { is_last = false }
        entry = sample.entries[entry].parent
      }
    }
  }

  harms
}

fn expect_model_harms(sample: Tree) {
  var listed = Map<Id, Map<Outcome, Rank>>()
  for finding in findings_of(sample) {
    note_harms(edit listed.get_or_insert(finding.entry, Map()), listed_effects(finding))
  }

  expect listed == model_harms(sample)
}

test "a finding lists the harm of just those pieces that count against its name" (seed: Int) {
  var rng = random.new(seed)
  for _ in 0..5 { expect_model_harms(random_tree(edit rng)) }
  expect_model_harms(random_tree(edit rng, max_extra: 60, owners: 1 + rng.below(4)))
}
