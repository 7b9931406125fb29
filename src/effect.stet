// What the pieces of a misread name would do in the tree, and how bad that is.
import ./expansion
import ./mishandling { Piece }
import ./tree { Entry, Id, Tree }

// From the mildest to the worst. The three in the middle could do any harm, but name no victim.
pub type Rank =
  | harmless   // no other entry is hit
  | own        // another file of the same owner is hit
  | option     // a piece is taken for an option
  | code       // a piece may be run as shell code
  | unchecked  // a piece leads where the survey can't see
  | other      // somebody else's file is hit
  | folder     // a whole folder is hit, or an entry that may be one

pub type Outcome =
  | hit(Id)
  | hit_through(link: Id, target: Id)  // by a command that follows links, as chmod and cp do
  | option
  | expands_to_option(Id)
  | code
  | unchecked

// `piece` is a position in the list of pieces.
pub data Effect { piece: Size, outcome: Outcome, rank: Rank }

// Ranks a hit on `victim` by a command that was meant for `meant`.
pub fn rank_of_hit(meant: Entry, victim: Entry) -> Rank {
  claim (result == :folder) == (victim.kind is :folder(_) | :unexamined)
  claim result is :own | :other | :folder

  // A hit is only played down when both files are known to have the same owner.
  claim (result == :own)
    == (victim.kind is :file | :link(_) and victim.owner is some(user) and meant.owner == user)

  if victim.kind is :folder(_) | :unexamined { return :folder }
  if victim.owner is not none and victim.owner == meant.owner { :own } else { :other }
}

// If the effect is a hit, it's on another entry of the tree, and it's ranked as a hit on that one.
pub spec fn is_sound(tree: Tree, meant: Id, effect: Effect) -> Bool {
  match effect.outcome {
    :hit(victim) | :hit_through(_, victim) => victim != meant
      and victim < tree.entries.size
      and meant < tree.entries.size
      and effect.rank == rank_of_hit(tree.entries[meant], tree.entries[victim])
    else => true
  }
}

// Returns what a command would do, worst first, if it ran in the folder `start` and got these
// pieces in place of the entry `meant`. It leaves out the pieces before `first`, and any that are
// harmless.
pub fn effects_of(tree: Tree, meant: Id, start: Id, pieces: [Piece], first: Size) -> List<Effect> {
  claim every effect in result { is_sound(tree, meant, effect) }
  claim every effect in result { Int(effect.rank) <= Int(result[0].rank) }

  var effects = List<Effect>(), seen = Set<Outcome>()
  for piece in first..pieces.size {
    if pieces[first..piece].has(pieces[piece]) { continue }
    for outcome in outcomes_of(tree, meant, start, pieces[piece]) {
      rank: Rank = match outcome {
        :hit(victim) | :hit_through(_, victim) => {
          if victim == meant or not seen.add(:hit(victim)) { continue }
          rank_of_hit(tree.entries[meant], tree.entries[victim])
        }
        :option | :expands_to_option(_) => :option
        :code => :code
        :unchecked => :unchecked
      }

      effects.push(Effect { piece, outcome, rank })
    }
  }

  effects.sort_by_int(effect => -Int(effect.rank))
  effects
}

fn outcomes_of(tree: Tree, meant: Id, start: Id, piece: Piece) -> Set<Outcome> {
  var outcomes = Set<Outcome>()
  match piece {
    :literal(word) => add_word(edit outcomes, tree, meant, start, word)
    :pattern(word) => add_pattern(edit outcomes, tree, meant, start, word)
    :option(_) => outcomes.add(:option)
    :code(_) => outcomes.add(:code)
    :broken => {}
  }

  outcomes
}

// A lone dash is an ordinary operand of rm, mv and cp.
fn is_option(word: [u8]) -> Bool { word.size > 1 and word[0] == '-' }

// A word with a leading dash is looked up too, since it names a file if it comes after `--`.
fn add_word(edit outcomes: Set<Outcome>, tree: Tree, meant: Id, start: Id, word: [u8]) {
  if is_option(word) { outcomes.add(:option) }
  match tree.look_up(start, word) {
    :found(id) => add_hit(edit outcomes, tree, meant, id)
    :missing => {}
    :unknown => outcomes.add(:unchecked)
  }
}

fn add_pattern(edit outcomes: Set<Outcome>, tree: Tree, meant: Id, start: Id, word: [u8]) {
  expanded = expansion.expand(tree, start, word)
  if expanded.is_partial { outcomes.add(:unchecked) }

  // The shell passes on a pattern that matches nothing as it is.
  if expanded.matches.is_empty() { add_word(edit outcomes, tree, meant, start, word) }
  for id in expanded.matches {
    add_hit(edit outcomes, tree, meant, id)
    if is_option(tree.entries[id].name) and not word.has('/') and tree.entries[id].parent == start {
      outcomes.add(:expands_to_option(id))
    }
  }
}

fn add_hit(edit outcomes: Set<Outcome>, tree: Tree, meant: Id, id: Id) {
  // Where the entry that was meant leads is no fault of its name.
  if id == meant { return }

  outcomes.add(:hit(id))
  match tree.follow(id) {
    :found(target) => if target != id { outcomes.add(:hit_through(id, target)) }
    :missing => {}
    :unknown => outcomes.add(:unchecked)
  }
}
