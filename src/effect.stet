// What the pieces of a misread name would do in the tree, and how bad that is.
import ./expansion { Expander, Expansion, expanded, is_expansion_of }
import ./mishandling { Piece }
import ./tree { Entry, Id, Lookup, Tree }

// From the mildest to the worst. The three in the middle could do any harm, but name no victim.
pub type Rank =
  | harmless   // no other entry is hit
  | own        // another file of the same owner is hit
  | option     // a piece is taken for an option
  | code       // a piece may be run as shell code
  | unchecked  // the survey can't tell what a piece hits
  | other      // somebody else's file is hit
  | folder     // a whole folder is hit, or an entry that may be one

pub type Outcome =
  | hit(Id)
  | hit_through(link: Id, target: Id)  // by a command that follows links, as chmod and cp do
  | option
  | expands_to_option(Id)
  | code
  | unchecked

// `piece` is a position in the list of pieces.
pub data Effect { piece: Size, outcome: Outcome, rank: Rank }

// Ranks a hit on `victim` by a command that was meant for `meant`.
pub fn rank_of_hit(meant: Entry, victim: Entry) -> Rank {
  claim (result == :folder) == (victim.kind is :folder(_) | :unexamined)
  claim result is :own | :other | :folder

  // A hit is only played down when both files are known to have the same owner.
  claim (result == :own)
    == (victim.kind is :file | :link(_) and victim.owner is some(user) and meant.owner == user)

  if victim.kind is :folder(_) | :unexamined { return :folder }
  if victim.owner is not none and victim.owner == meant.owner { :own } else { :other }
}

// Whether a command that runs in the folder `start` is handed a path to the entry for this piece.
pub spec fn leads_to(tree: Tree, start: Id, piece: Piece, id: Id) -> Bool {
  is_expanded_to(tree, start, piece, id) or is_passed_on(tree, start, piece, :found(id))
}

spec fn is_expanded_to(tree: Tree, start: Id, piece: Piece, id: Id) -> Bool {
  piece is :pattern(word) and expanded(tree, start, word) is some(found) and found.matches.has(id)
}

// The word that the command gets as it is, if there's one.
spec fn operand(tree: Tree, start: Id, piece: Piece) -> [u8]? {
  match piece {
    :literal(word) => word
    :pattern(word) if expanded(tree, start, word) is some(found) and found.matches.is_empty() =>
      word
    else => none
  }
}

spec fn is_passed_on(tree: Tree, start: Id, piece: Piece, lookup: Lookup) -> Bool {
  operand(tree, start, piece) is some(word) and tree.resolved(start, word, false) == lookup
}

// Whether the piece has this outcome, when it's given in place of the entry `meant`.
pub spec fn causes(tree: Tree, meant: Id, start: Id, piece: Piece, outcome: Outcome) -> Bool {
  match outcome {
    :hit(victim) => victim != meant and leads_to(tree, start, piece, victim)
    :hit_through(link, victim) => link != meant
      and leads_to(tree, start, piece, link)
      and tree.followed(link) == :found(victim)
      and victim != link
      and victim != meant
    :option => piece is :option(_) or operand(tree, start, piece) is some(['-', _, ..])
    :expands_to_option(id) => is_expanded_to(tree, start, piece, id)
      and piece is :pattern(word)
      and not word.has('/')
      and tree.entries.get(id) is some(entry)
      and entry.parent == start
      and entry.name is ['-', _, ..]
    :code => piece is :code(_)
    :unchecked => piece is :joined | :unfinished(_)
      or is_passed_on(tree, start, piece, :unknown)
      or (piece is :pattern(word)
        and expanded(tree, start, word) is some(found)
        and found.is_partial)
      or any link: Id {
        link != meant and leads_to(tree, start, piece, link) and tree.followed(link) == :unknown
      }
  }
}

// The rank that an outcome deserves. It's none for a hit on an entry that isn't in the tree.
pub spec fn due_rank(tree: Tree, meant: Id, outcome: Outcome) -> Rank? {
  match outcome {
    :hit(victim) | :hit_through(_, victim) =>
      rank_of_hit(try tree.entries.get(meant), try tree.entries.get(victim))
    :option | :expands_to_option(_) => :option
    :code => :code
    :unchecked => :unchecked
  }
}

// The effect's own piece causes it, and it has the rank that it deserves.
pub spec fn is_sound(tree: Tree, meant: Id, start: Id, pieces: [Piece], effect: Effect) -> Bool {
  effect.piece < pieces.size
    and causes(tree, meant, start, pieces[effect.piece], effect.outcome)
    and due_rank(tree, meant, effect.outcome) == effect.rank
}

// Nothing that the piece causes deserves a worse rank than this.
pub spec fn does_at_most(tree: Tree, meant: Id, start: Id, piece: Piece, rank: Rank) -> Bool {
  every outcome: Outcome {
    if causes(tree, meant, start, piece, outcome) {
      due_rank(tree, meant, outcome) is some(due) and Int(due) <= Int(rank)
    }
  }
}

pub fn worst_rank(effects: [Effect]) -> Rank { effects.first()?.rank else :harmless }

// Returns what a command would do, worst first, if it ran in the folder `start` and got these
// pieces in place of the entry `meant`. It leaves out the pieces before `first`, and any that are
// harmless.
pub fn effects_of(
  edit expander: Expander,
  tree: Tree,
  meant: Id,
  start: Id,
  pieces: [Piece],
  first: Size,
) -> List<Effect> {
  proved require expander.is_true_of(tree)
  claim expander.is_true_of(tree)
  claim every effect in result {
    first <= effect.piece and is_sound(tree, meant, start, pieces, effect)
  }

  claim every j in 0..result.size {
    every i in 0..j { Int(result[j].rank) <= Int(result[i].rank) }
  }

  claim every at in first..pieces.size {
    does_at_most(tree, meant, start, pieces[at], worst_rank(result))
  }

  // No harm is put down to a later piece than the first that causes it.
  claim every at in first..pieces.size {
    every outcome: Outcome {
      if causes(tree, meant, start, pieces[at], outcome) {
        has_rank_of(result, tree, meant, outcome, at)
      }
    }
  }

  var effects = List<Effect>(), seen = Set<Outcome>(), tried = Set<Piece>()
  for piece in first..pieces.size {
    invariant expander.is_true_of(tree)
    invariant every done in tried {
      any at in first..piece { pieces[at] == done }
    }

    invariant every effect in effects {
      first <= effect.piece and is_sound(tree, meant, start, pieces, effect)
    }

    invariant every outcome in seen { has_rank_of(effects, tree, meant, outcome, piece) }
    invariant every at in first..piece {
      every outcome: Outcome {
        if causes(tree, meant, start, pieces[at], outcome) {
          has_rank_of(effects, tree, meant, outcome, at)
        }
      }
    }

    if not tried.add(pieces[piece]) { continue }
    outcomes = outcomes_of(edit expander, tree, meant, start, pieces[piece])
    for outcome in outcomes {
      invariant every effect in effects {
        first <= effect.piece and is_sound(tree, meant, start, pieces, effect)
      }

      invariant every done in seen { has_rank_of(effects, tree, meant, done, piece) }
      invariant every done in outcomes {
        _rest.has(done) or has_rank_of(effects, tree, meant, done, piece)
      }

      invariant every at in first..piece {
        every done: Outcome {
          if causes(tree, meant, start, pieces[at], done) {
            has_rank_of(effects, tree, meant, done, at)
          }
        }
      }

      rank: Rank = match outcome {
        :hit(victim) | :hit_through(_, victim) => {
          if not seen.add(:hit(victim)) { continue }
          rank_of_hit(tree.entries[meant], tree.entries[victim])
        }
        :option | :expands_to_option(_) => :option
        :code => :code
        :unchecked => :unchecked
      }

      effects.push(Effect { piece, outcome, rank })
    }
  }

  effects.sort_by_int(effect => -Int(effect.rank))
  effects
}

spec fn has_rank_of(effects: [Effect], tree: Tree, meant: Id, outcome: Outcome, last: Int) -> Bool {
  any effect in effects {
    effect.piece <= last and due_rank(tree, meant, outcome) == effect.rank
  }
}

fn outcomes_of(
  edit expander: Expander,
  tree: Tree,
  meant: Id,
  start: Id,
  piece: Piece,
) -> Set<Outcome> {
  proved require expander.is_true_of(tree)
  claim expander.is_true_of(tree)
  claim every outcome: Outcome {
    result.has(outcome) == causes(tree, meant, start, piece, outcome)
  }

  var outcomes = Set<Outcome>()
  match piece {
    :literal(word) => add_word(edit outcomes, tree, meant, start, word)
    :pattern(word) => {
      found = expander.expand(tree, start, word)
      add_pattern(edit outcomes, tree, meant, start, word, found)
    }
    :option(_) => outcomes.add(:option)
    :code(_) => outcomes.add(:code)
    :joined | :unfinished(_) => outcomes.add(:unchecked)
    :broken => {}
  }

  outcomes
}

// Whether the piece leads to the entry, directly or through a link.
pub spec fn touches(tree: Tree, start: Id, piece: Piece, id: Id) -> Bool {
  leads_to(tree, start, piece, id) or any link: Id {
    leads_to(tree, start, piece, link) and tree.followed(link) == :found(id)
  }
}

// These are the entries that the piece would hit in place of one that isn't in the tree.
pub fn touched_by(edit expander: Expander, tree: Tree, start: Id, piece: Piece) -> Set<Id> {
  proved require expander.is_true_of(tree)
  claim expander.is_true_of(tree)
  claim every id: Id { result.has(id) == touches(tree, start, piece, id) }

  var touched = Set<Id>()
  outcomes = outcomes_of(edit expander, tree, tree.entries.size, start, piece)
  for outcome in outcomes {
    invariant every id in touched { touches(tree, start, piece, id) }
    invariant every done in outcomes {
      _rest.has(done) or if done is :hit(id) | :hit_through(_, id) { touched.has(id) }
    }

    if outcome is :hit(id) | :hit_through(_, id) { touched.add(id) }
  }

  prove every id: Id {
    if leads_to(tree, start, piece, id) { id < tree.entries.size and outcomes.has(:hit(id)) }
  }

  prove every link: Id {
    if leads_to(tree, start, piece, link) and tree.followed(link) is :found(id) {
      id == link or outcomes.has(:hit_through(link, id))
    }
  }

  touched
}

// A quick test, which is false only if the piece is harmless whatever entry it's given in place of.
pub fn may_do_harm(tree: Tree, start: Id, piece: Piece) -> Bool {
  claim result or every meant: Id {
    every outcome: Outcome { not causes(tree, meant, start, piece, outcome) }
  }

  :literal(word) = piece else return true
  is_option(word) or tree.look_up(start, word) is not :missing
}

// A lone dash is an ordinary operand of rm, mv and cp.
fn is_option(word: [u8]) -> Bool { word.size > 1 and word[0] == '-' }

// A word with a leading dash is looked up too, since it names a file if it comes after `--`.
fn add_word(edit outcomes: Set<Outcome>, tree: Tree, meant: Id, start: Id, word: [u8]) {
  if is_option(word) { outcomes.add(:option) }
  match tree.look_up(start, word) {
    :found(id) => add_hit(edit outcomes, tree, meant, id)
    :missing => {}
    :unknown => outcomes.add(:unchecked)
  }
}

fn add_pattern(
  edit outcomes: Set<Outcome>,
  tree: Tree,
  meant: Id,
  start: Id,
  word: [u8],
  found: Expansion,
) {
  proved require is_expansion_of(tree, start, word, found)
  claim every outcome: Outcome {
    outcomes.has(outcome)
      == ((old outcomes).has(outcome) or causes(tree, meant, start, :pattern(word), outcome))
  }

  if found.is_partial { outcomes.add(:unchecked) }

  // The shell passes on a pattern that matches nothing as it is.
  if found.matches.is_empty() { add_word(edit outcomes, tree, meant, start, word) }
  spec before = outcomes
  for id in found.matches {
    invariant every outcome: Outcome {
      if outcomes.has(outcome) {
        (old outcomes).has(outcome) or causes(tree, meant, start, :pattern(word), outcome)
      }
    }

    invariant every outcome in before { outcomes.has(outcome) }
    invariant every done in found.matches {
      _rest.has(done)
        or (has_hit(outcomes, tree, meant, done)
          and (outcomes.has(:expands_to_option(done))
            or not causes(tree, meant, start, :pattern(word), :expands_to_option(done))))
    }

    add_hit(edit outcomes, tree, meant, id)
    if is_option(tree.entries[id].name) and not word.has('/') and tree.entries[id].parent == start {
      outcomes.add(:expands_to_option(id))
    }
  }
}

spec fn has_hit(outcomes: Set<Outcome>, tree: Tree, meant: Id, id: Id) -> Bool {
  id == meant
    or (outcomes.has(:hit(id)) and match tree.followed(id) {
      :found(target) => target == id or target == meant or outcomes.has(:hit_through(id, target))
      :missing => true
      :unknown => outcomes.has(:unchecked)
    })
}

fn add_hit(edit outcomes: Set<Outcome>, tree: Tree, meant: Id, id: Id) {
  // Where the entry that was meant leads is no fault of its name.
  if id == meant { return }

  outcomes.add(:hit(id))
  match tree.follow(id) {
    :found(target) => if target != id and target != meant { outcomes.add(:hit_through(id, target)) }
    :missing => {}
    :unknown => outcomes.add(:unchecked)
  }
}
