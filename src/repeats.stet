// The pieces that end in a folder's name are the same on all the paths below it, and a wildcard
// among them may hit thousands of entries. So they're tried on one path, which stands for all that
// are like it.
//
// What this leaves out is only what `Listing.drop_repeats` would drop: effects that aren't a
// reading's worst, and that the same finding has from an earlier path. If that ever keeps more, so
// must this.
import ./effect {
  Effect, Outcome, causes, does_at_most, due_rank, effects_of, is_sound, touched_by, touches,
  worst_rank,
}
import ./expansion { Expander }
import ./mishandling { Piece }
import ./tree { Id, Tree }

// What has been tried for one finding, by a path's first pieces and the first of them that counts.
pub type Repeats { heads: Map<(List<Piece>, Size), Head> }

type Head {
  trials: List<Trial> = [],
  reach: Reach? = none,  // It's only worked out once a second path has these pieces.
}

// The worst that the pieces did in place of an entry.
data Trial { meant: Id, worst: Effect? }

// The entries that the pieces touch, and the owners of the files among those.
data Reach { touched: Set<Id>, owners: Set<Int> }

pub fn Repeats.new() -> Repeats { Repeats { heads: Map() } }

// Does as `effects_of` does for a path from the top, whose pieces before `shared_end` other paths
// share. If those did just the same for an earlier path, only the worst of their effects is
// returned again.
pub fn Repeats.effects_of(
  edit self,
  edit expander: Expander,
  tree: Tree,
  meant: Id,
  pieces: [Piece],
  first: Size,
  shared_end: Size,
) -> List<Effect> {
  proved require first <= shared_end <= pieces.size and meant < tree.entries.size
  proved require expander.is_true_of(tree) and @is_true_of(tree)
  claim expander.is_true_of(tree) and @is_true_of(tree)
  claim every effect in result { is_sound(tree, meant, tree.top, pieces, effect) }
  claim every effect in result { Int(effect.rank) <= Int(result[0].rank) }
  claim every at in first..pieces.size {
    does_at_most(tree, meant, tree.top, pieces[at], worst_rank(result))
  }

  edit head = @heads.get_or_insert((copy pieces[..shared_end], first), Head {})
  if head.reach is none and head.trials.any(trial => trial.meant != meant) {
    head.reach = reach_of(edit expander, tree, pieces[first..shared_end])
  }

  if head.reach is some(reach)
      and head.trials.first_where(trial => reach.is_alike(tree, trial.meant, meant))
        is some(trial) {
    proof holds_for_alike(tree, pieces[..shared_end], first, reach, trial, meant)
    later = effects_of(edit expander, tree, meant, tree.top, pieces, shared_end)
    var effects = later.filter(effect => not reach.has_victim_of(effect))
    if trial.worst is some(worst) { effects.insert(0, worst) }
    effects.sort_by_int(effect => -Int(effect.rank))
    prove Int(trial.worst?.rank else :harmless) <= Int(worst_rank(effects))
    prove every effect in later { Int(effect.rank) <= Int(worst_rank(effects)) }

    return effects
  }

  effects = effects_of(edit expander, tree, meant, tree.top, pieces, first)
  trial = Trial { meant, worst: effects.first_where(effect => effect.piece < shared_end) }
  prove is_trial_of(tree, pieces[..shared_end], first, trial)
  head.trials.push(trial)
  effects
}

fn reach_of(edit expander: Expander, tree: Tree, pieces: [Piece]) -> Reach {
  proved require expander.is_true_of(tree)
  claim expander.is_true_of(tree) and is_reach_of(tree, pieces, result)

  var touched = Set<Id>(), owners = Set<Int>()
  for piece in pieces {
    touched.add_all(touched_by(edit expander, tree, tree.top, piece))
  }

  for id in touched {
    entry = tree.entries[id]
    if entry.kind is not :folder(_) and entry.owner is some(user) { owners.add(user) }
  }

  Reach { touched, owners }
}

// Whether the pieces do just the same in place of two different entries. All that matters of an
// entry is whether they touch it, and whether its owner has a file that they hit.
fn Reach.is_alike(self, tree: Tree, a: Id, b: Id) -> Bool {
  a != b
    and not @touched.has(a)
    and not @touched.has(b)
    and @victim_owner(tree, a) == @victim_owner(tree, b)
}

fn Reach.victim_owner(self, tree: Tree, id: Id) -> Int? {
  if tree.entries[id].owner is some(user) and @owners.has(user) { user } else { none }
}

// A reading lists a victim only for the first piece that hits it.
fn Reach.has_victim_of(self, effect: Effect) -> Bool {
  effect.outcome is :hit(id) | :hit_through(_, id) and @touched.has(id)
}

pub spec fn Repeats.is_true_of(self, tree: Tree) -> Bool {
  every key, head in @heads {
    key.1 <= key.0.size
      and every trial in head.trials { is_trial_of(tree, key.0, key.1, trial) }
      and if head.reach is some(reach) { is_reach_of(tree, key.0[key.1..], reach) }
  }
}

spec fn is_trial_of(tree: Tree, pieces: [Piece], first: Size, trial: Trial) -> Bool {
  trial.meant < tree.entries.size
    and if trial.worst is some(worst) {
      first <= worst.piece and is_sound(tree, trial.meant, tree.top, pieces, worst)
    }
    and every at in first..pieces.size {
      does_at_most(tree, trial.meant, tree.top, pieces[at], trial.worst?.rank else :harmless)
    }
}

spec fn is_reach_of(tree: Tree, pieces: [Piece], reach: Reach) -> Bool {
  every id: Id {
    reach.touched.has(id) == any piece in pieces { touches(tree, tree.top, piece, id) }
  }
    and every id in reach.touched {
      tree.entries.get(id) is some(entry)
        and if entry.kind is not :folder(_) and entry.owner is some(user) { reach.owners.has(user) }
    }
}

proof fn holds_for_alike(
  tree: Tree,
  pieces: [Piece],
  first: Size,
  reach: Reach,
  trial: Trial,
  meant: Id,
) {
  require first <= pieces.size and meant < tree.entries.size
  require is_trial_of(tree, pieces, first, trial) and is_reach_of(tree, pieces[first..], reach)
  require reach.is_alike(tree, trial.meant, meant)
  claim is_trial_of(tree, pieces, first, Trial { meant, worst: trial.worst })
  claim every id in reach.touched {
    due_rank(tree, meant, :hit(id)) is some(due)
      and Int(due) <= Int(trial.worst?.rank else :harmless)
  }

  prove every id in reach.touched {
    due_rank(tree, meant, :hit(id)) == due_rank(tree, trial.meant, :hit(id))
  }

  prove every at in first..pieces.size {
    every id: Id {
      if touches(tree, tree.top, pieces[at], id) { reach.touched.has(id) }
    }
  }

  // This step keeps the proof quick.
  prove every at in first..pieces.size {
    every outcome: Outcome {
      if causes(tree, meant, tree.top, pieces[at], outcome)
          and outcome is :hit(id) | :hit_through(_, id) {
        reach.touched.has(id)
      }
    }
  }

  prove every at in first..pieces.size {
    every outcome: Outcome {
      causes(tree, meant, tree.top, pieces[at], outcome)
          == causes(tree, trial.meant, tree.top, pieces[at], outcome)
        and if causes(tree, meant, tree.top, pieces[at], outcome) {
          due_rank(tree, meant, outcome) == due_rank(tree, trial.meant, outcome)
        }
    }
  }

  prove every at in first..pieces.size {
    every id: Id {
      if touches(tree, tree.top, pieces[at], id) {
        causes(tree, meant, tree.top, pieces[at], :hit(id)) or any link: Id {
          causes(tree, meant, tree.top, pieces[at], :hit_through(link, id))
        }
      }
    }
  }
}
