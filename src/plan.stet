// Decides which of the survey's suggestions to carry out.
import ./effect { Rank }
import ./rename_log { Change }
import ./replacement { is_suggested }
import ./skipping { Skipped, is_skipped }
import ./survey { Finding }
import ./tree { Id, Tree, is_name, is_renamed, link_survives }

// Why a name has to stay.
pub type Obstacle =
  | link(Id)  // this link needs it
  | unlisted  // its folder wasn't listed in full, so the new name may be in use

pub data Step { entry: Id, rank: Rank, new_name: List<u8>, obstacle: Obstacle? }

// Returns a step for each finding that a report would list, in the report's order. `given_path` is
// the top's path as the user typed it, which the links in the tree may use too.
pub fn steps(tree: Tree, skipped: Skipped, lowest: Rank, given_path: [u8]) -> List<Step> {
  proved require skipped.is_true_of(tree)
  claim every step in result { is_sound(tree, step) }
  claim every step in result { not is_skipped(tree, skipped.names, step.entry) }

  needed = tree.needed_names([tree.entries[tree.top].name, last_name(given_path)])
  var planned = List<Step>()
  survey.each_finding(tree, skipped, finding => {
    invariant every step in planned { is_sound(tree, step) }
    invariant every step in planned { not is_skipped(tree, skipped.names, step.entry) }

    Finding { entry, rank, replacement, .. } = finding
    if Int(rank) >= Int(lowest) {
      planned.push(Step {
        entry,
        rank,
        new_name: replacement,
        obstacle: obstacle(tree, needed, entry),
      })
    }
  })

  planned.sort_by_int(step => -Int(step.rank))
  planned
}

fn last_name(path: [u8]) -> List<u8> {
  path.split('/').filter(name => is_name(name)).last() else []
}

fn obstacle(tree: Tree, needed: Map<Id, Id>, entry: Id) -> Obstacle? {
  if needed.get(entry) is some(link) { return :link(link) }
  if tree.entries[tree.entries[entry].parent].may_hide_names() { :unlisted } else { none }
}

// Returns the renames that nothing is in the way of.
pub fn changes(tree: Tree, planned: [Step]) -> List<Change> {
  claim every change in result {
    any step in planned {
      step.obstacle is none
        and change.path == tree.path(step.entry)
        and change.new_name == step.new_name
    }
  }

  planned
    .filter(step => step.obstacle is none)
    .map(step => Change { path: tree.path(step.entry), new_name: step.new_name })
}

// The step has the survey's own suggestion. It goes ahead only in a folder that was listed in full,
// and only if no working link needs the name.
spec fn is_sound(tree: Tree, step: Step) -> Bool {
  is_suggested(tree, step.entry, step.new_name)
    and (step.obstacle is not none
      or (not tree.entries[tree.entries[step.entry].parent].may_hide_names()
        and every link in tree.top..tree.entries.size { not tree.needs(link, step.entry) }))
}

// Whichever of the steps that go ahead succeed, a working link leads to the same entry afterward.
pub proof fn links_keep_working(tree: Tree, planned: [Step], after: Tree, link: Id) {
  require every step in planned { is_sound(tree, step) }
  require is_renamed(tree, after), tree.top <= link < tree.entries.size
  require every id, entry in after.entries {
    entry.name == tree.entries[id].name
      or any step in planned { step.entry == id and step.obstacle is none }
  }

  claim if tree.followed(link) is :found(end) { after.followed(link) == :found(end) }

  link_survives(tree, after, link)
}
