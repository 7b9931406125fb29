// Decides which of the survey's suggestions to carry out.
import ./effect { Rank }
import ./rename_log { Change }
import ./survey { Finding }
import ./tree { Id, Tree, is_name }

// Why a name has to stay.
pub type Obstacle =
  | link(Id)  // this link needs it
  | unlisted  // its folder wasn't listed in full, so the new name may be in use

pub data Step { entry: Id, rank: Rank, new_name: List<u8>, obstacle: Obstacle? }

// Returns a step for each finding that a report would list, in the report's order. `given_path` is
// the top's path as the user typed it, which the links in the tree may use too.
pub fn steps(tree: Tree, lowest: Rank, given_path: [u8]) -> List<Step> {
  needed = tree.needed_names([tree.entries[tree.top].name, last_name(given_path)])
  var planned = List<Step>()
  survey.each_finding(tree, finding => {
    Finding { entry, rank, replacement, .. } = finding
    if Int(rank) >= Int(lowest) {
      planned.push(Step {
        entry,
        rank,
        new_name: replacement,
        obstacle: obstacle(tree, needed, entry),
      })
    }
  })

  planned.sort_by_int(step => -Int(step.rank))
  planned
}

fn last_name(path: [u8]) -> List<u8> {
  path.split('/').filter(name => is_name(name)).last() else []
}

fn obstacle(tree: Tree, needed: Map<Id, Id>, entry: Id) -> Obstacle? {
  if needed.get(entry) is some(link) { return :link(link) }
  if tree.entries[tree.entries[entry].parent].may_hide_names() { :unlisted } else { none }
}

// Returns the renames that nothing is in the way of.
pub fn changes(tree: Tree, planned: [Step]) -> List<Change> {
  planned
    .filter(step => step.obstacle is none)
    .map(step => Change { path: tree.path(step.entry), new_name: step.new_name })
}
