// Decides which readings a finding lists. Most paths only repeat one another, so one is listed only
// if it does some new harm.
//
// A folder's piece is on every path below it, and there may be 100,000 of those. Four shortcuts
// spare them, in the order in which a path meets them:
// 1. `admit`, in cuts.stet, spares whole paths. Of those that a later name spoils too, it passes a
//    folder only enough to stand for the rest.
// 2. `first_own`, in blame.stet, spares a path the pieces that its folder's path has too, as long
//    as they can do no worse here. It can't tell that of a wildcard, so it stops at the first.
// 3. `Repeats`, in repeats.stet, takes over there. It tries such pieces on one path, and gives
//    each path that's like it only their worst effect.
// 4. `drop_repeats`, below, cuts the effects that are left down to the worst and the new.
//
// The third relies on the fourth. It leaves out only what that would drop, so the listing is the
// same without it, and it has to start afresh for each listing.
part of survey

// What an effect does, whichever piece causes it.
data Harm { outcome: Outcome, rank: Rank }

// The readings that a finding has so far, and the harms that they do.
type Listing { readings: List<Reading>, harms: Set<Harm> }
  claim are_listed(@harms, @readings)

// Begins with the readings of the name itself, which are listed even if they do no harm.
fn Listing.new(take readings: List<Reading>) -> Listing {
  claim result.readings == old readings

  var harms = Set<Harm>()
  for reading in readings { add_harms(edit harms, reading) }
  Listing { readings, harms }
}

// Adds the readings of the paths that the entry's name answers for.
fn Listing.add_paths(edit self, edit reader: Reader, entry: Id, paths: [Spoiled]) {
  proved require reader.tree.top < entry
    and every path in paths { entry <= path.id < reader.tree.entries.size }
  proved require every reading in @readings { is_right(reader.tree, entry, reading) }
  claim every reading in @readings { is_right(reader.tree, entry, reading) }
  claim every reading in old @readings { @readings.has(reading) }
  claim every reading in @readings { (old @readings).has(reading) or is_of_path(paths, reading) }
  claim every rank: Rank {
    if all_at_most(@readings, rank) { all_covered(reader.tree, entry, paths, rank) }
  }

  reader.repeats = Repeats()  // What it tried for another finding isn't in this listing.

  tree = reader.tree
  for path in paths {
    var found = reader.readings_of(entry, path.id, :at_top, path.mishandlings)
    spec whole = found
    if path.id != entry { @drop_repeats(edit found) }
    proof thinning_keeps_right(tree, entry, path.id, path.mishandlings, whole, found)
    proof readings_cover(tree, entry, path.id, :at_top, path.mishandlings, found)
    @add_new(found)
  }
}

// Adds what other shells' `read` makes of the entry's name.
fn Listing.add_other_reads(edit self, edit reader: Reader, entry: Id) {
  proved require reader.tree.top < entry < reader.tree.entries.size
  claim every reading in old @readings { @readings.has(reading) }
  claim every reading in @readings {
    (old @readings).has(reading)
      or (reading.meant == entry
        and reading.place is :in_folder
        and is_right(reader.tree, entry, reading))
  }

  for word in other_reads(reader.tree.entries[entry].name) {
    pieces: List<Piece> = [:literal(word)]
    effects = reader.name_effects(entry, pieces)
    @add_if_new(Reading { meant: entry, place: :in_folder, mishandlings: [:read], pieces, effects })
  }
}

// Leaves each reading its worst effect, and those that are new. Otherwise all that a folder's
// wildcard hits would be kept again for each path below it. `Repeats` relies on these being
// dropped.
fn Listing.drop_repeats(self, edit found: List<Reading>) {
  claim found.size == (old found).size
  claim every at in 0..found.size { is_thinned((old found)[at], found[at]) }

  for edit reading in found {
    if reading.effects.is_empty() { continue }
    reading.effects = reading.effects[..1] + reading.effects[1..].filter(effect => @is_new(effect))
  }
}

fn Listing.add_new(edit self, take found: List<Reading>) {
  claim every reading in old @readings { @readings.has(reading) }
  claim every reading in @readings { (old @readings).has(reading) or (old found).has(reading) }
  claim every rank: Rank {
    if all_at_most(@readings, rank) { all_at_most(old found, rank) }
  }

  for reading in take found { @add_if_new(reading) }
}

fn Listing.add_if_new(edit self, take reading: Reading) {
  if not reading.effects.any(effect => @is_new(effect)) { return }
  add_harms(edit @harms, reading)
  @readings.push(reading)
}

fn Listing.is_new(self, effect: Effect) -> Bool { not @harms.has(harm_of(effect)) }

fn add_harms(edit harms: Set<Harm>, reading: Reading) {
  claim every harm in harms {
    (old harms).has(harm) or any effect in reading.effects { effect.rank == harm.rank }
  }

  for effect in reading.effects { harms.add(harm_of(effect)) }
}

fn harm_of(effect: Effect) -> Harm { Harm { outcome: effect.outcome, rank: effect.rank } }
