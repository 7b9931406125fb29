// Decides which readings a finding lists.
part of survey

// Adds the readings of these paths. Most of them only repeat one another, so one is kept only if it
// does some harm that none before it does.
fn add_path_readings(
  edit readings: List<Reading>,
  edit reader: Reader,
  entry: Id,
  spoiled: [Spoiled],
) {
  proved require reader.tree.top < entry
    and every path in spoiled { entry <= path.id < reader.tree.entries.size }
  proved require every reading in readings { is_right(reader.tree, entry, reading) }
  claim every reading in readings { is_right(reader.tree, entry, reading) }
  claim every reading in old readings { readings.has(reading) }
  claim every reading in readings { (old readings).has(reading) or is_of_path(spoiled, reading) }
  claim every rank: Rank {
    if all_at_most(readings, rank) { all_covered(reader.tree, entry, spoiled, rank) }
  }

  reader.repeats = Repeats()
  var harms = Set<(Outcome, Rank)>()
  for reading in readings { _ = add_harms(edit harms, reading) }

  for path in spoiled {
    var found = reader.readings_of(entry, path.id, :at_top, path.mishandlings)
    if path.id != entry { drop_repeats(edit found, harms) }
    proof readings_cover(reader.tree, entry, path.id, :at_top, path.mishandlings, found)
    add_new(edit readings, edit harms, found)
  }
}

// Adds what another shell's `read` makes of the name, if that does some new harm.
fn add_other_reads(edit readings: List<Reading>, edit reader: Reader, entry: Id) {
  proved require reader.tree.top < entry < reader.tree.entries.size
  claim every reading in old readings { readings.has(reading) }
  claim every reading in readings {
    (old readings).has(reading)
      or (reading.meant == entry
        and reading.place is :in_folder
        and is_right(reader.tree, entry, reading))
  }

  for word in other_reads(reader.tree.entries[entry].name) {
    pieces: List<Piece> = [:literal(word)]
    effects = reader.name_effects(entry, pieces)
    if effects.all(effect => readings.any(reading => reading.lists(effect))) { continue }
    readings.push(Reading {
      meant: entry,
      place: :in_folder,
      mishandlings: [:read],
      pieces,
      effects,
    })
  }
}

// Leaves each reading its worst effect, and those that are new. Otherwise all that a folder's
// wildcard hits would be kept again for each path below it.
fn drop_repeats(edit readings: List<Reading>, harms: Set<(Outcome, Rank)>) {
  for edit reading in readings {
    if reading.effects.is_empty() { continue }
    reading.effects = reading.effects[..1]
      + reading.effects[1..].filter(effect => not harms.has((effect.outcome, effect.rank)))
  }
}

// Adds those of the readings that do some new harm.
fn add_new(
  edit readings: List<Reading>,
  edit harms: Set<(Outcome, Rank)>,
  take found: List<Reading>,
) {
  proved require are_listed(harms, readings)
  claim are_listed(harms, readings)
  claim every reading in old readings { readings.has(reading) }
  claim every reading in readings { (old readings).has(reading) or (old found).has(reading) }
  claim every rank: Rank {
    if all_at_most(readings, rank) { all_at_most(old found, rank) }
  }

  for reading in take found {
    invariant are_listed(harms, readings)

    if add_harms(edit harms, reading) { readings.push(reading) }
  }
}

fn Reading.lists(self, harm: Effect) -> Bool {
  @effects.any(effect => effect.outcome == harm.outcome and effect.rank == harm.rank)
}

// Returns whether any of the reading's effects is new.
fn add_harms(edit harms: Set<(Outcome, Rank)>, reading: Reading) -> Bool {
  claim result
    == any effect in reading.effects { not (old harms).has((effect.outcome, effect.rank)) }
  claim every harm in harms {
    (old harms).has(harm) or (result and any effect in reading.effects { effect.rank == harm.1 })
  }

  var has_new = false
  for effect in reading.effects {
    if harms.add((effect.outcome, effect.rank)) { has_new = true }
  }

  has_new
}
