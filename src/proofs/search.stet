part of search

// The proof that the order of the readings doesn't matter.

// Each of the sightings is among the others, on any line.
spec fn are_among(sightings: [Sighting], others: [Sighting]) -> Bool {
  every seen in sightings {
    any other in others {
      other.toward == seen.toward and other.stretch == seen.stretch
    }
  }
}

// Moving a reading to another line, or repeating it, changes neither the stretches nor whether
// there are any.
pub proof fn ignores_order(sightings: [Sighting], others: [Sighting]) {
  require are_among(sightings, others) and are_among(others, sightings)
  claim (faults(sightings) catch _ { [] }) == (faults(others) catch _ { [] })
}
