part of readings_file

// The ship is never sent to the wrong cable, from the records of a file to the stretch.
import ../reading { Point, Stretch, allows, is_within_error }

// If there's one fault and every reading is within its error, there's one stretch, and it holds the
// fault. It holds no point that a reading rules out. `readings` is what the records say.
pub proof fn finds_the_fault(rows: [Record], list: Route, readings: [Reading], fault: Point) {
  spec length = cable_in(list.segments)

  require rows.size > 0 and readings.size == rows.size
  require every i, stated in readings {
    states(rows[i].cells, list, stated) and is_within_error(stated, length, fault)
  }

  claim from_records(rows, list) returns sightings
    and search.faults(sightings) returns [stretch]
    and stretch.start * fault.per_meter <= fault.count <= stretch.end * fault.per_meter
    and every point: Int {
      if stretch.holds(point) {
        every stated in readings { allows(stated, length, point) }
      }
    }

  (below, above) = (fault.count / fault.per_meter, fault.count.ceil_div(fault.per_meter))
  prove every stated in readings {
    allows(stated, length, below) and allows(stated, length, above)
  } by {
    reading.allows_its_fault(stated, length, fault)
  }

  if from_records(rows, list) returns sightings {
    prove search.all_hold(sightings, below) and search.all_hold(sightings, above)
  }
}
