part of readings_file

// The ship is never sent to the wrong cable, from the records of a file to the stretch.
import ../reading { Point, Stretch, allows, is_within_error }

// If there's one fault and every reading is within its error, there's one stretch, and it holds the
// fault. It holds no point that a reading rules out. `readings` is what the records say.
pub fn finds_the_fault(
  rows: [Record],
  list: Route,
  readings: [Reading],
  fault: Point,
) -> List<Stretch> {
  spec length = cable_in(list.segments)

  proved require rows.size > 0 and readings.size == rows.size
  proved require every i, stated in readings {
    states(rows[i].cells, list, stated) and is_within_error(stated, length, fault)
  }

  claim succeeds and result.size == 1
  claim if succeeds {
    result[0].start * fault.per_meter <= fault.count <= result[0].end * fault.per_meter
  }

  claim every point: Int {
    if succeeds and result[0].holds(point) {
      every stated in readings { allows(stated, length, point) }
    }
  }

  spec (below, above) = (fault.count / fault.per_meter, fault.count.ceil_div(fault.per_meter))
  prove every stated in readings {
    allows(stated, length, below) and allows(stated, length, above)
  } by {
    reading.allows_its_fault(stated, length, fault)
  }

  sightings = from_records(rows, list)
  prove every i, stated in readings { is_seen_by(stated, length, sightings[i]) }
  prove search.all_hold(sightings, below) and search.all_hold(sightings, above)
  search.faults(sightings)
}
