// A test set's reading, and the stretch of cable where it allows the fault to be.
import ./route { Shore }

// A stretch of cable, in meters from the first shore. Both ends are in it.
pub data Stretch { start: Int, end: Int } where 0 <= start <= end

pub fn Stretch.holds(self, point: Int) -> Bool { @start <= point <= @end }

pub const max_meters = 1_000_000_000

pub type Meters = Int where 0 <= it <= max_meters

pub type Percent = Decimal(2)

// How much longer the fiber is than the cable.
pub type Excess = Percent where 0 <= it <= 10

// `origin` is where the test set was, in meters of cable from the first shore. `meters` and `error`
// are lengths of fiber.
pub data Reading { origin: Int, toward: Shore, meters: Meters, error: Meters, excess: Excess }

// Whatever the excess, this much cable holds a whole number of meters of fiber.
const unit_cable = 10_000

fn Reading.unit_fiber(self) -> Int { unit_cable + @excess.units }

// The least cable that can lie between the test set and the fault.
pub fn Reading.nearest(self) -> Int {
  max(((@meters - @error) * unit_cable).floor_div(@unit_fiber()), 0)
}

fn Reading.farthest(self) -> Int { ((@meters + @error) * unit_cable).ceil_div(@unit_fiber()) }

// The cable between the test set and the shore that it faces. `length` is that of the whole cable.
pub fn Reading.cable_ahead(self, length: Int) -> Int {
  match @toward {
    :first => @origin
    :last => length - @origin
  }
}

// The point is between the test set and its shore, and less than a meter of cable outside the
// error.
pub spec fn allows(reading: Reading, length: Int, point: Int) -> Bool {
  beyond = if reading.toward is :last { point - reading.origin } else { reading.origin - point }
  0 <= point <= length
    and beyond >= 0
    and (beyond + 1) * (10_000 + reading.excess.units) > (reading.meters - reading.error) * 10_000
    and (beyond - 1) * (10_000 + reading.excess.units) < (reading.meters + reading.error) * 10_000
}

// A real fault needn't be at a whole meter. This one is `count` ÷ `per_meter` meters of cable from
// the first shore.
pub data Point { count: Int, per_meter: Int } where count >= 0 and per_meter > 0

// The fault is ahead of the test set, and the fiber to it is within the reading's error.
pub spec fn is_within_error(reading: Reading, length: Int, fault: Point) -> Bool {
  (origin, scale) = (reading.origin * fault.per_meter, 10_000 * fault.per_meter)
  beyond = if reading.toward is :last { fault.count - origin } else { origin - fault.count }
  fiber = beyond * (10_000 + reading.excess.units)
  fault.count <= length * fault.per_meter
    and beyond >= 0
    and (reading.meters - reading.error) * scale
      <= fiber
      <= (reading.meters + reading.error) * scale
}

// Rounding never loses a fault: a good reading allows the whole meter on each side of it.
pub proof fn allows_its_fault(reading: Reading, length: Int, fault: Point) {
  require is_within_error(reading, length, fault)
  claim allows(reading, length, fault.count / fault.per_meter)
  claim allows(reading, length, fault.count.ceil_div(fault.per_meter))
}

// Returns none if all that the reading allows is past the shore.
pub fn Reading.stretch(self, length: Int) -> Stretch? {
  require 0 <= @origin <= length
  claim every point: Int {
    (result is some(stretch) and stretch.holds(point)) == allows(self, length, point)
  }

  (near, far) = (@nearest(), min(@farthest(), @cable_ahead(length)))
  if near > far { return none }

  match @toward {
    :first => Stretch { start: @origin - far, end: @origin - near }
    :last => Stretch { start: @origin + near, end: @origin + far }
  }
}
