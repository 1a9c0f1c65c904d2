// A test set's reading, and the stretch of cable where it allows the fault to be.
import ./route { Shore }

// A stretch of cable, in meters from the first shore. Both ends are in it.
pub data Stretch { start: Int, end: Int } where 0 <= start <= end

pub fn Stretch.holds(self, point: Int) -> Bool { @start <= point <= @end }

pub const max_meters = 1_000_000_000

pub type Meters = Int where 0 <= it <= max_meters

pub type Percent = Decimal(2)

// How much longer the fiber is than the cable.
pub type Excess = Percent where 0 <= it <= 10

// `origin` is where the test set was, in meters of cable from the first shore. `meters` and `error`
// are lengths of fiber.
pub data Reading { origin: Int, toward: Shore, meters: Meters, error: Meters, excess: Excess }

// Whatever the excess, this much cable holds a whole number of meters of fiber.
const unit_cable = 10_000

fn Reading.unit_fiber(self) -> Int { unit_cable + @excess.units }

// The least cable that can lie between the test set and the fault.
pub fn Reading.nearest(self) -> Int {
  max(((@meters - @error) * unit_cable).floor_div(@unit_fiber()), 0)
}

fn Reading.farthest(self) -> Int { ((@meters + @error) * unit_cable).ceil_div(@unit_fiber()) }

// The cable between the test set and the shore that it faces. `length` is that of the whole cable.
pub fn Reading.cable_ahead(self, length: Int) -> Int {
  match @toward {
    :first => @origin
    :last => length - @origin
  }
}

// Returns none if all that the reading allows is past the shore.
pub fn Reading.stretch(self, length: Int) -> Stretch? {
  require 0 <= @origin <= length

  (near, far) = (@nearest(), min(@farthest(), @cable_ahead(length)))
  if near > far { return none }

  match @toward {
    :first => Stretch { start: @origin - far, end: @origin - near }
    :last => Stretch { start: @origin + near, end: @origin + far }
  }
}
