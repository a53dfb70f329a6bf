// Which of the fit chart's dots a pointer is aimed at. It goes by their middles alone, since they
// overlap and some are larger.
import ./plan { MeterId }

// A place in the window, in pixels.
pub data Spot { x: F64, y: F64 }

pub fn Spot.distance_to(self, other: Spot) -> F64 { (@x - other.x).hypot(@y - other.y) }

pub data Mark { meter: MeterId, middle: Spot }

pub const reach = 12.0

pub fn nearest(marks: [Mark], pointer: Spot) -> MeterId? {
  claim (result is not none) == any mark in marks { mark.middle.distance_to(pointer) <= 12.0 }
  claim if result is some(meter) {
    any mark in marks {
      mark.meter == meter and mark.middle.distance_to(pointer) <= 12.0 and every other in marks {
        not (other.middle.distance_to(pointer) < mark.middle.distance_to(pointer))
      }
    }
  }

  in_reach = marks.filter(mark => mark.middle.distance_to(pointer) <= reach)
  in_reach.min_by(mark => mark.middle.distance_to(pointer))?.meter
}

expect Spot { x: 1.0, y: 7.0 }.distance_to(Spot { x: 4.0, y: 3.0 }) == 5.0
