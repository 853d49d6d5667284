// How much mud a mason lays on.
import math
import ./chance
import ./people { Hand }
import ./place { Place }

const usual_coat = 13.5

// Mud slumps off a wall that's already thick, and sooner off a corner, so the coats thin out as
// they near these depths. That's what rounds the corners, and it keeps an old wall from growing
// without end.
const fullest_face = 760.0
const fullest_corner = 520.0

// Returns the thickness in millimeters of the year's coat, over plaster that's `depth` deep.
pub fn coat_thickness(seed: Int, year: Size, place: Place, depth: Int) -> Int {
  claim result >= 1
  claim never panics
  claim terminates

  hand = people.mason(place.bay, year).hand(seed)
  richness = chance.between(0.75, 1.3, seed, -3, year)
  fullest = if place.is_corner { fullest_corner } else { fullest_face }
  room = inherited_swell(seed, place) - F64(depth) / fullest
  (usual_coat * richness * weight(hand, place) * room).round().to_int_clamped(1, 100)
}

// Masons learn their stroke from the one before, so each bay's hands keep favoring the same
// stretches of wall, and over the decades those swell.
fn inherited_swell(seed: Int, place: Place) -> F64 {
  at = place.position
  stroke = chance.between(0.7, 1.5, seed, -5, place.bay)
  start = chance.between(0.0, math.tau, seed, -6, place.bay)
  1.0 + 0.2 * (start + stroke * at.y + 0.5 * (at.x + at.z)).sin()
}

fn weight(hand: Hand, place: Place) -> F64 {
  at = place.position
  height = (at.y / 9.0).clamp(0.0, 1.0)
  match hand {
    :generous => 1.35
    :sparing => 0.8
    :rounding => if place.is_corner { 0.7 } else { 1.2 }
    :sweeping => 1.05 + 0.5 * ((at.x + at.z) * 1.1 + at.y * 1.4).sin()
    :grounded => 1.5 - 0.8 * height
    :reaching => 0.75 + 0.6 * height
  }
}
