// The ground around the mosque. Lengths are in meters.
import vectors { Vec3, vec3 }
import ../rules/season { Wall }

pub const radius = 18.0
pub const pit_radius = 2.2

pub const pits: List<Vec3<F64>> = [
  vec3(12.2, 0.0, 9.2), vec3(12.2, 0.0, -9.2), vec3(-12.2, 0.0, -9.2),
]

pub const wind_arrow = vec3(3.6, 0.0, 15.2)
pub const palm = vec3(-15.0, 0.0, 7.6)

// Whoever is on the ground keeps this far from the center, clear of the towers and the porches.
const clearance = vec3(9.5, 0.0, 12.7)

pub table pit_for(wall: Wall) -> Int {
  :middle_tower or :north_tower or :south => 0
  :south_tower or :east or :north         => 1
  :west                                   => 2
}

pub fn kept_clear(point: Vec3<F64>) -> Vec3<F64> {
  share = max(point.x.abs() / clearance.x, point.z.abs() / clearance.z)
  if share < 1.0 { point / share } else { point }
}

// Whether a point that's been kept clear is on the viewer's side of the mosque.
pub fn is_in_front(point: Vec3<F64>, toward: Vec3<F64>) -> Bool {
  max(point.x * toward.x.sign() / clearance.x, point.z * toward.z.sign() / clearance.z) > 0.99
}

expect kept_clear(vec3(4.75, 0.0, 1.0)) == vec3(9.5, 0.0, 2.0)
expect is_in_front(pits[0], vec3(1.0, 0.0, 0.0)) and not is_in_front(pits[2], vec3(1.0, 0.0, 0.0))
