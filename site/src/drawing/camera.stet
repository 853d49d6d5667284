// Figure 1's point of view: a parallel projection from a little above, as in a textbook.
import math { pi, tau }
import vectors { Vec3, vec2, vec3 }
import ./flat { Point }

pub const sheet = vec2(900.0, 570.0)
pub const units_per_meter = 24.0
const origin = vec2(450.0, 436.0)
const elevation = 0.27
const rise = elevation.cos()
const foreshortening = elevation.sin()

// `toward` is the level direction from the mosque to the viewer, and `right` is the viewer's right.
pub data Camera { toward: Vec3<F64>, right: Vec3<F64> }

// A bearing is in radians. At 0 the viewer is to the south, and at a quarter turn to the east.
pub fn Camera.new(bearing: F64) -> Camera {
  Camera {
    toward: vec3(bearing.sin(), 0.0, bearing.cos()),
    right: vec3(bearing.cos(), 0.0, -bearing.sin()),
  }
}

pub fn bearing_of(point: Vec3<F64>) -> F64 { point.x.atan2(point.z) }

pub fn on_ground(bearing: F64, distance: F64) -> Vec3<F64> {
  vec3(bearing.sin(), 0.0, bearing.cos()) * distance
}

pub fn shortest_turn(from: F64, to: F64) -> F64 { (to - from + pi).floor_mod(tau) - pi }

pub fn Camera.nearness(self, point: Vec3<F64>) -> F64 { point.dot(@toward) }

pub fn Camera.project(self, point: Vec3<F64>) -> Point {
  vec2(
    origin.x + units_per_meter * point.dot(@right),
    origin.y + units_per_meter * (@nearness(point) * foreshortening - point.y * rise),
  )
}

pub fn Camera.faces(self, normal: Vec3<F64>) -> Bool {
  @nearness(normal) * rise + normal.y * foreshortening > 0.0
}

// By the engravers' custom, light falls from the upper left however the figure is turned.
pub fn Camera.toward_sun(self) -> Vec3<F64> {
  @right * -0.6 + @toward * 0.35 + vec3(0.0, 0.72, 0.0)
}

test "from the south, east is to the right and north is up the page" {
  expect Camera(0.0).project(vec3(1.0, 0.0, 0.0)) == vec2(474.0, 436.0)
  expect Camera(0.0).project(vec3(0.0, 0.0, -1.0)).y < 436.0
}

expect shortest_turn(0.1, tau - 0.1).is_near(-0.2, 1e-9)
