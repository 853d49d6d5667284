// Where each coat lies in Figure 2, which is a wedge with the brick at its point. Drawing and
// pointing both go by this, so they agree.
import math { pi }
import vectors { vec2 }
import ../rules/plaster { Coat, Plaster, Seam }
import ./flat { Point, Shape }

pub const sheet = vec2(320.0, 340.0)
pub const half_angle = 0.335
const center = vec2(134.0, 365.0)
const brick_radius = 72.0
const room_for_coats = 280.0
const pin_length = 10.0

// Where no coat is in the way, a seam and its pin can be missed by this much.
const seam_reach = 12.0

// A coat that's drawn thinner than this keeps even the edge that a seam's ink covers.
const thinnest_coat_to_yield = 8.0

// `span` is the depth of plaster, in millimeters, that would fill the figure.
pub data Wedge { span: F64 }

// The span goes up in steps and leaves some room, so that a new coat is seen to add to the wall
// and rain to take from it.
pub fn Wedge.fitting(plaster: Plaster) -> Wedge {
  fullest = plaster.coats.map(coat => coat.base + coat.spread).max() else 0
  Wedge { span: F64(max((fullest + 4).ceil_div(20) * 20, 60)) }
}

pub fn Wedge.units_per_millimeter(self) -> F64 { room_for_coats / @span }

// The lines between the coats get finer as the coats do.
pub fn Wedge.line_width(self) -> F64 { (@units_per_millimeter() * 0.5).clamp(0.25, 0.7) }
pub fn Wedge.seam_width(self) -> F64 { 2.6 * @line_width() }

// The rings waver as hand-laid mud does, but down the wedge's middle they're exactly to scale.
fn Wedge.radius(self, depth: F64, angle: F64) -> F64 {
  height = depth * @units_per_millimeter()
  waver = (angle * 13.0 + height * 0.035).sin() - (height * 0.035).sin()
  brick_radius + height + waver * height * 0.008
}

pub fn Wedge.point(self, depth: F64, angle: F64) -> Point {
  center + flat.heading(angle) * @radius(depth, angle)
}

pub fn Wedge.arc(self, depth: F64) -> Shape {
  List.filled_by(33, step => @point(depth, half_angle * F64(step - 16) / 16.0))
}

pub fn Wedge.band(self, from: F64, to: F64) -> Shape { @arc(from) + @arc(to).reversed() }

pub fn Wedge.coat_at(self, point: Point, plaster: Plaster) -> Coat? {
  offset = point - center
  angle = angle_of(point)
  if angle.abs() > half_angle { return none }
  plaster.coats.first_where(
    coat => @radius(F64(coat.base), angle) <= offset.length() < @radius(F64(coat.top), angle)
  )
}

pub fn Wedge.pin(self, seam: Seam) -> Point {
  @point(F64(seam.depth), -half_angle) + flat.heading(-half_angle - pi / 2.0) * pin_length
}

// Returns the year of the coat at a point, or the earliest one of the seam that's there.
pub fn Wedge.year_at(self, point: Point, plaster: Plaster) -> Int? {
  coat = @coat_at(point, plaster) else return @seam_near(point, plaster, seam_reach)?.first_year
  if F64(coat.left()) * @units_per_millimeter() < thinnest_coat_to_yield { return coat.year }
  @seam_near(point, plaster, @seam_width() / 2.0)?.first_year else coat.year
}

fn Wedge.seam_near(self, point: Point, plaster: Plaster, reach: F64) -> Seam? {
  seam = try plaster.seams().min_by(it => @distance_to(it, point))
  if @distance_to(seam, point) <= reach { seam } else { none }
}

fn Wedge.distance_to(self, seam: Seam, point: Point) -> F64 {
  angle = angle_of(point)
  nearest = if angle < -half_angle {
    @pin(seam)
  } else {
    @point(F64(seam.depth), min(angle, half_angle))
  }

  (point - nearest).length()
}

fn angle_of(point: Point) -> F64 { (point.x - center.x).atan2(center.y - point.y) }
