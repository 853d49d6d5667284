// Where each coat lies in Figure 2, which is a wedge with the brick at its point. Drawing and
// pointing both go by this, so they agree.
import vectors { vec2 }
import ../rules/plaster { Coat, Plaster }
import ./flat { Point, Shape }

pub const sheet = vec2(320.0, 340.0)
pub const half_angle = 0.335
const center = vec2(134.0, 365.0)
const brick_radius = 72.0
const room_for_coats = 280.0

// `span` is the depth of plaster, in millimeters, that would fill the figure.
pub data Wedge { span: F64 }

// The span goes up in steps and leaves some room, so that a new coat is seen to add to the wall
// and rain to take from it.
pub fn Wedge.fitting(plaster: Plaster) -> Wedge {
  fullest = plaster.coats.map(coat => coat.base + coat.spread).max() else 0
  Wedge { span: F64(max((fullest + 4).ceil_div(20) * 20, 60)) }
}

pub fn Wedge.units_per_millimeter(self) -> F64 { room_for_coats / @span }

// The lines between the coats get finer as the coats do.
pub fn Wedge.line_width(self) -> F64 { (@units_per_millimeter() * 0.5).clamp(0.25, 0.7) }
pub fn Wedge.seam_width(self) -> F64 { 2.6 * @line_width() }

// The rings waver as hand-laid mud does, but down the wedge's middle they're exactly to scale.
fn Wedge.radius(self, depth: F64, angle: F64) -> F64 {
  height = depth * @units_per_millimeter()
  waver = (angle * 13.0 + height * 0.035).sin() - (height * 0.035).sin()
  brick_radius + height + waver * height * 0.008
}

pub fn Wedge.point(self, depth: F64, angle: F64) -> Point {
  center + flat.heading(angle) * @radius(depth, angle)
}

pub fn Wedge.arc(self, depth: F64) -> Shape {
  List.filled_by(33, step => @point(depth, half_angle * F64(step - 16) / 16.0))
}

pub fn Wedge.band(self, from: F64, to: F64) -> Shape { @arc(from) + @arc(to).reversed() }

pub fn Wedge.coat_at(self, point: Point, plaster: Plaster) -> Coat? {
  offset = point - center
  angle = offset.x.atan2(-offset.y)
  if angle.abs() > half_angle { return none }
  plaster.coats.first_where(
    coat => @radius(F64(coat.base), angle) <= offset.length() < @radius(F64(coat.top), angle)
  )
}
