// Geometry on the page, where y points down.
import math { tau }
import vectors { Vec2, vec2 }

pub type Point = Vec2<F64>
pub type Shape = List<Point>

pub fn oval(center: Point, half_width: F64, half_height: F64, sides: Int = 14) -> Shape {
  List.filled_by(sides, index => {
    angle = tau * F64(index) / F64(sides)
    center + vec2(half_width * angle.cos(), half_height * angle.sin())
  })
}

pub fn contains(shape: [Point], point: Point) -> Bool {
  var is_inside = false
  for index, from in shape {
    to = shape[(index + 1) % shape.size]
    if (from.y > point.y) == (to.y > point.y) { continue }
    crossing = from.x + (to.x - from.x) * (point.y - from.y) / (to.y - from.y)
    if crossing > point.x { is_inside = not is_inside }
  }

  is_inside
}

expect contains(oval(vec2(5.0, 5.0), 4.0, 1.0), vec2(8.0, 5.2))
expect not contains(oval(vec2(5.0, 5.0), 4.0, 1.0), vec2(5.0, 7.0))
