// Geometry on the page, where y points down.
import math { tau }
import vectors { Vec2, vec2 }

pub type Point = Vec2<F64>
pub type Shape = List<Point>

pub fn oval(center: Point, half_width: F64, half_height: F64, sides: Int = 14) -> Shape {
  List.filled_by(sides, index => {
    angle = tau * F64(index) / F64(sides)
    center + vec2(half_width * angle.cos(), half_height * angle.sin())
  })
}

// Returns the direction that's `angle` radians clockwise from straight up.
pub fn heading(angle: F64) -> Point { vec2(angle.sin(), -angle.cos()) }

pub fn arrowhead(from: Point, tip: Point) -> Shape {
  back = (from - tip).normalize_or_zero() * 7.0
  aside = vec2(-back.y, back.x) * 0.45
  [tip + back + aside, tip, tip + back - aside]
}

// Returns the smallest convex shape that holds the points.
pub fn hull(points: [Point]) -> Shape {
  left_to_right = points.sorted_by(point => (point.x, point.y))
  half_hull(left_to_right) + half_hull(left_to_right.reversed())
}

fn half_hull(points: [Point]) -> Shape {
  var chain = List<Point>()
  for point in points {
    while chain is [.., before, last] and (last - before).cross(point - last) <= 0.0 {
      _ = chain.pop()
    }

    chain.push(point)
  }

  _ = chain.pop()
  chain
}

expect hull([vec2(4.0, 0.0), vec2(1.0, 1.0), vec2(0.0, 4.0), vec2(0.0, 0.0)])
  == [vec2(0.0, 0.0), vec2(4.0, 0.0), vec2(0.0, 4.0)]

pub fn contains(shape: [Point], point: Point) -> Bool {
  var is_inside = false
  for index, from in shape {
    to = shape[(index + 1) % shape.size]
    if (from.y > point.y) == (to.y > point.y) { continue }
    crossing = from.x + (to.x - from.x) * (point.y - from.y) / (to.y - from.y)
    if crossing > point.x { is_inside = not is_inside }
  }

  is_inside
}

expect contains(oval(vec2(5.0, 5.0), 4.0, 1.0), vec2(8.0, 5.2))
expect not contains(oval(vec2(5.0, 5.0), 4.0, 1.0), vec2(5.0, 7.0))
