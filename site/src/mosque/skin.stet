// Wraps a block in rings of points, each with the direction in which plaster grows there. A corner
// has several points that start together and fan out, so it rounds as the coats build up.
import vectors { Vec3, vec3 }
import ./plan { Block }

const point_spacing = 1.0

pub data Point { position: Vec3<F64>, normal: Vec3<F64>, is_corner: Bool }

// `right` and `forward` go from -1 to 1. `heading` is in degrees, from outward toward the right.
data Station { right: F64, forward: F64, heading: F64, is_corner: Bool }

// `tilt` is how many degrees the ring's normals lean upward.
data Level { height: F64, scale: F64, tilt: F64 = 0.0 }

// Returns the rings from the bottom up. They all have the same number of points.
pub fn rings(block: Block) -> List<List<Point>> {
  outline = stations(block)
  levels(block).map(level => outline.map(station => point_at(block, level, station)))
}

fn steps_in(length: F64) -> Int { (length / point_spacing).round().to_int_clamped(1, 100) }

fn stations(block: Block) -> List<Station> {
  corners = [(1.0, 1.0), (1.0, -1.0), (-1.0, -1.0), (-1.0, 1.0)]
  fan: List<F64> = if block.half_depth < 0.4 { [20.0, 70.0] } else { [12.0, 45.0, 78.0] }
  var all = List<Station>()
  for index, (right, forward) in corners {
    heading = 90.0 * F64(index)
    all += fan.map(angle => Station { right, forward, heading: heading + angle, is_corner: true })

    (next_right, next_forward) = corners[(index + 1) % 4]
    steps = steps_in(2.0 * (if index % 2 == 0 { block.half_depth } else { block.half_width }))
    for step in 1..steps {
      share = F64(step) / F64(steps)
      all.push(Station {
        right: right + (next_right - right) * share,
        forward: forward + (next_forward - forward) * share,
        heading: heading + 90.0,
        is_corner: false,
      })
    }
  }

  all
}

fn levels(block: Block) -> List<Level> {
  steps = steps_in(block.top - block.bottom)
  upright = List.filled_by(steps, step => {
    height = block.bottom + (block.top - block.bottom) * F64(step) / F64(steps)
    Level { height, scale: block.scale_at(height) }
  })

  // Each of these is a share of the cone's height, a share of the top's width, and a tilt.
  crown = if block.point > 0.0 {
    [(0.0, 1.0, 6.0), (0.6, 0.56, 22.0), (1.0, 0.06, 62.0)]
  } else {
    [(0.0, 1.0, 12.0), (0.0, 1.0, 45.0), (0.0, 1.0, 80.0)]
  }

  upright + crown.map(((rise, width, tilt)) => Level {
    height: block.top + rise * block.point,
    scale: block.taper * width,
    tilt,
  })
}

fn point_at(block: Block, level: Level, station: Station) -> Point {
  side = block.footing.side
  position = side.point(
    block.along + station.right * block.half_width * level.scale,
    block.out_at(level.scale) + station.forward * block.half_depth * level.scale,
    level.height,
  )

  // Where a block meets the hall, its plaster mustn't grow back into the wall.
  is_tucked = block.leans_on_wall() and level.height <= plan.wall_height and station.forward == -1.0
  heading = (if is_tucked { 55.0 * station.right } else { station.heading }).to_radians()
  tilt = level.tilt.to_radians()
  level_normal = side.outward() * heading.cos() + side.rightward() * heading.sin()
  Point {
    position,
    normal: level_normal * tilt.cos() + vec3(0.0, tilt.sin(), 0.0),
    is_corner: station.is_corner or level.tilt > 0.0,
  }
}
