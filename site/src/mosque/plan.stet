// The mosque's proportions, as blocks of bare brick. Lengths are in meters.
import vectors { Vec3, vec3 }
import ../rules/season { Wall }

pub const wall_height = 5.6
pub const roof_height = 5.0
pub const beam_spacing = 1.6

// A side of the hall is `distance` from the center, and looks in the direction (`x`, `z`).
pub table Side | x: F64 | z: F64 | distance: F64 | half_length: F64 | wall: Wall {
  east         | 1.0    | 0.0    | 5.4           | 10.5             | :east
  north        | 0.0    | -1.0   | 10.5          | 5.4              | :north
  west         | -1.0   | 0.0    | 5.4           | 10.5             | :west
  south        | 0.0    | 1.0    | 10.5          | 5.4              | :south
}

pub table side_of(wall: Wall) -> Side {
  :south_tower or :middle_tower or :north_tower or :east => :east
  :north => :north
  :west  => :west
  :south => :south
}

pub fn Side.outward(self) -> Vec3<F64> { vec3(@x, 0.0, @z) }
pub fn Side.rightward(self) -> Vec3<F64> { vec3(@z, 0.0, -@x) }

// Returns the point that's `along` to the right of this side's middle, and `out` from its face.
pub fn Side.point(self, along: F64, out: F64, height: F64) -> Vec3<F64> {
  @rightward() * along + @outward() * (@distance + out) + vec3(0.0, height, 0.0)
}

// Where something stands, which decides what it can hide. A whole tower shares one footing.
pub data Footing { side: Side, along: F64, row: Row }
pub type Row = in_wall | before_wall | at_corner

pub data Block {
  wall: Wall,
  footing: Footing,
  along: F64,
  out: F64,
  half_width: F64,
  half_depth: F64,
  bottom: F64 = 0.0,
  top: F64,
  taper: F64 = 1.0,  // The top is this much of the bottom's size.
  point: F64 = 0.0,  // This is the height of the cone on top, if there's one.
  beams_across: Int = 0,
  has_door: Bool = false,
}

// Such a block keeps its back against the hall as it narrows.
pub fn Block.leans_on_wall(self) -> Bool { @footing.row == :before_wall and @bottom == 0.0 }

// Returns how far the block's center is from the wall, where it has narrowed to `scale`.
pub fn Block.out_at(self, scale: F64) -> F64 {
  if @leans_on_wall() { @out * scale } else { @out }
}

pub fn Block.scale_at(self, height: F64) -> F64 {
  1.0 + (@taper - 1.0) * (height - @bottom) / (@top - @bottom)
}

pub fn blocks() -> List<Block> {
  var all = Side.all.map(slab)
  all += tower(:south_tower, -6.9, 1.55, [8.8, 10.7, 12.1])
  all += tower(:middle_tower, 0.0, 1.9, [10.4, 12.4, 14.0])
  all += tower(:north_tower, 6.9, 1.55, [8.8, 10.7, 12.1])
  all += porch(:north) + porch(:south)
  for sign in [-1.0, 1.0] {
    all += [pier(:east, sign), pier(:west, sign)]
    all += [2.7, 4.55].map(along => buttress(:east, sign * along))
    all += [1.2, 3.5, 5.8, 8.1].map(along => buttress(:west, sign * along))
    for side in [Side.north, :south] {
      all += [1.95, 3.8].map(along => buttress(side, sign * along))
    }
  }

  all
}

fn slab(side: Side) -> Block {
  Block {
    wall: side.wall,
    footing: Footing { side, along: 0.0, row: :in_wall },
    along: 0.0,
    out: -0.3,
    half_width: side.half_length - 0.65,
    half_depth: 0.3,
    top: wall_height,
  }
}

fn against_wall(side: Side, along: F64, half_width: F64, half_depth: F64, top: F64) -> Block {
  footing = Footing { side, along, row: :before_wall }
  Block { wall: side.wall, footing, along, out: half_depth, half_width, half_depth, top }
}

fn buttress(side: Side, along: F64) -> Block {
  Block { ..against_wall(side, along, 0.27, 0.27, 5.9), taper: 0.85, point: 1.1 }
}

fn pier(side: Side, sign: F64) -> Block {
  along = sign * (side.half_length - 0.15)
  Block {
    ..against_wall(side, along, 0.6, 0.6, 6.2),
    footing: Footing { side, along, row: :at_corner },
    out: -0.15,
    taper: 0.8,
    point: 1.5,
  }
}

fn porch(side: Side) -> List<Block> {
  body = Block { ..against_wall(side, 0.0, 1.15, 0.55, 4.2), taper: 0.92, has_door: true }
  [body] + [-0.85, 0.0, 0.85].map(along => pinnacle(body, along, 0.25, 0.19))
}

fn tower(wall: Wall, along: F64, half_width: F64, tier_tops: [F64]) -> List<Block> {
  base = against_wall(:east, along, half_width, 1.4, tier_tops[0])
  var tier = Block { ..base, wall, taper: 0.84, beams_across: 3 }
  var parts: List<Block> = [tier]
  for top in tier_tops[1..] {
    (across, deep) = (tier.half_width * tier.taper, tier.half_depth * tier.taper)
    for (right, forward) in [(-1.0, -1.0), (-1.0, 1.0), (1.0, -1.0), (1.0, 1.0)] {
      parts.push(pinnacle(tier, right * (across - 0.15), forward * (deep - 0.15), 0.15))
    }

    tier = Block { ..on_top_of(tier, across - 0.36, deep - 0.3, top), taper: 0.9, beams_across: 2 }

    parts.push(tier)
  }

  parts + [pinnacle(tier, 0.0, 0.0, 0.3)]
}

fn on_top_of(below: Block, half_width: F64, half_depth: F64, top: F64) -> Block {
  Block {
    wall: below.wall,
    footing: below.footing,
    along: below.along,
    out: below.out_at(below.taper),
    half_width,
    half_depth,
    bottom: below.top,
    top,
  }
}

fn pinnacle(below: Block, right: F64, forward: F64, radius: F64) -> Block {
  centered = on_top_of(below, radius, radius, below.top + 0.4)
  Block {
    ..centered,
    along: centered.along + right,
    out: centered.out + forward,
    point: radius * 4.0,
  }
}

// This is just in front of a part of each wall that no tower or buttress will ever grow to hide.
// It's a buttress on the east wall, and the porch on the north and the south.
pub table viewpoint(wall: Wall) -> Vec3<F64> {
  :south_tower  => Side.east.point(-7.4, 3.0, 3.8)
  :middle_tower => Side.east.point(0.0, 3.0, 3.8)
  :north_tower  => Side.east.point(6.4, 3.0, 3.8)
  :east         => Side.east.point(-2.9, 1.0, 3.8)
  :north        => Side.north.point(0.0, 1.5, 3.2)
  :west         => Side.west.point(-6.95, 0.3, 3.8)
  :south        => Side.south.point(0.0, 1.5, 3.2)
}

// The line of palm beams that one bay's mason climbs.
pub data Climb { wall: Wall, footing: Footing, foot: Vec3<F64>, top: Vec3<F64> }

// There's a climb for each bay, in the bays' order.
pub const climbs: List<Climb> = up_tower(:south_tower, -6.9, 1.0, 11.2)
  + up_tower(:middle_tower, 0.0, 1.25, 12.8)
  + up_tower(:north_tower, 6.9, 1.0, 11.2)
  + up_wall(:east, [-3.62, 3.62])
  + up_wall(:north, [-2.87, 2.87])
  + up_wall(:west, [-6.95, 0.0, 6.95])
  + up_wall(:south, [-2.87, 2.87])

// These gaps between buttresses have beams too, though nobody is shown on them.
pub const spare_beams: List<(Side, F64)> = [
  (:east, 9.1), (:west, 2.35), (:west, 4.65), (:west, 9.1),
]

fn up_tower(wall: Wall, along: F64, apart: F64, height: F64) -> List<Climb> {
  [-apart, apart].map(right => Climb {
    wall,
    footing: Footing { side: :east, along, row: :before_wall },
    foot: Side.east.point(along + right, 3.5, 0.0),
    top: Side.east.point(along + right * 0.55, 2.7, height),
  })
}

fn up_wall(side: Side, gaps: [F64]) -> List<Climb> {
  gaps.map(along => Climb {
    wall: side.wall,
    footing: Footing { side, along, row: :before_wall },
    foot: side.point(along, 0.95, 0.0),
    top: side.point(along, 0.85, 4.8),
  })
}
