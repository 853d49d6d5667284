// The mosque as a mesh. Each of its vertices is a spot that keeps its own record of coats.
import vectors { Vec3 }
import ../rules/chance
import ../rules/place { Place }
import ../rules/season { Wall, work_per_wall }
import ../rules/town { Patch, Town }
import ./plan { Block, Footing, Side }
import ./skin { Point }

// This keeps a bare corner's points apart, so that the facets between them face somewhere.
const brick_skin = 0.03

// Corners and ends count from their part's first spot, and `left` and `right` are facets.
pub data Facet { corners: List<Int> }
pub data Edge { from: Int, to: Int, left: Int, right: Int }

// Something that's set in the brick at `root`, such as a beam. `spot` is the nearest spot.
pub data Fixture { root: Vec3<F64>, outward: Vec3<F64>, spot: Int }

// A piece that can be drawn by itself, over whatever is behind it.
pub data Part {
  footing: Footing,
  base: Vec3<F64>,
  first_spot: Int = 0,
  spot_count: Int = 0,
  ring_size: Int = 0,
  facets: List<Facet> = [],
  edges: List<Edge> = [],
  beams: List<Fixture> = [],
  door: Fixture? = none,
}

pub type Mosque { pub readonly places: List<Place> = [], pub readonly parts: List<Part> = [] }

// Returns where the surface of the plaster is. It's to scale, so the shape is just the sum of the
// coats.
pub fn surface(patch: Patch) -> Vec3<F64> {
  patch.place.position + patch.place.normal * thickness(patch)
}

pub fn thickness(patch: Patch) -> F64 { brick_skin + F64(patch.depth) / 1000.0 }

// The building keeps only what the rains have left.
pub proof fn the_wall_is_as_thick_as_its_record(town: Town, spot: Int) {
  require 0 <= spot < town.spots.size

  spec record = town.spots[spot].plaster
  claim thickness(town.patches()[spot])
    == brick_skin + F64(record.total_spread - record.total_washed) / 1000.0
}

pub fn Mosque.new() -> Mosque {
  var mosque = Mosque {}
  for block in plan.blocks() { mosque.add_block(block) }
  for climb in plan.climbs {
    if climb.wall == climb.footing.side.wall { mosque.add_ladder(climb.footing) }
  }

  for (side, offset) in plan.spare_beams {
    for along in [-offset, offset] {
      mosque.add_ladder(Footing { side, along, row: :before_wall })
    }
  }

  for wall in Wall.all { set_work_needed(edit mosque.places, wall) }
  mosque
}

fn Mosque.add_block(edit self, block: Block) {
  rings = skin.rings(block)
  first_spot = @places.size
  for ring in rings { @places += ring.map(point => place_at(point, block.wall)) }

  side = block.footing.side
  @parts.push(Part {
    footing: block.footing,
    base: side.point(block.along, block.out, block.bottom),
    first_spot,
    spot_count: @places.size - first_spot,
    ring_size: rings[0].size,
    facets: facets_between(rings.size, rings[0].size),
    edges: edges_between(rings.size, rings[0].size),
  })

  index = @parts.size - 1
  @parts[index].beams = beam_roots(block).map(((root, outward)) => @fixture(index, root, outward))
  if block.has_door {
    @parts[index].door = @fixture(index, side.point(0.0, 2.0 * block.out, 0.0), side.outward())
  }
}

// The first four parts are the sides' own walls.
fn Mosque.add_ladder(edit self, footing: Footing) {
  side = footing.side
  var beams = List<Fixture>()
  for row in 1..=3 {
    for right in [-0.25, 0.25] {
      root = side.point(footing.along + right, 0.0, F64(row) * plan.beam_spacing)
      beams.push(@fixture(Int(side), root, side.outward()))
    }
  }

  @parts.push(Part { footing, base: side.point(footing.along, 0.0, 0.0), beams })
}

fn Mosque.fixture(self, part: Int, root: Vec3<F64>, outward: Vec3<F64>) -> Fixture {
  Fixture { root, outward, spot: @nearest_spot(@parts[part], root) }
}

fn Mosque.nearest_spot(self, part: Part, to: Vec3<F64>) -> Int {
  spots = List.filled_by(part.spot_count, index => part.first_spot + index)
  spots.min_by(spot => (@places[spot].position - to).length()) else panic("a block has spots")
}

// Returns a spot in plain view, for someone who chooses a wall by its name.
pub fn Mosque.middle_of(self, wall: Wall) -> Int {
  viewpoint = plan.viewpoint(wall)
  spots = List.filled_by(@places.size, spot => spot).filter(spot => @places[spot].wall == wall)

  // A corner's spots start together, so this measures from a little way out.
  nearest = spots.min_by(
    spot => (@places[spot].position + @places[spot].normal * brick_skin - viewpoint).length()
  )
  nearest else panic("a wall has spots")
}

fn place_at(point: Point, wall: Wall) -> Place {
  bays = List.filled_by(plan.climbs.size, bay => bay).filter(bay => plan.climbs[bay].wall == wall)
  nearest = bays.min_by(bay => distance_from_climb(point.position, bay))
  Place {
    wall,
    bay: nearest else panic("a wall has climbs"),
    work_needed: 1,
    position: point.position,
    normal: point.normal,
    is_corner: point.is_corner,
  }
}

fn distance_from_climb(position: Vec3<F64>, bay: Int) -> F64 {
  (position.xz() - plan.climbs[bay].top.xz()).length()
}

// A coat spreads upward and outward from each mason, with a slightly ragged edge.
fn set_work_needed(edit places: [Place], wall: Wall) {
  farthest = places.filter(place => place.wall == wall).map(reach).max() else return
  for edit place in places {
    if place.wall != wall { continue }
    place.work_needed =
      (F64(work_per_wall) * reach(place) / farthest).to_int_clamped(1, work_per_wall)
  }
}

fn reach(place: Place) -> F64 {
  at = place.position
  ragged =
    chance.between(0.0, 0.5, at.x.to_int_clamped(), at.y.to_int_clamped(), at.z.to_int_clamped())
  at.y + 0.6 * distance_from_climb(at, place.bay) + ragged
}

// Returns each beam's root and direction.
fn beam_roots(block: Block) -> List<(Vec3<F64>, Vec3<F64>)> {
  side = block.footing.side
  var roots = List<(Vec3<F64>, Vec3<F64>)>()
  for row in 1..10 {
    height = F64(row) * plan.beam_spacing
    if block.beams_across == 0 or not (block.bottom < height < block.top) { continue }

    scale = block.scale_at(height)
    center = side.point(block.along, block.out_at(scale), height)
    right = side.rightward() * block.half_width * scale
    forward = side.outward() * block.half_depth * scale
    roots += row_of_beams(center, forward, right, block.beams_across)
    roots += row_of_beams(center, right, forward, 2) + row_of_beams(center, -right, forward, 2)
    if height > plan.wall_height + 0.5 {
      roots += row_of_beams(center, -forward, right, block.beams_across)
    }
  }

  roots
}

fn row_of_beams(
  center: Vec3<F64>,
  to_face: Vec3<F64>,
  to_corner: Vec3<F64>,
  count: Int,
) -> List<(Vec3<F64>, Vec3<F64>)> {
  List.filled_by(count, index => {
    across = F64(2 * index + 1) / F64(count) - 1.0
    (center + to_face + to_corner * across * 0.9, to_face.normalize_or_zero())
  })
}

// Corners go counterclockwise as they're seen from outside. The last facet is the lid.
fn facets_between(ring_count: Int, size: Int) -> List<Facet> {
  sides = List.filled_by((ring_count - 1) * size, at => {
    next = next_in_ring(at, size)
    Facet { corners: [at, next, next + size, at + size] }
  })

  sides + [Facet { corners: List.filled_by(size, at => (ring_count - 1) * size + at) }]
}

fn edges_between(ring_count: Int, size: Int) -> List<Edge> {
  lid = (ring_count - 1) * size
  var edges = List<Edge>()
  for at in 0..lid {
    next = next_in_ring(at, size)
    edges.push(Edge { from: next, to: next + size, left: at, right: next })
    edges.push(Edge { from: at + size, to: next + size, left: min(at + size, lid), right: at })
  }

  edges
}

fn next_in_ring(at: Int, size: Int) -> Int { at - at % size + (at + 1) % size }
