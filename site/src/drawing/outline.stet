// The mosque as the camera sees it. Drawing and touching both go by this, so they agree.
import vectors { Vec3, vec2 }
import ../mosque/mosque { Facet, Fixture, Part }
import ../mosque/plan
import ../rules/town { Patch }
import ./camera { Camera }
import ./flat { Point, Shape }

// These are meters east of and above the middle of a door's sill.
pub const doorway: Shape = [
  vec2(-0.5, 0.0), vec2(-0.5, 1.9), vec2(-0.3, 2.3), vec2(0.0, 2.45), vec2(0.3, 2.3),
  vec2(0.5, 1.9), vec2(0.5, 0.0),
]

// There's a point for each of a part's spots, and a normal for each of its facets.
pub data Outline { points: List<Point>, normals: List<Vec3<F64>> }

pub fn Outline.new(part: Part, patches: [Patch], eye: Camera) -> Outline {
  surface = patches[part.first_spot..part.first_spot + part.spot_count].map(mosque.surface)
  Outline {
    points: surface.map(point => eye.project(point)),
    normals: part.facets.map(facet => normal_of(facet, surface)),
  }
}

fn normal_of(facet: Facet, surface: [Vec3<F64>]) -> Vec3<F64> {
  corners = facet.corners
  one_diagonal = surface[corners[corners.size / 2]] - surface[corners[0]]
  other_diagonal = surface[corners[corners.size * 3 / 4]] - surface[corners[corners.size / 4]]
  cross = one_diagonal.cross(other_diagonal)
  cross / max(cross.length_squared().sqrt(), 1e-12)
}

pub fn Outline.shape_of(self, facet: Facet) -> Shape {
  facet.corners.map(corner => @points[corner])
}

fn Outline.is_beside(self, point: Point) -> Bool {
  @points.all(it => it.x < point.x) or @points.all(it => it.x > point.x)
}

// Returns the parts' indexes in an order in which each may be painted over those before it.
fn back_to_front(parts: [Part], eye: Camera) -> List<Int> {
  keys = parts.map(part => {
    footing = part.footing
    along = footing.along * eye.nearness(footing.side.rightward()).sign()
    (layer(part, eye), along, part.base.y, eye.nearness(part.base))
  })

  List.filled_by(parts.size, index => index).sorted_by(index => keys[index])
}

// Counts the steps from the roof to a part, where those toward the viewer are positive.
pub fn layer(part: Part, eye: Camera) -> Int {
  footing = part.footing
  outward = if eye.faces(footing.side.outward()) { 1 } else { -1 }
  sideways = if eye.faces(footing.side.rightward() * footing.along) { 1 } else { -1 }
  match footing.row {
    :in_wall => outward
    :before_wall => 2 * outward
    :at_corner => 2 * outward + 2 * sideways
  }
}

// The whole mosque from one side, with an outline for each of its parts.
pub type Picture {
  parts: [Part],
  patches: [Patch],
  eye: Camera,
  pub readonly outlines: List<Outline>,
  pub readonly painting_order: List<Int>,
}

pub fn Picture.new(parts: [Part], patches: [Patch], eye: Camera) -> Picture {
  outlines = parts.map(part => Outline(part, patches, eye))
  Picture { parts, patches, eye, outlines, painting_order: back_to_front(parts, eye) }
}

pub fn Picture.point_of(self, spot: Int) -> Point { @eye.project(mosque.surface(@patches[spot])) }

pub fn Picture.shows(self, spot: Int) -> Bool {
  at = @patches[spot].place.position
  is_in_a_doorway = @parts.any(part => part.door is some(door) and is_inside(door, at))
  not is_in_a_doorway and @corners_at(@point_of(spot), spot: spot).has(spot)
}

// A porch leans back a little from its door's sill.
fn is_inside(door: Fixture, position: Vec3<F64>) -> Bool {
  offset = position - door.root
  offset.z.abs() < 0.2 and flat.contains(doorway, offset.xy())
}

// Returns the nearest corner of the facet that shows at a point of the figure. If that's hidden, it
// returns the nearest spot of the same wall that isn't.
pub fn Picture.spot_at(self, point: Point) -> Int? {
  corner = try @corners_at(point).min_by(spot => (@point_of(spot) - point).length())
  if @shows(corner) { return corner }

  List
    .filled_by(@patches.size, spot => spot)
    .filter(spot => @patches[spot].place.wall == @patches[corner].place.wall)
    .sorted_by(spot => (@point_of(spot) - point).length())
    .first_where(spot => @shows(spot))
}

// Returns the next spot that shows, within 45 degrees of a direction on the page.
pub fn Picture.spot_beyond(self, from: Int, direction: Point) -> Int? {
  var found = List<(F64, Int)>()
  for spot in 0..@patches.size {
    offset = @point_of(spot) - @point_of(from)
    (ahead, aside) = (offset.dot(direction), offset.cross(direction).abs())
    if aside < ahead { found.push((ahead + aside, spot)) }
  }

  found.sorted_by(it => it.0).map(it => it.1).first_where(spot => @shows(spot))
}

// Returns the spots at the corners of the facet that shows at a point, if any does. Where the point
// is a `spot`'s own, it counts as inside each facet that meets there.
fn Picture.corners_at(self, point: Point, spot: Int? = none) -> List<Int> {
  is_on_roof = flat.contains(roof(@eye), point)
  for index in reverse @painting_order {
    part = @parts[index]
    seen = @outlines[index]
    if is_on_roof and layer(part, @eye) <= 0 { break }
    if seen.is_beside(point) { continue }

    for at, facet in reverse part.facets {
      if not @eye.faces(seen.normals[at]) { continue }
      if facet.corners.any(corner => part.first_spot + corner == spot)
          or flat.contains(seen.shape_of(facet), point) {
        return facet.corners.map(corner => part.first_spot + corner)
      }
    }
  }

  []
}

pub fn roof(eye: Camera) -> Shape {
  plan.Side.all.map(side => eye.project(side.point(side.half_length - 0.6, -0.6, plan.roof_height)))
}
