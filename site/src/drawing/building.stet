// Paints the mosque, one part at a time.
import browser
import vectors { Vec3, vec3 }
import ../mosque/mosque { Fixture, Part }
import ../mosque/plan
import ../rules/season { Season }
import ../rules/town { Patch }
import ./camera { Camera }
import ./flat { Point, Shape }
import ./inks
import ./outline { Outline }
import ./press { Press }
import ./wet

const tone_count = 12
const beam_length = 1.05
const depth_that_hides_creases = 220.0

pub fn draw_part(
  sheet: Press,
  part: Part,
  seen: Outline,
  patches: [Patch],
  now: Season,
  eye: Camera,
) {
  draw_beams(sheet, part.beams.filter(beam => not eye.faces(beam.outward)), patches, eye)
  draw_facets(sheet, part, seen, eye)
  draw_shade(sheet, part, seen, patches, eye)
  wet.draw_coat(sheet, part, seen, patches, now, eye)
  wet.draw_damp(sheet, part, seen, now, eye)
  draw_edges(sheet, part, seen, patches[part.first_spot].depth, eye)
  if part.door is some(door) and eye.faces(door.outward) { draw_door(sheet, door, patches, eye) }
  draw_beams(sheet, part.beams.filter(beam => eye.faces(beam.outward)), patches, eye)
}

fn tone_of(normal: Vec3<F64>, sun: Vec3<F64>) -> Int {
  ((normal.dot(sun) + 0.35) / 1.15 * F64(tone_count)).to_int_clamped(0, tone_count - 1)
}

fn draw_facets(sheet: Press, part: Part, seen: Outline, eye: Camera) {
  if part.facets.is_empty() { return }

  sun = eye.toward_sun()
  var by_tone = List.filled_by(tone_count, _ => List<Shape>())
  for index, facet in part.facets {
    normal = seen.normals[index]
    if eye.faces(normal) { by_tone[tone_of(normal, sun)].push(seen.shape_of(facet)) }
  }

  sheet.color([undercoat(part, seen)], inks.deep_ochre.mixed(inks.pale_ochre, 0.5))
  for tone, shapes in by_tone {
    sheet.color(shapes, inks.deep_ochre.mixed(inks.pale_ochre, F64(tone) / F64(tone_count - 1)))
  }
}

// This runs up one side of a part and down the other. It's filled first, or else whatever is behind
// would show through the hairlines between the tones.
fn undercoat(part: Part, seen: Outline) -> Shape {
  var left = List<Point>(), right = List<Point>()
  for ring in seen.points.chunks(part.ring_size) {
    left.push(ring.min_by(point => point.x) else continue)
    right.push(ring.max_by(point => point.x) else continue)
  }

  left + right.reversed()
}

// The stipple goes by how the brick beneath faces, so that a lumpy wall doesn't break into
// blotches.
fn draw_shade(sheet: Press, part: Part, seen: Outline, patches: [Patch], eye: Camera) {
  sun = eye.toward_sun().xz()
  var shaded = List<Shape>()
  for index, facet in part.facets {
    if not eye.faces(seen.normals[index]) { continue }
    if facet.corners.all(
      corner => patches[part.first_spot + corner].place.normal.xz().dot(sun) < -0.1
    ) {
      shaded.push(seen.shape_of(facet))
    }
  }

  sheet.stipple(shaded)
}

// A corner is inked for as long as it's sharp, and its line fades as the mud rounds it.
fn draw_edges(sheet: Press, part: Part, seen: Outline, depth: Int, eye: Camera) {
  shows = seen.normals.map(normal => eye.faces(normal))
  var creases = List<Shape>()
  sharpness = 1.0 - F64(depth) / depth_that_hides_creases
  for edge in part.edges {
    if sharpness > 0.0
        and shows[edge.left]
        and shows[edge.right]
        and seen.normals[edge.left].dot(seen.normals[edge.right]) < 0.85 {
      creases.push([seen.points[edge.from], seen.points[edge.to]])
    }
  }

  sheet.lines(creases, 0.6, ink: inks.black.thinned(sharpness))
  sheet.lines(contour_of(part, seen, shows), 1.0)
}

// Returns the edges where a part turns away or meets the ground, given which facets show.
fn contour_of(part: Part, seen: Outline, shows: [Bool]) -> List<Shape> {
  var contour = List<Shape>()
  for edge in part.edges {
    if shows[edge.left] != shows[edge.right] {
      contour.push([seen.points[edge.from], seen.points[edge.to]])
    }
  }

  for at in 0..part.ring_size {
    if shows[at] and part.base.y == 0.0 {
      contour.push([seen.points[at], seen.points[(at + 1) % part.ring_size]])
    }
  }

  contour
}

// Returns a thin line round the whole mosque, to be laid over the figure.
pub fn trace(sheet: Press, parts: [Part], patches: [Patch], eye: Camera) -> CanvasPattern? {
  var edges = List<Shape>(), solids: List<List<Shape>> = [[outline.roof(eye)]]
  for part in parts {
    seen = Outline(part, patches, eye)
    shows = seen.normals.map(normal => eye.faces(normal))
    edges += contour_of(part, seen, shows)

    var facets = List<Shape>()
    for index, facet in part.facets {
      if shows[index] { facets.push(seen.shape_of(facet)) }
    }

    solids.push(facets)
  }

  sheet.cut_tracing(edges, solids, max(1.2, 0.8 / sheet.zoom), inks.indigo)
}

fn emerges_at(fixture: Fixture, patches: [Patch]) -> Vec3<F64> {
  fixture.root + fixture.outward * mosque.thickness(patches[fixture.spot])
}

pub fn tip_of(beam: Fixture) -> Vec3<F64> { beam.root + beam.outward * beam_length }

fn draw_beams(sheet: Press, beams: [Fixture], patches: [Patch], eye: Camera) {
  sun = eye.toward_sun()
  var timbers = List<Shape>(), shadows = List<Shape>()
  for beam in beams {
    (root, tip) = (emerges_at(beam, patches), tip_of(beam))
    timbers.push([eye.project(root), eye.project(tip)])
    if eye.faces(beam.outward) and beam.outward.dot(sun) > 0.1 {
      down_the_wall = beam.outward * beam.outward.dot(sun) - sun
      shadows.push([eye.project(root), eye.project(root + down_the_wall * 0.7)])
    }
  }

  sheet.lines(shadows, 2.4, ink: inks.timber.thinned(0.22))
  sheet.lines(timbers, 2.7, ink: inks.timber)
}

fn draw_door(sheet: Press, door: Fixture, patches: [Patch], eye: Camera) {
  sill = emerges_at(door, patches)
  shape = outline.doorway.map(corner => eye.project(sill + vec3(corner.x, corner.y, 0.0)))
  sheet.color([shape], inks.timber)
  sheet.outline(shape, 0.9)
}

// The roof has rows of clay lids, which are lifted to let the hot air out.
pub fn draw_roof(sheet: Press, eye: Camera) {
  sheet.color([outline.roof(eye)], inks.pale_ochre.mixed(inks.paper, 0.65))
  sheet.outline(outline.roof(eye), 0.5)
  for east in [-2.6, 0.0, 2.6] {
    for row in -3..=3 {
      lid = flat.oval(eye.project(vec3(east, plan.roof_height + 0.1, F64(row) * 2.6)), 4.5, 2.4)
      sheet.color([lid], inks.madder.mixed(inks.deep_ochre, 0.6))
      sheet.outline(lid, 0.6)
    }
  }
}
