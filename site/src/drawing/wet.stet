// The dark of a fresh coat, which pales in a few flat steps as it dries, and the damp of the rains.
import ../mosque/mosque { Part }
import ../rules/chance
import ../rules/place { Place }
import ../rules/season { Season, Wall }
import ../rules/town { Patch, Spot }
import ../rules/weather
import ./camera { Camera }
import ./flat { Point, Shape }
import ./inks
import ./outline { Outline }
import ./press { Press }
import ./sky

const shade_count = 6
const drying_time = F64(season.drying_time)
const ticks_per_shade = drying_time / F64(shade_count)

// Returns the ticks since this year's coat was spread here, or none if it hasn't been yet.
fn coat_age(place: Place, now: Season) -> Int? { now.time_since(place.wall, place.work_needed) }

// This falls from 1, when the spot gets its coat, to 0.
pub fn wetness(spot: Spot, now: Season) -> F64 {
  age = coat_age(spot.place, now) else return 0.0
  max(1.0 - F64(age) / drying_time, 0.0)
}

pub fn draw_coat(
  sheet: Press,
  part: Part,
  seen: Outline,
  patches: [Patch],
  now: Season,
  eye: Camera,
) {
  own = patches[part.first_spot..part.first_spot + part.spot_count]
  wall = own.first()?.place.wall else return
  if now.work_done(wall) == 0 { return }

  ages = own.map(patch => coat_age(patch.place, now))
  is_dry = ages.all(age => age is some(ticks) and ticks >= season.drying_time)
  if is_dry or ages.all(age => age is none) { return }

  var by_shade = List.filled_by(shade_count, _ => List<Shape>())
  for index, facet in part.facets {
    if not eye.faces(seen.normals[index]) { continue }
    corners = facet.corners.map(corner => (seen.points[corner], F64(own[corner].place.work_needed)))
    coated = coated_piece(corners, wall, now)
    for (shade, shape) in shades_of(coated) { by_shade[shade].push(shape) }
  }

  for shade, shapes in by_shade {
    sheet.color(shapes, inks.wet_mud.thinned(0.78 * F64(shade_count - shade) / F64(shade_count)))
  }
}

// The rain darkens each facet by how squarely it meets the wind, and runs down the wettest ones.
pub fn draw_damp(sheet: Press, part: Part, seen: Outline, now: Season, eye: Camera) {
  wetness = sky.wetness(now)
  if wetness == 0.0 { return }

  var by_shade = List.filled_by(4, _ => List<Shape>()), runnels = List<Shape>()
  for index, facet in part.facets {
    if not eye.faces(seen.normals[index]) { continue }
    exposed = weather.exposure(seen.normals[index])
    shape = seen.shape_of(facet)
    if shape.size == 4 and chance.roll(now.year, part.first_spot, index) * 250.0 < F64(exposed) {
      runnels.push(runnel(shape, chance.roll(index, part.first_spot), now.tick))
    }

    by_shade[(exposed + 15) / 33].push(shape)
  }

  for shade in 1..4 {
    sheet.color(by_shade[shade], inks.wet_mud.thinned(0.14 * F64(shade) * wetness))
  }

  sheet.lines(runnels, 1.1, ink: inks.wet_mud.thinned(0.6 * wetness))
}

fn runnel(facet: Shape, across: F64, tick: Int) -> Shape {
  (top, bottom) = (facet[3].mix(facet[2], across), facet[0].mix(facet[1], across))
  run = (F64(tick) / 40.0 + 9.0 * across).floor_mod(1.6)
  [top.mix(bottom, max(run - 0.6, 0.0)), top.mix(bottom, min(run, 1.0))]
}

// Given the work that each corner needs, returns the piece of a facet that the work has reached,
// with the age at each of its corners. The edge goes by the work and not by the ages, so that it
// crosses the facet evenly at any pace.
fn coated_piece(corners: [(Point, F64)], wall: Wall, now: Season) -> List<(Point, F64)> {
  cut(corners, now.progress(wall), -1.0).map(((point, work)) => {
    age = now.time_since(wall, work.floor().to_int_clamped()) else panic("the work has got here")
    (point, F64(age))
  })
}

// Cuts a coated piece into its shades, given the age at each corner.
fn shades_of(corners: [(Point, F64)]) -> List<(Int, Shape)> {
  ages = corners.map(corner => corner.1)
  freshest = shade_at(ages.min() else return [])
  driest = min(shade_at(ages.max() else return []), shade_count - 1)

  var pieces = List<(Int, Shape)>()
  for shade in freshest..=driest {
    from = F64(shade) * ticks_per_shade
    piece = cut(cut(corners, from, 1.0), from + ticks_per_shade, -1.0)
    pieces.push((shade, piece.map(corner => corner.0)))
  }

  pieces
}

fn shade_at(age: F64) -> Int { (age / ticks_per_shade).floor().to_int_clamped() }

// Keeps where the corners' measure is over `limit` if `sign` is 1, and under it if it's -1.
fn cut(corners: [(Point, F64)], limit: F64, sign: F64) -> List<(Point, F64)> {
  var kept = List<(Point, F64)>()
  for index, (point, measure) in corners {
    (next_point, next_measure) = corners[(index + 1) % corners.size]
    is_kept = (measure - limit) * sign >= 0.0
    if is_kept { kept.push((point, measure)) }
    if is_kept != ((next_measure - limit) * sign >= 0.0) {
      kept.push((point.mix(next_point, (limit - measure) / (next_measure - measure)), limit))
    }
  }

  kept
}
