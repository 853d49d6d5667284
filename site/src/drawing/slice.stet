// Paints Figure 2, the slice through one spot.
import vectors { vec2 }
import ../rules/chance
import ../rules/lineage
import ../rules/people { Bay, Person }
import ../rules/plaster { Coat, Plaster }
import ../rules/season { Season }
import ../rules/town { Spot }
import ../rules/weather
import ./flat { Point, Shape }
import ./inks { Ink }
import ./press { Press }
import ./rings { Wedge, half_angle }
import ./sky
import ./wet

const frame_width = 2.0

pub fn draw(sheet: Press, spot: Spot, now: Season, seed: Int, wedge: Wedge, dashed_depth: Int?) {
  coats = spot.plaster.coats
  draw_brick(sheet, wedge)
  for coat in coats {
    wetness = if coat.year == now.year { wet.wetness(spot, now) } else { 0.0 }
    sheet.solid([band_of(coat, wedge)], dry_ink(coat.year, seed).mixed(inks.wet_mud, wetness))
  }

  draw_seams(sheet, spot.plaster, wedge)
  if dashed_depth is some(depth) { draw_dashes(sheet, depth, wedge) }
  draw_masons(sheet, coats, spot.place.bay, seed, wedge)
  draw_scale(sheet, wedge)
  draw_rain(sheet, spot, now, wedge)
}

fn band_of(coat: Coat, wedge: Wedge) -> Shape { wedge.band(F64(coat.base), F64(coat.top)) }

// Each year's mud has its own shade, and every other year's is darker so that the rings stand out.
fn dry_ink(year: Int, seed: Int) -> Ink {
  depth = chance.between(0.0, 0.35, seed, -4, year) + (if year % 2 == 0 { 0.45 } else { 0.0 })
  inks.pale_ochre.mixed(inks.deep_ochre, depth)
}

fn draw_brick(sheet: Press, wedge: Wedge) {
  course = -14.0 / wedge.units_per_millimeter()
  core = wedge.band(3.0 * course, 0.0)
  sheet.color([core], inks.deep_ochre.mixed(inks.madder, 0.3))
  sheet.stipple([core])
  sheet.outline(core, 1.1)
  joints = [(0.0, -0.13), (0.0, 0.13), (1.0, 0.0), (2.0, -0.17), (2.0, 0.17)].map(
    ((row, angle)) => {
      [row, row + 1.0].map(edge => wedge.point(edge * course, angle))
    }
  )
  sheet.lines(joints + [wedge.arc(course), wedge.arc(2.0 * course)], 0.8)
  sheet.write("brick", wedge.point(2.0 * course, half_angle) + vec2(12.0, 0.0), 13.0, align: :left)
}

// A blue seam marks where one or more whole coats were washed away. It runs out to a pin,
// which can be pointed at however thin the coats beside it are.
fn draw_seams(sheet: Press, plaster: Plaster, wedge: Wedge) {
  sheet.lines(plaster.coats.map(coat => wedge.arc(F64(coat.top))), wedge.line_width())
  sheet.outline(wedge.band(0.0, F64(plaster.depth())), 1.1)

  seams = plaster.seams()
  lines = seams.map(seam => [wedge.pin(seam)] + wedge.arc(F64(seam.depth)))
  sheet.lines(lines, wedge.seam_width(), ink: inks.indigo)
  sheet.solid(seams.map(seam => flat.oval(wedge.pin(seam), 2.4, 2.4)), inks.indigo)
}

fn draw_dashes(sheet: Press, depth: Int, wedge: Wedge) {
  arc = wedge.arc(F64(depth))
  dashes =
    List.filled_by(arc.size - 1, at => [0.2, 0.7].map(share => arc[at].mix(arc[at + 1], share)))
  sheet.lines(dashes, 0.9, ink: inks.indigo)
}

// Brackets the coats of each mason, and gives the name where there's room.
fn draw_masons(sheet: Press, coats: [Coat], bay: Bay, seed: Int, wedge: Wedge) {
  var last_name_y = rings.sheet.y
  for mason, (from, to) in depths_by_mason(coats, bay) {
    low = wedge.point(F64(from), half_angle) + vec2(4.0, 0.5)
    high = wedge.point(F64(to), half_angle) + vec2(3.5, 2.0)
    tick = vec2(4.0, 1.5)
    sheet.lines([[low, low + tick, high + tick, high]], 0.7)
    at = low.mix(high, 0.5) + vec2(10.0, 3.0)
    if last_name_y - at.y >= 13.0 {
      sheet.write(mason.given_name(seed), at, 13.0, align: :left)
      last_name_y = at.y
    }
  }
}

fn depths_by_mason(coats: [Coat], bay: Bay) -> Map<Person, (Int, Int)> {
  var depths = Map<Person, (Int, Int)>()
  for coat in coats {
    depths.get_or_insert(people.mason(bay, coat.year), (coat.base, 0)).1 = coat.top
  }

  depths
}

fn draw_scale(sheet: Press, wedge: Wedge) {
  centimeters = if wedge.span < 130.0 { 1 } else if wedge.span < 260.0 { 2 } else { 5 }
  foot = vec2(8.0, 334.0)
  top = foot - vec2(0.0, 10.0 * F64(centimeters) * wedge.units_per_millimeter())
  serif = vec2(3.0, 0.0)
  sheet.lines([[foot, top], [foot - serif, foot + serif], [top - serif, top + serif]], 0.9)
  sheet.write("{centimeters} cm", foot.mix(top, 0.5) + vec2(8.0, 0.0), 13.0, align: :left)
}

fn draw_rain(sheet: Press, spot: Spot, now: Season, wedge: Wedge) {
  count = sky.wetness(now) * (10.0 + 0.3 * F64(weather.exposure(spot.place.normal)))
  streaks = List.filled_by(count.to_int_clamped(), index => {
    landing =
      wedge.point(F64(spot.plaster.depth()), chance.between(-half_angle, half_angle, 7, index))
    height = 50.0 * (chance.roll(8, index) - F64(now.tick) / 12.0).floor_mod(1.0)
    [0.0, 9.0].map(length => landing - vec2(0.3, 1.0) * (height + length))
  })

  sheet.lines(streaks, 0.9, ink: inks.indigo.thinned(0.7))
}

// The line runs just outside of the mud that it marks, so that even a thin coat's color shows.
fn draw_frame(sheet: Press, base: Int, top: Int, wedge: Wedge) {
  clearance = (frame_width + wedge.seam_width()) / 2.0 / wedge.units_per_millimeter()
  frame = wedge.band(F64(base) - clearance, F64(top) + clearance)
  sheet.outline(frame, frame_width, ink: inks.madder)
}

pub fn mark_year(sheet: Press, spot: Spot, year: Int, seed: Int, wedge: Wedge) {
  if spot.plaster.coat_of(year) is some(coat) { mark_coat(sheet, spot, coat, seed, wedge) }
  if spot.plaster.seams().first_where(seam => seam.holds(year)) is some(seam) {
    draw_frame(sheet, seam.depth, seam.depth, wedge)
    sheet.outline(flat.oval(wedge.pin(seam), 4.6, 4.6), frame_width, ink: inks.madder)
  }
}

// Frames a coat in red, and leads an arrow from it to the coat that its basket carrier grew up to
// spread.
fn mark_coat(sheet: Press, spot: Spot, coat: Coat, seed: Int, wedge: Wedge) {
  draw_frame(sheet, coat.base, coat.top, wedge)

  child = people.carrier(spot.place.bay, coat.year)
  later = lineage.first_spread_by(child, spot.plaster) else return
  (from, to) = (beside(coat, wedge), beside(later, wedge))
  bow = from.mix(to, 0.5) + vec2(-26.0, 9.0)
  curve = List.filled_by(13, step => {
    share = F64(step) / 12.0
    from.mix(bow, share).mix(bow.mix(to, share), share)
  })

  sheet.lines([curve, flat.arrowhead(bow, to)], 1.0, ink: inks.madder)

  // Near the top of the wedge, there's no room for words.
  if curve[3].x < 62.0 { return }
  for line, words in [child.given_name(seed), "grows up"] {
    sheet.write(
      words,
      curve[3] + vec2(-8.0, 13.0 * F64(line)),
      12.0,
      align: :right,
      ink: inks.madder,
    )
  }
}

fn beside(coat: Coat, wedge: Wedge) -> Point {
  wedge.point(F64(coat.base + coat.top) / 2.0, -half_angle) - vec2(3.0, 0.0)
}

// The prints of neighboring years are staggered, so that they don't cover each other.
pub fn draw_handprint(sheet: Press, coat: Coat, wedge: Wedge) {
  palm =
    wedge.point(F64(coat.base + coat.top) / 2.0, -0.26 + 0.07 * F64(coat.year % 3)) + vec2(0.0, 3.0)
  fingers = [(-1.3, 6.5), (-0.42, 8.5), (-0.03, 9.3), (0.36, 8.7), (0.8, 7.2)].map(
    ((angle, length)) => { [palm, palm + flat.heading(angle) * length].list() }
  )
  for (ink, rim) in [(inks.black, 0.6), (inks.cotton, 0.0)] {
    sheet.lines(fingers, 1.7 + 2.0 * rim, ink: ink)
    sheet.solid([flat.oval(palm, 3.3 + rim, 3.7 + rim)], ink)
  }
}
