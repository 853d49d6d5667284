// The letters on Figure 1, and the mark that shows where Figure 2 is cut.
import vectors { Vec3, vec2, vec3 }
import ../crowd { Crowd, Villager }
import ../mosque/mosque { Part }
import ../mosque/plan { Side }
import ../mosque/yard
import ./building
import ./camera { Camera }
import ./flat { Point }
import ./inks { Ink }
import ./outline { Picture }
import ./press { Press }

// Both the figure and its key are made from this. A letter stands `right` and `up` from its
// subject.
pub table Label | letter: Str | right: F64 | up: F64 | meaning: Str {
  towers        | "a"         | -44.0      | 12.0    | "one of the three towers"
  beams         | "b"         | -32.0      | 52.0    | "palm beams, or toron, the masons’ scaffold"
  pit           | "c"         | 34.0       | -22.0   | "children treading the mud"
  line          | "d"         | 14.0       | -26.0   | "neighbors passing baskets"
  mason         | "e"         | -46.0      | 30.0    | "a mason"
  elders        | "f"         | -26.0      | 34.0    | "elders, once masons themselves"
  wind          | "g"         | -26.0      | -14.0   | "the wind that brings the rain"
}

pub fn draw_fixed(sheet: Press, parts: [Part], eye: Camera) {
  draw(sheet, :towers, Side.east.point(0.0, 1.2, 14.7) - eye.right * 0.3, eye)

  // In the row of beams that just clears the hall, the one farthest to the left always shows.
  tips = parts.flat_map(part => part.beams.map(building.tip_of)).filter(tip => 7.5 < tip.y < 8.5)
  if tips.min_by(tip => tip.dot(eye.right)) is some(tip) { draw(sheet, :beams, tip, eye) }
  if is_in_sight(yard.wind_arrow, eye) { draw(sheet, :wind, yard.wind_arrow, eye) }
}

pub fn draw_on_people(sheet: Press, crowd: Crowd, eye: Camera) {
  pits = yard.pits.filter(pit => is_in_sight(pit, eye))
  if pits.max_by(pit => pit.dot(eye.right)) is some(pit) { draw(sheet, :pit, pit, eye) }
  for villager in crowd.villagers {
    at = villager.stance.position
    if not is_in_sight(at, eye) { continue }
    if villager.role == :neighbor(3) { draw(sheet, :line, at, eye) }
    if villager.role == :elder(0) { draw(sheet, :elders, at + vec3(0.0, 1.2, 0.0), eye) }
  }

  if crowd.villagers.first_where(villager => is_seen_climbing(villager, eye)) is some(mason) {
    draw(sheet, :mason, mason.stance.position + vec3(0.0, 1.1, 0.0) - eye.right * 0.2, eye)
  }
}

fn is_seen_climbing(villager: Villager, eye: Camera) -> Bool {
  :mason(bay) = villager.role else return false
  villager.stance.pose == :plastering and eye.faces(plan.climbs[bay].footing.side.outward())
}

fn is_in_sight(on_ground: Vec3<F64>, eye: Camera) -> Bool {
  eye.nearness(on_ground) > 0.0 or on_ground.dot(eye.right).abs() > 12.5
}

fn draw(sheet: Press, label: Label, subject: Vec3<F64>, eye: Camera) {
  draw_letter(sheet, label.letter, eye.project(subject), vec2(label.right, -label.up), inks.black)
}

// On a small screen the letters shrink less than the figure, so that they can still be read.
fn enlargement(sheet: Press) -> F64 { max(0.7 / sheet.zoom, 1.0) }

fn draw_letter(sheet: Press, letter: Str, subject: Point, offset: Point, ink: Ink) {
  size = enlargement(sheet)
  at = subject + offset
  disk = flat.oval(at, 9.5 * size, 9.5 * size, sides: 24)
  sheet.lines([[subject, at]], 0.7 * size, ink: ink)
  sheet.solid([disk], inks.cotton)
  sheet.outline(disk, 0.7 * size, ink: ink)
  sheet.write(letter, at, 15.0 * size, ink: ink)
}

// The mark is faint while its spot is out of sight.
pub fn draw_slice_mark(sheet: Press, spot: Int, picture: Picture) {
  at = picture.point_of(spot)
  size = enlargement(sheet)
  sheet.faded(if picture.shows(spot) { 1.0 } else { 0.35 }, () => {
    draw_letter(sheet, "A", at, vec2(-22.0, -17.0) * size, inks.madder)
    sheet.solid([flat.oval(at, 6.0 * size, 6.0 * size)], inks.cotton)
    sheet.solid([flat.oval(at, 4.0 * size, 4.0 * size)], inks.madder)
  })
}
