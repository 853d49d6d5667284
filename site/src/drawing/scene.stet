// Puts Figure 1 together, from the back to the front.
import ../mosque/mosque { Mosque }
import ../mosque/yard
import ../rules/town { Town }
import ./building
import ./camera { Camera }
import ./ground
import ./outline
import ./press { Press }
import ./sky

// While the years are hurried past, whatever comes and goes within one is left out, since it would
// only flicker.
pub fn draw(sheet: Press, mosque: Mosque, town: Town, eye: Camera, is_hurried: Bool) {
  if not is_hurried { sky.draw_clouds(sheet, town.season, eye) }
  ground.draw(sheet, eye)
  if not yard.is_in_front(yard.palm, eye.toward) { ground.draw_palm(sheet, eye) }
  draw_mosque(sheet, mosque, town, eye, is_hurried)
  if yard.is_in_front(yard.palm, eye.toward) { ground.draw_palm(sheet, eye) }
  if not is_hurried { sky.draw_rain(sheet, town.season, town.seed, eye) }
}

fn draw_mosque(sheet: Press, mosque: Mosque, town: Town, eye: Camera, is_hurried: Bool) {
  order = outline.back_to_front(mosque.parts, eye)
  behind_roof = order.count(index => outline.layer(mosque.parts[index], eye) <= 0)
  for position, index in order {
    if position == behind_roof { building.draw_roof(sheet, eye) }
    building.draw_part(sheet, mosque.parts[index], town, eye, shows_wet: not is_hurried)
  }
}
