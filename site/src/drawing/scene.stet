// Puts Figure 1 together, from the back to the front.
import ../crowd { Crowd, Villager }
import ../mosque/mosque { Mosque }
import ../mosque/plan { Footing }
import ../mosque/yard
import ../rules/season { Season }
import ../rules/town { Patch }
import ./building
import ./camera { Camera }
import ./folk
import ./ground
import ./labels
import ./outline { Picture }
import ./press { Press }
import ./sky

type Depth = behind | on_wall(Footing) | in_front

pub data Framing { bearing: F64, sliced_spot: Int }

// How the town looks on one day. `traced` is another day's shape, to be outlined over it.
pub data Sight {
  patches: [Patch],
  season: read Season,
  seed: Int,
  crowd: read Crowd,
  traced: [Patch]?,
}

pub fn draw(sheet: Press, mosque: Mosque, sight: Sight, framing: Framing) {
  now = sight.season
  eye = Camera(framing.bearing)
  people = sight.crowd.villagers.sorted_by(villager => eye.nearness(villager.stance.position))
  tracing = if sight.traced is some(patches) {
    building.trace(sheet, mosque.parts, patches, eye)
  } else {
    none
  }

  sky.draw_clouds(sheet, now, eye)
  ground.draw(sheet, eye)
  draw_yard(sheet, :behind, people, now, eye)

  picture = Picture(mosque.parts, sight.patches, eye)
  order = picture.painting_order
  behind_roof = order.count(index => outline.layer(mosque.parts[index], eye) <= 0)
  for position, index in order {
    part = mosque.parts[index]
    if position == behind_roof { building.draw_roof(sheet, eye) }
    seen = picture.outlines[index]
    building.draw_part(sheet, part, seen, sight.patches, now, eye)
    if order.get(position + 1).map(next => mosque.parts[next].footing) != part.footing {
      draw_people(sheet, people.filter(it => depth_of(it, eye) == :on_wall(part.footing)), now, eye)
    }
  }

  draw_yard(sheet, :in_front, people, now, eye)
  if tracing is some(line) { sheet.lay_tracing(line) }
  sky.draw_rain(sheet, now, sight.seed, eye)
  labels.draw_fixed(sheet, mosque.parts, eye)
  sheet.faded(1.0 - sky.wetness(now), () => labels.draw_on_people(sheet, sight.crowd, eye))
  labels.draw_slice_mark(sheet, framing.sliced_spot, picture)
}

fn depth_of(villager: Villager, eye: Camera) -> Depth {
  if villager.role is :mason(bay) {
    footing = plan.climbs[bay].footing
    return if eye.faces(footing.side.outward()) { :on_wall(footing) } else { :behind }
  }

  if yard.is_in_front(villager.stance.position, eye.toward) { :in_front } else { :behind }
}

fn draw_yard(sheet: Press, depth: Depth, everyone: [Villager], now: Season, eye: Camera) {
  people = everyone.filter(villager => depth_of(villager, eye) == depth)
  beyond_palm = people.count(it => eye.nearness(it.stance.position) < eye.nearness(yard.palm))
  draw_people(sheet, people[..beyond_palm], now, eye)
  if yard.is_in_front(yard.palm, eye.toward) == (depth == :in_front) {
    ground.draw_palm(sheet, eye)
  }

  draw_people(sheet, people[beyond_palm..], now, eye)
}

// Everyone goes indoors for the rains.
fn draw_people(sheet: Press, people: [Villager], now: Season, eye: Camera) {
  if people.is_empty() or sky.wetness(now) == 1.0 { return }
  sheet.faded(1.0 - sky.wetness(now), () => {
    for villager in people { folk.draw(sheet, villager, now.tick, eye) }
  })
}
