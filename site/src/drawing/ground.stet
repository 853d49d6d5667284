// The disk of earth that the figure turns on, and what lies flat on it.
import math { tau }
import vectors { Vec3, vec2, vec3 }
import ../mosque/plan { Block }
import ../mosque/yard
import ../rules/chance
import ./camera { Camera, on_ground }
import ./flat { Shape }
import ./inks
import ./press { Press }

// Each frond has an angle, and the length of its stalk.
const fronds = [
  (-2.3, 8.0), (2.2, 10.0), (-1.35, 17.0), (1.25, 18.0), (-0.45, 15.0), (0.4, 13.0), (-1.1, 0.0),
  (1.5, 0.0), (0.1, 0.0),
]

const shadow_casters = plan.blocks().filter(block => block.half_width > 0.2)

pub fn draw(sheet: Press, eye: Camera) {
  disk = ring(eye, Vec3.zero(), yard.radius, 0.0)
  rim = disk.map(point => point + vec2(0.0, 7.0))
  sheet.color([rim], inks.deep_ochre)
  sheet.outline(rim, 1.0)
  sheet.color([disk], inks.sand)
  sheet.outline(disk, 1.0)

  draw_compass(sheet, eye)
  draw_grit(sheet, eye)
  draw_wind_arrow(sheet, eye)
  sheet.color(
    shadow_casters.map(block => shadow_of(block, eye)),
    inks.sand.mixed(inks.timber, 0.22),
  )
  for pit in yard.pits {
    sheet.color([ring(eye, pit, yard.pit_radius + 0.3, 0.05)], inks.deep_ochre)
    sheet.color(
      [ring(eye, pit, yard.pit_radius - 0.1, 0.06)],
      inks.wet_mud.mixed(inks.deep_ochre, 0.62),
    )
    sheet.outline(ring(eye, pit, yard.pit_radius + 0.3, 0.05), 0.7)
  }
}

fn ring(eye: Camera, center: Vec3<F64>, radius: F64, wobble: F64) -> Shape {
  List.filled_by(72, index => {
    bearing = tau * F64(index) / 72.0
    eye.project(center + on_ground(bearing, radius * (1.0 + wobble * (5.0 * bearing).sin())))
  })
}

fn draw_compass(sheet: Press, eye: Camera) {
  ticks = List.filled_by(72, index => {
    bearing = tau * F64(index) / 72.0
    length = if index % 9 == 0 { 0.7 } else { 0.3 }
    [yard.radius, yard.radius - length].map(distance => eye.project(on_ground(bearing, distance)))
  })

  sheet.lines(ticks, 0.6)
  for index, letter in ["S", "E", "N", "W"] {
    sheet.write(letter, eye.project(on_ground(tau * F64(index) / 4.0, 16.2)), 15.0)
  }
}

fn draw_wind_arrow(sheet: Press, eye: Camera) {
  corners = [
    (0.0, -1.7), (1.0, -0.4), (0.35, -0.4), (0.35, 1.4), (-0.35, 1.4), (-0.35, -0.4), (-1.0, -0.4),
  ]
  arrow = corners.map(((east, south)) => eye.project(yard.wind_arrow + vec3(east, 0.0, south)))
  sheet.color([arrow], inks.indigo.thinned(0.6))
  sheet.outline(arrow, 0.7)
}

fn draw_grit(sheet: Press, eye: Camera) {
  specks = List.filled_by(130, index => {
    at = on_ground(tau * chance.roll(1, index), chance.between(7.0, 17.0, 2, index))
    [0.0, chance.between(0.5, 5.0, 3, index)].map(length => eye.project(at) + vec2(length, 0.0))
  })

  sheet.lines(specks, 0.7, ink: inks.black.thinned(0.35))
}

fn shadow_of(block: Block, eye: Camera) -> Shape {
  side = block.footing.side
  var corners: List<Vec3<F64>> = [side.point(block.along, block.out, block.top + block.point)]
  for (height, scale) in [(block.bottom, 1.0), (block.top, block.taper)] {
    for (right, forward) in [(-1.0, -1.0), (-1.0, 1.0), (1.0, -1.0), (1.0, 1.0)] {
      along = block.along + right * (block.half_width * scale + 0.15)
      corners.push(
        side.point(along, block.out + forward * (block.half_depth * scale + 0.15), height)
      )
    }
  }

  // The shadows are a noonday length, so that they stay on the disk.
  sun = eye.toward_sun()
  flat.hull(corners.map(at => eye.project(at - vec3(0.8 * sun.x, 1.0, 0.8 * sun.z) * at.y)))
}

// This is a fan palm, of the kind that the beams are split from.
pub fn draw_palm(sheet: Press, eye: Camera) {
  foot = eye.project(yard.palm)
  crown = foot + vec2(5.0, -150.0)
  trunk = [
    foot + vec2(-4.0, 0.0),
    foot + vec2(-1.0, -70.0),
    crown - vec2(2.0, 0.0),
    crown + vec2(2.0, 0.0),
    foot + vec2(4.5, -70.0),
    foot + vec2(4.0, 0.0),
  ]
  sheet.color([trunk], inks.deep_ochre.mixed(inks.timber, 0.4))
  sheet.outline(trunk, 0.8)
  for (angle, stalk) in fronds {
    hub = crown + flat.heading(angle) * stalk
    blades = List.filled_by(13, index => {
      hub + flat.heading(angle + F64(index - 6) * 0.12) * (if index % 2 == 0 { 25.0 } else { 16.0 })
    })

    sheet.lines([[crown, hub]], 1.0)
    sheet.color([blades + [hub]], inks.leaf)
    sheet.outline(blades + [hub], 0.6)
  }
}
