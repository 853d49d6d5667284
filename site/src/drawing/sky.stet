// The clouds and the rain.
import math
import vectors { vec2, vec3 }
import ../rules/chance
import ../rules/season { Season, rains_start, year_length }
import ../rules/weather
import ./camera { Camera }
import ./flat { Point, Shape }
import ./inks
import ./press { Press }

// This swells from 0 to 1 as the rains set in, and is 0 again by the year's end.
pub fn wetness(now: Season) -> F64 {
  (F64(min(now.tick - rains_start, year_length - now.tick)) / 55.0).clamp(0.0, 1.0)
}

// How far the wind carries things across the page, from -1 to 1.
fn drift(eye: Camera) -> F64 { eye.right.dot(vec3(0.0, 0.0, -1.0)) }

pub fn draw_clouds(sheet: Press, now: Season, eye: Camera) {
  gathered = (F64(min(now.tick - rains_start + 130, year_length - now.tick)) / 70.0).clamp(0.0, 1.0)
  if gathered == 0.0 { return }

  blown = drift(eye) * F64(now.tick - rains_start - 100) * 0.14
  for (x, y, width) in [
    (350.0, 62.0, 210.0), (760.0, 70.0, 180.0), (160.0, 128.0, 190.0), (560.0, 100.0, 250.0),
  ] {
    shape = cloud(vec2(x + blown, y), width)
    sheet.color([shape], inks.paper.mixed(inks.indigo, 0.3).thinned(gathered))
    sheet.outline(shape, 0.9, ink: inks.indigo.thinned(gathered))
  }
}

fn cloud(bottom: Point, width: F64) -> Shape {
  billows = [(-0.4, 0.1), (-0.22, 0.15), (0.02, 0.21), (0.25, 0.14), (0.42, 0.08)]
  List.filled_by(81, index => {
    x = F64(index) / 80.0 - 0.5
    heights =
      billows.map(((center, radius)) => max(radius * radius - (x - center).powi(2), 0.0).sqrt())
    bottom + vec2(x, -(heights.max() else 0.0)) * width
  })
}

pub fn draw_rain(sheet: Press, now: Season, seed: Int, eye: Camera) {
  count = wetness(now) * (110.0 + 1.3 * F64(weather.strength(seed, now.year)))
  fall = vec2(0.45 * drift(eye), 1.0)
  streaks = List.filled_by(count.to_int_clamped(), index => {
    bearing = math.tau * chance.roll(4, index)
    landing = eye.project(camera.on_ground(bearing, 17.0 * chance.roll(5, index).sqrt()))
    still_to_fall =
      (chance.roll(6, index) - F64(now.tick) / 28.0).floor_mod(1.0) * (landing.y - 120.0)
    [0.0, 17.0].map(length => landing - fall * (still_to_fall + length))
  })

  sheet.lines(streaks, 0.9, ink: inks.indigo.thinned(0.7))
}

// Seen from the east, a south wind blows from left to right.
expect drift(Camera(math.pi / 2.0)) == 1.0
