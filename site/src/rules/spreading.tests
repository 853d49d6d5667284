import vectors { vec3 }

test "each hand does what its caption says" {
  up = List.filled_by(7, height => place.sample(position: vec3(0.0, F64(height), 0.0)))
  expect weight(:generous, up[2]) > 1.0 and weight(:sparing, up[2]) < 1.0
  expect weight(:rounding, Place { ..up[2], is_corner: true }) < weight(:rounding, up[2])
  expect weight(:sweeping, up[1]) > weight(:sweeping, up[3])
  expect weight(:sweeping, place.sample(position: vec3(0.0, 5.5, 0.0))) > weight(:sweeping, up[3])
  expect weight(:grounded, up[0]) > weight(:grounded, up[6])
  expect weight(:reaching, up[0]) < weight(:reaching, up[6])
}

test "a wall swells in some places more than in others, and differently in another town" {
  up = List.filled_by(9, height => place.sample(position: vec3(0.0, F64(height), 0.0)))
  swells = [1, 2].map(seed => up.map(it => inherited_swell(seed, it)))
  expect swells[0].any(swell => swell > 1.1) and swells[0].any(swell => swell < 0.9)
  expect swells[0] != swells[1]
}
