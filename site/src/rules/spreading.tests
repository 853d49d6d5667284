import vectors { vec3 }

fn at(height: F64, is_corner: Bool = false) -> Place {
  position = vec3(0.0, height, 0.0)
  Place { wall: :east, bay: 0, turn: 1, position, normal: vec3(1.0, 0.0, 0.0), is_corner }
}

test "each hand does what its caption says" {
  expect weight(:generous, at(2.0)) > 1.0 and weight(:sparing, at(2.0)) < 1.0
  expect weight(:rounding, at(2.0, is_corner: true)) < weight(:rounding, at(2.0))
  expect weight(:sweeping, at(1.0)) > weight(:sweeping, at(3.0))
  expect weight(:sweeping, at(5.5)) > weight(:sweeping, at(3.0))
  expect weight(:grounded, at(0.0)) > weight(:grounded, at(6.0))
  expect weight(:reaching, at(0.0)) < weight(:reaching, at(6.0))
}

test "a wall swells in some places more than in others, and differently in another town" {
  swells = [1, 2].map(seed => List.filled_by(9, height => inherited_swell(seed, at(F64(height)))))
  expect swells[0].any(swell => swell > 1.1) and swells[0].any(swell => swell < 0.9)
  expect swells[0] != swells[1]
}
