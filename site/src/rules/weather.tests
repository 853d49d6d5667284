import vectors { vec3 }

test exposure {
  vec3(0.0, 0.0, 1.0)  => 100
  vec3(1.0, 0.0, 0.0)  => 25
  vec3(0.0, 1.0, 0.0)  => 25
  vec3(0.0, 0.0, -1.0) => 0
}

test "the farther a wall is turned from the south, either way, the less exposed it is" {
  sign = each(-1.0, 1.0)
  exposures = List.filled_by(181, degrees => {
    angle = sign * F64(degrees).to_radians()
    exposure(vec3(angle.sin(), 0.0, angle.cos()))
  })

  expect exposures == exposures.sorted().reversed()
}

test yearly_loss {
  100, 0   => 3
  100, 100 => 8
  300, 100 => 24
}

test "each storm breaks once a year" {
  expect List.filled_by(2700, tick => tick).filter_map(storm_at) == [1, 2, 3, 4]
}
