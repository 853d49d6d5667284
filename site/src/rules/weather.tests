import vectors { vec3 }

test exposure {
  vec3(0.0, 0.0, 1.0)  => 100
  vec3(1.0, 0.0, 0.0)  => 25
  vec3(0.0, 1.0, 0.0)  => 25
  vec3(0.0, 0.0, -1.0) => 0
}

test yearly_loss {
  100, 0   => 3
  100, 100 => 8
  300, 100 => 24
}

test "each storm breaks once a year" {
  expect List.filled_by(2400, tick => tick).filter_map(storm_at) == [1, 2, 3, 4]
}
