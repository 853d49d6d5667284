import vectors { Vec3, vec3 }

fn facing(normal: Vec3<F64>) -> Place {
  Place { wall: :east, bay: 6, turn: 1, position: Vec3.zero(), normal }
}

test aspect {
  facing(vec3(0.0, 0.98, 0.2))    => "the sky"
  facing(vec3(0.34, 0.0, 0.94))   => "into the wind"
  facing(vec3(-0.94, 0.0, 0.34))  => "west"
  facing(vec3(0.15, 0.71, 0.69))  => "south"
  facing(vec3(0.15, 0.71, -0.69)) => "north"
}

expect whereabouts(facing(vec3(1.0, 0.0, 0.0)))
  == "A slice at A, on the east wall, at its foot and facing east."

test "in town 7, the first year's rains are called heavy and the second's aren't" {
  var now = Season()
  for _ in 0..season.rains_start { now.step() }
  expect happening(now, 7) == "The rains are heavy this year, and cut deep on the south side."
  for _ in 0..season.year_length { now.step() }
  expect happening(now, 7) == "The rains come from the south, and take some of the mud back."
}
