import vectors { vec3 }

test aspect {
  place.sample(normal: vec3(0.0, 0.98, 0.2))    => "the sky"
  place.sample(normal: vec3(0.34, 0.0, 0.94))   => "into the wind"
  place.sample(normal: vec3(-0.94, 0.0, 0.34))  => "west"
  place.sample(normal: vec3(0.15, 0.71, 0.69))  => "south"
  place.sample(normal: vec3(0.15, 0.71, -0.69)) => "north"
}

expect whereabouts(place.sample(position: vec3(0.0, 0.0, 0.0), normal: vec3(1.0, 0.0, 0.0)))
  == "A slice at A, on the east wall, at its foot and facing east."

test "in town 7, the first year's rains are called heavy and the second's aren't" {
  var now = Season()
  season.run(edit now, season.rains_start)
  expect happening(now, 7) == "The rains are heavy this year, and cut deep on the south side."
  season.run(edit now, season.year_length)
  expect happening(now, 7) == "The rains come from the south, and take some of the mud back."
}
