import vectors { vec2 }

fn square(left_age: F64, right_age: F64) -> List<(Point, F64)> {
  [
    (vec2(0.0, 0.0), left_age),
    (vec2(8.0, 0.0), right_age),
    (vec2(8.0, 8.0), right_age),
    (vec2(0.0, 8.0), left_age),
  ]
}

test "a coat's edge lies between the spot that it has reached and the one that it hasn't" {
  expect shades_of(square(5.0, -15.0))
    == [(0, [vec2(0.0, 0.0), vec2(2.0, 0.0), vec2(2.0, 8.0), vec2(0.0, 8.0)])]
}

test "nothing is dark before the mason comes, or once it has dried, even if it's half done" {
  expect shades_of(square(-1.0, -20.0)).is_empty()
  expect shades_of(square(500.0, 400.0)).is_empty()
  expect shades_of(square(500.0, -3.0)).is_empty()
}
