type Amount = Int where 1 <= it <= 30

test "down the middle, each coat takes up just its own thickness" {
  var plaster = Plaster()
  plaster.spread(10)
  plaster.spread(120)

  // The brick ends at 293, and a millimeter takes 2 units.
  years = [294.0, 292.0, 274.0, 272.0, 34.0, 32.0].map(y => {
    Wedge.fitting(plaster).coat_at(vec2(134.0, y), plaster)?.year
  })

  expect years == [none, some(1), some(1), some(2), some(2), none]
}

test "every coat is on the sheet, and pointing finds the one that's drawn there" (
  years: List<(Amount, Amount)>,
) {
  var plaster = Plaster()
  for (spread, washed) in years {
    plaster.spread(spread)
    plaster.wash(washed / 2)
  }

  wedge = Wedge.fitting(plaster)
  for coat in plaster.coats {
    for angle in [-0.315, 0.0, 0.18] {
      point = wedge.point(F64(coat.base + coat.top) / 2.0, angle)
      expect 0.0 < point.x < sheet.x and 0.0 < point.y < sheet.y
      expect flat.contains(wedge.band(F64(coat.base), F64(coat.top)), point)
      expect wedge.coat_at(point, plaster) == coat
    }
  }
}
