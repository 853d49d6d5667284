import ../rules/plaster { Amount, worn_by }

test "down the middle, each coat takes up just its own thickness" {
  plaster = worn_by([(10, 0), (120, 0)])

  // The brick ends at 293, and a millimeter takes 2 units.
  years = [294.0, 292.0, 274.0, 272.0, 34.0, 32.0].map(y => {
    Wedge.fitting(plaster).coat_at(vec2(134.0, y), plaster)?.year
  })

  expect years == [none, some(1), some(1), some(2), some(2), none]
}

test "every coat is on the sheet, and pointing finds the one that's drawn there" (
  years: List<(Amount, Amount)>,
) {
  plaster = worn_by(years.map(((spread, rain)) => (Int(spread), rain / 2)))
  wedge = Wedge.fitting(plaster)
  for coat in plaster.coats {
    for angle in [-0.315, 0.0, 0.18] {
      point = wedge.point(F64(coat.base + coat.top) / 2.0, angle)
      expect 0.0 < point.x < sheet.x and 0.0 < point.y < sheet.y
      expect flat.contains(wedge.band(F64(coat.base), F64(coat.top)), point)
      expect wedge.coat_at(point, plaster) == coat
    }
  }
}

test "every seam's pin is on the sheet, and reads as the earliest year that was lost there" (
  years: List<(Amount, Amount)>,
) {
  plaster = worn_by(years.map(((spread, rain)) => (Int(spread), rain * 2 / 3)))
  wedge = Wedge.fitting(plaster)
  for seam in plaster.seams() {
    pin = wedge.pin(seam)
    beneath = plaster.coats.last_where(coat => coat.top <= seam.depth)
    expect 5.0 < pin.x < sheet.x and 5.0 < pin.y < sheet.y
    expect wedge.year_at(pin, plaster) == (beneath?.year else 0) + 1
  }
}

test "a seam takes nothing from a thin coat, and from a thick one only what its ink hides" (
  years: List<(Amount, Amount)>,
) {
  plaster = worn_by(years.map(((spread, rain)) => (Int(spread), rain * 2 / 3)))
  wedge = Wedge.fitting(plaster)
  scale = wedge.units_per_millimeter()
  for coat in plaster.coats {
    hidden = if F64(coat.left()) * scale < 8.0 { 0.0 } else { wedge.seam_width() / 2.0 }
    for angle in [-0.33, 0.0, 0.18] {
      for (edge, inward) in [(coat.base, 1.0), (coat.top, -1.0)] {
        point = wedge.point(F64(edge), angle) + flat.heading(angle) * inward * (hidden + 0.01)
        expect wedge.year_at(point, plaster) == coat.year
      }
    }
  }
}

test "a seam at the brick or at the surface can be missed a little, but not by far" {
  plaster = worn_by([(10, 10), (30, 0), (10, 10)])

  // The brick ends at 293, and the one coat at 153.
  years = [310.0, 300.0, 293.0, 290.0, 156.0, 153.0, 143.0, 133.0].map(y => {
    Wedge.fitting(plaster).year_at(vec2(134.0, y), plaster)
  })

  expect years == [none, some(1), some(1), some(2), some(2), some(3), some(3), none]
}
