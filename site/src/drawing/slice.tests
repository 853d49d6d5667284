// Every coat is 10 mm thick, and the rains take those of years 1, 5 and 6 whole.
fn worn_plaster() -> Plaster {
  var worn = Plaster()
  for year in 1..=10 {
    worn.spread(10)
    if year is 1 | 5 | 6 { worn.wash(10) }
  }

  worn
}

test "there's a blue seam wherever years are missing" {
  expect worn_plaster().seams().map(seam => (seam.depth, seam.first_year, seam.last_year))
    == [(0, 1, 1), (30, 5, 6)]
}

type Amount = Int where 1 <= it <= 30

test "every lost year has a seam where its coat would lie, and there are no others" (
  years: List<(Amount, Amount)>,
) {
  var worn = Plaster()
  for (spread, washed) in years {
    worn.spread(spread)
    worn.wash(washed)
  }

  var seams = Set<Int>()
  for year in 1..=years.size {
    earlier = worn.coats.filter(coat => coat.year < year)
    if worn.coat_of(year) is none { seams.add(earlier.sum(coat => coat.left())) }
  }

  expect Set.of(worn.seams().map(seam => seam.depth)) == seams
}

test "each mason's bracket spans just that mason's coats" {
  expect depths_by_mason(worn_plaster().coats, 0).map((mason, span) => (mason.given_name(0), span))
    == [("Amadou", (0, 50)), ("Drissa", (50, 70))]
}
