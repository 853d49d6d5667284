pub type Amount = Int where 1 <= it <= 30
type Event = spread(Amount) | wash(Amount)

// Each year has the millimeters that are spread, and then those that the rains try to take.
pub fn worn_by(years: [(Int, Int)]) -> Plaster {
  var plaster = Plaster()
  for (spread, washed) in years {
    plaster.spread(spread)
    plaster.wash(washed)
  }

  plaster
}

test "rain takes the newest coat first, and then bites into the one beneath" {
  var plaster = Plaster()
  plaster.spread(10)
  plaster.spread(6)
  plaster.wash(9)
  plaster.spread(5)
  expect plaster.coats == [
    Coat { year: 1, spread: 10, base: 0, top: 7 },
    Coat { year: 3, spread: 5, base: 7, top: 12 },
  ]
  expect plaster.coat_of(2) is none
  expect plaster.coat_of(1).map(coat => (coat.left(), coat.washed())) == some((7, 3))
}

test "rain stops at the brick, and only what it really took is counted" {
  var plaster = Plaster()
  plaster.spread(4)
  plaster.wash(50)
  expect plaster.coats.is_empty() and plaster.total_washed == 4
}

test "the coats agree with a pile of single millimeters" (events: List<Event>) {
  var plaster = Plaster(), pile = List<Int>(), year = 0
  for event in events {
    match event {
      :spread(amount) => {
        plaster.spread(amount)
        year += 1
        for _ in 0..amount { pile.push(year) }
      }
      :wash(amount) => {
        plaster.wash(amount)
        for _ in 0..amount { _ = pile.pop() }
      }
    }

    expect plaster.coats.flat_map(coat => List.filled(coat.left(), coat.year)) == pile
  }
}

test "there's a seam wherever years are missing" {
  // Every coat is 10 mm thick, and the rains take those of years 1, 5 and 6 whole.
  worn = worn_by([10, 0, 0, 0, 10, 10, 0, 0, 0, 0].map(washed => (10, washed)))
  expect worn.seams().map(seam => (seam.depth, seam.first_year, seam.last_year))
    == [(0, 1, 1), (30, 5, 6)]
}

test "every lost year has a seam where its coat would lie, and there are no others" (
  years: List<(Amount, Amount)>,
) {
  worn = worn_by(years.map(((spread, washed)) => (Int(spread), Int(washed))))
  var seams = Set<Int>()
  for year in 1..=years.size {
    earlier = worn.coats.filter(coat => coat.year < year)
    if worn.coat_of(year) is none { seams.add(earlier.sum(coat => coat.left())) }
  }

  expect Set.of(worn.seams().map(seam => seam.depth)) == seams
}
