import ./mosque/mosque { Mosque }
import ./rules/people { Bay }
import ./rules/plaster { Amount, worn_by }
import ./rules/season
import ./rules/town { Town }
import ./rules/weather

fn plaster_of(years: Int) -> Plaster { worn_by(List.filled(years, (10, 0))) }

test "a child's story leads to the first of their coats that survives" {
  var plaster = plaster_of(17)
  plaster.wash(10)
  expect tell(1, plaster, place.sample(), 0, 18).child.thread == Thread {
    words: "Nouhoum grew up to be mason here, but the rains have left none of that work at this spot.",
  }

  plaster.spread(10)
  expect tell(1, plaster, place.sample(), 0, 18).child.thread
    == Thread { words: "Nouhoum grew up to spread", year: 18 }
}

test "a coat is measured as it is now" {
  var plaster = plaster_of(3)
  plaster.wash(13)
  expect [1, 2].map(year => tell(year, plaster, place.sample(), 0, 3).measure) == [
    "It went on 10 mm thick, and the rains have taken none of it.",
    "It went on 10 mm thick, and the rains left 7.",
  ]
}

test "a lost coat is measured as it went on, and dated by the rains that finished it" {
  mosque = Mosque()
  place = mosque.places[mosque.middle_of(:south)]
  var town = Town(21, [place])
  town.advance(53 * season.year_length)
  expect measure(49, town.spots[0].plaster, place, 21)
    == "It went on 12 mm thick, and the rains left 4."
  town.advance(season.year_length)
  expect measure(49, town.spots[0].plaster, place, 21)
    == "It went on 12 mm thick, and the rains of year 54 took the last of it."
}

test "the first masons were children before there was a wall to carry for" {
  expect tell(1, plaster_of(20), place.sample(), 0, 20).mason.thread is none
}

test "a link always leads to a surviving coat that names the same person" (
  bay: Bay,
  seed: u16,
  rains: [Amount; 40],
) {
  plaster = worn_by(rains.map(washed => (20, Int(washed))))
  stories = plaster.coats.map(coat => tell(coat.year, plaster, place.sample(bay: bay), seed, 40))
  for told in stories {
    expect told.child.thread?.year
      == stories.first_where(later => later.mason.name == told.child.name)?.year
    expect told.mason.thread?.year
      == stories.first_where(earlier => earlier.child.name == told.mason.name)?.year
  }
}

// On a sheltered wall, light rains fall for three storms before they take a millimeter.
test "a coat that has been rained on and has lost nothing isn't said to be untouched by rain" {
  var plaster = plaster_of(1)
  for storm in 1..=3 { plaster.wash(weather.storm_loss(50, 0, storm)) }
  expect tell(1, plaster, place.sample(), 0, 1).measure
    == "It went on 10 mm thick, and the rains have taken none of it."
}
