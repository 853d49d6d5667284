import vectors { vec3 }
import ./place { sample }
import ./season
import ./town { Town }

type Southward = Int where -10 <= it <= 10

// This watches a real town, and notes each coat as it goes on and as it goes missing.
test "what's said of a lost coat is what a watcher saw, even in the middle of the rains" (
  seed: u16,
  southward: Southward,
) {
  normal = vec3(0.0, 0.0, F64(southward) / 10.0)
  place = sample(wall: :south, bay: 13, work_needed: 90, normal: normal)
  var town = Town(seed, [place]), spread = Map<Int, Int>(), seen_lost = Map<Int, Loss>()
  while town.season.year <= 40 {
    town.advance(if town.season.tick == 0 { season.rains_start } else { 72 })
    plaster = town.spots[0].plaster
    for coat in plaster.coats { _ = spread.get_or_insert(coat.year, coat.left()) }
    for year, thickness in spread {
      if plaster.coat_of(year) is none and not seen_lost.has(year) {
        seen_lost[year] = Loss { spread: thickness, last_year: plaster.years }
        expect loss_of(seed, place, year, plaster.years) == seen_lost.get(year)
      }
    }
  }

  for year in 1..=40 { expect loss_of(seed, place, year, 40) == seen_lost.get(year) }
}
