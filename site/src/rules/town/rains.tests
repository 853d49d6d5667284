// These are spots of the small town.
const windward = 0
const leeward = 1

test "the windward side loses more, and ends up thinner" (seed: u16) {
  var town = small_town(seed)
  town.advance(10 * season.year_length)
  (south, north) = (town.spots[windward].plaster, town.spots[leeward].plaster)
  expect south.total_washed > north.total_washed and south.depth() < north.depth()
}
