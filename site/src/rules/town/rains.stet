// The rains wash every spot, and take most from the windward side.
part of town

fn rain(edit spots: [Spot], storm: Storm, now: Season, seed: Int) {
  // No storm ever finds a spot without this year's coat.
  proved require every spot in spots { spot.plaster.years == now.year }
  proved require every spot in spots { history.agrees(spot.plaster, seed, spot.place, storm - 1) }
  claim every spot in spots { spot.plaster.years == now.year }
  claim every spot in spots { history.agrees(spot.plaster, seed, spot.place, storm) }
  claim have_same_places(spots, old spots)

  rains = weather.strength(seed, now.year)
  for edit spot in spots {
    spot.plaster.wash(weather.storm_loss(rains, weather.exposure(spot.place.normal), storm))
  }
}

// Compares what two spots' records really lose, from the eve of the rains to any time during them.
pub proof fn the_windward_side_loses_most(dry: Town, wet: Town, lee: Int, windward: Int) {
  require are_one_town(dry, wet) and dry.season.year == wet.season.year
  require dry.season.tick == season.rains_start <= wet.season.tick
  require 0 <= lee < dry.spots.size and 0 <= windward < dry.spots.size

  spec less = weather.exposure(dry.spots[lee].place.normal)
  spec more = weather.exposure(dry.spots[windward].place.normal)
  spec lee_loss = dry.spots[lee].plaster.depth() - wet.spots[lee].plaster.depth()
  spec windward_loss = dry.spots[windward].plaster.depth() - wet.spots[windward].plaster.depth()
  spec is_bare = wet.spots[windward].plaster.depth() == 0
  spec are_over = wet.season.tick == season.year_length - 1
  claim if less <= more { lee_loss <= windward_loss or is_bare }
  claim if are_over and less == 0 and more == 100 { 2 * lee_loss <= windward_loss or is_bare }
  claim if are_over { lee_loss >= 1 }

  a_spot_loses_its_share_of_the_rains(dry, wet, lee)
  a_spot_loses_its_share_of_the_rains(dry, wet, windward)
  weather.rain_takes_most_from_the_windward_side(
    weather.strength(dry.seed, dry.season.year),
    less,
    more,
  )
}

proof fn a_spot_loses_its_share_of_the_rains(dry: Town, wet: Town, spot: Int) {
  require are_one_town(dry, wet) and dry.season.year == wet.season.year
  require dry.season.tick == season.rains_start <= wet.season.tick and 0 <= spot < dry.spots.size

  spec rains = weather.strength(dry.seed, dry.season.year)
  spec whole = weather.yearly_loss(rains, weather.exposure(dry.spots[spot].place.normal))
  spec share = whole * weather.storms_by(wet.season.tick) / weather.storms_per_year
  claim dry.spots[spot].plaster.depth() >= 1
  claim wet.spots[spot].plaster.depth() == max(dry.spots[spot].plaster.depth() - share, 0)
}
