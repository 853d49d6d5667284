// A town that's rebuilt from what was kept of it is the town that it was.
part of town

// All that has to be kept of a town. Its plaster follows from this, and is worked out again.
pub type Keepsake {
  pub readonly seed: Int,
  pub readonly season: Season,
  handprints: Set<(Wall, Int)>,
}
  claim every handprint in @handprints { 1 <= handprint.1 <= @season.year }

// The stored text has its older name for the handprints.
pub Keepsake is Json { handprints as "helped" }

pub fn Town.keepsake(self) -> Keepsake {
  claim result.seed == @seed
  claim identical(result.season, @season) and identical(result.handprints, @handprints)

  Keepsake { seed: @seed, season: @season, handprints: @handprints }
}

// Takes a new town up to `years` nearer to the one that was kept, so that the page can answer
// between calls. Returns true once it has become that town.
pub fn Town.grow_into(edit self, kept: Keepsake, years: Int) -> Bool {
  require @seed == kept.seed and @season.year <= kept.season.year and @season.tick == 0
  require years >= 1
  claim result == (kept.season.year <= old @season.year + years)
  claim if result {
    identical(@season, kept.season) and identical(@handprints, kept.handprints)
  } else {
    @season.year == old @season.year + years and @season.tick == 0
  }

  claim have_same_places(@spots, old @spots) and @seed == old @seed

  @advance(min(years, kept.season.year - @season.year) * season.year_length)
  if @season.year < kept.season.year { return false }

  // Until the deadline, which spots have this year's coat depends on where the town was called.
  if kept.season.tick >= season.plastering_deadline { @advance(kept.season.tick) }

  // So each spot is owed one coat at most.
  prove every spot in @spots {
    0 <= coats_due(kept.season, spot.place) - spot.plaster.years <= 1
  }

  @season = kept.season
  @handprints = kept.handprints
  spread_due_coats(edit @spots, @season, @seed)
  true
}

// grow_into restores the season, so this makes a town that comes back the one that was kept.
pub proof fn the_season_decides_every_coat(kept: Town, back: Town, spot: Int) {
  require are_one_town(kept, back) and identical(kept.season, back.season)
  require 0 <= spot < kept.spots.size
  claim kept.spots[spot].plaster == back.spots[spot].plaster

  helping_never_changes_a_coat(kept, back, spot)
}
