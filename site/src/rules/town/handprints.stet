// The visitor's handprint is in the coats that they called the town for or were promised, and in no
// others.
part of town

fn Town.earn_by_call(edit self, wall: Wall) {
  if not @season.is_finished(wall) { @handprints.add((wall, @season.year)) }
}

// A call earns this wall's coat if there's work left on it, and no other.
spec fn earns_just_the_called_coat(was: Town, now: Town, wall: Wall) -> Bool {
  every handprint: (Wall, Int) {
    is_earned = handprint == (wall, now.season.year) and not was.season.is_finished(wall)
    now.handprints.has(handprint) == (was.handprints.has(handprint) or is_earned)
  }
}

fn Town.earn_by_promise(edit self, promised: Wall?, promised_in: Int) {
  proved require promised_in >= 1

  if @season.year > promised_in and promised is some(wall) {
    @handprints.add((wall, promised_in + 1))
  }
}

// The promise that stands when the year ends earns that wall's next coat. Watching earns nothing.
spec fn earns_just_the_promised_coat(was: Town, now: Town) -> Bool {
  every handprint: (Wall, Int) {
    is_earned = was.season.promised == handprint.0
      and handprint.1 == was.season.year + 1
      and handprint.1 <= now.season.year
    now.handprints.has(handprint) == (was.handprints.has(handprint) or is_earned)
  }
}

// This is so whether or not any of that coat survives.
pub fn Town.has_earned_handprint(self, wall: Wall, year: Int) -> Bool {
  @handprints.has((wall, year))
}

pub fn Town.coats_with_handprints(self, spot: Spot) -> List<Coat> {
  claim every coat: Coat {
    result.has(coat)
      == (spot.plaster.coats.has(coat) and @handprints.has((spot.place.wall, coat.year)))
  }

  spot.plaster.coats.filter(coat => @has_earned_handprint(spot.place.wall, coat.year))
}

// Once a year has a stop, its handprints are settled, so today's will do for any stop.
spec fn leaves_past_handprints(was: Town, now: Town) -> Bool {
  every handprint: (Wall, Int) {
    handprint.1 > stops.latest(was.season).year()
      or now.handprints.has(handprint) == was.handprints.has(handprint)
  }
}

// There are two records of the visitor's calls. The season knows which walls are the visitor's this
// year, which sets the pace, and the town has every year's handprints. They agree on this year,
// except that a town that was kept before walls could be slow comes back with handprints alone, and
// so goes on at the pace that it had.
spec fn Town.visitors_walls_match_handprints(self) -> Bool {
  every wall: Wall {
    @season.is_visitors(wall) == @handprints.has((wall, @season.year))
  }
}
