// The visitor's handprint is in the coats that they called the town for or were promised, and in no
// others.
part of town

fn Town.earn_by_call(edit self, wall: Wall) {
  if not @season.is_finished(wall) { @helped.add((wall, @season.year)) }
}

// A call earns this wall's coat if there's work left on it, and no other.
spec fn earns_just_the_called_coat(was: Town, now: Town, wall: Wall) -> Bool {
  every credit: (Wall, Int) {
    is_earned = credit == (wall, now.season.year) and not was.season.is_finished(wall)
    now.helped.has(credit) == (was.helped.has(credit) or is_earned)
  }
}

fn Town.earn_by_promise(edit self, promised: Wall?, promised_in: Int) {
  proved require promised_in >= 1

  if @season.year > promised_in and promised is some(wall) { @helped.add((wall, promised_in + 1)) }
}

// The promise that stands when the year ends earns that wall's next coat. Watching earns nothing.
spec fn earns_just_the_promised_coat(was: Town, now: Town) -> Bool {
  every credit: (Wall, Int) {
    is_earned = was.season.promised == credit.0
      and credit.1 == was.season.year + 1
      and credit.1 <= now.season.year
    now.helped.has(credit) == (was.helped.has(credit) or is_earned)
  }
}

// This is so whether or not any of that coat survives.
pub fn Town.was_helped(self, wall: Wall, year: Int) -> Bool { @helped.has((wall, year)) }

pub fn Town.helped_coats(self, spot: Spot) -> List<Coat> {
  claim every coat: Coat {
    result.has(coat) == (spot.plaster.coats.has(coat) and @helped.has((spot.place.wall, coat.year)))
  }

  spot.plaster.coats.filter(coat => @was_helped(spot.place.wall, coat.year))
}

// Once a year has a stop, its credits are settled, so today's will do for any stop.
spec fn keeps_past_credits(was: Town, now: Town) -> Bool {
  every credit: (Wall, Int) {
    credit.1 > stops.latest(was.season).year() or now.helped.has(credit) == was.helped.has(credit)
  }
}

// A town that was kept before walls could be slow may lack this until its year ends.
spec fn Town.slows_just_for_handprints(self) -> Bool {
  every wall: Wall { @season.slows_for(wall) == @helped.has((wall, @season.year)) }
}
