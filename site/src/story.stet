// What the margin says about one coat and the people who made it.
import ./rules/lineage
import ./rules/past
import ./rules/people { Person }
import ./rules/place { Place }
import ./rules/plaster { Plaster }

// A sentence about another part of someone's life. It may lead up to another coat's `year`.
pub data Thread { words: Text, year: Int? = none }
pub data Credit { name: Text, deed: Text, thread: Thread? }
pub data Story { year: Int, measure: Text, mason: Credit, child: Credit }

pub fn tell(year: Int, plaster: Plaster, place: Place, seed: Int, this_year: Int) -> Story {
  (mason, child) = (people.mason(place.bay, year), people.carrier(place.bay, year))
  Story {
    year,
    measure: measure(year, plaster, place, seed),
    mason: Credit {
      name: mason.name(seed),
      deed: ", aged {mason.age_in(year)}, spread it, {mason.hand(seed).habit}.",
      thread: childhood(mason, plaster, seed),
    },
    child: Credit {
      name: child.name(seed),
      deed: ", aged {child.age_in(year)}, carried the baskets.",
      thread: later_life(child, plaster, seed, this_year),
    },
  }
}

fn measure(year: Int, plaster: Plaster, place: Place, seed: Int) -> Text {
  coat = plaster.coat_of(year) else {
    loss = past.loss_of(seed, place, year, plaster.years) else panic("a missing coat was lost")
    return "It went on {loss.spread} mm thick, "
      + "and the rains of year {loss.last_year} took the last of it."
  }

  if coat.washed() == 0 {
    return "It went on {coat.spread} mm thick, and the rains have taken none of it."
  }

  "It went on {coat.spread} mm thick, and the rains left {coat.left()}."
}

fn childhood(mason: Person, plaster: Plaster, seed: Int) -> Thread? {
  coat = try lineage.first_carried_by(mason, plaster)
  Thread { words: "As a child, {mason.given_name(seed)} carried baskets for", year: coat.year }
}

fn later_life(child: Person, plaster: Plaster, seed: Int, this_year: Int) -> Thread {
  name = child.given_name(seed)
  if lineage.first_spread_by(child, plaster) is some(coat) {
    return Thread { words: "{name} grew up to spread", year: coat.year }
  }

  first_year = child.first_year_as_mason()
  if first_year > plaster.years {
    Thread {
      words: "{name} is {child.age_in(this_year)} now, and takes over as mason here in year {first_year}.",
    }
  } else {
    Thread {
      words: "{name} grew up to be mason here, but the rains have left none of that work at this spot.",
    }
  }
}
