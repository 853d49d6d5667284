// Finds one person's work among the coats that survive at a spot.
import ./people { Person }
import ./plaster { Coat, Plaster }

pub fn first_spread_by(person: Person, plaster: Plaster) -> Coat? {
  claim if result is some(found) {
    plaster.coats.has(found) and people.mason(person.bay, found.year) == person
  }

  claim if result is some(found) {
    every coat in plaster.coats {
      coat.year >= found.year or people.mason(person.bay, coat.year) != person
    }
  }

  claim if result is none {
    every coat in plaster.coats { people.mason(person.bay, coat.year) != person }
  }

  plaster.coats.first_where(coat => people.mason(person.bay, coat.year) == person)
}

pub fn first_carried_by(person: Person, plaster: Plaster) -> Coat? {
  claim if result is some(found) {
    plaster.coats.has(found) and people.carrier(person.bay, found.year) == person
  }

  claim if result is some(found) {
    every coat in plaster.coats {
      coat.year >= found.year or people.carrier(person.bay, coat.year) != person
    }
  }

  claim if result is none {
    every coat in plaster.coats { people.carrier(person.bay, coat.year) != person }
  }

  plaster.coats.first_where(coat => people.carrier(person.bay, coat.year) == person)
}
