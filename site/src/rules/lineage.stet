// Finds one person's work among the coats that survive at a spot.
import ./people { Person }
import ./plaster { Coat }

pub fn first_spread_by(person: Person, coats: [Coat]) -> Coat? {
  claim if result is some(found) {
    coats.has(found) and people.mason(person.bay, found.year) == person
  }

  claim if result is none {
    every coat in coats { people.mason(person.bay, coat.year) != person }
  }

  coats.first_where(coat => people.mason(person.bay, coat.year) == person)
}

pub fn first_carried_by(person: Person, coats: [Coat]) -> Coat? {
  claim if result is some(found) {
    coats.has(found) and people.carrier(person.bay, found.year) == person
  }

  claim if result is none {
    every coat in coats { people.carrier(person.bay, coat.year) != person }
  }

  coats.first_where(coat => people.carrier(person.bay, coat.year) == person)
}
