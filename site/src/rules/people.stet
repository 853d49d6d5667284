// Each wall is divided into bays, and each bay is handed down from mason to mason. A person carries
// its baskets for one term of years, learns the trade for a second, and is its mason for a third.
import ./chance

pub const bay_count = 15
const age_at_first_basket = 6

pub type Bay = Int where 0 <= it < bay_count
pub data Person { bay: Bay, generation: Int }

// A mason's way of working, which leaves its mark on the building's shape.
pub table Hand | habit: Str {
  generous     | "with a generous hand"
  sparing      | "working thin and even"
  rounding     | "rubbing every corner round"
  sweeping     | "working in long, swelling sweeps"
  grounded     | "building up the foot of the wall"
  reaching     | "building up the top of the wall"
}

// The two lists have prime lengths, so a whole name comes round again only after some 500 years.
const given_names: List<Text> = [
  "Amadou", "Kadia", "Sékou", "Boubacar", "Aïssata", "Moussa", "Oumar", "Fanta", "Ibrahim",
  "Lassina", "Hawa", "Yaya", "Bakary", "Mariam", "Salif", "Drissa", "Nana", "Mamadou", "Alpha",
  "Oumou", "Hamadoun", "Kola", "Bintou", "Issa", "Modibo", "Assitan", "Youssouf", "Adama",
  "Djénéba", "Tiémoko", "Nouhoum", "Ramata", "Seydou", "Baba", "Coumba", "Almamy", "Kassim",
]

const family_names: List<Text> = [
  "Traoré", "Touré", "Cissé", "Maïga", "Diarra", "Kontao", "Nientao", "Sanogo", "Bocoum",
  "Coulibaly", "Djénépo", "Koné", "Tangara", "Sidibé", "Karabenta", "Dembélé", "Yattara",
  "Samaké", "Tapo", "Diallo", "Salamanta", "Keïta", "Fofana",
]

// The terms differ in length and are out of step, so that the bays don't all change hands at once.
pub fn term(bay: Bay) -> Int { 8 + bay % 3 }
fn years_already_served(bay: Bay) -> Int { bay * 3 % 7 }

pub fn mason(bay: Bay, year: Int) -> Person {
  Person { bay, generation: (year - 1 + years_already_served(bay)).floor_div(term(bay)) }
}

pub fn carrier(bay: Bay, year: Int) -> Person {
  Person { bay, generation: mason(bay, year).generation + 2 }
}

pub fn Person.first_year_as_mason(self) -> Int {
  @generation * term(@bay) - years_already_served(@bay) + 1
}

pub fn Person.age_in(self, year: Int) -> Int {
  year - @first_year_as_mason() + 2 * term(@bay) + age_at_first_basket
}

fn Person.pick(self, names: [Text], seed: Int) -> Text {
  names[(seed + @generation * bay_count + @bay).floor_mod(names.size)]
}

pub fn Person.given_name(self, seed: Int) -> Text { @pick(given_names, seed) }
pub fn Person.name(self, seed: Int) -> Text { "{@given_name(seed)} {@pick(family_names, seed)}" }

pub fn Person.hand(self, seed: Int) -> Hand {
  Hand.all[
    chance.between(0.0, F64(Hand.all.size), seed, @bay, @generation).floor().to_int_clamped()
  ]
}

pub proof fn the_child_becomes_the_mason(bay: Bay, year: u32) {
  spec child = carrier(bay, year)
  claim mason(bay, child.first_year_as_mason()) == child
  claim year < child.first_year_as_mason() <= year + 20
}

pub proof fn no_child_climbs_the_wall(bay: Bay, year: u32) {
  claim 6 <= carrier(bay, year).age_in(year) <= 15
  claim 22 <= mason(bay, year).age_in(year) <= 35
}
