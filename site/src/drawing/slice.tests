// Every coat is 10 mm thick, and the rains take those of years 1, 5 and 6 whole.
fn worn_coats() -> List<Coat> {
  var worn = plaster.Plaster()
  for year in 1..=10 {
    worn.spread(10)
    if year is 1 | 5 | 6 { worn.wash(10) }
  }

  worn.coats
}

test "there's a blue seam wherever years are missing" { expect gaps_in(worn_coats()) == [0, 30] }

test "each mason's bracket spans just that mason's coats" {
  expect depths_by_mason(worn_coats(), 0).map((mason, span) => (mason.given_name(0), span))
    == [("Amadou", (0, 50)), ("Drissa", (50, 70))]
}
