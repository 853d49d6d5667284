import ../rules/plaster { worn_by }

test "each mason's bracket spans just that mason's coats" {
  // Every coat is 10 mm thick, and the rains take those of years 1, 5 and 6 whole.
  worn = worn_by([10, 0, 0, 0, 10, 10, 0, 0, 0, 0].map(washed => (10, washed)))
  expect depths_by_mason(worn.coats, 0).map((mason, span) => (mason.given_name(0), span))
    == [("Amadou", (0, 50)), ("Drissa", (50, 70))]
}
