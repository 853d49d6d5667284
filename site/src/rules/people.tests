test "the first bay changes hands every eight years" {
  expect [1, 8, 9, 16, 17].map(year => mason(0, year).name(0))
    == ["Amadou Traoré", "Amadou Traoré", "Drissa Dembélé", "Drissa Dembélé", "Nouhoum Sanogo"]
}

test "the child of the first year is the mason of the seventeenth" {
  child = carrier(0, 1)
  expect (child.name(0), child.age_in(1)) == ("Nouhoum Sanogo", 6)
  expect (child.first_year_as_mason(), child.age_in(17)) == (17, 22)
}

test "nobody shares a name in fifty generations" (seed: u16) {
  var names = Set<Text>()
  for generation in 0..50 {
    for bay in 0..bay_count { names.add(Person { bay, generation }.name(seed)) }
  }

  expect names.size == 50 * bay_count
}

test "every way of working turns up" {
  hands = List.filled_by(60, generation => Person { bay: 3, generation }.hand(1))
  expect Hand.all.all(hand => hands.has(hand))
}
