fn plaster_of(years: Int) -> Plaster {
  var plaster = Plaster()
  for _ in 0..years { plaster.spread(10) }
  plaster
}

test "a child's story leads to the first of their coats that survives" {
  var plaster = plaster_of(17)
  plaster.wash(10)
  expect tell(1, plaster, 0, 0, 18).child.thread == Thread {
    words: "Nouhoum grew up to be mason here, but the rains have left none of that work at this spot.",
  }

  plaster.spread(10)
  expect tell(1, plaster, 0, 0, 18).child.thread
    == Thread { words: "Nouhoum grew up to spread", year: 18 }
}

test "a coat is measured as it is now" {
  var plaster = plaster_of(3)
  plaster.wash(13)
  expect [1, 2, 3].map(year => tell(year, plaster, 0, 0, 3).measure) == [
    "It went on 10 mm thick, and no rain has touched it.",
    "It went on 10 mm thick, and the rains left 7.",
    "The rains have taken all of it from this spot.",
  ]
}

test "the first masons were children before there was a wall to carry for" {
  expect tell(1, plaster_of(20), 0, 0, 20).mason.thread is none
}
