test "a town that's kept and brought back after every step is the same as one that never left" (
  seed: u16,
  calls: Calls,
) {
  var stayed = small_town(seed), left = small_town(seed)
  for (wall, pause) in calls {
    stayed.call_to(wall)
    left.call_to(wall)
    left = brought_back(left, 1)
    expect left == stayed
    stayed.advance(pause)
    left.advance(pause)
    left = brought_back(left, 3)
    expect left == stayed
  }
}

test "a town comes back as it was on every day of the year" {
  var town = small_town(21)
  town.advance(season.year_length - 1)
  for day in 0..=season.year_length {
    if day % 100 == 0 { town.call_to(Wall.all[day / 100 * 3 % 7]) }
    expect brought_back(town, 1) == town
    town.advance(1)
  }
}

// This is what the page stored before walls could be slow, three ticks into a call to the west
// wall.
fn older_keepsake() -> Keepsake {
  (bare, begun) = ("[0{",0".repeat(179)}]", "[91,92,93{",0".repeat(177)}]")
  json.decode<Keepsake>(
    `{"seed":21,"season":{"year":13,"tick":93,"at":"west","work_left":[180,180,180,180,180,177,180],`
      + `"walk_left":0,"worked_at":[`
      + [bare, bare, bare, bare, bare, begun, bare].join(",")
      + `]},"helped":[["west",13]]}`
  )
}

test "a town that was kept before walls could be slow comes back at its pace, until it's called" {
  var town = small_town(21)
  expect town.grow_into(older_keepsake(), 12) and town.has_earned_handprint(:west, 13)
  town.advance(10)
  expect town.season.work_done(:west) == 13
  town.call_to(:west)
  town.advance(10)
  expect town.season.work_done(:west) == 18
}

test "a keepsake that makes no sense can't be read" {
  var town = small_town(21)
  town.advance(season.year_length)
  town.call_to(:south_tower)
  town.advance(110)
  text = json.encode(town.keepsake())
  expect json.try_decode<Keepsake>(text) == town.keepsake()

  (sound, damaged) = each(
    (`"year":2`, `"year":-5`),
    (`"year":2,`, ""),
    (`"tick":110`, `"tick":2700`),
    (`"tick":110`, `"tick":2400`),  // The rains would find bare walls.
    (`"at":"south_tower"`, `"at":"roof"`),
    (`"at":"south_tower"`, `"at":"south_tower","promised":"west"`),
    ("[170,180,", "[170,0,"),
    ("[170,180,", "[170,181,"),
    ("[[92,", "[[111,"),
    (`"is_mid_stroke":[false,false,`, `"is_mid_stroke":[false,true,`),
    (`"south_tower",2]`, `"south_tower",3]`),
    (`"south_tower",2]`, `"south_tower",0]`),
  )
  expect json.try_decode<Keepsake>(text.replace(sound, damaged)) is none
}
