import ../rules/people

test "every bay has a climb, and every wall has masons" {
  expect climbs.size == people.bay_count
  expect Wall.all.all(wall => climbs.count(climb => climb.wall == wall) >= 2)
  expect climbs.all(climb => climb.footing.side == side_of(climb.wall))
}

test "three towers rise above everything else" {
  tall = blocks().filter(block => block.top + block.point > 12.0).map(block => block.wall)
  expect Set.of(tall) == Set.of([Wall.south_tower, :middle_tower, :north_tower])
}

test "the south tower is the one toward the south" {
  expect climbs.all(climb => climb.wall != :south_tower or climb.foot.z > 5.0)
}
