test "nobody walks through the mosque or off the edge of the yard, wherever they're called" {
  var now = Season(), crowd = Crowd(Season())
  for tick in 0..season.year_length + 200 {
    if tick % 100 == 0 { now.call_to(Wall.all[tick / 100 * 3 % 7]) }
    now.step()
    if tick % 6 != 0 { continue }
    crowd.pass_time(0.2, now)
    for villager in crowd.villagers {
      at = villager.stance.position
      expect villager.role is :mason(_) or at.x.abs() > 9.0 or at.z.abs() > 12.0
      expect at.xz().length() < yard.radius
    }
  }
}

test "only the masons of the wall that's being plastered are up on the beams" {
  var now = Season()
  now.call_to(:west)
  for _ in 0..200 { now.step() }
  aloft = Crowd(now).villagers.filter(villager => villager.stance.position.y > 1.0)
  expect aloft.map(villager => villager.role) == [:mason(10), :mason(11), :mason(12)]
}

test "no pit is left untrodden while its children carry baskets" {
  var now = Season()
  now.call_to(each(Wall.west, Wall.east))
  for _ in 0..200 { now.step() }
  treaders = Crowd(now).villagers.filter(villager => villager.stance.pose == :treading)
  for pit in yard.pits {
    expect treaders.any(child => (child.stance.position - pit).length() < yard.pit_radius)
  }
}
