test "nobody walks through the mosque or off the edge of the yard, wherever they're called" {
  var now = Season(), crowd = Crowd(Season())
  for tick in 0..season.year_length + 200 {
    if tick % 100 == 0 { now.call_to(Wall.all[tick / 100 * 3 % 7]) }
    now.step()
    if tick % 6 != 0 { continue }
    crowd.pass_time(0.2, now)
    for villager in crowd.villagers {
      at = villager.stance.position
      expect villager.role is :mason(_) or at.x.abs() > 9.0 or at.z.abs() > 12.0
      expect at.xz().length() < yard.radius
    }
  }
}

test "only the masons of the wall that's being plastered are up on the beams" {
  var now = Season()
  now.call_to(:west)
  while now.work_done(:west) < 110 { now.step() }
  aloft = Crowd(now).villagers.filter(villager => villager.stance.position.y > 1.0)
  expect aloft.map(villager => villager.role) == [:mason(10), :mason(11), :mason(12)]
}

test "no pit is left untrodden while its children carry baskets" {
  var now = Season()
  now.call_to(each(Wall.west, Wall.east))
  season.run(edit now, 200)
  treaders = Crowd(now).villagers.filter(villager => villager.stance.pose == :treading)
  for pit in yard.pits {
    expect treaders.any(child => (child.stance.position - pit).length() < yard.pit_radius)
  }
}

test "the masons, the children and the line of baskets all follow a call to any wall" {
  wall = Wall.all[each(0..season.wall_count)]
  var now = Season(), crowd = Crowd(Season())
  now.call_to(wall)
  for _ in 0..250 {
    now.step()
    crowd.pass_time(1.0 / 30.0, now)
  }

  for villager in crowd.villagers {
    (at, pose) = (villager.stance.position, villager.stance.pose)
    match villager.role {
      :mason(bay) => {
        expect (pose == :plastering) == (plan.climbs[bay].wall == wall)
        expect (at - plan.climbs[bay].top).xz().length() < 1.0
      }
      :child(bay) => {
        expect (pose is :carrying | :walking) == (plan.climbs[bay].wall == wall)
        expect pose == :treading or (at - plan.climbs[bay].foot).length() < 12.0
      }
      :neighbor(_) => { expect pose == :passing }
      else => {}
    }
  }

  line = crowd.villagers.filter(it => it.role is :neighbor(_)).map(it => it.stance.position)
  expect yard.pits.any(pit => (line[0] - pit).length() < 2.0 * yard.pit_radius)
  end = line[line.size - 1]
  expect plan.climbs.any(climb => climb.wall == wall and (end - climb.foot).length() < 5.0)
}

test "a mason who takes their time climbs at every tick, half as far as usual" {
  var usual = Season(), slow = Season()
  slow.call_to(:south_tower)
  while usual.work_done(:south_tower) < 60 { usual.step() }
  while slow.work_done(:south_tower) < 60 { slow.step() }
  rise = rise_in_a_tick(edit usual)
  expect rise > 0.0
  for _ in 0..10 { expect rise_in_a_tick(edit slow).is_near(rise / 2.0, 1e-9) }
}

fn rise_in_a_tick(edit now: Season) -> F64 {
  from = errand(:mason(0), now).position.y
  now.step()
  errand(:mason(0), now).position.y - from
}
