// Where the townspeople are and what they're doing. They act out the season, and never change it.
import math { tau }
import vectors { Vec3, vec3 }
import ./drawing/camera { bearing_of, on_ground }
import ./mosque/plan
import ./mosque/yard
import ./rules/people { bay_count }
import ./rules/season { Season, Wall }

const neighbor_count = 7
const elder_count = 3

// A treader is a child who is still too small for baskets, and never leaves the pit.
pub type Role =
  | mason(bay: Int)
  | child(bay: Int)
  | treader(pit: Int)
  | neighbor(rank: Int)
  | elder(rank: Int)

pub type Pose = standing | sitting | walking | treading | carrying | passing | plastering

pub data Stance { position: Vec3<F64>, looks_at: Vec3<F64>, pose: Pose }
pub data Villager { role: Role, stance: Stance }
pub data Crowd { villagers: List<Villager> }

pub fn Crowd.new(now: Season) -> Crowd {
  roles = List.filled_by(bay_count, bay => Role.mason(bay))
    + List.filled_by(bay_count, bay => Role.child(bay))
    + List.filled_by(yard.pits.size, pit => Role.treader(pit))
    + List.filled_by(neighbor_count, rank => Role.neighbor(rank))
    + List.filled_by(elder_count, rank => Role.elder(rank))
  Crowd { villagers: roles.map(role => Villager { role, stance: errand(role, now) }) }
}

pub fn Crowd.pass_time(edit self, seconds: F64, now: Season) {
  for edit villager in @villagers {
    goal = errand(villager.role, now)
    from = villager.stance.position
    distance = (goal.position - from).length()
    stride = (3.5 + distance) * seconds
    villager.stance = if distance <= stride {
      goal
    } else if villager.role is :mason(_) {
      Stance { ..goal, position: from.mix(goal.position, stride / distance), pose: :plastering }
    } else {
      position = round_the_mosque(from, goal.position, stride / distance)
      Stance {
        position,
        looks_at: position * 2.0 - from,
        pose: if goal.pose == :carrying { :carrying } else { :walking },
      }
    }
  }
}

fn round_the_mosque(from: Vec3<F64>, to: Vec3<F64>, share: F64) -> Vec3<F64> {
  bearing = bearing_of(from) + share * camera.shortest_turn(bearing_of(from), bearing_of(to))
  yard.kept_clear(on_ground(bearing, from.length() + share * (to.length() - from.length())))
}

fn errand(role: Role, now: Season) -> Stance {
  match role {
    :mason(bay) => masons_errand(plan.climbs[bay], now)
    :child(bay) if is_busy(plan.climbs[bay].wall, now) => carrying_to(bay, now)
    :child(bay) => treading(bay, now)
    :treader(pit) => Stance { position: yard.pits[pit], looks_at: Vec3.zero(), pose: :treading }
    :neighbor(rank) => in_basket_line(rank, now)
    :elder(rank) => {
      position = yard.palm + on_ground(0.5 + 1.1 * F64(rank), 1.5)
      Stance { position, looks_at: Vec3.zero(), pose: :sitting }
    }
  }
}

fn is_busy(wall: Wall, now: Season) -> Bool { now.phase() == :plastering and now.at == wall }

// A mason stays an arm's reach below the edge of the coat.
fn masons_errand(climb: plan.Climb, now: Season) -> Stance {
  outward = climb.footing.side.outward()
  if not is_busy(climb.wall, now) {
    return Stance { position: climb.foot, looks_at: climb.foot + outward, pose: :sitting }
  }

  done = now.progress(climb.wall) / F64(season.work_per_wall)
  height = done * (climb.top.y + 4.0) - 2.0
  position = climb.foot.mix(climb.top, (height / climb.top.y).clamp(0.0, 1.0))
  Stance { position, looks_at: position - outward, pose: :plastering }
}

// Returns a point on the way from a wall's pit to its foot.
fn along_line(wall: Wall, share: F64) -> Vec3<F64> {
  feet = plan.climbs.filter(climb => climb.wall == wall).map(climb => climb.foot)
  end = feet[0].mix(feet[feet.size - 1], 0.5) + plan.side_of(wall).outward() * 3.0
  round_the_mosque(yard.pits[yard.pit_for(wall)], yard.kept_clear(end), share)
}

fn in_basket_line(rank: Int, now: Season) -> Stance {
  share = 0.2 + 0.72 * F64(rank) / F64(neighbor_count - 1)
  Stance {
    position: along_line(now.at, share),
    looks_at: along_line(now.at, share + 0.1),
    pose: if now.phase() == :plastering { :passing } else { :standing },
  }
}

fn carrying_to(bay: Int, now: Season) -> Stance {
  (start, end) = (along_line(now.at, 1.0), yard.kept_clear(plan.climbs[bay].foot))
  trips = F64(now.tick) / (20.0 + 11.0 * (end - start).length()) + F64(bay)
  leg = trips.floor_mod(2.0)
  position = start.mix(end, 1.0 - (leg - 1.0).abs())
  if leg < 1.0 {
    Stance { position, looks_at: end, pose: :carrying }
  } else {
    Stance { position, looks_at: start, pose: :walking }
  }
}

fn treading(bay: Int, now: Season) -> Stance {
  pit = yard.pit_for(plan.climbs[bay].wall)
  place_in_ring = plan.climbs[..bay].count(climb => yard.pit_for(climb.wall) == pit)
  ring_size = plan.climbs.count(climb => yard.pit_for(climb.wall) == pit)
  is_resting = now.phase() is :drying | :rains
  circuits = if is_resting { 0.0 } else { F64(now.tick) / 600.0 }
  bearing = tau * (circuits + F64(place_in_ring) / F64(ring_size))
  Stance {
    position: yard.pits[pit] + on_ground(bearing, if is_resting { yard.pit_radius } else { 1.4 }),
    looks_at: yard.pits[pit] + on_ground(bearing + 0.5, 1.4),
    pose: if is_resting { :sitting } else { :treading },
  }
}
