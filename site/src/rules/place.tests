import vectors { vec3 }

// Makes a place for a test, which names only what it cares about.
pub fn sample(
  wall: Wall = :east,
  bay: Bay = 0,
  work_needed: WorkNeeded = 1,
  position: Vec3<F64> = vec3(0.0, 2.0, 0.0),
  normal: Vec3<F64> = vec3(1.0, 0.0, 0.0),
) -> Place {
  Place { wall, bay, work_needed, position, normal }
}
