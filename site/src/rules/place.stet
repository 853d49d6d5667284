import vectors { Vec3 }
import ./people { Bay }
import ./season { Wall, work_per_wall }

pub type WorkNeeded = Int where 1 <= it <= work_per_wall

// A point on the bare brick. Lengths are in meters, with x to the east, y up and z to the south.
pub data Place {
  wall: Wall,
  bay: Bay,
  work_needed: WorkNeeded,  // The mason gets here after this much work on the wall.
  position: Vec3<F64>,
  normal: Vec3<F64>,
  is_corner: Bool = false,
}
