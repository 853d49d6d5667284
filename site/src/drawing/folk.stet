// The townspeople, as small flat figures. Each is drawn facing right with its feet at the origin
// and y pointing up, and is then flipped and moved into place.
import math { pi }
import vectors { vec2 }
import ../crowd { Pose, Role, Villager }
import ./camera { Camera }
import ./flat { Point, Shape }
import ./inks { Ink }
import ./press { Press }

const cloth = [
  inks.indigo,
  inks.madder,
  inks.cotton,
  inks.leaf,
  inks.indigo.mixed(inks.cotton, 0.45),
]

const skin = inks.black.mixed(inks.timber, 0.5)

data Dress { number: Int, size: F64, tunic: Ink, cap: Ink?, is_long: Bool = false }

// A limb is a knee and a foot, or an elbow and a hand. Arms and the basket go from the shoulders.
data Limbs { hip_height: F64 = 16.0, legs: List<Shape>, arms: List<Shape>, basket: Point? = none }

fn dress(role: Role) -> Dress {
  match role {
    :mason(number) => Dress { number, size: 1.0, tunic: inks.cotton, cap: cloth[number % 2] }
    :child(number) => Dress { number, size: 0.7, tunic: cloth[number % 5], cap: none }
    :treader(number) => Dress { number, size: 0.58, tunic: inks.cotton, cap: none }
    :neighbor(number) => Dress {
      number,
      size: 1.0,
      tunic: cloth[number * 3 % 5],
      cap: cloth[(number * 3 + 2) % 5],
      is_long: number % 3 != 1,
    }
    :elder(number) => Dress {
      number,
      size: 1.05,
      tunic: cloth[number * 2],
      cap: inks.cotton,
      is_long: true,
    }
  }
}

fn limbs(pose: Pose, beat: F64) -> Limbs {
  swings = [beat.sin(), -beat.sin()]
  planted = [-1.0, 1.0].map(side => limb(2.0 * side, 8.0, 2.8 * side, 0.0))
  striding = swings.map(swing => limb(1.0 + 3.5 * swing, 8.0, 6.0 * swing, 0.0))
  match pose {
    :standing => Limbs {
      legs: planted,
      arms: [limb(-5.5, -6.0, -6.0, -13.0), limb(5.5, -6.0, 6.0, -13.0)],
    }
    :sitting => Limbs {
      hip_height: 3.0,
      legs: [limb(8.0, 9.0, 11.0, 0.0)],
      arms: [limb(4.0, -6.0, 10.0, -6.0)],
    }
    :walking => Limbs {
      legs: striding,
      arms: swings.map(swing => limb(-4.0 * swing, -6.0, 2.0 - 7.0 * swing, -12.0)),
    }
    :treading => Limbs {
      legs: swings.map(
        swing => limb(2.0 + 5.0 * swing, 10.0 + 3.0 * swing, 2.0 * swing, max(7.0 * swing, 0.0))
      ),
      arms: [limb(-7.0, -3.0, -12.0, 4.0 * swings[0]), limb(7.0, -3.0, 12.0, 4.0 * swings[1])],
    }
    :carrying => Limbs {
      legs: striding,
      arms: [limb(-8.0, 4.0, -5.0, 12.0), limb(8.0, 4.0, 5.0, 12.0)],
      basket: vec2(0.0, 9.0),
    }
    :passing => {
      reach = 12.0 * swings[0]
      Limbs {
        legs: planted,
        arms: [-3.0, 3.0].map(side => limb(0.5 * reach + side, -7.0, reach + side, -9.0)),
        basket: if beat.cos() > 0.0 { vec2(reach, -11.0) } else { none },
      }
    }
    :plastering => Limbs {
      legs: [
        limb(6.0, 12.0 + 2.0 * swings[0], 6.0, 4.0 + 3.0 * swings[0]),
        limb(-1.0, 8.0, -3.0, 0.0),
      ],
      arms: [
        limb(-7.0, 2.0, -7.0, 10.0),
        [7.0, 14.0].map(
          length => vec2(length, length) * 0.7 + vec2(0.35, -0.45) * length * swings[0]
        ),
      ],
    }
  }
}

fn limb(joint_x: F64, joint_y: F64, end_x: F64, end_y: F64) -> Shape {
  [vec2(joint_x, joint_y), vec2(end_x, end_y)]
}

data Frame { origin: Point, scale: Point }

fn Frame.place(self, shape: [Point]) -> Shape { shape.map(point => @origin + point.times(@scale)) }
fn Frame.moved(self, by: Point) -> Frame { Frame { ..self, origin: @origin + by.times(@scale) } }

pub fn draw(sheet: Press, villager: Villager, tick: Int, eye: Camera) {
  (stance, look) = (villager.stance, dress(villager.role))
  body = limbs(
    stance.pose,
    F64(tick) * (if stance.pose == :passing { 0.13 } else { 0.26 }) + pi * F64(look.number),
  )
  flip = if (stance.looks_at - stance.position).dot(eye.right) < 0.0 { -1.0 } else { 1.0 }
  feet = Frame { origin: eye.project(stance.position), scale: vec2(flip, -1.0) * look.size }
  shoulders = feet.moved(vec2(0.0, body.hip_height + 13.0))

  sheet.lines(
    body.legs.map(leg => feet.place([vec2(0.0, body.hip_height)] + leg)),
    2.3 * look.size,
    ink: skin,
  )
  hem = -min(if look.is_long { 25.0 } else { 16.0 }, body.hip_height + 13.0)
  tunic = shoulders.place([vec2(-3.5, 1.5), vec2(3.5, 1.5), vec2(6.0, hem), vec2(-6.0, hem)])
  sheet.solid([tunic.map(point => point + vec2(0.7, 0.4))], look.tunic)
  sheet.outline(tunic, 0.7)
  sheet.lines(
    body.arms.map(arm => shoulders.place([vec2(arm[0].x * 0.4, 0.0)] + arm)),
    1.9 * look.size,
    ink: skin,
  )
  draw_head(sheet, shoulders, look.cap)
  if body.basket is some(at) { draw_basket(sheet, shoulders.moved(at)) }
}

fn draw_head(sheet: Press, shoulders: Frame, cap: Ink?) {
  sheet.solid([shoulders.place(flat.oval(vec2(0.5, 5.3), 3.3, 3.7))], skin)
  crown = shoulders.place([vec2(-3.2, 6.0), vec2(-2.6, 10.0), vec2(2.6, 10.4), vec2(3.7, 7.2)])
  sheet.solid([crown], cap else return)
  sheet.outline(crown, 0.5)
}

fn draw_basket(sheet: Press, bottom: Frame) {
  sheet.solid([bottom.place(flat.oval(vec2(0.0, 5.5), 5.0, 2.8))], inks.wet_mud)
  wicker = bottom.place([vec2(-3.5, 0.0), vec2(3.5, 0.0), vec2(6.5, 5.5), vec2(-6.5, 5.5)])
  sheet.solid([wicker], inks.pale_ochre)
  sheet.outline(wicker, 0.7)
}
