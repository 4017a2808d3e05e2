// Whole people. A grown one stands on the origin, about 125 units tall, and faces right.
import ./cast { Person }
import ./colors { bark, ink, snow, wood }
import ./faces { Mood, head }
import ./pen { Pen, oval }

// A limb is the x and y of its elbow or knee and then of its end, from its shoulder or hip.
type Limb = (Int, Int, Int, Int)

// `hip` is the hip's height, and `lean` is how far the body tips forward, in degrees.
pub table Pose | hip: F64 | lean: F64 | far_arm: Limb | near_arm: Limb | far_leg: Limb
    | near_leg: Limb {
  stand    | 48 | 0   | (10, 16, 13, 32)  | (-6, 17, -4, 33)    | (6, 22, 7, 44)   | (-5, 22, -7, 44)
  walk     | 46 | 4   | (12, 14, 22, 26)  | (-10, 15, -14, 30)  | (13, 20, 17, 42) | (-5, 22, -19, 41)
  run      | 46 | 16  | (18, 6, 36, -4)   | (-18, 8, -12, 24)   | (22, 10, 22, 34) | (-10, 22, -34, 22)
  wave     | 48 | -3  | (20, -6, 30, -26) | (-6, 17, -4, 33)    | (6, 22, 7, 44)   | (-5, 22, -7, 44)
  cheer    | 48 | -4  | (20, -8, 30, -30) | (-20, -8, -30, -30) | (8, 22, 12, 44)  | (-7, 22, -12, 44)
  offer    | 48 | 0   | (18, 12, 36, 6)   | (8, 18, 26, 16)     | (6, 22, 7, 44)   | (-5, 22, -7, 44)
  dance    | 47 | -5  | (18, 0, 32, -14)  | (12, 16, 30, 18)    | (8, 22, 8, 43)   | (-9, 21, -28, 32)
  slump    | 48 | 12  | (10, 16, 16, 32)  | (2, 17, 7, 34)      | (6, 22, 5, 44)   | (-3, 22, -7, 44)
  sit      | 30 | -2  | (12, 16, 27, 22)  | (2, 18, 18, 26)     | (28, -1, 30, 26) | (22, 2, 22, 26)
  kneel    | 26 | 20  | (18, 12, 36, 14)  | (10, 18, 28, 26)    | (22, -2, 22, 22) | (4, 21, -20, 21)
  sprawl   | 8  | -16 | (16, 6, 30, -8)   | (-14, 16, -24, 32)  | (24, -14, 46, 2) | (24, 3, 52, 3)
  telemark | 36 | 10  | (22, -2, 42, -8)  | (-20, 0, -40, -6)   | (22, 8, 22, 32)  | (-2, 24, -24, 30)
  spring   | 44 | 22  | (20, 4, 40, -4)   | (16, 12, 36, 10)    | (11, 19, 4, 40)  | (7, 20, -2, 40)
  soar     | 48 | 16  | (-8, 15, -20, 27) | (-9, 16, -18, 32)   | (3, 22, 3, 44)   | (-1, 22, -2, 44)
  flail    | 48 | -6  | (22, 4, 34, -18)  | (-20, -8, -38, 2)   | (22, 8, 34, 30)  | (-4, 22, -2, 44)
}

// Draws someone with their feet at a point. The size suits a scene with a few people in it.
pub fn place(
  pen: Pen,
  person: Person,
  x: F64,
  y: F64,
  pose: Pose = :stand,
  mood: Mood = :calm,
  scale: F64 = 1.45,
  flip: Bool = false,
) {
  pen.faintly(0.14, () => pen.fill(oval(x, y + 1.0, 24.0 * scale, 3.5 * scale), ink))
  pen.at(x, y, scale: scale, flip: flip, () => figure(pen, person, pose, mood))
}

pub fn figure(pen: Pen, person: Person, pose: Pose, mood: Mood) {
  pen.at(0, 0, scale: if person.is_child { 0.64 } else { 1.0 }, () => {
    if person.has_stick and pose is :stand | :walk | :slump {
      pen.tube("M27 0 L23 -50 q-2 -8 -9 -3", 2, wood)
    }

    pen.at(0, -pose.hip, () => body(pen, person, pose, mood))
  })
}

fn body(pen: Pen, person: Person, pose: Pose, mood: Mood) {
  lean = pose.lean + person.stoop
  pen.at(0, 0, turn: lean, () => arm(pen, person, pose.far_arm))
  leg(pen, person, pose.far_leg)
  leg(pen, person, pose.near_leg)
  pen.at(0, 0, turn: lean, () => {
    torso(pen, person, is_long: person.has_skirt and pose.hip > 40.0)

    // Whoever leans forward still looks ahead.
    size = if person.is_child { 1.35 } else { 1.05 }
    lift = if pose == :soar { -44.0 } else { -lean / 2.0 }
    pen.at(2, -38.0 - 15.0 * size, scale: size, turn: lift, () => head(pen, person, mood))
    arm(pen, person, pose.near_arm)
  })
}

fn torso(pen: Pen, person: Person, is_long: Bool) {
  hem = if is_long { "L22 22 Q0 28 -22 22" } else { "L14 4 Q0 8 -14 4" }
  outline = "M-13 -28 Q-12 -41 0 -41 Q12 -41 13 -28 {hem} Z"
  pen.fill(outline, person.coat)
  if person.has_stripe {
    pen.within(
      outline,
      () => pen.stroke("M-18 -5 l5 -4 l5 4 l5 -4 l5 4 l5 -4 l5 4 l5 -4", 2.5, snow),
    )
  }

  pen.line(outline)
  if person.has_number {
    pen.box(-4, -31, 16, 16, snow)
    pen.write("13", 4, -22.5, 10)
  }
}

fn arm(pen: Pen, person: Person, limb: Limb) {
  pen.at(-2, -32, () => {
    pen.tube("M0 0 L{limb.0} {limb.1} L{limb.2} {limb.3}", 7, person.coat)
    pen.disc(F64(limb.2), F64(limb.3), 4.6, person.complexion)
  })
}

fn leg(pen: Pen, person: Person, limb: Limb) {
  pen.tube("M0 0 L{limb.0} {limb.1} L{limb.2} {limb.3 - 2}", 8.5, person.trousers)
  pen.shape("M{limb.2 - 6} {limb.3 + 4} v-8 h10 q9 2 9 8 Z", bark)
}
