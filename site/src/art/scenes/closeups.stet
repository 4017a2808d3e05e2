// Scenes that are very near their subject.
import ../../rules/world { World }
import ../cast { Person, arvid, liv }
import ../colors { bark, cream, frost, gold, ice, ink, midnight, red, rose, skin, snow, teal, wood }
import ../faces { Mood, head }
import ../pen { Pen, oval }
import ../props { buckle, coffee_pot, cup, glint, heart, snowflake, speed_lines, steam }
import ../weather { snowfall }

pub fn backdrop(pen: Pen, color: Str, dots: Str) {
  pen.wash(color)
  pen.halftone(110, 360, dots)
}

// Head and shoulders, with the middle of the face at a point.
pub fn bust(
  pen: Pen,
  person: Person,
  mood: Mood,
  x: F64,
  y: F64,
  scale: F64 = 4.2,
  flip: Bool = false,
) {
  pen.at(x, y, scale: scale, flip: flip, () => {
    pen.shape("M-27 70 V42 Q-27 15 -2 14 Q23 15 23 42 V70 Z", person.coat)
    if person.has_stripe {
      pen.stroke("M-23 34 l6 -4 l6 4 l6 -4 l6 4 l6 -4 l6 4 l5 -4", 2, snow)
    }

    head(pen, person, mood)
  })
}

pub fn portrait(pen: Pen, person: Person, mood: Mood, color: Str) {
  backdrop(pen, color, cream)
  bust(pen, person, mood, 190, 206)
}

pub fn heartbeat(pen: Pen, world: World) {
  pen.wash(rose)
  pen.rays(350, 196, cream)
  bust(pen, arvid(world), :serene, 140, 206)
  heart(pen, 352, 196, scale: 4.6)
  pen.sound("ba-dum", 356, 108, 32, snow)
}

pub fn meets_snowflake(pen: Pen, world: World) {
  is_tasted = world.past.saw(:snowflake_tasted)
  backdrop(pen, ice, frost)
  snowfall(pen, 50, 3)
  bust(pen, arvid(world), if is_tasted { :tasting } else { :alarmed }, 170, 216, scale: 5.0)
  pen.at(300, if is_tasted { 268.0 } else { 216.0 }, scale: 1.4, turn: 12, () => snowflake(pen))
}

pub fn liv_pouring(pen: Pen, world: World, mood: Mood) {
  backdrop(pen, if mood == :glad { gold } else { frost }, cream)
  snowfall(pen, 30, 5)
  pen.at(
    330,
    210,
    turn: if mood == :glad { 14.0 } else { -12.0 },
    () => bust(pen, liv(world), mood, 0, 0, flip: true),
  )
  pen.stroke("M96 222 Q84 240 84 290", 5, bark)
  pen.at(164, 222, scale: 2.6, turn: 30, flip: true, () => coffee_pot(pen))
  pen.tube("M280 350 L232 310 L212 256", 30, teal)
  pen.disc(208, 244, 17, skin)
  pen.box(-5, 322, 180, 50, wood)
  pen.at(84, 324, scale: 2.6, () => cup(pen))
}

pub fn overflow(pen: Pen) {
  backdrop(pen, rose, cream)
  pen.shape("M-5 296 H485 V365 H-5 Z", snow)
  pen.shape(oval(290, 308, 104, 13), bark)
  pen.at(290, 304, scale: 6.5, () => cup(pen))
  pen.stroke("M252 146 Q282 160 286 218", 11, bark)
  pen.stroke("M240 226 q0 40 12 76 M272 234 v30 M322 232 q4 30 -4 70", 8, bark)
  pen.at(140, 128, scale: 4.2, turn: 38, () => coffee_pot(pen))
  pen.tube("M-20 130 L50 100", 44, teal)
  pen.disc(78, 88, 25, skin)
  steam(pen, 330, 190)
}

pub fn eyes_meet(pen: Pen, world: World) {
  backdrop(pen, ice, frost)
  speed_lines(pen, 10, snow)
  bust(pen, arvid(world), :glad, 104, 214, scale: 3.8)
  divide = "M280 -5 H485 V365 H200 Z"
  pen.within(divide, () => {
    backdrop(pen, gold, cream)
    bust(pen, liv(world), :glad, 372, 214, scale: 3.8, flip: true)
  })

  pen.tube("M280 -5 L200 365", 9, snow)
  heart(pen, 238, 196, scale: 1.7)
}

// The left boot. `slack` is how far the strap has worked loose, from 0 to 1.
pub fn boot(pen: Pen, slack: F64, noise: Str, is_held: Bool = false) {
  backdrop(pen, ice, frost)
  speed_lines(pen, 14, snow)
  pen.at(232, 272, turn: -7, () => {
    pen.box(-270, 0, 540, 17, gold)
    pen.at(90, 0, turn: 9.0 * slack, () => pen.at(-90, 0, () => boot_itself(pen)))
    sag = 46.0 * slack
    pen.tube("M-104 0 Q{-110.0 - sag} {-60.0 - sag} -20 {-76.0 - sag / 2.0} Q30 -60 44 0", 13, wood)
    pen.dotted("M-104 0 Q{-110.0 - sag} {-60.0 - sag} -20 {-76.0 - sag / 2.0}", 4, 19, ink)
    pen.at(-8, -72.0 - sag / 2.0, scale: 1.5, turn: 16, () => buckle(pen))
    if is_held { hand(pen) }
  })

  if slack == 0.0 { glint(pen, 250, 172, size: 20) }
  pen.sound(noise, 388, 136, 36, snow)
}

fn boot_itself(pen: Pen) {
  pen.shape("M-98 -132 L-70 -300 H30 L-6 -126 Z", midnight)
  pen.shape("M-98 -10 Q-108 -70 -92 -116 H-12 Q-4 -74 60 -58 Q108 -48 106 -10 Z", bark)
  pen.tube("M-94 -122 H-10", 18, snow)
  pen.dotted("M-88 -122 H-10", 7, 14, red)
  pen.box(-102, -13, 212, 12, ink)
  pen.stroke("M-24 -100 l18 -4 M-16 -86 l18 -8 M22 -58 l10 -12 M42 -52 l8 -12", 3, cream)
}

fn hand(pen: Pen) {
  pen.tube("M130 -290 L52 -156", 44, red)
  pen.tube("M24 -128 L-10 -100 M44 -120 L16 -86", 12, skin)
  pen.disc(42, -138, 25, skin)
}
