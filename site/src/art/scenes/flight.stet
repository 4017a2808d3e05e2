// Scenes of someone in the air.
import ../../rules/clock { second }
import ../../rules/events { Event }
import ../../rules/measures { meters_flown }
import ../../rules/world { World }
import ../cast { Person, arvid }
import ../colors { bark, blue, cream, frost, gold, red, snow, teal, wood }
import ../faces { Mood }
import ../figures { Pose, figure }
import ../pen { Pen, scatter }
import ../props { buckle, ski, speed_lines }
import ../trees { fir }
import ../valley { house, valley }
import ../weather { mountains, sky, snowfall }

// The sky, with the slope far below. It slides by as he flies.
pub fn high_above(pen: Pen, world: World) {
  sky(pen, world, 310)
  mountains(pen, world, 322)
  pen.shape("M-5 296 Q200 306 485 356 V365 H-5 Z", snow)
  for i in 0..6 {
    x = (90.0 * F64(i) - 7.0 * F64(meters_flown(world))).floor_mod(540.0) - 30.0
    pen.at(x, 322.0 + x / 9.0, () => fir(pen, 34.0 + 14.0 * scatter(i, 1), is_white: true))
  }

  speed_lines(pen, 9, snow)
  snowfall(pen, 36, meters_flown(world))
}

// Someone on skis, with their boots at the origin.
pub fn jumper(pen: Pen, person: Person, pose: Pose, mood: Mood, has_both_skis: Bool = true) {
  tilt = match pose {
    :soar => 50.0
    :spring => 20.0
    else => 0.0
  }

  size = if person.is_child { 0.64 } else { 1.0 }
  if has_both_skis { pen.at(4, -4, scale: size, turn: -13, () => ski(pen)) }
  if pose is :soar | :spring { pen.at(0, 0, scale: size, turn: tilt, () => scarf(pen)) }
  pen.at(0, 0, turn: tilt, () => figure(pen, person, pose, mood))
  pen.at(0, 3, scale: size, turn: -8, () => ski(pen))
}

fn scarf(pen: Pen) {
  path = "M10 -84 q-18 -2 -24 10 t-22 12 t-16 14"
  pen.tube(path, 6, cream)
  pen.dotted(path, 4, 10, teal)
}

pub fn in_the_air(pen: Pen, world: World) {
  high_above(pen, world)
  past = world.past
  if past.saw(:strap_gives) {
    since = F64(world.now - Event.strap_gives.at) / second
    pen.at(372.0 + 40.0 * since, 150, scale: 1.1, turn: 52.0 + 260.0 * since, () => ski(pen))
    pen.at(330, 232.0 + 60.0 * since, scale: 0.8, turn: 30, () => buckle(pen))
    pen.at(
      190,
      268,
      scale: 1.45,
      turn: 14,
      () => jumper(pen, arvid(world), :flail, :alarmed, has_both_skis: false),
    )
    return
  }

  pose: Pose = if past.chose(:lean) { :soar } else { :spring }
  dip = F64(meters_flown(world)) / 6.0
  pen.at(176, 252, scale: 1.6, turn: dip, () => jumper(pen, arvid(world), pose, :glad))
}

pub fn takeoff(pen: Pen, world: World, person: Person) {
  high_above(pen, world)
  pen.line("M8 250 L62 330 M62 270 L8 330 M62 270 L116 340 M116 280 L62 340", color: bark)
  pen.tube("M8 246 V365 M62 266 V365 M116 276 V365", 7, wood)
  pen.tube("M-20 222 Q50 268 132 268", 15, wood)
  pen.tube("M-20 213 Q50 259 132 259", 8, snow)
  for i in 0..9 {
    pen.disc(
      126.0 + 60.0 * scatter(i, 1),
      244.0 + 36.0 * scatter(i, 2),
      2.0 + 5.0 * scatter(i, 3),
      snow,
    )
  }

  pen.at(246, 244, scale: 1.5, turn: 4, () => jumper(pen, person, :spring, :glad))
}

pub fn apex(pen: Pen, world: World) {
  sky(pen, world, 360)
  pen.dot(262, 184, 112, cream)
  pen.dot(262, 184, 96, gold)
  mountains(pen, world, 400)
  pen.dotted("M-10 330 Q230 120 490 330", 4, 12, snow)
  pen.at(204, 236, scale: 1.35, turn: 6, () => jumper(pen, arvid(world), :soar, :serene))
}

pub fn gust(pen: Pen, world: World) {
  high_above(pen, world)
  is_riding = world.past.saw(:rides_the_gust)
  for i in 0..3 {
    curl = "M{470 - 30 * i} {290 + 14 * i} q-110 -6 -200 -24 t-130 -20 q-34 -4 -28 -24 q10 -14 22 0"
    pen.at(0, if is_riding { 0.0 } else { -96.0 }, () => pen.stroke(curl, 4, snow))
  }

  if is_riding {
    return pen.at(170, 212, scale: 1.7, turn: 10, () => jumper(pen, arvid(world), :soar, :joyful))
  }

  pen.at(270, 286, scale: 1.2, turn: 10, () => jumper(pen, arvid(world), :spring, :calm))
}

// The valley, with the path of the flight so far.
pub fn from_afar(pen: Pen, world: World) {
  valley(pen, world)
  share = F64(meters_flown(world)) / 80.0
  (x, y) = (132.0 + 210.0 * share, 168.0 - 70.0 * share + 190.0 * share * share)
  pen.dotted("M132 168 Q{132.0 + 105.0 * share} {168.0 - 35.0 * share} {x} {y}", 3.5, 8, red)
  is_strapped = not world.past.saw(:strap_gives)
  pose: Pose = if is_strapped { :soar } else { :flail }
  pen.at(
    x,
    y,
    scale: 0.42,
    turn: 30.0 * share,
    () => jumper(pen, arvid(world), pose, :glad, has_both_skis: is_strapped),
  )
}

pub fn echo(pen: Pen, world: World) {
  from_afar(pen, world)
  pen.sound("hallooo", 300, 92, 34, snow)
  pen.sound("hallo?", 414, 132, 21, frost, turn: 8)
}

// What he sees between the tips of his skis.
pub fn the_road(pen: Pen, world: World) {
  sky(pen, world, 150)
  mountains(pen, world, 156)
  pen.shape("M-5 158 H485 V365 H-5 Z", snow)
  pen.shape(
    "M190 365 C120 290 330 270 300 226 S250 180 279 158 h3 C262 184 350 196 334 238 S200 300 290 365 Z",
    frost,
  )
  for i in 0..16 {
    x = if i % 2 == 0 { 170.0 * scatter(i, 1) } else { 360.0 + 120.0 * scatter(i, 1) }
    pen.at(x, 184.0 + 9.0 * F64(i), () => fir(pen, 24.0 + 2.0 * F64(i), is_white: true))
  }

  pen.at(222, 236, scale: 0.3, () => house(pen, world, red))
  pen.stroke("M234 186 q-8 -8 0 -16 t0 -16", 3, blue)
  pen.shape("M80 365 L132 262 Q146 234 152 266 L130 365 Z", gold)
  pen.shape("M400 365 L348 262 Q334 234 328 266 L350 365 Z", gold)
}
