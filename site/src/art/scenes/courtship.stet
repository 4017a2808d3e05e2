// Scenes of Arvid and Liv, out of doors.
import ../../rules/world { World }
import ../cast { Person, arvid, dentist, liv, tove, villager }
import ../colors {
  bark, blue, cream, frost, gold, gray, ink, midnight, moss, pine, red, rose, snow, straw, teal,
  wood,
}
import ../faces { Mood, head }
import ../figures { Pose, place }
import ../pen { Pen, oval, rectangle, scatter }
import ../props { buckle, glint, heart, ski }
import ../valley { house, valley }
import ../weather { cloud, mountains, outdoors, sky }

fn train(pen: Pen) {
  pen.box(230, 122, 270, 150, pine)
  pen.tube("M226 118 H490", 14, gray)
  for x in [276.0, 330.0, 450.0] { pen.disc(x, 276, 19, ink) }
  for x in [250.0, 336.0, 422.0] { pen.box(x, 142, 70, 68, cream) }
  pen.stroke("M232 232 H485", 5, gold)
  for i in 0..3 {
    pen.at(440.0 - 100.0 * F64(i), 86, scale: 1.3 - 0.3 * F64(i), () => cloud(pen, gray))
  }
}

// Liv's train goes, and Arvid is on the platform if he asked when.
pub fn departure(pen: Pen, world: World) {
  outdoors(pen, world)
  train(pen)
  is_seen_off = world.past.saw(:farewell) and not world.past.saw(:never_asks)
  pen.within(rectangle(250, 142, 70, 68), () => {
    pen.at(
      286,
      186,
      scale: 1.4,
      flip: true,
      () => head(pen, liv(world), if is_seen_off { :glad } else { :sad }),
    )
  })

  pen.box(-5, 284, 490, 90, gray)
  pen.tube("M34 290 V130", 4, ink)
  pen.disc(34, 118, 20, snow)
  pen.line("M34 104 v14 l8 -5")
  if is_seen_off {
    place(
      pen,
      arvid(world),
      140,
      310,
      pose: if world.past.saw(:crashes) { :wave } else { :run },
      mood: :glad,
    )
  }
}

pub fn arrival(pen: Pen, world: World, boxes: Int) {
  outdoors(pen, world)
  pen.at(70, 0, () => train(pen))
  pen.box(-5, 284, 490, 90, gray)
  for i in 0..boxes {
    pen.box(
      270.0 + 44.0 * F64(i % 4) + 8.0 * F64(i / 4),
      276.0 - 32.0 * F64(i / 4),
      44,
      32,
      if i % 3 == 0 { wood } else { straw },
    )
  }

  pen.tube("M70 310 L96 206 L122 310 M96 206 V304", 3, gold)
  pen.box(80, 188, 36, 17, blue)
  place(pen, liv(world), 200, 310, pose: :wave, mood: :glad, flip: true)
}

pub fn under_the_lights(pen: Pen, world: World) {
  sky(pen, world, 260)
  for i in 0..80 {
    x = 6.0 * F64(i)
    y = 150.0 + 34.0 * (x / 62.0).sin()
    pen.faintly(
      0.55,
      () => pen.stroke(
        "M{x} {y} l10 {-50.0 - 50.0 * scatter(i, 1)}",
        5,
        if i % 9 == 0 { rose } else { "#7fe0ae" },
      ),
    )
  }

  mountains(pen, world, 276)
  pen.shape("M-5 274 H485 V365 H-5 Z", frost)
  pen.dotted("M-5 326 Q100 300 190 306", 5, 15, blue)
  place(pen, arvid(world), 210, 304, pose: :walk, mood: :glad, scale: 0.95)
  place(pen, liv(world), 246, 306, pose: :walk, mood: :serene, scale: 0.9)
}

pub fn proposal(pen: Pen, world: World, asker: Person, asked: Person) {
  outdoors(pen, world)
  place(pen, asker, 170, 306, pose: :kneel, mood: :glad, scale: 1.7)
  place(pen, asked, 320, 306, mood: :joyful, scale: 1.7, flip: true)
  pen.tube(oval(246, 228, 7, 7), 2, gold)
  glint(pen, 250, 210)
  heart(pen, 236, 112, scale: 1.6)
}

pub fn wedding(pen: Pen, world: World, groom: Person) {
  outdoors(pen, world)
  pen.shape("M20 262 V176 L84 132 L148 176 V262 Z", snow)
  pen.box(68, 112, 32, 44, snow)
  pen.shape("M62 114 L84 62 L106 114 Z", red)
  pen.shape("M66 262 V214 q18 -26 36 0 V262 Z", red)
  place(
    pen,
    Person { ..liv(world), coat: snow, trousers: snow, hat: :veil },
    334,
    310,
    pose: :offer,
    mood: if world.past.saw(:wedding) { :joyful } else { :glad },
    scale: 1.6,
    flip: true,
  )
  place(
    pen,
    Person { ..groom.bareheaded(), coat: midnight, has_stripe: false },
    236,
    310,
    pose: :offer,
    mood: :joyful,
    scale: 1.6,
  )
  for i in 0..44 {
    pen.dot(
      160.0 + 300.0 * scatter(i, 1),
      56.0 + 200.0 * scatter(i, 2),
      2.8,
      [red, gold, snow][i % 3],
    )
  }
}

pub fn doorstep(pen: Pen, world: World) {
  outdoors(pen, world)
  pen.at(380, 304, scale: 2.3, () => house(pen, world, gold))
  pen.box(265, 143, 78, 161, cream)
  place(pen, liv(world).bareheaded(), 304, 304, pose: :offer, mood: :joyful, scale: 1.2, flip: true)
  place(pen, arvid(world), 160, 308, pose: :offer, mood: :glad, scale: 1.3)
  for i in 0..5 {
    (x, y) = (212.0 + 7.0 * F64(i), 178.0 + 5.0 * F64(i) + 8.0 * scatter(i, 1))
    pen.line("M204 214 L{x} {y}", color: pine)
    pen.disc(x, y, 5, if i % 2 == 0 { red } else { snow })
  }
}

pub fn street(pen: Pen, world: World) {
  outdoors(pen, world)
  for i, color in [red, cream, gold] {
    pen.at(80.0 + 160.0 * F64(i), 256, scale: 0.85, () => house(pen, world, color))
  }

  pen.box(-5, 276, 490, 50, gray)
  place(pen, arvid(world), 140, 306, pose: :walk, mood: :serene)
  place(pen, liv(world), 340, 306, pose: :walk, mood: :serene, flip: true)
}
