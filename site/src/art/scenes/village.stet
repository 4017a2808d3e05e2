// Scenes out of doors, in the years after the jump.
import ../../rules/world { World }
import ../cast { Person, arvid, dentist, liv, tove, villager }
import ../colors {
  bark, blue, cream, frost, gold, gray, ink, midnight, moss, pine, red, rose, snow, straw, teal,
  wood,
}
import ../faces { Mood, head }
import ../figures { Pose, place }
import ../pen { Pen, oval, rectangle, scatter }
import ../props { buckle, glint, heart, ski }
import ../valley { house, valley }
import ../weather { cloud, mountains, outdoors, sky }

pub fn walk(pen: Pen, world: World, mood: Mood) {
  outdoors(pen, world)
  pen.shape(oval(90, 252, 120, 15), "#a3ccd4")
  if world.past.saw(:walks_again) { pen.tube("M110 280 l4 -56 q2 -10 11 -4", 3, wood) }
  place(pen, arvid(world), 280, 308, pose: :walk, mood: mood, scale: 1.6)
}

pub fn sawmill(pen: Pen, world: World) {
  outdoors(pen, world)
  pen.star(330, 228, 70, frost, points: 22)
  pen.disc(330, 228, 48, frost)
  pen.disc(330, 228, 8, ink)
  pen.box(190, 244, 300, 16, bark)
  pen.tube("M220 260 V310 M440 260 V310", 10, bark)
  pen.tube("M176 228 H272", 26, wood)
  for i in 0..24 {
    pen.dot(250.0 + 60.0 * scatter(i, 1), 140.0 + 80.0 * scatter(i, 2), 2.2, gold)
  }

  place(pen, arvid(world), 116, 312, pose: :offer, scale: 1.55)
}

pub fn bench(pen: Pen, world: World) {
  outdoors(pen, world)
  pen.tube("M130 306 V190 M340 306 V190 M116 202 H354 M116 226 H354 M112 264 H358", 9, wood)
  place(pen, arvid(world), 190, 308, pose: :sit, mood: :serene, scale: 1.6)
  if world.past.is_with_liv() {
    place(pen, liv(world), 292, 308, pose: :sit, mood: :glad, scale: 1.55, flip: true)
  }

  if world.past.saw(:dog_stays) and not world.past.saw(:gray_hair) {
    pen.at(330, 310, scale: 1.6, flip: true, () => dog(pen))
  }
}

fn dog(pen: Pen) {
  pen.tube("M-20 -8 q-16 -2 -14 -22", 4, straw)
  pen.shape("M-24 0 Q-26 -24 2 -44 L16 -38 L16 0 Z", straw)
  pen.shape("M-2 -46 Q-2 -62 12 -60 Q20 -59 22 -53 H34 Q36 -40 14 -38 Z", straw)
  pen.shape("M6 -59 Q-10 -58 -6 -38 Q6 -40 6 -59 Z", bark)
  pen.dot(15, -52, 1.7, ink)
  pen.dot(34, -51, 3, ink)
}

pub fn skis_for_sale(pen: Pen, world: World) {
  outdoors(pen, world)
  for x in [110.0, 134.0] { pen.at(x, 220, scale: 1.35, turn: -90, () => ski(pen)) }
  pen.box(74, 190, 98, 36, snow)
  pen.write("FOR SALE", 123, 209, 17)
  place(
    pen,
    Person { ..tove(world), coat: gray, has_stripe: false },
    320,
    308,
    pose: :walk,
    scale: 1.6,
  )
  pen.box(338, 228, 42, 30, bark)
}

pub fn easel(pen: Pen, world: World) {
  outdoors(pen, world)
  pen.tube("M260 314 L320 90 L380 314", 6, wood)
  frame = rectangle(230, 110, 192, 144)
  pen.within(frame, () => pen.at(230, 110, scale: 0.4, () => valley(pen, World())))
  pen.tube(frame, 4, snow)
  place(pen, arvid(world), 146, 312, pose: :offer, mood: :glad, scale: 1.6)
  pen.tube("M204 192 l26 -14", 2, wood)
}

pub fn rebuilding(pen: Pen, world: World) {
  valley(pen, world)
  for i in 0..4 {
    person = if i == 3 { arvid(world).bareheaded() } else { villager(i).bareheaded() }
    place(
      pen,
      person,
      44.0 + 62.0 * F64(i),
      300.0 + 6.0 * F64(i),
      pose: :cheer,
      mood: :joyful,
      scale: 0.8,
      flip: true,
    )
  }

  pen.tube("M4 190 L270 216", 7, red)
}

pub fn closed_hill(pen: Pen, world: World) {
  valley(pen, world)
  pen.at(130, 262, turn: -7, () => {
    pen.tube("M0 0 V70", 8, wood)
    pen.box(-76, -28, 152, 54, snow)
    pen.write("CLOSED", 0, 0, 30, color: red)
  })
}

pub fn floodlit(pen: Pen, world: World) {
  valley(pen, world)
  pen.faintly(0.55, () => pen.wash(midnight))
  pen.faintly(0.5, () => pen.fill("M160 154 L40 300 L230 350 Z M226 204 L200 365 L400 340 Z", gold))
  for (x, y) in [(160.0, 154.0), (226.0, 204.0)] { pen.star(x, y, 20, cream) }
}

pub fn thaw(pen: Pen, world: World) {
  valley(pen, world)
  for i in 0..7 {
    pen.shape(
      oval(20.0 + 34.0 * F64(i), 250.0 + 90.0 * scatter(i, 1), 18.0 + 14.0 * scatter(i, 2), 6),
      snow,
    )
  }

  pen.tube("M90 206 Q170 226 190 268 T300 322 T490 340", 7, "#a3ccd4")
}
