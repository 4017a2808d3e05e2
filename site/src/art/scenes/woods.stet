// Scenes of the spruce, and of the animals that live by it.
import ../../rules/measures { spruce_meters }
import ../../rules/world { World }
import ../cast { Person, arvid, villager }
import ../colors {
  bark, blue, cream, frost, gold, ice, ink, midnight, moss, pine, red, slate, snow, straw, wood,
}
import ../figures { Pose, place }
import ../pen { Pen, oval, scatter }
import ../props { buckle, crow, glint, speed_lines }
import ../trees { fir, log, spruce, stump }
import ../valley { house, valley }
import ../weather { cloud, is_snowy, mountains, outdoors, snowfall }
import ./closeups { backdrop }

// The spruce beside Arvid, both to the same scale.
pub fn measured(pen: Pen, world: World) {
  outdoors(pen, world)
  meters = max(spruce_meters(world), 0.3)
  tall = min(70.0 + 80.0 * meters, 246.0)
  pen.at(270, 310, () => spruce(pen, world, tall))
  if world.past.saw(:spruce_heals) and meters < 1.5 { splint(pen) }
  if world.past.is_alive() and meters > 1.5 {
    place(pen, arvid(world), 130, 310, mood: :glad, scale: max(tall / meters * 1.8 / 130.0, 0.2))
  }
}

fn splint(pen: Pen) {
  pen.tube("M282 312 L276 170", 4, straw)
  pen.tube("M264 204 h18 M265 216 h18", 4, red)
}

pub fn crow_leaves(pen: Pen, world: World) {
  outdoors(pen, world)
  pen.at(170, 318, turn: -5, () => spruce(pen, world, 170))
  for i in 0..7 {
    pen.disc(140.0 + 70.0 * scatter(i, 1), 130.0 + 50.0 * scatter(i, 2), 3, snow)
  }

  pen.at(280, 170, scale: 1.9, turn: -16, () => crow(pen, true))
}

pub fn crow_takes_buckle(pen: Pen, world: World) {
  outdoors(pen, world)
  pen.at(342, 204, scale: 1.5, turn: 20, () => buckle(pen))
  pen.at(200, 236, scale: 3.4, () => crow(pen, false))
  glint(pen, 376, 178)
}

// A branch, close up, with its new tips or its cones.
pub fn branch(pen: Pen, has_cones: Bool) {
  backdrop(pen, if has_cones { gold } else { ice }, cream)
  pen.tube("M-10 130 Q180 150 380 190", 9, bark)
  for i in 0..9 {
    (x, y) = (20.0 + 45.0 * F64(i), 134.0 + 7.0 * F64(i))
    if has_cones and i % 3 == 1 { pen.at(x + 20.0, y + 8.0, scale: 1.3, () => cone(pen)) }
    pen.at(
      x,
      y,
      turn: if i == 8 { 10.0 } else if i % 2 == 0 { -34.0 } else { 46.0 },
      () => twig(pen, not has_cones),
    )
  }
}

fn twig(pen: Pen, has_new_tip: Bool) {
  for i in 0..11 {
    color = if has_new_tip and i > 6 { "#c2e05a" } else { pine }
    pen.tube("M{7 * i + 14} -15 L{7 * i} 0 l14 15", 2.6, color)
  }
}

fn cone(pen: Pen) {
  pen.shape(oval(0, 50, 16, 50), wood)
  for row in 1..7 {
    pen.line("M-11 {13 * row} q5.5 9 11 0 q5.5 9 11 0", color: bark)
  }
}

pub fn nest(pen: Pen) {
  backdrop(pen, ice, cream)
  pen.tube("M-10 300 Q240 310 490 270", 16, bark)
  pen.at(380, 236, scale: 2.2, flip: true, () => crow(pen, false))
  for x in [130.0, 230.0] { pen.shape(oval(x, 216, 19, 24), frost) }
  pen.at(180, 196, scale: 2.2, turn: -14, () => buckle(pen))
  glint(pen, 216, 156)
  pen.shape("M76 222 Q180 244 284 222 Q270 304 180 304 Q90 304 76 222 Z", wood)
  for i in 0..22 {
    pen.stroke(
      "M{80.0 + 150.0 * scatter(i, 1)} {232.0 + 56.0 * scatter(i, 2)} l50 {16.0 * scatter(i, 3) - 8.0}",
      3,
      if i % 2 == 0 { bark } else { straw },
    )
  }
}

pub fn woodcutters(pen: Pen, world: World) {
  outdoors(pen, world)
  pen.at(130, 306, () => spruce(pen, world, 240))
  is_guarded = world.past.saw(:spruce_spared)
  if is_guarded {
    place(pen, arvid(world), 196, 312, pose: :telemark, scale: 1.1)
  }

  pose: Pose = if is_guarded { :slump } else { :walk }
  place(pen, villager(2), 330, 304, pose: pose, scale: 1.05, flip: is_guarded)
  place(pen, villager(6), 424, 304, pose: pose, scale: 1.05, flip: is_guarded)
  pen.shape("M336 250 h82 v12 {"l-5 5 l-5.25 -5 ".repeat(8)}Z", frost)
}

pub fn christmas(pen: Pen) {
  pen.wash(midnight)
  for block in 0..6 {
    top = 120.0 + 70.0 * scatter(block, 1)
    pen.box(82.0 * F64(block) - 4.0, top, 82, 200, blue)
    for pane in 0..9 {
      pen.box(
        82.0 * F64(block) + 8.0 + 22.0 * F64(pane % 3),
        top + 14.0 + 30.0 * F64(pane / 3),
        12,
        16,
        if (pane + block) % 3 == 0 { gold } else { midnight },
      )
    }
  }

  pen.shape("M-5 300 H485 V365 H-5 Z", frost)
  pen.at(240, 318, () => fir(pen, 240))
  for i in 0..34 {
    down = scatter(i, 2).sqrt()
    pen.dot(
      240.0 + 100.0 * down * (scatter(i, 3) - 0.5),
      96.0 + 192.0 * down,
      3.6,
      [gold, cream, red][i % 3],
    )
  }

  pen.star(240, 80, 17, gold, points: 5)
  for i, x in [110.0, 146.0, 350.0] {
    place(pen, villager(i), x, 318, scale: 0.45, flip: x > 240.0)
  }

  snowfall(pen, 50, 2)
}

pub fn by_the_stump(pen: Pen, world: World) {
  outdoors(pen, world)
  pen.at(190, 300, scale: 2.2, () => {
    stump(pen)
    if world.past.saw(:stump_mosses) {
      pen.shape(
        "M-40 -42 Q-36 -60 4 -57 Q22 -54 10 -44 Q16 -30 -2 -30 Q-8 -10 -22 -22 Q-44 -14 -40 -42 Z",
        moss,
      )
    }
  })

  if world.past.saw(:seedling_rises) { pen.at(360, 300, () => fir(pen, 66, color: moss)) }
}

pub fn storm(pen: Pen, world: World) {
  backdrop(pen, midnight, slate)
  for i in 0..4 {
    pen.at(40.0 + 130.0 * F64(i), 70, scale: 2, () => cloud(pen, blue))
  }

  pen.shape("M110 70 L70 150 h26 L62 226 L134 132 h-28 L146 70 Z", gold)
  mountains(pen, world, 290)
  pen.shape("M-5 290 H485 V365 H-5 Z", bark)
  if world.past.saw(:spruce_falls) {
    pen.at(170, 304, turn: 52, () => fir(pen, 330))
    pen.sound("KRRAAK", 130, 272, 34, snow)
  } else {
    pen.at(300, 310, scale: 0.8, turn: 4, () => house(pen, world, red))
  }

  speed_lines(pen, 26, frost)
}

pub fn nurse_log(pen: Pen, world: World) {
  outdoors(pen, world)
  for i in 0..6 {
    pen.at(
      100.0 + 62.0 * F64(i),
      256.0 + 4.0 * F64(i),
      () => fir(pen, 60.0 + 70.0 * scatter(i, 1), color: moss),
    )
  }

  pen.at(250, 310, () => log(pen, 420))
}

pub fn swallows(pen: Pen, world: World) {
  valley(pen, world)
  for i in 0..5 {
    pen.at(
      70.0 + 84.0 * F64(i),
      96.0 + 90.0 * scatter(i, 1),
      scale: 0.8 + scatter(i, 2),
      turn: 50.0 * scatter(i, 3) - 30.0,
      () => {
        pen.fill(
          "M18 0 Q12 -5 6 -4 Q2 -20 -18 -26 Q-6 -14 -6 -3 L-30 -7 L-16 0 L-30 7 L-6 3 Q-6 14 -18 26 Q2 20 6 4 Q12 5 18 0 Z",
          ink,
        )
        pen.dot(12, 0, 2, red)
      },
    )
  }
}

pub fn lynx(pen: Pen, world: World) {
  outdoors(pen, world)
  for x in [40.0, 430.0] { pen.at(x, 280, () => fir(pen, 190)) }
  pen.at(220, 304, scale: 1.5, () => {
    pen.tube(
      "M-34 -44 L-46 -22 L-52 -3 M-26 -44 L-20 -22 L-24 -3 M24 -44 L18 -3 M30 -44 L46 -4 M-40 -54 l-14 -8",
      10,
      wood,
    )
    pen.shape(oval(-2, -50, 44, 17), wood)
    pen.shape("M34 -74 l1 -20 l11 12 h8 l11 -12 l1 20 l6 18 Q50 -42 28 -56 Z", wood)
    pen.line("M35 -94 v-8 M65 -94 v-8 M50 -62 v4 m-5 2 l5 -2 l5 2")
    for x in [43.0, 57.0] { pen.disc(x, -69, 2.8, gold) }
    for i in 0..14 {
      pen.dot(60.0 * scatter(i, 1) - 36.0, 20.0 * scatter(i, 2) - 60.0, 1.8, bark)
    }
  })
}
