// Scenes of the end of Arvid's life, and of the people who come after him.
import ../../rules/world { World }
import ../cast { Person, arvid, child, villager }
import ../colors { bark, blue, cream, frost, gold, gray, grass, midnight, moss, red, snow, wood }
import ../figures { place }
import ../pen { Pen, oval, scatter, serif }
import ../props { buckle, crow, cup, glint, notes, ski, steam }
import ../weather { mountains, outdoors, sky, snowfall }
import ./flight { jumper }

fn headstone(pen: Pen, x: F64, name: Str) {
  pen.shape("M{x - 54.0} 296 V186 q54 -70 108 0 V296 Z", gray)
  pen.write(name, x, 206, 24, family: serif)
}

pub fn last_step(pen: Pen, world: World) {
  outdoors(pen, world)
  pen.box(360, 190, 130, 84, bark)
  pen.tube("M346 192 L490 168", 11, snow)
  for step in 0..7 {
    pen.fill(
      oval(14.0 + 28.0 * F64(step), 322.0 - 4.0 * F64(step) + 9.0 * F64(step % 2), 9, 3.4),
      "#7f9db8",
    )
  }

  pen.at(244, 296, scale: 1.9, turn: 10, () => {
    pen.disc(-2, -20, 5, snow)
    pen.shape("M-16 0 Q-16 -17 0 -17 Q16 -17 16 0 Z", blue)
    pen.tube("M-15 0 H15", 4, blue)
  })

  pen.at(270, 140, scale: 1.1, turn: -22, () => crow(pen, true))
}

pub fn livs_grave(pen: Pen, world: World) {
  outdoors(pen, world)
  headstone(pen, 310, "LIV")
  pen.star(310, 250, 20, cream, points: 4)
  if world.past.is_alive() {
    return place(pen, arvid(world).bareheaded(), 150, 306, mood: :sad, scale: 1.5)
  }

  headstone(pen, if world.past.is_with_liv() { 196.0 } else { 80.0 }, "ARVID")
}

pub fn arvids_grave(pen: Pen, world: World) {
  outdoors(pen, world)
  headstone(pen, 200, "ARVID")
  pen.at(194, 246, scale: 0.45, turn: -12, () => ski(pen))
  if world.past.saw(:coffee_custom) {
    for i in 0..6 {
      pen.at(120.0 + 34.0 * F64(i), 300.0 + 8.0 * F64(i % 2), scale: 1.4, () => cup(pen))
    }

    steam(pen, 290, 282)
    return place(pen, villager(3), 370, 306, pose: :kneel, mood: :serene, flip: true)
  }

  for i in 0..38 {
    pen.dot(
      156.0 + 88.0 * scatter(i, 1),
      184.0 + 104.0 * scatter(i, 2).powi(2),
      4.0 + 7.0 * scatter(i, 3),
      if i % 3 == 0 { grass } else { moss },
    )
  }

  if world.past.saw(:forgotten) { pen.at(206, 124, scale: 1.2, () => crow(pen, false)) }
}

// He stands on the ramp, or beside what's left of it.
pub fn last_look(pen: Pen, world: World) {
  sky(pen, world, 330)
  pen.dot(350, 250, 70, gold)
  mountains(pen, world, 350)
  if world.past.saw(:ramp_falls) {
    pen.tube("M22 284 l6 -70 M62 284 l34 -40 M4 246 L104 282", 8, gray)
    pen.shape("M-5 278 H190 Q250 284 300 365 H-5 Z", snow)
  } else {
    pen.tube("M30 290 V365 M170 290 V365 M30 300 L170 365 M10 284 V200 M-5 214 H70 V284", 8, wood)
    pen.box(-5, 282, 220, 14, wood)
  }

  pen.at(
    160,
    282,
    scale: 1.5,
    turn: 5,
    () => place(pen, arvid(world), 0, 0, pose: :spring, mood: :serene, scale: 1),
  )
}

// He has become a constellation.
pub fn legend(pen: Pen) {
  pen.wash(midnight)
  for i in 0..70 {
    pen.dot(480.0 * scatter(i, 1), 300.0 * scatter(i, 2), 0.6 + scatter(i, 3), cream)
  }

  pen.faintly(
    0.3,
    () => pen.at(240, 200, scale: 1.5, () => jumper(pen, arvid(World()), :soar, :serene)),
  )
  pen.line("M148 216 L240 200 L372 172 M240 200 L296 152 L366 132", color: cream)
  for (x, y) in [(148.0, 216.0), (240.0, 200.0), (372.0, 172.0), (296.0, 152.0), (366.0, 132.0)] {
    pen.star(x, y, 12, gold, points: 4)
  }

  pen.shape("M-5 290 Q140 270 485 330 V365 H-5 Z", blue)
  place(pen, child(), 60, 298, pose: :wave, mood: :glad, scale: 1.3)
}

pub fn digging(pen: Pen, world: World, digger: Person) {
  outdoors(pen, world)
  pen.shape(oval(300, 298, 44, 9), if world.past.is_alive() { frost } else { bark })
  place(
    pen,
    digger,
    190,
    304,
    pose: if world.past.is_alive() { :sprawl } else { :wave },
    mood: :joyful,
    scale: if digger.is_child { 2.2 } else { 1.7 },
  )
  (x, y) = if digger.is_child { (236.0, 134.0) } else { (222.0, 198.0) }
  pen.at(x, y, scale: 1.3, turn: 14, () => buckle(pen))
  glint(pen, x + 30.0, y - 16.0)
}

pub fn underground(pen: Pen, world: World) {
  pen.at(0, -110, () => outdoors(pen, world))
  pen.shape("M-5 150 Q240 136 485 150 V365 H-5 Z", bark)
  for i in 0..14 {
    pen.line("M{36 * i} 148 q-8 20 2 34 t-4 {30.0 * scatter(i, 1)}", color: wood)
    pen.shape(oval(480.0 * scatter(i, 2), 220.0 + 130.0 * scatter(i, 3), 10, 6), gray)
  }

  pen.faintly(0.5, () => pen.dot(230, 250, 50, red))
  pen.faintly(0.55, () => pen.at(230, 250, scale: 2.2, turn: 24, () => buckle(pen, color: red)))
}

pub fn humming(pen: Pen, world: World) {
  outdoors(pen, world)
  place(
    pen,
    Person { ..child().bareheaded(), coat: gold, has_skirt: true },
    200,
    308,
    pose: :dance,
    mood: :serene,
    scale: 2.3,
  )
  notes(pen, 286, 150)
  notes(pen, 370, 116)
}

pub fn first_snow(pen: Pen, world: World) {
  outdoors(pen, world)
  place(pen, child(), 170, 308, pose: :cheer, mood: :tasting, scale: 2.1)
  place(
    pen,
    Person { ..villager(1), is_child: true },
    330,
    304,
    pose: :offer,
    mood: :alarmed,
    scale: 1.9,
    flip: true,
  )
  snowfall(pen, 150, 4)
}

pub fn new_jumper(pen: Pen, world: World) {
  outdoors(pen, world)
  pen.shape("M-5 170 Q50 262 136 250 L150 300 H-5 Z", snow)
  pen.dotted("M140 240 Q180 214 214 216", 4, 10, red)
  pen.at(284, 222, scale: 2.0, turn: 4, () => jumper(pen, child(), :spring, :joyful))
}
