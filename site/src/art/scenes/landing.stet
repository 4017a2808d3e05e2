// Scenes at the foot of the hill, on the day of the jump and on other days of competition.
import ../../rules/world { World }
import ../cast { Person, arvid, liv, tove, villager }
import ../colors {
  bark, blue, cream, frost, gold, gray, ice, ink, midnight, moss, red, snow, teal, wood,
}
import ../faces { Mood }
import ../figures { figure, place }
import ../pen { Pen, oval, scatter }
import ../props { coffee_pot, cup, fence, ski, speed_lines, steam }
import ../trees { spruce }
import ../weather { mountains, outdoors, sky, snowfall }
import ./closeups { backdrop, bust }
import ./flight { jumper }

fn landing_slope(pen: Pen, world: World) {
  sky(pen, world, 230)
  mountains(pen, world, 246)
  pen.shape("M-5 196 Q220 270 485 284 V365 H-5 Z", snow)
  pen.stroke("M-5 246 Q90 272 200 284 M-5 258 Q90 284 200 294", 3, frost)
  snowfall(pen, 30, 7)
}

fn powder(pen: Pen, x: F64, y: F64, spread: F64) {
  for i in 0..14 {
    pen.disc(
      x + spread * (scatter(i, 1) - 0.5),
      y - 44.0 * scatter(i, 2),
      4.0 + 13.0 * scatter(i, 3),
      snow,
    )
  }
}

pub fn telemark(pen: Pen, world: World) {
  landing_slope(pen, world)
  is_record = world.past.saw(:sets_the_record)
  if is_record { pen.faintly(0.45, () => pen.rays(250, 190, gold)) }
  pen.line("M412 290 v-84")
  pen.box(384, 190, 58, 34, if is_record { gold } else { cream })
  pen.write(if is_record { "80" } else { "70" }, 413, 208, 25)
  powder(pen, 90, 276, 130)
  pen.at(240, 290, scale: 1.6, turn: 12, () => jumper(pen, arvid(world), :telemark, :joyful))
}

pub fn fall(pen: Pen, world: World, person: Person, noise: Str) {
  landing_slope(pen, world)
  pen.star(236, 214, 118, gold, points: 11)
  pen.at(104, 170, turn: -58, () => ski(pen))
  pen.at(186, 130, scale: 1.3, turn: 148, () => figure(pen, person, :flail, :alarmed))
  powder(pen, 240, 306, 240)
  pen.sound(noise, 384, 122, 40, red, turn: 9)
}

// He sits in the snow where he stopped.
pub fn aftermath(pen: Pen, world: World) {
  outdoors(pen, world)
  pen.at(70, 250, turn: -76, () => ski(pen))
  if world.past.saw(:spruce_snaps) { pen.at(380, 300, () => spruce(pen, world, 130)) }
  place(pen, arvid(world), 210, 300, pose: :sprawl, mood: :alarmed, scale: 1.7)
  for i in 0..4 {
    pen.star(140.0 + 36.0 * F64(i), 132.0 + 22.0 * scatter(i, 2), 10, gold, points: 5)
  }
}

pub fn liv_runs(pen: Pen, world: World) {
  outdoors(pen, world)
  pen.at(0, 0, scale: 0.6, () => pen.within("M0 0 H300 V440 H0 Z", () => fence(pen, 370)))
  speed_lines(pen, 6, snow)
  place(pen, liv(world), 190, 300, pose: :run, mood: :alarmed, scale: 1.6)
  pen.at(288, 204, scale: 1.4, turn: -14, () => coffee_pot(pen))
  place(pen, arvid(world), 428, 292, pose: :sprawl, mood: :sad, scale: 1.1, flip: true)
}

pub fn consolation(pen: Pen, world: World) {
  outdoors(pen, world)
  place(pen, arvid(world), 140, 304, pose: :sprawl, mood: :glad, scale: 1.6)
  place(pen, liv(world), 320, 304, pose: :offer, mood: :glad, scale: 1.6, flip: true)
  pen.at(258, 182, scale: 1.5, () => cup(pen))
  steam(pen, 258, 156)
}

pub fn stretcher(pen: Pen, world: World) {
  outdoors(pen, world)
  pen.line("M262 282 L352 226")
  place(pen, arvid(world), 130, 282, pose: :sprawl, mood: :serene, scale: 1.5)
  pen.shape("M132 284 Q140 244 190 250 T240 284 Z", moss)
  pen.tube("M70 286 H250 M96 286 v16 M222 286 v16 M56 304 H250 q26 0 18 -24", 5, wood)
  place(pen, villager(2), 376, 300, pose: :walk)
}

pub fn crowd(pen: Pen, world: World, mood: Mood) {
  backdrop(pen, ice, cream)
  for row in 0..3 {
    for seat in 0..7 {
      number = 7 * row + seat
      x = 20.0 + 76.0 * F64(seat) - 34.0 * F64(row % 2)
      person = if number == 17 { liv(world) } else { villager(number) }
      bust(
        pen,
        person,
        mood,
        x,
        140.0 + 62.0 * F64(row) + 10.0 * scatter(number, 1),
        scale: 1.4 + 0.2 * F64(row),
        flip: true,
      )
    }
  }

  fence(pen, 326)
  if mood == :joyful { pen.sound("HURRAAA", 240, 86, 44, gold, turn: -3) }
}

pub fn flashbulb(pen: Pen) {
  pen.wash(midnight)
  pen.rays(160, 130, blue)
  bust(pen, villager(0), :calm, 336, 216, flip: true)
  pen.tube("M196 200 L170 150", 7, gray)
  pen.star(160, 130, 76, snow, points: 12)
  pen.disc(160, 130, 17, gold)
  pen.box(184, 196, 104, 80, gray)
  pen.box(184, 218, 104, 36, ink)
  pen.shape("M184 208 L148 218 V256 L184 266 Z", bark)
  pen.shape(oval(144, 237, 11, 24), frost)
  pen.tube("M330 350 L280 322 L258 286", 26, blue)
  pen.disc(256, 280, 16, "#f6c7a3")
}

pub fn judges(pen: Pen) {
  backdrop(pen, wood, bark)
  for i, mark in ["18", "18½", "17"] {
    x = 90.0 + 150.0 * F64(i)
    bust(pen, villager(6 * i), :calm, x, 214, scale: 2.4, flip: i == 2)
    pen.tube("M{x + 50.0} 300 V140", 4, cream)
    pen.box(x + 16.0, 86, 68, 52, snow)
    pen.write(mark, x + 50.0, 114, 28)
  }

  pen.box(-5, 290, 490, 80, teal)
}

fn bunting(pen: Pen, y: F64) {
  pen.line("M-5 {y} H485")
  for i in 0..14 {
    pen.shape("M{36 * i - 8} {y} h26 l-13 26 Z", [red, snow, blue, gold][i % 4])
  }
}

pub fn podium(pen: Pen, world: World, is_winner: Bool) {
  outdoors(pen, world)
  if world.past.saw(:joins_the_team) { bunting(pen, 62) }
  pen.box(90, 292, 90, 44, cream)
  pen.box(270, 304, 90, 32, cream)
  pen.box(180, 268, 90, 68, gold)
  pen.write("1", 225, 294, 32)
  place(pen, villager(5), 134, 292, scale: 1.15)
  place(pen, villager(7), 314, 304, scale: 1.15, flip: true)
  place(
    pen,
    if is_winner { arvid(world) } else { villager(1) },
    225,
    268,
    pose: :cheer,
    mood: :joyful,
    scale: 1.25,
  )
  pen.at(
    258,
    124,
    () => pen.shape(
      "M-10 8 l7 -8 q-13 -6 -13 -28 h32 q0 22 -13 28 l7 8 Z",
      if world.past.saw(:joins_the_team) { gold } else { gray },
    ),
  )
  if not is_winner {
    place(pen, arvid(world), 424, 306, pose: :offer, mood: :glad, scale: 1.2, flip: true)
  }
}

pub fn woodpile_jump(pen: Pen, world: World) {
  outdoors(pen, world)
  for row in 0..4 {
    for log in 0..6 - row {
      pen.disc(8.0 + 24.0 * F64(log) + 12.0 * F64(row), 296.0 - 21.0 * F64(row), 12, cream)
    }
  }

  pen.tube("M30 218 H108", 9, snow)
  pen.dotted("M110 208 Q160 170 200 190", 4, 10, red)
  pen.at(236, 216, scale: 1.5, turn: 8, () => jumper(pen, tove(world), :spring, :joyful))
  place(pen, arvid(world), 412, 304, mood: :alarmed, flip: true)
}
