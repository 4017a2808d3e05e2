// Scenes indoors.
import ../../rules/measures { light }
import ../../rules/world { World }
import ../cast { Person, arvid, dentist, liv, villager }
import ../colors {
  bark, blue, cream, frost, gold, gray, ice, ink, midnight, moss, red, rose, skin, snow, straw,
  teal, wood,
}
import ../faces { Mood, head }
import ../figures { place }
import ../pen { Pen, oval, rectangle }
import ../props { baby, buckle, coffee_pot, cup, glint, heart, notes, steam }
import ../weather { outdoors }
import ./closeups { backdrop, bust }

fn room(pen: Pen, wallpaper: Str) {
  pen.wash(wallpaper)
  pen.faintly(0.3, () => {
    for stripe in 0..16 {
      pen.dotted("M{30 * stripe + 15} {stripe % 2 * 12} V280", 6, 24, snow)
    }
  })

  pen.box(-5, 268, 490, 100, wood)
  pen.line("M-5 292 H485 M-5 324 H485", color: bark)
}

fn window(pen: Pen, world: World, x: F64) {
  pane = rectangle(x, 78, 104, 96)
  pen.within(pane, () => pen.at(x - 50.0, 70, scale: 0.36, () => outdoors(pen, world)))
  pen.tube("{pane} M{x + 52.0} 78 v96", 4, snow)
}

pub fn dance(pen: Pen, world: World) {
  room(pen, blue)
  pen.faintly(0.3, () => pen.fill("M240 -40 L100 320 H380 Z", gold))
  pen.line("M-5 60 Q240 130 485 60")
  for i in 0..8 {
    pen.disc(
      30.0 + 60.0 * F64(i),
      106.0 - 2.6 * (F64(i) - 3.5).powi(2),
      9,
      [gold, red, cream][i % 3],
    )
  }

  is_his = world.past.saw(:dance)
  partner = if is_his { arvid(world).bareheaded() } else { dentist() }
  place(
    pen,
    liv(world).bareheaded(),
    286,
    308,
    pose: :dance,
    mood: if is_his { :joyful } else { :calm },
    flip: true,
  )
  place(pen, partner, 198, 308, pose: :dance, mood: :joyful)
  notes(pen, 380, 180, color: cream)
  if not is_his and not world.past.saw(:crashes) {
    place(pen, arvid(world), 56, 292, pose: :slump, mood: :sad, scale: 1.2)
  }
}

// Arvid in bed, with his head at the left.
fn bed(pen: Pen, world: World, mood: Mood) {
  pen.tube("M44 304 V170 M290 304 V214 M44 272 H290", 7, bark)
  pen.shape(oval(92, 228, 42, 20), snow)
  pen.at(98, 202, scale: 1.9, turn: -28, () => head(pen, arvid(world).bareheaded(), mood))
  pen.shape("M112 236 Q160 212 210 228 T284 232 V272 H96 Z", red)
  pen.stroke("M110 256 {"l9 -7 l9 7 ".repeat(9)}", 3, snow)
}

pub fn ward(pen: Pen, world: World) {
  room(pen, "#9cc3b4")
  window(pen, world, 150)
  if world.past.saw(:heart_mended) {
    bed(pen, world, :glad)
    place(
      pen,
      Person { ..villager(3).bareheaded(), coat: snow },
      370,
      304,
      pose: :offer,
      mood: :glad,
      flip: true,
    )
    return heart(pen, 304, 176, scale: 1.5)
  }

  pen.tube("M200 236 L272 186", 20, snow)
  pen.line("M262 180 V-5")
  bed(pen, world, :joyful)
  place(pen, liv(world), 430, 304, pose: :dance, mood: :joyful, flip: true)
  pen.box(310, 272, 56, 32, bark)
  pen.shape("M350 272 Q352 244 314 246 L338 206 Q366 236 358 272 Z", gold)
  notes(pen, 296, 170)
}

pub fn bedroom(pen: Pen, world: World) {
  room(pen, if light(world) == :night { midnight } else { frost })
  window(pen, world, 340)
  bed(pen, world, if world.past.is_alive() { :calm } else { :serene })
  pen.dotted(
    "M110 150 Q190 40 {if world.past.is_alive() { "290 150" } else { "390 110" }}",
    4,
    11,
    if light(world) == :night { cream } else { blue },
  )
}

fn kitchen_table(pen: Pen) {
  pen.tube("M190 236 V304 M290 236 V304", 7, bark)
  pen.box(164, 222, 152, 26, snow)
  pen.dotted("M174 238 H310", 6, 13, red)
  pen.at(240, 202, scale: 1.3, () => coffee_pot(pen))
}

fn chair(pen: Pen, x: F64, flip: Bool) {
  pen.at(x, 304, flip: flip, () => pen.tube("M-26 0 V-110 M-26 -38 H24 V0", 6, straw))
}

// The two of them at the kitchen table, or just Arvid if she has gone.
pub fn kitchen(pen: Pen, world: World, mood: Mood) {
  room(pen, if mood == :joyful { gold } else if mood == :sad { gray } else { rose })
  window(pen, world, 188)
  chair(pen, 116, false)
  chair(pen, 364, true)
  place(pen, arvid(world).bareheaded(), 116, 304, pose: :sit, mood: mood, scale: 1.6)
  if world.past.is_with_liv() {
    place(pen, liv(world).bareheaded(), 364, 304, pose: :sit, mood: mood, scale: 1.6, flip: true)
  }

  kitchen_table(pen)
  pen.at(188, 222, scale: 1.2, () => cup(pen))
  if not world.past.is_with_liv() { return pen.shape("M244 221 h44 l4 30 h-36 Z", cream) }
  pen.at(294, 222, scale: 1.2, () => cup(pen))
  if mood == :joyful { heart(pen, 334, 100, scale: 1.3) }
}

pub fn new_baby(pen: Pen, world: World, mother: Person) {
  backdrop(pen, rose, cream)
  bust(pen, arvid(world).bareheaded(), :joyful, 116, 176, scale: 3.4)
  bust(pen, mother.bareheaded(), :glad, 366, 184, scale: 3.2, flip: true)
  pen.at(240, 268, scale: 2.4, () => baby(pen))
}

pub fn strap_on_wood(pen: Pen, is_gate: Bool) {
  pen.wash(if is_gate { moss } else { bark })
  for plank in 0..6 {
    pen.shape(
      "M{84 * plank - 4} 365 V{if is_gate { "110 l31 -30 l31 30" } else { "-5 h80" }} V365 Z",
      if is_gate { snow } else { straw },
    )
  }

  pen.tube(
    if is_gate {
      "M160 196 Q240 222 316 196"
    } else {
      "M240 96 C150 190 190 296 240 296 S330 190 240 96"
    },
    18,
    wood,
  )
  if not is_gate { pen.disc(240, 96, 6, gray) }
  pen.at(
    if is_gate { 238.0 } else { 288.0 },
    210,
    scale: 2,
    turn: if is_gate { 0.0 } else { 84.0 },
    () => buckle(pen),
  )
  glint(pen, 316, 172)
}

pub fn museum(pen: Pen) {
  room(pen, teal)
  pen.box(220, 214, 130, 96, cream)
  pen.write("No. 13", 285, 244, 17)
  pen.shape(oval(285, 204, 42, 10), red)
  pen.at(285, 170, scale: 2, turn: -8, () => buckle(pen))
  pen.faintly(0.3, () => pen.fill(rectangle(224, 110, 122, 104), snow))
  pen.line(rectangle(224, 110, 122, 104))
  place(pen, villager(3).bareheaded(), 130, 308, pose: :slump, scale: 1.6)
  pen.sound("?", 96, 100, 40, snow)
}

pub fn fiddle(pen: Pen) {
  pen.wash(teal)
  pen.rays(230, 210, "#57a39d")
  pen.at(220, 214, turn: 58, () => {
    pen.shape(
      "M0 -66 C44 -68 50 -26 30 -16 Q20 4 36 18 C66 44 48 92 0 92 C-48 92 -66 44 -36 18 Q-20 4 -30 -16 C-50 -26 -44 -68 0 -66 Z",
      wood,
    )
    pen.box(-7, -160, 14, 150, bark)
    pen.disc(0, -168, 12, wood)
    pen.shape("M-10 46 h20 l-5 42 h-10 Z", bark)
    pen.stroke("M-18 4 c-10 -6 4 34 -8 32 M18 4 c10 -6 -4 34 8 32", 3, ink)
    pen.stroke("M-4 -154 V48 M0 -154 V48 M4 -154 V48", 1, cream)
  })

  pen.tube("M130 96 L300 310", 3, straw)
  notes(pen, 360, 240, color: cream)
}
