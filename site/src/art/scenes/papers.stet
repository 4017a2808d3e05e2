// Scenes of things that have been printed or written.
import ../../rules/world { World }
import ../cast { arvid }
import ../colors { bark, blue, cream, frost, gold, gray, ice, ink, red, snow, teal, wood }
import ../pen { Pen, oval, rectangle, scatter, serif }
import ../props { baby, cup, heart, ski }
import ./closeups { bust }

// A sheet that lies on a desk. What's on it is drawn around its middle.
fn sheet(pen: Pen, draw: fn()) {
  pen.wash(wood)
  for grain in 0..9 {
    pen.line("M-5 {44 * grain} q120 14 245 0 t245 0", color: bark)
  }

  pen.shape(oval(436, 130, 34, 34), frost)
  pen.disc(436, 130, 21, snow)
  pen.disc(436, 130, 16, bark)
  pen.at(216, 200, turn: -5, () => {
    pen.faintly(0.3, () => pen.fill(rectangle(-152, -112, 320, 240), ink))
    pen.box(-160, -120, 320, 240, snow)
    draw()
  })
}

fn handwriting(pen: Pen, x: F64, y: F64, lines: Int, loops: Int) {
  for line in 0..lines {
    shortfall = (4.0 * scatter(line, 1)).to_int_clamped(0, 3)
    pen.stroke(
      "M{x} {y + 21.0 * F64(line)} {"c9 0 9 -9 5 -8 s0 8 7 8 ".repeat(loops - shortfall)}",
      1.4,
      blue,
    )
  }
}

fn newspaper(pen: Pen, headline: Str, picture: fn()) {
  sheet(pen, () => {
    pen.write("The Valley Post", 0, -98, 24, family: serif)
    pen.line("M-146 -80 H146")
    pen.write(headline, 0, -58, 24)
    for line in 0..12 {
      pen.stroke("M32 {12 * line - 28} h{if line % 5 == 4 { 60 } else { 112 }}", 4, gray)
    }

    frame = rectangle(-146, -34, 162, 140)
    pen.fill(frame, frost)
    pen.within(frame, picture)
    pen.line(frame)
  })
}

pub fn front_page(pen: Pen, world: World) {
  newspaper(pen, "LOCAL MAN AIRBORNE", () => bust(pen, arvid(world), :joyful, -70, 44, scale: 2.2))
}

pub fn back_page(pen: Pen) {
  newspaper(pen, "HERRING UP AGAIN", () => pen.at(-100, -6, scale: 1.1, turn: -14, () => ski(pen)))
}

pub fn birth_notice(pen: Pen) {
  newspaper(pen, "BIRTHS", () => pen.at(-64, 40, scale: 1.9, () => baby(pen)))
}

pub fn contract(pen: Pen) {
  sheet(pen, () => {
    pen.write("THE NATIONAL TEAM", 0, -88, 22, color: blue, family: serif)
    for line in 0..6 {
      pen.stroke("M-130 {16 * line - 52} h{if line == 5 { 120 } else { 260 }}", 4, gray)
    }

    pen.dotted("M-106 86 H40", 3, 7, ink)
    pen.write("×", -122, 78, 26, color: red)
    pen.star(104, 74, 32, red, points: 14)
    pen.disc(104, 74, 16, gold)
  })
}

pub fn her_letter(pen: Pen) {
  sheet(pen, () => {
    pen.write("Dear Arvid,", -80, -90, 21, color: blue, family: serif)
    handwriting(pen, -140, -50, 8, 12)
    pen.box(24, -70, 118, 160, cream)
    pen.stroke("M24 30 q40 -30 60 0 t58 -20", 7, ice)
    pen.dotted("M50 70 Q120 40 76 -6 T112 -44", 3.5, 8, red)
    pen.write("me", 48, 76, 14)
    heart(pen, 114, -46)
  })
}

pub fn his_letter(pen: Pen) {
  sheet(pen, () => {
    pen.write("Dear Liv,", -90, -90, 21, color: blue, family: serif)
    handwriting(pen, -140, -50, 8, 23)
    pen.stroke("M-142 -32 l200 -3 M-60 30 l170 -2", 2.5, ink)
  })

  pen.box(-5, 270, 490, 100, bark)
  pen.disc(110, 312, 15, gold)
}

pub fn postcard(pen: Pen) {
  sheet(pen, () => {
    pen.box(-146, -106, 292, 176, ice)
    pen.box(-146, 26, 292, 44, blue)
    pen.line("M-100 -20 V10 M-50 -48 V10 M0 -56 V10 M50 -48 V10 M100 -20 V10")
    pen.tube("M-138 20 Q0 -132 138 20 M-140 10 H140", 6, red)
    pen.write("Greetings from the South", 0, 96, 21, color: teal, family: serif)
  })
}
