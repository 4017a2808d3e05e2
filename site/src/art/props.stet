// Small things that turn up in more than one scene. Each is drawn around the origin.
import ./colors { bark, blue, gold, gray, ink, red, skin, snow, wood }
import ./pen { Pen, oval, scatter }

pub fn ski(pen: Pen) { pen.tube("M-62 0 H74 q12 0 17 -9", 3, gold) }

pub fn buckle(pen: Pen, color: Str = gold) {
  pen.tube("M-9 -11 h18 q4 0 4 4 v14 q0 4 -4 4 h-18 q-4 0 -4 -4 v-14 q0 -4 4 -4 Z", 3, color)
  pen.tube("M-12 0 H8", 1.6, color)
}

pub fn glint(pen: Pen, x: F64, y: F64, size: F64 = 12.0) { pen.star(x, y, size, snow, points: 4) }

pub fn crow(pen: Pen, is_flying: Bool) {
  if not is_flying { pen.line("M-2 8 v14 h5 M6 8 v14 h5") }
  pen.shape(
    "M-38 6 L-16 -4 Q0 -14 12 -10 Q14 -22 24 -18 Q30 -15 27 -7 Q20 14 -2 11 Q-18 10 -36 12 Z",
    ink,
  )
  pen.shape("M27 -16 l13 4 l-13 4 Z", gray)
  pen.dot(22, -14, 1.8, snow)
  wing = if is_flying {
    "M8 -6 Q6 -38 -24 -48 l3 9 l-10 -3 l5 10 l-8 0 Q-20 -12 -10 -2 Z"
  } else {
    "M10 -4 Q-6 12 -26 4 Q-8 -12 10 -4 Z"
  }

  pen.shape(wing, "#434a68")
}

pub fn coffee_pot(pen: Pen) {
  pen.tube("M-11 -10 q-15 2 -3 18", 2, blue)
  pen.shape("M10 8 L25 -13 l-5 -1 L9 -3 Z", blue)
  pen.shape("M-14 15 L-9 -15 Q0 -22 9 -15 L14 15 Z", blue)
  pen.disc(0, -21, 2.6, snow)
  for (x, y) in [(-5.0, -4.0), (4.0, 1.0), (-4.0, 8.0)] { pen.dot(x, y, 1.8, snow) }
}

pub fn cup(pen: Pen) {
  pen.tube("M8 -10 q9 1 -1 7", 1, snow)
  pen.shape("M-9 -13 Q-9 0 -4 0 H4 Q9 0 9 -13 Z", snow)
  pen.shape(oval(0, -13, 9, 2.4), bark)
}

pub fn steam(pen: Pen, x: F64, y: F64) {
  pen.stroke("M{x - 5.0} {y} q-6 -8 0 -15 t0 -15 M{x + 5.0} {y} q-6 -8 0 -15 t0 -15", 2.5, snow)
}

pub fn heart(pen: Pen, x: F64, y: F64, scale: F64 = 1.0) {
  pen.at(x, y, scale: scale, () => pen.shape("M0 11 C-20 -2 -9 -18 0 -6 C9 -18 20 -2 0 11 Z", red))
}

pub fn snowflake(pen: Pen) {
  arm = "M0 0 V-20 M-5 -16 L0 -11 L5 -16"
  for turn in 0..6 {
    pen.at(0, 0, turn: 60.0 * F64(turn), () => pen.stroke(arm, 5, ink))
  }

  for turn in 0..6 {
    pen.at(0, 0, turn: 60.0 * F64(turn), () => pen.stroke(arm, 2.6, snow))
  }
}

pub fn notes(pen: Pen, x: F64, y: F64, color: Str = ink) {
  for i in 0..3 {
    pen.at(x + 26.0 * F64(i), y - 22.0 * scatter(i, 4), turn: 12.0 * F64(i - 1), () => {
      pen.fill(oval(0, 0, 6, 4.4), color)
      pen.line("M5 0 v-20 q9 3 8 11", color: color)
    })
  }
}

pub fn speed_lines(pen: Pen, count: Int, color: Str) {
  for i in 0..count {
    long = 50.0 + 90.0 * scatter(i, 3)
    pen.stroke(
      "M{440.0 * scatter(i, 1) - 40.0} {60.0 + 260.0 * scatter(i, 2)} l{long} {long / 9.0}",
      2.2,
      color,
    )
  }
}

pub fn fence(pen: Pen, y: F64) {
  pen.tube("M-5 {y} H485 M-5 {y + 26.0} H485", 7, wood)
  for post in 0..5 { pen.box(30.0 + 104.0 * F64(post), y - 14.0, 13, 120, wood) }
}

pub fn baby(pen: Pen) {
  pen.shape("M-30 -8 Q-4 -22 30 -2 Q36 14 16 16 H-20 Q-34 10 -30 -8 Z", snow)
  pen.disc(-15, -6, 12, skin)
  pen.stroke("M-22 -7 q2 2 4 0 M-13 -7 q2 2 4 0 M-17 -1 q2 1.5 4 0", 1, ink)
  pen.stroke("M-16 -17 q-3 -7 4 -6", 2, red)
  pen.line("M-4 6 Q10 -2 18 -7")
}
