// A cartoonist's pen: flat colors inside an ink line. Paths are written as they are in SVG.
import browser
import math { tau }
import ./colors { ink }

// Every picture is drawn at this size, and scaled to fit.
pub const width = 480.0
pub const height = 360.0

pub const serif = "'Iowan Old Style', Georgia, 'Liberation Serif', serif"
pub const sans = "'Avenir Next', 'Trebuchet MS', 'Liberation Sans', sans-serif"

pub type Pen { pub readonly context: CanvasRenderingContext2D }

pub fn Pen.new(context: CanvasRenderingContext2D) -> Pen {
  context.line_width = 2
  context.line_cap = :round
  context.line_join = :round
  context.stroke_style = ink
  Pen { context }
}

// A number from 0 to 1 that looks random, but is the same each time, so a panel never changes.
pub fn scatter(index: Int, salt: Int) -> F64 {
  ((F64(index) * 12.9898 + F64(salt) * 78.233).sin() * 43758.5453).floor_mod(1.0)
}

// Draws with the origin moved. `turn` is in degrees, clockwise.
pub fn Pen.at(
  self,
  x: F64,
  y: F64,
  scale: F64 = 1.0,
  turn: F64 = 0.0,
  flip: Bool = false,
  draw: fn(),
) {
  @context.save()
  @context.translate(x, y)
  @context.scale(if flip { -scale } else { scale }, scale)
  @context.rotate(turn.to_radians())

  // A close-up's line is heavier, but not in proportion.
  @context.line_width = @context.line_width / scale.pow(0.65)
  draw()
  @context.restore()
}

pub fn Pen.within(self, path: Str, draw: fn()) {
  @context.save()
  @context.clip(Path2D(path), :nonzero)
  draw()
  @context.restore()
}

pub fn Pen.faintly(self, opacity: F64, draw: fn()) {
  @context.save()
  @context.global_alpha = @context.global_alpha * opacity
  draw()
  @context.restore()
}

pub fn Pen.fill(self, path: Str, color: Str) {
  @context.fill_style = color
  @context.fill(Path2D(path), :nonzero)
}

pub fn Pen.wash(self, color: Str) { @fill(rectangle(0, 0, width, height), color) }

pub fn Pen.shape(self, path: Str, color: Str) {
  @fill(path, color)
  @context.stroke(Path2D(path))
}

pub fn Pen.line(self, path: Str, color: Str = ink) { @stroke(path, @context.line_width, color) }

pub fn Pen.stroke(self, path: Str, thickness: F64, color: Str) {
  @context.save()
  @context.line_width = thickness
  @context.stroke_style = color
  @context.stroke(Path2D(path))
  @context.restore()
}

// A thick line with an outline, such as an arm or a ski.
pub fn Pen.tube(self, path: Str, thickness: F64, color: Str) {
  @stroke(path, thickness + 2.0 * @context.line_width, ink)
  @stroke(path, thickness, color)
}

pub fn Pen.dotted(self, path: Str, size: F64, spacing: F64, color: Str) {
  @context.save()
  @context.set_line_dash([0.01, spacing])
  @stroke(path, size, color)
  @context.restore()
}

pub fn Pen.box(self, x: F64, y: F64, wide: F64, high: F64, color: Str) {
  @shape(rectangle(x, y, wide, high), color)
}

pub fn Pen.disc(self, x: F64, y: F64, radius: F64, color: Str) {
  @shape(oval(x, y, radius, radius), color)
}

pub fn Pen.dot(self, x: F64, y: F64, radius: F64, color: Str) {
  @fill(oval(x, y, radius, radius), color)
}

// A printer's screen of dots, which grow from nothing at `top` to their full size at `bottom`.
pub fn Pen.halftone(self, top: F64, bottom: F64, color: Str) {
  rows = ((bottom - top) / 6.0).to_int_clamped(1, 80)
  for row in 1..=rows {
    y = top + 6.0 * F64(row)
    @dotted("M{row % 2 * 4} {y} h{width}", 6.0 * F64(row) / F64(rows), 8, color)
  }
}

// A background of rays, for a moment that deserves them.
pub fn Pen.rays(self, x: F64, y: F64, color: Str) {
  for ray in 0..18 {
    @at(x, y, turn: 20.0 * F64(ray), () => @fill("M0 0 L600 -50 L600 50 Z", color))
  }
}

pub fn Pen.star(self, x: F64, y: F64, radius: F64, color: Str, points: Int = 9) {
  var path = ""
  for corner in 0..2 * points {
    reach = radius * if corner % 2 == 0 { 1.0 } else { 0.5 }
    angle = tau * F64(corner) / F64(2 * points)
    path.add(
      "{if corner == 0 { "M" } else { "L" }}{x + reach * angle.sin()} {y - reach * angle.cos()}"
    )
  }

  @shape(path + "Z", color)
}

// Writes a line that's centered on a point.
pub fn Pen.write(self, text: Str, x: F64, y: F64, size: F64, color: Str = ink, family: Str = sans) {
  @context.font = "bold {size}px {family}"
  @context.text_align = :center
  @context.text_baseline = :middle
  @context.fill_style = color

  // Words still read from left to right on someone who has been flipped to face the other way.
  matrix = @context.get_transform()
  @at(x, y, flip: matrix.a * matrix.d < matrix.b * matrix.c, () => @context.fill_text(text, 0, 0))
}

// Letters a noise.
pub fn Pen.sound(self, text: Str, x: F64, y: F64, size: F64, color: Str, turn: F64 = -8.0) {
  @at(x, y, turn: turn, () => {
    @write(text, 0, 0, size, color)
    @context.line_width = size / 6.0
    @context.stroke_text(text, 0, 0)
    @write(text, 0, 0, size, color)
  })
}

pub fn rectangle(x: F64, y: F64, wide: F64, high: F64) -> Text {
  "M{x} {y} h{wide} v{high} h{-wide} Z"
}

pub fn oval(x: F64, y: F64, across: F64, down: F64) -> Text {
  "M{x - across} {y} a{across} {down} 0 1 0 {2.0 * across} 0 a{across} {down} 0 1 0 {-2.0 * across} 0 Z"
}
