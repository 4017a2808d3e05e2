// The sky, the mountains and the color of the ground, as they are in a given world.
import ../rules/measures { light, season }
import ../rules/world { World }
import ./colors {
  blue, cream, frost, gold, grass, ice, midnight, moss, pine, red, rose, slate, snow, straw,
}
import ./pen { Pen, height, oval, scatter, width }

pub fn is_snowy(world: World) -> Bool { season(world) == :winter and world.past.has_snow() }

pub fn ground_color(world: World) -> Str {
  match season(world) {
    :winter => if world.past.has_snow() { snow } else { "#bba98a" }
    :spring => "#c3d38a"
    :summer => grass
    :autumn => straw
  }
}

pub fn shadow_color(world: World) -> Str {
  match season(world) {
    :winter => if world.past.has_snow() { frost } else { "#9c8d76" }
    :spring | :summer => "#8db062"
    :autumn => "#c4934f"
  }
}

pub fn sky(pen: Pen, world: World, horizon: F64) {
  (above, below) = match light(world) {
    :day => (if season(world) == :autumn { "#bcc9c4" } else { ice }, cream)
    :dusk => (rose, gold)
    :night => (midnight, blue)
  }

  pen.wash(above)
  pen.halftone(horizon - 150.0, horizon, below)
  if light(world) == :night {
    for i in 0..46 {
      pen.dot(width * scatter(i, 1), horizon * scatter(i, 2), 0.6 + scatter(i, 3), cream)
    }

    pen.shape("M410 78 a20 20 0 1 0 18 30 a17 17 0 0 1 -18 -30 Z", cream)
    return
  }

  if light(world) == :dusk { pen.dot(250, horizon - 62.0, 34, red) }

  // The clouds drift, so even two quiet panels differ a little.
  drift = F64(world.now % 999_983) / 999_983.0
  for i in 0..3 {
    x = (scatter(i, 4) + drift).floor_mod(1.0) * width
    pen.at(x, 72.0 + 22.0 * F64(i), scale: 1.1 - 0.2 * F64(i), () => cloud(pen, snow))
  }
}

pub fn cloud(pen: Pen, color: Str) {
  pen.fill(
    "M-44 10 a12 12 0 0 1 12 -16 a19 19 0 0 1 36 -6 a15 15 0 0 1 24 8 a9 9 0 0 1 14 14 Z",
    color,
  )
}

const ridge = "M-10 -30 L40 -72 L78 -44 L140 -96 L196 -48 L232 -62 L280 -30 L352 -88 L392 -56 L424 -70 L490 -22 V200 H-10 Z"
const snow_line = "M0 -120 V-50 l30 -4 l14 10 l14 -10 l50 -4 l16 -8 l12 14 l16 -12 l20 8 l50 8 l90 -4 l18 -6 l14 12 l16 -14 l18 12 l40 -2 l62 8 V-120 Z"

pub fn mountains(pen: Pen, world: World, horizon: F64) {
  pen.at(0, horizon, () => {
    pen.fill(ridge, if light(world) == :night { "#566a9c" } else { slate })
    if world.past.has_snow() { pen.within(ridge, () => pen.fill(snow_line, snow)) }
    pen.line(ridge)
    for i in 0..54 {
      tall = 14.0 + 16.0 * scatter(i, 5)
      color = if season(world) == :autumn and i % 3 == 0 {
        gold
      } else if i % 2 == 0 {
        pine
      } else {
        "#437f6b"
      }

      pen.fill("M{9 * i - 8} 4 l8 {-tall} l8 {tall} Z", color)
    }
  })
}

pub fn snowfall(pen: Pen, count: Int, salt: Int) {
  for i in 0..count {
    pen.dot(
      width * scatter(i, salt),
      height * scatter(i, salt + 1),
      1.0 + 1.8 * scatter(i, 9),
      snow,
    )
  }
}

// Scatters drifts, flowers or fallen leaves over the ground below `top`.
pub fn ground_cover(pen: Pen, world: World, top: F64) {
  for i in 0..22 {
    (x, y) = (width * scatter(i, 6), top + (height - top) * scatter(i, 7))
    match season(world) {
      :winter => if i < 9 {
        pen.fill(oval(x, y, 16.0 + 20.0 * scatter(i, 8), 2), shadow_color(world))
      }
      :spring => pen.line("M{x} {y} l-2 -5 M{x + 3.0} {y} l2 -6", color: moss)
      :summer => pen.dot(x, y, 2.2, if i % 3 == 0 { gold } else { snow })
      :autumn => pen.fill(oval(x, y, 4, 2), if i % 2 == 0 { red } else { gold })
    }
  }
}

// Dims what has been drawn so far, if the sun is down.
pub fn nightfall(pen: Pen, world: World) {
  match light(world) {
    :day => return
    :dusk => pen.faintly(0.16, () => pen.wash(red))
    :night => pen.faintly(0.34, () => pen.wash(midnight))
  }
}

// An open field under the mountains, for people to stand in.
pub fn outdoors(pen: Pen, world: World) {
  sky(pen, world, 220)
  mountains(pen, world, 222)
  pen.shape("M-5 226 Q120 214 250 224 T485 220 V365 H-5 Z", ground_color(world))
  ground_cover(pen, world, 236)
  nightfall(pen, world)
  if is_snowy(world) { snowfall(pen, 40, 11) }
}
