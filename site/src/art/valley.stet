// The whole valley from one fixed spot, which is where the years show most.
import ../rules/clock { hour, year }
import ../rules/measures { light }
import ../rules/world { World }
import ./colors { bark, blue, cream, frost, gold, gray, ice, ink, moss, red, snow, teal, wood }
import ./pen { Pen, oval, scatter }
import ./trees { fir, height_in_valley, spruce }
import ./weather {
  ground_color, ground_cover, is_snowy, mountains, nightfall, shadow_color, sky, snowfall,
}

const slope = "M-5 196 H96 C190 200 230 300 350 310 H485 V365 H-5 Z"

pub fn valley(pen: Pen, world: World) {
  sky(pen, world, 200)
  mountains(pen, world, 204)
  pen.shape("M-5 206 H485 V365 H-5 Z", shadow_color(world))
  pen.shape(oval(330, 226, 96, 11), if is_snowy(world) { "#e4eef0" } else { ice })
  village(pen, world)
  ramp(pen, world)
  pen.shape(slope, ground_color(world))
  pen.within(slope, () => ground_cover(pen, world, 215))
  if world.past.saw(:forest) { forest(pen, world) }
  if world.past.saw(:meadow) { flock(pen) }
  if world.now < hour { spectators(pen) }
  pen.at(372, 318, scale: 0.7, () => spruce(pen, world, height_in_valley(world) / 0.7))
  nightfall(pen, world)
  if is_snowy(world) { snowfall(pen, 46, 21) }
}

// The village gains a house every eight years, until there's no more room.
fn village(pen: Pen, world: World) {
  for i in 0..min(4 + world.now / (8 * year), 13) {
    place = i * 5 % 13
    (x, y) = (244.0 + 18.0 * F64(place), 248.0 + 3.0 * F64(i))
    color = [red, gold, cream, teal][i % 4]
    pen.at(x, y, scale: 0.15, () => house(pen, world, color))
  }
}

// A house that stands on the origin, and is 160 wide.
pub fn house(pen: Pen, world: World, color: Str) {
  pen.box(30, -150, 20, 50, gray)
  pen.shape("M-70 0 V-88 L0 -140 L70 -88 V0 Z", color)
  pen.tube("M-82 -82 L0 -143 L82 -82", 9, if is_snowy(world) { snow } else { bark })
  pen.box(-50, -70, 34, 70, blue)
  pen.box(10, -68, 38, 34, if light(world) == :day { frost } else { gold })
}

const track = "M14 92 C50 130 74 170 128 172"

fn ramp(pen: Pen, world: World) {
  past = world.past
  if past.saw(:forest) or past.saw(:meadow) { return }
  if past.saw(:ramp_falls) {
    pen.tube(
      "M16 198 l4 -40 M40 198 l26 -24 M24 176 L84 196 M70 186 l52 10 M96 198 l-2 -18",
      3,
      gray,
    )
    return
  }

  timber = if past.saw(:hill_closes) { gray } else if past.saw(:hill_rebuilt) { red } else { wood }
  pen.line(
    "M16 110 L42 150 L16 160 L42 196 M42 130 L16 150 M42 150 L70 196 M70 156 L42 196 M70 160 L98 196 L122 174",
    color: bark,
  )
  pen.tube("M16 96 V198 M42 124 V198 M70 152 V198 M98 169 V198 M122 174 V204", 2.5, timber)
  pen.tube(track, 5, if is_snowy(world) and not past.saw(:hill_closes) { snow } else { timber })
  if not past.saw(:hill_closes) {
    pen.line("M14 90 V66")
    pen.shape("M14 66 l20 6 l-20 6 Z", red)
  }

  if past.saw(:floodlights) {
    for (x, y) in [(160.0, 218.0), (226.0, 268.0)] {
      pen.line("M{x} {y} v-62")
      pen.box(x - 7.0, y - 68.0, 14, 8, if past.saw(:hill_closes) { gray } else { gold })
    }
  }
}

fn spectators(pen: Pen) {
  for i in 0..30 {
    (x, y) = (392.0 + 88.0 * scatter(i, 1), 298.0 + 0.6 * F64(i))
    pen.stroke("M{x} {y} v7", 5, [blue, red, bark, ink][i % 4])
    pen.dot(x, y - 4.0, 2.3, "#f6c7a3")
  }
}

fn forest(pen: Pen, world: World) {
  for i in 0..20 {
    x = 300.0 * scatter(i, 3)
    y = 204.0 + max(x - 110.0, 0.0) * 0.5 + 4.5 * F64(i)
    pen.at(
      x,
      y,
      () => fir(
        pen,
        58.0 + 36.0 * scatter(i, 4),
        color: if i % 3 == 0 { moss } else { teal },
        is_white: is_snowy(world),
      ),
    )
  }
}

fn flock(pen: Pen) {
  for (x, y) in [(40.0, 232.0), (110.0, 250.0), (170.0, 274.0), (76.0, 292.0), (226.0, 316.0)] {
    pen.line("M{x - 6.0} {y} v12 M{x + 6.0} {y} v12")
    pen.shape(oval(x, y, 13, 8), snow)
    pen.fill(oval(x + 14.0, y + 2.0, 4, 5), ink)
  }
}
