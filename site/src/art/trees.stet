import ../rules/measures { spruce_meters }
import ../rules/world { World }
import ./colors { bark, cream, moss, pine, snow, wood }
import ./pen { Pen, oval, scatter }
import ./weather { is_snowy }

// A fir that stands on the origin. A taller one has more tiers of branches.
pub fn fir(pen: Pen, tall: F64, color: Str = pine, is_white: Bool = false) {
  tiers = (2.4 + tall / 42.0).to_int_clamped(3, 9)
  pen.box(-0.03 * tall, -0.2 * tall, 0.06 * tall, 0.2 * tall, bark)
  step = 0.9 * tall / (F64(tiers) + 0.5)
  for tier in 0..tiers {
    half = tall * (0.34 - 0.012 * F64(tiers)) * (1.0 - F64(tier) / (F64(tiers) + 0.7))
    pen.at(0, -0.1 * tall - step * F64(tier), () => bough(pen, half, 1.5 * step, color, is_white))
  }
}

fn bough(pen: Pen, half: F64, rise: F64, color: Str, is_white: Bool) {
  scallop = "q{-half / 4.0} {rise / 7.0} {-half / 1.5} 0 "
  outline = "M{-half} 0 Q{-half / 3.0} {-rise / 3.0} 0 {-rise} Q{half / 3.0} {-rise / 3.0} {half} 0 {scallop.repeat(3)}Z"
  pen.fill(outline, color)
  pen.within(outline, () => {
    pen.faintly(0.22, () => pen.fill("M{half / 5.0} {rise} L0 {-rise} H{half} V{rise} Z", "#000"))
    if is_white {
      pen.stroke("M{-half} 0 Q{-half / 3.0} {-rise / 3.0} 0 {-rise}", rise / 3.5, snow)
    }
  })

  pen.line(outline)
}

// The story's own spruce, in whatever state it's in, drawn `tall` units high.
pub fn spruce(pen: Pen, world: World, tall: F64) {
  past = world.past
  if past.saw(:spruce_falls) { return log(pen, 170) }
  if not past.has_a_spruce() { return pen.at(0, 0, scale: 0.42, () => stump(pen)) }
  if past.saw(:spruce_forks) {
    fir(pen, 0.62 * tall, is_white: is_snowy(world))
    for side in [-1.0, 1.0] {
      pen.at(
        0.02 * tall * side,
        -0.36 * tall,
        turn: 19.0 * side,
        () => fir(pen, 0.66 * tall, is_white: is_snowy(world)),
      )
    }
  } else if past.saw(:spruce_snaps) and not past.chose(:splint_spruce) {
    fir(pen, 0.8 * tall, is_white: is_snowy(world))
    pen.at(0, -0.78 * tall, turn: 118, () => fir(pen, 0.36 * tall))
  } else {
    fir(pen, tall, is_white: is_snowy(world))
  }
}

// How high the spruce is drawn in a view of the whole valley. A true scale would lose either the
// sapling or the top of the giant.
pub fn height_in_valley(world: World) -> F64 { 30.0 * spruce_meters(world).pow(0.56) }

pub fn stump(pen: Pen) {
  pen.shape("M-52 4 Q-38 -8 -38 -44 H38 Q38 -8 54 4 Q0 16 -52 4 Z", bark)
  pen.shape(oval(0, -44, 38, 12), cream)
  for ring in [0.25, 0.5, 0.75] {
    pen.line(oval(0, -44, 38.0 * ring, 12.0 * ring), color: wood)
  }
}

pub fn log(pen: Pen, long: F64) {
  pen.at(0, 0, scale: long / 300.0, () => {
    pen.shape("M-150 -44 L150 -26 V0 H-150 Z", bark)
    pen.fill(
      "M-146 -43 L148 -25 v7 q-30 8 -60 -2 q-40 10 -80 -4 q-40 12 -80 -4 q-40 10 -74 -6 Z",
      moss,
    )
    pen.shape(oval(-150, -22, 11, 22), cream)
    pen.line(oval(-150, -22, 5, 11), color: wood)
    for i in 0..5 {
      pen.line("M{-110 + 50 * i} {-6.0 - 10.0 * scatter(i, 1)} h26", color: wood)
    }
  })
}
