// Who is in the comic, and how each of them looks in a given world.
import ../rules/clock { day, year }
import ../rules/events { Event }
import ../rules/measures { arvids_age }
import ../rules/world { World }
import ./colors {
  bark, blue, cream, gold, gray, ink, midnight, moss, red, rose, skin, snow, straw, teal, wood,
}

pub type Hairdo = short | braid | bob | bald
pub type Hat = bare | bobble(color: Str) | brimmed(color: Str) | veil

pub data Person {
  coat: Str,
  trousers: Str = midnight,
  complexion: Str = skin,
  hair: Str = bark,
  hairdo: Hairdo = :short,
  hat: Hat = :bare,
  nose: F64 = 0.55,
  stoop: F64 = 0.0,
  is_child: Bool = false,
  has_skirt: Bool = false,
  has_stripe: Bool = false,
  has_number: Bool = false,
  has_mustache: Bool = false,
  has_beard: Bool = false,
  has_glasses: Bool = false,
  has_stick: Bool = false,
}

fn graying(age: Int, color: Str) -> Str {
  if age >= 66 { snow } else if age >= 41 { gray } else { color }
}

// The red sweater and the nose are how he's known at any age.
pub fn arvid(world: World) -> Person {
  age = arvids_age(world)
  Person {
    coat: red,
    hair: graying(age, wood),
    hat: :bobble(blue),
    nose: 1.0,
    stoop: F64(max(age - 58, 0)) * 0.45,
    has_stripe: true,
    has_number: world.now < day / 24,
    has_mustache: age >= 30,
    has_beard: age >= 55,
    has_glasses: age >= 62,
    has_stick: age >= 80 or world.past.saw(:limps),
  }
}

pub fn liv(world: World) -> Person {
  age = arvids_age(world) - 1
  Person {
    coat: teal,
    hair: graying(age - 8, "#3b2d3a"),
    hairdo: :braid,
    hat: :bobble(gold),
    has_skirt: true,
    has_glasses: age >= 50,
  }
}

pub fn tove(world: World) -> Person {
  age = (world.now - Event.tove_is_born.at) / year
  Person {
    coat: gold,
    hair: graying(age - 8, red),
    hairdo: :bob,
    is_child: age < 14,
    has_stripe: true,
  }
}

pub fn dentist() -> Person {
  Person { coat: snow, trousers: gray, hair: straw, hairdo: :bald, has_glasses: true }
}

pub fn child() -> Person {
  Person {
    coat: red,
    complexion: "#c98d62",
    hair: ink,
    hairdo: :braid,
    hat: :bobble(moss),
    is_child: true,
  }
}

pub fn villager(number: Int) -> Person {
  hat: Hat = match number % 4 {
    0 => :brimmed(bark)
    1 => :bobble(cream)
    2 => :brimmed(midnight)
    else => :bobble(rose)
  }

  Person {
    coat: [blue, moss, wood, gray, bark][number % 5],
    complexion: [skin, "#e8b088", skin][number % 3],
    hairdo: if number % 2 == 1 { :bob } else { :short },
    hat,
    nose: 0.5 + 0.15 * F64(number % 3),
    has_mustache: number % 6 == 0,
  }
}

pub fn Person.bareheaded(self) -> Person { Person { ..self, hat: :bare } }
