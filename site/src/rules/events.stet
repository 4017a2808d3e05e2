// Everything that can happen, in order of time. plot.stet says which of these do happen.
import ./clock { second }

// The things that are under way, each at a speed of its own.
pub table Thread | label: Str {
  flight         | "Flight"
  strap          | "Strap"
  courtship      | "Liv"
  life           | "Arvid"
  hill           | "Hill"
  spruce         | "Spruce"
}

// An event's weight is how consequential it is, from 10 for a trifle to 100 for a death.
pub table Event    | thread: Thread | at: Int    | weight: Int {
  takeoff          | :flight        | 0          | 30
  strap_slips      | :strap         | 100        | 18
  liv_looks_up     | :courtship     | 200        | 19
  heart_beats      | :life          | 300        | 10
  crow_leaves      | :spruce        | 400        | 13
  flashbulb        | :hill          | 500        | 14
  strap_caught     | :strap         | 600        | 20
  strap_frays      | :strap         | 600        | 20
  snowflake_lands  | :life          | 700        | 11
  snowflake_tasted | :life          | 700        | 15
  cup_overflows    | :courtship     | 800        | 16
  hush             | :hill          | 900        | 12
  apex             | :flight        | second     | 21
  sees_the_road    | :life          | 1100       | 17
  eyes_meet        | :courtship     | 1200       | 27
  liv_looks_down   | :courtship     | 1200       | 16
  rides_the_gust   | :flight        | 1600       | 28
  gust_passes      | :flight        | 1600       | 22
  strap_holds      | :strap         | 2200       | 26
  strap_gives      | :strap         | 2200       | 35
  echo             | :hill          | 3 * second | 23
  lands            | :flight        | 3500       | 45
  tumbles          | :flight        | 3500       | 46
  crashes          | :flight        | 3500       | 55
  spruce_snaps     | :spruce        | 3700       | 30
  sets_the_record  | :flight        | 4 * second | 55
}
