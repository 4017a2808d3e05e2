// The small things that a reader can choose to do in a panel. plot.stet says what each depends on.
import ./clock { year }
import ./events { Thread }

// A choice can be made from the time that it opens until just before it closes.
pub table Choice  | thread: Thread | opens: Int | closes: Int | label: Str {
  reach_for_strap | :strap         | 100        | 2200        | "Reach for the strap"
  grin            | :hill          | 100        | 500         | "Grin for the camera"
  find_liv        | :courtship     | 200        | 1200        | "Find Liv in the crowd"
  taste_snow      | :life          | 400        | 700         | "Stick out your tongue"
  lean            | :flight        | 700        | 1600        | "Lean out over the tips"
  memorize_view   | :life          | 1100       | 3500        | "Memorize the view"
  shout           | :hill          | 1200       | 2200        | "Shout something"
  steer_wide      | :spruce        | 2200       | 3500        | "Steer wide of the little spruce"

  // This one can be made again and again, so that no panel is left without a choice.
  hum             | :life          | 100        | 241 * year  | "Hum the old waltz"
}
