// The small things that a reader can choose to do in a panel. plot.stet says what each depends on.
import ./clock { day, hour, minute, second, year }
import ./events { Thread }

// A choice can be made from the time that it opens until just before it closes.
pub table Choice   | thread: Thread | opens: Int             | closes: Int            | label: Str {
  reach_for_strap  | :strap         | 100                    | 2200                   | "Reach for the strap"
  grin             | :hill          | 100                    | 500                    | "Grin for the camera"
  find_liv         | :courtship     | 200                    | 1200                   | "Find Liv in the crowd"
  taste_snow       | :life          | 400                    | 700                    | "Stick out your tongue"
  lean             | :flight        | 700                    | 1600                   | "Lean out over the tips"
  memorize_view    | :life          | 1100                   | 3500                   | "Memorize the view"
  shout            | :hill          | 1200                   | 2200                   | "Shout something"
  steer_wide       | :spruce        | 2200                   | 3500                   | "Steer wide of the little spruce"
  find_buckle      | :strap         | 4 * second             | 15 * minute            | "Feel in the snow for the buckle"
  splint_spruce    | :spruce        | 4 * second             | 30 * minute            | "Splint the little spruce"
  ask_to_dance     | :courtship     | 4 * second             | 3 * hour               | "Ask Liv to the dance"
  talk_to_reporter | :hill          | 10 * second            | 30 * minute            | "Give the reporter a quote"
  long_way_home    | :courtship     | 6 * hour               | 11 * hour              | "Take the long way home"
  see_her_off      | :courtship     | 11 * hour              | 7 * day                | "Ask when her train goes"
  bend_the_knee    | :life          | day                    | 200 * day              | "Do the knee exercises"
  post_letter      | :courtship     | 7 * day                | 120 * day              | "Post the letter"
  sign             | :flight        | 30 * day               | 300 * day              | "Sign with the national team"
  train_late       | :flight        | 300 * day              | 4 * year               | "Jump once more before dark"
  propose          | :courtship     | year + 100 * day       | 3 * year               | "Ask her the question"
  feed_stray       | :life          | 4 * year               | 11 * year + 230 * day  | "Feed the stray dog"
  listen           | :courtship     | 7 * year               | 17 * year + 230 * day  | "Put down the wax and listen"
  coach_tove       | :flight        | 13 * year              | 24 * year              | "Show Tove how to lean"
  check_straps     | :strap         | 15 * year              | 24 * year              | "Check Tove's boot straps"
  mend_ramp        | :hill          | 18 * year              | 28 * year + 130 * day  | "Replace a rotten plank"
  speak_for_spruce | :spruce        | 20 * year              | 32 * year + 300 * day  | "Speak up for the spruce"
  plant_cone       | :spruce        | 32 * year + 300 * day  | 46 * year              | "Plant one of its cones"
  knock            | :courtship     | 36 * year + 100 * day  | 43 * year + 130 * day  | "Knock on her door"
  see_doctor       | :life          | 40 * year              | 50 * year              | "Mention the ache to a doctor"
  climb_again      | :flight        | 55 * year              | 67 * year              | "Climb the hill once more"
  leave_coffee     | :courtship     | 50 * year              | 92 * year + 230 * day  | "Leave coffee at the grave"
  tell_story       | :life          | 50 * year              | 105 * year             | "Tell a child about the jump"
  scatter_cones    | :hill          | 85 * year              | 125 * year + 130 * day | "Scatter cones on the slope"
  dig              | :strap         | 110 * year             | 165 * year + 130 * day | "Dig where something glints"
  save_plank       | :spruce        | 150 * year + 230 * day | 172 * year + 130 * day | "Save the best plank"
  pack_snow        | :flight        | 205 * year             | 231 * year             | "Pack the snow into a ramp"

  // This one can be made again and again, so that no panel is left without a choice.
  hum              | :life          | 100                    | 241 * year             | "Hum the old waltz"
}
