// What's said in a panel when a choice is made there.
import ../rules/choices { Choice }

pub table balloon(choice: Choice) -> Str {
  :reach_for_strap  => "Oh no you don't."
  :grin             => "Cheese!"
  :find_liv         => "Yellow hat, yellow hat…"
  :taste_snow       => "Aaaah."
  :lean             => "A little further…"
  :memorize_view    => "I'm keeping this."
  :shout            => "Hallooo!"
  :steer_wide       => "Mind the tree!"
  :find_buckle      => "It's here somewhere."
  :splint_spruce    => "You first, little one."
  :ask_to_dance     => "Liv, are you busy at eight?"
  :talk_to_reporter => "It was mostly downhill."
  :long_way_home    => "It's quicker by the lake."
  :see_her_off      => "Which platform? I only wondered."
  :bend_the_knee    => "Ninety-eight. Ninety-nine."
  :post_letter      => "Well, it's in the box now."
  :sign             => "Is that Arvid with one D?"
  :train_late       => "One more."
  :propose          => "Liv, I've been thinking…"
  :feed_stray       => "Just this once."
  :listen           => "Go on. I'm listening."
  :coach_tove       => "Nose over your toes, Tove."
  :check_straps     => "Humor me. Left boot."
  :mend_ramp        => "It's only the one plank."
  :speak_for_spruce => "That tree and I go back."
  :plant_cone       => "No hurry."
  :knock            => "I was just passing."
  :see_doctor       => "It's probably nothing."
  :climb_again      => "Were there always so many steps?"
  :leave_coffee     => "He took it black."
  :tell_story       => "Once, right over your head…"
  :scatter_cones    => "Off you go."
  :dig              => "There's something shiny!"
  :save_plank       => "Not that one. Listen to it."
  :pack_snow        => "A bit higher at the end."
  :hum              => "♪ Da-dum-dum, da-dum-dum ♪"
}
