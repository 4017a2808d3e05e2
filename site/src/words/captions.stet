// The narrator's line at the top of each panel.
import ../rules/changes { Change, Drift }
import ../rules/clock { roughly }
import ../rules/events { Event }
import ../rules/measures {
  heartbeats, light, meters_flown, season, spell_length, spruce_nanometers,
}
import ../rules/story { Story }
import ../rules/world { World }
import ./balloons { balloon }

const orbit_meters_per_millisecond = 30

pub fn panel_caption(story: Story, index: Int) -> Text {
  panel = story.panels[index]
  caption(panel.shown, story.panels[max(index - 1, 0)].world, panel.world)
}

// All that a panel says, for someone who can't see it.
pub fn transcript(story: Story, index: Int) -> Text {
  panel = story.panels[index]
  snapshot = if panel.is_late() { "A snapshot from {roughly(panel.lateness())} ago. " } else { "" }
  speech = if panel.choice is some(choice) { " “{balloon(choice)}”" } else { "" }
  snapshot + panel_caption(story, index) + speech
}

fn caption(change: Change, before: World, after: World) -> Text {
  match change {
    :event(event) => event_caption(event)
    :drift(drift) => drift_caption(drift, before, after)
  }
}

fn drift_caption(drift: Drift, before: World, after: World) -> Text {
  grown = spruce_nanometers(after) - spruce_nanometers(before)
  match drift {
    :flight => {
      flown = meters_flown(after) - meters_flown(before)
      "The hill slides by: {flown} meters more, and {meters_flown(after)} in all."
    }
    :growth => "The spruce puts on {spell_length(grown)}."
    :season => "It's {season(after).name} in the valley."
    :light => match light(after) {
      :day => "Daylight finds the valley where it left it."
      :dusk => "The sun goes down behind the hill."
      :night => "It's night in the valley."
    }
    :pulse => {
      beats = heartbeats(after) - heartbeats(before)
      "Arvid's heart beats {if beats == 1 { "once" } else { "{beats.with_commas()} times" }}."
    }
    :tiny_growth => "The spruce grows by {spell_length(grown)}. Nobody notices."
    :orbit => {
      kilometers = (after.now - before.now) * orbit_meters_per_millisecond / 1000
      "The Earth carries the valley {kilometers.with_commas()} kilometers round the sun."
    }
  }
}

pub table event_caption(event: Event) -> Str {
  // The flight.
  :takeoff              => "Two o'clock on a Sunday in February. Arvid, who is 22, leaves the ramp."
  :strap_slips          => "The strap on his left boot slips one hole."
  :liv_looks_up         => "Down by the fence, Liv looks up from pouring coffee."
  :heart_beats          => "His heart beats. It has about two billion to go."
  :crow_leaves          => "A crow steps off a little spruce beside the landing."
  :flashbulb            => "The man from the Valley Post fires his only flashbulb."
  :strap_caught         => "Two fingers find the buckle."
  :strap_frays          => "The strap slips another hole. It was the last hole."
  :snowflake_lands      => "A snowflake that has been falling for an hour meets his nose."
  :snowflake_tasted     => "He catches a snowflake. It tastes of tin."
  :cup_overflows        => "The cup is full. Liv goes on pouring."
  :hush                 => "Four hundred people breathe in."
  :apex                 => "The top of the arc. For a moment he weighs nothing at all."
  :sees_the_road        => "From here he can see his own chimney, and the whole road out of the valley."
  :eyes_meet            => "Out of four hundred faces he finds hers. She was already looking."
  :liv_looks_down       => "Liv notices the coffee in her boot, and looks down."
  :rides_the_gust       => "A gust comes up the slope, and he lies down on it."
  :gust_passes          => "A gust comes up the slope, and goes on without him."
  :strap_holds          => "The buckle bites. The strap will hold."
  :strap_gives          => "The strap lets go. The left ski begins a career of its own."
  :echo                 => "The mountain shouts it back, a little less sure."
  :lands                => "He lands at 70 meters, one knee bent, as if it were easy."
  :tumbles              => "He lands on one ski, then on everything else. Nothing breaks."
  :crashes              => "He comes down at 70 meters, in several installments. A leg breaks."
  :spruce_snaps         => "What finally stops him is the little spruce. Its top snaps."
  :sets_the_record      => "He stays up, and stays up. 80 meters: the hill has never seen it."

  // The rest of that day.
  :crowd_roars          => "Four hundred people breathe out. Hats are lost."
  :liv_runs             => "Liv is over the fence, still holding the coffee pot."
  :judges_mark          => "The judges, who have never left the ground, give their marks."
  :sits_up              => "He counts his limbs, and gets the usual answer."
  :buckle_found         => "He finds the buckle, and puts it in his pocket for good."
  :crow_takes_buckle    => "The crow finds the buckle first."
  :podium               => "First prize is a pewter cup and half a pig."
  :comes_last           => "He comes last. Liv gives him what's left of the coffee."
  :stretcher            => "He leaves the hill on a sledge, to warm applause."
  :strap_on_a_nail      => "At home he hangs the strap on a nail, and thanks it."
  :dance                => "The band knows one waltz. Arvid and Liv dance it nine times."
  :bedside_dance        => "He can't come to the dance, so Liv brings a gramophone to the ward."
  :dentist_dances       => "Nobody else has asked, so Liv dances with the dentist."
  :northern_lights      => "It's ten minutes to her door. They make it last until one."
  :lies_awake           => "One in the morning. He does the jump again, on the ceiling."

  // That year.
  :front_page           => "He's on the front page, above the price of herring."
  :back_page            => "The Valley Post prints a fine picture of one ski."
  :farewell             => "Liv goes south to study surveying. He is at the station an hour early."
  :train_leaves         => "Liv goes south to study surveying. She looks along the platform twice."
  :team_writes          => "A letter comes from the national team, with a line to sign on."
  :thaw                 => "The thaw. Every mark that he made runs down to the lake."
  :new_shoots           => "The little spruce puts out new tips, soft as paintbrushes."
  :spruce_heals         => "Under its splint, the little spruce knits straight."
  :spruce_forks         => "Where it snapped, the spruce grows two tops."
  :letter_answered      => "Her answer runs to six pages, and includes a map."
  :letter_unsent        => "His letter to Liv is very good. It's in a drawer."
  :walks_again          => "He walks to the lake and back, and leaves the stick there."
  :limps                => "The leg sets a little short. From now on he can forecast rain."
  :joins_the_team       => "He joins the team, and sees the world from ninety meters up."
  :sawmill              => "He takes a job at the sawmill, just for the winter."

  // A life.
  :liv_returns          => "Liv comes back. She says that the valley needs measuring."
  :liv_stays_south      => "Liv finds work in the south. She sends a card, with a view of a bridge."
  :engaged              => "She checks her figures for some time, and then says yes."
  :liv_proposes         => "Tired of waiting, Liv asks him herself."
  :never_asks           => "He's waiting for the right moment. Liv buys a ticket south."
  :wedding              => "Arvid and Liv are married at midsummer. The band has its waltz ready."
  :marries_the_dentist  => "Liv marries the dentist. Everyone's smile is perfect."
  :champion             => "Champion of the world. It feels like the jump at home, but with flags."
  :comes_ninth          => "Ninth in the world, which is a lot of people to be better than."
  :spruce_outgrows_him  => "The spruce is taller than he is. He takes it well."
  :tove_is_born         => "Their daughter Tove arrives, early and at speed."
  :birth_notice         => "He reads in the paper that Liv has a daughter, Tove."
  :strap_holds_the_gate => "The old boot strap has a new post, holding the gate shut."
  :buckle_in_the_nest   => "The buckle has been in the crow's family for three generations."
  :floodlights          => "The hill gets electric light. People come just to see it switched on."
  :dog_stays            => "The dog has stayed for years now. Neither of them has brought it up."
  :tove_tries           => "Liv's Tove, who is six, jumps off a woodpile on barrel staves."
  :first_cones          => "The spruce bears its first cones."
  :marriage_deepens     => "It turns out that Liv has been funny all along. They talk until dawn."
  :quiet_table          => "They've run out of things to say, and pass the salt very kindly."
  :liv_leaves           => "He gets home from yet another tour to a note under the coffee pot."
  :gray_hair            => "Snow on his head, and it doesn't brush off."
  :tove_flies           => "Girls aren't allowed on the hill. Tove flies 84 meters over the rule."
  :tove_falls           => "Tove jumps in his old straps. She falls just where he thought she would."
  :tove_quits           => "Nobody showed Tove how. She sells her skis, and goes into insurance."
  :hill_rebuilt         => "One plank led to another. The whole valley turns out to rebuild the ramp."
  :hill_closes          => "The ramp is found to be mostly paint. The hill is closed."
  :spruce_felled        => "The spruce is so straight that the capital takes it for Christmas."
  :spruce_spared        => "Men come for a Christmas tree. Arvid stands there until they go."
  :spruce_too_crooked   => "Men come for a Christmas tree, see two tops, and leave it be."
  :liv_comes_home       => "Liv moves back to the valley, alone, with eleven boxes of maps."
  :grandchild           => "Tove brings her baby to see the hill. It gets hold of Arvid's nose."
  :late_love            => "\"You took your time,\" says Liv, and gets down a second cup."
  :nod_in_the_street    => "He and Liv nod in the street. It's a very good nod by now."
  :retires              => "He gives up work, and takes up a bench."
  :seedling_rises       => "Beside the stump, something the size of a bottle brush comes up."
  :stump_mosses         => "Moss closes over the stump, ring by ring."
  :paints_the_view      => "He paints the valley from above, as he saw it once. Every roof is right."
  :heart_mended         => "The doctors put in a valve. He says it's a sort of buckle."
  :heart_stops          => "Arvid dies at 72, on the way to the woodshed, in the middle of a step."
  :golden_wedding       => "Fifty years married. She pours, and goes on pouring."
  :ramp_falls           => "With nobody watching, the old ramp kneels down in the snow."
  :liv_dies             => "Liv dies in the autumn. Her maps are still in use."
  :last_look            => "At 89 he climbs all of the steps, and leans a little into the wind."
  :dies_old             => "Arvid dies at 90, during a nap, with his arms held slightly out."

  // What comes after.
  :spruce_towers        => "The spruce is the tallest thing in the valley. Pilots steer by it."
  :snow_fails           => "February comes, and the snow doesn't."
  :coffee_custom        => "People leave coffee at a certain grave, for luck. Nobody knows why."
  :stone_mosses         => "Lichen finishes reading his name."
  :legend               => "The children say that a man once jumped from here and never came down."
  :forgotten            => "The last person who had heard of the jump forgets it."
  :buckle_in_a_museum   => "The buckle is in a museum: \"Fastener, use unknown.\""
  :forest               => "The slope is a forest now, with a curious dip in it."
  :meadow               => "The slope is a meadow now. The sheep find it oddly steep."
  :spruce_falls         => "In an autumn storm, the spruce makes its one jump."
  :storm_passes         => "A great storm comes through, and finds no spruce to push."
  :buckle_unearthed     => "A child digs up a buckle, and is rich."
  :buckle_rusts         => "Under the grass, the buckle becomes a small red stain."
  :fiddle               => "The plank has dried. Someone makes a fiddle of it."
  :nurse_log            => "A row of seedlings stands along the fallen trunk, waiting their turn."
  :swallows             => "The swallows come back to the valley, as if nothing had happened."
  :lynx                 => "A lynx crosses the place where the judges sat."
  :waltz_returns        => "Someone hums a waltz, and thinks that she's making it up."
  :snow_returns         => "Something white is falling. The children are sent to look it up."
  :child_flies          => "Two o'clock on a Sunday in February. A child leaves the ramp."
  :unmarked_snow        => "Snow lies on the slope without a mark. It would make a good jump."
}
