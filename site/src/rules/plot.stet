// How one thing leads to another. Nothing here can see the clock or the panels, so it can't matter
// how the time was cut into gaps.
import ./choices { Choice }
import ./events { Event }

pub data Past { happened: List<Event> = [], chosen: List<Choice> = [] }

pub fn Past.saw(self, event: Event) -> Bool { @happened.has(event) }
pub fn Past.chose(self, choice: Choice) -> Bool { @chosen.has(choice) }

pub fn Past.is_on_his_feet(self) -> Bool { @saw(:lands) or @saw(:sets_the_record) }
pub fn Past.has_fallen(self) -> Bool { @saw(:tumbles) or @saw(:crashes) }
pub fn Past.is_airborne(self) -> Bool { not @is_on_his_feet() and not @has_fallen() }

pub fn Past.is_alive(self) -> Bool { not @saw(:heart_stops) and not @saw(:dies_old) }
pub fn Past.is_still_married(self) -> Bool { @saw(:wedding) and not @saw(:liv_leaves) }
pub fn Past.is_with_liv(self) -> Bool { @is_still_married() or @saw(:late_love) }
pub fn Past.has_snow(self) -> Bool { not @saw(:snow_fails) or @saw(:snow_returns) }

pub fn Past.has_a_spruce(self) -> Bool {
  (not @saw(:spruce_felled) or @saw(:seedling_rises)) and not @saw(:spruce_falls)
}

const fond_memories: List<Event> = [
  :eyes_meet, :dance, :bedside_dance, :northern_lights, :farewell, :letter_answered,
]

// How much Liv has to come back for.
fn Past.fondness(self) -> Int { fond_memories.count(memory => @saw(memory)) }

// Whether an event happens when its time comes.
pub fn Past.leads_to(self, event: Event) -> Bool {
  match event {
    // The flight.
    :takeoff | :strap_slips | :liv_looks_up | :heart_beats | :crow_leaves | :flashbulb => true
    :cup_overflows | :hush | :apex | :sees_the_road => true
    :strap_caught | :strap_holds => @chose(:reach_for_strap)
    :strap_frays | :strap_gives => not @chose(:reach_for_strap)
    :snowflake_tasted => @chose(:taste_snow)
    :snowflake_lands => not @chose(:taste_snow)
    :eyes_meet => @chose(:find_liv)
    :liv_looks_down => not @chose(:find_liv)
    :rides_the_gust => @chose(:lean)
    :gust_passes => not @chose(:lean)
    :echo => @chose(:shout)
    :lands => @saw(:strap_holds) and not @saw(:rides_the_gust)
    :sets_the_record => @saw(:strap_holds) and @saw(:rides_the_gust)
    :tumbles => @saw(:strap_gives) and @chose(:steer_wide)
    :crashes => @saw(:strap_gives) and not @chose(:steer_wide)
    :spruce_snaps | :stretcher => @saw(:crashes)

    // The rest of that day.
    :crowd_roars | :judges_mark | :podium | :strap_on_a_nail => @is_on_his_feet()
    :liv_runs | :sits_up => @has_fallen()
    :buckle_found => @chose(:find_buckle)
    :crow_takes_buckle => @saw(:strap_gives) and not @chose(:find_buckle)
    :comes_last => @saw(:tumbles)
    :dance => @chose(:ask_to_dance) and not @saw(:crashes)
    :bedside_dance => @chose(:ask_to_dance) and @saw(:crashes)
    :dentist_dances => not @chose(:ask_to_dance)
    :northern_lights => @chose(:long_way_home)
    :lies_awake => not @chose(:long_way_home)

    // That year.
    :thaw => true
    :front_page => @chose(:grin) or @chose(:talk_to_reporter)
    :back_page => not @saw(:front_page)
    :farewell => @chose(:see_her_off)
    :train_leaves => not @chose(:see_her_off)
    :team_writes => @saw(:sets_the_record) or (@saw(:lands) and @saw(:front_page))
    :new_shoots => not @saw(:spruce_snaps)
    :spruce_heals => @chose(:splint_spruce)
    :spruce_forks => @saw(:spruce_snaps) and not @chose(:splint_spruce)
    :letter_answered => @chose(:post_letter)
    :letter_unsent => not @chose(:post_letter)
    :walks_again => @chose(:bend_the_knee)
    :limps => @saw(:crashes) and not @chose(:bend_the_knee)
    :joins_the_team => @chose(:sign)
    :sawmill => not @chose(:sign)

    // The courtship, and the marriage.
    :liv_returns => @fondness() >= 2
    :liv_stays_south => not @saw(:liv_returns)
    :engaged => @chose(:propose)
    :liv_proposes => not @chose(:propose) and @fondness() >= 4
    :never_asks => @saw(:liv_returns) and not @saw(:engaged) and not @saw(:liv_proposes)
    :wedding | :tove_is_born => @saw(:engaged) or @saw(:liv_proposes)
    :marries_the_dentist | :birth_notice => not @saw(:wedding)
    :marriage_deepens => @chose(:listen)
    :quiet_table => @saw(:wedding) and not @chose(:listen) and not @saw(:joins_the_team)
    :liv_leaves => @saw(:wedding) and not @chose(:listen) and @saw(:joins_the_team)
    :liv_comes_home => not @is_still_married()
    :late_love => @chose(:knock)
    :nod_in_the_street => @saw(:liv_comes_home) and not @chose(:knock)
    :golden_wedding => @is_still_married() and @is_alive()

    // The rest of a life.
    :spruce_outgrows_him | :floodlights | :tove_tries | :first_cones | :gray_hair => true
    :grandchild | :retires | :liv_dies => true
    :champion => @chose(:train_late)
    :comes_ninth => @saw(:joins_the_team) and not @chose(:train_late)
    :strap_holds_the_gate | :buckle_in_a_museum => not @saw(:crow_takes_buckle)
    :buckle_in_the_nest => @saw(:crow_takes_buckle)
    :dog_stays => @chose(:feed_stray)
    :tove_flies => @chose(:check_straps)
    :tove_falls => @chose(:coach_tove) and not @chose(:check_straps)
    :tove_quits => not @chose(:coach_tove)
    :hill_rebuilt => @chose(:mend_ramp)
    :hill_closes | :ramp_falls => not @chose(:mend_ramp)
    :spruce_felled => not @saw(:spruce_forks) and not @chose(:speak_for_spruce)
    :spruce_spared => @chose(:speak_for_spruce)
    :spruce_too_crooked => @saw(:spruce_forks)
    :seedling_rises => @chose(:plant_cone)
    :stump_mosses => @saw(:spruce_felled) and not @chose(:plant_cone)
    :paints_the_view => @chose(:memorize_view)
    :heart_mended | :dies_old => @chose(:see_doctor)
    :heart_stops => not @chose(:see_doctor)
    :last_look => @chose(:climb_again)

    // What comes after.
    :snow_fails | :swallows | :lynx | :snow_returns => true
    :spruce_towers => not @saw(:spruce_felled)
    :coffee_custom => @chose(:leave_coffee)
    :stone_mosses => not @chose(:leave_coffee)
    :legend => @chose(:tell_story)
    :forgotten => not @chose(:tell_story)
    :forest => @chose(:scatter_cones)
    :meadow => not @chose(:scatter_cones)
    :spruce_falls => @has_a_spruce()
    :storm_passes => not @saw(:spruce_falls)
    :buckle_unearthed => @chose(:dig)
    :buckle_rusts => @saw(:crow_takes_buckle) and not @chose(:dig)
    :fiddle => @chose(:save_plank)
    :nurse_log => @saw(:spruce_falls) and not @chose(:save_plank)
    :waltz_returns => @chose(:hum)
    :child_flies => @chose(:pack_snow)
    :unmarked_snow => not @chose(:pack_snow)
  }
}

// Whether a choice makes sense, supposing that it's the right time for it.
pub fn Past.allows(self, choice: Choice) -> Bool {
  (choice == :hum or not @chose(choice)) and @sets_the_scene(choice)
}

// Whether what a choice needs has come about.
pub fn Past.sets_the_scene(self, choice: Choice) -> Bool {
  match choice {
    :reach_for_strap | :grin | :find_liv | :taste_snow | :lean | :memorize_view | :shout => true
    :ask_to_dance | :talk_to_reporter | :see_her_off | :post_letter | :coach_tove => true
    :mend_ramp | :see_doctor | :scatter_cones | :pack_snow | :hum => true
    :steer_wide | :find_buckle => @saw(:strap_gives)
    :splint_spruce => @saw(:spruce_snaps)
    :long_way_home => @saw(:dance)
    :bend_the_knee => @saw(:crashes)
    :sign => @saw(:team_writes)
    :train_late => @saw(:joins_the_team)
    :propose => @saw(:liv_returns)
    :feed_stray => not @saw(:wedding)
    :listen => @saw(:wedding)
    :check_straps => @chose(:coach_tove)
    :speak_for_spruce => not @saw(:spruce_forks)
    :plant_cone => @saw(:spruce_felled)
    :knock => @saw(:liv_comes_home)
    :climb_again => @is_alive()
    :leave_coffee | :tell_story => not @is_alive()
    :dig => @saw(:crow_takes_buckle)
    :save_plank => @saw(:spruce_falls)
  }
}
