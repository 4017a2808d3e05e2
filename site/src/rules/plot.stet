// How one thing leads to another. Nothing here can see the clock or the panels, so it can't matter
// how the time was cut into gaps.
import ./choices { Choice }
import ./events { Event }

pub data Past { happened: List<Event> = [], chosen: List<Choice> = [] }

pub fn Past.saw(self, event: Event) -> Bool { @happened.has(event) }
pub fn Past.chose(self, choice: Choice) -> Bool { @chosen.has(choice) }

pub fn Past.is_on_his_feet(self) -> Bool { @saw(:lands) or @saw(:sets_the_record) }
pub fn Past.has_fallen(self) -> Bool { @saw(:tumbles) or @saw(:crashes) }
pub fn Past.is_airborne(self) -> Bool { not @is_on_his_feet() and not @has_fallen() }

// Whether an event happens when its time comes.
pub fn Past.leads_to(self, event: Event) -> Bool {
  match event {
    :takeoff | :strap_slips | :liv_looks_up | :heart_beats | :crow_leaves | :flashbulb => true
    :cup_overflows | :hush | :apex | :sees_the_road => true
    :strap_caught | :strap_holds => @chose(:reach_for_strap)
    :strap_frays | :strap_gives => not @chose(:reach_for_strap)
    :snowflake_tasted => @chose(:taste_snow)
    :snowflake_lands => not @chose(:taste_snow)
    :eyes_meet => @chose(:find_liv)
    :liv_looks_down => not @chose(:find_liv)
    :rides_the_gust => @chose(:lean)
    :gust_passes => not @chose(:lean)
    :echo => @chose(:shout)
    :lands => @saw(:strap_holds) and not @saw(:rides_the_gust)
    :sets_the_record => @saw(:strap_holds) and @saw(:rides_the_gust)
    :tumbles => @saw(:strap_gives) and @chose(:steer_wide)
    :crashes => @saw(:strap_gives) and not @chose(:steer_wide)
    :spruce_snaps => @saw(:crashes)
  }
}

// Whether a choice makes sense, supposing that it's the right time for it.
pub fn Past.allows(self, choice: Choice) -> Bool {
  if choice != :hum and @chose(choice) { return false }
  match choice {
    :reach_for_strap | :grin | :find_liv | :taste_snow | :lean | :memorize_view | :shout => true
    :steer_wide => @saw(:strap_gives)
    :hum => true
  }
}
