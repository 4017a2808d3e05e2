// What a reader would be sorry to see lose its panel. This is written without the weights in
// events.stet, so that a weight which goes against it fails the proof.
import ./changes { has_changed, headline }
import ./clock { hour }
import ./events { Event }
import ./world { World }

// From least to greatest.
type Stakes = ordinary | milestone | turning_point | arvids_death

fn stakes(event: Event) -> Stakes {
  match event {
    :heart_stops | :dies_old => :arvids_death
    :wedding | :tove_is_born | :liv_leaves | :late_love | :liv_dies | :child_flies => :turning_point
    :engaged | :liv_proposes | :marries_the_dentist | :golden_wedding => :milestone
    :champion | :tove_flies | :tove_falls | :heart_mended | :last_look => :milestone
    :spruce_felled | :spruce_falls | :fiddle | :snow_fails | :snow_returns => :milestone
    :waltz_returns => :milestone
    else => :ordinary
  }
}

// So a gap in which Arvid dies shows his death, and his wedding gives way only to a birth, a death
// or the like.
pub proof fn no_event_loses_its_panel_to_a_lesser(before: World, after: World, event: Event) {
  require before.now < after.now and has_changed(:event(event), before, after)
  claim headline(before, after) is :event(shown) and Int(stakes(shown)) >= Int(stakes(event))

  if headline(before, after) is :event(shown) { greater_stakes_weigh_more(event, shown) }
}

proof fn greater_stakes_weigh_more(one: Event, other: Event) {
  claim if Int(stakes(one)) > Int(stakes(other)) { one.weight > other.weight }
}

fn is_landing(event: Event) -> Bool { event is :lands | :sets_the_record | :tumbles | :crashes }

// The dance is six hours after the takeoff.
pub proof fn the_landing_is_the_news_until_the_dance(before: World, after: World, event: Event) {
  require before.now < after.now < 6 * hour
  require is_landing(event) and has_changed(:event(event), before, after)
  claim headline(before, after) is :event(shown) and is_landing(shown)
}
