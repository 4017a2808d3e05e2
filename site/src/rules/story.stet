// The comic itself. The claims on Story are the brief's rules, so no handler can break them.
import ./changes { Change, headline, is_most_consequential }
import ./choices { Choice }
import ./clock { Gap, blink, second, year }
import ./measures { season, season_at }
import ./world { World }

// The takeoff, and twelve more.
pub const most_panels = 13

// `world` is as the reader finds it on arriving, before the choice.
pub type Panel {
  pub readonly gap: Int,
  pub readonly world: World,
  pub readonly shown: Change,
  pub readonly choice: Choice? = none,
}
  claim if @choice is some(choice) { @world.offers(choice) }

// The world as the reader leaves it.
pub fn Panel.departure(self) -> World {
  claim result.now == @world.now and result.past.happened == @world.past.happened
  claim if @choice is some(choice) {
    result.past.chosen == @world.past.chosen + [choice]
  } else {
    result == @world
  }

  if @choice is some(choice) { @world.choosing(choice) } else { @world }
}

// How long before the reader's arrival the change in this panel happened.
pub fn Panel.lateness(self) -> Int {
  if @shown is :event(event) { @world.now - event.at } else { 0 }
}

// Whether the reader has missed the event. The older the story is, the longer its news stays fresh,
// though never into another season.
pub fn Panel.is_late(self) -> Bool {
  @lateness() > (@world.now / 4).clamp(3 * second, 2 * year)
    or season_at(@world.now - @lateness()) != season(@world)
}

spec fn follows(earlier: Panel, later: Panel) -> Bool {
  blink <= later.gap <= 20 * year
    and later.world.now == earlier.world.now + later.gap
    and is_most_consequential(later.shown, earlier.world, later.world)
}

// Whether a panel is just what its gap makes of the one before.
pub spec fn is_made_from(earlier: Panel, later: Panel) -> Bool {
  blink <= later.gap <= 20 * year
    and later.world == earlier.departure().after(later.gap)
    and later.shown == headline(earlier.world, later.world)
}

pub type Story { pub readonly panels: List<Panel>, pub readonly is_finished: Bool = false }
  claim 1 <= @panels.size <= most_panels
  claim if @is_finished { @panels.size == most_panels }
  claim @panels[0].world.now == 0
  claim every i in 1..@panels.size { follows(@panels[i - 1], @panels[i]) }
  claim @panels[@panels.size - 1].world.now == @panels.sum(panel => panel.gap)
  // The gaps and the choices settle all the rest, so they're all that has to be saved.
  claim @panels[0] == first_panel()
  claim every i in 1..@panels.size { is_made_from(@panels[i - 1], @panels[i]) }
  // These bounds are why no sum overflows.
  claim every i, panel in @panels {
    panel.world.now <= i * 20 * year and panel.world.past.chosen.size <= i
  }
  // No method, even one that's added later, takes a panel back or redraws it.
  claim every method { goes_on_from(old self, self) }

pub spec fn goes_on_from(earlier: Story, later: Story) -> Bool {
  spec last = earlier.panels.size - 1
  later.panels.size > last
    and later.panels[..last] == earlier.panels[..last]
    and later.panels[last].world == earlier.panels[last].world
    and if earlier.is_finished { later == earlier }
}

fn first_panel() -> Panel { Panel { gap: 0, world: World(), shown: :event(:takeoff) } }

pub fn Story.new() -> Story {
  claim result.panels.size == 1

  Story { panels: [first_panel()] }
}

pub fn Story.latest(self) -> read Panel { @panels[@panels.size - 1] }

pub fn Story.panels_left(self) -> Int { most_panels - @panels.size }

pub fn Story.age(self) -> Int {
  claim result == @panels.sum(panel => panel.gap)

  @latest().world.now
}

// The world at the moment of the change that a panel shows.
pub fn Story.moment_shown(self, index: Int) -> World {
  require 0 <= index < @panels.size
  claim result.now
    == if @panels[index].shown is :event(event) { event.at } else { @panels[index].world.now }

  panel = @panels[index]
  if index == 0 { return panel.world }
  @panels[index - 1].departure().after(panel.gap - panel.lateness())
}

// Spends a panel, and returns false if there's none left.
pub fn Story.jump(edit self, gap: Gap) -> Bool {
  claim never panics
  claim result == (old @panels.size < 13)
  claim if not result { identical(self, old self) }

  // What's been drawn stays drawn, and the new panel is the last one's world, left alone.
  claim if result { @panels == old @panels + [@latest()] }
  claim if result { @latest().gap == gap and @latest().choice is none }
  claim if result {
    @latest().world == (old self).latest().departure().after(gap)
  }

  if @panels_left() == 0 { return false }
  world = @latest().departure().after(gap)
  @panels.push(Panel { gap, world, shown: headline(@latest().world, world) })
  true
}

// Sets the one choice of the latest panel, in place of any other, or with none takes it back.
// Returns false if it isn't on offer there.
pub fn Story.choose(edit self, choice: Choice?) -> Bool {
  spec last = old @panels.size - 1
  spec is_offered = if choice is some(chosen) { (old @panels)[last].world.offers(chosen) }
  claim result == (is_offered and not old @is_finished)
  claim if not result { identical(self, old self) }
  claim @panels.size == old @panels.size and @panels[..last] == (old @panels)[..last]
  claim @panels[last].world == (old @panels)[last].world
  claim @panels[last].gap == (old @panels)[last].gap
    and @panels[last].shown == (old @panels)[last].shown
  claim if result { @panels[last].choice == choice }

  if @is_finished { return false }
  if choice is some(chosen) and not @latest().world.offers(chosen) { return false }
  @panels[@panels.size - 1] = Panel { ..@latest(), choice }
  true
}

// Settles the last panel's choice for good. Returns false if there are panels still to spend.
pub fn Story.finish(edit self) -> Bool {
  claim @panels == old @panels
  claim result == (@panels.size == 13) and @is_finished == result

  @is_finished = @panels_left() == 0
  @is_finished
}

// A story of its own, in which the panel at `index` is the latest and its choice is still open.
pub fn Story.up_to(self, index: Int) -> Story {
  require 0 <= index < @panels.size
  claim result.panels == @panels[..index + 1] and not result.is_finished

  Story { panels: @panels[..index + 1] }
}

// What a reader gets by starting afresh and repeating a strip's moves, or none if one is refused.
// It's here for its claim, and isn't a spec function only because those can't call `jump`.
pub fn played_by_hand(strip: Story, index: Int) -> Story? {
  require 0 <= index < strip.panels.size
  claim result == strip.up_to(index)

  var story = Story()
  for at in 1..index + 1 {
    invariant story.panels == strip.panels[..at] and not story.is_finished

    panel = strip.panels[at]
    if not (story.jump(try Gap.of(panel.gap)) and story.choose(panel.choice)) { return none }
  }

  story
}

// Whether `later` can take this story's place with no panel lost.
pub fn Story.leads_to(self, later: Story) -> Bool {
  claim result == goes_on_from(self, later)

  if @is_finished { return later == self }
  last = @panels.size - 1
  later.panels.size > last
    and later.panels[..last] == @panels[..last]
    and later.panels[last].world == @latest().world
}
