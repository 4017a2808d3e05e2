// A ruler of gaps, with a lane for each thing that's under way.
import ./desk
import ./gap_slider { GapSlider }
import ./rules/changes { news }
import ./rules/choices { Choice }
import ./rules/clock {
  blink, day, exactly, gap_name, gaps, has_exact_name, hour, minute, rung_of, second, year,
}
import ./rules/events { Thread }
import ./rules/forecast { Stop, in_time, lapsed, stops }

const landmarks = [
  (blink, "blink"),
  (second, "1 s"),
  (minute, "1 min"),
  (hour, "1 hr"),
  (day, "1 day"),
  (30 * day, "30 d"),
  (year, "1 yr"),
  (20 * year, "20 yr"),
]

live world = desk.story.latest().departure()
live ahead = stops(@world)

pub view GapPicker() {
  <section class="gap-picker">
    <header>
      <h2>"How long until the next panel?"</h2>
      <p class="key" aria-hidden="true">
        <i class="cell chance"></i>"a chance to act" <i class="cell event"></i>"something happens"
      </p>
    </header>
    <Ruler/>
    <div class="go">
      <button aria-label="Shorter" on.click={desk.set_rung(desk.rung - 1)}>"−"</button>
      <button class="primary" data-once on.click={desk.jump()}>
        "Let {gap_name(desk.gap)} pass"
      </button>
      <button aria-label="Longer" on.click={desk.set_rung(desk.rung + 1)}>"+"</button>
    </div>
    <Outlook/>
  </section>
}

view Ruler() {
  <div
    class="ruler"
    style.--rungs={gaps.size}
    style.--rung={desk.rung}
    style.--reach={rung_of(desk.gap)}
    class.aimed={desk.aimed_at is not none}
  >
    <div class="lane-names" aria-hidden="true">
      for thread in Thread.all { <span>{thread.label}</span> }
    </div>
    <div class="lanes">
      for thread in Thread.all {
        <div class="lane" data-thread={thread.name}>
          for rung, stop in @ahead key rung {
            <i
              class="cell"
              class.chance={stop.has_chance(thread)}
              class.event={stop.has_event(thread)}
            ></i>
          }
        </div>
      }
      <div class="lane ticks" aria-hidden="true">
        for gap in gaps {
          <i>
            if landmarks.first_where(mark => mark.0 == gap) is some(mark) { <span>{mark.1}</span> }
          </i>
        }
      </div>
      <div class="skipped"></div>
      <div class="cursor"></div>
      if desk.aimed_at is not none { <div class="aim"></div> }
      <GapSlider/>
    </div>
  </div>
}

view Outlook() {
  <dl class="outlook">
    if not has_exact_name(desk.gap) {
      <dt>"Exactly"</dt>
      <dd class="exact">{exactly(desk.gap)}</dd>
    }
    <dt>"In time to"</dt>
    <dd class="in-time">
      <Chances choices={in_time(@world, desk.gap)} otherwise="Hum, and no more"/>
    </dd>
    <dt>"Too late to"</dt>
    <dd class="too-late">
      <Chances choices={lapsed(@world, desk.gap)} otherwise="Nothing is lost"/>
    </dd>
  </dl>
}

const most_listed = 4

view Chances(choices: [Choice], otherwise: Str) {
  if choices.is_empty() { <em>{otherwise}</em> }
  for choice in choices[..min(choices.size, most_listed)] {
    <span data-thread={choice.thread.name}>{choice.label}</span>
  }
  if choices.size > most_listed { <em>"and {choices.size - most_listed} more"</em> }
}
