// This is stretched unseen over the ruler's lanes, so they can be dragged along or moved with keys.
// The browser's slider hears only the keys. It would move at a finger's first touch, before anyone
// can tell whether that finger is about to scroll the page.
import browser
import ./desk
import ./rules/clock { gap_name, gaps }

// A mouse holds the ruler at once, and a finger or a pen only once it has gone sideways.
type Grip = loose | resting(id: Int, x: F64, y: F64) | holding(id: Int) | let_go

// Browsers let a finger wander from 8 to 16 pixels before they decide whether to scroll. So it has
// to go past the most while it's down, and only past the least if it lifts with no scroll.
const least_wander = 8.0
const most_wander = 16.0

pub view GapSlider() {
  var grip = Grip.loose
  var input: HTMLInputElement? = none

  fn pick(event: PointerEvent) {
    desk.set_rung((event.x / event.width * F64(gaps.size)).to_int_clamped(0, gaps.size - 1))
  }

  fn press(event: PointerEvent) {
    if event.touch or event.pen {
      @grip = :resting(event.id, event.client_x, event.client_y)
    } else {
      @grip = :holding(event.id)
      pick(event)
    }
  }

  fn follow(event: PointerEvent, wander: F64) {
    if @grip is :resting(id, x, y) and id == event.id {
      (across, down) = ((event.client_x - x).abs(), (event.client_y - y).abs())
      if across > max(down, wander) { @grip = :holding(id) }
    }

    if @grip == :holding(event.id) { pick(event) }
  }

  // A tap picks by its click, which a touch that only stops the page from coasting doesn't have.
  // The focus that a press brings is passed on, so the keys work after it.
  <div
    class="slider"
    tabindex="-1"
    on.pointerdown={if event.button == 0 { press(event) }}
    on.pointermove={follow(event, most_wander)}
    on.pointerup={follow(event, least_wander)}
    on.lostpointercapture={@grip = if @grip is :holding(_) { :let_go } else { :loose }}
    on.click={if event.target_is_self and @grip == :loose { pick(event) }}
    on.focus={@input?.focus(prevent_scroll: true)}
  >
    <input
      type="range"
      aria-label="Gap"
      aria-valuetext={gap_name(desk.gap)}
      min="0"
      max={gaps.size - 1}
      value={desk.rung}
      on.mount={@input = element}
      on.input={desk.set_rung(value)}
      on.keydown.enter={if not event.repeat { desk.jump() }}
    />
  </div>
}
