import ./rules/clock
import ./rules/story { Story }
import ./stage { Stage }

var story = Story()
var rung = 0

view Page() {
  <main class="flow narrow">
    <h1>"The Gap Between Panels"</h1>
    <Stage story={@story}/>
    <p class="age">{clock.exactly(@story.age())}</p>
    <input type="range" aria-label="Gap" min="0" max={clock.gaps.size - 1} value={edit @rung}/>
    <button disabled={@story.panels_left() == 0} on.click={_ = @story.jump(clock.gaps[@rung])}>
      "Let {clock.gap_name(clock.gaps[@rung])} pass"
    </button>
  </main>
}
