// The large panel that the reader has arrived in. On the way there, the last panel and the gutter
// after it slide past, and a longer gap is a wider gutter.
import ./desk
import ./picture { Picture }
import ./rules/clock { blink, gap_name, share_of_ruler }
import ./words/captions { transcript }

pub view Stage() {
  latest = desk.story.panels.size - 1
  is_sliding = desk.jump.running and latest > 0
  gap = max(desk.story.latest().gap, blink)

  <div
    id="stage"
    tabindex="-1"
    class.sliding={is_sliding}
    style.--share={if is_sliding { share_of_ruler(gap) }}
    style.--slide-time="{desk.slide_time(gap).ms()}ms"
  >
    if is_sliding {
      <div class="behind" aria-hidden="true">
        <Picture story={desk.story} index={latest - 1} sharpness={1.5}/>
        <div class="gutter">{gap_name(gap)}</div>
      </div>
    }
    <Picture story={desk.story} index={latest} sharpness={3.0}/>
    <div id="stage-view"></div>
  </div>
  <p class="sr-only" role="status">{transcript(desk.story, latest)}</p>
}
