// The page while a strip is being made.
import ./choice_picker { ChoicePicker }
import ./coming_up { ComingUp }
import ./desk
import ./gap_picker { GapPicker }
import ./meanwhile { Meanwhile }
import ./stage { Stage }
import ./strip { StripSoFar }

pub view Workbench() {
  <main>
    <div class="desk">
      <Stage/>
      <Meanwhile story={desk.story}/>
      <div class="controls">
        if desk.story.panels.size == 1 { <Welcome/> } else { <ChoicePicker/> }
        if desk.story.panels_left() > 0 {
          <ComingUp/>
          <GapPicker/>
        } else {
          <LastPanel/>
        }
      </div>
    </div>
    if desk.story.panels.size > 1 {
      <StripSoFar story={desk.story}>
        <button class="small" on.click={await desk.start_again()}>"Start over"</button>
      </StripSoFar>
    }
  </main>
}

view Welcome() {
  <section class="note">
    <h2>"You have twelve more panels."</h2>
    <p>
      "Pick how much time passes before each one, from a blink to twenty years, and make one small "
      "choice where you arrive. Whatever you jump past happens without you."
    </p>
  </section>
}

view LastPanel() {
  <section class="note">
    <h2>"That was your last panel."</h2>
    <p>"Make its choice, if you like, and then read the whole thing through."</p>
    <button class="primary" on.click={desk.finish()}>"Finish the strip"</button>
  </section>
}
