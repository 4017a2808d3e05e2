// One finished panel: its picture, its lettering and its border.
import ../rules/choices { Choice }
import ../rules/clock { roughly, year }
import ../rules/story { Panel, Story }
import ../rules/world { World }
import ../words/balloons { balloon }
import ../words/captions { panel_caption }
import ./cast { Person, arvid, child, liv, tove, villager }
import ./colors { blue, ink, snow }
import ./figures { place }
import ./lettering { caption_box, speech }
import ./pen { Pen, height, rectangle, serif, width }
import ./staging { draw_change }
import ./valley { valley }

const border = rectangle(0, 0, width, height)

pub fn draw_panel(pen: Pen, story: Story, index: Int) {
  panel = story.panels[index]
  pen.within(border, () => {
    moment = story.moment_shown(index)
    if panel.is_late() {
      snapshot(pen, panel, moment)
    } else {
      draw_change(pen, panel.shown, moment)
    }

    caption_box(pen, panel_caption(story, index))
    if panel.choice is some(choice) { speech(pen, speaker(choice, panel.world), balloon(choice)) }
    pen.stroke(border, 7, ink)
  })
}

// A reader who comes too late gets only a photograph, laid over the valley as it is now.
fn snapshot(pen: Pen, panel: Panel, moment: World) {
  now = panel.world
  valley(pen, now)
  if now.past.is_alive() and now.past.saw(:thaw) { onlookers(pen, now) }
  pen.at(166, 180, turn: F64(panel.shown.weight() % 7) - 4.0, () => {
    pen.faintly(0.3, () => pen.fill(rectangle(-141, -113, 294, 246), ink))
    pen.box(-147, -119, 294, 246, snow)
    pen.at(-138, -110, scale: 0.575, () => {
      pen.within(border, () => draw_change(pen, panel.shown, moment))
      pen.line(border)
    })

    pen.write("{roughly(panel.lateness())} ago", 0, 112, 17, color: blue, family: serif)
  })
}

fn onlookers(pen: Pen, world: World) {
  if world.past.is_with_liv() and not world.past.saw(:liv_dies) {
    place(pen, liv(world), 452, 342, mood: :glad, scale: 0.66, flip: true)
  }

  place(pen, arvid(world), 424, 344, scale: 0.7, flip: true)
}

// Arvid makes the choices while he lives, and after that they fall to whoever is there.
fn speaker(choice: Choice, world: World) -> Person {
  if world.past.is_alive() { return arvid(world) }
  if world.now < 90 * year { return tove(world) }
  if choice is :leave_coffee | :tell_story | :save_plank { villager(3) } else { child() }
}
