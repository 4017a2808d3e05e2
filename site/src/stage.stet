// The large canvas, which shows the panel that the reader has arrived in.
import browser
import ./art/panel { draw_panel }
import ./art/pen { Pen }
import ./rules/story { Story }
import ./words/captions { panel_caption }

// A canvas has this many pixels for each unit of a picture, to look sharp on any screen.
const sharpness = 3

pub view Stage(story: Story) {
  task paint {
    restart on story

    await next_draw()
    canvas = document.element("canvas#stage")
    context = canvas.get_context("2d") else return
    context.reset()
    context.scale(sharpness, sharpness)
    draw_panel(Pen(context), story, story.panels.size - 1)
  }

  <canvas
    id="stage"
    width={480 * sharpness}
    height={360 * sharpness}
    role="img"
    aria-label={panel_caption(story, story.panels.size - 1)}
  ></canvas>
}
