// A panel on a canvas of its own.
import browser
import ./art/panel { draw_panel }
import ./art/pen { Pen, height, width }
import ./rules/story { Story }
import ./words/captions { transcript }

// `sharpness` is how many pixels the canvas has for each unit of the picture.
pub view Picture(story: Story, index: Int, sharpness: F64) {
  var canvas: HTMLCanvasElement? = none
  live panel = story.panels.get(index)

  // When the browser resets its graphics, it gives the canvas back blank.
  var resets = 0

  task paint {
    run while @canvas is not none and @panel is not none
    restart on @panel, @resets

    context = @canvas?.get_context("2d") else return
    context.reset()
    context.scale(sharpness, sharpness)
    draw_panel(Pen(context), story, index)
  }

  <canvas
    class="picture"
    width={width * sharpness}
    height={height * sharpness}
    role="img"
    aria-label={transcript(story, index)}
    on.mount={
      @canvas = element
      element.on_contextrestored(_ => @resets += 1)
    }
  ></canvas>
}
