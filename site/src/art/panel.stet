// One finished panel: its picture, its lettering and its border.
import browser
import ../rules/story { Panel, Story }
import ../words/captions
import ./colors { cream, ink }
import ./pen { Pen, height, rectangle, serif, width }
import ./staging { draw_change }

pub fn draw_panel(pen: Pen, story: Story, index: Int) {
  border = rectangle(0, 0, width, height)
  pen.within(border, () => {
    draw_change(pen, story.panels[index].shown, story.panels[index].world)
    caption_box(pen, captions.panel_caption(story, index))
    pen.stroke(border, 7, ink)
  })
}

// Breaks text into lines that fit, in the pen's current font.
pub fn wrap(pen: Pen, text: Str, room: F64) -> List<Text> {
  var lines = List<Text>()
  for word in text.words() {
    if lines.last() is some(line) and pen.context.measure_text("{line} {word}").width <= room {
      lines[lines.size - 1].add(" {word}")
    } else {
      lines.push(word)
    }
  }

  lines
}

fn caption_box(pen: Pen, text: Str) {
  context = pen.context
  context.font = "italic 18px {serif}"
  context.text_align = :left
  context.text_baseline = :middle

  // A caption that needs two lines is split near its middle, so that no word is left by itself.
  whole = context.measure_text(text).width
  lines = wrap(pen, text, if whole <= 450.0 { 450.0 } else { whole / 2.0 + 44.0 })
  widest = lines.map(line => context.measure_text(line).width).max() else 0.0
  pen.box(0, 0, widest + 26.0, 14.0 + 21.0 * F64(lines.size), cream)
  context.fill_style = ink
  for i, line in lines { context.fill_text(line, 13, 19.0 + 21.0 * F64(i)) }
}
