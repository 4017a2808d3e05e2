// A finished strip as one picture, laid out as it is on a wide screen.
import browser
import ../rules/clock { exactly, gap_name, share_of_ruler }
import ../rules/story { Story }
import ../words/ending
import ./colors { cream, ink, red, snow }
import ./lettering { wrap }
import ./panel { draw_panel }
import ./pen { Pen, height, rectangle, sans, serif, width }

const poster_width = 2000.0
const margin = 44.0

// The title card and the end card make the thirteen panels up to five rows of three.
const rows = 5
const columns = 3
const last_cell = rows * columns - 1

// A cell's gutter is on its left. Cell 0 is the title, so a panel's cell is its index plus one.
fn gutter_width(story: Story, cell: Int) -> F64 {
  if cell <= 1 or cell == last_cell {
    margin
  } else {
    margin + 110.0 * share_of_ruler(story.panels[cell - 1].gap)
  }
}

// How much a row's panels have to be scaled for it to reach both margins.
fn row_scale(story: Story, row: Int) -> F64 {
  var room = poster_width - margin
  for column in 0..columns { room -= gutter_width(story, row * columns + column) }
  room / (columns * width)
}

pub fn draw_poster(canvas: HTMLCanvasElement, story: Story) {
  require story.is_finished

  var poster_height = margin
  for row in 0..rows { poster_height += height * row_scale(story, row) + margin }
  canvas.width = poster_width
  canvas.height = poster_height
  pen = Pen(canvas.get_context("2d") else panic("a new canvas has no context"))
  pen.fill(rectangle(0, 0, poster_width, poster_height), snow)
  var y = margin
  for row in 0..rows {
    draw_row(pen, story, row, y)
    y += height * row_scale(story, row) + margin
  }
}

fn draw_row(pen: Pen, story: Story, row: Int, y: F64) {
  scale = row_scale(story, row)
  var x = 0.0
  for cell in row * columns..(row + 1) * columns {
    gutter = gutter_width(story, cell)
    if 1 < cell < last_cell {
      words = gap_name(story.panels[cell - 1].gap)
      pen.at(
        x + gutter / 2.0,
        y + height * scale / 2.0,
        turn: 90,
        () => pen.write(words, 0, 0, 17.0 + gutter / 7.0, color: red, family: serif),
      )
    }

    pen.at(x + gutter, y, scale: scale, () => match cell {
      0 => title_card(pen, story)
      _ if cell == last_cell => end_card(pen, story)
      else => draw_panel(pen, story, cell - 1)
    })

    x += gutter + width * scale
  }
}

fn title_card(pen: Pen, story: Story) {
  pen.wash(red)
  var y = paragraph(pen, "The Gap Between Panels", 92, "italic", 22, serif, snow)
  y = paragraph(pen, ending.title(story).upper_ascii(), y + 26.0, "900", 48, sans, snow)
  _ = paragraph(pen, exactly(story.age()), y - 14.0, "italic", 22, serif, snow)
}

fn end_card(pen: Pen, story: Story) {
  pen.wash(ink)
  var y = paragraph(pen, "The End", 76, "italic bold", 38, serif, cream)
  for line in ending.epilogue(story) {
    y = paragraph(pen, line, y, "normal", 22, serif, snow) + 12.0
  }
}

// Writes from `top` downward, and returns where the next paragraph can start.
fn paragraph(pen: Pen, text: Str, top: F64, style: Str, size: F64, family: Str, color: Str) -> F64 {
  context = pen.context
  context.font = "{style} {size}px {family}"
  context.text_align = :left
  context.text_baseline = :middle
  context.fill_style = color
  var y = top
  for line in wrap(pen, text, width - 64.0) {
    context.fill_text(line, 32, y)
    y += 1.2 * size
  }

  y
}
