import test_tabs { BrowserTab, TestColor, becomes_true, css, open_tab }
import ./bitmap { Bitmap, read_png }
import ./rules/clock { day, gaps, year }

with test_tabs

test "a finished strip can be saved as a PNG" {
  tab = open_tab("/?strip={"100.".repeat(12)}end")
  tab.click("Save as a picture")
  expect becomes_true(30s, () => tab.downloads().size == 1)
  file = tab.downloads()[0]
  expect file.name == "About One Second.png" and file.body[1..].starts_with("PNG")

  // With gutters of 44, each panel is 608 wide and 456 high.
  expect file.body.be32(16) == 2000 and file.body.be32(20) == 5 * 456 + 6 * 44
}

const paper = TestColor { r: 255, g: 250, b: 240, a: 255 }
const red = TestColor { r: 217, g: 72, b: 47, a: 255 }
const ink = TestColor { r: 34, g: 38, b: 59, a: 255 }

data Span { start: Int, size: Int }
data Cell { across: Span, down: Span }

// The stretches of a line of pixels that aren't bare paper.
fn inked(line: [TestColor]) -> List<Span> {
  var spans = List<Span>()
  for at, color in line {
    if color == paper { continue }
    if at == 0 or line[at - 1] == paper { spans.push(Span { start: at, size: 0 }) }
    spans[spans.size - 1].size += 1
  }

  spans
}

// Finds the cells in reading order, by looking just inside their right and bottom borders.
fn cells_of(poster: Bitmap) -> List<Cell> {
  rows = inked(List.filled_by(poster.height, y => poster.color(poster.width - 46, y)))
  rows.flat_map(down => {
    line = List.filled_by(poster.width, x => poster.color(x, down.start + down.size - 3))
    inked(line).map(across => Cell { across, down })
  })
}

// The color at a point of a cell, given in shares of its size. It's none near an edge between two
// colors, where pictures of two sizes needn't agree.
fn flat_color(poster: Bitmap, cell: Cell, x: F64, y: F64) -> TestColor? {
  left = cell.across.start + (x * F64(cell.across.size)).to_int_clamped()
  top = cell.down.start + (y * F64(cell.down.size)).to_int_clamped()
  color = poster.color(left, top)
  for near_y in top - 4..=top + 4 {
    for near_x in left - 4..=left + 4 {
      if poster.color(near_x, near_y) != color { return none }
    }
  }

  color
}

fn expect_same_picture(poster: Bitmap, cell: Cell, tab: BrowserTab, canvas: Str) {
  box = tab.bounding_box(canvas)
  var compared = 0
  for column in 1..10 {
    for row in 1..8 {
      (x, y) = (F64(column) / 10.0, F64(row) / 8.0)
      color = flat_color(poster, cell, x, y) else continue
      expect tab.color_at(canvas, x * box.width, y * box.height) == color
      compared += 1
    }
  }

  expect compared >= 10
}

test "the saved picture has the title, each panel as it is on the page, and the end" {
  set_time_limit(3m)

  // The gaps climb from a blink to twenty years.
  moves = List.filled_by(12, i => "{gaps[(gaps.size - 1) * i / 11]}")
  tab = open_tab("/?strip={moves.join(".")}-hum.end")
  tab.click("Save as a picture")
  expect becomes_true(30s, () => tab.downloads().size == 1)
  poster = read_png(tab.downloads()[0].body)
  cells = cells_of(poster)
  expect cells.size == 15
  expect flat_color(poster, cells[0], 0.5, 0.1) == red
  expect flat_color(poster, cells[14], 0.5, 0.1) == ink
  for place in 1..=13 {
    canvas = css(".finished li:nth-child({place + 1}) canvas")
    expect_same_picture(poster, cells[place], tab, canvas)
  }

  // A gutter is on its panel's left, and the first panel has only a margin.
  var gutter = 0
  for place in 2..=13 {
    neighbor = cells[place - 1].across
    edge = if place % 3 == 0 { 0 } else { neighbor.start + neighbor.size }
    expect cells[place].across.start - edge > gutter
    gutter = cells[place].across.start - edge
  }
}

// How far down its gutter the lettering between two cells runs.
fn lettering_length(poster: Bitmap, left: Cell, right: Cell) -> Int {
  var rows = List<Int>()
  for y in right.down.start..right.down.start + right.down.size {
    for x in left.across.start + left.across.size + 4..right.across.start - 4 {
      if poster.color(x, y) != paper { rows.push(y) }
    }
  }

  (rows.max() else panic("the gutter is bare")) - (rows.min() else 0)
}

test "the saved picture rounds an uneven gap as the page does" {
  set_time_limit(3m)

  // Spelled out, the first of the long gaps would take several times the room of the second.
  moves = "{3 * year + 130 * day - 3500}.100.{3 * year + day}.{3 * year}"
  tab = open_tab("/?strip={moves}.{"100.".repeat(8)}end")
  tab.click("Save as a picture")
  expect becomes_true(30s, () => tab.downloads().size == 1)
  poster = read_png(tab.downloads()[0].body)
  cells = cells_of(poster)
  lengths = [2, 4, 5].map(place => lettering_length(poster, cells[place - 1], cells[place]))

  // They say "about 3 years" twice, and then "3 years".
  expect (lengths[0] - lengths[1]).abs() <= 2
  expect 3 * lengths[2] < 2 * lengths[0] < 5 * lengths[2]
}
