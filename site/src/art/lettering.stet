// The words that are lettered over a picture.
import browser
import ./cast { Person }
import ./colors { cream, gold, ink, snow }
import ./pen { Pen, oval, sans, serif }
import ./scenes/closeups { bust }

// Breaks text into lines that fit, in the pen's current font.
pub fn wrap(pen: Pen, text: Str, room: F64) -> List<Text> {
  var lines = List<Text>()
  for word in text.words() {
    if lines.last() is some(line) and pen.context.measure_text("{line} {word}").width <= room {
      lines[lines.size - 1].add(" {word}")
    } else {
      lines.push(word)
    }
  }

  lines
}

pub fn caption_box(pen: Pen, text: Str) {
  context = pen.context
  context.font = "italic 18px {serif}"
  context.text_align = :left
  context.text_baseline = :middle

  // A caption that needs two lines is split near its middle, so that no word is left by itself.
  whole = context.measure_text(text).width
  lines = wrap(pen, text, if whole <= 450.0 { 450.0 } else { whole / 2.0 + 50.0 })
  widest = lines.map(line => context.measure_text(line).width).max() else 0.0
  pen.box(0, 0, widest + 26.0, 14.0 + 21.0 * F64(lines.size), cream)
  context.fill_style = ink
  for i, line in lines { context.fill_text(line, 13, 19.0 + 21.0 * F64(i)) }
}

// The speaker is shown in a corner, since the scene may be of a boot, a tree or another year.
pub fn speech(pen: Pen, speaker: Person, words: Str) {
  cameo = oval(42, 318, 31, 31)
  pen.fill(cameo, gold)
  pen.within(cameo, () => bust(pen, speaker, :glad, 39, 322, scale: 1.15))
  pen.stroke(cameo, 3, ink)

  pen.context.font = "bold 17px {sans}"
  wide = pen.context.measure_text(words).width
  pen.shape(
    "M104 314 h{wide} a17 17 0 0 1 0 34 h{-wide} q-11 0 -15 -9 L68 333 L88 326 q4 -12 16 -12 Z",
    snow,
  )
  pen.write(words, 104.0 + wide / 2.0, 332, 17)
}
