// Measuring, wrapping and writing words. A `size` is the height of a capital.
import ./alphabet { Glyph }
import ./colors { ink }
import ./pen { Pen }

const letter_gap = 2.3

fn glyphs(text: Str) -> List<Glyph> {
  var found = List<Glyph>()
  for letter in text.upper_ascii().chars {
    found.push(alphabet.glyph(letter) else panic("the alphabet lacks a letter"))
  }

  found
}

pub fn width(text: Str, size: F64) -> F64 {
  (glyphs(text).sum(glyph => glyph.width + letter_gap) - letter_gap) * size / 10.0
}

// Fills each line as far as it will go. A word that's too wide gets a line to itself.
pub fn wrap(text: Str, size: F64, limit: F64) -> List<Text> {
  var lines = List<Text>()
  for word in text.split(' ') {
    if lines.last() is some(line) and width("{line} {word}", size) <= limit {
      lines[lines.size - 1].add(" {word}")
    } else {
      lines.push(word)
    }
  }

  lines
}

// Wraps to as few lines as `wrap` does, but evens out their lengths, as suits a balloon.
pub fn balance(text: Str, size: F64, limit: F64) -> List<Text> {
  line_count = wrap(text, size, limit).size
  var narrower = width(text, size) / F64(line_count)
  while narrower < limit and wrap(text, size, narrower).size > line_count { narrower += 10.0 }
  wrap(text, size, min(narrower, limit))
}

// The script marks stress with capitals. Since all the lettering is capitals, that becomes bold.
fn is_stressed(word: Str) -> Bool { word.bytes.count(byte => byte is 'A'..='Z') >= 2 }

// Writes a line whose top left corner is at (x, y).
pub fn write(pen: Pen, text: Str, x: F64, y: F64, size: F64, color: Str = ink, weight: F64 = 1.35) {
  pen.at(x, y, scale: size / 10.0, () => {
    var left = 0.0
    for word in text.split(' ') {
      thickness = if is_stressed(word) { weight + 0.8 } else { weight }
      for glyph in glyphs("{word} ") {
        pen.at(
          left,
          0.3 * left.sin(),
          () => pen.line(glyph.strokes, color: color, width: thickness),
        )
        left += glyph.width + letter_gap
      }
    }
  })
}

// Writes fat outlined letters, centered on the origin, for a title or a noise.
pub fn shout(pen: Pen, text: Str, size: F64, color: Str) {
  (x, y, drop) = (-width(text, size) / 2.0, -size / 2.0, size / 14.0)
  write(pen, text, x + drop, y + drop, size, weight: 3.6)
  write(pen, text, x, y, size, weight: 3.6)
  write(pen, text, x, y, size, color: color, weight: 2.0)
}

expect wrap("it is still warm", 10.0, 100.0) == ["it is still", "warm"]
expect balance("a a a a a a", 10.0, 70.0) == ["a a a", "a a a"]
expect wrap("accordion", 10.0, 5.0) == ["accordion"]
expect is_stressed("PIP!") and not is_stressed("I'm")
