// Captions, speech balloons and verdicts. Their layout is plain arithmetic, so a test can check
// that every line in the script fits its panel.
import ../comic/panel { Verdict }
import ./colors { ink, red, white, yellow }
import ./lettering
import ./pen { Pen, star_path }

const line_spacing = 1.5
const margin = 10.0

// Lines of lettering, and the size of the box that's around them.
pub data Block { lines: List<Text>, size: F64, width: F64, height: F64 }

fn Block.new(lines: [Text], size: F64, side_padding: F64) -> Block {
  widest = lines.map(line => lettering.width(line, size)).max() else 0.0
  height = size * (line_spacing * F64(lines.size - 1) + 1.0) + 2.0 * margin
  Block { lines, size, width: widest + 2.0 * side_padding, height }
}

pub fn caption_block(words: Str, panel_width: F64, size: F64 = 10.0) -> Block {
  Block(lettering.balance(words, size, panel_width - 2.0 * margin - 4.0), size, margin + 2.0)
}

pub fn balloon_block(words: Str) -> Block { Block(lettering.balance(words, 11, 296), 11, 18) }

fn Block.line_top(self, index: Int) -> F64 { margin + @size * line_spacing * F64(index) }

pub fn caption(pen: Pen, block: Block) {
  pen.box(0, 0, block.width, block.height, "#ffe98f")
  for i, line in block.lines {
    lettering.write(pen, line, margin + 2.0, block.line_top(i), block.size)
  }
}

// The balloon sits over its speaker as far as the panel's edges allow, and its tail ends at
// `mouth`.
pub fn balloon(pen: Pen, block: Block, top: F64, mouth: (F64, F64), panel_width: F64) {
  left = (mouth.0 - block.width / 2.0).clamp(margin, panel_width - margin - block.width)
  (right, bottom) = (left + block.width, top + block.height)
  round = min(block.height / 2.0, 26.0)
  root = mouth.0.clamp(left + round + 10.0, right - round - 10.0)
  tip = min(max(mouth.1, bottom + 12.0), bottom + 62.0)
  pen.shape(
    "M{left + round} {top} H{right - round} q{round} 0 {round} {round} V{bottom - round}"
      + " q0 {round} {-round} {round} H{root + 8.0} L{mouth.0} {tip} L{root - 8.0} {bottom}"
      + " H{left + round} q{-round} 0 {-round} {-round} V{top + round} q0 {-round} {round} {-round}Z",
    white,
  )
  for i, line in block.lines {
    x = left + (block.width - lettering.width(line, block.size)) / 2.0
    lettering.write(pen, line, x, top + block.line_top(i), block.size)
  }
}

// A label whose right end is at the origin.
pub fn verdict(pen: Pen, given: Verdict) {
  width = lettering.width(given.words, 11) + 22.0
  (paper, color) = match given.luck {
    :lucky => (yellow, ink)
    :harmless => (white, ink)
    :disaster => (red, white)
  }

  pen.box(-width, -13, width, 26, paper)
  lettering.write(pen, given.words, 12.0 - width, -5.5, 11, color: color, weight: 1.9)
  if given.luck == :lucky {
    pen.at(-width - 10.0, -1, () => pen.shape(star_path(5, 9, 19), yellow))
  }
}
