// A whole strip on one sheet, to save and show to somebody.
import ../comic/panel { Panel }
import ../comic/tier { Tier, meanwhile }
import ./colors
import ./lettering
import ./painter
import ./pen { Pen, box_path }

const margin = 24.0
const gutter = 12.0
const title_height = 84.0
const row_width = 1104.0

// An aside is one line of lettering, with some room above and below.
const aside_size = 14.0
const aside_padding = 6.0

pub const width: F64 = row_width + 2.0 * margin

pub fn height(tiers: [Tier]) -> F64 {
  title_height + tiers.sum(tier => tier_height(tier) + gutter) + margin - gutter
}

// As on the page, a wide panel that's alone fills its row.
fn scale(row: [Panel]) -> F64 {
  if row is [only] and only.is_wide() { row_width / painter.width(only) } else { 1.0 }
}

fn tier_height(tier: Tier) -> F64 {
  match tier {
    :panels(row) => painter.height * scale(row)
    :aside(_) => aside_size + 2.0 * aside_padding
  }
}

// The title is 600 units by 64.
pub fn title(pen: Pen) {
  pen.at(180, 34, turn: -0.015, () => lettering.shout(pen, "Over the Fence to", 26, colors.yellow))
  pen.at(480, 31, turn: -0.05, () => lettering.shout(pen, "Tuesday", 37, colors.red))
}

pub fn paint(pen: Pen, heading: Str, tiers: [Tier]) {
  pen.wash(box_path(0, 0, width, height(tiers)), colors.white)
  pen.at(margin - 4.0, 12, () => title(pen))
  lettering.write(pen, heading, width - margin - lettering.width(heading, 16), 42, 16)
  var y = title_height
  for tier in tiers {
    match tier {
      :panels(row) => paint_row(pen, row, y)
      :aside(words) => letter_aside(pen, "{meanwhile}{words}", y)
    }

    y += tier_height(tier) + gutter
  }
}

fn paint_row(pen: Pen, row: [Panel], top: F64) {
  across = row.sum(panel => painter.width(panel) * scale(row) + gutter) - gutter
  var x = (width - across) / 2.0
  for panel in row {
    pen.at(x, top, scale: scale(row), () => painter.paint(pen, panel, painter.settled))
    x += painter.width(panel) + gutter
  }
}

fn letter_aside(pen: Pen, line: Str, top: F64) {
  left = (width - lettering.width(line, aside_size)) / 2.0
  lettering.write(pen, line, left, top + aside_padding, aside_size)
}
