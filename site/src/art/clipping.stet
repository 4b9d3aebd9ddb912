// A whole strip on one sheet, to save and show to somebody.
import ../comic/panel { Panel }
import ./colors
import ./lettering
import ./painter
import ./pen { Pen, box_path }

const margin = 24.0
const gutter = 12.0
const title_height = 84.0
const row_width = 1104.0

pub const width: F64 = row_width + 2.0 * margin

pub fn height(rows: [List<Panel>]) -> F64 {
  title_height + rows.sum(row => row_height(row)) + margin - gutter
}

// As on the page, a wide panel that's alone fills its row.
fn scale(row: [Panel]) -> F64 {
  if row is [only] and only.is_wide() { row_width / painter.width(only) } else { 1.0 }
}

fn row_height(row: [Panel]) -> F64 { painter.height * scale(row) + gutter }

// The title is 600 units by 64.
pub fn title(pen: Pen) {
  pen.at(180, 34, turn: -0.015, () => lettering.shout(pen, "Over the Fence to", 26, colors.yellow))
  pen.at(480, 31, turn: -0.05, () => lettering.shout(pen, "Tuesday", 37, colors.red))
}

pub fn paint(pen: Pen, heading: Str, rows: [List<Panel>]) {
  pen.wash(box_path(0, 0, width, height(rows)), colors.white)
  pen.at(margin - 4.0, 12, () => title(pen))
  lettering.write(pen, heading, width - margin - lettering.width(heading, 16), 42, 16)
  var y = title_height
  for row in rows {
    across = row.sum(panel => painter.width(panel) * scale(row) + gutter) - gutter
    var x = (width - across) / 2.0
    for panel in row {
      pen.at(x, y, scale: scale(row), () => painter.paint(pen, panel, painter.settled))
      x += painter.width(panel) + gutter
    }

    y += row_height(row)
  }
}
