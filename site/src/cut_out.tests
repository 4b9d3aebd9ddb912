// These tests open a saved picture, and compare it with the strip on the page.
import test_tabs { BrowserTab, TestColor, becomes_true, css }
import ./art/alphabet
import ./art/lettering
import ./rules/games { Throw, june, morning_of }
import ./testing/palette { caption_yellow, ink, pencil, purple, white, yellow }
import ./testing/pixels { panel_at }
import ./testing/player { open_still }
import ./testing/png { Picture }

with test_tabs

// The sheet is measured in the comic's own units, in which a small panel is 360 by 300.
const pixels_a_unit = 1.5

// Where a panel should be on the sheet. `words` are in its transcript, and in no other's.
data Frame { words: Text, left: F64, top: F64, width: F64 = 360.0, height: F64 = 300.0 }

fn save(tab: BrowserTab) -> Picture {
  earlier = tab.downloads().size
  tab.click("Save strip")
  expect becomes_true(10s, () => tab.downloads().size == earlier + 1)
  png.decode(tab.downloads()[earlier].body)
}

fn pixel(units: F64) -> Int { (units * pixels_a_unit).to_int_clamped(0, 9999) }

// The sheet and the page have different numbers of pixels, so they only agree away from any edge.
fn is_flat(sheet: Picture, x: Int, y: Int) -> Bool {
  near = [-3, -2, -1, 0, 1, 2, 3]
  near.all(across => near.all(down => sheet.at(x + across, y + down) == sheet.at(x, y)))
}

// Compares a grid of points, and says where the sheet isn't what the page shows.
fn differences(tab: BrowserTab, sheet: Picture, frame: Frame) -> List<Text> {
  shown = panel_at(tab, ".tier canvas[aria-label*='{frame.words}']")
  scale = shown.width / frame.width
  var found = List<Text>(), colors = Set<TestColor>()
  for cell in 0..180 {
    x = frame.width * (F64(cell % 15) + 0.5) / 15.0
    y = frame.height * (F64(cell / 15) + 0.5) / 12.0
    (column, row) = (pixel(frame.left + x), pixel(frame.top + y))
    if not is_flat(sheet, column, row) { continue }
    colors.add(sheet.at(column, row))
    if sheet.at(column, row) != shown.at(x * scale, y * scale) {
      found.push("{frame.words}: {x}, {y}")
    }
  }

  // Otherwise a panel that's all edges would pass with nothing compared.
  expect colors.size >= 5
  found
}

// The first column of pixels, from `left` on, that has the color at the height of the heading.
fn first_with(sheet: Picture, color: TestColor, left: F64) -> Int? {
  for x in pixel(left)..sheet.width {
    if any y in pixel(42)..pixel(58) { sheet.at(x, y) == color } { return x }
  }

  none
}

// The heading ends at the right margin, so its length says where its ink starts.
fn has_heading(sheet: Picture, heading: Str) -> Bool {
  start = first_with(sheet, ink, 700) else return false
  (start - pixel(1128.0 - lettering.width(heading, 16))).abs() <= 3
}

test "a saved strip has its title, its date, and each panel as it is on the page" {
  set_time_limit(120s)
  tab = open_still(morning_of(13, [
    june(2, :gnome, :pond), june(5, :diary, :lawn), june(12, :clock, :patio),
  ]))
  tab.click("Saturday 12 June")
  sheet = save(tab)
  expect (sheet.width, sheet.height) == (pixel(1152), pixel(758))
  for frame in [
    Frame { words: "diary arrives", left: 24, top: 84, width: 732 },
    Frame { words: "Grounded 2 days", left: 768, top: 84 },
    Frame { words: "Accordion lesson", left: 24, top: 434 },
    Frame { words: "Pip throws", left: 396, top: 434 },
    Frame { words: "long afternoon", left: 768, top: 434 },
  ] {
    expect differences(tab, sheet, frame) == []
  }

  expect reads(
    sheet,
    bands(sheet)[1],
    "Meanwhile: Gran needs the hat to outdo Mrs Pratt. It's just where it should be.",
  )
  expect first_with(sheet, yellow, 0) is some(title) and title < pixel(50)
  expect has_heading(sheet, "Saturday 12 June") and not has_heading(sheet, "Sunday 13 June")
  expect sheet.at(0, 0) == white and sheet.at(sheet.width - 1, sheet.height - 1) == white
}

test "a saved wedding has its big picture across the sheet, with everything landed" {
  set_time_limit(120s)
  tab = open_still(morning_of(29, [
    june(22, :goose, :patio), june(22, :rocket, :pond), june(23, :veil, :pond),
  ]))
  sheet = save(tab)
  expect (sheet.width, sheet.height) == (pixel(1152), pixel(1184.5))
  for frame in [
    Frame { words: "Everyone has come", left: 24, top: 84, width: 1104, height: 452.5 },
    Frame { words: "The wedding buffet", left: 210, top: 548.5 },
    Frame { words: "The wedding photo", left: 582, top: 548.5 },
    Frame { words: "best friend is Mr Sneed", left: 210, top: 860.5 },
    Frame { words: "worst enemy is Mum", left: 582, top: 860.5 },
  ] {
    expect differences(tab, sheet, frame) == []
  }
}

test "a saved strip has the favour's row, above the scrape" {
  set_time_limit(120s)
  tab = open_still(games.band_brought_over())
  tab.click("Own up (grounded 1 day)")
  sheet = save(tab)
  expect (sheet.width, sheet.height) == (pixel(1152), pixel(758))
  for frame in [
    Frame { words: "Rory is sighing into the diary. Pip: You owe me one", left: 24, top: 122 },
    Frame { words: "a tour", left: 396, top: 122 },
    Frame { words: "cup final", left: 24, top: 434 },
  ] {
    expect differences(tab, sheet, frame) == []
  }

  // These are the two diaries' covers, and the caption's corner.
  for middle in [204.0, 576.0] { expect sheet.at(pixel(middle + 2.0), pixel(360)) == purple }

  expect sheet.at(pixel(30), pixel(146)) == caption_yellow

  // The new plan has a pencil frame, and bare paper where its lawn would be.
  expect sheet.at(pixel(769), pixel(300)) == pencil
  expect sheet.at(pixel(790), pixel(410)) == white
}

// A run of the sheet's rows of pixels that have something on them.
data Band { top: Int, bottom: Int }

// The bands below the title, from top to bottom.
fn bands(sheet: Picture) -> List<Band> {
  var found = List<Band>()
  for y in pixel(76)..sheet.height {
    if every x in 0..sheet.width { sheet.at(x, y) == white } { continue }
    if found.last()?.bottom == y {
      found[found.size - 1].bottom += 1
    } else {
      found.push(Band { top: y, bottom: y + 1 })
    }
  }

  found
}

// Whether the line is lettered in the middle of the band, with capitals 14 units tall. A caption's
// are 10. This looks for ink where each letter's first stroke begins.
fn reads(sheet: Picture, band: Band, line: Str) -> Bool {
  var left = (1152.0 - lettering.width(line, 14)) / 2.0
  top = F64(band.top) / pixels_a_unit + 1.6
  for letter in line.upper_ascii().chars {
    glyph = alphabet.glyph(letter) else return false
    if glyph.strokes.split(' ').list() is [across, down, ..] {
      x = pixel(left + 1.4 * (across[1..].to_float() else panic("a stroke begins with a move")))
      y = pixel(top + 1.4 * (down.to_float() else panic("a stroke begins with a move")))
      if not [-1, 0, 1].any(i => [-1, 0, 1].any(j => sheet.at(x + i, y + j) == ink)) {
        return false
      }
    }

    left += 1.4 * (glyph.width + 2.3)
  }

  true
}

test "the saved strip of 3 June has Dad's need of the phone, above the scrape" {
  set_time_limit(120s)
  tab = open_still(morning_of(3))
  tab.click("Own up (grounded 1 day)")
  sheet = save(tab)
  expect bands(sheet).size == 2
  (line, scrape) = (bands(sheet)[0], bands(sheet)[1])
  expect reads(
    sheet,
    line,
    "Meanwhile: Dad needs the phone to ring in sick. It's just where it should be.",
  )
  expect not reads(
    sheet,
    line,
    "Meanwhile: Dad needs the phone to ring in sick. It's not where it should be.",
  )
  top = F64(scrape.top) / pixels_a_unit
  expect differences(tab, sheet, Frame { words: "living in the teapot", left: 24, top }) == []
}

// The rows are found on the page, where a row of panels has no text.
test "a saved strip has each row of its page, in the page's order" {
  set_time_limit(5m)
  days: List<(Int, List<Throw>)> = [
    (18, [june(2, :ball, :pond), june(11, :goose, :lawn), june(14, :ball, :pond)]),
    (29, [june(22, :goose, :pond), june(25, :ring_box, :pond)]),
  ]
  for (day, throws) in days {
    tab = open_still(morning_of(day, throws))
    tab.click("Own up (grounded 1 day)")
    rows = tab.texts(css(".tier, .aside"))
    sheet = save(tab)
    found = bands(sheet)
    expect found.size == rows.size and rows.size >= 3
    for i, words in rows {
      is_panels = found[i].bottom - found[i].top >= pixel(300)
      expect if words.is_empty() { is_panels } else { reads(sheet, found[i], words) }
    }

    expect found[found.size - 1].bottom < sheet.height
    tab.close()
  }
}
