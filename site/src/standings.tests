// The nine faces on the page.
import test_tabs { BrowserTab, css }
import ./rules/games { Throw, june, morning_of, whole_month }
import ./testing/palette { open_mouth, peach, white }
import ./testing/pixels { Canvas, canvas }
import ./testing/player { counts, open, throw }

with test_tabs

const three_throws: List<Throw> = [
  june(1, :phone, :patio), june(2, :gnome, :roses), june(3, :frog, :lawn),
]

fn face(place: Int) -> Text { ".standings li:nth-child({place}) canvas" }

// A face's canvas is 90 units across, and this measures from the middle of the head.
fn head(tab: BrowserTab, place: Int) -> Canvas { canvas(tab, face(place), 90).around(45, 52) }

// A pleased mouth shows its teeth, and a cross one is wide open.
fn mouth(tab: BrowserTab, place: Int) -> Text {
  color = head(tab, place).at(6, 17)
  if color == white { return "Pleased" }
  if color == open_mouth { "Cross" } else { "Calm" }
}

test "the nine faces are in order, and all start at 0" {
  tab = open(morning_of(7, three_throws))
  expect tab.texts(css(".standings b"))
    == ["Mum", "Dad", "Gran", "Rory", "Aunt Bea", "Clive", "Mr Sneed", "The vicar", "Biscuit"]
  expect counts(tab) == [0, 0, 0, 0, 0, 0, 0, 0, 0]
}

test "each face follows its count, as the landings come" {
  tab = open(morning_of(7, three_throws))
  for _ in 7..10 {
    tab.click("Own up (grounded 1 day)")
    tab.click("Next strip")
  }

  expect counts(tab) == [-1, 1, 0, 1, 0, 0, 0, 0, 0]
  for i, feeling in ["Cross", "Pleased", "Calm", "Pleased", "Calm", "Calm", "Calm", "Calm"] {
    expect tab.attribute(css(face(i + 1)), "aria-label") == feeling
    expect mouth(tab, i + 1) == feeling
  }
}

fn is_bald(tab: BrowserTab) -> Bool { head(tab, 7).at(0, -22) == peach }

test "Mr Sneed's face is bald from when his wig is thrown until it lands" {
  tab = open(morning_of(15, three_throws))
  expect not is_bald(tab)
  throw(tab, :wig, :pond)
  for _ in 15..22 {
    expect is_bald(tab)
    if not tab.is_visible("Next strip") { tab.click("Own up (grounded 1 day)") }
    tab.click("Next strip")
  }

  expect tab.texts(css("#date")) == ["Tuesday 22 June"] and not is_bald(tab)
}

test "all nine can be read on a phone" {
  tab = open(morning_of(10, three_throws))
  tab.resize(390, 800)
  parts = tab.bounding_boxes(css(".standings li > *"))
  expect parts.size == 27 and not tab.overflows_horizontally(css("html"))
  for i, one in parts {
    expect 0.0 <= one.x and one.x + one.width <= 390.0 and one.height >= 16.0
    for other in parts[..i] {
      expect other.x + other.width <= one.x or other.y + other.height <= one.y + 0.5
    }
  }
}

test "a landing at the wedding counts once, and the last strip counts the week after" {
  throws: List<Throw> = [
    june(22, :goose, :patio), june(22, :ball, :roses), june(29, :bouquet, :patio),
  ]
  expect counts(open(whole_month(throws))) == [-1, 1, 1, 0, 0, 0, 0, 0, 0]
}
