// These tests read the canvases back, a pixel at a time.
import test_tabs { BrowserTab, TestColor, css, wait }
import ./rules/games { june, morning_of, three_on_the_lawn, whole_month }
import ./story/things { Spot }
import ./testing/palette {
  blue, brown, floorboards, open_mouth, orange, peach, purple, red, tan, white, yellow,
}
import ./testing/pixels { big_picture, panel, panel_at }
import ./testing/player { Screen, open, open_still, throw }
import ./testing/sights { spots_with_diary }

with test_tabs

test "a thing is drawn falling, and then on the spot that it was aimed at" {
  set_time_limit(120s)
  for spot in Spot.all {
    tab = open(morning_of(12, [june(5, :diary, spot)]))
    expect spots_with_diary(big_picture(tab)).is_empty()
    wait(1200ms)
    expect spots_with_diary(big_picture(tab)) == [spot]
    tab.close()
  }
}

// This looks right of the middle, where the close-up's thing is, and so misses Gran and the mat.
test "the close-up moves in on the thing, whichever spot it's on" {
  set_time_limit(120s)
  for spot in Spot.all {
    tab = open_still(morning_of(12, [june(5, :diary, spot)]))
    close_up = panel_at(tab, ".tier canvas:not(.broad)")
    expect any row in 0..8 {
      close_up.across(190, 176.0 + 8.0 * F64(row), 11, step: 8).has(purple)
    }

    tab.close()
  }
}

test "with reduced motion, a thing has landed from the start" {
  tab = open_still(morning_of(12, [june(5, :diary, :patio)]))
  expect spots_with_diary(big_picture(tab)) == [:patio]
}

test "the busiest pages fit a phone" {
  set_time_limit(120s)
  for day in [22, 29, 30] {
    tab = open(morning_of(day, [june(15, :wig, :lawn), june(21, :report_card, :pond)]))
    tab.resize(360, 740)
    expect not tab.overflows_horizontally(css("html"))
    tab.close()
  }
}

// The point is on the floor, under the table.
test "a scrape is drawn down to its floor in a window that's 956 pixels wide" {
  tab = open_still(morning_of(9), screen: Screen { width: 956, height: 900 })
  expect panel_at(tab, ".chooser > .panel").at(180, 286) == floorboards
}

// Whether a canvas has as many pixels each way as its place on the screen, but for rounding.
fn fits_its_box(tab: BrowserTab, selector: Str, pixel_ratio: F64) -> Bool {
  box = tab.bounding_box(css(selector))

  // A canvas is 300 by 150 until it's told otherwise.
  across = tab.attribute(css(selector), "width")?.to_float() else 300.0
  down = tab.attribute(css(selector), "height")?.to_float() else 150.0
  (across / pixel_ratio - box.width).abs() < 2.0 and (down / pixel_ratio - box.height).abs() < 2.0
}

// On a phone, each pixel of the window is one of the panels'. Turning the page makes new canvases.
test "a panel of either shape fits its box, on any phone and on common screens" {
  set_time_limit(5m)
  tab = open_still(morning_of(10, [june(1, :phone, :pond), june(2, :ball, :pond)]))
  phones = List.filled_by(133, i => (320 + i, 1.0))
  others = [(390, 3.0), (720, 2.0), (776, 1.25), (956, 1.0), (1280, 1.5), (1920, 1.0)]
  var misfits = List<(Int, Text)>()
  for i, (width, pixel_ratio) in phones + others {
    tab.resize(width, 300, pixel_ratio: pixel_ratio)
    tab.click(css(".archive button:nth-child({8 + i % 2})"))
    for selector in [".tier .broad", ".tier .broad + canvas"] {
      if not fits_its_box(tab, selector, pixel_ratio) { misfits.push((width, selector)) }
    }
  }

  expect misfits == []
}

test "clicking about at random breaks nothing" {
  set_time_limit(180s)
  open(morning_of(21, [june(15, :wig, :lawn), june(19, :gnome, :roses)])).run_random_steps(40)
}

// Both land on the washing. The point is just above the thing, in the heart of any flame.
test "a thing comes down in flames only if it went up in them" {
  lit = open(morning_of(17, [june(10, :hat, :lawn)]))
  wait(1200ms)
  expect big_picture(lit).at(486, 202) == yellow
  lit.close()
  unlit = open(morning_of(10, [june(3, :frog, :lawn)]))
  wait(1200ms)
  expect big_picture(unlit).at(486, 202) != yellow
}

// This looks for a flame's orange along a level line above the table, and below any steam.
fn has_flames(tab: BrowserTab, words: Str) -> Bool {
  panel(tab, words).across(140, 212, 40, step: 2).has(orange)
}

test "the rocket stops burning once Pip has pinched it out with the sock" {
  tab = open_still(morning_of(13))
  throw(tab, :sock, :lawn)
  expect has_flames(tab, "something fizzing") and not has_flames(tab, "toasting cheese")
}

test "Mr Sneed is bald while his wig is in the air" {
  expect big_picture(open(morning_of(11, [june(4, :pie, :pond)]))).at(235, 175) == brown
  bald = open(morning_of(11, [june(4, :pie, :pond), june(8, :wig, :pond)]))
  wait(200ms)
  expect big_picture(bald).at(235, 177) == peach
}

type WigPlace = on_head | on_table

// Where the panel that has `words` shows a wig. Nothing else that's up there with Mr Sneed is
// brown.
fn wigs(tab: BrowserTab, words: Str) -> List<WigPlace> {
  talk = panel(tab, words)
  WigPlace.all.filter(place => match place {
    :on_head => talk.across(290, 153, 3, step: 5).has(brown)
    :on_table => [150.0, 180.0, 212.0].any(x => talk.at(x, 221) == brown)
  })
}

test "on 8 June, the wig is on Mr Sneed's head unless Pip has thrown it" {
  set_time_limit(120s)
  tab = open_still(morning_of(8))
  expect wigs(tab, "headmaster calls") == [:on_head]
  throw(tab, :report_card, :pond)
  expect wigs(tab, "headmaster calls") == [:on_head] and wigs(tab, "Then I shall") == [:on_head]
  tab.click("Take it back")
  throw(tab, :wig, :pond)
  expect wigs(tab, "headmaster calls") == [:on_head] and wigs(tab, "a draught") == []
  tab.click("Take it back")
  tab.click("Own up (grounded 1 day)")
  expect wigs(tab, "the truth") == [:on_head] and wigs(tab, "Honesty") == [:on_head]
}

test "on 15 June, the wig is on the table until Pip throws it or gives it back" {
  set_time_limit(120s)
  tab = open_still(morning_of(15))
  expect wigs(tab, "something hairy") == [:on_table]
  throw(tab, :hat, :pond)
  expect wigs(tab, "something hairy") == [:on_table] and wigs(tab, "Splendid") == [:on_head]
  tab.click("Take it back")
  throw(tab, :wig, :pond)
  expect wigs(tab, "nothing to see") == []
  tab.click("Take it back")
  tab.click("Own up (grounded 1 day)")
  expect wigs(tab, "the truth") == [:on_table] and wigs(tab, "MEDICAL") == [:on_head]
}

// Whether the wig's fringe crosses Mr Sneed's forehead in a new plan. This looks down a line that's
// `x` from the left, and which has only bare paper if he's bald.
fn has_wig_in_new_plan(tab: BrowserTab, caption: Str, x: F64) -> Bool {
  plan = panel_at(tab, "canvas[aria-label^='New plan'][aria-label$='{caption}']")
  plan.down(x, 125, 15).any(color => color != white)
}

test "Mr Sneed is bald when he's asked on 23 June, and has his wig in the new plan for the 29th" {
  tab = open_still(games.photo_brought_over())
  expect wigs(tab, "You owe me one") == [] and wigs(tab, "Most irregular") == []
  expect has_wig_in_new_plan(tab, "photo, on 29 June.", 135)
}

test "Mr Sneed is bald when he's asked on 22 June, and in the new plan for the 27th too" {
  tab = open_still(games.inspection_brought_over())
  expect wigs(tab, "You owe me one") == [] and wigs(tab, "Most irregular") == []
  expect not has_wig_in_new_plan(tab, "inspection, on 27 June.", 70)
}

// Whether the veil's white hangs behind Bea, in the big picture and then in the close-up. Without
// it, those points are on a guest.
fn veil_seen(tab: BrowserTab) -> (Bool, Bool) {
  (big_picture(tab).at(557, 207) == white, panel(tab, "The vows").at(343, 172) == white)
}

test "Bea wears the veil at the wedding unless it's in the air" {
  set_time_limit(120s)
  goose = june(22, :goose, :lawn)
  expect veil_seen(open_still(morning_of(29, [goose, june(23, :frog, :pond)]))) == (true, true)
  tab = open_still(morning_of(29, [goose, june(23, :veil, :pond)]))
  expect veil_seen(tab) == (false, false)

  // It has come down by the last strip, but the wedding is still drawn as it was.
  tab.click("Own up (grounded 1 day)")
  tab.click("Next strip")
  tab.click("Tuesday 29 June")
  expect veil_seen(tab) == (false, false)
}

// The point is in the cake's bottom tier, which is white. The jelly that replaces it is red.
test "the wedding cake is on the buffet unless it's in the air" {
  set_time_limit(120s)
  expect big_picture(open_still(morning_of(29))).at(686, 238) == white
  expect big_picture(open_still(morning_of(29, [june(27, :wedding_cake, :pond)]))).at(686, 238)
    == red
}

// Those of the vicar, Clive and Bea who show skin both on the cheek and in the middle of the face.
fn faces_seen(tab: BrowserTab) -> List<Text> {
  garden = big_picture(tab)
  faces = [("vicar", tan, 396.0, 408.5), ("Clive", tan, 447.5, 460.0), ("Bea", peach, 523.5, 511.0)]
  faces
    .filter(
      ((_, skin, cheek, middle)) => garden.at(cheek, 195) == skin and garden.at(middle, 198) == skin
    )
    .map(face => face.0)
}

test "the vicar, Clive and Bea can be seen behind a pile of landings" {
  set_time_limit(120s)
  for throws in [three_on_the_lawn, [june(22, :goose, :lawn), june(22, :accordion, :lawn)]] {
    tab = open_still(morning_of(29, throws))
    expect faces_seen(tab) == ["vicar", "Clive", "Bea"]
    tab.resize(390, 800)
    wait(200ms)
    expect faces_seen(tab) == ["vicar", "Clive", "Bea"]
    tab.close()
  }
}

test "Clive isn't at the vows while he's searching the pond" {
  expect faces_seen(open_still(morning_of(29, [june(25, :ring_box, :pond)]))) == ["vicar", "Bea"]
}

// Whether the color is anywhere on a level line, 24 units long, whose middle is at (x, y).
fn has_near(tab: BrowserTab, x: F64, y: F64, color: TestColor) -> Bool {
  big_picture(tab).across(x - 12.0, y, 17, step: 1.5).has(color)
}

test "three things on the lawn are drawn in a row, under a stack of their noises" {
  set_time_limit(120s)
  tab = open_still(morning_of(29, three_on_the_lawn))

  // These are the goose's feet, the ball above its stripe, and the rocket's nose.
  expect has_near(tab, 401, 279, orange) and has_near(tab, 457, 253, red)
  expect has_near(tab, 520, 248, blue)
  expect has_near(tab, 457, 88, yellow)
    and has_near(tab, 457, 118, red)
    and has_near(tab, 457, 148, red)
}

test "Bea's mouth can be seen when a thing lands on the tent" {
  tab = open_still(whole_month([june(23, :veil, :lawn)]))
  expect panel(tab, "The honeymoon tent").at(229, 278) == open_mouth
}

// The points are in Pip's hair, which is where she'd stand at each spot.
test "at a wedding with two empty spots, Pip is in their close-ups, and isn't twice in the big picture" {
  set_time_limit(120s)
  ordinary = open_still(morning_of(1))
  expect big_picture(ordinary).at(416, 202) == orange
  ordinary.close()
  tab = open_still(games.wedding_with_two_gaps())
  expect big_picture(tab).at(50, 202) != orange and big_picture(tab).at(233, 202) != orange
  expect panel(tab, "Welcome back").at(113, 163) == orange
  expect panel(tab, "still spinning").at(81, 163) == orange
}

test "Clive is back at the vows once he has called off that day's search" {
  var month = games.search_called_off()
  games.own_up_until(edit month, 29)
  expect faces_seen(open_still(month)) == ["vicar", "Clive", "Bea"]
}
