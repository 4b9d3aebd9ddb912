// The wedding's big picture and its close-ups.
import test_tabs { BrowserTab, TestColor, wait }
import ./rules/games { june, morning_of, three_on_the_lawn }
import ./testing/palette { blue, orange, peach, red, tan, white, yellow }
import ./testing/pixels { big_picture, panel }
import ./testing/player { open_still }

with test_tabs

// Whether the veil's white hangs behind Bea, in the big picture and then in the close-up. Without
// it, those points are on a guest.
fn veil_seen(tab: BrowserTab) -> (Bool, Bool) {
  (big_picture(tab).at(557, 207) == white, panel(tab, "The vows").at(343, 172) == white)
}

test "Bea wears the veil at the wedding unless it's in the air" {
  set_time_limit(120s)
  goose = june(22, :goose, :lawn)
  expect veil_seen(open_still(morning_of(29, [goose, june(23, :frog, :pond)]))) == (true, true)
  tab = open_still(morning_of(29, [goose, june(23, :veil, :pond)]))
  expect veil_seen(tab) == (false, false)

  // It has come down by the last strip, but the wedding is still drawn as it was.
  tab.click("Own up (grounded 1 day)")
  tab.click("Next strip")
  tab.click("Tuesday 29 June")
  expect veil_seen(tab) == (false, false)
}

// The point is in the cake's bottom tier, which is white. The jelly that replaces it is red.
test "the wedding cake is on the buffet unless it's in the air" {
  set_time_limit(120s)
  expect big_picture(open_still(morning_of(29))).at(686, 238) == white
  expect big_picture(open_still(morning_of(29, [june(27, :wedding_cake, :pond)]))).at(686, 238)
    == red
}

// Those of the vicar, Clive and Bea who show skin both on the cheek and in the middle of the face.
fn faces_seen(tab: BrowserTab) -> List<Text> {
  garden = big_picture(tab)
  faces = [("vicar", tan, 396.0, 408.5), ("Clive", tan, 447.5, 460.0), ("Bea", peach, 523.5, 511.0)]
  faces
    .filter(
      ((_, skin, cheek, middle)) => garden.at(cheek, 195) == skin and garden.at(middle, 198) == skin
    )
    .map(face => face.0)
}

test "the vicar, Clive and Bea can be seen behind a pile of landings" {
  set_time_limit(120s)
  for throws in [three_on_the_lawn, [june(22, :goose, :lawn), june(22, :accordion, :lawn)]] {
    tab = open_still(morning_of(29, throws))
    expect faces_seen(tab) == ["vicar", "Clive", "Bea"]
    tab.resize(390, 800)
    wait(200ms)
    expect faces_seen(tab) == ["vicar", "Clive", "Bea"]
    tab.close()
  }
}

test "Clive isn't at the vows while he's searching the pond" {
  expect faces_seen(open_still(morning_of(29, [june(25, :ring_box, :pond)]))) == ["vicar", "Bea"]
}

test "Clive is back at the vows once he has called off that day's search" {
  var month = games.search_called_off()
  games.own_up_until(edit month, 29)
  expect faces_seen(open_still(month)) == ["vicar", "Clive", "Bea"]
}

// Whether the color is anywhere on a level line, 24 units long, whose middle is at (x, y).
fn has_near(tab: BrowserTab, x: F64, y: F64, color: TestColor) -> Bool {
  big_picture(tab).across(x - 12.0, y, 17, step: 1.5).has(color)
}

test "three things on the lawn are drawn in a row, under a stack of their noises" {
  set_time_limit(120s)
  tab = open_still(morning_of(29, three_on_the_lawn))

  // These are the goose's feet, the ball above its stripe, and the rocket's nose.
  expect has_near(tab, 401, 279, orange) and has_near(tab, 457, 253, red)
  expect has_near(tab, 520, 248, blue)
  expect has_near(tab, 457, 88, yellow)
    and has_near(tab, 457, 118, red)
    and has_near(tab, 457, 148, red)
}

// The points are in Pip's hair, which is where she'd stand at each spot.
test "at a wedding with two empty spots, Pip is in their close-ups, and isn't twice in the big picture" {
  set_time_limit(120s)
  ordinary = open_still(morning_of(1))
  expect big_picture(ordinary).at(416, 202) == orange
  ordinary.close()
  tab = open_still(games.wedding_with_two_gaps())
  expect big_picture(tab).at(50, 202) != orange and big_picture(tab).at(233, 202) != orange
  expect panel(tab, "Welcome back").at(113, 163) == orange
  expect panel(tab, "still spinning").at(81, 163) == orange
}
