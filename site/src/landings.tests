// The pictures of things coming down, on any day but the wedding's.
import test_tabs { wait }
import ./rules/games { june, morning_of, whole_month }
import ./story/things { Spot }
import ./testing/palette { brown, open_mouth, peach, purple, yellow }
import ./testing/pixels { big_picture, panel, panel_at }
import ./testing/player { open, open_still }
import ./testing/sights { spots_with_diary }

with test_tabs

test "a thing is drawn falling, and then on the spot that it was aimed at" {
  set_time_limit(120s)
  for spot in Spot.all {
    tab = open(morning_of(12, [june(5, :diary, spot)]))
    expect spots_with_diary(big_picture(tab)).is_empty()
    wait(1200ms)
    expect spots_with_diary(big_picture(tab)) == [spot]
    tab.close()
  }
}

test "with reduced motion, a thing has landed from the start" {
  tab = open_still(morning_of(12, [june(5, :diary, :patio)]))
  expect spots_with_diary(big_picture(tab)) == [:patio]
}

// This looks right of the middle, where the close-up's thing is, and so misses Gran and the mat.
test "the close-up moves in on the thing, whichever spot it's on" {
  set_time_limit(120s)
  for spot in Spot.all {
    tab = open_still(morning_of(12, [june(5, :diary, spot)]))
    close_up = panel_at(tab, ".tier canvas:not(.broad)")
    expect any row in 0..8 {
      close_up.across(190, 176.0 + 8.0 * F64(row), 11, step: 8).has(purple)
    }

    tab.close()
  }
}

// Both land on the washing. The point is just above the thing, in the heart of any flame.
test "a thing comes down in flames only if it went up in them" {
  lit = open(morning_of(17, [june(10, :hat, :lawn)]))
  wait(1200ms)
  expect big_picture(lit).at(486, 202) == yellow
  lit.close()
  unlit = open(morning_of(10, [june(3, :frog, :lawn)]))
  wait(1200ms)
  expect big_picture(unlit).at(486, 202) != yellow
}

test "Mr Sneed is bald while his wig is in the air" {
  expect big_picture(open(morning_of(11, [june(4, :pie, :pond)]))).at(235, 175) == brown
  bald = open(morning_of(11, [june(4, :pie, :pond), june(8, :wig, :pond)]))
  wait(200ms)
  expect big_picture(bald).at(235, 177) == peach
}

test "Bea's mouth can be seen when a thing lands on the tent" {
  tab = open_still(whole_month([june(23, :veil, :lawn)]))
  expect panel(tab, "The honeymoon tent").at(229, 278) == open_mouth
}
