// Looking ahead: the forecast that Pip aims at, and the board of what's in the air.
import test_tabs { css, open_tab, wait }
import ./rules/games { june, morning_of }
import ./story/things { Spot }
import ./testing/palette { blue, orange }
import ./testing/pixels { forecast, icon }
import ./testing/player { open, open_still, throw }
import ./testing/sights { spots_with_diary }

with test_tabs

test "a click on the forecast aims at the spot that's under it" {
  tab = open_tab("/")
  forecast = css(".chooser .broad")
  tab.point_at(forecast, tab.bounding_box(forecast).width * 0.72, 150.0)
  tab.pointer_down()
  tab.pointer_up()
  expect tab.is_checked(css("input[value=lawn]"))
}

test "the forecast follows the chosen thing and spot" {
  set_time_limit(120s)
  tab = open(morning_of(5))
  for spot in [Spot.pond, :patio] {
    tab.click(css("input[value={spot.name}]"))
    wait(200ms)
    expect spots_with_diary(forecast(tab)) == [spot]
  }

  tab.click(css("input[value=phone]"))
  wait(200ms)
  expect spots_with_diary(forecast(tab)).is_empty()
}

test "the forecast of the wedding hangs the morning's throw over its own spot" {
  set_time_limit(120s)
  tab = open_still(morning_of(22))
  for spot in [Spot.roses, :patio] {
    throw(tab, :teapot, spot)
    expect Spot.all.filter(it => forecast(tab).at(31.5 + 183.0 * F64(Int(it)), 110) == blue)
      == [spot]
    tab.click("Take it back")
  }
}

// The hat is alight on 10 June, and only fluttering on the 7th. Each point is in a flame's tongue.
test "the forecast and the board show a thing in the condition that it goes up in" {
  set_time_limit(120s)
  for (today, is_lit) in [(10, true), (7, false)] {
    tab = open_still(morning_of(today))
    tab.click(css("input[value=hat]"))
    tab.click(css("input[value=lawn]"))
    wait(200ms)
    expect forecast(tab).down(475, 195, 50).has(orange) == is_lit
    tab.click("Throw it!")
    expect (icon(tab, ".arrivals canvas").at(0, -38) == orange) == is_lit
    tab.close()
  }
}

test "the board shows what's in the air, and flags a plan once it has changed" {
  tab = open(morning_of(4, [june(2, :ball, :patio), june(3, :frog, :lawn)]))
  expect tab.texts(css(".arrivals b")) == ["The ball, spinning", "The frog, wriggling"]
  expect tab.texts(css(".arrivals .kicker")) == ["Wednesday 9 June", "Thursday 10 June"]
  expect tab.texts(css(".arrivals small")) == ["Nobody, at the patio", "Mum's washing, at the lawn"]
  expect not tab.is_visible("Change of plan!")
  tab.click("Own up (grounded 1 day)")
  tab.click("Next strip")
  expect tab.texts(css(".arrivals small"))
    == ["Nobody, at the patio", "Rory's trampoline, at the lawn"]
  expect tab.texts(css(".arrivals mark")) == ["Change of plan!"]
}
