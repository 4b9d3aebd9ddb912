// Favours on the page.
import test_tabs { css, open_tab }
import ./player { counts, has_panel, open_game, open_on, tally }
import ./rules/games

with test_tabs

test "a save from before favours opens on its day, with its score and the counts that it has earned" {
  tab = open_tab("/")
  choices = `{"throw":["phone","patio"]},{"throw":["gnome","roses"]},{"throw":["frog","lawn"]}`
  tab.store(:local, "month", "\{\"choices\":[{choices}{`,"own_up"`.repeat(6)}],\"today\":10}")
  tab.reload()
  expect tab.texts(css("#date")) == ["Thursday 10 June"] and tally(tab) == ["2", "8"]
  expect counts(tab) == [-1, 1, 0, 1, 0, 0, 0, 0, 0]
}

test "a favour is kept with the game until its morning is played again" {
  tab = open_game(games.band_brought_over())
  tab.click("Own up (grounded 1 day)")
  tab.click("Next strip")
  tab.reload()
  expect counts(tab) == [0, 0, -1, 0, 0, 0, 0, 0, 0]
  tab.click("Monday 14 June")
  tab.click("Play again from here")
  tab.click("Rub them out")
  expect counts(tab) == [0, 0, 0, 1, 0, 0, 0, 0, 0]
}
