// Favours on the page.
import test_tabs { BrowserTab, css, open_tab }
import ./rules/games {
  frog_for_the_barbecue, june, morning_of, rocket_for_the_bonfire, two_for_the_buffet, two_offers,
}
import ./testing/player { counts, has_panel, open, open_still, tally }

with test_tabs

test "a save from before favours opens on its day, with its score and the counts that it has earned" {
  tab = open_tab("/")
  choices = `{"throw":["phone","patio"]},{"throw":["gnome","roses"]},{"throw":["frog","lawn"]}`
  tab.store(:local, "month", "\{\"choices\":[{choices}{`,"own_up"`.repeat(6)}],\"today\":10}")
  tab.reload()
  expect tab.texts(css("#date")) == ["Thursday 10 June"] and tally(tab) == ["2", "8"]
  expect counts(tab) == [-1, 1, 0, 1, 0, 0, 0, 0, 0]
}

test "a favour is kept with the game until its morning is played again" {
  tab = open_still(games.band_brought_over())
  tab.click("Own up (grounded 1 day)")
  tab.click("Next strip")
  tab.reload()
  expect counts(tab) == [0, 0, -1, 0, 0, 0, 0, 0, 0]
  tab.click("Monday 14 June")
  tab.click("Play again from here")
  tab.click("Rub them out")
  expect counts(tab) == [0, 0, 0, 1, 0, 0, 0, 0, 0]
}

const own_up = "Own up (grounded 1 day)"

fn offers(tab: BrowserTab) -> List<Text> { tab.texts(css(".offer button")) }

// The offers under the thing at `place` on the board, each followed by what it would do.
fn offers_under(tab: BrowserTab, place: Int) -> List<Text> {
  tab.texts(css(".arrivals li:nth-child({place}) .offer > *"))
}

fn own_up_and_turn(tab: BrowserTab) {
  tab.click(own_up)
  tab.click("Next strip")
}

test "Dad calls off his barbecue, in a row before the scrape, and the frog lands on nobody" {
  tab = open(morning_of(8, frog_for_the_barbecue))
  expect offers(tab) == []
  own_up_and_turn(tab)
  expect tab.texts(css(".offer > *")) == [
    "Ask Dad to call off his barbecue",
    "The frog would land on nobody instead. A safe landing, as things stand.",
  ]
  tab.click("Ask Dad to call off his barbecue")
  expect counts(tab)[1] == 0 and tab.is_focused("Take it back") and not tab.is_visible("Next strip")
  expect tab.texts(css(".arrivals small")) == ["Nobody, at the patio"]
  expect tab.is_visible(css(".tier:has([aria-label*='You owe me one']) ~ .chooser"))
  tab.click(own_up)
  expect tab.is_visible(
    css(".tier:has([aria-label*='You owe me one']) + .tier [aria-label*='the truth']")
  )
  tab.click("Next strip")
  expect has_panel(tab, "Pip: Welcome back. You haven't missed much. (No harm done)")
}

const band = "Ask Rory to bring his band to the roses, pushing out Gran's bonfire"
const marrow = "Ask Dad to call off his marrow"

test "Rory brings his band over, and the speech's card then warns of taking the roses from him" {
  tab = open(morning_of(14, rocket_for_the_bonfire))
  expect tab.texts(css(".offer > *")) == [
    band,
    "The rocket would land on Rory's band instead. It needs more noise, or some fireworks.",
  ]
  tab.double_click(band)
  expect counts(tab) == [0, 0, -1, 0, 0, 0, 0, 0, 0] and tab.is_visible(own_up)
  own_up_and_turn(tab)
  own_up_and_turn(tab)
  expect tab.texts(css(".things strong"))
    == ["Warning: the rocket would land on Dad's speech hunt instead."]
}

test "asking brings the favour's row into view, on a wide screen and on a phone" {
  for width in [1280, 390] {
    tab = open(morning_of(14, rocket_for_the_bonfire))
    tab.resize(width, 700)
    tab.click(band)
    question = tab.bounding_box(css("[aria-label*='You owe me one']"))
    expect question.y > -1.0 and question.y + question.height <= 700.0
    tab.close()
  }
}

test "the vows offer nothing, and an offer for the patio names both things that are due there" {
  tab = open(morning_of(23, two_for_the_buffet))
  toast: List<Text> = [
    "Ask Dad to bring his toast to the patio, pushing out Mum's buffet",
    "The ball would land on Dad's toast instead. He needs gossip, and a knock for the cork.",
    "The pie would land on Dad's toast instead. He needs gossip, and a knock for the cork.",
  ]
  expect [1, 2, 3].map(place => offers_under(tab, place)) == [[], toast, toast]
  for width in [320, 390, 760] {
    tab.resize(width, 800)
    expect not tab.overflows_horizontally(css("html"))
      and not tab.overflows_horizontally(css(".arrivals"))
  }
}

test "one favour a day outlasts a reload, and is taken back after the scrape" {
  tab = open(morning_of(14, two_offers))
  expect offers(tab) == [marrow, band]
  tab.click(marrow)
  expect offers(tab) == []
  tab.click(own_up)
  tab.reload()
  expect counts(tab)[1] == 0 and tab.is_visible("Next strip") and offers(tab) == []
  tab.click("Take it back")
  expect counts(tab)[1] == 0 and tab.is_visible(own_up) and offers(tab) == []
  tab.click("Take it back")
  expect counts(tab)[1] == 1
    and offers(tab) == [marrow, band]
    and not tab.is_visible("Take it back")
  tab.click(own_up)
  expect offers(tab) == []
  tab.click("Take it back")
  tab.click(marrow)
  own_up_and_turn(tab)
  expect offers(tab) == [band]
}

test "a favour asked in one tab takes the offers from another" {
  (first, second) = (open(morning_of(14, two_offers)), open_tab("/"))
  expect offers(second) == [marrow, band]
  first.click(band)
  expect offers(second) == [] and counts(second) == counts(first)
}

const link = "Ask a favour first"
const barbecue = "Ask Dad to call off his barbecue"

test "the link to the offers is there just while there's one to ask" {
  tab = open(morning_of(8, frog_for_the_barbecue))
  expect not tab.is_visible(link)
  own_up_and_turn(tab)
  expect tab.texts(css(".chooser .actions > *")) == [link, own_up, "Pick a spot"]
  tab.click(barbecue)
  expect not tab.is_visible(link) and tab.is_visible(own_up)
  tab.click("Take it back")
  expect tab.is_visible(link)
  tab.click("Tuesday 8 June")
  expect not tab.is_visible(link)
  tab.click("Back to today")
  tab.click(own_up)
  expect not tab.is_visible(link)
}

test "on a day of three scrapes, the link is beside the first alone" {
  tab = open(morning_of(22, [june(2, :gnome, :roses), june(17, :frog, :roses)]))
  expect tab.is_visible(link)
  tab.click(own_up)
  expect tab.is_visible(own_up) and not tab.is_visible(link)
}

fn is_in_view(tab: BrowserTab, label: Str, window_height: F64) -> Bool {
  box = tab.bounding_box(label)
  box.y >= 0.0 and box.y + box.height <= window_height
}

test "the link brings the offer into view with the focus, and asks nothing, on a phone too" {
  for width in [390, 1280] {
    tab = open(morning_of(9, frog_for_the_barbecue))
    tab.resize(width, 700)
    (address, save) = (tab.address(), tab.stored(:local, "month"))
    expect not is_in_view(tab, barbecue, 700) and not tab.overflows_horizontally(css("html"))
    tab.click(link)
    expect is_in_view(tab, barbecue, 700) and tab.is_focused(barbecue)
    tab.double_click(link)
    tab.press_in(link, "enter")
    expect is_in_view(tab, barbecue, 700) and tab.is_focused(barbecue)
    expect (tab.address(), tab.stored(:local, "month")) == (address, save) and counts(tab)[1] == 1
    tab.press("enter")
    expect counts(tab)[1] == 0
    tab.close()
  }
}

test "the link goes to the first of a thing's offers" {
  tab = open(morning_of(20, [
    june(1, :phone, :patio), june(2, :gnome, :roses), june(19, :diary, :roses),
  ]))
  expect tab.count(css(".arrivals li:first-child .offer")) == 2
  tab.click(link)
  expect tab.is_focused(offers(tab)[0]) and tab.count(css("#first-offer")) == 1
}

test "the link passes over a thing with no offer, and picks the first of two that are the same" {
  tab = open(morning_of(23, two_for_the_buffet))
  tab.click(link)
  expect tab.is_focused(css(".arrivals li:nth-child(2) .offer button"))
  expect tab.count(css("#first-offer")) == 1
}
