// The wedding's words, the last strip and the Gazette.
import test_tabs { css, open_tab }
import ./rules/games { june, morning_of, whole_month }
import ./story/things { Spot, Thing }
import ./testing/player { counts, has_panel, open, tally, throw }

with test_tabs

const perfect_game: List<(Thing, Spot)> = [
  (:phone, :roses), (:gnome, :roses), (:teapot, :patio), (:pie, :patio), (:diary, :pond),
  (:sock, :roses), (:paint, :roses), (:wig, :roses), (:sausage, :lawn), (:birthday_cake, :roses),
  (:goose, :roses), (:clock, :lawn), (:rocket, :lawn), (:teapot, :roses), (:hat, :roses),
  (:paint, :patio), (:frog, :pond), (:sock, :patio), (:diary, :pond), (:sausage, :patio),
  (:report_card, :roses), (:goose, :lawn), (:accordion, :roses), (:rocket, :roses), (:veil, :roses),
  (:phone, :pond), (:gnome, :patio), (:hat, :lawn), (:wedding_cake, :lawn), (:dress, :patio),
  (:bouquet, :patio),
]

test "a whole month can be played without a slip" {
  set_time_limit(5m)
  tab = open_tab("/")
  for (thing, spot) in perfect_game {
    throw(tab, thing, spot)
    if tab.is_visible("Next strip") { tab.click("Next strip") }
  }

  expect tally(tab) == ["37", "0"] and counts(tab).sum() == 31
  expect tab.texts(css(".gazette h2")) == ["Child Declared Miracle by Vicar"]
  tab.click("Play June again")
  tab.click("Rub them out")
  expect tab.texts(css("#date")) == ["Tuesday 1 June"] and tally(tab) == ["0", "0"]
}

test "the paper misses the veil, which lands the next day, but not the bouquet, which was there" {
  tab = open(whole_month([june(23, :veil, :pond), june(29, :bouquet, :patio)]))
  expect tab.texts(css(".gazette .story"))[1] == "They managed without the veil."
}

test "a day is colored by all that lands on it, and the last by the whole week after" {
  tab = open(whole_month([
    june(22, :goose, :patio), june(22, :ball, :roses), june(29, :bouquet, :patio),
  ]))
  expect tab.texts(css(".archive .disaster")) == ["♥"]
    and tab.texts(css(".archive .lucky")) == ["30"]
}

test "a wedding goes wrong, and the paper reports it" {
  tab = open(morning_of(29, [
    june(22, :goose, :patio), june(22, :ball, :roses), june(22, :rocket, :pond),
    june(25, :ring_box, :roses), june(27, :wedding_cake, :pond),
  ]))
  expect has_panel(
    tab,
    "The wedding jelly. Mum: Something is doing lengths in it! (Grounded 6 days)",
  )
  expect has_panel(
    tab,
    "Dad's toast. Dad: That's got the cork out! To the happy couple! (3 gold stars)",
  )
  expect has_panel(
    tab,
    "Clive's ring box hunt. Clive: I wanted a torch, not an inferno! (Grounded 6 days)",
  )
  expect tally(tab) == ["3", "37"]
  tab.click("Own up (grounded 1 day)")
  tab.click("Next strip")
  expect tab.texts(css(".gazette h2")) == ["Local Girl Grounded for the Summer"]
  expect tab.texts(css(".gazette .story")) == [
    "Beatrice and Clive were married on Tuesday, in a garden full of hats."
      + " Clive shouted his vows from the pond."
      + " A wriggling goose came down on the patio, to screams."
      + " A spinning ball came down on the roses, to warm applause."
      + " A lit rocket came down on the pond, to screams.",
    "They managed without the ring box or the wedding cake.",
    "Guests found Clive's ring box hunt at the pond, Dad's toast at the roses, the vows on the lawn"
      + " and the wedding jelly on the patio."
      + " Pip's best friend on the day was Dad. Pip's worst enemy was Mum.",
    "The bride's niece, Pip, ends the month with 3 of a possible 37 gold stars, and 40 days to serve."
      + " She was last seen measuring the fence.",
  ]
}

test "with only the ring box thrown, the strip and the paper have Clive's vows come from the pond" {
  tab = open(whole_month([june(25, :ring_box, :pond)]))
  expect tally(tab) == ["1", "30"]
  expect tab.texts(css(".gazette .story"))[0]
    == "Beatrice and Clive were married on Tuesday, in a garden full of hats."
      + " Clive shouted his vows from the pond. The sky behaved itself throughout."
  tab.click("Tuesday 29 June")
  expect tab.texts(css(".aside"))
    == ["Meanwhile: The vows go ahead, with Clive shouting his from the pond."]
}

test "with nothing thrown, neither of them does" {
  tab = open(whole_month())
  expect tab.texts(css(".gazette .story"))[0]
    == "Beatrice and Clive were married on Tuesday, in a garden full of hats."
      + " The sky behaved itself throughout."
  tab.click("Tuesday 29 June")
  expect tab.count(css(".aside")) == 0
}

const quiet_wedding = "The wedding. Everyone has come, and nothing falls on them."

test "with the veil still in the air, the wedding's caption only says that nothing falls" {
  tab = open(morning_of(29, [june(23, :veil, :lawn)]))
  expect has_panel(tab, quiet_wedding) and tab.texts(css(".arrivals b")) == ["The veil, dripping"]
}

test "a wedding with no throws has that caption too, and one with a landing has its own" {
  expect has_panel(open(morning_of(29)), quiet_wedding)
  expect has_panel(
    open(morning_of(29, [june(22, :goose, :pond)])),
    "The wedding. Everyone has come, and so has last Tuesday. The goose lands on the pond.",
  )
}

test "the frog's spot decides between two headlines" {
  for (spot, stars, headline) in [
    (Spot.pond, "3", "Family to Wear Helmets Outdoors"),
    (Spot.roses, "2", "Local Girl Grounded for the Summer"),
  ] {
    tab = open(whole_month([
      june(1, :report_card, :roses),
      june(2, :gnome, :roses),
      june(3, :frog, spot),
    ]))
    expect tally(tab) == [stars, "28"] and tab.texts(css(".gazette h2")) == [headline]
    tab.close()
  }
}

test "the paper reports a harmless pie, and that nothing was missing" {
  tab = open(whole_month([june(22, :pie, :roses)]))
  paragraphs = tab.texts(css(".gazette .story"))
  expect paragraphs[0].ends_with("A warm pie came down on the roses, and was politely ignored.")
  expect paragraphs[1] == "Nothing at all was missing." and tally(tab) == ["0", "30"]
}
