// The panels in which Pip talks to someone: what's on the table, and who has a wig on.
import test_tabs { BrowserTab, wait }
import ./rules/games { june, morning_of }
import ./story/things { Thing }
import ./testing/palette {
  apricot_wallpaper, brown, caption_yellow, faded_paper, faded_pencil, ink, lilac_wallpaper, orange,
  peach, pencil, white,
}
import ./testing/pixels { Canvas, panel, panel_at }
import ./testing/player { Screen, has_panel, open, open_still, sharp, throw }
import ./testing/sights { Sight, on_card, sight }

with test_tabs

// Where a small panel draws a thing, in its own units: across, down, and at what scale.
const table_left = (150.0, 224.0, 0.9)
const table_middle = (180.0, 224.0, 0.9)
const table_right = (212.0, 224.0, 0.9)
const over_the_fence = (272.0, 140.0, 1.0)
const on_the_drums = (228.6, 186.6, 0.97)

fn in_panel(tab: BrowserTab, words: Str, place: (F64, F64, F64)) -> Sight {
  sight(panel(tab, words).around(place.0, place.1, scale: place.2))
}

test "the first panel of 4 June shows a pie, steaming" {
  expect in_panel(open_still(morning_of(4), screen: sharp), "bitten the pie", table_left)
    == Sight { things: [:pie], marks: [:warm] }
}

const plain_sock = Sight { things: [:sock], marks: [] }
const lit_sock = Sight { things: [:sock], marks: [:lit] }

test "on 13 June the rocket is lit and the sock is plain, and stays so if the rocket is thrown" {
  set_time_limit(120s)
  tab = open_still(morning_of(13), screen: sharp)
  expect in_panel(tab, "fizzing", table_left) == Sight { things: [:rocket], marks: [:lit] }
  expect in_panel(tab, "fizzing", table_right) == plain_sock
  throw(tab, :rocket, :lawn)
  expect in_panel(tab, "fizzing", table_right) == plain_sock
  expect in_panel(tab, "my nerves", table_middle) == plain_sock
}

test "if the sock is thrown, it goes up and comes down as lit as its card, and the rocket smokes" {
  set_time_limit(120s)
  tab = open_still(morning_of(13), screen: sharp)
  expect on_card(tab, :sock) == lit_sock
  throw(tab, :sock, :lawn)
  expect in_panel(tab, "Pip throws", over_the_fence) == lit_sock
  expect in_panel(tab, "toasting", table_middle) == Sight { things: [:rocket], marks: [:warm] }
  later = open_still(morning_of(20, [june(13, :sock, :lawn)]), screen: sharp)
  expect has_panel(later, "Rory's band. Rory: PYROTECHNICS! Good night, Wembley! (1 gold star)")
  expect in_panel(later, "Wembley", on_the_drums) == lit_sock
}

// This looks for a flame's orange along a level line above the table, and below any steam.
fn has_flames(tab: BrowserTab, words: Str) -> Bool {
  panel(tab, words).across(140, 212, 40, step: 2).has(orange)
}

test "the rocket stops burning once Pip has pinched it out with the sock" {
  tab = open_still(morning_of(13))
  throw(tab, :sock, :lawn)
  expect has_flames(tab, "something fizzing") and not has_flames(tab, "toasting cheese")
}

const wriggling_frog = Sight { things: [:frog], marks: [:wriggling] }

test "the frog wriggles on the table beside the teapot, the phone and the veil" {
  set_time_limit(120s)
  for (day, words, frog, other, thing) in [
    (3, "living in the teapot", table_left, table_right, Thing.teapot),
    (17, "wedding shoe", table_left, table_right, Thing.phone),
    (23, "fishing net", table_right, table_left, Thing.veil),
  ] {
    tab = open_still(morning_of(day), screen: sharp)
    expect in_panel(tab, words, frog).things == [:frog]
    expect in_panel(tab, words, other).things == [thing]

    // The other thing may hide the nearer of the frog's two quivers, so this is the outer one.
    (x, y) = if frog == table_left { (116.7, 220.4) } else { (247.1, 224.0) }
    expect panel(tab, words).at(x, y) == ink
    tab.close()
  }
}

// A thing is only in the middle of a table when it's alone there.
test "the frog is alone once the teapot has gone, and the veil while the frog is in the air" {
  set_time_limit(120s)
  tab = open_still(morning_of(3), screen: sharp)
  throw(tab, :teapot, :roses)
  expect in_panel(tab, "frog on a doily", table_middle) == wriggling_frog
  expect in_panel(
    open_still(morning_of(23, [june(17, :frog, :roses)]), screen: sharp),
    "fishing net",
    table_middle,
  ) == Sight { things: [:veil], marks: [:dripping] }
}

test "a missed phone is a pale outline with no notes, under a question mark" {
  set_time_limit(120s)
  tab = open_still(morning_of(3, [june(1, :phone, :roses)]), screen: sharp)
  for words in ["turn up", "pruning"] {
    talk = panel(tab, words)

    // These are the receiver, its top and its end, and then the question mark's hook and its dot.
    expect talk.at(180, 204) == faded_paper
    expect talk.at(180, 200) == faded_pencil and talk.at(154, 214) == faded_pencil
    expect talk.at(180, 160) == white and talk.at(179, 184) == white

    // There's only wallpaper where each note would be.
    expect talk.at(142, 200) == lilac_wallpaper and talk.at(213, 200) == lilac_wallpaper
  }
}

// Only a balloon has ink on this level line, which crosses its words.
fn has_balloon(talk: Canvas) -> Bool { talk.across(200, 60, 130).has(ink) }

test "a punchline stays in pencil, with no balloon, until the throw has gone over" {
  set_time_limit(120s)
  tab = open(morning_of(1), screen: sharp)
  throw(tab, :report_card, :roses)
  (toss, punchline) = (panel(tab, "Pip throws"), panel(tab, "How restful"))
  wait(300ms)

  // These points are on each panel's frame.
  expect toss.at(0.4, 150) == ink and punchline.at(0.4, 150) == pencil
  expect not has_balloon(punchline)
  wait(1700ms)
  expect punchline.at(0.4, 150) == ink and has_balloon(punchline)
  expect has_panel(tab, "Mum: Nothing at all? How restful.")
}

fn plain(thing: Thing) -> Sight { Sight { things: [thing], marks: [] } }

test "the diary has no stamp and the gnome no drips, in both panels of a favour" {
  set_time_limit(120s)
  for (month, thing, panels) in [
    (games.band_brought_over(), Thing.diary, ["sighing into the diary", "a tour"]),
    (games.toast_brought_over(), Thing.gnome, ["a word with the gnome", "change of venue"]),
  ] {
    tab = open_still(month, screen: sharp)
    for words in panels { expect in_panel(tab, words, table_middle) == plain(thing) }
    tab.close()
  }
}

test "a gnome that's in the air isn't drawn on Dad's table" {
  set_time_limit(120s)
  var month =
    morning_of(23, [june(2, :gnome, :roses), june(19, :gnome, :pond), june(22, :ball, :patio)])
  games.ask_for(edit month, :ball)
  tab = open_still(month, screen: sharp)
  for words in ["You owe me one", "change of venue"] {
    expect in_panel(tab, words, table_middle) == Sight { things: [], marks: [] }
  }
}

test "the best friend has the diary and the worst enemy the teapot, on the screen and in print" {
  set_time_limit(120s)
  tab = open_still(games.finished(games.band_brought_over()), screen: sharp)
  tab.click("Tuesday 29 June")
  for is_printing in [false, true] {
    tab.set_printing(is_printing)
    expect in_panel(tab, "best friend is Rory", table_middle) == plain(:diary)
    expect in_panel(tab, "worst enemy is Gran", table_middle) == plain(:teapot)
  }
}

test "on a phone, Biscuit's caption, the balloon, the sock and both faces are clear of each other" {
  set_time_limit(120s)
  tab = open_still(games.digging_brought_over(), screen: Screen { ..sharp, width: 390 })
  expect in_panel(tab, "guarding the lucky sock", table_middle) == plain_sock
  talk = panel(tab, "guarding the lucky sock")

  // These are the caption's corner, the balloon's top, Pip's cheek and Biscuit's snout.
  expect [talk.at(6, 24), talk.at(180, 44), talk.at(56, 200), talk.at(246, 196)]
    == [caption_yellow, white, peach, white]

  // A row of points under the caption and one under the balloon, and a column on each side of the
  // sock, have only wallpaper. The points are between its dots.
  gaps = talk.across(16, 34.5, 20, step: 16)
    + talk.across(100, 136.5, 20, step: 12)
    + talk.down(146, 150, 10, step: 10)
    + talk.down(214, 150, 10, step: 10)
  expect gaps.all(color => color == apricot_wallpaper)
}

type WigPlace = on_head | on_table

// Where the panel that has `words` shows a wig. Nothing else that's up there with Mr Sneed is
// brown.
fn wigs(tab: BrowserTab, words: Str) -> List<WigPlace> {
  talk = panel(tab, words)
  WigPlace.all.filter(place => match place {
    :on_head => talk.across(290, 153, 3, step: 5).has(brown)
    :on_table => [150.0, 180.0, 212.0].any(x => talk.at(x, 221) == brown)
  })
}

test "on 8 June, the wig is on Mr Sneed's head unless Pip has thrown it" {
  set_time_limit(120s)
  tab = open_still(morning_of(8))
  expect wigs(tab, "headmaster calls") == [:on_head]
  throw(tab, :report_card, :pond)
  expect wigs(tab, "headmaster calls") == [:on_head] and wigs(tab, "Then I shall") == [:on_head]
  tab.click("Take it back")
  throw(tab, :wig, :pond)
  expect wigs(tab, "headmaster calls") == [:on_head] and wigs(tab, "a draught") == []
  tab.click("Take it back")
  tab.click("Own up (grounded 1 day)")
  expect wigs(tab, "the truth") == [:on_head] and wigs(tab, "Honesty") == [:on_head]
}

test "on 15 June, the wig is on the table until Pip throws it or gives it back" {
  set_time_limit(120s)
  tab = open_still(morning_of(15))
  expect wigs(tab, "something hairy") == [:on_table]
  throw(tab, :hat, :pond)
  expect wigs(tab, "something hairy") == [:on_table] and wigs(tab, "Splendid") == [:on_head]
  tab.click("Take it back")
  throw(tab, :wig, :pond)
  expect wigs(tab, "nothing to see") == []
  tab.click("Take it back")
  tab.click("Own up (grounded 1 day)")
  expect wigs(tab, "the truth") == [:on_table] and wigs(tab, "MEDICAL") == [:on_head]
}

// Whether the wig's fringe crosses Mr Sneed's forehead in a new plan. This looks down a line that's
// `x` from the left, and which has only bare paper if he's bald.
fn has_wig_in_new_plan(tab: BrowserTab, caption: Str, x: F64) -> Bool {
  plan = panel_at(tab, "canvas[aria-label^='New plan'][aria-label$='{caption}']")
  plan.down(x, 125, 15).any(color => color != white)
}

test "Mr Sneed is bald when he's asked on 23 June, and has his wig in the new plan for the 29th" {
  tab = open_still(games.photo_brought_over())
  expect wigs(tab, "You owe me one") == [] and wigs(tab, "Most irregular") == []
  expect has_wig_in_new_plan(tab, "photo, on 29 June.", 135)
}

test "Mr Sneed is bald when he's asked on 22 June, and in the new plan for the 27th too" {
  tab = open_still(games.inspection_brought_over())
  expect wigs(tab, "You owe me one") == [] and wigs(tab, "Most irregular") == []
  expect not has_wig_in_new_plan(tab, "inspection, on 27 June.", 70)
}
