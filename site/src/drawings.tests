// Tells which thing a canvas shows, and in what condition, by a few points of each drawing. The
// points were chosen by eye, and nothing here calls the code that draws.
import test_tabs { BrowserTab, css, wait }
import ./art/colors {
  blue, brown, cream, grass, green, grey, ink, orange, peach, pink, purple, red, teal, white,
  yellow,
}
import ./rules/games
import ./rules/month { Month, last_strip }
import ./story/scrape { scrapes }
import ./story/things { Condition, Spot, Thing }
import ./testing/player { has_panel, open_game, open_on, open_still, throw }

with test_tabs

// A point that has a color, measured from the thing's middle. One that moves may have dropped by
// as much as `fall`.
data Landmark { x: F64, y: F64, color: Text, fall: Int }

fn at(x: F64, y: F64, color: Str, fall: Int = 0) -> Landmark { Landmark { x, y, color, fall } }

fn looks_of(thing: Thing) -> List<Landmark> {
  match thing {
    :ball => [at(4, -10, red), at(0, 4, white), at(0, 15, red)]  // A stripe.
    :report_card => [at(-4, 3, red), at(-13, -5, white), at(14, 17, white)]  // A red F.
    :phone => [at(0, -16, teal), at(-15, 15, teal), at(0, 6, white)]  // A receiver and a dial.
    :gnome => [at(1, -18, red), at(0, 8, white), at(-10, 14, blue)]  // A hat, a beard and a coat.
    :frog => [at(0, -2, green), at(0, 12, grass)]  // A pale belly.
    :teapot => [at(0, -2, blue), at(-3, 14, blue), at(-1, -17, white)]  // A knob on the lid.
    :pie => [at(-17, -1, orange), at(17, -3, orange), at(0, 12, grey)]  // A crust and a dish.
    :sock => [at(-4, 9, yellow), at(-4, -8, green)]  // Stripes.
    :diary => [at(2, 15, purple), at(2, 0, pink)]  // A heart on the cover.
    :clock => [at(-6, 4, white), at(0, 18, red), at(-15, -19, yellow)]  // A face and a bell.
    :paint => [at(0, -9, purple), at(-8, 13, grey)]  // Purple, spilling down a tin.
    :hat => [at(0, -6, pink), at(0, 3, red), at(17, -18, yellow)]  // Berries and a feather.
    :wig => [at(0, -4, brown), at(-17, -1, brown)]
    :sausage => [at(-15, 2, "#b8553a"), at(15, 1, "#b8553a")]
    :birthday_cake => [at(0, -1, pink), at(0, 14, brown)]                   // Icing on chocolate.
    :goose => [at(-4, 3, white), at(28, -22, orange)]                       // A beak.
    :accordion => [at(5, 0, cream), at(-25.5, 0, red), at(25.5, 0, red)]    // Bellows between ends.
    :rocket => [at(10, -18, blue), at(3, -5, red)]                          // A nose and a stripe.
    :speech => [at(0, 0.5, cream), at(4, 20, cream)]                        // A scroll.
    :veil => [at(0, 0, white), at(-1, -20, pink)]                           // Flowers at the top.
    :ring_box => [at(-10, 12, red), at(12, 0, red), at(0, 8, yellow)]       // A clasp.
    :wedding_cake => [at(0, 21, white), at(0, 4, white), at(-6, -30, red)]  // Tiers and a heart.
    :dress => [at(0, -16, pink), at(0, 5, pink), at(-15, 10, white)]        // A bow.
    :bouquet => [at(-10, -15, yellow), at(0, 0, red), at(0, 11, green)]     // Flowers and stems.
  }
}

fn marks_of(condition: Condition) -> List<Landmark> {
  match condition {
    :spinning => [at(-24, -24, ink), at(24, 24, ink)]  // Two arcs.
    :lit => [at(-21, -24, orange), at(-6, -33, orange)]  // Tongues of flame.
    :dripping => [at(-24, 15, blue, fall: 22), at(25, 15, blue, fall: 22)]  // Drips.
    :warm => [at(-14, -42, orange), at(14, -42, orange)]  // The tips of the steam.
    :blaring => [at(-35, -27, ink), at(36, -27, ink)]  // The stems of two notes.
    :wriggling => [at(-37, -4, ink), at(39, 0, ink)]  // A quiver on each side.
    :secret => [at(0.5, -26, red), at(28, -18, red)]  // The ends of the stamp.
    :fluttering => [at(-37, -11, ink), at(-38, 1, ink)]  // A breeze from the left.
  }
}

// Where a thing's middle is on a canvas, and how large its units are, all in the page's pixels.
data Place { canvas: Text, x: F64, y: F64, scale: F64 }

fn Place.has(self, tab: BrowserTab, landmark: Landmark) -> Bool {
  for drop in 0..=landmark.fall by 2 {
    (x, y) = (@x + @scale * landmark.x, @y + @scale * (landmark.y + F64(drop)))
    found = tab.color_at(css(@canvas), x, y)
    if "#{found.r.hex(2)}{found.g.hex(2)}{found.b.hex(2)}" == landmark.color { return true }
  }

  false
}

// Every thing and every condition that fits, so two drawings that couldn't be told apart would
// show.
data Sight { things: List<Thing>, marks: List<Condition> }

fn Place.sight(self, tab: BrowserTab) -> Sight {
  Sight {
    things: Thing.all.filter(thing => looks_of(thing).all(it => @has(tab, it))),
    marks: Condition.all.filter(condition => marks_of(condition).all(it => @has(tab, it))),
  }
}

fn on_icon(tab: BrowserTab, canvas: Str) -> Sight {
  scale = tab.bounding_box(css(canvas)).width / 94.0
  Place { canvas, x: 47.0 * scale, y: 52.0 * scale, scale }.sight(tab)
}

fn on_card(tab: BrowserTab, thing: Thing) -> Sight {
  on_icon(tab, "input[value={thing.name}] + canvas")
}

test "the phone's card on 1 June has notes and no drips, and the gnome's on the 2nd the reverse" {
  expect on_card(open_still(1, []), :phone) == Sight { things: [:phone], marks: [:blaring] }
  expect on_card(open_still(2, []), :gnome) == Sight { things: [:gnome], marks: [:dripping] }
}

test "every card has its own thing's drawing and its own condition's marks, and no others" {
  set_time_limit(5m)
  tab = open_still(1, [])
  var things = Set<Thing>(), conditions = Set<Condition>()
  var wrong = List<(Int, Thing, Sight)>()
  for scrape in scrapes {
    expect tab.texts(css(".things b"))
      == scrape.ways_out.map(way => "The {way.thing.noun}, {way.condition.name}")
    for way in scrape.ways_out {
      seen = on_card(tab, way.thing)
      if seen != (Sight { things: [way.thing], marks: [way.condition] }) {
        wrong.push((scrape.day, way.thing, seen))
      }

      things.add(way.thing)
      conditions.add(way.condition)
    }

    tab.click("Own up (grounded 1 day)")
    if tab.is_visible("Next strip") { tab.click("Next strip") }
  }

  expect wrong == []
  expect things.size == Thing.all.size and conditions.size == Condition.all.size
}

// A card's title, and then its advice.
fn card_words(tab: BrowserTab, thing: Thing) -> List<Text> {
  tab.texts(css(".option:has(input[value={thing.name}]) :is(b, small)"))
}

test "the hat that went up fluttering on 7 June isn't lit on the 10th, on its card or on the board" {
  tab = open_still(10, [(6, :hat, :lawn)])
  expect card_words(tab, :hat) == ["The hat, fluttering", "In the air until Monday."]
  expect on_card(tab, :hat) == Sight { things: [:hat], marks: [:fluttering] }
  expect tab.is_disabled(css("input[value=hat]"))
  expect tab.texts(css(".arrivals :is(.kicker, b)")) == ["Monday 14 June", "The hat, fluttering"]
}

test "a hat that's at home on 10 June is lit on its card, and can be picked" {
  tab = open_still(10, [])
  expect card_words(tab, :hat)[0] == "The hat, lit"
  expect on_card(tab, :hat) == Sight { things: [:hat], marks: [:lit] }
  tab.click(css("input[value=hat]"))
  expect tab.is_checked(css("input[value=hat]"))
}

test "the hat of 10 June is still lit on the 15th, and the gnome of the 19th is dry on the 25th" {
  hat = open_still(15, [(9, :hat, :lawn)])
  expect card_words(hat, :hat) == ["The hat, lit", "In the air until Thursday."]
  expect on_card(hat, :hat) == Sight { things: [:hat], marks: [:lit] }
  hat.close()
  gnome = open_still(25, [(18, :gnome, :pond)])
  expect card_words(gnome, :gnome) == ["The gnome, spinning", "In the air until Saturday."]
  expect on_card(gnome, :gnome) == Sight { things: [:gnome], marks: [:spinning] }
}

// Every game in which one throw is still in the air when a later scrape has a card for it.
fn games_with_a_greyed_card() -> List<Month> {
  var found = List<Month>()
  for earlier, scrape in scrapes {
    for way in scrape.ways_out {
      whole = games.month_with([(earlier, :throw(way.thing, :lawn))], last_strip)
      for turn in earlier + 1..scrapes.size {
        if scrapes[turn].day - scrape.day < 7 and scrapes[turn].way_out(way.thing) is not none {
          found.push(games.before_turn(whole, turn))
        }
      }
    }
  }

  found
}

test "every greyed card, and the board under it, names and draws the condition that went up" {
  set_time_limit(5m)
  var wrong = List<(Int, Text)>()
  for month in games_with_a_greyed_card() {
    flight = month.sky.flights[1]
    name = "The {flight.thing.noun}, {flight.condition.name}"
    drawing = Sight { things: [flight.thing], marks: [flight.condition] }
    tab = open_game(month)
    expect tab.is_disabled(css("input[value={flight.thing.name}]"))
    if card_words(tab, flight.thing)[0] != name or on_card(tab, flight.thing) != drawing {
      wrong.push((month.today, "card: {name}"))
    }

    if tab.texts(css(".arrivals b")) != [name] or on_icon(tab, ".arrivals canvas") != drawing {
      wrong.push((month.today, "board: {name}"))
    }

    tab.close()
  }

  expect wrong == []
}

// A fine screen gives even the thinnest marks in a panel their full color.
fn open_sharp(today: Int, throws: [(Int, Thing, Spot)]) -> BrowserTab {
  tab = open_on(today, throws)
  tab.set_reduced_motion(true)
  tab.resize(1280, 1000, pixel_ratio: 3.0)
  tab.reload()
  tab
}

// Where a small panel draws a thing, in its own units: across, down, and at what scale.
const table_left = (150.0, 224.0, 0.9)
const table_middle = (180.0, 224.0, 0.9)
const table_right = (212.0, 224.0, 0.9)
const over_the_fence = (272.0, 140.0, 1.0)
const on_the_drums = (228.6, 186.6, 0.97)

// `words` are in the panel's transcript, and in no other's.
fn in_panel(tab: BrowserTab, words: Str, place: (F64, F64, F64)) -> Sight {
  canvas = "canvas[aria-label*='{words}']"
  zoom = tab.bounding_box(css(canvas)).width / 360.0
  Place { canvas, x: zoom * place.0, y: zoom * place.1, scale: zoom * place.2 }.sight(tab)
}

test "the first panel of 4 June shows a pie, steaming" {
  expect in_panel(open_sharp(4, []), "bitten the pie", table_left)
    == Sight { things: [:pie], marks: [:warm] }
}

const plain_sock = Sight { things: [:sock], marks: [] }
const lit_sock = Sight { things: [:sock], marks: [:lit] }

test "on 13 June the rocket is lit and the sock is plain, and stays so if the rocket is thrown" {
  set_time_limit(120s)
  tab = open_sharp(13, [])
  expect in_panel(tab, "fizzing", table_left) == Sight { things: [:rocket], marks: [:lit] }
  expect in_panel(tab, "fizzing", table_right) == plain_sock
  throw(tab, :rocket, :lawn)
  expect in_panel(tab, "fizzing", table_right) == plain_sock
  expect in_panel(tab, "my nerves", table_middle) == plain_sock
}

test "if the sock is thrown, it goes up and comes down as lit as its card, and the rocket smokes" {
  set_time_limit(120s)
  tab = open_sharp(13, [])
  expect on_card(tab, :sock) == lit_sock
  throw(tab, :sock, :lawn)
  expect in_panel(tab, "Pip throws", over_the_fence) == lit_sock
  expect in_panel(tab, "toasting", table_middle) == Sight { things: [:rocket], marks: [:warm] }
  later = open_sharp(20, [(12, :sock, :lawn)])
  expect has_panel(later, "Rory's band. Rory: PYROTECHNICS! Good night, Wembley! (1 gold star)")
  expect in_panel(later, "Wembley", on_the_drums) == lit_sock
}

fn open_game_sharp(month: Month, width: Int = 1280) -> BrowserTab {
  tab = open_game(month)
  tab.resize(width, 2400, pixel_ratio: 3.0)
  tab.reload()
  tab
}

fn plain(thing: Thing) -> Sight { Sight { things: [thing], marks: [] } }

test "the diary has no stamp and the gnome no drips, in both panels of a favour" {
  set_time_limit(120s)
  for (month, thing, panels) in [
    (games.band_brought_over(), Thing.diary, ["sighing into the diary", "a tour"]),
    (games.toast_brought_over(), Thing.gnome, ["a word with the gnome", "change of venue"]),
  ] {
    tab = open_game_sharp(month)
    for words in panels { expect in_panel(tab, words, table_middle) == plain(thing) }
    tab.close()
  }
}

test "a gnome that's in the air isn't drawn on Dad's table" {
  set_time_limit(120s)
  var month = games.month_with(
    [(1, :throw(:gnome, :roses)), (18, :throw(:gnome, :pond)), (22, :throw(:ball, :patio))],
    23,
  )
  games.ask_for(edit month, :ball)
  tab = open_game_sharp(month)
  for words in ["You owe me one", "change of venue"] {
    expect in_panel(tab, words, table_middle) == Sight { things: [], marks: [] }
  }
}

test "the best friend has the diary and the worst enemy the teapot, on the screen and in print" {
  set_time_limit(120s)
  tab = open_game_sharp(games.finished(games.band_brought_over()))
  tab.click("Tuesday 29 June")
  for is_printing in [false, true] {
    tab.set_printing(is_printing)
    expect in_panel(tab, "best friend is Rory", table_middle) == plain(:diary)
    expect in_panel(tab, "worst enemy is Gran", table_middle) == plain(:teapot)
  }
}

test "on a phone, Biscuit's caption, the balloon, the sock and both faces are clear of each other" {
  set_time_limit(120s)
  tab = open_game_sharp(games.digging_brought_over(), width: 390)
  expect in_panel(tab, "guarding the lucky sock", table_middle) == plain_sock
  canvas = "canvas[aria-label*='guarding the lucky sock']"
  panel = Place { canvas, x: 0, y: 0, scale: tab.bounding_box(css(canvas)).width / 360.0 }

  // These are the caption's corner, the balloon's top, Pip's cheek and Biscuit's snout.
  for part in [at(6, 24, "#ffe98f"), at(180, 44, white), at(56, 200, peach), at(246, 196, white)] {
    expect panel.has(tab, part)
  }

  // A row of points under the caption and one under the balloon, and a column on each side of the
  // sock, have only wallpaper. The points are between its dots.
  gaps = List.filled_by(20, i => (16.0 + 16.0 * F64(i), 34.5))
    + List.filled_by(20, i => (100.0 + 12.0 * F64(i), 136.5))
    + List.filled_by(20, i => (if i < 10 { 146.0 } else { 214.0 }, 150.0 + 10.0 * F64(i % 10)))
  expect gaps.filter(((x, y)) => not panel.has(tab, at(x, y, "#fde3c0"))) == []
}

const wriggling_frog = Sight { things: [:frog], marks: [:wriggling] }

test "the frog wriggles on the table beside the teapot, the phone and the veil" {
  set_time_limit(120s)
  for (day, words, frog, other, thing) in [
    (3, "living in the teapot", table_left, table_right, Thing.teapot),
    (17, "wedding shoe", table_left, table_right, Thing.phone),
    (23, "fishing net", table_right, table_left, Thing.veil),
  ] {
    tab = open_sharp(day, [])
    expect in_panel(tab, words, frog).things == [:frog]
    expect in_panel(tab, words, other).things == [thing]

    // The other thing may hide the nearer of the frog's two quivers, so this is the outer one.
    (x, y) = if frog == table_left { (116.7, 220.4) } else { (247.1, 224.0) }
    expect whole_panel(tab, words).has(tab, at(x, y, ink))
    tab.close()
  }
}

// A thing is only in the middle of a table when it's alone there.
test "the frog is alone once the teapot has gone, and the veil while the frog is in the air" {
  set_time_limit(120s)
  tab = open_sharp(3, [])
  throw(tab, :teapot, :roses)
  expect in_panel(tab, "frog on a doily", table_middle) == wriggling_frog
  expect in_panel(open_sharp(23, [(16, :frog, :roses)]), "fishing net", table_middle)
    == Sight { things: [:veil], marks: [:dripping] }
}

fn whole_panel(tab: BrowserTab, words: Str) -> Place {
  canvas = "canvas[aria-label*='{words}']"
  Place { canvas, x: 0, y: 0, scale: tab.bounding_box(css(canvas)).width / 360.0 }
}

test "a missed phone is a pale outline with no notes, under a question mark" {
  set_time_limit(120s)
  tab = open_sharp(3, [(0, :phone, :roses)])
  for words in ["turn up", "pruning"] {
    panel = whole_panel(tab, words)

    // These are the receiver, its top and its end, and then the question mark's hook and its dot.
    expect panel.has(tab, at(180, 204, "#f3eff8"))
    expect panel.has(tab, at(180, 200, "#91b6d9")) and panel.has(tab, at(154, 214, "#91b6d9"))
    expect panel.has(tab, at(180, 160, white)) and panel.has(tab, at(179, 184, white))

    // There's only wallpaper where each note would be.
    expect panel.has(tab, at(142, 200, "#e4defa")) and panel.has(tab, at(213, 200, "#e4defa"))
  }
}

// Only a balloon has ink on this level line, which crosses its words.
fn has_balloon(tab: BrowserTab, panel: Place) -> Bool {
  List.filled_by(130, i => 200.0 + F64(i)).any(x => panel.has(tab, at(x, 60, ink)))
}

test "a punchline stays in pencil, with no balloon, until the throw has gone over" {
  set_time_limit(120s)
  tab = open_on(1, [])
  tab.resize(1280, 2400, pixel_ratio: 3.0)
  throw(tab, :report_card, :roses)
  (toss, punchline) = (whole_panel(tab, "Pip throws"), whole_panel(tab, "How restful"))
  wait(300ms)

  // These points are on each panel's frame.
  expect toss.has(tab, at(0.4, 150, ink)) and punchline.has(tab, at(0.4, 150, "#3f86c0"))
  expect not has_balloon(tab, punchline)
  wait(1700ms)
  expect punchline.has(tab, at(0.4, 150, ink)) and has_balloon(tab, punchline)
  expect has_panel(tab, "Mum: Nothing at all? How restful.")
}
