// Tells which thing a canvas shows, and in what condition, by a few points of each drawing. The
// points were chosen by eye, and nothing here calls the code that draws.
import test_tabs { BrowserTab, TestColor }
import ../story/things { Condition, Spot, Thing }
import ./palette {
  blue, brown, cream, grass, green, grey, ink, orange, pink, purple, red, sausage_skin, teal, white,
  yellow,
}
import ./pixels { Canvas, canvas, icon }

// A point that has a color, measured from the thing's middle. One that moves may have dropped by
// as much as `fall`.
data Landmark { x: F64, y: F64, color: TestColor, fall: Int }

fn at(x: F64, y: F64, color: TestColor, fall: Int = 0) -> Landmark {
  Landmark { x, y, color, fall }
}

fn looks_of(thing: Thing) -> List<Landmark> {
  match thing {
    :ball => [at(4, -10, red), at(0, 4, white), at(0, 15, red)]  // A stripe.
    :report_card => [at(-4, 3, red), at(-13, -5, white), at(14, 17, white)]  // A red F.
    :phone => [at(0, -16, teal), at(-15, 15, teal), at(0, 6, white)]  // A receiver and a dial.
    :gnome => [at(1, -18, red), at(0, 8, white), at(-10, 14, blue)]  // A hat, a beard and a coat.
    :frog => [at(0, -2, green), at(0, 12, grass)]  // A pale belly.
    :teapot => [at(0, -2, blue), at(-3, 14, blue), at(-1, -17, white)]  // A knob on the lid.
    :pie => [at(-17, -1, orange), at(17, -3, orange), at(0, 12, grey)]  // A crust and a dish.
    :sock => [at(-4, 9, yellow), at(-4, -8, green)]  // Stripes.
    :diary => [at(2, 15, purple), at(2, 0, pink)]  // A heart on the cover.
    :clock => [at(-6, 4, white), at(0, 18, red), at(-15, -19, yellow)]  // A face and a bell.
    :paint => [at(0, -9, purple), at(-8, 13, grey)]  // Purple, spilling down a tin.
    :hat => [at(0, -6, pink), at(0, 3, red), at(17, -18, yellow)]  // Berries and a feather.
    :wig => [at(0, -4, brown), at(-17, -1, brown)]
    :sausage => [at(-15, 2, sausage_skin), at(15, 1, sausage_skin)]
    :birthday_cake => [at(0, -1, pink), at(0, 14, brown)]                   // Icing on chocolate.
    :goose => [at(-4, 3, white), at(28, -22, orange)]                       // A beak.
    :accordion => [at(5, 0, cream), at(-25.5, 0, red), at(25.5, 0, red)]    // Bellows between ends.
    :rocket => [at(10, -18, blue), at(3, -5, red)]                          // A nose and a stripe.
    :speech => [at(0, 0.5, cream), at(4, 20, cream)]                        // A scroll.
    :veil => [at(0, 0, white), at(-1, -20, pink)]                           // Flowers at the top.
    :ring_box => [at(-10, 12, red), at(12, 0, red), at(0, 8, yellow)]       // A clasp.
    :wedding_cake => [at(0, 21, white), at(0, 4, white), at(-6, -30, red)]  // Tiers and a heart.
    :dress => [at(0, -16, pink), at(0, 5, pink), at(-15, 10, white)]        // A bow.
    :bouquet => [at(-10, -15, yellow), at(0, 0, red), at(0, 11, green)]     // Flowers and stems.
  }
}

fn marks_of(condition: Condition) -> List<Landmark> {
  match condition {
    :spinning => [at(-24, -24, ink), at(24, 24, ink)]  // Two arcs.
    :lit => [at(-21, -24, orange), at(-6, -33, orange)]  // Tongues of flame.
    :dripping => [at(-24, 15, blue, fall: 22), at(25, 15, blue, fall: 22)]  // Drips.
    :warm => [at(-14, -42, orange), at(14, -42, orange)]  // The tips of the steam.
    :blaring => [at(-35, -27, ink), at(36, -27, ink)]  // The stems of two notes.
    :wriggling => [at(-37, -4, ink), at(39, 0, ink)]  // A quiver on each side.
    :secret => [at(0.5, -26, red), at(28, -18, red)]  // The ends of the stamp.
    :fluttering => [at(-37, -11, ink), at(-38, 1, ink)]  // A breeze from the left.
  }
}

// Every thing and every condition that fits, so two drawings that couldn't be told apart would
// show.
pub data Sight { things: List<Thing>, marks: List<Condition> }

// What's drawn around the canvas's origin.
pub fn sight(canvas: Canvas) -> Sight {
  Sight {
    things: Thing.all.filter(thing => looks_of(thing).all(it => has(canvas, it))),
    marks: Condition.all.filter(condition => marks_of(condition).all(it => has(canvas, it))),
  }
}

fn has(canvas: Canvas, landmark: Landmark) -> Bool {
  for drop in 0..=landmark.fall by 2 {
    if canvas.at(landmark.x, landmark.y + F64(drop)) == landmark.color { return true }
  }

  false
}

pub fn on_card(tab: BrowserTab, thing: Thing) -> Sight {
  sight(icon(tab, "input[value={thing.name}] + canvas"))
}

// The spots that show the diary, which is the only purple thing in the garden's lower half, apart
// from Gran and the yoga mat. This looks to the right of her, and above that.
pub fn spots_with_diary(garden: Canvas) -> List<Spot> {
  Spot.all.filter(spot => [222.0, 228.0, 240.0, 250.0, 254.0].any(y => {
    garden.at(123.0 + 183.0 * F64(Int(spot)), y) == purple
  }))
}
