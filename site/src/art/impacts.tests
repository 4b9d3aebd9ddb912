import ../comic/panel { Panel }
import ../comic/reader { rows }
import ../rules/favour { Favour, Request }
import ../rules/games { Throw, combinations, june, morning_of, whole_month }
import ../rules/garden { Scene }
import ../rules/month { Month }
import ../rules/sky { Flight, Sky }
import ../story/activities { Activity }
import ../story/dates { last_day, wedding_day }
import ../story/scrape { scrapes }
import ../story/things { Spot }
import ./balloons
import ./lettering
import ./painter
import ./scenery
import ./shots

// A burst, with its outline, and the tallest flames are within this of a thing's middle.
const reach = 51.0 * thing_scale

// The bulk of a thing is within this of its middle. A beak or a spout may reach a little further.
const half_a_thing = 26.0 * thing_scale

data Disc { x: F64, y: F64, radius: F64 }

fn Disc.meets(self, other: Disc) -> Bool {
  (across, down) = (@x - other.x, @y - other.y)
  (across * across + down * down).sqrt() < @radius + other.radius
}

// Everyone at a spot, as scenes.stet places them: how far across, how far up, and how large.
fn heads(scene: Scene, spot: Spot) -> List<(F64, F64, F64)> {
  match scene {
    :busy(:vows) => [(-68.0, 114.0, 1.0), (0.0, 114.0, 1.0), (74.0, 114.0, 1.0)]
    :busy(:photo) if spot == :patio => [(-55.0, 114.0, 1.0), (52.0, 96.9, 0.85), (88.0, 96.9, 0.85)]
    :busy(:photo) => [(-55.0, 114.0, 1.0), (62.0, 96.9, 0.85), (98.0, 96.9, 0.85)]
    :busy(:tent) => [(-55.0, 114.0, 1.0), (44.0, 22.0, 0.7)]
    :busy(:nap) | :busy(:tea) | :busy(:yoga) => [(-55.0, 96.0, 1.0)]
    :busy(:trampoline) => [(-55.0, 142.0, 1.0), (-55.0, 152.0, 1.0)]  // Rory bounces.
    :busy(:digging) => [(-35.0, 56.0, 0.85), (-11.0, 52.0, 0.35)]     // Biscuit has a snout.
    :empty => [(-55.0, 79.0, 1.0)]
    else => [(-55.0, 114.0, 1.0)]
  }
}

fn faces_at(garden: Garden, spot: Spot) -> List<Disc> {
  heads(garden.at(spot), spot).map(((x, up, size)) => Disc {
    x: scenery.middle_of(spot) + scenes.figure_scale * x,
    y: scenery.ground - scenes.figure_scale * up,
    radius: scenes.figure_scale * size * 28.0,
  })
}

// Everyone in front of the crowd. Pip isn't in the big picture.
fn faces(garden: Garden) -> List<Disc> {
  Spot.all.filter(spot => garden.at(spot) != :empty).flat_map(spot => faces_at(garden, spot))
}

// A row of discs that covers a noise's letters, with their outline and their shadow.
fn ink_of(impact: Impact) -> List<Disc> {
  noise = impact.noise
  width = lettering.width(impact.landing.flight.condition.noise, noise.size)
  List.filled_by(21, i => {
    along = width * (F64(i) / 20.0 - 0.5)
    Disc {
      x: noise.x + along * noise_turn.cos(),
      y: noise.y + along * noise_turn.sin(),
      radius: 0.76 * noise.size,
    }
  })
}

fn any_meet(these: [Disc], those: [Disc]) -> Bool {
  these.any(one => those.any(it => one.meets(it)))
}

fn is_in_frame(disc: Disc) -> Bool {
  disc.radius <= disc.x <= scenery.width - disc.radius
    and disc.radius <= disc.y <= scenery.height - disc.radius
}

fn big_picture(month: Month) -> Panel { rows(month, wedding_day)[0][0] }

fn faults(panel: Panel) -> List<Text> {
  :overview(garden, landings) = panel.shot else panic("the wedding has no big picture")

  // The caption is largest on a phone.
  caption = balloons.caption_block(panel.caption, scenery.width, size: 18)
  impacts = lay_out(garden, landings)
  expect impacts.map(it => it.landing) == landings
  var found = List<Text>()
  for impact in impacts {
    thing = Disc { x: impact.x, y: impact.y, radius: half_a_thing }
    burst = Disc { ..thing, radius: reach }
    ink = ink_of(impact)
    off_middle = (impact.x - scenery.middle_of(impact.landing.flight.spot)).abs()
    if off_middle + thing.radius > scenery.width / 8.0
        or impact.y < 194.0
        or not is_in_frame(thing) {
      found.push("a thing is off its spot")
    }

    if any_meet([burst], faces(garden)) { found.push("a thing hides a face") }
    if any_meet(ink, faces(garden)) { found.push("a noise hides a face") }
    if not ink.all(is_in_frame) { found.push("a noise is cut off") }
    if ink.any(it => it.x - it.radius < caption.width and it.y - it.radius < caption.height) {
      found.push("the caption hides a noise")
    }

    for other in impacts.filter(it => it != impact) {
      if burst.meets(Disc { x: other.x, y: other.y, radius: half_a_thing }) {
        found.push("a thing hides another")
      }

      if any_meet(ink_of(other), [burst]) { found.push("a noise hides a thing") }
      if any_meet(ink_of(other), ink) { found.push("two noises overlap") }
    }
  }

  found
}

// The ways to throw something in each of the scrapes that land on the wedding.
fn at_the_wedding() -> List<List<Throw>> {
  scrapes.filter(it => it.day == 22).map(scrape => games.throws_in(scrape, Spot.all))
}

// These are all the throws that change the wedding's plans.
const upsetting_the_wedding: List<List<Throw>> = [
  [june(24, :speech, :pond)], [june(25, :ring_box, :pond)],
  [june(26, :accordion, :pond)], [june(27, :wedding_cake, :pond)],
  [june(12, :accordion, :pond)],
]

test "at any wedding, each thing is on its spot, and no face, thing or noise is hidden" {
  set_time_limit(120s)
  var found = Set<Text>()
  for throws in combinations(at_the_wedding() + upsetting_the_wedding) {
    month = games.attempt(wedding_day, throws)

    // A thing can't be thrown again while it's in the air.
    if month.today < wedding_day { continue }
    for fault in faults(big_picture(month)) { found.add(fault) }
  }

  expect found == Set<Text>()
}

// Each garden that a favour for each spot could leave on the wedding day, and some that none could.
fn rearranged_weddings() -> Set<Garden> {
  requests = [Request.call_off]
    + [Activity.photo, :toast, :buffet, :jelly, :band].map(it => Request.come_over(it, none))
  var lists: List<List<Favour>> = [[]]
  for spot in [Spot.pond, :roses, :patio] {
    asked =
      requests.map(request => Favour { asked_on: 28, who: :dad, request, spot, day: wedding_day })
    lists = lists + lists.flat_map(earlier => asked.map(favour => earlier + [favour]))
  }

  var found = Set<Garden>()
  for searches in combinations([[june(24, :speech, :pond)], [june(25, :ring_box, :pond)]]) {
    sky = morning_of(wedding_day, searches).sky
    for favours in lists { found.add(Garden.on(sky, favours, wedding_day)) }
  }

  found
}

test "however favours rearrange the wedding, no face, thing or noise is hidden" {
  set_time_limit(5m)
  gardens = rearranged_weddings()
  var found = Set<Text>()
  for garden in gardens {
    for spot in Spot.all {
      others = faces(garden).filter(it => not faces_at(garden, spot).has(it))
      if garden.at(spot) != :empty and any_meet(faces_at(garden, spot), others) {
        found.add("two faces overlap")
      }
    }

    if not faces(garden).all(is_in_frame) { found.add("a face is cut off") }
  }

  for throws in combinations(at_the_wedding()) {
    panel = big_picture(morning_of(wedding_day, throws))
    :overview(_, usual) = panel.shot else panic("the wedding has no big picture")
    for garden in gardens {
      landings = usual.map(it => Landing { ..it, scene: garden.at(it.flight.spot) })
      for fault in faults(Panel { ..panel, shot: :overview(garden, landings) }) { found.add(fault) }
    }
  }

  expect found == Set<Text>()
}

test "any game's wedding is among those that have been measured" (picks: List<u8>, asks: List<u8>) {
  month = games.played(picks, asks: asks)
  expect rearranged_weddings().has(Garden.on(month.sky, month.favours, wedding_day))
}

// A row of discs in the garden that covers the longest verdict, or a shorter one and its star.
fn verdict_in(panel: Panel, spot: Spot) -> List<Disc> {
  length = lettering.width("Grounded 6 days", 11) + 22.0
  (end, corner) = (painter.verdict_end(panel), shots.garden_corner(spot))
  List.filled_by(21, i => Disc {
    x: (end.0 - length * F64(i) / 20.0 - corner.0) / shots.zoom,
    y: (end.1 - corner.1) / shots.zoom,
    radius: 20.0 / shots.zoom,
  })
}

fn close_up_faults(garden: Garden, spot: Spot) -> List<Text> {
  flight = Flight { thing: :goose, condition: :wriggling, spot, thrown_on: garden.day - 7 }
  landing = Landing { flight, scene: garden.at(spot) }
  panel = Panel { shot: :close_up(garden, landing), day: garden.day, in_the_air: [] }
  (x, y) = scenes.target(garden, spot)
  burst = Disc { x, y, radius: 51.0 * shots.close_up_scale }
  faces = faces_at(garden, spot)
  var found = List<Text>()
  if any_meet([burst], faces) {
    found.push("{landing.scene.title()}: the burst hides a face")
  }

  if any_meet(verdict_in(panel, spot), faces) {
    found.push("{landing.scene.title()}: the verdict hides a face")
  }

  found
}

// Each new plan comes of a single throw, so these games have every scene at each of its spots.
test "in a close-up of any scene, neither the burst nor the verdict hides a face" {
  set_time_limit(120s)
  var found = Set<Text>(), seen = Set<Scene>()
  for scrape in scrapes {
    for way in scrape.ways_out {
      sky = whole_month([june(scrape.day, way.thing, :pond)]).sky
      for day in 1..=last_day {
        garden = Garden.on(sky, [], day)
        for spot in Spot.all {
          seen.add(garden.at(spot))
          for fault in close_up_faults(garden, spot) { found.add(fault) }
        }
      }
    }
  }

  expect Activity.all.all(activity => seen.has(:busy(activity)))
  expect found == Set<Text>()
}

test "nor does either hide a face in a plan that has been brought to any other spot" {
  var found = Set<Text>()
  for activity in Activity.all.filter(it => it.can_move()) {
    for spot in Spot.all {
      favour = Favour {
        asked_on: 9,
        who: activity.host,
        request: :come_over(activity, none),
        spot,
        day: 10,
      }

      for fault in close_up_faults(Garden(Sky(), [favour], 10, :end_of(9)), spot) {
        found.add("{spot.name}: {fault}")
      }
    }
  }

  expect found == Set<Text>()
}
