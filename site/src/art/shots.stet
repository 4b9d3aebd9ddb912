// The picture in each kind of panel, without its words.
import ../comic/panel { Talk }
import ../rules/garden { Garden }
import ../rules/landing { Landing }
import ../rules/sky { Flight }
import ../story/dates
import ../story/outcomes { Luck }
import ../story/things { Spot }
import ./colors { brown, grass, purple, red, white, wood, yellow }
import ./conditions
import ./guests
import ./impacts { Impact }
import ./lettering
import ./pen { Pen, box_path, oval_path, star_path }
import ./people
import ./props
import ./scenery
import ./scenes { Stage }

// How many seconds a thing takes to fall through the panel.
pub const fall_time = 0.9

// A close-up enlarges the garden by `zoom`, and has its thing at `close_up_scale` in that garden.
pub const zoom = 1.62
pub const close_up_scale = 0.6

// The tallest of the family reach this line.
const head_level = 160.0

// Things come down one after another.
pub fn overview(pen: Pen, stage: Stage, garden: Garden, landings: [Landing]) {
  landed = (stage.time / fall_time).floor().to_int_clamped(0, landings.size)
  scenes.whole_garden(pen, stage, garden, landings[..landed])
  laid_out = impacts.lay_out(garden, landings)

  // At the wedding, a trail would cross someone's face.
  trail_end = if garden.day == dates.wedding_day { head_level } else { scenery.height }
  for i, impact in laid_out {
    Impact { landing, x, y, .. } = impact
    flight = landing.flight
    progress = min(stage.time / fall_time - F64(i), 1.0)
    if progress < 0.0 { break }
    (now_x, now_y) = (x - 110.0 * (1.0 - progress), -40.0 + (y + 40.0) * progress * progress)
    trail = "M{x - 110.0} -40 Q{(x - 110.0 + now_x) / 2.0} -40 {now_x} {now_y}"
    pen.inside(
      box_path(0, 0, scenery.width, trail_end),
      () => pen.dotted(trail, colors.ink, 2.6, 9),
    )
    pen.at(now_x, now_y, scale: impacts.thing_scale, () => {
      if i < landed { burst(pen, landing.luck()) }
      conditions.draw(pen, flight.thing, flight.condition, stage.time)
    })
  }

  for impact in laid_out[..landed] {
    Impact { landing, noise, .. } = impact
    pen.at(noise.x, noise.y, turn: impacts.noise_turn, () => {
      lettering.shout(pen, landing.flight.condition.noise, noise.size, burst_color(landing.luck()))
    })
  }
}

table burst_color(luck: Luck) -> Str {
  :lucky    => yellow
  :harmless => white
  :disaster => red
}

fn burst(pen: Pen, luck: Luck) {
  pen.shape(star_path(11, 33, 48), burst_color(luck))
  pen.wash(star_path(11, 26, 36), white)
}

// Where the garden's top left corner is, in a panel that has moved in on one spot.
pub fn garden_corner(spot: Spot) -> (F64, F64) {
  left = (scenery.middle_of(spot) - 180.0 / zoom).clamp(0, scenery.width - 360.0 / zoom)
  (-left * zoom, 290.0 - scenery.ground * zoom)
}

fn zoom_to(pen: Pen, spot: Spot, draw: fn()) {
  (x, y) = garden_corner(spot)
  pen.at(x, y, scale: zoom, draw)
}

pub fn close_up(pen: Pen, stage: Stage, garden: Garden, landing: Landing) {
  flight = landing.flight
  (x, y) = scenes.target(garden, flight.spot)
  zoom_to(pen, flight.spot, () => {
    scenes.one_spot(pen, stage, garden, flight.spot, [landing])
    pen.at(x, y, scale: close_up_scale, () => {
      burst(pen, landing.luck())
      conditions.draw(pen, flight.thing, flight.condition, stage.time)
    })
  })
}

pub fn new_plan(pen: Pen, stage: Stage, garden: Garden, spot: Spot) {
  zoom_to(pen, spot, () => scenes.one_spot(pen.in_pencil(), stage, garden, spot, []))
}

// The garden is in pencil. What's on its way is certain, so that's in ink.
pub fn forecast(pen: Pen, stage: Stage, garden: Garden, due: [Flight], aim: Flight?) {
  scenes.whole_garden(pen.in_pencil(), stage, garden, [])
  for i, flight in due {
    pen.at(scenery.middle_of(flight.spot) - 60.0 + 44.0 * F64(i), 110, scale: 0.55, () => {
      conditions.draw(pen, flight.thing, flight.condition, stage.time)
    })
  }

  flight = aim else return
  (x, y) = scenes.target(garden, flight.spot)
  pen.dotted("M0 170 C{x * 0.3} 10 {x} -10 {x} {y}", red, 4, 11, offset: -30.0 * stage.time)
  pen.line(
    "{oval_path(x, y, 31, 31)} M{x - 39.0} {y} h14 m50 0 h14 M{x} {y + 25.0} v14",
    color: red,
    width: 3,
  )
  pen.at(x, y, scale: 0.7, () => conditions.draw(pen, flight.thing, flight.condition, stage.time))
}

pub fn talk(pen: Pen, stage: Stage, shown: Talk) {
  // Each thing on the table is drawn, and in its condition.
  claim every exhibit in shown.evidence {
    conditions.draw(thing: exhibit.thing, state: exhibit.condition) called
  }

  if stage.day == dates.wedding_day { reception(pen, stage) } else { room(pen, stage.day) }
  pen.tube("M140 256 V300 M220 256 V300", brown, 7)
  pen.box(120, 246, 120, 11, wood)
  pen.at(67, 295, scale: 1.2, () => people.draw(pen, stage.figure(:pip, shown.pip_mood)))

  // Biscuit gets a stool, which brings him up to his balloon.
  (across, feet) = if shown.other == :biscuit { (294.0, 256.0) } else { (296.0, 322.0) }
  if shown.other == :biscuit {
    pen.tube("M276 264 V300 M324 264 V300", brown, 7)
    pen.box(262, 254, 76, 11, red)
  }

  pen.at(
    across,
    feet,
    scale: 1.22,
    flip: true,
    () => people.draw(pen, stage.figure(shown.other, shown.mood)),
  )
  for i, exhibit in shown.evidence {
    (x, y) = if shown.evidence.size == 1 {
      (180.0, 224.0)
    } else {
      [(150.0, 224.0), (212.0, 224.0), (181.0, 178.0)][i]
    }

    pen.at(
      x,
      y,
      scale: 0.9,
      () => conditions.draw(pen, exhibit.thing, exhibit.condition, stage.time),
    )
  }

  if shown.gap is some(thing) {
    pen.faded(0.55, () => pen.at(180, 220, () => props.draw(pen.in_pencil(), thing)))
    pen.at(180, 172, turn: 0.15, () => lettering.shout(pen, "?", 26, white))
  }
}

// The wallpaper changes from day to day.
fn room(pen: Pen, day: Int) {
  (paper, dots) = [
    ("#fde3c0", "#f8c98e"), ("#d9efd9", "#b3dcb8"), ("#fbdde0", "#f5b9c3"), ("#e4defa", "#c9bff0"),
  ][day % 4]
  pen.wash(box_path(0, 0, 360, 300), paper)
  pen.halftone(368, 26, dots)
  pen.box(-5, 274, 370, 40, "#d7a877")
}

fn reception(pen: Pen, stage: Stage) {
  pen.at(-190, 0, () => {
    scenery.garden(pen, stage.day)
    guests.crowd(pen, :calm, stage.time)
  })
}

pub fn toss(pen: Pen, stage: Stage, flight: Flight) {
  scenery.open_sky(pen, 360)
  pen.at(272, 142, turn: 0.5 * stage.time, () => {
    pen.shape(star_path(14, 46, 58), purple)
    pen.wash(star_path(14, 34, 46), "#e4defa")
  })

  scenery.fence(pen, 140, 360, 206, 280)
  pen.box(-5, 274, 370, 40, grass)
  pen.at(
    250,
    240,
    turn: -0.06,
    () => lettering.shout(pen, "To {dates.weekday(flight.lands_on())}!", 16, yellow),
  )
  pen.at(70, 292, scale: 1.2, turn: 0.1, () => people.draw(pen, stage.figure(:pip, :happy)))
  left = 1.0 - min(stage.time / fall_time, 1.0)
  (x, y) = (272.0 - 140.0 * left, 140.0 + 58.0 * left * left)
  pen.dotted("M132 198 Q{(132.0 + x) / 2.0} {140.0 + 58.0 * left} {x} {y}", colors.ink, 2.6, 9)
  pen.at(x, y, () => conditions.draw(pen, flight.thing, flight.condition, stage.time))
}
