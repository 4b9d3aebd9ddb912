// Paints a whole panel: its picture, its words and its frame.
import ../comic/panel { Exhibit, Panel, Speech }
import ../story/dates { wedding_day }
import ../story/things { Thing }
import ./balloons
import ./colors
import ./conditions
import ./faces
import ./inventory
import ./pen { Pen, box_path }
import ./props
import ./scenery
import ./scenes { Stage }
import ./shots

pub const height: F64 = scenery.height

// By this many seconds, everything in any panel has come down.
pub const settled = 4.2

pub fn width(panel: Panel) -> F64 {
  if panel.is_wide() { scenery.width } else { 360.0 }
}

// For how many seconds something is flying across the panel.
pub fn action_time(panel: Panel) -> F64 {
  match panel.shot {
    :overview(_, landings) => shots.fall_time * F64(landings.size)
    :toss(_) => shots.fall_time
    else => 0.0
  }
}

// A wide panel on a phone `is_shrunk`, so its caption is lettered larger.
pub fn paint(pen: Pen, panel: Panel, time: F64, is_shrunk: Bool = false) {
  // Whatever is flying or on the table is drawn in the condition that it's in.
  claim before conditions.draw(_, thing, condition, _) {
    inventory.flying(panel).any(it => it.thing == thing and it.condition == condition)
      or inventory.on_table(panel).has(Exhibit { thing, condition })
  }

  // No thing is drawn that isn't in the panel's inventory, apart from Big Norman.
  claim before props.draw(_, thing) {
    inventory.flying(panel).any(it => it.thing == thing)
      or inventory.on_table(panel).any(it => it.thing == thing)
      or inventory.gap(panel) == thing
      or inventory.is_in_garden(panel, thing)
      or (thing == :gnome and inventory.has_scene(panel, :busy(:statue)))
  }

  // The wig is the one thing that's also drawn as part of a person.
  claim before faces.head(_, person, _, has_wig) {
    if person == :sneed and has_wig { inventory.is_wig_worn(panel) }
  }

  claim never uses faces.wig except [faces.head, props.draw]

  frame = box_path(0, 0, width(panel), height)
  pen.inside(frame, () => {
    picture(pen, panel, stage_for(panel, time))
    if not pen.is_pencil {
      words(pen, panel, if is_shrunk { 18.0 } else { 10.0 })
    }

    pen.line(
      frame,
      color: if panel.shot is :forecast(_, _, _) | :new_plan(_, _, _) {
        colors.pencil
      } else {
        colors.ink
      },
      width: 6,
    )
  })
}

fn stage_for(panel: Panel, time: F64) -> Stage {
  Stage {
    day: panel.day,
    is_wig_on: can_wear(panel, :wig),
    is_veil_on: can_wear(panel, :veil),
    time,
  }
}

// Nobody can be wearing a thing that's in the air or on the table.
fn can_wear(panel: Panel, thing: Thing) -> Bool {
  is_on_table = panel.shot is :talk(talk) and talk.evidence.any(it => it.thing == thing)
  not panel.in_the_air.has(thing) and not is_on_table
}

fn picture(pen: Pen, panel: Panel, stage: Stage) {
  match panel.shot {
    :overview(garden, landings) => shots.overview(pen, stage, garden, landings)
    :close_up(garden, landing) => shots.close_up(pen, stage, garden, landing)
    :forecast(garden, due, aim) => shots.forecast(pen, stage, garden, due, aim)
    :new_plan(garden, spot, _) => shots.new_plan(pen, stage, garden, spot)
    :talk(talk) => shots.talk(pen, stage, talk)
    :toss(flight) => shots.toss(pen, stage, flight)
  }
}

fn words(pen: Pen, panel: Panel, caption_size: F64) {
  if not panel.caption.is_empty() {
    balloons.caption(pen, balloons.caption_block(panel.caption, width(panel), size: caption_size))
  }

  if panel.speech is some(speech) {
    balloons.balloon(
      pen,
      balloons.balloon_block(speech.words),
      balloon_top(panel),
      mouth(panel, speech),
      width(panel),
    )
  }

  if panel.verdict is some(verdict) {
    (x, y) = verdict_end(panel)
    pen.at(x, y, turn: -0.05, () => balloons.verdict(pen, verdict))
  }
}

// Where the right end of the verdict is. In the usual corner, Bea looks out of the tent.
pub fn verdict_end(panel: Panel) -> (F64, F64) {
  is_tent = panel.shot is :close_up(_, landing) and landing.scene == :busy(:tent)
  (if is_tent { 186.0 } else { 350.0 }, 276.0)
}

fn balloon_top(panel: Panel) -> F64 {
  if not panel.caption.is_empty() {
    return balloons.caption_block(panel.caption, width(panel)).height + 9.0
  }

  match panel.shot {
    :talk(_) => 44.0
    :toss(_) => 30.0
    else => 14.0
  }
}

// Where a balloon's tail points.
fn mouth(panel: Panel, speech: Speech) -> (F64, F64) {
  match panel.shot {
    :close_up(_, landing) => {
      // At the wedding, a short tail would point at the guest behind Pip.
      down = if speech.who == :pip and panel.day == wedding_day { 140.0 } else { 92.0 }
      match landing.flight.spot {
        :pond => (86.0, down)
        :roses | :lawn => (116.0, down)
        :patio => (148.0, down)
      }
    }
    else => if speech.who == :pip { (80.0, 156.0) } else { (284.0, 126.0) }
  }
}
