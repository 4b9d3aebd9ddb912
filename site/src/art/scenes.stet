// The garden with people in it, and things coming down on them.
import ../rules/garden { Garden, Scene }
import ../rules/landing { Landing }
import ../story/activities { Activity }
import ../story/cast { Mood, Person }
import ../story/dates { wedding_day }
import ../story/things { Spot }
import ./equipment
import ./faces
import ./guests
import ./pen { Pen }
import ./people { Figure }
import ./props
import ./scenery

pub const figure_scale = 0.76

// What every drawing in a panel needs to know: the day that it shows, whether Mr Sneed has his wig
// on and Bea her veil, and the seconds since the panel was first seen.
pub data Stage { day: Int, is_wig_on: Bool, is_veil_on: Bool, time: F64 }

pub fn Stage.figure(self, person: Person, mood: Mood) -> Figure {
  Figure { person, mood, is_dressed_up: @day == wedding_day, has_wig: @is_wig_on }
}

// The big picture, with all four spots. Their people react to `landed`.
pub fn whole_garden(pen: Pen, stage: Stage, garden: Garden, landed: [Landing]) {
  backdrop(pen, stage, landed)
  for spot in Spot.all {
    // The wedding may have landings on two empty spots, and Pip can't be at both. A row of things
    // would hide her face too, so she only collects them in the close-ups.
    if stage.day == wedding_day and garden.at(spot) == :empty { continue }
    scene_at(pen, stage, garden, spot, landed)
  }
}

// The garden with only the scene at `spot`, for a panel that moves in on it.
pub fn one_spot(pen: Pen, stage: Stage, garden: Garden, spot: Spot, landed: [Landing]) {
  backdrop(pen, stage, landed)
  scene_at(pen, stage, garden, spot, landed)
}

fn backdrop(pen: Pen, stage: Stage, landed: [Landing]) {
  scenery.garden(pen, stage.day)
  if stage.day == wedding_day {
    guests.crowd(pen, mood_after(landed) else :calm, stage.time)
    scenery.bunting(pen)
  }
}

fn scene_at(pen: Pen, stage: Stage, garden: Garden, spot: Spot, landed: [Landing]) {
  mood = mood_after(landed.filter(it => it.flight.spot == spot))
  pen.at(scenery.middle_of(spot), scenery.ground, scale: figure_scale, () => {
    scene(pen, stage, garden, garden.at(spot), mood)
  })
}

fn mood_after(landed: [Landing]) -> Mood? {
  if landed.is_empty() { return none }
  if landed.any(it => it.luck() == :disaster) { return :shocked }
  if landed.any(it => it.luck() == :lucky) { :happy } else { :calm }
}

fn scene(pen: Pen, stage: Stage, garden: Garden, shown: Scene, mood: Mood?) {
  match shown {
    // Pip comes to collect whatever lands on nobody.
    :empty => if mood is not none {
      pen.at(
        -55,
        0,
        () => people.draw(pen, stage.figure(:pip, if stage.day == 1 { :shocked } else { :sly })),
      )
    }
    :search(who, _) => {
      equipment.hole(pen)
      equipment.detector(pen)
      pen.at(-55, 0, () => people.draw(pen, Figure {
        ..stage.figure(who, mood else :worried),
        is_working: true,
      }))
    }
    :busy(activity) => {
      equipment.draw(pen, activity, stage.time)
      host(pen, stage, activity, mood else usual_mood(activity))
      company(pen, stage, garden, activity, mood)
    }
  }
}

table usual_mood(activity: Activity) -> Mood {
  :nap or :yoga                      => :asleep
  :barbecue or :inspection or :photo => :cross
  :marrow or :bonfire or :fishing or :tea or :toast or :buffet or :jelly => :worried
  :band or :trampoline               => :happy
  :washing or :cricket or :digging or :statue or :vows or :tent => :calm
}

fn host(pen: Pen, stage: Stage, activity: Activity, mood: Mood) {
  figure = Figure {
    ..stage.figure(activity.host, mood),
    is_working: activity is :fishing | :cricket | :inspection | :vows,
    is_seated: activity is :nap | :tea | :yoga,
  }

  lift = if activity == :trampoline { 28.0 + 10.0 * (3.0 * stage.time).sin().abs() } else { 0.0 }
  pen.at(if activity == :vows { -68.0 } else { -55.0 }, -lift, () => people.draw(pen, figure))
}

// Clive misses his own wedding if he's searching the pond.
fn couple(pen: Pen, stage: Stage, garden: Garden, mood: Mood?) {
  groom = Figure { ..stage.figure(:clive, mood else :worried), is_working: true }
  bride = Figure { ..stage.figure(:bea, mood else :calm), is_working: true }
  if not garden.is_hosting(:clive) { pen.at(0, 0, () => people.draw(pen, groom)) }
  if stage.is_veil_on {
    pen.at(96, -112, scale: 1.9, turn: -0.3, () => props.draw(pen, :veil))
  }

  pen.at(74, 0, flip: true, () => people.draw(pen, bride))
}

fn sitters(pen: Pen, mood: Mood) {
  pen.at(62, 0, scale: 0.85, flip: true, () => guests.guest(pen, 8, mood))
  pen.at(98, 0, scale: 0.85, flip: true, () => guests.guest(pen, 9, mood))
}

// The people who take part, other than the host.
fn company(pen: Pen, stage: Stage, garden: Garden, activity: Activity, mood: Mood?) {
  if activity == :vows { couple(pen, stage, garden, mood) }
  if activity == :photo {
    // On the patio they move in from the panel's edge.
    across = if garden.at(:patio) == :busy(:photo) { -10.0 } else { 0.0 }
    pen.at(across, 0, () => sitters(pen, mood else :asleep))
  }

  if activity == :tent {
    pen.at(44, -22, scale: 0.7, flip: true, () => faces.head(pen, :bea, mood else :calm, false))
  }
}

// Where in the garden a thing meets what's going on.
pub fn target(garden: Garden, spot: Spot) -> (F64, F64) {
  height = if garden.at(spot) is :busy(activity) { target_height(activity) } else { 48.0 }

  // At the photo it lands on the camera, which keeps it off the sitters' faces.
  across = if garden.at(spot) == :busy(:photo) { 0.0 } else { 30.0 }
  (scenery.middle_of(spot) + across, scenery.ground - figure_scale * height)
}

table target_height(activity: Activity) -> F64 {
  :statue or :jelly                                   => 112.0
  :washing or :barbecue or :band or :tea or :bonfire or :tent => 84.0
  :yoga or :digging or :inspection or :photo or :vows => 52.0
  :marrow or :nap or :fishing or :cricket or :trampoline or :toast or :buffet => 66.0
}
