// Which of the story's things a panel may show. `painter.paint` is proved to draw no others, so a
// new drawing of a thing has to be listed here. things.tests checks the lists against the sky.
import ../comic/continuity
import ../comic/panel { Exhibit, Panel }
import ../rules/garden { Scene }
import ../rules/sky { Flight, Sky }
import ../story/things { Spot, Thing }

pub fn has_scene(panel: Panel, scene: Scene) -> Bool {
  Spot.all.any(spot => scene_shown(panel, spot) == scene)
}

fn scene_shown(panel: Panel, spot: Spot) -> Scene {
  match panel.shot {
    :overview(garden, _) | :forecast(garden, _, _) => garden.at(spot)
    :close_up(garden, landing) if landing.flight.spot == spot => garden.at(spot)
    :new_plan(garden, planned, _) if planned == spot => garden.at(spot)
    else => :empty
  }
}

pub fn is_wig_worn(panel: Panel) -> Bool {
  if panel.in_the_air.has(:wig) { return false }
  if panel.shot is :talk(talk) {
    return talk.other == :sneed and talk.evidence.all(it => it.thing != :wig)
  }

  Spot.all.any(spot => scene_shown(panel, spot).host() == :sneed)
}

// What's used in the garden. Big Norman isn't here, since he's a different gnome.
pub fn is_in_garden(panel: Panel, thing: Thing) -> Bool {
  match thing {
    :veil => has_scene(panel, :busy(:vows)) and not panel.in_the_air.has(:veil)
    :wedding_cake => has_scene(panel, :busy(:buffet))
    else => false
  }
}

pub fn on_table(panel: Panel) -> List<Exhibit> {
  if panel.shot is :talk(talk) { talk.evidence } else { [] }
}

// What's going up or coming down.
pub fn flying(panel: Panel) -> List<Flight> {
  match panel.shot {
    :overview(_, landings) => landings.map(it => it.flight)
    :close_up(_, landing) => [landing.flight]
    :forecast(_, due, some(aim)) => due + [aim]
    :forecast(_, due, none) => due
    :toss(flight) => [flight]
    :talk(_) | :new_plan(_, _, _) => []
  }
}

// What's only an outline, because it's missed.
pub fn gap(panel: Panel) -> Thing? {
  if panel.shot is :talk(talk) { talk.gap } else { none }
}

// The buffet's cake is left to a test, since it's the jelly's plan that keeps it out of sight.
pub proof fn nothing_in_flight_is_at_hand(panel: Panel, sky: Sky, thing: Thing) {
  require continuity.minds_the_sky(panel, sky) and continuity.is_away(panel, sky, thing)
  claim every shown in on_table(panel) { shown.thing != thing }
  claim if thing == :wig { not is_wig_worn(panel) }
  claim if thing != :wedding_cake { not is_in_garden(panel, thing) }
}
