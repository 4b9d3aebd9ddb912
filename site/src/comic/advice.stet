// What the player is told before a throw.
import ../rules/family
import ../rules/garden { Scene }
import ../rules/month { Month }
import ../rules/sky { Flight }
import ../story/dates { weekday }
import ../story/needs { needs }
import ../story/scrape { WayOut }

// Says why a thing can't be thrown, or else who would miss it.
pub fn on_throwing(month: Month, way: WayOut) -> Text {
  if month.sky.aloft(month.today).first_where(it => it.thing == way.thing) is some(flight) {
    return "In the air until {weekday(flight.lands_on())}."
  }

  trial = Flight { thing: way.thing, condition: way.condition, spot: :lawn, thrown_on: month.today }
  var sky = copy month.sky
  _ = sky.throw(trial)
  need = needs.first_where(it => sky.keeping(it.thing, it.day) == trial)
    else return "Nobody will go looking for it."
  response = match need.remedy {
    _ if family.reaction(need, needs, sky) == :uses_replacement => "but has a replacement"
    :search(spot) => "and will search the {spot.name}"
    :replace(_) => "and will replace it"
  }

  "{need.who.title} needs it on {weekday(need.day)}, {response}."
}

pub fn on_aiming(scene: Scene) -> Text {
  match scene {
    :empty => "A safe landing, as things stand."
    :busy(activity) => activity.hint
    :search(_, thing) => "Only the {thing.noun} would be welcome."
  }
}
