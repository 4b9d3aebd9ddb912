// What the player is told before a throw.
import ../rules/family
import ../rules/garden { Scene }
import ../rules/landing { Landing, fate }
import ../rules/month { Month }
import ../rules/plans { scene_under }
import ../rules/sky { Flight, Sky }
import ../story/dates { weekday }
import ../story/needs { needs }
import ../story/scrape { WayOut }
import ../story/things { Condition, Spot, Thing }

// The sky if Pip throws this now. Any spot will do, since the family doesn't know where it's aimed.
fn sky_after(month: Month, way: WayOut) -> Sky {
  var sky = copy month.sky
  _ = sky.throw(Flight.from(way, :lawn, month.today))
  sky
}

// The condition that a thing's card names and draws.
pub fn condition_on_card(month: Month, way: WayOut) -> Condition {
  // A thing in the air is as it went up, and any other is as it would go up now.
  claim every flight in month.sky.flights {
    if flight.thing == way.thing and month.today - flight.thrown_on < 7 {
      result == flight.condition
    }
  }

  claim if month.sky.can_throw(way.thing, month.today) { result == way.condition }

  flight_of(month, way.thing)?.condition else way.condition
}

fn flight_of(month: Month, thing: Thing) -> Flight? {
  month.sky.aloft(month.today).first_where(flight => flight.thing == thing)
}

// Says why a thing can't be thrown, or else who would miss it, and what they'd do.
pub fn on_throwing(month: Month, way: WayOut) -> Text {
  if flight_of(month, way.thing) is some(flight) {
    return "In the air until {weekday(flight.lands_on())}."
  }

  sky = sky_after(month, way)
  need = needs.first_where(
    it => it.thing == way.thing and sky.keeping(it.thing, it.day)?.thrown_on == month.today
  ) else return "Nobody will go looking for it."
  plan = garden.plan_for(need, sky) else panic("a missing thing always has a plan")
  response = match need.remedy {
    _ if family.reaction(need, needs, sky) == :uses_replacement => "but has a replacement."
    :search(spot) => "and will search the {spot.name}."
    :replace(_) => "and will replace it. {plan.announcement()}"
  }

  "{need.who.title} needs it on {weekday(need.day)}, {response}"
}

pub fn warnings(month: Month, way: WayOut) -> List<Text> {
  diverted(month, way)
    .map(it => "Warning: the {it.flight.thing.noun} would land on {it.scene.mention()} instead.")
}

// The landings that this throw would change, as they'd be if Pip threw and asked nothing more.
fn diverted(month: Month, way: WayOut) -> List<Landing> {
  spec sky = sky_after(month, way)
  claim every it in result {
    month.sky.flights.has(it.flight) and it.scene == scene_under(it.flight, sky, month.favours)
  }

  claim every flight in month.sky.flights {
    is_changed =
      scene_under(flight, sky, month.favours) != scene_under(flight, month.sky, month.favours)
    result.any(it => it.flight == flight) == (month.today - flight.thrown_on < 7 and is_changed)
  }

  after = sky_after(month, way)
  month.sky.aloft(month.today)
    .filter(flight => fate(flight, after, month.favours) != fate(flight, month.sky, month.favours))
    .map(flight => Landing { flight, scene: fate(flight, after, month.favours) })
}

// A card warns of a thing just when the throw would change what it lands on, wherever Pip aims.
pub proof fn a_warning_is_fair(month: Month, way: WayOut, spot: Spot, after: Sky, flight: Flight) {
  require after.flights
    == month.sky.flights
      + [Flight { thing: way.thing, condition: way.condition, spot, thrown_on: month.today }]
  require month.sky.flights.has(flight)
  claim diverted(month, way).any(it => it.flight == flight)
    == (scene_under(flight, after, month.favours) != scene_under(flight, month.sky, month.favours))
  claim every it in diverted(month, way) {
    if it.flight == flight { it.scene == scene_under(flight, after, month.favours) }
  }

  day = flight.thrown_on + 7
  plans.the_past_is_settled(after, sky_after(month, way), month.favours, day, flight.spot)
  if day <= month.today {
    plans.the_past_is_settled(after, month.sky, month.favours, day, flight.spot)
  }
}

pub fn on_aiming(scene: Scene) -> Text {
  match scene {
    :empty => "A safe landing, as things stand."
    :busy(activity) => activity.hint
    :search(_, thing) => "Only the {thing.noun} would be welcome."
  }
}
