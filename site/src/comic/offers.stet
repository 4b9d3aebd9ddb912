// What the player is told of a favour before asking it.
import ../rules/favour { Favour }
import ../rules/garden { Garden }
import ../rules/landing { Landing }
import ../rules/month { Month, can_ask }
import ../rules/plans
import ../rules/sky { Flight }
import ./advice

// The first thing on the board that has an offer under it.
pub fn first_with_offer(month: Month) -> Flight? {
  // There's one just when some favour can be asked.
  claim if result is some(flight) {
    month.offers(flight).first() is some(favour) and can_ask(month, favour)
  } else {
    every favour: Favour { not can_ask(month, favour) }
  }

  month.sky.aloft(month.today).first_where(flight => not month.offers(flight).is_empty())
}

// Who would do what, and who would be pushed out.
pub fn title(month: Month, favour: Favour) -> Text {
  there = month.planned_for(favour.day).at(favour.spot)
  (who, their) = (favour.who.mention(), favour.who.possessive())
  :come_over(activity, pushes_out) =
    favour.request else return "Ask {who} to call off {their} {there.noun()}"
  wish = "Ask {who} to bring {their} {activity.noun} to the {favour.spot.name}"
  loser = pushes_out else return wish
  "{wish}, pushing out {loser.mention()}'s {there.noun()}"
}

pub fn effects(month: Month, favour: Favour) -> List<Text> {
  affected(month, favour).map(it => {
    "The {it.flight.thing.noun} would land on {it.scene.mention()} instead. {advice.on_aiming(it.scene)}"
  })
}

// The things that would be heading for something else, going by today's plans as the board does.
fn affected(month: Month, favour: Favour) -> List<Landing> {
  require favour.day > month.today
  spec sky = month.sky
  spec today = month.today
  claim every it in result {
    it.scene == plans.scene_at(
      sky,
      month.favours + [favour],
      it.flight.thrown_on + 7,
      today,
      it.flight.spot,
    )
  }

  claim result.map(it => it.flight) == sky.flights.filter(flight => {
    (day, spot) = (flight.thrown_on + 7, flight.spot)
    today < day
      and plans.scene_at(sky, month.favours + [favour], day, today, spot)
        != plans.scene_at(sky, month.favours, day, today, spot)
  })

  before = month.planned_for(favour.day)
  after = Garden(month.sky, month.favours + [favour], favour.day, :end_of(month.today))
  prove every flight in sky.flights {
    if flight.thrown_on + 7 != favour.day {
      plans.entries(sky, month.favours + [favour], flight.thrown_on + 7, today)
        == plans.entries(sky, month.favours, flight.thrown_on + 7, today)
    }
  } by {
    plans.a_favour_is_for_one_day(sky, month.favours, favour, flight.thrown_on + 7, today)
  }

  month.sky.flights
    .filter(
      flight => flight.lands_on() == favour.day and after.at(flight.spot) != before.at(flight.spot)
    )
    .map(flight => Landing { flight, scene: after.at(flight.spot) })
}
