// The wide pencil panel of next week, on which Pip aims her throw.
import ../rules/month { Month }
import ../rules/plans
import ../rules/sky { Flight, days_aloft }
import ../story/dates { date }
import ../story/things { Spot }
import ./airborne
import ./panel { Panel }

// The garden a week from today, as it's planned so far.
pub fn forecast(month: Month, aim: Flight?) -> Panel {
  claim result.shot is :forecast(garden, due, shown)
    and shown == aim
    and due == month.sky.flights.filter(flight => flight.thrown_on == month.today)
    and every spot: Spot {
      garden.at(spot)
        == plans.scene_at(month.sky, month.favours, month.today + 7, month.today, spot)
    }

  day = month.today + days_aloft
  due = month.sky.landings(day)
  var throws = copy due
  if aim is some(flight) { throws.push(flight) }
  Panel {
    shot: :forecast(month.planned_for(day), due, aim),
    day,
    in_the_air: airborne.during_landings(throws, day),
    caption: "{date(day)}, as pencilled in. Plans can change.",
  }
}
