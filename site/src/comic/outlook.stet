// What's in the air, and what each thing is now heading for.
import ../rules/garden { Scene }
import ../rules/landing
import ../rules/month { Month }
import ../rules/plans
import ../rules/sky { Flight }

// `aimed_at` is what was planned for the spot when the thing was thrown.
pub data Arrival { key flight: Flight, aimed_at: Scene, heading_for: Scene }

pub fn arrivals(month: Month) -> List<Arrival> {
  claim result.map(arrival => arrival.flight)
    == month.sky.flights.filter(flight => month.today - flight.thrown_on < 7)

  claim every arrival in result {
    (thrown_on, spot) = (arrival.flight.thrown_on, arrival.flight.spot)
    arrival.aimed_at == plans.scene_at(month.sky, month.favours, thrown_on + 7, thrown_on, spot)
      and arrival.heading_for
        == plans.scene_at(month.sky, month.favours, thrown_on + 7, month.today, spot)
  }

  month.sky.aloft(month.today).map(flight => Arrival {
    flight,
    aimed_at: landing.heading_for(flight, month.sky, month.favours, :end_of(flight.thrown_on)),
    heading_for: landing.heading_for(flight, month.sky, month.favours, :end_of(month.today)),
  })
}
