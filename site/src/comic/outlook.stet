// What's in the air, and what each thing is now heading for.
import ../rules/garden { Garden, Scene }
import ../rules/month { Month }
import ../rules/sky { Flight }

// `aimed_at` is what was planned for the spot when the thing was thrown.
pub data Arrival { key flight: Flight, aimed_at: Scene, heading_for: Scene }

pub fn arrivals(month: Month) -> List<Arrival> {
  month.sky.aloft(month.today).map(flight => Arrival {
    flight,
    aimed_at: Garden(month.sky, flight.lands_on(), flight.thrown_on).at(flight.spot),
    heading_for: Garden(month.sky, flight.lands_on(), month.today).at(flight.spot),
  })
}
