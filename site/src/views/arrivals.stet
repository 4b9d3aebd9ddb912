// The arrivals board under the strip.
import ../comic/outlook { Arrival }
import ../story/dates
import ./canvases { ThingIcon }

pub view Arrivals(arrivals: [Arrival]) {
  <section class="arrivals" aria-label="In the air">
    <h2>"In the air"</h2>
    if arrivals.is_empty() { <p>"Nothing but birds."</p> }
    <ul>
      for arrival in arrivals {
        flight = arrival.flight
        <li>
          <ThingIcon thing={flight.thing} condition={flight.condition}/>
          <span class="kicker">{dates.date(flight.lands_on())}</span>
          <b>"The {flight.thing.noun}"</b>
          <small>"{arrival.heading_for.title()}, at the {flight.spot.name}"</small>
          if arrival.heading_for != arrival.aimed_at { <mark>"Change of plan!"</mark> }
        </li>
      }
    </ul>
  </section>
}
