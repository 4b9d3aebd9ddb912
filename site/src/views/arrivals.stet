// The arrivals board under the strip.
import ../comic/offers
import ../comic/outlook
import ../rules/favour { Favour }
import ../rules/month { Month }
import ../story/dates
import ./canvases { ThingIcon }

pub view Arrivals(month: Month, on.ask: Favour) {
  live arrivals = outlook.arrivals(month)
  live first_with_offer = offers.first_with_offer(month)

  <section class="arrivals" aria-label="In the air">
    <h2>"In the air"</h2>
    if @arrivals.is_empty() { <p>"Nothing but birds."</p> }
    <ul>
      for arrival in @arrivals {
        flight = arrival.flight
        <li>
          <ThingIcon thing={flight.thing} condition={flight.condition}/>
          <span class="kicker">{dates.date(flight.lands_on())}</span>
          <b>"The {flight.thing.noun}, {flight.condition.name}"</b>
          <small>"{arrival.heading_for.title()}, at the {flight.spot.name}"</small>
          if arrival.heading_for != arrival.aimed_at { <mark>"Change of plan!"</mark> }
          for i, favour in month.offers(flight) key favour.who {
            <div class="offer">
              <button
                id={if flight == @first_with_offer and i == 0 { "first-offer" } else { none }}
                on.click={on.ask(favour)}
              >
                {offers.title(month, favour)}
              </button>
              for effect in offers.effects(month, favour) { <p>{effect}</p> }
            </div>
          }
        </li>
      }
    </ul>
  </section>
}
