// Today's scrape, while Pip decides what to throw and where.
import ../comic/advice
import ../comic/forecast { forecast }
import ../comic/offers
import ../comic/scrape_row { predicament }
import ../rules/garden { Garden }
import ../rules/month { Choice, Month }
import ../rules/sky { Flight, days_aloft }
import ../story/dates { weekday }
import ../story/scrape { Scrape, WayOut }
import ../story/things { Spot }
import ./canvases { PanelCanvas, ThingIcon }

pub view Chooser(month: Month, scrape: Scrape, on.choose: Choice) {
  var held = scrape.ways_out.first_where(way => month.sky.can_throw(way.thing, month.today))
  var target: Spot? = none

  live aim = flight_for(@held, @target, month.today)
  live garden = month.planned_for(month.today + days_aloft)

  <section class="chooser" aria-label="Today's scrape">
    <PanelCanvas panel={predicament(month, month.choices.size)}/>
    <fieldset class="things">
      <legend>"1. What goes over the fence?"</legend>
      for way in scrape.ways_out {
        <ThingCard month={month} way={way} is_held={@held == way} on.pick={@held = way}/>
      }
    </fieldset>
    // A click on the forecast is a shortcut. The radio buttons below do the same for a keyboard.
    <div class="forecast" role="presentation" on.click={@target = spot_under(event)}>
      <PanelCanvas panel={forecast(month, @aim)}/>
    </div>
    <fieldset class="spots">
      <legend>"2. Where does it land next {weekday(month.today)}?"</legend>
      for spot in Spot.all {
        <SpotCard
          garden={@garden}
          spot={spot}
          is_target={@target == spot}
          on.pick={@target = spot}
        />
      }
    </fieldset>
    <div class="actions">
      if offers.first_with_offer(month) is not none {
        <a href="#first-offer" on.click.prevent={show_first_offer()}>"Ask a favour first"</a>
      }
      <button on.click={on.choose(:own_up)}>"Own up (grounded 1 day)"</button>
      <button
        class="primary"
        disabled={@aim is none}
        on.click={if @aim is some(flight) { on.choose(:throw(flight.thing, flight.spot)) }}
      >
        if @held is none {
          "Nothing left to throw"
        } else if @target is none {
          "Pick a spot"
        } else {
          "Throw it!"
        }
      </button>
    </div>
  </section>
}

// Following the link would also change the address, and give Back a step that does nothing.
fn show_first_offer() {
  Window.focus("first-offer")
  Window.scroll_to("first-offer")
}

fn flight_for(held: WayOut?, target: Spot?, today: Int) -> Flight? {
  Flight.from(try held, try target, today)
}

fn spot_under(event: PointerEvent) -> Spot {
  Spot.all[(4.0 * event.x / event.width).floor().to_int_clamped(0, 3)]
}

view ThingCard(month: Month, way: WayOut, is_held: Bool, on.pick) {
  live condition = advice.condition_on_card(month, way)

  <label class="option">
    <input
      type="radio"
      name="thing"
      value={way.thing.name}
      checked={is_held}
      disabled={not month.sky.can_throw(way.thing, month.today)}
      on.change={on.pick()}
    />
    <ThingIcon thing={way.thing} condition={@condition}/>
    <span>
      <b>"The {way.thing.noun}, " <i>{@condition.name}</i></b>
      <small>{advice.on_throwing(month, way)}</small>
      for warning in advice.warnings(month, way) { <strong>{warning}</strong> }
    </span>
  </label>
}

view SpotCard(garden: Garden, spot: Spot, is_target: Bool, on.pick) {
  <label class="option">
    <input type="radio" name="spot" value={spot.name} checked={is_target} on.change={on.pick()}/>
    <span>
      <span class="kicker">{spot.name}</span>
      <b>{garden.at(spot).title()}</b>
      <small>{advice.on_aiming(garden.at(spot))}</small>
    </span>
  </label>
}
