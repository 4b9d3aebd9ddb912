// The page: a masthead, the day's strip, and whatever Pip can do next.
import ./comic/outlook
import ./comic/strip
import ./game
import ./rules/month { last_strip }
import ./views/arrivals { Arrivals }
import ./views/canvases { Title }
import ./views/chooser { Chooser }
import ./views/tiers { Tiers }

view Page() {
  <main class="light">
    <header class="masthead" id="top">
      <h1><Title/></h1>
      <Tally/>
    </header>
    <Strip key={game.current.today} day={game.current.today}/>
  </main>
}

view Tally() {
  live tally = game.current.tally()

  <dl class="tally">
    <div class="stars"><dt>"Gold stars"</dt><dd>"{@tally.stars}"</dd></div>
    <div class="grounded"><dt>"Days grounded"</dt><dd>"{@tally.days_grounded}"</dd></div>
  </dl>
}

view Strip(day: Int) {
  <div class="dateline">
    <h2 id="date" tabindex="-1">{strip.heading(day)}</h2>
    <p>{strip.standfirst(day)}</p>
  </div>
  <Tiers tiers={strip.tiers(game.current, day)}/>
  if game.current.open_scrape() is some(scrape) {
    <Chooser
      key={game.current.choices}
      month={game.current}
      scrape={scrape}
      on.choose={
        game.choose(value)
        Window.focus("onward")
      }
    />
  } else {
    <Onward day={day}/>
  }
  if day < last_strip { <Arrivals arrivals={outlook.arrivals(game.current)}/> }
}

view Onward(day: Int) {
  <div class="actions">
    if game.can_take_back {
      <button on.click={game.take_back()}>"Take it back"</button>
    }
    if day < last_strip {
      <button
        id="onward"
        class="primary"
        on.click={
          game.turn_page()
          show_top()
        }
      >
        "Next strip"
      </button>
    }
  </div>
}

fn show_top() {
  Window.focus("date")
  Window.scroll_to("top")
}
