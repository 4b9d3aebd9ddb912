// The page: a masthead, a day's strip, and whatever Pip can do next.
import widgets/dialog
import ./comic/gazette
import ./comic/headings
import ./comic/strip
import ./game
import ./rules/favour { Favour }
import ./rules/month { Choice, Month, last_strip }
import ./views/archive { Archive }
import ./views/arrivals { Arrivals }
import ./views/canvases { Title }
import ./views/chooser { Chooser }
import ./views/cut_out { CutOut }
import ./views/standings { Standings }
import ./views/tiers { Tiers }

// Earlier days are never rubbed out unless the player has agreed to it.
claim before game.rewind(_) { dialog.confirm returned true }
claim never uses Month.rewind except [game.rewind]

// The earlier strip that's being read again, if any.
var rereading: Int? = none

live shown = min(@rereading else game.current.today, game.current.today)

fn show(day: Int) {
  @rereading = if day < game.current.today { day } else { none }
  Window.focus("date")
  Window.scroll_to("top")
}

fn choose(choice: Choice) {
  game.choose(choice)
  follow_the_move()
}

fn ask(favour: Favour) {
  game.ask(favour)
  follow_the_move()

  // The offers are far below the row that this has added to the strip.
  if game.current.favours.last() == favour { Window.scroll_to("last-row") }
}

fn follow_the_move() {
  // The tab may have caught up with another one instead.
  if not game.current.can_take_back() { return show(game.current.today) }
  Window.focus(if game.current.open_scrape() is none { "onward" } else { "take-back" })
}

action play_again_from(day: Int) {
  skip if running

  question = "Play again from {headings.heading(day)}?"
  if await dialog.confirm(
    question,
    detail: "Pip's choices from that morning on will be rubbed out.",
    accept: "Rub them out",
    is_destructive: true,
  ) {
    game.rewind(day)
    show(day)
  }
}

view Page() {
  live tiers = strip.tiers(game.current, @shown)

  <main class="light" id="top">
    <header class="masthead">
      <h1><Title/></h1>
      <Tally/>
    </header>
    <Archive month={game.current} shown={@shown} on.pick={show(value)}/>
    <div class="dateline">
      <h2 id="date" tabindex="-1">{headings.heading(@shown)}</h2>
      <p>{headings.standfirst(@shown)}</p>
      <CutOut day={@shown} tiers={@tiers}/>
    </div>
    <Tiers key={@shown} tiers={@tiers}/>
    if @shown < game.current.today {
      <BackNumber/>
    } else if @shown < last_strip {
      <Today/>
    } else {
      <Ending/>
    }
    <Standings month={game.current}/>
    if @shown == game.current.today and @shown < last_strip {
      <Arrivals month={game.current} on.ask={ask(value)}/>
    }
    <dialog.ConfirmDialog/>
  </main>
}

view Tally() {
  live tally = game.current.tally()

  <dl class="tally">
    <div class="stars"><dt>"Gold stars"</dt><dd>"{@tally.stars}"</dd></div>
    <div class="grounded"><dt>"Days grounded"</dt><dd>"{@tally.days_grounded}"</dd></div>
  </dl>
}

view Today() {
  live open = game.current.open_scrape()

  if game.current.can_take_back() {
    <div class="actions">
      <button id="take-back" on.click={game.take_back()}>"Take it back"</button>
      if @open is none {
        <button
          id="onward"
          class="primary"
          on.click={
            game.turn_page()
            show(game.current.today)
          }
        >
          "Next strip"
        </button>
      }
    </div>
  }
  if @open is some(scrape) {
    <Chooser
      key={game.current.choices}
      month={game.current}
      scrape={scrape}
      on.choose={choose(value)}
    />
  }
}

view BackNumber() {
  <div class="actions">
    <button on.click={play_again_from(@shown)}>"Play again from here"</button>
    <button on.click={show(game.current.today)}>"Back to today"</button>
    <button class="primary" on.click={show(@shown + 1)}>"Next strip"</button>
  </div>
}

view Ending() {
  <article class="gazette">
    <p class="kicker">"The Parish Gazette"</p>
    <h2>{gazette.headline(game.current.tally())}</h2>
    for paragraph in gazette.report(game.current) { <p class="story">{paragraph}</p> }
    <div class="actions">
      <button class="primary" on.click={play_again_from(1)}>"Play June again"</button>
    </div>
  </article>
}
