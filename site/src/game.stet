// The game that's being played. Only Pip's choices and favours are saved, and the rest is replayed
// from them.
import json { Json }
import storage
import ./rules/favour { Favour }
import ./rules/month { Choice, Month, restore }

data Save { choices: List<Choice> = [], today: Int = 1, favours: List<Favour> = [] }
Save is Json

live save = storage.slot("month", Save {})

pub live current = restore(@save.value.choices, @save.value.favours, @save.value.today)

// A tab that was frozen may have missed another's saves. Its move was then meant for a game that
// has gone, so the move is dropped, and the tab catches up.
fn keep(played: Month) {
  shown = copy @save.value
  @save.change(newest => {
    if newest == shown {
      newest = Save { choices: played.choices, today: played.today, favours: played.favours }
    }
  })
}

pub fn choose(choice: Choice) {
  var played = copy @current
  if played.choose(choice) { keep(played) }
}

pub fn ask(favour: Favour) {
  var played = copy @current
  if played.ask(favour) { keep(played) }
}

pub fn take_back() {
  var played = copy @current
  played.take_back()
  keep(played)
}

pub fn turn_page() {
  var played = copy @current
  played.next_day()
  keep(played)
}

pub fn rewind(day: Int) {
  var played = copy @current
  played.rewind(day)
  keep(played)
}
