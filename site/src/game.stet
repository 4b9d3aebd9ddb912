// The game that's being played. Only Pip's choices are saved, and the rest is replayed from them.
import json { Json }
import storage
import ./rules/month { Choice, Month, replay }
import ./story/scrape { scrapes }

data Save { choices: List<Choice> = [], today: Int = 1 }
Save is Json

live save = storage.slot("month", Save {})

pub live current = replay(@save.value.choices, @save.value.today)

// Only a choice that was made today can be taken back.
pub live can_take_back = @current.choices.size > scrapes.count(it => it.day < @current.today)

fn keep(played: Month) {
  @save.set(Save { choices: played.choices, today: played.today })
}

pub fn choose(choice: Choice) {
  var played = copy @current
  if played.choose(choice) { keep(played) }
}

pub fn take_back() {
  if @can_take_back {
    keep(replay(@current.choices[..@current.choices.size - 1], @current.today))
  }
}

pub fn turn_page() {
  var played = copy @current
  played.next_day()
  keep(played)
}

// Forgets every choice from the morning of `day` on.
pub fn rewind(day: Int) {
  kept = min(scrapes.count(it => it.day < day), @current.choices.size)
  keep(replay(@current.choices[..kept], day))
}
