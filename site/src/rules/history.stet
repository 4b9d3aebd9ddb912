// What a list of choices means, going by the script alone. Only claims use this, and it calls none
// of the code that they judge. The choice at index `turn` settles `scrapes[turn]`.
import ../story/scrape { scrapes }
import ./month { Choice }
import ./sky { Flight }

// Whether the choice at `turn` could have been made after those before it. A thing has to be one of
// that scrape's, and not to have been thrown in the six days before.
pub spec fn is_allowed(choices: [Choice], turn: Int) -> Bool {
  if not (0 <= turn < choices.size and turn < scrapes.size) { return false }
  :throw(thing, _) = choices[turn] else return true
  is_offered = any way in scrapes[turn].ways_out { way.thing == thing }
  is_offered and every earlier in 0..turn {
    if choices[earlier] is :throw(other, _) and other == thing {
      scrapes[turn].day - scrapes[earlier].day >= 7
    }
  }
}

// The story's lost ball, and then each throw: on its scrape's day, in the condition that the scrape
// gives the thing, and at the chosen spot.
pub spec fn flights_of(choices: [Choice]) -> [Flight] {
  claim every flight in result {
    flight.thrown_on == -6 or any turn in 0..min(choices.size, scrapes.size) {
      choices[turn] == :throw(flight.thing, flight.spot) and scrapes[turn].day == flight.thrown_on
    }
  }

  choice = choices.last()
    else return [Flight { thing: :ball, condition: :spinning, spot: :lawn, thrown_on: -6 }]
  turn = choices.size - 1
  flights_of(choices[..turn]) + thrown(choice, turn)
}

spec fn thrown(choice: Choice, turn: Int) -> [Flight] {
  :throw(thing, spot) = choice else return []
  scrape = scrapes.get(turn) else return []
  way = scrape.ways_out.first_where(it => it.thing == thing) else return []
  [Flight { thing, condition: way.condition, spot, thrown_on: scrape.day }]
}

// Dropping the choices from `day` on leaves the earlier throws as they were.
pub proof fn later_choices_throw_later(choices: [Choice], kept: Int, day: Int) {
  require 0 <= kept <= choices.size <= scrapes.size
  require every turn in kept..choices.size { scrapes[turn].day >= day }
  claim flights_of(choices).filter(it => it.thrown_on < day)
    == flights_of(choices[..kept]).filter(it => it.thrown_on < day)

  if kept == choices.size { return }
  turn = choices.size - 1
  later_choices_throw_later(choices[..turn], kept, day)
  prove thrown(choices[turn], turn).filter(it => it.thrown_on < day) == []
}

pub proof fn each_throw_is_recorded(choices: [Choice]) {
  require every turn in 0..choices.size { is_allowed(choices, turn) }
  claim every turn, choice in choices {
    if choice is :throw(thing, _) {
      any flight in flights_of(choices) {
        flight.thing == thing and flight.thrown_on == scrapes[turn].day
      }
    }
  }

  if choices.is_empty() { return }
  each_throw_is_recorded(choices[..choices.size - 1])
}
