// The local paper's account of the month, which ends the game.
import ../rules/garden { Garden }
import ../rules/landing { Landing }
import ../rules/month { Month, Tally }
import ../rules/owing
import ../story/dates { wedding_day }
import ../story/things { Spot, Thing }
import ./airborne

// A test plays a game that earns them all.
pub const most_stars = 37

pub fn headline(tally: Tally) -> Text {
  balance = tally.stars - tally.days_grounded
  if balance == most_stars { return "Child Declared Miracle by Vicar" }
  if balance >= 20 { return "Luckiest Garden in England" }
  if balance >= 0 { return "Couple Wed Despite Weather" }
  if balance >= -25 { return "Family to Wear Helmets Outdoors" }
  "Local Girl Grounded for the Summer"
}

pub fn report(month: Month) -> List<Text> {
  landings = landing.landings(month.sky, month.favours, wedding_day)
  weather = if landings.is_empty() {
    "The sky behaved itself throughout."
  } else {
    landings.map(incident).join(" ")
  }

  vows = if garden.is_groom_at_the_pond(month.sky, month.favours) {
    " Clive shouted his vows from the pond."
  } else {
    ""
  }

  missing = airborne.after_landings(month.sky, wedding_day)
  tally = month.tally()
  [
    "Beatrice and Clive were married on Tuesday, in a garden full of hats.{vows} {weather}",
    if missing.is_empty() {
      "Nothing at all was missing."
    } else {
      "They managed without {listed(missing)}."
    },
    attractions(Garden.on(month.sky, month.favours, wedding_day)) + opinions(month),
    "The bride's niece, Pip, ends the month with {tally.stars} of a possible {most_stars} gold stars,"
      + " and {tally.days_grounded.with_noun("day", "days")} to serve. She was last seen measuring the fence.",
  ]
}

fn attractions(wedding: Garden) -> Text {
  sights = Spot.all.map(spot => {
    sight = if wedding.at(spot) == :empty { "nothing" } else { wedding.at(spot).mention() }
    "{sight} {if spot is :pond | :roses { "at" } else { "on" }} the {spot.name}"
  })

  "Guests found {sights[..3].join(", ")} and {sights[3]}."
}

fn opinions(month: Month) -> Text {
  var words = ""
  if owing.best_friend(month.sky, month.favours) is some(who) {
    words.add(" Pip's best friend on the day was {who.mention()}.")
  }

  if owing.worst_enemy(month.sky, month.favours) is some(who) {
    words.add(" Pip's worst enemy was {who.mention()}.")
  }

  words
}

fn incident(landing: Landing) -> Text {
  reception = match landing.luck() {
    :lucky => "to warm applause"
    :harmless => "and was politely ignored"
    :disaster => "to screams"
  }

  flight = landing.flight
  "A {flight.condition.name} {flight.thing.noun} came down on the {flight.spot.name}, {reception}."
}

fn listed(things: [Thing]) -> Text {
  names = things.map(thing => "the {thing.noun}")
  if names.size == 1 { return names[0] }
  "{names[..names.size - 1].join(", ")} or {names[names.size - 1]}"
}

expect listed([:veil]) == "the veil"
expect listed([:frog, :veil, :ring_box]) == "the frog, the veil or the ring box"
expect headline(Tally { stars: 22, days_grounded: 2 }) == "Luckiest Garden in England"
expect headline(Tally { stars: 22, days_grounded: 3 }) == "Couple Wed Despite Weather"
expect headline(Tally { stars: 3, days_grounded: 4 }) == "Family to Wear Helmets Outdoors"
