// A whole game, played the way that the family would: a day at a time, with a paper calendar that's
// rubbed out and written over. It shares only the script with the rules and with their claims.
import ../story/calendar
import ../story/cast { Person }
import ../story/needs { Need, needs }
import ../story/outcomes { Luck }
import ../story/scrape { scrapes }
import ../story/things { Condition, Spot, Thing }
import ./games
import ./garden { Garden, Scene }
import ./month { Choice, Tally, replay }

data Airborne { thing: Thing, condition: Condition, spot: Spot, days_left: Int }
data Entry { day: Int, spot: Spot, host: Person, scene: Scene }

data Model {
  entries: List<Entry> = [],
  air: List<Airborne> = [
    Airborne { thing: :ball, condition: :spinning, spot: :lawn, days_left: 1 },
  ],
  bought: List<Thing> = [],
  landed: List<(Thing, Condition, Spot, Scene)> = [],
  counts: Map<Person, Int> = Map(),
  tally: Tally = Tally { stars: 0, days_grounded: 0 },
}

fn Model.new() -> Model {
  var model = Model {}
  for day in 1..=36 {
    for spot in Spot.all {
      activity = calendar.booking(day, spot) else continue
      model.entries.push(Entry { day, spot, host: activity.host, scene: :busy(activity) })
    }
  }

  model
}

fn Model.scene(self, day: Int, spot: Spot) -> Scene { @entry(day, spot)?.scene else :empty }

fn Model.entry(self, day: Int, spot: Spot) -> Entry? {
  @entries.first_where(it => it.day == day and it.spot == spot)
}

fn Model.count(self, who: Person) -> Int { @counts.get(who) else 0 }

fn Model.add(edit self, who: Person?, change: Int) {
  if who is some(person) { @counts.get_or_insert(person, 0) += change }
}

fn Model.pencil_in(edit self, entry: Entry) {
  @entries.retain(it => it.day != entry.day or (it.spot != entry.spot and it.host != entry.host))
  @entries.push(entry)
}

fn Model.bring_down(edit self, day: Int) {
  for edit flying in @air { flying.days_left -= 1 }
  for due in @air.filter(it => it.days_left == 0) {
    scene = @scene(day, due.spot)
    @landed.push((due.thing, due.condition, due.spot, scene))
    stakes = if day == 29 { 3 } else { 1 }
    host = @entry(day, due.spot)?.host
    match luck(due, scene) {
      :lucky => {
        @tally.stars += stakes
        @add(host, 1)
      }
      :harmless => {}
      :disaster => {
        @tally.days_grounded += 2 * stakes
        @add(host, -1)
      }
    }
  }

  @air.retain(it => it.days_left > 0)
}

fn luck(due: Airborne, scene: Scene) -> Luck {
  if scene is :search(_, sought) {
    return if sought == due.thing { :lucky } else { outcomes.on_search(due.condition).luck }
  }

  :busy(activity) = scene else return :harmless
  (outcomes.special(activity, due.thing) else outcomes.on_activity(activity, due.condition)).luck
}

fn Model.want(edit self, need: Need) {
  days_left = @air.first_where(it => it.thing == need.thing)?.days_left else return
  if @bought.has(need.thing) { return }
  match need.remedy {
    :search(spot) => for day in need.day + 1..=need.day + days_left {
      @pencil_in(Entry { day, spot, host: need.who, scene: :search(need.who, need.thing) })
    }
    :replace(booking) => {
      @bought.push(need.thing)
      (spot, activity) = (booking.spot, booking.activity)
      for day in booking.first_day..=booking.last_day {
        @pencil_in(Entry { day, spot, host: activity.host, scene: :busy(activity) })
      }
    }
  }
}

fn Model.settle(edit self, turn: Int, choice: Choice) {
  match choice {
    :own_up => @tally.days_grounded += 1
    :throw(thing, spot) => for way in scrapes[turn].ways_out.filter(it => it.thing == thing) {
      @air.push(Airborne { thing, condition: way.condition, spot, days_left: 7 })
    }
  }
}

test "each evening's landings, score, counts and plans for the week match the model" (
  picks: List<u8>,
) {
  choices = games.played(picks).choices
  var model = Model(), turn = 0
  for day in 1..=36 {
    model.bring_down(day)
    for need in needs.filter(it => it.day == day) { model.want(need) }
    while turn < choices.size and scrapes[turn].day == day {
      model.settle(turn, choices[turn])
      turn += 1
    }

    // The last strip shows the whole week after the wedding at once.
    if 30 <= day < 36 { continue }
    month = replay(choices[..turn], day)
    expect month.tally() == model.tally
    for standing in month.standings() { expect standing.count == model.count(standing.who) }
    expect model.landed == month.landings().map(it => {
      (it.flight.thing, it.flight.condition, it.flight.spot, it.scene)
    })

    for later in day..=day + 7 {
      garden = Garden(month.sky, month.favours, later, day)
      for spot in Spot.all { expect garden.at(spot) == model.scene(later, spot) }
    }
  }

  expect model.air.is_empty()
}
