// A whole game, played the way that the family would: a day at a time, with a paper calendar that's
// rubbed out and written over. It shares only the script with the rules and with their claims.
import ../story/calendar
import ../story/cast { Person, household }
import ../story/needs { Need, needs }
import ../story/outcomes { Luck }
import ../story/scrape { scrapes }
import ../story/things { Condition, Spot, Thing }
import ./favour { Favour }
import ./games
import ./garden { Garden, Scene }
import ./owing
import ./month { Month, Choice, Tally }

data Airborne { thing: Thing, condition: Condition, spot: Spot, days_left: Int }
data Entry { day: Int, spot: Spot, host: Person, scene: Scene }

data Model {
  entries: List<Entry> = [],
  air: List<Airborne> = [
    Airborne { thing: :ball, condition: :spinning, spot: :lawn, days_left: 1 },
  ],
  bought: List<Thing> = [],
  landed: List<(Thing, Condition, Spot, Scene)> = [],
  counts: Map<Person, Int> = Map(),
  tally: Tally = Tally { stars: 0, days_grounded: 0 },
}

fn Model.new() -> Model {
  var model = Model {}
  for day in 1..=36 {
    for spot in Spot.all {
      activity = calendar.booking(day, spot) else continue
      model.entries.push(Entry { day, spot, host: activity.host, scene: :busy(activity) })
    }
  }

  model
}

fn Model.scene(self, day: Int, spot: Spot) -> Scene { @entry(day, spot)?.scene else :empty }

fn Model.entry(self, day: Int, spot: Spot) -> Entry? {
  @entries.first_where(it => it.day == day and it.spot == spot)
}

fn Model.count(self, who: Person) -> Int { @counts.get(who) else 0 }

fn Model.add(edit self, who: Person?, change: Int) {
  if who is some(person) { @counts.get_or_insert(person, 0) += change }
}

fn Model.pencil_in(edit self, entry: Entry) {
  @entries.retain(it => it.day != entry.day or (it.spot != entry.spot and it.host != entry.host))
  @entries.push(entry)
}

fn Model.bring_down(edit self, day: Int) {
  for edit flying in @air { flying.days_left -= 1 }
  for due in @air.filter(it => it.days_left == 0) {
    scene = @scene(day, due.spot)
    @landed.push((due.thing, due.condition, due.spot, scene))
    stakes = if day == 29 { 3 } else { 1 }
    host = @entry(day, due.spot)?.host
    match luck(due, scene) {
      :lucky => {
        @tally.stars += stakes
        @add(host, 1)
      }
      :harmless => {}
      :disaster => {
        @tally.days_grounded += 2 * stakes
        @add(host, -1)
      }
    }
  }

  @air.retain(it => it.days_left > 0)
}

fn luck(due: Airborne, scene: Scene) -> Luck {
  if scene is :search(_, sought) {
    return if sought == due.thing { :lucky } else { outcomes.on_search(due.condition).luck }
  }

  :busy(activity) = scene else return :harmless
  (outcomes.special(activity, due.thing) else outcomes.on_activity(activity, due.condition)).luck
}

fn Model.want(edit self, need: Need) {
  days_left = @air.first_where(it => it.thing == need.thing)?.days_left else return
  if @bought.has(need.thing) { return }
  match need.remedy {
    :search(spot) => for day in need.day + 1..=need.day + days_left {
      @pencil_in(Entry { day, spot, host: need.who, scene: :search(need.who, need.thing) })
    }
    :replace(booking) => {
      @bought.push(need.thing)
      (spot, activity) = (booking.spot, booking.activity)
      for day in booking.first_day..=booking.last_day {
        @pencil_in(Entry { day, spot, host: activity.host, scene: :busy(activity) })
      }
    }
  }
}

// What anyone who owes Pip could do about a thing in the air.
fn Model.offers(self, today: Int, flying: Airborne) -> Set<Favour> {
  (day, spot) = (today + flying.days_left, flying.spot)
  var found = Set<Favour>()
  if day == 29 and spot == :lawn { return found }
  for entry in @entries.filter(it => it.day == day and @count(it.host) > 0) {
    favour = Favour { asked_on: today, who: entry.host, request: :call_off, spot, day }
    if entry.spot == spot {
      found.add(favour)
    } else if entry.scene is :busy(activity)
        and activity is not :fishing | :marrow | :tent | :vows {
      found.add(Favour { ..favour, request: :come_over(activity, @entry(day, spot)?.host) })
    }
  }

  found
}

fn Model.grant(edit self, favour: Favour) {
  (day, spot) = (favour.day, favour.spot)
  @add(favour.who, -1)
  if favour.request == :call_off {
    @entries.retain(it => it.day != day or it.spot != spot)
    return
  }

  own = @entries.first_where(it => it.day == day and it.host == favour.who)
    else panic("they have a plan")
  @add(@entry(day, spot)?.host, -1)
  @pencil_in(Entry { ..own, spot })
}

fn Model.settle(edit self, turn: Int, choice: Choice) {
  match choice {
    :own_up => @tally.days_grounded += 1
    :throw(thing, spot) => for way in scrapes[turn].ways_out.filter(it => it.thing == thing) {
      @air.push(Airborne { thing, condition: way.condition, spot, days_left: 7 })
    }
  }
}

test "each morning's offers, and each evening's landings, score, counts and plans, match the model" (
  picks: List<u8>,
  asks: List<u8>,
) {
  whole = games.played(picks, asks: asks)
  var model = Model(), month = Month(), turn = 0
  for day in 1..=36 {
    model.bring_down(day)
    for need in needs.filter(it => it.day == day) { model.want(need) }
    if day == 29 {
      var friend: Person? = none, enemy: Person? = none, high = 0, low = 0
      for who in household {
        if model.count(who) > high { (friend, high) = (who, model.count(who)) }
        if model.count(who) < low { (enemy, low) = (who, model.count(who)) }
      }

      expect owing.best_friend(whole.sky, whole.favours) == friend
      expect owing.worst_enemy(whole.sky, whole.favours) == enemy
    }

    if day < 30 {
      expect month.sky.aloft(day).map(flight => Set.of(month.offers(flight)))
        == model.air.map(flying => model.offers(day, flying))
    }

    for favour in whole.favours.filter(it => it.asked_on == day) {
      model.grant(favour)
      expect month.ask(favour) and games.on_offer(month) == []
    }

    while turn < whole.choices.size and scrapes[turn].day == day {
      model.settle(turn, whole.choices[turn])
      expect month.choose(whole.choices[turn]) and games.on_offer(month) == []
      turn += 1
    }

    // The last strip shows the whole week after the wedding at once.
    if 30 <= day < 36 { continue }
    expect month.tally() == model.tally
    for standing in month.standings() { expect standing.count == model.count(standing.who) }
    expect model.landed == month.landings().map(it => {
      (it.flight.thing, it.flight.condition, it.flight.spot, it.scene)
    })

    for later in day..=day + 7 {
      garden = Garden(month.sky, month.favours, later, :end_of(day))
      for spot in Spot.all { expect garden.at(spot) == model.scene(later, spot) }
    }

    month.next_day()
  }

  expect model.air.is_empty()
}
