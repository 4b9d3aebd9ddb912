// Writes each day's strip from what has happened in the game.
import ../rules/family
import ../rules/favour { Favour }
import ../rules/garden { Garden, Plan, is_groom_at_the_pond }
import ../rules/landing { Landing }
import ../rules/month { Choice, Month, last_strip }
import ../rules/owing
import ../rules/sky { Flight, Sky }
import ../story/cast { Mood, Person }
import ../story/dates { date, last_day, wedding_day, weekday }
import ../story/favourites { Favourite, favourite }
import ../story/needs { Need, needs }
import ../story/scrape { Scrape, scrapes }
import ../story/things { Thing }
import ../story/voices { voice }
import ./continuity {
  borrows_nothing, has_their_favourite, is_as_scripted, is_sound, minds_the_sky, minds_the_toast,
}
import ./panel { Exhibit, Panel, Speech, Talk, Verdict }
import ./tier { Tier }

// The strip as far as it has got. It leaves out a scrape that's still open.
pub fn tiers(month: Month, day: Int) -> List<Tier> {
  claim every tier in result { is_sound(tier, month.sky) }

  var found = landing_tiers(month.sky, month.favours, day)
  if day == last_strip {
    for later in day + 1..=last_day { found.append(landing_tiers(month.sky, month.favours, later)) }
  }

  for need in needs.filter(it => it.day == day) {
    found.push(need_tier(need, month.sky, month.favours))
  }

  for favour in month.favours.filter(it => it.asked_on == day) {
    found.push(:panels(favour_row(favour, month.sky, month.favours)))
  }

  for turn, choice in month.choices {
    if scrapes[turn].day == day { found.push(:panels(settled_scrape(month, turn, choice))) }
  }

  found
}

fn absent_all_morning(sky: Sky, day: Int) -> List<Thing> {
  claim every thing: Thing { result.has(thing) == family.is_in_flight(sky, thing, day) }

  Thing.all.filter(thing => sky.keeping(thing, day) is not none)
}

fn landing_tiers(sky: Sky, favours: [Favour], day: Int) -> List<Tier> {
  claim every tier in result { is_sound(tier, sky) }

  // The only aside that this can give is about Clive's vows.
  claim result.any(tier => tier is :aside(_)) == (day == 29 and is_groom_at_the_pond(sky, favours))

  landings = landing.landings(sky, favours, day)
  if landings.is_empty() and day != wedding_day { return [] }
  garden = Garden(sky, favours, day, day)
  absent = sky.aloft(day - 1).map(flight => flight.thing)
  overview = Panel {
    shot: :overview(garden, landings),
    day,
    absent,
    caption: arrival(day, landings),
  }

  close_ups = landings.map(it => Panel {
    shot: :close_up(garden, it),
    day,
    absent,
    speech: Speech { who: it.scene.host() else :pip, words: it.remark() },
    verdict: verdict_on(it),
  })

  prove minds_the_sky(overview, sky)
  if day != wedding_day { return [:panels([overview] + close_ups)] }
  var wedding: List<Tier> = [:panels([overview])]
  if is_groom_at_the_pond(sky, favours) {
    wedding.push(:aside("The vows go ahead, with Clive shouting his from the pond."))
  }

  if not landings.is_empty() { wedding.push(:panels(close_ups)) }
  opinions = friend_and_enemy(sky, favours)
  if not opinions.is_empty() { wedding.push(:panels(opinions)) }
  wedding
}

fn friend_and_enemy(sky: Sky, favours: [Favour]) -> List<Panel> {
  claim every panel in result { minds_the_sky(panel, sky) }
  claim every panel in result { has_their_favourite(panel, sky) and borrows_nothing(panel) }

  (day, absent) = (wedding_day, absent_all_morning(sky, wedding_day))
  var panels = List<Panel>()
  if owing.best_friend(sky, favours) is some(who) {
    evidence = favourite_on_table(who, absent)
    panels.push(Panel {
      shot: :talk(Talk { pip_mood: :happy, other: who, mood: :happy, evidence }),
      day,
      absent,
      caption: "Pip's best friend is {who.mention()}.",
      speech: Speech { who, words: voice(who).as_friend },
    })
  }

  if owing.worst_enemy(sky, favours) is some(who) {
    evidence = favourite_on_table(who, absent)
    panels.push(Panel {
      shot: :talk(Talk { pip_mood: :worried, other: who, mood: :cross, evidence }),
      day,
      absent,
      caption: "Pip's worst enemy is {who.mention()}.",
      speech: Speech { who, words: voice(who).as_enemy },
    })
  }

  panels
}

fn arrival(day: Int, landings: [Landing]) -> Text {
  if day == 1 {
    return "Last Tuesday, Pip's ball went over the fence. Today it came down."
  }

  if landings.is_empty() {
    return "The wedding. Everyone has come, and nothing falls on them."
  }

  if day == wedding_day {
    return "The wedding. Everyone has come, and so has last Tuesday."
  }

  flight = landings[0].flight
  "{date(day)}. Last {weekday(day)}'s {flight.thing.noun} arrives, still {flight.condition.name}."
}

fn verdict_on(landing: Landing) -> Verdict {
  words = match landing.luck() {
    :lucky => landing.stars().with_noun("gold star", "gold stars")
    :harmless => "No harm done"
    :disaster => "Grounded {landing.days_grounded()} days"
  }

  Verdict { luck: landing.luck(), words }
}

fn need_tier(need: Need, sky: Sky, favours: [Favour]) -> Tier {
  claim is_sound(result, sky)

  // A strip shows a fuss just when the family searches for the thing or replaces it.
  claim (result is :panels(_)) == family.is_upset(need, needs, sky)

  wish = "{need.who.title} needs the {need.thing.noun} {need.purpose}."
  match family.reaction(need, needs, sky) {
    :uses_it => :aside("{wish} It's just where it should be.")
    :uses_replacement => :aside("{wish} It's gone again, so its replacement has to do.")
    :searches | :replaces => :panels(fuss(need, sky, favours, wish))
  }
}

fn fuss(need: Need, sky: Sky, favours: [Favour], wish: Str) -> List<Panel> {
  claim every panel in result { minds_the_sky(panel, sky) }
  claim result[1].speech is some(speech) and minds_the_toast(speech.words, need, sky, favours)

  // The sketch is made on the day of the need, and shows the first day of its plan.
  claim result[2].day == need.day
    and result[2].shot is :new_plan(sketched, _)
    and sketched.day
      == if need.remedy is :replace(booking) { booking.first_day } else { need.day + 1 }

  flight = sky.keeping(need.thing, need.day) else panic("nobody fusses over a thing that's at home")
  plan = garden.plan_for(need, sky) else panic("a fuss always leads to a plan")

  // That day's favour comes after the fuss, so it isn't in this sketch.
  earlier = favours.filter(it => it.asked_on < need.day)
  talk = Talk { pip_mood: :sly, other: need.who, mood: :worried, gap: need.thing }
  asking = Panel { shot: :talk(talk), day: need.day, absent: absent_all_morning(sky, need.day) }
  [
    Panel { ..asking, caption: wish, speech: Speech { who: :pip, words: evasion(flight) } },
    Panel {
      ..asking,
      shot: :talk(Talk { ..talk, pip_mood: :shocked, mood: :cross }),
      speech: Speech { who: need.who, words: outcry(need, sky, favours) },
    },
    sketch(plan, sky, earlier, need.day),
  ]
}

// A new plan's first day, as it looks on the morning of `made_on`.
fn sketch(plan: Plan, sky: Sky, favours: [Favour], made_on: Int) -> Panel {
  claim minds_the_sky(result, sky)

  away = sky.flights.filter(it => it.thrown_on < made_on and it.lands_on() >= plan.first_day)
  Panel {
    shot: :new_plan(Garden(sky, favours, plan.first_day, made_on), plan.spot),
    day: made_on,
    absent: away.map(flight => flight.thing),
    caption: plan.announcement(),
  }
}

// What someone says on finding a thing gone, which may depend on what their new plan ousts.
fn outcry(need: Need, sky: Sky, favours: [Favour]) -> Text {
  claim minds_the_toast(result, need, sky, favours)

  :replace(booking) = need.remedy else return need.outcry
  ousting = booking.ousting else return need.outcry
  ousted = Garden(sky, favours, booking.first_day, need.day - 1).at(booking.spot)
  if ousted == :busy(ousting.activity) { ousting.outcry } else { need.outcry }
}

fn evasion(flight: Flight) -> Text {
  due = weekday(flight.lands_on())
  match flight.thrown_on % 4 {
    0 => "It's all a bit up in the air."
    1 => "I expect it'll turn up. On {due}."
    2 => "Have you tried looking in {due}?"
    else => "It isn't lost. It's early for {due}."
  }
}

// Nobody can be busy with a thing that's in the air, however fond of it they are.
fn favourite_at_hand(who: Person, absent: [Thing]) -> Favourite? {
  theirs = try favourite(who)
  if absent.has(theirs.thing) { none } else { theirs }
}

fn favourite_on_table(who: Person, absent: [Thing]) -> List<Exhibit> {
  theirs = favourite_at_hand(who, absent) else return []
  [Exhibit { thing: theirs.thing, condition: none }]
}

fn favour_row(favour: Favour, sky: Sky, favours: [Favour]) -> List<Panel> {
  claim every panel in result { minds_the_sky(panel, sky) and borrows_nothing(panel) }
  claim result.size == 3 and every panel in result[..2] {
    panel.day == favour.asked_on
      and has_their_favourite(panel, sky)
      and panel.shot is :talk(talk)
      and talk.other == favour.who
  }

  // The sketch is made on the day of asking, and shows the day of the favour.
  claim result[2].day == favour.asked_on
    and result[2].shot is :new_plan(sketched, _)
    and sketched.day == favour.day

  // The caption has them busy with the thing just when it isn't in flight.
  claim if favourite(favour.who) is some(theirs) {
    result[0].caption
      == if family.is_in_flight(sky, theirs.thing, favour.asked_on) { "" } else { theirs.caption }
  }

  (today, spot) = (favour.asked_on, favour.spot)
  (wish, answer) = match favour.request {
    :call_off => {
      before = Garden(sky, favours.filter(it => it.asked_on < today), favour.day, today)
      ("call off your {before.at(spot).noun()}", voice(favour.who).calling_off)
    }
    :come_over(activity, _) =>
      ("bring your {activity.noun} to the {spot.name}", voice(favour.who).coming_over)
  }

  absent = absent_all_morning(sky, today)
  evidence = favourite_on_table(favour.who, absent)
  talk = Talk { pip_mood: :sly, other: favour.who, mood: :worried, evidence }
  opening = Panel { shot: :talk(talk), day: today, absent }
  [
    Panel {
      ..opening,
      caption: favourite_at_hand(favour.who, absent)?.caption else "",
      speech: Speech {
        who: :pip,
        words: "You owe me one. Will you {wish} on {weekday(favour.day)}?",
      },
    },
    Panel {
      ..opening,
      shot: :talk(Talk { ..talk, pip_mood: :happy, mood: :calm }),
      speech: Speech { who: favour.who, words: answer },
    },
    sketch(garden.favour_plan(favour), sky, favours, today),
  ]
}

// What's in the air as a scrape begins, which includes that day's earlier throws.
fn absent_at(month: Month, turn: Int) -> List<Thing> {
  claim every thing: Thing {
    if family.is_in_flight(month.sky, thing, scrapes[turn].day) { result.has(thing) }
  }

  day = scrapes[turn].day
  var absent = absent_all_morning(month.sky, day)
  for earlier, choice in month.choices[..turn] {
    if scrapes[earlier].day == day and choice is :throw(thing, _) { absent.push(thing) }
  }

  absent
}

// The ways out that are neither in the air nor being worn.
fn on_table(scrape: Scrape, absent: [Thing]) -> List<Exhibit> {
  at_hand = scrape.ways_out.filter(way => {
    is_worn = scrape.who.always_wears(way.thing) and way.thing != scrape.snatched
    not absent.has(way.thing) and not is_worn
  })

  at_hand.map(way => Exhibit {
    thing: way.thing,
    condition: if way.starts_plain { none } else { way.condition },
  })
}

// The first panel of a scrape.
pub fn predicament(month: Month, turn: Int) -> Panel {
  claim minds_the_sky(result, month.sky)
  claim is_as_scripted(result, turn, false)

  absent = absent_at(month, turn)
  scrape = scrapes[turn].told_without(absent)
  evidence = on_table(scrape, absent)
  Panel {
    shot: :talk(Talk { pip_mood: :worried, other: scrape.who, mood: :calm, evidence }),
    day: scrape.day,
    absent,
    caption: scrape.trouble,
    speech: Speech { who: scrape.who, words: scrape.question },
  }
}

fn settled_scrape(month: Month, turn: Int, choice: Choice) -> List<Panel> {
  claim every panel in result { minds_the_sky(panel, month.sky) }
  claim every i, panel in result { is_as_scripted(panel, turn, i > 0 and choice != :own_up) }

  opening = predicament(month, turn)
  scrape = scrapes[turn].told_without(opening.absent)
  :throw(thing, spot) = choice else return [opening] + confession(scrape, opening.absent)
  way = scrape.way_out(thing) else panic("only a way out can be chosen")
  (day, absent) = (scrape.day, opening.absent + [thing])
  evidence = on_table(scrape, absent).filter(it => it.thing != scrape.snatched).map(put_out)

  // These two facts make the first claim's proof quicker and steadier.
  prove every other: Thing {
    if family.is_in_flight(month.sky, other, day) { absent.has(other) }
  }

  prove every exhibit in evidence { not absent.has(exhibit.thing) }
  mood = if way.punchline.ends_with("!") { Mood.happy } else { Mood.calm }
  [
    opening,
    Panel {
      shot: :toss(Flight { thing, condition: way.condition, spot, thrown_on: day }),
      day,
      absent,
      speech: Speech { who: :pip, words: way.quip },
    },
    Panel {
      shot: :talk(Talk { pip_mood: :sly, other: scrape.who, mood, evidence }),
      day,
      absent,
      speech: Speech { who: scrape.who, words: way.punchline },
    },
  ]
}

// A throw ends the scrape, so whatever is left of a fire only smokes.
fn put_out(exhibit: Exhibit) -> Exhibit {
  if exhibit.condition == :lit { Exhibit { ..exhibit, condition: :warm } } else { exhibit }
}

fn confession(scrape: Scrape, absent: [Thing]) -> List<Panel> {
  evidence = on_table(scrape, absent).filter(it => it.thing == scrape.snatched)
  talk = Talk { pip_mood: :worried, other: scrape.who, mood: :shocked, evidence }
  admission = Panel {
    shot: :talk(talk),
    day: scrape.day,
    absent,
    speech: Speech { who: :pip, words: "I'd better tell you the truth." },
  }

  [
    admission,
    Panel {
      ..admission,
      shot: :talk(Talk { ..talk, mood: :cross, evidence: [] }),
      speech: Speech { who: scrape.who, words: scrape.scolding },
      verdict: Verdict { luck: :disaster, words: "Grounded 1 day" },
    },
  ]
}
