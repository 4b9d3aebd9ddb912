// The row in which somebody needs a thing, and makes a fuss if it has gone.
import ../rules/family
import ../rules/favour { Favour }
import ../rules/garden { Garden, Plan }
import ../rules/sky { Flight, Sky }
import ../story/dates { weekday }
import ../story/needs { Need, needs }
import ./airborne
import ./continuity { is_sound, minds_the_sky, minds_the_toast }
import ./new_plan { new_plan }
import ./panel { Panel, Speech, Talk }
import ./tier { Tier }

pub fn need_tier(need: Need, sky: Sky, favours: [Favour]) -> Tier {
  claim is_sound(result, sky)

  // A strip shows a fuss just when the family searches for the thing or replaces it.
  claim (result is :panels(_)) == family.is_upset(need, needs, sky)

  wish = "{need.who.title} needs the {need.thing.noun} {need.purpose}."
  match family.reaction(need, needs, sky) {
    :uses_it => :aside("{wish} It's just where it should be.")
    :uses_replacement => :aside("{wish} It's gone again, so its replacement has to do.")
    :searches | :replaces => :panels(fuss(need, sky, favours, wish))
  }
}

fn fuss(need: Need, sky: Sky, favours: [Favour], wish: Str) -> List<Panel> {
  claim every panel in result { minds_the_sky(panel, sky) }
  claim result[1].speech is some(speech) and minds_the_toast(speech.words, need, sky, favours)

  // The plan is made on the day of the need, and its panel shows its first day.
  claim result[2].shot is :new_plan(_, _, made_on)
    and made_on == need.day
    and result[2].day
      == if need.remedy is :replace(booking) { booking.first_day } else { need.day + 1 }

  flight = sky.keeping(need.thing, need.day) else panic("nobody fusses over a thing that's at home")
  plan = garden.plan_for(need, sky) else panic("a fuss always leads to a plan")
  talk = Talk { pip_mood: :sly, other: need.who, mood: :worried, gap: need.thing }
  asking = Panel {
    shot: :talk(talk),
    day: need.day,
    in_the_air: airborne.after_landings(sky, need.day),
  }

  [
    Panel { ..asking, caption: wish, speech: Speech { who: :pip, words: evasion(flight) } },
    Panel {
      ..asking,
      shot: :talk(Talk { ..talk, pip_mood: :shocked, mood: :cross }),
      speech: Speech { who: need.who, words: outcry(need, plan, sky, favours) },
    },
    new_plan(plan, sky, favours, :after_need_on(need.day)),
  ]
}

// What someone says on finding a thing gone, which may depend on what their new plan ousts.
fn outcry(need: Need, plan: Plan, sky: Sky, favours: [Favour]) -> Text {
  proved require garden.plan_for(need, sky) == plan
  claim minds_the_toast(result, need, sky, favours)

  (activity, words) = need.outcry_on_ousting else return need.outcry
  ousted = Garden(sky, favours, plan.first_day, :start_of(need.day)).at(plan.spot)
  if ousted == :busy(activity) { words } else { need.outcry }
}

fn evasion(flight: Flight) -> Text {
  due = weekday(flight.lands_on())
  match flight.thrown_on % 4 {
    0 => "It's all a bit up in the air."
    1 => "I expect it'll turn up. On {due}."
    2 => "Have you tried looking in {due}?"
    else => "It isn't lost. It's early for {due}."
  }
}
