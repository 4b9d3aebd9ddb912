// The row in which Pip asks a favour.
import ../rules/family
import ../rules/favour { Favour }
import ../rules/garden { Garden }
import ../rules/sky { Sky }
import ../story/dates { weekday }
import ../story/favourites { favourite }
import ../story/voices { voice }
import ./airborne
import ./continuity { borrows_nothing, has_their_favourite, minds_the_sky }
import ./favourite_table { favourite_at_hand, favourite_on_table }
import ./new_plan { new_plan }
import ./panel { Panel, Speech, Talk }

pub fn favour_row(favour: Favour, sky: Sky, favours: [Favour]) -> List<Panel> {
  claim every panel in result { minds_the_sky(panel, sky) and borrows_nothing(panel) }
  claim result.size == 3 and every panel in result[..2] {
    panel.day == favour.asked_on
      and has_their_favourite(panel, sky)
      and panel.shot is :talk(talk)
      and talk.other == favour.who
  }

  // The plan is made on the day of asking, and its panel shows the day of the favour.
  claim result[2].shot is :new_plan(_, _, made_on)
    and made_on == favour.asked_on
    and result[2].day == favour.day

  // The caption has them busy with the thing just when it isn't in flight.
  claim if favourite(favour.who) is some(theirs) {
    result[0].caption
      == if family.is_in_flight(sky, theirs.thing, favour.asked_on) { "" } else { theirs.caption }
  }

  (today, spot) = (favour.asked_on, favour.spot)
  (wish, answer) = match favour.request {
    :call_off => {
      before = Garden(sky, favours, favour.day, :after_need_on(today))
      ("call off your {before.at(spot).noun()}", voice(favour.who).calling_off)
    }
    :come_over(activity, _) =>
      ("bring your {activity.noun} to the {spot.name}", voice(favour.who).coming_over)
  }

  in_the_air = airborne.after_landings(sky, today)
  evidence = favourite_on_table(favour.who, in_the_air)
  talk = Talk { pip_mood: :sly, other: favour.who, mood: :worried, evidence }
  opening = Panel { shot: :talk(talk), day: today, in_the_air }
  [
    Panel {
      ..opening,
      caption: favourite_at_hand(favour.who, in_the_air)?.caption else "",
      speech: Speech {
        who: :pip,
        words: "You owe me one. Will you {wish} on {weekday(favour.day)}?",
      },
    },
    Panel {
      ..opening,
      shot: :talk(Talk { ..talk, pip_mood: :happy, mood: :calm }),
      speech: Speech { who: favour.who, words: answer },
    },
    new_plan(garden.favour_plan(favour), sky, favours, :end_of(today)),
  ]
}
