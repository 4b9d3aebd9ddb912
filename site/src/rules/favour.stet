// A favour that Pip has asked. It's a new plan for one spot on one day.
import json { Json }
import ../story/activities { Activity }
import ../story/cast { Person }
import ../story/things { Spot }

pub type Request = call_off | come_over(activity: Activity, pushes_out: Person?)

pub Request is Json

// `spot` and `day` say where and when something in the air is due.
pub data Favour { asked_on: Int, who: Person, request: Request, spot: Spot, day: Int }

pub Favour is Json

pub fn Favour.pushes_out(self) -> Person? {
  if @request is :come_over(_, loser) { loser } else { none }
}

pub fn asked_before(favours: [Favour], day: Int) -> List<Favour> {
  favours.filter(it => it.asked_on < day)
}
