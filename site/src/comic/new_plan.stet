// The pencil panel that ends a fuss or a favour.
import ../rules/favour { Favour }
import ../rules/garden { AsOf, Garden, Plan }
import ../rules/sky { Sky }
import ./airborne
import ./continuity { minds_the_sky }
import ./panel { Panel }

// A new plan's first day, as it looks just after the plan has been made.
pub fn new_plan(plan: Plan, sky: Sky, favours: [Favour], as_of: AsOf) -> Panel {
  claim minds_the_sky(result, sky)

  made_on = as_of.day()
  Panel {
    shot: :new_plan(Garden(sky, favours, plan.first_day, as_of), plan.spot, made_on),
    day: plan.first_day,
    in_the_air: airborne.during_landings(sky.thrown_before(made_on), plan.first_day),
    caption: plan.announcement(),
  }
}
