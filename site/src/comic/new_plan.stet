// The pencil panel that ends a fuss or a favour.
import ../rules/favour { Favour }
import ../rules/garden { Garden, Plan }
import ../rules/sky { Sky }
import ./airborne
import ./continuity { minds_the_sky }
import ./panel { Panel }

// A new plan's first day, as it looks on the morning of `made_on`.
pub fn new_plan(plan: Plan, sky: Sky, favours: [Favour], made_on: Int) -> Panel {
  claim minds_the_sky(result, sky)

  Panel {
    shot: :new_plan(Garden(sky, favours, plan.first_day, made_on), plan.spot, made_on),
    day: plan.first_day,
    in_the_air: airborne.during_landings(sky.thrown_before(made_on), plan.first_day),
    caption: plan.announcement(),
  }
}
