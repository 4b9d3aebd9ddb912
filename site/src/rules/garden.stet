// What's going on at each spot: the family's calendar, with their new plans written over it.
import ../story/activities { Activity }
import ../story/calendar
import ../story/cast { Person }
import ../story/dates
import ../story/needs { Need, needs }
import ../story/things { Spot, Thing }
import ./family
import ./favour { Favour, asked_before }
import ./plans
import ./sky { Sky }

pub type Scene = empty | busy(Activity) | search(who: Person, thing: Thing)

pub fn Scene.host(self) -> Person? {
  match self {
    :empty => none
    :busy(activity) => activity.host
    :search(who, _) => who
  }
}

pub fn Scene.title(self) -> Text {
  match self {
    :empty => "Nobody"
    :busy(activity) => activity.title
    :search(who, thing) => "{who.title}'s {thing.noun} hunt"
  }
}

// Its title in the middle of a sentence.
pub fn Scene.mention(self) -> Text {
  if self == :empty { "nobody" } else { @title().replace("The ", "the ") }
}

// What follows "your" or "her".
pub fn Scene.noun(self) -> Text {
  match self {
    :empty => "nothing"
    :busy(activity) => activity.noun
    :search(_, thing) => "{thing.noun} hunt"
  }
}

pub data Plan { scene: Scene, spot: Spot, first_day: Int, last_day: Int }

pub fn Plan.announcement(self) -> Text {
  "New plan for the {@spot.name}: {@scene.title()}, {dates.span(@first_day, @last_day)}."
}

// The plan that's made for want of a thing. A search goes on until the thing comes down.
pub fn plan_for(need: Need, sky: Sky) -> Plan? {
  claim (result is none) == not family.is_in_flight(sky, need.thing, need.day)
  claim if result is some(plan) {
    plan.scene == plans.scene_of(need) and plan.spot == plans.spot_of(need)
  }

  claim if result is some(plan) {
    every day: Int {
      (plan.first_day <= day <= plan.last_day) == plans.runs_on(day, need, sky)
    }
  }

  claim if result is some(plan) {
    plan.first_day
      == if need.remedy is :replace(booking) { booking.first_day } else { need.day + 1 }
  }

  flight = try sky.keeping(need.thing, need.day)
  match need.remedy {
    :search(spot) => Plan {
      scene: :search(need.who, need.thing),
      spot,
      first_day: need.day + 1,
      last_day: flight.lands_on(),
    }
    :replace(booking) => Plan {
      scene: :busy(booking.activity),
      spot: booking.spot,
      first_day: booking.first_day,
      last_day: booking.last_day,
    }
  }
}

// Calling something off is a plan to have nobody there.
pub fn favour_plan(favour: Favour) -> Plan {
  scene: Scene = if favour.request is :come_over(activity, _) { :busy(activity) } else { :empty }
  Plan { scene, spot: favour.spot, first_day: favour.day, last_day: favour.day }
}

// One day of a new plan.
pub data Entry { scene: Scene, spot: Spot }

pub type Garden { pub readonly day: Int, scenes: List<Scene> }
  claim @scenes.size == 4

  // Nobody is in two places at once.
  claim every i, one in @scenes {
    every j, other in @scenes {
      i == j or one == :empty or plans.host_of(one) != plans.host_of(other)
    }
  }

// How far the family has got with its plans. Each day's need comes first, and then its favour.
pub type AsOf = start_of(Int) | after_need_on(Int) | end_of(Int)

pub fn AsOf.day(self) -> Int {
  match self {
    :start_of(day) | :after_need_on(day) | :end_of(day) => day
  }
}

// The garden on `day`, going by the plans and favours that had been made at the moment `as_of`.
pub fn Garden.new(sky: Sky, favours: [Favour], day: Int, as_of: AsOf) -> Garden {
  claim result.day == day
  claim every spot: Spot {
    result.at(spot) == plans.scene_as_of(sky, favours, day, as_of, spot)
  }

  match as_of {
    :start_of(today) => written_over(sky, favours, day, today - 1)
    :after_need_on(today) => written_over(sky, asked_before(favours, today), day, today)
    :end_of(today) => written_over(sky, favours, day, today)
  }
}

// The garden as it turns out to be, once its day has come.
pub fn Garden.on(sky: Sky, favours: [Favour], day: Int) -> Garden {
  Garden(sky, favours, day, :end_of(day))
}

// The calendar for `day`, under each plan that's made up to the end of `known_on`.
fn written_over(sky: Sky, favours: [Favour], day: Int, known_on: Int) -> Garden {
  claim result.day == day
  claim every spot: Spot {
    result.at(spot) == plans.scene_at(sky, favours, day, known_on, spot)
  }

  var garden = Garden { day, scenes: Spot.all.map(spot => booked_scene(day, spot)) }
  entries = pencilled_in(sky, favours, day, known_on)
  for at, entry in entries {
    invariant garden.day == day
    invariant every spot: Spot {
      garden.at(spot) == plans.scene_after(entries[..at], day, spot)
    }

    proof plans.add_newest(entries, at, day)
    garden.make_room_for(entry)
  }

  garden
}

// The new plans for `day`, oldest first. A day's favour is asked after that morning's need.
fn pencilled_in(sky: Sky, favours: [Favour], day: Int, known_on: Int) -> List<Entry> {
  claim result == plans.entries(sky, favours, day, known_on)

  var found = List<Entry>()
  for made_on in 1..=known_on {
    // What has been found is just what had been planned by the night before.
    invariant found == plans.entries(sky, favours, day, made_on - 1)

    found.append(for_needs(sky, day, made_on))
    found.append(for_favours(favours, day, made_on))
  }

  found
}

fn for_needs(sky: Sky, day: Int, made_on: Int) -> List<Entry> {
  claim result == plans.needed(plans.upsets_on(made_on, sky), sky, day)

  upsets = family.upsets(needs, sky, made_on)
  var found = List<Entry>()
  for at, need in upsets {
    invariant found == plans.needed(upsets[..at], sky, day)

    plan = plan_for(need, sky) else panic("only a missing thing upsets anyone")
    if plan.first_day <= day <= plan.last_day {
      found.push(Entry { scene: plan.scene, spot: plan.spot })
    }
  }

  found
}

fn for_favours(favours: [Favour], day: Int, made_on: Int) -> List<Entry> {
  claim result == plans.asked(favours, day, made_on)

  favours
    .filter(favour => favour.asked_on == made_on and favour.day == day)
    .map(favour => Entry { scene: favour_plan(favour).scene, spot: favour.spot })
}

fn booked_scene(day: Int, spot: Spot) -> Scene {
  if calendar.booking(day, spot) is some(activity) { :busy(activity) } else { :empty }
}

// The newest plan gets its spot, and its host drops whatever else they'd meant to do.
fn Garden.make_room_for(edit self, plan: Entry) {
  claim @day == old @day
  claim every spot: Spot {
    was = old @at(spot)
    is_dropped = plans.host_of(was) == plans.host_of(plan.scene)
    @at(spot) == if spot == plan.spot { plan.scene } else if is_dropped { :empty } else { was }
  }

  for edit scene in @scenes {
    if scene.host() == plan.scene.host() { scene = :empty }
  }

  @scenes[Int(plan.spot)] = plan.scene
}

pub fn Garden.at(self, spot: Spot) -> Scene { @scenes[Int(spot)] }

pub fn Garden.is_hosting(self, person: Person) -> Bool {
  @scenes.any(scene => scene.host() == person)
}

// The vows don't wait for Clive, so he makes his from wherever he's searching.
pub fn is_groom_at_the_pond(sky: Sky, favours: [Favour]) -> Bool {
  claim result == (plans.host_of(plans.scene_at(sky, favours, 29, 29, :pond)) == :clive)

  Garden.on(sky, favours, dates.wedding_day).at(:pond).host() == :clive
}
