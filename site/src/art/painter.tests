import ../comic/reader { panels }
import ../comic/scrape_row { predicament }
import ../rules/games
import ../story/activities { Activity }
import ../story/cast { household }
import ../story/favourites { favourite }
import ../story/needs { needs }
import ../story/outcomes
import ../story/scrape { scrapes }
import ../story/things { Condition, Thing }
import ../story/voices { voice }

// Measuring a line also panics if it has a letter that the alphabet lacks.
test "no balloon in any game comes down over a face" (picks: List<u8>, asks: List<u8>, when: u8) {
  for panel in panels(games.played(picks, asks: asks), Int(when) % 30 + 1) {
    top = balloon_top(panel)
    speech = panel.speech else continue
    expect top + balloons.balloon_block(speech.words).height
      <= (if panel.shot is :talk(_) { 125.0 } else { 80.0 })
  }
}

test "every retelling's first balloon fits under its caption" {
  for turn, scrape in scrapes {
    for retelling in scrape.retellings {
      told = scrape.told_without(retelling.without)
      panel = Panel { ..predicament(games.played([]), turn), caption: told.trouble }
      expect balloon_top(panel) + balloons.balloon_block(told.question).height <= 125.0
    }
  }
}

test "the longest favour that Pip could ask fits under anyone's caption" {
  opening = predicament(games.played([]), 0)
  wishes = Activity.all.map(it => "bring your {it.noun} to the patio")
    + Thing.all.map(it => "call off your {it.noun} hunt")
  for theirs in household.filter_map(favourite) {
    top = balloon_top(Panel { ..opening, caption: theirs.caption })
    for wish in wishes {
      expect top + balloons.balloon_block("You owe me one. Will you {wish} on Wednesday?").height
        <= 125.0
    }
  }
}

test "every remark on a landing fits in three lines" {
  for activity in Activity.all {
    for condition in Condition.all {
      remark = outcomes.on_activity(activity, condition).remark.replace("THING", "birthday cake")
      expect balloons.balloon_block(remark).lines.size <= 3
    }
  }
}

test "every other line in the script can be lettered, in three lines or fewer" {
  var lines = needs.map(need => need.outcry) + needs.filter_map(need => need.outcry_on_ousting?.1)
  for scrape in scrapes {
    lines.extend([scrape.question, scrape.scolding])
    for way in scrape.ways_out { lines.extend([way.quip, way.punchline]) }
    for retelling in scrape.retellings {
      lines.append([retelling.question, retelling.scolding].filter_map(line => line))
      lines.append(retelling.punchlines.map(it => it.1))
    }
  }

  for condition in Condition.all {
    lines.extend([outcomes.on_nobody(condition).remark, outcomes.on_search(condition).remark])
    lines.push(outcomes.on_nobody_at_the_wedding(condition).remark)
  }

  for thing in Thing.all {
    lines.push(outcomes.found(thing).remark)
    lines.append(Activity.all.filter_map(activity => outcomes.special(activity, thing)?.remark))
  }

  for line in lines { expect balloons.balloon_block(line).lines.size <= 3 }
}

test "everyone has words of their own for a favour and for the wedding, which fit above their head" {
  lines =
    household.map(voice).flat_map(it => [it.calling_off, it.coming_over, it.as_friend, it.as_enemy])
  expect Set.of(lines).size == lines.size
  for line in lines { expect balloons.balloon_block(line).lines.size <= 3 }
}
