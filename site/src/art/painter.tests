import ../comic/strip
import ../rules/games
import ../story/activities { Activity }
import ../story/outcomes
import ../story/things { Condition }

// Measuring a line also panics if it has a letter that the alphabet lacks.
test "no balloon in any game comes down over a face" (picks: List<u8>, when: u8) {
  for tier in strip.tiers(games.played(picks), Int(when) % 30 + 1) {
    :panels(panels) = tier else continue
    for panel in panels {
      top = balloon_top(panel)
      speech = panel.speech else continue
      expect top + balloons.balloon_block(speech.words).height
        <= (if panel.shot is :talk(_) { 125.0 } else { 80.0 })
    }
  }
}

test "every remark on a landing fits in three lines" {
  for activity in Activity.all {
    for condition in Condition.all {
      remark = outcomes.on_activity(activity, condition).remark.replace("THING", "birthday cake")
      expect balloons.balloon_block(remark).lines.size <= 3
    }
  }
}
