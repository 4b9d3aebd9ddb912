import ../rules/games { month_with }
import ../rules/garden { Garden }
import ../rules/month { Choice, last_strip }
import ../story/things { Spot }
import ./strip

fn puts_clive_at_the_pond(line: Str) -> Bool {
  ["Clive", "vows", "from the pond"].all(words => line.contains(words))
}

fn strip_lines(month: Month, day: Int) -> List<Text> {
  strip.tiers(month, day).flat_map(tier => match tier {
    :panels(panels) => panels.map(it => it.transcript())
    :aside(words) => [words]
  })
}

// The words are compared with the garden that the wedding's picture is drawn from.
fn check_the_groom(month: Month) {
  garden = Garden(month.sky, month.favours, wedding_day, wedding_day)
  away_at = Spot.all.filter(spot => garden.at(spot).host() == :clive)
  expect away_at == [] or away_at == [:pond]
  expect report(month).count(puts_clive_at_the_pond) == away_at.size
  for day in 1..=last_strip {
    expect strip_lines(month, day).count(puts_clive_at_the_pond)
      == (if day == wedding_day { away_at.size } else { 0 })
  }
}

test "the strip and the paper put Clive at the pond just when he's there" (
  picks: List<u8>,
  asks: List<u8>,
) {
  check_the_groom(games.played(picks, asks: asks))
}

test "they do so whether or not anything lands on the wedding" {
  for on_the_22nd in [Choice.own_up] + Spot.all.map(spot => Choice.throw(:goose, spot)) {
    for on_the_25th in [Choice.own_up, :throw(:ring_box, :lawn), :throw(:gnome, :pond)] {
      check_the_groom(month_with([(21, on_the_22nd), (26, on_the_25th)], last_strip))
    }
  }
}
