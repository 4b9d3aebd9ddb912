import ../rules/games { Throw, combinations, june, morning_of, whole_month }
import ../rules/garden { Garden }
import ../rules/month { last_strip }
import ../story/cast { Person, household }
import ../story/things { Spot }
import ./reader { read }

fn puts_clive_at_the_pond(line: Str) -> Bool {
  ["Clive", "vows", "from the pond"].all(words => line.contains(words))
}

// The words are compared with the garden that the wedding's picture is drawn from.
fn check_the_groom(month: Month) {
  garden = Garden.on(month.sky, month.favours, wedding_day)
  away_at = Spot.all.filter(spot => garden.at(spot).host() == :clive)
  expect away_at == [] or away_at == [:pond]
  expect report(month).count(puts_clive_at_the_pond) == away_at.size
  for day in 1..=last_strip {
    expect read(month, day).count(puts_clive_at_the_pond)
      == (if day == wedding_day { away_at.size } else { 0 })
  }
}

test "the strip and the paper put Clive at the pond just when he's there" (
  picks: List<u8>,
  asks: List<u8>,
) {
  check_the_groom(games.played(picks, asks: asks))
}

test "they do so whether or not anything lands on the wedding" {
  on_the_22nd = Spot.all.map(spot => june(22, :goose, spot))
  on_the_25th: List<Throw> = [june(25, :ring_box, :lawn), june(25, :gnome, :pond)]
  for throws in combinations([on_the_22nd, on_the_25th]) { check_the_groom(whole_month(throws)) }
}

// Who the wedding strip and the paper each call the best friend, and then the worst enemy.
fn named(month: Month) -> List<List<Person>> {
  ["best friend", "worst enemy"].map(role => {
    in_strip = household.filter(
      who => read(month, wedding_day)
        .any(line => line.starts_with("Pip's {role} is {who.mention()}. {who.title}: "))
    )
    in_paper = household.filter(
      who => report(month)[2]
        .replace(" on the day", "")
        .contains("Pip's {role} was {who.mention()}.")
    )
    expect in_strip == in_paper
    in_strip
  })
}

test "the strip and the paper name the same friend and enemy" (picks: List<u8>, asks: List<u8>) {
  month = games.played(picks, asks: asks)
  expect named(month).map(it => it.first())
    == [owing.best_friend(month.sky, month.favours), owing.worst_enemy(month.sky, month.favours)]
}

test "Rory is the friend and Gran the enemy, once the band has had her spot" {
  month = games.finished(games.band_brought_over())
  expect named(month) == [[:rory], [:gran]]
  expect read(month, wedding_day)[1..3] == [
    "Pip's best friend is Rory. Rory: You're all right. Tell anyone and I'll deny it.",
    "Pip's worst enemy is Gran. Gran: I've outlived better than you, dear.",
  ]
}

test "Dad is ahead of the vicar in a tie, and the paper has his toast on the patio" {
  month = games.finished(games.toast_brought_over())
  expect named(month) == [[:dad], [:mum]]
  expect read(month, wedding_day)[3].contains("(No harm done)")
    and read(month, wedding_day)[4].contains("best friend")
  expect report(month)[2]
    == "Guests found the wedding photo at the pond, nothing at the roses, the vows on the lawn and Dad's toast on the patio."
      + " Pip's best friend on the day was Dad. Pip's worst enemy was Mum."
}

test "Clive doesn't shout once his search is called off, and isn't made a friend by 2 July" {
  month = games.finished(games.search_called_off())
  expect not (read(month, wedding_day) + report(month)).any(it => it.contains("shout"))
  expect report(month)[2].contains("nothing at the pond") and named(month) == [[], []]
  expect month.standings()[5].count == 1
}

test "a favour on the wedding day comes too late to change the friend or the enemy" {
  var month = morning_of(wedding_day, [june(22, :goose, :lawn), june(27, :gnome, :pond)])
  games.ask_for(edit month, :gnome)
  expect month.standings().filter(it => it.count != 0).map(it => it.who) == [:gran]
  expect named(games.finished(month)) == [[:vicar], []]
}

expect named(whole_month()) == [[], []]
