test "every day up to the wedding has a scrape, and the Tuesday before it has three" {
  days = scrapes.map(scrape => scrape.day)
  expect days == days.sorted() and days.size == 31
  for day in 1..=29 {
    expect days.count(it => it == day) == (if day == 22 { 3 } else { 1 })
  }
}

test "every scrape has a choice of different things" {
  for scrape in scrapes {
    expect Set.of(scrape.ways_out.map(way => way.thing)).size == scrape.ways_out.size
    expect scrape.ways_out.size >= 2
  }
}

fn mentions(line: Str, thing: Thing) -> Bool {
  name = match thing {
    :frog => "gerald"
    :gnome => "norman"
    :paint => "paint"
    :hat => " hat"
    :sock => "sock"
    else => thing.noun
  }

  line.lower_ascii().contains(name) or line.lower_ascii().contains(" {thing.noun}")
}

test "no scrape's usual opening names a thing that could be in the air" {
  for at, scrape in scrapes {
    for earlier in scrapes[..at].filter(it => scrape.day - it.day < 7) {
      for way in earlier.ways_out {
        expect not mentions("{scrape.trouble} {scrape.question}", way.thing)
      }
    }
  }
}
