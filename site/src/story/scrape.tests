test "every day up to the wedding has a scrape, and the Tuesday before it has three" {
  days = scrapes.map(scrape => scrape.day)
  expect days == days.sorted() and days.size == 31
  for day in 1..=29 {
    expect days.count(it => it == day) == (if day == 22 { 3 } else { 1 })
  }
}

test "every scrape has a choice of different things" {
  for scrape in scrapes {
    expect Set.of(scrape.ways_out.map(way => way.thing)).size == scrape.ways_out.size
    expect scrape.ways_out.size >= 2
  }
}
