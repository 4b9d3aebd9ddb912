import ../rules/games
import ./reader { opening, read, says }

test "a favour has its own row, after the morning's need and before the scrape" {
  expect read(games.finished(games.barbecue_called_off()), 9)[2..7] == [
    "Rory needs the diary to record a new feeling. It's just where it should be.",
    "Dad is having a word with the gnome. Pip: You owe me one. Will you call off your barbecue on Thursday?",
    "Dad: A man's word is his bond. I'll be in the shed.",
    "New plan for the patio: Nobody, on 10 June.",
    opening(games.barbecue_called_off()).transcript(),
  ]
  expect read(games.band_brought_over(), 14)[1..] == [
    "Rory is sighing into the diary. Pip: You owe me one. Will you bring your band to the roses on Sunday?",
    "Rory: So it's a tour. Cool. Somebody tell Denise.",
    "New plan for the roses: Rory's band, on 20 June.",
  ]
  expect says(games.search_called_off(), 26, "Will you call off your ring box hunt on Tuesday?")
}

test "a favour's last panel shows its plan, even once a later one has taken the spot" (
  picks: List<u8>,
  asks: List<u8>,
) {
  month = games.played(picks, asks: asks)
  for favour in month.favours {
    last = favour_row(favour, month.sky, month.favours)[2]
    expect last.shot is :new_plan(garden, spot, _)
      and (garden.day, spot) == (favour.day, favour.spot)
      and last.caption.starts_with("New plan for the {spot.name}: {garden.at(spot).title()}, ")
  }
}
