import ../rules/games { june, morning_of, on_offer }
import ../rules/month { last_strip }
import ./outlook

fn read(month: Month, favour: Favour) -> List<Text> {
  [title(month, favour)] + effects(month, favour)
}

test "an offer names each thing that it would change, including one on the spot that's left" {
  month = morning_of(23, [
    june(2, :gnome, :roses), june(22, :goose, :roses), june(22, :ball, :pond),
    june(22, :pie, :patio),
  ])
  expect on_offer(month).map(it => read(month, it)) == [
    [
      "Ask Dad to call off his toast",
      "The goose would land on nobody instead. A safe landing, as things stand.",
    ],
    [
      "Ask Dad to bring his toast to the pond, pushing out Mr Sneed's photo",
      "The goose would land on nobody instead. A safe landing, as things stand.",
      "The ball would land on Dad's toast instead. He needs gossip, and a knock for the cork.",
    ],
    [
      "Ask Dad to bring his toast to the patio, pushing out Mum's buffet",
      "The goose would land on nobody instead. A safe landing, as things stand.",
      "The pie would land on Dad's toast instead. He needs gossip, and a knock for the cork.",
    ],
  ]
}

test "nobody is pushed out of an empty spot" {
  month = morning_of(12, [june(4, :pie, :patio), june(9, :sausage, :pond)])
  expect on_offer(month).map(it => read(month, it)) == [
    [
      "Ask the vicar to bring his tea to the pond",
      "The sausage would land on the vicar's tea instead. His plate is empty.",
    ],
  ]
}

test "what an offer says is just what changes on the board once it's asked" (
  picks: List<u8>,
  asks: List<u8>,
) {
  whole = games.played(picks, asks: asks)
  for day in 1..last_strip {
    var month = copy whole
    month.rewind(day)
    board = outlook.arrivals(month)
    for favour in on_offer(month) {
      var asked = copy month, owed = List<Text>()
      expect asked.ask(favour)
      for i, now in outlook.arrivals(asked) {
        if now.heading_for == board[i].heading_for { continue }
        owed.push(
          "the {now.flight.thing.noun} would land on {now.heading_for.title()} instead. {advice.on_aiming(now.heading_for)}"
        )
      }

      expect not owed.is_empty()
      expect effects(month, favour).map(it => it.lower_ascii()) == owed.map(it => it.lower_ascii())
    }
  }
}
