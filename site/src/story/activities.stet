// What people do in the garden.
import json { Json }
import ./cast { Person }

// A search isn't here, since anyone may hold one. `hint` is the player's clue to what would help.
pub table Activity | host: Person | title: Str              | hint: Str {
  barbecue         | :dad         | "Dad's barbecue"        | "It won't light, so nothing is cooked."
  marrow           | :dad         | "Dad's prize marrow"    | "It hasn't rained for weeks."
  washing          | :mum         | "Mum's washing"         | "Spotless, with one peg to spare."
  yoga             | :mum         | "Mum's yoga"            | "Her only ten minutes of peace. Don't."
  nap              | :gran        | "Gran's nap"            | "She's chilly, and mustn't sleep through bingo."
  bonfire          | :gran        | "Gran's bonfire"        | "Burns papers unread. Getting out of hand."
  fishing          | :clive       | "Clive's fishing"       | "He has never caught a living thing."
  band             | :rory        | "Rory's band"           | "It needs more noise, or some fireworks."
  cricket          | :bea         | "Bea's cricket"         | "She could use a spin bowler."
  tea              | :vicar       | "The vicar's tea"       | "His plate is empty."
  digging          | :biscuit     | "Biscuit's hole"        | "Fetches what spins. Eats homework."
  inspection       | :sneed       | "Mr Sneed's inspection" | "Your headmaster. Terrified of animals."
  trampoline       | :rory        | "Rory's trampoline"     | "He likes whatever spins or jumps."
  statue           | :dad         | "Dad's giant gnome"     | "The unveiling lacks a cloth and a fanfare."
  photo            | :sneed       | "The wedding photo"     | "There's no flash, and nobody will look up."
  toast            | :dad         | "Dad's toast"           | "He needs gossip, and a knock for the cork."
  vows             | :vicar       | "The vows"              | "Bea may faint. The doves have cancelled."
  buffet           | :mum         | "The wedding buffet"    | "One dish short, and nothing to light the candles."
  jelly            | :mum         | "The wedding jelly"     | "It would cushion anything that spins."
  tent             | :clive       | "The honeymoon tent"    | "They forgot the food and the blankets."
}

pub Activity is Json

// Whether its host could bring it to another spot.
pub fn Activity.can_move(self) -> Bool { self is not :fishing | :marrow | :tent | :vows }
