// What people do in the garden.
import json { Json }
import ./cast { Person }

// A search isn't here, since anyone may hold one. `noun` follows "your" or "her", and `hint` is the
// player's clue to what would help.
pub table Activity | host: Person | noun: Str     | title: Str              | hint: Str {
  barbecue         | :dad         | "barbecue"    | "Dad's barbecue"        | "It won't light, so nothing is cooked."
  marrow           | :dad         | "marrow"      | "Dad's prize marrow"    | "It hasn't rained for weeks."
  washing          | :mum         | "washing"     | "Mum's washing"         | "Spotless, with one peg to spare."
  yoga             | :mum         | "yoga"        | "Mum's yoga"            | "Her only ten minutes of peace. Don't."
  nap              | :gran        | "nap"         | "Gran's nap"            | "She's chilly, and mustn't sleep through bingo."
  bonfire          | :gran        | "bonfire"     | "Gran's bonfire"        | "Burns papers unread. Getting out of hand."
  fishing          | :clive       | "fishing"     | "Clive's fishing"       | "He has never caught a living thing."
  band             | :rory        | "band"        | "Rory's band"           | "It needs more noise, or some fireworks."
  cricket          | :bea         | "cricket"     | "Bea's cricket"         | "She could use a spin bowler."
  tea              | :vicar       | "tea"         | "The vicar's tea"       | "His plate is empty."
  digging          | :biscuit     | "digging"     | "Biscuit's hole"        | "Fetches what spins. Eats homework."
  inspection       | :sneed       | "inspection"  | "Mr Sneed's inspection" | "Your headmaster. Terrified of animals."
  trampoline       | :rory        | "trampoline"  | "Rory's trampoline"     | "He likes whatever spins or jumps."
  statue           | :dad         | "giant gnome" | "Dad's giant gnome"     | "The unveiling lacks a cloth and a fanfare."
  photo            | :sneed       | "photo"       | "The wedding photo"     | "There's no flash, and nobody will look up."
  toast            | :dad         | "toast"       | "Dad's toast"           | "He needs gossip, and a knock for the cork."
  vows             | :vicar       | "vows"        | "The vows"              | "Bea may faint. The doves have cancelled."
  buffet           | :mum         | "buffet"      | "The wedding buffet"    | "One dish short, and nothing to light the candles."
  jelly            | :mum         | "jelly"       | "The wedding jelly"     | "It would cushion anything that spins."
  tent             | :clive       | "tent"        | "The honeymoon tent"    | "They forgot the food and the blankets."
}

pub Activity is Json

// Whether its host could bring it to another spot.
pub fn Activity.can_move(self) -> Bool { self is not :fishing | :marrow | :tent | :vows }
