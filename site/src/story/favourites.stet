// Everyone's favourite thing, and the caption for when Pip catches them busy with it.
import ./cast { Person }
import ./things { Thing }

pub data Favourite { thing: Thing, caption: Text }

fn Favourite.new(thing: Thing, caption: Str) -> Favourite { Favourite { thing, caption } }

pub table favourite(who: Person) -> Favourite? {
  :pip     => none
  :mum     => Favourite(:pie, "Mum is crimping the pie.")
  :dad     => Favourite(:gnome, "Dad is having a word with the gnome.")
  :gran    => Favourite(:teapot, "Gran is polishing the teapot.")
  :rory    => Favourite(:diary, "Rory is sighing into the diary.")
  :bea     => Favourite(:phone, "Aunt Bea is on the phone to the florist.")
  :clive   => Favourite(:ring_box, "Clive is checking on the ring box.")
  :sneed   => Favourite(:report_card, "Mr Sneed is adding to the report card.")
  :vicar   => Favourite(:accordion, "The vicar is trying a hymn on the accordion.")
  :biscuit => Favourite(:sock, "Biscuit is guarding the lucky sock.")
}
