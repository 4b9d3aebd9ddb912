// Whoever Pip talks to about a favour, or at the wedding, has their favourite thing on the table.
import ../story/cast { Person }
import ../story/favourites { Favourite, favourite }
import ../story/things { Thing }
import ./panel { Exhibit }

// Nobody can be busy with a thing that's in the air, however fond of it they are.
pub fn favourite_at_hand(who: Person, in_the_air: [Thing]) -> Favourite? {
  theirs = try favourite(who)
  if in_the_air.has(theirs.thing) { none } else { theirs }
}

pub fn favourite_on_table(who: Person, in_the_air: [Thing]) -> List<Exhibit> {
  theirs = favourite_at_hand(who, in_the_air) else return []
  [Exhibit { thing: theirs.thing, condition: none }]
}
