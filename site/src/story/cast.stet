// Everyone in the comic. Bea is marrying Clive, Rory is Pip's brother, and Biscuit is the dog.
// Mr Sneed is both a neighbour and Pip's headmaster.
import json { Json }
import ./things { Thing }

pub table Person | title: Str {
  pip            | "Pip"
  mum            | "Mum"
  dad            | "Dad"
  gran           | "Gran"
  rory           | "Rory"
  bea            | "Aunt Bea"
  clive          | "Clive"
  sneed          | "Mr Sneed"
  vicar          | "The vicar"
  biscuit        | "Biscuit"
}

pub Person is Json

// Those who can owe Pip a favour, in the order that their faces are shown.
pub const household: List<Person> = [
  :mum, :dad, :gran, :rory, :bea, :clive, :sneed, :vicar, :biscuit,
]

// Their name in the middle of a sentence.
pub fn Person.mention(self) -> Text { @title.replace("The ", "the ") }

pub fn Person.possessive(self) -> Str {
  if self is :pip | :mum | :gran | :bea { "her" } else { "his" }
}

// Gran's hat is for best, and Bea's veil is for the wedding.
pub fn Person.always_wears(self, thing: Thing) -> Bool { self == :sneed and thing == :wig }

pub type Mood = calm | happy | cross | shocked | worried | sly | asleep
