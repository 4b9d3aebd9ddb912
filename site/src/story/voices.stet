// What each of the family says to Pip about favours. A line has to suit any plan of theirs.
import ./cast { Person }

pub data Voice { calling_off: Text, coming_over: Text }

pub fn voice(who: Person) -> Voice {
  match who {
    :pip => panic("Pip can't owe herself")
    :mum => Voice {
      calling_off: "Fine. I shall do nothing. I've heard that it's nice.",
      coming_over: "Why not? I carry everything else in this family.",
    }
    :dad => Voice {
      calling_off: "A man's word is his bond. I'll be in the shed.",
      coming_over: "A change of venue! I shall draw us a map.",
    }
    :gran => Voice {
      calling_off: "At my age, dear, cancelling IS the treat.",
      coming_over: "I didn't move for the Blitz. Oh, go on, then.",
    }
    :rory => Voice {
      calling_off: "Whatever. I was only doing it ironically.",
      coming_over: "So it's a tour. Cool. Somebody tell Denise.",
    }
    :bea => Voice {
      calling_off: "Match abandoned. Jolly sporting of me.",
      coming_over: "Change of ends! You can carry the stumps.",
    }
    :clive => Voice {
      calling_off: "Oh, thank goodness. It wouldn't have gone well.",
      coming_over: "Of course. Sorry. Was I in the way?",
    }
    :sneed => Voice {
      calling_off: "Cancelled. This conversation never took place.",
      coming_over: "Most irregular. I shall proceed there in single file.",
    }
    :vicar => Voice {
      calling_off: "Well, even the Almighty took a day off.",
      coming_over: "Then I shall move. In a mysterious way.",
    }
    :biscuit => Voice {
      calling_off: "Woof. (The hole can wait. Holes do.)",
      coming_over: "Woof! (I'll bring the hole with me!)",
    }
  }
}
