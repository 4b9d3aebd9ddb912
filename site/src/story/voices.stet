// What each of the family says to Pip when she asks a favour, and at the wedding. An answer has
// to suit any plan of theirs.
import ./cast { Person }

pub data Voice { calling_off: Text, coming_over: Text, as_friend: Text, as_enemy: Text }

pub fn voice(who: Person) -> Voice {
  match who {
    :pip => panic("Pip can't owe herself")
    :mum => Voice {
      calling_off: "Fine. I shall do nothing. I've heard that it's nice.",
      coming_over: "Why not? I carry everything else in this family.",
      as_friend: "That's my girl. I've always said so. Quietly.",
      as_enemy: "Keep smiling, Pip. The guests leave at six.",
    }
    :dad => Voice {
      calling_off: "A man's word is his bond. I'll be in the shed.",
      coming_over: "A change of venue! I shall draw us a map.",
      as_friend: "She gets it all from me. Excuse me. Hay fever.",
      as_enemy: "I'm not angry, Pip. I'm just making a list.",
    }
    :gran => Voice {
      calling_off: "At my age, dear, cancelling IS the treat.",
      coming_over: "I didn't move for the Blitz. Oh, go on, then.",
      as_friend: "You're back in the will, dear. In ink.",
      as_enemy: "I've outlived better than you, dear.",
    }
    :rory => Voice {
      calling_off: "Whatever. I was only doing it ironically.",
      coming_over: "So it's a tour. Cool. Somebody tell Denise.",
      as_friend: "You're all right. Tell anyone and I'll deny it.",
      as_enemy: "I wrote a song about you. It's mostly screaming.",
    }
    :bea => Voice {
      calling_off: "Match abandoned. Jolly sporting of me.",
      coming_over: "Change of ends! You can carry the stumps.",
      as_friend: "Player of the match! Come here, you!",
      as_enemy: "You're OUT, Pip. Start walking.",
    }
    :clive => Voice {
      calling_off: "Oh, thank goodness. It wouldn't have gone well.",
      coming_over: "Of course. Sorry. Was I in the way?",
      as_friend: "I only married in for the niece. Don't tell Bea.",
      as_enemy: "I'm quite cross, actually. Sorry. But I am.",
    }
    :sneed => Voice {
      calling_off: "Cancelled. This conversation never took place.",
      coming_over: "Most irregular. I shall proceed there in single file.",
      as_friend: "Satisfactory. I have never said that before.",
      as_enemy: "My office. Monday. And every Monday after.",
    }
    :vicar => Voice {
      calling_off: "Well, even the Almighty took a day off.",
      coming_over: "Then I shall move. In a mysterious way.",
      as_friend: "Bless you, child. You have friends in high places.",
      as_enemy: "I have to forgive you. I don't have to ENJOY it.",
    }
    :biscuit => Voice {
      calling_off: "Woof. (The hole can wait. Holes do.)",
      coming_over: "Woof! (I'll bring the hole with me!)",
      as_friend: "Woof! (You're my favourite, after dinner.)",
      as_enemy: "Grrr. (I know where you keep your shoes.)",
    }
  }
}
