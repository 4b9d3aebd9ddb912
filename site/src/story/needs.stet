// The mornings on which somebody needs something.
import ./activities { Activity }
import ./cast { Person }
import ./things { Spot, Thing }

// A replacement always leads to a new use for part of the garden.
pub data Booking { activity: Activity, spot: Spot, first_day: Int, last_day: Int }

// What someone does about a thing that isn't there.
pub type Remedy = search(Spot) | replace(Booking)

pub data Need {
  day: Int,
  who: Person,
  thing: Thing,
  remedy: Remedy,
  // Completes "Dad needs the phone…".
  purpose: Text,
  // What they say on finding it gone.
  outcry: Text,
  // What they say in its place, if their new plan takes the spot of this activity.
  outcry_on_ousting: (Activity, Text)? = none,
}

fn instead(activity: Activity, spot: Spot, first_day: Int, last_day: Int) -> Remedy {
  :replace(Booking { activity, spot, first_day, last_day })
}

pub const needs: List<Need> = [
  Need {
    day: 3,
    who: :dad,
    thing: :phone,
    remedy: :search(:roses),
    purpose: "to ring in sick",
    outcry: "I had it when I was pruning. Nobody sleeps until it's found!",
  },
  Need {
    day: 4,
    who: :gran,
    thing: :teapot,
    remedy: :search(:patio),
    purpose: "for her eleventh cup",
    outcry: "No tea? Fetch my detector. I'll have that patio up.",
  },
  Need {
    day: 5,
    who: :rory,
    thing: :ball,
    remedy: instead(:trampoline, :lawn, 10, 12),
    purpose: "for kicking at the shed",
    outcry: "Fine. I'll get a trampoline and BE the ball.",
  },
  Need {
    day: 6,
    who: :dad,
    thing: :gnome,
    remedy: instead(:statue, :roses, 11, 13),
    purpose: "for their Sunday chat",
    outcry: "Norman has left me! I shall order a bigger Norman.",
  },
  Need {
    day: 7,
    who: :mum,
    thing: :pie,
    remedy: instead(:tea, :patio, 12, 14),
    purpose: "for the church sale",
    outcry: "I'll buy one, and have the vicar round to apologise.",
  },
  Need {
    day: 9,
    who: :rory,
    thing: :diary,
    remedy: :search(:pond),
    purpose: "to record a new feeling",
    outcry: "I will drag the pond. It is dark and deep, like me.",
  },
  Need {
    day: 10,
    who: :dad,
    thing: :sock,
    remedy: instead(:washing, :patio, 15, 17),
    purpose: "for the pub quiz",
    outcry: "I've ordered forty socks. One of them must be lucky.",
  },
  Need {
    day: 11,
    who: :mum,
    thing: :birthday_cake,
    remedy: instead(:barbecue, :lawn, 16, 18),
    purpose: "for Gran's party",
    outcry: "No cake. Right. She's getting a birthday burger next week.",
  },
  Need {
    day: 12,
    who: :gran,
    thing: :hat,
    remedy: :search(:roses),
    purpose: "to outdo Mrs Pratt",
    outcry: "Those roses have always been jealous of it.",
  },
  Need {
    day: 14,
    who: :gran,
    thing: :accordion,
    remedy: instead(:band, :roses, 19, 21),
    purpose: "to annoy the neighbours",
    outcry: "Then I'm buying drums. Rory can break them in.",
  },
  Need {
    day: 16,
    who: :sneed,
    thing: :wig,
    remedy: :search(:lawn),
    purpose: "for the school photo",
    outcry: "I have mislaid a small brown friend. Clear the lawn.",
  },
  Need {
    day: 17,
    who: :clive,
    thing: :rocket,
    remedy: instead(:bonfire, :patio, 22, 24),
    purpose: "to rehearse the fireworks",
    outcry: "Never mind. Gran says a bonfire is much the same.",
  },
  Need {
    day: 18,
    who: :rory,
    thing: :ball,
    remedy: instead(:trampoline, :pond, 23, 25),
    purpose: "to impress a girl",
    outcry: "Plan B. Girls love a man with a trampoline.",
  },
  Need {
    day: 19,
    who: :dad,
    thing: :speech,
    remedy: :search(:roses),
    purpose: "to practise his pauses",
    outcry: "I was reading it to the roses. They must have it!",
  },
  Need {
    day: 21,
    who: :dad,
    thing: :gnome,
    remedy: instead(:statue, :lawn, 26, 28),
    purpose: "to be an usher",
    outcry: "Gone, a week before the wedding? Send me the big one.",
  },
  Need {
    day: 24,
    who: :bea,
    thing: :veil,
    remedy: instead(:washing, :lawn, 26, 28),
    purpose: "for the final fitting",
    outcry: "I shall wear the net curtains. Somebody wash them!",
  },
  Need {
    day: 25,
    who: :dad,
    thing: :speech,
    remedy: :search(:roses),
    purpose: "to add a second hour",
    outcry: "I'll find it if I have to dig right through the wedding.",
  },
  Need {
    day: 26,
    who: :clive,
    thing: :ring_box,
    remedy: :search(:pond),
    purpose: "to check on it again",
    outcry: "It'll be in the pond. Things of mine generally are.",
  },
  Need {
    day: 27,
    who: :gran,
    thing: :accordion,
    remedy: instead(:band, :roses, 29, 29),
    purpose: "for the first dance",
    outcry: "Then we're dancing to Rory's drums.",
    outcry_on_ousting: (:toast, "Cancel the toast. We're dancing to Rory's drums."),
  },
  Need {
    day: 28,
    who: :mum,
    thing: :wedding_cake,
    remedy: instead(:jelly, :patio, 29, 29),
    purpose: "to put the little people on",
    outcry: "Nobody panic. I have ninety packets of jelly.",
  },
]
