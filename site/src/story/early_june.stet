// The scrapes of the first fortnight.
import ./scrape { Retelling, Scrape, WayOut }

pub const scrapes: List<Scrape> = [
  Scrape {
    day: 1,
    who: :mum,
    trouble: "Report card day. Pip has an F, in a subject she invented.",
    question: "Pip! Has anything come from school?",
    scolding: "An F in Advanced Lurking? Bed.",
    ways_out: [
      WayOut(
        :report_card,
        :secret,
        "That's next Tuesday's problem.",
        "Nothing at all? How restful.",
      ),
      WayOut(
        :phone,
        :blaring,
        "The school is ringing. Please hold.",
        "I could have sworn that it rang.",
      ),
    ],
  },
  Scrape {
    day: 2,
    who: :dad,
    trouble: "The ball has knocked the nose off Norman, the gnome.",
    question: "Was that the sound of a nose?",
    scolding: "Nineteen years he had that nose.",
    ways_out: [
      WayOut(:ball, :spinning, "No weapon, no crime.", "He must have sneezed very hard."),
      WayOut(
        :gnome,
        :dripping,
        "The glue will be dry in a week. Oh. No, it won't.",
        "What an innocent-looking ball.",
      ),
    ],
  },
  Scrape {
    day: 3,
    who: :gran,
    trouble: "There is a frog living in the teapot. Pip is his landlady.",
    question: "Why is the tea croaking?",
    scolding: "And I've had two cups.",
    ways_out: [
      WayOut(:frog, :wriggling, "It's a holiday, Gerald!", "Hm. The tea has lost its tang."),
      WayOut(
        :teapot,
        :dripping,
        "Gerald, you've been evicted.",
        "Oh, it's only a frog on a doily.",
      ),
    ],
  },
  Scrape {
    day: 4,
    who: :mum,
    trouble: "Someone has bitten the pie, and wiped her face on Dad's sock.",
    question: "I do hope nobody has touched that pie.",
    scolding: "Those are your teeth. I paid for them.",
    ways_out: [
      WayOut(:pie, :warm, "It needs to cool anyway.", "Did I only dream that I baked?"),
      WayOut(:sock, :fluttering, "Goodbye, Exhibit A.", "Biscuit! Bad dog!"),
    ],
  },
  Scrape {
    day: 5,
    who: :rory,
    trouble: "Pip has read Rory's diary aloud, on to the answering machine.",
    question: "Who's been in my room?",
    scolding: "It RHYMES with Denise. That's ALL.",
    ways_out: [
      WayOut(
        :diary,
        :secret,
        "Your secrets are safe with Saturday.",
        "I sense that I've been understood. Ugh.",
      ),
      WayOut(
        :phone,
        :blaring,
        "Message deleted. Well, postponed.",
        "Was that my poem, flying past?",
      ),
    ],
    retellings: [
      Retelling {
        without: [:phone],
        trouble: "Pip has read Rory's diary aloud, to the dog. She did the voices.",
      },
    ],
  },
  Scrape {
    day: 6,
    who: :dad,
    trouble: "Six in the morning. Dad has planned a Family Fun Run.",
    question: "Five more minutes... then ten miles...",
    scolding: "You hate fun? Then you can miss some.",
    ways_out: [
      WayOut(:clock, :blaring, "Now THAT is a snooze button.", "Noon? Oh dear. What a pity."),
      WayOut(:sock, :fluttering, "He'll never run without it.", "Run? With ordinary luck? No."),
    ],
    retellings: [
      Retelling {
        without: [:sock],
        trouble: "Six in the morning. Dad has planned a Family Fun Swim.",
      },
    ],
  },
  Scrape {
    day: 7,
    who: :gran,
    trouble: "Pip felt that Gran's best hat would look better in purple.",
    question: "I can smell gloss.",
    scolding: "I look like an aubergine.",
    ways_out: [
      WayOut(:paint, :dripping, "What paint?", "Was it always purple? It's very me."),
      WayOut(:hat, :fluttering, "What hat?", "Just a tin, then. Carry on."),
      WayOut(:report_card, :secret, "While I'm here, a diversion.", "Ooh, was that a dove?"),
    ],
  },
  Scrape {
    day: 8,
    who: :sneed,
    trouble: "The headmaster calls. He has come about that F.",
    question: "I shall not leave without a signature.",
    scolding: "Honesty. How disappointing.",
    ways_out: [
      WayOut(
        :report_card,
        :secret,
        "You can't sign what isn't here yet.",
        "Then I shall leave without a signature.",
      ),
      WayOut(
        :wig,
        :fluttering,
        "He'll go if his head's cold.",
        "There is a draught in this garden. Good day.",
      ),
    ],
  },
  Scrape {
    day: 9,
    who: :dad,
    trouble: "Dad has invented the liver and liquorice sausage.",
    question: "Nobody leaves until it's all gone!",
    scolding: "Like a WHAT boiled in a WHAT?",
    ways_out: [
      WayOut(:sausage, :warm, "I'm saving it for later.", "A clean plate! I'll make more!"),
      WayOut(:clock, :blaring, "Fire drill! Follow that bell!", "Everybody out! Save the mustard!"),
    ],
  },
  Scrape {
    day: 10,
    who: :mum,
    trouble: "Gran is eighty. Pip rounded the candles up to two hundred.",
    question: "Why is the kitchen so bright?",
    scolding: "I liked having eyebrows.",
    ways_out: [
      WayOut(:birthday_cake, :lit, "Many happy returns!", "Funny. The sun's gone in."),
      WayOut(
        :hat,
        :lit,
        "I snuffed them with this. Nearly.",
        "What a lovely smoky icing.",
        starts_plain: true,
      ),
    ],
  },
  Scrape {
    day: 11,
    who: :bea,
    trouble: "A goose has followed Pip home. It has demands.",
    question: "Something in the bath just hissed at me.",
    scolding: "It has eaten my seating plan.",
    ways_out: [
      WayOut(:goose, :wriggling, "Migrate!", "It must have been the pipes."),
      WayOut(:sausage, :warm, "No more bait. Go home, goose.", "Something just slammed the gate."),
    ],
  },
  Scrape {
    day: 12,
    who: :gran,
    trouble: "Accordion lesson at four. It lasts until somebody cries.",
    question: "Today we learn the long polka!",
    scolding: "You'd rather be grounded? Done.",
    ways_out: [
      WayOut(
        :accordion,
        :blaring,
        "That's the best I've ever played it.",
        "Such a lovely fade at the end.",
      ),
      WayOut(
        :clock,
        :spinning,
        "It can't be four if there's no four.",
        "What a long afternoon this is.",
      ),
    ],
    retellings: [
      Retelling {
        without: [:clock],
        trouble: "Gran feels an accordion lesson coming on. It lasts until somebody cries.",
      },
    ],
  },
  Scrape {
    day: 13,
    who: :clive,
    trouble: "Pip only wanted to know what the string on the rocket did.",
    question: "Is something fizzing?",
    scolding: "That WAS the shed, wasn't it?",
    ways_out: [
      WayOut(:rocket, :lit, "Three, two, one, SUNDAY!", "Just my nerves, then."),
      WayOut(
        :sock,
        :lit,
        "I pinched it out with this. Hot! Hot!",
        "Who's toasting cheese?",
        starts_plain: true,
      ),
    ],
  },
  Scrape {
    day: 14,
    who: :mum,
    trouble: "The indoor cup final has gone to penalties. The teapot was in goal.",
    question: "What went tinkle?",
    scolding: "Red card. Early bath.",
    ways_out: [
      WayOut(:ball, :spinning, "She clears it! Into next week!", "It must have died of old age."),
      WayOut(:teapot, :dripping, "The keeper has been transferred.", "This shelf seems roomy."),
    ],
  },
]
