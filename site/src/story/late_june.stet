// The scrapes of the fortnight before the wedding, and of the day itself.
import ./scrape { Retelling, Scrape, WayOut }

pub const scrapes: List<Scrape> = [
  Scrape {
    day: 15,
    who: :sneed,
    trouble: "Pip's first cast with Clive's rod has caught something hairy.",
    question: "Child, have you seen... anything?",
    scolding: "It is a MEDICAL hat.",
    ways_out: [
      WayOut(
        :wig,
        :dripping,
        "Too small. I'm throwing it back.",
        "Good. There was nothing to see.",
      ),
      WayOut(
        :hat,
        :wriggling,
        "Wig's back on. The maggots can travel in this.",
        "My head has stopped crawling. Splendid.",
        starts_plain: true,
      ),
    ],
    snatched: :wig,
  },
  Scrape {
    day: 16,
    who: :dad,
    trouble: "Pip has added some true stories to Dad's speech, in purple.",
    question: "Has anyone seen my masterpiece?",
    scolding: "Who TOLD you about Margate?",
    ways_out: [
      WayOut(:speech, :secret, "The world isn't ready.", "Never mind. I'll rehearse my laugh."),
      WayOut(
        :paint,
        :dripping,
        "Anyone might own a purple brush.",
        "I don't recall writing this. I'm good!",
      ),
    ],
  },
  Scrape {
    day: 17,
    who: :bea,
    trouble: "Gerald has moved into a wedding shoe.",
    question: "I'm on hold to Pest Control!",
    scolding: "He has a LEASE?",
    ways_out: [
      WayOut(:frog, :wriggling, "Lie low until Thursday.", "Cancel that. It was only damp."),
      WayOut(
        :phone,
        :blaring,
        "Your call is important to next week.",
        "Cut off! They've even taken the phone.",
      ),
    ],
  },
  Scrape {
    day: 18,
    who: :clive,
    trouble: "Clive has made eel pie, to win the family over.",
    question: "You get the first slice, Pip!",
    scolding: "No, no. I asked. I'm not crying.",
    ways_out: [
      WayOut(:pie, :warm, "Swim free.", "All of it? She LIKES me!"),
      WayOut(
        :sock,
        :lit,
        "His oven glove's alight! Dinner's off!",
        "Chips, then. I'll get my coat.",
        starts_plain: true,
      ),
    ],
  },
  Scrape {
    day: 19,
    who: :rory,
    trouble: "Pip has been renting out the diary. The takings are in the gnome.",
    question: "Why did the postman wink at me?",
    scolding: "Ten pence a PAGE? Is that ALL?",
    ways_out: [
      WayOut(:diary, :secret, "The library is closed.", "Perhaps I'm just winkable."),
      WayOut(
        :gnome,
        :spinning,
        "It's called offshore banking.",
        "No money, no motive. You may go.",
      ),
    ],
  },
  Scrape {
    day: 20,
    who: :dad,
    trouble: "Father's Day. Breakfast in bed has got out of hand.",
    question: "Mmm. Is that the smoke alarm?",
    scolding: "It's the thought that burns.",
    ways_out: [
      WayOut(:sausage, :lit, "It needs another week.", "Dry toast! You spoil me."),
      WayOut(
        :teapot,
        :dripping,
        "Fire's out. Lose the fire engine.",
        "Wet charcoal! You spoil me.",
        starts_plain: true,
      ),
      WayOut(:clock, :blaring, "No, it's only this! Go back to sleep!", "Best Father's Day ever."),
    ],
  },
  Scrape {
    day: 21,
    who: :mum,
    trouble: "Parents' evening. Mr Sneed has booked a double slot.",
    question: "We leave as soon as Gran is dressed.",
    scolding: "It says SEE OVER. Twice.",
    ways_out: [
      WayOut(:report_card, :secret, "You know the way.", "We'll just have to assume the best."),
      WayOut(:hat, :fluttering, "Then she'll never be ready.", "That's the moon. We've missed it."),
      WayOut(:wig, :spinning, "He'll never show his head.", "Cancelled! Mr Sneed has a chill."),
    ],
    retellings: [
      Retelling {
        without: [:hat],
        question: "Gran won't be seen hatless, so it's just us. Coat on!",
      },
      Retelling {
        without: [:wig],
        trouble: "Parents' evening. Bald or not, Mr Sneed has booked a double slot.",
      },
    ],
  },
  Scrape {
    day: 22,
    who: :bea,
    trouble: "One week to the wedding. The goose is back, and has been in the ditch.",
    question: "I'm bringing the dress through!",
    scolding: "Something old, something MUDDY.",
    ways_out: [
      WayOut(:goose, :wriggling, "Wait. What's next Tuesday?", "Not a mark on it!"),
      WayOut(
        :teapot,
        :dripping,
        "I've rinsed it. Wait. What's next Tuesday?",
        "What a clean goose.",
        starts_plain: true,
      ),
    ],
  },
  Scrape {
    day: 22,
    who: :mum,
    trouble: "Lunchtime. Pip has made up a song about the groom.",
    question: "The vicar's here. What are you singing?",
    scolding: "The vicar has had to lie down.",
    ways_out: [
      WayOut(:speech, :secret, "The words are on the back of this.", "Ah. Just the usual noise."),
      WayOut(
        :accordion,
        :blaring,
        "It's a poem now. A silent one.",
        "She's thinking, Vicar. We're as shocked as you.",
      ),
      WayOut(:ball, :spinning, "Look, Vicar! A miracle!", "He's gone to tell the bishop."),
    ],
  },
  Scrape {
    day: 22,
    who: :dad,
    trouble: "Teatime. Pip has been cooking with a rocket.",
    question: "What's that behind your back?",
    scolding: "Well, it IS cooked.",
    ways_out: [
      WayOut(:rocket, :lit, "I'm sure it'll be fine.", "Nothing? How wholesome."),
      WayOut(:pie, :warm, "Fuse out. Pie gone. Nothing to see.", "A rocket. With gravy on. Hm."),
    ],
    retellings: [
      Retelling { without: [:pie], trouble: "Teatime. Pip has been boiling an egg with a rocket." },
    ],
  },
  Scrape {
    day: 23,
    who: :bea,
    trouble: "From now on, nothing comes back in time. The veil made a fine fishing net.",
    question: "Why does the hall smell of pond?",
    scolding: "There is SPAWN in my LACE.",
    ways_out: [
      WayOut(
        :veil,
        :dripping,
        "She has a nice face. Why hide it?",
        "It must be Clive's aftershave.",
      ),
      WayOut(
        :frog,
        :wriggling,
        "Sorry, Gerald. You weren't invited.",
        "Damp lace. It's very French.",
      ),
    ],
    retellings: [Retelling { without: [:frog], scolding: "There is a NEWT in my LACE." }],
  },
  Scrape {
    day: 24,
    who: :dad,
    trouble: "Dad means to talk for three hours, and wants to practise.",
    question: "Sit down, Pip. I'll take it from the top.",
    scolding: "BORING? Wait for the slides!",
    ways_out: [
      WayOut(:speech, :secret, "I'm doing this for everyone.", "Now, where was I? Where was IT?"),
      WayOut(:phone, :blaring, "It's for you, Dad! Fetch!", "I seem to have trailed off."),
    ],
    retellings: [
      Retelling {
        without: [:speech],
        trouble: "Dad has found his old holiday slides. All nine hundred.",
        question: "Sit down, Pip. This is a car park in Margate.",
        scolding: "BORING? Wait for the OTHER car park!",
        punchlines: [(:phone, "Coming! Keep looking at the car park!")],
      },
    ],
  },
  Scrape {
    day: 25,
    who: :clive,
    trouble: "Pip is the ring bearer. She has glued the box shut, for safety.",
    question: "May I have one little peep?",
    scolding: "Now it's stuck to ME.",
    ways_out: [
      WayOut(:ring_box, :spinning, "Safest place there is.", "Somewhere safe? Oh, well done."),
      WayOut(
        :gnome,
        :dripping,
        "Hot water did it. Norman saw too much.",
        "What a clean, damp box.",
        starts_plain: true,
      ),
    ],
  },
  Scrape {
    day: 26,
    who: :gran,
    trouble: "Gran has put Pip down for a solo at the wedding, in costume.",
    question: "You'll look just like me!",
    scolding: "Stage fright? Try bedroom fright.",
    ways_out: [
      WayOut(:accordion, :blaring, "And for my last number...", "She's saving it for the big day."),
      WayOut(
        :hat,
        :fluttering,
        "I can't go on without my costume.",
        "Quite right. We have standards.",
      ),
    ],
    retellings: [
      Retelling {
        without: [:accordion, :hat],
        trouble: "Gran has put Pip down to yodel at the wedding.",
        question: "You'll sound just like me!",
      },
      Retelling {
        without: [:accordion],
        trouble: "Gran has put Pip down to yodel at the wedding, in costume.",
      },
      Retelling {
        without: [:hat],
        trouble: "Gran has put Pip down for a solo at the wedding. It has nine verses.",
        question: "You'll sound just like me!",
      },
    ],
  },
  Scrape {
    day: 27,
    who: :mum,
    trouble: "Pip has eaten a tunnel through the wedding cake.",
    question: "Is that cake leaning?",
    scolding: "There's a little LADDER in here.",
    ways_out: [
      WayOut(:wedding_cake, :warm, "Lift with the knees!", "No. It isn't even there. Good."),
      WayOut(
        :gnome,
        :spinning,
        "Norman was the pit prop. Shift's over!",
        "It seems shorter. But level.",
      ),
    ],
  },
  Scrape {
    day: 28,
    who: :bea,
    trouble: "The bridesmaid's dress has come. It has forty bows.",
    question: "Fitting at seven, my little meringue!",
    scolding: "Then we'll add bows until you like it.",
    ways_out: [
      WayOut(:dress, :fluttering, "Fly, meringue.", "Dungarees it is, then."),
      WayOut(:clock, :blaring, "There goes seven.", "Is it tomorrow? I'm getting MARRIED!"),
    ],
  },
  Scrape {
    day: 29,
    who: :gran,
    trouble: "And then, without meaning to, Pip catches the bouquet.",
    question: "That means you're next, dear!",
    scolding: "You'd rather marry the FROG?",
    ways_out: [
      WayOut(
        :bouquet,
        :fluttering,
        "Let it be someone else's Tuesday.",
        "Quite right. Keep them guessing.",
      ),
      WayOut(:report_card, :secret, "Fine. But not with this on my record.", "Was that confetti?"),
    ],
  },
]
