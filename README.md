# Over the Fence to Tuesday

A comic that you play. Whatever Pip throws over the garden fence comes down a week later, still
spinning, still lit or still warm, on whatever is happening there by then. There are thirty strips,
and the twenty-ninth is Aunt Bea's garden wedding.

    stet run --watch    # serves it at http://127.0.0.1:8080
    stet release        # writes the site to site/dist

It's written in Stet, whose pages are experimental. It has only been tried in Chromium.

## How to play

Each day Pip is in a scrape. Pick a thing to throw, pick a spot on the blue-pencil sketch of next
week, and throw it. The card under each spot hints at what would be welcome there.

- A landing that helps earns a gold star, and one that hurts gets Pip grounded for two days. Both
  count three times over at the wedding. Owning up always works, and costs one day.
- If someone needs a thing that's in the air, they search for it or replace it. Either makes a new
  plan for the garden, perhaps under something that you've already thrown. The newest plan gets its
  spot, even from a search, and its host drops whatever else they had on that day. A host whose new
  plan loses its spot doesn't get the old booking back.
- A thing's card says who would miss it, and names the plan that would replace it. It also warns of
  each thing in the air that would then land on something else, or on nobody. That compares the throw
  with owning up, and supposes that Pip owns up to every later scrape. A card doesn't warn that a
  throw would change its own landing.
- Bea's cricket doesn't use the ball, nor the vicar's tea the teapot, so both go ahead without them.
- Gran only cancels the toast when Rory's band takes its spot. If it has moved or ended by then, she
  just announces the drums.
- Dad still practises and needs his speech after a favour has ended his toast.
- The pale outline of a missed thing marks its empty place on the table, so it's plain.
- The vows don't wait. If Clive is searching the pond for the ring box, he shouts his from there, and
  the wedding strip and the Gazette both say so.
- When nothing lands at the wedding, its caption says only that, whatever is still in the air.
- A thing that lands on its own search party earns a star. All 37 stars can be had in one game.
- Some things only get their condition from what Pip does with them, as the sock catches fire when
  she puts the rocket out. They're plain on the table, and their cards show how they'd go up.
- A thing in the air is named and drawn in the condition that it went up in, on its greyed card and
  under "In the air".
- As in any comic, what has landed is back in the house and as good as new, even if the dog ate it.

### Favours

Everyone but Pip keeps a count, shown under their face. A lucky landing on their plan or search adds
one, and a disaster takes one off, even at the wedding. Above zero they owe Pip, and below it they
bear a grudge. Like the score, the faces are today's, whichever strip is being read.

- Pip may ask one favour a day, before she settles the day's first scrape, of someone who owes her.
  It costs one of their count, and changes the spot where a thing in the air is due, on that day alone.
- **Call it off:** whoever is due there leaves it empty.
- **Come over:** someone brings that day's plan there, and leaves their own spot empty. Whoever was due
  there is pushed out, and their count falls by one. Searches, fishing, the marrow and the tent can't
  be moved.
- The vows can't be called off, moved or pushed out.
- A favour is a new plan like any other, and is newer than that morning's. A later one can take its
  spot or its host. Nothing is refunded, and no old booking comes back.
- The offers are under "In the air". Like that board, they go by the plans that have been made so far,
  so they don't foresee a need that's still to come. The cards' warnings do, and they allow for the
  favours that have been asked, and suppose no more.
- Just while there's an offer, "Ask a favour first" is beside the scrape's buttons. It brings the first
  offer into view and gives it the focus, and asks nothing.
- A landing on an empty spot at the wedding is harmless. Pip collects it in the close-up, and isn't
  in the big picture.
- The wedding strip and the Gazette name Pip's best friend, who has the highest count above zero, and
  her worst enemy, who has the lowest below it. They're judged just after the wedding's landings, so
  before that day's favour, and a tie goes to the earlier face.
- Each of the nine has a favourite thing: Mum the pie, Dad the gnome, Gran the teapot, Rory the diary,
  Bea the phone, Clive the ring box, Mr Sneed the report card, the vicar the accordion and Biscuit the
  lucky sock. It stands plain on the table in both talking panels of their favour, and the first has a
  caption about it. The best friend and the worst enemy have theirs on the table too.
- Nothing can be used in flight, so while a favourite thing is in the air, its table is bare and the
  favour has no caption. Nobody misses it, since that isn't a need. One that landed that morning is
  back, and so far as these panels go, one that Pip throws later that day hasn't left.

### Going back, and keeping it

You can take back today's last choice, be it a scrape's or a favour, reread or replay from any earlier
day, and save a strip as a picture, "Meanwhile" lines and all. A printout has every panel finished and
inked, scrolled to or not. Sketches of what's still to come, which are next week's and a new plan's,
stay in pencil. On A4, one panel may be printed under another. The game is kept in the browser,
favours and all.

## The rules, and how they're checked

The proofs take the script in story/ as given: its scrapes, needs, calendar, favourite things and
tables of luck. Most cover just what the game works out. That the page then shows it is only tested, as
are the Gazette and any advice on a card other than its warnings. A few things are checked as the page
runs, such as that a line has only letters that the alphabet can draw.

**Everything lands exactly seven days later, in the same condition, at the chosen spot.** It's proved
that the record of throws is just the opening ball and Pip's choices, each on its scrape's day and in
the condition that the scrape gives it. What has landed is exactly the throws that are a week old,
each once, and all of them by the last strip. Each lands on whatever is at its spot that day, which no
later throw or favour can change. That the strips show each throw going up and coming down is only
tested.

**Nothing can be used while it's in flight.** It's proved that Pip can throw one of a scrape's things
just when it isn't in the air, that she can own up to any open scrape, and that someone who needs a
thing gets it just when it isn't in the air. The strips' words and pictures are described below.

**The family replaces or searches for a thing only when somebody needs it.** It's proved that they do
so just when a need's day has come, its thing was in the air that day, and it hadn't been replaced
already. Favours aside, the garden keeps to the calendar until then. The newest plan gets its spot, and
its host drops the rest of that day. A search runs from the day after the need until the landing,
except where a newer plan takes its spot or its host. Nobody hosts two things at once, and the vicar
always holds the vows on the lawn, whatever is thrown or asked.

**Pip can only ask someone who owes her, and each count is just what the landings and favours have made
it.** Both are proved, of any game. So is that a thing in the air offers exactly the favours that the
rules above allow, and that just those can be asked. Asking takes one off whoever is asked and whoever
is pushed out, and nothing off anyone else. The faces, their moods and Mr Sneed's wig are only tested.

**A favour moves people, never things, and changes nothing that has already happened.** It's proved
that asking leaves the throws and the choices as they were, and changes the garden on the favour's own
day alone, which is still to come. When asked, a favour gets its spot, empties its host's, and leaves
the others alone. It's also proved that an offer lists just the things that would then be heading for
something else, and what that would be, going by the plans made so far. The offers' words, the
favour's row, and that the rows already drawn stay as they were are only tested.

**The best friend and the worst enemy** are proved to be those that the rules above name. That the
strip and the Gazette show them, and the Gazette's four spots, are only tested.

**No favour's row, friend's panel or enemy's panel has someone else's favourite thing on its table.**
That's proved. So is that the table has just the favourite thing of whoever Pip is talking to, plain,
or nothing if that's in the air on the panel's day. A favour is proved to have its caption just when it
has the thing. Which thing and caption are whose is only tested, and some of them are read back from
the page, a saved picture and a printout.

**"Ask a favour first" is there just while there's one to ask.** It's proved that the game finds a
first offer just when a favour can be asked. That the link then shows, and where it leads, are only
tested.

**The strip and the Gazette put Clive at the pond just when he's there during the vows.** It's proved
that the wedding's rows get their "Meanwhile" line just when he is, whether or not anything lands.
That line's words, the Gazette, and that he's otherwise at the arch are only tested.

**A card warns of a thing in the air just when this throw would change what it lands on.** Which
things those are, and what each would land on instead, are proved, wherever Pip aims. That supposes
that she throws and asks nothing more. The warnings' words are only tested.

**The score is what has landed, and a day for each owning up.** It's proved that a lucky landing earns
one star and a disaster two days, three times over at the wedding, and that the tally is their sum.
Landing on nobody is harmless, and landing on your own search party is lucky. That all 37 stars can
be had is tested.

**A game comes back from its save just as it was.** A save is Pip's choices, her favours and the day,
and it's proved that replaying those gives the same game. Writing them to the browser and reading them
back are only tested, as are opening a save from before favours, sharing a save between tabs, and that
nothing else writes over it. A tab that has missed another's saves, as a frozen one may, drops its next
move and shows the newer game.

**Even an impossible save opens as a fair game.** It's proved that its choices are played up to the
first that couldn't have been made, that no scrape is skipped, that a favour that couldn't have been
asked is left out, and that neither replaying it nor adding up its score can crash. A save that can't
be read at all starts a new game, without a warning.

**Going back removes only what it should.** It's proved that taking back removes just today's last
choice, or its favour if there's no choice left. So is that playing again removes just the choices and
favours from that morning on, and only after a yes in its dialog.

### What the strips say and show

The first two rules here are tested on every choice in every scrape, after any two throws or fewer in
the week before it, and on generated whole games, which have favours too. Only part of the second is
proved.

**No line has anyone use a thing that's in the air,** even by another name or by implication. People
may still miss it or talk about it. A scrape that leans on a thing has a retelling for when it's
gone, and an old strip is told as things stood on its day. The tests search the strips, and every
remark on a landing, for each thing's name and a list of words that suggest it. They also fail if a
scrape reads the same with one of its ways out gone, unless it's listed as not needing it. No test
understands a joke, so those lists come from reading the script, and a new hint in other words could
get past them.

**No panel shows one thing in two places, or in use while it's in the air.** A replacement, such as
Big Norman, is a different thing. Each panel has a day, and a list of the things that it may show
(art/inventory.stet). It's proved that no other thing is drawn, and that what's flying or on a table is
drawn in the condition listed there. It's also proved that no panel of a strip has a thing on a table,
the wig on Mr Sneed or the veil on Bea if it was thrown in the six days before that panel's day. A new
plan's sketch has its own rule, below.

That a panel has the right day is proved just for a favour's row and a new plan's sketch, and is
otherwise only tested. Tests also check the lists for a thing that was thrown earlier that same day, the
buffet's cake, and a thing that's listed twice.

The proofs don't say that a flying or worn thing is drawn at all, or where anything is, or that it's
drawn only once. So tests read some pixels back: the wig on 8 and 15 June, the veil and the cake at the
wedding, flames, and a landing at each spot.

**A new plan's sketch shows the first day that its caption names,** going by the throws made before the
plan was, so no later throw changes it. Mr Sneed is bald in it just when his wig would be in the air
that day, or comes down that day. It's proved that the sketch is of the plan's first day, that it marks
just such things as gone, and that he then has no wig. That he otherwise wears it, and the caption's
words, are only tested, and two sketches are read back.

**No line or caption says what the sky or the garden's plans contradict.** It's proved that an outcry
over a missing thing is Gran's line about cancelling the toast just when it's 27 June and the toast was
still planned for the roses. The rest is only tested: on generated games, after any one throw for the
sky, and after two favours for the toast. A line of a strip or the Gazette may only speak of the sky, or
of stopping a plan, in words that are listed as true of its day. The tests know such a line by a list of
words, so one in other words could get past them.

**A thing on a table is in the condition that the story gives it.** It's proved that whatever is on a
scrape's table is as the script says, or plain if the script says that it starts so, and is drawn that
way. After a throw, a fire that's left on the table is out, and just smokes. Which seven things start
plain is tested, and 4 and 13 June are read back. That a scrape's things are all on its table isn't
proved, and is tested for only some scrapes.

**A thing in the air keeps the condition that it went up in.** It's proved that its card is given that
condition, and that any other card is given the one in which its thing would go up. That the card and
"In the air" then name and draw it is only tested, for every throw that can grey a card.

**Each thing has its own drawing, and each condition its own marks.** That's only tested. Every card is
read back at a few points, and has to match its own thing and condition and no other. So a swap
fails, but a drawing could be spoiled between those points.

**In the wedding's big picture, each thing lies on its spot, and no face, thing or noise hides
another.** The faces are those in front of the crowd, and a noise may cover the guests behind. The
layout is measured for every wedding that can happen, however favours rearrange it, with rough shapes
for the faces, things and letters. Two weddings' faces are read back from the canvas, on a wide screen
and on a phone.

**In a close-up, neither the burst nor the verdict hides the face of anyone who's taking part.**
That's measured for every scene, at every spot that it can reach, with the same rough shapes, and read
back for the photo and the tent.

**With forced colours on, the chosen thing, spot and day stand out, and the page's words can be read.**
That's only tested, and in Chromium's emulation, not on Windows. site/test/forced_colours.mjs measures
their contrast on six screens, in a light theme and a dark one. The panels keep their own colours, and
the row of days loses those that say how each day went.

Other tests compare generated games with a plain model of the family, their plans, the score, the
counts and the offers, and check that what a card says of a throw comes true. They play a whole month
through the controls, read back the score, the cards and the panels' transcripts, and check that every
spoken line fits its balloon. Saved pictures are opened, and compared with the page: their rows'
order, their "Meanwhile" lines letter by letter, and some of their panels at a grid of points. Four
strips' panels are read back while they're being printed. The panels' canvases are measured at 139
sizes of window.

    stet prove --thorough
    stet test --thorough --scripts    # needs Chromium and node

## The code

| In site/src | |
|-|-|
| story/ | The script: the cast, scrapes and their retellings, needs, calendar, punchlines, answers to favours and favourite things |
| rules/ | The sky, the family, the garden, favours and the month, with their claims. history, plans, score and debts say what's meant, and only claims use them |
| comic/ | Turns a game into panels, advice, offers and an ending, as plain values |
| art/ | Draws panels on a 2D canvas, down to the alphabet |
| views/, app.stet, game.stet | The page and its saved state |

The page uses Stet's look, icons and confirm dialog. It leaves out widgets/tabs, since the row of days
is a calendar that wraps on a phone, and whose days are colored by how they went. It leaves out
extra/data_table, since "In the air" and the faces are a few pictures with nothing to sort, avatar,
which draws initials and not faces, and extra/undo, since the saved list of choices already is the
history.
