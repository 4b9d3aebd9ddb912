# Over the Fence to Tuesday

This is a comic that you play in a browser. Pip gets into a scrape every day of June, and gets out of
it by throwing something over the garden fence. It comes down a week later, still spinning, lit or
warm, on whatever her family is doing there by then.

You choose what she throws and where it lands. Try to earn gold stars without getting her grounded.
There are thirty strips. The twenty-ninth is Aunt Bea's garden wedding, and the last ends with the
Parish Gazette's report on how you did.

## Starting it

You need Stet, and node 22.15 or later. Run this from the top of the project, and open
http://127.0.0.1:8080.

    stet run --watch

To put it on a web host, run `stet release`, which writes the site to site/dist. Stet's pages are
experimental, and the game has only been tried in Chromium.

## Your first week

Each scrape has a card for each thing that Pip could throw. Beside it is the forecast, a blue-pencil
picture of the garden a week from now. Each of its four spots has a card too, which hints at what would
be welcome there. Pick a thing, pick a spot, and press **Throw it!** Then press **Next strip**.

1. On Tuesday 1 June, Pip has a bad report card. Biscuit the dog will be at the roses, and the hint
   there says "Eats homework." Throw the report card at the roses, and Mum says
   "Nothing at all? How restful."
2. On the 2nd, throw the dripping gnome at the roses, where Dad's marrow needs rain. The gnome's card
   tells you that Dad needs it on Sunday, and will replace it.
3. On the 3rd, throw the frog at the pond, where Clive has never caught a living thing.
4. From the 4th to the 7th, press **Own up** each day. On Sunday, Dad misses his gnome, and the strip
   says "New plan for the roses: Dad's giant gnome, 11 to 13 June."
5. On Tuesday the 8th, the report card comes down, and Biscuit says "Burp. (What report card?)" Pip has
   1 gold star and is grounded for 4 days, and Biscuit owes her a favour.

The gnome and the frog each earn a star over the next two days. Until then, the board headed "In the
air" shows when each is due and what it's heading for.

## The rules

### Throwing

- A thing lands exactly seven days after it's thrown, at the chosen spot, on whatever is there that
  day. It keeps the condition that it went up in, and its greyed card and the board name and draw it so.
- Nothing can be thrown or used while it's in the air. What has landed is back in the house and as good
  as new, even if the dog ate it.
- Each day goes in order: the landings, anyone's need, any favour, and then the scrape. 22 June has
  three scrapes, and the last strip shows the whole week after the wedding.

### The score

- A landing that helps earns a star, and one that hurts gets Pip grounded for two days. Both count
  three times over at the wedding. All 37 stars can be had in one game.
- Landing on nobody is harmless, and landing on the thing's own search party always helps.
- Pip can always own up, which costs one day.

### The family

- The garden keeps to the family's calendar until there's a new plan. Someone makes one when they need
  a thing that's in the air, unless it has been replaced already. They either replace it, or search for
  it from the next day until it lands.
- The newest plan gets its spot, even from a search, and its host drops whatever else they had on that
  day. No old booking ever comes back, and nothing changes what has already landed.
- A thing's card says who would miss it, and what they'd do. It also warns of each thing in the air that
  would then land on something else, supposing that Pip throws and asks nothing more. It doesn't warn
  that a throw would change its own landing.

### Favours

- Everyone but Pip keeps a count, which is shown under their face. A landing on their plan or search
  adds one if it helps and takes one off if it hurts, even at the wedding. Above zero they owe Pip, and
  below it they bear a grudge.
- Once a day, before her first scrape, Pip can ask a favour of someone who owes her. It costs one of
  their count, which is never refunded. A favour is a new plan for the spot where a thing in the air is
  due, on that day alone. It moves people, and never things.
- She can ask whoever is due there to **call it off**, which leaves the spot empty.
- Or she can ask someone to **bring their plan over**, which leaves their own spot empty. Whoever is
  pushed out loses one from their count. Searches, fishing, the marrow and the tent can't be moved.
- The offers are on the board, and each says which things would then land on something else. Like the
  board, they go by the plans made so far, and don't foresee a need. The link "Ask a favour first" is
  there just while there's an offer. It brings the first into view with the focus, and asks nothing.

### The wedding

- The vicar always holds the vows on the lawn, and no favour can touch them. If Clive is searching the
  pond, he shouts his from there, and the strip and the Gazette both say so.
- The strip and the Gazette name Pip's best friend, who has the highest count above zero, and her worst
  enemy, who has the lowest below it. That's judged just after the wedding's landings, and a tie goes to
  the earlier face.
- Pip collects whatever lands on an empty spot in its close-up, and isn't in the big picture. If nothing
  lands at all, the caption says only that.

### What the strips say and show

- No line or picture has anyone use a thing that's in the air, though they may miss it or talk about
  it. A scrape is told another way when it would lean on such a thing. Bea's cricket doesn't use the
  ball, nor the vicar's tea the teapot.
- No panel shows one thing in two places. A replacement is a different thing, and a missed thing's
  plain, pale outline only marks its empty place.
- No line says what the sky or the plans contradict. So Gran only cancels the toast when Rory's band
  takes its spot, and otherwise just announces the drums. Dad still practises and needs his speech after
  a favour has ended his toast.
- A new plan's panel shows its first day, going by the throws made before the plan was. Mr Sneed is
  bald in it just when his wig would be in the air or coming down that day.
- Each thing has its own drawing, and each condition its own marks. On a scrape's table, a thing is in
  the condition that it would go up in, unless it only gets that from what Pip does with it, as the sock
  catches fire. Then it's plain. After a throw, a fire that's left on the table only smokes.
- Whoever is asked a favour, or is named at the wedding, has their favourite thing on the table, plain,
  and a favour opens with a caption about it. While it's in the air there's no such caption, the table
  is bare, and nobody misses it. Mum's is the pie, Dad's the gnome, Gran's the teapot, Rory's the diary,
  Bea's the phone, Clive's the ring box, Mr Sneed's the report card, the vicar's the accordion and
  Biscuit's the lucky sock.
- In the wedding's big picture, each thing lies on its spot, and no thing, noise or face in front of the
  crowd hides another. In a close-up, neither the burst nor the verdict hides anyone who's taking part.
- With forced colours on, the words can be read, and the chosen thing, spot and day stand out. The
  panels keep their colours, and the row of days loses those that say how each day went.

### Going back, and keeping it

- You can take back today's choices one at a time, and then today's favour.
- An earlier strip reads as it did on its day, though the score and the faces are today's. Playing
  again from it rubs out every choice and favour from that morning on, once you've agreed to that.
- You can save a strip as a picture, with its "Meanwhile" lines, or print it. Every panel is then
  finished and inked, but the forecast and new plans stay in pencil. On A4, one panel may be printed
  under another.
- The game is kept in the browser, and its tabs share it. A tab that has missed another's saves drops
  its next move and shows the newer game.
- An impossible save is played up to its first impossible choice, and any favour that couldn't have
  been asked is left out. A save that can't be read starts a new game, without a warning.

## What's proved, and what's only tested

The proofs take the script in story/ as given, with its scrapes, needs, calendar, favourite things and
tables of luck. They mostly cover what the game works out. **That the page then shows it is only
tested,** and so are the Gazette and nearly all of the wording.

**Of throwing,** it's proved that just what Pip chose goes up, and that it lands once, as the rules say.
She can throw a scrape's thing, and someone who needs one gets it, just when it isn't in the air. **The
score and the family's plans** are proved too, as are the condition that a card is given and which things
it warns of. A card's other advice, that the strips show each throw going up and coming down, and that
all 37 stars can be had are only tested.

**Of favours,** the proofs cover each count, just which favours can be asked, what asking changes, which
things an offer lists, and that the link finds an offer just when there is one. The faces' moods, where
the link leads, and that an old strip stays as it was are only tested.

**At the wedding,** it's proved that the vows go ahead, who the friend and the enemy are, and that the
strip has a "Meanwhile" line just when Clive is at the pond. The rest is only tested.

**Of the pictures,** it's proved that a panel draws only the things on its list (art/inventory.stet),
with those that are flying or on a table in their listed condition. No panel of a strip has a thing on
its table, the wig on Mr Sneed or the veil on Bea if that was thrown in the six days before the panel's
day. A new plan's panel is proved to lack the wig by its own rule, and it and a favour's row to have
the right day. It's proved that whatever is on a scrape's table is in the right condition, and that a
favourite thing and its caption are there just when they should be.

No proof says that a flying or worn thing is drawn, or where anything is, or that it's drawn only once.
Those are only tested, as are the other panels' days, the buffet's cake, things thrown earlier the same
day, and that a scrape's things are all on its table. The tests read canvases back at a few points, so
a drawing could be spoiled between them. They measure what hides what with rough shapes, for every
wedding and close-up that can happen.

**Of the words,** it's proved that Gran's outcry cancels the toast just when it was still planned for
the roses. Otherwise, tests search the strips for lists of words that suggest a thing, the sky or a
stopped plan, so a new line in other words could get past them. That a line has only letters that can
be drawn is checked as the page runs.

**Going back** is proved to remove just what it should, and playing again to wait for a yes. So is that
replaying a save gives the same game, and that an impossible one opens as a fair game and can be scored
without a crash. The browser's storage, shared tabs, saved pictures and printing are only tested.
Forced colours are tested in Chromium's emulation, and not on Windows.

Other tests compare generated games with a plain model of the family, and play a whole month through
the controls. These two commands check everything, and the second needs Chromium.

    stet prove --thorough
    stet test --thorough --scripts

## The code

| In site/src | What it has |
|-|-|
| story/ | The script: the cast, scrapes, needs, calendar and punchlines |
| rules/ | The sky, the family, the garden, favours and the month |
| comic/ | What turns a game into panels, advice, offers and an ending. strip.stet gathers each kind of row from its own file |
| art/ | What draws a panel on a 2D canvas, down to the alphabet |
| views/, app.stet, game.stet | The page and its saved state |
| The .tests files at the top | The page's tests, each named for the part of the page that it reads |
| testing/ | What those share: opening a game, reading pixels and naming colours |

Any test can get a game from rules/games.tests, as in `morning_of(8, [june(1, :report_card, :roses)])`,
and read its strips with comic/reader.tests.

Some files look like copies of the code, and have to stay apart from it, so that one slip can't change
both. The claims rest on history, plans, score and debts in rules/, on comic/continuity.stet and on
art/inventory.stet. The tests have rules/model.tests, their palette and their own tables.

The page uses Stet's look, icons and confirm dialog. It leaves out widgets/tabs, since the row of days
is a calendar that wraps on a phone and is coloured by how each day went. It leaves out
extra/data_table, since the board and the faces have nothing to sort, and avatar, which draws initials
and not faces. It doesn't need extra/undo, since the saved choices already are the history.
