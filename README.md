# Over the Fence to Tuesday

A comic that you play. Whatever Pip throws over the garden fence comes down a week later, still
spinning, still lit or still warm, on whatever is happening there by then. There are thirty strips,
and the twenty-ninth is Aunt Bea's garden wedding.

    stet run --watch    # serves it at http://127.0.0.1:8080
    stet release        # writes the site to site/dist

It's written in Stet, whose pages are experimental. It has only been tried in Chromium.

## How to play

Each day Pip is in a scrape. Pick a thing to throw, pick a spot on the blue-pencil sketch of next
week, and throw it. The card under each spot hints at what would be welcome there.

- A landing that helps earns a gold star, and one that hurts gets Pip grounded for two days. Both
  count three times over at the wedding. Owning up always works, and costs one day.
- If someone needs a thing that's in the air, they search for it or replace it. Either makes a new
  plan for the garden, perhaps under something that you've already thrown. The newest plan gets its
  spot, and its host drops whatever else they had on that day.
- A thing that lands on its own search party earns a star. All 37 stars can be had in one game.
- As in any comic, what has landed is back in the house and as good as new, even if the dog ate it.

You can take back today's choice, reread or replay from any earlier day, and save a strip as a
picture. The game is kept in the browser.

## The rules, and how they're checked

**Everything lands exactly seven days later, in the same condition, at the chosen spot.** It's proved
that a throw records the chosen thing and spot, in the condition that the scrape gives it, that days
pass one at a time without changing the record, and that a day's landings are exactly the throws of
seven days before. Finding the day's scrape and its things, what each throw lands on, and the score
are only tested.

**Nothing can be used while it's in flight.** It's proved that Pip can throw one of a scrape's things
just when it isn't in the air, that she can own up to any open scrape, and that someone who needs a
thing gets it just when it isn't in the air. That nobody uses one in a strip's words or pictures is
only tested, as described below.

**The family replaces or searches for a thing only when somebody needs it.** It's proved that every
search or replacement comes from a need whose day has come, and whose thing was in the air that day,
and that a replaced thing isn't replaced again on a later day. Putting their new plans on the
calendar is only tested.

### What the strips say and show

Nothing that the page draws or says is proved. The first two rules here are tested on every choice in
every scrape, after any two throws or fewer in the week before it, and on generated whole games.

**No line has anyone use a thing that's in the air,** even by another name or by implication. People
may still miss it or talk about it. A scrape that leans on a thing has a retelling for when it's
gone, and an old strip is told as things stood on its day. The tests search the strips, and every
remark on a landing, for each thing's name and a list of words that suggest it. They also fail if a
scrape reads the same with one of its ways out gone, unless it's listed as not needing it. No test
understands a joke, so those lists come from reading the script, and a new hint in other words could
get past them. The vicar's tea doesn't count as using the teapot, nor Bea's cricket the ball, since
neither is shown or spoken of there.

**No panel shows one thing in two places, or in use while it's in the air.** A replacement, such as
Big Norman, is a different thing. The tests go by their own list of what each kind of panel draws, so
a new drawing of a thing has to be added to it. The wig's place is read back from the canvas for each
choice on 8 and 15 June.

**In the wedding's big picture, each thing lies on its spot, and no face, thing or noise hides
another.** The faces are those in front of the crowd, and a noise may cover the guests behind. The
layout is measured for every wedding that can happen, with rough shapes for the faces, things and
letters. Two weddings' faces are read back from the canvas, on a wide screen and on a phone.

Other tests compare generated games with a plain model of the family, play a whole month through the
controls, read back the score, the cards, the panels' transcripts and some of their pixels, and
check that every spoken line fits its balloon. For a saved picture, they only check that it's
downloaded under the right name.

    stet prove --thorough
    stet test --thorough --scripts    # needs Chromium

## The code

| In site/src | |
|-|-|
| story/ | The script: the cast, scrapes and their retellings, needs, calendar and punchlines |
| rules/ | The sky, the family, the garden and the month, with their claims |
| comic/ | Turns a game into panels, advice and an ending, as plain values |
| art/ | Draws panels on a 2D canvas, down to the alphabet |
| views/, app.stet, game.stet | The page and its saved state |

The page uses Stet's look, icons and confirm dialog. It leaves out widgets/tabs, since the row of
days is a calendar that wraps on a phone, and whose days are colored by how they went.
It leaves out extra/data_table, since "In the air" is a few pictures with nothing to sort, and
extra/undo, since the saved list of choices already is the history.
