# Over the Fence to Tuesday

A comic that you play. Whatever Pip throws over the garden fence comes down a week later, still
spinning, still lit or still warm, on whatever is happening there by then. There are thirty strips,
and the twenty-ninth is Aunt Bea's garden wedding.

    stet run --watch    # serves it at http://127.0.0.1:8080
    stet release        # writes the site to site/dist

It's written in Stet, whose pages are experimental. It has only been tried in Chromium.

## How to play

Each day Pip is in a scrape. Pick a thing to throw, pick a spot on the blue-pencil sketch of next
week, and throw it. The card under each spot hints at what would be welcome there.

- A landing that helps earns a gold star, and one that hurts gets Pip grounded for two days. Both
  count three times over at the wedding. Owning up always works, and costs one day.
- If someone needs a thing that's in the air, they search for it or replace it. Either makes a new
  plan for the garden, perhaps under something that you've already thrown. The newest plan gets its
  spot, and its host drops whatever else they had on that day.
- A thing that lands on its own search party earns a star. All 37 stars can be had in one game.
- As in any comic, what has landed is back in the house and as good as new, even if the dog ate it.

You can take back today's choice, reread or replay from any earlier day, and save a strip as a
picture. The game is kept in the browser.

## The rules, and how they're checked

**Everything lands exactly seven days later, in the same condition, at the chosen spot.** It's proved
that a throw records the chosen thing and spot, in the condition that the scrape gives it, that days
pass one at a time without changing the record, and that a day's landings are exactly the throws of
seven days before. Finding the day's scrape and its things, what each throw lands on, and the score
are only tested.

**Nothing can be used while it's in flight.** It's proved that Pip can throw one of a scrape's things
just when it isn't in the air, that she can own up to any open scrape, and that someone who needs a
thing gets it just when it isn't in the air. Keeping such things out of the scrapes' opening lines
is tested for the whole script. Keeping them out of the pictures is tested for a few cases.

**The family replaces or searches for a thing only when somebody needs it.** It's proved that every
search or replacement comes from a need whose day has come, and whose thing was in the air that day,
and that a replaced thing isn't replaced again on a later day. Putting their new plans on the
calendar is only tested.

Nothing that the page draws or says is proved. Tests compare generated games with a plain model of
the family, play a whole month through the controls, read back the score, the cards, the panels'
transcripts and some of their pixels, and check that every spoken line fits its balloon. For a saved
picture, they only check that it's downloaded under the right name.

    stet prove --thorough
    stet test --thorough --scripts    # needs Chromium

## The code

| In site/src | |
|-|-|
| story/ | The script: the cast, scrapes, needs, calendar and punchlines |
| rules/ | The sky, the family, the garden and the month, with their claims |
| comic/ | Turns a game into panels, advice and an ending, as plain values |
| art/ | Draws panels on a 2D canvas, down to the alphabet |
| views/, app.stet, game.stet | The page and its saved state |

The page uses Stet's look, icons and confirm dialog. It leaves out widgets/tabs, since the row of
days is a calendar that wraps on a phone, and whose days are colored by how they went.
It leaves out extra/data_table, since "In the air" is a few pictures with nothing to sort, and
extra/undo, since the saved list of choices already is the history.
