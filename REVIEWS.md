# Reviews

The ticket "The hat was never on fire" has since fixed the bugs in both reviews below, and answered their
questions. README.md has the rules as they stand.

## 9 January 2027, at 8067560

I found two small slips in the story, and none in the rules, the score or the saves.

I tried the released site in Chromium:

- 56 random games through the controls, with 311 favours, taking back and playing again. After each of
  about 4,500 moves, the score, the counts, the number of offers and the link agreed with a separate
  model of README.md's rules. Nothing panicked, and the slowest click took a quarter of a second.
- A favour from each of the nine, a favourite thing in the air, and weddings with moved and empty spots.
- Double clicks at four sizes of window from 320 pixels up, a held Enter on the link, two tabs, playing
  again while the other tab moves on, a frozen tab, and cut-off and impossible saves.
- Saved pictures of the wedding, the week after and a long "Meanwhile" line, and printing after aiming.

In the cases below, Pip owns up to every scrape that isn't mentioned.

### Bugs

1. **Gran cancels a toast that then goes ahead.** Throw the gnome at the roses on 2 June, and the ball
   at the patio on the 22nd. On the 23rd, ask Dad to bring his toast to the patio. Throw the accordion
   at the lawn on the 26th.
   - Right: nobody calls the toast off. The band only takes the roses, which the toast has left.
   - Seen: on the 27th Gran says "Cancel the toast. We're dancing to Rory's drums." At the wedding Dad
     gives his toast on the patio, and the ball earns three stars on it.
2. **A favour's sketch has Mr Sneed bald on a day when his wig is back.** Throw the goose at the roses on
   11 June, the wig at the lawn on the 21st, and the rocket at the patio on the 22nd. On the 23rd, ask
   Mr Sneed to bring his photo to the patio.
   - Right: he has his wig in the sketch, which is captioned "on 29 June". It lands on the 28th, and
     what has landed is back in the house.
   - Seen: he's bald there, though he wears it in the 22nd's sketch of that day, and at the wedding.

### For the owner to decide

- **Should the wedding say "there's nothing at all in the sky" while things are in the air?** Throw
  nothing on 22 June, and the veil on the 23rd. The caption says so, and "In the air" lists the veil
  further down the same page.
- **Should the player be told when a save can't be read?** Cut the saved text short, and the page opens
  on 1 June without a word. The next move replaces the save, and the page has no way back to the old
  text, which is left under `month.unread`. I found no way to damage a save by playing.
- **Should a favour have a caption while the favourite thing is in the air?** The ticket gives every
  favour its thing and caption, and README.md makes this exception. So once the ring box is thrown, a
  favour from Clive has a bare table and no caption. That keeps to SPEC.md.

One gap that README.md names is already settled by the ticket: an offer doesn't foresee a need. It can
waste a favour. Throw the gnome at the roses on 2 June and the speech at the patio on the 22nd, and ask
Dad to bring his toast there. The offer says that the speech would land on the toast, but his search
undoes that on the 25th. It lands on nobody, and Mum is left as the worst enemy.

### What the claims let through

I made three edits in a scratch copy, and every claim was still proved. README.md now names these gaps.

- Giving the friend's and the enemy's panels the wrong day, so that they go by another day's sky. Tests
  catch it.
- Leaving the favours out when the game is written to the browser. Tests catch it.
- Leaving the frog off every scrape's table. No test catches it.

## 9 January 2027, a second look, at 2ce19c6

I found two small bugs in what the page shows, and none in the rules, the score or the saves. The code
hasn't changed since the review above, so its bugs and questions still stand.

I tried the released site in Chromium, where that review hadn't looked:

- The page's words, in 40 random games with 93 favours. The cards' 404 warnings, the spots' cards, the
  board, each asked offer's effects, 1,004 landings and the Gazette's four spots agreed with a separate
  model. Every strip, read again at the end of the month, was as it had been on its day.
- Storage that's blocked or full. The game plays on, and says that it couldn't be saved.
- Leaving the page with a half-made choice and coming back, with and without the back/forward cache.
- The keyboard alone, a held Enter on "Own up" and on "Play again from here", taps along the sketch,
  double taps, a phone on its side, and 19 widths from 280 to 2,560 pixels.
- Dark mode, emulated high contrast, the text that a screen reader is given, and PDFs on A4 and Letter.
- 600 changes of strip, after which memory had levelled off and no listeners had piled up.

In the cases below, Pip owns up to every scrape that isn't mentioned.

### Bugs

1. **The card of a thing in the air gives it the wrong condition.** Throw the hat at the lawn on 7 June,
   and go on to the 10th.
   - Right: nothing says that the hat is alight. It went up fluttering, and SPEC.md has it stay so.
   - Seen: its greyed card shows it in flames, and says "The hat, lit. In the air until Monday." The
     board below draws it fluttering, and on Monday it lands "still fluttering". The card has the page's
     only words for its condition, on which a favour's worth depends. README.md has a card show how a
     thing would go up, but this one can't be thrown, and its card is about the flight that it's on.
   - The same happens to the clock on the 12th (thrown on the 6th or 9th), the hat on the 15th (10th)
     and 21st (15th), the wig on the 21st (15th), and the gnome on the 25th (19th) and 27th (25th).
2. **In high contrast, the chosen cards aren't marked, and "Change of plan!" can't be read.** Turn on
   forced colors with a dark theme. I used Chromium's emulation, and not Windows itself. Throw the phone
   at the roses on 1 June, and on the 7th click the hat's card.
   - Right: the hat's card is seen to be chosen, and the phone's "Change of plan!" can be read.
   - Seen: the three cards look alike, in a light theme too, and so do the spots' cards once one is
     picked. Only the sketch shows what would be thrown, and only after a spot is picked. In the dark
     theme, "Change of plan!" is black on black, in a yellow frame.

### For the owner to decide

- **Should a strip keep its rows on A4?** With the default margins, A4 gets the phone's layout, with
  one panel under another, while Letter gets the rows. Throw the goose at the pond on 22 June, finish
  the month, and print the wedding: it takes four sheets of A4, and two of Letter. The panels that I
  looked at were whole and inked.
- **Should "In the air" name each thing's condition?** It's only in the picture, which a screen reader
  skips, and the throw's transcript doesn't have it either. So in the first case above, nothing that's
  read out on 10 June says "fluttering". An offer's hint, such as "She could use a spin bowler", is of
  no use without it.
- **Should a card warn when the throw would spoil its own landing?** README.md has it warn only of
  things that are already in the air. On 10 June, aim the lit birthday cake at the patio, whose card has
  Dad's barbecue and "It won't light". Missing the cake moves the barbecue to the lawn, so the cake lands
  on nobody and earns no star. Its card does name the new plan, so this may be meant as a puzzle.
