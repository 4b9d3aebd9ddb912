# Reviews

## 9 January 2027, at 8067560

I found two small slips in the story, and none in the rules, the score or the saves.

I tried the released site in Chromium:

- 56 random games through the controls, with 311 favours, taking back and playing again. After each of
  about 4,500 moves, the score, the counts, the number of offers and the link agreed with a separate
  model of README.md's rules. Nothing panicked, and the slowest click took a quarter of a second.
- A favour from each of the nine, a favourite thing in the air, and weddings with moved and empty spots.
- Double clicks at four sizes of window from 320 pixels up, a held Enter on the link, two tabs, playing
  again while the other tab moves on, a frozen tab, and cut-off and impossible saves.
- Saved pictures of the wedding, the week after and a long "Meanwhile" line, and printing after aiming.

In the cases below, Pip owns up to every scrape that isn't mentioned.

### Bugs

1. **Gran cancels a toast that then goes ahead.** Throw the gnome at the roses on 2 June, and the ball
   at the patio on the 22nd. On the 23rd, ask Dad to bring his toast to the patio. Throw the accordion
   at the lawn on the 26th.
   - Right: nobody calls the toast off. The band only takes the roses, which the toast has left.
   - Seen: on the 27th Gran says "Cancel the toast. We're dancing to Rory's drums." At the wedding Dad
     gives his toast on the patio, and the ball earns three stars on it.
2. **A favour's sketch has Mr Sneed bald on a day when his wig is back.** Throw the goose at the roses on
   11 June, the wig at the lawn on the 21st, and the rocket at the patio on the 22nd. On the 23rd, ask
   Mr Sneed to bring his photo to the patio.
   - Right: he has his wig in the sketch, which is captioned "on 29 June". It lands on the 28th, and
     what has landed is back in the house.
   - Seen: he's bald there, though he wears it in the 22nd's sketch of that day, and at the wedding.

### For the owner to decide

- **Should the wedding say "there's nothing at all in the sky" while things are in the air?** Throw
  nothing on 22 June, and the veil on the 23rd. The caption says so, and "In the air" lists the veil
  further down the same page.
- **Should the player be told when a save can't be read?** Cut the saved text short, and the page opens
  on 1 June without a word. The next move replaces the save, and the page has no way back to the old
  text, which is left under `month.unread`. I found no way to damage a save by playing.
- **Should a favour have a caption while the favourite thing is in the air?** The ticket gives every
  favour its thing and caption, and README.md makes this exception. So once the ring box is thrown, a
  favour from Clive has a bare table and no caption. That keeps to SPEC.md.

One gap that README.md names is already settled by the ticket: an offer doesn't foresee a need. It can
waste a favour. Throw the gnome at the roses on 2 June and the speech at the patio on the 22nd, and ask
Dad to bring his toast there. The offer says that the speech would land on the toast, but his search
undoes that on the 25th. It lands on nobody, and Mum is left as the worst enemy.

### What the claims let through

I made three edits in a scratch copy, and every claim was still proved. README.md now names these gaps.

- Giving the friend's and the enemy's panels the wrong day, so that they go by another day's sky. Tests
  catch it.
- Leaving the favours out when the game is written to the browser. Tests catch it.
- Leaving the frog off every scrape's table. No test catches it.
