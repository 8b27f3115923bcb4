# Reviews

## 2027-01-08, at b4df4be
I found two small bugs, both in how the results are shown. I found no wrong score, no lost ballot, no panic, and no way to read someone's favorite, pick or note before the close.

### What I tried
- **The built server,** with 500 tasters, 40 pots and five prizes. With 500 clients following changes as a page does, a tick took under 10 ms, and all had the standings 0.6 s after the close. A `kill -9` during voting lost none of 2,841 accepted ticks. A data file cut in half stopped it from starting, with a clear message.
- **Odd requests:** repeats, another person's repeat key, odd addresses and codes, prize names with emoji and accents, and signing up or inviting with an address that's already invited or taken.
- **The page, in scenes:** late, lost and repeated requests during quick ticks, favorites, picks and withdrawals; canceling or reloading the question before a pot is taken out, and changing the prize or closing meanwhile; cooks typed or pasted without Enter; an unsaved note at the close and at a sign-out; ten-minute outages on the big screen; and sorting the standings.
- **The page, in Chromium:** the big screen and a phone with the longest names, ties, printing the signs in dark mode, and typing a note while others vote.

### Bugs
**1. With no extra prizes, a joint winner can be off the bottom of the big screen's banner.**
- Input: a cook-off has no prizes, and eight pots with a cook each. The first four are Texas Red, Hatch Verde, Three Bean and White Lightning. Four tasters each tick pot 8 and a different one of those four, which they make their favorite. Close the vote, and open the big screen at 1920 by 1080.
- Right answer: the banner shows all four joint winners. NOTES.md says that the closed big screen shows the overall winner without scrolling, and nobody scrolls a TV. With one prize added, the same ballots fit, as "Pots 1, 2, 3, and 4".
- What it did: the banner says "Joint winners" and shows three. White Lightning starts at pixel 1,099, so it only shows in the table beside the banner. A tie of three loses its last line, and so does a tie of two where one name has 50 characters.

**2. The results say that nobody picked for a prize that people did pick for.**
- Input: as in the ticket's cases, Best vegetarian has pots 1, 2 and 3. Ann and Cy each tick all three, make 2 their favorite, and pick it for that prize. Ann takes 3 out of the prize, and closes the vote.
- Right answer: a true reason for there being no winner, or none. Two people picked pot 2, and the organizer's change cleared their picks.
- What it did: it says "No winner, since nobody picked for it." On Ann's screen, that's below the notice that her pick for that prize was cleared. The last session noticed this too.

### For the owner to decide
NOTES.md or README.md allows each of these. I tried them, and each could hurt someone.
1. **Taking out a pot can change who wins among the others.** Three tasters tick 1, 2 and 3, and pick 2. A fourth ticks 1 and 2, and picks 1. Pot 3, which nobody picked, is taken out, and the three have gone back to their desks. Pot 1 wins, though three of four preferred pot 2. In the crowd of 500, taking out one pot cleared 135 of 497 picks. This is NOTES.md's open question. It says that those people "are asked to pick again", but the page only says that the pick was cleared, and the question before closing doesn't say how many haven't picked again.
2. **The organizer can find out what a particular person ticked, in a crowd of any size.** Removing one of 500 tasters lowered the visitors of exactly their ten pots, which any taster can watch. Naming someone as a pot's cook turns them from "Voted" to "No favorite yet" just if they had ticked it, and they get no notice if they hadn't.
3. **Renaming pots moves votes, and nobody is told.** After the ballots were in, I swapped the names of pots 1 and 2. A taster's favorite then had the other dish's name, with no notice.
4. **A cook who is named with a +tag can vote for their own pot.** `bo+chili@example.com` is accepted as a cook, though no such account can join. Bo joined as `bo@example.com`, as sign-up tells him to, and made that pot his favorite. The organizer's only warning is "bo+chili@example.com hasn't joined".
5. **A removed taster may never hear of it.** Their ballot is thrown away, and the cook-off just leaves their list. They're only told if they have it open or go back to it by its link or code.
6. **Nobody can close the vote while its organizer is disabled,** not even an admin who has joined it. So nobody sees the standings.
