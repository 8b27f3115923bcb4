# Reviews

## 2027-01-08, at b4df4be
I found two small bugs, both in how the results are shown. I found no wrong score, no lost ballot, no panic, and no way to read someone's favorite, pick or note before the close.

### What I tried
- **The built server,** with 500 tasters, 40 pots and five prizes. With 500 clients following changes as a page does, a tick took under 10 ms, and all had the standings 0.6 s after the close. A `kill -9` during voting lost none of 2,841 accepted ticks. A data file cut in half stopped it from starting, with a clear message.
- **Odd requests:** repeats, another person's repeat key, odd addresses and codes, prize names with emoji and accents, and signing up or inviting with an address that's already invited or taken.
- **The page, in scenes:** late, lost and repeated requests during quick ticks, favorites, picks and withdrawals; canceling or reloading the question before a pot is taken out, and changing the prize or closing meanwhile; cooks typed or pasted without Enter; an unsaved note at the close and at a sign-out; ten-minute outages on the big screen; and sorting the standings.
- **The page, in Chromium:** the big screen and a phone with the longest names, ties, printing the signs in dark mode, and typing a note while others vote.

### Bugs
**1. With no extra prizes, a joint winner can be off the bottom of the big screen's banner.**
- Input: a cook-off has no prizes, and eight pots with a cook each. The first four are Texas Red, Hatch Verde, Three Bean and White Lightning. Four tasters each tick pot 8 and a different one of those four, which they make their favorite. Close the vote, and open the big screen at 1920 by 1080.
- Right answer: the banner shows all four joint winners. NOTES.md says that the closed big screen shows the overall winner without scrolling, and nobody scrolls a TV. With one prize added, the same ballots fit, as "Pots 1, 2, 3, and 4".
- What it did: the banner says "Joint winners" and shows three. White Lightning starts at pixel 1,099, so it only shows in the table beside the banner. A tie of three loses its last line, and so does a tie of two where one name has 50 characters.

**2. The results say that nobody picked for a prize that people did pick for.**
- Input: as in the ticket's cases, Best vegetarian has pots 1, 2 and 3. Ann and Cy each tick all three, make 2 their favorite, and pick it for that prize. Ann takes 3 out of the prize, and closes the vote.
- Right answer: a true reason for there being no winner, or none. Two people picked pot 2, and the organizer's change cleared their picks.
- What it did: it says "No winner, since nobody picked for it." On Ann's screen, that's below the notice that her pick for that prize was cleared. The last session noticed this too.

### For the owner to decide
NOTES.md or README.md allows each of these. I tried them, and each could hurt someone.
1. **Taking out a pot can change who wins among the others.** Three tasters tick 1, 2 and 3, and pick 2. A fourth ticks 1 and 2, and picks 1. Pot 3, which nobody picked, is taken out, and the three have gone back to their desks. Pot 1 wins, though three of four preferred pot 2. In the crowd of 500, taking out one pot cleared 135 of 497 picks. This is NOTES.md's open question. It says that those people "are asked to pick again", but the page only says that the pick was cleared, and the question before closing doesn't say how many haven't picked again.
2. **The organizer can find out what a particular person ticked, in a crowd of any size.** Removing one of 500 tasters lowered the visitors of exactly their ten pots, which any taster can watch. Naming someone as a pot's cook turns them from "Voted" to "No favorite yet" just if they had ticked it, and they get no notice if they hadn't.
3. **Renaming pots moves votes, and nobody is told.** After the ballots were in, I swapped the names of pots 1 and 2. A taster's favorite then had the other dish's name, with no notice.
4. **A cook who is named with a +tag can vote for their own pot.** `bo+chili@example.com` is accepted as a cook, though no such account can join. Bo joined as `bo@example.com`, as sign-up tells him to, and made that pot his favorite. The organizer's only warning is "bo+chili@example.com hasn't joined".
5. **A removed taster may never hear of it.** Their ballot is thrown away, and the cook-off just leaves their list. They're only told if they have it open or go back to it by its link or code.
6. **Nobody can close the vote while its organizer is disabled,** not even an admin who has joined it. So nobody sees the standings.

## 2027-01-08, at 59a0f92
This looks where the review above didn't. I found two more small bugs, both on the big screen, and another input for its first bug. I found no wrong score, no lost ballot and no panic. The code hasn't changed since, so its bugs are still open.

### What I tried
All of this was on the built server, with the page in Chromium.
- **Mail, through a relay on the loopback address:** 100 codes at a second each, good addresses behind ones that bounce, are put off or hang, a `kill -9` with a code waiting, and the links in invitations and resets.
- **Accounts:** 500 sign-ups in ten seconds from one network, and then 500 sign-ins, with some wrong codes and passwords. Also reloading halfway through a sign-up, staff inviting an invited admin again, a reset link for a disabled account, ADMIN_EMAIL set to a member's address, and signing out with a second tab open.
- **A deploy during voting,** from the release at 0b517e8, whose data no test starts from. Every tick, favorite and pick was kept. A page from that release that stays open can still vote, but has no notice for a pick that's cleared. A second server on the same data refused to start, and a data folder reached through a link worked.
- **Two cook-offs at once,** with 500 clients following the vote in one and 500 following the results of the other. No tick took over 16 ms.
- **The page:** plain HTTP by a local name, with nine tabs; taps before the script has loaded; Back and reload after a change on another device; editing one pot or note on two devices; a row leaving the Tasters table during "Remove"; a double click on a role; holding Enter on "Open voting"; markup and control characters in names; ties among 12 pots; and counts in the hundreds on the big screen, a tablet and a small phone. Over plain HTTP, a seventh window stalled while six were all showing. Tabs in the background didn't cause that, so I don't count it.
- **Not tried:** README.md's `stet deploy docker`, out/backup and the verifying of a release, since this toolchain lacks their tools. The release itself builds.

### Bugs
**1. The big screen can show the organizer's private note to the room.**
- Input: voting is open. On her ballot, Ann presses "Add a private note" on pot 4, types "Bland. I bet this is the boss's.", and doesn't press Save. In the same tab she presses "Close voting", "Close and reveal" and then "Big screen".
- Right answer: the big screen has the results, and nothing of her note. NOTES.md says that nobody is shown another person's tasting notes, and that screen is for a TV in the room.
- What it did: at the close, her own screen gets the notice "This page has changed, and your text may not have been saved. You had typed: “Bland. I bet this is the boss's.”" Unless she dismisses it, it goes with her to the big screen, and was still there a minute later. The question before closing doesn't mention the unsaved note.

**2. A big screen whose account is removed and let back in stays on the refusal, and misses the results.**
- Input: voting is open, and the TV shows the big screen, signed in as Cy. Ann removes Cy, lets Cy back in a few seconds later, and then closes the vote.
- Right answer: the big screen comes back, and then shows the winner, since Cy is a taster again. Cy's ballot does come back by itself, within three seconds.
- What it did: two minutes after the close, it still said "The organizer has removed you from this cook-off." So did the page of signs. A reload shows the winner.

**3. With no extra prizes, a single winner's banner can run off the big screen too.** This widens bug 1 above, which needed a tie.
- Input: the cook-off is "The Seventeenth Annual Great Northwestern Office Chili-Off", with the description "Friday at noon, in the third-floor kitchen. Bring your own bowl and spoon. Cornbread and drinks are provided, and all donations go to the food bank." The one winner is "Grandma Rosalind's Five-Alarm Peanut Mole Surprise". Close the vote, and open the big screen at 1920 by 1080.
- Right answer: the whole banner shows, with the winner's own wins and ballots, as NOTES.md says.
- What it did: the heading, which is shortened during voting, grows at the close to take over 40% of the screen. With one cook, the line with the winner's figures is cut off, at pixels 1,050 to 1,133. With three, it's off the screen altogether.

### For the owner to decide
NOTES.md allows each of these, or doesn't say. I tried them, and each could hurt someone.
1. **"Open voting" takes one press, asks nothing and can't be undone.** It's at the top of the Prizes screen too. After a stray press, no prize can be added, and the cook-off can't be deleted. To give one, the organizer has to list the pots again in a new cook-off, which everyone has to join.
2. **Two pots can have the same name, and some screens give only the name.** With pots 2 and 3 both called Verde, the ballot's status says "Verde is the best of the 2 you've tried". The winner's banner says "Verde", with no number, so only its cooks, if any are named, or the table say which one won.
3. **A disabled account's ballot still counts, and the organizer isn't told.** After an admin disabled Bo, the count of ballots still had his, and the Tasters screen said "Voted". That suits someone who has left, but not a second account that was disabled for cheating.
