# Notes

## Rules that always hold
Ballots
- A ballot has at least two pots, and its favorite is one of them. They're pots of its own cook-off, and it comes from one of that cook-off's tasters.
- Nobody's ballot has their own pot, even if they're named as its cook after they've voted.
- No account has two ballots in one cook-off, and nobody can tick, choose a favorite or pick for someone else.
- Ballots only change while voting is open. While it is, a taster's tick, untick, favorite, pick, clearing of a pick or withdrawal is accepted and saved, unless it would break one of these rules.
- A card stays as its taster left it, unless the organizer cuts it in one of three ways. What's cut doesn't depend on which pot was the favorite or the pick, or else the counts would give that away.
  - Removing its taster throws it away.
  - Naming them as a cook of a pot that they ticked takes that tick, the favorite and the picks.
  - Taking a pot that they ticked out of a prize takes their pick for that prize, and no other pick, tick, favorite or note.
- Nobody loses a tick, a favorite or a pick to the organizer without being shown why, and nobody else learns anything of their card from that notice.

Scores
- The standings count each of the cook-off's ballots once, and no others.
- A ballot with N pots gives each an expected 1/N of a win, and gives its favorite one win. So choosing a pot never lowers its score, passing it over never raises it, and it neither gains nor loses from a ballot that didn't try it.
- Pots are ranked by wins minus expected wins, with no rounding. Those with exactly the same score share a place.
- A pot that's on no ballot scores 0, so it ranks above those that did worse than luck. It's marked "On no ballot", and never wins.

Prizes
- A pick is part of its taster's one ballot, so it needs a favorite. Whenever that goes, all their picks go too, and don't return. Changing the favorite leaves them alone.
- A pick is an entered pot that its taster has ticked, and they've ticked at least two of that prize's pots.
- A prize is scored as the cook-off is, from just the ballots with a pick for it, each cut down to its entered pots. A pot that's out of it at the close isn't in its table, and can't win it.
- No pick changes the overall standings, or another prize's, and nor does taking a pot out of a prize.
- A cook-off has up to five prizes, which are only added, renamed or deleted before voting opens.
- A pot can't be entered while someone has it ticked, but it can be taken out until the close. A removed pot leaves its prizes.

Who may do what
- Anyone with an account can host a cook-off, and is its organizer and one of its tasters. Anyone with an account and its current code can join it, and changing that code changes no card or score.
- Only its organizer changes a cook-off, its pots, its prizes or their entries, opens and closes its voting, draws a new code, or removes a taster. The site's staff and admins have no special rights in it, even if its organizer is disabled.
- An address with a +tag, which is a + before the @, can't join or host a cook-off. Nor is it newly named as a cook, unless a taster of that cook-off has that very address and isn't removed at the time.
- A cook-off never has more than 500 tasters who haven't been removed. Joining and being let back in are refused while it has that many.
- Voting never opens again once it has closed. That fixes the cook-off's name, description and code, its pots with their cooks' addresses, its prizes with their entries, and every card, and so all of the standings but the cooks' names. People can still join, but nobody can be removed or let back in.

Who may see what
- Someone who hasn't joined sees nothing of a cook-off. With an account and its code, they see its name, its description and who organizes it.
- Nobody sees wins or standings, overall or for a prize, before voting closes, not even the organizer.
- Nobody is shown another person's ticks, favorite, picks or tasting notes. Only the organizer is shown who has voted, and whole email addresses.
- While voting is open, tasters see how many visitors each pot has had, how many ballots are in, how many picks each prize has, and how many tasters are undecided. These totals and the standings always show, even where they give someone away.
- Until voting closes, only the organizer sees who cooked what. A cook sees which pots are their own.

The big screen
- Beyond its totals, it never shows anyone's note, favorite or pick, saved or not, whoever opened it and however they got there. So a refusal, an offer of unsaved text or any other warning waits for that tab's next screen. It only says if it's out of date.
- It fits at 1920 by 1080, whatever the names and however many tie, by shortening long names, titles, descriptions and lists of cooks. Until the close it has the link, the count of ballots, and every pot's number, visitors and whether it needs more, with each prize's count of picks in a labeled panel below. After the close it has every winner, a tie by pot numbers alone, and a single winner's wins and ballots. Only the overall table scrolls, and the prizes' tables aren't there.

## Other rules that people will notice
Voting
- Ticks are saved as they're made, and choosing a favorite casts the ballot. A later tick joins that ballot, and the ballot of any prize that its pot is in.
- An untick that would spoil a ballot or a pick is refused. The refusal names each prize whose pick it would spoil, even if it would spoil the favorite too.
- Withdrawing a ballot keeps its ticks, and warns first if a pick would go.
- Picks are optional. They're made in one place, a tap from the ballot's status, which offers only valid picks and says why if a prize has none. The status says how many prizes the taster has picked for, and how many picks they've lost.
- A pot's visitors are those who have ticked it, with a favorite or without. It needs visitors if it has had fewer than the average pot. "Try next" offers a taster up to three of those that they can still tick, quietest first.
- A tasting note has up to 200 characters. It can only be written while voting is open, and not on one's own pot, but can still be read afterwards, whether or not the pot is on the ballot. Removing a pot erases the notes on it.

Notices
- A notice says what was cut and why, with the number of any pot and the name of any prize. A cook gets one whether or not they had a favorite. A removed taster gets one when they're let back in, unless they were removed before voting opened. Where there are prizes, both are told that any picks went too. A cook whose card was cut before there were notices only has one if they lost a favorite, and it has no number.
- A cook's or a removed taster's notice replaces any earlier notices, and stays on their ballot until they choose a favorite. Each lost pick has its own, until they pick for that prize again. Undoing the change clears no notice, and if voting closes first, it's shown with their standings.

Pots and cooks
- A cook-off has up to 40 pots, and a pot has up to 8 cooks. An address that's named twice, in any case, counts once.
- Pots can be added and edited until voting closes, but not removed while they're ticked. A removed pot's number isn't used again.
- A cook is selected from the list of tasters, or typed as a whole address, or as a whole name that just one taster has, not counting any who were removed. Anything else is refused.
- The organizer is shown which pots have no cook, and which cooks haven't joined, were removed or share their name with another taster.
- The name of a cook-off, a pot or a prize can't be just spaces, or zero-width spaces and joiners, though a prize's that an earlier release saved stays. One that's just a soft hyphen or a direction mark is accepted.

Prizes
- A prize's name is trimmed, has 1 to 40 characters, and differs from the other prizes' names, ignoring case. Prizes are shown in the order added, and a pot's tile and sign list its own, after "Entered in".
- "Enter all" enters the pots that are listed then, and not later ones. If someone has ticked a pot that it would enter, it's refused, and enters none. A new pot can be entered as it's added.
- Taking a pot out of a prize needs confirming just if the pot has visitors. The question names both, and says who will lose their picks, and that the pot can't be entered again while anyone has it ticked. It warns if the prize would be left with fewer than two pots. If the pot's first tick hadn't shown yet, or the prize's pots change while the question is open, nothing is taken out, and the organizer is told.
- Once voting is open, a prize may fall below two pots. Nobody can pick for it meanwhile, and the Prizes screen marks it.

Opening, closing and the results
- Voting needs two pots to open, and two in each prize. The refusal names each prize that's short. A cook-off can only be deleted before then.
- The question before closing names each prize that has no picks.
- The results give the overall winner, then each prize's winners with their cooks, and then a full table overall and for each prize. A pot may win several prizes. Each taster also sees their own picks there.
- Scores are shown to two decimals, so two pots can look level without being tied. A real tie says so, and its pots are listed by number.
- The winner's banner gives the ballots cast in all, and then the winner's own. If every pot scores 0, there's no winner, and it says "Nobody voted" whenever there are no ballots at the close.
- A prize with no winner gives the first of these reasons that's true: it was left with fewer than two pots, it had no picks at the close, or it's a dead heat. If it has no pots, its table says "No pots were entered."
- The standings credit a cook who hasn't joined by the part of their address before the @. Once they join, even after the close, it's by their name.

Accounts, codes and removal
- An account's address has to be in ASCII, with none of `% ! / ?`, and at a named domain. ADMIN_EMAIL isn't checked for that, and an account with any other address can't host or join.
- Sign-up, an invitation and a cook's field refuse a +tag, and say to leave it out. An older account that has one can still sign in and carry on in its cook-offs, as a different person from its plain address. A cook who was saved with one stays, and blocks no other edit to their pot.
- An account can host up to 100 cook-offs, counting those that have closed.
- Any taster can pass on the code, and someone who joins after the close can see the standings.
- Before drawing a new code, the organizer is warned that printed signs and sent links will stop working, and that every taster will see it, so gatecrashers should be removed first. The old code is then refused like an unknown one, even for a taster, and links, signs and the big screen give the new one. Tasters stay in, and removed ones stay out.
- A removed taster's cook-off leaves their list, and its code won't let them back in. Its link, its current code and any screen of it that they have open say that they were removed. If the organizer lets them back in, those screens come back within ten seconds, and they have a blank card but keep their notes.
