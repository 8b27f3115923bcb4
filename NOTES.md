# Notes

## Rules that always hold
Ballots
- A ballot has at least two pots, and its favorite is one of them.
- Nobody's ballot has their own pot, even if they're named as its cook after they've voted.
- No account has two ballots in one cook-off.
- A ballot has only pots of its own cook-off, and comes from one of its tasters.
- Nobody can tick a pot or pick a favorite for someone else.
- A card stays as its taster left it, unless they're removed, or a pot that they ticked is taken out of a prize or has them named as its cook.
- Nobody loses a tick, a favorite or a pick to the organizer without being shown why, and nobody else learns anything of their card from that notice.
- Ballots only change while voting is open. While it is, a taster's tick, untick, favorite, pick or withdrawal is accepted and saved, unless it would break one of these rules.

Scores
- The standings count each of the cook-off's ballots once, and no others.
- A ballot with N pots gives each an expected 1/N of a win, and gives its favorite one win.
- Pots are ranked by wins minus expected wins, with no rounding.
- A pot neither gains nor loses from a ballot that didn't try it.
- A pot that's on no ballot scores 0, so it ranks above those that did worse than luck. It's marked "On no ballot", and never wins.
- Pots with exactly the same score share a place.
- Picking a pot never lowers its score, and passing it over never raises it.
- At 1920 by 1080, the closed big screen shows every winner without scrolling, with prizes or without, whatever the names and however many tie.

Prizes
- A pick is part of its taster's one ballot, so it needs a favorite. It's an entered pot that they've ticked, and they've ticked at least two of that prize's pots. While voting is open, any such pick is accepted, and so is clearing one.
- Nobody can make a pick for someone else, or take one away without their being shown why.
- Whenever a favorite goes, all of that taster's picks go too, and don't return. Changing the favorite leaves them alone.
- A prize is scored as the cook-off is, among its entered pots. Its standings come only from the ballots with a pick for it, each cut down to the entered pots that its taster ticked.
- No pick changes the overall standings, or another prize's.
- A cook-off has up to five prizes. Only its organizer adds, renames or deletes one, and only before voting opens.
- Only the organizer changes which prizes a pot is entered in, and never after the close. A pot can't be entered while someone has it ticked, but it can be taken out. A removed pot leaves its prizes.
- A pot that's out of a prize can't be picked for it. If it's out at the close, it isn't in that prize's table, and can't win it.
- Taking a pot out of a prize clears that prize's pick for everyone who has the pot ticked, whichever pot they picked, so that the count of picks gives no pick away. It changes no other pick, and no tick, favorite or note, and so neither the overall standings nor another prize's.

Who may do what
- Anyone with an account can host a cook-off, and is its organizer. Anyone with an account and its code can join it as a taster. The organizer is a taster too.
- No account whose address has a + before the @ joins or hosts a cook-off. One that's in some already can still sign in, and carry on in those.
- No cook is newly named with a + before the @, unless one of that cook-off's tasters has that very address and hasn't been removed, or has been let back in. The refusal says to leave the tag out. A cook who's already saved on a pot stays, and blocks no other edit to it.
- An old +tag account and its plain address are two people, since cooks go by address. The organizer sees both addresses, and can remove one.
- A cook-off never has more than 500 tasters who haven't been removed. Joining and being let back in are refused while it has that many.
- Only a cook-off's current code lets anyone join, and changing it changes no card or score.
- Anyone may sign up, and wrong guesses at a code aren't limited.
- Only its organizer changes a cook-off or its pots, opens and closes its voting, draws a new code, or removes a taster.
- The organizer is trusted to name the cooks honestly, themselves included, and to rename pots, even those that have votes.
- Voting never opens again once it has closed.
- Closing the vote fixes the cook-off's name, description and code, its pots with their cooks' addresses, its prizes with their entries, and every card. So it fixes all of the standings, overall and for each prize, but the cooks' names: the count of ballots, the pots' order, and each one's name, place, tie, win and figures.
- After the close, people can still join, and nobody can be removed or let back in.
- The site's staff and admins look after accounts, and have no special rights in a cook-off. They can't close a vote, even if its organizer is disabled.

Who may see what
- Someone who hasn't joined sees nothing of a cook-off. With an account and its code, they see its name, its description and who organizes it.
- Nobody sees wins or standings, overall or for a prize, before voting closes, not even the organizer.
- Nobody is shown another person's favorite, picks or tasting notes.
- Beyond its totals, the big screen never shows anyone's note, favorite or pick, saved or not, whoever opened it and however they got there.
- While voting is open, tasters see how many visitors each pot has had, how many ballots are in, how many picks each prize has, and how many tasters are undecided. Only the organizer is shown who has voted, and nobody is shown which pots another person ticked.
- The totals always show, even where they give someone away. So in a tiny cook-off, or by watching a count move, a taster can work out who ticked or voted, and the standings can show who picked a pot that's on very few ballots, overall or in a prize.
- Until voting closes, only the organizer sees who cooked what. A cook sees which pots are their own.
- Of the people in a cook-off, only the organizer sees whole email addresses.

## Other rules that people will notice
- Ticks are saved as they're made, and picking a favorite casts the ballot. A later tick joins that ballot.
- An untick that would spoil a ballot is refused. Withdrawing a ballot keeps its ticks.
- A pot's visitors are those who have ticked it, whether or not they've picked a favorite yet. It needs visitors if it has had fewer than the average pot.
- Cooks go by email address. One who isn't named, or who signs in with another address, can't be told from any other taster. So the organizer is shown which pots have no cook, and which cooks haven't joined, were removed or share their name with another taster.
- A cook is picked from the list of tasters, or typed as a whole address, or as a whole name that just one taster has, not counting any who were removed. Anything else is refused.
- If someone is named as the cook of a pot that they've ticked, the tick is removed and they have to pick a favorite again, whichever pot that was, or their ballot isn't counted. Otherwise the count of ballots would give their favorite away.
- Someone who loses a tick by being named as a cook gets a notice with the pot's number, whether or not they had a favorite. If that happened before there were notices, they only have one if they lost a favorite, and it has no number.
- Someone who's removed while voting is open, and let back in, gets a notice of that, and that any vote of theirs was thrown away. If they were removed before it opened, they don't.
- A taster's latest notice of either kind is on their ballot until they next pick a favorite, even if the organizer undoes the change. If voting closes first, it's shown with their standings, but never on the big screen.
- Pots can be added and edited until voting closes, but not removed once they've been ticked. A removed pot's number isn't used again.
- Two pots can have the same name.
- Voting needs two pots to open, and opens at one press, with no question. A cook-off can only be deleted before then.
- A cook-off has up to 40 pots, and a pot has up to 8 cooks. An account can host up to 100 cook-offs, counting those that have closed.
- Removing a taster throws away their ballot, and the code won't let them back in. The organizer can, and they then start with a blank card, but keep their notes.
- A disabled account's ballot still counts, and the organizer isn't told.
- An account's address has to be in ASCII, with none of `% ! / ?`, and at a named domain. Sign-up and invitations also refuse a + before the @, and say to leave the tag out. ADMIN_EMAIL isn't checked for that, and an account with any other address can't host or join.
- Until voting closes, the organizer can draw a new code, on the Tasters screen. They confirm first, warned that printed signs and sent links will stop working, and that every taster will see it, so gatecrashers should be removed first.
- The old code is then refused like an unknown one, even for a taster. Invitation links, signs and the big screen give the new one. Tasters stay in, and removed ones stay out.
- A cook-off leaves the list of a taster who's removed. They're only told of the removal if they have it open, follow its link or enter its current code.
- Every screen of a cook-off that someone has open says so when they're removed, and comes back by itself within ten seconds if they're let back in.
- Any taster can pass on the code. Someone who joins after the close can see the standings.
- The big screen says if it's out of date. A refusal, an offer of unsaved text or any other warning from an earlier screen is hidden there, and waits for that tab's next screen.
- Until voting closes, the big screen fits every pot at 1920 by 1080, with its number, its visitors and whether it needs more, along with the link and the count of ballots. Long names are shortened, and so are the cook-off's title and description.
- The closed big screen shortens long names, titles and lists of cooks, and gives a tie by pot numbers alone. A single winner's banner always has its wins and ballots. Only the table scrolls.
- Scores are shown to two decimals, so two pots can look level without being tied. A real tie says so, and its pots are listed by number. If every pot scores 0, there's no winner. The banner says "Nobody voted" whenever there are no ballots at the close. The winner's banner gives the ballots cast in all, and then the winner's own.
- The standings credit a cook who hasn't joined by the part of their address before the @. Once they join, even after the close, it's by their name.
- Tasting notes can only be written while voting is open, and not on one's own pot. They can still be read after that, whether or not the pot is on the ballot. Removing a pot erases the notes on it.

Prizes
- A prize's name is trimmed, has 1 to 40 characters, and differs from the other prizes' names, ignoring case. Like a cook-off's or a pot's, it can't be just spaces, or zero-width spaces and joiners, though one that an earlier release saved stays. A name that's just a soft hyphen or a direction mark is accepted for all three. Prizes are shown in the order added.
- Voting won't open while a prize has fewer than two pots, and the refusal names each such prize.
- "Enter all" enters the pots that are listed then, and not later ones. If someone has ticked a pot that it would enter, it's refused, and enters none. A new pot can be entered as it's added.
- Taking a pot out of a prize needs confirming just if the pot has visitors. The question names both, and says whose picks will be cleared, and that the pot can't be entered again while anyone has it ticked. It warns if the prize would be left with fewer than two pots. If the pot's first tick hadn't shown yet, or the prize's pots change while the question is open, nothing is taken out, and the organizer is told.
- Once voting is open, a prize may fall below two pots. Nobody can pick for it meanwhile, and if it closes that way it has no winner. The Prizes screen marks it.
- Someone whose pick is cleared that way gets a notice with the prize and the pot's number, one for each prize. It's on their ballot until they pick for that prize again, even if the pot is entered again, unless a notice of being removed or named as a cook replaces it. If voting closes first, it's shown with their standings. Someone who had no pick for the prize gets none. The ballot's status says how many picks were cleared.
- A pot's tile and sign list its prizes, after "Entered in".
- Picks are optional. They're made in one place, a tap from the ballot's status, which offers only valid picks and says why if a prize has none. The status says how many prizes the taster has picked for.
- A later tick on an entered pot joins that prize's ballot. An untick that would spoil a pick is refused, naming each such prize, even if it would spoil the favorite too.
- Where there are prizes, a notice says that any picks went too, and withdrawing warns first if it would lose a pick.
- The question before closing names each prize that has no picks.
- The results give the overall winner, then each prize's winners with their cooks, and then a full table overall and for each prize. A pot may win several prizes. Each taster also sees their own picks there.
- A prize with no winner gives the first of these reasons that's true: it was left with fewer than two pots, it had no picks at the close, or it's a dead heat.
- The prizes' tables aren't on the big screen. While voting is open, it has each prize's count of picks, in a labeled panel below the pots.
