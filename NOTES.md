# Notes

## Open questions
None.

## Rules that must always hold

### Who may see and do what
- A **visitor** can only join or sign in.
- An **angler** is anyone who has joined. They see every derby, with its species, teams, catches, bags, standings and list of changes. They enter a derby, log, correct and delete their own catches, and answer for the fish that name them as partner. Nobody does any of that in someone else's name.
- An **organizer** also sets up any derby, with its species, its teams and their setting, disqualifies and reinstates other people's fish, and makes the results final. Nobody else does. They invite and disable anglers, and may fish too.
- An **admin** is an organizer who also gives out roles.
- Nobody but its angler sees the private note on a catch, not even an admin.
- Only organizers see email addresses.

### Names
- No person, team or species is given a name that has hidden characters, or that's the same as another person's, or another team's or species' in that derby.
  - Names are compared without their case, extra spaces, styled letters or the way an accent was typed. A look-alike letter makes a different name.
  - A character is hidden if Unicode gives it no shape, whatever a font draws. That's a control or an invisible character, even inside an emoji such as ❤️; any space but the ordinary one, even at either end; an unassigned or a private code; or U+2800, U+FFFC, U+13441, U+13442, U+16FE4 or U+1D159. A joiner may stand inside a Persian or an Indic word.
  - A name that an earlier release saved stays until it's changed. Its team or species can be edited without being renamed, unless another has the same name.

### Vouching
- Only the partner named on a catch can vouch for it, and only for the measurement that they were shown. That's never its angler.
- Changing a fish's length, species, time or partner cancels the vouching.
- Nothing that an angler does hides a dispute of their fish. A catch keeps each partner's latest dispute, with the species and length that they were shown, until that partner vouches for that same species and length. While it has one, it can't be deleted.
- "Vouch for all" does just what vouching one at a time would for every fish that it asked about, or else nothing, even if the signal drops or the server stops. It never takes in a fish that has a dispute from anyone, one that's logged or corrected after the press, or one that arrived or changed on the partner's open screen without a warning.
  - The page refuses it once if any of its fish has arrived or changed, or someone else has taken one that they had looked over off the list, since the partner opened the screen or was last told to look again. Coming back by the browser's Back isn't opening the screen.
  - The server refuses it if, since the press, any of its fish has been deleted, answered for, disqualified or made undersized, or has another species, length, time or partner. So to the server, a correction that's been undone isn't one. A new fish that hadn't reached the screen is left waiting.
  - The partner's own answers on that screen never cause a refusal, or hide a reason for one. If one is still on its way, the question leaves that fish out.

### Scoring
- A fish scores its share of its species' trophy length, where a trophy is 100 points.
- An undersized fish never counts. Nor does one that isn't vouched for, or one that's disqualified. No mark or line changes a total.
- An angler's bag is always the highest scoring choice of at most five fish, with at most two of one species. A team's is too, among its present members' fish that count for it, and has at most three from one angler. So another catch never lowers a total.
- Of two equal fish, the one with the earlier "Logged" time wins the tie, for a record, in a bag and in a team's bag. That's the exact time, and not just the minute that's shown. A catch that has none comes first, and of two with the same time, the one that was first saved.
- The length shown for a species is the shortest that would raise the angler's total, or their team's if they caught it and its vouch counted for the team. A fish that long does, and a shorter one doesn't.

### Teams
- A team has a name of up to 60 characters, and up to four anglers, who have all entered. Nobody is on two teams in one derby. Someone who withdraws or is removed leaves their team, and teams go with their derby.
- While the setting "Teammates may vouch for team fish" is off, a fish whose partner is now on its angler's team doesn't count for the team. The setting starts on.
- Teams never change an angler's own bag, total, place or targets.

### The derby
- A derby's ruler can't change while species are listed.
- Every catch is of a listed species, by an angler who has entered, and was caught while the derby was on. So a species that has catches can't be removed, the hours can't be moved to leave one out, and a derby that has any can't be deleted. An angler can withdraw, or be removed by an organizer, unless a catch has them as its angler or its partner.
- No catch is logged with, or corrected into, the species, length and minute of one of that angler's disqualified fish in that derby.
- Nothing that an angler does makes a fish look logged earlier than it was. A catch has the time at which the server received its present species, length and time, and nothing else moves that.
- An angler logs at most 1,000 catches in a derby. Deleting one makes room for another.
- Results become final only after fishing ends, and only with the winners whom the organizer was shown.
- Once the results are final, nothing that they rest on changes, which includes the teams and their setting, unless an organizer reopens the derby. The standings then say so for good, even if the derby had no catch, and link to the list of changes.
- No use of an organizer's powers changes an angler's or a team's total unseen. While a derby has any catch, each of these adds a line to its list of changes, with who and when: adding or removing a species, changing a species' name or lengths or the derby's hours, disqualifying or reinstating a fish, creating, renaming or deleting a team, changing its members or the teams' setting, and making the results final or reopening them. One save makes one line, and nothing else makes any. Lines never change, and go only when their derby is deleted.

## Other rules

### Accounts
- Anyone can change their own name.
- An admin who is added by ADMIN_EMAIL is called "Admin", or if that's taken, "Admin 2", "Admin 3" and so on.
- An invitation holds its name and its address until it's withdrawn, which ends its link. It can't be withdrawn once it's accepted.
- A disabled angler stays in the standings, and can still be named as a partner, though they can't answer.

### Catches
- Each derby has a ruler: quarter inches, tenths of an inch, half centimeters or millimeters. Every length is one of its marks, and under 1,000.
- A catch can't be dated more than five minutes ahead, which allows for a fast clock.
- A catch can be logged with no partner, and waits until one is named, even after fishing ends. Until a fish is vouched for, its angler sees what it would add. Everyone sees who vouched for what.
- An undersized fish can be logged, for the record, but there's nothing to vouch for.
- A catch or a correction that's been filled in but not saved stays on that device, for that account, until it's saved or canceled. It keeps the time that the form showed.
- A partner can change their answer either way. A disputed fish doesn't count. Correcting it asks the partner again, and it counts once it's vouched for, whatever disputes it keeps. A fish that an earlier release left disputed has that dispute.
- The angler can't change or delete a disqualified fish. A twin of it that was already saved is left to the organizer, so it can still be given another partner, and be vouched for.
- A private note can be changed at any time, and that doesn't touch the vouching.

### Points and places
- A fish of exactly the minimum length counts, and one over trophy length scores over 100, with no cap. A trophy length is at least the minimum. A total is the sum of its fish's rounded points.
- A species' name and lengths may change until the results are final. Every fish is then scored again, and stays vouched for.
- Equal totals share a place, as in 1, 2, 2, 4, and come in the order of their names. An angler or a team with an empty bag has no place.
- The length that would pass the next angler is for the nearest one with a higher total. If it's more than one and a half times the trophy length, or off the ruler, the card says that one fish is unlikely to pass them. A target ignores fish that are still waiting.
- A fish can be the biggest of its kind even if it isn't in a bag.
- Of a team's equal choices, everyone is shown the one with the best fish, then the best second fish, and so on.
- A team may have no members. To move someone, an organizer takes them off one team and then puts them on the other.
- The question before final results names who would win, with the total, and the winning team if there are teams. It names all who tie, or says that nobody, or no team, has scored. It says how many fish are still waiting, including those with no partner yet, and how many in any bag were logged after fishing ended, with each counted once.
- Confirming that is refused if, since the question appeared, an angler's or a team's total, a winner's name or one of those counts has changed, or an angler or a team has come or gone. Someone else's change from earlier, while Manage was open, is usually refused once too.

### What's shown
- Times are shown and entered in each device's own time zone, and the spreadsheet has them in UTC.
- A catch's page and the spreadsheet say when it was logged. If that's after the derby's end, as the hours now stand, it has the late mark on its page, in lists and in bags. A catch from an earlier release has no such time or mark until its species, length or time changes.
- A catch's page and the Vouch screen show its disputes, each with the partner's present name and the species' name as it was then. Lists of catches and bags mark it "Was disputed", unless its badge says "Disputed". The spreadsheet's "Disputed by" has semicolons between names.
- On the Catches screen, a search that's just a length lists the fish of that length and no others. It may have the derby's unit, as in "20 in", "20 inches" or "47.5cm", and a comma for the point. Any other search lists the rows that have each of its words in their species, length, names, time, badge or marks.
- If a derby has teams, its standings begin with a link, "Team standings", which goes straight to them.
- While the teams' setting is off, a catch's page and the form say when the partner is a teammate, whether or not they've vouched yet.
- The spreadsheet's last column, "Team", has the angler's present team, even for a fish that doesn't count for it.
- The list of changes has the newest first, 50 to a page. A line keeps the names and the unit of its time, and if its organizer has since changed their name, the new one is shown beside it. What was done under an earlier release isn't shown.
