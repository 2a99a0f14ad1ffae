# Notes

## Open questions
None.

## Rules that must always hold

### Who may see and do what
- A **visitor** can only join or sign in.
- An **angler** is anyone who has joined. They see every derby, with its species, teams, catches, bags, standings and list of changes. They enter a derby, log, correct and delete their own catches, and answer for the fish that name them as partner.
- An **organizer** also sets up any derby, its species and its teams, disqualifies and reinstates other people's fish, and makes the results final. They invite and disable anglers, and may fish too.
- An **admin** is an organizer who also gives out roles.
- Nobody but its angler sees the private note on a catch, not even an admin.
- Only organizers see email addresses.
- Nobody is given a name that someone else has, or one with hidden characters, since partners are picked by name.

### Vouching
- Nobody vouches for their own fish.
- Only the partner named on a catch can vouch for it, and only for the measurement that they were shown.
- Changing a fish's length cancels the vouching. So does changing its species, its time or its partner.
- Nobody logs, changes or deletes a catch in someone else's name.
- Nothing that an angler does hides a dispute of their fish. A catch keeps each partner's latest dispute, with the species and length that they were shown, until that partner vouches for that same species and length. While it has one, it can't be deleted.
- "Vouch for all" vouches for every fish that it asked about, or for none, even if the signal drops or the server stops. It never takes in a fish that has a dispute, from anyone.
- It never takes in a fish that's logged or corrected after the press. The server goes by a fish's species, length, time and partner, so to it, a correction that's been undone again isn't one.
- It never takes in a fish that arrived or changed on the partner's open screen without warning them first.
- After it, bags, totals and targets, for anglers and for teams, are the same as if the partner had vouched for those fish one at a time.

### Scoring
- A fish scores its share of its species' trophy length, where a trophy is 100 points.
- An undersized fish never counts. Nor does one that isn't vouched for, or one that's disqualified.
- A bag has at most five fish, and at most two of one species.
- An angler's bag is always the highest scoring one within those limits.
- Another catch never lowers an angler's total.
- No mark or line changes a total.
- Of two equal fish, the one with the earlier "Logged" time wins the tie, for a record, in a bag and in a team's bag. That's the exact time, and not just the minute that's shown. A catch that has none comes first, and of two with the same time, the one that was first saved.
- The length shown for a species is the shortest that would raise the angler's total. A fish that long does, and a shorter one doesn't.

### Teams
- Only organizers create, rename or delete a team, set its members, or change the setting "Teammates may vouch for team fish". Someone who withdraws or is removed leaves their team, and teams go with their derby.
- A team has up to four anglers, who have all entered. Nobody is on two teams in one derby.
- A team's name has up to 60 characters and no hidden ones. No two in a derby are the same, by the test for people's names.
- A team's bag has at most five fish, two of one species and three from one angler. It's always the highest scoring such choice among its present members' fish that count for it, so another catch never lowers it.
- While the setting is off, a fish whose partner is now on its angler's team doesn't count for the team. The setting starts on.
- The length shown to a member for their team is the shortest that would raise its total if they caught it. A fish that long does, and a shorter one doesn't.
- Teams never change an angler's own bag, total, place or targets.

### The derby
- Only organizers change a derby or its species.
- A derby's ruler can't change while species are listed.
- No species is listed twice, or given a name with hidden characters, by the same tests as for people's names.
- Every catch is of a listed species, by an angler who has entered, and was caught while the derby was on.
- No catch is logged with, or corrected into, the species, length and minute of one of that angler's disqualified fish in that derby.
- Nothing that an angler does makes a fish look logged earlier than it was. A catch has the time at which the server received its present species, length and time, and nothing else moves that.
- An angler logs at most 1,000 catches in a derby. Deleting one makes room for another.
- Results become final only with the winners whom the organizer was shown.
- Once the results are final, nothing that they rest on changes, which includes the teams and their setting, unless an organizer reopens the derby. The standings then say so for good, and link to the list of changes.
- No use of an organizer's powers changes an angler's or a team's total unseen. While a derby has any catch, each of these adds a line to its list of changes, with who and when: adding or removing a species, changing a species' name or lengths or the derby's hours, disqualifying or reinstating a fish, creating, renaming or deleting a team, changing its members or the teams' setting, and making the results final or reopening them.
- A refused call, or a save that changes none of those, adds no line. Nor does leaving the derby. Lines never change, and go only when their derby is deleted.

## Other rules
- Anyone may join. A few hundred accounts could make a derby's list of catches too big to show, or a partner's too big to vouch for at once, and an organizer can't delete their fish.
- A boat partner is another angler in the same derby, whom the angler names for each fish. Everyone sees who vouched for what. Until a fish is vouched for, its angler sees what it would add.
- A fish over trophy length scores over 100, with no cap.
- Equal totals share a place, as in 1, 2, 2, 4.
- A species' name and lengths may change until the results are final. Every fish is then scored again, and stays vouched for.
- A disabled angler stays in the standings, and can still be named as a partner, though they can't answer.
- Names are compared without their case, extra spaces, styled letters or the way an accent was typed. A look-alike letter makes a different name, such as a Cyrillic а for a Latin a, or a capital I for an l.
- Two people to whom an earlier release gave one name both keep it until one of them changes theirs. Two such species stay listed too, and neither can be edited without being renamed.
- Points are rounded to the nearest hundredth for each fish, and a total is the sum of those.
- Each derby has a ruler: quarter inches, tenths of an inch, half centimeters or millimeters. Every length is one of its marks, and under 1,000.
- A fish of exactly the minimum length counts. A trophy length is at least the minimum.
- A species that has catches can't be removed.
- An undersized fish can be logged, for the record, but there's nothing to vouch for.
- A catch can be logged with no partner, and waits until one is named.
- A partner can dispute a measurement, and can change their answer either way. A disputed fish doesn't count. Correcting it asks the partner again, and it counts once it's vouched for, whatever disputes it keeps.
- The Vouch screen has "Vouch for all 5" at its top when two or more fish with no dispute wait for that partner in that derby, whoever caught them. It asks once, and afterwards says how many were vouched for. It adds no line to the list of changes, even for an organizer.
- "Vouch for all" is refused, with nothing saved, if any of its fish has been changed, deleted, answered for or disqualified since the partner pressed it, or is now undersized. A new fish that hadn't reached the screen is just left waiting.
- It's also refused once if any of its fish has arrived or changed since the partner opened the screen, or since it last told them to look again, however long ago, and whatever they've answered since. So it is if someone else has taken a fish that they had looked over off the list. Coming back by the browser's Back doesn't count as opening the screen again.
- The partner's own answers on that screen never cause a refusal. If one is still on its way, the question leaves that fish out.
- A disputed fish may be logged again, as a new catch. The first stays on show with its dispute. The new one has no mark, and counts once a partner vouches for it.
- A partner may first be named after fishing ends, and that doesn't mark the fish.
- A catch's page and the Vouch screen show its disputes, each with the partner's present name and the species' name as it was then. Lists of catches and bags mark it "Was disputed", unless its badge says "Disputed". The spreadsheet's "Disputed by" has semicolons between names.
- A fish that an earlier release left disputed has that dispute.
- There's often no signal on the water. So anglers can still enter, log and vouch after fishing ends, until the results are final. A catch can't be dated more than five minutes ahead, which allows for a fast clock.
- A catch's page and the spreadsheet say when it was logged. If that's after the derby's end, as the hours now stand, it's marked "Logged after fishing ended" on its page, in lists and in bags. It still counts. A catch from an earlier release has no such time or mark until its species, length or time changes.
- A catch or a correction that's been filled in but not saved stays on that device, for that account, until it's saved or canceled. It keeps the time that the form showed. It isn't sent by itself when the signal comes back.
- The length that would pass the next angler is for the nearest one with a higher total. If it's more than one and a half times the trophy length, or off the ruler, the card says that one fish is unlikely to pass them. A target ignores fish that are still waiting.
- The biggest fish of each kind is the longest that counts, even if it isn't in a bag.
- On the Catches screen, a search that's just a length lists the fish of that length and no others. It may have the derby's unit, as in "20 in", "20 inches" or "47.5cm", and a comma for the point. Any other search lists the rows that have each of its words in their species, length, names, time, badge or marks.
- A derby's times can't be moved so that a logged catch falls outside them.
- A disqualification has a reason that everyone sees. The angler can't change or delete that fish. A twin of it that was already saved is left to the organizer, so it can still be given another partner, and be vouched for.
- An angler can withdraw, or be removed by an organizer, unless a catch has them as its angler or its partner.
- Results can be made final only after fishing ends. A fish that's still waiting then never counts, so the organizer is told how many there are, including those with no partner yet. If any fish in an angler's or a team's bag was logged after fishing ended, they're told how many were, with each fish counted once.
- The question before final results names who would win, with the total, and the winning team if there are teams. It names all who tie, or says that nobody, or no team, has scored. Confirming is refused if, since the question appeared, an angler's or a team's total, a winner's name or one of those counts has changed, or an angler or a team has come or gone. Someone else's change from earlier, while Manage was open, is usually refused once too.
- An angler or a team with an empty bag has no place. Tied teams share a place, and come in the order of their names.
- If a derby has teams, its standings begin with a link, "Team standings", which goes straight to them.
- A team may have no members. To move someone, an organizer takes them off one team and then puts them on the other.
- Of a team's equal choices, everyone is shown the one with the best fish, then the best second fish, and so on. Of two fish with equal points, the one that was logged first is the better.
- A team's target assumes a vouch that counts for the team.
- While the setting is off, a catch's page and the form say when the partner is a teammate, whether or not they've vouched yet.
- The spreadsheet's last column, "Team", has the angler's present team, even for a fish that doesn't count for it.
- The list of changes has the newest first, 50 to a page. One save makes one line, however much it changes. A line keeps the names and the unit of its time, and if its organizer has since changed their name, the new one is shown beside it.
- The standings say that results were reopened even if the derby had no catch then, and so no line. What was done under an earlier release isn't known, so it isn't shown.
- A derby can be deleted only while it has no catches.
- A private note can be changed at any time, and that doesn't touch the vouching.
- Anyone can change their own name.
- In the name of a person, a team or a species, a space has to be an ordinary one, even at either end, and an emoji that's built with a hidden character, as ❤️ is, is refused. README.md says which characters are hidden. A name that's already saved stays, and its team or species can still be edited.
- An invitation holds its name and its address until it's withdrawn, which ends its link. It can't be withdrawn once it's accepted.
- An admin who is added by ADMIN_EMAIL is called "Admin", or if that's taken, "Admin 2", "Admin 3" and so on.
- Times are shown and entered in each device's own time zone. The spreadsheet of catches, which any angler can download, has them in UTC.
