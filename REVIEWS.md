# Reviews

Of the bugs below, only 7 is still open. The questions for the owner keep the answers that they describe.

## 2027-01-09, at d48c8a6

The derby below has a quarter-inch ruler, and minimum and trophy lengths of 12 and 20 for Bass, 24 and 40 for Pike, and 7 and 12.5 for Perch. Each bug was seen on the built server, and 1, 3 and 4 in Chromium too.

### Bugs, worst first

**1. "Vouch for all" can take in a changed length with no warning.**
- Input: Ann's bass of 19, 18 and 17, her 30-inch pike and Cy's 10-inch perch wait for Bo, who has the Vouch screen open. He vouches for the perch. On a weak signal, that request or its reply takes four seconds, and meanwhile Ann corrects her pike to 50. Bo then presses "Vouch for all 4", and confirms.
- Right: it's refused once, with nothing saved. NOTES.md: "If someone else has added to the list or changed it while it was on the screen, the next press is refused too". The pike's own button is refused after the same steps.
- Seen: "You vouched for 4 fish." The 50-inch pike counts on Bo's word, and Ann has 310.00, where the fish that he had looked over make 260.00. The pike's card had changed, but on a phone it's far below the button.
- In scenes, the press also went through when Ann logged a new fish during that wait; when she deleted both of her two waiting bass (13, 14) and logged two others (30, 31) on his open screen; and when she corrected the pike 11 minutes before he vouched for the perch.

**2. A corrected catch wins a tie against a fish that was logged before it.**
- Input: Ann logs a 7-inch perch. Cy then logs a 22-inch bass, which is vouched for, and is the biggest bass. Ann then corrects her perch into a 22-inch bass that was caught an hour after his, and Bo vouches for it.
- Right: Cy keeps the record. NOTES.md: "The one that was logged first keeps a tie", and "Nothing that an angler does makes a fish look logged earlier than it was". The app itself gives her bass the later "Logged" time.
- Seen: "Biggest of each kind" goes to Ann.
- A bag does the same. Ann logs bass of 17, 20 and 18, and the last two are vouched for. After fishing ends she corrects the 17 to 18, and that's vouched for. The 18 that was logged in time should keep its place, but it becomes a spare, and the organizer's tally has one late fish in a bag, where it should have none. Her total is right.

**3. Two people, or two teams, can have names that look the same.**
- Input: there's an Ann. On the Account screen, Di changes her name to "Ann" followed by U+FFFC, which stands for a picture in pasted text, and which Chromium draws with no width.
- Right: it's refused. NOTES.md: "Nobody is given a name that someone else has, or one with hidden characters, since partners are picked by name."
- Seen: "Your name is saved." The standings and the list of boat partners have two Anns. A name of U+FFFC alone is accepted too, and so are a team "Loons" + U+FFFC beside "Loons", and "Ann" + U+1D159 or U+13441, which are blanks.

**4. A species can be listed twice, so a bag can hold four of it.**
- Input: an organizer adds a species called U+202E + "essaB", which is drawn as "Bass". Ann lands two 20-inch bass under each of the two.
- Right: the name is refused, as a person's name with hidden characters is. NOTES.md: "No species is listed twice, by the same test as for people's names." SPEC.md allows two of a species, so she'd have 200.00.
- Seen: the log form offers "Bass" twice, and the standings show four "20 in Bass" and 400.00. "Bass" + U+2800 and "Bass" + U+FFFC are accepted too. It takes an organizer to do this.

### For the owner to decide
Each was tried, and each is allowed by NOTES.md or left open by it.
- **An organizer can take someone off a team with no line in the list of changes.** Bo is on the Loons with Ann (90.00), and has logged nothing yet. An organizer presses "Remove" beside him. He enters again and lands a 40-inch pike, and the Loons have 90.00 and not 190.00. The list is empty.
- **Disabling an account isn't listed either.** The fish that wait for that partner can't get their word, and nothing says why.
- **"Vouch for all" takes in a disputed fish that's logged again.** Bo disputes Ann's 25-inch bass, and she logs it again with the same length and minute. The copy has no mark, so his next batch vouches for it, and it scores 125.00.
- **It takes in a disqualified fish in the same way,** if that's logged again a minute later, or had been logged twice before the ruling.
- **One fish that's logged twice counts twice.** Two catches with the same species, length and minute went through one batch with no notice, and made 200.00.
- **Anyone may join,** so a partner may be the angler's own second account.
- **Names can change after the results are final.** The winner, Ann, became "Ann B", and Cy then took "Ann", which the final standings showed with 0.00.

### What else was tried, and held
- 40 small derbies against a brute-force search: every angler's and team's total, and 240 targets, each with the mark below it.
- Batches: 2,000 fish in Chromium (3 s), four copies at once (one goes through), seven kills of the server around a batch of 300 (all or none each time), a lost reply with a restart and a later dispute, and a list that's replaced while the question is open.
- "Team standings" at 390 by 800, with 60 anglers, 28 teams and the longest names: in view, and it works twice and by its address.
- The log form: odd lengths, a quick double tap on the Vouch screen, a lost reply and a reload, and a draft across the end of fishing, a sign-out, another derby and another account.
- Visitors' calls and downloads, an organizer inviting over someone else's account, two organizers editing one species or team, quotes and formulas in the spreadsheet, and derbies in the years 0 and 9999.

## 2027-01-09, a second review, at 638097d

This one looked where the first didn't: the organizer's screens, accounts, the tables, languages and time zones, and the data folder. The derby is as above. The bugs are numbered on from those, which weren't tried again. Each was seen in Chromium, against the built server. None is in the scoring.

### Bugs, worst first

**5. Results can be made final with a winner that the organizer never saw.**
- Input: fishing has ended. Cy leads with a 20-inch bass (100.00), and Ann has an 18-inch one (90.00). An organizer reads the standings, opens Manage, and presses "Save details" or "Save setting". On a weak signal that request takes four seconds to arrive, and meanwhile Bo, who had vouched for Cy's bass, disputes it. The organizer then presses "Make the results final", and confirms.
- Right: it's refused once. NOTES.md: "It's refused if an angler's or a team's total has changed since they looked". It is refused if the save was quick, or if only its reply was slow.
- Seen: it goes through, and the page says "Ann wins, with 90.00 points". The question said "No fish is waiting for a vouch", and Manage shows no totals. Undoing it marks the derby as reopened for good.
- It also goes through on a good signal, if the dispute comes while the organizer is on another screen, such as Species, between the standings and Manage.

**6. Searching the catches for a length can hide that fish, and list others.**
- Input: Ann has vouched bass of 22, 21, 20 and 18 inches, and Cy's 30-inch pike is waiting. On the Catches screen, search for "20 in", as the Length column shows it.
- Right: the 20-inch bass is listed.
- Seen: the 22, the 21 and the pike are listed, and the 20 isn't. "18 in" finds nothing, though a row says "18 in", and "20" lists all five. A time or a mark that a row shows, such as "9:39" or "Was disputed", finds nothing either.

**7. The standings can stay filtered after their search box has gone.**
- Input: a derby has 11 anglers. Someone searches the standings for one of them, and another, who has no catches, then withdraws.
- Right: either all ten are shown, or the box stays so that it can be cleared.
- Seen: the standings have just that one angler, with 0.00, and not the leader. There's no box, and nothing says that they're filtered.

**8. A name can begin or end with hidden characters or unusual spaces.** These are characters that the app does know, unlike those in bug 3.
- Input: on the Account screen, Cy changes his name to 97 ideographic spaces (U+3000) and then "Cy".
- Right: it's refused, as "C" + U+00A0 + "y" is. NOTES.md: "A space in it has to be an ordinary one", and nobody is given a name "with hidden characters".
- Seen: "Your name is saved." Once he has some fish, other people's standings, Vouch, Manage and People screens are about 1,600 wide, on a phone that's 390. U+00A0, U+FEFF, U+2028, a tab or a line break at one end is saved too, and goes into the spreadsheet. A team's name has the same hole. This way doesn't give two people one name.

### For the owner to decide
Each was tried, and each is allowed by NOTES.md or left open by it.
- **Two teammates can get round "Teammates may vouch for team fish", with no line in the list of changes.** It's off, and Bo, who has no catches, has vouched for Ann's 20-inch bass, so the Loons have 0.00. She clears the partner, he withdraws and enters again, and she names him again. He vouches, and the Loons, now without him, have 100.00. No organizer is needed.
- **A fish that's caught after the end can escape the late mark.** During fishing, Ann logs 17 bass, one at each mark from 18 to 22, with no partner. Afterwards she names Bo on the 21, and deletes the rest. Once he vouches, it scores 105.00, and the organizer's tally has no late fish. Bo would have to overlook the time.
- **A catch that couldn't be sent is easy to forget.** It's kept, but the list of derbies, the standings and "My bag" don't mention it. With no signal, "Log a catch" doesn't open at all, so a phone can hold only the fish whose form was open already.
- **A log form that's left open keeps the time when it was opened,** so an angler who keeps it ready logs that time for a later fish, unless they change it.
- **On a very slow first load, the log form can be cleared.** At 64 kbit/s, a species and a length that were entered before the script came were dropped. A notice quoted the length.
- **A second tap, 0.6 or 0.7 seconds after the first, lands on whatever has moved there.** On a catch's page, "Vouch" twice disputes the fish. On Manage, "Remove" twice removes two anglers, and it never asks first. A tap within 0.3 seconds is ignored.
- **An organizer can enable an angler whom an admin has disabled.**
- **A look-alike letter gives a second "Ann",** as with a Cyrillic А. Partners are picked by name alone.
- **A name of 100 letters with no space** makes a partner's Vouch screen 1,547 wide on a phone. Long names of an ordinary kind fit.

### What else was tried, and held
- Lengths typed with a point, a comma or Arabic digits, in four languages. A doubtful one is refused. Editing a catch or a derby whose time is in the hour that's repeated when clocks go back keeps that time.
- A partner's name that's half typed, cleared or the start of another's. Two unsent catches at once, and one whose partner has withdrawn.
- A vouch that's held up for two minutes and arrives after that partner's dispute (refused), and pressing "Log it" again during an outage (saved once).
- Joining with a name that's taken, inviting twice, accepting while someone else is signed in, and ADMIN_EMAIL set to an angler's address. An unsaved private note isn't shown to the next account on that browser.
- Markup and NUL in a derby's name, its notes or a ruling, and odd page numbers in the list of changes.
- Sorting the catches, and ties across the standings' pages. With 20,000 catches, 203 species and five teams, the standings, the catches, a bag and the spreadsheet each came in under a second.
- Five batches of 180,000 entries at once (all refused, and others waited up to 1.5 s). A kill and a restart, a second server on the same folder (refused), and a data file cut short (it won't start, and says why).
- `stet release` passed. Its verifying step, `stet deploy docker` and out/backup weren't tried, since this copy of Stet lacks their tools.
