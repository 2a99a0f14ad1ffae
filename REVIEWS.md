# Reviews

## 2027-01-09, at d48c8a6

The derby below has a quarter-inch ruler, and minimum and trophy lengths of 12 and 20 for Bass, 24 and 40 for Pike, and 7 and 12.5 for Perch. Each bug was seen on the built server, and 1, 3 and 4 in Chromium too.

### Bugs, worst first

**1. "Vouch for all" can take in a changed length with no warning.**
- Input: Ann's bass of 19, 18 and 17, her 30-inch pike and Cy's 10-inch perch wait for Bo, who has the Vouch screen open. He vouches for the perch. On a weak signal, that request or its reply takes four seconds, and meanwhile Ann corrects her pike to 50. Bo then presses "Vouch for all 4", and confirms.
- Right: it's refused once, with nothing saved. NOTES.md: "If someone else has added to the list or changed it while it was on the screen, the next press is refused too". The pike's own button is refused after the same steps.
- Seen: "You vouched for 4 fish." The 50-inch pike counts on Bo's word, and Ann has 310.00, where the fish that he had looked over make 260.00. The pike's card had changed, but on a phone it's far below the button.
- In scenes, the press also went through when Ann logged a new fish during that wait; when she deleted both of her two waiting bass (13, 14) and logged two others (30, 31) on his open screen; and when she corrected the pike 11 minutes before he vouched for the perch.

**2. A corrected catch wins a tie against a fish that was logged before it.**
- Input: Ann logs a 7-inch perch. Cy then logs a 22-inch bass, which is vouched for, and is the biggest bass. Ann then corrects her perch into a 22-inch bass that was caught an hour after his, and Bo vouches for it.
- Right: Cy keeps the record. NOTES.md: "The one that was logged first keeps a tie", and "Nothing that an angler does makes a fish look logged earlier than it was". The app itself gives her bass the later "Logged" time.
- Seen: "Biggest of each kind" goes to Ann.
- A bag does the same. Ann logs bass of 17, 20 and 18, and the last two are vouched for. After fishing ends she corrects the 17 to 18, and that's vouched for. The 18 that was logged in time should keep its place, but it becomes a spare, and the organizer's tally has one late fish in a bag, where it should have none. Her total is right.

**3. Two people, or two teams, can have names that look the same.**
- Input: there's an Ann. On the Account screen, Di changes her name to "Ann" followed by U+FFFC, which stands for a picture in pasted text, and which Chromium draws with no width.
- Right: it's refused. NOTES.md: "Nobody is given a name that someone else has, or one with hidden characters, since partners are picked by name."
- Seen: "Your name is saved." The standings and the list of boat partners have two Anns. A name of U+FFFC alone is accepted too, and so are a team "Loons" + U+FFFC beside "Loons", and "Ann" + U+1D159 or U+13441, which are blanks.

**4. A species can be listed twice, so a bag can hold four of it.**
- Input: an organizer adds a species called U+202E + "essaB", which is drawn as "Bass". Ann lands two 20-inch bass under each of the two.
- Right: the name is refused, as a person's name with hidden characters is. NOTES.md: "No species is listed twice, by the same test as for people's names." SPEC.md allows two of a species, so she'd have 200.00.
- Seen: the log form offers "Bass" twice, and the standings show four "20 in Bass" and 400.00. "Bass" + U+2800 and "Bass" + U+FFFC are accepted too. It takes an organizer to do this.

### For the owner to decide
Each was tried, and each is allowed by NOTES.md or left open by it.
- **An organizer can take someone off a team with no line in the list of changes.** Bo is on the Loons with Ann (90.00), and has logged nothing yet. An organizer presses "Remove" beside him. He enters again and lands a 40-inch pike, and the Loons have 90.00 and not 190.00. The list is empty.
- **Disabling an account isn't listed either.** The fish that wait for that partner can't get their word, and nothing says why.
- **"Vouch for all" takes in a disputed fish that's logged again.** Bo disputes Ann's 25-inch bass, and she logs it again with the same length and minute. The copy has no mark, so his next batch vouches for it, and it scores 125.00.
- **It takes in a disqualified fish in the same way,** if that's logged again a minute later, or had been logged twice before the ruling.
- **One fish that's logged twice counts twice.** Two catches with the same species, length and minute went through one batch with no notice, and made 200.00.
- **Anyone may join,** so a partner may be the angler's own second account.
- **Names can change after the results are final.** The winner, Ann, became "Ann B", and Cy then took "Ann", which the final standings showed with 0.00.

### What else was tried, and held
- 40 small derbies against a brute-force search: every angler's and team's total, and 240 targets, each with the mark below it.
- Batches: 2,000 fish in Chromium (3 s), four copies at once (one goes through), seven kills of the server around a batch of 300 (all or none each time), a lost reply with a restart and a later dispute, and a list that's replaced while the question is open.
- "Team standings" at 390 by 800, with 60 anglers, 28 teams and the longest names: in view, and it works twice and by its address.
- The log form: odd lengths, a quick double tap on the Vouch screen, a lost reply and a reload, and a draft across the end of fishing, a sign-out, another derby and another account.
- Visitors' calls and downloads, an organizer inviting over someone else's account, two organizers editing one species or team, quotes and formulas in the spreadsheet, and derbies in the years 0 and 9999.
