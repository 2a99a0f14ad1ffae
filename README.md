# Five Fish Derby

A catch-and-release derby for a club or a lake. An organizer lists the local species, with a minimum and a trophy length for each. Anglers log their catches, and a boat partner vouches for them, one at a time or all at once. The app keeps everyone's best five, with at most two of a species, and shows the standings as they change. It tells each angler the shortest fish of each kind that would raise their total, and the shortest that would pass the next angler. Anglers can also fish as teams of up to four, with one bag between them, and each member is told which fish would help theirs. Everyone sees what the organizers have changed, which fish were disputed, and which were logged after fishing ended. NOTES.md has the rules.

## Starting it

    ADMIN_EMAIL=you@example.com ADMIN_PASSWORD=… stet run --watch

Open http://127.0.0.1:8081, sign in, create a derby and add its species. Anglers then create their own accounts, with a code that's mailed to them, which `stet run` prints. Organizers keep a derby's teams on its Manage screen. On the People screen, an admin can make someone an organizer, and can demote or disable any other admin. The server also starts with no settings, but then nobody can create a derby.

`stet test` runs the tests, which need Node 22.15 or later. `--scripts` adds those that use the built server, which need Python 3.10 or later and Chromium. `stet test --browser` runs the pages in Chromium, and adds three tests of their layout, which the gate doesn't run. `stet prove` checks the proofs.

## What's proved

For any list of an angler's catches:
- The bag has at most five fish, and at most two of a species. No other choice within those limits scores more.
- A fish counts exactly when it's vouched for, at least the minimum length, and not disqualified. It scores its share of trophy length, to the nearest hundredth of a point.
- Another catch never lowers the total. The disputes that a fish keeps, and when it was logged, make no difference to it.

For any list of a team's catches:
- The bag has at most five fish, two of a species and three from one angler. No other choice within those limits scores more, and another catch never lowers the total.
- A fish counts for the team exactly when it counts for its angler, and either teammates may vouch or its partner isn't a member.

For what the server sends to the screens, whatever has been saved:
- The standings have each angler who has entered just once, with the best bag of their own saved catches, its total, and their count of waiting fish. They're in order, and a place is one more than the number of anglers ahead.
- Nobody is credited with a fish unless it's theirs, someone else has vouched for it, and it's neither undersized nor disqualified.
- An angler has a target length for each species, which is exact. A fish that long or longer raises the total, and a shorter one doesn't. One of just that length, once it's vouched for, adds the points that are shown, and can take the place of the fish that's named.
- The next angler is the nearest one with a higher total, and the length that passes them is exact too.
- The teams' standings have each team just once, with its members, the best bag of their saved catches, and its total. No catch is in that bag twice, and each has the right angler and marks. Teams are ordered and placed as anglers are.
- A member has a team target for each species, which is exact. With a vouch that counts for the team, their fish of that length or longer raises its total, and a shorter one doesn't. One of just that length adds the points that are shown.
- Saving or deleting a team, or changing the setting, makes no difference to the anglers' standings, to an angler's own bag, place or targets, or to the list of catches.
- The list of catches, and an angler's own, has each one just once, with the right points and badge, and the names of its angler and its partner. What a fish "would add" is just what vouching for it adds.
- Each listed catch comes with all its disputes, and a fish in a bag says whether it has any. Both say when they were logged.
- Each line of a derby's changes is as it was saved.
- A partner's inbox has just the fish that wait for them, until the results are final. The biggest fish of a kind is the longest that counts, and none that's as long was logged earlier.

For every change that the server can make to its data:
- Only the named partner vouches for a fish, and never its angler. Changing its length, species, time or partner cancels the vouching.
- A partner's answer is saved only if their page sent the fish's present species, length, time and partner. That doesn't show that they noticed a change. The page's warning of one is only tested.
- A dispute comes only from the named partner, and goes only when they make a newer one, or vouch for that same species and length. Until then the catch isn't deleted.
- A catch gets the server's time when it's logged, or when its species, length or time changes. Nothing else moves that.
- Only its angler logs, changes or deletes a catch, and nobody adds one to a derby in which they have 1,000.
- Every catch is always of a listed species, on the derby's ruler, within its hours, and between people who have entered, whatever is done to the derby later. A new release also checks this on the saved data before it starts.
- A derby's ruler doesn't change while it has species, so a vouched length never changes its unit.
- Only organizers change a derby or its species, or rule on a fish, and nobody rules on their own.
- Only organizers change a team or the setting, except that someone who withdraws or is removed from the derby leaves their team. Nobody is put on a team unless they've entered and are on no other. A derby's teams are deleted with it. A team isn't given a name that has hidden characters, or that another in its derby has.
- No catch is logged with, or corrected into, the species, length and minute of one of its angler's disqualified fish in that derby.
- Results aren't final until fishing ends. After that, the derby, its species, its entries, its teams, their setting and its catches don't change unless it's reopened.
- While a derby has a catch, its list of changes gets a line that says just what was done whenever a species is added, removed, renamed or given new lengths, the hours change, a fish is disqualified or reinstated, a team is created, renamed, deleted or given other members, the teams' setting changes, or the results are made final or reopened. **Removing an angler adds no line, even if that takes them off a team, and nor does disabling an account.**
- A line has that organizer's name and the server's time. It never changes, and is only deleted with its derby. A derby that's been reopened is marked so for good.
- Nobody is entered by someone else, or changes someone else's private note.
- Nobody is given a name that someone else has or that has hidden characters, and only an organizer sets someone else's. No species is listed twice, or given a name with hidden characters. Names that an earlier release saved aren't covered (see NOTES.md).

For the ways of saving that the app has today, and not for one that's added later:
- A partner's answer or a new catch is refused only if it breaks a rule in NOTES.md. Both are saved as they were sent.
- Disputing a fish replaces that partner's earlier dispute of it, if they had one. Vouching ends their dispute if it was about that same species and length.
- When "Vouch for all" goes through, it vouches for every fish that the page sent, changes nothing else, and returns their number. Each was waiting for that partner, was just as the page sent it, and had no dispute. If it's refused, no catch changes. It isn't refused if the page sent all such fish, in the inbox's order, and the results aren't final.
- "Vouch for all" saves just what vouching for those fish one at a time would. Bags, totals and targets are worked out from what's saved, though that they then come out the same is only tested.
- A correction or a ruling that goes through is saved as it was sent too, and touches no other catch.
- A fish is disqualified only if the organizer's page sent its present details, and reinstated only if the page sent the present reason.
- Results are made final only if the organizer's page sent the true figures: the names and totals of the anglers and teams in first place, every angler's and team's total, how many fish are waiting, and how many in bags were logged late. The page sends them only after a yes to a question that it wrote from those same figures. That its words name the winners is only tested.

Only the two calls that read and save a private note can look inside one. Writing, changing or removing a note makes no difference to what anyone else, even an admin, is told by those two or by the queries that src/privacy.stet lists. Notes aren't encrypted, so whoever has the server's data folder can read them.

### Where the proofs stop
- They don't show that a call finishes, and they trust Stet's store, sign-in and JSON. The screens and the spreadsheet aren't proved, apart from asking that one question.
- **The app can't know what someone has read.** The question before final results names only those in first place, so an organizer who cares about the other places has to read the standings. Likewise, "Vouch for all" takes the fish that were there when the screen opened, or when it last warned, as looked over.
- **They take each logged catch for a different fish, and each account for a different person.** A fish that's logged twice can count twice. A disputed fish that's logged again has no dispute, so "Vouch for all" takes it in. A disqualified fish can be logged again a minute later or a mark shorter. All that is left to partners and organizers.
- **Telling whether two names are the same, or whether a character is hidden, is only tested** (src/names.stet), and the rules above on the names of people, teams and species rest on it. A character is hidden if Unicode gives it no shape. That's a control or an invisible character, any space but the ordinary one, an unassigned or a private code, or one of six blanks: U+2800, U+FFFC, U+13441, U+13442, U+16FE4 and U+1D159. A joiner may stand inside a Persian or an Indic word. **The rule doesn't know what a font draws,** so two names can still look the same: by a look-alike letter such as a Cyrillic а, by a character that a font draws faintly or not at all, or beside a name with hidden characters that's already saved. A species that's listed twice that way has four places in a bag, which is left to the organizers.
- Three comparisons are only tested, since the rules share them with the code (src/rows.stet): whether two catches have the same species, length and minute, whether a dispute is about a catch's present partner, species and length, and whether a derby's hours have changed.
- The proofs take the rulers' steps and the roles' ranks as given.
- A query that's added later has no claims until it's given some, and has to be added to src/privacy.stet.
- That a team has at most four members, with none twice, is checked on every save, by the row's type.
- The claims on answers, in src/main.stet, follow a table's `put` and `insert`. package.stet keeps every module of this app from using `update`, and test/unseen_vouch.py tries that in the five account modules.

## What's only tested

The rules in src/rules.stet are also checked on every change, but none relies on that alone. These are only tested:
- The screens, including their marks, the notices of a reopening and of a teammate's word, when one fish is called unlikely to pass, which fish "Vouch for all" counts, when it shows and when it warns of a change, the search of the catches, the link to the teams, and that a partner's page sends the reports that it shows, and the spreadsheet.
- That "Vouch for all" is saved whole or not at all through a crash or a lost signal. That rests on its being one change to Stet's store.
- That the pages of a derby's changes have every line, in order, and that other saves add none.
- Which of two equal fish is kept in an angler's or a team's bag, and which holds a record if both were logged at the same time.
- Which of a team's equal choices is shown, and the order of tied anglers and teams.
- That a valid change to a team or the setting goes through, and is saved as it was sent.
- That the other allowed calls go through, the wording of refusals, and how long a call takes.
- Accounts, roles and invitations, that visitors are turned away, and that only organizers see email addresses.
- That the other mutations and the list of people give no sign that a note exists.

The tests include stale screens, races, lost replies, crashes and generated requests. Three scripts compare the built server with a separate model, test/derby_model.py, through corrections, disputes, vouching for all, deletions, disqualifications and changes to a species' lengths. test/big_derby.py has 100 anglers, 24 teams and 3,000 catches. test/every_ruler.py compares small derbies on each ruler after every step, and test/changing_teams.py does that for teams, as they and their setting change. test/long_logs.py times every query when 20 anglers have 1,000 catches each, and vouches for 19,000 at once. test/earlier_data.py and test/before_teams.py open data that earlier releases saved.

No check can tell whether two people agreed to lie about a fish. That's left to the organizers, who can see who vouched for what. An organizer can still change who wins. Everyone sees how, unless it's by removing an angler or disabling an account.

## Where things are

- share/ has the scoring, which the server and the page both use. Start with share/bag.stet, and then share/team_bag.stet.
- src/ is the server. rows.stet and state.stet have the saved data, rules.stet has what every change must keep, and access.stet says who may do what.
- site/src/ has the screens.
- After changing a saved type, run `stet accept` and commit saved/.

The page uses Stet's look, data table and its pagination, combobox and its MultiSelect, drafts, dialogs, toasts, avatars and icons. It leaves out widgets/tabs, since a derby's sections are links with addresses of their own, and widgets/relative_time, since a catch's exact time decides whether it counts. It also leaves out uploads: a photo can carry the place where it was taken, and the package that removes that isn't in this copy of Stet. "Vouch for all" has site/src/batch_watch.stet in place of calls.deciding_on, which overlooks some changes.

## Putting it online
Stet's pages are experimental.

For a hosting service, run `stet release --verify --target x86_64-linux-gnu` and then `stet deploy docker`, which adds a Dockerfile and out/backup. Ship everything in out/, and give it these settings. `stet doc DEPLOY BACKUPS` has the rest.
- HOST=0.0.0.0 serves other machines, and PORT is 8080 by default. HOSTS lists the names that people call it by, separated by commas, such as notes.example.com or a router's nas.lan or nas.fritz.box. The server refuses any other, apart from an address or a local name such as localhost.
- STET_BEHIND_PROXY=https says that a proxy in front of it handles TLS. With no proxy, as on a local network, set it to `none`. Passwords and cookies then travel unencrypted. "Vouch for all" sends about 200 bytes a fish, so a proxy that limits a request to 1 MB limits that to 5,000 fish.
- DATA is the folder that it saves in, which has to be on a disk that lasts. After the first start, set DATA_THERE=1, so that it won't start empty if that disk is missing. Back it up with `out/backup --from FOLDER --to NEW_FOLDER`, and never with cp. A release from before teams won't start on data that this one has added to, so going back takes a backup.
- ADMIN_EMAIL and ADMIN_PASSWORD add an admin. Use an address that's yours, since its mail can reset the password. If no admin can sign in, a new address adds another, called "Admin 2" if "Admin" is taken.
- SMTP is the mail relay's HOST:PORT, and SMTP_LOGIN is user:password@HOST if it needs a login. MAIL_FROM is the sender's address, and SITE_URL is where a mail's links lead.
