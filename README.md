# Five Fish Derby

This web app runs a catch-and-release fishing derby for a club. An organizer lists the local species, with a minimum and a trophy length for each. Anglers log their catches, and a boat partner vouches for each measurement. The app keeps the standings, and tells each angler the shortest fish of each kind that would raise their total.

A fish scores its share of trophy length. If a trophy bass is 20 inches, an 18-inch bass scores 90 points. An angler's best five fish make up their *bag*, which has at most two of one species.

## Try it

Start the server from this folder, and wait until it prints `ready 8080`.

    ADMIN_EMAIL=you@example.com ADMIN_PASSWORD=a-long-password stet run

1. Open http://127.0.0.1:8080, and sign in with that address and password. Your name is Admin.
2. Press **New derby**. Call it Spring Derby, on the water Loon Lake. Set **Lines in** to yesterday and **Lines out** to tomorrow, and press **Create derby**.
3. Press **Add a species**. Call it Bass, with a minimum of 12 and a trophy of 20, and press **Add to the list**. Then press **Enter this derby**, so that you can be a boat partner.
4. Open the same address in a private window, and press **Create an account**. Enter ann@example.com, the name Ann and a password, and press **Join**. The server prints a code under "Your code to join". Enter that, and press **Join** again.
5. As Ann, open Spring Derby, and press **Enter this derby** and then **Log a catch**. Choose Bass, enter a length of 18, pick Admin as the boat partner, and press **Log it**. The fish doesn't count yet.
6. As Admin, open **Vouch**, and press **Vouch for 18 in**.
7. Open **Standings**. Ann is first, with her 18-inch bass and **90.00** points. Her **My bag** screen says that another bass of just 12 inches would add 60.00.

The server keeps all that in the folder data/. Stop it with Ctrl-C, and delete that folder to start afresh.

## Running a derby

**Before it starts,** put the app online, as the last part of this page describes. Create the derby, list its species, and send your anglers its address, where they join and enter. On the People screen, an admin can make someone an organizer, and can demote or disable any other admin.

**If you want teams,** set them up on the Manage screen. A team of up to four anglers shares one bag, with at most three fish from any one of them. Turn off "Teammates may vouch for team fish" if a team's fish should need an outsider's word.

**While it's on,** each angler logs their own fish, and names another angler in the derby as its boat partner. On the Vouch screen, that partner vouches for the fish or disputes it. When two or more undisputed fish are waiting, "Vouch for all" at the top asks once, vouches for them together, and says how many it took. An organizer can disqualify a fish on its page, with a reason that everyone sees. The Changes screen shows everyone what the organizers have changed.

**After fishing ends,** anglers can still enter, log and vouch, since there's often no signal on the water. A fish that's logged then still counts, but it's marked "Logged after fishing ended". When everyone is in, read the standings, and press "Make the results final" on the Manage screen. A fish that's still waiting for a vouch then doesn't count. Anyone who is signed in can download the catches as a spreadsheet from the Catches screen.

NOTES.md has the finer rules.

## Known limits

An organizer should watch for these, which the app doesn't stop.
- Two people can agree to lie about a fish. Anyone may join, so a partner can also be the angler's own second account.
- A fish that's logged twice counts twice. A disputed fish can be logged again with no mark, and so can a disqualified one if its minute or length differs. "Vouch for all" takes in such copies.
- An angler can escape the late mark by logging a fish at every mark of the ruler in time. Afterwards they name a partner on the one that fits, and delete the rest.
- Teammates can get round "Teammates may vouch for team fish". One who is on no catch can withdraw and enter again, which takes them off the team, and can then vouch as an outsider.
- The Changes screen doesn't show that an angler withdrew or was removed, even from a team, or that an account was disabled. An organizer can also enable an angler whom an admin has disabled.
- People can change their names after the results are final. Two people, teams or species can also have names that look the same, as with a Cyrillic а for a Latin a. A species that's listed twice that way has four places in a bag.
- A second tap lands on whatever has moved under it, and "Remove" on the Manage screen doesn't ask first.
- A few hundred accounts could make a derby's catches too many to show or to vouch for at once, and an organizer can't delete their fish.

Anglers may notice these.
- A catch isn't sent by itself when the signal comes back. It stays in the form until the angler sends it again, and no other screen reminds them. With no signal, the form doesn't open.
- A form that's left open keeps the time at which it was opened.
- If the anglers or the teams drop from eleven to ten during a search, the standings stay filtered until a reload.
- A number among other words is searched for as text, so "bass 20" also matches the year 2027.

## What's proved

Stet's prover has shown that the server keeps these promises, whatever anyone sends it.
- **Only vouched fish count.** Nobody is credited with a fish unless it's theirs, its named partner has vouched for it, and it's neither undersized nor disqualified. Nobody vouches for their own fish.
- **Changing a fish cancels its vouching,** whether the change is to its length, species, time or partner.
- **Every bag is the best one.** No other choice within the limits scores more, for an angler or a team, so another catch never lowers a total.
- **The standings are right.** Each angler and team comes once, in order, with the right bag, total and place.
- **The length that would raise a total is exact.** Once it's vouched for, a fish that long raises the total, and a shorter one doesn't. That holds for a team too, if the vouch counts for the team.
- **Final results stay put.** They can't be final until fishing ends. After that, the derby and its species, entries, teams and catches don't change unless it's reopened, which marks it for good.

These are proved too.
- A fish's points are its share of trophy length, to the nearest hundredth. The lists of catches have each fish once, with the right points, badge and disputes. What a fish "would add", and the length that would pass the next angler, are exact.
- The biggest fish of a kind is the longest that counts, and none that's as long was logged earlier.
- Only its angler logs, changes or deletes a catch, and it gets the server's time whenever its species, length or time is set. Every catch is of a listed species, on the derby's ruler, within its hours, and between people who have entered. Nobody who has 1,000 in a derby logs another, and no disqualified fish is logged again with the same species, length and minute.
- A valid new catch or partner's answer is never refused, and is saved as it was sent. An answer is saved only if the partner's page sent the fish's present details.
- Only the named partner disputes a fish. The dispute stays until they replace it, or vouch for that same species and length.
- "Vouch for all" saves just what vouching for each fish would, or nothing if it's refused. It never takes in a fish that has a dispute, or one that differs from what the page sent.
- Only organizers change a derby, its species or its teams, apart from a member's leaving. Only they rule on a fish, and never on their own. Nobody is put on a second team, and teams make no difference to an angler's own figures.
- While a derby has a catch, it gets a line on its Changes screen whenever an organizer changes its hours, its list of species, their names or lengths, its teams or their setting. So it does for a ruling, and for making the results final or reopening them. A line has the organizer's name and the time, and never changes. Removing an angler is the exception, as the known limits say.
- Results become final only if the organizer's page sent the true winners and totals, and the page sends those only after a yes to its question.
- Nobody is given a name that's taken or has hidden characters, and nor is a team or a species.
- An angler's private note on a catch makes no difference to what anyone else, even an admin, is told by the queries that src/privacy.stet lists. Notes aren't encrypted, so whoever has the server's data folder can read them.

The proofs trust Stet's store, sign-in and JSON, and take the rulers' steps and the roles' ranks as given. They don't show that a call finishes, or that a person read what was on their screen. They don't cover names that an earlier release saved. A query or a mutation that's added later has to keep the rules in src/rules.stet, but what it returns or refuses needs claims of its own.

## What's only tested

- The screens and the spreadsheet are only tested. That includes the marks, the searches, the warning that "Vouch for all" gives of a change, and the wording of the question before final results.
- So is telling whether two names are the same, or whether a character is hidden (src/names.stet). The proofs about names rest on that.
- Other proofs rest on three tested comparisons in src/rows.stet. They say whether two catches have the same species, length and minute, whether a dispute is about a catch as it now stands, and whether a derby's hours have changed.
- Tests show which of two equal fish a bag keeps, which holds a record if both were logged at the same time, and the order of tied anglers and teams.
- They show that "Vouch for all" is saved whole or not at all through a crash or a lost signal, and that the Changes screen has every line and no others.
- They cover accounts, roles and invitations, who sees email addresses, and that the other calls give no sign of a private note.
- They also cover the wording of refusals, how long calls take, and that the other valid calls go through.

A team's limit of four members is checked on every save. The tests include stale screens, races, lost replies, crashes and generated requests. The scripts in test/ compare the built server with a separate model, time it with 20,000 catches, and open data that earlier releases saved.

## Working on it

The scoring is in share/, and share/bag.stet is the place to start. The server is in src/, and the screens are in site/src/. AGENTS.md says what to keep in mind when you change them.

`stet prove` checks the proofs. `stet test` runs the tests, which need Node 22.15 or later. With `--scripts` it also runs those in test/, which need Python 3.10 or later and Chromium. With `--browser` it runs the pages in Chromium, and adds three tests of their layout.

The page uses Stet's look, data table, combobox, drafts, dialogs, toasts, avatars and icons. It leaves out widgets/tabs, since a derby's sections are links with addresses of their own, and widgets/relative_time, since a catch's exact time decides whether it counts. It leaves out uploads, since a photo can carry the place where it was taken, and the package that removes that isn't in this copy of Stet. "Vouch for all" has site/src/batch_watch.stet in place of calls.deciding_on, which overlooks some changes.

## Putting it online
Stet's pages are experimental.

For a hosting service, run `stet release --verify --target x86_64-linux-gnu` and then `stet deploy docker`, which adds a Dockerfile and out/backup. Ship everything in out/, and give it these settings. `stet doc DEPLOY BACKUPS` has the rest.
- HOST=0.0.0.0 serves other machines, and PORT is 8080 by default. HOSTS lists the names that people call it by, separated by commas, such as notes.example.com or a router's nas.lan or nas.fritz.box. The server refuses any other, apart from an address or a local name such as localhost.
- STET_BEHIND_PROXY=https says that a proxy in front of it handles TLS. With no proxy, as on a local network, set it to `none`. Passwords and cookies then travel unencrypted. "Vouch for all" sends about 200 bytes a fish, so a proxy that limits a request to 1 MB limits that to 5,000 fish.
- DATA is the folder that it saves in, which has to be on a disk that lasts. After the first start, set DATA_THERE=1, so that it won't start empty if that disk is missing. Back it up with `out/backup --from FOLDER --to NEW_FOLDER`, and never with cp. A release from before teams won't start on data that this one has added to, so going back takes a backup.
- ADMIN_EMAIL and ADMIN_PASSWORD add an admin. Use an address that's yours, since its mail can reset the password. If no admin can sign in, a new address adds another, called "Admin 2" if "Admin" is taken.
- SMTP is the mail relay's HOST:PORT, and SMTP_LOGIN is user:password@HOST if it needs a login. MAIL_FROM is the sender's address, and SITE_URL is where a mail's links lead.
