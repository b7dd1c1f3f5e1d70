# Time Out of Cold

Time Out of Cold is a web app that helps a chilled goods depot decide whether a shipment is still fit to send. Each shipment, which is called a *lot*, may only spend so many minutes out of the cold, and that is its *allowance*. Several people may each let a lot warm a little, so drivers and dock staff record those minutes in one shared register. A quality lead reads that record and releases the lot. If someone then reports more warm time, the lot goes back on hold, and she's shown what has changed since she signed.

The app and its code use these words:
- A *spell* is a stretch of time that one lot spent out of the cold. A spell with no end is still running, until someone presses Back in cold.
- A *leg* is one step of a lot's journey. It says where the lot has been since a certain time, and may name a driver.
- An *incident* is a stretch of time that a whole room or truck was warm, as when its chiller fails. If a driver reports it, it covers only the legs that name them.
- A *share* is the part of an incident that one lot was there for. The app works it out from the lot's legs, and it uses up the allowance just as a spell does.
- An *entry* is one line of a lot's or an incident's history. To *amend* a spell or an incident is to end, correct or withdraw it, which adds an entry and erases nothing.
- A *warning* tells staff that a lot's own figures may be too kind, because a driver's incident missed it, or because its kind of goods now has a lower allowance.
- *Release again* is a button on an incident's screen. It lets a lead release, in one go, the lots that the incident put back on hold, apart from any that need a closer look.

SPEC.md is the owner's brief. NOTES.md has the rules that must always hold, who may do what, and the smaller rules that aren't given here.

## Running it
The app is written in Stet. Its tests and `stet run --watch` need Node 22.15 or later, and the scripts in test/ need Chromium and Python 3. Start it from this folder:

    ADMIN_EMAIL=you@example.com ADMIN_PASSWORD='choose a long one' stet run --watch

### An example: a release, and then a late report
1. Open http://127.0.0.1:8081, and sign in with that address and password. Type a password for the sample's accounts, press **Load the sample depot**, and then press **Sign out**.
2. Sign in as the quality lead, ines@depot.example, with the sample's password. You're now in the control room, which has a card for each lot. A card glows amber if its lot's allowance is nearly spent.
3. Open **SLD-7702** and press **Release**. The dialog says "You're signing on 3 entries, with 15 min used of 3 h." Press **Sign and release**, and the lot is marked "Released".
4. Leave that window open, and open the same address in a private one. Sign in there as the lot's driver, dev@depot.example, with the same password.
5. Open **SLD-7702** and press **Report a spell**. Both times start as now, so set **Out of cold from** to 20 minutes earlier. Type "Doors open" under **What happened**, and press **Record**.
6. Go back to Ines's window. The lot is now marked "Back on hold", and it says "After 1 change since then, it has used 35 min." Dev's spell is marked "New since signed", in violet.
7. The lot is still within its allowance, so she can sign again once she has read the new entry. Press **I've read this**, then **Release**, and then **Sign and release**.
8. In the lot's history, press **Signed on 3 entries, with 15 min used**. That shows the lot just as she saw it the first time.

A test in src/sample.tests follows those steps. To see an incident and its shares, open Cold room 3 under Incidents. To register a lot or add a leg, sign in as omar@depot.example, who works on the dock.

### Starting a real register
Start with an empty data folder and leave the sample out, since lots can't be erased. Sign in as the admin, and invite a quality lead under People. She then adds the goods and their allowances. Invitations and forgotten passwords go by mail, which `stet run` prints instead of sending. Any admin can demote or disable another.

## What's proved, and what's tested
A rule that's proved holds for every input, while one that's only tested is known to hold for the cases that were tried. These two commands check both kinds:

    stet prove --thorough
    stet test --thorough --scripts

Each rule under the next four headings is proved, apart from any part that says otherwise.

**History**
- A lot or an incident is never removed, and only changes by a new entry at the end of its history.
- An entry has its real author's name and role, and the server's time. An admin makes none.
- No spell, incident or leg is given a time more than a minute in the future.
- No spell, incident or leg is changed once it's withdrawn, and only what's running can be ended.
- A lot's history lists every entry with its author and time, and each leg as it was entered. A correction has its old values, its new ones and its reason, and a changed share has its old and new values.
- Nobody makes more than 100 entries on a lot in 24 hours. Ending a spell or an incident, releasing and rejecting don't count, and that limit never stops them, or anyone else's entry.

**Warm time**
- A lot's warm time is the number of minutes that at least one of its spells or shares covers. A spell counts as it was last corrected or ended, unless it was withdrawn.
- Every lot carries exactly its share of every incident, in whatever order the incidents and legs were entered. That's the minutes in which its journey puts it at that place, with the incident's cause and temperature. A driver's incident covers only the legs that name them.
- Only a leg or an incident changes a share. The lot gets an entry about it just when the share's minutes, cause or temperature change.
- Only a quality lead sets an allowance, and a lot keeps the one that it began with.
- The page ends a spell or an incident only after a yes to a question. That the question names the one that's ended, and that nothing is saved if it was ended and restarted meanwhile, is only tested.

**Releases**
- Only a quality lead releases or rejects a lot.
- No lot is released, or stays released, while it's over its allowance or still out of cold.
- A release is refused if the lot has had an entry since the ones that she signs for, or is already released. Otherwise a lead can release any lot that's in the cold and within its allowance. That a new entry stops a rejection too is only tested.
- A release stands until there's another decision, or a spell or a share is added or changed. Such a change puts the lot back on hold.
- A spell is marked as changed just when it differs from how it stood at the last decision, and comes with the values that were signed. Every share that counts or was signed for comes with its signed values too.
- A signature opens onto the lot's spells, journey, allowance and warm time as they stood when it was signed. No later entry changes that.
- On a lot's screen, an entry counts as read only if it was there when she first opened the lot after loading the page, she has marked it as read, or she made it on that screen. That the screen keeps track of those, and holds back her buttons until she has read them all, is only tested.
- Release again never releases a lot on which another spell or share has changed since its last release, even if that was put back.
- Nor does it release one that has uncounted minutes, or that has used more than any goods of its name now allow. A minute is *uncounted* if the lot spent it at the place of a driver's standing incident, and none of its spells or shares covers it. A lot that's still at such an incident while it runs stays on hold too, even before it has an uncounted minute.
- Only a quality lead can use it. Apart from those, it releases exactly the lots that are back on hold, have had their share of that incident changed since their last release, are in the cold and within their allowance, have had no entry since the ones that she signs for, and weren't sent as staying on hold.
- Each of those lots gets one release, with her name, the time and her note, and she's told of just those as released. No other lot changes, and no incident does.

**People**
- A driver can open just the lots that they carried, which are those with a leg that names them and hasn't been withdrawn. Any other is refused in the same words as if it didn't exist. That no list, search or other reply gives one away is only tested.
- A driver is sent no warning when they open a lot. That their cards have none is only tested.
- A driver's spells and incidents change only lots that they carried.
- A driver ends, corrects or withdraws only their own spells, and the incidents that they reported as a driver. Once someone else has corrected one, they can only end it.
- Nobody is given a name that someone else has, and nor are any goods. The exception is that every admin whom ADMIN_EMAIL adds is called Admin.
- Only an admin enables a person, or withdraws the invitation of one who is disabled.
- Only a lead or an admin sets someone else's name.
- That only an admin gives a role is checked at each save, and not proved.

**What the proofs leave out**
- They start from what's saved. That a report or a correction is saved at all, with the values that were typed, is only tested. So is that a lot gets the goods that were chosen.
- They end at what the server sends, apart from the rule on what she has read. What a screen draws is only tested, including the time left and the amber glow. So is that the page signs for just the entries that there were when her dialog opened.
- Which names, and which places, count as the same is only tested.
- Any save can still fail, as one does that's too large (see Limits). The proofs also say nothing of a call that panics, or of how long a reply takes.
- The sample's goods, names and past entries are invented, so they're left out, and its shares are only tested. It's proved that only an admin can load it, into an empty register.
- For the sample, and for data that another build saved, it's checked and not proved that released lots are fit to ship and that no signature skips an entry. The save or the start is refused if not. The proof about shares starts from a new register, or one from before there were incidents.
- They trust Stet's store and the server's clock, and can't stop someone who can edit the server's files.

**What's only tested**
- Tests check that other fair requests succeed, and the other limits on each role. src/model.tests and src/incident_model.tests compare the server with plain models.
- They check which lots the control room lists, the figures under All lots, the warm time on each leg, and the signed totals in a lot's history and on its card.
- They check an incident's own history and its lists of lots, the form's list, the suggested places, which incidents a driver can open, and that a lot's entry gives the incident's own reason.
- They check when Release again is offered, the lots, figures and legs in its dialog, and which lots are named as staying on hold, and why.
- They check the warnings on a lot's card, its screen and its signing dialogs, and their figures.
- They check the sign on a screen that has lost the server. src/out_of_date.tests tries every screen offline, and the control room in eight kinds of outage.
- They check that a device's wrong clock, or a change of the clocks, doesn't shorten a spell or a share, apart from the cases under Limits.
- They check that nobody can join without an invitation.
- They try races, lost replies, crashes and restarts, including a kill while an incident is being saved for 300 of 3,000 lots.

## Limits
The groups that a depot will meet soonest come first.

**Places and legs**
- A lot which left without a new leg still counts as there, even if it's released or rejected. So enter a leg when a lot ships, or each later incident at its last place will put it back on hold.
- A misspelled place is another place. An incident at "Room A" reaches "rooma", but not "Rom A" or "Room-A", and such a lot has no warning. Check the form's list of lots, and put a leg right by withdrawing it and adding another.
- Nothing warns when a new leg isn't the last. If a lot is registered on a truck at the suggested time, and its real room is then added from an hour ago, it seems to have left that room, and a running incident there stops counting.
- Unless it changes a share, withdrawing a leg after a release neither holds the lot nor is marked as a change, even if it was the only leg. A lead sees it only in the history, and in any later Release again.
- A leg names a person, and not a name. If a driver's invitation is withdrawn and they're invited afresh, their old legs still read the same, but they can't open those lots. Their incidents then give those lots a warning, and no share.

**Warnings, goods and reading**
- A warning changes no count, standing or signature. A lot that's already released stays so, and if it has left the control room, the warning is only on its own screen.
- Report for the whole place makes a copy, which doesn't follow later corrections to the driver's incident. Any minutes that this leaves out are a warning, and aren't counted.
- A lot's goods are those of the same name. So renaming goods takes the warning from their lots, and Release again then goes by each lot's own allowance. Other goods that are given the old name become those lots' goods.
- Goods have no history, and show only their last values and who set them.
- A reload opens each lot afresh, so nothing is then marked as unread. The server doesn't save how far a lead has read.

**Times and clocks**
- Times are typed in the device's zone. If that's wrong, a spell can land on top of another and add no warm time. Nor can anything catch a plausible time from a wrong watch.
- When the clocks go back, someone who ignores the form's question about the hour that comes twice may overcount by an hour. They may also undercount by nearly an hour, if they type the end from a watch that's over a minute fast, since the second time then hasn't come.
- A leg's form doesn't ask about the hour that comes twice, and takes a typed time as the first. So a lot that left a warm place in the second can lose an hour of its share.

**Invitations**
- An invitation that the mail relay refuses for good is still listed as Invited, and only the server's log says so.
- An admin who invites someone again, to send a new link, makes them a driver unless they choose the role again.
- Inviting an address again can rename its person, and another can then take the old name, which their legs still show. By calling the server directly, a lead can do that to dock staff who haven't yet accepted, as well as to drivers.

**Size and speed**
- An action on an incident looks at every lot, and a leg looks at every incident. Warming 2,850 of 3,000 lots took a tenth of a second, and a leg took 7 ms beside 3,000 incidents. The store saves at most 64 MiB at once, so it refuses an action whose lots' histories add up to more, even ending an incident or Release again. With 3,000 lots left at one place, and released again after each incident, the 70th incident there was refused, which leaves even a newly arrived lot without its share.
- Release again looks at every lot too. Releasing 300 of 3,000 took 40 ms, and 2,699 took 0.2 s.
- Release again's list is refused for lack of memory when 300 of a driver's incidents miss each of 2,700 lots, though the server still sends it with 50.
- Warnings compare each lot with every driver's incident. The server answered for a control room of 3,000 lots in under 0.1 s with 300 of those elsewhere, and in 0.4 s when they all missed each of 2,700 lots.
- The limit on entries is for each person, lot and day, so a history can still grow long, and a lead's decisions aren't limited at all. Each entry saves its whole lot again, and a lot with thousands takes several seconds to open.

**Misuse by someone who has an account**
- Incidents have no daily limit, so one driver can bury the control room under thousands of running ones, and a leg that then names them there gets a share of each.
- A driver who carried a lot reads its shares' causes and reasons as they were typed, even if those name another lot. The timing of live updates can also tell a driver that someone has saved something.
- Names and places are compared ignoring case, spaces and invisible characters. Look-alike letters from other alphabets aren't caught, such as a Cyrillic е in "Dev", and nor is a name that's typed backward and turned round by an invisible mark.
- An admin can't release a lot, but could invite a second account of their own as a lead. Likewise, a lead could invite someone who is disabled under another name and address.

## Reading the code
- src/lot.stet is a lot and its history, and src/access.stet says who may see and do what.
- src/state_rules.stet applies the rules for every change, and has those on people and goods. The rest are in src/lot_rules.stet and src/incident_rules.stet.
- src/journeys.stet, src/spells.stet and src/decisions.stet add entries. src/board.stet reads them for the control room, src/all_lots.stet for the list of all lots, and src/sheet.stet for one lot.
- src/incident.stet is an incident, src/incidents.stet changes one, and src/incident_sheet.stet reads them. src/shares.stet works out a lot's share. That's saved in the lot's own history, by src/incident_saves.stet when the incident changes, and by src/entries.stet when the journey does.
- src/spell_checks.stet has what a spell and an incident both have to pass, when either is reported or amended.
- src/incident_releases.stet releases an incident's lots again, and site/src/release_again.stet is its dialog. Both ask share/staying.stet which lots stay on hold.
- src/warnings.stet finds a lot's warnings, and share/warning.stet counts the uncounted minutes. A lot's screen and Release again are sent `Warnings` in full, while a card gets only their `WarningFigures`.
- src/lot_meaning.stet, src/share_meaning.stet, src/sheet_meaning.stet, src/warning_meaning.stet and src/soundness.stet define what the claims mean, apart from the code that they judge. src/signature_proofs.stet and src/privacy_proofs.stet compare two replies, and src/share_proofs.stet two histories.
- share/ is what both sides use, such as the counting in share/warm_time.stet.
- site/src/ is the page, which starts in app.stet. Its subject.stet is what Back in cold, Correct and Withdraw act on, whether that's a spell or an incident.
- Tests are in the .tests files. src/depot.tests has the depots that they begin with and the steps that they share, and src/release_again.tests has the steps for Release again.

The page uses Stet's look, data table, combobox, dialogs, menus, toasts, avatars and icons. It leaves extra/diff_view, which compares documents, since a correction is a few named values. Goods and drivers are picked from plain selects and not a combobox, since a depot has few of each. Stet has no part for charts, so the drain is drawn by hand.

## Putting it online
Stet's support for web pages is still experimental.

Run `stet release --verify --target x86_64-linux-gnu`, which proves, tests and builds the app. Copy everything in out/ to the server, and run out/main there with these settings in its environment. The page is built into that program.
- HOST=0.0.0.0 serves other machines, and PORT is 8080 by default. HOSTS lists the names that people call it by, separated by commas, such as notes.example.com or a router's nas.lan or nas.fritz.box. The server refuses any other, apart from an address or a local name such as localhost.
- STET_BEHIND_PROXY=https says that a proxy in front of it handles TLS. With no proxy, as on a local network, set it to `none`. Passwords and cookies then travel unencrypted.
- DATA is the folder that it saves in, which has to be on a disk that lasts. After the first start, set DATA_THERE=1, so that it won't start empty if that disk is missing.
- ADMIN_EMAIL and ADMIN_PASSWORD add an admin. Use an address that's yours, since its mail can reset the password. If no admin can sign in, a new address adds another.
- SMTP is the mail relay's HOST:PORT, and SMTP_LOGIN is user:password@HOST if it needs a login. MAIL_FROM is the sender's address, and SITE_URL is where a mail's links lead.

With a full copy of Stet, `stet deploy docker` then adds a Dockerfile for a hosting service, and a program called out/backup. Back up a running server with `out/backup --from FOLDER --to NEW_FOLDER`, and never with cp. This copy of Stet can't write those two, so without them, stop the server before you copy its whole DATA folder.

Older data opens with the same figures. A build from before incidents can't open what this one saves, so take a backup before you upgrade. A tab that was left open through an upgrade may ask to be reloaded.
