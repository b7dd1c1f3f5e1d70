# Time Out of Cold

A chilled goods depot's shared register of how much warm time each lot has used, who recorded or corrected it, and what was known when it was released.

Drivers and dock staff report warm spells, or start a clock when a lot leaves the cold. When a chiller fails, one incident covers the room or the truck, and each lot gets its share of that from its journey. The control room shows each allowance draining along its journey, and nearly spent lots glow amber. A quality lead signs each release on the entries that she has read. A late report puts the lot back on hold, with what has changed marked in violet, and each signature opens onto the lot as she saw it. When an incident puts many lots back on hold, she can release them again in one go from its screen, apart from any that need a closer look. A lot has a warning if a driver's incident has missed it, or if its goods now allow less than it does, and a screen that has lost the server says so. NOTES.md has the rules, and who may do what.

## Trying it
It's written in Stet. Its tests and `stet run --watch` need Node 22.15 or later, and the scripts in test/ need Chromium and Python 3.

    ADMIN_EMAIL=you@example.com ADMIN_PASSWORD='choose a long one' stet run --watch

Open http://127.0.0.1:8081, sign in as that admin, and load the sample depot. Then sign in, with the password that you gave the sample, as ines@depot.example (quality lead), omar@depot.example (dock) or dev@depot.example (driver). SAL-2041 is a good lot to open first, and Cold room 3 is under Incidents.

For real use, start with an empty data folder and leave the sample out, since lots can't be erased. Invite a quality lead under People, who then adds the goods. Invitations and forgotten passwords go by mail, which `stet run` prints. Any admin can demote or disable another.

## What's proved, and what's tested
    stet prove --thorough
    stet test --thorough --scripts

An *entry* is one line of a lot's or an incident's history. A *leg* is one step of a lot's journey, and a *share* is the part of an incident that the lot was there for. Each rule below is proved, apart from any part that says otherwise.

**History**
- A lot or an incident is never removed, and only changes by a new entry at the end of its history.
- An entry has its real author's name and role, and the server's time. An admin makes none.
- No spell, incident or leg is given a time more than a minute in the future.
- No spell, incident or leg is changed once it's withdrawn, and only what's running can be ended.
- A lot's history lists every entry with its author and time, and each leg as it was entered. A correction has its old values, its new ones and its reason, and a changed share has its old and new values.
- Nobody makes more than 100 entries on a lot in 24 hours. Ending a spell or an incident, releasing and rejecting don't count, and that limit never stops them, or anyone else's entry.

**Warm time**
- A lot's warm time is the number of minutes that at least one of its spells or shares covers. A spell counts as it was last corrected or ended, unless it was withdrawn.
- Every lot carries exactly its share of every incident, in whatever order the incidents and legs were entered. That's the minutes in which its journey puts it at that place, with the incident's cause and temperature. A driver's incident covers only the legs that name them.
- Only a leg or an incident changes a share. The lot gets an entry about it just when the share's minutes, cause or temperature change.
- Only a quality lead sets an allowance, and a lot keeps the one that it began with.
- The page ends a spell or an incident only after a yes to a question. That the question names the one that's ended, and that nothing is saved if it was ended and restarted meanwhile, is only tested.

**Releases**
- Only a quality lead releases or rejects a lot.
- No lot is released, or stays released, while it's over its allowance or still out of cold.
- A release is refused if the lot has had an entry since the ones that she signs for, or is already released. Otherwise a lead can release any lot that's in the cold and within its allowance. That a new entry stops a rejection too is only tested.
- A release stands until there's another decision, or a spell or a share is added or changed. Such a change puts the lot back on hold.
- A spell is marked as changed just when it differs from how it stood at the last decision, and comes with the values that were signed. Every share that counts or was signed for comes with its signed values too.
- A signature opens onto the lot's spells, journey, allowance and warm time as they stood when it was signed. No later entry changes that.
- On a lot's screen, an entry counts as read only if it was there when she first opened the lot after loading the page, she has marked it as read, or she made it on that screen. That the screen keeps track of those, and holds back her buttons until she has read them all, is only tested.
- Release again never releases a lot on which another spell or share has changed since its last release, even if that was put back.
- Nor does it release one that has uncounted minutes, or that has used more than any goods of its name now allow. A minute is *uncounted* if the lot spent it at the place of a driver's standing incident, and none of its spells or shares covers it. A lot that's still at such an incident while it runs stays on hold too.
- Only a quality lead can use it. Apart from those, it releases exactly the lots that are back on hold, have had their share of that incident changed since their last release, are in the cold and within their allowance, have had no entry since the ones that she signs for, and weren't sent as staying on hold.
- Each of those lots gets one release, with her name, the time and her note, and she's told of just those as released. No other lot changes, and no incident does.

**People**
- A driver can open just the lots that they carried, which are those with a leg that names them and hasn't been withdrawn. Any other is refused in the same words as if it didn't exist. That no list, search or other reply gives one away is only tested.
- A driver is sent no warning when they open a lot. That their cards have none is only tested.
- A driver's spells and incidents change only lots that they carried.
- A driver ends, corrects or withdraws only their own spells, and the incidents that they reported as a driver. Once someone else has corrected one, they can only end it.
- Nobody is given a name that someone else has, and nor are any goods. The exception is that every admin whom ADMIN_EMAIL adds is called Admin.
- Only an admin enables a person, or withdraws the invitation of one who is disabled.
- Only a lead or an admin sets someone else's name.
- That only an admin gives a role is checked at each save, and not proved.

**What the proofs leave out**
- They start from what's saved. That a report or a correction is saved at all, with the values that were typed, is only tested. So is that a lot gets the goods that were chosen.
- They end at what the server sends, apart from the rule on what she has read. What a screen draws is only tested, including the time left and the amber glow. So is that the page signs for just the entries that there were when her dialog opened.
- Which names, and which places, count as the same is only tested.
- Any save can still fail, as one does that's too large (see Limits). The proofs also say nothing of a call that panics, or of how long a reply takes.
- The sample's goods, names and past entries are invented, so they're left out, and its shares are only tested. It's proved that only an admin can load it, into an empty register.
- For the sample, and for data that another build saved, it's checked and not proved that released lots are fit to ship and that no signature skips an entry. The save or the start is refused if not. The proof about shares starts from a new register, or one from before there were incidents.
- They trust Stet's store and the server's clock, and can't stop someone who can edit the server's files.

**Everything else is only tested**
- That other fair requests succeed, and the other limits on each role. src/model.tests and src/incident_model.tests compare the server with plain models.
- Which lots the control room lists, the figures under All lots, the warm time on each leg, and the signed totals in a lot's history and on its card.
- An incident's own history and its lists of lots, the form's list, the suggested places, which incidents a driver can open, and that a lot's entry gives the incident's own reason.
- When Release again is offered, the lots, figures and legs in its dialog, and which lots are named as staying on hold, and why.
- The warnings on a lot's card, its screen and its signing dialogs, and their figures.
- The sign on a screen that has lost the server. src/out_of_date.tests tries every screen offline, and the control room in eight kinds of outage.
- That a device's wrong clock, or a change of the clocks, doesn't shorten a spell or a share, apart from the cases under Limits.
- What happens in races, lost replies, crashes and restarts, including a kill while an incident is being saved for 300 of 3,000 lots.

## Limits
- A misspelled place is another place. An incident at "Room A" reaches "rooma", but not "Rom A" or "Room-A", and such a lot has no warning. Check the form's list of lots, and put a leg right by withdrawing it and adding another.
- A lot which left without a new leg still counts as there, even if it's released or rejected. So enter a leg when a lot ships, or each later incident at its last place will put it back on hold.
- Nothing warns when a new leg isn't the last. If a lot is registered on a truck at the suggested time, and its real room is then added from an hour ago, it seems to have left that room, and a running incident there stops counting.
- A leg names a person, and not a name. If a driver's invitation is withdrawn and they're invited afresh, their old legs still read the same, but they can't open those lots. Their incidents then give those lots a warning, and no share.
- Report for the whole place makes a copy, which doesn't follow later corrections to the driver's incident. Any minutes that this leaves out are a warning, and aren't counted.
- A lot's goods are those of the same name. So renaming goods takes the warning from their lots, and Release again then goes by each lot's own allowance. Other goods that are given the old name become those lots' goods.
- Goods have no history, and show only their last values and who set them.
- A warning holds no lot. One that's already released stays so, and if it has left the control room, the warning is only on its own screen.
- Incidents have no daily limit, so one driver can bury the control room under thousands of running ones, and a leg that then names them there gets a share of each.
- A driver who carried a lot reads its shares' causes and reasons as they were typed, even if those name another lot. The timing of live updates can also tell a driver that someone has saved something.
- An action on an incident looks at every lot, and a leg looks at every incident. Warming 2,850 of 3,000 lots took a tenth of a second, and a leg took 7 ms beside 3,000 incidents. The store saves at most 64 MiB at once, so it refuses an action whose lots' histories add up to more, even ending an incident or Release again. With 3,000 lots left at one place, and released again after each incident, the 70th incident there was refused, which leaves even a newly arrived lot without its share.
- Release again looks at every lot too. Releasing 300 of 3,000 took 40 ms, and 2,699 took 0.2 s.
- Warnings compare each lot with every driver's incident. The server answered for a control room of 3,000 lots in under 0.1 s with 300 of those elsewhere, and in 0.4 s when they all missed each of 2,700 lots.
- Names and places are compared ignoring case, spaces and invisible characters. Look-alike letters from other alphabets aren't caught, such as a Cyrillic е in "Dev", and nor is a name that's typed backward and turned round by an invisible mark.
- The limit on entries is for each person, lot and day, so a history can still grow long, and a lead's decisions aren't limited at all. Each entry saves its whole lot again, and a lot with thousands takes several seconds to open.
- A reload opens each lot afresh, so nothing is then marked as unread. The server doesn't save how far a lead has read.
- Times are typed in the device's zone. If that's wrong, a spell can land on top of another and add no warm time. Nor can anything catch a plausible time from a wrong watch.
- When the clocks go back, someone who ignores the form's question about the hour that comes twice may overcount by an hour. They may also undercount by nearly an hour, if they type the end from a watch that's over a minute fast, since the second time then hasn't come.
- A leg's form doesn't ask about the hour that comes twice, and takes a typed time as the first. So a lot that left a warm place in the second can lose an hour of its share.
- Unless it changes a share, withdrawing a leg after a release neither holds the lot nor is marked as a change, even if it was the only leg. A lead sees it only in the history, and in any later Release again.
- An admin can't release a lot, but could invite a second account of their own as a lead. Likewise, a lead could invite someone who is disabled under another name and address.
- An invitation that the mail relay refuses for good is still listed as Invited, and only the server's log says so.
- An admin who invites someone again, to send a new link, makes them a driver unless they choose the role again.
- Inviting an address again can rename its person, and another can then take the old name, which their legs still show. By calling the server directly, a lead can do that to dock staff who haven't yet accepted, as well as to drivers.

## Reading the code
- src/lot.stet is a lot and its history. src/state_rules.stet has the rules for every change, with its parts src/lot_rules.stet and src/incident_rules.stet. src/access.stet says who may see and do what.
- src/journeys.stet, src/spells.stet and src/decisions.stet add entries. src/board.stet, src/all_lots.stet and src/sheet.stet read them.
- src/incident.stet is an incident, src/incidents.stet changes one, and src/incident_sheet.stet reads them. src/shares.stet works out a lot's share. That's saved in the lot's own history, by src/incident_saves.stet when the incident changes, and by src/entries.stet when the journey does.
- src/spell_checks.stet has what a spell and an incident both have to pass, when either is reported or amended.
- src/incident_releases.stet releases an incident's lots again, and site/src/release_again.stet is its dialog. Both ask share/staying.stet which lots stay on hold.
- src/warnings.stet finds a lot's warnings, and share/warning.stet counts the uncounted minutes.
- src/lot_meaning.stet, src/share_meaning.stet, src/sheet_meaning.stet, src/warning_meaning.stet and src/soundness.stet define what the claims mean, apart from the code that they judge. src/signature_proofs.stet and src/privacy_proofs.stet compare two replies, and src/share_proofs.stet two histories.
- share/ is what both sides use, such as the counting in share/warm_time.stet.
- site/src/ is the page, which starts in app.stet.

The page uses Stet's look, data table, combobox, dialogs, menus, toasts, avatars and icons. It leaves extra/diff_view, which compares documents, since a correction is a few named values. Goods and drivers are picked from plain selects and not a combobox, since a depot has few of each. Stet has no part for charts, so the drain is drawn by hand.

## Putting it online
Stet's pages are experimental, and `stet doc KNOWN.pages` lists their known bugs.

For a hosting service, run `stet release --verify --target x86_64-linux-gnu` and then `stet deploy docker`, which adds a Dockerfile and out/backup. Ship everything in out/, and give it these settings. `stet doc DEPLOY BACKUPS` has the rest.
- HOST=0.0.0.0 serves other machines, and PORT is 8080 by default. HOSTS lists the names that people call it by, separated by commas, such as notes.example.com or a router's nas.lan or nas.fritz.box. The server refuses any other, apart from an address or a local name such as localhost.
- STET_BEHIND_PROXY=https says that a proxy in front of it handles TLS. With no proxy, as on a local network, set it to `none`. Passwords and cookies then travel unencrypted.
- DATA is the folder that it saves in, which has to be on a disk that lasts. After the first start, set DATA_THERE=1, so that it won't start empty if that disk is missing. Back it up with `out/backup --from FOLDER --to NEW_FOLDER`, and never with cp.
- ADMIN_EMAIL and ADMIN_PASSWORD add an admin. Use an address that's yours, since its mail can reset the password. If no admin can sign in, a new address adds another.
- SMTP is the mail relay's HOST:PORT, and SMTP_LOGIN is user:password@HOST if it needs a login. MAIL_FROM is the sender's address, and SITE_URL is where a mail's links lead.

Older data opens with the same figures. A build from before incidents can't open what this one saves, so take a backup before you upgrade.
