# Time Out of Cold

A chilled goods depot's shared register of how much warm time each lot has used, who recorded or corrected it, and what was known when it was released.

Drivers and dock staff report warm spells, or start a clock when a lot leaves the cold. When a chiller fails, one incident covers the room or the truck, and each lot gets its share of that from its journey. The control room shows each allowance draining along its journey, and nearly spent lots glow amber. A quality lead signs each release on the entries that she has read. A late report puts the lot back on hold, with what has changed marked in violet, and each signature opens onto the lot as she saw it. When an incident puts many lots back on hold, she can release them again in one go from its screen. NOTES.md has the rules, and who may do what.

## Trying it
It's written in Stet. Its tests and `stet run --watch` need Node 22.15 or later, and the scripts in test/ need Chromium and Python 3.

    ADMIN_EMAIL=you@example.com ADMIN_PASSWORD='choose a long one' stet run --watch

Open http://127.0.0.1:8081, sign in as that admin, and load the sample depot. Then sign in, with the password that you gave the sample, as ines@depot.example (quality lead), omar@depot.example (dock) or dev@depot.example (driver). SAL-2041 is a good lot to open first, and Cold room 3 is under Incidents.

For real use, start with an empty data folder and leave the sample out, since lots can't be erased. Invite a quality lead under People, who then adds the goods. Invitations and forgotten passwords go by mail, which `stet run` prints. Any admin can demote or disable another.

## What's proved, and what's tested
    stet prove --thorough
    stet test --thorough --scripts

These are proved of every mutation, and checked again at each save. The entries that the sample's lots and incident are loaded with are left out, and it's proved that only an admin can load those, into an empty register.
- A lot or an incident is never removed, and only changes by one more entry at the end of its history.
- An entry has its real author's name and role, and the server's time. An admin makes none.
- No spell, incident or leg is given a time more than a minute in the future.
- Only a spell, an incident or a leg that still stands is amended or withdrawn, and only what's running is ended.
- Only a leg or an incident changes a share. An entry has only shares that it changes, and an incident makes no entry without one.
- Only a quality lead sets an allowance, apart from the sample's, and a lot keeps the one that it began with.
- Nobody is given a name that someone else has, and nor are any goods. The exception is a new account that names itself Admin, as each that ADMIN_EMAIL adds does. The sample is left out of the proof, though its people are checked as they're saved. Which names count as the same is only tested.
- Only a quality lead releases or rejects, and the count of entries that she signs for is all that there are.
- No lot is released while it's over its allowance or still out of cold.
- A driver reports only on lots that they carried, and amends only their own spells. They never correct or withdraw one that someone else has corrected.
- A driver's incident changes only lots that they carried. They amend only incidents that they reported as a driver, and can only end one that someone else has corrected.
- Nobody makes more than 100 counted entries on a lot in 24 hours.
- Every saved lot that stands released is in the cold and within its allowance, and every signature is for all the entries before it. For the samples, and for rows that another build saved, this one is checked and not proved: the save or the start is refused if it's false.

These are proved too.
- After every mutation, every lot carries exactly its share of every incident, in whatever order they and the legs were entered. That's the minutes in which its standing legs put it there, and for a driver's incident only on legs that name them, with the incident's cause and temperature. This starts from a new register, or one that was saved before there were incidents. The sample's shares, and which places count as the same, are only tested.
- A lot gets an entry about an incident just when its share changes in its minutes, cause or temperature, and that entry leaves it not released.
- The warm time is exactly the number of minutes that at least one spell or share covers.
- A history is read rightly. Each spell is as it was last amended, belongs to whoever recorded it, and counts unless it was withdrawn. It's known who else last corrected it, if anyone did. A driver has carried a lot just when a leg that still stands names them.
- A lot counts as released just when it has a release that no change to a spell or a share, and no other decision, has followed. If a change has, but no decision, it's back on hold.
- A lead's release is accepted if the lot is fit, isn't already released, and has just the entries that she signs for.
- Release again succeeds just for a quality lead, on an incident that exists. It releases exactly the lots that are back on hold, have had their share of that incident changed since their last release, are in the cold and within their allowance, and have just the entries that she signs for. Each gets one release with her name, the time and her note, and the reply lists just those as released. No other lot changes, and no incident does.
- The limit refuses an entry only if it counts, and its own author already has 100 that do on that lot. So it never stops anyone else's entry, the ending of a spell or an incident, or a decision.
- A signature opens onto the spells, the journey, the allowance and the warm time that the server showed at those entries, and no later entry changes any of its sheet.
- A spell is marked just when it differs from how it stood at the latest decision, and the mark has the values that were signed. Every entry is listed with its author and time, a leg as it was entered, and a correction with its old values, its new ones and its reason.
- A lot's sheet has every share that counts or was signed for, beside its values at the latest decision. Each entry has the old and new values of the shares that it changed.
- Only an admin enables a person, or withdraws the invitation of one who is disabled.
- Queries and mutations can open a saved lot through only one function, and that gives a driver just the lots that they carried, whatever the case of the code. Asking for any other's sheet is refused in the same words as if it didn't exist. A lot's code, the time of its last entry and whether it's decided can be read without opening it, so hiding those is only tested.
- The page finds nothing left to read only if each entry was there when she first opened the lot after loading the page, has been marked as read, or was made on that screen. That it counts its own saves, keeps her place while she's on other screens, holds back her buttons and sends the count from when her dialog opened is only tested.

The proofs say nothing of a call that panics, of how long a reply takes, or of what a screen draws. They take Stet's store and the server's clock on trust, and can't stop someone who can edit the server's files. That only an admin gives a role, and that only a lead or an admin sets someone else's name, are checked at each save, and not proved.

Everything else is only tested.
- That other fair requests succeed, that an entry holds what was sent, that a lot gets the goods that were chosen, and the other limits on each role. src/model.tests and src/incident_model.tests compare the server with plain models.
- An incident's own history and its lists of lots, the form's list, the suggested places, which incidents a driver can open, and that a lot's entry gives the incident's own reason.
- When Release again is offered, the lots and figures in its dialog, that the page sends the counts of entries from when that opened, and which lots are named as staying on hold, and why.
- That no list, search or other reply tells a driver of another lot. The timing of live updates can tell them that someone has saved something.
- What the screens show, offer, draw and print, that no label is cut short, the order of a journey, each leg's share of the warm time, and the signed totals in a lot's history and on its card.
- That a device's wrong clock, or a change of the clocks, doesn't shorten a spell, apart from the cases under Limits.
- What happens in races, lost replies, crashes and restarts, including a kill while an incident is being saved for 300 of 3,000 lots.

## Limits
- A misspelled place is another place. An incident at "Room A" reaches "rooma", but not "Rom A". Check the form's list of lots, and put a leg right by withdrawing it and adding another.
- A lot which left without a new leg still counts as there, even if it's released or rejected. So enter a leg when a lot ships, or each later incident at its last place will put it back on hold.
- A driver who carried a lot reads its shares' causes and reasons as they were typed, even if those name another lot.
- An action on an incident looks at every lot, and a leg looks at every incident. Warming 2,850 of 3,000 lots took a tenth of a second, and a leg took 7 ms beside 3,000 incidents. The store saves at most 64 MiB at once, so it would refuse an action whose lots' histories add up to more.
- Release again shows totals, and not entries. If a lot has also had a late spell or another incident, that's in its time used now, and she signs for it too. Its cause and temperature are only on the lot's own screen.
- Release again looks at every lot too. Releasing 300 of 3,000 took 40 ms, and 2,699 took 0.2 s.
- Names and places are compared ignoring case, spaces and invisible characters. Look-alike letters from other alphabets aren't caught, such as a Cyrillic е in "Dev", and nor is a name that's typed backward and turned round by an invisible mark.
- The limit on entries is for each person, lot and day, so a history can still grow long, and a lead's decisions aren't limited at all. Each entry saves its whole lot again, and a lot with thousands takes several seconds to open.
- A reload opens each lot afresh, so nothing is then marked as unread. The server doesn't save how far a lead has read.
- Times are typed in the device's zone. If that's wrong, a spell can land on top of another and add no warm time. Nor can anything catch a plausible time from a wrong watch.
- When the clocks go back, someone who ignores the form's question about the hour that comes twice may overcount by an hour. They may also undercount by nearly an hour, if they type the end from a watch that's over a minute fast, since the second time then hasn't come.
- Unless it changes a share, withdrawing a leg after a release neither holds the lot nor is marked as a change, so a lead sees it only in the history.
- An admin can't release a lot, but could invite a second account of their own as a lead. Likewise, a lead could invite someone who is disabled under another name and address.

## Reading the code
- src/lot.stet is a lot and its history. src/state_rules.stet has the rules for every change, and src/access.stet says who may see and do what.
- src/journeys.stet, src/spells.stet and src/decisions.stet add entries. src/board.stet, src/register.stet and src/sheet.stet read them.
- src/incident.stet is an incident, src/incidents.stet changes one, and src/incident_sheet.stet reads them. src/shares.stet works out a lot's share. That's saved in the lot's own history, by src/incident_saves.stet when the incident changes, and by src/entries.stet when the journey does.
- src/incident_releases.stet releases an incident's lots again, and site/src/release_again.stet is its dialog.
- src/lot_meaning.stet, src/share_meaning.stet, src/sheet_meaning.stet and src/soundness.stet define what the claims mean, apart from the code that they judge. src/signature_proofs.stet and src/privacy_proofs.stet compare two replies, and src/share_proofs.stet two histories.
- share/ is what both sides use, such as the counting in share/warm_time.stet.
- site/src/ is the page, which starts in app.stet.

The page uses Stet's look, data table, combobox, dialogs, menus, toasts, avatars and icons. It leaves extra/diff_view, which compares documents, since a correction is a few named values. Goods and drivers are picked from plain selects and not a combobox, since a depot has few of each. Stet has no part for charts, so the drain is drawn by hand.

## Putting it online
Stet's pages are experimental, and `stet doc KNOWN.pages` lists their known bugs.

For a hosting service, run `stet release --verify --target x86_64-linux-gnu` and then `stet deploy docker`, which adds a Dockerfile and out/backup. Ship everything in out/, and give it these settings. `stet doc DEPLOY BACKUPS` has the rest.
- HOST=0.0.0.0 serves other machines, and PORT is 8080 by default. HOSTS lists the names that people call it by, separated by commas, such as notes.example.com or a router's nas.lan or nas.fritz.box. The server refuses any other, apart from an address or a local name such as localhost.
- STET_BEHIND_PROXY=https says that a proxy in front of it handles TLS. With no proxy, as on a local network, set it to `none`. Passwords and cookies then travel unencrypted.
- DATA is the folder that it saves in, which has to be on a disk that lasts. After the first start, set DATA_THERE=1, so that it won't start empty if that disk is missing. Back it up with `out/backup --from FOLDER --to NEW_FOLDER`, and never with cp.
- ADMIN_EMAIL and ADMIN_PASSWORD add an admin. Use an address that's yours, since its mail can reset the password. If no admin can sign in, a new address adds another.
- SMTP is the mail relay's HOST:PORT, and SMTP_LOGIN is user:password@HOST if it needs a login. MAIL_FROM is the sender's address, and SITE_URL is where a mail's links lead.

Older data opens with the same figures. A build from before incidents can't open what this one saves, so take a backup before you upgrade.
