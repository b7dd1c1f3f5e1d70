# Reviews

## 2027-01-08, at b7b3227

**I found no bug.** The gaps below could hurt a user, so they're for the owner to decide.

### What I tried
I read the server and the page, and ran the built program by HTTP and in Chromium.
- **Callers:** a stranger, each wrong role, a demoted lead and a disabled account. Release again with forged counts and codes, four times at once, and repeated. Six kills before, during or after releasing 3,000 lots each left all released or none, and the repeat added no second release.
- **Input:** years from 0 to 9999, extreme entry and page numbers, invisible places and reasons, half-typed dates, odd temperatures, markup in a note, and both changes of the clocks.
- **The page:** an entry behind each signing dialog, one that came while the page was loading, and a spell that was ended during its correction. Also half-filled forms across lots, a 50-second outage, a lot with no legs left, and a clock left running on two screens.
- **Size:** the control room drew 3,000 lots in 1.4 s, and 2,700 were released again from the page in 0.2 s. All 300 rows of a dialog could be reached at phone, tablet and desktop widths.

### For the owner to decide, worst first
I saw each of these. Every lot is allowed 60 minutes, apart from those in 3.

1. **Release again signs for entries that the lead is never shown.** A lot is released with a driver's spell of 50 minutes. An incident adds 20, which takes it over, and the driver then cuts the spell to 35. The dialog says only "50 min, 55 min, 5 min left, Will be released". A late spell at 31 °C that fell inside an incident's minutes changed no figure at all. Both lots were released, and their signatures are headed "What Ines Duarte saw", with those entries. The ticket asks for just these figures, but SPEC.md ties a release to "the entries she saw". Should a lot with other changes be flagged, or stay on hold?
2. **A chiller failure can miss a lot, which can then ship with no sign on its card or its screen.**
   - Dev reports 100 minutes for Truck 9, and the lot's leg there has the form's default, "No driver". Only the incident's own screen names it as not covered. Should the control room?
   - The leg says "Room-M", and 190 minutes are reported for "Room M". Another lot is spelled that way, so the form gives no warning. Should places come from a list?
   - A leg names Sam, who was invited at a mistyped address. That invitation is withdrawn, and Sam is invited again. The leg still says "Sam", but he can't open the lot, and his 100-minute incident doesn't reach it. Should withdrawing warn of such legs?
3. **A place can fill up, so that no incident can be reported there.** With 3,000 lots still at Room A, each incident was followed by Release again. The 70th was refused with "a change can write at most 67108864 bytes (max_change_bytes)…", and so was the next, which left a newly arrived lot without its share. In other runs the same refusal stopped Release again, and stopped Back in cold on a running incident. A depot gets there by not entering a leg when lots ship, which also puts shipped lots back on hold. Should a lot be able to leave for good?
4. **A leg that's typed in the hour that comes twice can lose an hour of warm time.** In London, Room C is warm from 00:50 on 25 October 2026, and a lot leaves at the second 01:30, after 100 minutes. The form takes a typed 01:30 as the first without asking, so the lot had used 40 and was released. The form's own suggested time is read rightly. Should it ask, as a spell's form does?
5. **A device in the wrong zone can hide a spell.** A driver's 40 minutes, typed on a device that was an hour ahead, landed on an earlier spell and added nothing. The form names no zone. Should the depot have one of its own?
6. **An admin can release a lot,** by inviting a second address of their own as a lead. A lead could also invite the disabled Tom Okafor as "Tom O", and a second "Dev Patel" with a Cyrillic е.
7. **One driver can bury the control room.** 2,000 running incidents at a place with no lots took under a second to send, and each put a banner above the lots. The next leg there that named her gave its lot 2,000 shares. Should incidents have a daily limit too?
8. **Two changes can get past a lead.** A reload clears "1 entry came in after you opened this lot" and enables Release. Withdrawing a released lot's only leg leaves it released.

## 2027-01-08, a second review, at 0bf1743

**I found no bug.** I looked where the first review didn't, and its eight gaps are still open.

### What I tried
I read the server and the page, and ran the built program by HTTP and in Chromium.
- **Figures on the page:** 900 random steps, with tied, late and withdrawn legs, beside a minute-by-minute model of my own. It agreed with all 626 cards that I read, 52 Release again dialogs and a driver's list of lots.
- **The page:** double clicks and taps, two people correcting one spell, a withdrawal during a correction, and goods or drivers that changed behind a form. Also ten tabs, a session that ended on the control room, a frozen server, a printed signature, clock changes in three more zones, and Report for the whole place in the hour that comes twice.
- **Accounts and mail:** old links, a disabled invitation, addresses that were taken, and ADMIN_EMAIL set to a member's or a disabled admin's. Refused and slow mail held up no other, and a queued invitation outlasted a kill.
- **Stored data:** an upgrade from the build before incidents and back, a second server through a link, a folder replaced while in use, and damaged files. A journal that was cut short was refused after a clean stop. After a kill it opened without its last entries, and the log said that it had dropped an incomplete line.
- **Size:** with 36,000 lots, a search, an incident and Release again each took about 0.1 s, and a restart 1.1 s. With up to 3,000 codes of 24 characters and a lost reply, Release again still showed the right outcome.

### For the owner to decide, worst first
I saw each of these. Every lot is allowed 60 minutes, apart from the one in 3.

1. **Back in cold can end the wrong incident, and nothing says which it ended.** Two rooms have running incidents. Omar aims at the first one's button in the control room, and Lena ends that incident half a second before he presses. The second banner moves under his pointer, so he ends that one, and its lot can then be released while the room is still warm. On a phone, a second tap half a second after his own first does the same. A quicker double click is ignored. Should it ask first, or name what it ended?
2. **Report for the whole place makes a copy, which later corrections don't reach.** Dev reports 10 minutes for Truck 6, Omar reports it for the whole place, and a lot on a leg with no driver is released. Dev then corrects his to 90 minutes. His own lot is 30 minutes over, while the other lot on that truck stays released with 10 used. Should the copy follow, or be flagged?
3. **A mistyped allowance stays with a lot, and leaves no trace under Goods.** Ines sets Hake to 600 minutes, a lot is registered, and she puts it back to 60. The lot keeps 600, as rule 10 says, and was released with 190 used. Nothing on its screen says that Hake now has 60, and Goods shows only the last value and who set it. Should goods have a history, and such a lot a warning?
4. **A lot that's entered late can seem to have left a warm room.** Omar registers it on a truck, leaving the suggested time, which is now. He then adds Room P from an hour ago, where it really is. The truck becomes its last leg with no warning, so a running incident at Room P gave it a closed share, and it was released. Should the form warn when a new leg isn't the last?
5. **A control room that has lost the server can look live.** The page says that it's out of date, but once that notice was dismissed, it didn't come back in a further 90 seconds with no server. Should a wall screen keep a sign until it has caught up?
6. **Invitations can go wrong without a sign.**
   - One that the mail relay refuses for good is still listed as Invited. Only the server's log says so.
   - An admin who invites a lead again, to send a new link, makes them a driver unless they choose the role again.
   - A lead can invite Sam's address again as "Bo", and then another address as "Sam". A leg that named the first still reads "Sam".
   - By calling the server directly, a lead can invite a dock worker again who hasn't yet accepted, and rename them. NOTES.md's table has her inviting only drivers, though she may withdraw that invitation.
