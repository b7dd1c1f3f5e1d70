# Reviews

## 2027-01-08, at b7b3227

**I found no bug.** The gaps below could hurt a user, so they're for the owner to decide.

### What I tried
I read the server and the page, and ran the built program by HTTP and in Chromium.
- **Callers:** a stranger, each wrong role, a demoted lead and a disabled account. Release again with forged counts and codes, four times at once, and repeated. Six kills before, during or after releasing 3,000 lots each left all released or none, and the repeat added no second release.
- **Input:** years from 0 to 9999, extreme entry and page numbers, invisible places and reasons, half-typed dates, odd temperatures, markup in a note, and both changes of the clocks.
- **The page:** an entry behind each signing dialog, one that came while the page was loading, and a spell that was ended during its correction. Also half-filled forms across lots, a 50-second outage, a lot with no legs left, and a clock left running on two screens.
- **Size:** the control room drew 3,000 lots in 1.4 s, and 2,700 were released again from the page in 0.2 s. All 300 rows of a dialog could be reached at phone, tablet and desktop widths.

### For the owner to decide, worst first
I saw each of these. Every lot is allowed 60 minutes, apart from those in 3.

1. **Release again signs for entries that the lead is never shown.** A lot is released with a driver's spell of 50 minutes. An incident adds 20, which takes it over, and the driver then cuts the spell to 35. The dialog says only "50 min, 55 min, 5 min left, Will be released". A late spell at 31 °C that fell inside an incident's minutes changed no figure at all. Both lots were released, and their signatures are headed "What Ines Duarte saw", with those entries. The ticket asks for just these figures, but SPEC.md ties a release to "the entries she saw". Should a lot with other changes be flagged, or stay on hold?
2. **A chiller failure can miss a lot, which can then ship with no sign on its card or its screen.**
   - Dev reports 100 minutes for Truck 9, and the lot's leg there has the form's default, "No driver". Only the incident's own screen names it as not covered. Should the control room?
   - The leg says "Room-M", and 190 minutes are reported for "Room M". Another lot is spelled that way, so the form gives no warning. Should places come from a list?
   - A leg names Sam, who was invited at a mistyped address. That invitation is withdrawn, and Sam is invited again. The leg still says "Sam", but he can't open the lot, and his 100-minute incident doesn't reach it. Should withdrawing warn of such legs?
3. **A place can fill up, so that no incident can be reported there.** With 3,000 lots still at Room A, each incident was followed by Release again. The 70th was refused with "a change can write at most 67108864 bytes (max_change_bytes)…", and so was the next, which left a newly arrived lot without its share. In other runs the same refusal stopped Release again, and stopped Back in cold on a running incident. A depot gets there by not entering a leg when lots ship, which also puts shipped lots back on hold. Should a lot be able to leave for good?
4. **A leg that's typed in the hour that comes twice can lose an hour of warm time.** In London, Room C is warm from 00:50 on 25 October 2026, and a lot leaves at the second 01:30, after 100 minutes. The form takes a typed 01:30 as the first without asking, so the lot had used 40 and was released. The form's own suggested time is read rightly. Should it ask, as a spell's form does?
5. **A device in the wrong zone can hide a spell.** A driver's 40 minutes, typed on a device that was an hour ahead, landed on an earlier spell and added nothing. The form names no zone. Should the depot have one of its own?
6. **An admin can release a lot,** by inviting a second address of their own as a lead. A lead could also invite the disabled Tom Okafor as "Tom O", and a second "Dev Patel" with a Cyrillic е.
7. **One driver can bury the control room.** 2,000 running incidents at a place with no lots took under a second to send, and each put a banner above the lots. The next leg there that named her gave its lot 2,000 shares. Should incidents have a daily limit too?
8. **Two changes can get past a lead.** A reload clears "1 entry came in after you opened this lot" and enables Release. Withdrawing a released lot's only leg leaves it released.
