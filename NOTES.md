# Notes

## Open questions about the spec
Each says what the app does today.

- **Should Release again release a lot that's still at a driver's running incident, if no minute has gone uncounted yet?** That's so in the minute when the incident for the whole place is ended and the driver's isn't. The lot stays on hold, since its next minute would be uncounted, and she can still sign on its own screen.

## Rules that must always hold
1. A minute out of cold counts once, however many spells cover it.
2. Nothing in a lot's or an incident's history is ever changed or erased, and nor is a lot or an incident. A mistake is put right by a new entry, which says why.
3. Each entry carries the name and role of the person who made it, and the server's time. The only exception is the sample's lots and incident, which an admin can load into an empty register, and which are marked as samples for good.
4. Only a quality lead releases or rejects a lot. An admin isn't one, and makes no entries.
5. A lot isn't released while it's over its allowance, or while it's still out of cold. No lot that stands released is either.
6. A release is tied to the entries that the lead saw. If there's been another since, it's refused.
7. A spell that's reported, corrected or withdrawn after a release puts the lot back on hold, even if it adds no warm time.
8. A driver sees only the lots that they carried, and can't tell that any other exists.
9. A driver records spells only on those lots, and ends, corrects or withdraws only the spells and incidents that they recorded.
10. Only a quality lead sets an allowance, apart from the samples', and a lot keeps the one that it was registered with.
11. A driver never corrects or withdraws a spell or an incident that someone else has corrected, whenever that was.
12. No invitation gives two people one name.
13. Nobody makes more than 100 counted entries on a lot in 24 hours. That limit never stops anyone else's entry, the ending of a spell or an incident, or a decision.
14. Only an admin enables a person, whoever disabled them.
15. Every lot carries exactly its share of every incident, in whatever order incidents and legs were entered. An action reaches all of its lots or none.
16. Apart from the clock running, no share changes without an entry in that lot's history, or leaves it released.
17. An incident never lets a driver change, or learn of, a lot that they didn't carry.
18. Release again touches only lots that are back on hold, and whose share of that incident has changed since their last release. Rules 4 to 6 hold for each of them.
19. Release again never releases a lot on which another spell or share has changed since its last release.
20. Release again never releases a lot with uncounted minutes from a driver's incident, or one that has used more than its goods now allow.
21. No warning tells a driver of a lot or an incident that they couldn't see before.

| | Driver | Dock staff | Quality lead | Admin |
|-|-|-|-|-|
| See a lot and its history | If they carried it | Yes | Yes | Yes |
| Record a spell | If they carried the lot | Yes | Yes | |
| End a spell | Their own | Yes | Yes | |
| Correct or withdraw a spell | Their own, until someone else corrects it | Yes | Yes | |
| See an incident | Their own | Yes | Yes | Yes |
| Report an incident | For the legs that name them | Yes | Yes | |
| End, correct or withdraw an incident | As for a spell | Yes | Yes | |
| Register a lot, and keep its journey | | Yes | Yes | |
| Release or reject a lot | | | Yes | |
| Release an incident's lots again | | | Yes | |
| Set goods and allowances | | | Yes | |
| Invite people | | | Drivers | Anyone |
| Disable people | | | Drivers and dock staff | Anyone else |
| Enable people | | | | Anyone else |
| Withdraw an invitation | | | A driver's or dock staff's, unless they're disabled | Anyone else's |
| Give roles, and load the sample depot | | | | Yes |

## Other rules that a user would notice
- Nobody joins without an invitation. Inviting someone again sends a new link, and only an admin can change their role that way.
- A lead can't withdraw the invitation of someone who is disabled, since she could then invite them afresh.
- The sample depot is refused if someone already has the name of one of its people, or if there are any goods, lots or incidents.
- An invitation is refused in a name that anyone else has, whether they're working, invited or disabled, and no mail goes. The same address can be invited again under its own name, and withdrawing an invitation frees its name.
- Names, of people, goods and places, are compared ignoring case, spaces and invisible characters. Twins that were saved before that keep their names and keep working, and every admin that ADMIN_EMAIL adds is called Admin.
- Time is counted in whole minutes, as a clock shows them. A spell lasts at least a minute.
- A spell with no end is still running, and drains the allowance until someone ends it. It can't be ended while the server's clock is before its start.
- Back in cold asks first, naming the lot or the place, the cause and the start, and ends just that spell or incident. If it has been ended or withdrawn meanwhile, the person is told and nothing is saved, even if a correction has since set it running again.
- No spell or leg can be more than a minute in the future, or before the year 2000. A report is never refused for being late, or for coming before the journey's first leg.
- Once someone else has corrected a driver's spell, the driver's screen names the last person who did, in place of Correct and Withdraw. Putting the old values back doesn't return it to the driver. Someone else merely ending it doesn't take it from them.
- A withdrawn spell can't be amended, so it's reported again if it was right after all. A correction has to change something.
- Every entry counts toward its author's 100, even registering the lot, apart from ending a running spell or incident with Back in cold, releasing and rejecting. It stops counting when it's exactly 24 hours old by the server's clock. The refusal says that nothing was saved, and to ask a colleague. Longer histories that were saved before the limit still open.
- Dock staff and leads may correct anyone's spell, with their name and a reason. A lead may release a lot that she has corrected.
- A lot that has used exactly its allowance isn't over it, and can be released.
- A lead rejects a lot that can't ship, with a reason. It stays rejected, whatever is reported later, unless a lead releases it. She can take back a release by rejecting the lot.
- Adding or withdrawing a leg after a release doesn't put the lot back on hold, unless it changes a share. Otherwise it's in the history, but isn't marked as a change.
- A lot's code and goods never change. If either is wrong, a lead rejects the lot, and it's registered again under another code.
- If an entry comes after a lead has opened a lot, she has to mark it as read before she can sign on its screen, unless she made it there. That lasts through visits to other screens. A reload counts as reading, and opens each lot afresh. Once one of hers has come from another tab or device, she has to mark all of hers.
- Any entry that comes while her signing dialog is open, even her own, gets that signature refused.
- A released or rejected lot leaves the control room 48 hours after its last entry. It's always under All lots.
- A lot is nearly spent, and glows amber, once a quarter or less of its allowance is left.
- A card always names where the lot is now, and never cuts a figure or a place short. It has up to three labels, so on a longer journey it sums all but the last two legs. The lot's own screen gives each leg in full, as a list if they don't fit under the chart.
- A driver has carried a lot if a leg of its journey names them. Withdrawing that leg takes the lot from their sight, and their spells still count.
- The highest temperature of a spell is there for the lead to read. It doesn't change the count.
- A code ignores case. Two lots can't share one, and a lot's address and its signatures' addresses open it in either case, with the code shown in capitals.
- Two kinds of goods can't share a name.
- The page goes by the server's clock, and not the device's. A form suggests the time only once the server has confirmed it, and otherwise leaves it blank.
- Within two minutes of losing the server, every signed-in screen says that it's out of date, and since which minute. The sign stays in view, can't be dismissed, and goes once the screen has caught up. A hidden tab finds out when it's shown.
- Times are shown and typed in the time zone of the reader's device.
- When the clocks go back, a spell's or a leg's time that came twice is shown with which it was. A spell's typed time is taken as whichever makes the spell longer, unless the person picks the other on the form. Its end isn't taken as the second until that has come, and a leg's typed time is taken as the first.
- When the clocks go forward, a spell's time that they skipped is refused.

### Incidents
- An incident is a warm spell for a place. It follows a spell's rules on times, running, reasons and who may amend it. Its place never changes, so one at the wrong place is withdrawn and reported again.
- A lot's share is the incident's minutes during which its standing legs put it at that place, over any number of stays. A leg lasts until the next begins, and the last has no end. Of two with one start, the later entered wins.
- A share counts like any spell, whatever the lot's standing. A lot is out of cold while it's still at a running incident's place. A share can't be ended, corrected or withdrawn on one lot.
- A share changes when its minutes, cause or temperature do. That puts a released lot back on hold, is marked, and stops a signature that hasn't seen it. A lot whose share is the same gets no entry from the incident.
- An action makes one entry on each lot that it changes, however many shares that is. If its author is at the limit on any of them, nothing is saved, and the refusal names that lot.
- An incident that a driver reported covers only the legs that name them, whoever corrects it and whatever role they're given later. Everyone but drivers is shown which lots were there on other legs, even one that it covers in part.
- Someone who reported an incident as staff can't amend it once they've become a driver. They can still read it, with only their own lots.
- Nothing limits incidents that warm no lot, since the limit of 100 is for each lot.
- A driver sees every share on a lot that they carried, with its incident's place and reporter, but can open only their own incidents.
- The form lists the lots that an incident would warm. If there are none it warns, and still saves.
- The forms for incidents and legs suggest the places of the standing legs and incidents that the person can see.
- Incidents are listed by when they were reported, newest first. An incident lists the lots that have a share of it now, so a withdrawn one has none.

### Warnings
- Everyone but drivers sees a lot's warnings on its card, its screen and its signing dialogs. A warning makes no entry, and changes no count, standing or signature, nor which lots the control room lists. A lead can still release the lot on its own screen.
- A lot has a warning for the minutes that it spent at the place of a driver's standing incident, and that none of its spells or shares counts. Each such minute is counted once, and they grow while the incident runs. Its screen links to each incident that has any.
- A lot has a warning, with both figures, while its goods allow less than it does. If twins that were saved long ago share its goods' name, the least that they allow is taken.

### Release again
- A lead has the button on any incident, even a running or a withdrawn one, while there's a lot that rule 18 describes. A share has changed if any entry since the release changed it, even a leg, and even if it has since gone or been put back.
- The dialog lists those lots as they stood when it opened, in order of code, with their goods, the time used at the last release, the time used now and the time left. The figures take in all of a lot's spells and shares. A row also gives each leg that was added or withdrawn since that release, and by whom.
- A lot that's over its allowance or still out of cold is listed as staying on hold, with why. She can't confirm if they all stay.
- So is a lot on which another spell or share has changed, whoever did it, and even if that has since been withdrawn or put back. It has to be signed on its own screen. A leg holds a lot only if it changes another incident's share.
- So is a lot with uncounted minutes, or that has used more than its goods now allow. A lot that's listed as staying does, even if its warning goes while the dialog is open.
- The row of a lot that will be released shows any warning about its allowance. Confirming gives each such lot an ordinary release with her one note, all in one save. A lot that stays on hold gets no entry, and nor does the incident.
- A lot also stays on hold if it has had any entry since the dialog opened, or has only since come to belong on the list. The rest are still released.
- The screen then says how many were released, and names those that stayed on hold, with why. It also names any listed lot that was released or rejected in the meantime, which is left alone. That lasts until she leaves the screen or opens the dialog again.
