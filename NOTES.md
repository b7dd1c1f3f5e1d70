# Notes
These are the rules that must always hold, and the others that neither SPEC.md nor README.md gives. README.md explains the words that they use. There's no open question about the spec.

## Rules that must always hold
1. A minute out of cold counts once, however many spells and shares cover it.
2. Nothing in a lot's or an incident's history is ever changed or erased, and nor is a lot or an incident. A mistake is put right by a new entry, which says why.
3. Each entry carries the name and role of the person who made it, and the server's time. The only exception is the sample's lots and incident, which an admin can load into an empty register, and which are marked as samples for good.
4. Only a quality lead releases or rejects a lot. An admin isn't one, and makes no entries.
5. A lot isn't released while it's over its allowance, or while it's still out of cold. No lot that stands released is either.
6. A release is tied to the entries that the lead saw. If there's been another since, it's refused.
7. Apart from the clock running, no spell or share is added, changed or withdrawn without an entry in that lot's history. That entry puts a released lot back on hold, even if it adds no warm time.
8. Every lot carries exactly its share of every incident, in whatever order incidents and legs were entered. An action reaches all of its lots or none.
9. A driver sees and changes only the lots that they carried, and can't tell that any other exists, even through an incident or a warning. Nor does a warning tell them of an incident that they couldn't otherwise see.
10. A driver ends, corrects or withdraws only the spells and incidents that they recorded. If someone else has ever corrected one, they can only end it.
11. Release again touches only lots that are back on hold, and whose share of that incident has changed since their last release. Rules 4 to 6 hold for each. It never releases a lot on which another spell or share has changed since that release, that has uncounted minutes from a driver's incident, or that has used more than its goods now allow.
12. Only a quality lead sets an allowance, apart from the samples', and a lot keeps the one that it was registered with.
13. Nobody makes more than 100 entries on a lot in 24 hours. Ending a spell or an incident, releasing and rejecting don't count, and the limit never stops them, or anyone else's entry.
14. No invitation gives two people one name.
15. Only an admin enables a person, whoever disabled them.

| | Driver | Dock staff | Quality lead | Admin |
|-|-|-|-|-|
| See a lot and its history | If they carried it | Yes | Yes | Yes |
| See a lot's warnings | | Yes | Yes | Yes |
| Record a spell | If they carried the lot | Yes | Yes | |
| End a spell | Their own | Yes | Yes | |
| Correct or withdraw a spell | Their own, until someone else corrects it | Yes | Yes | |
| See an incident | Their own | Yes | Yes | Yes |
| Report an incident | For the legs that name them | Yes | Yes | |
| End, correct or withdraw an incident | As for a spell | Yes | Yes | |
| Register a lot, and keep its journey | | Yes | Yes | |
| Release or reject a lot | | | Yes | |
| Release an incident's lots again | | | Yes | |
| Set goods and allowances | | | Yes | |
| Invite people | | | Drivers | Anyone |
| Disable people | | | Drivers and dock staff | Anyone else |
| Enable people | | | | Anyone else |
| Withdraw an invitation | | | A driver's or dock staff's, unless they're disabled | Anyone else's |
| Give roles, and load the sample depot | | | | Yes |

## Other rules that a user would notice

### People and names
- Nobody joins without an invitation. Inviting someone again sends a new link, and only an admin can change their role that way.
- An invitation is refused in a name that anyone else has, whether they're working, invited or disabled, and no mail goes. The same address can be invited again under its own name, and withdrawing an invitation frees its name.
- People or goods that an earlier build saved under one name keep it, and keep working. A lot of such goods is compared with the least that they allow.
- The sample depot is refused if someone already has the name of one of its people, or if there are any goods, lots or incidents.

### Lots and legs
- A code ignores case. Two lots can't share one, and a lot's address and its signatures' addresses open it in either case, with the code shown in capitals.
- A lot's code and goods never change. If either is wrong, a lead rejects the lot, and it's registered again under another code.
- A leg lasts until the next begins, and the last has no end. Of two with one start, the later entered wins.
- Withdrawing the leg that names a driver takes the lot from their sight, and their spells still count.
- Registering a lot counts toward its author's 100 entries. An entry stops counting when it's exactly 24 hours old by the server's clock. The refusal says that nothing was saved, and to ask a colleague.

### Spells
- Time is counted in whole minutes, as a clock shows them. A spell lasts at least a minute.
- No spell or leg can be before the year 2000. A report is never refused for being late, or for coming before the journey's first leg.
- A spell with no end is still running, and drains the allowance until someone ends it. It can't be ended while the server's clock is before its start.
- Back in cold's question names the lot or the place, the cause and the start. If that spell or incident has been ended or withdrawn meanwhile, the person is told and nothing is saved, even if a correction has since set it running again.
- A correction has to change something. A withdrawn spell is reported again if it was right after all.
- Once someone else has corrected a driver's spell, the driver's screen names the last person who did, in place of Correct and Withdraw. Putting the old values back doesn't return it to the driver. Someone else merely ending it doesn't take it from them.
- The highest temperature of a spell is there for the lead to read. It doesn't change the count.

### Incidents
- An incident follows a spell's rules on times, running, reasons and who may amend it. Its place never changes, so one at the wrong place is withdrawn and reported again.
- A share takes in any number of stays, and counts whatever the lot's standing. A lot is out of cold while it's still at a running incident's place. A share can't be ended, corrected or withdrawn on one lot.
- An action makes one entry on each lot that it changes, however many shares that is. If its author is at the limit on any of them, nothing is saved, and the refusal names that lot.
- An incident that a driver reported stays a driver's, whoever corrects it and whatever role they're given later. Everyone but drivers is shown which lots were there on other legs, even one that it covers in part.
- Someone who reported an incident as staff can't amend it once they've become a driver. They can still read it, with only their own lots.
- A driver sees every share on a lot that they carried, with its incident's place and reporter.
- The form lists the lots that an incident would warm. If there are none it warns, and still saves.
- The forms for incidents and legs suggest the places of the standing legs and incidents that the person can see.
- Incidents are listed by when they were reported, newest first. An incident lists the lots that have a share of it now, so a withdrawn one has none.

### Decisions
- A lot that has used exactly its allowance isn't over it, and can be released. A lead may release a lot that she has corrected.
- A lead rejects a lot that can't ship, with a reason. It stays rejected, whatever is reported later, unless a lead releases it. She can take back a release by rejecting the lot.
- An entry that she hasn't read on a lot's screen stays unread through visits to other screens. Once one of hers has come from another tab or device, she has to mark all of hers as read.
- Any entry that comes while her signing dialog is open, even her own, gets that signature refused.

### Warnings
- A lot's warnings are on its card, its screen and its signing dialogs. A warning makes no entry, and a lead can still release the lot on its own screen.
- A lot has a warning for its uncounted minutes. Each is counted once, and they grow while the incident runs. Its screen links to each incident that has any.
- A lot has a warning, with both figures, while its goods allow less than it does.

### Release again
- A lead has the button on any incident, even a running or a withdrawn one, while some lot is back on hold with a changed share of it. A share has changed if any entry since the release changed it, even a leg, and even if it has since gone or been put back.
- The dialog lists those lots as they stood when it opened, in order of code, with their goods, the time used at the last release, the time used now and the time left. The figures take in all of a lot's spells and shares. A row also gives each leg that was added or withdrawn since that release, and by whom, and any warning about the allowance of a lot that will be released.
- A lot that rule 5 or 11 holds back is listed as staying on hold, with why, and she can't confirm if they all stay. A leg holds a lot only if it changes another incident's share.
- A lot that's listed as staying does, even if its warning goes while the dialog is open. So does one that has only since come to belong on the list. The rest are released in one save.
- The screen then says how many were released, and names those that stayed on hold, with why. It also names any listed lot that was released or rejected in the meantime, which is left alone. That lasts until she leaves the screen or opens the dialog again.

### Screens and clocks
- A released or rejected lot leaves the control room 48 hours after its last entry. It's always under All lots.
- A lot is nearly spent, and glows amber, once a quarter or less of its allowance is left.
- A card always names where the lot is now, and never cuts a figure or a place short. It has up to three labels, so on a longer journey it sums all but the last two legs. The lot's own screen gives each leg in full, as a list if they don't fit under the chart.
- Within two minutes of losing the server, every signed-in screen says that it's out of date, and since which minute. The sign stays in view, can't be dismissed, and goes once the screen has caught up. A hidden tab finds out when it's shown.
- The page goes by the server's clock, and shows times in the device's zone. A form suggests the time only once the server has confirmed it, and otherwise leaves it blank.
- When the clocks go back, a spell's or a leg's time that came twice is shown with which it was. A spell's typed time is taken as whichever makes the spell longer, unless the person picks the other on the form. Its end isn't taken as the second until that has come.
- When the clocks go forward, a spell's time that they skipped is refused.
