# Notes

## Open questions
None.

## Rules that must always hold
1. A night counts as proof only if it began after the fault's latest repair, had every one of the fault's present conditions, and is over.
2. Three such nights close the fault, and nothing else does.
3. Any recurrence since the latest repair reopens the fault, whatever that night's conditions were, and however long it had been closed.
4. Only operators write the night log. Engineers can't, and nor can the admin.
5. Nobody logs a night before it has begun. A log is never removed, and a correction keeps what it replaced.
6. Only engineers record repairs, in their own name and at the present time. A repair is never changed or removed.
7. Only operators report a fault or change its conditions or test length, so an engineer can't make a repair easier to prove. No fault is ever removed.
8. Tonight's expected conditions and hours prove nothing. Only the log does.
9. Someone who isn't signed in sees nothing, and only the admin sees email addresses.
10. A fault that has a repair, or a recurrence in the log, is never shown as withdrawn.
11. Every change to a report is in its history, with what it was and what it became. The night on which it was first seen never changes.
12. Nothing that's saved names a fault or a condition that doesn't exist, and no fault comes back before the night it was first seen.
13. A night proves a repair only if someone other than its repairer signed it off, from 05:00 on. Logs from before there were sign-offs are let off the hour, as README.md says.
14. A night is never proof if it lacked a condition that the fault had when that night began.
15. A recurrence that was ever logged never disappears from its fault's history.
16. Whoever recorded a fault's latest repair can't strike out a recurrence of it, take a condition off it or shorten its test, whatever their role is now.
17. Old logs aside, a night is proof only if the fault's conditions held together, unbroken, for its test length before the sign-off.
18. A night is never proof if it fell short of the length that the fault had when it began.
19. A withdrawal as a duplicate and its recurrence are saved together, or neither is.
20. Such a withdrawal changes nothing else in any night's log, and no third fault.
21. No condition is saved with hours that no operator gave it.
22. No new recurrence is logged against a report while it shows as a duplicate.
23. A recurrence stays in the name of whoever logged it.

| | Viewer | Operator | Engineer | Admin |
|-|-|-|-|-|
| Read the faults, the log and tonight's plan | yes | yes | yes | yes |
| Report, amend or withdraw a fault | | yes | | |
| Log a night, or set what's expected tonight | | yes | | |
| Record a repair | | | yes | |
| Comment on a fault | | yes | yes | yes |
| Add a condition | | yes | | yes |
| Rename or retire a condition, invite people and give roles | | | | yes |

## Other rules
- Nobody joins by themselves. The admin invites each person.
- Every time that the app shows is Chile's, wherever the reader is.
- A night runs from 18:00 to 07:00 in mainland Chile, all year round. It's named for the date of its evening.
- A ticked condition, logged or expected, lasts all night unless it's given spans. Those are to the minute, and are joined where they overlap or touch. A condition that isn't ticked keeps none.
- A span that isn't wholly inside the night, or doesn't end after it starts, is refused, and nothing is saved.
- A night can be logged from 18:00 on, and a recurrence in it reopens the fault at once, signed off or not. Its log can be corrected at any later time, and every fault's stage follows the correction.
- A night is signed off by whoever last saved its form, changed or not, if that was at or after 05:00 on its morning. Until then, the form says that it will need saving again. "It came back" neither signs a night off nor moves its sign-off.
- Only whole minutes before the sign-off count, and the form says so until 07:00.
- Each save from 05:00 on moves the sign-off, and so is a new version of the log, even if it changes nothing else. Earlier versions keep their hours. The night log shows who signed off each version, or that nobody did.
- A night that a fault's repairer signed off still counts for other people's repairs, and counts for theirs once another operator saves its form. A repairer who saves a night that was proof of their repair takes that proof away.
- A correction that strikes out any recurrence needs a reason, of up to 4,000 characters and not blank. One reason covers the save, and a correction that strikes out nothing keeps none.
- A fault's history shows a struck-out recurrence where it stood, with who struck it, when and why, even if it's logged again.
- A save that's refused, for want of a reason or because another operator must do it, saves nothing at all.
- A night that nobody logged counts neither way, so a fault can close across it, and a shutdown holds up no proof.
- When a night since the latest repair had a fault's present conditions and doesn't count, the fault's screen says why, however long ago it was.
- A fault's chart gives each night's longest stretch before its sign-off, or in the whole night if it has none yet. If a later sign-off would make a short night count, the screen says so, and from what time if that's still to come.
- A recurrence counts whatever the hours.
- A fault that came back waits for another repair. Quiet nights alone don't close it.
- A fault that comes back by day is logged under the coming night, from 18:00, and so counts against a repair that was made that afternoon.
- A repair that's recorded late loses the nights in between.
- The log doesn't give a recurrence's hour, so one in the same night as a repair counts against that repair. If it's already logged, the repair can't be recorded until 07:00.
- A closed or withdrawn fault takes no repairs, so more work on a closed one is a comment, and leaves it closed. Any other repair starts the count again.
- A condition's tick and hours go together. If two operators change one night's log or expected hours, each condition ends as one of them had it, and if both changed it, the later is asked whose to keep. That includes hours for a condition which the other has unticked.
- A log that's open when a condition is added to the list is stopped once at its next save, as it is after a colleague's save.
- A half-written log, report or amendment stays on the device, even through a sign-out, until it's saved, canceled or discarded.
- A log isn't saved while there are words in its search for a fault. That search also finds the faults that have a box, and picking one ticks it.
- In either search, a fault's number, typed as "F-1" or "f-1", offers that fault alone, or nothing if it can't be chosen. In a withdrawal, a fault that was first seen later is still found by its title, and the form says why it can't be chosen.
- A fault has at least one condition, and a test length of 1 to 720 whole minutes, which starts at 60 in the report's form.
- A night needs the fault's present conditions and those that it had when the night began, all together in one stretch, for the greater of the two lengths. Separate stretches don't add up.
- No two conditions have the same name, ignoring case, any kind of space and invisible characters.
- Expected conditions belong to one night, and start blank at 07:00. Ticking or unticking one is saved at once, and an untick takes whatever hours it has by then.
- The plan considers the whole night, whatever the time is. The stretch that it shows is the longest, and the earliest of equals.
- Tonight tests a repair if the expected hours give it a long enough stretch. Otherwise it's within reach if its weather alone has one, and a fault with no weather has the whole night. Otherwise the plan names the weather that's missing, or says how short it falls.
- For a repair that's within reach, the plan shows the weather's stretch, and names what to add or extend in it. It doesn't ask to extend a condition whose hours there already leave room for the test. Where either of two would do, it asks for the later in the list of conditions.
- The crew is reminded of any of the last seven nights that's over and isn't signed off, from the night on which the first fault was seen.
- Adding a condition to a fault, or lengthening its test, counts the nights since its latest repair afresh, which may undo its closing. Taking one off, or shortening the test, works only for nights that begin afterwards, so at 18:00 exactly it's too late for that night, and for that night's plan. The amendment's form explains this.
- An earlier repair is judged by its own repairer, and by the conditions and length that the fault had when the next was recorded as well as when each night began.
- A fault's history shows each amendment, and comments there can't be edited.
- A report can be withdrawn only if the fault has no repair and no recurrence. If it was withdrawn with no fault chosen and is later logged as coming back, it needs a repair again, unless that log is corrected before anyone repairs it.
- A withdrawal may name the fault that the report duplicates, which is then logged as coming back on the night when the duplicate was first seen, in that operator's name. The form says so beforehand, and names the night. If the log has that recurrence already, it gets no new version.
- The fault that's chosen can't be the report itself, one that's shown as withdrawn, one that doesn't exist, or one that was first seen on a later night. Words in the form's search that aren't a fault stop the form.
- A duplicate shows as "Withdrawn, duplicate of F-1" for as long as it's withdrawn. Both faults' histories link to the other for good, with who withdrew it, when and why, even if the recurrence is struck out.
- While a report shows as a duplicate, picking it in the log or pressing "It came back" names the fault that it duplicates, and logs that one. If that's a duplicate too, it's followed until one isn't. A report that wasn't a duplicate after all is reported afresh.
- A save that would add a duplicate's own recurrence is refused, and names the fault. If it became a duplicate after it was picked, the form offers to put that fault in its place.
- A duplicate that an older log has coming back isn't shown as withdrawn, and is logged like any other fault, until all of its recurrences are struck out. If that leaves duplicates that lead round in a circle, none of them can be logged.
- A history shows a recurrence with the name and time of the save that logged it, in old logs too. One that's struck out and logged again is a new one.
- The night's notes show with a recurrence, as the words of whoever last changed them. One that's struck out keeps the notes that it last stood with.
- While a repair awaits proof, its fault's screen gives its present conditions and length, and the first night from which those are always enough. If an earlier night since the repair had a harder test, it says so. A test that came and went between two dusks makes no difference.
- A condition is never removed. A retired one leaves the forms, except where it's already ticked or a repair is waiting for it.
- Renaming a condition leaves no record, and signed logs show the new name.
- There's no limit on how much an invited person writes.
