# Notes

## Rules that must always hold
1. A night is proof of a repair only if all of this is true. README.md says what older logs are let off.
   - It began after the fault's latest repair, and is over.
   - It had the fault's present conditions, and those that the fault had when the night began.
   - They all held together, in one unbroken stretch of whole minutes before the sign-off, for the greater of the test lengths now and then.
   - Someone other than the repairer signed it off, from 05:00 on.
2. Three such nights close the fault, and nothing else does. What's expected tonight proves nothing.
3. Any recurrence since the latest repair reopens the fault at once, however long it had been closed, and whatever that night's conditions, hours or sign-off. Quiet nights then don't close it until there's another repair.
4. Only operators write the night log, report a fault or change its conditions or test length. Only engineers record a repair, in their own name and at the present time.
5. Whoever recorded a fault's latest repair can't strike out a recurrence of it, take a condition off it or shorten its test, whatever their role is now.
6. Nobody logs a night before it has begun, and no condition is saved with hours that no operator gave it.
7. No fault, repair or log is ever removed. A repair never changes, and nor does the night on which a fault was first seen. A correction keeps the log that it replaced, and every change to a report is in its history, with what it was and what it became.
8. A recurrence that was ever logged stays in its fault's history, in the name of whoever logged it.
9. A fault that has a repair, or a recurrence in the log, is never shown as withdrawn.
10. A withdrawal as a duplicate is saved together with its recurrence, or neither is. It changes nothing else in any night's log, and no third fault. No new recurrence is logged against a report while it shows as a duplicate.
11. Nothing that's saved names a fault or a condition that doesn't exist, and no fault comes back before the night it was first seen.
12. Someone who isn't signed in sees nothing, and only the admin sees email addresses.

## Other rules

### Who may do what
| | Viewer | Operator | Engineer | Admin |
|-|-|-|-|-|
| Read the faults, the log and tonight's plan | yes | yes | yes | yes |
| Report, amend or withdraw a fault | | yes | | |
| Log a night, or set what's expected tonight | | yes | | |
| Record a repair | | | yes | |
| Comment on a fault | | yes | yes | yes |
| Add a condition | | yes | | yes |
| Rename or retire a condition, invite people and give roles | | | | yes |

### Nights and hours
- A night runs from 18:00 to 07:00 in mainland Chile, all year round, and is named for the date of its evening. Every time that the app shows is Chile's, and lengths are real minutes when the clocks change.
- A ticked condition, logged or expected, lasts all night unless it's given spans. Those are to the minute, and are joined where they overlap or touch. A condition that isn't ticked keeps none.
- A span is refused if it isn't wholly inside the night, doesn't end after it starts, or begins or ends at a time that the clocks skip.
- A log can be corrected at any later time, and every fault's stage follows the correction. A save that's refused saves nothing at all.
- A night that nobody logged counts neither way, so a fault can close across it.
- A night's screen credits it to a repair only if it's one of the first three to prove that repair, and the repair is its fault's latest and hasn't failed.

### Sign-offs
- A night is signed off by whoever last saved its form, if that was at or after 05:00 on its morning. Each such save is a new version, even if it changes nothing else, and the night log shows who signed off each version. "It came back" neither signs a night off nor moves its sign-off.
- Until 05:00 the form says that it will need saving again, and until 07:00 that only the minutes before the sign-off count.
- A night that a repairer signed off still counts for other people's repairs, and counts for theirs once another operator saves its form. A repairer who saves a night that was proof of their repair takes that proof away.

### Repairs and recurrences
- Each repair starts the count again, from when it's recorded and not from when the work was done. A closed or withdrawn fault takes no repairs, so more work on a closed one is a comment.
- The log doesn't give a recurrence's hour, so one in the same night as a repair counts against that repair. If it's already logged, the repair can't be recorded until 07:00.
- A fault that comes back by day is logged under the coming night, from 18:00, and so counts against a repair that was made that afternoon.
- A correction that strikes out any recurrence needs a reason, of up to 4,000 characters and not blank. One reason covers the save, and a correction that strikes out nothing keeps none.

### Reports and conditions
- A fault has at least one condition, and a test length of 1 to 720 whole minutes, which starts at 60 in the report's form.
- By rule 1, a harder test counts the nights since the latest repair afresh, which may undo a closing. An easier one works only for nights that begin afterwards, so at 18:00 exactly it's too late for that night and its plan. The amendment's form explains this.
- No two conditions have the same name, ignoring case, any kind of space and invisible characters.
- A condition is never removed. A retired one leaves the forms, except where it's already ticked or a repair is waiting for it.

### Withdrawals and duplicates
- A report can be withdrawn only if it has no repair and no recurrence. If it was withdrawn with no fault chosen and is later logged as coming back, it needs a repair again, unless that's struck out before anyone repairs it.
- A withdrawal may name the fault that the report duplicates. That can't be the report itself, a fault that's shown as withdrawn, or one that was first seen on a later night.
- That fault is then logged as coming back on the night when the duplicate was first seen, in the operator's name, as the form says beforehand. A log that has the recurrence already gets no new version.
- While it's withdrawn, the report shows as "Withdrawn, duplicate of F-1". Both histories link to the other for good, with who withdrew it, when and why, even if the recurrence is struck out.
- Picking a duplicate in the log, or pressing "It came back" on it, names its fault and logs that one, following any chain of duplicates to its end. If older logs have left a circle of them, none can be logged. A report that wasn't a duplicate after all is reported afresh.
- A save that would add a duplicate's own recurrence is refused, and names its fault. If it became a duplicate after it was picked, the form offers to put that fault in its place.

### Forms
- A condition's tick and hours go together. If two operators change one night's log or expected hours, each condition ends as one of them had it. If both changed it, even by an untick, the later is asked whose to keep.
- A log that's open when a condition is added to the list is stopped once at its next save, as it is after a colleague's save.
- A half-written log, report or amendment stays on the device, even through a sign-out, until it's saved, canceled or discarded.
- The log and the withdrawal each have a search for a fault, and words that are left in it stop the form. A number, typed as "F-1" or "f-1", offers that fault alone, or nothing if it can't be chosen.
- The log's search also finds the faults that have a box, and picking one ticks it. The withdrawal's finds a fault that was first seen later by its title, and the form says why it can't be chosen.

### A fault's screen
- While a repair awaits proof, the screen gives the fault's present conditions and length, and the first night from which those are always enough. If an earlier night since the repair had a harder test, it says so. A test that came and went between two dusks makes no difference.
- The chart gives each night's longest stretch before its sign-off, or in the whole night if it has none yet.
- When a night since the latest repair had the fault's present conditions and doesn't count, the screen says why, however long ago it was. If a later sign-off would make it count, the screen says so, and from what time if that's still to come.
- The history judges an earlier repair by its own repairer, and by the conditions and length that the fault had when the next was recorded as well as when each night began. Its comments can't be edited.
- A recurrence has the name and time of the save that logged it, and shows the night's notes as the words of whoever last changed them. One that's struck out stays where it stood, with the notes that it last had, and with who struck it, when and why. If it's logged again, that's a new one.

### Tonight's plan
- Expected conditions belong to one night, and start blank at 07:00. Ticking or unticking one is saved at once, and an untick takes whatever hours it has by then.
- The plan considers the whole night, whatever the time is. The stretch that it shows is the longest, and the earliest of equals.
- Tonight tests a repair if the expected hours give it a long enough stretch. Otherwise it's within reach if its weather alone has one, and a fault with no weather has the whole night. Otherwise the plan names the weather that's missing, or says how short it falls.
- For a repair that's within reach, the plan shows the weather's stretch, and names what to add or extend in it. It doesn't ask to extend a condition whose hours there already leave room for the test. Where either of two would do, it asks for the later in the list of conditions.
- The crew is reminded of any of the last seven nights that's over and isn't signed off, from the night on which the first fault was seen.
