# Notes

## Open questions
The brief leaves these open. Each has the answer that the app gives today, and the alternative. The first five can leave a fault closed on weak evidence, so they need the owner's answer before a release.
- **Can someone prove their own repair?** Yes, if the admin makes them an operator afterwards. They can then write or correct any night, even one from when they were an engineer. Their logs could instead count for every repair but their own.
- **Can one operator close a fault by taking a condition off it?** Yes, at once, on nights that lacked that condition. The amendment is in its history. The count could instead start again.
- **Can a recurrence be struck out?** Yes, by any operator at any time. The night's earlier versions keep it, but the fault's history shows nothing. It could instead need a reason, and stay in the history.
- **Does a log that's written at dusk count at dawn?** Yes, though nobody has spoken for the rest of the night, and nobody is reminded to. It could instead need confirming after 07:00.
- **Does a night that nobody logged hold up a proof?** No, though the fault may have come back in it. The app asks for its log for a week. Closing could instead wait for every night since the repair.
- **Can quiet nights close a fault that came back, with no new repair?** No. A recurrence shows that the repair failed, so the fault waits for another. The brief could also mean that three more nights close it.
- **Can an engineer backdate a repair?** No, since they could then pick quiet nights that are already in the log. A repair that's recorded late loses the nights in between.
- **Can more work on a closed fault be recorded?** Only as a comment, so the fault stays closed though that work is untested. It could instead start the count again.
- **When is a night?** From 18:00 to 07:00 in mainland Chile, all year round. It's named for the date of its evening.
- **What of a fault that comes back by day?** It's logged under the coming night, from 18:00, and so counts against a repair that was made that afternoon. A recurrence could instead have an hour.
- **Should renaming a condition leave a record?** It leaves none, and signed logs show the new name. So the admin can change how a log reads.

## Rules that must always hold
1. A night counts as proof only if it began after the fault's latest repair, had every one of the fault's conditions, and is over.
2. Three such nights close the fault, and nothing else does.
3. Any recurrence since the latest repair reopens the fault, whatever that night's conditions were, and however long it had been closed.
4. Only operators write the night log. Engineers can't, and nor can the admin.
5. Nobody logs a night before it has begun. A log is never removed, and a correction keeps what it replaced.
6. Only engineers record repairs, in their own name and at the present time. A repair is never changed or removed.
7. Only operators report a fault or change its conditions, so an engineer can't make a repair easier to prove. No fault is ever removed.
8. Tonight's expected conditions prove nothing. Only the log does.
9. Someone who isn't signed in sees nothing, and only the admin sees email addresses.
10. A fault that has a repair, or a recurrence in the log, is never shown as withdrawn.
11. Every change to a report is in its history, with what it was and what it became. The night on which it was first seen never changes.
12. Nothing that's saved names a fault or a condition that doesn't exist, and no fault comes back before the night it was first seen.

| | Viewer | Operator | Engineer | Admin |
|-|-|-|-|-|
| Read the faults, the log and tonight's plan | yes | yes | yes | yes |
| Report, amend or withdraw a fault | | yes | | |
| Log a night, or set what's expected tonight | | yes | | |
| Record a repair | | | yes | |
| Comment on a fault | | yes | yes | yes |
| Add a condition | | yes | | yes |
| Rename or retire a condition, invite people and give roles | | | | yes |

## Other rules
- Nobody joins by themselves. The admin invites each person.
- Every time that the app shows is Chile's, wherever the reader is.
- A night can be logged from 18:00 on, and a recurrence in it reopens the fault at once. Its log can be corrected at any later time, and every fault's stage follows the correction.
- The log doesn't give a recurrence's hour, so one in the same night as a repair counts against that repair. If it's already logged, the repair can't be recorded until 07:00.
- A closed or withdrawn fault takes no repairs. Any other repair starts the count again.
- A half-written log, report or amendment stays on the device, even through a sign-out, until it's saved, canceled or discarded.
- A log isn't saved while there are words in its search for a fault.
- A fault has at least one condition.
- No two conditions have the same name, ignoring case, any kind of space and invisible characters.
- Expected conditions belong to one night, and start blank at 07:00.
- The crew is reminded of any of the last seven nights that has no log, from the night on which the first fault was seen. "It came back" records only the recurrence, so its night is asked for until someone saves the night's form.
- Changing a fault's conditions counts the nights since its latest repair afresh, which may close it or undo its closing. Earlier repairs keep the conditions that they had. Its history shows each change, and comments there can't be edited.
- A report can be withdrawn only if the fault has no repair and no recurrence. If it's later logged as coming back, it needs a repair again, unless that log is corrected before anyone repairs it.
- A condition is never removed. A retired one leaves the forms, except where it's already ticked or a repair is waiting for it.
