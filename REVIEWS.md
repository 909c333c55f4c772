# Reviews

The ticket "The log must say what the operator meant" has since settled these:
- At bb34255: bug 1, and questions 1 and 3.
- At e457c60: both bugs, and questions 1 and 3.

Bugs 2 and 3 at bb34255 are still open. For the other questions, the owner keeps today's answers.

## January 8, 2027, second review, at bb34255
I looked where the review below didn't, and found three small bugs. None changes a fault's stage or count. That review's two bugs are still open, and matter more.

### Bugs, worst first
**1. After a test is made easier, a fault's screen says that nights count which don't.**
- Input: F-1 needs Deep cold and High wind for 120 minutes, and is repaired on March 1 by day. Nights 1 to 3 are signed off with Deep cold 22:00–23:00. On March 5 at 12:00, Olga shortens the test to 30 minutes and takes High wind off.
- Right answer: those nights don't count, and the screen says that the easier test counts from March 5. NOTES.md has it say "from which night its conditions count, and for how many minutes", and such a change works only forwards.
- What it did: it says **"Nights with Deep cold for at least 30 minutes count from Mar 1, 2027"**, beside 0 of 3 nights, with three such nights in the log. The count is right, and the chart gives the true reason.

**2. On a phone, a condition's long name hides all of a fault's chart.**
- Input: a repaired fault needs "WIDE-FIELD MOSAIC CAMERA, NARROW-BAND", which is 37 of the 40 characters allowed. Some nights are logged. Open the fault on a screen that's 360 pixels wide.
- Right answer: its nights can be seen, or scrolled to.
- What it did: Chromium shows the rows' names and no night, however far the chart is scrolled. At 390 pixels, less than one night shows. A name of 39 characters in lower case leaves room for about two.

**3. In the first release's data, a night that has only had "It came back" opens as signed off.**
- Input: with the server built at 09bb028, Olga reports a fault that was first seen on January 5, and presses "It came back" for January 6, which nobody has logged. Start the present server on that store on January 8.
- Right answer: README.md says of data from before sign-offs that such a night "isn't signed off". It would then be among the reminders.
- What it did: the night is signed off by Olga, with none of the conditions, and the crew isn't reminded of it. The same night from d0b1ab0 or later opens rightly. This matters only if such a store exists.

### For the owner to decide
I saw each of these. An owner could have wanted them, but they could hurt someone.
1. **Typing a waiting fault's number into the log's search picks another fault.** F-1 has two nights of proof, and F-10 needs a repair. Olga types "F-1" under "Any other known fault", presses Enter and saves. F-10 is logged as coming back, and **F-1 closes on the night that it failed.** The form does show F-10, and F-1 has its own box above. Searching for F-1's title says "No matches". Should the search offer the waiting faults too?
2. **The form gives no warning on the night when the clocks go back.** On April 3, 20 minutes of Deep cold from the second 23:50 can only be typed as 23:50–00:10. That counts as 80 minutes, and closed a fault that needs 60. Only README.md mentions this.
3. **Two operators who each shorten one span can leave a longer one.** Olga changes 22:00–02:00 to 22:00–22:40, while Omar saves 22:30–23:10. "Keep mine" keeps both, and their 70 minutes close a fault that needs 60. Her form does show both. Whoever mends bug 1 of the review below should try this too.
4. **A fault's chart and its list of nights give no year.** After three years, "Mon, Jan 29", "Mon, Jan 27" and "Fri, Feb 7" share a line. The chart opens at its oldest night, and a closed fault had over 60 lines of short nights above its history.
5. **A fourth night of proof denies that it's one.** The chart calls it proof, and links to a screen that says "No fault's latest repair is credited with this night". NOTES.md doesn't say that only the first three are listed.
6. **The admin isn't told that an invitation's mail was refused.** The person stays "Invited", and only the server's log says why.

### What I tried
- **Older data:** stores of 60 faults and 40 nights from 09bb028, d0b1ab0, d3da009 and 4aa2e76 kept every stage and count. None had a condition taken off, or a night that its repairer wrote. A log that was open during the upgrade could still be saved, and a half-written one came back in each release that kept them.
- **A damaged store:** each file missing, empty, cut short or with a bit changed, after a stop and after a kill. It opened whole or refused to start, but for a killed server's journal with a bad end, where it kept what came before and said so in its log. Also a second server on one folder, and a folder reached by a link.
- **Mail, through a local relay with no TLS or login:** odd addresses, a refusal, a delay and a hang among good mails, and a kill with a mail unsent. Old and disabled links, and an ADMIN_EMAIL that's already a member's.
- **Chromium:** five languages and time zones, real keys in the time, date and search fields, odd test lengths, double clicks, Back, and the list's search and pages. Two people on one browser, and a session or role that ends while a form is open.
- **Ten years of nights with hours, and 2,000 repairs spread over them:** the slowest call took 0.23 s.

To backdate the repairs in the large and the older stores, I wrote them with patched copies of the server, and read them with unpatched ones. I didn't try a clock that steps back, a restore from a backup, or any other browser.

## January 8, 2027, at e457c60
I found two bugs, both in the night log's form when two operators change one night. I found none in the count of nights, or in what the server does with a duplicate.

### Bugs, worst first
Both begin like this. F-1 needs Deep cold for 60 minutes, and has two nights of proof. Olga and Omar are operators. The night of March 3 is signed off with Deep cold 22:00–22:30, which is too short. On March 4 at 07:00, Olga opens that night's form.

**1. Two operators' corrections can add up to "All night", which neither gave, and close a fault.**
- Input: Olga ticks High wind. Omar unticks Deep cold and saves. Olga presses "Save the log", and is told "This changed while you were editing" under the ticks. She presses "Keep mine", and saves.
- Right answer: Deep cold keeps the 22:00–22:30 that her form had, or she's asked about its hours. F-1 still awaits proof. One operator said 30 minutes and the other said none, and NOTES.md's rule 17 asks for 60.
- What it did: it saved Deep cold for all night, signed off by Olga, and **F-1 closed with 3 nights.** Her form had changed to "All night" by itself, and no message mentioned the hours. I saw this in Chromium too.
- Her form needn't be open meanwhile. It's the same if she closes the tab after ticking High wind, and comes back to her half-written log after Omar's save.
- It also happens with no question asked. Let the night have Deep cold 22:00–22:30 and 01:00–01:20. Olga removes the first span, and Omar removes the second and saves. Her first save is stopped with "this has changed since you opened it", her second saves "All night", and F-1 closes. Tonight's expected hours do the same.

**2. A log can be stopped by a field that isn't on the screen.**
- Input: Olga presses "Add a span to Deep cold", leaves it blank, and types some notes. Omar unticks Deep cold and saves. Olga presses "Save the log".
- Right answer: the log can be saved, or the form shows the span that stops it. NOTES.md says that a condition that isn't ticked keeps no spans.
- What it did: every save says "Spans from: This is required" and "Spans to: This is required", though the form shows no span and names no condition. A reload doesn't help. She has to give up what she typed, or guess that ticking Deep cold and unticking it clears this.

### For the owner to decide
I saw each of these. They follow NOTES.md or the ticket, but could hurt someone.
1. **A sighting that's logged against a withdrawn duplicate doesn't reach its fault.** F-3 is withdrawn as a duplicate of F-1, which is then repaired and closed. On a later cold night, the log's search offers "F-3 Shutter jams" with no sign that it's a duplicate. Picking it makes F-3 need a repair, while F-1 stays closed and gains that night as proof. That's the harm that the ticket describes. Should the form point to F-1?
2. **A report that has been given a duplicate can no longer be withdrawn.** F-2 and F-3 are both really F-1. Once F-3 is withdrawn as a duplicate of F-2, F-2 has come back, so it can't be withdrawn as a duplicate of F-1 unless that recurrence is struck out. F-1 stays closed meanwhile.
3. **A history can put the wrong name on a recurrence, or on a note.** In the ticket's case 3, Omar's recurrence passes into Olga's name when she fills in that night. Olga's recurrence of F-1 passes into Omar's name when he presses "It came back" on F-2. In case 1, Olga's note "Clear" is shown under Omar's name in F-1's history.
4. **Any later save vouches for the rest of the night.** A log with Deep cold 05:00–07:00 is signed off at 05:01, and is no proof. Two weeks later another operator saves it unchanged, and the fault closes.
5. **Adding a condition to a reopened fault erases its earlier closing from the history,** if that's done before the next repair. Done after it, the closing stays.

### What I tried
- **The withdrawal's form:** words that aren't picked, a cleared or changed choice, a double click and a lost reply. A chosen fault that's renamed or withdrawn meanwhile, and a report that's repaired meanwhile. A phone with the longest title, and 1,500 faults in Chromium.
- **The log's and report's forms:** a colleague's save or withdrawal during an edit, half-written forms that are reopened after one or on another night, a reload after a lost reply, and a save while offline.
- **The built server:** a stranger and each role, odd names, titles and numbers, dates in the years 0 and 9999, 20 withdrawals at once into one night, and a restart. With 2,000 faults and 3,600 nights, the slowest call that I timed took 0.1 s.
- **The calendar:** dusk, 05:00 and dawn on 6,000 nights from 2026, and every minute of 2027's two changes of clocks. Only the repeated hour that README.md names can't be typed.

I didn't try a damaged store, real mail or older releases' data.
