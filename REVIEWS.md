# Reviews

## January 8, 2027, at e457c60
I found two bugs, both in the night log's form when two operators change one night. I found none in the count of nights, or in what the server does with a duplicate.

### Bugs, worst first
Both begin like this. F-1 needs Deep cold for 60 minutes, and has two nights of proof. Olga and Omar are operators. The night of March 3 is signed off with Deep cold 22:00–22:30, which is too short. On March 4 at 07:00, Olga opens that night's form.

**1. Two operators' corrections can add up to "All night", which neither gave, and close a fault.**
- Input: Olga ticks High wind. Omar unticks Deep cold and saves. Olga presses "Save the log", and is told "This changed while you were editing" under the ticks. She presses "Keep mine", and saves.
- Right answer: Deep cold keeps the 22:00–22:30 that her form had, or she's asked about its hours. F-1 still awaits proof. One operator said 30 minutes and the other said none, and NOTES.md's rule 17 asks for 60.
- What it did: it saved Deep cold for all night, signed off by Olga, and **F-1 closed with 3 nights.** Her form had changed to "All night" by itself, and no message mentioned the hours. I saw this in Chromium too.
- Her form needn't be open meanwhile. It's the same if she closes the tab after ticking High wind, and comes back to her half-written log after Omar's save.
- It also happens with no question asked. Let the night have Deep cold 22:00–22:30 and 01:00–01:20. Olga removes the first span, and Omar removes the second and saves. Her first save is stopped with "this has changed since you opened it", her second saves "All night", and F-1 closes. Tonight's expected hours do the same.

**2. A log can be stopped by a field that isn't on the screen.**
- Input: Olga presses "Add a span to Deep cold", leaves it blank, and types some notes. Omar unticks Deep cold and saves. Olga presses "Save the log".
- Right answer: the log can be saved, or the form shows the span that stops it. NOTES.md says that a condition that isn't ticked keeps no spans.
- What it did: every save says "Spans from: This is required" and "Spans to: This is required", though the form shows no span and names no condition. A reload doesn't help. She has to give up what she typed, or guess that ticking Deep cold and unticking it clears this.

### For the owner to decide
I saw each of these. They follow NOTES.md or the ticket, but could hurt someone.
1. **A sighting that's logged against a withdrawn duplicate doesn't reach its fault.** F-3 is withdrawn as a duplicate of F-1, which is then repaired and closed. On a later cold night, the log's search offers "F-3 Shutter jams" with no sign that it's a duplicate. Picking it makes F-3 need a repair, while F-1 stays closed and gains that night as proof. That's the harm that the ticket describes. Should the form point to F-1?
2. **A report that has been given a duplicate can no longer be withdrawn.** F-2 and F-3 are both really F-1. Once F-3 is withdrawn as a duplicate of F-2, F-2 has come back, so it can't be withdrawn as a duplicate of F-1 unless that recurrence is struck out. F-1 stays closed meanwhile.
3. **A history can put the wrong name on a recurrence, or on a note.** In the ticket's case 3, Omar's recurrence passes into Olga's name when she fills in that night. Olga's recurrence of F-1 passes into Omar's name when he presses "It came back" on F-2. In case 1, Olga's note "Clear" is shown under Omar's name in F-1's history.
4. **Any later save vouches for the rest of the night.** A log with Deep cold 05:00–07:00 is signed off at 05:01, and is no proof. Two weeks later another operator saves it unchanged, and the fault closes.
5. **Adding a condition to a reopened fault erases its earlier closing from the history,** if that's done before the next repair. Done after it, the closing stays.

### What I tried
- **The withdrawal's form:** words that aren't picked, a cleared or changed choice, a double click and a lost reply. A chosen fault that's renamed or withdrawn meanwhile, and a report that's repaired meanwhile. A phone with the longest title, and 1,500 faults in Chromium.
- **The log's and report's forms:** a colleague's save or withdrawal during an edit, half-written forms that are reopened after one or on another night, a reload after a lost reply, and a save while offline.
- **The built server:** a stranger and each role, odd names, titles and numbers, dates in the years 0 and 9999, 20 withdrawals at once into one night, and a restart. With 2,000 faults and 3,600 nights, the slowest call that I timed took 0.1 s.
- **The calendar:** dusk, 05:00 and dawn on 6,000 nights from 2026, and every minute of 2027's two changes of clocks. Only the repeated hour that README.md names can't be typed.

I didn't try a damaged store, real mail or older releases' data.
