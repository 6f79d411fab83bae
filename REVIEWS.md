# Reviews

## 7 January 2027, at 44b0b85
**Tried on the built server:** odd and malformed reports, shelters, ids and queries; the poles and the date line; a tick by a stranger, by a controller and by 16 callers at once; repeated idempotency keys; ticks and history cursors across a `kill -9`; 10,000 shelters on one spot; and 10,000 that had been silent for 3 months to 3 years. There the list took 1 to 11 s, and reports were still answered within half a second.

**Tried on the simulated street:** ticks that meet silence, moves and half-done mends; several failed sensors at once; and a lamp over a whole summer.

A, B and C below are the shelters of TICKET.md's cases, in January unless another month is given.

### Bug
1. **A power or circuit job that's mended and ticked off comes back for three days, because of silence from before the tick.**
   - Input: B is silent from 20:00 to 07:00 on the nights of the 4th, 5th and 6th, so it's `power`, `intermittent`. On the 7th it reports at 21:00, and then the crew switches it off to mend it. They switch it on and tick the entry off at 21:25, and get 204. B reports at 21:32, and every ten minutes or less from then on.
   - Right answer: the job stays off the list. Rule 13, which the ticket says must hold, lets it back "only if its fault shows again afterwards". B reported seven minutes after the tick, which is a normal gap, and was never silent again. The ticket does let a new record make a run intermittent again, but this record isn't of a new failure.
   - What it did: at 21:30 the list had `power`, `silent`, with 4 failures. From 21:32 it had `power`, `intermittent`, with 4 failures and 35.33 hours, and that stayed until 21:32 on the 10th. That's the second van which the ticket is meant to save.
   - The built server does the same after dark, for one shelter or a whole circuit: set `SILENT_AFTER=6s`, leave three gaps of 7 s, tick 5.5 s into a fourth, and report 1 s later.

### For the owner to decide
Each of these follows NOTES.md, and could hurt.

1. **A half-cleaned sensor that's ticked off can stop a small street's sensors from being judged, with nothing on the list.** A gets 30% of its usual light and is listed as dirty. It's cleaned to 55% and ticked off on the 16th. That's too good to be listed again and too poor to be trusted, and `sensor_is_faulty` is false. B reads 0 lux from the 20th. The list was still empty on 1 December. With A fully cleaned, B is listed on the 21st. Should the crew be shown a sensor that's still not trusted some days after its tick?
2. **A mended lamp on a daytime route stays listed all summer, and can't be ticked off.** With buses from 07:30 to 18:30, a lamp that failed on 1 March was mended on the 29th. It isn't told to be on at night again until autumn, so it stayed on the list, with 19.39 hours, until 7 October. The first open question in NOTES.md speaks only of a wait until that evening.
3. **Correcting a dead shelter's circuit can drop its run.** A is silent from noon on the 4th, apart from one report at noon on the 11th. At noon on the 15th it has 2 failures and 110.00 hours. The office moves it and B to another circuit, and it has 1 failure and 40.00. NOTES.md says that a moved shelter takes its runs with it, but also that its new repair continues one only within 72 hours of the last record.
4. **The office can bring back a circuit's ticked run.** The circuit is intermittent, and A has its own power repair from 07:30 on the 7th. The crew ticks off the circuit at 09:05, and the office moves B and C to another. Nothing new has gone silent, but the list has `circuit`, `silent`, for A alone, with 4 failures and the run's 90.00 hours.
5. **Two sensors of three that fail together are never listed.** With A and B both dead, the list was still empty after a month. With both stuck at 30,000 lux under a dull sky, it had only the healthy C, as `dirty`.

## 7 January 2027, second review, at 81e3999
This looked where the first didn't. The code is the same, so that review's bug is still open.

**Tried on the built server, with nothing wrong:** upgrading data from four earlier releases with power and circuit repairs open, and going back, which is refused; a journal that's cut short or missing, which is refused too; data reached through a link; two servers on one folder; and a day of switching times for 300 drawn timetables in ten zones, by the minute, against a separate almanac.

**Tried on the real server with the tests' simulated clock:** a clock that's fast or slow, and is then put right.

**Tried on the simulated street:** faults that come and go, light at night, and short faults in a sensor's neighbors.

### Bug
1. **After a fast clock is put right, dead shelters and circuits go unlisted for as long as the clock was ahead, even after a restart.**
   - Input: `shelter_at(0)`, `(1)` and `(2)` of src/samples.tests are on one circuit, and report at 09:00 on 1 March 2027. The server's clock jumps 365 days ahead, all three report, and it's put right a few seconds later. They report normally until 09:30, and then the circuit loses power for good.
   - Right answer: one `circuit` repair from 10:00, as there is without the jump. SPEC.md and rule 2 call for it, and every report since the clock was put right had the right time. NOTES.md restarts the count of silence only at a report or a restart, and it allows for a clock that's set back.
   - What it did: `GET /repairs` was empty after 31 minutes, that night, a week later, and 30 days after a restart. The repair was there only on 29 February 2028. With a jump of one day, the list was still empty at 21:00 on the night of the cut. The store logs that the clock was set back, but nothing says that silence is no longer watched.
   - One dead shelter is missed in the same way. With the other two reporting every ten minutes, it had no `power` repair after 12 hours, nor an hour after a restart.
   - It also happens if the server starts with its clock 30 days fast, and that's put right while it runs. A circuit that then went silent was unlisted a week later, and 31 minutes after a restart.

### For the owner to decide
Each of these follows NOTES.md or README.md, and could hurt. A, B and C are as in the first review.

1. **A lamp that keeps cutting out is never listed, unless it's wrong for ten minutes running.** For 30 nights, A drew 0 mA at two of every three reports, five minutes apart. The list and the history stayed empty. So they did with every other report wrong, ten minutes apart. Should many wrong currents in one night open a repair?
2. **A clock that jumps ahead leaves an outage that never happened, for good.** The jump in the bug above left a circuit record of 6,900.24 hours, and the circuit's next real repair was ranked with those hours too. README.md names the worse case: I started a server with 120 shelters on a circuit in January 2000, let them report, and put the clock right. The next report ran out of CPU time, and so got no switching times. Should time that the clock skipped count as darkness?
3. **Two short faults next door can make dirt be learned as shade.** Four shelters have learned their shades. One neighbor of the first gives no reading from 12:30 to 14:30 on 10 March, and another does on the 12th. From the 13th the first gets 30% of its light. It was still unlisted on 1 June, with its usual light learned as 43%. Without those two gaps it's listed as `dirty` on the 14th. Should a neighbor that's briefly unreadable be forgotten?
4. **A sensor that fails every night is never on the crew's morning list.** A gave no reading from 15:00 to 07:00 for a month, so it never saw a dusk. The history gained a record each day, but the list was empty at 09:00, since sensors have no runs.
5. **A good sensor under a street light is listed as `stuck`, and keeps coming back.** A follows the daylight, but never reads under 80 lux. It was listed on the second day. After a tick and `relearn-shade`, it was back two days later, and stayed. The office has no way to say that a shelter is lit at night.
6. **A wider failure can send a job down the list.** A has a `power` repair whose run has 110.00 hours. B and C then go silent too, and the list has only the circuit's repair, with 10.00 hours. Should a circuit's entry count the runs of the repairs that it hides?
