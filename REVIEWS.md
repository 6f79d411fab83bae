# Reviews

## 7 January 2027, at 44b0b85
**Tried on the built server:** odd and malformed reports, shelters, ids and queries; the poles and the date line; a tick by a stranger, by a controller and by 16 callers at once; repeated idempotency keys; ticks and history cursors across a `kill -9`; 10,000 shelters on one spot; and 10,000 that had been silent for 3 months to 3 years. There the list took 1 to 11 s, and reports were still answered within half a second.

**Tried on the simulated street:** ticks that meet silence, moves and half-done mends; several failed sensors at once; and a lamp over a whole summer.

A, B and C below are the shelters of TICKET.md's cases, in January unless another month is given.

### Bug
1. **A power or circuit job that's mended and ticked off comes back for three days, because of silence from before the tick.**
   - Input: B is silent from 20:00 to 07:00 on the nights of the 4th, 5th and 6th, so it's `power`, `intermittent`. On the 7th it reports at 21:00, and then the crew switches it off to mend it. They switch it on and tick the entry off at 21:25, and get 204. B reports at 21:32, and every ten minutes or less from then on.
   - Right answer: the job stays off the list. Rule 13, which the ticket says must hold, lets it back "only if its fault shows again afterwards". B reported seven minutes after the tick, which is a normal gap, and was never silent again. The ticket does let a new record make a run intermittent again, but this record isn't of a new failure.
   - What it did: at 21:30 the list had `power`, `silent`, with 4 failures. From 21:32 it had `power`, `intermittent`, with 4 failures and 35.33 hours, and that stayed until 21:32 on the 10th. That's the second van which the ticket is meant to save.
   - The built server does the same after dark, for one shelter or a whole circuit: set `SILENT_AFTER=6s`, leave three gaps of 7 s, tick 5.5 s into a fourth, and report 1 s later.

### For the owner to decide
Each of these follows NOTES.md, and could hurt.

1. **A half-cleaned sensor that's ticked off can stop a small street's sensors from being judged, with nothing on the list.** A gets 30% of its usual light and is listed as dirty. It's cleaned to 55% and ticked off on the 16th. That's too good to be listed again and too poor to be trusted, and `sensor_is_faulty` is false. B reads 0 lux from the 20th. The list was still empty on 1 December. With A fully cleaned, B is listed on the 21st. Should the crew be shown a sensor that's still not trusted some days after its tick?
2. **A mended lamp on a daytime route stays listed all summer, and can't be ticked off.** With buses from 07:30 to 18:30, a lamp that failed on 1 March was mended on the 29th. It isn't told to be on at night again until autumn, so it stayed on the list, with 19.39 hours, until 7 October. The first open question in NOTES.md speaks only of a wait until that evening.
3. **Correcting a dead shelter's circuit can drop its run.** A is silent from noon on the 4th, apart from one report at noon on the 11th. At noon on the 15th it has 2 failures and 110.00 hours. The office moves it and B to another circuit, and it has 1 failure and 40.00. NOTES.md says that a moved shelter takes its runs with it, but also that its new repair continues one only within 72 hours of the last record.
4. **The office can bring back a circuit's ticked run.** The circuit is intermittent, and A has its own power repair from 07:30 on the 7th. The crew ticks off the circuit at 09:05, and the office moves B and C to another. Nothing new has gone silent, but the list has `circuit`, `silent`, for A alone, with 4 failures and the run's 90.00 hours.
5. **Two sensors of three that fail together are never listed.** With A and B both dead, the list was still empty after a month. With both stuck at 30,000 lux under a dull sky, it had only the healthy C, as `dirty`.
