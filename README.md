# Bus Shelter Lighting Watch

An HTTP service that switches bus shelter lamps on at the dusk that neighboring shelters agree on, and off after the last bus. It learns each shelter's usual shade, tells dirty sensors from failed lamps and dead circuits, and gives the crew a repair list with likely parts, ranked by passenger hours spent in darkness. It keeps a history of repairs, lists faults that keep coming back, and lets the crew tick off a job that's done. NOTES.md has its rules and thresholds.

## Running it

    stet build
    export OFFICE=$(head -c 16 /dev/urandom | od -An -tx1 | tr -d ' ')
    OFFICE_TOKENS=olga:$OFFICE TIME_ZONE=Europe/London SILENT_AFTER=10s tmp/main &

| Setting | Meaning |
|-|-|
| `OFFICE_TOKENS` | Required. `name:token` pairs, with commas between, for those who describe shelters |
| `CREW_TOKENS` | The same, for the crew |
| `TIME_ZONE` | Required. The zone of the bus timetables |
| `SILENT_AFTER` | How long without a report is silence. It's `30m` unless set, and should be at least three times the gap between reports |
| `HOST`, `PORT`, `DATA` | Where it listens and stores its data: `127.0.0.1`, `8080` and `data` |

Add a shelter, give its controller a key, and send a report. `boardings` is the passengers in each hour of a usual day, from midnight.

    curl -X PUT 127.0.0.1:8080/shelters/high-st -H "Authorization: Bearer $OFFICE" --json '{
      "name": "High Street", "position": {"latitude": 51.48, "longitude": 0.0}, "circuit": "east",
      "rated_ma": 400, "lamp_part": "LED tray 24 V", "first_bus": "05:30", "last_bus": "00:10",
      "boardings": [2,0,0,0,0,5,20,60,80,30,20,20,25,20,25,40,60,80,50,30,20,15,10,5], "wait_minutes": 6}'
    KEY=$(curl -s -X POST 127.0.0.1:8080/shelters/high-st/key -H "Authorization: Bearer $OFFICE" |
      sed 's/.*"key":"\([^"]*\)".*/\1/')
    curl 127.0.0.1:8080/reports -H "Authorization: Bearer $KEY" --json '{"lux": 12000, "lamp_ma": 0}'

After ten seconds of silence, its circuit is on the list:

    sleep 12; curl 127.0.0.1:8080/repairs -H "Authorization: Bearer $OFFICE"

| Route | Who | What it does |
|-|-|-|
| `PUT /shelters/:id` | Office | Adds or replaces a shelter. It may also have a `sensor_part`, and `"in_service": false` takes it out of the watch. There's room for 10,000, and 250 on a circuit |
| `POST /shelters/:id/key` | Office | Issues the controller's key, which is shown once and replaces the old one |
| `POST /reports` | Controller | Takes a reading, every five to ten minutes, day and night. `lux` and `lamp_ma` are whole numbers from 0 to 1,000,000, written without an exponent. If the sensor can't be read, `lux` is `null` or any negative whole number. The reply has the time, and the `periods` in which the lamp should be on, to the end of tomorrow night, which is the second sunrise from now. While the lamp has a repair, they include 30 to 60 minutes after each sunset, so that a mend can show |
| `GET /repairs` | Crew, office | Lists the open repairs and the `intermittent` faults, worst first. Each has an `id`, and a `kind` of `lamp`, `sensor`, `power` or `circuit`. Its `failures` and `passenger_hours` are those of its whole run of failures. An open repair goes when the reports show that it's mended |
| `POST /repairs/:id/done` | Crew, office | Takes an `intermittent` entry or a sensor's repair off the list, and answers 204. It has no body. An `id` that isn't on the list gets 404. An open lamp repair gets 409 with `needs_normal_current`, and an open power or circuit repair 409 with `needs_report` |
| `GET /history` | Crew, office | Lists the `repairs` that reports and ticks have closed, latest first, each with its `closed_at` and its own `passenger_hours`. It takes `limit` and `from` as `GET /shelters` does. `shelter` and `circuit` keep just the records that match |
| `GET /shelters`, `GET /shelters/:id` | Crew, office | Shows shelters, with their neighbors, usual light and last current. The list takes `limit`, and the last page's `next` as `from` |
| `POST /shelters/:id/relearn-shade` | Crew, office | For a sensor that's clean and working but still listed, because its shade or its neighbors have changed |
| `GET /healthz` | Anyone | Says that the server is up |

Reports need no `idempotency-key`, since one that's sent twice is just one more reading. The server keeps each key and its reply on disk for a day, which is about 3 million of them if 10,000 controllers each send one every five minutes.

The history is on disk too, and is never trimmed. The store holds up to 350 MB of the disk in reserve.

A power or circuit repair counts only the last 365 days of each shelter's silence, since a clock that jumps ahead can't be told from an outage. Counting that much for 250 shelters takes a report or a tick about 0.1 s, of the 2 s that it's allowed.

## What's proved
The numbers are those of the rules in NOTES.md. The proofs are about calls that return, and take the store's word for what it saves. They begin once a request has been read: getting `lux` and `lamp_ma` out of its body is only tested. What's said of a single sensor or run in 1, 7, 12 and 13 is proved of the code that updates it. That reports and ticks go through that code is only tested.

1. **Faulty sensors.** Whatever the other shelters' faulty sensors have read, a report is answered with the same times, and leaves its own sensor and lamp the same for later reports. An agreed dusk is the median of the votes, or sunset if there are fewer than two. Only a day on which it was dark at night and light at midday can clear a dirty, dead or stuck sensor, even if it was unreadable in between. A tick takes it off the list, but it counts as faulty here until it has had such a day. Finding the neighbors, the rest of judging who is faulty, and that the reply follows the agreed dusk are only tested.
2. **Silent circuits.** Here silence is counted afresh when the server restarts, when the circuit comes back, and when it's found to count from a time still to come.
   - Once a circuit whose shelters are all silent has been checked, the crew's list has one repair for its power, which names every one of them. A circuit's shelters are exactly those in service that the office put on it.
   - Shelters without a power repair never get their own, even briefly, if they all went quiet within half of `SILENT_AFTER`. A check overlooks no silent shelter.
   - While some shelters have no power repair, a check opens the circuit's just when one of those is silent, and the rest of them have been quiet for half of `SILENT_AFTER`. If none of them is silent, it changes no repair.
   - Until a circuit has a repair, another check is due by the time that all of its shelters could be silent. A report closes its shelter's power repair and its circuit's.
   - That a check runs when it's due, and that a moved shelter keeps its silence, are only tested.
3. **Lamp repairs.** No route or job closes one without saving, at that moment, a current of 70% to 130% of the rating between sunset and sunrise. A report saves the current that it was sent, and such a report does close it. A report that leaves the repair open is answered with the lamp on from 30 to 60 minutes after sunset, or until an earlier sunrise, from now to the end of tomorrow night. That only the shelter's own controller saves a current isn't proved, but the store checks it on every change. When the sun sets and rises, and that the extra time adds no passenger hours, are only tested. So is when a lamp repair opens, against a plain account of drawn reports.
4. **Light for passengers.** Whatever any sensor has said, the reply to a report has the lamp on from half an hour after sunset until sunrise, between the first bus and the last, from now to the end of tomorrow night. A report whose numbers are in range is refused by this code only if its shelter is out of service. The sun's times, turning a timetable's local times into instants, and looking at enough days of it are only tested, in six time zones and as their clocks change. So is switching the lamp off.
5. **The list.** It's in order of passenger hours, then of the next 24 hours' cost, and then of age. Every open repair of a shelter in service is on it, not as intermittent, and with a power repair under its circuit's while that's open. Counting the hours is only tested, against a count by the minute. So are the parts, that nothing else is listed, and that `GET /repairs` sends that list.
6. **Controllers.** A report changes no other shelter's sensor or lamp, and no circuit but its own. That its records and runs are only its own shelter's or circuit's isn't proved, but the store checks all of this on every change that a controller makes. Finding the shelter that a key belongs to is only tested.
7. **Unreadable sensors.** What 1, 2 and 4 say of a report holds for one with no reading too, and a sensor that's listed as unreadable counts as faulty in 1. A sensor is listed as unreadable just when such reports have gone on for an hour or more, and until its next reading or a tick. It keeps any repair that it had, with its opening time. What it has seen and learned is left as it was, except that it loses its last dusk once it's listed. Which values of `lux` mean no reading is only tested.
8. **Power repairs.** No route or job ends one, or changes when it opened or when its shelter was last heard from, unless it saves a current for that shelter at that moment, or leaves the shelter on another circuit or out of service. While it's open, the crew's list names the shelter, alone or under its circuit. The opening time and the hours that the list shows for it are only tested.
9. **Time out of service.** The time in which a lamp repair's hours are counted has none of the spells that the count is given, and all of the rest, once each. Recording the spells, giving them to the count, and that power and circuit repairs count no such time are only tested, against a separate count on drawn histories.
10. **The history.** A report adds one record of each kind of repair that it closes, and no others. A tick adds one sensor's record if it closes a sensor's repair, and otherwise none. No route or job changes or removes a record. Telling when a sensor's repair has closed, what's in a record besides its kind, that ids are unique, and the order, filters and pages of `GET /history` are only tested. That only a report, or the closing of a sensor's repair, adds a record isn't proved, but the store checks it on every change.
11. **Silent time.** No shelter is counted in both the power and the circuit repair that one report closes. After that report, a shelter that was counted in either starts a new count of silence, and any other keeps its old one, unless that's a time still to come. Keeping that start until its next repair closes, even on another circuit, and turning it into a record's hours, are only tested. A lamp's record may overlap them.
12. **Nothing twice.** No lamp, sensor, shelter's power or circuit is on the list twice, whether it's open or intermittent. A run is intermittent only in the 72 hours from its latest record's closing, and never before it. Runs, their hours, and the rest of when an intermittent fault is shown are only tested, on examples and against a plain model on drawn histories.
13. **Ticked jobs.** A tick takes an intermittent run off the list, and keeps the run so that it can be continued. Neither time passing nor a repair that ends with no record or no hours makes it intermittent again, and nor does a power or circuit repair that closes less than `SILENT_AFTER` after the tick. A sensor that's been ticked off has no repair, keeps its shade, and has no odd day, bright night, midday reading or time without a reading left against it. A sensor with no odd day against it isn't listed by its next reading. That it takes two separate odd days is only tested. So is the rule itself, that a job comes back only if its fault shows again, and that a real failure does bring it back.
14. **What a tick changes.** A tick is accepted just when its id finds an intermittent entry or a sensor's repair. For an intermittent entry it changes only that run. For a sensor it changes only that sensor and its count of repairs, and adds its record. A refused tick changes nothing. Finding an entry by its id, that the rest of the list stays the same, and the HTTP statuses are only tested.
15. **Wrong clocks.** Whatever the clock has read, a report counts no more than 365 days of hours at a time, except for its own lamp. That this fits in its CPU time is only tested, with a full circuit and clocks from 1970 to 2200. After any report or check, no shelter on that circuit without a power repair has its silence counted from a time still to come, and unless the circuit has a repair, its next check is at most `SILENT_AFTER` away. That the server notices a clock that's been set back when no report comes, and so that a silent shelter reaches the list, is only tested, on drawn histories of wrong clocks and restarts.

These are only tested too: learning shade, who may call each route, that a controller's key is never stored, logged or shown again, and surviving crashes. All of the tests use simulated streets, and not real ones.
