# Notes

## Open questions about the spec
None.

## Rules that must always hold
1. A sensor judged faulty never influences its neighbors' switching times.
2. When every shelter on a circuit goes silent together, the crew gets one repair for that circuit.
3. A lamp repair closes only after the shelter reports normal current at night. While it's open, the lamp is told to be on for part of every night that's over half an hour long.
4. Whatever the sensors say, a lamp is told to be on from half an hour after sunset until sunrise, for as long as buses run.
5. The repair that has cost the most passenger hours in darkness is at the top of the list.
6. A controller speaks only for its own shelter.
7. A controller that can't read its sensor still gets its times, and is never taken to be silent while it reports. Once listed, its sensor has no say in any neighbor's times.
8. A shelter with a power repair stays on the list, alone or under its circuit, until it reports or the office changes its circuit or takes it out of service.
9. No repair counts passenger hours for time when its shelter was out of service.
10. Every repair that a report or a tick closes is recorded once, and its record never changes or goes.
11. No shelter's silent time is counted in two power or circuit records.
12. A lamp, a shelter's power or a circuit is never on the list twice.
13. A job that's been ticked off comes back on the list only if its fault shows again afterwards. Silence that ends within `SILENT_AFTER` of a tick never makes that job intermittent again.
14. A tick changes no other entry, and no record that's already in the history.
15. Whatever the server's clock has read before, a shelter in service gets its times, and one that goes silent reaches the list.

## Other rules

### Switching times
- A shelter's neighbors are the nearest eight in service within a kilometer.
- A sensor sees dusk when its reading falls below 70 lux, between reports at most 30 minutes apart. A fall more than an hour after sunset is ignored.
- A shelter's dusk comes from its own and its neighbors' last sightings, tonight's or last night's, so the evening after a storm the lamps come on early too. It's never more than two hours before sunset. A sensor that's listed loses its last sighting, and drops out of each neighbor's times at that neighbor's next report.
- A shelter has one timetable for every day, so enter the earliest first bus and the latest last bus of the week. A last bus that's no later than the first is on the next day, and the same time for both means buses all day and night.
- Sunset, sunrise and "at night" are the almanac's, whatever the sensors say. Lamps are off from sunrise, and from 15 minutes after the last bus until 15 before the first. The exception is the trial of a lamp that has a repair, from 30 to 60 minutes after each sunset. That comes whether or not buses run, and joins any period that it touches.

### Lamps
- A current is wrong if it's outside 70% to 130% of `rated_ma` while the lamp was told to be on. A lamp that's on when it shouldn't be isn't reported.
- A repair opens once the current has been wrong for ten minutes. Two wrong reports running are enough, however long the silence between them.
- Wrong currents form a series if each is at most 30 minutes after the one before, whatever comes between. A repair also opens at the third or a later one, once the first is ten minutes old, and counts its hours from the first. After a repair closes, the next wrong current starts a new series.

### Sensors
- A sensor is judged once a day, at its first report after 14:00 solar time, against trusted neighbors that saw at least 500 lux at midday that same day. A day on which it can't be judged is skipped, as is one on which it's dark at midday but not odd.
- A day is odd if the sensor stayed bright after midnight (`stuck`), was dark at midday with under 1% of the neighbors' light (`dead`), or got under half its usual share of the light (`dirty`). Reading brighter than usual by day isn't odd.
- A sensor is listed after two odd days running, on the word of most of those neighbors and at least two. So a shelter with fewer than two neighbors is never listed as dirty, dead or stuck, and nor are sensors that all fail alike.
- That repair closes after one whole good day: dark after midnight, and at midday at least 70 lux, and 70% of the usual light by the word of more than half of its neighbors. Until the sensor tells night from day like that, `dead` or `stuck` doesn't change to `dirty`. If the neighbors that its shade was learned from are all gone, or half of them have become much brighter, it stays open until the crew has the shade learned again or ticks it off.
- Shade takes seven good days to learn. After that it follows more light by 1% a day and less by 0.2%, so a tree that comes into leaf may be reported as dirt. A sensor that has a good day while a neighbor is faulty or unreadable learns its shade against that neighbor again.
- A report with no reading ends silence and has its current judged. For seeing dusk, learning shade and judging days, it's as if it had been lost.
- A sensor is `unreadable` once its reports have all had no reading, and the latest is an hour or more after the first, however long the silence between them. That needs no neighbors, and has the parts of a dead sensor. One that's already listed keeps its one repair and its opening time, and at its next reading goes back to its old symptom.

### Silence
- Silence is counted from a shelter's last report, or from when it was put in service if it hasn't reported since. For shelters that have no power repair, the count starts again when their circuit's repair closes and when the server restarts. A shorter `SILENT_AFTER` applies to every circuit soon after that restart. A break in the network, or a full disk on the server, looks like a power cut until reports get through.
- A circuit's repair opens when a shelter without a power repair falls silent, and the others have been quiet for half as long, which is 15 to 30 minutes after the circuit's last report by default. It also opens if the office leaves a circuit with only silent shelters. A circuit of one shelter gets a circuit repair.
- So shelters go silent "together" if their last reports are within half of `SILENT_AFTER`. If they're further apart, the first may get power repairs of their own until the circuit's opens. If one falls silent just as the only other loses a report, the circuit has a repair until the next report, and the power repair comes `SILENT_AFTER` after that.
- A circuit's repair hides its shelters' power entries, open or intermittent, but not their lamp or sensor entries. When it closes, each shelter that had a power repair and hasn't reported since has that back at once, with its first opening time and all of its hours.

### Passenger hours
- Passenger hours are boardings times the wait, between sunset and sunrise while buses run and for 15 minutes on each side. An open repair goes by the figures that the shelter has now, and a record keeps the figures at its closing. A sensor's repair has no hours.
- A lamp with any wrong current counts as dark until its repair closes, even while its shelter is silent. So such a night is in the lamp's record and in the power or circuit record.
- A silent shelter is taken to have been dark since it was last heard from, or since the closing of a circuit's repair whose record has its hours up to then. That closing doesn't count as hearing from it.
- A circuit's record names all of its shelters, but leaves out the hours of those that had power repairs of their own. While it's open, the list shows those hours under it.

### Runs
- A run is a series of failures of one lamp, one shelter's power or one circuit. A repair continues it by opening less than 72 hours after its latest record closed. A record of 0.00 hours neither counts in a run nor prolongs it, so sensors have no runs. Only a fault's latest run is kept.
- A run with three or more records and no open repair is listed as `intermittent`, until 72 hours after its latest record closed, even if it's hidden for some of that time. It has the first record's `opened_at`, and the latest's `id` and `parts`. Its other fields are as an open repair's would be now. An intermittent circuit hides nothing.

### Ticks
- An entry that's hidden isn't on the list, so it can't be ticked off.
- A tick of an intermittent entry neither ends its run nor prolongs it. The entry is `intermittent` again once the run gains a record, unless that's of a power or circuit repair that closes less than `SILENT_AFTER` after the tick, or as little before it by a clock that's been set back. Such a repair is still listed while it's open, is recorded, and counts in the run.
- A tick closes a sensor's repair, along with any older symptom behind `unreadable`. To be listed again, it needs two more odd days, or a fresh hour of reports with no reading. The day of the tick can be odd only by the readings that follow.
- A dirty, dead or stuck sensor that's been ticked off is on probation until it has the good day that would have closed its repair. If the tick comes after 11:00 solar time, or the sensor was bright that night, that's the next day at the earliest. Meanwhile it isn't shown as faulty, has no say in dusk or in judging its neighbors, and learns shade only from days on which it was dark after midnight.

### The history
- A repair keeps its `id`, and no other repair has it. Its record has what the list last showed, so a sensor that was last listed as `unreadable` is recorded as that, even if it had been dirty.
- The history is in the order that repairs closed, even if the clock was set back in between. Those closed by one report go lamp, sensor, power, circuit. An empty `shelter` or `circuit` in its query filters nothing.

### The office's changes
- While a shelter is out of service, its lamp and sensor repairs stay open and a lamp's keeps its hours, but all of its entries are hidden. Its power repair ends, and its silence and those hours start again when it's put back. In data from before such spells were recorded, they count in a lamp repair's hours.
- A shelter that's moved to another circuit takes its silence, its unrecorded passenger hours and its runs with it. Its power repair ends, and it gets a new one there if it's still silent.
- When a circuit is left with no shelter in service, its repair ends, and its intermittent entry is hidden. A repair that the office ends in any of these ways leaves no record.

### Wrong clocks
- A clock that's been set back is noticed within `SILENT_AFTER`, and usually within seconds, with or without a report or a restart. Silence that would count from a time still to come counts from then, and a wrong current or a missing reading from the next such report. A repair that's already open keeps its times, so it may count no hours until the clock has caught up.
- A run whose latest record closed at a time still to come is neither listed nor continued. A repair that opens before that time doesn't join it when the clock catches up.
- The false record of a clock that jumped ahead ends any real run before it, but takes no hours from a real outage after the clock is put right. Rule 11 doesn't count the skipped time as silence.
