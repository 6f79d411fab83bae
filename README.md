# Bus Shelter Lighting Watch

A maintenance crew can't visit every bus shelter after dark. This HTTP service keeps watch for them.

Each shelter has a controller, which reports the daylight and its lamp's current every few minutes. The service answers with the times at which the lamp should be on: from the dusk that nearby shelters agree on until just after the last bus, and again for the first buses of the morning. From the same reports it works out whether a shelter needs a lamp, a sensor or a power repair, or whether its whole circuit is down. The crew gets a list of those repairs with the parts to bring, and the one that has cost passengers the most hours in the dark is first.

## Try it

Run these commands in one shell, from this folder. The replies are from a run at 01:12 on a January night, laid out for reading. Your times, ids and hours will differ.

**1. Start the server.** A shelter normally counts as silent after 30 minutes without a report, and here that's cut to 10 seconds. The last command waits for the server, and prints `ok`.

```sh
stet build
OFFICE=$(head -c 16 /dev/urandom | od -An -tx1 | tr -d ' ')
OFFICE_TOKENS=olga:$OFFICE TIME_ZONE=Europe/London SILENT_AFTER=10s DATA=$(mktemp -d) \
  tmp/main > server.log 2>&1 &
curl -s --retry 5 --retry-connrefused 127.0.0.1:8080/healthz
```

**2. As the office, describe a shelter and issue its controller's key.** `rated_ma` is the current that the lamp draws when it works. `boardings` is the number of passengers in each hour of a usual day, from midnight, and each of them waits for `wait_minutes`. The first reply repeats the shelter. The second has the key, which this keeps in `KEY`.

```sh
curl -s -X PUT 127.0.0.1:8080/shelters/high-st -H "Authorization: Bearer $OFFICE" --json '{
  "name": "High Street", "position": {"latitude": 51.48, "longitude": 0.0}, "circuit": "east",
  "rated_ma": 400, "lamp_part": "LED tray 24 V", "first_bus": "05:30", "last_bus": "00:10",
  "boardings": [2,0,0,0,0,5,20,60,80,30,20,20,25,20,25,40,60,80,50,30,20,15,10,5], "wait_minutes": 6}'
KEY=$(curl -s -X POST 127.0.0.1:8080/shelters/high-st/key -H "Authorization: Bearer $OFFICE" |
  sed 's/.*"key":"\([^"]*\)".*/\1/')
```

**3. As the controller, send a report.**

```sh
curl -s 127.0.0.1:8080/reports -H "Authorization: Bearer $KEY" --json '{"lux": 2, "lamp_ma": 0}'
```

```json
{"now": "2027-01-08T01:12:39.201Z", "periods": [
  {"on": "2027-01-08T05:15:00.000Z", "off": "2027-01-08T08:03:20.000Z"},
  {"on": "2027-01-08T16:09:30.000Z", "off": "2027-01-09T00:25:00.000Z"},
  {"on": "2027-01-09T05:15:00.000Z", "off": "2027-01-09T08:02:50.000Z"}]}
```

The controller can set its clock by `now`, and should have the lamp on in each of the `periods`, which are in UTC. The first runs from 15 minutes before the first bus until sunrise. The second runs from dusk until 15 minutes after the last bus. This shelter has no neighbors to agree with, so its dusk is sunset. A reply always reaches to the second sunrise from now.

**4. Let the shelter fall silent, and read the repair list.**

```sh
sleep 12
curl -s 127.0.0.1:8080/repairs -H "Authorization: Bearer $OFFICE"
```

```json
{"repairs": [{
  "id": "circuit.east.0.1799370769209", "kind": "circuit", "symptom": "silent", "circuit": "east",
  "shelters": [{"id": "high-st", "name": "High Street", "position": {"latitude": 51.48, "longitude": 0}}],
  "parts": ["circuit breaker", "cable joint", "shelter fuse", "power supply", "controller"],
  "opened_at": "2027-01-08T01:12:49.209Z", "failures": 1,
  "passenger_hours": 0.00, "passenger_hours_per_night": 34.95}]}
```

Every shelter on the circuit `east` is silent, so the crew gets one repair for the circuit. `shelters` says where to go, and `parts` says what to bring, with the likeliest first. `passenger_hours` adds up the time that passengers have waited there in the dark so far, and the list is ranked by it. `passenger_hours_per_night` is what the next 24 hours would add. If a fault keeps coming back, its failures make up a *run*, and `failures` and `passenger_hours` cover all of them.

| `kind` | `symptom` | What it means |
|-|-|-|
| `lamp` | `no_current`, `low_current` or `high_current` | The lamp draws the wrong current when it should be on. |
| `sensor` | `dirty`, `dead` or `stuck` | The daylight sensor disagrees with its neighbors. |
| `sensor` | `unreadable` | The controller can't read its sensor. |
| `power` | `silent` | One shelter has stopped reporting. |
| `circuit` | `silent` | All of a circuit's shelters have stopped reporting. |
| Any but `sensor` | `intermittent` | It works now, but has failed three times or more in a run. |

**5. Report again, which closes the repair.** Then read the list and the history, and stop the server.

```sh
curl -s -o /dev/null 127.0.0.1:8080/reports -H "Authorization: Bearer $KEY" --json '{"lux": 2, "lamp_ma": 400}'
curl -s 127.0.0.1:8080/repairs -H "Authorization: Bearer $OFFICE"
curl -s 127.0.0.1:8080/history -H "Authorization: Bearer $OFFICE"
kill $!
```

```json
{"repairs": []}
{"repairs": [{
  "id": "circuit.east.0.1799370769209", "kind": "circuit", "symptom": "silent", "circuit": "east",
  "shelters": [{"id": "high-st", "name": "High Street", "position": {"latitude": 51.48, "longitude": 0}}],
  "parts": ["circuit breaker", "cable joint", "shelter fuse", "power supply", "controller"],
  "opened_at": "2027-01-08T01:12:49.209Z", "closed_at": "2027-01-08T01:12:51.227Z",
  "passenger_hours": 0.00}], "next": null}
```

The list is empty, and the history has a *record* of the repair with the time that it closed. `next` is null because there are no more pages.

## Settings

| Setting | Meaning |
|-|-|
| `OFFICE_TOKENS` | This is required. It has a `name:token` pair for each person who describes shelters, with commas between. |
| `CREW_TOKENS` | This is the same, for the crew. |
| `TIME_ZONE` | This is required. It's the zone of the bus timetables. |
| `SILENT_AFTER` | A shelter is silent after this long without a report. It's `30m` unless set, and should be at least three times the gap between reports. |
| `HOST`, `PORT`, `DATA` | These say where the server listens and stores its data. They're `127.0.0.1`, `8080` and `data` unless set. |

## Routes

| Route | Who | What it does |
|-|-|-|
| `PUT /shelters/:id` | Office | It adds or replaces a shelter. A shelter may also have a `sensor_part`, and `"in_service": false` takes it out of the watch. |
| `POST /shelters/:id/key` | Office | It issues the controller's key, which is shown once and replaces the old one. |
| `POST /reports` | Controller | It takes a reading, which should come every five to ten minutes, day and night. `lux` and `lamp_ma` are whole numbers from 0 to 1,000,000, written without an exponent. If the sensor can't be read, `lux` is `null` or any negative whole number. |
| `GET /repairs` | Crew, office | It lists the open repairs and the intermittent faults, worst first. An open repair goes when the reports show that it's mended. |
| `POST /repairs/:id/done` | Crew, office | It *ticks off* an intermittent entry or a sensor's repair, which takes it off the list. It has no body, and answers 204, or 404 if the id isn't on the list. An open lamp repair gets 409 with `needs_normal_current`, and an open power or circuit repair gets 409 with `needs_report`. |
| `GET /history` | Crew, office | It lists the repairs that reports and ticks have closed, latest first, each with just its own hours. `shelter` and `circuit` keep the records that match. |
| `GET /shelters`, `GET /shelters/:id` | Crew, office | They show shelters, with their neighbors, usual light and last current. |
| `POST /shelters/:id/relearn-shade` | Crew, office | It has a shelter's usual shade learned again. Use it for a sensor that's clean and working but still listed, because its shade or its neighbors have changed. |
| `GET /healthz` | Anyone | It says that the server is up. |

`GET /history` and `GET /shelters` come in pages. They take a `limit`, and the last page's `next` as `from`.

Reports need no `idempotency-key`, since one that's sent twice is just one more reading. The server keeps each key and its reply on disk for a day, which is about 3 million of them if 10,000 controllers each send one every five minutes.

## Limits

There's room for 10,000 shelters, and for 250 on a circuit. The history is on disk and is never trimmed, and the store holds up to 350 MB of the disk in reserve. A power or circuit repair counts only the last 365 days of each shelter's silence. Counting that much for 250 shelters takes a report or a tick about 0.1 s, of the 2 s that it's allowed.

The service can also misjudge these cases.

- A half-cleaned sensor that's ticked off stays untrusted and unlisted, so on a small street its neighbors go unjudged.
- Two sensors of three that fail together aren't listed, and the good one may be.
- Short faults next door can make dirt be learned as shade.
- A sensor that gives no reading only at night isn't on the morning's list.
- A sensor under a street light is listed as `stuck`.
- Moving a silent shelter 72 hours or more after its latest record drops its run.
- Moving a circuit's live shelters away can bring back its ticked run.
- A circuit's entry leaves out the runs of the repairs that it hides.
- A clock that jumps ahead looks like an outage, and leaves a false record. If a shelter with a dark lamp is put back in service meanwhile, its lamp repairs gain no hours until the clock catches up.

NOTES.md has the exact rules and thresholds.

## What's proved, and what's only tested

`stet prove` shows that a proved statement holds for every input. The proofs begin once a request has been read, are about calls that return, and take the store's word for what it saves. `stet test` tries the rest, on examples and on drawn histories. Its streets are simulated, and none is real.

### Switching times

These are proved.

- Whatever the sensors say, a reply has the lamp on from half an hour after sunset until sunrise, while buses run, to the end of tomorrow night. The code that works out the times refuses a valid report, with or without a reading, only if its shelter is out of service.
- What other shelters' faulty sensors have read never changes a reply, then or later. That includes a sensor that's listed as unreadable, and one that was ticked off as dirty, dead or stuck and isn't yet trusted.
- The agreed dusk is the median of the dusks that were seen, or sunset if there are fewer than two.

The sun's times, reading a timetable in its time zone, and switching the lamp off are only tested. So are finding the neighbors, and that the reply follows their dusk.

### Lamps

These are proved.

- A lamp repair closes when its shelter reports 70% to 130% of the rated current between sunset and sunrise. Nothing closes one without saving such a current at that moment.
- While the repair is open, each reply also has the lamp on from 30 to 60 minutes after sunset, or until an earlier sunrise, so that a mend can show.

When a lamp repair opens is only tested, and so is that the extra half hour adds no passenger hours.

### Sensors

These are proved of the code that updates one sensor.

- A dirty, dead or stuck sensor is trusted again only after a day on which it was dark at night and light at midday, even if it's been ticked off or unreadable in between.
- A sensor is listed as unreadable just when its reports have had no reading for an hour, and until its next reading or a tick. It keeps any earlier repair, and what it has learned.
- A tick closes a sensor's repair, keeps its shade, and leaves nothing counting against it. Its next reading can't list it again.

Learning shade and the rest of judging a sensor are only tested, including that it takes two separate odd days to list one. So are which values of `lux` mean no reading, and that reports and ticks go through that code.

### Silence

Silence is counted afresh when the server restarts, when a circuit comes back, and when the clock is set back to before it began. With that, these are proved.

- Once a circuit whose shelters are all silent has been checked, the list has one repair for its power, which names every shelter in service on it.
- Shelters that all went quiet within half of `SILENT_AFTER` never get repairs of their own, even briefly. A check overlooks no silent shelter, and opens no repair for one that has just been heard from.
- A report closes its shelter's power repair and its circuit's. Otherwise a power repair ends only if the office moves the shelter or takes it out of service.
- Whatever the clock has read, a report or a check leaves the circuit's next check due within `SILENT_AFTER`, unless the circuit already has a repair.

That a check runs when it's due, that the server notices a clock that's been set back, and that a moved shelter keeps its silence are only tested.

### The list and its hours

These are proved.

- The list is in order of passenger hours, then of the next 24 hours' cost, and then of age.
- Every open repair of a shelter in service is on it, with power repairs under their circuit's while that's open. No fault is on it twice.
- Given a shelter's spells out of service, a lamp repair's count leaves those out, and takes in the rest of its time once.
- No shelter's silence is counted in both the power and the circuit repair that one report closes, and silence that they count starts again from that report.
- Whatever the clock has read, a report counts no more than 365 days of hours at a time, except for its own lamp.

The hours themselves are only tested, against a count by the minute. So are recording the spells out of service, leaving them out of power and circuit repairs, that two records from different reports never share a shelter's silence, and that a year's count fits in a request's time. The parts, the opening times, that nothing else is listed, and that `GET /repairs` sends this list are only tested too.

### The history, runs and ticks

These are proved.

- A report adds one record of each kind of repair that it closes, and no others. A tick adds one only if it closes a sensor's repair. No record ever changes or goes.
- A tick is accepted just when its id finds an intermittent entry or a sensor's repair. It changes nothing that's stored for any other entry, and a refused tick changes nothing at all.
- A run is intermittent only in the 72 hours after its latest record closed.
- A tick takes a run off the list, and keeps it. Time alone doesn't bring it back. Nor does a repair that leaves no record or no hours, or silence that ends less than `SILENT_AFTER` after the tick.

The last two are proved of the code that updates one run, and that reports and ticks go through that code is only tested. So are what's in a record, telling when a sensor's repair has closed, ids, the history's filters and pages, a run's totals, and that a real failure does bring a ticked job back.

### Callers

It's proved that a report changes no other shelter's sensor or lamp, and no circuit but its own. Three more rules aren't proved, but the store checks them on every change. A controller adds records and runs only for its own shelter or circuit. Only a shelter's own controller saves its current. Staff add a record only by closing a sensor's repair.

Who may call each route, finding the shelter that a key belongs to, that a key is never stored, logged or shown again, the HTTP statuses and surviving crashes are only tested.
