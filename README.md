# Bus Shelter Lighting Watch

An HTTP service that switches bus shelter lamps on at the dusk that neighboring shelters agree on, and off after the last bus. It learns each shelter's usual shade, tells dirty sensors from failed lamps and dead circuits, and gives the crew a repair list with likely parts, ranked by passenger hours spent in darkness. NOTES.md has its thresholds, and the questions that the spec leaves open.

## Running it

    stet build
    export OFFICE=$(head -c 16 /dev/urandom | od -An -tx1 | tr -d ' ')
    OFFICE_TOKENS=olga:$OFFICE TIME_ZONE=Europe/London SILENT_AFTER=10s tmp/main &

| Setting | Meaning |
|-|-|
| `OFFICE_TOKENS` | Required. `name:token` pairs, with commas between, for those who describe shelters |
| `CREW_TOKENS` | The same, for the crew |
| `TIME_ZONE` | Required. The zone of the bus timetables |
| `SILENT_AFTER` | How long without a report is silence. It's `30m` unless set, and should be at least three times the gap between reports |
| `HOST`, `PORT`, `DATA` | Where it listens and stores its data: `127.0.0.1`, `8080` and `data` |

Add a shelter, give its controller a key, and send a report. `boardings` is the passengers in each hour of a usual day, from midnight.

    curl -X PUT 127.0.0.1:8080/shelters/high-st -H "Authorization: Bearer $OFFICE" --json '{
      "name": "High Street", "position": {"latitude": 51.48, "longitude": 0.0}, "circuit": "east",
      "rated_ma": 400, "lamp_part": "LED tray 24 V", "first_bus": "05:30", "last_bus": "00:10",
      "boardings": [2,0,0,0,0,5,20,60,80,30,20,20,25,20,25,40,60,80,50,30,20,15,10,5], "wait_minutes": 6}'
    KEY=$(curl -s -X POST 127.0.0.1:8080/shelters/high-st/key -H "Authorization: Bearer $OFFICE" |
      sed 's/.*"key":"\([^"]*\)".*/\1/')
    curl 127.0.0.1:8080/reports -H "Authorization: Bearer $KEY" --json '{"lux": 12000, "lamp_ma": 0}'

After ten seconds of silence, its circuit is on the list:

    sleep 12; curl 127.0.0.1:8080/repairs -H "Authorization: Bearer $OFFICE"

| Route | Who | What it does |
|-|-|-|
| `PUT /shelters/:id` | Office | Adds or replaces a shelter. It may also have a `sensor_part`, and `"in_service": false` takes it out of the watch. There's room for 10,000, and 250 on a circuit |
| `POST /shelters/:id/key` | Office | Issues the controller's key, which is shown once and replaces the old one |
| `POST /reports` | Controller | Takes a reading, every five to ten minutes, day and night. The reply has the time, and the `periods` in which the lamp should be on, to the end of tomorrow night |
| `GET /repairs` | Crew, office | Lists the open repairs, worst first. A `kind` is `lamp`, `sensor`, `power` or `circuit`. Nobody closes one by hand: it goes when the reports show that it's mended |
| `GET /shelters`, `GET /shelters/:id` | Crew, office | Shows shelters, with their neighbors, usual light and last current. The list takes `limit`, and the last page's `next` as `from` |
| `POST /shelters/:id/relearn-shade` | Crew, office | For a sensor that was reported dirty, but is under new shade |
| `GET /healthz` | Anyone | Says that the server is up |

## What's proved
- Whatever a shelter's faulty neighbors have read, it gets the same dusk, and its own sensor is judged the same. Finding the neighbors, judging who is faulty and passing that dusk to the schedule are only tested.
- An agreed dusk is the median of the votes, or sunset if there are fewer than two. Whatever it is, the part of a night from half an hour after sunset to sunrise in which buses run is lit. Working out the sun's and the buses' times, and joining the nights into a reply, are only tested.
- When a circuit is checked and all its shelters are silent, it gets one repair, and none of them has a power repair of its own. Shelters that all went quiet within half of `SILENT_AFTER` never get their own, even briefly, and no silent shelter is overlooked. That the check runs on time, and copying its repair to the crew's list, are only tested.
- No route or job closes a lamp repair unless that shelter has just reported 70% to 130% of its rated current between sunset and sunrise. The store also checks that on every change. When the sun sets, and that the route does close the repair on such a report, are only tested.
- The repair list is in order of passenger hours. That every open repair is on it is only tested, and so is counting the hours, against a count by the minute.

That a controller changes only its own shelter and circuit is checked on every change. Learning shade, opening sensor and lamp repairs, who may call each route, and surviving crashes are tested, on simulated streets and not real ones.
