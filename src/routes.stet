// The HTTP API. A handler's first parameter says who may call it.
import codec
import error
import json { Json }
import settings
import server/auth
import server/http { Request, Response }
import server/verbs { Verbs }
import ./access { Controller, Crew, Office }
import ./entry { Entry }
import ./history { Record }
import ./lamp { Current }
import ./neighbors
import ./network { Network }
import ./reading { Report }
import ./repairs
import ./schedule { Period }
import ./shelter { Id, Shelter }
import ./silence
import ./state { ControllerKey, State, database }
import ./watch

pub fn add_routes(edit router: http.Router<Text>) {
  // allow(mass-assignment): a Shelter holds only what the office sets.
  router.write("PUT /shelters/:id", put_shelter)
  router.read("GET /shelters", list_shelters)
  router.read("GET /shelters/:id", show_shelter)
  router.write("POST /shelters/:id/key", issue_key)
  router.write("POST /shelters/:id/relearn-shade", relearn_shade)

  // These may count a year of passenger hours for a whole circuit, and decades for one lamp.
  router.with(http.Options { cpu: 2s }, counting => {
    counting.write("POST /reports", report)
    counting.write("POST /repairs/:id/done", tick_off)
  })

  router.read("GET /repairs", list_repairs)
  router.read("GET /history", list_history)
  router.health("/healthz", () => true)
  router.background(silence.watch_for_silence)
}

fn put_shelter(office: Office, request: Request, id: Id, shelter: Shelter) -> Response {
  database.write(request, office.caller, (state, tx) => {
    is_new = not state.shelters.has(id)
    watch.describe(edit state, id, shelter, tx.now)
    http.json_of(if is_new { 201 } else { 200 }, shelter)
  })
}

data ShelterView {
  id: Text,
  shelter: Shelter,
  neighbors: List<Text>,
  usual_light_percent: Int?,
  sensor_is_faulty: Bool,
  last_current: Current?,
}

ShelterView is Json { writes_null = true }

fn view(state: State, id: Str, shelter: Shelter) -> ShelterView {
  sensor = state.sensor(id)
  ShelterView {
    id,
    shelter,
    neighbors: neighbors.of(state.shelters, id, shelter.position),
    usual_light_percent: sensor.shade.usual_percent(),
    sensor_is_faulty: sensor.has_repair(),
    last_current: state.lamp(id).last,
  }
}

fn show_shelter(_: Crew, request: Request, id: Id) -> ShelterView {
  database.read(request, state => view(state, id, error.found(state.shelters.get(id))))
}

type PageSize = Int where 1 <= it <= 200
data Wanted is http.Query { from: Text = "", limit: PageSize = 50 }

data Shelters { shelters: List<ShelterView>, next: Text? }
Shelters is Json { writes_null = true }

fn list_shelters(_: Crew, request: Request, wanted: Wanted) -> Shelters {
  database.read(request, state => {
    page = state.shelters.all()
      .page(wanted.from, wanted.limit, (id, shelter) => some(view(state, id, shelter)))
    Shelters { shelters: page.items, next: page.next }
  })
}

fn relearn_shade(crew: Crew, request: Request, id: Id) -> Response {
  database.write(request, crew.caller, (state, _) => {
    if not state.sensors.update(id, sensor => sensor.relearn_shade()) { fail error.not_found() }
    http.empty(204)
  })
}

// The key is shown once, and replaces the one that the shelter had.
fn issue_key(office: Office, request: Request, id: Id) -> Response {
  token = auth.new_token()
  database.write(request, office.caller, (state, _) => {
    if not state.shelters.has(id) { fail error.not_found() }
    state.keys.put(id, ControllerKey { hash: codec.hex(token.hash) })
    http.json(201, json.object().put("shelter", id).finish()).with_token("key", token)
  })
}

// `now` lets a controller set its clock.
data SwitchingTimes is Json { now: Moment, periods: List<Period> }

fn report(controller: Controller, request: Request, sent: Report) -> Response {
  reading = sent.reading()
  network = settings.Given<Network>.get()
  database.write(request, controller.caller, (state, tx) => {
    // The reply has exactly the times that `watch.report` gave, so its claims are about the reply.
    claim if succeeds {
      any watch.report(_, used, id, taken, now) returned given {
        identical(used, network)
          and id == controller.shelter
          and taken == reading
          and now == tx.now
          and identical(result, http.json_of(200, SwitchingTimes { now, periods: given }))
      }
    }

    periods = watch.report(edit state, network, controller.shelter, reading, tx.now)
    http.json_of(200, SwitchingTimes { now: tx.now, periods })
  })
}

data Repairs is Json { repairs: List<Entry> }

fn list_repairs(_: Crew, request: Request) -> Repairs {
  network = settings.Given<Network>.get()
  now = Clock.now()
  Repairs { repairs: database.read(request, state => repairs.list(state, network.zone, now)) }
}

fn tick_off(crew: Crew, request: Request, id: Str) -> Response {
  network = settings.Given<Network>.get()
  database.write(request, crew.caller, (state, tx) => {
    watch.tick_off(edit state, network, id, tx.now)
    http.empty(204)
  })
}

data WantedRecords is http.Query {
  shelter: Text = "",
  circuit: Text = "",
  from: Text = "",
  limit: PageSize = 50,
}

data Records { repairs: List<Record>, next: Text? }
Records is Json { writes_null = true }

fn list_history(_: Crew, request: Request, wanted: WantedRecords) -> Records {
  database.read(request, state => {
    page = history.page(state.history, wanted.shelter, wanted.circuit, wanted.from, wanted.limit)
    Records { repairs: page.items, next: page.next }
  })
}
