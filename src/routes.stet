// The HTTP API. A handler's first parameter says who may call it.
import codec
import error
import json { Json }
import settings
import server/auth
import server/http { Request, Response }
import server/jobs
import server/verbs { Verbs }
import ./access { Controller, Crew, Office }
import ./network { Network }
import ./reading { Reading }
import ./repairs
import ./schedule { Period }
import ./shelter { Id, Shelter }
import ./state { ControllerKey, database }
import ./watch

pub fn add_routes(edit router: http.Router<Text>) {
  // allow(mass-assignment): a Shelter holds only what the office sets.
  router.write("PUT /shelters/:id", put_shelter)
  router.write("POST /shelters/:id/key", issue_key)
  router.write("POST /reports", report)
  router.read("GET /repairs", list_repairs)
  router.health("/healthz", () => true)
  router.background(watch_for_silence)
}

fn watch_for_silence() {
  network = settings.Given<Network>.get()
  started = Clock.now()
  jobs.when_due(
    database,
    state => state.circuits.times(it => it.checks),
    (state, tx, id) => {
      watch.check_circuit(edit state, network, id, started, tx.now)
    },
  )
}

fn put_shelter(office: Office, request: Request, id: Id, shelter: Shelter) -> Response {
  database.write(request, office.caller, (state, tx) => {
    is_new = not state.shelters.has(id)
    watch.describe(edit state, id, shelter, tx.now)
    http.json_of(if is_new { 201 } else { 200 }, shelter)
  })
}

// The key is shown once, and replaces the one that the shelter had.
fn issue_key(office: Office, request: Request, id: Id) -> Response {
  token = auth.new_token()
  database.write(request, office.caller, (state, _) => {
    if not state.shelters.has(id) { fail error.not_found() }
    state.keys.put(id, ControllerKey { hash: codec.hex(token.hash) })
    http.json(201, json.object().put("shelter", id).finish()).with_token("key", token)
  })
}

// `now` lets a controller set its clock.
data SwitchingTimes is Json { now: Moment, periods: List<Period> }

fn report(controller: Controller, request: Request, reading: Reading) -> Response {
  network = settings.Given<Network>.get()
  database.write(request, controller.caller, (state, tx) => {
    periods = watch.report(edit state, network, controller.shelter, reading, tx.now)
    http.json_of(200, SwitchingTimes { now: tx.now, periods })
  })
}

data Repairs is Json { repairs: List<repairs.Entry> }

fn list_repairs(_: Crew, request: Request) -> Repairs {
  network = settings.Given<Network>.get()
  now = Clock.now()
  Repairs { repairs: database.read(request, state => repairs.list(state, network.zone, now)) }
}
