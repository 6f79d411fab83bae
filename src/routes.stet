// The HTTP API. A handler's first parameter says who may call it.
import error
import server/http { Request, Response }
import server/verbs { Verbs }
import ./access { Office }
import ./shelter { Id, Shelter }
import ./state { database }

const max_shelters = 10_000

pub fn add_routes(edit router: http.Router<Text>) {
  // allow(mass-assignment): a Shelter holds only what the office sets.
  router.write("PUT /shelters/:id", put_shelter)
  router.health("/healthz", () => true)
}

fn put_shelter(office: Office, request: Request, id: Id, shelter: Shelter) -> Response {
  database.write(request, office.caller, (state, _) => {
    is_new = not state.shelters.has(id)
    if is_new and state.shelters.size() >= max_shelters {
      fail error.conflict(code: "too_many_shelters")
    }

    state.shelters.put(id, shelter)
    http.json_of(if is_new { 201 } else { 200 }, shelter)
  })
}
