// Who may call. The office describes the shelters, the crew repairs them, and each controller
// reports for its own.
import codec
import error
import settings
import server/auth
import server/config
import server/http
import server/verbs
import ./state { database }

const controller_role = 0
const crew_role = 1
const office_role = 2

// The office may do whatever the crew may.
pub type Crew = verbs.HasRole<Text, crew_role>
pub type Office = verbs.HasRole<Text, office_role>

// A controller's caller id is this and its shelter's id, which keeps it apart from staff names.
const controller_prefix = "shelter:"

// Returns none unless the caller is a controller.
pub fn shelter_of(caller_id: Str, role: Int) -> Text? {
  if role == controller_role { copy try caller_id.strip_prefix(controller_prefix) } else { none }
}

// A report's shelter comes from its key, and never from the request.
pub check Controller { pub caller: http.SignedIn<Text>, pub shelter: Text }

pub Controller is verbs.Caller<Text> {
  checks = ["controller"]

  fn admit(take by: http.SignedIn<Text>, _given: (), edit _tx: verbs.NoDatabase) -> Controller {
    shelter = shelter_of(by.id, by.role) else fail error.forbidden(code: "not_a_controller")
    Controller { caller: by, shelter }
  }
}

pub type StaffTokens { office: config.Tokens, crew: config.Tokens }

pub fn staff_tokens_from_env() -> StaffTokens {
  office = config.tokens_from_env("OFFICE_TOKENS")
  if not settings.has("CREW_TOKENS") { return StaffTokens { office, crew: config.empty_tokens() } }
  StaffTokens { office, crew: config.tokens_from_env("CREW_TOKENS") }
}

pub fn sign_in(tokens: StaffTokens, request: http.SignInRequest) -> auth.SignIn<Text> {
  if auth.verify_token(request.bearer(), tokens.office) is some(proof) {
    return auth.by_proof(proof, office_role)
  }

  if auth.verify_token(request.bearer(), tokens.crew) is some(proof) {
    return auth.by_proof(proof, crew_role)
  }

  auth.by_hash(request.bearer(), hash => {
    shelter = database.state().holder_of(codec.hex(hash)) else return :unknown
    :found("{controller_prefix}{shelter}", controller_role)
  })
}
