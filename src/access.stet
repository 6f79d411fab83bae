// Who may call. The office describes the shelters, and the crew reads about them.
import settings
import server/auth
import server/config
import server/http
import server/verbs

const crew_role = 1
const office_role = 2

// The office may do whatever the crew may.
pub type Crew = verbs.HasRole<Text, crew_role>
pub type Office = verbs.HasRole<Text, office_role>

pub type StaffTokens { office: config.Tokens, crew: config.Tokens }

pub fn staff_tokens_from_env() -> StaffTokens {
  office = config.tokens_from_env("OFFICE_TOKENS")
  if not settings.has("CREW_TOKENS") { return StaffTokens { office, crew: config.empty_tokens() } }
  StaffTokens { office, crew: config.tokens_from_env("CREW_TOKENS") }
}

pub fn sign_in(tokens: StaffTokens, request: http.SignInRequest) -> auth.SignIn<Text> {
  if auth.verify_token(request.bearer(), tokens.office) is some(proof) {
    return auth.by_proof(proof, office_role)
  }

  auth.by_proof(auth.verify_token(request.bearer(), tokens.crew), crew_role)
}
