// Who may do what. A handler's first parameter is one of the callers that are declared here.
import error
import settings
import server/auth
import server/config
import server/http { SignedIn }
import server/verbs

pub const shipper_role = 0
pub const engineer_role = 1
pub const maintainer_role = 2

pub type Tokens { shippers: config.Tokens, engineers: config.Tokens, maintainers: config.Tokens }

pub fn tokens_from_settings() -> Tokens {
  shippers = config.tokens_from_env("SHIPPER_TOKENS")
  engineers = config.tokens_from_env("ENGINEER_TOKENS")
  maintainers = config.tokens_from_env("MAINTAINER_TOKENS")
  if shippers.overlaps(engineers) or shippers.overlaps(maintainers) {
    fail settings.invalid("SHIPPER_TOKENS", "shares a token with another role")
  }

  if engineers.overlaps(maintainers) {
    fail settings.invalid("ENGINEER_TOKENS", "shares a token with another role")
  }

  Tokens { shippers, engineers, maintainers }
}

pub fn sign_in(tokens: Tokens, request: http.SignInRequest) -> auth.SignIn<Text> {
  if auth.verify_token(request.bearer(), tokens.shippers) is some(proof) {
    return auth.by_proof(proof, shipper_role)
  }

  if auth.verify_token(request.bearer(), tokens.engineers) is some(proof) {
    return auth.by_proof(proof, engineer_role)
  }

  auth.by_proof(auth.verify_token(request.bearer(), tokens.maintainers), maintainer_role)
}

// A shipper can only add lines, and nobody else can.
pub check Shipper { pub readonly caller: SignedIn<Text> }

pub Shipper is verbs.Caller<Text> {
  checks = ["shipper"]
  fn admit(take by: SignedIn<Text>, _given: (), edit _tx: verbs.NoDatabase) -> Shipper {
    if by.role != shipper_role { fail error.forbidden() }
    Shipper { caller: by }
  }
}

// An engineer or a maintainer.
pub type Reader = verbs.HasRole<Text, engineer_role>

pub type Maintainer = verbs.HasRole<Text, maintainer_role>
