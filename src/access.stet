// Who may call. Release managers share every graph, since their trials have to keep clear of each
// other. The app's own servers act for its accounts, and can't manage anything.
import settings
import server/auth
import server/config
import server/http

pub type Manager = http.Staff<Text>

// The app's servers, or a manager.
pub type App = http.SignedIn<Text>

// When memory is short, the store turns away a caller who has many idempotency keys and no role,
// even for an opt-out. So the app has one.
pub const app_role = 1
pub const manager_role = 2

pub type Callers { managers: config.Tokens, apps: config.Tokens }

pub fn callers_from_env() -> Callers {
  managers = config.tokens_from_env("MANAGER_TOKENS")
  apps = if settings.has("APP_TOKENS") {
    config.tokens_from_env("APP_TOKENS")
  } else {
    config.empty_tokens()
  }

  if apps.overlaps(managers) or apps.names().any(name => managers.has(name)) {
    fail config.invalid("APP_TOKENS", "shares a name or a token with MANAGER_TOKENS")
  }

  Callers { managers, apps }
}

pub fn Callers.sign_in(self, request: http.SignInRequest) -> auth.SignIn<Text> {
  if auth.verify_token(request.bearer(), @managers) is some(proof) {
    return auth.by_proof(proof, manager_role)
  }

  auth.by_proof(auth.verify_token(request.bearer(), @apps), app_role)
}
