// Who may do what. Anyone with a token reads every log, and a runner changes the logs that it
// created.
import error
import settings
import server/auth
import server/config
import server/http
import server/saved_state { Tx }
import server/verbs
import ./job_log { JobLog }
import ./parameters

const reader_role = 0
const runner_role = 1

// The caller of a route whose query is a Q. A request with any other parameter is refused once its
// token and role have passed, and before the route reads anything.
pub check Caller<Q, least_role> { pub caller: http.SignedIn<Text> }

pub Caller<Q: http.Query, least_role> is verbs.Caller<Text> {
  checks = []
  role = least_role
  never_refuses = true

  fn enter(_by: http.SignedIn<Text>, request: http.Request) { parameters.check_names<Q>(request) }

  fn admit(take by: http.SignedIn<Text>, _given: (), edit _tx: verbs.NoDatabase) -> Self {
    Caller { caller: by }
  }
}

pub type Reader<Q> = Caller<Q, reader_role>
pub type Runner<Q> = Caller<Q, runner_role>

pub type Tokens { runners: config.Tokens, readers: config.Tokens }

pub fn tokens_from_env() -> Tokens {
  Tokens {
    runners: config.tokens_from_env("RUNNER_TOKENS"),
    readers: if settings.has("READER_TOKENS") {
      config.tokens_from_env("READER_TOKENS")
    } else {
      config.empty_tokens()
    },
  }
}

pub fn Tokens.sign_in(self, request: http.SignInRequest) -> auth.SignIn<Text> {
  if auth.verify_token(request.bearer(), @runners) is some(proof) {
    return auth.by_proof(proof, runner_role)
  }

  auth.by_proof(auth.verify_token(request.bearer(), @readers), reader_role)
}

pub fn check_may_change(log: JobLog, tx: Tx) {
  if log.runner != tx.user_id {
    fail error.new(403, "Another runner has this log.", code: "not_yours")
  }
}
