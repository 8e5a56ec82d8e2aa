// Who may do what. Anyone with a token reads every log, and a runner changes the logs that it
// created.
import error
import settings
import server/auth
import server/config
import server/http
import server/saved_state { Tx }
import server/verbs
import ./job_log { JobLog }

const reader_role = 0
const runner_role = 1

pub type Runner = verbs.HasRole<Text, runner_role>

pub type Tokens { runners: config.Tokens, readers: config.Tokens }

pub fn tokens_from_env() -> Tokens {
  Tokens {
    runners: config.tokens_from_env("RUNNER_TOKENS"),
    readers: if settings.has("READER_TOKENS") {
      config.tokens_from_env("READER_TOKENS")
    } else {
      config.empty_tokens()
    },
  }
}

pub fn Tokens.sign_in(self, request: http.SignInRequest) -> auth.SignIn<Text> {
  if auth.verify_token(request.bearer(), @runners) is some(proof) {
    return auth.by_proof(proof, runner_role)
  }

  auth.by_proof(auth.verify_token(request.bearer(), @readers), reader_role)
}

pub fn check_may_change(log: JobLog, tx: Tx) {
  if log.runner != tx.user_id {
    fail error.new(403, "Another runner has this log.", code: "not_yours")
  }
}
