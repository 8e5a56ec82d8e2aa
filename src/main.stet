// A store for the logs of running jobs. NOTES.md lists the rules that it has to keep.

import cores
import settings
import system
import server/config
import server/http
import server/saved_state
import server/saved_state_disk
import ./access
import ./reader_routes
import ./replies
import ./runner_routes
import ./state { database }

fn add_routes(edit router: http.Router<Text>) {
  // Every route needs a token, apart from the health check.
  claim before http.Router.adds(_, route, _) {
    route.entry is :credential or route.text == "GET /healthz"
  }

  runner_routes.add_routes(edit router)
  reader_routes.add_routes(edit router)
  router.health("/healthz", () => true)
}

fn main() {
  system.private_file_modes()  // so that this machine's other users can't read what it saves
  host = settings.host("HOST") else "127.0.0.1"
  port = settings.port("PORT") else 8080
  tokens = access.tokens_from_env()

  // A piece of a million blank lines, or a line of 32 MiB, can take over a second. A piece that's
  // refused for its cost would be refused every time, and its log would be stuck.
  http_config = http.Config { max_body: 65_536, cpu: 10s, logged_params: ["id"] }

  // Check the settings first, since opening the data may upgrade it, and that can't be undone.
  http_config.validate(host)

  // A stored response would hide how a log has grown since, so idempotency keys are ignored. One
  // change can pin a whole allowance, and store a million lines as well.
  options = saved_state.Options { idempotency_key_ttl: 0s, max_change_bytes: 256 << 20 }
  with saved_state.Store = saved_state_disk.open(database, options) {
    cores.each(config.core_count(port), _ => {
      http.serve(
        host,
        port,
        http_config,
        request => tokens.sign_in(request),
        replies.failure,
        add_routes,
        store: database.upkeep(),
      )
    })
  }
}
