// Starts the built server and sends it logs, for test/largest.stet and slow/memory.stet.
import exec
import json { Json }
import settings
import web

const token = "0123456789abcdef-runner"
pub const max_piece = 1 << 20
pub const max_allowance = 32 << 20

pub data Summary is Json { status: Text, size: Int, lines: Int, error_lines: Int, kept_bytes: Int }

pub fn check(holds: Bool, what: Str) {
  if not holds { panic("expected that {what}") }
}

// Starts the server, and waits until it says that it's ready.
pub fn start() -> exec.Child {
  program = settings.program("PROGRAM") else panic("PROGRAM isn't set")
  options = exec.Start {
    output: :pipe,
    error: :inherit,
    env: [
      exec.Variable { name: "RUNNER_TOKENS", value: "runner:{token}" },
      exec.Variable { name: "STET_MEMORY", value: "2G" },  // what README.md asks for
    ],
    overrides: exec.any_environment(),
  }

  :started(server) = exec.start(program, options) else panic("the server didn't start")
  if Exec.stream(server, :output)?.next() is none { panic("the server didn't start") }
  server
}

pub fn runner_client() -> web.Client {
  url = settings.url("URL") else panic("URL isn't set")
  web.Client { site: web.site(url), auth: web.bearer_from_secret(copy token, url), timeout: 60s }
}

pub fn create(api: web.Client, id: Str, policy: Str) {
  _ = api.request("/logs/{id}", web.Request {
    method: "PUT",
    body: :bytes("application/json", policy),
  })
}

pub fn append(api: web.Client, id: Str, offset: Int, piece: [u8]) -> Summary {
  reply = api.post("/logs/{id}/bytes?offset={offset}", :bytes("application/octet-stream", piece))
  json.decode<Summary>(reply.body)
}

// Sends `output` in the largest pieces, and resends each of them.
pub fn send_all(api: web.Client, id: Str, output: [u8]) -> Summary {
  for offset in 0..output.size by max_piece {
    for _ in 0..2 {
      _ = append(api, id, offset, output[offset..].first_items(max_piece))
    }
  }

  summary = api.get_json<Summary>("/logs/{id}")
  check(summary.size == output.size, "{id} has each byte once")
  summary
}
