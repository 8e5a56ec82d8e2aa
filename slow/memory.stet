// Sends the costliest pieces to a server that has the memory that README.md asks for. It takes some
// minutes, so the gate doesn't run it. After `stet build`, and with no folder at DATA, run:
//
//     PROGRAM=tmp/main DATA=tmp/slow PORT=8095 URL=http://127.0.0.1:8095 stet run slow/memory.stet
import exec
import web
import /test/built_server { append, check, create, max_allowance, max_piece, send_all }

fn blank_lines(count: Int) -> Text { "\n".repeat(count) }

// A policy that gives all of its allowance to passages, around each line that has an E.
fn all_passages(allowance: Int) -> Text {
  "\{\"allowance\":{allowance},"
    + `"opening_bytes":0,"ending_bytes":0,"context_lines":200,"error_markers":["E"]}`
}

fn try_blank_lines(api: web.Client) {
  create(api, "default", `{}`)
  _ = send_all(api, "default", blank_lines(36 * max_piece))
  create(api, "largest", "\{\"allowance\":{max_allowance}}")
  _ = send_all(api, "largest", blank_lines(36 * max_piece))
}

// One piece pushes out a million lines, brings a million more, and pins or drops a line of 31 MiB.
fn try_longest_lines(api: web.Client) {
  for (id, end) in [("pinned", "E\n"), ("dropped", "x\n")] {
    create(api, id, all_passages(max_allowance))
    full = blank_lines(max_piece) + "x".repeat(max_allowance - max_piece)
    _ = send_all(api, id, "{full}{end}{blank_lines(2 * max_piece)}")
  }
}

// Fills a log with passages of blank lines, with one line between each and the next. Pushing those
// out rewrites every line that's kept.
fn send_woven(api: web.Client, id: Str, allowance: Int) {
  create(api, id, all_passages(allowance))
  passage = "E\n" + blank_lines(401)
  _ = send_all(api, id, passage.repeat(allowance / passage.size + 1)[..allowance])
}

fn try_most_rewritten_lines(api: web.Client) {
  send_woven(api, "woven", 4 << 20)
  _ = append(api, "woven", 4 << 20, blank_lines(max_piece))
}

// No memory is enough for this piece, so it's sent in halves, as README.md tells a runner to.
fn try_halving(api: web.Client) {
  send_woven(api, "halved", max_allowance)
  check(send_in_halves(api, max_allowance, blank_lines(max_piece)) > 1, "the piece was too costly")
  check(append(api, "halved", 0, "").size == max_allowance + max_piece, "its parts were taken")
}

// Returns how many parts it took.
fn send_in_halves(api: web.Client, offset: Int, piece: [u8]) -> Int {
  call = web.Request { method: "POST", body: :bytes("application/octet-stream", piece) }
  :response(reply) = api.send("/logs/halved/bytes?offset={offset}", call) else panic("no reply")
  if reply.status == 200 { return 1 }

  check(reply.body.contains("over_memory") and piece.size > 1, "a smaller piece may be taken")
  half = piece.size / 2
  send_in_halves(api, offset, piece[..half]) + send_in_halves(api, offset + half, piece[half..])
}

fn main() {
  api = built_server.runner_client()
  var server = built_server.start()
  try_most_rewritten_lines(api)
  try_blank_lines(api)
  try_longest_lines(api)
  try_halving(api)
  check(exec.stop(server, :term, 60s) is :exited(0), "the server stops cleanly")
}
