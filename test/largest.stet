// Runs the built server on real sockets and files, with the largest and most awkward logs that its
// limits allow. Tests of behavior, races and failures are in src/scenes/.
import exec
import json { Json }
import web
import ./built_server { Summary, append, check, create, max_allowance, max_piece, send_all }

data Entry {
  kind: Text,
  offset: Int,
  number: Int = 0,
  text: Text = "",
  first_line: Int = 0,
  last_line: Int = 0,
  size: Int = 0,
  is_match: Bool = false,
}

Entry is Json { kind as "type" }
data Lines is Json { entries: List<Entry>, size: Int }
data Found is Json { entries: List<Entry>, more: Bool, next: Int }

fn read(api: web.Client, path: Url) -> List<Entry> {
  json.decode<Lines>(api.request(path, web.Request { max_body: 256 << 20 }).body).entries
}

fn search(api: web.Client, path: Url) -> Found {
  json.decode<Found>(api.request(path, web.Request { max_body: 256 << 20 }).body)
}

fn build_line(number: Int) -> Text {
  "{if number % 100_000 == 0 { "ERROR" } else { "built" }} step {number} of a long job, with some words to fill its line\n"
}

fn send_long_build(api: web.Client) {
  var output = ""
  for number in 1..=1_050_000 { output.add(build_line(number)) }
  create(api, "build", "\{\"allowance\":{max_allowance}}")
  kept = send_all(api, "build", output).kept_bytes
  check(max_allowance - 100 < kept <= max_allowance, "the build fills its allowance")
}

fn check_long_build(api: web.Client) {
  passage = read(api, "/logs/build/lines?from=299000&limit=13")
  check(
    passage[0].last_line == 299_994 and passage[12].first_line == 300_006,
    "gaps surround a passage",
  )
  for at in 1..12 {
    check(passage[at].text == build_line(299_994 + at), "a passage is intact")
  }

  ending = read(api, "/logs/build/lines?from=-10000&limit=10000")
  check(ending.size == 10_000, "the ending is there")
  for entry in ending {
    check(entry.text == build_line(entry.number), "the ending is intact")
  }
}

fn search_long_build(api: web.Client) {
  began = Clock.monotonic()
  errors =
    search(api, "/logs/build/search?text=error%20STEP&ignore_case=true&context=200&limit=10000")
  check(Clock.monotonic() - began < 2s, "32 MiB is searched in under two seconds")
  check(errors.entries.count(it => it.is_match) == 10 and not errors.more, "each error is found")
}

// The one error that matters comes after 5,000 that don't.
fn try_many_retries(api: web.Client) {
  create(api, "retries", `{"ignore_markers":["retrying"],"context_after":40}`)
  plain = "-".repeat(79) + "\n"
  output = (plain.repeat(30) + "ERROR retrying\n").repeat(5000)
    + "ERROR fatal\n"
    + "  at frame\n".repeat(40)
    + plain.repeat(100_000)
  summary = send_all(api, "retries", output)
  check(summary.error_lines == 1 and summary.kept_bytes == 4_194_257, "the retries are ignored")

  entries = search(api, "/logs/retries/search?errors=true&context=40").entries
  check(entries[0].first_line == 13_460 and entries[0].last_line == 154_995, "a gap comes first")
  check(entries.size == 47, "the whole traceback is there")
  for at, entry in entries[1..] {
    check(entry.number == 154_996 + at, "the passage is in order")
    check(entry.is_match == (entry.number == 155_001), "the fatal error is the one match")
  }
}

// JSON takes six bytes for each of this line's.
fn try_longest_line(api: web.Client) {
  line = "\u{1}".repeat(max_allowance)
  create(api, "long", "\{\"allowance\":{max_allowance}}")
  _ = send_all(api, "long", line)
  check(read(api, "/logs/long/follow")[0].text == line, "the longest line is served")
  found = search(api, "/logs/long/search?text=%01&ignore_case=true&context=200")
  check(found.entries[0].text == line, "the longest line is found")
  check(append(api, "long", max_allowance, "x\nok\n").kept_bytes == 3, "a byte more drops it")
}

fn gap(first_line: Int, last_line: Int, offset: Int, size: Int) -> Entry {
  Entry { kind: "gap", first_line, last_line, offset, size }
}

// The job dies in a progress bar that's longer than the default allowance.
fn try_long_bar(api: web.Client) {
  create(api, "bar", "\{}")
  output = ("-".repeat(99) + "\n").repeat(60_000) + "x".repeat(4_300_000)
  check(send_all(api, "bar", output).kept_bytes == 1_572_700, "the bar leaves half of the ending")

  middle = read(api, "/logs/bar/lines?from=10485&limit=3")
  check(middle[1] == gap(10_486, 54_758, 1_048_500, 4_427_300), "the oldest lines made space")
  check(middle[0].number == 10_485 and middle[2].number == 54_759, "lines surround that gap")

  last = read(api, "/logs/bar/lines?from=-20")
  check(last.size == 20 and last[..19].all(it => it.kind == "line"), "the last lines are there")
  check(last[19] == gap(60_001, 60_001, 6_000_000, 4_300_000), "the bar is a gap")
}

// With no room for the ending, even a blank line is too long.
fn try_most_long_lines(api: web.Client) {
  create(api, "full", `{"allowance":1,"opening_bytes":1,"ending_bytes":0}`)
  check(send_all(api, "full", "\n".repeat(2 * max_piece)).kept_bytes == 1, "the opening is left")

  // Each long line leaves a gap between two blank ones, and the last two of those outlast it.
  create(api, "holes", `{"allowance":4,"opening_bytes":0,"ending_bytes":4}`)
  check(send_all(api, "holes", "\nxxxx\n".repeat(350_000)).kept_bytes == 2, "two lines are left")
}

fn try_longest_error(api: web.Client) {
  create(api, "error", "\{\"allowance\":{max_allowance},\"opening_bytes\":0,\"ending_bytes\":0}")
  summary = send_all(api, "error", "x".repeat(max_allowance - 6) + "ERROR\nnext\n")
  check(summary.kept_bytes == max_allowance, "the longest error is kept")
  _ = api.request("/logs/error", web.Request { method: "DELETE" })
}

// Every other line is a passage, and so every other line is a gap.
fn try_most_gaps(api: web.Client) {
  create(api, "gaps", `{"allowance":1000000,"context_lines":0,"error_markers":["E"]}`)
  check(send_all(api, "gaps", "E\n\n".repeat(700_000)).lines == 1_400_000, "each line is counted")
  entries = read(api, "/logs/gaps/lines?from=200001&limit=10000")
  check(entries.count(entry => entry.kind == "gap") == 5000, "each gap is described")
}

fn try_most_lines(api: web.Client) {
  create(api, "blank", `{"allowance":1500000}`)
  summary = send_all(api, "blank", "\n".repeat(3 * max_piece))
  check(
    summary.lines == 3 * max_piece and summary.kept_bytes == 1_500_000,
    "blank lines are trimmed",
  )

  first = search(api, "/logs/blank/search?errors=true&context=200")
  dropped = summary.lines - summary.kept_bytes
  check(first.more and first.next > dropped + 1_000_000, "a search stops after a million lines")
  rest = search(api, "/logs/blank/search?errors=true&context=200&from={first.next}")
  check(not rest.more and rest.next == summary.lines + 1, "the next one reaches the end")
}

fn try_one_call(api: web.Client) {
  for status in [201, 200] {
    reply = api.post(
      "/logs/short/bytes?offset=0&create=true&finish=true",
      :bytes("application/octet-stream", "\n".repeat(max_piece)),
    )

    summary = json.decode<Summary>(reply.body)
    check(reply.status == status, "just the first call creates the log")
    check(summary.status == "finished" and summary.lines == max_piece, "one call sends it all")
  }
}

fn main() {
  api = built_server.runner_client()
  var server = built_server.start()
  send_long_build(api)

  // The log is really on the disk.
  _ = exec.stop(server, :kill, 0s)
  server = built_server.start()
  check_long_build(api)
  search_long_build(api)

  try_many_retries(api)
  try_longest_line(api)
  try_long_bar(api)
  try_most_long_lines(api)
  try_longest_error(api)
  try_most_gaps(api)
  try_most_lines(api)
  try_one_call(api)
  check(exec.stop(server, :term, 10s) is :exited(0), "the server stops cleanly")
}
